// A list of numbers, packed into as few bytes each as their spread needs.
//
// Each is stored as its distance above `base`. Distances are u64s, so that they can span all the
// Ints, and that's why the sums here wrap. A column is the same in memory and on the disk.

type Width = Int where 0 <= it <= 8

const max_distances: [u64; 9] = [
  0, 0xff, 0xffff, 0xff_ffff, 0xffff_ffff, 0xff_ffff_ffff, 0xffff_ffff_ffff, 0xff_ffff_ffff_ffff,
  0xffff_ffff_ffff_ffff,
]

// Every number is read with an 8-byte load, so this many spare bytes follow the last.
const padding = 8

// Thousands of columns are cached, so they grow by this many bytes, and not by doubling.
const growth = 128

// An aligned column's width is a power of two, so that `add_from` runs on vectors.
pub data Column { base: Int, width: Width, size: Size, is_aligned: Bool, bytes: List<u8> }

fn distance(low: Int, high: Int) -> u64 { u64.wrap(high) -% u64.wrap(low) }

// How many bytes each number takes, if they lie between these two.
pub fn width_for(low: Int, high: Int) -> Width { distance(low, high).bit_width().ceil_div(8) }

pub inline fn Column.of(size: Size, is_aligned: Bool = false, number: fn(Int) -> Int) -> Column {
  var low = if size > 0 { number(0) } else { 0 }, high = low
  for at in 0..size { (low, high) = (min(low, number(at)), max(high, number(at))) }

  var column = Column.spanning(low, high, size, is_aligned)
  for at in 0..size {
    column.bytes.store_le64(at * column.width, distance(column.base, number(at)))
  }

  column
}

// The room that's left over is shared between both ends, so the column is seldom packed again.
fn Column.spanning(low: Int, high: Int, size: Size, is_aligned: Bool) -> Column {
  var width = width_for(low, high)
  if is_aligned and width > 2 { width = width.round_up(4) }

  room = i128(max_distances[width])
  centered = i128(low) - (room - i128(distance(low, high))) / 2
  base = Int(centered.clamp(i128(Int.min_value()), i128(Int.max_value()) - room))
  Column { base, width, size, is_aligned, bytes: List.filled(size * width + padding, u8(0)) }
}

inline fn Column.distance_at(self, at: Int) -> u64 {
  @bytes.load_le64(at * @width) & max_distances[@width]
}

pub inline fn Column.get(self, at: Int) -> Int { Int.wrap(u64.wrap(@base) +% @distance_at(at)) }

fn Column.can_hold(self, number: Int) -> Bool {
  number >= @base and distance(@base, number) <= max_distances[@width]
}

// The column has to be able to hold the number.
pub inline fn Column.set(edit self, at: Int, number: Int) {
  following = @bytes.load_le64(at * @width) & ~max_distances[@width]
  @bytes.store_le64(at * @width, following | distance(@base, number))
}

// Packs the column again, so that it can also hold the numbers from `lowest` to `highest`.
fn Column.make_room(edit self, lowest: Int, highest: Int) {
  var low = lowest, high = highest
  for at in 0..@size { (low, high) = (min(low, @get(at)), max(high, @get(at))) }

  var wider = Column.spanning(low, high, @size, @is_aligned)
  for at in 0..@size {
    wider.bytes.store_le64(at * wider.width, distance(wider.base, @get(at)))
  }

  self = wider
}

pub fn Column.insert(edit self, at: Int, number: Int) {
  require 0 <= at <= @size

  if not @can_hold(number) { @make_room(number, number) }
  @bytes.reserve_exact((@bytes.size + @width).round_up(growth) - @bytes.size)
  @bytes.grow_by(@width, 0)
  @bytes.copy_items(at * @width, (at + 1) * @width, (@size - at) * @width)
  @size += 1
  @set(at, number)
}

pub fn Column.remove(edit self, at: Int) {
  require 0 <= at < @size

  @bytes.remove_range(at * @width, (at + 1) * @width)
  @size -= 1
}

// Adds `change` to each number from this position on. The column has to be sorted.
pub fn Column.add_from(edit self, start: Int, change: Int) {
  require 0 <= start <= @size

  if start == @size { return }
  extreme = @get(if change < 0 { start } else { @size - 1 }) + change
  if not @can_hold(extreme) { @make_room(extreme, extreme) }

  edit lanes = @bytes[start * @width..@size * @width]
  match @width {
    1 => add_to_bytes(edit lanes, u8.wrap(change))
    2 => add_to_pairs(edit lanes, u16.wrap(change))
    4 => add_to_quads(edit lanes, u32.wrap(change))
    else => for at in start..@size { @set(at, @get(at) + change) }
  }
}

// A change that's negative comes as its two's complement.
simd fn add_to_bytes(edit lanes: [u8], change: u8) {
  for edit lane in lanes { lane = lane +% change }
}

simd fn add_to_pairs(edit lanes: [u8], change: u16) {
  for at in 0..lanes.size / 2 { lanes.store_le16(2 * at, lanes.load_le16(2 * at) +% change) }
}

simd fn add_to_quads(edit lanes: [u8], change: u32) {
  for at in 0..lanes.size / 4 { lanes.store_le32(4 * at, lanes.load_le32(4 * at) +% change) }
}

// Counts the numbers before position `end` that are at most `limit`.
pub fn Column.count_at_most(self, end: Int, limit: Int) -> Int {
  require 0 <= end <= @size

  if limit < @base { return 0 }
  farthest = distance(@base, limit)
  if farthest >= max_distances[@width] { return end }

  match @width {
    1 => count_bytes(@bytes[..end], u8(farthest))
    2 => count_pairs(@bytes[..2 * end], u16(farthest))
    else => {
      var count = 0
      for at in 0..end { count += Int(@distance_at(at) <= farthest) }
      count
    }
  }
}

// These count a stretch at a time in a u16, since a vector holds four times as many of those.
const lanes_per_stretch = 1 << 15

simd fn count_bytes(lanes: [u8], limit: u8) -> Int {
  var total = 0
  for stretch in lanes.chunks(lanes_per_stretch) {
    var count: u16 = 0
    for lane in stretch { count = count +% u16(Int(lane <= limit)) }
    total += count
  }

  total
}

simd fn count_pairs(lanes: [u8], limit: u16) -> Int {
  var total = 0
  for stretch in lanes.chunks(2 * lanes_per_stretch) {
    var count: u16 = 0
    for at in 0..stretch.size / 2 {
      count = count +% u16(Int(stretch.load_le16(2 * at) <= limit))
    }

    total += count
  }

  total
}

// Returns the first position from `start` to `end` whose number is above `limit`, or else `end`.
// That part of the column has to be sorted.
pub fn Column.find_above(self, start: Int, end: Int, limit: Int) -> Int {
  require 0 <= start <= end <= @size

  if start == end or limit < @base { return start }
  farthest = distance(@base, limit)
  if @distance_at(end - 1) <= farthest { return end }

  search_widely(start, end - 1, at => @distance_at(at) <= farthest)
}

// Like `search`, for what's seldom in the processor's cache. Seven loads at once take no longer
// than one.
pub inline fn search_widely(start: Int, end: Int, is_before: fn(Int) -> Bool) -> Int {
  var low = start, left = end - start
  while left >= 8 {
    step = left / 8
    var passed = 0
    for k in 1..8 { passed += Int(is_before(low + k * step - 1)) }
    low += passed * step
    left = if passed == 7 { left - 7 * step } else { step - 1 }
  }

  var passed = 0
  for at in low..low + left { passed += Int(is_before(at)) }
  low + passed
}

// Returns the first position from `start` to `end` that doesn't pass a test, or else `end`. All
// those that pass have to come first.
pub inline fn search(start: Int, end: Int, is_before: fn(Int) -> Bool) -> Int {
  var low = start, left = end - start
  while left > 1 {
    half = left / 2
    low += half * Int(is_before(low + half - 1))  // A branch here would often be mispredicted.
    left -= half
  }

  if left == 1 and is_before(low) { low + 1 } else { low }
}
