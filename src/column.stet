// A list of numbers, packed into as few bytes each as their spread needs.
//
// Each is stored as its distance above `base`. Distances are u64s, so that they can span all the
// Ints, and that's why the sums here wrap. A column is the same in memory and on the disk.
import bytes { Bytes }

type Width = Int where 0 <= it <= 8

const max_distances: [u64; 9] = [
  0, 0xff, 0xffff, 0xff_ffff, 0xffff_ffff, 0xff_ffff_ffff, 0xffff_ffff_ffff, 0xff_ffff_ffff_ffff,
  0xffff_ffff_ffff_ffff,
]

// Every number is read with an 8-byte load, so this many spare bytes follow the last.
const padding = 8

// Thousands of columns are cached, so they grow by this many bytes, and not by doubling.
const growth = 128

// An aligned column's width is a power of two, so that `add_from` runs on vectors.
pub type Column {
  base: Int,
  pub readonly width: Width,
  pub readonly size: Size,
  is_aligned: Bool,
  bytes: List<u8>,
}
  claim @bytes.size == @size * @width + padding
  claim @base + max_distances[@width] <= Int.max_value()

pub Column is Bytes

// The distance that's stored in these bytes.
spec fn stored(bytes: [u8], start: Int, width: Int) -> Int {
  require 0 <= width <= 8
  claim 0 <= result <= max_distances[width]

  byte_at(bytes, start, width, 0)
    + 0x100 * byte_at(bytes, start, width, 1)
    + 0x1_0000 * byte_at(bytes, start, width, 2)
    + 0x100_0000 * byte_at(bytes, start, width, 3)
    + 0x1_0000_0000 * byte_at(bytes, start, width, 4)
    + 0x100_0000_0000 * byte_at(bytes, start, width, 5)
    + 0x1_0000_0000_0000 * byte_at(bytes, start, width, 6)
    + 0x100_0000_0000_0000 * byte_at(bytes, start, width, 7)
}

spec fn byte_at(bytes: [u8], start: Int, width: Int, k: Int) -> Int {
  if k < width and 0 <= start + k < bytes.size { bytes[start + k] } else { 0 }
}

// The number at this position.
pub spec fn Column.item(self, at: Int) -> Int { @base + stored(@bytes, at * @width, @width) }

// These three need 8 bytes from `start` on, whatever the width.
inline fn load(bytes: [u8], start: Int, width: Width) -> u64 {
  claim result == stored(bytes, start, width)

  bytes.load_le64(start) & max_distances[width]
}

// This also clears the bytes that follow, up to 8 in all.
inline fn store_last(edit bytes: [u8], start: Int, width: Width, value: u64) {
  claim if value <= max_distances[width] { stored(bytes, start, width) == value }
  claim bytes[..start] == (old bytes)[..start]

  bytes.store_le64(start, value)
}

inline fn store(edit bytes: [u8], start: Int, width: Width, value: u64) {
  claim if value <= max_distances[width] { stored(bytes, start, width) == value }
  claim if value <= max_distances[width] {
    every at in 0..bytes.size { start <= at < start + width or bytes[at] == (old bytes)[at] }
  }

  following = bytes.load_le64(start) & ~max_distances[width]
  bytes.store_le64(start, following | value)
}

fn distance(low: Int, high: Int) -> u64 {
  claim if low <= high { result == high - low }

  u64.wrap(high) -% u64.wrap(low)
}

// How many bytes each number takes, if they lie between these two.
pub fn width_for(low: Int, high: Int) -> Width {
  claim if low <= high { high - low <= max_distances[result] }

  distance(low, high).bit_width().ceil_div(8)
}

pub inline fn Column.of(size: Size, is_aligned: Bool = false, number: fn(Int) -> Int) -> Column {
  claim result.size == size, every at in 0..size { result.item(at) == number(at) }

  var low = if size > 0 { number(0) } else { 0 }, high = low
  for at in 0..size {
    invariant low <= high, every done in 0..at { low <= number(done) <= high }

    (low, high) = (min(low, number(at)), max(high, number(at)))
  }

  var column = Column.spanning(low, high, size, is_aligned)
  for at in 0..size {
    invariant every done in 0..at { column.item(done) == number(done) }

    column.set_last(at, number(at))
  }

  column
}

// The room that's left over is shared between both ends, so the column is seldom packed again.
fn Column.spanning(low: Int, high: Int, size: Size, is_aligned: Bool) -> Column {
  proved require low <= high

  claim result.size == size
    and result.base <= low
    and high <= result.base + max_distances[result.width]

  var width = width_for(low, high)
  if is_aligned and width > 2 { width = width.round_up(4) }

  room = i128(max_distances[width])
  centered = i128(low) - (room - i128(distance(low, high))) / 2
  base = Int(centered.clamp(i128(Int.min_value()), i128(Int.max_value()) - room))
  Column { base, width, size, is_aligned, bytes: List.filled(size * width + padding, u8(0)) }
}

inline fn Column.distance_at(self, at: Int) -> u64 {
  claim @base + result == @item(at)

  load(@bytes, at * @width, @width)
}

pub inline fn Column.get(self, at: Int) -> Int {
  claim result == @item(at)

  Int.wrap(u64.wrap(@base) +% @distance_at(at))
}

spec fn Column.spans(self, number: Int) -> Bool { @base <= number <= @base + max_distances[@width] }

spec fn Column.is_packed_like(self, other: Column) -> Bool {
  @base == other.base and @width == other.width and @size == other.size
}

fn Column.can_hold(self, number: Int) -> Bool {
  claim result == @spans(number)

  number >= @base and distance(@base, number) <= max_distances[@width]
}

// The column has to be able to hold the number.
pub inline fn Column.set(edit self, at: Int, number: Int) {
  claim @is_packed_like(old self)
  claim if @spans(number) {
    @item(at) == number
      and every other in 0..@size { other == at or @item(other) == (old self).item(other) }
  }

  store(edit @bytes, at * @width, @width, distance(@base, number))
}

// Like `set`, but it may spoil the numbers that follow.
inline fn Column.set_last(edit self, at: Int, number: Int) {
  claim @is_packed_like(old self)
  claim if @spans(number) { @item(at) == number }
  claim every other in 0..at { @item(other) == (old self).item(other) }

  store_last(edit @bytes, at * @width, @width, distance(@base, number))
}

// Packs the column again, so that it can also hold the numbers from `lowest` to `highest`.
fn Column.make_room(edit self, lowest: Int, highest: Int) {
  proved require lowest <= highest

  claim @spans(lowest) and @spans(highest) and @size == old @size
  claim every at in 0..@size { @item(at) == (old self).item(at) }

  var low = lowest, high = highest
  for at in 0..@size {
    invariant low <= lowest and highest <= high, every done in 0..at { low <= @item(done) <= high }

    (low, high) = (min(low, @get(at)), max(high, @get(at)))
  }

  var wider = Column.spanning(low, high, @size, @is_aligned)
  for at in 0..@size {
    invariant every done in 0..at { wider.item(done) == @item(done) }

    wider.set_last(at, @get(at))
  }

  self = wider
}

pub fn Column.insert(edit self, at: Int, number: Int) {
  require 0 <= at <= @size

  claim @size == old @size + 1 and @item(at) == number
  claim every other in 0..at { @item(other) == (old self).item(other) }
  claim every other in at + 1..@size { @item(other) == (old self).item(other - 1) }

  if not @can_hold(number) { @make_room(number, number) }
  @bytes.reserve_exact((@bytes.size + @width).round_up(growth) - @bytes.size)
  @bytes.grow_by(@width, 0)
  @bytes.copy_items(at * @width, (at + 1) * @width, (@size - at) * @width)
  @size += 1
  @set(at, number)
}

// Like `set`, for any number.
pub inline fn Column.replace(edit self, at: Int, number: Int) {
  require 0 <= at < @size

  claim @size == old @size and @item(at) == number
  claim every other in 0..@size { other == at or @item(other) == (old self).item(other) }

  if not @can_hold(number) { @make_room(number, number) }
  @set(at, number)
}

pub fn Column.remove(edit self, at: Int) {
  require 0 <= at < @size

  claim @size == old @size - 1
  claim every other in 0..at { @item(other) == (old self).item(other) }
  claim every other in at..@size { @item(other) == (old self).item(other + 1) }

  @bytes.remove_range(at * @width, (at + 1) * @width)
  @size -= 1
}

pub spec fn Column.is_sorted(self, start: Int, end: Int) -> Bool {
  every later in start..end {
    every at in start..later { @item(at) <= @item(later) }
  }
}

// Adds `change` to each number from this position on. Those have to be sorted.
pub fn Column.add_from(edit self, start: Int, change: Int) {
  require 0 <= start <= @size

  claim @size == old @size
  claim if (old self).is_sorted(start, @size) {
    every at in 0..@size {
      @item(at) == (old self).item(at) + if at < start { 0 } else { change }
    }
  }

  if start == @size { return }
  extreme = @get(if change < 0 { start } else { @size - 1 }) + change
  if not @can_hold(extreme) { @make_room(extreme, extreme) }
  @add_in_place(start, change)
}

inline fn Column.add_in_place(edit self, start: Int, change: Int) {
  proved require 0 <= start <= @size

  spec earlier = old self
  spec has_room = every at in start..earlier.size { earlier.spans(earlier.item(at) + change) }
  claim @is_packed_like(earlier)
  claim if has_room {
    every at in 0..@size {
      @item(at) == earlier.item(at) + if at < start { 0 } else { change }
    }
  }

  edit lanes = @bytes[start * @width..@size * @width]
  match @width {
    1 => add_to_bytes(edit lanes, u8.wrap(change))
    2 => add_to_pairs(edit lanes, u16.wrap(change))
    4 => add_to_quads(edit lanes, u32.wrap(change))
    else => for at in start..@size {
      invariant if has_room {
        every other in 0..@size {
          @item(other) == earlier.item(other) + if start <= other < at { change } else { 0 }
        }
      }

      @set(at, @get(at) + change)
    }
  }
}

// A change that's negative comes as its two's complement.
simd fn add_to_bytes(edit lanes: [u8], change: u8) {
  claim every at in 0..lanes.size { lanes[at] == (old lanes)[at] +% change }

  for edit lane in lanes { lane = lane +% change }
}

simd fn add_to_pairs(edit lanes: [u8], change: u16) {
  claim every at in 0..lanes.size / 2 {
    stored(lanes, 2 * at, 2) == (stored(old lanes, 2 * at, 2) + change) % 0x1_0000
  }

  for at in 0..lanes.size / 2 { lanes.store_le16(2 * at, lanes.load_le16(2 * at) +% change) }
}

simd fn add_to_quads(edit lanes: [u8], change: u32) {
  claim every at in 0..lanes.size / 4 {
    stored(lanes, 4 * at, 4) == (stored(old lanes, 4 * at, 4) + change) % 0x1_0000_0000
  }

  for at in 0..lanes.size / 4 { lanes.store_le32(4 * at, lanes.load_le32(4 * at) +% change) }
}

// Adds up the numbers before position `end`.
pub fn Column.total_before(self, end: Int) -> i128 {
  require 0 <= end <= @size

  claim result == range_list(0, end).sum(at => @item(at))

  var total: i128 = 0
  if @width == 0 { return i128(@base) * end }
  for at in 0..end { total += @distance_at(at) }

  total + i128(@base) * end
}

// Counts the numbers before position `end` that are at most `limit`.
pub fn Column.count_at_most(self, end: Int, limit: Int) -> Int {
  require 0 <= end <= @size

  claim result == range_list(0, end).count(at => @item(at) <= limit)

  if limit < @base { return 0 }
  farthest = distance(@base, limit)
  if farthest >= max_distances[@width] { return end }

  match @width {
    1 => count_bytes(@bytes[..end], u8(farthest))
    2 => count_pairs(@bytes[..2 * end], u16(farthest))
    else => {
      var count = 0
      for at in 0..end { count += Int(@distance_at(at) <= farthest) }
      count
    }
  }
}

// These count a stretch at a time in a u16, since a vector holds four times as many of those.
const lanes_per_stretch = 1 << 15

simd fn count_bytes(lanes: [u8], limit: u8) -> Int {
  claim result == lanes.count(lane => lane <= limit)

  var total = 0, start: Size = 0
  while start < lanes.size {
    stretch = lanes[start..].first_items(lanes_per_stretch)
    start += stretch.size
    var count: u16 = 0
    for at, lane in stretch {
      invariant count == stretch[..at].count(other => other <= limit)

      count = count +% u16(Int(lane <= limit))
    }

    total += count
  }

  total
}

simd fn count_pairs(lanes: [u8], limit: u16) -> Int {
  claim result == range_list(0, lanes.size / 2).count(at => stored(lanes, 2 * at, 2) <= limit)

  var total = 0, start: Size = 0
  while start < lanes.size / 2 {
    invariant start <= lanes.size / 2
      and total == range_list(0, start).count(at => stored(lanes, 2 * at, 2) <= limit)

    size = min(lanes.size / 2 - start, lanes_per_stretch)
    stretch = lanes[2 * start..2 * (start + size)]
    var count: u16 = 0
    for at in 0..stretch.size / 2 {
      invariant total + count
        == range_list(0, start + at).count(done => stored(lanes, 2 * done, 2) <= limit)

      count = count +% u16(Int(stretch.load_le16(2 * at) <= limit))
    }

    total += count
    start += size
  }

  total
}

// Returns the first position from `start` to `end` whose number is above `limit`, or else `end`.
// That part of the column has to be sorted.
pub fn Column.find_above(self, start: Int, end: Int, limit: Int) -> Int {
  require 0 <= start <= end <= @size

  claim start <= result <= end
  claim if @is_sorted(start, end) {
    every at in start..end { (@item(at) <= limit) == (at < result) }
  }

  if start == end or limit < @base { return start }
  farthest = distance(@base, limit)
  if @distance_at(end - 1) <= farthest { return end }

  search_widely(start, end - 1, at => @distance_at(at) <= farthest)
}

// Like `search`, for what's seldom in the processor's cache. Seven loads at once take no longer
// than one.
pub inline fn search_widely(start: Int, end: Int, is_before: fn(Int) -> Bool) -> Int {
  spec is_ordered = (every at in start..end { is_before(at) returns _ })
    and every later in start..end {
      every at in start..later {
        if is_before(later) { is_before(at) }
      }
    }

  claim start <= result <= max(start, end)
  claim if is_ordered {
    every at in start..end { is_before(at) == (at < result) }
  }

  var low = start, left = end - start
  while left >= 8 {
    invariant start <= low and low + left <= end and (left >= 0 or low == start)
    invariant if is_ordered {
      every at in start..low { is_before(at) } and every at in low + left..end { not is_before(at) }
    }

    step = left / 8
    var passed = 0
    for k in 1..8 { passed += Int(is_before(low + k * step - 1)) }
    low += passed * step
    left = if passed == 7 { left - 7 * step } else { step - 1 }
  }

  var passed = 0
  for at in low..low + left {
    invariant if is_ordered {
      every other in low..at { is_before(other) == (other < low + passed) }
    }

    passed += Int(is_before(at))
  }

  low + passed
}

// Returns the first position from `start` to `end` that doesn't pass a test, or else `end`. All
// those that pass have to come first.
pub inline fn search(start: Int, end: Int, is_before: fn(Int) -> Bool) -> Int {
  spec is_ordered = (every at in start..end { is_before(at) returns _ })
    and every later in start..end {
      every at in start..later {
        if is_before(later) { is_before(at) }
      }
    }

  claim start <= result <= max(start, end)
  claim if is_ordered {
    every at in start..end { is_before(at) == (at < result) }
  }

  var low = start, left = end - start
  while left > 1 {
    invariant start <= low and low + left <= end and (left >= 1 or low == start)
    invariant if is_ordered {
      every at in start..low { is_before(at) } and every at in low + left..end { not is_before(at) }
    }

    half = left / 2
    low += half * Int(is_before(low + half - 1))  // A branch here would often be mispredicted.
    left -= half
  }

  if left == 1 and is_before(low) { low + 1 } else { low }
}
