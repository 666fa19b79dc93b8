// How many orders there are on each of some days, kept so that a count up to any day is one lookup.
import ./block { PageId }
import ./column { Column, search_widely }
import ./orders { Day, Order, sum_by_day }
import ./page_format { Capacity, max_packed_bytes }

// How many orders a day has, and the sum of their prices.
pub data DayCount { day: Day, count: Int, sum: i128 = 0 }

// The list is sorted by day, and has no day twice.
pub spec fn is_rising(counts: [DayCount]) -> Bool {
  every later in 0..counts.size {
    every at in 0..later { counts[at].day < counts[later].day }
  }
}

// A tally can be made of it.
pub spec fn is_countable(counts: [DayCount]) -> Bool {
  is_rising(counts) and every entry in counts { entry.count >= 0 }
}

// How many orders a list has on this day and before it.
pub spec fn orders_through(counts: [DayCount], day: Int) -> Int {
  counts.sum(entry => if entry.day <= day { entry.count } else { 0 })
}

// The sum of those orders' prices.
pub spec fn prices_through(counts: [DayCount], day: Int) -> Int {
  counts.sum(entry => if entry.day <= day { entry.sum } else { 0 })
}

proof fn one_more_day(orders: [Order], day: Int) {
  spec count = orders.count(order => order.day == day)
  spec sum = orders.sum(order => if order.day == day { order.price } else { 0 })
  claim orders.count(order => order.day <= day)
    == orders.count(order => order.day <= day - 1) + count
  claim sum_by_day(orders, day) == sum_by_day(orders, day - 1) + sum
  claim if count == 0 { sum == 0 }
}

pub fn count_days(orders: [Order]) -> List<DayCount> {
  claim is_rising(result), every entry in result { entry.count > 0 }
  claim every day: Int {
    orders_through(result, day) == orders.count(order => order.day <= day)
  }

  claim every day: Int { prices_through(result, day) == sum_by_day(orders, day) }

  var first: Int = orders.first()?.day else return []
  var last = first
  for done, order in orders {
    invariant every other in orders[..done] { first <= other.day <= last }

    (first, last) = (min(first, order.day), max(last, order.day))
  }

  if last - first > 16 * orders.size { return count_runs(orders.sorted_by(order => order.day)) }

  var counts = List.filled(last - first + 1, 0), sums = List.filled(counts.size, i128(0))
  var found = List<DayCount>()
  for done, order in orders {
    invariant every at in 0..counts.size {
      counts[at] == orders[..done].count(other => other.day == first + at)
    }

    invariant every at in 0..sums.size {
      sums[at] == orders[..done].sum(other => if other.day == first + at { other.price } else { 0 })
    }

    counts[order.day - first] += 1
    sums[order.day - first] += order.price
  }

  for at, count in counts {
    invariant every day: Int {
      orders_through(found, day) == orders.count(order => order.day <= min(day, first + at - 1))
    }

    invariant every day: Int {
      prices_through(found, day) == sum_by_day(orders, min(day, first + at - 1))
    }

    proof one_more_day(orders, first + at)
    if count > 0 {
      found.push(DayCount { day: first + at, count, sum: sums[at] })
    }
  }

  found
}

fn count_runs(orders: [Order]) -> List<DayCount> {
  proved require orders.is_sorted_by(order => order.day)

  claim is_rising(result), every entry in result { entry.count > 0 }
  claim every day: Int {
    orders_through(result, day) == orders.count(order => order.day <= day)
  }

  claim every day: Int { prices_through(result, day) == sum_by_day(orders, day) }

  var found = List<DayCount>()
  for at, order in orders {
    invariant found.last()?.day == orders[..at].last()?.day

    // The entries so far count just the days that have been passed.
    invariant every limit: Int {
      orders_through(found, limit) == orders[..at].count(other => other.day <= limit)
    }

    invariant every limit: Int {
      prices_through(found, limit) == sum_by_day(orders[..at], limit)
    }

    if found.last()?.day == order.day {
      found[found.size - 1].count += 1
      found[found.size - 1].sum += order.price
    } else {
      found.push(DayCount { day: order.day, count: 1, sum: order.price })
    }
  }

  found
}

pub fn merge(a: [DayCount], b: [DayCount]) -> List<DayCount> {
  // It loses and repeats no order, and moves none to another day.
  claim every day: Int {
    orders_through(result, day) == orders_through(a, day) + orders_through(b, day)
  }

  claim every day: Int {
    prices_through(result, day) == prices_through(a, day) + prices_through(b, day)
  }

  claim if is_rising(a) and is_rising(b) { is_rising(result) }
  claim if is_countable(a) and is_countable(b) { is_countable(result) }
  claim if a.size > 0 and b.size > 0 { result.first()?.day == min(a[0].day, b[0].day) }

  var merged = List<DayCount>(), in_a: Size = 0, in_b: Size = 0
  merged.reserve(max(a.size, b.size))
  while in_a < a.size and in_b < b.size {
    invariant every day: Int {
      orders_through(merged, day) == orders_through(a[..in_a], day) + orders_through(b[..in_b], day)
    }

    invariant every day: Int {
      prices_through(merged, day) == prices_through(a[..in_a], day) + prices_through(b[..in_b], day)
    }

    invariant if merged.is_empty() {
      in_a == 0 and in_b == 0
    } else {
      a.size > 0 and b.size > 0 and merged[0].day == min(a[0].day, b[0].day)
    }

    invariant if is_rising(a) and is_rising(b) {
      is_rising(merged) and every entry in merged {
        (in_a == a.size or entry.day < a[in_a].day) and (in_b == b.size or entry.day < b[in_b].day)
      }
    }

    if a[in_a].day < b[in_b].day {
      merged.push(a[in_a])
      in_a += 1
    } else if b[in_b].day < a[in_a].day {
      merged.push(b[in_b])
      in_b += 1
    } else {
      merged.push(DayCount {
        day: a[in_a].day,
        count: a[in_a].count + b[in_b].count,
        sum: a[in_a].sum + b[in_b].sum,
      })

      in_a += 1
      in_b += 1
    }
  }

  merged.extend(a[in_a..])
  merged.extend(b[in_b..])
  merged
}

// Both columns are sorted.
pub data Tally {
  // Each entry's day, less its position. That's the same all through a run of days with no gap, so
  // it takes little or no room.
  shifted_days: Column,

  totals: Column,  // how many orders there are up to each entry's day, and on it

  // These spare most lookups a read of the days. They're equal if there's no entry.
  first_day: Day = 0,
  last_day: Day = 0,

  // The page with each entry's sum, which a count needn't read. It's none before the fourth format.
  sums: PageId? = none,
}

spec fn Tally.day_at(self, at: Int) -> Int { @shifted_days.item(at) + at }

spec fn Tally.total_at(self, entries: Int) -> Int {
  if entries == 0 { 0 } else { @totals.item(entries - 1) }
}

// The days rise, no day has fewer than no orders, and the first and last days are as it says.
pub spec fn Tally.is_sound(self) -> Bool {
  size = @totals.size
  @shifted_days.size == size
    and @shifted_days.is_sorted(0, size)
    and @totals.is_sorted(0, size)
    and if size == 0 {
      @first_day == @last_day
    } else {
      @totals.item(0) >= 0 and @first_day == @day_at(0) and @last_day == @day_at(size - 1)
    }
}

// How many of the first `size` entries it takes to reach the last that isn't after this day.
spec fn Tally.entries_up_to(self, day: Int, size: Int) -> Int {
  opaque

  decreases max(size, 0)
  claim 0 <= result <= max(size, 0)
  claim result == 0 or @day_at(result - 1) <= day
  claim every at in result..size { @day_at(at) > day }

  if size <= 0 {
    0
  } else if @day_at(size - 1) <= day {
    size
  } else {
    @entries_up_to(day, size - 1)
  }
}

// How many of its entries are for this day or an earlier one.
pub spec fn Tally.entries_by(self, day: Int) -> Int { @entries_up_to(day, @totals.size) }

// How many orders it has on this day and before it.
pub spec fn Tally.through(self, day: Int) -> Int { @total_at(@entries_up_to(day, @totals.size)) }

// A list's total up to a day is that of its first entries.
proof fn sum_of_first(counts: [DayCount], day: Int, entries: Int) {
  require 0 <= entries <= counts.size
  require every at in 0..counts.size { (counts[at].day <= day) == (at < entries) }

  claim orders_through(counts, day) == counts[..entries].sum(entry => entry.count)
}

proof fn days_are_apart(counts: [DayCount]) {
  require is_rising(counts)

  claim every later in 0..counts.size {
    every at in 0..later { counts[at].day - at <= counts[later].day - later }
  }
}

pub fn Tally.of(counts: [DayCount]) -> Tally {
  claim if is_countable(counts) { result.is_sound() }
  claim if is_countable(counts) {
    every day: Int { result.through(day) == orders_through(counts, day) }
  }

  var totals = List.filled(counts.size, 0), total = 0
  for at, entry in counts {
    invariant total == counts[..at].sum(other => other.count)
    invariant every done in 0..at { totals[done] == counts[..done + 1].sum(other => other.count) }

    total += entry.count
    totals[at] = total
  }

  made = Tally {
    shifted_days: Column.of(counts.size, is_aligned: true, at => counts[at].day - at),
    totals: Column.of(totals.size, is_aligned: true, at => totals[at]),
    first_day: counts.first()?.day else 0,
    last_day: counts.last()?.day else 0,
  }

  prove if is_countable(counts) { made.is_sound() } by { days_are_apart(counts) }
  prove if is_countable(counts) {
    every day: Int { made.through(day) == orders_through(counts, day) }
  } by {
    prove every day: Int { made.through(day) == orders_through(counts, day) } by {
      sum_of_first(counts, day, made.entries_up_to(day, counts.size))
    }
  }

  made
}

// What a lookup relies on, tested entry by entry.
pub fn Tally.passes_check(self) -> Bool {
  claim result == @is_sound()

  size = @size()
  if @shifted_days.size != size { return false }
  if size == 0 { return @first_day == @last_day }

  never_falls(@shifted_days)
    and never_falls(@totals)
    and @totals.get(0) >= 0
    and @first_day == @shifted_days.get(0)
    and @last_day - (size - 1) == @shifted_days.get(size - 1)
}

fn never_falls(numbers: Column) -> Bool {
  claim result == numbers.is_sorted(0, numbers.size)

  for at in 1..numbers.size {
    if numbers.get(at - 1) > numbers.get(at) { return false }
  }

  true
}

pub fn Tally.size(self) -> Size { @totals.size }

pub fn Tally.fits(self, capacity: Capacity) -> Bool {
  @size() <= capacity and @size() * (@shifted_days.width + @totals.width) <= max_packed_bytes
}

inline fn Tally.day(self, at: Int) -> Int { @shifted_days.get(at) + at }

inline fn Tally.total_before(self, at: Int) -> Int {
  if at == 0 { 0 } else { @totals.get(at - 1) }
}

pub fn Tally.total(self) -> Int {
  claim if @is_sound() { result == @through(Int.max_value()) }

  @total_before(@size())
}

// This leaves their sums at 0.
pub fn Tally.counts(self) -> List<DayCount> {
  claim if @is_sound() { is_countable(result) }
  claim if @is_sound() {
    every day: Int { orders_through(result, day) == @through(day) }
  }

  found = List.filled_by(@size(), at => DayCount {
    day: @day(at),
    count: @totals.get(at) - @total_before(at),
  })

  prove every entries in 0..found.size + 1 {
    found[..entries].sum(entry => entry.count) == @total_at(entries)
  }

  prove if @is_sound() {
    every day: Int { orders_through(found, day) == @through(day) }
  } by {
    prove every day: Int { orders_through(found, day) == @through(day) } by {
      sum_of_first(found, day, @entries_up_to(day, found.size))
    }
  }

  found
}

// How many entries are for this day or an earlier one.
pub inline fn Tally.entries_through(self, day: Int) -> Int {
  claim if @is_sound() { result == @entries_up_to(day, @totals.size) }

  if day < @first_day { return 0 }
  if day >= @last_day { return @size() }

  // A day has one entry at most, so the fewer days are missing, the less there is to search.
  fewest = max(@size() - (@last_day - day), 1)
  search_widely(fewest, min(day - @first_day + 1, @size()), at => @day(at) <= day)
}

pub inline fn Tally.count_through(self, day: Int) -> Int {
  claim if @is_sound() { result == @through(day) }

  @total_before(@entries_through(day))
}

// The position of a day's entry, and whether it had to be added.
pub data Entry { at: Int, is_new: Bool }

// This may leave more than fits in a page.
pub inline fn Tally.add(edit self, day: Day, change: Int) -> Entry {
  // Unless it takes away more orders than the day has, each total from that day on changes, and no
  // other does.
  spec earlier = old self
  spec is_fair =
    earlier.is_sound() and earlier.through(day) - earlier.through(day - 1) + change >= 0
  claim if is_fair { @is_sound() }
  claim if is_fair {
    every limit: Int {
      @through(limit) == earlier.through(limit) + if limit >= day { change } else { 0 }
    }
  }

  claim if is_fair {
    result.at == @entries_by(day - 1) and result.at + 1 == @entries_by(day)
  }

  claim @totals.size == earlier.totals.size + Int(result.is_new)

  entry = @entry_for(day)
  spec listed = self
  prove if is_fair {
    listed.entries_up_to(day, @totals.size) == entry.at + 1
      and listed.entries_up_to(day - 1, @totals.size) == entry.at
  }

  @totals.add_from(entry.at, change)
  entry
}

// Removes the entry at this position if its day has no orders, and returns whether it did. The gap
// may widen the days, and leave more than fits in a page.
pub inline fn Tally.remove_if_empty(edit self, at: Int) -> Bool {
  // No count changes.
  spec earlier = old self
  claim if earlier.is_sound() { @is_sound() }
  claim if earlier.is_sound() {
    every limit: Int { @through(limit) == earlier.through(limit) }
  }

  claim result == (earlier.total_at(at + 1) == earlier.total_at(at))
  claim @totals.size == earlier.totals.size - Int(result)

  if @totals.get(at) != @total_before(at) { return false }
  @totals.remove(at)
  @shifted_days.remove(at)
  @shifted_days.add_from(at, 1)
  if @size() > 0 { (@first_day, @last_day) = (@day(0), @day(@size() - 1)) }

  prove if earlier.is_sound() {
    every other in 0..@totals.size {
      @day_at(other) == earlier.day_at(if other < at { other } else { other + 1 })
    }
  }

  prove if earlier.is_sound() { @is_sound() }
  prove if earlier.is_sound() {
    every limit: Int {
      @entries_up_to(limit, @totals.size)
        == earlier.entries_up_to(limit, earlier.totals.size)
          - if limit >= earlier.day_at(at) { 1 } else { 0 }
    }
  }

  true
}

// Adds an entry with no orders if the day has none.
inline fn Tally.entry_for(edit self, day: Day) -> Entry {
  spec earlier = old self
  claim if earlier.is_sound() {
    @is_sound() and 0 <= result.at < @totals.size and @day_at(result.at) == day
  }

  claim if earlier.is_sound() {
    every limit: Int { @through(limit) == earlier.through(limit) }
  }

  at = @entries_through(day)
  has_no_gaps = @last_day - @first_day == @size() - 1
  if at > 0 and day <= @last_day and (has_no_gaps or day == @last_day or @day(at - 1) == day) {
    return Entry { at: at - 1, is_new: false }
  }

  if at == 0 { @first_day = day }
  if at == @size() { @last_day = day }
  @shifted_days.add_from(at, -1)
  @shifted_days.insert(at, day - at)
  @totals.insert(at, @total_before(at))

  prove if earlier.is_sound() {
    every other in 0..@totals.size {
      @day_at(other)
        == if other == at {
          day
        } else {
          earlier.day_at(if other < at { other } else { other - 1 })
        }
    }
  }

  prove if earlier.is_sound() { @is_sound() }
  prove if earlier.is_sound() {
    every limit: Int {
      @entries_up_to(limit, @totals.size)
        == earlier.entries_up_to(limit, earlier.totals.size) + if limit >= day { 1 } else { 0 }
    }
  }

  Entry { at, is_new: true }
}
