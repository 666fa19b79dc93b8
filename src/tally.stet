// How many orders there are on each of some days, kept so that a count up to any day is one lookup.
import ./column { Column, search_widely }
import ./orders { Day, Order }
import ./page_format { Capacity, max_packed_bytes }

pub data DayCount { day: Day, count: Int }

// The list is sorted by day, and has no day twice.
pub spec fn is_rising(counts: [DayCount]) -> Bool {
  every later in 0..counts.size {
    every at in 0..later { counts[at].day < counts[later].day }
  }
}

// How many orders a list has on this day and before it.
pub spec fn orders_through(counts: [DayCount], day: Int) -> Int {
  counts.sum(entry => if entry.day <= day { entry.count } else { 0 })
}

pub fn count_days(orders: [Order]) -> List<DayCount> {
  claim is_rising(result), every entry in result { entry.count > 0 }
  claim every day: Int {
    orders_through(result, day) == orders.count(order => order.day <= day)
  }

  var first: Int = orders.first()?.day else return []
  var last = first
  for order in orders {
    (first, last) = (min(first, order.day), max(last, order.day))
  }

  if last - first > 16 * orders.size { return count_runs(orders.map(order => order.day).sorted()) }

  var counts = List.filled(last - first + 1, 0), found = List<DayCount>()
  for done, order in orders {
    invariant every at in 0..counts.size {
      counts[at] == orders[..done].count(other => other.day == first + at)
    }

    counts[order.day - first] += 1
  }

  for at, count in counts {
    invariant is_rising(found), every entry in found { entry.count > 0 and entry.day < first + at }
    invariant every day: Int {
      orders_through(found, day) == orders.count(order => order.day <= min(day, first + at - 1))
    }

    if count > 0 { found.push(DayCount { day: first + at, count }) }
  }

  found
}

fn count_runs(days: [Day]) -> List<DayCount> {
  proved require days.is_sorted()

  claim is_rising(result), every entry in result { entry.count > 0 }
  claim every day: Int {
    orders_through(result, day) == days.count(other => other <= day)
  }

  var found = List<DayCount>()
  for at, day in days {
    invariant is_rising(found), every entry in found { entry.count > 0 }
    invariant found.last()?.day == days[..at].last()
    invariant every limit: Int {
      orders_through(found, limit) == days[..at].count(other => other <= limit)
    }

    if found.last()?.day == day {
      found[found.size - 1].count += 1
    } else {
      found.push(DayCount { day, count: 1 })
    }
  }

  found
}

pub fn merge(a: [DayCount], b: [DayCount]) -> List<DayCount> {
  // It loses and repeats no order, and moves none to another day.
  claim every day: Int {
    orders_through(result, day) == orders_through(a, day) + orders_through(b, day)
  }

  claim if is_rising(a) and is_rising(b) { is_rising(result) }

  var merged = List<DayCount>(), in_a: Size = 0, in_b: Size = 0
  merged.reserve(max(a.size, b.size))
  while in_a < a.size and in_b < b.size {
    invariant every day: Int {
      orders_through(merged, day) == orders_through(a[..in_a], day) + orders_through(b[..in_b], day)
    }

    invariant if is_rising(a) and is_rising(b) {
      is_rising(merged) and every entry in merged {
        (in_a == a.size or entry.day < a[in_a].day) and (in_b == b.size or entry.day < b[in_b].day)
      }
    }

    if a[in_a].day < b[in_b].day {
      merged.push(a[in_a])
      in_a += 1
    } else if b[in_b].day < a[in_a].day {
      merged.push(b[in_b])
      in_b += 1
    } else {
      merged.push(DayCount { day: a[in_a].day, count: a[in_a].count + b[in_b].count })
      in_a += 1
      in_b += 1
    }
  }

  merged.extend(a[in_a..])
  merged.extend(b[in_b..])
  merged
}

// Both columns are sorted. A day keeps its entry even once its orders have all been removed.
pub data Tally {
  // Each entry's day, less its position. That's the same all through a run of days with no gap, so
  // it takes little or no room.
  shifted_days: Column,

  totals: Column,  // how many orders there are up to each entry's day, and on it

  // These spare most lookups a read of the days. They mean nothing if there's no entry.
  first_day: Day = 0,
  last_day: Day = 0,
}

pub fn Tally.of(counts: [DayCount]) -> Tally {
  var total = 0
  totals = counts.map(entry => {
    total += entry.count
    total
  })

  Tally {
    shifted_days: Column.of(counts.size, is_aligned: true, at => counts[at].day - at),
    totals: Column.of(totals.size, is_aligned: true, at => totals[at]),
    first_day: counts.first()?.day else 0,
    last_day: counts.last()?.day else 0,
  }
}

pub fn Tally.size(self) -> Size { @totals.size }

pub fn Tally.fits(self, capacity: Capacity) -> Bool {
  @size() <= capacity and @size() * (@shifted_days.width + @totals.width) <= max_packed_bytes
}

inline fn Tally.day(self, at: Int) -> Int { @shifted_days.get(at) + at }

inline fn Tally.total_before(self, at: Int) -> Int {
  if at == 0 { 0 } else { @totals.get(at - 1) }
}

pub fn Tally.total(self) -> Int { @total_before(@size()) }

pub fn Tally.counts(self) -> List<DayCount> {
  List.filled_by(@size(), at => DayCount {
    day: @day(at),
    count: @totals.get(at) - @total_before(at),
  })
}

// How many entries are for this day or an earlier one.
inline fn Tally.entries_through(self, day: Int) -> Int {
  if day < @first_day { return 0 }
  if day >= @last_day { return @size() }

  // A day has one entry at most, so the fewer days are missing, the less there is to search.
  fewest = max(@size() - (@last_day - day), 1)
  search_widely(fewest, min(day - @first_day + 1, @size()), at => @day(at) <= day)
}

pub inline fn Tally.count_through(self, day: Int) -> Int { @total_before(@entries_through(day)) }

// This may leave more than fits in a page.
pub fn Tally.add(edit self, day: Day, change: Int) {
  var at = @entries_through(day)
  has_no_gaps = @last_day - @first_day == @size() - 1
  if at > 0 and day <= @last_day and (has_no_gaps or day == @last_day or @day(at - 1) == day) {
    at -= 1
  } else {
    if at == 0 { @first_day = day }
    if at == @size() { @last_day = day }
    @shifted_days.add_from(at, -1)
    @shifted_days.insert(at, day - at)
    @totals.insert(at, @total_before(at))
  }

  @totals.add_from(at, change)
}
