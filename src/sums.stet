// The sum of the prices on each of a tally's days, in the same order as those days.
//
// A sum may need more than 64 bits, so it's kept as two words. The low one is signed, so the high
// one is 0 for any sum that fits in an Int, and those then take no room.
import ./column { Column }
import ./page_format { max_packed_bytes }

const high_unit: i128 = 1 << 64

pub data Sums { lows: Column, highs: Column }

// The sum at this position.
pub spec fn Sums.item(self, at: Int) -> Int { @highs.item(at) * high_unit + @lows.item(at) }

pub spec fn Sums.up_to(self, end: Int) -> Int { range_list(0, end).sum(at => @item(at)) }

inline fn low_word(sum: i128) -> Int { Int.wrap(sum) }

inline fn high_word(sum: i128) -> Int {
  claim result * high_unit + low_word(sum) == sum

  Int((sum - low_word(sum)) / high_unit)
}

pub inline fn Sums.of(size: Size, sum: fn(Int) -> i128) -> Sums {
  claim result.has_size(size), every at in 0..size { result.item(at) == sum(at) }

  Sums {
    lows: Column.of(size, at => low_word(sum(at))),
    highs: Column.of(size, at => high_word(sum(at))),
  }
}

pub fn Sums.size(self) -> Size { @lows.size }

pub fn Sums.has_size(self, size: Size) -> Bool { @lows.size == size and @highs.size == size }

pub fn Sums.fits(self) -> Bool { @size() * (@lows.width + @highs.width) <= max_packed_bytes }

pub inline fn Sums.get(self, at: Int) -> i128 {
  claim result == @item(at)

  @highs.get(at) * high_unit + @lows.get(at)
}

proof fn words_add_up(sums: Sums, end: Int) {
  decreases max(end, 0)
  claim sums.up_to(end)
    == range_list(0, end).sum(at => sums.highs.item(at)) * high_unit
      + range_list(0, end).sum(at => sums.lows.item(at))

  if end > 0 { words_add_up(sums, end - 1) }
}

// Adds up those before this position.
pub fn Sums.total_before(self, end: Int) -> i128 {
  claim result == @up_to(end)

  proof words_add_up(self, end)
  @highs.total_before(end) * high_unit + @lows.total_before(end)
}

// These two may leave more than fits in a page.
pub fn Sums.insert(edit self, at: Int, sum: i128) {
  spec size = old @lows.size
  claim @item(at) == sum, every other in 0..at { @item(other) == (old self).item(other) }
  claim if (old self).has_size(size) {
    @has_size(size + 1) and every other in at..size { @item(other + 1) == (old self).item(other) }
  }

  @lows.insert(at, low_word(sum))
  @highs.insert(at, high_word(sum))
}

pub fn Sums.add(edit self, at: Int, change: i128) {
  spec size = old @lows.size
  claim if (old self).has_size(size) {
    @has_size(size) and every other in 0..size {
      @item(other) == (old self).item(other) + if other == at { change } else { 0 }
    }
  }

  sum = @get(at) + change
  @lows.replace(at, low_word(sum))
  @highs.replace(at, high_word(sum))
}

pub fn Sums.remove(edit self, at: Int) {
  spec size = old @lows.size
  claim if (old self).has_size(size) {
    @has_size(size - 1) and every other in 0..size - 1 {
      @item(other) == (old self).item(if other < at { other } else { other + 1 })
    }
  }

  @lows.remove(at)
  @highs.remove(at)
}
