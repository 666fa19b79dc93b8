// The sum of the prices on each of a tally's days, in the same order as those days.
//
// A sum may need more than 64 bits, so it's kept as two words. The low one is signed, so the high
// one is 0 for any sum that fits in an Int, and those then take no room.
import ./column { Column }
import ./page_format { max_packed_bytes }

const high_unit: i128 = 1 << 64

pub data Sums { lows: Column, highs: Column }

inline fn low_word(sum: i128) -> Int { Int.wrap(sum) }

inline fn high_word(sum: i128) -> Int { Int((sum - low_word(sum)) / high_unit) }

pub inline fn Sums.of(size: Size, sum: fn(Int) -> i128) -> Sums {
  Sums {
    lows: Column.of(size, at => low_word(sum(at))),
    highs: Column.of(size, at => high_word(sum(at))),
  }
}

pub fn Sums.size(self) -> Size { @lows.size }

pub fn Sums.has_size(self, size: Size) -> Bool { @lows.size == size and @highs.size == size }

pub fn Sums.fits(self) -> Bool { @size() * (@lows.width + @highs.width) <= max_packed_bytes }

pub inline fn Sums.get(self, at: Int) -> i128 { @highs.get(at) * high_unit + @lows.get(at) }

// Adds up those before this position.
pub fn Sums.total_before(self, end: Int) -> i128 {
  @highs.total_before(end) * high_unit + @lows.total_before(end)
}

// These two may leave more than fits in a page.
pub fn Sums.insert(edit self, at: Int, sum: i128) {
  @lows.insert(at, low_word(sum))
  @highs.insert(at, high_word(sum))
}

pub fn Sums.add(edit self, at: Int, change: i128) {
  sum = @get(at) + change
  @lows.replace(at, low_word(sum))
  @highs.replace(at, high_word(sum))
}
