// Quick readers for lines as programs write them, with single spaces, no signs and no CR. Each
// returns none for anything else, which is then left to the general parser in requests.
//
// Each reads at `at`, and moves it past what it has read.
import time { Date }
import ./orders { Day, Order, Range, Rectangle }

const date_size = 10

// Reads a number and the space after it.
inline fn number(text: [u8], edit at: Int) -> Int? {
  // A digit becomes its value, and any other byte gets its top bit set by the sum or has it
  // already.
  digits = (try text.le64(at)) ^ 0x3030_3030_3030_3030
  others = ((digits +% 0x7676_7676_7676_7676) | digits) & 0x8080_8080_8080_8080
  if others == 0 { return long_number(text, edit at) }

  size = others.trailing_zeros() / 8
  if size == 0 or text[at + size] != ' ' { return none }
  at += size + 1

  // Neighboring digits are joined in pairs, then fours, then all eight.
  ones = digits <<% (64 - 8 * size)
  pairs = (ones *% 10 +% (ones >> 8)) & 0x00ff_00ff_00ff_00ff
  fours = (pairs *% 100 +% (pairs >> 16)) & 0x0000_ffff_0000_ffff
  Int((fours *% 10_000 +% (fours >> 32)) & 0xffff_ffff)
}

fn long_number(text: [u8], edit at: Int) -> Int? {
  size = try text[at..].first_items(20).find(' ')
  value = try text[at..at + size].parse_digits(10)
  at += size + 1
  value
}

// Neighboring lines tend to have the same date, so this remembers the last.
pub type DateReader { front: u64 = 0, back: u16 = 0, day: Day? = none }

pub fn DateReader.new() -> DateReader { DateReader {} }

// Reads a date and the byte after it, which has to be `end`. The text may also end there.
inline fn DateReader.read(edit self, text: [u8], edit at: Int, end: u8) -> Day? {
  date = try text.slice(at, at + date_size)
  if (text.get(at + date_size) else '\n') != end { return none }
  if date.load_le64(0) != @front or date.load_le16(8) != @back {
    (@front, @back) = (date.load_le64(0), date.load_le16(8))
    @day = Date.parse(date)?.day_number()
  }

  at += date_size + 1
  @day
}

// Reads the rest of a line, if that's ID PRICE DATE.
pub inline fn order(text: [u8], edit at: Int, edit dates: DateReader) -> Order? {
  id = try number(text, edit at)
  price = try number(text, edit at)
  Order { id, price, day: try dates.read(text, edit at, '\n') }
}

// Reads the rest of a line, if that's LOW HIGH FIRST LAST.
pub fn rectangle(
  text: [u8],
  edit at: Int,
  edit firsts: DateReader,
  edit lasts: DateReader,
) -> Rectangle? {
  low = try number(text, edit at)
  high = try number(text, edit at)
  first = try firsts.read(text, edit at, ' ')
  last = try lasts.read(text, edit at, '\n')
  Rectangle { prices: Range { low, high }, days: Range { low: first, high: last } }
}
