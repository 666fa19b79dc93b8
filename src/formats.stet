// A store is in one of five formats. Each is read as it is, but only the fifth is edited, so an
// edit or a session first converts any other.
//
// 1. The first has its own pages and journal, and only first_format.stet knows them.
// 2. The second has packed pages, and a journal with a log, whose entries take 512-byte sectors.
// 3. The third gives each entry blocks of its own, and marks where the log ends.
// 4. The fourth keeps sums in the date trees.
// 5. The fifth has each page's checksum in the journal, and drops a day with its last order.
//
// A log is redone by the rules of its own format, so that it changes the same pages as it did then.
// Only the fifth is sure to have a stamp on its page file, and to name the next one in a seal.

// What a journal's head says of its store. The first format's has no number. The third and the
// fourth share one, and only `Header.has_sums` tells them apart.
pub table Format | number: Int | has_marks: Bool | has_page_checksums: Bool
    | drops_empty_days: Bool {
  second          | 2 | false | false | false
  third_or_fourth | 3 | true  | false | false
  fifth           | 4 | true  | true  | true
}

// The format of each new or converted store.
pub const latest = Format.fifth

pub fn Format.with_number(number: Int) -> Format? {
  Format.all.first_where(format => format.number == number)
}
