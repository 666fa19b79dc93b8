// Stores that earlier releases left, in each format before the fifth.
import io
import ./orders { Order }

pub type Sample =
  | first_killed
  | second_closed
  | second_killed
  | third_closed
  | third_killed
  | fourth_killed
  | fourth_sealed

// This was made with four orders to a page, from orders 1 to 32. Then a dozen edits began a rebuild
// of the root, and it was killed with its last commit in the journal.
const first_pages: [u8] = embed "samples/first_pages.bin"
const first_journal: [u8] = embed "samples/first_journal.bin"

// This was made from orders 1 to 3, and was killed after it had logged orders 4 to 13 one at a
// time. Order n costs n * 100, and is of 2027-01-01. Its head alone is the journal of a closed
// store.
const second_pages: [u8] = embed "samples/second_pages.bin"
const second_journal: [u8] = embed "samples/second_journal.bin"

// This was made with four orders to a page, from orders 1 to 32, and 11 of them were removed. It
// was closed while it was building the root's replacement. Another session then logged four edits,
// and was killed.
const third_pages: [u8] = embed "samples/third_pages.bin"
const third_closed_journal: [u8] = embed "samples/third_closed_journal.bin"
const third_killed_journal: [u8] = embed "samples/third_killed_journal.bin"

// This was made by the same steps, so it has the orders of the third when that was killed. The next
// run was killed once it had sealed a checkpoint of them.
const fourth_pages: [u8] = embed "samples/fourth_pages.bin"
const fourth_killed_journal: [u8] = embed "samples/fourth_killed_journal.bin"
const fourth_sealed_journal: [u8] = embed "samples/fourth_sealed_journal.bin"

// Each file's name and contents.
pub fn Sample.files(self) -> List<(Text, List<u8>)> {
  (pages, journal) = match self {
    :first_killed => (with_padding(first_pages), with_padding(first_journal))
    :second_closed => (second_pages.list(), second_journal[..4096].list())
    :second_killed => (second_pages.list(), second_journal.list())
    :third_closed => (with_zeros(third_pages), with_zeros(third_closed_journal))
    :third_killed => (with_zeros(third_pages), with_zeros(third_killed_journal))
    :fourth_killed => (with_zeros(fourth_pages), with_zeros(fourth_killed_journal))
    :fourth_sealed => (with_zeros(fourth_pages), with_zeros(fourth_sealed_journal))
  }

  [("pages", pages), ("journal", journal)]
}

// Makes it the store in the folder db.
pub fn Sample.save(self) {
  io.make_folders("db")
  for (name, contents) in @files() { io.save("db/{name}", contents) }
}

// Each block is given as far as the end of its payload.
fn with_padding(trimmed: [u8]) -> List<u8> {
  var blocks = List<u8>(), at = 0
  while at < trimmed.size {
    end = at + 14 + Int(trimmed.load_le16(at + 12))
    blocks.extend(trimmed[at..end])
    blocks.grow_to(blocks.size.round_up(4096), 0)
    at = end
  }

  blocks
}

// Each block is given by a size and that many bytes, since the rest are zeros.
fn with_zeros(trimmed: [u8]) -> List<u8> {
  var blocks = List<u8>(), rest = trimmed
  while rest.le16(0) is some(size) {
    blocks.extend(rest[2..][..size])
    blocks.grow_by(4096 - Int(size), 0)
    rest = rest[2..][size..]
  }

  blocks
}

// The orders that it holds, sorted by id.
pub fn Sample.orders(self) -> List<Order> {
  match self {
    :first_killed => orders_except([2, 3, 5, 6, 7, 9, 10, 11, 13, 14])
    :second_closed => orders_of_one_day(3)
    :second_killed => orders_of_one_day(13)
    :third_closed => orders_except([1, 2, 3, 5, 6, 7, 9, 10, 11, 13, 14])
    :third_killed | :fourth_killed | :fourth_sealed => {
      kept = Sample.third_closed.orders().filter(order => order.id != 4 and order.id != 8)
      [Order { id: 4, price: 450, day: 20_839 }]
        + kept
        + [Order { id: 40, price: -250, day: 20_838 }, Order { id: 41, price: 1250, day: 20_840 }]
    }
  }
}

fn orders_except(removed: [Int]) -> List<Order> {
  List
    .filled_by(32, n => Order { id: n + 1, price: (n + 1) * 100, day: 20_819 + n % 9 })
    .filter(order => not removed.has(order.id))
}

fn orders_of_one_day(count: Size) -> List<Order> {
  List.filled_by(count, n => Order { id: n + 1, price: (n + 1) * 100, day: 20_819 })
}
