import bytes
import random
import ./block { PageId, Run }
import ./cache { CacheSize }
import ./orders { Listing, Order, Range, Rectangle, Total, Window }
import ./page_format { Capacity, Header, header_page }
import ./pager { Pager }
import ./price_tree { Node }
import ./rows { Rows }
import ./snapshot { Snapshot }
import ./storage { Access, Storage }
import ./tally { DayCount }

// Where the log starts in the journal of a small store, whose versions take one block.
pub const log_start = 4 * block.size

// With so few orders to a page, a few dozen make deep trees.
pub fn small_pager(capacity: Capacity = 4, cache_size: CacheSize = 100_000) -> Pager {
  var draft = storage.create("db")
  var run = Run {}
  run.add(header_page, bytes.encode(Header { capacity, has_sums: true }))
  draft.write(header_page, run)
  pager.open(draft.publish(1), cache_size)
}

pub fn open_storage(access: Access) -> Storage {
  :later_format(found) = take storage.open("db", access) else panic("it isn't in the first format")
  found
}

// Pages 0, 1, 2 and so on, or from `first` up.
pub fn run_of(texts: [Str], first: Int = 0) -> Run {
  var run = Run {}
  for at, text in texts { run.add(first + at, text) }
  run
}

// Prices and dates come from a narrow range, so that many of them tie.
pub fn random_order(edit rng: random.Rng, id: Int) -> Order {
  Order { id, price: rng.below(20), day: rng.below(20) }
}

pub fn random_orders(edit rng: random.Rng, count: Size) -> List<Order> {
  var orders = List.filled_by(count, id => random_order(edit rng, id))
  rng.shuffle(edit orders)
  orders
}

// Cuts the orders into batches of any size, some of them empty.
pub fn batches_of(edit rng: random.Rng, orders: [Order]) -> List<Rows> {
  var batches = List<Rows>(), rest = orders
  while not rest.is_empty() {
    batch = rest.first_items(rng.below(40))
    batches.push(Rows.of(batch))
    rest = rest[batch.size..]
  }

  batches
}

// One in a few is empty, because a range runs backwards.
pub fn random_rectangle(edit rng: random.Rng) -> Rectangle {
  Rectangle { prices: random_range(edit rng), days: random_range(edit rng) }
}

fn random_range(edit rng: random.Rng) -> Range {
  low = rng.below(22) - 2
  Range { low, high: low + rng.below(20) - 2 }
}

// The models that every answer is compared with.
pub fn full_scan(orders: [Order], area: Rectangle) -> Int { orders_within(orders, area).size }

pub fn full_total(orders: [Order], area: Rectangle) -> Total {
  found = orders_within(orders, area)
  Total { count: found.size, sum: found.sum(order => i128(order.price)) }
}

pub fn full_list(orders: [Order], area: Rectangle, window: Window) -> Listing {
  found = orders_within(orders, area).sorted_by(order => (order.price, order.id))
  rest = found[min(window.skip, found.size)..]
  Listing { count: found.size, orders: rest.first_items(window.limit).list() }
}

pub fn orders_within(orders: [Order], area: Rectangle) -> List<Order> {
  orders.filter(order => {
    area.prices.low <= order.price <= area.prices.high
      and area.days.low <= order.day <= area.days.high
  })
}

// Copies a price tree's pages, with what's below each.
pub fn take_snapshot(edit pages: Pager, root: Node) -> Snapshot {
  var snapshot = Snapshot { pages: Map(), orders: Map(), days: Map() }
  _ = add_orders(edit snapshot, edit pages, root)
  snapshot
}

fn add_orders(edit snapshot: Snapshot, edit pages: Pager, node: Node) -> List<Order> {
  id = node.links().first() else return []
  page = pages.read(id, page => copy page)
  snapshot.pages[id] = page
  below = match page {
    :leaf(bucket) => bucket.list()
    :branch(branch) => {
      _ = add_days(edit snapshot, edit pages, id)
      cheap = add_orders(edit snapshot, edit pages, branch.fork.cheap)
      cheap + add_orders(edit snapshot, edit pages, branch.fork.dear)
    }
    else => panic("the page is in a price tree")
  }

  snapshot.orders[id] = below
  below
}

fn add_days(edit snapshot: Snapshot, edit pages: Pager, id: PageId) -> List<DayCount> {
  page = pages.read(id, page => copy page)
  snapshot.pages[id] = page
  below = match page.date_node() else panic("the page is in a date tree") {
    :leaf(days) => {
      sums_page = days.sums else panic("the store has sums")
      snapshot.pages[sums_page] = pages.read(sums_page, found => copy found)
      :sums(sums) = snapshot.pages[sums_page] else panic("the page has sums")
      counts = days.counts()
      List.filled_by(counts.size, at => DayCount { ..counts[at], sum: sums.get(at) })
    }
    :index(parts) => parts.flat_map(part => add_days(edit snapshot, edit pages, part.page))
  }

  snapshot.days[id] = below
  below
}

// An earlier release made this store with four orders to a page, from orders 1 to 32. Then a dozen
// edits began a rebuild of the root, and it was killed with its last commit in the journal.
// The zeros at the end of each block are left out.
const first_pages: [u8] = embed "samples/first_pages.bin"
const first_journal: [u8] = embed "samples/first_journal.bin"

pub fn first_format_files() -> List<(Text, List<u8>)> {
  [("pages", with_padding(first_pages)), ("journal", with_padding(first_journal))]
}

fn with_padding(trimmed: [u8]) -> List<u8> {
  var blocks = List<u8>(), at = 0
  while at < trimmed.size {
    end = at + 14 + Int(trimmed.load_le16(at + 12))
    blocks.extend(trimmed[at..end])
    blocks.grow_to(blocks.size.round_up(4096), 0)
    at = end
  }

  blocks
}

pub fn first_format_orders() -> List<Order> {
  List
    .filled_by(32, n => Order { id: n + 1, price: (n + 1) * 100, day: 20_819 + n % 9 })
    .filter(order => not [2, 3, 5, 6, 7, 9, 10, 11, 13, 14].has(order.id))
}

// A release that wrote the second format made this store from orders 1 to 3, and was killed after
// it had logged orders 4 to 13 one at a time. Order n costs n * 100, and is of 2027-01-01.
const second_pages: [u8] = embed "samples/second_pages.bin"
const second_journal: [u8] = embed "samples/second_journal.bin"

pub fn second_format_files() -> List<(Text, List<u8>)> {
  [("pages", second_pages.list()), ("journal", second_journal.list())]
}

// The last release that kept no sums made this store with four orders to a page, from orders 1 to
// 32, and removed 11 of them. It was closed while it was building the root's replacement. Another
// session then logged four edits, and was killed.
// Each block is given by a size and that many bytes, since the rest are zeros.
const third_pages: [u8] = embed "samples/third_pages.bin"
const third_closed_journal: [u8] = embed "samples/third_closed_journal.bin"
const third_killed_journal: [u8] = embed "samples/third_killed_journal.bin"

pub fn third_format_files(is_killed: Bool) -> List<(Text, List<u8>)> {
  journal = if is_killed { third_killed_journal } else { third_closed_journal }
  [("pages", with_zeros(third_pages)), ("journal", with_zeros(journal))]
}

fn with_zeros(trimmed: [u8]) -> List<u8> {
  var blocks = List<u8>(), rest = trimmed
  while rest.le16(0) is some(size) {
    blocks.extend(rest[2..][..size])
    blocks.grow_by(4096 - Int(size), 0)
    rest = rest[2..][size..]
  }

  blocks
}

pub fn third_format_orders(is_killed: Bool) -> List<Order> {
  closed = List
    .filled_by(32, n => Order { id: n + 1, price: (n + 1) * 100, day: 20_819 + n % 9 })
    .filter(order => not [1, 2, 3, 5, 6, 7, 9, 10, 11, 13, 14].has(order.id))
  if not is_killed { return closed }

  closed.filter(order => order.id != 4 and order.id != 8) + [
    Order { id: 40, price: -250, day: 20_838 },
    Order { id: 4, price: 450, day: 20_839 },
    Order { id: 41, price: 1250, day: 20_840 },
  ]
}

// The last release that didn't record its pages' versions made this store by the same steps, so it
// has the orders of the third when that was killed. The next run was killed once it had sealed a
// checkpoint of them.
const fourth_pages: [u8] = embed "samples/fourth_pages.bin"
const fourth_killed_journal: [u8] = embed "samples/fourth_killed_journal.bin"
const fourth_sealed_journal: [u8] = embed "samples/fourth_sealed_journal.bin"

pub fn fourth_format_files(is_sealed: Bool) -> List<(Text, List<u8>)> {
  journal = if is_sealed { fourth_sealed_journal } else { fourth_killed_journal }
  [("pages", with_zeros(fourth_pages)), ("journal", with_zeros(journal))]
}

const odd_numbers: List<Text> = [
  "-5", "+5", "007", "", "1.5", "12a", "9223372036854775807", "9223372036854775808",
  "000000000000000000000001", "12345678:", "1234_5678_9", "12/", "1é",
]

const odd_dates: List<Text> = ["2027-02-30", "2027-1-01", "2027-01-011", "0000-01-01", "9999-12-31"]
const odd_gaps: List<Text> = ["  ", "\t", "\n", ""]
const odd_ends: List<Text> = ["\r\n", " \n", "\n\n", "\n ", " 1\n", ""]

// Makes lines in these forms, where N is a number and D a date. One part in `rarity` is odd, and
// may well be wrong.
pub fn any_lines(seed: u32, forms: [Str], rarity: Int = 12) -> List<u8> {
  var rng = random.new(seed), lines = List<u8>()
  for _ in 0..rng.below(60) {
    words = forms[rng.below(forms.size)].words().list()
    for at, word in words {
      lines.extend(match word {
        "N" => seldom(edit rng, rarity, odd_numbers) else "{rng.below(10.pow(rng.below(19)))}"
        "D" => seldom(edit rng, rarity, odd_dates) else "202{rng.below(2)}-01-{rng.below(2)}1"
        else => "{word}"
      })

      lines.extend(
        if at + 1 < words.size {
          seldom(edit rng, rarity, odd_gaps) else " "
        } else {
          seldom(edit rng, rarity, odd_ends) else "\n"
        }
      )
    }
  }

  lines
}

fn seldom(edit rng: random.Rng, rarity: Int, choices: [Text]) -> Text? {
  if rng.below(rarity) == 0 { choices[rng.below(choices.size)] } else { none }
}
