import bytes
import io
import random
import ./block { PageId, Run }
import ./cache { CacheSize }
import ./orders { Listing, Order, Range, Rectangle, Total, Window, everything }
import ./page_format { Capacity, Header, header_page }
import ./pager { Pager }
import ./price_tree { Node }
import ./rows { Rows }
import ./snapshot { Snapshot }
import ./storage { Access, Storage }
import ./store { Store }
import ./tally { DayCount }

// Where the log starts in the journal of a small store, whose checksums take one block.
pub const log_start = 4 * block.size

// No test fills a cache of this many pages.
pub const roomy_cache = 100_000

pub const everywhere = Rectangle { prices: everything, days: everything }

// With so few orders to a page, a few dozen make deep trees.
pub fn small_pager(capacity: Capacity = 4, cache_size: CacheSize = roomy_cache) -> Pager {
  var draft = storage.create("db")
  var run = Run {}
  run.add(header_page, bytes.encode(Header { capacity, has_sums: true }))
  draft.write(header_page, run)
  pager.open(draft.publish(1), cache_size)
}

pub fn open_storage(access: Access) -> Storage {
  :later_format(found) = take storage.open("db", access) else panic("it isn't in the first format")
  found
}

pub fn open_store(access: Access, cache_size: CacheSize = roomy_cache) -> Store {
  store.open(storage.open("db", access), cache_size)
}

// Each file's name and contents.
pub fn files_in(folder: Path) -> List<(Text, List<u8>)> {
  io.list_names(folder).map(name => (name, io.read("{folder}/{name}")))
}

// Pages 0, 1, 2 and so on, or from `first` up.
pub fn run_of(texts: [Str], first: Int = 0) -> Run {
  var run = Run {}
  for at, text in texts { run.add(first + at, text) }
  run
}

// Prices and dates come from a narrow range, so that many of them tie.
pub fn random_order(edit rng: random.Rng, id: Int) -> Order {
  Order { id, price: rng.below(20), day: rng.below(20) }
}

pub fn random_orders(edit rng: random.Rng, count: Size) -> List<Order> {
  var orders = List.filled_by(count, id => random_order(edit rng, id))
  rng.shuffle(edit orders)
  orders
}

// Cuts the orders into batches of any size, some of them empty.
pub fn batches_of(edit rng: random.Rng, orders: [Order]) -> List<Rows> {
  var batches = List<Rows>(), rest = orders
  while not rest.is_empty() {
    batch = rest.first_items(rng.below(40))
    batches.push(Rows.of(batch))
    rest = rest[batch.size..]
  }

  batches
}

// One in a few is empty, because a range runs backwards.
pub fn random_rectangle(edit rng: random.Rng) -> Rectangle {
  Rectangle { prices: random_range(edit rng), days: random_range(edit rng) }
}

fn random_range(edit rng: random.Rng) -> Range {
  low = rng.below(22) - 2
  Range { low, high: low + rng.below(20) - 2 }
}

// The models that every answer is compared with.
pub fn full_scan(orders: [Order], area: Rectangle) -> Int { orders_within(orders, area).size }

pub fn full_total(orders: [Order], area: Rectangle) -> Total {
  found = orders_within(orders, area)
  Total { count: found.size, sum: found.sum(order => i128(order.price)) }
}

pub fn full_list(orders: [Order], area: Rectangle, window: Window) -> Listing {
  found = orders_within(orders, area).sorted_by(order => (order.price, order.id))
  rest = found[min(window.skip, found.size)..]
  Listing { count: found.size, orders: rest.first_items(window.limit).list() }
}

pub fn orders_within(orders: [Order], area: Rectangle) -> List<Order> {
  orders.filter(order => {
    area.prices.low <= order.price <= area.prices.high
      and area.days.low <= order.day <= area.days.high
  })
}

// Copies a price tree's pages, with what's below each.
pub fn take_snapshot(edit pages: Pager, root: Node) -> Snapshot {
  var snapshot = Snapshot { pages: Map(), orders: Map(), days: Map() }
  _ = add_orders(edit snapshot, edit pages, root)
  snapshot
}

fn add_orders(edit snapshot: Snapshot, edit pages: Pager, node: Node) -> List<Order> {
  id = node.links().first() else return []
  page = pages.read(id, page => copy page)
  snapshot.pages[id] = page
  below = match page {
    :leaf(bucket) => bucket.list()
    :branch(branch) => {
      _ = add_days(edit snapshot, edit pages, id)
      cheap = add_orders(edit snapshot, edit pages, branch.fork.cheap)
      cheap + add_orders(edit snapshot, edit pages, branch.fork.dear)
    }
    else => panic("the page is in a price tree")
  }

  snapshot.orders[id] = below
  below
}

fn add_days(edit snapshot: Snapshot, edit pages: Pager, id: PageId) -> List<DayCount> {
  page = pages.read(id, page => copy page)
  snapshot.pages[id] = page
  below = match page.date_node() else panic("the page is in a date tree") {
    :leaf(days) => {
      sums_page = days.sums else panic("the store has sums")
      snapshot.pages[sums_page] = pages.read(sums_page, found => copy found)
      :sums(sums) = snapshot.pages[sums_page] else panic("the page has sums")
      counts = days.counts()
      List.filled_by(counts.size, at => DayCount { ..counts[at], sum: sums.get(at) })
    }
    :index(parts) => parts.flat_map(part => add_days(edit snapshot, edit pages, part.page))
  }

  snapshot.days[id] = below
  below
}

const odd_numbers: List<Text> = [
  "-5", "+5", "007", "", "1.5", "12a", "9223372036854775807", "9223372036854775808",
  "000000000000000000000001", "12345678:", "1234_5678_9", "12/", "1é",
]

const odd_dates: List<Text> = ["2027-02-30", "2027-1-01", "2027-01-011", "0000-01-01", "9999-12-31"]
const odd_gaps: List<Text> = ["  ", "\t", "\n", ""]
const odd_ends: List<Text> = ["\r\n", " \n", "\n\n", "\n ", " 1\n", ""]

// Makes lines in these forms, where N is a number and D a date. One part in `rarity` is odd, and
// may well be wrong.
pub fn any_lines(seed: u32, forms: [Str], rarity: Int = 12) -> List<u8> {
  var rng = random.new(seed), lines = List<u8>()
  for _ in 0..rng.below(60) {
    words = forms[rng.below(forms.size)].words().list()
    for at, word in words {
      lines.extend(match word {
        "N" => seldom(edit rng, rarity, odd_numbers) else "{rng.below(10.pow(rng.below(19)))}"
        "D" => seldom(edit rng, rarity, odd_dates) else "202{rng.below(2)}-01-{rng.below(2)}1"
        else => "{word}"
      })

      lines.extend(
        if at + 1 < words.size {
          seldom(edit rng, rarity, odd_gaps) else " "
        } else {
          seldom(edit rng, rarity, odd_ends) else "\n"
        }
      )
    }
  }

  lines
}

fn seldom(edit rng: random.Rng, rarity: Int, choices: [Text]) -> Text? {
  if rng.below(rarity) == 0 { choices[rng.below(choices.size)] } else { none }
}
