import random
import system { FakeDisk }
import ./helpers { small_pager }
import ./page_format { max_capacity }

with Fs, Disk, FileInfo, FileControl = FakeDisk.new()

fn dated_orders(edit rng: random.Rng, count: Size, spread: Int) -> List<Order> {
  List.filled_by(count, id => Order { id, price: any_price(edit rng), day: rng.below(spread) })
}

// One in ten is extreme, which widens all of a leaf's sums.
fn any_price(edit rng: random.Rng) -> Int {
  if rng.below(10) > 0 { return rng.below(100) - 20 }
  if rng.below(2) == 0 { Int.min_value() } else { Int.max_value() }
}

// Builds a tree from half of the orders, adds the rest, and removes some.
fn expect_tree_to_count(edit pages: Pager, edit rng: random.Rng, count: Size, spread: Int) {
  var orders = dated_orders(edit rng, count, spread)
  root = create(edit pages, count_days(orders[..count / 2]))
  for order in orders[count / 2..] { add(edit pages, root, order.day, 1, order.price) }
  for order in orders.split_off(rng.below(count + 1)) {
    add(edit pages, root, order.day, -1, -i128(order.price))
  }

  expect check(edit pages, root) == count_days(orders)
  _ = pages.check_ownership([root])
  for _ in 0..30 {
    day = rng.below(spread + 2) - 1
    expect count_through(edit pages, root, day) == orders.count(order => order.day <= day)
    expect sum_through(edit pages, root, day)
      == orders.filter(order => order.day <= day).sum(order => i128(order.price))
  }
}

test "a tree counts and adds up what a scan does" (seed: u32, count: u8) {
  var pages = small_pager(), rng = random.new(seed)
  expect_tree_to_count(edit pages, edit rng, count, each(20, 1000))
}

test "full-sized pages split when their days take too many bytes" {
  set_time_limit(120s)
  var pages = small_pager(max_capacity, cache_size: 1), rng = random.new(1)
  expect_tree_to_count(edit pages, edit rng, 3000, each(1500, 2_000_000))
  pages.checkpoint()
}

// The days that have an entry, whether or not they have orders.
fn days_kept(edit pages: Pager, root: PageId) -> List<Int> {
  var found = List<DayCount>()
  check_below(edit pages, root, edit found)
  found.map(entry => Int(entry.day))
}

test "a tree takes room just for the days that have orders, in whatever order the rest went" (
  seed: u32,
) {
  var rng = random.new(seed)
  capacity: Capacity = if seed % 2 == 0 { 4 } else { 16 }
  var pages = small_pager(capacity), orders = dated_orders(edit rng, 200, 1 + rng.below(400))
  root = create(edit pages, count_days(orders))
  for _ in 0..8 {
    match rng.below(3) {
      0 => orders.sort_by(order => order.day)
      1 => orders.sort_by(order => -order.day)
      else => rng.shuffle(edit orders)
    }

    for order in orders.split_off(rng.below(orders.size + 1)) {
      add(edit pages, root, order.day, -1, -i128(order.price))
    }

    counts = count_days(orders)
    expect check(edit pages, root) == counts
    expect days_kept(edit pages, root) == counts.map(entry => Int(entry.day))

    // Each leaf is over a quarter full, and has a page of sums and less than one of index.
    in_use = pages.header.page_count - 1 - pages.check_ownership([root])
    expect in_use <= max(2, 3 * counts.size / (capacity / 4))

    for order in dated_orders(edit rng, rng.below(40), 400) {
      add(edit pages, root, order.day, 1, order.price)
      orders.push(order)
    }
  }
}

test "a leaf splits when just its sums take too many bytes" {
  var pages = small_pager(max_capacity, cache_size: 1)
  orders = List.filled_by(1000, id => Order { id, price: 1, day: id })
  root = create(edit pages, count_days(orders))
  expect read(edit pages, root) is :leaf(_)

  dearest = Order { id: 1000, price: Int.max_value(), day: each(5, 1000) }
  add(edit pages, root, dearest.day, 1, dearest.price)
  expect read(edit pages, root) is :index(_) and is_of(edit pages, root, orders + [dearest])
  _ = pages.check_ownership([root])
}

test "a tree can be copied a leaf at a time" (seed: u32, count: u8) {
  var pages = small_pager(), rng = random.new(seed), next_day = 0
  counts = count_days(dated_orders(edit rng, count, 300))
  original = create(edit pages, counts)
  copied = create(edit pages, [])
  loop {
    next = counts_from(edit pages, original, next_day)
    append(edit pages, copied, next)
    next_day = (next.last()?.day else break) + 1
  }

  expect check(edit pages, copied) == counts
  _ = pages.check_ownership([original, copied])
}

test "a check finds a wrong count, a wrong sum, and a wrong first day" {
  var pages = small_pager(), rng = random.new(1)
  root = create(edit pages, count_days(dated_orders(edit rng, 30, 20)))
  :index(parts) = read(edit pages, root) else panic("the tree has several leaves")
  var wrong = copy parts
  match each(0..4) {
    0 => wrong[0].size += 1
    1 => wrong[0].sum += 1
    2 => wrong[1].first = days_kept(edit pages, parts[0].page).max() else panic("it has days")
    else => wrong[1].first += 1
  }

  put_back(edit pages, root, :index(wrong))
  expect check(edit pages, root) fails Damaged { .. }
}

test "a check finds a leaf that's wrong about its first or last day, which would spoil counts" {
  var pages = small_pager()
  var days = Tally.of([DayCount { day: 3, count: 1 }, DayCount { day: 9, count: 1 }])
  if each(true, false) { days.first_day = 4 } else { days.last_day = 8 }
  days.sums = pages.add(:sums(Sums.of(2, _ => 0)))
  root = pages.add(:dates(:leaf(days)))
  expect [3, 8].map(day => count_through(edit pages, root, day)) != [1, 1]
  expect check(edit pages, root) fails Damaged { .. }
}

test "a check finds a day that's in two leaves" {
  var pages = small_pager()
  parts = List.filled_by(2, _ => Part {
    first: 3,
    size: 1,
    page: create(edit pages, [DayCount { day: 3, count: 1 }]),
  })

  root = pages.add(:dates(:index(parts)))
  expect check(edit pages, root) fails Damaged {
    problem: "the tree at page {root} is out of order",
  }
}

test "a check finds a leaf that doesn't have one sum for each day" {
  var pages = small_pager()
  (one, two) = (Sums.of(1, _ => 0), Sums.of(2, _ => 0))
  sums: Sums? = each(none, two, Sums { ..one, highs: two.highs })
  var days = Tally.of([DayCount { day: 3, count: 1 }])
  if sums is some(wrong) { days.sums = pages.add(:sums(wrong)) }
  root = pages.add(:dates(:leaf(days)))
  expect check(edit pages, root) fails Damaged {
    problem: "page {root} doesn't have a sum for each of its days",
  }
}
