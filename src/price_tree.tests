import random
import system { FakeDisk }
import ./helpers { full_scan, random_orders, random_rectangle, small_pager }

with Fs, Disk, FileInfo, FileControl = FakeDisk.new()

fn tree_of(edit pages: Pager, orders: [Order]) -> Node {
  var root = Node {}
  for order in orders { _ = root.apply(edit pages, :insert(order)) }
  root
}

test "counts equal a full scan, after inserts and removals" (seed: u32, count: u8) {
  var pages = small_pager(), rng = random.new(seed)
  var orders = random_orders(edit rng, count)
  var root = tree_of(edit pages, orders)
  for order in orders.split_off(rng.below(orders.size + 1)) {
    _ = root.apply(edit pages, :remove(order))
  }

  expect root.check(edit pages) == orders.sorted_by(order => (order.price, order.id))
  _ = pages.check_ownership(root.links())
  for _ in 0..30 {
    area = random_rectangle(edit rng)
    expect root.count(edit pages, area) == full_scan(orders, area)
  }
}

test "the extremes of price and date are counted" {
  prices = [Int.min_value(), Int.min_value() + 1, 0, Int.max_value() - 1, Int.max_value()]
  orders = List.filled_by(20, id => {
    Order { id, price: prices[id % 5], day: if id % 2 == 0 { -719_528 } else { 2_932_896 } }
  })

  var pages = small_pager()
  root = tree_of(edit pages, orders)
  for low in prices {
    for high in prices {
      area = Rectangle { prices: Range { low, high }, days: Range { low: 0, high: 2_932_896 } }
      expect root.count(edit pages, area) == full_scan(orders, area)
    }
  }
}

test "a check finds a date tree that missed an edit, and a wrong pivot" {
  var pages = small_pager(), rng = random.new(1)
  var root = tree_of(edit pages, random_orders(edit rng, 20))
  stray = Order { id: 99, price: 99, day: 0 }
  if each(true, false) {
    root.dates.insert(edit pages, stray)
  } else {
    id = try root.fork
    fork = read_fork(edit pages, id)
    pages.set(id, :fork(Fork { ..fork, pivot: stray }))
  }

  expect root.check(edit pages) fails Damaged { .. }
}
