import random
import system { FakeDisk }
import ./helpers { full_scan, random_orders, random_rectangle, small_pager }
import ./orders { Range, Rectangle }

with Fs, Disk, FileInfo, FileControl = FakeDisk.new()

fn Node.count(self, edit pages: Pager, area: Rectangle) -> Int {
  area.count_by_corners((price, day) => @count_corner(edit pages, price, day))
}

fn tree_of(edit pages: Pager, orders: [Order]) -> Node {
  var root = Node {}
  for order in orders { _ = root.apply(edit pages, :insert(order)) }
  root
}

test "counts equal a full scan, after inserts and removals" (seed: u32, count: u8) {
  var pages = small_pager(), rng = random.new(seed)
  var orders = random_orders(edit rng, count)
  var root = tree_of(edit pages, orders)
  for order in orders.split_off(rng.below(orders.size + 1)) {
    _ = root.apply(edit pages, :remove(order))
  }

  expect root.check(edit pages) == orders.sorted_by(order => (order.price, order.id))
  _ = pages.check_ownership(root.links())
  for _ in 0..30 {
    area = random_rectangle(edit rng)
    expect root.count(edit pages, area) == full_scan(orders, area)
  }
}

test "the extremes of price and date are counted" {
  prices = [Int.min_value(), Int.min_value() + 1, 0, Int.max_value() - 1, Int.max_value()]
  orders = List.filled_by(20, id => {
    Order { id, price: prices[id % 5], day: if id % 2 == 0 { -719_528 } else { 2_932_896 } }
  })

  var pages = small_pager()
  root = tree_of(edit pages, orders)
  for low in prices {
    for high in prices {
      area = Rectangle { prices: Range { low, high }, days: Range { low: 0, high: 2_932_896 } }
      expect root.count(edit pages, area) == full_scan(orders, area)
    }
  }
}

test "a check finds a date tree that missed an edit, and a wrong pivot" {
  var pages = small_pager(), rng = random.new(1)
  var root = tree_of(edit pages, random_orders(edit rng, 20))
  stray = Order { id: 99, price: 99, day: 0 }
  id = try root.branch_page()
  if each(true, false) {
    (count, sum) = each((1, 0), (0, 1))
    date_tree.add(edit pages, id, each(stray.day, 99), count, sum)
  } else {
    fork = read_fork(edit pages, id)
    root.write_fork(edit pages, id, Fork { ..fork, pivot: stray })
  }

  expect root.check(edit pages) fails Damaged { .. }
}

data Judged { id: PageId, weight: Int, is_lopsided: Bool, is_below_lopsided: Bool }

// Lists every branch, and judges each from its weights alone, for pages that hold four orders.
fn branches(edit pages: Pager, node: Node, is_below_lopsided: Bool = false) -> List<Judged> {
  id = node.branch_page() else return []
  fork = read_fork(edit pages, id)
  weight = node.weight
  is_lopsided = weight <= 2 or 4 * max(fork.cheap.weight, fork.dear.weight) > 3 * weight
  [Judged { id, weight, is_lopsided, is_below_lopsided }]
    + branches(edit pages, fork.cheap, is_below_lopsided or is_lopsided)
    + branches(edit pages, fork.dear, is_below_lopsided or is_lopsided)
}

test "of the lopsided branches on a path, the highest is chosen" (seed: u32, count: u8) {
  var pages = small_pager(), rng = random.new(seed)
  orders = random_orders(edit rng, count)
  var root = tree_of(edit pages, orders)
  for order in orders[..rng.below(orders.size + 1)] { _ = root.apply(edit pages, :remove(order)) }

  all = branches(edit pages, root)
  for branch in all {
    expect root.is_due_above(edit pages, branch.id) == branch.is_below_lopsided
  }

  heaviest = all.filter(branch => branch.is_lopsided).map(branch => branch.weight).max()
  next = root.next_to_rebuild(edit pages)
  chosen = all.first_where(branch => branch.id == next)
  expect chosen?.weight == heaviest
  if chosen is some(branch) { expect branch.is_lopsided and not branch.is_below_lopsided }
}

test "a branch that is replaced is freed, and is no longer due" {
  var pages = small_pager()
  orders = List.filled_by(5, id => Order { id, price: id, day: 0 })
  var root = tree_of(edit pages, orders)
  for order in orders[2..] { _ = root.apply(edit pages, :remove(order)) }

  target = try root.next_to_rebuild(edit pages)
  (bucket, _) = Node.of_sorted(orders[..2], 4, page => pages.add(page))
  root.replace_branch(edit pages, target, bucket)
  expect root.check(edit pages) == orders[..2] and root.next_to_rebuild(edit pages) is none
  expect pages.check_ownership(root.links()) > 0
}
