import random
import system { FakeDisk }
import ./helpers { random_orders, small_pager }

with Fs, Disk, FileInfo, FileControl = FakeDisk.new()

fn tree_of(edit pages: Pager, sorting: Sorting, orders: [Order]) -> Tree {
  var tree = Tree { sorting }
  for order in orders { tree.insert(edit pages, order) }
  tree
}

test "a tree counts and finds what a sorted list does" (seed: u32, count: u8) {
  var pages = small_pager(), rng = random.new(seed)
  orders = random_orders(edit rng, count)
  tree = tree_of(edit pages, :by_date, orders)

  model = orders.sorted_by(order => (order.day, order.price, order.id))
  expect tree.check(edit pages) == model and tree.size() == model.size
  _ = pages.check_ownership(tree.links())
  for day in -1..22 {
    expect tree.count_before(edit pages, order => order.day < day)
      == model.count(order => order.day < day)
    expect tree.first_after(edit pages, order => order.day < day)
      == model.first_where(order => order.day >= day)
  }

  start = rng.below(model.size + 1)
  expect tree.slice(edit pages, start, start + 11) == model[start..].first_items(11)
}

test "a check finds a wrong count, and orders that are out of place" {
  var pages = small_pager(), rng = random.new(1)
  tree = tree_of(edit pages, :by_id, random_orders(edit rng, 30))
  top = try tree.top
  expect Tree { ..tree, top: Child { ..top, size: 29 } }.check(edit pages) fails Damaged { .. }
  expect Tree { ..tree, sorting: :by_date }.check(edit pages) fails Damaged { .. }
}
