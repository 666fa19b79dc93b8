import random
import system { FakeDisk }
import ./helpers { random_orders, small_pager }
import ./page_format { max_capacity }

with Fs, Disk, FileInfo, FileControl = FakeDisk.new()

fn tree_of(edit pages: Pager, sorting: Sorting, orders: [Order]) -> Tree {
  var tree = Tree { sorting }
  for order in orders { tree.insert(edit pages, order) }
  tree
}

test "a tree finds what a sorted list does" (seed: u32, count: u8) {
  var pages = small_pager(), rng = random.new(seed)
  orders = random_orders(edit rng, count)
  tree = tree_of(edit pages, :by_date, orders)

  model = orders.sorted_by(order => (order.day, order.price, order.id))
  expect tree.check(edit pages) == model and tree.size() == model.size
  _ = pages.check_ownership(tree.links())
  for day in -1..22 {
    expect tree.last_where(edit pages, order => order.day < day)
      == model.last_where(order => order.day < day)
  }

  start = rng.below(model.size + 1)
  expect tree.slice(edit pages, start, start + 11) == model[start..].first_items(11)
}

test "removing orders keeps the tree sound, down to no pages at all" (seed: u32, count: u8) {
  var pages = small_pager(each(4, 9)), rng = random.new(seed)
  var left = random_orders(edit rng, count)
  var tree = tree_of(edit pages, :by_price, left)
  rng.shuffle(edit left)
  while left.pop() is some(order) {
    tree.remove(edit pages, order)
    if left.size % 8 == 0 {
      expect tree.check(edit pages) == left.sorted_by(kept => (kept.price, kept.id))
      _ = pages.check_ownership(tree.links())
    }
  }

  expect tree.links() == []
}

test "a tree can be built a leaf at a time, and then edited" (sizes: List<Capacity>) {
  var pages = small_pager(), tree = Tree { sorting: :by_id }, model = List<Order>()
  for size in sizes {
    orders = List.filled_by(size % 4 + 1, n => Order { id: model.size + n, price: 0, day: 0 })
    tree.append(edit pages, Rows.of(orders))
    model.extend(orders)
  }

  expect tree.check(edit pages) == model
  for order in model { tree.remove(edit pages, order) }
  expect pages.check_ownership([]) == pages.header.page_count - 1
}

test "an order that's missing or repeated is reported" {
  var pages = small_pager(), tree = Tree { sorting: :by_id }
  order = Order { id: 1, price: 2, day: 3 }
  expect tree.remove(edit pages, order) fails Damaged { .. }
  tree.insert(edit pages, order)
  expect tree.insert(edit pages, order) fails Damaged { .. }
  expect tree.remove(edit pages, Order { ..order, day: 4 }) fails Damaged { .. }
}

test "a check finds a wrong count, and orders that are out of place" {
  var pages = small_pager(), rng = random.new(1)
  tree = tree_of(edit pages, :by_id, random_orders(edit rng, 30))
  top = try tree.top
  expect Tree { ..tree, top: Child { ..top, size: 29 } }.check(edit pages) fails Damaged { .. }
  expect Tree { ..tree, sorting: :by_date }.check(edit pages) fails Damaged { .. }
}

test "a check finds leaves that aren't level" {
  var pages = small_pager(), tree = Tree { sorting: :by_id }, last = Tree { sorting: :by_id }
  for id in 0..2 {
    tree.append(edit pages, Rows.of([Order { id, price: 0, day: 0 }]))
  }

  last.append(edit pages, Rows.of([Order { id: 2, price: 0, day: 0 }]))
  tree.set_top(edit pages, [try tree.top, try last.top])
  expect tree.check(edit pages) fails Damaged {
    problem: "the leaves below page {(try tree.top).page} aren't level",
  }
}

// No index page below this one has more children than are sure to fit in its block.
fn is_within_fanout(edit pages: Pager, id: PageId) -> Bool {
  :index(children) = pages.read(id, page => copy page) else return true
  children.size <= fanout(pages.capacity())
    and children.all(child => is_within_fanout(edit pages, child.page))
}

test "a removal that joins two leaves into several doesn't overfill an index" {
  var pages = small_pager(max_capacity), tree = Tree { sorting: :by_id }
  close = List.filled_by(1800, id => Order { id, price: 0, day: 0 })
  far = [Order { id: 2000, price: Int.min_value(), day: 0 }, Order { id: 2001, price: 0, day: 0 }]
  tree.append(edit pages, Rows.of(close))
  tree.append(edit pages, Rows.of(far))

  // These leaves fill the index above those two, which is either the root or just below it.
  full = fanout(max_capacity)
  has_two_levels = each(false, true)
  rest = List.filled_by(full - 2, n => Order { id: 3000 + n, price: 0, day: 0 })
  for order in rest { tree.append(edit pages, Rows.of([order])) }
  var model = close + [far[0]] + rest
  if has_two_levels {
    var other = Tree { sorting: :by_id }
    for id in 4000..4000 + full {
      model.push(Order { id, price: 0, day: 0 })
      other.append(edit pages, Rows.of(model.last_items(1)))
    }

    tree.set_top(edit pages, [try tree.top, try other.top])
  }

  tree.remove(edit pages, far[1])
  expect is_within_fanout(edit pages, (try tree.top).page)
  expect tree.check(edit pages) == model
  _ = pages.check_ownership(tree.links())
}
