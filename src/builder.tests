import random
import system { FakeDisk }
import ./helpers { random_orders, small_pager }
import ./price_tree { read_fork }
import ./rows { Rows }

with Fs, Disk, FileInfo, FileControl = FakeDisk.new()

fn is_even(edit pages: Pager, node: Node) -> Bool {
  fork = read_fork(edit pages, node.branch_page() else return node.weight <= pages.capacity())
  (fork.cheap.weight - fork.dear.weight).abs() <= 1
    and is_even(edit pages, fork.cheap)
    and is_even(edit pages, fork.dear)
}

test "a built tree is even, holds every order, and leaks nothing on the way" (
  seed: u32,
  count: u8,
) {
  var pages = small_pager(each(4, 17)), rng = random.new(seed)
  orders = random_orders(edit rng, count).sorted_by(order => (order.price, order.id))
  var source = Tree { sorting: :by_price }
  for leaf in orders.chunks(4) { source.append(edit pages, Rows.of(leaf)) }
  var builder = Builder(source)
  loop {
    if builder.step(edit pages) is some(root) {
      expect root.check(edit pages) == orders and is_even(edit pages, root)
      _ = pages.check_ownership(root.links())
      return
    }

    if rng.below(10) == 0 { _ = pages.check_ownership(builder.links()) }
  }
}
