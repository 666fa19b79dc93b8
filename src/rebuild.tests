import random
import system { FakeDisk }
import ./helpers { random_order, random_orders, small_pager }

with Fs, Disk, FileInfo, FileControl = FakeDisk.new()

// Orders that arrive by price make the most lopsided tree.
fn lopsided_tree(edit pages: Pager, orders: [Order]) -> Node {
  var root = Node {}
  for order in by_price(orders) { _ = root.apply(edit pages, :insert(order)) }
  root
}

test "a replacement has every edit, in whichever phase it arrived" (seed: u32) {
  var pages = small_pager(), rng = random.new(seed)
  var present = random_orders(edit rng, 24)
  var absent = List.filled_by(8, n => random_order(edit rng, 100 + n))
  var root = lopsided_tree(edit pages, present)
  var rebuild = Rebuild { target: try root.branch_page() }
  loop {
    if rebuild.step(edit pages) is some(replacement) {
      root.replace_branch(edit pages, rebuild.target, replacement)
      expect root.check(edit pages) == by_price(present)
      _ = pages.check_ownership(root.links())
      return
    }

    if rng.below(3) == 0 { continue }

    // The same few orders come and go, so edits often undo each other.
    at = rng.below(present.size + absent.size)
    change: Edit = if at < present.size {
      absent.push(present[at])
      :remove(present.swap_remove(at))
    } else {
      order = absent.swap_remove(at - present.size)
      present.push(order)
      :insert(order)
    }

    _ = root.apply(edit pages, change)
    rebuild.note(edit pages, change)
    rebuild.check(edit pages)
  }
}

test "a rebuild that's given up at any step leaks nothing" {
  var pages = small_pager(), rng = random.new(1)
  var root = lopsided_tree(edit pages, random_orders(edit rng, 12))
  var rebuild = Rebuild { target: try root.branch_page() }
  for id in 100..100 + each(0..40) {
    change = Edit.insert(random_order(edit rng, id))
    _ = root.apply(edit pages, change)
    rebuild.note(edit pages, change)
    expect rebuild.step(edit pages) is none
  }

  rebuild.abandon(edit pages)
  _ = pages.check_ownership(root.links())
}

test "a check finds an edit that wasn't noted" {
  var pages = small_pager(), rng = random.new(1)
  var root = lopsided_tree(edit pages, random_orders(edit rng, 12))
  var rebuild = Rebuild { target: try root.branch_page() }
  _ = rebuild.step(edit pages)
  _ = root.apply(edit pages, :insert(Order { id: 99, price: -1, day: 0 }))
  expect rebuild.check(edit pages) fails Damaged { .. }
}
