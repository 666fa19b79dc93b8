import system { FakeDisk }
import ./helpers { open_storage, small_pager }
import ./orders { Order }
import ./page_format { Child }
import ./rows { Rows }

with Fs, Disk, FileInfo, FileControl = FakeDisk.new()

fn new_pager(cache_size: CacheSize) -> Pager { small_pager(4, cache_size) }

fn leaf(id: Int) -> Page { :leaf(Rows.of([Order { id, price: 0, day: 0 }])) }

// Adds an index page with three leaves.
fn Pager.add_tree(edit self) -> PageId {
  first = Order { id: 0, price: 0, day: 0 }
  children = List.filled_by(3, n => Child { first, size: 1, page: @add(leaf(n)) })
  @add(:index(children))
}

test "a commit may be larger than the cache, and what follows it isn't saved" {
  var pager = new_pager(each(1, 2, 100))
  ids = List.filled_by(6, n => pager.add(leaf(n)))
  pager.checkpoint()
  for id in ids { pager.page_to_edit(id) = leaf(-1) }
  expect ids.all(id => pager.read(id, page => page == leaf(-1)))
  _ = take pager

  var reopened = open(open_storage(:editing), 2)
  for n, id in ids { expect reopened.read(id, page => page == leaf(n)) }
}

test "a checkpoint saves more pages than are written in one run" {
  var pager = new_pager(1000)
  ids = List.filled_by(2 * block.blocks_per_run + each(-2..2), n => pager.add(leaf(n)))
  pager.checkpoint()
  _ = take pager

  var reopened = open(open_storage(:editing), 2)
  for n, id in ids { expect reopened.read(id, page => page == leaf(n)) }
}

test "discarding a page frees all that's below it, and removing one doesn't" {
  var pager = new_pager(2)
  discarded = pager.add_tree()
  removed = pager.add_tree()
  pager.discard(discarded)
  leaves = pager.remove(removed).links()
  expect pager.check_ownership(leaves) == 5
}

test "spare pages are all reused before the file grows" {
  var pager = new_pager(3)
  for root in List.filled_by(10, _ => pager.add_tree()) { pager.discard(root) }
  pager.checkpoint()
  expect pager.header.spare.size <= pager.capacity()
  _ = take pager

  var reopened = open(open_storage(:editing), 3)
  expect reopened.check_ownership([]) == 40
  roots = List.filled_by(10, _ => reopened.add_tree())
  expect reopened.check_ownership(roots) == 0 and reopened.header.page_count == 41
}

test "a checkpoint keeps every spare page, however long their list is" {
  var pager = new_pager(3)
  count = each(4, 5, 8, 9, 500)
  for id in List.filled_by(count, n => pager.add(leaf(n))) { pager.discard(id) }
  pager.checkpoint()
  expect pager.header.spare.size <= pager.capacity()
  _ = take pager

  var reopened = open(open_storage(:editing), 3)
  expect reopened.check_ownership([]) == count and reopened.header.page_count == count + 1
}

test "a leaked page and a shared page are both found" {
  var pager = new_pager(9)
  root = pager.add_tree()
  expect pager.check_ownership([1, 2, 3]) fails Damaged { problem: "page 4 is leaked" }
  expect pager.check_ownership([root, 2]) fails Damaged { problem: "page 2 has two owners" }
  expect pager.check_ownership([root, 5]) fails Damaged { problem: "page 5 is past the end" }
}
