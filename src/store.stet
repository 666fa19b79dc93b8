// The engine's interface. Edits are visible at once, and become durable together at `commit`.
//
// After a call fails, drop the store: its files still hold the last commit.
import ./block { Damaged, PageId, unexpected_page }
import ./bulk
import ./counted_tree { Tree }
import ./journal { Journal }
import ./layout { Capacity, catalog_page }
import ./orders { Edit, Order, Rectangle, Sorting }
import ./pager { CacheSize, Pager }
import ./price_tree { Node, read_fork }
import ./rebuild { Rebuild }
import ./reports { Progress, Usage }
import ./storage { Storage }

// How many orders a full scan reads at a time.
const scan_batch = 4096

// During a rebuild, each edit is followed by steps of it, until they have visited this many times
// as many pages as the edit did. So the deeper a tree has grown, the faster it's mended.
const rebuild_share = 3

// An edit can put a rebuild one step behind, so it takes two to be sure of catching up.
const min_steps_per_edit = 2

pub data Catalog {
  ids: Tree = Tree { sorting: :by_id },
  root: Node = Node {},
  rebuild: Rebuild? = none,  // there's one whenever any branch is due
}

pub fn Catalog.links(self) -> List<PageId> {
  @ids.links() + @root.links() + (@rebuild?.links() else [])
}

pub type Store { pages: Pager, pub readonly catalog: Catalog }

pub data RepeatedId { id: Int }

// Makes a store that holds these orders. It doesn't exist until it has them all.
pub fn create(
  folder: Path,
  capacity: Capacity,
  cache_size: CacheSize,
  take orders: List<Order> = [],
) -> Store {
  orders.sort_by_int(order => order.id)
  if repeated_id(orders) is some(id) { fail RepeatedId { id } }

  Store(bulk.write_store(storage.create(folder), capacity, orders), cache_size)
}

pub fn open(folder: Path, is_editing: Bool, cache_size: CacheSize) -> Store {
  Store(storage.open(folder, if is_editing { :editing } else { :reading }), cache_size)
}

fn Store.new(take files: Storage, cache_size: CacheSize) -> Store {
  var pages = pager.open(files, cache_size)
  catalog = read_catalog(edit pages)
  Store { pages, catalog }
}

fn read_catalog(edit pages: Pager) -> Catalog {
  pages.read(catalog_page, page => {
    :catalog(catalog) = page else fail unexpected_page(catalog_page)
    catalog
  })
}

pub fn Store.size(self) -> Size { @catalog.ids.size() }

pub fn Store.get(edit self, id: Int) -> Order? {
  order = try @catalog.ids.first_after(edit @pages, other => other.id < id)
  if order.id == id { order } else { none }
}

pub fn Store.count(edit self, area: Rectangle) -> Int { @catalog.root.count(edit @pages, area) }

// Counts the slow way, by reading every order from the tree by id.
pub fn Store.scan(edit self, area: Rectangle) -> Int {
  var count = 0
  for start in 0..@size() by scan_batch {
    count += @catalog.ids.slice(edit @pages, start, start + scan_batch)
      .count(order => area.has(order))
  }

  count
}

// Adds an order, or replaces the one with its id. Returns whether there was one.
pub fn Store.put(edit self, order: Order) -> Bool {
  // No commit comes between one tree's change and another's, or in the middle of a switch.
  claim Journal.commit never called

  existing = @get(order.id)
  if existing != order {
    if existing is some(replaced) { @apply(:remove(replaced)) }
    @apply(:insert(order))
  }

  existing is not none
}

// Returns whether there was such an order.
pub fn Store.remove(edit self, id: Int) -> Bool {
  claim Journal.commit never called

  order = @get(id) else return false
  @apply(:remove(order))
  true
}

fn Store.apply(edit self, change: Edit) {
  visits_before = @pages.visits
  @catalog.ids.apply(edit @pages, change)
  path = @catalog.root.apply(edit @pages, change)
  if edit @catalog.rebuild is some(rebuild) and path.has(rebuild.target) {
    rebuild.note(edit @pages, change)
  }

  @choose_rebuild()

  paid_at = @pages.visits + rebuild_share * (@pages.visits - visits_before)
  var steps = 0
  while @is_rebuilding() and (steps < min_steps_per_edit or @pages.visits < paid_at) {
    @step_rebuild()
    steps += 1
  }
}

// Gives up a rebuild if a higher branch has become due, and starts one if there's none.
fn Store.choose_rebuild(edit self) {
  if @catalog.rebuild is some(rebuild) {
    if not @catalog.root.is_due_above(edit @pages, rebuild.target) { return }
    rebuild.abandon(edit @pages)
  }

  @catalog.rebuild = @catalog.root.next_to_rebuild(edit @pages).map(target => Rebuild { target })
}

pub fn Store.is_rebuilding(self) -> Bool { @catalog.rebuild is not none }

pub fn Store.progress(edit self) -> Progress? {
  rebuild = try @catalog.rebuild
  fork = read_fork(edit @pages, rebuild.target)
  Progress {
    phase: match rebuild.phase {
      :copying(_) => :copying
      :building(_) => :building
      :catching_up(_) => :catching_up
    },
    weight: fork.cheap.weight() + fork.dear.weight(),
    behind: rebuild.to_insert.size() + rebuild.to_remove.size(),
  }
}

fn Store.step_rebuild(edit self) {
  edit rebuild = @catalog.rebuild else panic("a rebuild is under way")
  replacement = rebuild.step(edit @pages) else return
  @catalog.root.replace_branch(edit @pages, rebuild.target, replacement)
  @catalog.rebuild = none
  @choose_rebuild()
}

// Takes this many steps of rebuilding, or fewer if no branch is left that's due.
pub fn Store.advance_rebuild(edit self, max_steps: Int) {
  claim Journal.commit never called

  for _ in 0..max_steps {
    if not @is_rebuilding() { return }
    @step_rebuild()
  }
}

pub fn Store.commit(edit self) {
  // All that it writes goes in one commit of the journal.
  claim Journal.commit.calls.size <= 1
  claim before Journal.write(_, _, _) { not Journal.commit called }
  claim if succeeds { Journal.commit(_) returned _ }

  @write_catalog()
  @pages.commit()
}

fn Store.write_catalog(edit self) {
  if read_catalog(edit @pages) != @catalog { @pages.set(catalog_page, :catalog(@catalog)) }
}

// These two may only follow a commit. If they fail, that commit still stands.
pub fn Store.checkpoint_if_due(edit self) { @pages.checkpoint_if_due() }

pub fn Store.close(take self) { (take @pages).close() }

// Reads every page, and fails unless all the trees agree and each page has exactly one owner.
pub fn Store.check(edit self) -> Usage {
  @write_catalog()
  spare_pages = @pages.check_ownership([catalog_page])

  listed = @catalog.ids.check(edit @pages)
  if repeated_id(listed) is some(id) { fail Damaged { problem: "two orders have the id {id}" } }

  if @catalog.root.check(edit @pages) != listed.sorted_by(order => Sorting.by_price.key(order)) {
    fail Damaged { problem: "the trees by price and by id hold different orders" }
  }

  if @catalog.rebuild is some(rebuild) {
    if @catalog.root.is_due_above(edit @pages, rebuild.target) {
      fail Damaged { problem: "a branch is being rebuilt below one that's due" }
    }

    rebuild.check(edit @pages)
  } else if @catalog.root.heaviest_due is not none {
    fail Damaged { problem: "a branch is due, and none is being rebuilt" }
  }

  Usage { pages: @pages.header.page_count, spare_pages, depth: @catalog.root.depth(edit @pages) }
}

// The orders have to be sorted by id.
fn repeated_id(orders: [Order]) -> Int? {
  for at in 1..orders.size {
    if orders[at - 1].id == orders[at].id { return orders[at].id }
  }

  none
}
