// The engine's interface. Edits are visible at once, and become durable together at `commit`.
//
// After a call fails, drop the store: its files still hold the last commit.
import ./block { Damaged, PageId }
import ./builder { Builder }
import ./counted_tree { Tree }
import ./layout { Capacity }
import ./orders { Edit, Order, Rectangle, Sorting }
import ./pager { CacheSize, Pager, unexpected_page }
import ./price_tree { Node }
import ./storage

const catalog_page = 1

// How many orders a full scan reads at a time.
const scan_batch = 4096

pub data Catalog { ids: Tree = Tree { sorting: :by_id }, root: Node = Node {} }

pub fn Catalog.links(self) -> List<PageId> { @ids.links() + @root.links() }

pub type Store { pages: Pager, catalog: Catalog }

pub data RepeatedId { id: Int }

// Makes a store that holds these orders, in one commit.
pub fn create(
  folder: Path,
  capacity: Capacity,
  cache_size: CacheSize,
  take orders: List<Order> = [],
) -> Store {
  orders.sort_by_int(order => order.id)
  if repeated_id(orders) is some(id) { fail RepeatedId { id } }

  var pages = pager.create(storage.open(folder, :creating), capacity, cache_size)
  if pages.add(:catalog(Catalog {})) != catalog_page { panic("the catalog is the first page") }
  ids = Tree.of_sorted(edit pages, :by_id, orders)
  orders.sort_by_int(order => order.price)  // The sort is stable, so ties stay in order of id.
  root = Builder(Tree.of_sorted(edit pages, :by_price, orders)).finish(edit pages)

  var store = Store { pages, catalog: Catalog { ids, root } }
  store.commit()
  store
}

pub fn open(folder: Path, is_editing: Bool, cache_size: CacheSize) -> Store {
  var pages =
    pager.open(storage.open(folder, if is_editing { :editing } else { :reading }), cache_size)
  catalog = read_catalog(edit pages)
  Store { pages, catalog }
}

fn read_catalog(edit pages: Pager) -> Catalog {
  pages.read(catalog_page, page => {
    :catalog(catalog) = page else fail unexpected_page(catalog_page)
    catalog
  })
}

pub fn Store.size(self) -> Size { @catalog.ids.size() }

pub fn Store.get(edit self, id: Int) -> Order? {
  order = try @catalog.ids.first_after(edit @pages, other => other.id < id)
  if order.id == id { order } else { none }
}

pub fn Store.count(edit self, area: Rectangle) -> Int { @catalog.root.count(edit @pages, area) }

// Counts the slow way, by reading every order from the tree by id.
pub fn Store.scan(edit self, area: Rectangle) -> Int {
  var count = 0
  for start in 0..@size() by scan_batch {
    count += @catalog.ids.slice(edit @pages, start, start + scan_batch)
      .count(order => area.has(order))
  }

  count
}

// Adds an order, or replaces the one with its id. Returns whether there was one.
pub fn Store.put(edit self, order: Order) -> Bool {
  existing = @get(order.id)
  if existing != order {
    if existing is some(replaced) { @apply(:remove(replaced)) }
    @apply(:insert(order))
  }

  existing is not none
}

// Returns whether there was such an order.
pub fn Store.remove(edit self, id: Int) -> Bool {
  order = @get(id) else return false
  @apply(:remove(order))
  true
}

fn Store.apply(edit self, change: Edit) {
  @catalog.ids.apply(edit @pages, change)
  _ = @catalog.root.apply(edit @pages, change)
}

pub fn Store.commit(edit self) {
  @write_catalog()
  @pages.commit()
}

fn Store.write_catalog(edit self) {
  if read_catalog(edit @pages) != @catalog { @pages.set(catalog_page, :catalog(@catalog)) }
}

// These two may only follow a commit. If they fail, that commit still stands.
pub fn Store.checkpoint_if_due(edit self) { @pages.checkpoint_if_due() }

pub fn Store.close(take self) { (take @pages).close() }

pub data Usage { pages: Int, spare_pages: Int }

// Reads every page, and fails unless all the trees agree and each page has exactly one owner.
pub fn Store.check(edit self) -> Usage {
  @write_catalog()
  spare_pages = @pages.check_ownership([catalog_page])

  listed = @catalog.ids.check(edit @pages)
  if repeated_id(listed) is some(id) { fail Damaged { problem: "two orders have the id {id}" } }

  if @catalog.root.check(edit @pages) != listed.sorted_by(order => Sorting.by_price.key(order)) {
    fail Damaged { problem: "the trees by price and by id hold different orders" }
  }

  Usage { pages: @pages.header.page_count, spare_pages }
}

// The orders have to be sorted by id.
fn repeated_id(orders: [Order]) -> Int? {
  for at in 1..orders.size {
    if orders[at - 1].id == orders[at].id { return orders[at].id }
  }

  none
}
