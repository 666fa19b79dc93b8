// Reads a store in the first format, which is converted before it's edited.
//
// The types here are saved ones, and mustn't change.
import bytes { Bytes }
import crc
import io
import ./block { Damaged, PageId, unexpected_page }
import ./orders { Listing, Order, Range, Rectangle, Sorting, Total, Window, everything }
import ./reports { Progress, Usage }

// The journal is a file of blocks. After its head, each commit is a run of pages and a record.
data Head { salt: Int, base_pages: PageId }
data Commit { salt: Int, first_slot: Int, digest: u32 }

// Page 0 holds the Header, page 1 the Catalog, and each other one a Page.
pub type Capacity = Int where 4 <= it <= 180
data Header { capacity: Capacity, page_count: PageId = 1, spare: List<PageId> = [] }

type Page =
  | spare(List<PageId>)
  | leaf(List<Order>)
  | index(List<Child>)
  | fork(Fork)
  | catalog(Catalog)

Head is Bytes
Commit is Bytes
Header is Bytes
Page is Bytes

data Child { first: Order, size: Size, page: PageId }
data Tree { sorting: Sorting, top: Child? = none }
data Fork { pivot: Order, cheap: Node, dear: Node }

data Catalog {
  ids: Tree = Tree { sorting: :by_id },
  root: Node = Node {},
  rebuild: Rebuild? = none,
}

data Node {
  dates: Tree = Tree { sorting: :by_date },
  fork: PageId? = none,
  heaviest_due: Size? = none,
}

data Rebuild {
  target: PageId,
  phase: Phase = :copying(Tree { sorting: :by_price }),
  to_insert: Tree = Tree { sorting: :by_price },
  to_remove: Tree = Tree { sorting: :by_price },
}

type Phase = copying(Tree) | building(Builder) | catching_up(Node)
type Task = build(start: Size, weight: Size) | join(pivot_at: Size)

data Builder {
  source: Tree,
  tasks: List<Task>,
  built: List<Node> = [],
  merged: Tree = Tree { sorting: :by_date },
  from_cheap: Size = 0,
}

pub type FirstFormatStore {
  pages: io.File,
  journal: io.File,
  slots: Map<PageId, Int>,  // where the journal has each page's newest copy
  header: Header = Header { capacity: 4 },
  catalog: Catalog = Catalog {},
}

// Returns none if the making of the store was never committed.
pub fn open(take pages: io.File, take journal: io.File) -> FirstFormatStore? {
  head = read_head(journal)
    else fail Damaged { problem: "{journal.name} doesn't begin as a journal does" }
  slots = find_commits(journal, head)

  // Only an unfinished checkpoint makes the page file longer than its journal expects.
  page_count = max(head.base_pages, (slots.keys().max() else -1) + 1)
  if not (head.base_pages * block.size <= pages.size() <= page_count * block.size) {
    fail Damaged { problem: "{pages.name} doesn't have the size that its journal expects" }
  }

  if page_count == 0 { return none }
  var store = FirstFormatStore { pages, journal, slots }
  store.header = bytes.try_decode<Header>(store.read(0).payload()) else fail unexpected_page(0)
  :catalog(catalog) = store.page(1) else fail unexpected_page(1)
  store.catalog = catalog
  store
}

fn read_head(journal: io.File) -> Head? {
  first = try block.read(journal, 0)
  bytes.try_decode<Head>(first.payload())
}

// Ignores a torn commit at the end.
fn find_commits(journal: io.File, head: Head) -> Map<PageId, Int> {
  var slots = Map<PageId, Int>(), first_slot = 1, pages = List<PageId>(), digest: u32 = 0
  for slot in 1..journal.size() / block.size {
    found = block.read(journal, slot) else continue
    if found.page() is some(id) {
      pages.push(id)
      digest = crc.crc32c(digest, found.checksum().le_bytes())
      continue
    }

    commit = bytes.try_decode<Commit>(found.payload()) else continue
    if commit.salt != head.salt { continue }
    if commit.first_slot != first_slot {
      fail Damaged { problem: "a commit is missing from {journal.name}" }
    }

    if first_slot + pages.size == slot and commit.digest == digest {
      for at, id in pages { slots[id] = first_slot + at }
      first_slot = slot + 1
      pages.clear()
      digest = 0
    }
  }

  slots
}

fn FirstFormatStore.read(self, id: PageId) -> block.Block {
  slot = @slots.get(id) else return block.read_page(@pages, id, id, none)
  block.read_page(@journal, slot, id, none)
}

fn FirstFormatStore.page(self, id: PageId) -> Page {
  bytes.try_decode<Page>(@read(id).payload()) else fail unexpected_page(id)
}

fn FirstFormatStore.fork(self, id: PageId) -> Fork {
  :fork(fork) = @page(id) else fail unexpected_page(id)
  fork
}

fn Tree.size(self) -> Size { @top?.size else 0 }

pub fn FirstFormatStore.size(self) -> Size { @catalog.ids.size() }

pub fn FirstFormatStore.capacity(self) -> Capacity { @header.capacity }

// Passes on each leaf below this page in turn.
fn FirstFormatStore.each_leaf(self, id: PageId?, visit: fn([Order])) fails Damaged | io.Error {
  var waiting: List<PageId> = [id else return]
  while waiting.pop() is some(next) {
    match @page(next) {
      :leaf(orders) => visit(orders)
      :index(children) => for child in reverse children { waiting.push(child.page) }
      else => fail unexpected_page(next)
    }
  }
}

// Passes on all the orders, a few at a time, sorted by id.
pub fn FirstFormatStore.read_orders(self, visit: fn([Order])) {
  @each_leaf(@catalog.ids.top?.page, visit)
}

// Returns how many orders pass a test, which all come before those that don't, and the last of
// them.
fn FirstFormatStore.count_before(self, tree: Tree, is_before: fn(Order) -> Bool) -> (Int, Order?) {
  var count = 0, id = tree.top?.page else return (0, none)
  loop {
    match @page(id) {
      :leaf(orders) => {
        passed = orders.partition_point(is_before)
        return (count + passed, orders[..passed].last())
      }
      :index(children) => {
        at = children[1..].partition_point(child => is_before(child.first))
        count += children[..at].sum(child => child.size)
        id = children[at].page
      }
      else => fail unexpected_page(id)
    }
  }
}

pub fn FirstFormatStore.get(self, id: Int) -> Order? {
  order = try @count_before(@catalog.ids, other => other.id <= id).1
  if order.id == id { order } else { none }
}

pub fn FirstFormatStore.scan(self, area: Rectangle) -> Int { @scan_tree(@catalog.ids, area) }

fn FirstFormatStore.scan_tree(self, tree: Tree, area: Rectangle) -> Int {
  var count = 0
  @each_leaf(tree.top?.page, orders => { count += orders.count(order => area.has(order)) })
  count
}

pub fn FirstFormatStore.total(self, area: Rectangle) -> Total {
  var total = Total {}
  @read_orders(orders => total.scan(orders, area))
  total
}

pub fn FirstFormatStore.list(self, area: Rectangle, window: Window) -> Listing {
  var found = List<Order>()
  @read_orders(orders => found.append(orders.filter(order => area.has(order))))
  found.sort_by(order => Sorting.by_price.key(order))
  rest = found[min(window.skip, found.size)..]
  Listing { count: found.size, orders: rest.first_items(window.limit).list() }
}

pub fn FirstFormatStore.count(self, area: Rectangle) -> Int {
  if area.prices.low > area.prices.high or area.days.low > area.days.high { return 0 }
  @count_within(@catalog.root, everything, area)
}

type Overlap = outside | inside | partly

// Says how the values in a range lie in relation to `wanted`.
fn overlap(range: Range, wanted: Range) -> Overlap {
  claim every value: Int {
    if range.low <= value <= range.high {
      if result is :inside { wanted.low <= value <= wanted.high }
        and if result is :outside { value < wanted.low or value > wanted.high }
    }
  }

  // A count only has to look closer where an end of `wanted` cuts the range.
  claim if result is :partly {
    range.low < wanted.low <= range.high or range.low <= wanted.high < range.high
  }

  if range.high < wanted.low or wanted.high < range.low { return :outside }
  if wanted.low <= range.low and range.high <= wanted.high { :inside } else { :partly }
}

// `prices` covers all of this node's orders.
fn FirstFormatStore.count_within(self, node: Node, prices: Range, area: Rectangle) -> Int {
  match overlap(prices, area.prices) {
    :outside => 0
    :inside => {
      (too_early, _) = @count_before(node.dates, order => order.day < area.days.low)
      @count_before(node.dates, order => order.day <= area.days.high).0 - too_early
    }
    :partly if node.fork is some(id) => {
      fork = @fork(id)
      cheap = @count_within(fork.cheap, Range { ..prices, high: fork.pivot.price }, area)
      cheap + @count_within(fork.dear, Range { ..prices, low: fork.pivot.price }, area)
    }
    :partly => @scan_tree(node.dates, area)
  }
}

pub fn FirstFormatStore.progress(self) -> Progress? {
  rebuild = try @catalog.rebuild
  fork = @fork(rebuild.target)
  Progress {
    phase: match rebuild.phase {
      :copying(_) => :copying
      :building(_) => :building
      :catching_up(_) => :catching_up
    },
    weight: fork.cheap.dates.size() + fork.dear.dates.size(),
    behind: rebuild.to_insert.size() + rebuild.to_remove.size(),
  }
}

// Reads every page, and fails unless each has exactly one owner and the trees in use agree.
pub fn FirstFormatStore.check(self) -> Usage {
  var is_owned = List.filled(@header.page_count, false)
  is_owned[0] = true
  _ = block.mark_owned([1], edit is_owned, id => @page(id).links())
  spare_pages = block.mark_owned(@header.spare, edit is_owned, id => @page(id).links())
  if is_owned.find(false) is some(id) { fail Damaged { problem: "page {id} is leaked" } }

  (priced, depth) = @check_node(@catalog.root)
  if priced != @check_tree(@catalog.ids) {
    fail Damaged { problem: "the trees by price and by id hold different orders" }
  }

  Usage { pages: @header.page_count, spare_pages, depth }
}

// Returns the node's orders, sorted by price, and its depth.
fn FirstFormatStore.check_node(self, node: Node) -> (List<Order>, Int) {
  owned = @check_tree(node.dates)
  id = node.fork else return (owned, 0)
  fork = @fork(id)
  (cheap, cheap_depth) = @check_node(fork.cheap)
  (dear, dear_depth) = @check_node(fork.dear)
  if cheap + dear != owned
      or owned.count(order => Sorting.by_price.is_before(order, fork.pivot)) != cheap.size {
    fail Damaged { problem: "the branch at page {id} doesn't hold the orders of its two sides" }
  }

  (owned, max(cheap_depth, dear_depth) + 1)
}

// Returns the tree's orders, sorted by price.
fn FirstFormatStore.check_tree(self, tree: Tree) -> List<Order> {
  top = tree.top else return []
  var found = List<Order>()
  @check_below(top, edit found)
  if not found.is_sorted_by(order => tree.sorting.key(order)) {
    fail Damaged { problem: "the tree at page {top.page} is out of order" }
  }

  found.sorted_by(order => Sorting.by_price.key(order))
}

fn FirstFormatStore.check_below(self, subtree: Child, edit found: List<Order>) {
  start = found.size
  match @page(subtree.page) {
    :leaf(orders) => found.extend(orders)
    :index(children) => for child in children { @check_below(child, edit found) }
    else => fail unexpected_page(subtree.page)
  }

  if found.size - start != subtree.size or found.get(start) != subtree.first {
    fail Damaged { problem: "page {subtree.page} doesn't match its owner's count or first order" }
  }
}

fn Page.links(self) -> List<PageId> {
  match self {
    :spare(pages) => copy pages
    :leaf(_) => []
    :index(children) => children.map(child => child.page)
    :fork(fork) => fork.cheap.links() + fork.dear.links()
    :catalog(catalog) =>
      catalog.ids.links() + catalog.root.links() + (catalog.rebuild?.links() else [])
  }
}

fn Tree.links(self) -> List<PageId> {
  if @top is some(top) { [top.page] } else { [] }
}

fn Node.links(self) -> List<PageId> {
  if @fork is some(id) { @dates.links() + [id] } else { @dates.links() }
}

fn Rebuild.links(self) -> List<PageId> {
  @to_insert.links() + @to_remove.links() + match @phase {
    :copying(copied) => copied.links()
    :building(builder) =>
      builder.source.links() + builder.merged.links() + builder.built.flat_map(node => node.links())
    :catching_up(replacement) => replacement.links()
  }
}
