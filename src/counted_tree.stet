// A B+ tree of orders in which each index entry knows how many orders are below it. So one descent
// finds an order, or those at some position.
import ./block { Damaged, PageId, unexpected_page }
import ./column { search }
import ./orders { Edit, Order, Sorting }
import ./page_format { Capacity, Child, Page, fanout, least_room }
import ./pager { Pager }
import ./rows { Rows, missing_order, room_for }

// An empty tree has no pages.
pub data Tree { sorting: Sorting, top: Child? = none }

pub fn Tree.size(self) -> Size { @top?.size else 0 }

pub fn Tree.links(self) -> List<PageId> {
  if @top is some(top) { [top.page] } else { [] }
}

// Returns the orders from position `start` up to `end`, or up to the last if that comes first.
pub fn Tree.slice(self, edit pages: Pager, start: Int, end: Int) -> List<Order> {
  var found = List<Order>()
  if @top is some(top) { collect(edit pages, top, start, end, edit found) }
  found
}

fn collect(edit pages: Pager, subtree: Child, start: Int, end: Int, edit found: List<Order>) {
  (low, high) = (max(start, 0), min(end, subtree.size))
  if low >= high { return }

  children = pages.read(subtree.page, page => match page {
    :leaf(orders) if orders.size() == subtree.size => {
      orders.unpack(low, high, edit found)
      List<(Int, Child)>()
    }
    :index(children) => overlapping(children, low, high)
    else => fail unexpected_page(subtree.page)
  })

  for (passed, child) in children {
    collect(edit pages, child, low - passed, high - passed, edit found)
  }
}

// Returns the children that have any of these positions, each with the position of its first order.
fn overlapping(children: [Child], start: Int, end: Int) -> List<(Int, Child)> {
  var found = List<(Int, Child)>(), passed = 0
  for child in children {
    if passed >= end { break }
    if passed + child.size > start { found.push((passed, child)) }
    passed += child.size
  }

  found
}

// Returns the last order that passes a test. Those that pass all have to come before the others.
pub fn Tree.last_where(self, edit pages: Pager, passes: fn(Order) -> Bool) -> Order? {
  var id = try @top?.page
  loop {
    frame = pages.load(id)
    match pages.page(frame) {
      :leaf(orders) => {
        passed = search(0, orders.size(), at => passes(orders.get(at)))
        return if passed > 0 { orders.get(passed - 1) } else { none }
      }
      :index(children) => id = children[route(children, passes)].page
      else => fail unexpected_page(id)
    }
  }
}

// The tree has to be sorted by id.
pub fn Tree.find(self, edit pages: Pager, wanted: Int) -> Order? {
  var id = try @top?.page
  loop {
    frame = pages.load(id)
    match pages.page(frame) {
      :leaf(orders) => {
        at = orders.ids.find_above(0, orders.size(), wanted) - 1
        return if at >= 0 and orders.ids.get(at) == wanted { orders.get(at) } else { none }
      }
      :index(children) => id = children[route(children, first => first.id <= wanted)].page
      else => fail unexpected_page(id)
    }
  }
}

// Returns the position of the last child whose first order passes a test, or else 0.
inline fn route(children: [Child], passes: fn(Order) -> Bool) -> Int {
  // New orders usually have the highest ids yet.
  last = children.size - 1
  if passes(children[last].first) {
    last
  } else {
    search(1, last, at => passes(children[at].first)) - 1
  }
}

pub fn Tree.has(self, edit pages: Pager, order: Order) -> Bool {
  @last_where(edit pages, other => not @sorting.is_before(order, other)) == order
}

pub fn Tree.first(self) -> Order? { @top?.first }

pub fn Tree.last(self, edit pages: Pager) -> Order? { @last_where(edit pages, _ => true) }

pub fn Tree.apply(edit self, edit pages: Pager, change: Edit) {
  match change {
    :insert(order) => @insert(edit pages, order)
    :remove(order) => @remove(edit pages, order)
  }
}

// The order mustn't be in the tree yet.
pub fn Tree.insert(edit self, edit pages: Pager, order: Order) {
  edit top = @top else return @append(edit pages, Rows.of([order]))
  count_in(edit top, @sorting, order)
  if insert_below(edit pages, top.page, @sorting, order) is some(parts) {
    @set_top(edit pages, parts)
  }
}

fn count_in(edit subtree: Child, sorting: Sorting, order: Order) {
  subtree.size += 1
  if sorting.is_before(order, subtree.first) { subtree.first = order }
}

// If the page has to be split, this returns the parts that take its place in its parent.
fn insert_below(edit pages: Pager, id: PageId, sorting: Sorting, order: Order) -> List<Child>? {
  capacity = pages.capacity()
  (at, below) = match edit pages.page_to_edit(id) {
    :leaf(orders) => {
      orders.apply(sorting, :insert(order))
      if orders.fits(capacity) { return none }
      return split_if_overfull(edit pages, id)
    }
    :index(children) => {
      at = route(children, first => not sorting.is_before(order, first))
      count_in(edit children[at], sorting, order)
      (at, children[at].page)
    }
    else => fail unexpected_page(id)
  }

  parts = try insert_below(edit pages, below, sorting, order)
  replace_children(edit pages, id, at, at + 1, parts)
  split_if_overfull(edit pages, id)
}

// Adds these orders as a leaf of their own. They have to be sorted, and come after all the others.
pub fn Tree.append(edit self, edit pages: Pager, take orders: Rows) {
  require orders.size() > 0, orders.fits(pages.capacity())

  id = pages.add(:leaf(orders))
  leaf = summarize(edit pages, id)
  parts = if @top is some(top) { append_below(edit pages, top, leaf) } else { [leaf] }
  @set_top(edit pages, parts)
}

fn append_below(edit pages: Pager, subtree: Child, leaf: Child) -> List<Child> {
  (at, last) = pages.read(subtree.page, page => last_child(page)) else return [subtree, leaf]
  parts = append_below(edit pages, last, leaf)
  replace_children(edit pages, subtree.page, at, at + 1, parts)
  split_if_overfull(edit pages, subtree.page)
}

fn last_child(page: Page) -> (Int, Child)? {
  :index(children) = page else return none
  (children.size - 1, try children.last())
}

// The order has to be in the tree.
pub fn Tree.remove(edit self, edit pages: Pager, order: Order) {
  top = @top else fail missing_order(order)
  if remove_below(edit pages, top.page, @sorting, order) is some(parts) {
    return @set_top(edit pages, parts)
  }

  match pages.read(top.page, page => width(page)) {
    0 => @clear(edit pages)
    1 if pages.read(top.page, page => last_child(page)) is some((_, only)) => {
      _ = pages.remove(top.page)
      @top = only
    }
    else => @top = summarize(edit pages, top.page)
  }
}

// Frees all of the tree's pages.
pub fn Tree.clear(edit self, edit pages: Pager) {
  claim @top is none and pages.header.spare == old pages.header.spare + (old self).links()

  if @top.take() is some(top) { pages.discard(top.page) }
}

// This may leave the page nearly or wholly empty, for its owner to deal with. It may also have to
// be split, since joining two leaves can give several, and this then returns the parts.
fn remove_below(edit pages: Pager, id: PageId, sorting: Sorting, order: Order) -> List<Child>? {
  (at, below) = match edit pages.page_to_edit(id) {
    :leaf(orders) => {
      orders.apply(sorting, :remove(order))
      return none
    }
    :index(children) => {
      at = route(children, first => not sorting.is_before(order, first))
      (at, children[at].page)
    }
    else => fail unexpected_page(id)
  }

  capacity = pages.capacity()
  if remove_below(edit pages, below, sorting, order) is some(parts) {
    replace_children(edit pages, id, at, at + 1, parts)
  } else if pages.read(below, page => is_underfull(page, capacity)) {
    join_children(edit pages, id, max(at - 1, 0))
  } else {
    child = summarize(edit pages, below)
    replace_children(edit pages, id, at, at + 1, [child])
    return none
  }

  if pages.read(id, page => width(page)) <= fanout(capacity) { return none }
  split_if_overfull(edit pages, id)
}

fn width(page: Page) -> Int {
  match page {
    :leaf(orders) => orders.size()
    :index(children) => children.size
    else => panic("only a tree's pages are measured")
  }
}

fn is_underfull(page: Page, capacity: Capacity) -> Bool {
  width(page) <= (if page is :leaf(_) { least_room(capacity) } else { fanout(capacity) }) / 4
}

// Joins the child at `at` with the next, and splits them evenly again if that's too much for one.
fn join_children(edit pages: Pager, id: PageId, at: Int) {
  (lower, upper) = pages.read(id, page => {
    :index(children) = page else fail unexpected_page(id)
    (children[at].page, children[at + 1].page)
  })

  moved = pages.remove(upper)
  match edit pages.page_to_edit(lower) {
    :leaf(orders) if moved is :leaf(more) => orders = Rows.of(orders.list() + more.list())
    :index(children) if moved is :index(more) => children.extend(more)
    else => fail unexpected_page(upper)
  }

  parts = split_if_overfull(edit pages, lower)
  replace_children(edit pages, id, at, at + 2, parts)
}

fn Tree.set_top(edit self, edit pages: Pager, take parts: List<Child>) {
  if parts is [only] {
    @top = only
  } else {
    root = pages.add(:index(parts))
    @top = summarize(edit pages, root)
  }
}

fn replace_children(edit pages: Pager, id: PageId, start: Int, end: Int, parts: [Child]) {
  if edit pages.page_to_edit(id) is :index(children) {
    if parts.size == end - start {
      children[start..end].copy_from(parts)
    } else {
      children.replace_range(start, end, parts.list())
    }
  } else {
    fail unexpected_page(id)
  }
}

// Returns what takes this page's place in its parent: itself, and any pages split off from it.
fn split_if_overfull(edit pages: Pager, id: PageId) -> List<Child> {
  capacity = pages.capacity()
  split_off: List<Page> = match edit pages.page_to_edit(id) {
    :leaf(orders) if not orders.fits(capacity) => {
      var pieces = halve_until_fit(orders.list(), capacity)
      orders = pieces.remove(0)
      pieces.map(piece => Page.leaf(piece))
    }
    :index(children) if children.size > fanout(capacity) => [
      :index(children.split_off(children.size / 2)),
    ]
    else => []
  }

  var ids: List<PageId> = [id]
  for page in take split_off { ids.push(pages.add(page)) }
  ids.map(part => summarize(edit pages, part))
}

// One order that's far from the rest widens them all, so halving once may not be enough.
fn halve_until_fit(orders: [Order], capacity: Capacity) -> List<Rows> {
  if orders.size <= room_for(orders, capacity) { return [Rows.of(orders)] }
  middle = orders.size / 2
  halve_until_fit(orders[..middle], capacity) + halve_until_fit(orders[middle..], capacity)
}

fn summarize(edit pages: Pager, id: PageId) -> Child {
  pages.read(id, page => match page {
    :leaf(orders) if orders.size() > 0 => Child {
      first: orders.get(0),
      size: orders.size(),
      page: id,
    }
    :index(children) if children.size > 0 => Child {
      first: children[0].first,
      size: children.sum(child => child.size),
      page: id,
    }
    else => fail unexpected_page(id)
  })
}

// Checks the tree's sorting and counts, and returns its orders.
pub fn Tree.check(self, edit pages: Pager) -> List<Order> {
  var found = List<Order>()
  top = @top else return found
  _ = check_below(edit pages, top, edit found)
  for at in 1..found.size {
    if not @sorting.is_before(found[at - 1], found[at]) {
      fail Damaged { problem: "the tree at page {top.page} is out of order" }
    }
  }

  found
}

// Returns the subtree's height.
fn check_below(edit pages: Pager, subtree: Child, edit found: List<Order>) -> Int {
  if summarize(edit pages, subtree.page) != subtree {
    fail Damaged { problem: "page {subtree.page} doesn't match its owner's count or first order" }
  }

  match pages.read(subtree.page, page => copy page) {
    :leaf(orders) => {
      found.append(orders.list())
      0
    }
    :index(children) if children.size >= 2 => {
      heights = children.map(child => check_below(edit pages, child, edit found))
      if heights.min() != heights.max() {
        fail Damaged { problem: "the leaves below page {subtree.page} aren't level" }
      }

      heights[0] + 1
    }
    else => fail unexpected_page(subtree.page)
  }
}
