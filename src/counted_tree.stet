// A B+ tree of orders in which each index entry knows how many orders are below it. So one descent
// counts all the orders before some point, or finds the one at some position.
import ./block { Damaged, PageId, unexpected_page }
import ./layout { Capacity, Child, Page, fanout }
import ./orders { Edit, Order, Sorting }
import ./pager { Pager }

// An empty tree has no pages.
pub data Tree { sorting: Sorting, top: Child? = none }

pub fn Tree.size(self) -> Size { @top?.size else 0 }

pub fn Tree.links(self) -> List<PageId> {
  if @top is some(top) { [top.page] } else { [] }
}

// Counts the orders that pass a test, which all have to come before those that don't.
pub fn Tree.count_before(self, edit pages: Pager, is_before: fn(Order) -> Bool) -> Int {
  var count = 0, next = @top?.page
  while next is some(id) {
    next = pages.read(id, page => match page {
      :leaf(orders) => {
        count += orders.partition_point(is_before)
        none
      }
      :index(children) => {
        // Of the children that begin before the point, only the last can reach past it.
        begun = children.partition_point(child => is_before(child.first))
        if begun == 0 { return none }
        count += children[..begun - 1].sum(child => child.size)
        children[begun - 1].page
      }
      else => fail unexpected_page(id)
    })
  }

  count
}

// Returns the orders from position `start` up to `end`, or up to the last if that comes first.
pub fn Tree.slice(self, edit pages: Pager, start: Int, end: Int) -> List<Order> {
  var found = List<Order>()
  if @top is some(top) { collect(edit pages, top, start, end, edit found) }
  found
}

fn collect(edit pages: Pager, subtree: Child, start: Int, end: Int, edit found: List<Order>) {
  (low, high) = (max(start, 0), min(end, subtree.size))
  if low >= high { return }

  children = pages.read(subtree.page, page => match page {
    :leaf(orders) if orders.size == subtree.size => {
      found.extend(orders[low..high])
      List<Child>()
    }
    :index(children) => copy children
    else => fail unexpected_page(subtree.page)
  })

  var passed = 0
  for child in children {
    collect(edit pages, child, low - passed, high - passed, edit found)
    passed += child.size
  }
}

// Returns the first order that doesn't pass a test like `count_before`'s.
pub fn Tree.first_after(self, edit pages: Pager, is_before: fn(Order) -> Bool) -> Order? {
  at = @count_before(edit pages, is_before)
  @slice(edit pages, at, at + 1).first()
}

pub fn Tree.has(self, edit pages: Pager, order: Order) -> Bool {
  @first_after(edit pages, other => @sorting.is_before(other, order)) == order
}

pub fn Tree.first(self) -> Order? { @top?.first }

pub fn Tree.last(self, edit pages: Pager) -> Order? {
  @slice(edit pages, @size() - 1, @size()).first()
}

pub fn Tree.apply(edit self, edit pages: Pager, change: Edit) {
  match change {
    :insert(order) => @insert(edit pages, order)
    :remove(order) => @remove(edit pages, order)
  }
}

// The order mustn't be in the tree yet.
pub fn Tree.insert(edit self, edit pages: Pager, order: Order) {
  root = @top?.page else pages.add(:leaf([]))
  parts = insert_below(edit pages, root, @sorting, order)
  @set_top(edit pages, parts)
}

// Returns what takes this subtree's place in its parent: itself, or its two halves.
fn insert_below(edit pages: Pager, id: PageId, sorting: Sorting, order: Order) -> List<Child> {
  if pages.read(id, page => route(page, sorting, order)) is some((at, below)) {
    parts = insert_below(edit pages, below, sorting, order)
    replace_children(edit pages, id, at, at + 1, parts)
  } else {
    if edit pages.page_to_edit(id) is :leaf(orders) {
      at = orders.partition_point(other => sorting.is_before(other, order))
      if orders.get(at) == order { fail Damaged { problem: "order {order.id} is there twice" } }
      orders.insert(at, order)
    } else {
      fail unexpected_page(id)
    }
  }

  split_if_overfull(edit pages, id)
}

// Adds these orders as a leaf of their own. They have to be sorted, and come after all the others.
pub fn Tree.append(edit self, edit pages: Pager, take orders: List<Order>) {
  require 1 <= orders.size <= pages.capacity()

  id = pages.add(:leaf(orders))
  leaf = summarize(edit pages, id)
  parts = if @top is some(top) { append_below(edit pages, top, leaf) } else { [leaf] }
  @set_top(edit pages, parts)
}

fn append_below(edit pages: Pager, subtree: Child, leaf: Child) -> List<Child> {
  (at, last) = pages.read(subtree.page, page => last_child(page)) else return [subtree, leaf]
  parts = append_below(edit pages, last, leaf)
  replace_children(edit pages, subtree.page, at, at + 1, parts)
  split_if_overfull(edit pages, subtree.page)
}

fn last_child(page: Page) -> (Int, Child)? {
  :index(children) = page else return none
  (children.size - 1, try children.last())
}

// The order has to be in the tree.
pub fn Tree.remove(edit self, edit pages: Pager, order: Order) {
  top = @top else fail missing_order(order)
  remove_below(edit pages, top.page, @sorting, order)

  match pages.read(top.page, page => width(page)) {
    0 => @clear(edit pages)
    1 if pages.read(top.page, page => last_child(page)) is some((_, only)) => {
      _ = pages.remove(top.page)
      @top = only
    }
    else => @top = summarize(edit pages, top.page)
  }
}

// Frees all of the tree's pages.
pub fn Tree.clear(edit self, edit pages: Pager) {
  if @top.take() is some(top) { pages.discard(top.page) }
}

fn missing_order(order: Order) -> Damaged {
  Damaged { problem: "order {order.id} is missing from a tree" }
}

// This may leave the page nearly or wholly empty, for its owner to deal with.
fn remove_below(edit pages: Pager, id: PageId, sorting: Sorting, order: Order) {
  if pages.read(id, page => route(page, sorting, order)) is some((at, below)) {
    remove_below(edit pages, below, sorting, order)
    capacity = pages.capacity()
    if pages.read(below, page => is_underfull(page, capacity)) {
      join_children(edit pages, id, max(at - 1, 0))
    } else {
      child = summarize(edit pages, below)
      replace_children(edit pages, id, at, at + 1, [child])
    }
  } else if edit pages.page_to_edit(id) is :leaf(orders) {
    at = orders.partition_point(other => sorting.is_before(other, order))
    if orders.get(at) != order { fail missing_order(order) }
    _ = orders.remove(at)
  } else {
    fail unexpected_page(id)
  }
}

fn width(page: Page) -> Int {
  match page {
    :leaf(orders) => orders.size
    :index(children) => children.size
    else => panic("only a tree's pages are measured")
  }
}

fn is_underfull(page: Page, capacity: Capacity) -> Bool {
  width(page) <= (if page is :leaf(_) { capacity } else { fanout(capacity) }) / 4
}

// Joins the child at `at` with the next, and splits them evenly again if that's too much for one.
fn join_children(edit pages: Pager, id: PageId, at: Int) {
  (lower, upper) = pages.read(id, page => {
    :index(children) = page else fail unexpected_page(id)
    (children[at].page, children[at + 1].page)
  })

  moved = pages.remove(upper)
  match edit pages.page_to_edit(lower) {
    :leaf(orders) if moved is :leaf(more) => orders.extend(more)
    :index(children) if moved is :index(more) => children.extend(more)
    else => fail unexpected_page(upper)
  }

  parts = split_if_overfull(edit pages, lower)
  replace_children(edit pages, id, at, at + 2, parts)
}

// Returns the position and the page of the child where an order belongs, or none for a leaf.
fn route(page: Page, sorting: Sorting, order: Order) -> (Int, PageId)? {
  :index(children) = page else return none
  at = children[1..].partition_point(child => not sorting.is_before(order, child.first))
  (at, children[at].page)
}

fn Tree.set_top(edit self, edit pages: Pager, take parts: List<Child>) {
  if parts is [only] {
    @top = only
  } else {
    root = pages.add(:index(parts))
    @top = summarize(edit pages, root)
  }
}

fn replace_children(edit pages: Pager, id: PageId, start: Int, end: Int, parts: [Child]) {
  if edit pages.page_to_edit(id) is :index(children) {
    children.remove_range(start, end)
    for at, part in parts { children.insert(start + at, part) }
  } else {
    fail unexpected_page(id)
  }
}

fn split_if_overfull(edit pages: Pager, id: PageId) -> List<Child> {
  capacity = pages.capacity()
  upper: Page? = match edit pages.page_to_edit(id) {
    :leaf(orders) if orders.size > capacity => :leaf(orders.split_off(orders.size / 2))
    :index(children) if children.size > fanout(capacity) =>
      :index(children.split_off(children.size / 2))
    else => none
  }

  lower = summarize(edit pages, id)
  added = pages.add(upper else return [lower])
  [lower, summarize(edit pages, added)]
}

fn summarize(edit pages: Pager, id: PageId) -> Child {
  pages.read(id, page => match page {
    :leaf(orders) if orders.size > 0 => Child { first: orders[0], size: orders.size, page: id }
    :index(children) if children.size > 0 => Child {
      first: children[0].first,
      size: children.sum(child => child.size),
      page: id,
    }
    else => fail unexpected_page(id)
  })
}

// Checks the tree's sorting and counts, and returns its orders.
pub fn Tree.check(self, edit pages: Pager) -> List<Order> {
  var found = List<Order>()
  top = @top else return found
  _ = check_below(edit pages, top, edit found)
  for at in 1..found.size {
    if not @sorting.is_before(found[at - 1], found[at]) {
      fail Damaged { problem: "the tree at page {top.page} is out of order" }
    }
  }

  found
}

// Returns the subtree's height.
fn check_below(edit pages: Pager, subtree: Child, edit found: List<Order>) -> Int {
  if summarize(edit pages, subtree.page) != subtree {
    fail Damaged { problem: "page {subtree.page} doesn't match its owner's count or first order" }
  }

  match pages.read(subtree.page, page => copy page) {
    :leaf(orders) => {
      found.extend(orders)
      0
    }
    :index(children) if children.size >= 2 => {
      heights = children.map(child => check_below(edit pages, child, edit found))
      if heights.min() != heights.max() {
        fail Damaged { problem: "the leaves below page {subtree.page} aren't level" }
      }

      heights[0] + 1
    }
    else => fail unexpected_page(subtree.page)
  }
}
