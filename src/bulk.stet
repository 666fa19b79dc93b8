// Makes a new store's pages on every core, and writes them straight to its page file.
import bytes
import cores
import ./balance
import ./block { PageId, Run }
import ./counted_tree { Tree }
import ./date_tree { Dates }
import ./orders { Order }
import ./page_format { Capacity, Child, Header, Page, catalog_page, fanout, header_page }
import ./price_tree { Branch, Fork, Node }
import ./rows { Rows, room_for }
import ./slabs { SortedById }
import ./storage { Draft, Storage }
import ./store { Catalog }
import ./tally { DayCount }

// A part of the price tree, with its cheapest order and the days of them all.
data Subtree { node: Node, first: Order, days: List<DayCount> }

// A subtree that's made apart from the rest, so its page ids are just positions in this list.
data Detached { subtree: Subtree, pages: List<Page> }

type Writer {
  draft: Draft,
  capacity: Capacity,
  page_count: PageId = catalog_page + 1,
  waiting: Run = Run {},
  leaves: List<Child> = [],            // of the tree by id
  subtrees: Deque<Subtree> = Deque(),  // from the cheapest up
}

pub fn write_store(
  take draft: Draft,
  capacity: Capacity,
  take orders: SortedById,
  slab_size: Size = slabs.usual_size,
) -> Storage {
  with_leaves = cores.fold(
    orders.batches,
    :in_order,
    Writer { draft, capacity },
    batch => cut_into_leaves(batch.list(), capacity),
    (edit writer, take leaves) => for leaf in take leaves { writer.add_leaf(leaf) },
  )

  by_price = orders.into_price_slabs(slab_size)
  size = by_price.size()

  // The slabs at each end of a subtree are sorted twice, so it's made larger than they are.
  max_weight = max(2 * by_price.mean_size(), capacity)
  with_subtrees = cores.fold(
    halve(0, size, max_weight),
    :in_order,
    with_leaves,
    ((start, end)) => build_subtree(by_price.slice(start, end), capacity),
    (edit writer, take detached) => writer.attach(detached),
  )

  _ = take by_price
  with_subtrees.finish(size, max_weight)
}

// Returns where each subtree's orders start and end.
fn halve(start: Int, weight: Size, max_weight: Int) -> List<(Int, Int)> {
  if weight == 0 { return [] }
  if weight <= max_weight { return [(start, start + weight)] }
  cheap = weight / 2
  halve(start, cheap, max_weight) + halve(start + cheap, weight - cheap, max_weight)
}

fn cut_into_leaves(orders: [Order], capacity: Capacity) -> List<Rows> {
  count = orders.size.ceil_div(balance.fill(room_for(orders, capacity)))
  List.filled_by(count, n => Rows.of(even_part(orders, n, count)))
}

fn even_part<T>(items: [T], n: Int, count: Int) -> [T] {
  items[items.size * n / count..items.size * (n + 1) / count]
}

fn build_subtree(orders: [Order], capacity: Capacity) -> Detached {
  var pages = List<Page>()
  (node, days) = Node.of_sorted(orders, capacity, page => {
    pages.push(page)
    pages.size - 1
  })

  Detached { subtree: Subtree { node, first: orders[0], days }, pages }
}

fn Writer.add(edit self, page: Page) -> PageId {
  @waiting.add(@page_count, bytes.encode(page))
  @page_count += 1
  if @waiting.is_full() { @flush() }
  @page_count - 1
}

fn Writer.flush(edit self) {
  @draft.write(@page_count - @waiting.size(), @waiting)
  @waiting.clear()
}

fn Writer.add_leaf(edit self, take leaf: Rows) {
  child = Child { first: leaf.get(0), size: leaf.size(), page: @add(:leaf(leaf)) }
  @leaves.push(child)
}

fn Writer.attach(edit self, take detached: Detached) {
  offset = @page_count
  for edit page in detached.pages {
    if edit page is :branch(branch) {
      renumber(edit branch.fork.cheap, offset)
      renumber(edit branch.fork.dear, offset)
    }

    match edit page.date_node() {
      some(:leaf(days)) => days.sums = days.sums.map(id => id + offset)
      some(:index(parts)) => for edit part in parts { part.page += offset }
      none => {}
    }

    _ = @add(page)
  }

  renumber(edit detached.subtree.node, offset)
  @subtrees.push_back(take detached.subtree)
}

fn renumber(edit node: Node, offset: PageId) {
  node.shape = match node.shape {
    :empty => :empty
    :bucket(id) => :bucket(id + offset)
    :branch(id) => :branch(id + offset)
  }
}

fn Writer.finish(take self, size: Size, max_weight: Int) -> Storage {
  ids = Tree { sorting: :by_id, top: @add_index(@leaves.take()) }
  root = if size == 0 { Node {} } else { @join(size, max_weight).node }
  @flush()

  header = Header { capacity: @capacity, page_count: @page_count, has_sums: true }
  @waiting.add(header_page, bytes.encode(header))
  @waiting.add(catalog_page, bytes.encode(Page.catalog(Box.of(Catalog { ids, root }))))
  @draft.write(header_page, @waiting)
  (take @draft).publish(@page_count)
}

// Adds the levels of index pages above these children, and returns the top.
fn Writer.add_index(edit self, children: [Child]) -> Child? {
  if children.size <= 1 { return children.first() }

  count = children.size.ceil_div(fanout(@capacity))
  parents = List.filled_by(count, n => {
    below = even_part(children, n, count)
    page = @add(:index(below.list()))
    Child { first: below[0].first, size: below.sum(child => child.size), page }
  })

  @add_index(parents)
}

// Adds the branches above the next subtrees, by retracing how `halve` cut them.
fn Writer.join(edit self, weight: Size, max_weight: Int) -> Subtree {
  if weight <= max_weight {
    return @subtrees.pop_front() else panic("each subtree was built")
  }

  cheap = @join(weight / 2, max_weight)
  dear = @join(weight - weight / 2, max_weight)
  capacity = @capacity
  branch = Branch {
    fork: Fork { pivot: dear.first, cheap: cheap.node, dear: dear.node },
    dates: Dates.of(cheap.days, capacity, page => @add(page)),
  }

  node = Node.of_branch(branch, capacity, page => @add(page))
  Subtree { node, first: cheap.first, days: tally.merge(cheap.days, dear.days) }
}
