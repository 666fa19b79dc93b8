// Makes a new store's pages from all of its orders, and writes them straight to its page file.
import bytes
import ./balance
import ./block { PageId, Run }
import ./counted_tree { Tree }
import ./orders { Order, Sorting }
import ./page_format { Capacity, Child, Header, Page, catalog_page, fanout, header_page }
import ./price_tree { Node }
import ./rows { Rows, room_for }
import ./storage { Draft, Storage }
import ./store { Catalog }

type Writer { draft: Draft, capacity: Capacity, page_count: PageId, waiting: Run = Run {} }

// The orders have to be sorted by id.
pub fn write_store(take draft: Draft, capacity: Capacity, take orders: List<Order>) -> Storage {
  var writer = Writer { draft, capacity, page_count: catalog_page + 1 }
  ids = writer.add_tree(:by_id, orders)
  orders.sort_by_int(order => order.price)  // The sort is stable, so ties stay in order of id.
  (root, _) = Node.of_sorted(orders, capacity, page => writer.add(page))
  writer.finish(Catalog { ids, root })
}

fn Writer.add(edit self, page: Page) -> PageId {
  @waiting.add(@page_count, bytes.encode(page))
  @page_count += 1
  if @waiting.is_full() { @flush() }
  @page_count - 1
}

fn Writer.flush(edit self) {
  @draft.write(@page_count - @waiting.size(), @waiting)
  @waiting.clear()
}

fn Writer.finish(take self, catalog: Catalog) -> Storage {
  @flush()
  @waiting.add(header_page, bytes.encode(Header { capacity: @capacity, page_count: @page_count }))
  @waiting.add(catalog_page, bytes.encode(Page.catalog(Box.of(catalog))))
  @draft.write(header_page, @waiting)
  (take @draft).publish(@page_count)
}

fn Writer.add_tree(edit self, sorting: Sorting, orders: [Order]) -> Tree {
  var leaves = List<Child>(), rest = orders
  while not rest.is_empty() {
    room = room_for(rest.first_items(@capacity), @capacity)
    leaf = rest.first_items(balance.fill(room))
    leaves.push(Child { first: leaf[0], size: leaf.size, page: @add(:leaf(Rows.of(leaf))) })
    rest = rest[leaf.size..]
  }

  Tree { sorting, top: @add_index(leaves) }
}

// Adds the levels of index pages above these children, and returns the top.
fn Writer.add_index(edit self, children: [Child]) -> Child? {
  if children.size <= 1 { return children.first() }

  count = children.size.ceil_div(fanout(@capacity))
  parents = List.filled_by(count, n => {
    below = children[children.size * n / count..children.size * (n + 1) / count]
    page = @add(:index(below.list()))
    Child { first: below[0].first, size: below.sum(child => child.size), page }
  })

  @add_index(parents)
}
