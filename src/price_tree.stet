// The range tree: a binary tree by price, in which every node owns a counted tree by date of all
// the orders below it.
import ./block { Damaged, PageId }
import ./counted_tree { Tree }
import ./orders { Edit, Order, Range, Rectangle, Sorting, everything }
import ./pager { Pager, unexpected_page }

// A node with a fork is a branch. One without is a bucket, whose orders fit in a single page.
pub data Node { dates: Tree = Tree { sorting: :by_date }, fork: PageId? = none }

// The orders that come before `pivot` by price are on the cheap side. The pivot needn't still
// exist.
pub data Fork { pivot: Order, cheap: Node, dear: Node }

pub fn Node.weight(self) -> Size { @dates.size() }

pub fn Node.links(self) -> List<PageId> {
  if @fork is some(id) { @dates.links() + [id] } else { @dates.links() }
}

pub fn read_fork(edit pages: Pager, id: PageId) -> Fork {
  pages.read(id, page => {
    :fork(fork) = page else fail unexpected_page(id)
    fork
  })
}

fn Fork.side_for(self, order: Order) -> edit Node {
  if Sorting.by_price.is_before(order, @pivot) { @cheap } else { @dear }
}

pub fn bucket_of(edit pages: Pager, orders: [Order]) -> Node {
  var bucket = Node {}
  if not orders.is_empty() {
    bucket.dates.append(edit pages, orders.sorted_by(order => Sorting.by_date.key(order)))
  }

  bucket
}

fn Node.orders_by_price(self, edit pages: Pager) -> List<Order> {
  @dates.slice(edit pages, 0, @weight()).sorted_by(order => Sorting.by_price.key(order))
}

pub fn Node.count(self, edit pages: Pager, area: Rectangle) -> Int {
  if area.prices.low > area.prices.high or area.days.low > area.days.high { return 0 }
  @count_within(edit pages, everything, area)
}

// `prices` covers all of this node's orders. Only the nodes that an end of the rectangle's price
// range cuts are entered, so this follows two paths, and scans at most two buckets.
fn Node.count_within(self, edit pages: Pager, prices: Range, area: Rectangle) -> Int {
  match prices.overlap(area.prices) {
    :outside => 0
    :inside => {
      too_early = @dates.count_before(edit pages, order => order.day < area.days.low)
      @dates.count_before(edit pages, order => order.day <= area.days.high) - too_early
    }
    :partly if @fork is some(id) => {
      // Orders with the pivot's own price can be on either side.
      fork = read_fork(edit pages, id)
      cheap = fork.cheap.count_within(edit pages, Range { ..prices, high: fork.pivot.price }, area)
      cheap + fork.dear.count_within(edit pages, Range { ..prices, low: fork.pivot.price }, area)
    }
    :partly => @dates.slice(edit pages, 0, @weight()).count(order => area.has(order))
  }
}

// Changes the date tree of each node on the order's path, and returns the forks that it passed.
pub fn Node.apply(edit self, edit pages: Pager, change: Edit) -> List<PageId> {
  @dates.apply(edit pages, change)
  id = @fork else {
    if @weight() > pages.capacity() { @split_bucket(edit pages) }
    return []
  }

  var fork = read_fork(edit pages, id)
  var path = fork.side_for(change.order()).apply(edit pages, change)
  pages.set(id, :fork(fork))
  path.push(id)
  path
}

// The bucket becomes a branch, and keeps its date tree.
fn Node.split_bucket(edit self, edit pages: Pager) {
  orders = @orders_by_price(edit pages)
  middle = orders.size / 2
  cheap = bucket_of(edit pages, orders[..middle])
  dear = bucket_of(edit pages, orders[middle..])
  @fork = pages.add(:fork(Fork { pivot: orders[middle], cheap, dear }))
}

// Checks that each order is on the right side of every pivot, and that each date tree holds exactly
// the orders below it. Returns them, sorted by price.
pub fn Node.check(self, edit pages: Pager) -> List<Order> {
  owned = @dates.check(edit pages).sorted_by(order => Sorting.by_price.key(order))
  id = @fork else return owned
  fork = read_fork(edit pages, id)
  cheap = fork.cheap.check(edit pages)
  dear = fork.dear.check(edit pages)
  if cheap + dear != owned {
    fail Damaged { problem: "the branch at page {id} doesn't hold the orders of its two sides" }
  }

  if owned.count(order => Sorting.by_price.is_before(order, fork.pivot)) != cheap.size {
    fail Damaged { problem: "the branch at page {id} has an order on the wrong side" }
  }

  owned
}
