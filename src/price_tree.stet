// The range tree: a binary tree by price, in which every node owns a counted tree by date of all
// the orders below it.
import ./balance
import ./block { Damaged, PageId, unexpected_page }
import ./counted_tree { Tree }
import ./orders { Edit, Order, Range, Rectangle, Sorting, everything }
import ./page_format { Capacity }
import ./pager { Pager }
import ./rows { Rows }

// A node with a fork is a branch. One without is a bucket, whose orders fit in a single page.
pub data Node {
  dates: Tree = Tree { sorting: :by_date },
  fork: PageId? = none,

  // The weight of the heaviest branch that's due for a rebuild, of this one and those below it.
  // It leads to the next one to rebuild, however long ago that became due.
  heaviest_due: Size? = none,
}

// The orders that come before `pivot` by price are on the cheap side. The pivot needn't still
// exist.
pub data Fork { pivot: Order, cheap: Node, dear: Node }

pub fn Node.weight(self) -> Size { @dates.size() }

pub fn Node.links(self) -> List<PageId> {
  if @fork is some(id) { @dates.links() + [id] } else { @dates.links() }
}

pub fn read_fork(edit pages: Pager, id: PageId) -> Fork {
  pages.read(id, page => {
    :fork(fork) = page else fail unexpected_page(id)
    fork
  })
}

fn Fork.side_for(self, order: Order) -> edit Node {
  if Sorting.by_price.is_before(order, @pivot) { @cheap } else { @dear }
}

fn Fork.is_due(self, capacity: Capacity) -> Bool {
  balance.is_due(@cheap.weight(), @dear.weight(), capacity)
}

fn Fork.heaviest_due(self, capacity: Capacity) -> Size? {
  if @is_due(capacity) { return @cheap.weight() + @dear.weight() }
  cheap = @cheap.heaviest_due else return @dear.heaviest_due
  max(cheap, @dear.heaviest_due else cheap)
}

fn Node.write_fork(edit self, edit pages: Pager, id: PageId, fork: Fork) {
  pages.set(id, :fork(fork))
  @heaviest_due = fork.heaviest_due(pages.capacity())
}

pub fn bucket_of(edit pages: Pager, orders: [Order]) -> Node {
  var bucket = Node {}
  if not orders.is_empty() {
    bucket.dates.append(edit pages, Rows.of(orders.sorted_by(order => Sorting.by_date.key(order))))
  }

  bucket
}

fn Node.orders_by_price(self, edit pages: Pager) -> List<Order> {
  @dates.slice(edit pages, 0, @weight()).sorted_by(order => Sorting.by_price.key(order))
}

pub fn Node.count(self, edit pages: Pager, area: Rectangle) -> Int {
  if area.prices.low > area.prices.high or area.days.low > area.days.high { return 0 }
  @count_within(edit pages, everything, area)
}

// `prices` covers all of this node's orders. Only the nodes that an end of the rectangle's price
// range cuts are entered, so this follows two paths, and scans at most two buckets.
fn Node.count_within(self, edit pages: Pager, prices: Range, area: Rectangle) -> Int {
  match prices.overlap(area.prices) {
    :outside => 0
    :inside => {
      too_early = @dates.count_before(edit pages, order => order.day < area.days.low)
      @dates.count_before(edit pages, order => order.day <= area.days.high) - too_early
    }
    :partly if @fork is some(id) => {
      // Orders with the pivot's own price can be on either side.
      fork = read_fork(edit pages, id)
      cheap = fork.cheap.count_within(edit pages, Range { ..prices, high: fork.pivot.price }, area)
      cheap + fork.dear.count_within(edit pages, Range { ..prices, low: fork.pivot.price }, area)
    }
    :partly => @dates.slice(edit pages, 0, @weight()).count(order => area.has(order))
  }
}

// Changes the date tree of each node on the order's path, and returns the forks that it passed.
pub fn Node.apply(edit self, edit pages: Pager, change: Edit) -> List<PageId> {
  @dates.apply(edit pages, change)
  id = @fork else {
    if @weight() > pages.capacity() { @split_bucket(edit pages) }
    return []
  }

  var fork = read_fork(edit pages, id)
  var path = fork.side_for(change.order()).apply(edit pages, change)
  @write_fork(edit pages, id, fork)
  path.push(id)
  path
}

// The bucket becomes a branch, and keeps its date tree.
fn Node.split_bucket(edit self, edit pages: Pager) {
  orders = @orders_by_price(edit pages)
  middle = orders.size / 2
  cheap = bucket_of(edit pages, orders[..middle])
  dear = bucket_of(edit pages, orders[middle..])
  @fork = pages.add(:fork(Fork { pivot: orders[middle], cheap, dear }))
}

// Returns the next orders by price after `last`, all from one bucket, or nothing at the end.
pub fn Fork.orders_after(self, edit pages: Pager, last: Order?) -> List<Order> {
  if is_after(@pivot, last) {
    found = @cheap.orders_after(edit pages, last)
    if not found.is_empty() { return found }
  }

  @dear.orders_after(edit pages, last)
}

fn Node.orders_after(self, edit pages: Pager, last: Order?) -> List<Order> {
  if @weight() == 0 { return [] }
  id = @fork else return @orders_by_price(edit pages).filter(order => is_after(order, last))
  read_fork(edit pages, id).orders_after(edit pages, last)
}

// With no `last`, every order comes after it.
pub fn is_after(order: Order, last: Order?) -> Bool {
  Sorting.by_price.is_before(last else return true, order)
}

// Returns the fork of the heaviest branch that's due for a rebuild. No branch above it is due.
pub fn Node.next_to_rebuild(self, edit pages: Pager) -> PageId? {
  weight = try @heaviest_due
  id = try @fork
  fork = read_fork(edit pages, id)
  if fork.is_due(pages.capacity()) { return id }
  side = if fork.cheap.heaviest_due == weight { fork.cheap } else { fork.dear }
  side.next_to_rebuild(edit pages)
}

// Says whether any branch on the path to the one whose fork is `target` is due for a rebuild.
pub fn Node.is_due_above(self, edit pages: Pager, target: PageId) -> Bool {
  pivot = read_fork(edit pages, target).pivot  // A branch's pivot leads to that branch.
  var id = @fork else fail lost_branch(target)
  while id != target {
    fork = read_fork(edit pages, id)
    if fork.is_due(pages.capacity()) { return true }
    id = fork.side_for(pivot).fork else fail lost_branch(target)
  }

  false
}

// Puts a node with the same orders in place of the branch whose fork is `target`, and frees that.
pub fn Node.replace_branch(edit self, edit pages: Pager, target: PageId, replacement: Node) {
  id = @fork else fail lost_branch(target)
  if id == target {
    if replacement.weight() != @weight() { panic("a replacement has all of its branch's orders") }
    for link in @links() { pages.discard(link) }
    self = replacement
    return
  }

  var fork = read_fork(edit pages, id)
  pivot = read_fork(edit pages, target).pivot
  fork.side_for(pivot).replace_branch(edit pages, target, replacement)
  @write_fork(edit pages, id, fork)
}

fn lost_branch(target: PageId) -> Damaged {
  Damaged { problem: "the branch at page {target} isn't in the price tree" }
}

// The most branches on any path.
pub fn Node.depth(self, edit pages: Pager) -> Int {
  fork = read_fork(edit pages, @fork else return 0)
  cheap = fork.cheap.depth(edit pages)
  max(cheap, fork.dear.depth(edit pages)) + 1
}

// Checks that each order is on the right side of every pivot, and that each date tree holds exactly
// the orders below it. Returns them, sorted by price.
pub fn Node.check(self, edit pages: Pager) -> List<Order> {
  owned = @dates.check(edit pages).sorted_by(order => Sorting.by_price.key(order))
  id = @fork else return owned
  fork = read_fork(edit pages, id)
  cheap = fork.cheap.check(edit pages)
  dear = fork.dear.check(edit pages)
  if cheap + dear != owned {
    fail Damaged { problem: "the branch at page {id} doesn't hold the orders of its two sides" }
  }

  if owned.count(order => Sorting.by_price.is_before(order, fork.pivot)) != cheap.size {
    fail Damaged { problem: "the branch at page {id} has an order on the wrong side" }
  }

  if @heaviest_due != fork.heaviest_due(pages.capacity()) {
    fail Damaged { problem: "the branch at page {id} is wrong about what's due for a rebuild" }
  }

  owned
}
