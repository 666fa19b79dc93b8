// The range tree: a binary tree by price, in which every branch owns a counted tree by date.
//
// A count is put together from corners, which are the orders up to a price and up to a day. A
// corner takes in all of a branch's cheap side or none of its dear side, so a date tree only has to
// count the cheap side.
import io
import ./balance
import ./block { Damaged, PageId, unexpected_page }
import ./column { Column, search }
import ./date_tree { Dates }
import ./orders {
  Edit, Order, Range, Sorting, between, in_corner, on_days, sum_by_day, sum_in_corner,
}
import ./page_format { Capacity, Page, least_room }
import ./pager { Pager }
import ./rows { Rows, room_for }
import ./snapshot { Descent, Snapshot, needs_rebuild }
import ./tally { DayCount, Tally, count_days, is_countable, orders_through, prices_through }

// A bucket's orders fit in a single page, where they're sorted by price.
pub type Shape = empty | bucket(PageId) | branch(PageId)

pub data Node {
  shape: Shape = :empty,
  weight: Size = 0,

  // The weight of the heaviest branch that's due for a rebuild, of this one and those below it.
  // It leads to the next one to rebuild, however long ago that became due.
  heaviest_due: Size? = none,
}

// The orders that come before `pivot` by price are on the cheap side. The pivot needn't still
// exist.
pub data Fork { pivot: Order, cheap: Node, dear: Node }

// A branch's page also holds the root of its date tree.
pub data Branch { fork: Fork, dates: Dates }

pub fn Node.branch_page(self) -> PageId? {
  if @shape is :branch(id) { id } else { none }
}

pub fn Node.links(self) -> List<PageId> {
  match @shape {
    :empty => []
    :bucket(id) | :branch(id) => [id]
  }
}

pub fn read_fork(edit pages: Pager, id: PageId) -> Fork {
  claim every snapshot: Snapshot {
    if succeeds and snapshot.was_read() { snapshot.fork(id) == result }
  }

  pages.read(id, page => {
    :branch(branch) = page else fail unexpected_page(id)
    branch.fork
  })
}

inline fn fork_to_edit(edit pages: Pager, id: PageId) -> edit Fork fails Damaged | io.Error {
  match edit pages.page_to_edit(id) {
    :branch(branch) => branch.fork
    else => fail unexpected_page(id)
  }
}

fn read_bucket<T: Owned>(edit pages: Pager, id: PageId, look: fn(Rows) -> T) -> T {
  pages.read(id, page => {
    :leaf(orders) = page else fail unexpected_page(id)
    look(orders)
  })
}

fn Fork.is_cheap(self, order: Order) -> Bool { Sorting.by_price.is_before(order, @pivot) }

fn Fork.side_for(self, order: Order) -> edit Node {
  if @is_cheap(order) { @cheap } else { @dear }
}

// Says whether all of the cheap side costs at most `price`. If not, none of the dear side does.
fn Fork.is_cheap_side_within(self, price: Int) -> Bool {
  claim every order: Order {
    if result and @is_cheap(order) { order.price <= price }
      and if not result and not @is_cheap(order) { order.price > price }
  }

  @pivot.price <= price
}

fn Fork.is_due(self, capacity: Capacity) -> Bool {
  balance.is_due(@cheap.weight, @dear.weight, least_room(capacity))
}

fn Fork.heaviest_due(self, capacity: Capacity) -> Size? {
  if @is_due(capacity) { return @cheap.weight + @dear.weight }
  cheap = @cheap.heaviest_due else return @dear.heaviest_due
  max(cheap, @dear.heaviest_due else cheap)
}

fn Node.write_fork(edit self, edit pages: Pager, id: PageId, fork: Fork) {
  @heaviest_due = fork.heaviest_due(pages.capacity())
  fork_to_edit(edit pages, id) = fork
}

// Makes an even tree of orders that are sorted by price, and also counts their days.
pub fn Node.of_sorted<E>(
  orders: [Order],
  capacity: Capacity,
  has_sums: Bool = true,
  add: fn(take Page) -> PageId fails E,
) -> (Node, List<DayCount>) {
  claim if succeeds { result.0.weight == orders.size and is_countable(result.1) }
  claim if succeeds {
    every day: Int {
      orders_through(result.1, day) == orders.count(order => order.day <= day)
    }
  }

  claim if succeeds {
    every day: Int { prices_through(result.1, day) == sum_by_day(orders, day) }
  }

  if orders.is_empty() { return (Node {}, []) }

  room = if orders.size > capacity { capacity } else { room_for(orders, capacity) }
  middle = balance.divide(orders.size, room) else {
    bucket = Node { shape: :bucket(add(:leaf(Rows.of(orders)))), weight: orders.size }
    return (bucket, count_days(orders))
  }

  (cheap, cheap_days) = Node.of_sorted(orders[..middle], capacity, has_sums, add)
  (dear, dear_days) = Node.of_sorted(orders[middle..], capacity, has_sums, add)
  dates = Dates.of(cheap_days, capacity, has_sums, add)
  branch = Branch { fork: Fork { pivot: orders[middle], cheap, dear }, dates }
  (Node.of_branch(branch, capacity, add), tally.merge(cheap_days, dear_days))
}

pub fn Node.of_branch<E>(
  take branch: Branch,
  capacity: Capacity,
  add: fn(take Page) -> PageId fails E,
) -> Node {
  weight = branch.fork.cheap.weight + branch.fork.dear.weight
  heaviest_due = branch.fork.heaviest_due(capacity)
  Node { shape: :branch(add(:branch(branch))), weight, heaviest_due }
}

// A corner has all of a branch's cheap side that's early enough, or else none of its dear side.
proof fn corner_of_branch(
  snapshot: Snapshot,
  id: PageId,
  fork: Fork,
  below: [Order],
  price: Int,
  day: Int,
) {
  require snapshot.is_sound_branch(id, fork, below)

  claim in_corner(below, price, day)
    == if fork.pivot.price <= price {
      orders_through(snapshot.days_below(id), day)
        + in_corner(snapshot.orders_below(fork.dear.shape), price, day)
    } else {
      in_corner(snapshot.orders_below(fork.cheap.shape), price, day)
    }
}

// Counts the orders up to a price and up to a day. This follows one path, and scans one bucket.
pub fn Node.count_corner(self, edit pages: Pager, price: Int, day: Int) -> Int {
  claim every snapshot: Snapshot {
    if succeeds and snapshot.was_read() and snapshot.is_sound(@shape) {
      result == in_corner(snapshot.orders_below(@shape), price, day)
    }
  }

  // It looks at no orders but those of one bucket.
  claim Rows.count_corner.calls.size <= 1
  claim never uses Column.get except [Tally.count_through]

  var count = 0, shape = @shape
  while shape is :branch(id) {
    invariant every snapshot: Snapshot {
      if snapshot.was_read() and snapshot.is_sound(@shape) {
        snapshot.has(shape)
          and count + in_corner(snapshot.orders_below(shape), price, day)
            == in_corner(snapshot.orders_below(@shape), price, day)
      }
    }

    frame = pages.load(id)
    :branch(branch) = pages.page(frame) else fail unexpected_page(id)
    prove every snapshot: Snapshot {
      if snapshot.was_read() and snapshot.is_sound(@shape) {
        in_corner(snapshot.orders_below(shape), price, day)
          == if branch.fork.pivot.price <= price {
            orders_through(snapshot.days_below(id), day)
              + in_corner(snapshot.orders_below(branch.fork.dear.shape), price, day)
          } else {
            in_corner(snapshot.orders_below(branch.fork.cheap.shape), price, day)
          }
      }
    } by {
      corner_of_branch(snapshot, id, branch.fork, snapshot.orders_below(shape), price, day)
    }

    if not branch.fork.is_cheap_side_within(price) {
      shape = branch.fork.cheap.shape
      continue
    }

    shape = branch.fork.dear.shape
    count += if branch.dates is :leaf(days) {
      days.count_through(day)
    } else {
      date_tree.count_through(edit pages, id, day)
    }
  }

  :bucket(id) = shape else return count
  count + read_bucket(edit pages, id, orders => orders.count_corner(price, day))
}

proof fn sum_of_branch(
  snapshot: Snapshot,
  id: PageId,
  fork: Fork,
  below: [Order],
  price: Int,
  day: Int,
) {
  require snapshot.is_sound_branch(id, fork, below), snapshot.adds_up_cheap_side(id, fork)

  claim sum_in_corner(below, price, day)
    == if fork.pivot.price <= price {
      prices_through(snapshot.days_below(id), day)
        + sum_in_corner(snapshot.orders_below(fork.dear.shape), price, day)
    } else {
      sum_in_corner(snapshot.orders_below(fork.cheap.shape), price, day)
    }
}

// Adds up the prices of a corner's orders, by the same path and the same bucket.
pub fn Node.sum_corner(self, edit pages: Pager, price: Int, day: Int) -> i128 {
  claim every snapshot: Snapshot {
    if succeeds
        and snapshot.was_read()
        and snapshot.is_sound(@shape)
        and snapshot.has_sound_sums() {
      result == sum_in_corner(snapshot.orders_below(@shape), price, day)
    }
  }

  // It looks at no orders but those of one bucket.
  claim Rows.sum_corner.calls.size <= 1
  claim never uses Column.get except [Tally.entries_through, Rows.sum_corner]

  var sum: i128 = 0, shape = @shape
  while shape is :branch(id) {
    invariant every snapshot: Snapshot {
      if snapshot.was_read() and snapshot.is_sound(@shape) and snapshot.has_sound_sums() {
        snapshot.has(shape)
          and sum + sum_in_corner(snapshot.orders_below(shape), price, day)
            == sum_in_corner(snapshot.orders_below(@shape), price, day)
      }
    }

    fork = read_fork(edit pages, id)
    prove every snapshot: Snapshot {
      if snapshot.was_read() and snapshot.is_sound(@shape) and snapshot.has_sound_sums() {
        sum_in_corner(snapshot.orders_below(shape), price, day)
          == if fork.pivot.price <= price {
            prices_through(snapshot.days_below(id), day)
              + sum_in_corner(snapshot.orders_below(fork.dear.shape), price, day)
          } else {
            sum_in_corner(snapshot.orders_below(fork.cheap.shape), price, day)
          }
      }
    } by {
      sum_of_branch(snapshot, id, fork, snapshot.orders_below(shape), price, day)
    }

    if fork.is_cheap_side_within(price) {
      sum += date_tree.sum_through(edit pages, id, day)
      shape = fork.dear.shape
    } else {
      shape = fork.cheap.shape
    }
  }

  :bucket(id) = shape else return sum
  sum + read_bucket(edit pages, id, orders => orders.sum_corner(price, day))
}

// A branch's date tree says how many of its orders on some days come from its cheap side.
proof fn days_of_branch(snapshot: Snapshot, id: PageId, fork: Fork, below: [Order], days: Range) {
  require snapshot.is_sound_branch(id, fork, below), days.low <= days.high

  spec cheap = on_days(snapshot.orders_below(fork.cheap.shape), days)
  spec counts = snapshot.days_below(id)
  claim on_days(below, days) == cheap + on_days(snapshot.orders_below(fork.dear.shape), days)
  claim cheap.size == orders_through(counts, days.high) - orders_through(counts, days.low - 1)
}

// Of the orders on these days, returns those from position `start` up to `end`. The date trees say
// which side each position is on.
pub fn Node.pick(self, edit pages: Pager, days: Range, start: Size, end: Int) -> List<Order> {
  require days.low <= days.high

  claim every snapshot: Snapshot {
    if succeeds and snapshot.was_read() and snapshot.is_sound(@shape) {
      result == between(on_days(snapshot.orders_below(@shape), days), start, end)
    }
  }

  // It looks only at buckets that have some of those, unless it's asked for more than there are.
  claim every snapshot: Snapshot {
    if succeeds
        and snapshot.was_read()
        and snapshot.is_sound(@shape)
        and end <= on_days(snapshot.orders_below(@shape), days).size {
      every Rows.pick(_, _, _, _) returned found { not found.is_empty() }
    }
  }

  if start >= end { return [] }
  match @shape {
    :empty => []
    :bucket(id) => read_bucket(edit pages, id, orders => orders.pick(days, start, end))
    :branch(id) => {
      fork = read_fork(edit pages, id)
      cheap = date_tree.count_within(edit pages, id, days)
      prove every snapshot: Snapshot {
        if snapshot.was_read() and snapshot.is_sound(@shape) {
          cheap == on_days(snapshot.orders_below(fork.cheap.shape), days).size
            and on_days(snapshot.orders_below(@shape), days)
              == on_days(snapshot.orders_below(fork.cheap.shape), days)
                + on_days(snapshot.orders_below(fork.dear.shape), days)
        }
      } by {
        days_of_branch(snapshot, id, fork, snapshot.orders_below(@shape), days)
      }

      found = fork.cheap.pick(edit pages, days, start, min(end, cheap))
      found + fork.dear.pick(edit pages, days, max(start - cheap, 0), end - cheap)
    }
  }
}

// How many branches an edit passed, and whether one was the branch that was asked about.
pub data Trail { depth: Int = 0, has_watched: Bool = false }

// Changes each node and date tree on the order's path.
pub fn Node.apply(edit self, edit pages: Pager, change: Edit, watched: PageId? = none) -> Trail {
  // It goes down from this node, by the side that the order belongs on, and ends at a bucket.
  claim before pass_branch(_, id, passed) {
    passed == change
      and if pass_branch called {
        last pass_branch(_, _, _) returned step and step.below.shape == :branch(id)
      } else {
        (old self).shape == :branch(id)
      }
  }

  claim if succeeds { Node.apply_to_bucket(_, _, change) returned _ }

  // The trail says truly whether the edit was made to the watched branch.
  claim if succeeds {
    result.has_watched == (watched is some(id) and pass_branch(_, id, _) returned _)
  }

  claim if succeeds and watched is none { not result.has_watched }

  var trail = Trail {}
  var id = @branch_page() else {
    @apply_to_bucket(edit pages, change)
    return trail
  }

  var is_any_due = @heaviest_due is not none
  @weight += change.weight()
  loop {
    trail.depth += 1
    if id == watched { trail.has_watched = true }

    var step = pass_branch(edit pages, id, change)
    if step.is_due { is_any_due = true }
    id = step.below.branch_page() else {
      step.below.apply_to_bucket(edit pages, change)
      fork_to_edit(edit pages, id).side_for(change.order()) = step.below
      break
    }
  }

  if is_any_due { @find_heaviest_due(edit pages, change.order()) }
  trail
}

// The side of a branch that an edit goes on to, and whether it left the branch due for a rebuild.
data Passage { below: Node, is_cheap: Bool, is_due: Bool }

// Counts an edit in a branch's weights, and in its date tree if it's on the cheap side.
inline fn pass_branch(edit pages: Pager, id: PageId, change: Edit) -> Passage {
  claim if succeeds { Fork.count_in(_, change, _) returned result }
  claim if succeeds {
    date_tree.add.calls.size == if result.is_cheap { 1 } else { 0 }
  }

  claim before date_tree.add(_, root, day, weight, sum) {
    root == id and day == change.order().day and weight == change.weight() and sum == change.sum()
  }

  capacity = pages.capacity()
  passage = fork_to_edit(edit pages, id).count_in(change, capacity)
  if passage.is_cheap {
    date_tree.add(edit pages, id, change.order().day, change.weight(), change.sum())
  }

  passage
}

inline fn Fork.count_in(edit self, change: Edit, capacity: Capacity) -> Passage {
  // Just the weight of the order's own side changes.
  spec earlier = old self
  claim result.is_cheap == Sorting.by_price.is_before(change.order(), earlier.pivot)
  claim self
    == if result.is_cheap {
      Fork { ..earlier, cheap: result.below }
    } else {
      Fork { ..earlier, dear: result.below }
    }

  spec side = if Sorting.by_price.is_before(change.order(), earlier.pivot) {
    earlier.cheap
  } else {
    earlier.dear
  }

  claim result.below.shape == side.shape and result.below.weight == side.weight + change.weight()
  claim result.is_due == needs_rebuild(self, capacity)

  is_cheap = @is_cheap(change.order())
  edit below = if is_cheap { @cheap } else { @dear }
  below.weight += change.weight()
  Passage { below, is_cheap, is_due: @is_due(capacity) }
}

// Works out `heaviest_due` afresh for each branch on the order's path.
fn Node.find_heaviest_due(edit self, edit pages: Pager, order: Order) {
  id = @branch_page() else return
  var fork = read_fork(edit pages, id)
  fork.side_for(order).find_heaviest_due(edit pages, order)
  @write_fork(edit pages, id, fork)
}

// A bucket that outgrows its page becomes a branch.
fn Node.apply_to_bucket(edit self, edit pages: Pager, change: Edit) {
  capacity = pages.capacity()
  if @shape is :empty { @shape = :bucket(pages.add(:leaf(Rows.of([])))) }
  :bucket(id) = @shape else panic("the node isn't a branch")
  if edit pages.page_to_edit(id) is :leaf(orders) {
    orders.apply(:by_price, change)
    @weight = orders.size()
    if @weight > 0 and orders.fits(capacity) { return }
  }

  :leaf(orders) = pages.remove(id) else fail unexpected_page(id)
  self = Node.of_sorted(orders.list(), capacity, pages.has_sums(), page => pages.add(page)).0
}

// `next` begins the orders that come after `last`, and is empty only if there are none.
pub spec fn comes_next(next: [Order], orders: [Order], last: Order?) -> Bool {
  left = orders.filter(order => is_after(order, last))
  next.is_prefix_of(left) and next.is_empty() == left.is_empty()
}

proof fn rest_comes_next(orders: [Order], start: Int, last: Order?) {
  require 0 <= start <= orders.size
  require every at in 0..orders.size { is_after(orders[at], last) == (at >= start) }

  claim comes_next(orders[start..], orders, last)

  prove every size in 0..orders.size + 1 {
    orders[..size].filter(order => is_after(order, last)) == orders[min(start, size)..size]
  }
}

// Returns the next orders by price after `last`, all from one bucket, or nothing at the end.
pub fn Fork.orders_after(self, edit pages: Pager, last: Order?) -> List<Order> {
  claim every snapshot: Snapshot {
    if succeeds
        and snapshot.was_read()
        and snapshot.has_sound_prices()
        and snapshot.is_sound_fork(self) {
      comes_next(
        result,
        snapshot.orders_below(@cheap.shape) + snapshot.orders_below(@dear.shape),
        last,
      )
    }
  }

  if is_after(@pivot, last) {
    found = @cheap.orders_after(edit pages, last)
    if not found.is_empty() { return found }
  }

  @dear.orders_after(edit pages, last)
}

fn Node.orders_after(self, edit pages: Pager, last: Order?) -> List<Order> {
  claim every snapshot: Snapshot {
    if succeeds and snapshot.was_read() and snapshot.has_sound_prices() and snapshot.has(@shape) {
      comes_next(result, snapshot.orders_below(@shape), last)
    }
  }

  match @shape {
    :empty => []
    :bucket(id) => read_bucket(edit pages, id, bucket => bucket_after(bucket, last))
    :branch(id) => read_fork(edit pages, id).orders_after(edit pages, last)
  }
}

fn bucket_after(bucket: Rows, last: Order?) -> List<Order> {
  claim every orders: List<Order> {
    if bucket.holds(orders) and Sorting.by_price.is_kept_by(orders) {
      comes_next(result, orders, last)
    }
  }

  var found = List<Order>()
  start = search(0, bucket.size(), at => not is_after(bucket.get(at), last))
  bucket.unpack(start, bucket.size(), edit found)
  prove every orders: List<Order> {
    if bucket.holds(orders) and Sorting.by_price.is_kept_by(orders) {
      comes_next(orders[start..], orders, last)
    }
  } by {
    rest_comes_next(orders, start, last)
  }

  found
}

// With no `last`, every order comes after it.
pub fn is_after(order: Order, last: Order?) -> Bool {
  Sorting.by_price.is_before(last else return true, order)
}

// Returns the page of the heaviest branch that's due for a rebuild. No branch above it is due.
pub fn Node.next_to_rebuild(self, edit pages: Pager) -> PageId? {
  spec capacity = (old pages).capacity()

  // Whatever each node's `heaviest_due` says, it needs a rebuild, and none above it does.
  claim every snapshot: Snapshot {
    if succeeds and snapshot.was_read() and result is some(id) {
      snapshot.is_clear_above(@shape, id, capacity)
        and snapshot.fork(id) is some(fork)
        and needs_rebuild(fork, capacity)
    }
  }

  // If those are right, it finds one whenever there is one, and that's the heaviest.
  claim every snapshot: Snapshot {
    if succeeds
        and snapshot.was_read()
        and snapshot.all_know_heaviest_due(self, capacity)
        and @heaviest_due is some(weight) {
      result is some(id)
        and snapshot.fork(id) is some(fork)
        and fork.cheap.weight + fork.dear.weight == weight
    }
  }

  weight = try @heaviest_due
  var node = copy self
  spec var way = Descent { branches: [] }
  while node.branch_page() is some(id) {
    invariant every snapshot: Snapshot {
      if snapshot.was_read() and node.shape is :branch(next) {
        snapshot.is_clear_way(@shape, way, next, capacity)
      }
    }

    invariant every snapshot: Snapshot {
      if snapshot.was_read() and snapshot.all_know_heaviest_due(self, capacity) {
        snapshot.knows_heaviest_due(node, capacity) and node.heaviest_due == weight
      }
    }

    fork = read_fork(edit pages, id)
    if fork.is_due(pages.capacity()) { return id }
    node = if fork.cheap.heaviest_due == weight { fork.cheap } else { fork.dear }
    spec way = Descent { branches: way.branches + [id] }
  }

  none
}

// Says whether any branch on the path to the one at page `target` is due for a rebuild.
pub fn Node.is_due_above(self, edit pages: Pager, target: PageId) -> Bool {
  spec capacity = (old pages).capacity()
  claim every snapshot: Snapshot {
    if succeeds and snapshot.was_read() and not result {
      snapshot.is_clear_above(@shape, target, capacity)
    }
  }

  claim if succeeds and result {
    last read_fork(_, id) returned fork and id != target and needs_rebuild(fork, capacity)
  }

  pivot = read_fork(edit pages, target).pivot  // A branch's pivot leads to that branch.
  var id = @branch_page() else fail lost_branch(target)
  spec var way = Descent { branches: [] }
  while id != target {
    invariant every snapshot: Snapshot {
      if snapshot.was_read() { snapshot.is_clear_way(@shape, way, id, capacity) }
    }

    fork = read_fork(edit pages, id)
    if fork.is_due(pages.capacity()) { return true }
    spec way = Descent { branches: way.branches + [id] }
    id = fork.side_for(pivot).branch_page() else fail lost_branch(target)
  }

  false
}

// Puts a node with the same orders in place of the branch at page `target`, and frees that.
pub fn Node.replace_branch(edit self, edit pages: Pager, target: PageId, replacement: Node) {
  // It frees the old branch, and nothing else.
  claim if succeeds { pages.header.spare == old pages.header.spare + [target] }
  claim if succeeds and (old self).shape == :branch(target) {
    self == replacement and @weight == old @weight
  }

  id = @branch_page() else fail lost_branch(target)
  if id == target {
    if replacement.weight != @weight { panic("a replacement has all of its branch's orders") }
    for link in @links() { pages.discard(link) }
    self = replacement
    return
  }

  var fork = read_fork(edit pages, id)
  pivot = read_fork(edit pages, target).pivot
  fork.side_for(pivot).replace_branch(edit pages, target, replacement)
  @write_fork(edit pages, id, fork)
}

fn lost_branch(target: PageId) -> Damaged {
  Damaged { problem: "the branch at page {target} isn't in the price tree" }
}

// The most branches on any path.
pub fn Node.depth(self, edit pages: Pager) -> Int {
  fork = read_fork(edit pages, @branch_page() else return 0)
  cheap = fork.cheap.depth(edit pages)
  max(cheap, fork.dear.depth(edit pages)) + 1
}

// Checks that each order is on the right side of every pivot, and that each date tree counts and
// adds up exactly the orders on its branch's cheap side. Returns the orders, sorted by price.
pub fn Node.check(self, edit pages: Pager) -> List<Order> {
  var found = List<Order>()
  @check_into(edit pages, edit found)
  if any at in 1..found.size { not Sorting.by_price.is_before(found[at - 1], found[at]) } {
    fail Damaged { problem: "a price tree is out of order" }
  }

  found
}

fn Node.check_into(self, edit pages: Pager, edit found: List<Order>) {
  start = found.size
  match @shape {
    :empty => {}
    :bucket(id) => found.append(read_bucket(edit pages, id, orders => orders.list()))
    :branch(id) => {
      fork = read_fork(edit pages, id)
      fork.cheap.check_into(edit pages, edit found)
      if not date_tree.is_of(edit pages, id, found[start..]) {
        fail Damaged { problem: "the date tree at page {id} doesn't count its branch's orders" }
      }

      fork.dear.check_into(edit pages, edit found)
      if found[start..].partition_point(order => fork.is_cheap(order)) != fork.cheap.weight {
        fail Damaged { problem: "the branch at page {id} has an order on the wrong side" }
      }

      if @heaviest_due != fork.heaviest_due(pages.capacity()) {
        fail Damaged { problem: "the branch at page {id} is wrong about what's due for a rebuild" }
      }
    }
  }

  if found.size - start != @weight {
    fail Damaged { problem: "a node of a price tree doesn't hold as many orders as it says" }
  }
}
