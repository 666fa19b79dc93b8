// The orders in one page, packed a column at a time. The closer their numbers are, the more fit.
import ./block { Damaged }
import ./column { Column, search, width_for }
import ./orders { Edit, Order, Sorting }
import ./page_format { Capacity, max_packed_bytes }

pub data Rows { ids: Column, prices: Column, days: Column }

pub fn Rows.of(orders: [Order]) -> Rows {
  Rows {
    ids: Column.of(orders.size, at => orders[at].id),
    prices: Column.of(orders.size, at => orders[at].price),
    days: Column.of(orders.size, at => orders[at].day),
  }
}

// How many orders a page may hold, if their numbers are as far apart as these.
pub fn room_for(orders: [Order], capacity: Capacity) -> Capacity {
  var low = orders.first() else return capacity
  var high = copy low
  for order in orders {
    (low.id, high.id) = (min(low.id, order.id), max(high.id, order.id))
    (low.price, high.price) = (min(low.price, order.price), max(high.price, order.price))
    (low.day, high.day) = (min(low.day, order.day), max(high.day, order.day))
  }

  width =
    width_for(low.id, high.id) + width_for(low.price, high.price) + width_for(low.day, high.day)
  min(capacity, max_packed_bytes / max(width, 1))
}

pub fn Rows.size(self) -> Size { @ids.size }

pub fn Rows.fits(self, capacity: Capacity) -> Bool {
  @size() <= capacity and @size() * (@ids.width + @prices.width + @days.width) <= max_packed_bytes
}

pub inline fn Rows.get(self, at: Int) -> Order {
  Order { id: @ids.get(at), price: @prices.get(at), day: @days.get(at) }
}

// Adds the orders from position `start` up to `end` to a list.
pub fn Rows.unpack(self, start: Int, end: Int, edit into: List<Order>) {
  require 0 <= start, end <= @size()

  into.reserve(end - start)
  for at in start..end { into.push(@get(at)) }
}

pub fn Rows.list(self) -> List<Order> {
  var orders = List<Order>()
  @unpack(0, @size(), edit orders)
  orders
}

// Returns how many of the rows don't come after this order. They have to be in this sorting.
fn Rows.count_through(self, sorting: Sorting, order: Order) -> Int {
  // Each of these searches reads just one column.
  (start, end) = match sorting {
    :by_id => equal_range(@ids, 0, @size(), order.id)
    :by_price => {
      (first, after) = equal_range(@prices, 0, @size(), order.price)
      equal_range(@ids, first, after, order.id)
    }
    :by_date => equal_range(@days, 0, @size(), order.day)
  }

  search(start, end, at => not sorting.is_before(order, @get(at)))
}

fn equal_range(numbers: Column, start: Int, end: Int, number: Int) -> (Int, Int) {
  after = numbers.find_above(start, end, number)
  if after == start or numbers.get(after - 1) != number { return (after, after) }
  if after - 1 == start or numbers.get(after - 2) != number { return (after - 1, after) }
  if numbers.get(start) == number { return (start, after) }
  (numbers.find_above(start, after, number - 1), after)
}

// The rows have to be in this sorting. This may leave more than fits in a page.
pub fn Rows.apply(edit self, sorting: Sorting, change: Edit) {
  order = change.order()
  at = @count_through(sorting, order)
  is_there = at > 0 and @get(at - 1) == order
  if change is :insert(_) {
    if is_there { fail Damaged { problem: "order {order.id} is there twice" } }
    @ids.insert(at, order.id)
    @prices.insert(at, order.price)
    @days.insert(at, order.day)
  } else {
    if not is_there { fail missing_order(order) }
    @ids.remove(at - 1)
    @prices.remove(at - 1)
    @days.remove(at - 1)
  }
}

pub fn missing_order(order: Order) -> Damaged {
  Damaged { problem: "order {order.id} is missing from a tree" }
}

// `orders` has to be these same rows, unpacked. Each is moved to its place.
pub fn Rows.scatter(edit self, orders: [Order], places: [Int]) {
  for at, order in orders {
    @ids.set(places[at], order.id)
    @prices.set(places[at], order.price)
    @days.set(places[at], order.day)
  }
}
