// The orders in one page, packed a column at a time. The closer their numbers are, the more fit.
import ./block { Damaged }
import ./column { Column, search, width_for }
import ./orders { Edit, Order, Range, Sorting, between, in_corner, on_days, sum_in_corner }
import ./page_format { Capacity, max_packed_bytes }

pub data Rows { ids: Column, prices: Column, days: Column }

spec fn Rows.has_at(self, at: Int, order: Order) -> Bool {
  @ids.item(at) == order.id and @prices.item(at) == order.price and @days.item(at) == order.day
}

// These are its orders, from the first to the last.
pub spec fn Rows.holds(self, orders: [Order]) -> Bool {
  @ids.size == orders.size
    and @prices.size == orders.size
    and @days.size == orders.size
    and every at in 0..orders.size { @has_at(at, orders[at]) }
}

pub fn Rows.of(orders: [Order]) -> Rows {
  claim result.holds(orders)

  Rows {
    ids: Column.of(orders.size, at => orders[at].id),
    prices: Column.of(orders.size, at => orders[at].price),
    days: Column.of(orders.size, at => orders[at].day),
  }
}

// How many orders a page may hold, if their numbers are as far apart as these.
pub fn room_for(orders: [Order], capacity: Capacity) -> Capacity {
  var low = orders.first() else return capacity
  var high = copy low
  for order in orders {
    (low.id, high.id) = (min(low.id, order.id), max(high.id, order.id))
    (low.price, high.price) = (min(low.price, order.price), max(high.price, order.price))
    (low.day, high.day) = (min(low.day, order.day), max(high.day, order.day))
  }

  width =
    width_for(low.id, high.id) + width_for(low.price, high.price) + width_for(low.day, high.day)
  min(capacity, max_packed_bytes / max(width, 1))
}

pub fn Rows.size(self) -> Size { @ids.size }

pub fn Rows.fits(self, capacity: Capacity) -> Bool {
  @size() <= capacity and @size() * (@ids.width + @prices.width + @days.width) <= max_packed_bytes
}

pub inline fn Rows.get(self, at: Int) -> Order {
  claim @has_at(at, result)

  Order { id: @ids.get(at), price: @prices.get(at), day: @days.get(at) }
}

// Adds the orders from position `start` up to `end` to a list.
pub fn Rows.unpack(self, start: Int, end: Int, edit into: List<Order>) {
  require 0 <= start, end <= @size()

  claim every orders: List<Order> {
    if @holds(orders) and start <= end { into == old into + orders[start..end] }
  }

  into.reserve(end - start)
  for at in start..end { into.push(@get(at)) }
}

pub fn Rows.list(self) -> List<Order> {
  claim every held: List<Order> {
    if @holds(held) { result == held }
  }

  var orders = List<Order>()
  @unpack(0, @size(), edit orders)
  orders
}

proof fn corner_of_cheapest(orders: [Order], end: Int, price: Int, day: Int) {
  require 0 <= end <= orders.size
  require every at in 0..orders.size { (orders[at].price <= price) == (at < end) }

  claim in_corner(orders, price, day) == range_list(0, end).count(at => orders[at].day <= day)

  prove every size in 0..orders.size + 1 {
    orders[..size].count(order => order.price <= price and order.day <= day)
      == range_list(0, min(size, end)).count(at => orders[at].day <= day)
  }
}

// Counts the orders up to a price and up to a day. The rows have to be sorted by price.
pub fn Rows.count_corner(self, price: Int, day: Int) -> Int {
  claim every orders: List<Order> {
    if @holds(orders) and Sorting.by_price.is_kept_by(orders) {
      result == in_corner(orders, price, day)
    }
  }

  end = @prices.find_above(0, @size(), price)
  prove every orders: List<Order> {
    if @holds(orders) and Sorting.by_price.is_kept_by(orders) {
      in_corner(orders, price, day) == range_list(0, end).count(at => @days.item(at) <= day)
    }
  } by {
    corner_of_cheapest(orders, end, price, day)
  }

  @days.count_at_most(end, day)
}

// Adds up the prices of those same orders.
pub fn Rows.sum_corner(self, price: Int, day: Int) -> i128 {
  claim every orders: List<Order> {
    if @holds(orders) and Sorting.by_price.is_kept_by(orders) {
      result == sum_in_corner(orders, price, day)
    }
  }

  var sum: i128 = 0
  for at in 0..@prices.find_above(0, @size(), price) {
    invariant every orders: List<Order> {
      if @holds(orders) and Sorting.by_price.is_kept_by(orders) {
        sum == sum_in_corner(orders[..at], price, day)
      }
    }

    if @days.get(at) <= day { sum += @prices.get(at) }
  }

  sum
}

// Of the orders on these days, returns those from position `start` up to `end`.
pub fn Rows.pick(self, days: Range, start: Int, end: Int) -> List<Order> {
  claim every orders: List<Order> {
    if @holds(orders) { result == between(on_days(orders, days), start, end) }
  }

  var found = List<Order>(), passed = 0
  for at in 0..@size() {
    invariant every orders: List<Order> {
      if @holds(orders) {
        passed == on_days(orders[..at], days).size
          and found == between(on_days(orders[..at], days), start, end)
      }
    }

    if days.has(@days.get(at)) {
      if start <= passed < end { found.push(@get(at)) }
      passed += 1
    }
  }

  found
}

// Returns how many of the rows don't come after this order. They have to be in this sorting.
fn Rows.count_through(self, sorting: Sorting, order: Order) -> Int {
  claim every orders: List<Order> {
    if @holds(orders) and sorting.is_kept_by(orders) {
      0 <= result <= orders.size
        and every at in 0..orders.size { sorting.is_before(order, orders[at]) == (at >= result) }
    }
  }

  // Each of these searches reads just one column.
  (start, end) = match sorting {
    :by_id => equal_range(@ids, 0, @size(), order.id)
    :by_price => {
      (first, after) = equal_range(@prices, 0, @size(), order.price)
      equal_range(@ids, first, after, order.id)
    }
    :by_date => equal_range(@days, 0, @size(), order.day)
  }

  search(start, end, at => not sorting.is_before(order, @get(at)))
}

fn equal_range(numbers: Column, start: Int, end: Int, number: Int) -> (Int, Int) {
  claim start <= result.0 <= result.1 <= end
  claim if numbers.is_sorted(start, end) {
    every at in start..end {
      (numbers.item(at) < number) == (at < result.0)
        and (numbers.item(at) <= number) == (at < result.1)
    }
  }

  after = numbers.find_above(start, end, number)
  if after == start or numbers.get(after - 1) != number { return (after, after) }
  if after - 1 == start or numbers.get(after - 2) != number { return (after - 1, after) }
  if numbers.get(start) == number { return (start, after) }
  (numbers.find_above(start, after, number - 1), after)
}

// What an edit makes of orders that are in this sorting.
pub spec fn edited(orders: [Order], sorting: Sorting, change: Edit) -> [Order] {
  at = orders.find_where(other => not sorting.is_before(other, change.order())) else orders.size
  match change {
    :insert(order) => orders[..at] + [order] + orders[at..]
    :remove(_) => if at < orders.size { orders.without(at) } else { orders }
  }
}

pub proof fn edits_keep_the_sorting(orders: [Order], sorting: Sorting, change: Edit) {
  require sorting.is_kept_by(orders), orders.has(change.order()) == (change is :remove(_))

  claim sorting.is_kept_by(edited(orders, sorting, change))
  claim change.turns(orders, edited(orders, sorting, change))
}

// The rows have to be in this sorting. This may leave more than fits in a page.
pub fn Rows.apply(edit self, sorting: Sorting, change: Edit) {
  // It fails just if the order is there already, or isn't there to remove. Otherwise the rows have
  // the edit, and are still sorted.
  claim every orders: List<Order> {
    if (old self).holds(orders) and sorting.is_kept_by(orders) {
      fails == (orders.has(change.order()) == (change is :insert(_)))
        and if succeeds { @holds(edited(orders, sorting, change)) }
    }
  }

  order = change.order()
  at = @count_through(sorting, order)
  is_there = at > 0 and @get(at - 1) == order
  if change is :insert(_) {
    if is_there { fail Damaged { problem: "order {order.id} is there twice" } }
    @ids.insert(at, order.id)
    @prices.insert(at, order.price)
    @days.insert(at, order.day)
  } else {
    if not is_there { fail missing_order(order) }
    @ids.remove(at - 1)
    @prices.remove(at - 1)
    @days.remove(at - 1)
  }
}

pub fn missing_order(order: Order) -> Damaged {
  Damaged { problem: "order {order.id} is missing from a tree" }
}

// `orders` has to be these same rows, unpacked. Each is moved to its place.
pub fn Rows.scatter(edit self, orders: [Order], places: [Int]) {
  for at, order in orders {
    @ids.set(places[at], order.id)
    @prices.set(places[at], order.price)
    @days.set(places[at], order.day)
  }
}
