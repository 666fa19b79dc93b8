// Orders, the ways to sort them, and the rectangles that they're counted in.
import time

// A date, as the number of days since 1970-01-01.
pub type Day = time.DayNumber

pub data Order { id: Int, price: Int, day: Day }

// A change to a tree of orders.
pub type Edit = insert(Order) | remove(Order)

pub fn Edit.order(self) -> Order {
  match self {
    :insert(order) | :remove(order) => order
  }
}

// How many orders the edit adds.
pub fn Edit.weight(self) -> Int {
  if self is :insert(_) { 1 } else { -1 }
}

// How much it adds to the sum of their prices.
pub fn Edit.sum(self) -> i128 {
  claim result == if self is :insert(_) { @order().price } else { -@order().price }

  i128(@order().price) * @weight()
}

// `later` is what the edit makes of `earlier`, in any order.
pub spec fn Edit.turns(self, earlier: [Order], later: [Order]) -> Bool {
  match self {
    :insert(order) => is_permutation(earlier + [order], later)
    :remove(order) => is_permutation(earlier, later + [order])
  }
}

// Each sorting compares every field, so two different orders never tie.
pub type Sorting = by_id | by_price | by_date

pub fn Sorting.key(self, order: Order) -> (Int, Int, Int) {
  match self {
    :by_id => (order.id, order.price, Int(order.day))
    :by_price => (order.price, order.id, Int(order.day))
    :by_date => (Int(order.day), order.price, order.id)
  }
}

pub fn Sorting.is_before(self, a: Order, b: Order) -> Bool { @key(a) < @key(b) }

pub proof fn sortings_have_no_ties(sorting: Sorting, a: Order, b: Order) {
  claim sorting.is_before(a, b) or sorting.is_before(b, a) or a == b
  claim not (sorting.is_before(a, b) and sorting.is_before(b, a))
}

// Each order comes before the next, so none is there twice.
pub spec fn Sorting.is_kept_by(self, orders: [Order]) -> Bool {
  every later in 0..orders.size {
    every at in 0..later { @is_before(orders[at], orders[later]) }
  }
}

// Both ends are included. If `low` is above `high`, the range is empty.
pub data Range { low: Int, high: Int }

pub const everything = Range { low: Int.min_value(), high: Int.max_value() }

pub fn Range.has(self, value: Int) -> Bool { @low <= value <= @high }

pub data Rectangle { prices: Range, days: Range }

spec fn is_within(order: Order, area: Rectangle) -> Bool {
  area.prices.low <= order.price <= area.prices.high
    and area.days.low <= order.day <= area.days.high
}

// What every count has to equal. Its claim is why four corners are enough.
pub spec fn scanned(orders: [Order], area: Rectangle) -> Int {
  opaque

  claim result
    == if area.prices.low > area.prices.high or area.days.low > area.days.high {
      0
    } else {
      in_corner(orders, area.prices.high, area.days.high)
        - in_corner(orders, area.prices.high, area.days.low - 1)
        - in_corner(orders, area.prices.low - 1, area.days.high)
        + in_corner(orders, area.prices.low - 1, area.days.low - 1)
    }

  orders.count(order => is_within(order, area))
}

// A corner is the orders up to a price and up to a day, with both included.
pub spec fn in_corner(orders: [Order], price: Int, day: Int) -> Int {
  opaque

  claim if price < Int.min_value() or day < Int.min_value() { result == 0 }

  orders.count(order => order.price <= price and order.day <= day)
}

// What every total's sum has to equal. Four corners are enough for that too.
pub spec fn scanned_sum(orders: [Order], area: Rectangle) -> Int {
  opaque

  claim result
    == if area.prices.low > area.prices.high or area.days.low > area.days.high {
      0
    } else {
      sum_in_corner(orders, area.prices.high, area.days.high)
        - sum_in_corner(orders, area.prices.high, area.days.low - 1)
        - sum_in_corner(orders, area.prices.low - 1, area.days.high)
        + sum_in_corner(orders, area.prices.low - 1, area.days.low - 1)
    }

  orders.sum(order => if is_within(order, area) { order.price } else { 0 })
}

pub spec fn sum_in_corner(orders: [Order], price: Int, day: Int) -> Int {
  opaque

  claim if price < Int.min_value() or day < Int.min_value() { result == 0 }

  orders.sum(order => if order.price <= price and order.day <= day { order.price } else { 0 })
}

// The sum of the prices on this day and before it.
pub spec fn sum_by_day(orders: [Order], day: Int) -> Int {
  orders.sum(order => if order.day <= day { order.price } else { 0 })
}

pub fn Rectangle.has(self, order: Order) -> Bool {
  claim result == is_within(order, self)

  @prices.has(order.price) and @days.has(order.day)
}

// How many orders a rectangle has, and the sum of their prices.
pub data Total { count: Int = 0, sum: i128 = 0 }

// Adds those of these orders that are in the rectangle, by looking at each.
pub fn Total.scan(edit self, orders: [Order], area: Rectangle) {
  claim @count == old @count + scanned(orders, area)
    and @sum == old @sum + scanned_sum(orders, area)

  for order in orders {
    if area.has(order) {
      @count += 1
      @sum += order.price
    }
  }
}

// Which of a rectangle's orders a list gives: it passes over `skip`, and gives the next `limit`.
pub data Window { skip: Skip, limit: Limit }

pub type Skip = Int where it >= 0
pub type Limit = Int where 0 <= it <= 1000

// How many orders a rectangle has, and those in a window, from the cheapest up.
pub data Listing { count: Int, orders: List<Order> }

pub spec fn on_days(orders: [Order], days: Range) -> [Order] {
  orders.filter(order => days.low <= order.day <= days.high)
}

// Those from position `start` up to `end`, or up to the last if that comes first.
pub spec fn between(orders: [Order], start: Int, end: Int) -> [Order] {
  first = min(max(start, 0), orders.size)
  orders[first..min(max(end, first), orders.size)]
}

// What every list has to give, of orders that are sorted by price.
pub spec fn listed(orders: [Order], area: Rectangle, window: Window) -> [Order] {
  between(orders.filter(order => is_within(order, area)), window.skip, window.skip + window.limit)
}

// So a purge that goes on until such a list is empty leaves no order in its rectangle.
pub proof fn empty_list_leaves_none(orders: [Order], area: Rectangle, window: Window) {
  require window.skip == 0, window.limit > 0

  claim listed(orders, area, window).is_empty() == not orders.any(order => is_within(order, area))
}

// How many orders on the rectangle's days cost too little to be in it.
pub spec fn cheaper(orders: [Order], area: Rectangle) -> Int {
  orders.count(
    order => order.price < area.prices.low and area.days.low <= order.day <= area.days.high
  )
}

// Of the orders on its days, a rectangle's come together, just after the cheaper ones.
pub proof fn within_is_a_stretch(orders: [Order], area: Rectangle) {
  require Sorting.by_price.is_kept_by(orders)

  decreases orders.size

  spec start = cheaper(orders, area)
  spec within = orders.filter(order => is_within(order, area))
  claim within.size == scanned(orders, area)
    and start + within.size <= on_days(orders, area.days).size
  claim within == on_days(orders, area.days)[start..start + within.size]

  // None follows them until an order is too dear, so the next that's in the rectangle joins them.
  claim if orders.all(order => order.price <= area.prices.high or order.price < area.prices.low) {
    start + within.size == on_days(orders, area.days).size
  }

  if orders.size > 0 { within_is_a_stretch(orders[..orders.size - 1], area) }
}

// `corner` has to count the orders up to a price and up to a day, with both included.
pub fn Rectangle.count_by_corners<E>(self, corner: fn(Int, Int) -> Int fails E) -> Int {
  if @prices.low > @prices.high or @days.low > @days.high { return 0 }

  too_cheap = @prices.low.checked_sub(1)
  too_early = @days.low.checked_sub(1)
  var count = corner(@prices.high, @days.high)
  if too_early is some(day) { count -= corner(@prices.high, day) }
  if too_cheap is some(price) {
    count -= corner(price, @days.high)
    if too_early is some(day) { count += corner(price, day) }
  }

  count
}

// The same for sums. It's apart so that a count needn't work in 128 bits.
pub fn Rectangle.sum_by_corners<E>(self, corner: fn(Int, Int) -> i128 fails E) -> i128 {
  if @prices.low > @prices.high or @days.low > @days.high { return 0 }

  too_cheap = @prices.low.checked_sub(1)
  too_early = @days.low.checked_sub(1)
  var sum = corner(@prices.high, @days.high)
  if too_early is some(day) { sum -= corner(@prices.high, day) }
  if too_cheap is some(price) {
    sum -= corner(price, @days.high)
    if too_early is some(day) { sum += corner(price, day) }
  }

  sum
}
