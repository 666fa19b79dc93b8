// Remembers the corners of the last rectangle that was counted. A slider moves one end at a time,
// which leaves two of the four corners where they were.
import ./orders { Edit, Order, Rectangle, in_corner }

// How many orders there are up to a price and up to a day.
data Corner { price: Int, day: Int, count: Int }

// No order is as early as this, so it's true of every store.
const nothing = Corner { price: Int.min_value(), day: Int.min_value(), count: 0 }

pub type Corners { known: [Corner; 4] }

pub spec fn Corners.are_true_of(self, orders: [Order]) -> Bool {
  every corner in @known { corner.count == in_corner(orders, corner.price, corner.day) }
}

pub fn Corners.new() -> Corners {
  claim every orders: List<Order> { result.are_true_of(orders) }

  Corners { known: [nothing; 4] }
}

// Has to be called for each edit that's made to the store.
pub fn Corners.note(edit self, change: Edit) {
  claim every earlier: List<Order> {
    every later: List<Order> {
      if (old self).are_true_of(earlier) and change.turns(earlier, later) { @are_true_of(later) }
    }
  }

  order = change.order()
  for edit corner in @known {
    if order.price <= corner.price and order.day <= corner.day { corner.count += change.weight() }
  }
}

fn Corners.find(self, price: Int, day: Int) -> Int? {
  claim every orders: List<Order> {
    if @are_true_of(orders) and result is some(count) { count == in_corner(orders, price, day) }
  }

  @known.first_where(corner => corner.price == price and corner.day == day)?.count
}

// Asks `count_corner` for just the corners that aren't known.
pub fn Corners.count<E>(
  edit self,
  area: Rectangle,
  count_corner: fn(Int, Int) -> Int fails E,
) -> Int {
  earlier = copy self
  var next = 0
  area.count_by_corners((price, day) => {
    count = earlier.find(price, day) else count_corner(price, day)
    @known[next] = Corner { price, day, count }
    next += 1
    count
  })
}
