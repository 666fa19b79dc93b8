// Remembers the corners of the last rectangle that was counted. A slider moves one end at a time,
// which leaves two of the four corners where they were.
import ./orders { Edit, Rectangle }

// How many orders there are up to a price and up to a day.
data Corner { price: Int, day: Int, count: Int }

// No order is as early as this, so it's true of every store.
const nothing = Corner { price: Int.min_value(), day: Int.min_value(), count: 0 }

pub type Corners { known: [Corner; 4] }

pub fn Corners.new() -> Corners { Corners { known: [nothing; 4] } }

// Has to be called for each edit that's made to the store.
pub fn Corners.note(edit self, change: Edit) {
  order = change.order()
  for edit corner in @known {
    if order.price <= corner.price and order.day <= corner.day { corner.count += change.weight() }
  }
}

// Asks `count_corner` for just the corners that aren't known.
pub fn Corners.count<E>(
  edit self,
  area: Rectangle,
  count_corner: fn(Int, Int) -> Int fails E,
) -> Int {
  earlier = copy @known
  var next = 0
  area.count_by_corners((price, day) => {
    count = earlier.first_where(corner => corner.price == price and corner.day == day)?.count
      else count_corner(price, day)
    @known[next] = Corner { price, day, count }
    next += 1
    count
  })
}
