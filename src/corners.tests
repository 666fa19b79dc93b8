import random
import ./helpers { full_scan, random_order, random_orders, random_rectangle }

test "a drag's counts stay right while edits arrive, and each step counts two corners at most" (
  seed: u32,
) {
  var rng = random.new(seed), corners = Corners()
  var orders = random_orders(edit rng, 40), area = random_rectangle(edit rng), was_empty = true
  for id in 100..200 {
    var asked = 0
    count = corners.count(area, (price, day) => {
      asked += 1
      orders.count(order => order.price <= price and order.day <= day)
    })

    expect count == full_scan(orders, area) and (was_empty or asked <= 2)
    was_empty = area.prices.low > area.prices.high or area.days.low > area.days.high

    step = rng.below(3) - 1
    match rng.below(6) {
      0 => area.prices.low += step
      1 => area.prices.high += step
      2 => area.days.low += step
      3 => area.days.high += step
      4 if not orders.is_empty() =>
        corners.note(:remove(orders.swap_remove(rng.below(orders.size))))
      else => {
        order = random_order(edit rng, id)
        orders.push(order)
        corners.note(:insert(order))
      }
    }
  }
}
