import random
import ./helpers { random_order, random_orders }
import ./page_format { max_capacity }

test "rows give back their orders, and as many fit as there was said to be room for" (
  orders: List<Order>,
) {
  expect Rows.of(orders).list() == orders
  if orders.is_empty() { return }

  room = room_for(orders, max_capacity)
  expect room >= 180 and Rows.of(orders.repeat(room).first_items(room)).fits(max_capacity)
  expect not Rows.of(orders.repeat(room + 1)).fits(max_capacity)
}

test "rows count the orders that don't come after one" (seed: u32, count: u8, sorting: Sorting) {
  var rng = random.new(seed)
  orders = random_orders(edit rng, count).sorted_by(order => sorting.key(order))
  packed = Rows.of(orders)
  for order in orders + List.filled_by(40, id => random_order(edit rng, id)) {
    expect packed.count_through(sorting, order)
      == orders.count(other => not sorting.is_before(order, other))
  }
}
