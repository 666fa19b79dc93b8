import random

// The wider the spread, the more days are missing.
fn dated_orders(edit rng: random.Rng, count: Size, spread: Int) -> List<Order> {
  List.filled_by(count, id => Order {
    id,
    price: rng.below(100) - 20,
    day: rng.below(spread) - 700_000,
  })
}

test "a tally counts what a scan does, as orders come and go" (seed: u32, count: u8) {
  var rng = random.new(seed)
  spread = each(5, 100, 1000, 3_000_000)
  var orders = dated_orders(edit rng, count, spread)
  var days = Tally.of(count_days(orders))
  for order in dated_orders(edit rng, 30, spread) {
    if not orders.is_empty() and rng.below(3) == 0 {
      _ = days.add(orders.swap_remove(rng.below(orders.size)).day, -1)
    } else {
      _ = days.add(order.day, 1)
      orders.push(order)
    }

    for day in [
      order.day - 1,
      order.day,
      rng.below(spread) - 700_000,
      Int.min_value(),
      Int.max_value(),
    ] {
      expect days.count_through(day) == orders.count(other => other.day <= day)
    }
  }

  expect days.counts().filter(entry => entry.count != 0)
    == count_days(orders).map(entry => DayCount { ..entry, sum: 0 })
}

test "a merge loses and repeats no order" (seed: u32, a_count: u8, b_count: u8) {
  var rng = random.new(seed)
  spread = each(5, 1000, 3_000_000)
  (a, b) = (dated_orders(edit rng, a_count, spread), dated_orders(edit rng, b_count, spread))
  expect merge(count_days(a), count_days(b)) == count_days(a + b)
}

test "each day has the sum of its orders' prices" (orders: List<Order>) {
  spread = each(3, 1_000_000)
  dated = orders.map(order => Order { ..order, day: order.day % spread })
  for entry in count_days(dated) {
    expect entry.sum
      == dated.filter(order => order.day == entry.day).sum(order => i128(order.price))
  }
}
