import random
import ./layout { Capacity }
import ./orders { Order, Range, Rectangle }
import ./pager { Pager }
import ./storage

// With so few orders to a page, a few dozen make deep trees.
pub fn small_pager(capacity: Capacity = 4) -> Pager {
  pager.create(storage.open("db", :creating), capacity, 100_000)
}

// Prices and dates come from a narrow range, so that many of them tie.
pub fn random_order(edit rng: random.Rng, id: Int) -> Order {
  Order { id, price: rng.below(20), day: rng.below(20) }
}

pub fn random_orders(edit rng: random.Rng, count: Size) -> List<Order> {
  var orders = List.filled_by(count, id => random_order(edit rng, id))
  rng.shuffle(edit orders)
  orders
}

// One in a few is empty, because a range runs backwards.
pub fn random_rectangle(edit rng: random.Rng) -> Rectangle {
  Rectangle { prices: random_range(edit rng), days: random_range(edit rng) }
}

fn random_range(edit rng: random.Rng) -> Range {
  low = rng.below(22) - 2
  Range { low, high: low + rng.below(20) - 2 }
}

// The model that every count is compared with.
pub fn full_scan(orders: [Order], area: Rectangle) -> Int {
  orders.count(order => {
    area.prices.low <= order.price <= area.prices.high
      and area.days.low <= order.day <= area.days.high
  })
}
