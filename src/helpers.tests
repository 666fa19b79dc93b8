import random
import ./layout { Capacity }
import ./orders { Order }
import ./pager { Pager }
import ./storage

// With so few orders to a page, a few dozen make deep trees.
pub fn small_pager(capacity: Capacity = 4) -> Pager {
  pager.create(storage.open("db", :creating), capacity, 100_000)
}

// Prices and dates come from a narrow range, so that many of them tie.
pub fn random_order(edit rng: random.Rng, id: Int) -> Order {
  Order { id, price: rng.below(20), day: rng.below(20) }
}

pub fn random_orders(edit rng: random.Rng, count: Size) -> List<Order> {
  var orders = List.filled_by(count, id => random_order(edit rng, id))
  rng.shuffle(edit orders)
  orders
}
