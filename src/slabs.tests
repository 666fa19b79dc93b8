import system { FakeDisk }
import ./bulk
import ./helpers { batches_of, random_orders }
import ./storage

test "the slabs have every order, sorted by price and then by id" (seed: u32, count: u8) {
  var rng = random.new(seed)
  shuffled = random_orders(edit rng, count)
  by_id = shuffled.sorted_by(order => order.id)
  slab_size = each(1, 20, 1000)
  sorted = sort_by_id(batches_of(edit rng, if seed % 2 == 0 { shuffled } else { by_id }), slab_size)
  expect sorted.batches.flat_map(batch => batch.list()) == by_id

  slabs = sorted.into_price_slabs(slab_size)
  by_price = shuffled.sorted_by(order => (order.price, order.id))
  expect slabs.slice(0, slabs.size()) == by_price

  end = rng.below(by_price.size + 1)
  start = rng.below(end + 1)
  expect slabs.slice(start, end) == by_price[start..end]
}

test "the lowest id that's repeated is reported" (seed: u32, first: u8, second: u8) {
  var rng = random.new(seed)
  var orders = random_orders(edit rng, 256)
  for id in [first, second] { orders.push(Order { id, price: -1, day: 0 }) }
  if seed % 2 == 0 { orders.sort_by(order => order.id) } else { rng.shuffle(edit orders) }
  lowest: Int = min(first, second)
  expect sort_by_id(batches_of(edit rng, orders), each(1, 20)) fails RepeatedId { id: lowest }
}

test "slabs are of about one size, even if all the prices tie or come in a pattern" {
  period = each(1, 2, 16, 1000)
  orders = List.filled_by(8192, id => Order { id, price: id % period, day: 0 })
  slabs = sort_by_id([Rows.of(orders)]).into_price_slabs(1024)
  expect slabs.starts.size == 9
  for at in 0..8 { expect 700 <= slabs.gather(at).size <= 1400 }
}

fn expect_sorted(orders: [Order]) {
  sorted = sort_by_id([Rows.of(orders)], slab_size: 1)
  expect sorted.batches.flat_map(batch => batch.list()) == orders.sorted_by(order => order.id)
  expect sorted.into_price_slabs(slab_size: 1).slice(0, orders.size)
    == orders.sorted_by(order => (order.price, order.id))
}

test "the extremes of id and price are sorted" {
  (lowest, highest) = (Int.min_value(), Int.max_value())
  price = each(lowest, highest)
  expect_sorted([highest, -1, lowest, 0].map(id => Order { id, price, day: 0 }))
}

test "any orders are sorted" (orders: List<Order>) {
  expect_sorted(Map.of(orders, order => (order.id, order)).values())
}

// Sorting is the part of making a store that could be repeated, and only `gather` does it.
fn make_store(orders: [Order], slab_size: Size) {
  tested claim Slabs.gather.calls.sum(call => call.result?.size else 0) <= 5 * orders.size

  _ = bulk.write_store(
    storage.create("db"),
    16,
    sort_by_id([Rows.of(orders)], slab_size),
    slab_size,
  )
}

test "a new store sorts each order only a few times, however many slabs they would fill"
    with Fs, Disk, FileInfo, FileControl = FakeDisk.new() {
  var rng = random.new(1)
  var orders = random_orders(edit rng, each(1000, 4100, 30_000))
  if each(true, false) { orders.sort_by(order => order.id) }
  make_store(orders, slab_size: each(4, 100))
}
