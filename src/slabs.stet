// Sorts a new store's orders on every core, while most of them stay packed.
//
// A sample picks pivots that cut the orders into slabs of about one size. Each batch is then
// rearranged so that its share of a slab lies together, and a slab can be gathered by itself.
import parallel
import random
import ./column { search }
import ./orders { Order }
import ./rows { Rows }

// A slab of this many orders fits in a core's cache while it's sorted and built.
pub const usual_size = 1 << 13

// Each slab has a share in each batch, so in a huge store they grow instead.
const max_slabs = 256

// With this many, few slabs are off their size by a quarter.
const samples_per_slab = 64

type Field = id | price

// `starts` has where each slab's share begins, and then the end.
data Batch { orders: Rows, starts: List<Size> = [] }

// `starts` has the position of each slab's first order among them all, and then their number.
pub type Slabs { field: Field, starts: List<Int>, batches: List<Batch> }

// The ids of its batches rise from the first to the last.
pub type SortedById { pub readonly batches: List<Rows> }

pub data RepeatedId { id: Int }

pub fn sort_by_id(take batches: List<Rows>, slab_size: Size = usual_size) -> SortedById {
  batches.retain(batch => batch.size() > 0)
  are_rising = parallel.filled_by(batches.size, at => {
    ids = batches[at].ids
    (at == 0 or batches[at - 1].ids.get(batches[at - 1].size() - 1) < ids.get(0))
      and every n in 1..ids.size { ids.get(n - 1) < ids.get(n) }
  })

  if are_rising.all(is_rising => is_rising) { return SortedById { batches } }

  slabs = Slabs(batches, :id, slab_size)
  sorted = parallel.filled_by(slabs.starts.size - 1, at => {
    orders = slabs.gather(at)
    if repeated_id(orders) is some(id) { fail RepeatedId { id } }
    Rows.of(orders)
  })

  SortedById { batches: sorted.into_filtered(batch => batch.size() > 0) }
}

// The orders have to be sorted by id.
pub fn repeated_id(orders: [Order]) -> Int? {
  for at in 1..orders.size {
    if orders[at - 1].id == orders[at].id { return orders[at].id }
  }

  none
}

// No step of this moves an order past another of the same price, so ties stay in order of id.
pub fn SortedById.into_price_slabs(take self, slab_size: Size = usual_size) -> Slabs {
  Slabs(take @batches, :price, slab_size)
}

inline fn Field.of(self, order: Order) -> Int {
  if self is :price { order.price } else { order.id }
}

// Sorts by the field and then by id. So orders with one price may be in different slabs, but those
// with one id are always together. It's one number so that comparing two takes no branch.
inline fn Field.key(self, order: Order) -> i128 {
  i128(@of(order)) * (1 << 64) + (i128(order.id) - Int.min_value())
}

fn Slabs.new(take orders: List<Rows>, field: Field, slab_size: Size) -> Slabs {
  pivots = choose_pivots(orders, field, slab_size)
  var batches = List<Batch>()
  for batch in take orders { batches.push(Batch { orders: batch }) }
  batches.parallel_each((_, edit batch) => batch.arrange(field, pivots))
  var starts = List.filled(pivots.size + 2, 0)
  for batch in batches {
    for slab, start in batch.starts { starts[slab] += start }
  }

  Slabs { field, starts, batches }
}

// Returns the key at which each slab but the first begins.
fn choose_pivots(batches: [Rows], field: Field, slab_size: Size) -> List<i128> {
  total = batches.sum(batch => batch.size())
  count = min(total / slab_size, max_slabs)
  if count <= 1 { return [] }

  // It takes one at random from each stretch, since orders that come in a pattern could fool a
  // stride.
  stretch = max(total / (count * samples_per_slab), 1)
  var rng = random.new(1), sample = List<i128>(), batch = 0, passed = 0
  for start in 0..total - stretch + 1 by stretch {
    at = start + rng.below(stretch)
    while at >= passed + batches[batch].size() {
      passed += batches[batch].size()
      batch += 1
    }

    sample.push(field.key(batches[batch].get(at - passed)))
  }

  sample.sort()
  List.filled_by(count - 1, n => sample[sample.size * (n + 1) / count])
}

fn Batch.arrange(edit self, field: Field, pivots: [i128]) {
  if pivots.is_empty() {
    @starts = [0, @orders.size()]
    return
  }

  orders = @orders.list()
  slabs = orders.map(order => {
    key = field.key(order)
    search(0, pivots.size, at => pivots[at] <= key)
  })

  @starts = List.filled(pivots.size + 2, 0)
  for slab in slabs { @starts[slab + 1] += 1 }
  for slab in 1..@starts.size { @starts[slab] += @starts[slab - 1] }

  var next = copy @starts, places = slabs
  for edit place in places { place = replace(edit next[place], next[place] + 1) }
  @orders.scatter(orders, places)
}

pub fn Slabs.size(self) -> Size { @starts[@starts.size - 1] }

pub fn Slabs.mean_size(self) -> Size { @size().ceil_div(@starts.size - 1) }

// Returns the orders that would be from position `start` up to `end` if they were all sorted.
// It sorts the whole of each slab that has any of them.
pub fn Slabs.slice(self, start: Int, end: Int) -> List<Order> {
  var found = List<Order>()
  found.reserve_exact(end - start)
  for slab in 0..@starts.size - 1 {
    (low, high) = (max(start, @starts[slab]), min(end, @starts[slab + 1]))
    if low < high {
      found.extend(@gather(slab)[low - @starts[slab]..high - @starts[slab]])
    }
  }

  found
}

// Returns a slab's orders, sorted.
fn Slabs.gather(self, slab: Int) -> List<Order> {
  var orders = List<Order>()
  orders.reserve_exact(@starts[slab + 1] - @starts[slab])
  for batch in @batches {
    batch.orders.unpack(batch.starts[slab], batch.starts[slab + 1], edit orders)
  }

  if not orders.is_sorted_by(order => @field.of(order)) {
    orders.sort_by_int(order => @field.of(order))
  }

  orders
}
