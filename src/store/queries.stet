// What a store can be asked, without changing it.
part of store

pub fn Store.get(edit self, id: Int) -> Order? { @catalog.ids.find(edit @pages, id) }

pub fn Store.count(edit self, area: Rectangle) -> Int {
  // If the price tree is sound, a count equals a full scan of its orders.
  claim every snapshot: Snapshot {
    orders = snapshot.orders_below(old @catalog.root.shape)
    if succeeds
        and snapshot.was_read()
        and snapshot.is_sound(old @catalog.root.shape)
        and (old @corners).are_true_of(orders) {
      result == scanned(orders, area) and @corners.are_true_of(orders)
    }
  }

  claim @catalog == old @catalog

  @corners.count(area, (price, day) => @catalog.root.count_corner(edit @pages, price, day))
}

pub fn Store.total(edit self, area: Rectangle) -> Total {
  // If the price tree and its sums are sound, a total equals a full scan of its orders.
  claim every snapshot: Snapshot {
    orders = snapshot.orders_below(old @catalog.root.shape)
    if succeeds
        and old @pages.header.has_sums
        and snapshot.was_read()
        and snapshot.is_sound(old @catalog.root.shape)
        and snapshot.has_sound_sums()
        and (old @corners).are_true_of(orders) {
      result.count == scanned(orders, area)
        and result.sum == scanned_sum(orders, area)
        and @corners.are_true_of(orders)
    }
  }

  // Only a store with no sums is read in full.
  claim if old @pages.header.has_sums { Store.read_orders never called }
  claim @catalog == old @catalog

  if not @pages.has_sums() {
    var total = Total {}
    @read_orders(orders => total.scan(orders, area))
    return total
  }

  count = @count(area)
  sum = area.sum_by_corners((price, day) => @catalog.root.sum_corner(edit @pages, price, day))
  Total { count, sum }
}

pub fn Store.list(edit self, area: Rectangle, window: Window) -> Listing {
  // If the price tree is sound, a list is its window of a full scan, and each bucket that it picks
  // from has some of that.
  claim every snapshot: Snapshot {
    orders = snapshot.orders_below(old @catalog.root.shape)
    if succeeds
        and snapshot.was_read()
        and snapshot.is_sound(old @catalog.root.shape)
        and Sorting.by_price.is_kept_by(orders)
        and (old @corners).are_true_of(orders) {
      result.count == scanned(orders, area)
        and result.orders == listed(orders, area, window)
        and @corners.are_true_of(orders)
        and every Rows.pick(_, _, _, _) returned found { not found.is_empty() }
    }
  } by {
    within_is_a_stretch(snapshot.orders_below(old @catalog.root.shape), area)
  }

  claim @catalog == old @catalog

  count = @count(area)
  if window.skip >= count { return Listing { count, orders: [] } }

  start = @count_cheaper(area) + window.skip
  end = start + min(window.limit, count - window.skip)
  Listing { count, orders: @catalog.root.pick(edit @pages, area.days, start, end) }
}

// Counts the orders on the rectangle's days that cost too little to be in it.
fn Store.count_cheaper(edit self, area: Rectangle) -> Int {
  claim every snapshot: Snapshot {
    if succeeds and snapshot.was_read() and snapshot.is_sound(old @catalog.root.shape) {
      result == cheaper(snapshot.orders_below(old @catalog.root.shape), area)
    }
  }

  prices = Range { low: Int.min_value(), high: area.prices.low.checked_sub(1) else return 0 }
  Rectangle { ..area, prices }.count_by_corners(
    (price, day) => @catalog.root.count_corner(edit @pages, price, day)
  )
}

// Counts the slow way, by reading every order from the tree by id.
pub fn Store.scan(edit self, area: Rectangle) -> Int {
  var count = 0
  @read_orders(orders => { count += orders.count(order => area.has(order)) })
  count
}

// How many orders a full scan reads at a time.
const scan_batch = 4096

// Passes on all the orders, a few at a time, sorted by id.
fn Store.read_orders(edit self, visit: fn([Order])) {
  for start in 0..@size() by scan_batch {
    visit(@catalog.ids.slice(edit @pages, start, start + scan_batch))
  }
}
