// Puts, removals and purges, each of which changes all of a store's trees.
part of store

// Adds an order, or replaces the one with its id. Returns whether there was one.
pub fn Store.put(edit self, order: Order) -> Bool {
  // No commit comes between one tree's change and another's, or in the middle of a switch.
  claim Journal.log never called, Journal.seal never called

  // An edit is left for the next commit to log, after those that are waiting already.
  claim if succeeds {
    @uncommitted == old @uncommitted + if Store.apply called { [Action.put(order)] } else { [] }
  }

  // The order goes in unless it's there already, and the one that had its id comes out first.
  claim if succeeds {
    last Store.get(_, order.id) returned found
      and result == (found is not none)
      and Store.apply.calls.size == (if found == order { 0 } else if found is none { 1 } else { 2 })
      and (found == order or last Store.apply(_, :insert(order)) returned _)
      and if found is some(replaced) and replaced != order {
        Store.apply(_, :remove(replaced)) returned _
      }
  }

  existing = @get(order.id)
  if existing != order {
    if existing is some(replaced) { @apply(:remove(replaced)) }
    @apply(:insert(order))
    @uncommitted.push(:put(order))
  }

  existing is not none
}

// Returns whether there was such an order.
pub fn Store.remove(edit self, id: Int) -> Bool {
  claim Journal.log never called, Journal.seal never called
  claim if succeeds {
    @uncommitted == old @uncommitted + if result { [Action.remove(id)] } else { [] }
  }

  claim if succeeds {
    result == (Store.apply called)
      and last Store.get(_, id) returned found
      and result == (found is not none)
  }

  claim before Store.apply(_, change) {
    last Store.get(_, id) returned some(found) and change == :remove(found)
  }

  order = @get(id) else return false
  @apply(:remove(order))
  @uncommitted.push(:remove(id))
  true
}

// The orders that a purge holds at a time: the cheapest that are left in its rectangle. With so
// few, a small cache still has the pages that they were found in when they're removed.
const purge_batch = Window { skip: 0, limit: 64 }

// Removes every order in the rectangle, and returns how many there were.
pub fn Store.purge(edit self, area: Rectangle) -> Int {
  claim Journal.log never called, Journal.seal never called

  // However many orders it removes, it leaves one action for the next commit to log.
  claim if succeeds {
    @uncommitted == old @uncommitted + if result > 0 { [Action.purge(area)] } else { [] }
  }

  // Whatever the trees hold, its only edits are removals of orders in the rectangle, and it counts
  // each.
  claim before Store.apply(_, change) {
    change is :remove(order)
      and area.prices.low <= order.price <= area.prices.high
      and area.days.low <= order.day <= area.days.high
  }

  claim if succeeds { result == Store.apply.calls.size }

  // It ends only once a list from the rectangle's start is empty, and no edit follows that.
  claim before Store.list(_, listed_area, window) {
    listed_area == area and window.skip == 0 and window.limit > 0
  }

  claim if succeeds {
    last Store.list(_, _, _) returned listing and listing.orders.is_empty()
  }

  claim before Store.apply(_, change) {
    last Store.list(_, _, _) returned listing and listing.orders.has(change.order())
  }

  var removed = 0
  loop {
    batch = @list(area, purge_batch).orders
    if batch.is_empty() { break }

    for order in batch {
      if not area.has(order) { fail Damaged { problem: "order {order.id} is out of place" } }
      @apply(:remove(order))
      removed += 1
    }
  }

  // Only the rectangle is logged, so nothing is kept for each order.
  if removed > 0 { @uncommitted.push(:purge(area)) }
  removed
}

fn Store.apply(edit self, change: Edit) {
  // The highest lopsided branch is chosen afresh after the edit, and before any step.
  claim if succeeds { Store.choose_rebuild(_) returned _ }
  claim before Store.choose_rebuild(_) { Store.edit_trees(_, change) returned _ }
  claim before Store.take_steps(_, _) { Store.choose_rebuild(_) returned _ }

  claim if succeeds { @steps_since_checkpoint > old @steps_since_checkpoint }

  // The remembered corners follow each edit.
  claim every earlier: List<Order> {
    every later: List<Order> {
      if (old @corners).are_true_of(earlier) and change.turns(earlier, later) {
        @corners.are_true_of(later)
      }
    }
  }

  @steps_since_checkpoint += 1
  @corners.note(change)
  path = @edit_trees(change)
  @choose_rebuild()
  if @is_rebuilding() { _ = @take_steps(@steps_for_edit(path.depth)) }
}

fn Store.edit_trees(edit self, change: Edit) -> Trail {
  // Both trees get the edit, and a rebuild is told of it just if it was made to the rebuild's
  // branch.
  claim if succeeds {
    Tree.apply(_, _, change) returned _
      and Node.apply(_, _, change, old @catalog.rebuild?.target) returned result
      and result.has_watched == (Rebuild.note(_, _, change) returned _)
  }

  @catalog.ids.apply(edit @pages, change)
  path = @catalog.root.apply(edit @pages, change, watched: @catalog.rebuild?.target)
  if edit @catalog.rebuild is some(rebuild) and path.has_watched {
    rebuild.note(edit @pages, change)
  }

  path
}
