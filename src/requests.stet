// What can be asked of an open store, and the line that answers each request.
import time { Date }
import ./orders { Order, Range, Rectangle }
import ./store { Store }

pub type Request =
  | put(Order)
  | remove(id: Int)
  | get(id: Int)
  | count(Rectangle)
  | scan(Rectangle)
  | status
  | rebuild(max_steps: Size?)
  | check

// A long rebuild is committed after each this many steps, so a kill loses little of it.
pub const steps_per_commit = 256

pub fn Request.is_edit(self) -> Bool {
  match self {
    :put(_) | :remove(_) | :rebuild(_) => true
    :get(_) | :count(_) | :scan(_) | :status | :check => false
  }
}

pub fn rectangle(low: Int, high: Int, first: Date, last: Date) -> Rectangle {
  days = Range { low: first.day_number(), high: last.day_number() }
  Rectangle { prices: Range { low, high }, days }
}

// Reads an id, a price and a date.
pub fn parse_order(words: [[u8]]) -> Order? {
  [id, price, date] = words else return none
  Order { id: try id.to_int(), price: try price.to_int(), day: (try Date.parse(date)).day_number() }
}

// An edit's answer mustn't be shown until the store has been committed.
pub fn answer(edit store: Store, request: Request) -> Text {
  match request {
    :put(order) => if store.put(order) { "replaced" } else { "added" }
    :remove(id) => if store.remove(id) { "removed" } else { "missing" }
    :get(id) => {
      order = store.get(id) else return "missing"
      "{order.id} {order.price} {Date.from_day_number(order.day)}"
    }
    :count(area) => "{store.count(area)}"
    :scan(area) => "{store.scan(area)}"
    :status => status(edit store)
    :rebuild(max_steps) => {
      rebuild(edit store, max_steps else Int.max_value())
      status(edit store)
    }
    :check => {
      usage = store.check()
      "ok orders={store.size()} depth={usage.depth} pages={usage.pages} spare={usage.spare_pages}"
    }
  }
}

fn status(edit store: Store) -> Text {
  current = copy store.catalog.rebuild else return "orders={store.size()} rebuild=none"
  phase = match current.phase {
    :copying(_) => "copying"
    :building(_) => "building"
    :catching_up(_) => "catching-up"
  }

  behind = current.to_insert.size() + current.to_remove.size()
  "orders={store.size()} rebuild={phase} branch={store.weight_being_rebuilt()} behind={behind}"
}

pub fn rebuild(edit store: Store, max_steps: Int) {
  var left = max_steps
  while left > 0 and store.is_rebuilding() {
    store.advance_rebuild(min(left, steps_per_commit))
    store.commit()
    store.checkpoint_if_due()
    left -= steps_per_commit
  }
}
