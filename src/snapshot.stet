// What a store's pages hold at one moment, and what it takes for its trees to be sound.
//
// This is only for claims. A proof can't know what the disk will answer, so a claim about a tree is
// made for every snapshot that agrees with the pages that the call looked at.
import ./block { PageId }
import ./date_tree { Dates, Part }
import ./orders { Order, Sorting, in_corner }
import ./page_format { Page }
import ./pager { Pager }
import ./price_tree { Fork, Shape }
import ./tally { DayCount, orders_through }

pub data Snapshot {
  pages: Map<PageId, Page>,
  orders: Map<PageId, List<Order>>,   // those below each page of the price tree
  days: Map<PageId, List<DayCount>>,  // those below each page of its date trees
}

// Each page that has been looked at held what the snapshot says.
pub spec fn Snapshot.was_read(self) -> Bool {
  every Pager.load(pages, id) returned frame { @pages.get(id) == pages.page_in(frame) }
}

pub spec fn Snapshot.orders_below(self, shape: Shape) -> [Order] {
  match shape {
    :empty => []
    :bucket(id) | :branch(id) => @orders.get(id) else []
  }
}

// The price tree with this root is sound, and so are its date trees.
pub spec fn Snapshot.is_sound(self, root: Shape) -> Bool {
  @has(root) and @has_sound_prices() and @has_sound_dates()
}

pub spec fn Snapshot.has(self, shape: Shape) -> Bool {
  match shape {
    :empty => true
    :bucket(id) | :branch(id) => @orders.has(id)
  }
}

pub spec fn Snapshot.has_sound_prices(self) -> Bool {
  every id, below in @orders {
    match @pages.get(id) {
      some(:leaf(bucket)) => bucket.holds(below) and Sorting.by_price.is_kept_by(below)
      some(:branch(branch)) => @is_sound_branch(id, branch.fork, below)
      else => false
    }
  }
}

// Each order is on the right side of the pivot's price, and the date tree counts the cheap side.
pub spec fn Snapshot.is_sound_branch(self, id: PageId, fork: Fork, below: [Order]) -> Bool {
  (cheap, dear) = (@orders_below(fork.cheap.shape), @orders_below(fork.dear.shape))
  @has(fork.cheap.shape)
    and @has(fork.dear.shape)
    and below == cheap + dear
    and (every order in cheap { order.price <= fork.pivot.price })
    and (every order in dear { order.price >= fork.pivot.price })
    and @days.has(id)
    and every day: Int {
      orders_through(@days_below(id), day) == cheap.count(order => order.day <= day)
    }
}

pub spec fn Snapshot.days_below(self, id: PageId) -> [DayCount] { @days.get(id) else [] }

pub spec fn Snapshot.has_sound_dates(self) -> Bool {
  every id, counts in @days {
    match @pages.get(id) {
      some(:dates(dates)) => @is_sound_date_node(dates, counts)
      some(:branch(branch)) => @is_sound_date_node(branch.dates, counts)
      else => false
    }
  }
}

pub spec fn Snapshot.is_sound_date_node(self, dates: Dates, counts: [DayCount]) -> Bool {
  match dates {
    :leaf(days) => days.is_sound()
      and every day: Int { days.through(day) == orders_through(counts, day) }
    :index(parts) => @is_sound_index(parts) and every day: Int {
      orders_through(counts, day) == parts.sum(part => orders_through(@days_below(part.page), day))
    }
  }
}

// Each part knows how many orders it counts, and has only days that lead to it.
pub spec fn Snapshot.is_sound_index(self, parts: [Part]) -> Bool {
  parts.size > 0 and every at, part in parts {
    @days.has(part.page)
      and part.size == @days_below(part.page).sum(entry => entry.count)
      and (every later in parts[at + 1..] { at == 0 or part.first <= later.first })
      and every entry in @days_below(part.page) {
        (at == 0 or part.first <= entry.day)
          and every later in parts[at + 1..] { entry.day < later.first }
      }
  }
}
