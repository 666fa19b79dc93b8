// What a store's pages hold at one moment, and what it takes for its trees to be sound.
//
// This is only for claims. A proof can't know what the disk will answer, so a claim about a tree is
// made for every snapshot that agrees with the pages that the call looked at.
import ./balance { is_lopsided }
import ./block { PageId }
import ./date_tree { Dates, Part }
import ./orders { Order, Sorting, in_corner, sum_by_day }
import ./page_format { Capacity, Page, least_room }
import ./pager { Pager }
import ./price_tree { Fork, Node, Shape }
import ./tally { DayCount, orders_through, prices_through }

pub data Snapshot {
  pages: Map<PageId, Page>,
  orders: Map<PageId, List<Order>>,   // those below each page of the price tree
  days: Map<PageId, List<DayCount>>,  // those below each page of its date trees
}

// Each page that has been looked at held what the snapshot says.
pub spec fn Snapshot.was_read(self) -> Bool {
  every Pager.load(pages, id) returned frame { @pages.get(id) == pages.page_in(frame) }
}

pub spec fn Snapshot.orders_below(self, shape: Shape) -> [Order] {
  match shape {
    :empty => []
    :bucket(id) | :branch(id) => @orders.get(id) else []
  }
}

// The price tree with this root is sound, and so are its date trees.
pub spec fn Snapshot.is_sound(self, root: Shape) -> Bool {
  @has(root) and @has_sound_prices() and @has_sound_dates()
}

pub spec fn Snapshot.has(self, shape: Shape) -> Bool {
  match shape {
    :empty => true
    :bucket(id) | :branch(id) => @orders.has(id)
  }
}

pub spec fn Snapshot.has_sound_prices(self) -> Bool {
  every id, below in @orders {
    match @pages.get(id) {
      some(:leaf(bucket)) => bucket.holds(below) and Sorting.by_price.is_kept_by(below)
      some(:branch(branch)) => @is_sound_branch(id, branch.fork, below)
      else => false
    }
  }
}

// Each order is on the right side of the pivot.
pub spec fn Snapshot.is_sound_fork(self, fork: Fork) -> Bool {
  @has(fork.cheap.shape)
    and @has(fork.dear.shape)
    and (every order in @orders_below(fork.cheap.shape) {
      Sorting.by_price.is_before(order, fork.pivot)
    })
    and every order in @orders_below(fork.dear.shape) {
      not Sorting.by_price.is_before(order, fork.pivot)
    }
}

// Its date tree counts just its cheap side.
pub spec fn Snapshot.is_sound_branch(self, id: PageId, fork: Fork, below: [Order]) -> Bool {
  cheap = @orders_below(fork.cheap.shape)
  @is_sound_fork(fork)
    and below == cheap + @orders_below(fork.dear.shape)
    and @days.has(id)
    and every day: Int {
      orders_through(@days_below(id), day) == cheap.count(order => order.day <= day)
    }
}

pub spec fn Snapshot.days_below(self, id: PageId) -> [DayCount] { @days.get(id) else [] }

pub spec fn Snapshot.has_sound_dates(self) -> Bool {
  every id, counts in @days {
    match @pages.get(id) {
      some(:dates(dates)) => @is_sound_date_node(dates, counts)
      some(:branch(branch)) => @is_sound_date_node(branch.dates, counts)
      else => false
    }
  }
}

pub spec fn Snapshot.is_sound_date_node(self, dates: Dates, counts: [DayCount]) -> Bool {
  match dates {
    :leaf(days) => days.is_sound()
      and every day: Int { days.through(day) == orders_through(counts, day) }
    :index(parts) => @is_sound_index(parts) and every day: Int {
      orders_through(counts, day) == parts.sum(part => orders_through(@days_below(part.page), day))
    }
  }
}

// Each part knows how many orders it counts, and has only days that lead to it.
pub spec fn Snapshot.is_sound_index(self, parts: [Part]) -> Bool {
  parts.size > 0 and every at, part in parts {
    @days.has(part.page)
      and part.size == @days_below(part.page).sum(entry => entry.count)
      and (every later in parts[at + 1..] { at == 0 or part.first <= later.first })
      and every entry in @days_below(part.page) {
        (at == 0 or part.first <= entry.day)
          and every later in parts[at + 1..] { entry.day < later.first }
      }
  }
}

// Each date tree adds up just its branch's cheap side. A store with no sums needn't meet this.
pub spec fn Snapshot.has_sound_sums(self) -> Bool {
  @has_sound_sums_by_date() and every id, _ in @orders {
    if @fork(id) is some(fork) { @adds_up_cheap_side(id, fork) }
  }
}

pub spec fn Snapshot.adds_up_cheap_side(self, id: PageId, fork: Fork) -> Bool {
  every day: Int {
    prices_through(@days_below(id), day) == sum_by_day(@orders_below(fork.cheap.shape), day)
  }
}

// The date tree with this root is sound, and so are its sums.
pub spec fn Snapshot.is_summed_from(self, root: PageId) -> Bool {
  @days.has(root) and @has_sound_dates() and @has_sound_sums_by_date()
}

pub spec fn Snapshot.has_sound_sums_by_date(self) -> Bool {
  every id, counts in @days {
    match @pages.get(id) {
      some(:dates(dates)) => @adds_up(dates, counts)
      some(:branch(branch)) => @adds_up(branch.dates, counts)
      else => false
    }
  }
}

pub spec fn Snapshot.adds_up(self, dates: Dates, counts: [DayCount]) -> Bool {
  match dates {
    :leaf(days) => days.sums is some(id)
      and @pages.get(id) is some(:sums(sums))
      and every day: Int {
        sums.up_to(days.entries_by(day)) == prices_through(counts, day)
      }
    :index(parts) => @has_right_sums(parts) and every day: Int {
      prices_through(counts, day) == parts.sum(part => prices_through(@days_below(part.page), day))
    }
  }
}

pub spec fn Snapshot.has_right_sums(self, parts: [Part]) -> Bool {
  every part in parts { part.sum == @days_below(part.page).sum(entry => entry.sum) }
}

pub spec fn Snapshot.fork(self, id: PageId) -> Fork? {
  if @pages.get(id) is some(:branch(branch)) { branch.fork } else { none }
}

pub spec fn needs_rebuild(fork: Fork, capacity: Capacity) -> Bool {
  is_lopsided(fork.cheap.weight, fork.dear.weight, least_room(capacity))
}

// Some branches, from the highest down.
pub spec data Descent { branches: List<PageId> }

// The way from `top` down to `bottom` is through just these branches, and none needs a rebuild.
pub spec fn Snapshot.is_clear_way(
  self,
  top: Shape,
  way: Descent,
  bottom: PageId,
  capacity: Capacity,
) -> Bool {
  ids = way.branches + [bottom]
  top is :branch(first) and first == ids[0] and every at in 0..way.branches.size {
    @fork(ids[at]) is some(fork)
      and not needs_rebuild(fork, capacity)
      and (fork.cheap.shape == :branch(ids[at + 1]) or fork.dear.shape == :branch(ids[at + 1]))
  }
}

// This branch is in the tree, and none above it needs a rebuild.
pub spec fn Snapshot.is_clear_above(self, root: Shape, id: PageId, capacity: Capacity) -> Bool {
  any way: Descent { @is_clear_way(root, way, id, capacity) }
}

// The node's `heaviest_due` is right, if those of its two sides are.
pub spec fn Snapshot.knows_heaviest_due(self, node: Node, capacity: Capacity) -> Bool {
  :branch(id) = node.shape else return node.heaviest_due is none
  fork = @fork(id) else return false
  match node.heaviest_due {
    none => not needs_rebuild(fork, capacity)
      and fork.cheap.heaviest_due is none
      and fork.dear.heaviest_due is none
    some(weight) if needs_rebuild(fork, capacity) => weight == fork.cheap.weight + fork.dear.weight
    some(weight) => weight == max(fork.cheap.heaviest_due else -1, fork.dear.heaviest_due else -1)
  }
}

pub spec fn Snapshot.all_know_heaviest_due(self, root: Node, capacity: Capacity) -> Bool {
  @knows_heaviest_due(root, capacity) and every _, page in @pages {
    if page is :branch(branch) {
      @knows_heaviest_due(branch.fork.cheap, capacity)
        and @knows_heaviest_due(branch.fork.dear, capacity)
    }
  }
}
