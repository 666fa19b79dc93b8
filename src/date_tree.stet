// A counted B+ tree by date. It keeps how many orders each day has, and not the orders themselves,
// so a few years fit in one page.
//
// A tree is known by the page that holds its root, and the root never moves.
import ./block { Damaged, PageId, unexpected_page }
import ./column { search }
import ./orders { Day, Range }
import ./page_format { Capacity, Page, fanout }
import ./pager { Pager }
import ./snapshot { Snapshot }
import ./tally { DayCount, Tally, orders_through }

pub type Dates = leaf(Tally) | index(List<Part>)

// A subtree, and how many orders it counts. An index's first part also takes any earlier days.
pub data Part { first: Day, size: Int, page: PageId }

// Returns a root, after adding any pages that it needs below it.
pub fn Dates.of<E>(
  counts: [DayCount],
  capacity: Capacity,
  add: fn(take Page) -> PageId fails E,
) -> Dates {
  Dates.leaf(Tally.of(counts)).into_root(capacity, add)
}

fn Dates.into_root<E>(
  take self,
  capacity: Capacity,
  add: fn(take Page) -> PageId fails E,
) -> Dates {
  while not @fits(capacity) { self = :index(@add_pieces(capacity, add)) }
  self
}

fn Dates.add_pieces<E>(
  self,
  capacity: Capacity,
  add: fn(take Page) -> PageId fails E,
) -> List<Part> {
  var parts = List<Part>()
  for piece in take @pieces(capacity) {
    parts.push(Part { first: piece.first(), size: piece.size(), page: add(:dates(piece)) })
  }

  parts
}

pub fn Dates.links(self) -> List<PageId> {
  if self is :index(parts) { parts.map(part => part.page) } else { [] }
}

fn Dates.fits(self, capacity: Capacity) -> Bool {
  match self {
    :leaf(days) => days.fits(capacity)
    :index(parts) => parts.size <= fanout(capacity)
  }
}

fn Dates.first(self) -> Day {
  match self {
    :leaf(days) => days.first_day
    :index(parts) => parts[0].first
  }
}

fn Dates.size(self) -> Int {
  match self {
    :leaf(days) => days.total()
    :index(parts) => parts.sum(part => part.size)
  }
}

// Cuts what's too much for a page into even pieces that each fit.
fn Dates.pieces(self, capacity: Capacity) -> List<Dates> {
  match self {
    :leaf(days) => halve_until_fit(days.counts(), capacity)
    :index(parts) => {
      count = parts.size.ceil_div(fanout(capacity))
      List.filled_by(count, n => {
        Dates.index(parts[parts.size * n / count..parts.size * (n + 1) / count].list())
      })
    }
  }
}

fn halve_until_fit(counts: [DayCount], capacity: Capacity) -> List<Dates> {
  if counts.size <= capacity {
    days = Tally.of(counts)
    if days.fits(capacity) { return [:leaf(days)] }
  }

  middle = counts.size / 2
  halve_until_fit(counts[..middle], capacity) + halve_until_fit(counts[middle..], capacity)
}

// Returns the position of the part that this day belongs in.
fn route(parts: [Part], day: Int) -> Int {
  claim 0 <= result < max(parts.size, 1)
  claim if every later in 1..parts.size {
    every at in 1..later { parts[at].first <= parts[later].first }
  } {
    every at in 1..parts.size { (parts[at].first <= day) == (at <= result) }
  }

  search(1, parts.size, at => parts[at].first <= day) - 1
}

// The parts before the one that a day belongs in count wholly, and those after it not at all.
proof fn one_part_is_cut(snapshot: Snapshot, parts: [Part], cut: Int, day: Int) {
  require snapshot.is_sound_index(parts), 0 <= cut < parts.size
  require every at in 1..parts.size { (parts[at].first <= day) == (at <= cut) }

  claim parts.sum(part => orders_through(snapshot.days_below(part.page), day))
    == parts[..cut].sum(part => part.size)
      + orders_through(snapshot.days_below(parts[cut].page), day)

  prove every at in 0..cut {
    orders_through(snapshot.days_below(parts[at].page), day) == parts[at].size
  }

  prove every at in cut + 1..parts.size {
    orders_through(snapshot.days_below(parts[at].page), day) == 0
  }
}

// Makes a tree whose root has a page of its own.
pub fn create(edit pages: Pager, counts: [DayCount]) -> PageId {
  root = Dates.of(counts, pages.capacity(), page => pages.add(page))
  pages.add(:dates(root))
}

// Counts the orders on this day and before it.
pub fn count_through(edit pages: Pager, root: PageId, day: Int) -> Int {
  claim every snapshot: Snapshot {
    if succeeds and snapshot.was_read() and snapshot.has_sound_dates() and snapshot.days.has(root) {
      result == orders_through(snapshot.days_below(root), day)
    }
  }

  var count = 0, id = root
  loop {
    invariant every snapshot: Snapshot {
      if snapshot.was_read() and snapshot.has_sound_dates() and snapshot.days.has(root) {
        snapshot.days.has(id)
          and count + orders_through(snapshot.days_below(id), day)
            == orders_through(snapshot.days_below(root), day)
      }
    }

    frame = pages.load(id)
    match pages.page(frame).date_node() else fail unexpected_page(id) {
      :leaf(days) => return count + days.count_through(day)
      :index(parts) => {
        at = route(parts, day)
        prove every snapshot: Snapshot {
          if snapshot.is_sound_index(parts) {
            parts.sum(part => orders_through(snapshot.days_below(part.page), day))
              == parts[..at].sum(part => part.size)
                + orders_through(snapshot.days_below(parts[at].page), day)
          }
        } by {
          one_part_is_cut(snapshot, parts, at, day)
        }

        count += parts[..at].sum(part => part.size)
        id = parts[at].page
      }
    }
  }
}

// Counts the orders on these days. The range mustn't run backwards.
pub fn count_within(edit pages: Pager, root: PageId, days: Range) -> Int {
  count = count_through(edit pages, root, days.high)
  count - count_through(edit pages, root, days.low.checked_sub(1) else return count)
}

// Returns the counts from this day to the end of a leaf, or nothing if there are no more.
pub fn counts_from(edit pages: Pager, id: PageId, day: Int) -> List<DayCount> {
  frame = pages.load(id)
  below = match pages.page(frame).date_node() else fail unexpected_page(id) {
    :leaf(days) => return days.counts().into_filtered(entry => entry.day >= day)
    :index(parts) => parts[route(parts, day)..].first_items(2).list()
  }

  for part in below {
    found = counts_from(edit pages, part.page, day)
    if not found.is_empty() { return found }
  }

  []
}

// Adds orders to a day, or takes them away if `change` is negative.
pub fn add(edit pages: Pager, root: PageId, day: Day, change: Int) {
  change_leaf(edit pages, root, day, change, (edit days) => days.add(day, change))
}

// These days have to come after all that the tree has.
pub fn append(edit pages: Pager, root: PageId, counts: [DayCount]) {
  first = counts.first() else return
  change_leaf(edit pages, root, first.day, counts.sum(entry => entry.count), (edit days) => {
    days = Tally.of(days.counts() + counts)
  })
}

// Has `apply` add `change` orders to the leaf for this day.
fn change_leaf(edit pages: Pager, root: PageId, day: Day, change: Int, apply: fn(edit Tally)) {
  capacity = pages.capacity()
  var id = root
  loop {
    edit dates = pages.page_to_edit(id).date_node() else fail unexpected_page(id)
    match edit dates {
      :leaf(days) => {
        apply(edit days)
        if days.fits(capacity) { return }

        // An overfull page mustn't be left in the cache, which may have to write it out.
        overfull = replace(edit days, Tally.of([]))
        grown = split_below(edit pages, root, day, overfull)
        return put_back(edit pages, root, grown.into_root(capacity, page => pages.add(page)))
      }
      :index(parts) => {
        edit part = parts[route(parts, day)]
        part.size += change
        id = part.page
      }
    }
  }
}

// Puts the pieces of `leaf` in place of the one for this day, and splits any index below this page
// that's then overfull. Returns what this page should hold, which may be too much for it.
fn split_below(edit pages: Pager, id: PageId, day: Day, take leaf: Tally) -> Dates {
  :index(found) = take read(edit pages, id) else return :leaf(leaf)
  var parts = found
  at = route(parts, day)
  below = split_below(edit pages, parts[at].page, day, leaf)
  _ = pages.remove(parts[at].page)
  parts.replace_range(at, at + 1, below.add_pieces(pages.capacity(), page => pages.add(page)))
  :index(parts)
}

fn read(edit pages: Pager, id: PageId) -> Dates {
  pages.read(id, page => copy page.date_node() else fail unexpected_page(id))
}

fn put_back(edit pages: Pager, id: PageId, take contents: Dates) {
  edit dates = pages.page_to_edit(id).date_node() else fail unexpected_page(id)
  dates = contents
}

// Checks the tree's order and counts, and returns the days that have any orders.
pub fn check(edit pages: Pager, root: PageId) -> List<DayCount> {
  var found = List<DayCount>()
  check_below(edit pages, root, edit found)
  if any at in 1..found.size { found[at - 1].day >= found[at].day } {
    fail Damaged { problem: "the tree at page {root} is out of order" }
  }

  found.into_filtered(entry => entry.count != 0)
}

fn check_below(edit pages: Pager, id: PageId, edit found: List<DayCount>) {
  match read(edit pages, id) {
    :leaf(days) => {
      if not days.passes_check() {
        fail Damaged { problem: "page {id} is wrong about its days or their totals" }
      }

      found.append(days.counts())
    }
    :index(parts) => for at, part in parts {
      start = found.size
      check_below(edit pages, part.page, edit found)
      if found[start..].sum(entry => entry.count) != part.size
          or (at > 0 and found.get(start)?.day != part.first) {
        fail Damaged { problem: "page {part.page} doesn't match its owner's count or first day" }
      }
    }
  }
}
