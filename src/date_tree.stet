// A counted B+ tree by date. It keeps how many orders each day has and the sum of their prices, and
// not the orders themselves, so a few years fit in one leaf. A leaf's sums have a page of their
// own, so they don't crowd out the days that a count looks up. A day goes with its last order, and
// pages that are left with few are joined.
//
// A tree is known by the page that holds its root, and the root never moves.
import io
import ./block { Damaged, PageId, unexpected_page }
import ./column { search }
import ./formats { Format }
import ./orders { Day, Order, Range }
import ./page_format { Capacity, Page, fanout, least_room }
import ./pager { Pager }
import ./snapshot { Snapshot }
import ./sums { Sums }
import ./tally { DayCount, Entry, Tally, count_days, orders_through, prices_through }

pub type Dates = leaf(Tally) | index(List<Part>)

// A subtree, how many orders it counts, and their sum. It takes the days from `first` on, and an
// index's first part also takes any earlier ones.
pub data Part { first: Day, size: Int, page: PageId, sum: i128 = 0 }

// What a node is to hold, which may be too much for it. A leaf's sums have no page yet.
//
// A store in the second or third format has no sums, and gets none as its log is redone. So that
// changes the same pages as it did then.
type Contents = leaf(Tally, Sums?) | index(List<Part>)

fn leaf_of(counts: [DayCount], has_sums: Bool) -> Contents {
  :leaf(Tally.of(counts), if has_sums { Sums.of(counts.size, at => counts[at].sum) } else { none })
}

fn counts_of(days: Tally, sums: Sums?) -> List<DayCount> {
  var counts = days.counts()
  if sums is some(known) {
    for at, edit entry in counts { entry.sum = known.get(at) }
  }

  counts
}

// Returns a root, after adding the pages that it needs below it.
pub fn Dates.of<E>(
  counts: [DayCount],
  capacity: Capacity,
  has_sums: Bool = true,
  add: fn(take Page) -> PageId fails E,
) -> Dates {
  leaf_of(counts, has_sums).into_root(capacity, add)
}

fn Contents.into_root<E>(
  take self,
  capacity: Capacity,
  add: fn(take Page) -> PageId fails E,
) -> Dates {
  while not @fits(capacity) { self = :index(@add_pieces(capacity, add)) }
  @into_node(add)
}

fn Contents.into_node<E>(take self, add: fn(take Page) -> PageId fails E) -> Dates {
  match take self {
    :leaf(days, some(sums)) => :leaf(Tally { ..days, sums: add(:sums(sums)) })
    :leaf(days, none) => :leaf(days)
    :index(parts) => :index(parts)
  }
}

fn Contents.add_pieces<E>(
  self,
  capacity: Capacity,
  add: fn(take Page) -> PageId fails E,
) -> List<Part> {
  var parts = List<Part>()
  for piece in take @pieces(capacity) {
    (first, size, sum) = (piece.first(), piece.size(), piece.sum())
    node = piece.into_node(add)
    parts.push(Part { first, size, sum, page: add(:dates(node)) })
  }

  parts
}

pub fn Dates.links(self) -> List<PageId> {
  match self {
    :leaf(days) => [days.sums else return []]
    :index(parts) => parts.map(part => part.page)
  }
}

fn Contents.fits(self, capacity: Capacity) -> Bool {
  match self {
    :leaf(days, sums) => days.fits(capacity) and sums?.fits() != false
    :index(parts) => parts.size <= fanout(capacity)
  }
}

fn has_few_days(days: Tally, capacity: Capacity) -> Bool { days.size() <= least_room(capacity) / 4 }

fn Contents.is_underfull(self, capacity: Capacity) -> Bool {
  match self {
    :leaf(days, _) => has_few_days(days, capacity)
    :index(parts) => parts.size <= fanout(capacity) / 4
  }
}

// Returns none unless they're both leaves or both indexes.
fn Contents.joined(take self, take later: Contents) -> Contents? {
  match take self {
    :leaf(days, sums) if later is :leaf(more_days, more_sums) =>
      leaf_of(counts_of(days, sums) + counts_of(more_days, more_sums), sums is not none)
    :index(parts) if later is :index(more) => :index(parts + more)
    else => none
  }
}

fn Contents.first(self) -> Day {
  match self {
    :leaf(days, _) => days.first_day
    :index(parts) => parts[0].first
  }
}

fn Contents.size(self) -> Int {
  match self {
    :leaf(days, _) => days.total()
    :index(parts) => parts.sum(part => part.size)
  }
}

fn Contents.sum(self) -> i128 {
  match self {
    :leaf(days, sums) => sums?.total_before(days.size()) else 0
    :index(parts) => parts.sum(part => part.sum)
  }
}

// Cuts what's too much for a page into even pieces that each fit.
fn Contents.pieces(self, capacity: Capacity) -> List<Contents> {
  match self {
    :leaf(days, sums) => halve_until_fit(counts_of(days, sums), capacity, sums is not none)
    :index(parts) => {
      count = parts.size.ceil_div(fanout(capacity))
      List.filled_by(count, n => {
        Contents.index(parts[parts.size * n / count..parts.size * (n + 1) / count].list())
      })
    }
  }
}

fn halve_until_fit(counts: [DayCount], capacity: Capacity, has_sums: Bool) -> List<Contents> {
  if counts.size <= capacity {
    leaf = leaf_of(counts, has_sums)
    if leaf.fits(capacity) { return [leaf] }
  }

  middle = counts.size / 2
  halve_until_fit(counts[..middle], capacity, has_sums)
    + halve_until_fit(counts[middle..], capacity, has_sums)
}

// Returns the position of the part that this day belongs in.
fn route(parts: [Part], day: Int) -> Int {
  claim 0 <= result < max(parts.size, 1)
  claim if every later in 1..parts.size {
    every at in 1..later { parts[at].first <= parts[later].first }
  } {
    every at in 1..parts.size { (parts[at].first <= day) == (at <= result) }
  }

  search(1, parts.size, at => parts[at].first <= day) - 1
}

// The parts before the one that a day belongs in count wholly, and those after it not at all.
proof fn one_part_is_cut(snapshot: Snapshot, parts: [Part], cut: Int, day: Int) {
  require snapshot.is_sound_index(parts), 0 <= cut < parts.size
  require every at in 1..parts.size { (parts[at].first <= day) == (at <= cut) }

  claim parts.sum(part => orders_through(snapshot.days_below(part.page), day))
    == parts[..cut].sum(part => part.size)
      + orders_through(snapshot.days_below(parts[cut].page), day)

  prove every at in 0..cut {
    orders_through(snapshot.days_below(parts[at].page), day) == parts[at].size
  }

  prove every at in cut + 1..parts.size {
    orders_through(snapshot.days_below(parts[at].page), day) == 0
  }
}

// The same goes for their sums.
proof fn one_sum_is_cut(snapshot: Snapshot, parts: [Part], cut: Int, day: Int) {
  require snapshot.is_sound_index(parts), snapshot.has_right_sums(parts), 0 <= cut < parts.size
  require every at in 1..parts.size { (parts[at].first <= day) == (at <= cut) }

  claim parts.sum(part => prices_through(snapshot.days_below(part.page), day))
    == parts[..cut].sum(part => part.sum)
      + prices_through(snapshot.days_below(parts[cut].page), day)

  prove every at in 0..cut {
    prices_through(snapshot.days_below(parts[at].page), day) == parts[at].sum
  }

  prove every at in cut + 1..parts.size {
    prices_through(snapshot.days_below(parts[at].page), day) == 0
  }
}

// Makes a tree whose root has a page of its own.
pub fn create(edit pages: Pager, counts: [DayCount]) -> PageId {
  root = Dates.of(counts, pages.capacity(), pages.has_sums(), page => pages.add(page))
  pages.add(:dates(root))
}

// Counts the orders on this day and before it.
pub fn count_through(edit pages: Pager, root: PageId, day: Int) -> Int {
  claim every snapshot: Snapshot {
    if succeeds and snapshot.was_read() and snapshot.has_sound_dates() and snapshot.days.has(root) {
      result == orders_through(snapshot.days_below(root), day)
    }
  }

  var count = 0, id = root
  loop {
    invariant every snapshot: Snapshot {
      if snapshot.was_read() and snapshot.has_sound_dates() and snapshot.days.has(root) {
        snapshot.days.has(id)
          and count + orders_through(snapshot.days_below(id), day)
            == orders_through(snapshot.days_below(root), day)
      }
    }

    frame = pages.load(id)
    match pages.page(frame).date_node() else fail unexpected_page(id) {
      :leaf(days) => return count + days.count_through(day)
      :index(parts) => {
        at = route(parts, day)
        prove every snapshot: Snapshot {
          if snapshot.is_sound_index(parts) {
            parts.sum(part => orders_through(snapshot.days_below(part.page), day))
              == parts[..at].sum(part => part.size)
                + orders_through(snapshot.days_below(parts[at].page), day)
          }
        } by {
          one_part_is_cut(snapshot, parts, at, day)
        }

        count += parts[..at].sum(part => part.size)
        id = parts[at].page
      }
    }
  }
}

// Counts the orders on these days. The range mustn't run backwards.
pub fn count_within(edit pages: Pager, root: PageId, days: Range) -> Int {
  claim every snapshot: Snapshot {
    counts = snapshot.days_below(root)
    if succeeds and snapshot.was_read() and snapshot.has_sound_dates() and snapshot.days.has(root) {
      result == orders_through(counts, days.high) - orders_through(counts, days.low - 1)
    }
  }

  count = count_through(edit pages, root, days.high)
  count - count_through(edit pages, root, days.low.checked_sub(1) else return count)
}

// Adds up the prices of the orders on this day and before it.
pub fn sum_through(edit pages: Pager, root: PageId, day: Int) -> i128 {
  claim every snapshot: Snapshot {
    if succeeds and snapshot.was_read() and snapshot.is_summed_from(root) {
      result == prices_through(snapshot.days_below(root), day)
    }
  }

  var sum: i128 = 0, id = root
  loop {
    invariant every snapshot: Snapshot {
      if snapshot.was_read() and snapshot.is_summed_from(root) {
        snapshot.days.has(id)
          and sum + prices_through(snapshot.days_below(id), day)
            == prices_through(snapshot.days_below(root), day)
      }
    }

    frame = pages.load(id)
    match pages.page(frame).date_node() else fail unexpected_page(id) {
      :leaf(days) => {
        entries = days.entries_through(day)
        sums_page = days.sums else fail unexpected_page(id)
        return sum + pages.read(sums_page, page => {
          :sums(sums) = page else fail unexpected_page(sums_page)
          sums.total_before(entries)
        })
      }
      :index(parts) => {
        at = route(parts, day)
        prove every snapshot: Snapshot {
          if snapshot.is_sound_index(parts) and snapshot.has_right_sums(parts) {
            parts.sum(part => prices_through(snapshot.days_below(part.page), day))
              == parts[..at].sum(part => part.sum)
                + prices_through(snapshot.days_below(parts[at].page), day)
          }
        } by {
          one_sum_is_cut(snapshot, parts, at, day)
        }

        sum += parts[..at].sum(part => part.sum)
        id = parts[at].page
      }
    }
  }
}

// Returns the counts from this day to the end of a leaf, or nothing if there are no more.
pub fn counts_from(edit pages: Pager, id: PageId, day: Int) -> List<DayCount> {
  below = match read(edit pages, id) {
    :leaf(days) => {
      return counts_of(days, read_sums(edit pages, days)).into_filtered(entry => entry.day >= day)
    }
    :index(parts) => parts[route(parts, day)..].first_items(2).list()
  }

  for part in below {
    found = counts_from(edit pages, part.page, day)
    if not found.is_empty() { return found }
  }

  []
}

// Adds orders and their sum to a day, or takes them away if `change` is negative.
pub fn add(edit pages: Pager, root: PageId, day: Day, change: Int, sum: i128) {
  (capacity, format) = (pages.capacity(), pages.format())
  id = go_down(edit pages, root, day, change, sum)
  edit days = days_to_edit(edit pages, id)
  outcome = edit_day(edit days, day, change, format)
  sums_page = days.sums

  // Loading the sums may have the cache write this page out, so it can't be left overfull.
  has_thinned = outcome is :removed(_) and id != root and has_few_days(days, capacity)
  misfit = if has_thinned or not days.fits(capacity) { some(take_out(edit days)) } else { none }
  do_sums_fit = edit_sum(edit pages, sums_page, outcome, sum)
  if misfit is none and do_sums_fit { return }

  sums = remove_sums(edit pages, sums_page)
  leaf_days = misfit else take_out(edit days_to_edit(edit pages, id))
  reshape(edit pages, root, day, :leaf(leaf_days, sums))
}

// What an edit did to its day's entry, and where that is in the leaf.
type Outcome = added(at: Int) | changed(at: Int) | removed(at: Int)

inline fn edit_day(edit days: Tally, day: Day, change: Int, format: Format) -> Outcome {
  Entry { at, is_new } = days.add(day, change)
  if is_new { return :added(at) }
  if change < 0 and format.drops_empty_days and days.remove_if_empty(at) { return :removed(at) }
  :changed(at)
}

// Does the same to the leaf's sums, if it has any. Returns whether they still fit in their page.
inline fn edit_sum(edit pages: Pager, page: PageId?, outcome: Outcome, sum: i128) -> Bool {
  edit sums = sums_to_edit(edit pages, page else return true)
  match outcome {
    :added(at) => sums.insert(at, sum)
    :changed(at) => sums.add(at, sum)
    :removed(at) => sums.remove(at)
  }

  sums.fits()
}

// These days have to come after all that the tree has.
pub fn append(edit pages: Pager, root: PageId, counts: [DayCount]) {
  day = counts.first()?.day else return
  (change, sum) = (counts.sum(entry => entry.count), counts.sum(entry => entry.sum))
  id = go_down(edit pages, root, day, change, sum)
  days = take_out(edit days_to_edit(edit pages, id))
  earlier = counts_of(days, remove_sums(edit pages, days.sums))
  leaf = leaf_of(earlier + counts, pages.has_sums())
  if not leaf.fits(pages.capacity()) { return reshape(edit pages, root, day, leaf) }
  put_back(edit pages, id, leaf.into_node(page => pages.add(page)))
}

// Returns the leaf for this day, after adding `change` orders and their sum to each part above it.
inline fn go_down(edit pages: Pager, root: PageId, day: Day, change: Int, sum: i128) -> PageId {
  var id = root
  loop {
    edit dates = pages.page_to_edit(id).date_node() else fail unexpected_page(id)
    match edit dates {
      :leaf(_) => return id
      :index(parts) => {
        edit part = parts[route(parts, day)]
        part.size += change
        part.sum += sum
        id = part.page
      }
    }
  }
}

// Puts a leaf that has too many days or too few in place of the one for this day.
fn reshape(edit pages: Pager, root: PageId, day: Day, take leaf: Contents) {
  var top = reshape_below(edit pages, root, day, leaf)
  if top is :index([only]) { top = remove_node(edit pages, only.page) }
  put_back(edit pages, root, top.into_root(pages.capacity(), page => pages.add(page)))
}

// On the way back up, it joins each node that's underfull with a neighbor, and splits each that's
// then overfull. Returns what this page should hold.
fn reshape_below(edit pages: Pager, id: PageId, day: Day, take leaf: Contents) -> Contents {
  :index(found) = take read(edit pages, id) else return leaf
  var parts = found, at = route(parts, day)
  var below = reshape_below(edit pages, parts[at].page, day, leaf)
  _ = pages.remove(parts[at].page)
  if below.is_underfull(pages.capacity()) {
    neighbor = parts.remove(if at > 0 { at - 1 } else { 1 }).page
    other = remove_node(edit pages, neighbor)
    below = (if at > 0 { other.joined(below) } else { below.joined(other) })
      else fail unexpected_page(neighbor)
    at = max(at - 1, 0)
  }

  parts.replace_range(at, at + 1, below.add_pieces(pages.capacity(), page => pages.add(page)))
  :index(parts)
}

// Frees a node's page and any page of sums, and returns what they held.
fn remove_node(edit pages: Pager, id: PageId) -> Contents {
  match take pages.remove(id) {
    :dates(:leaf(days)) => :leaf(days, remove_sums(edit pages, days.sums))
    :dates(:index(parts)) => :index(parts)
    else => fail unexpected_page(id)
  }
}

inline fn days_to_edit(edit pages: Pager, id: PageId) -> edit Tally fails Damaged | io.Error {
  match edit pages.page_to_edit(id).date_node() {
    some(:leaf(days)) => days
    else => fail unexpected_page(id)
  }
}

inline fn sums_to_edit(edit pages: Pager, id: PageId) -> edit Sums fails Damaged | io.Error {
  match edit pages.page_to_edit(id) {
    :sums(sums) => sums
    else => fail unexpected_page(id)
  }
}

// Takes a leaf's tally out of its page, and leaves an empty one until the leaf is put back.
fn take_out(edit days: Tally) -> Tally { replace(edit days, Tally.of([])) }

fn read_sums(edit pages: Pager, days: Tally) -> Sums? {
  id = try days.sums
  pages.read(id, page => {
    :sums(sums) = page else fail unexpected_page(id)
    copy sums
  })
}

fn remove_sums(edit pages: Pager, page: PageId?) -> Sums? {
  id = try page
  :sums(sums) = take pages.remove(id) else fail unexpected_page(id)
  sums
}

fn read(edit pages: Pager, id: PageId) -> Dates {
  pages.read(id, page => copy page.date_node() else fail unexpected_page(id))
}

fn put_back(edit pages: Pager, id: PageId, take contents: Dates) {
  edit dates = pages.page_to_edit(id).date_node() else fail unexpected_page(id)
  dates = contents
}

// Checks the tree, and says whether it counts and adds up just these orders.
pub fn is_of(edit pages: Pager, root: PageId, orders: [Order]) -> Bool {
  var expected = count_days(orders)
  if not pages.has_sums() {
    for edit entry in expected { entry.sum = 0 }
  }

  check(edit pages, root) == expected
}

// Checks the tree's order, counts and sums, and returns the days that have any.
pub fn check(edit pages: Pager, root: PageId) -> List<DayCount> {
  var found = List<DayCount>()
  check_below(edit pages, root, edit found)
  if any at in 1..found.size { found[at - 1].day >= found[at].day } {
    fail Damaged { problem: "the tree at page {root} is out of order" }
  }

  found.into_filtered(entry => entry.count != 0 or entry.sum != 0)
}

// A part's first day is its first entry's, unless that has been removed.
fn is_boundary(day: Day, before: [DayCount], after: [DayCount]) -> Bool {
  next = after.first()?.day else return false
  day == next or (before.last() is some(previous) and previous.day < day < next)
}

fn check_below(edit pages: Pager, id: PageId, edit found: List<DayCount>) {
  match read(edit pages, id) {
    :leaf(days) => {
      if not days.passes_check() {
        fail Damaged { problem: "page {id} is wrong about its days or their totals" }
      }

      sums = read_sums(edit pages, days)
      if pages.has_sums() and sums?.has_size(days.size()) != true {
        fail Damaged { problem: "page {id} doesn't have a sum for each of its days" }
      }

      found.append(counts_of(days, sums))
    }
    :index(parts) => for at, part in parts {
      start = found.size
      check_below(edit pages, part.page, edit found)
      if found[start..].sum(entry => entry.count) != part.size
          or (at > 0 and not is_boundary(part.first, found[..start], found[start..])) {
        fail Damaged { problem: "page {part.page} doesn't match its owner's count or first day" }
      }

      if pages.has_sums() and found[start..].sum(entry => entry.sum) != part.sum {
        fail Damaged { problem: "page {part.page} doesn't match its owner's sum" }
      }
    }
  }
}
