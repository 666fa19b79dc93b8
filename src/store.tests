import bytes
import file_details
import io
import random
import system { FakeDisk }
import ./builder { Builder, Built, Merging, Task }
import ./helpers {
  batches_of, everywhere, full_list, full_scan, full_total, log_start, open_store, orders_within,
  random_order, random_orders, random_rectangle, roomy_cache, take_snapshot,
}
import ./orders { everything }
import ./page_format { Child, Page }
import ./samples { Sample }

with Fs, Disk, FileInfo, FileControl = FakeDisk.new()

type Model = Map<Int, Order>

fn expect_counts(edit store: Store, model: Model, edit rng: random.Rng) {
  orders = model.values()

  // This is asked first and last, so its corners are remembered across whatever comes next.
  watched = Rectangle { prices: Range { low: 5, high: 14 }, days: Range { low: 5, high: 14 } }
  for area in [watched] + List.filled_by(3, _ => random_rectangle(edit rng)) + [watched] {
    expect store.count(area) == full_scan(orders, area)
  }
}

// Counts, and also lists and adds up.
fn expect_answers(edit store: Store, model: Model, edit rng: random.Rng) {
  area = random_rectangle(edit rng)
  window = Window { skip: rng.below(model.size / 8 + 1), limit: rng.below(12) }
  expect store.list(area, window) == full_list(model.values(), area, window)
  expect store.total(area) == full_total(model.values(), area)
  expect_counts(edit store, model, edit rng)
}

// The proofs about a tree suppose these things, so this shows that they're true of real stores.
fn answer_as_proved(edit store: Store, snapshot: Snapshot, orders: [Order], area: Rectangle) {
  spec root = old store.catalog.root.shape
  tested claim snapshot.is_sound(root) and snapshot.orders_below(root) == orders
  tested claim snapshot.has_sound_sums()
  tested claim snapshot.was_read()
  tested claim snapshot.all_know_heaviest_due(old store.catalog.root, (old store.pages).capacity())
  tested claim (old store.corners).are_true_of(orders)

  expect store.count(area) == full_scan(orders, area)
  expect store.total(area) == full_total(orders, area)
  window = Window { skip: 1, limit: 5 }
  expect store.list(area, window) == full_list(orders, area, window)
}

fn expect_sound(edit store: Store, model: Model, area: Rectangle) {
  snapshot = take_snapshot(edit store.pages, store.catalog.root)
  by_price = model.values().sorted_by(order => (order.price, order.id))
  answer_as_proved(edit store, snapshot, by_price, area)
}

fn purge_both(edit store: Store, edit model: Model, area: Rectangle) {
  doomed = orders_within(model.values(), area)
  expect store.purge(area) == doomed.size
  for order in doomed { _ = model.swap_remove(order.id) }
  expect store.catalog.ids.check(edit store.pages) == model.values().sorted_by(order => order.id)
}

type Step = put_some | put_rising | remove_some | purge | idle | commit | checkpoint | restart
type Steps = List<Step> where it.size <= 24

test "a store agrees with a map, and a restart goes back to its last commit" (
  seed: u32,
  steps: Steps,
) {
  var rng = random.new(seed), model = Model(), committed = Model(), next_id = 80
  cache_size = if seed % 2 == 0 { 40 } else { roomy_cache }
  var store = create("db", 4, cache_size)
  for step in steps {
    match step {
      :put_some => for _ in 0..10 {
        order = random_order(edit rng, rng.below(80))
        expect store.put(order) == model.has(order.id)
        model[order.id] = order
        expect_answers(edit store, model, edit rng)
      }
      :put_rising => for _ in 0..15 {
        order = Order { id: next_id, price: 19, day: rng.below(20) }
        next_id += 1
        expect not store.put(order)
        model[order.id] = order
        expect_answers(edit store, model, edit rng)
      }
      :idle => for _ in 0..10 {
        store.advance_rebuild(1)
        expect_answers(edit store, model, edit rng)
      }
      :remove_some => for _ in 0..15 {
        id = rng.below(next_id)
        expect store.get(id) == model.get(id)
        expect store.remove(id) == (model.swap_remove(id) is not none)
        expect_answers(edit store, model, edit rng)
      }
      :purge => {
        purge_both(edit store, edit model, random_rectangle(edit rng))
        expect_answers(edit store, model, edit rng)
      }
      :commit => {
        store.commit()
        store.checkpoint_if_due()
        committed = model
      }
      :checkpoint => {
        store.commit()
        store.checkpoint()
        committed = model
      }
      :restart => {
        _ = take store
        store = open_store(:editing, cache_size)
        model = committed
      }
    }

    _ = store.check()
    area = random_rectangle(edit rng)
    expect store.size() == model.size and store.scan(area) == full_scan(model.values(), area)
    expect_sound(edit store, model, area)
  }
}

test "a check finds trees that disagree" {
  var store = create("db", 4, roomy_cache)
  _ = store.put(Order { id: 1, price: 1, day: 1 })
  store.catalog.ids.insert(edit store.pages, Order { id: each(1, 2), price: 2, day: 2 })
  expect store.check() fails Damaged { .. }
}

fn rising_order(n: Int) -> Order { Order { id: n, price: n, day: n * 7 % 20 } }

// Makes a balanced store whose prices are 0, 1, 2 and so on.
fn store_of(count: Size, capacity: Capacity = 4) -> Store {
  create("db", capacity, roomy_cache, [Rows.of(List.filled_by(count, rising_order))])
}

fn Store.is_rebuilding_root(self) -> Bool {
  @catalog.rebuild is some(rebuild) and rebuild.target == @catalog.root.branch_page()
}

test "answers stay right through every phase of a rebuild, and a restart resumes it" {
  var store = store_of(0), rng = random.new(1), model = Model(), phases = Set<Int>()
  for n in 0..150 {
    order = Order { id: n, price: n / 8, day: rng.below(20) }
    _ = store.put(order)
    model[n] = order
    expect_answers(edit store, model, edit rng)

    rebuild = copy store.catalog.rebuild else continue
    phase = match rebuild.phase {
      :copying(_) => 0
      :building(_) => 1
      :catching_up(_) => 2
    }

    if phases.add(phase) {
      store.commit()
      _ = take store
      store = open_store(:editing)
      expect store.catalog.rebuild == rebuild
      _ = store.check()
    }
  }

  expect phases.size == 3
}

test "a reader replays the log, however small its cache, and changes no file" {
  var store = store_of(0)
  for n in 0..40 {
    _ = store.put(rising_order(n))
    store.commit()
  }

  catalog = copy store.catalog
  _ = take store
  files = copy Fs.files
  var reader = open_store(:reading, each(1, 5, roomy_cache))
  expect reader.catalog == catalog
  _ = reader.check()
  reader.commit()
  expect Fs.files == files
}

test "a check finds damage to any page or commit in an open store's files" {
  var earlier = store_of(12)
  for n in 12..15 {
    _ = earlier.put(rising_order(n))
    earlier.commit()
  }

  // With the small cache, some changed pages go to the journal.
  _ = take earlier
  var store = open_store(:editing, each(3, roomy_cache))
  _ = store.check()

  // Every block and entry begins at a sector, with its checksum. Other sectors begin with zeros.
  name = each("db/pages", "db/journal")
  sectors = List.filled_by(Fs.files[name].size / 512, n => n * 512)
  starts = sectors.filter(at => Fs.files[name].load_le32(at) != 0)
  damaged = starts[each(0..starts.size)]
  Fs.files[name][damaged] ^= 1
  expect store.check() fails Damaged { .. }
}

test "a checkpoint is due once the log would take long to replay" {
  var store = store_of(0)
  _ = store.put(rising_order(1))
  store.commit()
  store.checkpoint_if_due()
  expect Fs.files["db/journal"].size > log_start

  store.steps_since_checkpoint = max_log_steps
  store.checkpoint_if_due()
  expect Fs.files["db/journal"].size == log_start
}

test "a purge that would take long to replay is committed by a checkpoint, and never logged" {
  var store = store_of(20)
  is_long = each(true, false)
  store.steps_since_checkpoint = max_log_steps - if is_long { 10 } else { 1000 }
  expect store.purge(Rectangle { prices: Range { low: 5, high: 14 }, days: everything }) == 10
  store.commit()
  expect store.pages.storage.journal.is_empty() == is_long

  _ = take store
  var reader = open_store(:reading)
  expect reader.count(everywhere) == 10
}

test "a rebuild gives way when a branch above it becomes lopsided" {
  // Thin both sides of the root from 40 orders, to 9 and 26, without the steps that edits take.
  // That leaves each side lopsided, and the root just within the limit.
  var store = store_of(80)
  for id in 0..54 {
    if 31 <= id < 40 { continue }
    store.apply_unnoticed(:remove(rising_order(id)))
  }

  store.choose_rebuild()
  store.advance_rebuild(12)
  dear = read_fork(edit store.pages, try store.catalog.root.branch_page()).dear
  expect store.catalog.rebuild?.target == dear.branch_page()

  _ = store.remove(31)  // The root now has 8 orders against 26.
  expect store.is_rebuilding_root()
  _ = store.check()

  store.advance_rebuild(1000)
  expect not store.is_rebuilding() and store.check().depth == 4
}

// Gives both trees an edit, without telling a rebuild or choosing one.
fn Store.apply_unnoticed(edit self, change: Edit) {
  @catalog.ids.apply(edit @pages, change)
  _ = @catalog.root.apply(edit @pages, change)
}

test "a check finds an id that both trees have twice" {
  var store = store_of(2)
  store.apply_unnoticed(:insert(Order { id: 1, price: 5, day: 0 }))
  expect store.check() fails Damaged { problem: "two orders have the id 1" }
}

test "a check finds a rebuild that's missing, too low, or behind without knowing it" {
  var store = store_of(80)
  for id in 0..30 { store.apply_unnoticed(:remove(rising_order(id))) }
  expect store.check() fails Damaged { problem: "a branch is due, and none is being rebuilt" }

  root = try store.catalog.root.branch_page()
  store.catalog.rebuild = Rebuild {
    target: try read_fork(edit store.pages, root).dear.branch_page(),
  }

  expect store.check() fails Damaged { problem: "a branch is being rebuilt below one that's due" }

  store.choose_rebuild()
  store.advance_rebuild(1)
  _ = store.check()
  store.apply_unnoticed(:remove(rising_order(30)))
  expect store.check() fails Damaged {
    problem: "the rebuild of the branch at page {root} has missed an edit",
  }
}

test "edits alone keep the tree shallow, when every order is the dearest yet" {
  var store = store_of(0, 8), deepest = 0
  for n in 0..1000 {
    _ = store.put(rising_order(n))
    if n % 50 == 0 {
      deepest = max(deepest, store.catalog.root.depth(edit store.pages))
    }
  }

  expect deepest <= 30  // With no rebuilds it would be 250.
  _ = store.check()
}

test "a store that's filled and emptied again reuses its pages" {
  var store = store_of(0), sizes = List<Int>()
  for _ in 0..3 {
    for n in 0..60 { _ = store.put(rising_order(n)) }
    for n in 0..60 { _ = store.remove(n) }
    store.advance_rebuild(1000)
    usage = store.check()
    expect usage.depth == 0 and usage.pages - usage.spare_pages == 2
    sizes.push(usage.pages)
  }

  expect sizes[2] == sizes[0]
}

fn Store.pages_in_use(edit self) -> Int {
  @advance_rebuild(Int.max_value())
  usage = @check()
  usage.pages - usage.spare_pages
}

test "days whose orders have gone leave a store not much larger than a new one" (seed: u32) {
  var rng = random.new(seed), store = store_of(0, 8), model = Model()

  // The days may run either way, with gaps, and now and then one's orders are never removed.
  (stride, kept_days) = (any_sign(edit rng) * (1 + rng.below(3)), 10 + rng.below(10))
  for n in 0..200 {
    for id in 2 * n..2 * n + 2 {
      model[id] = Order { id, price: rng.below(1000), day: n * stride }
      _ = store.put(model[id])
    }

    gone = n - kept_days
    if rng.below(40) == 0 { continue }
    for id in 2 * gone..2 * gone + 2 { _ = model.swap_remove(id) }
    if seed % 2 == 0 {
      _ = store.purge(Rectangle {
        prices: everything,
        days: Range { low: gone * stride, high: gone * stride },
      })
    } else {
      for id in 2 * gone..2 * gone + 2 { _ = store.remove(id) }
    }
  }

  var fresh = create("fresh", 8, roomy_cache, [Rows.of(model.values())])
  expect store.total(everywhere) == fresh.total(everywhere)
  expect store.pages_in_use() <= 3 * fresh.pages_in_use()
}

test "a count visits only a few pages, however many orders it counts" {
  var store = store_of(4000, 16)
  visits_before = store.pages.visits
  area = Rectangle { prices: Range { low: 3, high: 3992 }, days: Range { low: 1, high: 18 } }
  expect store.count(area) == full_scan(List.filled_by(4000, rising_order), area)

  // On two paths of 9 branches, each has a fork and two descents of at most 4 pages. The orders
  // themselves fill 286 pages.
  expect store.pages.visits - visits_before <= 2 * 9 * (1 + 2 * 4)
}

test "the pages of a list, laid end to end, are all of its orders" (seed: u32, count: u8) {
  var rng = random.new(seed)
  orders = random_orders(edit rng, count)
  var store = create("db", 4, roomy_cache, [Rows.of(orders)]), found = List<Order>()
  area = if seed % 4 == 0 { everywhere } else { random_rectangle(edit rng) }
  loop {
    page = store.list(area, Window { skip: found.size, limit: 1 + rng.below(9) })
    if page.orders.is_empty() { break }
    found.extend(page.orders)
  }

  expect found == full_list(orders, area, Window { skip: 0, limit: 1000 }).orders
}

// Reopens a store of rising orders, with each page of orders spoiled unless it has one of these.
fn with_only_pages_of(take store: Store, prices: [Int]) -> Store {
  for id in catalog_page..store.pages.header.page_count {
    :leaf(rows) = store.pages.read(id, page => copy page) else continue
    if not rows.list().any(order => prices.has(order.price)) {
      Fs.files["db/pages"][id * block.size] ^= 1
    }
  }

  _ = take store
  open_store(:reading)
}

test "a total reads no page of orders but the one at each end of its prices" {
  area = Rectangle { prices: Range { low: 33, high: 961 }, days: Range { low: 1, high: 18 } }
  var store = with_only_pages_of(store_of(1000, 8), [32, 961])
  expect store.total(area) == full_total(List.filled_by(1000, rising_order), area)

  // Four corners are counted and added up. Each has a path of 8 branches, with a fork and a descent
  // of at most 3 pages.
  expect store.pages.visits <= 1 + 8 * (8 * (1 + 3) + 1)
}

test "totals and lists are exact with extreme prices, as they come and go" (seed: u32, count: u8) {
  var rng = random.new(seed)
  prices = [Int.min_value(), Int.min_value() + 1, -1, 0, Int.max_value() - 1, Int.max_value()]
  orders = List.filled_by(count, id => Order { id, price: prices[rng.below(6)], day: rng.below(9) })
  var store = create("db", 4, roomy_cache, [Rows.of(orders)])
  var model = Map.of(orders, order => (order.id, order))
  for _ in 0..40 {
    order = Order { id: rng.below(40), price: prices[rng.below(6)], day: rng.below(9) }
    _ = store.put(order)
    model[order.id] = order

    area = Rectangle {
      prices: Range { low: prices[rng.below(4)], high: prices[rng.below(6)] },
      days: if rng.below(4) == 0 { everything } else { Range { low: rng.below(4), high: 7 } },
    }

    window = Window { skip: rng.below(model.size), limit: 3 }
    expect store.total(area) == full_total(model.values(), area)
    expect store.list(area, window) == full_list(model.values(), area, window)
  }

  _ = store.check()
}

test "a list reads just the pages of the orders that it gives, and the one at each end" {
  // With one day in twenty, most pages between two of its orders have none.
  days = each(Range { low: 7, high: 7 }, Range { low: 1, high: 18 })
  area = Rectangle { prices: Range { low: 33, high: 961 }, days }
  orders = List.filled_by(1000, rising_order)
  count = full_scan(orders, area)
  window = Window { skip: each(0, count / 2, count - 2, count), limit: each(0, 1, 5) }
  expected = full_list(orders, area, window)

  var store = with_only_pages_of(store_of(1000, 8), [32, 961] + expected.orders.map(o => o.price))
  expect store.list(area, window) == expected

  // Each order and corner has a path of 8 branches, with a fork and two descents of 2 pages.
  expect store.pages.visits <= 1 + (6 + window.limit) * (8 * (1 + 2 * 2) + 1)
}

test "a purge of more orders than it holds at a time removes them all, and logs just itself" {
  size = purge_batch.limit + each(-1, 0, 1, 1500)
  var store = store_of(size + 20, 32)
  var model = Map.of(List.filled_by(size + 20, rising_order), order => (order.id, order))
  area = Rectangle { prices: Range { low: 10, high: size + 9 }, days: everything }
  purge_both(edit store, edit model, area)
  expect store.size() == 20 and store.uncommitted == [Action.purge(area)]
  usage = store.check()

  // Redoing it changes the same pages.
  store.commit()
  catalog = copy store.catalog
  _ = take store
  var reader = open_store(:reading, each(5, roomy_cache))
  expect reader.catalog == catalog and reader.check() == usage
}

test "a purge that finds no orders changes no file" {
  var store = store_of(20)
  files = copy Fs.files
  area = each(
    Rectangle { prices: Range { low: 20, high: 30 }, days: everything },
    Rectangle { prices: Range { low: 15, high: 5 }, days: everything },
    Rectangle { prices: everything, days: Range { low: 15, high: 5 } },
  )

  expect store.purge(area) == 0 and store.size() == 20
  store.commit()
  store.close()
  expect Fs.files == files
}

test "a purge in any step of a rebuild removes just its orders, and leaks no page" {
  var store = store_of(48), rng = random.new(1)
  var model = Map.of(List.filled_by(48, rising_order), order => (order.id, order))
  for id in 0..17 {
    store.apply_unnoticed(:remove(rising_order(id)))
    _ = model.swap_remove(id)
  }

  store.choose_rebuild()
  expect store.is_rebuilding_root()
  store.advance_rebuild(each(0..70))

  prices = each(everything, Range { low: 20, high: 23 }, Range { low: 22, high: 47 })
  days = each(everything, Range { low: 5, high: 14 })
  purge_both(edit store, edit model, Rectangle { prices, days })
  _ = store.check()
  store.advance_rebuild(1000)
  _ = store.check()
  expect_answers(edit store, model, edit rng)
}

test "a purge that's misled by a wrong count fails, and removes nothing outside its rectangle" {
  var store = store_of(8)
  area = Rectangle { prices: Range { low: 0, high: 4 }, days: everything }
  expect store.count(area) == 5
  store.corners.note(:insert(rising_order(0)))
  expect store.purge(area) fails Damaged { problem: "order 5 is out of place" }
  expect store.get(5) == rising_order(5)
}

test "a purge of a few orders visits only a few pages" {
  var store = store_of(4000, 16)
  visits_before = store.pages.visits
  area = Rectangle { prices: Range { low: 2000, high: 2099 }, days: Range { low: 0, high: 0 } }
  expect store.purge(area) == 5

  // Each of six corners has a path of 9 branches, with a fork and a descent of at most 4 pages. An
  // order has one to be found and one to be removed, which also covers the tree by id.
  expect store.pages.visits - visits_before <= (6 + 2 * 5) * 9 * (1 + 4)
}

test "the catalog fits in its page while a branch of a trillion orders is being built" {
  large = 1 << 40
  first = Order { id: Int.min_value(), price: Int.max_value(), day: 2_932_896 }
  tree = Tree { sorting: :by_price, top: Child { first, size: large - 1, page: large - 1 } }
  node = Node { shape: :branch(large - 1), weight: large - 1 }

  // Each of its 33 levels holds a join, and either the cheap side or the task for the dear one.
  tasks = List.filled(33, Task.join(large - 1))
  builder = Builder {
    source: tree,
    tasks,
    built: List.filled(34, Built { node, dates: large - 1 }),
    merging: Merging { dates: large - 1, next_day: Int.min_value() },
  }

  rebuild = Rebuild { target: large, phase: :building(builder), to_insert: tree, to_remove: tree }
  catalog = Catalog { ids: tree, root: Node { ..node, heaviest_due: large }, rebuild }
  expect bytes.encode(Page.catalog(Box.of(catalog))).size <= block.max_payload
}

// Most orders are close together, so that pages hold many. A few are far off, and widen their
// pages.
fn mixed_order(edit rng: random.Rng, id: Int) -> Order {
  if rng.below(100) > 0 { return random_order(edit rng, id) }
  Order {
    id: (id << rng.below(48)) * any_sign(edit rng),
    price: rng.below(1 << rng.below(63)) * any_sign(edit rng),
    day: rng.below(2_000_000),
  }
}

fn any_sign(edit rng: random.Rng) -> Int { rng.below(2) * 2 - 1 }

test "full-sized pages are split as their numbers spread, however small the cache" {
  set_time_limit(120s)
  var rng = random.new(1)
  orders = List.filled_by(4000, id => random_order(edit rng, id))
  var model = Map.of(orders, order => (order.id, order))
  var store = create("db", max_capacity, each(1, roomy_cache), [Rows.of(orders)])
  for n in 0..600 {
    order = mixed_order(edit rng, rng.below(5000))
    expect store.put(order) == model.has(order.id)
    model[order.id] = order
    if n % 50 == 0 { expect_answers(edit store, model, edit rng) }
  }

  store.commit()
  store.close()
  var reopened = open_store(:editing)
  _ = reopened.check()
  expect reopened.total(everywhere) == full_total(model.values(), everywhere)
  expect reopened.catalog.ids.check(edit reopened.pages)
    == model.values().sorted_by(order => order.id)
}

// Lists the pivots and weights, from the root down.
fn outline(edit pages: Pager, node: Node) -> List<(Order?, Int)> {
  fork = read_fork(edit pages, node.branch_page() else return [(none, node.weight)])
  cheap = outline(edit pages, fork.cheap)
  [(some(fork.pivot), Int(node.weight))] + cheap + outline(edit pages, fork.dear)
}

test "a store that's made in slabs has the tree that one plain sort gives" (seed: u32, count: u8) {
  var rng = random.new(seed)
  orders = random_orders(edit rng, count)
  sorted = slabs.sort_by_id(batches_of(edit rng, orders))
  var store = Store(bulk.write_store(storage.create("db"), 4, sorted, each(1, 30)), roomy_cache)
  _ = store.check()
  expect_answers(edit store, Map.of(orders, order => (order.id, order)), edit rng)

  by_price = orders.sorted_by(order => (order.price, order.id))
  (plain, _) = Node.of_sorted(by_price, 4, page => store.pages.add(page))
  expected = outline(edit store.pages, plain)
  expect outline(edit store.pages, store.catalog.root) == expected
}

test "a conversion and a checkpoint keep each file's permissions" {
  mode = each(0o600, 0o660)
  each(Sample.first_killed, :third_killed).save()
  for name in io.list_names("db") { file_details.chmod("db/{name}", mode) }

  var store = open_store(:editing)
  expect store.remove(12)
  store.commit()
  store.close()
  for name in io.list_names("db") {
    details = try file_details.metadata("db/{name}", follow: false)
    expect details.mode & 0o777 == mode
  }
}

// Redoing a longer log than the sample's would make such edits, in memory.
test "a reader of a store with no sums answers rightly, whatever edits it redoes" (seed: u32) {
  sample = if seed % 2 == 0 { Sample.third_killed } else { :third_closed }
  sample.save()
  var store = open_store(:reading, if seed % 3 == 0 { 5 } else { roomy_cache })
  var model = Map.of(sample.orders(), order => (order.id, order))
  var rng = random.new(seed)
  for _ in 0..40 {
    window = Window { skip: 0, limit: 1000 }
    expect store.total(everywhere) == full_total(model.values(), everywhere)
    expect store.list(everywhere, window) == full_list(model.values(), everywhere, window)
    expect_answers(edit store, model, edit rng)

    order = random_order(edit rng, rng.below(60))
    _ = store.put(order)
    model[order.id] = order
  }

  _ = store.check()
}

test "a store with no sums is given them as it's opened for editing, and keeps its capacity" {
  sample = each(Sample.third_killed, :third_closed)
  sample.save()
  _ = open_store(:editing, each(1, roomy_cache))

  var store = open_store(:reading)
  expect store.pages.has_sums() and store.pages.capacity() == 4 and store.check().spare_pages == 0
  expect store.catalog.ids.check(edit store.pages) == sample.orders()
}
