import random
import system { FakeDisk }
import ./helpers { full_scan, random_order, random_rectangle }

with Fs, Disk, FileInfo, FileControl = FakeDisk.new()

const roomy_cache = 100_000

type Model = Map<Int, Order>

fn expect_counts(edit store: Store, model: Model, edit rng: random.Rng) {
  orders = model.values()
  for _ in 0..3 {
    area = random_rectangle(edit rng)
    expect store.count(area) == full_scan(orders, area)
  }
}

type Step = put_some | remove_some | commit | restart
type Steps = List<Step> where it.size <= 24

test "a store agrees with a map, and a restart goes back to its last commit" (
  seed: u32,
  steps: Steps,
) {
  var rng = random.new(seed), model = Model(), committed = Model()
  var store = create("db", 4, 40)
  for step in steps {
    match step {
      :put_some => for _ in 0..10 {
        order = random_order(edit rng, rng.below(80))
        expect store.put(order) == model.has(order.id)
        model[order.id] = order
        expect_counts(edit store, model, edit rng)
      }
      :remove_some => for _ in 0..15 {
        id = rng.below(80)
        expect store.get(id) == model.get(id)
        expect store.remove(id) == (model.swap_remove(id) is not none)
        expect_counts(edit store, model, edit rng)
      }
      :commit => {
        store.commit()
        store.checkpoint_if_due()
        committed = model
      }
      :restart => {
        _ = take store
        store = open("db", is_editing: true, cache_size: 40)
        model = committed
      }
    }

    _ = store.check()
    area = random_rectangle(edit rng)
    expect store.size() == model.size and store.scan(area) == full_scan(model.values(), area)
  }
}

test "a check finds trees that disagree" {
  var store = create("db", 4, roomy_cache)
  _ = store.put(Order { id: 1, price: 1, day: 1 })
  store.catalog.ids.insert(edit store.pages, Order { id: each(1, 2), price: 2, day: 2 })
  expect store.check() fails Damaged { .. }
}
