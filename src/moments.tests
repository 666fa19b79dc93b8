// Puts a store together from files and blocks that it had at different moments.
import io
import random
import system { FakeDisk }
import ./block { Damaged }
import ./helpers {
  everywhere, full_total, open_storage, open_store, random_order, random_orders, random_rectangle,
  roomy_cache,
}
import ./orders { Order, Rectangle, Window }
import ./rows { Rows }
import ./slabs
import ./storage
import ./store { Store }

with Fs, Disk, FileInfo, FileControl = FakeDisk.new()

// A store's files, and the orders that they hold. An unfinished checkpoint is replacing some pages,
// so what the page file has for those doesn't matter.
data State { journal: List<u8>, pages: List<u8>, orders: List<Order>, replaced: List<Int> }

fn this_state() -> State {
  (journal, pages) = (io.read("db/journal"), io.read("db/pages"))
  files = open_storage(:reading)
  replaced = List
    .filled_by(pages.size / block.size, id => id)
    .filter(id => files.journal.read(id) is not none)
  orders = open_store(:reading).list(everywhere, Window { skip: 0, limit: 1000 }).orders
  State { journal, pages, orders, replaced }
}

fn put_back(journal: [u8], pages: [u8]) {
  io.save("db/journal", journal)
  io.save("db/pages", pages)
}

// Runs some sessions, and returns a moment during each and one after it. The last begins again from
// the first moment, as a restored backup would.
fn history(edit rng: random.Rng) -> List<State> {
  store.create("db", 4, roomy_cache, [Rows.of(random_orders(edit rng, 20))]).close()
  var moments: List<State> = [this_state()]
  for session in 0..3 {
    if session == 2 { put_back(moments[0].journal, moments[0].pages) }
    var opened = open_store(:editing)
    for _ in 0..1 + rng.below(3) {
      _ = opened.put(random_order(edit rng, rng.below(22)))
      if rng.below(4) == 0 { _ = opened.purge(random_rectangle(edit rng)) }
      opened.commit()
    }

    Fs.snapshot_at = rng.below(12)
    opened.close()
    with Fs, Disk, FileInfo, FileControl = Fs.at_snapshot() { moments.push(this_state()) }
    moments.push(this_state())
  }

  moments
}

// Which of a page file's blocks come from the other moment.
type Share = one | first_part | last_part | all_but_first | whole

fn Share.has(self, id: Int, chosen: Int) -> Bool {
  match self {
    :one => id == chosen
    :first_part => id <= chosen
    :last_part => id >= chosen
    :all_but_first => id > 0
    :whole => true
  }
}

// Returns false if the store is reported as damaged.
fn is_usable(work: fn() fails Damaged | io.Error | storage.Refusal | slabs.RepeatedId) -> Bool {
  work() catch Damaged { .. } { return false }
  true
}

fn expect_answers(edit opened: Store, orders: [Order], area: Rectangle) {
  total = opened.total(area)
  expect total == full_total(orders, area)
  scanned = opened.scan(area)
  expect scanned == total.count
}

test "a page from another moment is reported, and is never used for an answer" (seed: u32) {
  var rng = random.new(seed)
  moments = history(edit rng)
  for _ in 0..30 {
    (own, other) = (moments[rng.below(moments.size)], moments[rng.below(moments.size)])
    size = min(own.pages.size, other.pages.size) / block.size
    (share, chosen) = (Share.all[rng.below(Share.all.size)], rng.below(size))
    var pages = copy own.pages, is_mixed = false
    for id in 0..size {
      stray = other.pages.chunk(id, block.size)
      if not share.has(id, chosen) or stray == own.pages.chunk(id, block.size) { continue }
      pages[id * block.size..][..block.size].copy_from(stray)
      if not own.replaced.has(id) { is_mixed = true }
    }

    put_back(own.journal, pages)
    area = random_rectangle(edit rng)
    _ = is_usable(() => {
      var reader = open_store(:reading)
      expect_answers(edit reader, own.orders, area)
    })

    passes = is_usable(() => { _ = open_store(:reading).check() })
    expect if is_mixed { not passes } else { passes or pages != own.pages }

    // Nor does an edit build on such a page, or pass it off as the latest.
    added = random_order(edit rng, -1)
    _ = is_usable(() => {
      var editor = open_store(:editing)
      _ = editor.put(added)
      editor.commit()
      editor.close()

      var reader = open_store(:reading)
      expect_answers(edit reader, own.orders + [added], area)
      _ = reader.check()
      expect not is_mixed
    })
  }
}
