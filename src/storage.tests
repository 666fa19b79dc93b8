import file_details
import random
import sim
import system { FakeDisk }
import tasks
import ./helpers { files_in, log_start, open_storage, run_of }

with Fs, Disk, FileInfo, FileControl = FakeDisk.new()

// The pages, and then the entries that they don't have yet.
fn Storage.texts(edit self) -> List<Text> {
  List.filled_by(@journal.page_count(), id => @read(id).payload().utf8_lossy())
    + @journal.entries().map(entry => entry.utf8_lossy())
}

fn Storage.save(edit self, texts: [Str]) {
  @write(run_of(texts))
  @checkpoint()
}

fn draft_of(texts: [Str]) -> Draft {
  var draft = create("db")
  draft.write(0, run_of(texts))
  draft
}

fn create_with(texts: [Str]) { _ = draft_of(texts).publish(texts.size) }

test "a reader sees commits that are still in the journal, and changes nothing" {
  create_with(["a", "b"])
  var storage = open_storage(:editing)
  storage.log("entry")
  storage.write(run_of(["c"]))
  is_sealed = each(true, false)
  if is_sealed { storage.journal.seal() }
  _ = take storage

  files = copy Fs.files
  expected: List<Text> = if is_sealed { ["c", "b"] } else { ["a", "b", "entry"] }
  expect open_storage(:reading).texts() == expected
  expect Fs.files == files

  expect open_storage(:editing).texts() == expected
  expect Fs.files["db/journal"].size == log_start + if is_sealed { 0 } else { block.size }
}

test "a check passes a page that a checkpoint tore, since the journal has it" {
  create_with(["a", "b"])
  var storage = open_storage(:editing)
  storage.write(run_of(["c"]))
  storage.journal.seal()
  _ = take storage

  Fs.files["db/pages"][20] ^= 1
  open_storage(:reading).check()
  Fs.files["db/pages"][block.size + 20] ^= 1
  expect open_storage(:reading).check() fails Damaged { .. }
}

test "a store exists once its draft is published" {
  expect open_storage(:reading) fails Refusal.no_store
  _ = draft_of(["unfinished", "draft"])
  expect open_storage(each(Access.reading, :editing)) fails Refusal.no_store
  create_with(["a"])
  expect open_storage(:reading).texts() == ["a"]
  expect create("db") fails Refusal.store_exists
}

test "a reader reads a draft that has its journal, and leaves the renaming to an editor" {
  create_with(["a"])
  if each(true, false) { remove_stamp() }
  io.rename("db/pages", "db/pages.new")
  files = copy Fs.files
  expect open_storage(:reading).texts() == ["a"] and Fs.files == files
  expect open_storage(:editing).texts() == ["a"] and not io.exists("db/pages.new")
}

test "a power cut doesn't undo what a reader saw, even if its writer was killed before the sync" {
  create_with(["a"])
  empty = io.read("db/journal")
  var storage = open_storage(:editing)
  storage.log("entry")
  _ = take storage

  // This leaves the file as it would be just after the entry was written.
  logged = io.read("db/journal")
  io.save("db/journal", empty)
  io.open_to_write("db/journal").write_at(empty.size, logged[empty.size..])

  expect open_storage(:reading).texts() == ["a", "entry"]
  Disk.restart(each(0..8))
  expect open_storage(:reading).texts() == ["a", "entry"]
}

test "readers share a store, and an editor has it alone" {
  create_with(["a"])
  reader = open_storage(:reading)
  expect open_storage(:reading).texts() == ["a"]
  expect open_storage(:editing) fails Refusal.in_use
  _ = take reader

  _editor = open_storage(:editing)
  expect open_storage(:reading) fails Refusal.in_use
}

// Has the store open for this long. Returns whether it got in.
fn use_for(access: Access, time: Duration) -> Bool {
  _storage = open_storage(access) catch Refusal.in_use { return false }
  _ = tasks.sleep(time)
  true
}

// Three loops of runs overlap for 12 s, and another run starts a second in. Returns how long that
// one waited, or none if it gave up.
fn wait_among(loops: Access, stay: Duration, access: Access) -> Duration? {
  (waited, _) = tasks.all(
    () => {
      _ = tasks.sleep(1s)
      began = Clock.monotonic()
      if use_for(access, 0s) { some(Clock.monotonic() - began) } else { none }
    },
    () => tasks.map_index(3, n => {
      _ = tasks.sleep(stay * n / 3)
      end = Clock.monotonic() + 12s
      while Clock.monotonic() < end { _ = use_for(loops, stay) }
    }),
  )

  waited
}

test "readers that run back to back don't keep an editor out" {
  create_with(["a"])
  expect wait_among(loops: :reading, stay: 250ms, access: :editing) is some(waited)
    and waited < 300ms
}

test "editors that run back to back don't keep a reader out" {
  // Once its turn has come, it races the next editor for the lock. A fixed delay would rig that.
  sim.set_max_delay(0ms)
  create_with(["a"])
  expect wait_among(loops: :editing, stay: 20ms, access: :reading) is some(waited) and waited < 1s
}

test "a reader needs no permission to write, even to wait for an editor" {
  create_with(["a"])
  expect try_to_log("entry")
  for name in io.list_names("db") { file_details.chmod("db/{name}", 0o444) }
  file_details.chmod("db", 0o555)

  // The editor waits for the first reader, and gives up.
  files = copy Fs.files
  plans = [(Access.reading, 0s, 11s), (Access.editing, 100ms, 0s), (Access.reading, 1s, 0s)]
  visits = tasks.map(plans, ((access, began, stay)) => visit(access, began, stay))
  expect visits.map(run => run.got_in) == [true, false, true] and Fs.files == files
  expect 0s <= visits[2].waited_until - visits[1].waited_until < 5ms
}

// A run waits from `began` until `waited_until`. If it got in, it has the store until `ended`.
data Visit {
  access: Access,
  began: Duration,
  waited_until: Duration,
  ended: Duration,
  got_in: Bool,
}

fn visit(access: Access, began: Duration, stay: Duration) -> Visit {
  start = Clock.monotonic()
  _ = tasks.sleep(began)
  got_in = use_for(access, stay)
  ended = Clock.monotonic() - start
  Visit { access, began, waited_until: if got_in { ended - stay } else { ended }, ended, got_in }
}

// Whether this run is one that another may have to wait for.
fn Visit.may_delay(self, other: Visit) -> Bool {
  @access is :editing or (other.access is :editing and @began < other.began)
}

// How late a run may be in noticing that its turn has come.
const slack = 100ms

test "each run waits only for editors and earlier readers, and for 10 s at most" (seed: u32) {
  create_with(["a"])

  // No two begin together, and a few stay so long that others give up.
  var rng = random.new(seed)
  plans = List.filled_by(7, n => {
    stay = if rng.below(30) == 0 { 10.5s } else { 50ms * (1 + rng.below(8)) }
    (
      if rng.below(3) == 0 { Access.editing } else { :reading },
      50ms * rng.below(15) + 5ms * n,
      stay,
    )
  })

  visits = tasks.map(plans, ((access, began, stay)) => visit(access, began, stay))
  for run in visits {
    waited = run.waited_until - run.began
    expect waited <= 10s + slack and (run.got_in or waited >= 10s)

    others = visits.filter(other => other.began != run.began)
    for n in 1..waited.ms() / slack.ms() {
      now = run.began + slack * n
      expect others.any(other => other.may_delay(run) and other.began <= now < other.ended + slack)
    }

    if run.access is :reading { continue }
    for other in others.filter(other => other.got_in) {
      if run.got_in {
        expect other.ended <= run.waited_until or other.waited_until >= run.ended
      }

      if other.access is :reading and other.began > run.began {
        expect other.waited_until >= run.waited_until
      }
    }
  }
}

test "a missing journal, or a page file of the wrong size, is damage" {
  create_with(["a", "b"])
  match each(0..3) {
    0 => io.remove("db/journal")
    1 => Fs.files["db/pages"].truncate(block.size)
    else => Fs.files["db/pages"].grow_by(block.size, 0)
  }

  expect open_storage(each(Access.all)) fails Damaged { .. }
  expect create("db") fails Damaged { .. }
}

// Returns whether the commit was confirmed.
fn try_to_save(texts: [Str]) -> Bool {
  var storage = open_storage(:editing) catch _ { return false }
  storage.save(texts) catch _ { return false }
  true
}

test "a power cut at any point leaves the old pages or the new ones" {
  create_with(["a", "b"])
  Disk.power_loss_after = each(0..20)
  was_confirmed = try_to_save(["c", "d", "e"])
  Disk.restart(each(0..4))

  found = open_storage(:reading).texts()
  expect found == ["c", "d", "e"] or (found == ["a", "b"] and not was_confirmed)
  expect open_storage(:editing).texts() == found
}

test "a later run doesn't build on what a failed sync lost" {
  create_with(["a", "b"])
  Fs.failing_changes = [each(0..12)]
  _ = try_to_save(["c", "d", "e"])
  Fs.failing_changes = []

  Disk.power_loss_after = each(0..24)
  was_confirmed = try_to_save(["f"])
  Disk.restart(each(0..2))

  found = open_storage(:reading).texts()
  expect found == ["f", "b"]
    or found == ["f", "d", "e"]
    or (not was_confirmed and (found == ["a", "b"] or found == ["c", "d", "e"]))
}

test "a reader doesn't see a commit whose sync failed" {
  create_with(["a"])
  var storage = open_storage(:editing)
  Fs.failing_syncs = 1
  if each(true, false) {
    expect storage.save(["b"]) fails io.Error { .. }
  } else {
    expect storage.log("b") fails io.Error { .. }
  }

  _ = take storage
  expect open_storage(:reading).texts() == ["a"]
}

// Returns whether the commit was confirmed.
fn try_to_log(entry: Str) -> Bool {
  var storage = open_storage(:editing) catch _ { return false }
  storage.log(entry) catch _ { return false }
  true
}

test "a power cut that garbles an entry leaves the earlier ones" {
  create_with(["a"])
  var storage = open_storage(:editing)
  storage.log("first")
  Disk.garbles_torn_writes = true
  Disk.power_loss_after = each(0..4)
  long = "long".repeat(each(1, 2000))
  storage.log(long) catch _ {}
  was_confirmed = storage.journal.log_end > log_start + block.size
  _ = take storage
  Disk.restart(each(0..8))

  found = open_storage(:reading).texts()
  expect found == ["a", "first", long] or (found == ["a", "first"] and not was_confirmed)
  expect open_storage(:editing).texts() == found
}

test "a later entry doesn't build on one that a failed sync lost" {
  create_with(["a"])
  Fs.failing_changes = [each(0..5), each(0..5)]
  _ = try_to_log("first")
  Fs.failing_changes = []

  Disk.power_loss_after = each(0..12)
  was_confirmed = try_to_log("second")
  Disk.restart(each(0..2))

  found = open_storage(:reading).texts()
  expect found == ["a", "second"]
    or found == ["a", "first", "second"]
    or (not was_confirmed and (found == ["a"] or found == ["a", "first"]))
}

// Each of these changes a store's files.
type Change = log | save

fn Storage.make(edit self, change: Change, text: Str) {
  match change {
    :log => @log(text)
    :save => @save([text])
  }
}

test "a run changes only the store that it opened, whenever another takes its name" {
  create_with(["other", "store"])
  io.rename("db", "other")
  other = files_in("other")

  // The stores change places before one of the run's four steps.
  swap_at = each(0..4)
  draft = draft_of(["a"])
  if swap_at == 0 { swap_stores() }
  var storage = draft.publish(1)
  for step in 1..4 {
    if swap_at == step { swap_stores() }
    storage.make(each(Change.all), "{step}")
  }

  written = storage.texts()
  _ = take storage
  expect files_in("db") == other
  swap_stores()
  expect open_storage(:reading).texts() == written
}

fn swap_stores() {
  io.rename("db", "aside")
  io.rename("other", "db")
  io.rename("aside", "other")
}

test "a run never overwrites files that were moved into its folder" {
  create_with(["other", "store"])
  io.rename("db", "other")
  other = files_in("other")
  create_with(["a"])
  var storage = open_storage(:editing)
  for name in io.list_names("db") {
    io.rename("db/{name}", "old_{name}")
    io.rename("other/{name}", "db/{name}")
  }

  storage.log("entry")
  expect storage.save(["b"]) fails io.Error { reason: :changed, .. }
  expect files_in("db") == other
}

test "a run doesn't mix its pages into a backup that was copied over its files" {
  create_with(["a", "b"])
  backup = files_in("db")
  var storage = open_storage(:editing)
  storage.save(["c", "d"])
  for (name, contents) in backup { io.open_to_write("db/{name}").write_at(0, contents) }

  for _ in 0..2 {
    expect storage.log("entry") fails io.Error { reason: :changed, .. }
  }

  expect storage.save(["e"]) fails io.Error { reason: :changed, .. }
  _ = take storage
  expect open_storage(each(Access.all)).texts() == ["a", "b"]
}

test "damage to a checkpoint's journal is reported, once the page file has been changed" {
  create_with(["a", "b"])
  var storage = open_storage(:editing)
  storage.log("entry")
  storage.write(run_of(["c", "d"]))
  storage.journal.seal()
  var left = io.read("db/journal")
  storage.empty_journal()
  _ = take storage

  // It was killed before it replaced the journal, and then a bit of page 1 flipped there.
  left[log_start + 2 * block.size + 20] ^= 1
  io.save("db/journal", left)
  expect open_storage(each(Access.all)) fails Damaged { .. }
}

// Returns none if the store is reported as damaged.
fn texts_unless_damaged(access: Access) -> List<Text>? {
  open_storage(access).texts() catch Damaged { .. } { return none }
}

// Pages 0 and 2 aren't neighbors, so a checkpoint can stop between them.
fn Storage.save_ends(edit self, first: Str, last: Str) {
  @write(run_of([first]))
  @write(run_of([last], first: 2))
  @checkpoint()
}

test "wherever a checkpoint stops, no damage to its journal gives a mix of two commits" {
  create_with(["a", "b", "c"])
  var storage = open_storage(:editing)
  storage.log("entry")
  Disk.power_loss_after = each(0..12)
  storage.save_ends("d", "e") catch _ {}
  _ = take storage
  Disk.restart(each(0..8))

  // Each block after the log's is flipped, or cut off with all that follows.
  at = log_start + each(1..4) * block.size
  if at >= Fs.files["db/journal"].size { return }
  if each(true, false) {
    Fs.files["db/journal"][at] ^= 1
  } else {
    Fs.files["db/journal"].truncate(at)
  }

  found = texts_unless_damaged(each(Access.all)) else return
  expect found == ["a", "b", "c", "entry"] or found == ["d", "b", "e"]
}

test "a page file that an earlier release left with no stamp is read, and then gets one" {
  create_with(["a", "b"])
  remove_stamp()
  expect open_storage(:reading).texts() == ["a", "b"]

  earlier = io.read("db/journal")
  expect try_to_save(["c"]) and open_storage(:reading).texts() == ["c", "b"]
  io.save("db/journal", earlier)
  expect open_storage(:reading) fails Damaged { .. }
}

test "a page file is only read with its own journal" {
  // These are two stores, each before and after a checkpoint.
  var copies = List<(List<u8>, List<u8>)>()
  for _ in 0..2 {
    io.remove_tree("db")
    create_with(["a", "b"])
    var storage = open_storage(:editing)
    for _ in 0..2 {
      storage.log("entry")
      copies.push((io.read("db/pages"), io.read("db/journal")))
      storage.save(["a", "c"])
    }
  }

  (pages_from, journal_from) = (each(0..4), each(0..4))
  io.save("db/pages", copies[pages_from].0)
  io.save("db/journal", copies[journal_from].1)
  expect (texts_unless_damaged(each(Access.all)) is none) == (pages_from != journal_from)
}

test "a draft that a killed run left doesn't replace a store that's then put in its folder" {
  create_with(["a", "b"])
  io.rename("db", "backup")
  _ = draft_of(["unfinished"])
  for name in io.list_names("backup") { io.rename("backup/{name}", "db/{name}") }

  expect open_storage(:editing).texts() == ["a", "b"]
}

// What a store's journal can hold when no run has it open.
type Pending = nothing | entry | seal

test "no other store's draft changes what a store holds, however far either had got" {
  // The draft is shorter than the store, as long or longer, and may not have its stamp yet.
  create_with(["x", "y", "z"])
  if each(true, false) { remove_stamp() }
  stray = io.read("db/pages")[..each(0..4) * block.size].list()
  io.remove_tree("db")

  create_with(["a", "b"])
  if each(true, false) { remove_stamp() }
  var storage = open_storage(:editing)
  match each(Pending.all) {
    :nothing => {}
    :entry => storage.log("entry")
    :seal => {
      storage.write(run_of(["c"]))
      storage.journal.seal()
    }
  }

  held = storage.texts()
  _ = take storage
  io.save("db/pages.new", stray)
  expect open_storage(:reading).texts() == held and open_storage(:editing).texts() == held
  expect try_to_save(["d"]) and open_storage(:reading).texts() == ["d", "b"]
}

// Leaves a new store with no stamp and no checksums, as one in the third or fourth format may be.
fn remove_stamp() {
  file = io.open_to_write("db/pages")
  file.write_at(0, Block(0, block.read_page(file, 0, 0, none).payload()).bytes)
  _ = journal.start(
    io.Folder.open_to_edit("db"),
    file.size() / block.size,
    journal.new_salt(),
    none,
  )
}

test "an earlier page file is refused beside an unfinished checkpoint, and no file is changed" {
  create_with(["a", "b"])
  saved = io.read("db/pages")
  var storage = open_storage(:editing)
  storage.save(["c", "d"])
  storage.write(run_of(["e"]))
  storage.journal.seal()
  _ = take storage

  io.save("db/pages", saved)
  files = copy Fs.files
  expect open_storage(each(Access.all)) fails Damaged { .. }
  expect Fs.files == files
}

test "a page from another moment is found anywhere in a store that has grown past 1,000 pages" {
  create_with(List.filled(990, "first"[..]))
  var storage = open_storage(:editing)
  storage.save(List.filled(2010, "second"[..]))
  saved = io.read("db/pages")
  _ = take storage

  id = each(1, 999, 1000, 2009)
  storage = open_storage(:editing)
  storage.write(run_of(["third"], first: id))
  storage.save(["third"])
  _ = take storage
  expect open_storage(:reading).read(id).payload() == "third".bytes
  open_storage(:reading).check()

  Fs.files["db/pages"][id * block.size..][..block.size].copy_from(saved.chunk(id, block.size))
  expect open_storage(each(Access.all)).read(id) fails Damaged { .. }
}
