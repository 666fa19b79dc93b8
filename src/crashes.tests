// Stops a session at each of its writes, and harms its files in ways that the fake disk doesn't.
import file_details
import io
import random
import system { FakeDisk }
import ./block { Damaged }
import ./helpers { everywhere, files_in, open_store, roomy_cache }
import ./orders { Order }
import ./rows { Rows }
import ./samples { Sample }
import ./storage { Access, Refusal }
import ./store { Store }

with Fs, Disk, FileInfo, FileControl = FakeDisk.new()

// The store that a session begins with.
type Origin =
  | closed
  | killed
  | unrenamed
  | first_format
  | second_format
  | third_format
  | fourth_format

fn set_up(origin: Origin) {
  match origin {
    :closed => store.create("db", 4, roomy_cache).close()
    :killed => {
      var killed = store.create("db", 4, roomy_cache)
      for id in 0..2 { add(edit killed, id) }
    }
    :unrenamed => {
      set_up(:closed)
      io.rename("db/pages", "db/pages.new")
    }
    :first_format => Sample.first_killed.save()
    :second_format => Sample.second_killed.save()
    :third_format => Sample.third_killed.save()
    :fourth_format => Sample.fourth_sealed.save()
  }
}

// The session's orders have ids from this up, and no other order does.
const first_id = 100
const edit_count = 3

fn add(edit opened: Store, id: Int) {
  _ = opened.put(Order { id, price: id, day: 0 })
  opened.commit()
}

// How many orders a store began with, and how many more a session had answered when it was stopped.
data Stopped { began_with: Int, answered: Int }

// Runs a session, and has the disk take a snapshot after this many of its changes. Returns
// none if it made fewer.
fn run_session(changes: Int, cache_size: Size) -> Stopped? {
  began_with = size_of(:reading)
  Fs.snapshot_at = changes
  var opened = open_store(:editing, cache_size), answered = 0
  for n in 0..edit_count {
    add(edit opened, first_id + n)
    if not Fs.has_snapshot() { answered += 1 }
  }

  opened.close()
  if not Fs.has_snapshot() { return none }
  expect changes < most_changes
  Stopped { began_with, answered }
}

// No session makes this many changes.
const most_changes = 300

// Opens and checks the store, and counts its orders.
fn size_of(access: Access) -> Int {
  found = storage.open("db", access)
  if found is :first_format(source, _) and access is :reading { return source.size() }

  var opened = store.open(found, roomy_cache)
  _ = opened.check()
  opened.count(everywhere)
}

type Harm = kept | lost | wiped | garbled

// Cuts the power, and gives each block that wasn't yet synced the harm that's chosen for it.
fn cut_power(choose: fn() -> Harm) {
  written = io.list("db").map(entry => (entry, io.read("db/{entry.name}")))
  Disk.restart(0)
  var rng = random.new(1)
  for (entry, contents) in written {
    stat = io.stat("db/{entry.name}") else continue
    if not stat.is_same_file(entry.stat) { continue }

    synced = io.read("db/{entry.name}")
    file = io.open_to_write("db/{entry.name}")
    for start in 0..contents.size by block.size {
      unsynced = contents[start..].first_items(block.size)
      if synced.slice(start, start + unsynced.size) == unsynced { continue }
      match choose() {
        :kept => file.write_at(start, unsynced)
        :lost => {}
        :wiped => file.write_at(start, List.filled(block.size, u8(0)))
        :garbled => file.write_at(start, List.filled_by(block.size, _ => u8(rng.below(256))))
      }
    }
  }
}

test "a power cut that harms whole blocks loses no answered edit, and isn't taken for damage" {
  set_up(each(Origin.all))

  // With the small cache, changed pages go to the journal, and a commit is a checkpoint.
  changes = each(0..=most_changes)
  stopped = run_session(changes, cache_size: each(1, roomy_cache)) else return
  for round in 0..8 {
    with Fs, Disk, FileInfo, FileControl = Fs.at_snapshot() {
      // Every block is harmed in each way, and then each has its own.
      var rng = random.new(changes * 8 + round)
      cut_power(() => Harm.all.get(round) else Harm.all[rng.below(Harm.all.size)])

      size = size_of(:reading)
      expect stopped.answered <= size - stopped.began_with <= stopped.answered + 1
      expect size_of(:editing) == size
    }
  }
}

// A power cut may keep any of the changes to a folder's names, and each seed keeps a different set.
const power_cut_seeds = 64

test "whichever names a power cut keeps, a store is as it was, or is the whole new one" {
  earlier: Origin? = each(none, :first_format, :second_format, :third_format, :fourth_format)
  is_conversion = earlier is not none
  if earlier is some(origin) { set_up(origin) }
  size = if is_conversion { size_of(:reading) } else { 3 }

  changes = each(0..=80)
  Fs.snapshot_at = changes
  if is_conversion {
    _ = open_store(:editing)
  } else {
    orders = List.filled_by(size, id => Order { id, price: id, day: 0 })
    _ = store.create("db", 4, roomy_cache, [Rows.of(orders)])
  }

  was_finished = not Fs.has_snapshot()
  expect was_finished or changes < 80
  for seed in 0..power_cut_seeds {
    with Fs, Disk, FileInfo, FileControl = Fs.at_snapshot() {
      Disk.restart(seed)
      found = size_of(:reading) catch Refusal.no_store {
        expect not is_conversion and not was_finished
        continue
      }

      expect found == size and size_of(:editing) == size
    }
  }
}

// A journal is cut to this size, or these of its blocks are wiped.
type Loss = cut(size: Size) | wipe(blocks: List<Int>)

// For each block: cuts at it and in it, and wipes it alone, with all that follow, and with some.
fn losses(journal_size: Size, edit rng: random.Rng) -> List<Loss> {
  blocks = List.filled_by(journal_size.ceil_div(block.size), n => n)
  var found = List<Loss>()
  for n in blocks {
    found.extend([:cut(n * block.size), :cut(n * block.size + rng.below(64))])
    found.extend([:wipe([n]), :wipe(blocks[n..].list())])
    found.push(:wipe([n] + blocks[1..].filter(_ => rng.below(2) == 0)))
  }

  found
}

fn suffer(loss: Loss) {
  edit journal = Fs.files["db/journal"]
  match loss {
    :cut(size) => journal.truncate(size)
    :wipe(blocks) => for n in blocks { journal[n * block.size..][..block.size].fill(0) }
  }
}

// Returns none if the store is reported as damaged, which has to leave its files as they were.
fn size_unless_damaged(access: Access) -> Int? {
  files = copy Fs.files
  size_of(access) catch Damaged { .. } {
    expect Fs.files == files
    return none
  }
}

test "damage to a journal that loses any commit but the last is reported, and changes no file" {
  set_time_limit(120s)
  origin = each(Origin.all)
  set_up(origin)
  changes = each(0..=most_changes)
  stopped = run_session(changes, cache_size: each(1, roomy_cache)) else return

  // An earlier release's store has this protection from its next edit.
  if origin is :first_format | :second_format and stopped.answered == 0 { return }

  // If each block is kept, that's as a kill would leave it.
  harm = each(Harm.kept, :garbled)
  with Fs, Disk, FileInfo, FileControl = Fs.at_snapshot() {
    cut_power(() => harm)
    whole_size = size_of(:reading)
    var rng = random.new(changes)
    for loss in losses(Fs.files["db/journal"].size, edit rng) {
      with Fs, Disk, FileInfo, FileControl = Fs.at_snapshot() {
        suffer(loss)
        size = size_unless_damaged(:reading)
        expect size is none or size == whole_size or size == whole_size - 1
        expect size_unless_damaged(:editing) == size
      }
    }
  }
}

test "no run in a copy changes the original, whatever state it was in and whichever files they share" {
  set_up(each(Origin.all))
  _ = run_session(each(0..=most_changes), cache_size: roomy_cache) else return
  with Fs, Disk, FileInfo, FileControl = Fs.at_snapshot() {
    size = size_of(:reading)
    io.rename("db", "original")
    original = files_in("original")
    io.make_folders("db")
    for (name, contents) in original {
      if each(true, false) {
        file_details.make_hard_link("original/{name}", "db/{name}")
      } else {
        io.save("db/{name}", contents)
      }
    }

    expect size_of(:reading) == size
    _ = storage.create("db") catch Refusal(_) {}
    {
      var opened = open_store(:editing)
      add(edit opened, -1)
      opened.close()
    } catch Refusal(_) {}

    expect files_in("original") == original

    // Once nothing is shared, it's a store like any other.
    io.remove_tree("db")
    io.rename("original", "db")
    expect size_of(:editing) == size
  }
}
