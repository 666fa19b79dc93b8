import system { FakeDisk }

with Fs, Disk, FileInfo, FileControl = FakeDisk.new()

fn Storage.texts(self) -> List<Text> {
  List.filled_by(@journal.page_count(), id => @read(id).payload().utf8_lossy())
}

fn Storage.save(edit self, texts: [Str]) {
  for id, text in texts { @write(id, text) }
  @commit()
}

fn draft_of(texts: [Str]) -> Draft {
  draft = create("db")
  var run = Run {}
  for id, text in texts { run.add(id, text) }
  draft.write(0, run)
  draft
}

fn create_with(texts: [Str]) { _ = draft_of(texts).publish(texts.size) }

test "a reader sees commits that are still in the journal, and changes nothing" {
  create_with(["a", "b"])
  var storage = open("db", :editing)
  storage.save(["c"])
  storage.write(1, "uncommitted")
  _ = take storage

  files = copy Fs.files
  expect open("db", :reading).texts() == ["c", "b"]
  expect Fs.files == files

  expect open("db", :editing).texts() == ["c", "b"]
  expect Fs.files["db/journal"].size == block.size
}

test "a store exists once its draft is published" {
  expect open("db", :reading) fails Refusal.no_store
  _ = draft_of(["unfinished", "draft"])
  expect open("db", each(Access.reading, :editing)) fails Refusal.no_store
  create_with(["a"])
  expect open("db", :reading).texts() == ["a"]
  expect create("db") fails Refusal.store_exists
}

test "readers share a store, and an editor has it alone" {
  create_with(["a"])
  reader = open("db", :reading)
  expect open("db", :reading).texts() == ["a"]
  expect open("db", :editing) fails Refusal.in_use
  _ = take reader

  _editor = open("db", :editing)
  expect open("db", :reading) fails Refusal.in_use
}

test "a missing journal, or a page file of the wrong size, is damage" {
  create_with(["a", "b"])
  match each(0..3) {
    0 => io.remove("db/journal")
    1 => Fs.files["db/pages"].truncate(block.size)
    else => Fs.files["db/pages"].grow_by(block.size, 0)
  }

  expect open("db", each(Access.all)) fails Damaged { .. }
  expect create("db") fails Damaged { .. }
}

// Returns whether the commit was confirmed.
fn try_to_save(texts: [Str]) -> Bool {
  var storage = open("db", :editing) catch _ { return false }
  storage.save(texts) catch _ { return false }
  storage.checkpoint() catch _ {}
  true
}

test "a power cut at any point leaves the old pages or the new ones" {
  create_with(["a", "b"])
  Disk.power_loss_after = each(0..20)
  was_confirmed = try_to_save(["c", "d", "e"])
  Disk.restart(each(0..4))

  found = open("db", :reading).texts()
  expect found == ["c", "d", "e"] or (found == ["a", "b"] and not was_confirmed)
  expect open("db", :editing).texts() == found
}

test "a later run doesn't build on what a failed sync lost" {
  create_with(["a", "b"])
  Fs.failing_changes = [each(0..12)]
  _ = try_to_save(["c", "d", "e"])
  Fs.failing_changes = []

  Disk.power_loss_after = each(0..24)
  was_confirmed = try_to_save(["f"])
  Disk.restart(each(0..2))

  found = open("db", :reading).texts()
  expect found == ["f", "b"]
    or found == ["f", "d", "e"]
    or (not was_confirmed and (found == ["a", "b"] or found == ["c", "d", "e"]))
}

test "a reader doesn't see a commit whose sync failed" {
  create_with(["a"])
  var storage = open("db", :editing)
  Fs.failing_syncs = 1
  expect storage.save(["b"]) fails io.Error { .. }
  _ = take storage
  expect open("db", :reading).texts() == ["a"]
}
