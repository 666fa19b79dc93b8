import system { FakeDisk }
import ./helpers { log_start, run_of }

with Fs, Disk, FileInfo, FileControl = FakeDisk.new()

// It goes with five pages, each of which has its id for a checksum.
fn start_here() -> Journal {
  var known = PageChecksums()
  for id in 0..5 { known.set(id, u32(id)) }
  start(io.Folder.open_to_edit("."), 5, new_salt(), known)
}

fn reopen() -> Journal {
  open(io.open("journal")) else fail Damaged { problem: "it has no head" }
}

// The entries that count, and then the pages.
fn Journal.texts(self) -> List<Text> {
  ids = List.filled_by(@slots.end, id => id).filter(id => @slots.get(id) is not none)
  @entries().map(entry => entry.utf8_lossy()) + ids.map(id => {
    (@read(id) else panic("the page is listed")).payload().utf8_lossy()
  })
}

// Its slots are the head, the marks, the checksums, the two entries, pages 1, 2 and 3, and the
// seal.
fn write_commits(is_sealed: Bool) {
  var journal = start_here()
  journal.log("first")
  journal.log("second")
  journal.write(run_of(["a", "draft"], first: 1))
  journal.write(run_of(["d"], first: 3))
  journal.write(run_of(["c"], first: 2))
  if is_sealed { journal.seal() }
}

fn damage(at: Int) { Fs.files["journal"][at] ^= 1 }

test "the newest sealed copy of each page is found again, in place of the log" {
  write_commits(is_sealed: true)
  expect reopen().texts() == ["a", "c", "d"] and reopen().base_pages() == 5
  expect reopen().read(4) is none
}

test "the page file's checksums are found again, and damage to them is reported" {
  write_commits(is_sealed: each(true, false))
  expect reopen().base_checksum(3) == 3
  damage(checksums_slot * block.size + 30)
  expect reopen().base_checksum(3) fails Damaged { .. }
}

test "entries of any size are found again" (sizes: List<u16>) {
  var journal = start_here()
  entries = sizes.map(size => List.filled(size % 9000, u8.wrap(size)))
  for entry in entries { journal.log(entry) }
  expect reopen().entries() == entries
}

test "an unsealed page is seen only by its writer" {
  var journal = start_here()
  journal.log("old")
  journal.write(run_of(["new"]))
  expect journal.texts() == ["old", "new"] and reopen().texts() == ["old"]
}

test "a torn last commit is ignored as a whole" {
  write_commits(is_sealed: true)
  damage(each(6..10) * block.size + 20)
  expect reopen().texts() == ["first", "second"]
}

test "a torn last entry is ignored" {
  write_commits(is_sealed: false)
  damage(log_start + block.size + each(0..payload_at + 6))
  expect reopen().texts() == ["first"]
}

test "a last entry whose size is garbled is ignored, whatever that size is" (size: u64) {
  write_commits(is_sealed: false)
  garbled = each(size, ~size)
  Fs.files["journal"].store_le64(log_start + block.size + payload_size_at, garbled)
  expected: List<Text> = if garbled == "second".size { ["first", "second"] } else { ["first"] }
  expect reopen().texts() == expected
}

test "a journal in another format isn't taken for one in this" {
  head = Start { format: formats.latest.number + 1, salt: 1, base_pages: 0 }
  io.save("journal", Block(none, bytes.encode(head)).bytes)
  expect open(io.open("journal")) is none
}

test "a commit that holds an earlier draft of a page is ignored" {
  write_commits(is_sealed: true)
  io.open_to_write("journal").write_at(7 * block.size, Block(2, "draft").bytes)
  expect reopen().texts() == ["first", "second"]
}

test "damage before the last commit is reported" {
  is_sealed = each(true, false)
  write_commits(is_sealed)
  last_but_one = log_start + if is_sealed { block.size } else { 0 }
  damage(each(0, log_start, last_but_one) + each(0..payload_at + 5))
  expect reopen() fails Damaged { .. }
}

test "the last entry can't be cut off unnoticed once a seal follows it" {
  is_sealed = each(true, false)
  write_commits(is_sealed)
  Fs.files["journal"].truncate(log_start + block.size)
  if is_sealed {
    expect reopen() fails Damaged { .. }
  } else {
    expect reopen().texts() == ["first"]
  }
}

test "a copy's marks cover its last commit too" {
  write_commits(is_sealed: false)
  io.save_with("journal", add => reopen().copy_commits(add))
  expect reopen().texts() == ["first", "second"]
  damage(log_start + block.size)
  expect reopen() fails Damaged { .. }
}

test "a journal that's cut short after it was opened isn't copied" {
  write_commits(is_sealed: each(true, false))
  journal = reopen()
  size = each(0, log_start + block.size)
  Fs.files["journal"].truncate(size)
  expect io.save_with("copy", add => journal.copy_commits(add)) fails Damaged { .. }
}

test "another journal's entries and blocks don't count" {
  write_commits(is_sealed: true)
  leftovers = copy Fs.files["journal"][log_start..]
  _ = start_here()
  Fs.files["journal"].extend(leftovers)
  expect reopen().texts() == []
}

test "a page whose second write to its slot was dropped is neither read nor copied" {
  var journal = start_here()
  journal.write(run_of(["draft"], first: 1))
  earlier = io.read("journal")
  journal.write(run_of(["final"], first: 1))
  Fs.files["journal"] = earlier
  expect journal.read(1) fails Damaged { .. }

  journal.seal()
  expect journal.copy_pages(io.open_to_write("pages")) fails Damaged { .. }
}
