import system { FakeDisk }

with Fs, Disk, FileInfo, FileControl = FakeDisk.new()

fn reopen() -> Journal { open(io.open("journal")) }

fn Journal.texts(self) -> List<Text> {
  @pages().map(id => (@read(id) else panic("the page is listed")).payload().utf8_lossy())
}

// Its slots are the head, pages 1 and 2, a commit, pages 2 and 3, and a commit.
fn write_two_commits() {
  var journal = start("journal", 5)
  journal.write(1, "a")
  journal.write(2, "b")
  journal.commit()
  journal.write(2, "draft")
  journal.write(3, "d")
  journal.write(2, "c")
  journal.commit()
}

fn damage(slot: Int) { Fs.files["journal"][slot * block.size + 20] ^= 1 }

test "the latest committed version of each page is found again" {
  write_two_commits()
  expect reopen().texts() == ["a", "c", "d"] and reopen().base_pages() == 5
  expect reopen().read(4) is none
}

test "an uncommitted page is seen only by its writer" {
  var journal = start("journal", 0)
  journal.write(1, "old")
  journal.commit()
  journal.write(1, "new")
  expect journal.texts() == ["new"] and reopen().texts() == ["old"]
}

test "a torn last commit is ignored as a whole" {
  write_two_commits()
  damage(each(4..7))
  expect reopen().texts() == ["a", "b"]
}

test "a commit that holds an earlier draft of a page is ignored" {
  write_two_commits()
  block.write(io.open_to_write("journal"), 4, Block(2, "draft"))
  expect reopen().texts() == ["a", "b"]
}

test "damage before the last commit is reported" {
  write_two_commits()
  damage(each(0..4))
  expect reopen() fails Damaged { .. }
}

test "another journal's blocks don't count" {
  write_two_commits()
  leftovers = copy Fs.files["journal"][block.size..]
  _ = start("journal", 5)
  Fs.files["journal"].extend(leftovers)
  expect reopen().texts() == []
}
