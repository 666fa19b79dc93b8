// Finds the commits in a journal's file, and tells a torn write from damage.
part of journal

// Finds the complete commits in a journal, and ignores a torn one at its end. Returns none if the
// file is in the first format, or an unknown one.
pub fn open(take file: io.File) -> Journal? {
  claim if succeeds and result is some(found) { found.file == file }

  // A log is only accepted if it reaches a mark that was read from the file.
  claim if succeeds and result is some(found) and found.format().has_marks {
    any Journal.read_mark(_, _) returned some(mark) { mark <= found.log_end }
  }

  head = try Head.from_payload(read_head(file).payload())
  var journal = Journal(file, head)
  while journal.read_entry(journal.log_end) is some(entry) {
    journal.log_end += journal.span(entry)
  }

  tail = journal.read_tail()
  if tail.shows_lost_commit(journal.log_end) { fail journal.missing_commit() }
  if take tail is :checkpoint(found) { journal.load_checkpoint(found) }
  if not head.format.has_marks { return journal }

  journal.marks = journal.read_marks()
  if not journal.marks.any(mark => mark is some(end) and end <= journal.log_end) {
    fail journal.missing_commit()
  }

  journal
}

// The first commit that's found past the end of the log.
type Tail = nothing | entry | checkpoint(Checkpoint)

// A seal, and the intact pages that come before it.
data Checkpoint { pages: List<PageId>, checksums: List<u32>, seal: Seal, seal_slot: Int }

fn Journal.read_tail(self) -> Tail {
  size = @file.size()
  var pages = List<PageId>(), checksums = List<u32>()
  for slot in @log_end / block.size..size.ceil_div(block.size) {
    start = slot * block.size
    contents = @file.read_exact(start, min(block.size, size - start)) else break
    if @has_later_entry(start, contents) { return :entry }

    found = Block.from_bytes(contents) else continue
    if found.page() is some(id) {
      pages.push(id)
      checksums.push(found.checksum())
    } else if bytes.try_decode<Seal>(found.payload()) is some(seal) and seal.salt == @head.salt {
      return :checkpoint(Checkpoint { pages, checksums, seal, seal_slot: slot })
    }
  }

  :nothing
}

// Whether an entry past the log's end begins in these bytes, which are the file's from `start` on.
fn Journal.has_later_entry(self, start: Int, contents: [u8]) -> Bool {
  for at in max(@log_end - start, 0)..contents.size by sector {
    if contents.le_i64(at + salt_at) == @head.salt and @read_entry(start + at) is not none {
      return true
    }
  }

  false
}

// Nothing is written until the entry before it is synced. So if a commit was made after the one at
// which the log stops, the log ends in damage, and not merely in a torn write.
fn Tail.shows_lost_commit(self, log_end: Int) -> Bool {
  match self {
    :nothing => false
    :entry => true
    :checkpoint(found) => found.seal.log_end != log_end
  }
}

// A checkpoint was torn unless it has just the pages that were sealed, and is then ignored.
fn Journal.load_checkpoint(edit self, take found: Checkpoint) {
  is_whole = @first_slot() + found.pages.size == found.seal_slot
    and found.seal.digest == digest(found.checksums)
  if not is_whole { return }

  for at, id in found.pages { @slots.set(id, @first_slot() + at) }
  @slot_checksums = take found.checksums
  @is_sealed = true
  @next_salt = found.seal.next_salt
}
