// The journal holds the pages that have changed since the last checkpoint.
//
// It's a file of blocks. The first is its head. Each commit after that is a run of pages, followed
// by a record with a digest of their checksums, so it only counts if all of them reached the disk.
import bytes { Bytes }
import crc
import io
import ./block { Block, Damaged, PageId }

// `salt` is random, so that no leftover block from another journal can pass for a commit here.
// `base_pages` is how many pages the page file had when this journal was started.
data Head { salt: Int, base_pages: PageId }
data Commit { salt: Int, first_slot: Int, digest: u32 }
Head is Bytes
Commit is Bytes

// A slot is a block's position in the file.
pub type Journal {
  file: io.File,
  head: Head,
  slots: Map<PageId, Int> = Map(),  // where each page's latest version is
  pub readonly committed_slots: Int = 1,
  uncommitted: List<u32> = [],  // the checksums of the pages after the last commit
}

// Replaces whatever is at `path` with an empty journal, in one step.
pub fn start(path: Path, base_pages: PageId) -> Journal {
  head = Head { salt: Random.below(1 << 62), base_pages }
  io.save(path, Block(none, bytes.encode(head)).bytes)
  Journal { file: io.open_to_write(path, create: false), head }
}

// Finds the complete commits in a journal, and ignores a torn one at its end.
pub fn open(take file: io.File) -> Journal {
  head = read_head(file)
    else fail Damaged { problem: "{file.name} doesn't begin as a journal does" }
  slot_count = file.size() / block.size
  var journal = Journal { file, head }, pages = List<PageId>(), checksums = List<u32>()
  for slot in 1..slot_count {
    found = block.read(journal.file, slot) else continue
    if found.page() is some(id) {
      pages.push(id)
      checksums.push(found.checksum())
      continue
    }

    commit = bytes.try_decode<Commit>(found.payload()) else continue
    if commit.salt != head.salt { continue }

    // A commit is only begun once the one before it is synced, so that one wasn't merely torn.
    if commit.first_slot != journal.committed_slots {
      fail Damaged { problem: "a commit is missing from {journal.file.name}" }
    }

    if commit.first_slot + pages.size == slot and commit.digest == digest(checksums) {
      for at, id in pages { journal.slots[id] = commit.first_slot + at }
      journal.committed_slots = slot + 1
      pages.clear()
      checksums.clear()
    }
  }

  journal
}

fn read_head(file: io.File) -> Head? {
  first = try block.read(file, 0)
  bytes.try_decode<Head>(first.payload())
}

fn digest(checksums: [u32]) -> u32 {
  var sum: u32 = 0
  for checksum in checksums { sum = crc.crc32c(sum, checksum.le_bytes()) }
  sum
}

pub fn Journal.base_pages(self) -> PageId { @head.base_pages }

pub fn Journal.pages(self) -> List<PageId> { @slots.keys().sorted() }

// How many pages the store has, with those that are only in the journal.
pub fn Journal.page_count(self) -> Int { max(@head.base_pages, (@slots.keys().max() else -1) + 1) }

pub fn Journal.has_uncommitted(self) -> Bool { not @uncommitted.is_empty() }

// Returns the latest version of a page, or none if it hasn't changed since the checkpoint.
pub fn Journal.read(self, id: PageId) -> Block? { block.read_page(@file, try @slots.get(id), id) }

// Adds a page to the next commit. Writing it again before then reuses its slot.
pub fn Journal.write(edit self, id: PageId, payload: [u8]) {
  require payload.size <= block.max_payload

  // What has been committed is never written over.
  claim before block.write(_, slot, _) { slot >= old @committed_slots }

  page = Block(id, payload)
  if @slots.get(id) is some(slot) and slot >= @committed_slots {
    block.write(@file, slot, page)
    @uncommitted[slot - @committed_slots] = page.checksum()
  } else {
    slot = @committed_slots + @uncommitted.size
    block.write(@file, slot, page)
    @slots[id] = slot
    @uncommitted.push(page.checksum())
  }
}

// Makes all the pages that were written since the last commit durable together. If this fails, the
// commit may or may not count, and the journal mustn't be used again until it has been reopened.
pub fn Journal.commit(edit self) {
  claim before block.write(_, slot, _) { slot >= old @committed_slots }
  claim after io.File.write_at(_, _, _) returned _ {
    if succeeds { io.File.sync(_) returned _ }
  }

  claim if succeeds { not @has_uncommitted() }

  if not @has_uncommitted() { return }

  record = Commit { salt: @head.salt, first_slot: @committed_slots, digest: digest(@uncommitted) }
  slot = @committed_slots + @uncommitted.size
  block.write(@file, slot, Block(none, bytes.encode(record)))
  @file.sync() catch e {
    // The commit would still read back, so a reader could count on what a power cut then undoes.
    // If this cut fails too, the next run that edits the store makes the commit durable.
    _ = Disk.truncate_and_reopen(@file.handle, @committed_slots * block.size)
    fail e
  }

  @committed_slots = slot + 1
  @uncommitted.clear()
}
