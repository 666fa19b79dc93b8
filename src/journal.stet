// The journal holds what has changed since the last checkpoint. Its file has, in order:
// - A block with its head (journal/head.stet).
// - Two blocks with a mark each, which say where the log ended after the last two commits. A commit
//   replaces the older one, so whatever a power cut does, the log reaches one that's intact. If it
//   reaches neither, a commit before the last has been lost.
// - The checksum of each page that the page file had when the journal was started
//   (journal/base.stet).
// - The log, which has an entry for each commit that says what was done. Most commits are just
//   that. Each entry has blocks of its own, since a power cut can harm all of one that's written
//   (journal/log.stet).
// - Changed pages, which are written for a checkpoint, or early if the cache can't hold them
//   (journal/pages.stet).
// - A seal, with a digest of those pages. They only count once it's there, and then replace the
//   log. It also has the next journal's salt, which the checkpoint stamps on the page file.
//
// That's the fifth format, and formats.stet says what the earlier ones lack.
import bytes { Bytes }
import crc
import io
import ./block { Block, Damaged, PageId, Run }
import ./formats { Format }
import ./page_checksums { PageChecksums, group_count, group_of }
import ./slots { Slots }

part journal/head, journal/base, journal/log, journal/pages, journal/opening

pub const file_name = "journal"

// A slot is a block's position in the file.
pub type Journal {
  file: io.File,
  head: Head,
  pub readonly log_end: Int,
  zeros_end: Int,
  marks: [Int?; 2],                                 // none for one that isn't intact
  base_checksums: PageChecksums = PageChecksums(),  // of the page file, as far as they've been read
  slots: Slots = Slots(),                           // where each page's newest copy is
  slot_checksums: List<u32> = [],                   // of the blocks in those slots
  pub readonly is_sealed: Bool = false,
  pub readonly next_salt: Int? = none,  // from its seal, if that names one
}
  claim if @format().has_marks { @log_end % block.size == 0 }
  claim every method {
    @log_end >= old @log_end and @file == old @file and @head == old @head
  }

pub spec fn Journal.is_in(self, folder: io.Folder) -> Bool {
  @file.name == folder.name_of(file_name)
}

pub fn Journal.format(self) -> Format { @head.format }

// Takes the journal to have no commits.
fn Journal.new(take file: io.File, head: Head) -> Journal {
  end = head.log_start()
  Journal { file, head, log_end: end, zeros_end: end, marks: [end, end] }
}

pub fn new_salt() -> Int { Random.below(1 << 62) }

// Replaces any journal in the folder with an empty one, in one step. With no checksums, it's in
// the format before those, which a checkpoint keeps until the store is converted.
pub fn start(
  folder: io.Folder,
  base_pages: PageId,
  salt: Int,
  take known: PageChecksums?,
) -> Journal {
  claim if succeeds { result.is_in(folder) and result.log_size() == 0 }
  claim if succeeds { result.format().has_page_checksums == (known is not none) }

  format = if known is none { Format.third_or_fourth } else { formats.latest }
  head = Head { format, salt, base_pages }
  base_checksums = known else PageChecksums()
  folder.save_with(file_name, add => {
    add(head.front(head.log_start()))
    base_checksums.write(salt, add)
  })

  Journal { ..Journal(folder.open_to_write(file_name, create: false), head), base_checksums }
}

// Fails if another file has taken the journal's name, since that one mustn't be replaced.
pub fn Journal.check_name(self, folder: io.Folder) {
  named = folder.stat(file_name) else fail @file.error(:missing)
  if not named.is_same_file(@file.stat()) { fail @file.error(:changed) }
}

fn Journal.missing_commit(self) -> Damaged {
  Damaged { problem: "a commit is missing from {@file.name}" }
}

pub fn Journal.is_empty(self) -> Bool { @log_size() == 0 and not @has_pages() }

// Whether its file is just as it was started, with no trace of a commit.
pub fn Journal.is_unused(self) -> Bool {
  @file.size() == @head.log_start() and @marks.all(mark => mark == @head.log_start())
}

// Passes on a copy of its file, in whole blocks, without what follows the last commit. Its marks
// are new, since that commit can't be torn in the copy.
pub fn Journal.copy_commits(self, add: fn([u8]) fails io.Error) {
  add(@head.front(@log_end))
  end = if @is_sealed { (@seal_slot() + 1) * block.size } else { @log_end }
  var copied = 0
  @file.read_with(@head.front_size(), end - @head.front_size(), piece => {
    add(piece)
    copied += piece.size
  })

  padded = copied.round_up(block.size)
  if @head.front_size() + padded < end { fail @missing_commit() }
  add(List.filled(padded - copied, u8(0)))
}

// Reads back its head, its marks, its checksums, its entries and its pages.
pub fn Journal.check(edit self) {
  _ = read_head(@file)
  if @format().has_marks and @read_marks() != @marks {
    fail Damaged { problem: "{@file.name} no longer says where its log ends" }
  }

  for group in 0..@head.checksum_groups() { @read_base_checksums(group) }
  _ = @entries()
  for id in 0..@slots.end { _ = @read(id) }
}

// The whole of the block that has this offset is past the log's end.
spec fn is_past(offset: Int, log_end: Int) -> Bool { offset / block.size * block.size >= log_end }

// A write may go here: it's past the log, or is just one mark while the other has the log's end.
spec fn Journal.is_free(self, offset: Int, size: Int) -> Bool {
  is_past(offset, @log_end)
    or @format().has_marks and any n in 0..2 {
      offset == mark_slots[n] * block.size
        and size == block.size
        and offset + size <= @head.front_size()
        and @marks[1 - n] == @log_end
    }
}

// This leaves out the file's times, which would take a second write to the disk.
fn Journal.sync(self) {
  :failed(reason) = Disk.sync(@file.handle, false) else return

  // The commit would still read back, so a reader could count on what a power cut then undoes.
  // If this cut fails too, the next run that edits the store makes the commit durable.
  _ = Disk.truncate_and_reopen(@file.handle, @log_end)
  fail @file.error(reason)
}
