// The journal holds what has changed since the last checkpoint. Its file has, in order:
// - A block with its head.
// - Two blocks with a mark each, which say where the log ended after the last two commits. A commit
//   replaces the older one, so whatever a power cut does, the log reaches one that's intact. If it
//   reaches neither, a commit before the last has been lost.
// - The checksum of each page that the page file had when the journal was started.
// - The log, which has an entry for each commit that says what was done. Most commits are just
//   that. Each entry has blocks of its own, since a power cut can harm all of one that's written.
// - Changed pages, which are written for a checkpoint, or early if the cache can't hold them.
// - A seal, with a digest of those pages. They only count once it's there, and then replace the
//   log. It also has the next journal's salt, which the checkpoint stamps on the page file.
import bytes { Bytes }
import crc
import io
import ./block { Block, Damaged, PageId, Run }
import ./formats { Format }
import ./page_checksums { PageChecksums, group_count, group_of }
import ./slots { Slots }

part journal/head, journal/log

data Seal { salt: Int, log_end: Int, digest: u32, next_salt: Int? = none }
Seal is Bytes

pub const file_name = "journal"

// A slot is a block's position in the file.
pub type Journal {
  file: io.File,
  head: Head,
  pub readonly log_end: Int,
  zeros_end: Int,
  marks: [Int?; 2],                                 // none for one that isn't intact
  base_checksums: PageChecksums = PageChecksums(),  // of the page file, as far as they've been read
  slots: Slots = Slots(),                           // where each page's newest copy is
  slot_checksums: List<u32> = [],                   // of the blocks in those slots
  pub readonly is_sealed: Bool = false,
  pub readonly next_salt: Int? = none,  // from its seal, if that names one
}
  claim if @format().has_marks { @log_end % block.size == 0 }
  claim every method {
    @log_end >= old @log_end and @file == old @file and @head == old @head
  }

pub spec fn Journal.is_in(self, folder: io.Folder) -> Bool {
  @file.name == folder.name_of(file_name)
}

pub fn Journal.format(self) -> Format { @head.format }

fn Head.checksum_groups(self) -> Size {
  if @format.has_page_checksums { group_count(@base_pages) } else { 0 }
}

// Takes the journal to have no commits.
fn Journal.new(take file: io.File, head: Head) -> Journal {
  end = head.log_start()
  Journal { file, head, log_end: end, zeros_end: end, marks: [end, end] }
}

pub fn new_salt() -> Int { Random.below(1 << 62) }

// Replaces any journal in the folder with an empty one, in one step. With no checksums, it's in
// the format before those, which a checkpoint keeps until the store is converted.
pub fn start(
  folder: io.Folder,
  base_pages: PageId,
  salt: Int,
  take known: PageChecksums?,
) -> Journal {
  claim if succeeds { result.is_in(folder) and result.log_size() == 0 }
  claim if succeeds { result.format().has_page_checksums == (known is not none) }

  format = if known is none { Format.third_or_fourth } else { formats.latest }
  head = Head { format, salt, base_pages }
  base_checksums = known else PageChecksums()
  folder.save_with(file_name, add => {
    add(head.front(head.log_start()))
    base_checksums.write(salt, add)
  })

  Journal { ..Journal(folder.open_to_write(file_name, create: false), head), base_checksums }
}

// Fails if another file has taken the journal's name, since that one mustn't be replaced.
pub fn Journal.check_name(self, folder: io.Folder) {
  named = folder.stat(file_name) else fail @file.error(:missing)
  if not named.is_same_file(@file.stat()) { fail @file.error(:changed) }
}

// Finds the complete commits in a journal, and ignores a torn one at its end. Returns none if the
// file is in the first format, or an unknown one.
pub fn open(take file: io.File) -> Journal? {
  claim if succeeds and result is some(found) { found.file == file }

  // A log is only accepted if it reaches a mark that was read from the file.
  claim if succeeds and result is some(found) and found.format().has_marks {
    any Journal.read_mark(_, _) returned some(mark) { mark <= found.log_end }
  }

  head = try Head.from_payload(read_head(file).payload())
  var journal = Journal(file, head)
  while journal.read_entry(journal.log_end) is some(entry) {
    journal.log_end += journal.span(entry)
  }

  tail = journal.read_tail()
  if tail.shows_lost_commit(journal.log_end) { fail journal.missing_commit() }
  if take tail is :checkpoint(found) { journal.load_checkpoint(found) }
  if not head.format.has_marks { return journal }

  journal.marks = journal.read_marks()
  if not journal.marks.any(mark => mark is some(end) and end <= journal.log_end) {
    fail journal.missing_commit()
  }

  journal
}

// The first commit that's found past the end of the log.
type Tail = nothing | entry | checkpoint(Checkpoint)

// A seal, and the intact pages that come before it.
data Checkpoint { pages: List<PageId>, checksums: List<u32>, seal: Seal, seal_slot: Int }

fn Journal.read_tail(self) -> Tail {
  size = @file.size()
  var pages = List<PageId>(), checksums = List<u32>()
  for slot in @log_end / block.size..size.ceil_div(block.size) {
    start = slot * block.size
    contents = @file.read_exact(start, min(block.size, size - start)) else break
    if @has_later_entry(start, contents) { return :entry }

    found = Block.from_bytes(contents) else continue
    if found.page() is some(id) {
      pages.push(id)
      checksums.push(found.checksum())
    } else if bytes.try_decode<Seal>(found.payload()) is some(seal) and seal.salt == @head.salt {
      return :checkpoint(Checkpoint { pages, checksums, seal, seal_slot: slot })
    }
  }

  :nothing
}

// Whether an entry past the log's end begins in these bytes, which are the file's from `start` on.
fn Journal.has_later_entry(self, start: Int, contents: [u8]) -> Bool {
  for at in max(@log_end - start, 0)..contents.size by sector {
    if contents.le_i64(at + salt_at) == @head.salt and @read_entry(start + at) is not none {
      return true
    }
  }

  false
}

// Nothing is written until the entry before it is synced. So if a commit was made after the one at
// which the log stops, the log ends in damage, and not merely in a torn write.
fn Tail.shows_lost_commit(self, log_end: Int) -> Bool {
  match self {
    :nothing => false
    :entry => true
    :checkpoint(found) => found.seal.log_end != log_end
  }
}

// A checkpoint was torn unless it has just the pages that were sealed, and is then ignored.
fn Journal.load_checkpoint(edit self, take found: Checkpoint) {
  is_whole = @first_slot() + found.pages.size == found.seal_slot
    and found.seal.digest == digest(found.checksums)
  if not is_whole { return }

  for at, id in found.pages { @slots.set(id, @first_slot() + at) }
  @slot_checksums = take found.checksums
  @is_sealed = true
  @next_salt = found.seal.next_salt
}

fn Journal.missing_commit(self) -> Damaged {
  Damaged { problem: "a commit is missing from {@file.name}" }
}

fn Journal.first_slot(self) -> Int { @log_end.ceil_div(block.size) }

// The slot after the pages, which is where their seal goes.
fn Journal.seal_slot(self) -> Int { @first_slot() + @slot_checksums.size }

fn digest(checksums: [u32]) -> u32 {
  var sum: u32 = 0
  for checksum in checksums { sum = crc.crc32c(sum, checksum.le_bytes()) }
  sum
}

pub fn Journal.base_pages(self) -> PageId { @head.base_pages }

// How many pages the store has, with those that are only in the journal.
pub fn Journal.page_count(self) -> Int { max(@head.base_pages, @slots.end) }

// Whether a file is the page file that a journal was started for, from the least likely up.
pub type Fit = wrong_size | wrong_stamp | possible | certain

pub fn Journal.fit(self, pages: io.File) -> Fit {
  // Only an unfinished checkpoint makes the page file longer than its journal expects.
  if not (@base_pages() * block.size <= pages.size() <= @page_count() * block.size) {
    return :wrong_size
  }

  // A checkpoint changes the stamp first, so the stamp also shows if a seal was lost after that.
  if @is_sealed and @next_salt is none { return :possible }
  stamp = block.read(pages, 0)?.stamp() else return :possible
  if stamp == @head.salt or stamp == @next_salt { :certain } else { :wrong_stamp }
}

pub fn Journal.has_pages(self) -> Bool { not @slots.is_empty() }

pub fn Journal.is_empty(self) -> Bool { @log_size() == 0 and not @has_pages() }

// Whether its file is just as it was started, with no trace of a commit.
pub fn Journal.is_unused(self) -> Bool {
  @file.size() == @head.log_start() and @marks.all(mark => mark == @head.log_start())
}

// Passes on a copy of its file, in whole blocks, without what follows the last commit. Its marks
// are new, since that commit can't be torn in the copy.
pub fn Journal.copy_commits(self, add: fn([u8]) fails io.Error) {
  add(@head.front(@log_end))
  end = if @is_sealed { (@seal_slot() + 1) * block.size } else { @log_end }
  var copied = 0
  @file.read_with(@head.front_size(), end - @head.front_size(), piece => {
    add(piece)
    copied += piece.size
  })

  padded = copied.round_up(block.size)
  if @head.front_size() + padded < end { fail @missing_commit() }
  add(List.filled(padded - copied, u8(0)))
}

// Reads back its head, its marks, its checksums, its entries and its pages.
pub fn Journal.check(edit self) {
  _ = read_head(@file)
  if @format().has_marks and @read_marks() != @marks {
    fail Damaged { problem: "{@file.name} no longer says where its log ends" }
  }

  for group in 0..@head.checksum_groups() { @read_base_checksums(group) }
  _ = @entries()
  for id in 0..@slots.end { _ = @read(id) }
}

fn Journal.read_base_checksums(edit self, group: Size) {
  is_read = block.read(@file, checksums_slot + group) is some(found)
    and @base_checksums.read_group(group, @head.salt, found)
  if not is_read {
    fail Damaged { problem: "{@file.name} doesn't say which versions its pages should have" }
  }
}

pub fn Journal.load_base_checksums(edit self) {
  for group in 0..@head.checksum_groups() {
    if not @base_checksums.has_group(group) { @read_base_checksums(group) }
  }
}

// The checksum that this page should have in the page file.
pub fn Journal.base_checksum(edit self, id: PageId) -> u32? {
  claim if succeeds { (result is not none) == @format().has_page_checksums }

  if not @format().has_page_checksums { return none }
  if not @base_checksums.has_group(group_of(id)) { @read_base_checksums(group_of(id)) }
  @base_checksums.get(id)
}

// The checksums that the page file will have once this journal's pages are copied there, with this
// stamp. This journal is about to be replaced, so it gives up its own to make them, which spares a
// large store a copy of them all. If it's asked for one after that, it reads its file again.
pub fn Journal.take_next_checksums(edit self, salt: Int) -> PageChecksums? {
  claim if succeeds { (result is not none) == @format().has_page_checksums }

  if not @format().has_page_checksums { return none }
  @load_base_checksums()
  var next = replace(edit @base_checksums, PageChecksums()), from_page = 1
  next.set(0, @first_page().with_stamp(salt).checksum())
  while @slots.next(from_page) is some((id, slot)) {
    next.set(id, @checksum_in(slot))
    from_page = id + 1
  }

  next
}

// The whole of the block that has this offset is past the log's end.
spec fn is_past(offset: Int, log_end: Int) -> Bool { offset / block.size * block.size >= log_end }

// A write may go here: it's past the log, or is just one mark while the other has the log's end.
spec fn Journal.is_free(self, offset: Int, size: Int) -> Bool {
  is_past(offset, @log_end)
    or @format().has_marks and any n in 0..2 {
      offset == mark_slots[n] * block.size
        and size == block.size
        and offset + size <= @head.front_size()
        and @marks[1 - n] == @log_end
    }
}

// This leaves out the file's times, which would take a second write to the disk.
fn Journal.sync(self) {
  :failed(reason) = Disk.sync(@file.handle, false) else return

  // The commit would still read back, so a reader could count on what a power cut then undoes.
  // If this cut fails too, the next run that edits the store makes the commit durable.
  _ = Disk.truncate_and_reopen(@file.handle, @log_end)
  fail @file.error(reason)
}

// Returns the newest copy of a page, or none if the journal has none.
pub fn Journal.read(self, id: PageId) -> Block? {
  slot = try @slots.get(id)
  block.read_page(@file, slot, id, @checksum_in(slot))
}

fn Journal.checksum_in(self, slot: Int) -> u32 { @slot_checksums[slot - @first_slot()] }

// Adds pages for the seal to commit. Nothing can be logged after that.
pub fn Journal.write(edit self, run: Run) {
  require not @is_sealed

  claim before io.File.write_at(file, at, _) { file == old @file and is_past(at, old @log_end) }

  // A page that's evicted again and again keeps its slot.
  var slot = @seal_slot()
  if run.size() == 1 and @slots.get(run.page(0)) is some(used) and used >= @first_slot() {
    slot = used
  }

  @file.write_at(slot * block.size, run.bytes)
  @slot_checksums.grow_to(slot + run.size() - @first_slot(), 0)
  for at in 0..run.size() {
    @slots.set(run.page(at), slot + at)
    @slot_checksums[slot + at - @first_slot()] = run.checksum(at)
  }
}

// Commits all the pages that were written, together. A failure is as for `log`.
pub fn Journal.seal(edit self) {
  require not @is_sealed and @format().has_marks and @is_end_marked()

  claim before io.File.write_at(file, at, contents) {
    file == old @file and (old self).is_free(at, contents.size)
  }

  claim after io.File.write_at(file, _, _) returned _ {
    if succeeds { Disk.sync(file.handle, _) returned :done }
  }

  claim if succeeds { @is_sealed and io.File.write_at(_, _, _) returned _ }

  @write_mark(@log_end)
  next_salt = new_salt()
  seal = Seal { salt: @head.salt, log_end: @log_end, digest: digest(@slot_checksums), next_salt }
  @file.write_at(@seal_slot() * block.size, Block(none, bytes.encode(seal)).bytes)
  @sync()
  @is_sealed = true
  @next_salt = next_salt
}

fn Journal.first_page(self) -> Block { @read(0) else panic("a checkpoint has page 0") }

// Writes page 0 to the page file, with the next journal's salt.
pub fn Journal.copy_first_page(self, to: io.File, salt: Int) {
  proved require @is_sealed

  claim before io.File.write_at(file, at, contents) {
    file == to
      and at == 0
      and last Journal.read(_, 0) returned some(first)
      and last Block.with_stamp(first, salt) returned stamped
      and contents == stamped.bytes
  }

  to.write_at(0, @first_page().with_stamp(salt).bytes)
}

// Writes the newest copy of each other page to its place in the page file.
pub fn Journal.copy_pages(self, to: io.File) {
  proved require @is_sealed

  // Each run of pages goes to that file, at the place that its labels were checked against.
  claim before io.File.write_at(file, at, contents) {
    file == to
      and last Run.read_pages(run, from, _, first, _) returned _
      and from == @file
      and at == first * block.size
      and contents == run.bytes
  }

  var run = Run {}, from_page = 1
  while @slots.next(from_page) is some((first, slot)) {
    var count = 1
    while count < block.blocks_per_run and @slots.get(first + count) == slot + count { count += 1 }
    run.read_pages(@file, slot, first, count)
    for n in 0..count {
      if run.checksum(n) != @checksum_in(slot + n) { fail block.wrong_moment(@file, first + n) }
    }

    to.write_at(first * block.size, run.bytes)
    from_page = first + count
  }
}
