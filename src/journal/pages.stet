// The changed pages that follow a journal's log, and the seal that commits them as a checkpoint.
part of journal

data Seal { salt: Int, log_end: Int, digest: u32, next_salt: Int? = none }
Seal is Bytes

pub fn Journal.has_pages(self) -> Bool { not @slots.is_empty() }

// How many pages the store has, with those that are only in the journal.
pub fn Journal.page_count(self) -> Int { max(@head.base_pages, @slots.end) }

fn Journal.first_slot(self) -> Int { @log_end.ceil_div(block.size) }

// The slot after the pages, which is where their seal goes.
fn Journal.seal_slot(self) -> Int { @first_slot() + @slot_checksums.size }

fn Journal.checksum_in(self, slot: Int) -> u32 { @slot_checksums[slot - @first_slot()] }

fn digest(checksums: [u32]) -> u32 {
  var sum: u32 = 0
  for checksum in checksums { sum = crc.crc32c(sum, checksum.le_bytes()) }
  sum
}

// Returns the newest copy of a page, or none if the journal has none.
pub fn Journal.read(self, id: PageId) -> Block? {
  slot = try @slots.get(id)
  block.read_page(@file, slot, id, @checksum_in(slot))
}

// Adds pages for the seal to commit. Nothing can be logged after that.
pub fn Journal.write(edit self, run: Run) {
  require not @is_sealed

  claim before io.File.write_at(file, at, _) { file == old @file and is_past(at, old @log_end) }

  // A page that's evicted again and again keeps its slot.
  var slot = @seal_slot()
  if run.size() == 1 and @slots.get(run.page(0)) is some(used) and used >= @first_slot() {
    slot = used
  }

  @file.write_at(slot * block.size, run.bytes)
  @slot_checksums.grow_to(slot + run.size() - @first_slot(), 0)
  for at in 0..run.size() {
    @slots.set(run.page(at), slot + at)
    @slot_checksums[slot + at - @first_slot()] = run.checksum(at)
  }
}

// Commits all the pages that were written, together. A failure is as for `log`.
pub fn Journal.seal(edit self) {
  require not @is_sealed and @format().has_marks and @is_end_marked()

  claim before io.File.write_at(file, at, contents) {
    file == old @file and (old self).is_free(at, contents.size)
  }

  claim after io.File.write_at(file, _, _) returned _ {
    if succeeds { Disk.sync(file.handle, _) returned :done }
  }

  claim if succeeds { @is_sealed and io.File.write_at(_, _, _) returned _ }

  @write_mark(@log_end)
  next_salt = new_salt()
  seal = Seal { salt: @head.salt, log_end: @log_end, digest: digest(@slot_checksums), next_salt }
  @file.write_at(@seal_slot() * block.size, Block(none, bytes.encode(seal)).bytes)
  @sync()
  @is_sealed = true
  @next_salt = next_salt
}

fn Journal.first_page(self) -> Block { @read(0) else panic("a checkpoint has page 0") }

// Writes page 0 to the page file, with the next journal's salt.
pub fn Journal.copy_first_page(self, to: io.File, salt: Int) {
  proved require @is_sealed

  claim before io.File.write_at(file, at, contents) {
    file == to
      and at == 0
      and last Journal.read(_, 0) returned some(first)
      and last Block.with_stamp(first, salt) returned stamped
      and contents == stamped.bytes
  }

  to.write_at(0, @first_page().with_stamp(salt).bytes)
}

// Writes the newest copy of each other page to its place in the page file.
pub fn Journal.copy_pages(self, to: io.File) {
  proved require @is_sealed

  // Each run of pages goes to that file, at the place that its labels were checked against.
  claim before io.File.write_at(file, at, contents) {
    file == to
      and last Run.read_pages(run, from, _, first, _) returned _
      and from == @file
      and at == first * block.size
      and contents == run.bytes
  }

  var run = Run {}, from_page = 1
  while @slots.next(from_page) is some((first, slot)) {
    var count = 1
    while count < block.blocks_per_run and @slots.get(first + count) == slot + count { count += 1 }
    run.read_pages(@file, slot, first, count)
    for n in 0..count {
      if run.checksum(n) != @checksum_in(slot + n) { fail block.wrong_moment(@file, first + n) }
    }

    to.write_at(first * block.size, run.bytes)
    from_page = first + count
  }
}
