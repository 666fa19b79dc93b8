// A store's folder, seen as numbered pages that change in atomic commits.
//
// Every write goes to the journal. A checkpoint copies committed pages from there into the page
// file, and then starts a new journal.
//
// A new store's pages are written to a draft, and the store exists once it has a journal. The draft
// is then renamed, and until that's done it serves as the page file.
import io
import ./block { Block, Damaged, PageId, Run }
import ./journal { Journal }

// How long a run waits for another to finish with the store.
const lock_wait = 10s

// Any number of runs may read a store together, but one that edits it has it alone.
pub type Access = reading | editing

pub table Refusal | message: LogLine {
  no_store        | "there's no store there"
  store_exists    | "there's a store there already"
  in_use          | "the store is in use"
}

pub type Storage { folder: Path, lock: io.Lock, pages: io.File, journal: Journal }

pub type Draft { folder: Path, lock: io.Lock, pages: io.File }

pub fn create(folder: Path) -> Draft {
  io.make_folders(folder)
  lock = lock_folder(folder, :editing)
  if find_journal(folder, :reading) is some(log) {
    check_size(open_pages(folder, :reading), log)
    fail Refusal.store_exists
  }

  io.remove("{folder}/pages.new", durable: false)
  Draft { folder, lock, pages: io.open_to_write("{folder}/pages.new") }
}

// The run has to hold this page, and those that follow it.
pub fn Draft.write(self, first: PageId, run: Run) { @pages.write_at(first * block.size, run.bytes) }

pub fn Draft.publish(take self, page_count: PageId) -> Storage {
  claim before journal.start(_, _) { io.File.sync(_) returned _ }

  @pages.sync()
  log = journal.start("{@folder}/journal", page_count)
  pages = open_pages(@folder, :editing)
  Storage { folder: @folder, lock: take @lock, pages, journal: log }
}

// Returns none if there's no store in the folder.
fn find_journal(folder: Path, access: Access) -> Journal? {
  if not io.exists("{folder}/journal") {
    if io.stat("{folder}/pages") is some(stat) and stat.size > 0 {
      fail Damaged { problem: "its journal is missing" }
    }

    return none
  }

  log = journal.open(open_file("{folder}/journal", access))
  if log.page_count() == 0 { none } else { log }
}

// The store's journal has to exist.
fn open_pages(folder: Path, access: Access) -> io.File {
  if io.exists("{folder}/pages.new") {
    io.sync_parent("{folder}/journal")
    if access is :reading { return io.open("{folder}/pages.new") }
    io.rename("{folder}/pages.new", "{folder}/pages")
  }

  open_file("{folder}/pages", access)
}

pub fn open(folder: Path, access: Access) -> Storage {
  lock = lock_folder(folder, access)
  log = find_journal(folder, access) else fail Refusal.no_store
  var storage = Storage { folder, lock, pages: open_pages(folder, access), journal: log }
  check_size(storage.pages, storage.journal)

  if access is not :reading {
    storage.recover()
  } else if storage.journal_blocks() > 0 {
    // Its writer may have been killed before it synced, and an answer shouldn't be undone later.
    io.sync("{folder}/journal")
  }

  storage
}

fn lock_folder(folder: Path, access: Access) -> io.Lock {
  io.lock("{folder}/", lock_wait, shared: access is :reading) catch e {
    if e.reason is :missing { fail Refusal.no_store }
    if e.reason is :busy { fail Refusal.in_use }
    fail e
  }
}

fn open_file(path: Path, access: Access) -> io.File {
  if access is :reading { io.open(path) } else { io.open_to_write(path, create: false) }
}

// Only an unfinished checkpoint makes the page file longer than its journal expects.
fn check_size(pages: io.File, log: Journal) {
  if not (log.base_pages() * block.size <= pages.size() <= log.page_count() * block.size) {
    fail Damaged { problem: "{pages.name} doesn't have the size that its journal expects" }
  }
}

// Finishes what an earlier run left, so that new commits only build on what's durable.
fn Storage.recover(edit self) {
  path: Path = "{@folder}/journal"
  io.sync_parent(path)  // That run may have been killed just after it replaced the journal.
  left = io.open(path)
  if left.size() == block.size { return }

  // After a failed sync, bytes can read back without being on the disk, and syncing them again
  // doesn't help. So copy the journal, and drop what an unfinished checkpoint added.
  if @journal_blocks() > 0 {
    io.save_with(path, add => left.read_with(piece => add(piece)))
    @journal = journal.open(io.open(path))
    @pages.resize(@journal.base_pages() * block.size)
  }

  @checkpoint()
}

pub fn Storage.read(self, id: PageId) -> Block {
  @journal.read(id) else block.read_page(@pages, id, id)
}

pub fn Storage.write(edit self, id: PageId, payload: [u8]) {
  require payload.size <= block.max_payload

  @journal.write(id, payload)
}

pub fn Storage.commit(edit self) { @journal.commit() }

// How many blocks have been committed since the last checkpoint.
pub fn Storage.journal_blocks(self) -> Int { @journal.committed_slots - 1 }

pub fn Storage.checkpoint(edit self) {
  require not @journal.has_uncommitted()

  // The old journal is kept until everything that was copied from it has been synced.
  claim before journal.start(_, _) { io.File.sync(_) returned _ }
  claim before block.write(_, _, _) { not io.File.sync called }

  for id in @journal.pages() { block.write(@pages, id, @read(id)) }
  @pages.sync()
  @journal = journal.start("{@folder}/journal", @journal.page_count())
}
