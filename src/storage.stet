// A store's folder, seen as numbered pages that change in atomic commits.
//
// Every write goes to the journal. A checkpoint copies committed pages from there into the page
// file, and then starts a new journal.
import io
import ./block { Block, Damaged, PageId }
import ./journal { Journal }

// How long a run waits for another to finish with the store.
const lock_wait = 10s

// Any number of runs may read a store together, but one that edits it has it alone.
pub type Access = reading | editing | creating

pub table Refusal | message: LogLine {
  no_store        | "there's no store there"
  store_exists    | "there's a store there already"
  in_use          | "the store is in use"
}

pub type Storage { folder: Path, lock: io.Lock, pages: io.File, journal: Journal }

pub fn open(folder: Path, access: Access) -> Storage {
  if access is :creating { io.make_folders(folder) }
  lock = lock_folder(folder, access)
  if not io.exists("{folder}/journal") {
    if io.stat("{folder}/pages") is some(stat) and stat.size > 0 {
      fail Damaged { problem: "its journal is missing" }
    }

    if access is not :creating { fail Refusal.no_store }
    _ = io.open_to_write("{folder}/pages")
    _ = journal.start("{folder}/journal", 0)
  }

  log = journal.open(open_file("{folder}/journal", access))
  pages = open_file("{folder}/pages", access)
  var storage = Storage { folder, lock, pages, journal: log }
  storage.check_size()

  // A store exists from its first commit on.
  exists = storage.page_count() > 0
  if exists and access is :creating { fail Refusal.store_exists }
  if not exists and access is not :creating { fail Refusal.no_store }

  if access is not :reading {
    storage.recover()
  } else if storage.journal_blocks() > 0 {
    // Its writer may have been killed before it synced, and an answer shouldn't be undone later.
    io.sync("{folder}/journal")
  }

  storage
}

fn lock_folder(folder: Path, access: Access) -> io.Lock {
  io.lock("{folder}/", lock_wait, shared: access is :reading) catch e {
    if e.reason is :missing { fail Refusal.no_store }
    if e.reason is :busy { fail Refusal.in_use }
    fail e
  }
}

fn open_file(path: Path, access: Access) -> io.File {
  if access is :reading { io.open(path) } else { io.open_to_write(path, create: false) }
}

pub fn Storage.page_count(self) -> Int {
  last = @journal.pages().last() else return @journal.base_pages()
  max(@journal.base_pages(), last + 1)
}

// Only an unfinished checkpoint makes the page file longer than its journal expects.
fn Storage.check_size(self) {
  if not (@journal.base_pages() * block.size <= @pages.size() <= @page_count() * block.size) {
    fail Damaged { problem: "{@pages.name} doesn't have the size that its journal expects" }
  }
}

// Finishes what an earlier run left, so that new commits only build on what's durable.
fn Storage.recover(edit self) {
  path: Path = "{@folder}/journal"
  io.sync_parent(path)  // That run may have been killed just after it replaced the journal.
  left = io.open(path)
  if left.size() == block.size { return }

  // After a failed sync, bytes can read back without being on the disk, and syncing them again
  // doesn't help. So copy the journal, and drop what an unfinished checkpoint added.
  if @journal_blocks() > 0 {
    io.save_with(path, add => left.read_with(piece => add(piece)))
    @journal = journal.open(io.open(path))
    @pages.resize(@journal.base_pages() * block.size)
  }

  @checkpoint()
}

pub fn Storage.read(self, id: PageId) -> Block {
  @journal.read(id) else block.read_page(@pages, id, id)
}

pub fn Storage.write(edit self, id: PageId, payload: [u8]) {
  require payload.size <= block.max_payload

  @journal.write(id, payload)
}

pub fn Storage.commit(edit self) { @journal.commit() }

// How many blocks have been committed since the last checkpoint.
pub fn Storage.journal_blocks(self) -> Int { @journal.committed_slots - 1 }

pub fn Storage.checkpoint(edit self) {
  require not @journal.has_uncommitted()

  // The old journal is kept until everything that was copied from it has been synced.
  claim before journal.start(_, _) { io.File.sync(_) returned _ }
  claim before block.write(_, _, _) { not io.File.sync called }

  for id in @journal.pages() { block.write(@pages, id, @read(id)) }
  @pages.sync()
  @journal = journal.start("{@folder}/journal", @page_count())
}
