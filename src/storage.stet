// A store's folder, seen as numbered pages and a log of the commits that they don't have yet.
//
// Every write goes to the journal. A checkpoint seals the pages there, copies them into the page
// file, and then starts a new journal. It first stamps the page file as that new journal's, so the
// old one is no use without its seal once any page has changed. Each journal also has the
// checksum of every page that it goes with, so a page from another moment isn't used.
//
// A new store's pages are written to a draft, and the store exists once it has a journal. The draft
// is then renamed, and until that's done it serves as the page file.
//
// The folder is opened once, and files are only found by way of it, since its path may come to lead
// to another store.
import file_details
import io
import ./block { Block, Damaged, PageId, Run, is_page }
import ./first_format { FirstFormatStore }
import ./journal { Journal }
import ./page_checksums { PageChecksums }
import ./turns

part storage/opening

const pages_name = "pages"
const draft_name = "pages.new"

// Any number of runs may read a store together, but one that edits it has it alone.
pub type Access = reading | editing

pub table Refusal | message: LogLine {
  no_store        | "there's no store there"
  store_exists    | "there's a store there already"
  in_use          | "the store is in use"
  hard_link       | "one of the store's files has another name, a hard link"
}

pub type Storage {
  folder: io.Folder,
  lock: io.Lock,
  pub readonly access: Access,
  pages: io.File,
  pub readonly journal: Journal,

  // A reader changes no file, so this holds what it evicts after it has replayed the log.
  evicted: Map<PageId, Block> = Map(),
}
  claim @journal.is_in(@folder)
  claim @pages.name == @folder.name_of(pages_name)
    or (@access is :reading and @pages.name == @folder.name_of(draft_name))

// A store's folder, once it's this run's turn.
pub type LockedFolder { folder: io.Folder, lock: io.Lock }

pub type Draft {
  folder: io.Folder,
  lock: io.Lock,
  pages: io.File,
  checksums: PageChecksums = PageChecksums(),
}
  claim @pages.name == @folder.name_of(draft_name)

pub fn Storage.read(edit self, id: PageId) -> Block {
  // What comes from either file has passed its checksum, and is the page that was asked for.
  claim if succeeds and not @evicted.has(id) { is_page(result.bytes, id) }

  // Unless the journal has the page itself, it has the checksum that the journal gives for it.
  claim if succeeds and not @evicted.has(id) {
    last Journal.read(_, id) returned some(latest) and result == latest
      or last Journal.base_checksum(_, id) returned expected
        and if @journal.format().has_page_checksums { expected == result.checksum() }
  }

  if @evicted.get(id) is some(page) { return page }
  @journal.read(id) else @read_base(id)
}

fn Storage.read_base(edit self, id: PageId) -> Block {
  expected = @journal.base_checksum(id)
  block.read_page(@pages, id, id, expected)
}

// Reads back all that the next run would rely on, whatever this one has in memory.
pub fn Storage.check(edit self) {
  @journal.check()
  for id in 0..@journal.base_pages() {
    // An unfinished checkpoint may have torn a page that it was replacing.
    is_replaced = @journal.is_sealed and @journal.read(id) is not none
    if not is_replaced { _ = @read_base(id) }
  }
}

// The pages only count once a checkpoint has followed, and nothing can be logged until then.
pub fn Storage.write(edit self, run: Run) {
  if @access is :editing { return @journal.write(run) }
  for at in 0..run.size() { @evicted[run.page(at)] = run.block(at) }
}

pub fn Storage.log(edit self, entry: [u8]) { @journal.log(entry) }

// Commits the pages that were written, in place of the log.
pub fn Storage.checkpoint(edit self) {
  // The page file isn't touched until the journal holds all that will be written to it.
  claim before Journal.copy_first_page(_, _, _) { Journal.seal(_) returned _ }
  claim before Journal.copy_pages(_, _) { Journal.seal(_) returned _ }

  // Nor is it touched if it has become another's, as when a backup is copied over it.
  claim before Journal.seal(_) {
    last Journal.fit(_, old @pages) returned fit and fit is :possible | :certain
  }

  claim if succeeds { @journal.log_size() == 0 }

  if @journal.fit(@pages) is :wrong_size | :wrong_stamp { fail @pages.error(:changed) }
  @journal.seal()
  @empty_journal()
}

fn Storage.empty_journal(edit self) {
  proved require @journal.is_sealed

  // No other page changes until the new stamp is synced.
  claim before Journal.copy_pages(_, _) {
    Journal.copy_first_page(_, old @pages, _) returned _
      and after Journal.copy_first_page(_, _, _) returned _ { io.File.sync(old @pages) returned _ }
  }

  // The old journal is kept until all of it has been copied to the page file, and that is synced.
  claim before journal.start(_, _, salt, _) {
    Journal.copy_first_page(_, old @pages, salt) returned _
      and Journal.copy_pages(_, old @pages) returned _
      and after Journal.copy_pages(_, _) returned _ { io.File.sync(old @pages) returned _ }
  }

  claim if succeeds { @journal.log_size() == 0 }
  claim if succeeds {
    @journal.format().has_page_checksums == (old @journal).format().has_page_checksums
  }

  salt = @journal.next_salt else journal.new_salt()
  next = @journal.take_next_checksums(salt)
  @journal.copy_first_page(@pages, salt)
  @pages.sync()
  @journal.copy_pages(@pages)
  @pages.sync()
  @journal.check_name(@folder)
  @journal = journal.start(@folder, @journal.page_count(), salt, next)
}

pub fn create(path: Path) -> Draft {
  locked = lock_folder(io.Folder.open_or_create(path), :editing)
  if has_store(locked.folder) { fail Refusal.store_exists }
  locked.start_draft()
}

// Closes the store's files, and keeps its turn.
pub fn Storage.into_folder(take self) -> LockedFolder {
  LockedFolder { folder: take @folder, lock: take @lock }
}

// Any store that's there stays as it is until the draft is published. The folder has to be locked
// for editing.
pub fn LockedFolder.start_draft(take self) -> Draft {
  // The draft's name is durable before its journal can be, or a power cut could keep just that.
  claim after io.Folder.create_new(made_in, _, _) returned _ {
    if succeeds { io.Folder.sync(made_in, "") returned _ }
  }

  LockedFolder { folder, lock } = take self
  folder.remove(draft_name, durable: false)
  pages = folder.create_new(draft_name, replacing: pages_name)
  folder.sync()
  Draft { folder, lock, pages }
}

// The run has to hold this page, and those that follow it.
pub fn Draft.write(edit self, first: PageId, run: Run) {
  claim before io.File.write_at(file, _, _) { file == old @pages }

  @pages.write_at(first * block.size, run.bytes)
  for at in 0..run.size() { @checksums.set(first + at, run.checksum(at)) }
}

pub fn Draft.publish(take self, page_count: PageId) -> Storage {
  claim before journal.start(_, _, _, _) {
    io.File.sync(@pages) returned _
      and after Draft.write(_, _, _) returned _ { io.File.sync(@pages) returned _ }
  }

  claim if succeeds { result.journal.format().has_page_checksums }

  salt = journal.new_salt()
  first = block.read_page(@pages, 0, 0, @checksums.get(0))
  @write(0, Run { bytes: first.with_stamp(salt).bytes })
  @pages.sync()
  log = journal.start(@folder, page_count, salt, take @checksums)
  pages = open_pages(@folder, page_file_name(@folder, log), log, :editing)
  Storage { folder: take @folder, lock: take @lock, access: :editing, pages, journal: log }
}
