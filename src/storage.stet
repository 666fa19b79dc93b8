// A store's folder, seen as numbered pages and a log of the commits that they don't have yet.
//
// Every write goes to the journal. A checkpoint seals the pages there, copies them into the page
// file, and then starts a new journal. It first stamps the page file as that new journal's, so the
// old one is no use without its seal once any page has changed. Each journal also has the
// checksum of every page that it goes with, so a page from another moment isn't used.
//
// A new store's pages are written to a draft, and the store exists once it has a journal. The draft
// is then renamed, and until that's done it serves as the page file.
//
// The folder is opened once, and files are only found by way of it, since its path may come to lead
// to another store.
import file_details
import io
import ./block { Block, Damaged, PageId, Run, is_page }
import ./journal { Journal }
import ./first_format { FirstFormatStore }
import ./turns
import ./page_checksums { PageChecksums }

const pages_name = "pages"
const draft_name = "pages.new"

// How long a run waits for another to finish with the store.
const lock_wait = 10s

// Any number of runs may read a store together, but one that edits it has it alone.
pub type Access = reading | editing

pub table Refusal | message: LogLine {
  no_store        | "there's no store there"
  store_exists    | "there's a store there already"
  in_use          | "the store is in use"
  hard_link       | "one of the store's files has another name, a hard link"
}

pub type Storage {
  folder: io.Folder,
  lock: io.Lock,
  pub readonly access: Access,
  pages: io.File,
  pub readonly journal: Journal,

  // A reader changes no file, so this holds what it evicts after it has replayed the log.
  evicted: Map<PageId, Block> = Map(),
}
  claim @journal.is_in(@folder)
  claim @pages.name == @folder.name_of(pages_name)
    or (@access is :reading and @pages.name == @folder.name_of(draft_name))

// A store's folder, once it's this run's turn.
pub type LockedFolder { folder: io.Folder, lock: io.Lock }

pub type Found = first_format(FirstFormatStore, LockedFolder) | later_format(Storage)

pub type Draft {
  folder: io.Folder,
  lock: io.Lock,
  pages: io.File,
  checksums: PageChecksums = PageChecksums(),
}
  claim @pages.name == @folder.name_of(draft_name)

pub fn open(path: Path, access: Access) -> Found {
  // An editor makes the journal's name durable before it builds on it.
  claim if succeeds and access is :editing and result is :later_format(_) {
    io.Folder.sync(_, "") returned _
  }

  locked = wait_for_turn(open_folder(path, access), access)
  if not has_journal(locked.folder) { fail Refusal.no_store }

  match take journal.open(open_file(locked.folder, journal.file_name, access)) {
    none => :first_format(open_first_format(locked.folder, access), locked)
    some(log) if access is :reading => :later_format(Storage.to_read(locked, log))
    some(log) => :later_format(Storage.to_edit(locked, log))
  }
}

fn open_first_format(folder: io.Folder, access: Access) -> FirstFormatStore {
  store = find_first_format(folder) else fail Refusal.no_store
  has_commits = folder.open(journal.file_name).size() > block.size
  if access is :reading and has_commits { sync_for_reader(folder) }
  store
}

fn Storage.to_read(take locked: LockedFolder, take log: Journal) -> Storage {
  proved require log.is_in(locked.folder)

  LockedFolder { folder, lock } = take locked
  pages = open_pages(folder, page_file_name(folder, log), log, :reading)
  if not log.is_unused() { sync_for_reader(folder) }
  Storage { folder, lock, access: :reading, pages, journal: log }
}

fn Storage.to_edit(take locked: LockedFolder, take log: Journal) -> Storage {
  proved require log.is_in(locked.folder)

  claim if succeeds { io.Folder.sync(_, "") returned _ }

  // A checkpoint needs every checksum, and damage has to be found before any file changes.
  log.load_base_checksums()

  // Only the journal can say whether a draft is one of the store's files.
  LockedFolder { folder, lock } = take locked
  name = page_file_name(folder, log)
  if name == draft_name { refuse_links(folder, [draft_name]) }

  pages = open_pages(folder, name, log, :editing)
  var storage = Storage { folder, lock, access: :editing, pages, journal: log }
  storage.folder.sync()  // An earlier run may have been killed just after it replaced the journal.
  if not storage.journal.is_unused() { storage.recover() }
  storage
}

// The journal's writer may have been killed before it synced, and an answer shouldn't be undone
// later.
fn sync_for_reader(folder: io.Folder) { folder.sync(journal.file_name) }

// Like `open`, it fails if the store is damaged.
fn has_store(folder: io.Folder) -> Bool {
  if not has_journal(folder) { return false }
  log = journal.open(folder.open(journal.file_name))
    else return find_first_format(folder) is not none
  _ = open_pages(folder, page_file_name(folder, log), log, :reading)
  true
}

fn open_folder(path: Path, access: Access) -> io.Folder {
  {
    if access is :reading { io.Folder.open_to_read(path) } else { io.Folder.open_to_edit(path) }
  } catch io.Error { reason: :missing, .. } {
    fail Refusal.no_store
  }
}

// An editor is refused a link without waiting, and one may also be made during the wait.
fn wait_for_turn(take folder: io.Folder, access: Access) -> LockedFolder {
  edited: [Str] = if access is :editing { [journal.file_name, pages_name] } else { [] }
  refuse_links(folder, edited)
  locked = lock_folder(folder, access)
  refuse_links(locked.folder, edited)
  locked
}

fn lock_folder(take folder: io.Folder, access: Access) -> LockedFolder {
  is_shared = access is :reading
  lock = turns.lock(folder, lock_wait, is_shared) catch io.Error { reason: :busy, .. } {
    fail Refusal.in_use
  }

  LockedFolder { folder, lock }
}

// Files are changed in place, so an edit would also reach any store that shares one.
fn refuse_links(folder: io.Folder, names: [Str]) {
  for name in names {
    found = file_details.metadata_in(folder, name) else continue
    if found.kind is :file and found.links > 1 { fail Refusal.hard_link }
  }
}

// Fails if the folder has pages without one.
fn has_journal(folder: io.Folder) -> Bool {
  if folder.exists(journal.file_name) { return true }
  if folder.stat(pages_name) is some(stat) and stat.size > 0 {
    fail Damaged { problem: "its journal is missing" }
  }

  false
}

// Returns none if the making of the store was never committed.
fn find_first_format(folder: io.Folder) -> FirstFormatStore? {
  first_format.open(folder.open(pages_name), folder.open(journal.file_name))
}

// A draft is the page file until it has been renamed. But one may also be left from a store that
// was never finished, before this one was put here.
fn page_file_name(folder: io.Folder, log: Journal) -> Text {
  if not folder.exists(draft_name) { return pages_name }
  if not folder.exists(pages_name) { return draft_name }
  is_better = Int(log.fit(folder.open(draft_name))) > Int(log.fit(folder.open(pages_name)))
  if is_better { draft_name } else { pages_name }
}

// Fails unless the file goes with the journal. An editor also puts a draft in place.
fn open_pages(folder: io.Folder, name: Str, log: Journal, access: Access) -> io.File {
  proved require name == pages_name or name == draft_name

  // The draft replaces the page file only once the new journal is durable, and never for a reader.
  claim before io.Folder.rename(_, _, _) { access is :editing and io.Folder.sync(_, "") returned _ }

  pages = open_file(folder, name, access)
  match log.fit(pages) {
    :wrong_size => fail Damaged {
      problem: "{pages.name} doesn't have the size that its journal expects",
    }
    :wrong_stamp => fail Damaged {
      problem: "its journal is damaged, or doesn't go with {pages.name}",
    }
    :possible | :certain => {}
  }

  if name == pages_name { return pages }
  folder.sync()
  if access is :reading { return pages }
  folder.rename(draft_name, pages_name)
  open_file(folder, pages_name, access)
}

fn open_file(folder: io.Folder, name: Str, access: Access) -> io.File {
  if access is :reading { folder.open(name) } else { folder.open_to_write(name, create: false) }
}

// Finishes what an earlier run left, so that new commits only build on what's durable.
fn Storage.recover(edit self) {
  // If a checkpoint tore page 0 and its seal is lost, that has to be found before anything changes.
  _ = @read(0)

  // After a failed sync, bytes can read back without being on the disk, and syncing them again
  // doesn't help. So copy the journal, and drop what an unfinished checkpoint added.
  @folder.save_with(journal.file_name, add => @journal.copy_commits(add))
  @journal = journal.open(open_file(@folder, journal.file_name, :editing))
    else fail Damaged { problem: "its journal can't be read back" }
  if @journal.is_sealed {
    @pages.resize(@journal.base_pages() * block.size)
    @empty_journal()
  }
}

pub fn Storage.read(edit self, id: PageId) -> Block {
  // What comes from either file has passed its checksum, and is the page that was asked for.
  claim if succeeds and not @evicted.has(id) { is_page(result.bytes, id) }

  // Unless the journal has the page itself, it has the checksum that the journal gives for it.
  claim if succeeds and not @evicted.has(id) {
    last Journal.read(_, id) returned some(latest) and result == latest
      or last Journal.base_checksum(_, id) returned expected
        and if @journal.format().has_page_checksums { expected == result.checksum() }
  }

  if @evicted.get(id) is some(page) { return page }
  @journal.read(id) else @read_base(id)
}

fn Storage.read_base(edit self, id: PageId) -> Block {
  expected = @journal.base_checksum(id)
  block.read_page(@pages, id, id, expected)
}

// Reads back all that the next run would rely on, whatever this one has in memory.
pub fn Storage.check(edit self) {
  @journal.check()
  for id in 0..@journal.base_pages() {
    // An unfinished checkpoint may have torn a page that it was replacing.
    is_replaced = @journal.is_sealed and @journal.read(id) is not none
    if not is_replaced { _ = @read_base(id) }
  }
}

// The pages only count once a checkpoint has followed, and nothing can be logged until then.
pub fn Storage.write(edit self, run: Run) {
  if @access is :editing { return @journal.write(run) }
  for at in 0..run.size() { @evicted[run.page(at)] = run.block(at) }
}

pub fn Storage.log(edit self, entry: [u8]) { @journal.log(entry) }

// Commits the pages that were written, in place of the log.
pub fn Storage.checkpoint(edit self) {
  // The page file isn't touched until the journal holds all that will be written to it.
  claim before Journal.copy_first_page(_, _, _) { Journal.seal(_) returned _ }
  claim before Journal.copy_pages(_, _) { Journal.seal(_) returned _ }

  // Nor is it touched if it has become another's, as when a backup is copied over it.
  claim before Journal.seal(_) {
    last Journal.fit(_, old @pages) returned fit and fit is :possible | :certain
  }

  claim if succeeds { @journal.log_size() == 0 }

  if @journal.fit(@pages) is :wrong_size | :wrong_stamp { fail @pages.error(:changed) }
  @journal.seal()
  @empty_journal()
}

fn Storage.empty_journal(edit self) {
  proved require @journal.is_sealed

  // No other page changes until the new stamp is synced.
  claim before Journal.copy_pages(_, _) {
    Journal.copy_first_page(_, old @pages, _) returned _
      and after Journal.copy_first_page(_, _, _) returned _ { io.File.sync(old @pages) returned _ }
  }

  // The old journal is kept until all of it has been copied to the page file, and that is synced.
  claim before journal.start(_, _, salt, _) {
    Journal.copy_first_page(_, old @pages, salt) returned _
      and Journal.copy_pages(_, old @pages) returned _
      and after Journal.copy_pages(_, _) returned _ { io.File.sync(old @pages) returned _ }
  }

  claim if succeeds { @journal.log_size() == 0 }
  claim if succeeds {
    @journal.format().has_page_checksums == (old @journal).format().has_page_checksums
  }

  salt = @journal.next_salt else journal.new_salt()
  next = @journal.take_next_checksums(salt)
  @journal.copy_first_page(@pages, salt)
  @pages.sync()
  @journal.copy_pages(@pages)
  @pages.sync()
  @journal.check_name(@folder)
  @journal = journal.start(@folder, @journal.page_count(), salt, next)
}

pub fn create(path: Path) -> Draft {
  locked = lock_folder(io.Folder.open_or_create(path), :editing)
  if has_store(locked.folder) { fail Refusal.store_exists }
  locked.start_draft()
}

// Closes the store's files, and keeps its turn.
pub fn Storage.into_folder(take self) -> LockedFolder {
  LockedFolder { folder: take @folder, lock: take @lock }
}

// Any store that's there stays as it is until the draft is published. The folder has to be locked
// for editing.
pub fn LockedFolder.start_draft(take self) -> Draft {
  // The draft's name is durable before its journal can be, or a power cut could keep just that.
  claim after io.Folder.create_new(made_in, _, _) returned _ {
    if succeeds { io.Folder.sync(made_in, "") returned _ }
  }

  LockedFolder { folder, lock } = take self
  folder.remove(draft_name, durable: false)
  pages = folder.create_new(draft_name, replacing: pages_name)
  folder.sync()
  Draft { folder, lock, pages }
}

// The run has to hold this page, and those that follow it.
pub fn Draft.write(edit self, first: PageId, run: Run) {
  claim before io.File.write_at(file, _, _) { file == old @pages }

  @pages.write_at(first * block.size, run.bytes)
  for at in 0..run.size() { @checksums.set(first + at, run.checksum(at)) }
}

pub fn Draft.publish(take self, page_count: PageId) -> Storage {
  claim before journal.start(_, _, _, _) {
    io.File.sync(@pages) returned _
      and after Draft.write(_, _, _) returned _ { io.File.sync(@pages) returned _ }
  }

  claim if succeeds { result.journal.format().has_page_checksums }

  salt = journal.new_salt()
  first = block.read_page(@pages, 0, 0, @checksums.get(0))
  @write(0, Run { bytes: first.with_stamp(salt).bytes })
  @pages.sync()
  log = journal.start(@folder, page_count, salt, take @checksums)
  pages = open_pages(@folder, page_file_name(@folder, log), log, :editing)
  Storage { folder: take @folder, lock: take @lock, access: :editing, pages, journal: log }
}
