// Opens a store in any format: waits for this run's turn, reads the journal, and finds the page
// file that goes with it.
part of storage

pub type Found = first_format(FirstFormatStore, LockedFolder) | later_format(Storage)

pub fn open(path: Path, access: Access) -> Found {
  // An editor makes the journal's name durable before it builds on it.
  claim if succeeds and access is :editing and result is :later_format(_) {
    io.Folder.sync(_, "") returned _
  }

  locked = wait_for_turn(open_folder(path, access), access)
  if not has_journal(locked.folder) { fail Refusal.no_store }

  match take journal.open(open_file(locked.folder, journal.file_name, access)) {
    none => :first_format(open_first_format(locked.folder, access), locked)
    some(log) if access is :reading => :later_format(Storage.to_read(locked, log))
    some(log) => :later_format(Storage.to_edit(locked, log))
  }
}

fn open_folder(path: Path, access: Access) -> io.Folder {
  {
    if access is :reading { io.Folder.open_to_read(path) } else { io.Folder.open_to_edit(path) }
  } catch io.Error { reason: :missing, .. } {
    fail Refusal.no_store
  }
}

// An editor is refused a link without waiting, and one may also be made during the wait.
fn wait_for_turn(take folder: io.Folder, access: Access) -> LockedFolder {
  edited: [Str] = if access is :editing { [journal.file_name, pages_name] } else { [] }
  refuse_links(folder, edited)
  locked = lock_folder(folder, access)
  refuse_links(locked.folder, edited)
  locked
}

// How long a run waits for another to finish with the store.
const lock_wait = 10s

fn lock_folder(take folder: io.Folder, access: Access) -> LockedFolder {
  is_shared = access is :reading
  lock = turns.lock(folder, lock_wait, is_shared) catch io.Error { reason: :busy, .. } {
    fail Refusal.in_use
  }

  LockedFolder { folder, lock }
}

// Files are changed in place, so an edit would also reach any store that shares one.
fn refuse_links(folder: io.Folder, names: [Str]) {
  for name in names {
    found = file_details.metadata_in(folder, name) else continue
    if found.kind is :file and found.links > 1 { fail Refusal.hard_link }
  }
}

// Fails if the folder has pages without one.
fn has_journal(folder: io.Folder) -> Bool {
  if folder.exists(journal.file_name) { return true }
  if folder.stat(pages_name) is some(stat) and stat.size > 0 {
    fail Damaged { problem: "its journal is missing" }
  }

  false
}

fn open_file(folder: io.Folder, name: Str, access: Access) -> io.File {
  if access is :reading { folder.open(name) } else { folder.open_to_write(name, create: false) }
}

fn open_first_format(folder: io.Folder, access: Access) -> FirstFormatStore {
  store = find_first_format(folder) else fail Refusal.no_store
  has_commits = folder.open(journal.file_name).size() > block.size
  if access is :reading and has_commits { sync_for_reader(folder) }
  store
}

// Returns none if the making of the store was never committed.
fn find_first_format(folder: io.Folder) -> FirstFormatStore? {
  first_format.open(folder.open(pages_name), folder.open(journal.file_name))
}

fn Storage.to_read(take locked: LockedFolder, take log: Journal) -> Storage {
  proved require log.is_in(locked.folder)

  LockedFolder { folder, lock } = take locked
  pages = open_pages(folder, page_file_name(folder, log), log, :reading)
  if not log.is_unused() { sync_for_reader(folder) }
  Storage { folder, lock, access: :reading, pages, journal: log }
}

// The journal's writer may have been killed before it synced, and an answer shouldn't be undone
// later.
fn sync_for_reader(folder: io.Folder) { folder.sync(journal.file_name) }

fn Storage.to_edit(take locked: LockedFolder, take log: Journal) -> Storage {
  proved require log.is_in(locked.folder)

  claim if succeeds { io.Folder.sync(_, "") returned _ }

  // A checkpoint needs every checksum, and damage has to be found before any file changes.
  log.load_base_checksums()

  // Only the journal can say whether a draft is one of the store's files.
  LockedFolder { folder, lock } = take locked
  name = page_file_name(folder, log)
  if name == draft_name { refuse_links(folder, [draft_name]) }

  pages = open_pages(folder, name, log, :editing)
  var storage = Storage { folder, lock, access: :editing, pages, journal: log }
  storage.folder.sync()  // An earlier run may have been killed just after it replaced the journal.
  if not storage.journal.is_unused() { storage.recover() }
  storage
}

// Finishes what an earlier run left, so that new commits only build on what's durable.
fn Storage.recover(edit self) {
  // If a checkpoint tore page 0 and its seal is lost, that has to be found before anything changes.
  _ = @read(0)

  // After a failed sync, bytes can read back without being on the disk, and syncing them again
  // doesn't help. So copy the journal, and drop what an unfinished checkpoint added.
  @folder.save_with(journal.file_name, add => @journal.copy_commits(add))
  @journal = journal.open(open_file(@folder, journal.file_name, :editing))
    else fail Damaged { problem: "its journal can't be read back" }
  if @journal.is_sealed {
    @pages.resize(@journal.base_pages() * block.size)
    @empty_journal()
  }
}

// A draft is the page file until it has been renamed. But one may also be left from a store that
// was never finished, before this one was put here.
fn page_file_name(folder: io.Folder, log: Journal) -> Text {
  if not folder.exists(draft_name) { return pages_name }
  if not folder.exists(pages_name) { return draft_name }
  is_better = Int(log.fit(folder.open(draft_name))) > Int(log.fit(folder.open(pages_name)))
  if is_better { draft_name } else { pages_name }
}

// Fails unless the file goes with the journal. An editor also puts a draft in place.
fn open_pages(folder: io.Folder, name: Str, log: Journal, access: Access) -> io.File {
  proved require name == pages_name or name == draft_name

  // The draft replaces the page file only once the new journal is durable, and never for a reader.
  claim before io.Folder.rename(_, _, _) { access is :editing and io.Folder.sync(_, "") returned _ }

  pages = open_file(folder, name, access)
  match log.fit(pages) {
    :wrong_size => fail Damaged {
      problem: "{pages.name} doesn't have the size that its journal expects",
    }
    :wrong_stamp => fail Damaged {
      problem: "its journal is damaged, or doesn't go with {pages.name}",
    }
    :possible | :certain => {}
  }

  if name == pages_name { return pages }
  folder.sync()
  if access is :reading { return pages }
  folder.rename(draft_name, pages_name)
  open_file(folder, pages_name, access)
}

// Like `open`, it fails if the store is damaged.
fn has_store(folder: io.Folder) -> Bool {
  if not has_journal(folder) { return false }
  log = journal.open(folder.open(journal.file_name))
    else return find_first_format(folder) is not none
  _ = open_pages(folder, page_file_name(folder, log), log, :reading)
  true
}
