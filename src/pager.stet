// Caches pages, hands out new ones, and saves all that has changed at a checkpoint.
//
// Discarding a page frees everything below it too, at no cost: its id joins the spare list, and its
// links follow only when it's reused. So a whole branch is freed in the commit that replaces it,
// and a kill can't leave that half done.
import bytes
import io
import ./block { Damaged, PageId, Run, unexpected_page }
import ./cache { Cache, CacheSize }
import ./formats { Format }
import ./page_format { Capacity, Header, Page, header_page, least_room }
import ./snapshot { Snapshot }
import ./storage { Storage }

pub type Pager {
  pub readonly storage: Storage,
  pub readonly header: Header,
  cache: Cache,
  pub readonly visits: Int = 0,  // how many times a page has been looked at, cached or not
}
  // Only these change which pages are spare, or how many there are.
  claim every method except [
    page_to_edit,
    add,
    allocate,
    discard,
    remove,
    checkpoint,
    shorten_spare_list,
  ] { @header == old @header }

pub fn open(take storage: Storage, cache_size: CacheSize) -> Pager {
  header = bytes.try_decode<Header>(storage.read(header_page).payload())
    else fail unexpected_page(header_page)
  Pager { storage, header, cache: Cache(cache_size) }
}

// Drops whatever has changed since the last checkpoint.
pub fn Pager.into_storage(take self) -> Storage { take @storage }

pub fn Pager.capacity(self) -> Capacity { @header.capacity }

pub fn Pager.has_sums(self) -> Bool { @header.has_sums }

pub fn Pager.format(self) -> Format { @storage.journal.format() }

pub fn Pager.check_files(edit self) { @storage.check() }

pub fn Pager.read<T: Owned, E>(edit self, id: PageId, look: fn(Page) -> T fails E) -> T {
  frame = @load(id)
  look(@page(frame))
}

pub spec fn Pager.page_in(self, frame: Int) -> Page? { @cache.page_in(frame) }

// A frame is only good until the pager is next edited.
pub fn Pager.page(self, frame: Int) -> read Page { @cache.frame(frame).page }

pub inline fn Pager.page_to_edit(edit self, id: PageId) -> edit Page fails Damaged | io.Error {
  frame = @load(id)
  @cache.frame(frame).is_changed = true
  @cache.frame(frame).page
}

pub fn Pager.set(edit self, id: PageId, take page: Page) {
  claim if succeeds { @cache.has_changed(id, page) }

  at = @cache.find(id) else @add_to_cache(id, :spare([]))
  edit frame = @cache.frame(at)
  frame.page = page
  frame.is_changed = true
}

pub fn Pager.add(edit self, take page: Page) -> PageId {
  claim if succeeds {
    Pager.allocate.calls.size == 1 and Pager.allocate(_) returned result
  }

  claim if succeeds { @cache.has_changed(result, page) }

  id = @allocate()
  @set(id, page)
  id
}

// Frees a page, and all that can be reached from it.
pub fn Pager.discard(edit self, id: PageId) {
  claim @header.spare == old @header.spare + [id] and @header.page_count == old @header.page_count

  @header.spare.push(id)
}

// Frees just this page, and returns its contents. Its links are then the caller's.
pub fn Pager.remove(edit self, id: PageId) -> Page {
  // The page is emptied, or reusing it would free those links too.
  claim if succeeds {
    @header.spare == old @header.spare + [id] and @cache.has_changed(id, :spare([]))
  }

  page = replace(edit @page_to_edit(id), :spare([]))
  @discard(id)
  page
}

fn Pager.allocate(edit self) -> PageId {
  // A spare page leaves the list, and all that it owned joins it. So none is lost or listed twice.
  spec earlier = old @header
  claim every snapshot: Snapshot {
    if succeeds and snapshot.was_read() and earlier.spare.last() is some(id) {
      result == id
        and @header.page_count == earlier.page_count
        and snapshot.pages.get(id) is some(page)
        and @header.spare == earlier.spare[..earlier.spare.size - 1] + page.links()
    }
  }

  // The file grows only if no page is spare.
  claim if succeeds and earlier.spare.is_empty() {
    result == earlier.page_count and @header.page_count == result + 1 and @header.spare.is_empty()
  }

  if @header.spare.pop() is some(id) {
    links = @read(id, page => page.links())
    @header.spare.append(links)
    return id
  }

  @header.page_count += 1
  @header.page_count - 1
}

// Returns the page's frame in the cache, after reading it in if it has none.
pub inline fn Pager.load(edit self, id: PageId) -> Int {
  claim if succeeds { @cache.id_in(result) == id and @visits == old @visits + 1 }

  @visits += 1
  @cache.find(id) else @read_in(id)
}

fn Pager.read_in(edit self, id: PageId) -> Int {
  page = bytes.try_decode<Page>(@storage.read(id).payload()) else fail unexpected_page(id)
  @add_to_cache(id, page)
}

// A changed page that's evicted goes to the journal early, so a commit can be larger than memory.
fn Pager.add_to_cache(edit self, id: PageId, take page: Page) -> Int {
  claim if succeeds { Cache.add(_, id, page) returned _ }
  claim after Cache.add(_, _, _) returned (_, some(frame)) {
    if succeeds and frame.is_changed {
      Run.add(_, frame.id, bytes.encode(frame.page)) returned _ and Storage.write(_, _) returned _
    }
  }

  (at, evicted) = @cache.add(id, page)
  if evicted is some(frame) and frame.is_changed {
    var run = Run {}
    run.add(frame.id, bytes.encode(frame.page))
    @storage.write(run)
  }

  at
}

// Commits an entry that says how to redo the latest changes. The journal mustn't have any pages.
pub fn Pager.log(edit self, entry: [u8]) { @storage.log(entry) }

// Commits every change, and empties the journal. If this or any other call fails, the pager mustn't
// be used again.
pub fn Pager.checkpoint(edit self) {
  // No page is left marked as changed, and the last run is written before the seal.
  claim if succeeds {
    not @cache.has_changes() and Storage.checkpoint(_) returned _
  }

  claim before Storage.checkpoint(_) {
    after Run.add(_, _, _) returned _ { Storage.write(_, _) returned _ }
  }

  claim if succeeds { @storage.journal.log_size() == 0 }
  claim before Run.clear(run) { last Storage.write(_, written) returned _ and written == run }

  @shorten_spare_list()
  var run = Run {}
  run.add(header_page, bytes.encode(@header))
  changed = @cache.changed_frames()
  for done, at in changed {
    invariant every other: Int {
      if @cache.is_changed_in(other) { changed[done..].has(other) }
    }

    if run.is_full() {
      @storage.write(run)
      run.clear()
    }

    edit frame = @cache.frame(at)
    run.add(frame.id, bytes.encode(frame.page))
    frame.is_changed = false
  }

  @storage.write(run)
  @storage.checkpoint()
}

// Moves the oldest ids out to pages of their own until the rest fit in the header. Allocating can
// add as many ids as a pass moves. But those stay on top, so each pass digs a level deeper, and
// soon reaches a page that has no links.
fn Pager.shorten_spare_list(edit self) {
  room = least_room(@capacity())

  // A purge can leave a very long list, so the ids that were moved are only cut off at the end.
  var start = 0
  while @header.spare.size - start > room {
    id = @allocate()
    oldest = @header.spare[start..start + room].list()
    start += room - 1
    @header.spare[start] = id
    @set(id, :spare(oldest))
  }

  @header.spare.remove_range(0, start)
}

// Checks that every page has exactly one owner, given the roots of all that's in use, and returns
// how many are spare.
pub fn Pager.check_ownership(edit self, roots: [PageId]) -> Int {
  // It passes only if it followed each page's links, and those name each page just once, counting
  // the roots and the spare list too.
  claim if succeeds {
    every id in header_page + 1..@header.page_count {
      roots.count_of(id) + @header.spare.count_of(id) + block.times_linked(id) == 1
        and block.was_followed(id)
    }
  }

  var is_owned = List.filled(@header.page_count, false)
  is_owned[header_page] = true
  _ = block.mark_owned(roots, edit is_owned, id => @read(id, page => page.links()))
  spare = copy @header.spare
  spare_count = block.mark_owned(spare, edit is_owned, id => @read(id, page => page.links()))
  if is_owned.find(false) is some(id) { fail Damaged { problem: "page {id} is leaked" } }
  spare_count
}
