// Keeps a limited number of pages in memory, and knows which have changed.
//
// Every count looks up dozens of pages, so a hit does next to nothing. Page ids are dense, and
// serve as their own hashes. A clock hand evicts the pages that weren't used since it last passed
// them.
import ./block { PageId }
import ./page_format { Page }

pub type CacheSize = Int where it >= 1

const no_frame = -1

pub type Frame {
  pub readonly id: PageId,
  next: Int,  // the next frame in its chain
  was_used: Bool = true,
  pub is_changed: Bool = false,
  pub page: Page,
}

pub type Cache {
  limit: CacheSize,
  frames: List<Frame> = [],
  chains: List<Int> = [no_frame],  // each chain's first frame; there's a power of two of them
  hand: Size = 0,
}

pub fn Cache.new(limit: CacheSize) -> Cache { Cache { limit } }

pub fn Cache.frame(self, at: Int) -> edit Frame { @frames[at] }

pub spec fn Cache.page_in(self, at: Int) -> Page? { @frames.get(at)?.page }

pub spec fn Cache.id_in(self, at: Int) -> PageId? { @frames.get(at)?.id }

pub spec fn Cache.is_changed_in(self, at: Int) -> Bool { @frames.get(at)?.is_changed == true }

// It has this page, marked to be saved.
pub spec fn Cache.has_changed(self, id: PageId, page: Page) -> Bool {
  any frame in @frames { frame.id == id and frame.page == page and frame.is_changed }
}

pub spec fn Cache.has_changes(self) -> Bool {
  any frame in @frames { frame.is_changed }
}

// Returns their positions, in order of page id.
pub fn Cache.changed_frames(self) -> List<Int> {
  claim every at in 0..@frames.size { result.has(at) == @frames[at].is_changed }

  var changed = List.filled_by(@frames.size, at => at).into_filtered(at => @frames[at].is_changed)
  changed.sort_by_int(at => @frames[at].id)
  changed
}

inline fn Cache.chain_for(self, id: PageId) -> Int { id & (@chains.size - 1) }

// Returns the position of the page's frame, and counts the page as used.
pub inline fn Cache.find(edit self, id: PageId) -> Int? {
  claim if result is some(at) { @id_in(at) == id }

  var at = @chains[@chain_for(id)]
  while at != no_frame {
    edit frame = @frames[at]
    if frame.id == id {
      frame.was_used = true
      return at
    }

    at = frame.next
  }

  none
}

// The page mustn't be cached yet. Returns its frame's position, and any frame that made way for it.
pub fn Cache.add(edit self, id: PageId, take page: Page) -> (Int, Frame?) {
  claim @id_in(result.0) == id and @page_in(result.0) == page

  frame = Frame { id, next: no_frame, page }
  if @frames.size < @limit {
    if @frames.size == @chains.size { @double_chains() }
    @frames.push(frame)
    @link(@frames.size - 1)
    return (@frames.size - 1, none)
  }

  at = @choose_victim()
  @unlink(at)
  evicted = replace(edit @frames[at], frame)
  @link(at)
  (at, evicted)
}

fn Cache.choose_victim(edit self) -> Int {
  loop {
    @hand = (@hand + 1) % @frames.size
    if not replace(edit @frames[@hand].was_used, false) { return @hand }
  }
}

fn Cache.link(edit self, at: Int) {
  chain = @chain_for(@frames[at].id)
  @frames[at].next = replace(edit @chains[chain], at)
}

fn Cache.unlink(edit self, at: Int) {
  chain = @chain_for(@frames[at].id)
  var before = @chains[chain]
  if before == at {
    @chains[chain] = @frames[at].next
    return
  }

  while @frames[before].next != at { before = @frames[before].next }
  @frames[before].next = @frames[at].next
}

fn Cache.double_chains(edit self) {
  @chains = List.filled(2 * @chains.size, no_frame)
  for at in 0..@frames.size { @link(at) }
}
