// The engine's interface. Edits are visible at once, and become durable together at `commit`.
//
// After a call fails, drop the store: its files still hold the last commit.
import bytes { Bytes }
import ./block { Damaged, PageId, unexpected_page }
import ./bulk
import ./cache { CacheSize }
import ./corners { Corners }
import ./counted_tree { Tree }
import ./formats
import ./journal { Journal }
import ./first_format { FirstFormatStore }
import ./orders {
  Edit, Listing, Order, Range, Rectangle, Sorting, Total, Window, cheaper, listed, on_days, scanned,
  scanned_sum, within_is_a_stretch,
}
import ./page_format { Capacity, catalog_page, least_room, max_capacity, widest_orders_per_page }
import ./pager { Pager }
import ./price_tree { Node, Trail, read_fork }
import ./rebuild { Rebuild }
import ./reports { Progress, Usage }
import ./rows { Rows }
import ./slabs { repeated_id }
import ./snapshot { Snapshot, needs_rebuild }
import ./storage { Found, LockedFolder, Storage }

part store/opening, store/queries, store/edits, store/rebuilding

// A checkpoint is due once the log is this long, or would take this many steps to replay.
const max_log_bytes = 32 << 20
const max_log_steps = 1 << 18

pub data Catalog {
  ids: Tree = Tree { sorting: :by_id },
  root: Node = Node {},
  rebuild: Rebuild? = none,  // there's one whenever any branch is due
}

pub fn Catalog.links(self) -> List<PageId> {
  @ids.links() + @root.links() + (@rebuild?.links() else [])
}

// An entry in the journal's log is a list of these. Redoing them changes the same pages again.
type Action = put(Order) | remove(id: Int) | rebuild(steps: Size) | purge(Rectangle)
Action is Bytes

claim every actions: List<Action> {
  bytes.try_decode<List<Action>>(bytes.encode(actions)) == actions
}

pub type Store {
  pages: Pager,
  pub readonly catalog: Catalog,
  corners: Corners = Corners(),
  uncommitted: List<Action> = [],
  steps_since_checkpoint: Int = 0,  // edits, and steps of rebuilding
}
  // An action that's waiting is only ever dropped by a commit, or once it has been replayed.
  claim every method except [commit, replay] { (old @uncommitted).is_prefix_of(@uncommitted) }

pub spec fn Store.is_committed(self) -> Bool { @uncommitted.is_empty() }

fn Store.replay(edit self, entry: [u8]) {
  claim if succeeds { @is_committed() }

  actions = bytes.try_decode<List<Action>>(entry)
    else fail Damaged { problem: "a commit in its journal can't be understood" }
  for action in actions {
    match action {
      :put(order) => _ = @put(order)
      :remove(id) => _ = @remove(id)
      :rebuild(steps) => @advance_rebuild(steps)
      :purge(area) => _ = @purge(area)
    }
  }

  @uncommitted.clear()
}

fn read_catalog(edit pages: Pager) -> Catalog {
  pages.read(catalog_page, page => {
    :catalog(catalog) = page else fail unexpected_page(catalog_page)
    catalog
  })
}

pub fn Store.size(self) -> Size { @catalog.ids.size() }

pub fn Store.commit(edit self) {
  // All that has changed goes in one commit of the journal.
  claim Journal.log.calls.size + Journal.seal.calls.size <= 1
  claim before Journal.write(_, _) { not Journal.seal called and not Journal.log called }
  claim if succeeds and old @uncommitted.size > 0 {
    Journal.log(_, _) returned _ or Journal.seal(_) returned _
  }

  // A purge isn't left for a later run to redo, if that would take long.
  claim if (old self).has_long_purge() { Journal.log never called }

  // An entry holds every action that's waiting, and none is left afterward.
  claim before Journal.log(_, entry) { entry == bytes.encode(old @uncommitted) }
  claim if succeeds { @is_committed() }

  if @uncommitted.is_empty() { return }

  // Once changes have overflowed the cache, a reader couldn't be expected to replay them in memory.
  if @pages.storage.journal.has_pages() or @has_long_purge() {
    @checkpoint()
  } else {
    @pages.log(bytes.encode(@uncommitted))
  }

  @uncommitted.clear()
}

// A purge's entry is short, but could take any number of steps to redo.
fn Store.has_long_purge(self) -> Bool {
  @steps_since_checkpoint >= max_log_steps and @uncommitted.any(action => action is :purge(_))
}

fn Store.checkpoint(edit self) {
  claim before Pager.checkpoint(_) { Store.write_catalog(_) returned _ }
  claim if succeeds {
    @pages.storage.journal.log_size() == 0 and @steps_since_checkpoint == 0
  }

  @write_catalog()
  @pages.checkpoint()
  @steps_since_checkpoint = 0
}

fn Store.write_catalog(edit self) {
  if read_catalog(edit @pages) != @catalog { @pages.set(catalog_page, :catalog(Box.of(@catalog))) }
}

// These two may only follow a commit. If they fail, that commit still stands.
pub fn Store.checkpoint_if_due(edit self) {
  proved require @is_committed()

  claim @is_committed()

  // So the log that a later run may have to redo is never much longer than this.
  claim if succeeds {
    @pages.storage.journal.log_size() < max_log_bytes and @steps_since_checkpoint < max_log_steps
  }

  if @pages.storage.journal.log_size() >= max_log_bytes
      or @steps_since_checkpoint >= max_log_steps {
    @checkpoint()
  }
}

pub fn Store.close(take self) {
  proved require @is_committed()

  if not @pages.storage.journal.is_empty() { @checkpoint() }
}

// Reads every page, and fails unless all the trees agree and each page has exactly one owner.
pub fn Store.check(edit self) -> Usage {
  claim if succeeds { Pager.check_ownership(_, [catalog_page]) returned _ }

  @pages.check_files()
  @write_catalog()
  spare_pages = @pages.check_ownership([catalog_page])

  listed = @catalog.ids.check(edit @pages)
  if repeated_id(listed) is some(id) { fail Damaged { problem: "two orders have the id {id}" } }

  if @catalog.root.check(edit @pages) != listed.sorted_by(order => Sorting.by_price.key(order)) {
    fail Damaged { problem: "the trees by price and by id hold different orders" }
  }

  if @catalog.rebuild is some(rebuild) {
    if @catalog.root.is_due_above(edit @pages, rebuild.target) {
      fail Damaged { problem: "a branch is being rebuilt below one that's due" }
    }

    rebuild.check(edit @pages)
  } else if @catalog.root.heaviest_due is not none {
    fail Damaged { problem: "a branch is due, and none is being rebuilt" }
  }

  Usage { pages: @pages.header.page_count, spare_pages, depth: @catalog.root.depth(edit @pages) }
}
