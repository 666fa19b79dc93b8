// The engine's interface. Edits are visible at once, and become durable together at `commit`.
//
// After a call fails, drop the store: its files still hold the last commit.
import bytes { Bytes }
import ./block { Damaged, PageId, unexpected_page }
import ./bulk
import ./cache { CacheSize }
import ./corners { Corners }
import ./counted_tree { Tree }
import ./first_format { FirstFormatStore }
import ./formats
import ./journal { Journal }
import ./orders {
  Edit, Listing, Order, Range, Rectangle, Sorting, Total, Window, cheaper, listed, on_days, scanned,
  scanned_sum, within_is_a_stretch,
}
import ./page_format { Capacity, catalog_page, least_room, max_capacity, widest_orders_per_page }
import ./pager { Pager }
import ./price_tree { Node, Trail, read_fork }
import ./rebuild { Rebuild }
import ./reports { Progress, Usage }
import ./rows { Rows }
import ./slabs { repeated_id }
import ./snapshot { Snapshot, needs_rebuild }
import ./storage { Found, LockedFolder, Storage }

part store/opening, store/queries, store/edits, store/rebuilding, store/commits

pub data Catalog {
  ids: Tree = Tree { sorting: :by_id },
  root: Node = Node {},
  rebuild: Rebuild? = none,  // there's one whenever any branch is due
}

pub fn Catalog.links(self) -> List<PageId> {
  @ids.links() + @root.links() + (@rebuild?.links() else [])
}

pub type Store {
  pages: Pager,
  pub readonly catalog: Catalog,
  corners: Corners = Corners(),
  uncommitted: List<Action> = [],
  steps_since_checkpoint: Int = 0,  // edits, and steps of rebuilding
}
  // An action that's waiting is only ever dropped by a commit, or once it has been replayed.
  claim every method except [commit, replay] { (old @uncommitted).is_prefix_of(@uncommitted) }

pub spec fn Store.is_committed(self) -> Bool { @uncommitted.is_empty() }

pub fn Store.size(self) -> Size { @catalog.ids.size() }

fn read_catalog(edit pages: Pager) -> Catalog {
  pages.read(catalog_page, page => {
    :catalog(catalog) = page else fail unexpected_page(catalog_page)
    catalog
  })
}

fn Store.write_catalog(edit self) {
  if read_catalog(edit @pages) != @catalog { @pages.set(catalog_page, :catalog(Box.of(@catalog))) }
}

// Reads every page, and fails unless all the trees agree and each page has exactly one owner.
pub fn Store.check(edit self) -> Usage {
  claim if succeeds { Pager.check_ownership(_, [catalog_page]) returned _ }

  @pages.check_files()
  @write_catalog()
  spare_pages = @pages.check_ownership([catalog_page])

  listed = @catalog.ids.check(edit @pages)
  if repeated_id(listed) is some(id) { fail Damaged { problem: "two orders have the id {id}" } }

  if @catalog.root.check(edit @pages) != listed.sorted_by(order => Sorting.by_price.key(order)) {
    fail Damaged { problem: "the trees by price and by id hold different orders" }
  }

  if @catalog.rebuild is some(rebuild) {
    if @catalog.root.is_due_above(edit @pages, rebuild.target) {
      fail Damaged { problem: "a branch is being rebuilt below one that's due" }
    }

    rebuild.check(edit @pages)
  } else if @catalog.root.heaviest_due is not none {
    fail Damaged { problem: "a branch is due, and none is being rebuilt" }
  }

  Usage { pages: @pages.header.page_count, spare_pages, depth: @catalog.root.depth(edit @pages) }
}
