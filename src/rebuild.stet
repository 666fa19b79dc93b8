// Replaces a lopsided branch, in small steps that edits and counts can come between.
//
// The old branch stays in use and takes every edit until the last step, which switches to the new
// one. All of a rebuild's pages can be reached from its state, which is saved with each commit. So
// a kill loses only the steps since then, and leaks nothing.
import ./block { Damaged, PageId }
import ./builder { Builder }
import ./counted_tree { Tree }
import ./orders { Edit, Order, Sorting }
import ./pager { Pager }
import ./price_tree { Node, comes_next, is_after, read_fork }
import ./rows { Rows }
import ./snapshot { Snapshot }

pub type Phase =
  | copying(Tree)      // the old branch's orders are being copied out, from the cheapest up
  | building(Builder)  // a balanced branch is being made from that copy
  | catching_up(Node)  // that branch is being given the edits that it missed

pub data Rebuild {
  target: PageId,  // the old branch's page
  phase: Phase = :copying(Tree { sorting: :by_price }),

  // The edits that the copy has missed. An edit that undoes an earlier one cancels it, so no order
  // is in both, and they can be caught up with in any order.
  to_insert: Tree = Tree { sorting: :by_price },
  to_remove: Tree = Tree { sorting: :by_price },
}

pub fn Rebuild.links(self) -> List<PageId> {
  @to_insert.links() + @to_remove.links() + match @phase {
    :copying(copied) => copied.links()
    :building(builder) => builder.links()
    :catching_up(replacement) => replacement.links()
  }
}

// Has to be called for each edit that's made to the old branch.
pub fn Rebuild.note(edit self, edit pages: Pager, change: Edit) {
  // An edit goes unnoted only if the copy is under way, and hasn't got as far as its order.
  spec same = if change is :insert(_) { old @to_insert } else { old @to_remove }
  spec opposite = if change is :insert(_) { old @to_remove } else { old @to_insert }
  claim if succeeds {
    (cancel_or_add called)
      == not (old @phase is :copying(copied)
        and last Tree.last(copied, _) returned end
        and is_after(change.order(), end))
  }

  claim before cancel_or_add(_, order, cancels, adds) {
    order == change.order() and cancels == opposite and adds == same
  }

  // The copy will see this edit for itself when it gets that far.
  if @phase is :copying(copied) and is_after(change.order(), copied.last(edit pages)) { return }

  match change {
    :insert(order) => cancel_or_add(edit pages, order, edit @to_remove, edit @to_insert)
    :remove(order) => cancel_or_add(edit pages, order, edit @to_insert, edit @to_remove)
  }
}

fn cancel_or_add(edit pages: Pager, order: Order, edit opposite: Tree, edit same: Tree) {
  claim if succeeds {
    last Tree.has(old opposite, _, order) returned is_there
      and (Tree.remove(_, _, order) returned _) == is_there
      and (Tree.insert(_, _, order) returned _) == not is_there
  }

  claim before Tree.remove(tree, _, _) { tree == old opposite }
  claim before Tree.insert(tree, _, _) { tree == old same }

  if opposite.has(edit pages, order) {
    opposite.remove(edit pages, order)
  } else {
    same.insert(edit pages, order)
  }
}

// Returns the replacement once it has caught up. The caller has to switch to it before the next
// edit, and the rebuild is then used up.
pub fn Rebuild.step(edit self, edit pages: Pager) -> Node? {
  // A replacement is never handed over while it's missing an edit that was noted.
  claim if succeeds and result is not none {
    old @phase is :catching_up(_) and (old @to_insert).top is none and (old @to_remove).top is none
  }

  // An edit that's crossed off is given to the replacement, and no other is.
  claim after Tree.remove(_, _, order) returned _ {
    if succeeds {
      Node.apply(_, _, :remove(order), _) returned _
        or Node.apply(_, _, :insert(order), _) returned _
    }
  }

  spec is_removal = (old @to_remove).top is not none
  claim before Tree.remove(tree, _, _) {
    tree == if is_removal { old @to_remove } else { old @to_insert }
  }

  claim before Node.apply(_, _, change, _) {
    Tree.remove(_, _, change.order()) returned _ and (change is :remove(_)) == is_removal
  }

  // The copy takes just what comes next in the old branch, and ends only when nothing does.
  claim before Tree.append(_, _, rows) {
    last next_to_copy(old @target, _, _) returned next and rows.holds(next)
  }

  claim if succeeds and old @phase is :copying(copied) {
    last next_to_copy(old @target, copied, _) returned next
      and next.is_empty() == (@phase is not :copying(_))
      and next.is_empty() == not Tree.append called
  }

  match edit @phase {
    :copying(copied) => {
      next = next_to_copy(@target, copied, edit pages)
      if next.is_empty() {
        @phase = :building(Builder(copied))
      } else {
        copied.append(edit pages, Rows.of(next))
      }
    }
    :building(builder) => if builder.step(edit pages) is some(built) {
      @phase = :catching_up(built)
    }
    :catching_up(replacement) => if @to_remove.first() is some(order) {
      @to_remove.remove(edit pages, order)
      _ = replacement.apply(edit pages, :remove(order))
    } else if @to_insert.first() is some(order) {
      @to_insert.remove(edit pages, order)
      _ = replacement.apply(edit pages, :insert(order))
    } else {
      return copy replacement
    }
  }

  none
}

fn next_to_copy(target: PageId, copied: Tree, edit pages: Pager) -> List<Order> {
  claim every snapshot: Snapshot {
    if succeeds and snapshot.was_read() and snapshot.is_sound(:branch(target)) {
      last Tree.last(copied, _) returned end
        and comes_next(result, snapshot.orders_below(:branch(target)), end)
    }
  }

  last = copied.last(edit pages)
  read_fork(edit pages, target).orders_after(edit pages, last)
}

// Frees all that has been built.
pub fn Rebuild.abandon(take self, edit pages: Pager) {
  claim pages.header.spare == old pages.header.spare + @links()

  for link in @links() { pages.discard(link) }
}

// Checks that what has been copied, with the edits that it missed, is what the old branch holds.
pub fn Rebuild.check(self, edit pages: Pager) {
  fork = read_fork(edit pages, @target)
  var expected = fork.cheap.check(edit pages) + fork.dear.check(edit pages)
  held = match @phase {
    :copying(copied) => copied.check(edit pages)
    :building(builder) => builder.check(edit pages)
    :catching_up(replacement) => replacement.check(edit pages)
  }

  if @phase is :copying(_) { expected.retain(order => not is_after(order, held.last())) }
  if by_price(held + @to_insert.check(edit pages))
      != by_price(expected + @to_remove.check(edit pages)) {
    fail Damaged { problem: "the rebuild of the branch at page {@target} has missed an edit" }
  }
}

fn by_price(orders: [Order]) -> List<Order> {
  orders.sorted_by(order => Sorting.by_price.key(order))
}
