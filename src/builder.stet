// Builds a balanced price tree from orders that are sorted by price, about a page at each step.
//
// The work goes from the bottom up. Each node that's built comes with a date tree of all its
// orders. When two are joined, those are merged, and the cheap one's becomes the branch's own.
// All the state is plain data, so it can be saved between steps.
import ./balance
import ./block { Damaged, PageId, unexpected_page }
import ./counted_tree { Tree }
import ./date_tree
import ./orders { Order }
import ./pager { Pager }
import ./price_tree { Branch, Fork, Node }
import ./tally { DayCount, is_countable, orders_through, prices_through }

// These numbers are positions in the source.
pub type Task =
  | build(start: Size, weight: Size)  // make a node of these orders
  | join(pivot_at: Size)              // make a branch of the last two nodes that were built

pub data Built { node: Node, dates: PageId }

// The date tree of a join that's under way, which has all the days before `next_day`.
pub data Merging { dates: PageId, next_day: Int }

pub data Builder {
  source: Tree,
  tasks: List<Task>,  // the last is next
  built: List<Built> = [],
  merging: Merging? = none,
}

// The builder takes over the source, and frees it when it has finished.
pub fn Builder.new(source: Tree) -> Builder {
  require source.sorting is :by_price

  Builder { source, tasks: [:build(0, source.size())] }
}

pub fn Builder.links(self) -> List<PageId> {
  var found = @source.links() + @built.flat_map(part => part.node.links() + [part.dates])
  if @merging is some(merging) { found.push(merging.dates) }
  found
}

// Checks the trees that it holds, and returns the orders that it's building from.
pub fn Builder.check(self, edit pages: Pager) -> List<Order> {
  for part in @built {
    orders = part.node.check(edit pages)
    if not date_tree.is_of(edit pages, part.dates, orders) {
      fail Damaged { problem: "the date tree at page {part.dates} doesn't count its node's orders" }
    }
  }

  if @merging is some(merging) { _ = date_tree.check(edit pages, merging.dates) }
  @source.check(edit pages)
}

// Returns the new tree once it's complete. The builder is then used up.
pub fn Builder.step(edit self, edit pages: Pager) -> Node? {
  capacity = pages.capacity()
  match @tasks.pop() else panic("the builder hasn't finished") {
    :build(start, weight) => if balance.divide(weight, capacity) is some(cheap) {
      middle = start + cheap
      @tasks.extend([Task.join(middle), :build(middle, weight - cheap), :build(start, cheap)])
    } else {
      orders = @source.slice(edit pages, start, start + weight)
      (node, days) = Node.of_sorted(orders, capacity, pages.has_sums(), page => pages.add(page))
      @built.push(Built { node, dates: date_tree.create(edit pages, days) })
    }
    :join(pivot_at) => if not @join_some(edit pages, pivot_at) { @tasks.push(:join(pivot_at)) }
  }

  if not @tasks.is_empty() { return none }
  @source.clear(edit pages)
  root = @built.pop() else panic("one node is left")
  pages.discard(root.dates)
  root.node
}

// Merges a page of days, or completes the branch and returns true if there are no more.
fn Builder.join_some(edit self, edit pages: Pager, pivot_at: Size) -> Bool {
  (cheap, dear) = (copy @built[@built.size - 2], copy @built[@built.size - 1])
  merging = @merging.take()
    else Merging { dates: date_tree.create(edit pages, []), next_day: Int.min_value() }
  next_cheap = date_tree.counts_from(edit pages, cheap.dates, merging.next_day)
  next_dear = date_tree.counts_from(edit pages, dear.dates, merging.next_day)
  days = merge_earliest(next_cheap, next_dear)
  if days.last() is some(last) {
    date_tree.append(edit pages, merging.dates, days)
    @merging = Merging { ..merging, next_day: last.day + 1 }
    return false
  }

  pivot = @source.slice(edit pages, pivot_at, pivot_at + 1)[0]
  :dates(dates) = take pages.remove(cheap.dates) else fail unexpected_page(cheap.dates)
  pages.discard(dear.dates)
  branch = Branch { fork: Fork { pivot, cheap: cheap.node, dear: dear.node }, dates }
  node = Node.of_branch(branch, pages.capacity(), page => pages.add(page))
  @built.truncate(@built.size - 2)
  @built.push(Built { node, dates: merging.dates })
  true
}

// Merges the next days of two trees, as far as both lists go. An empty one is at its tree's end.
fn merge_earliest(a: [DayCount], b: [DayCount]) -> List<DayCount> {
  // Up to its last day it has all the orders of both, and it's empty only if they are.
  claim if is_countable(a) and is_countable(b) {
    is_countable(result) and match result.last() {
      none => a.is_empty() and b.is_empty()
      some(end) => every day: Int {
        day > end.day
          or (orders_through(result, day) == orders_through(a, day) + orders_through(b, day)
            and prices_through(result, day) == prices_through(a, day) + prices_through(b, day))
      }
    }
  }

  end = min(a.last()?.day else return b.list(), b.last()?.day else return a.list())
  tally.merge(a, b).into_filtered(entry => entry.day <= end)
}
