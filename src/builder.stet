// Builds a balanced price tree from orders that are sorted by price, about a page at each step.
//
// The work goes from the bottom up, and a branch's date tree is made by merging those of its sides.
// All the state is plain data, so it can be saved between steps.
import ./balance
import ./block { PageId }
import ./counted_tree { Tree }
import ./orders { Order, Sorting }
import ./pager { Pager }
import ./price_tree { Fork, Node, bucket_of }
import ./rows { Rows }

// These numbers are positions in the source.
pub type Task =
  | build(start: Size, weight: Size)  // make a node of these orders
  | join(pivot_at: Size)              // make a branch of the last two nodes that were built

pub data Builder {
  source: Tree,
  tasks: List<Task>,  // the last is next
  built: List<Node> = [],

  // The date tree of the join that's under way, and how much of it came from the cheap side.
  merged: Tree = Tree { sorting: :by_date },
  from_cheap: Size = 0,
}

// The builder takes over the source, and frees it when it has finished.
pub fn Builder.new(source: Tree) -> Builder {
  require source.sorting is :by_price

  Builder { source, tasks: [:build(0, source.size())] }
}

pub fn Builder.links(self) -> List<PageId> {
  @source.links() + @merged.links() + @built.flat_map(node => node.links())
}

// Checks the trees that it holds, and returns the orders that it's building from.
pub fn Builder.check(self, edit pages: Pager) -> List<Order> {
  for node in @built { _ = node.check(edit pages) }
  _ = @merged.check(edit pages)
  @source.check(edit pages)
}

// Returns the new tree once it's complete. The builder is then used up.
pub fn Builder.step(edit self, edit pages: Pager) -> Node? {
  match @tasks.pop() else panic("the builder hasn't finished") {
    :build(start, weight) => if balance.divide(weight, pages.capacity()) is some(cheap) {
      middle = start + cheap
      @tasks.extend([Task.join(middle), :build(middle, weight - cheap), :build(start, cheap)])
    } else {
      orders = @source.slice(edit pages, start, start + weight)
      @built.push(bucket_of(edit pages, orders))
    }
    :join(pivot_at) => if not @join_some(edit pages, pivot_at) { @tasks.push(:join(pivot_at)) }
  }

  if not @tasks.is_empty() { return none }
  @source.clear(edit pages)
  @built.pop()
}

// Adds a page to the new branch's date tree, and returns true if that completes the branch.
fn Builder.join_some(edit self, edit pages: Pager, pivot_at: Size) -> Bool {
  (cheap, dear) = (copy @built[@built.size - 2], copy @built[@built.size - 1])
  fill = balance.fill(pages.capacity())
  from_dear = @merged.size() - @from_cheap
  next_cheap = cheap.dates.slice(edit pages, @from_cheap, @from_cheap + fill)
  next_dear = dear.dates.slice(edit pages, from_dear, from_dear + fill)
  (orders, cheap_count) = merge_earliest(next_cheap, next_dear, fill)
  @merged.append(edit pages, Rows.of(orders))
  @from_cheap += cheap_count
  if @merged.size() < cheap.weight() + dear.weight() { return false }

  pivot = @source.slice(edit pages, pivot_at, pivot_at + 1)[0]
  fork = pages.add(:fork(Fork { pivot, cheap, dear }))
  @built.truncate(@built.size - 2)
  @built.push(Node { dates: replace(edit @merged, Tree { sorting: :by_date }), fork })
  @from_cheap = 0
  true
}

// Merges two lists that are sorted by date, and stops at `limit` orders. Also returns how many of
// those came from `a`.
fn merge_earliest(a: [Order], b: [Order], limit: Size) -> (List<Order>, Size) {
  // It takes from the front of each list, and loses and repeats nothing.
  claim result.0.size == min(limit, a.size + b.size)
  claim result.1 <= a.size and 0 <= result.0.size - result.1 <= b.size
  claim is_permutation(result.0, a[..result.1] + b[..result.0.size - result.1])

  var merged = List<Order>(), in_a: Size = 0, in_b: Size = 0
  while merged.size < min(limit, a.size + b.size) {
    invariant in_a <= a.size and in_b <= b.size and merged.size == in_a + in_b <= limit
    invariant is_permutation(merged, a[..in_a] + b[..in_b])

    if in_b == b.size or (in_a < a.size and Sorting.by_date.is_before(a[in_a], b[in_b])) {
      merged.push(a[in_a])
      in_a += 1
    } else {
      merged.push(b[in_b])
      in_b += 1
    }
  }

  (merged, in_a)
}
