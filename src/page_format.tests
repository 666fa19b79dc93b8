import ./block
import ./column { Column }
import ./date_tree { Part }
import ./price_tree { Fork, Node }
import ./tally { Tally }

const last_page = (1 << 48) - 1
const widest_order = Order { id: Int.min_value(), price: Int.max_value(), day: 2_932_896 }
const farthest_order = Order { id: Int.max_value(), price: Int.min_value(), day: -719_528 }

fn fits(page: Page) -> Bool { bytes.encode(page).size <= block.max_payload }

test "the fullest page of each kind fits in a block" {
  widest_child = Child { first: widest_order, size: 1 << 56, page: last_page }
  expect fits(:leaf(Rows.of([widest_order, farthest_order].repeat(widest_orders_per_page / 2))))
  expect fits(:index(List.filled(fanout(max_capacity), widest_child)))

  spare: List<PageId> = List.filled(least_room(max_capacity), last_page)
  header = Header { capacity: max_capacity, page_count: last_page, spare, has_sums: true }
  expect fits(:spare(spare)) and bytes.encode(header).size <= block.max_payload
}

// It takes as long to encode as any column of this many bytes. Its one number too many makes up for
// a size that's short to write.
fn column_of(packed_bytes: Int) -> Column {
  extremes = [Int.min_value(), Int.max_value()]
  Column.of(packed_bytes.ceil_div(8) + 1, is_aligned: true, at => extremes[at % 2])
}

test "the most bytes that may be packed fit in a block, with all that describes them" {
  third = column_of(max_packed_bytes.ceil_div(3))
  expect fits(:leaf(Rows { ids: third, prices: third, days: third }))

  node = Node { shape: :branch(last_page), weight: 1 << 56, heaviest_due: 1 << 56 }
  fork = Fork { pivot: widest_order, cheap: node, dear: node }
  half = column_of(max_packed_bytes / 2)
  expect fits(:branch(Branch {
    fork,
    dates: :leaf(Tally {
      shifted_days: half,
      totals: half,
      first_day: -719_528,
      last_day: 2_932_896,
      sums: last_page,
    }),
  }))

  part = Part { first: 2_932_896, size: 1 << 56, page: last_page, sum: i128.max_value() }
  expect fits(:sums(Sums { lows: half, highs: half }))
  expect fits(:branch(Branch { fork, dates: :index(List.filled(fanout(max_capacity), part)) }))
}
