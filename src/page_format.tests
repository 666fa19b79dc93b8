import ./block

const last_page = (1 << 48) - 1
const widest_order = Order { id: Int.min_value(), price: Int.max_value(), day: 2_932_896 }
const farthest_order = Order { id: Int.max_value(), price: Int.min_value(), day: -719_528 }

fn fits(page: Page) -> Bool { bytes.encode(page).size <= block.max_payload }

test "the fullest page of each kind fits in a block" {
  widest_child = Child { first: widest_order, size: 1 << 56, page: last_page }
  expect fits(:leaf(Rows.of([widest_order, farthest_order].repeat(widest_orders_per_page / 2))))
  expect fits(:index(List.filled(fanout(max_capacity), widest_child)))

  spare: List<PageId> = List.filled(least_room(max_capacity), last_page)
  header = Header { capacity: max_capacity, page_count: last_page, spare }
  expect fits(:spare(spare)) and bytes.encode(header).size <= block.max_payload
}
