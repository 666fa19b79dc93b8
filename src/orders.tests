test "a rectangle includes its edges" {
  area = Rectangle { prices: Range { low: 10, high: 20 }, days: Range { low: 3, high: 3 } }
  expect area.has(Order { id: 1, price: each(10, 20), day: 3 })
  expect not area.has(Order { id: 1, price: each(9, 21), day: 3 })
  expect not area.has(Order { id: 1, price: 15, day: each(2, 4) })
}

test "each sorting looks at its own field first" {
  cheap_and_late = Order { id: 2, price: 1, day: 9 }
  dear_and_early = Order { id: 1, price: 9, day: 1 }
  expect Sorting.by_price.is_before(cheap_and_late, dear_and_early)
  expect Sorting.by_date.is_before(dear_and_early, cheap_and_late)
  expect Sorting.by_id.is_before(dear_and_early, cheap_and_late)
}
