import random

test "slots agree with a map, and are found in order of page" (seed: u32, count: u8) {
  var rng = random.new(seed), slots = Slots(), model = Map<PageId, Int>()
  for _ in 0..count {
    // Most are at the edge of a group, and some groups have none.
    id = max(rng.below(12) * 3 * group_size + rng.below(6) - 3, 0)
    slot = 1 + rng.below(1 << rng.below(50))
    expect slots.get(id) == model.get(id)
    slots.set(id, slot)
    model[id] = slot
  }

  var found = List<(PageId, Int)>()
  while slots.next((found.last()?.0 else -1) + 1) is some(entry) { found.push(entry) }
  expect found == model.map((id, slot) => (id, slot)).sorted()
  expect slots.is_empty() == model.is_empty() and slots.end == (model.keys().max() else -1) + 1
}
