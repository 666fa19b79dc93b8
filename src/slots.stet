// Where each page's newest copy is in the journal. A purge may put most of a store's pages
// there, so this takes only a few bytes for each, where a Map would take dozens.
import ./block { PageId }

// Pages are grouped by id, and a group is empty until one of its pages has a slot.
const group_size = 64

// This slot has the journal's head, and never a page.
const no_slot = 0

pub type Slots {
  groups: List<List<Int>> = [],
  pub readonly end: Int = 0,  // just past the highest page that has a slot
}
  claim every id: PageId { id < @end or @get(id) is none }

pub fn Slots.new() -> Slots { Slots {} }

pub fn Slots.is_empty(self) -> Bool { @end == 0 }

pub fn Slots.get(self, id: PageId) -> Int? {
  group = try @groups.get(id / group_size)
  slot = try group.get(id % group_size)
  if slot == no_slot { none } else { slot }
}

pub fn Slots.set(edit self, id: PageId, slot: Int) {
  require slot != no_slot

  claim every other: PageId {
    @get(other) == if other == id { slot } else { (old self).get(other) }
  }

  @end = max(@end, id + 1)
  @groups.grow_to(id / group_size + 1, [])
  edit group = @groups[id / group_size]
  group.grow_to(group_size, no_slot)
  group[id % group_size] = slot
}

// Returns the first page from this one on that has a slot, and that slot.
pub fn Slots.next(self, from: PageId) -> (PageId, Int)? {
  claim if result is some((found, slot)) { found >= from and @get(found) == slot }
  claim every other: PageId {
    if from <= other < (result?.0 else @end) { @get(other) is none }
  }

  var id: Int = from
  while id < @end {
    if @get(id) is some(slot) { return (id, slot) }
    id = if @groups[id / group_size].is_empty() { (id + 1).round_up(group_size) } else { id + 1 }
  }

  none
}
