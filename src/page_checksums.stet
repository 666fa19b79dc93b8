// The checksum that each page in the page file should have. A page from another moment is just as
// intact as the right one, so a page can't vouch for itself.
//
// The journal keeps these in groups, with a block for each. A command uses few pages, so it only
// reads the groups that it needs.
import ./block { Block, PageId }

const group_size = 1000

// A group's payload has the journal's salt, the group's number, and then its checksums.
const number_at = 8
const checksums_at = 16
const payload_size = checksums_at + 4 * group_size

// A group is empty until it's read, or one of its pages is set.
pub type PageChecksums { groups: List<List<u32>> = [] }

pub fn PageChecksums.new() -> PageChecksums { PageChecksums {} }

pub fn group_of(id: PageId) -> Size { id / group_size }

pub fn group_count(page_count: PageId) -> Size { page_count.ceil_div(group_size) }

pub fn PageChecksums.has_group(self, number: Size) -> Bool {
  number < @groups.size and not @groups[number].is_empty()
}

// The page's group has to be there.
pub fn PageChecksums.get(self, id: PageId) -> u32 { @groups[group_of(id)][id % group_size] }

pub fn PageChecksums.set(edit self, id: PageId, checksum: u32) {
  @groups.grow_to(group_of(id) + 1, [])
  edit group = @groups[group_of(id)]
  group.grow_to(group_size, 0)
  group[id % group_size] = checksum
}

// Passes on a block for each group.
pub fn PageChecksums.write<E>(self, salt: Int, add: fn([u8]) fails E) {
  var payload = List.filled(payload_size, u8(0))
  payload.store_le64(0, u64(salt))
  for number, group in @groups {
    payload.store_le64(number_at, u64(number))
    for at in 0..group_size { payload.store_le32(checksums_at + 4 * at, group[at]) }
    add(Block(none, payload).bytes)
  }
}

// Returns false unless the block has this group of this journal's.
pub fn PageChecksums.read_group(edit self, number: Size, salt: Int, found: Block) -> Bool {
  payload = found.payload()
  if found.page() is not none
      or payload.size != payload_size
      or payload.le_i64(0) != salt
      or payload.le_i64(number_at) != number {
    return false
  }

  @groups.grow_to(number + 1, [])
  @groups[number] = List.filled_by(group_size, at => payload.load_le32(checksums_at + 4 * at))
  true
}
