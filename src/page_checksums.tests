fn PageChecksums.blocks(self, salt: Int) -> List<Block> {
  var found = List<Block>()
  @write(salt, bytes => found.push(Block.from_bytes(copy bytes) else panic("it's intact")))
  found
}

fn checksum_for(id: PageId) -> u32 { u32.wrap(id * 0x9e37_79b9) }

fn checksums_of(page_count: PageId) -> PageChecksums {
  var checksums = PageChecksums()
  for id in 0..page_count { checksums.set(id, checksum_for(id)) }
  checksums
}

test "each page's checksum reads back, in whatever order the groups are read" {
  page_count = each(0, 1, group_size - 1, group_size, group_size + 1, 3 * group_size)
  blocks = checksums_of(page_count).blocks(salt: 7)
  expect blocks.size == group_count(page_count)

  var found = PageChecksums()
  for number, group in reverse blocks {
    expect not found.has_group(number) and found.read_group(number, 7, group)
    expect found.has_group(number)
  }

  for id in 0..page_count { expect found.get(id) == checksum_for(id) }
}

test "a group isn't taken for another, or for another journal's" {
  first = checksums_of(2 * group_size).blocks(salt: 7)[0]
  var found = PageChecksums()
  expect not found.read_group(1, 7, first) and not found.read_group(0, 8, first)
  expect not found.read_group(0, 7, Block(0, first.payload()))
  expect not found.read_group(0, 7, Block(none, first.payload()[..checksums_at]))
  expect not found.has_group(0)
}
