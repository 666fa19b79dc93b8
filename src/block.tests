import system { FakeDisk }

test "a block gives back its page and its payload" (page: PageId?, payload: List<u8>) {
  fitting = payload.first_items(max_payload)
  found = try Block.from_bytes(Block(page, fitting).bytes)
  expect found.page() == page and found.payload() == fitting
}

test "the largest payload fits" {
  payload = List.filled(max_payload, u8(255))
  expect Block.from_bytes(Block(7, payload).bytes)?.payload() == payload
}

test "a flipped bit is noticed wherever it is" {
  intact = Block(7, "orders")
  for at in 0..size {
    var bytes = copy intact.bytes
    bytes[at] ^= 1
    expect Block.from_bytes(bytes) is none
  }
}

test "zeros aren't a block" { expect Block.from_bytes(List.filled(size, u8(0))) is none }

test "a page that's misplaced, missing or from another moment is damage"
    with Fs, Disk, FileInfo, FileControl = FakeDisk.new() {
  file = io.open_to_write("pages")
  file.write_at(0, Block(1, "one").bytes)
  expect read_page(file, 0, 1, Block(1, "one").checksum()).payload() == "one".bytes
  expect read_page(file, 0, 0, none) fails Damaged { .. }
  expect read_page(file, 1, 1, none) fails Damaged { .. }
  expect read_page(file, 0, 1, Block(1, "two").checksum()) fails Damaged { .. }

  var run = Run {}
  run.read_pages(file, 0, 1, 1)
  expect run.page(0) == 1 and run.block(0).payload() == "one".bytes
  expect run.read_pages(file, 0, 0, 1) fails Damaged { .. }
  expect run.read_pages(file, 0, 1, 2) fails Damaged { .. }
}
