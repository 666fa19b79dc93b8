// The unit that both of a store's files are made of. A block has a checksum of its other bytes, a
// label that says what it holds, the size of its payload, the payload, and then zeros. In the
// page file, the last eight bytes of page 0 are a stamp that says which journal the file goes with.
import crc
import io
import system

pub const size = 4096
const label_at = 4
const payload_size_at = 12
const payload_at = 14
const stamp_at = size - 8
pub const max_payload = size - payload_at

// A page's position in the page file, counted in blocks.
pub type PageId = Int where 0 <= it < 1 << 48

// The label of a block that holds one of the journal's own records, and not a page.
const record_label: u64 = 0xffff_ffff_ffff_ffff

// The store's files don't hold what was saved in them.
pub data Damaged { problem: Text }

pub Damaged is Shown {
  fn text(self) -> LogLine { "the store is damaged: {system.unquoted_line(@problem)}" }
}

// The failure for a page that's intact, but isn't the kind that its owner took it for.
pub fn unexpected_page(id: PageId) -> Damaged {
  Damaged { problem: "page {id} doesn't hold what it should" }
}

// A block whose checksum is right.
pub type Block { pub readonly bytes: List<u8> } where bytes.size == size

// These bytes are a block whose checksum is right, and which says that it holds this page.
pub spec fn is_page(bytes: [u8], id: Int) -> Bool {
  bytes.size == size
    and bytes.load_le32(0) == crc.crc32c(0, bytes[label_at..])
    and bytes.load_le64(label_at) == id
}

// With no `page`, this makes a block for one of the journal's records.
pub fn Block.new(page: PageId?, payload: [u8]) -> Block {
  require payload.size <= max_payload

  var run = Run {}
  run.add(page, payload)
  Block { bytes: take run.bytes }
}

// Blocks that are written together, since each write takes a system call.
pub data Run { bytes: List<u8> = [] }

pub const blocks_per_run = 64

pub fn Run.add(edit self, page: PageId?, payload: [u8]) {
  require payload.size <= max_payload

  // It adds one block, which reads back as this page with this payload.
  spec earlier = old @bytes
  claim @bytes.size == earlier.size + size and @bytes[..earlier.size] == earlier
  claim if page is some(id) { is_page(@bytes[earlier.size..], id) }
  claim @bytes[earlier.size..].load_le16(payload_size_at) == payload.size
  claim @bytes[earlier.size..][payload_at..payload_at + payload.size] == payload

  start = @bytes.size
  @bytes.put_le32(0)
  @bytes.put_le64(if page is some(id) { u64(id) } else { record_label })
  @bytes.put_le16(u16(payload.size))
  @bytes.extend(payload)
  @bytes.grow_to(start + size, 0)
  checksum = crc.crc32c(0, @bytes[start + label_at..])
  @bytes.store_le32(start, checksum)
}

pub fn Run.size(self) -> Int { @bytes.size / size }

pub fn Run.is_full(self) -> Bool { @size() >= blocks_per_run }

pub fn Run.clear(edit self) { @bytes.clear() }

pub fn Run.block(self, at: Int) -> Block { Block { bytes: copy @bytes.chunk(at, size) } }

pub fn Run.page(self, at: Int) -> PageId { Int(@bytes.load_le64(at * size + label_at)) }

pub fn Run.checksum(self, at: Int) -> u32 { @bytes.load_le32(at * size) }

// Replaces the run with `count` pages whose ids follow one another, and checks them.
pub fn Run.read_pages(edit self, file: io.File, position: Int, first: PageId, count: Size) {
  claim if succeeds {
    @bytes.size == count * size
      and every at in 0..count { is_page(@bytes[at * size..(at + 1) * size], first + at) }
  }

  @bytes.truncate(count * size)
  @bytes.grow_to(count * size, 0)
  found = file.read_at(position * size, edit @bytes) / size
  for at in 0..count {
    contents = @bytes.chunk(at, size)
    if at >= found or not is_intact(contents) or contents.le_i64(label_at) != first + at {
      fail unreadable(file, first + at)
    }
  }
}

fn is_intact(bytes: [u8]) -> Bool {
  bytes.size == size
    and bytes.load_le32(0) == crc.crc32c(0, bytes[label_at..])
    and bytes.load_le16(payload_size_at) <= max_payload
}

// Returns none if the bytes are torn or damaged.
pub fn Block.from_bytes(take bytes: List<u8>) -> Block? {
  if is_intact(bytes) { Block { bytes } } else { none }
}

pub fn Block.checksum(self) -> u32 { @bytes.load_le32(0) }

// Returns none for one of the journal's records.
pub fn Block.page(self) -> PageId? { PageId.of(try Int.of(@bytes.load_le64(label_at))) }

pub fn Block.payload(self) -> [u8] {
  @bytes[payload_at..payload_at + Int(@bytes.load_le16(payload_size_at))]
}

// Returns none if it has no stamp, as may be so before the fifth format.
pub fn Block.stamp(self) -> Int? {
  stamp = Int.wrap(@bytes.load_le64(stamp_at))
  if stamp == 0 { none } else { stamp }
}

pub fn Block.with_stamp(self, stamp: Int) -> Block {
  require payload_at + @payload().size <= stamp_at

  var bytes = copy @bytes
  bytes.store_le64(stamp_at, u64.wrap(stamp))
  checksum = crc.crc32c(0, bytes[label_at..])
  bytes.store_le32(0, checksum)
  Block { bytes }
}

// Returns none if the file has no intact block at this position.
pub fn read(file: io.File, position: Int) -> Block? {
  Block.from_bytes(try file.read_exact(position * size, size))
}

// Also checks the label, which catches a block that was written to the wrong place. `expected` is
// the checksum that the page should have, or none in a store that doesn't say.
pub fn read_page(file: io.File, position: Int, id: PageId, expected: u32?) -> Block {
  claim if succeeds { result.page() == id and is_page(result.bytes, id) }
  claim if succeeds and expected is some(checksum) { result.checksum() == checksum }

  found = read(file, position) else fail unreadable(file, id)
  if found.page() != id { fail unreadable(file, id) }
  if expected is not none and expected != found.checksum() { fail wrong_moment(file, id) }
  found
}

pub fn wrong_moment(file: io.File, id: PageId) -> Damaged {
  Damaged { problem: "page {id} in {file.name} is older or newer than its journal expects" }
}

fn unreadable(file: io.File, id: PageId) -> Damaged {
  Damaged { problem: "page {id} can't be read back from {file.name}" }
}

// Marks each page that can be reached from the roots, and returns how many there are.
pub fn mark_owned(
  roots: [PageId],
  edit is_owned: [Bool],
  links: fn(PageId) -> List<PageId> fails Damaged | io.Error,
) -> Int {
  claim if succeeds {
    every id in 0..is_owned.size {
      Int(is_owned[id]) == Int((old is_owned)[id]) + roots.count_of(id) + times_linked(id)
        and if is_owned[id] and not (old is_owned)[id] { was_followed(id) }
    }
  }

  var waiting = roots.list(), count = 0
  while waiting.pop() is some(id) {
    invariant every other in 0..is_owned.size {
      Int(is_owned[other]) + waiting.count_of(other)
          == Int((old is_owned)[other]) + roots.count_of(other) + times_linked(other)
        and if is_owned[other] and not (old is_owned)[other] { was_followed(other) }
    }

    if id >= is_owned.size { fail Damaged { problem: "page {id} is past the end" } }
    if is_owned[id] { fail Damaged { problem: "page {id} has two owners" } }
    is_owned[id] = true
    count += 1
    waiting.append(follow(id, links))
  }

  count
}

// Claims can ask about these calls, as they can't about a closure's.
fn follow(id: PageId, links: fn(PageId) -> List<PageId> fails Damaged | io.Error) -> List<PageId> {
  links(id)
}

// How often the pages that were followed named this one.
pub spec fn times_linked(id: Int) -> Int {
  follow.calls.sum(call => call.result?.count_of(id) else 0)
}

pub spec fn was_followed(id: Int) -> Bool {
  any follow(page, _) returned _ { page == id }
}
