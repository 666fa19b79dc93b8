// The front of a journal: its head, and the two marks that say where its log ends.
part of journal

// `salt` is random, so that nothing left over from another journal can pass for part of this one.
// It's also the stamp of the page file that this journal was started for.
// `base_pages` is how many pages the page file had when this journal was started.
data Head { format: Format, salt: Int, base_pages: PageId }

// A head as it's saved, with its format's number.
data Start { format: Int, salt: Int, base_pages: PageId }
Start is Bytes

data Mark { salt: Int, log_end: Int }
Mark is Bytes

const mark_slots = [1, 2]
const checksums_slot = 3

// The size of its head and its marks.
fn Head.front_size(self) -> Int {
  block.size * if @format.has_marks { checksums_slot } else { 1 }
}

fn Head.log_start(self) -> Int { @front_size() + @checksum_groups() * block.size }

// The head, and both marks at the log's end.
fn Head.front(self, log_end: Int) -> List<u8> {
  head = Block(none, @payload()).bytes
  if @format.has_marks { head + @mark(log_end) + @mark(log_end) } else { head }
}

fn Head.payload(self) -> List<u8> {
  bytes.encode(Start { format: @format.number, salt: @salt, base_pages: @base_pages })
}

// Returns none for the first format, or an unknown one.
fn Head.from_payload(payload: [u8]) -> Head? {
  Start { format, salt, base_pages } = try bytes.try_decode<Start>(payload)
  Head { format: try Format.with_number(format), salt, base_pages }
}

fn read_head(file: io.File) -> Block {
  block.read(file, 0) else fail Damaged { problem: "{file.name} doesn't begin as a journal does" }
}

fn Head.mark(self, log_end: Int) -> List<u8> {
  Block(none, bytes.encode(Mark { salt: @salt, log_end })).bytes
}

fn Journal.read_marks(self) -> [Int?; 2] { [@read_mark(mark_slots[0]), @read_mark(mark_slots[1])] }

fn Journal.read_mark(self, slot: Int) -> Int? {
  found = try block.read(@file, slot)
  mark = try bytes.try_decode<Mark>(found.payload())
  if mark.salt == @head.salt { mark.log_end } else { none }
}

// That's so of any journal that an editor has, since it's either new or a copy.
fn Journal.is_end_marked(self) -> Bool { @marks[0] == @log_end or @marks[1] == @log_end }

// Replaces the older mark. The commit's own sync makes it durable.
fn Journal.write_mark(edit self, end: Int) {
  // A backup that has been copied over the file needs its own marks.
  if block.read(@file, 0) is some(first) and first.payload() != @head.payload() {
    fail @file.error(:changed)
  }

  older = if @marks[0] == @log_end { 1 } else { 0 }
  @file.write_at(mark_slots[older] * block.size, @head.mark(end))
  @marks[older] = end
}
