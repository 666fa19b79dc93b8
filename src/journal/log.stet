// A journal's log, which has an entry for each commit since the last checkpoint.
part of journal

// An entry has a checksum of the rest, the salt, its own offset, its payload's size and the
// payload.
const salt_at = 4
const offset_at = 12
const payload_size_at = 20
const payload_at = 28

// In a format with no marks, an entry only has sectors of its own.
const sector = 512

// Zeros are written ahead of the log, since a sync takes twice as long if the file has grown.
const max_zeros_ahead = 256 * 1024

pub fn Journal.log_size(self) -> Int { @log_end - @head.log_start() }

// How much of the log an entry with this payload takes.
fn Journal.span(self, payload: [u8]) -> Int {
  (payload_at + payload.size).round_up(if @format().has_marks { block.size } else { sector })
}

// These bytes begin with an intact entry that has this payload, and belongs at this offset.
spec fn is_entry(contents: [u8], salt: Int, offset: Int, payload: [u8]) -> Bool {
  end = payload_at + payload.size
  end <= contents.size
    and contents[payload_at..end] == payload
    and contents[..payload_at].le_i64(salt_at) == salt
    and contents[..payload_at].le_i64(offset_at) == offset
    and contents[..payload_at].le_i64(payload_size_at) == payload.size
    and contents[..payload_at].load_le32(0) == crc.crc32c(0, contents[salt_at..end])
}

fn Journal.next_entry(self, payload: [u8]) -> List<u8> {
  claim is_entry(result, @head.salt, @log_end, payload) and result.size == @span(payload)

  var entry = List.filled(@span(payload), u8(0))
  entry.store_le64(salt_at, u64(@head.salt))
  entry.store_le64(offset_at, u64(@log_end))
  entry.store_le64(payload_size_at, u64(payload.size))
  entry[payload_at..payload_at + payload.size].copy_from(payload)
  checksum = crc.crc32c(0, entry[salt_at..payload_at + payload.size])
  entry.store_le32(0, checksum)
  entry
}

// Returns the payload, or none if there's no intact entry here.
fn Journal.read_entry(self, at: Int) -> List<u8>? {
  // It finds an entry as `log` wrote it, and nothing that's torn, damaged or out of place.
  claim every contents: List<u8> {
    if succeeds and io.holds(@file.name, contents) and 0 <= at <= contents.size {
      every payload: List<u8> {
        (result == payload) == is_entry(contents[at..], @head.salt, at, payload)
      }
    }
  }

  front = try @file.read_exact(at, payload_at)
  if front.le_i64(salt_at) != @head.salt or front.le_i64(offset_at) != at { return none }

  size = try front.le_i64(payload_size_at)

  // A garbled size mustn't take much memory. Most are too small to be worth that system call.
  if size < 0 or (size > block.size and size > @file.size()) { return none }
  payload = try @file.read_exact(at + payload_at, size)
  checksum = crc.crc32c(crc.crc32c(0, front[salt_at..]), payload)
  if checksum == front.load_le32(0) { payload } else { none }
}

// Returns the entries whose changes the pages don't have yet.
pub fn Journal.entries(self) -> List<List<u8>> {
  var found = List<List<u8>>(), at = @head.log_start()
  while at < @log_end and not @is_sealed {
    entry = @read_entry(at) else fail @missing_commit()
    at += @span(entry)
    found.push(entry)
  }

  found
}

// Commits an entry. If this fails, the commit may or may not count, and the journal mustn't be used
// again until it has been reopened.
pub fn Journal.log(edit self, payload: [u8]) {
  require not @has_pages() and @format().has_marks and @is_end_marked()

  // No block that a commit relies on is written again, so a power cut can't harm it.
  claim before io.File.write_at(file, at, contents) {
    file == old @file and (old self).is_free(at, contents.size)
  }

  claim after io.File.write_at(file, _, _) returned _ {
    if succeeds { Disk.sync(file.handle, _) returned :done }
  }

  // The last write is the whole entry, and the log then ends just past it.
  claim if succeeds {
    last io.File.write_at(_, at, entry) returned _
      and at == old @log_end
      and @log_end == at + entry.size
      and is_entry(entry, @head.salt, at, payload)
  }

  // One mark is written with that end, and the other keeps the end before. So whichever is lost,
  // the other still covers every commit before this one.
  claim if succeeds {
    any n in 0..2 {
      @marks[1 - n] == old @log_end
        and @marks[n] == @log_end
        and last Head.mark(@head, @log_end) returned mark
        and io.File.write_at(_, mark_slots[n] * block.size, mark) returned _
    }
  }

  end = @log_end + @span(payload)
  if end > @zeros_end {
    @zeros_end = end + min(@log_size(), max_zeros_ahead)
    @file.write_at(end, List.filled(@zeros_end - end, u8(0)))
  }

  @write_mark(end)
  @file.write_at(@log_end, @next_entry(payload))
  @sync()
  @log_end = end
}
