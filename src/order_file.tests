import system { FakeDisk }
import ./helpers { any_lines }

with Fs, Disk, FileInfo, FileControl = FakeDisk.new()

// How the file was read before it was read in pieces.
fn read_plainly(take input: io.Reader) -> List<Order> {
  var found = List<Order>(), line_number = 0
  input.each_line(line => {
    line_number += 1
    words = line.words().list()
    if not words.is_empty() {
      found.push(parse_order(words) else fail BadLine { line_number })
    }
  })

  found
}

test "reading in pieces finds the same orders, or the same bad line" (seed: u32) {
  rarity = each(20, 500)
  start = if seed % 4 == 0 { byte_order_mark } else { "" }
  Fs.files["orders"] = concat([start, any_lines(seed, ["N N D"], rarity)])
  piece_size = each(1, 100, 100_000)
  expected = read_plainly(io.reader("orders")) catch BadLine(bad) {
    expect read(io.reader("orders"), piece_size) fails BadLine { line_number: bad.line_number }
    return
  }

  expect read(io.reader("orders"), piece_size).flat_map(batch => batch.list()) == expected
}
