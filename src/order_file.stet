// Reads the orders for a new store, a piece at a time on every core, and keeps them packed.
import cores
import io
import ./orders { Order }
import ./plain_lines { DateReader }
import ./requests { parse_order }
import ./rows { Rows }

const byte_order_mark = "\u{feff}"

pub data BadLine { line_number: Int }

// The orders of some lines, as far as the first bad one if there is one.
data Piece { orders: Rows, good_lines: Int, has_bad_line: Bool }

data Progress { batches: List<Rows> = [], lines: Int = 0 }

// Returns the orders in batches, in the order of their lines.
pub fn read(take input: io.Reader, piece_size: Size = 128 * 1024) -> List<Rows> {
  _ = input.fill(byte_order_mark.size)
  if input.buffered().starts_with(byte_order_mark) { input.skip(byte_order_mark.size) }

  (progress, _) = cores.fold_stream(
    input,
    (edit reader) => next_lines(edit reader, piece_size),
    :in_order,
    Progress {},
    lines => parse_piece(lines),
    (edit progress, take piece) => {
      progress.lines += piece.good_lines
      if piece.has_bad_line { fail BadLine { line_number: progress.lines + 1 } }
      progress.batches.push(take piece.orders)
    },
  )

  take progress.batches
}

// Returns about this many bytes of whole lines, or none at the end.
fn next_lines(edit input: io.Reader, piece_size: Size) -> List<u8>? {
  var wanted = piece_size
  loop {
    size = input.fill(wanted)
    if size == 0 { return none }

    end = if size < wanted { size - 1 } else { input.buffered()[..wanted].find_last('\n') }
    if end is some(last) {
      lines = input.buffered()[..last + 1].list()
      input.skip(last + 1)
      return lines
    }

    wanted *= 2
  }
}

fn parse_piece(lines: [u8]) -> Piece {
  var found = List<Order>(), dates = DateReader(), start = 0, good_lines = 0
  while start < lines.size {
    var at = start
    if plain_lines.order(lines, edit at, edit dates) is some(order) {
      found.push(order)
      start = at
    } else {
      (line, _) = lines[start..].cut('\n')
      words = line.words().list()
      if not words.is_empty() { found.push(parse_order(words) else break) }
      start += line.size + 1
    }

    good_lines += 1
  }

  Piece { orders: Rows.of(found), good_lines, has_bad_line: start < lines.size }
}
