import ./helpers { any_lines }

// What `parse_lines` was before it had a quick way.
fn parse_lines_plainly(lines: [u8]) -> List<Request> {
  lines.split('\n').filter(line => not line.trim().is_empty()).map(line => parse(line))
}

test "the quick way of parsing agrees with the general one" (seed: u32) {
  lines =
    any_lines(seed, ["count N N D D", "count N N D D", "put N N D", "remove N", "scan N N D D"])
  expect parse_lines(lines) == parse_lines_plainly(lines)
}

test "any bytes are parsed as the general parser would" (bytes: List<u8>) {
  lines = concat([each("", "count ", "put 1", "count 1 22 2027-01-01 "), bytes])
  expect parse_lines(lines) == parse_lines_plainly(lines)
}
