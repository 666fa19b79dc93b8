import bytes
import random

fn Column.list(self) -> List<Int> { List.filled_by(@size, at => @get(at)) }

// Numbers of every width come up, around 0 and at each end of the Ints.
fn any_number(edit rng: random.Rng, center: Int, bits: Int) -> Int {
  spread = rng.below(1 << (bits % 62))
  if rng.below(2) == 0 { center.saturating_add(spread) } else { center.saturating_sub(spread) }
}

test "a column acts as a list does" (seed: u32, bits: u8, is_aligned: Bool) {
  var rng = random.new(seed)
  center = each(0, Int.min_value(), Int.max_value())
  var model = List.filled_by(rng.below(100), _ => any_number(edit rng, center, bits))
  var packed = Column.of(model.size, is_aligned, at => model[at])
  for step in 0..40 {
    at = rng.below(model.size + 1)
    number = any_number(edit rng, if step == 35 { 0 } else { center }, Int(bits) + step / 10)
    expect packed.count_at_most(at, number) == model[..at].count(other => other <= number)
    if at < model.size and rng.below(3) == 0 {
      packed.remove(at)
      model.remove(at)
    } else {
      packed.insert(at, number)
      model.insert(at, number)
    }

    expect packed.list() == model
  }
}

test "any numbers can be packed" (numbers: List<Int>, limit: Int) {
  packed = Column.of(numbers.size, at => numbers[at])
  expect packed.list() == numbers
  expect packed.count_at_most(numbers.size, limit) == numbers.count(number => number <= limit)
}

test "a change is added to the end of a sorted column" (seed: u32, bits: u8, is_aligned: Bool) {
  var rng = random.new(seed)
  var model = List.filled_by(rng.below(100), _ => any_number(edit rng, 0, bits % 50)).sorted()
  var packed = Column.of(model.size, is_aligned, at => model[at])
  for _ in 0..20 {
    start = rng.below(model.size + 1)
    change = any_number(edit rng, 0, bits % 50)
    for edit number in model[start..] { number += change }
    packed.add_from(start, change)
    expect packed.list() == model
    if not model.is_sorted() { return }
  }
}

test "a search of a sorted column finds what a scan does" (seed: u32, bits: u8) {
  var rng = random.new(seed)
  center = each(0, Int.min_value(), Int.max_value())
  model = List.filled_by(rng.below(700), _ => any_number(edit rng, center, bits)).sorted()
  packed = Column.of(model.size, at => model[at])
  for _ in 0..20 {
    end = rng.below(model.size + 1)
    start = rng.below(end + 1)
    limit = model.get(rng.below(2 * model.size + 1)) else any_number(edit rng, center, bits)
    expect packed.find_above(start, end, limit)
      == start + model[start..end].count(number => number <= limit)
  }
}

test "a column that doesn't have the bytes that it says isn't read" {
  var packed = Column.of(3, at => 1000 * at)
  expect bytes.try_decode<Column>(bytes.encode(packed)) == packed
  packed.size += each(-1, 1)
  expect bytes.try_decode<Column>(bytes.encode(packed)) is none
}

test width_for {
  7, 7                             => 0
  -1, 254                          => 1
  -1, 255                          => 2
  Int.min_value(), Int.max_value() => 8
}

test "a search finds the first position that fails" {
  end = each(3..80)
  answer = each(3..=end)
  expect search(3, end, at => at < answer) == answer
  expect search_widely(3, end, at => at < answer) == answer
}
