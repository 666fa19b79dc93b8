import random

// Sums of every size come up, and many are next to where a word ends.
fn any_sum(edit rng: random.Rng, bits: Int) -> i128 {
  edge = if bits > 62 { i128(rng.below(7) - 3) * (1 << 63) } else { 0 }
  edge + (rng.below(1 << rng.below(min(bits, 62) + 1)) - 1) * (rng.below(2) * 2 - 1)
}

test "sums act as a list does, however many bits they need" (seed: u32) {
  var rng = random.new(seed)
  bits = each(0, 12, 62, 64)
  var model = List.filled_by(rng.below(30), _ => any_sum(edit rng, bits))
  var packed = Sums.of(model.size, at => model[at])
  for _ in 0..40 {
    at = rng.below(model.size + 1)
    sum = any_sum(edit rng, bits)
    if at < model.size and rng.below(2) == 0 {
      packed.add(at, sum)
      model[at] += sum
    } else {
      packed.insert(at, sum)
      model.insert(at, sum)
    }

    end = rng.below(model.size + 1)
    expect List.filled_by(packed.size(), n => packed.get(n)) == model
    expect packed.total_before(end) == model[..end].sum()
  }
}

test "sums that fit in an Int take no room for their high words" (sums: List<Int>) {
  expect Sums.of(sums.size, at => sums[at]).highs.width == 0
}
