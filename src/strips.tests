import random

// The codes are spread over the whole width, so that a comparison of too few bytes would show.
fn codes_of(values: [Int], largest: Int) -> Codes {
  var codes = Codes(0, 0)
  codes.extend(values.map(value => u32(value * (largest / 9))), largest)
  codes.extend([u32(0); padding], 0)
  codes
}

test "a strip's counts are a plain double loop's, at each width" (
  seed: u64,
  size: u8,
  rises: Bool,
) {
  var rng = random.new(seed)
  keys = List.filled_by(size, _ => rng.below(10)).sorted()
  other = List.filled_by(size, _ => rng.below(10))
  (start, end) = (rng.below(size / 4 + 1), size - rng.below(size / 4 + 1))
  var expected = List.filled(Int(size) + padding, u32(0)), total = 0
  for later in start..end {
    for earlier in start..later {
      sign = (other[later] - other[earlier]).sign()
      if keys[later] == keys[earlier] or sign != (if rises { 1 } else { -1 }) { continue }
      expected[later] += 1
      expected[earlier] += 1
      total += 1
    }
  }

  for largest in [255, 65_535, 4_000_000_000] {
    var counter = Counter(), counts = List.filled(expected.size, u32(0))
    others = [Ordering { codes: codes_of(other, largest), rises }]
    expect counter.count(codes_of(keys, largest), others, start, end, edit counts) == total
    expect counts == expected
  }
}
