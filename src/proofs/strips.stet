part of strips

spec fn are_compared<T: Ordered + Plain>(
  own: [T],
  block: [T],
  is_greater: Bool,
  found: [u64],
  count: Int,
) -> Bool {
  count <= min(own.size, found.size) and every i in 0..count {
    every k, code in block {
      has_bit(found[i], k) == if is_greater { own[i] > code } else { own[i] < code }
    }
  }
}

spec fn all_hold(others: [Ordering], earlier: Int, later: Int) -> Bool {
  every other in others { other.holds(earlier, later) }
}

spec fn marks_block(keys: Codes, others: [Ordering], block: Int, end: Int, pairs: [u64]) -> Bool {
  every at, bits in pairs {
    every k in 0..min(64, end - block) {
      has_bit(bits, k) == (block + at < end and is_match(keys, others, block + k, block + at))
    }
  }
}

spec fn row_matches(keys: Codes, others: [Ordering], start: Int, end: Int, earlier: Int) -> Int {
  range_list(start, end).count(later => is_match(keys, others, earlier, later))
}

// The matches whose earlier row is before the block.
spec fn matches_before(keys: Codes, others: [Ordering], start: Int, end: Int, block: Int) -> Int {
  range_list(start, min(block, end)).sum(earlier => row_matches(keys, others, start, end, earlier))
}

proof fn low_ones(bits: u64, size: Int) {
  require 1 <= size <= 64
  claim (bits & (u64.max_value() >> (64 - size))).count_ones()
    == range_list(0, size).count(k => has_bit(bits, k))

  kept = bits & (u64.max_value() >> (64 - size))
  ones_from(kept, 0)
  prove every k in 0..64 { has_bit(kept, k) == (k < size and has_bit(bits, k)) } by bits
  range_list_join(0, size, 64)
}

proof fn counts_row(
  keys: Codes,
  others: [Ordering],
  start: Int,
  end: Int,
  block: Int,
  pairs: [u64],
  k: Int,
) {
  require start <= block, 0 <= k < min(64, end - block), end <= block + pairs.size
  require is_sorted_between(keys, start, end), marks_block(keys, others, block, end, pairs)
  claim pairs.count(bits => has_bit(bits, k)) == row_matches(keys, others, start, end, block + k)

  prove every size in 0..=pairs.size {
    pairs[..size].count(bits => has_bit(bits, k))
      == range_list(block, min(block + size, end))
        .count(later => is_match(keys, others, block + k, later))
  }

  range_list_join(start, block, end)
  prove range_list(start, block).count(later => is_match(keys, others, block + k, later)) == 0
}

proof fn counts_block(
  keys: Codes,
  others: [Ordering],
  start: Int,
  end: Int,
  block: Int,
  pairs: [u64],
) {
  require start <= block < end <= block + pairs.size
  require is_sorted_between(keys, start, end), marks_block(keys, others, block, end, pairs)

  spec present = u64.max_value() >> max(block + 64 - end, 0)
  claim matches_before(keys, others, start, end, block + 64)
    == matches_before(keys, others, start, end, block)
      + pairs.sum(bits => (bits & present).count_ones())

  size = min(64, end - block)
  prove every bits in pairs {
    (bits & present).count_ones() == range_list(0, size).count(k => has_bit(bits, k))
  } by {
    low_ones(bits, size)
  }

  prove every k in 0..size {
    pairs.count(bits => has_bit(bits, k)) == row_matches(keys, others, start, end, block + k)
  } by {
    counts_row(keys, others, start, end, block, pairs, k)
  }

  sum_by_rows_or_columns(
    pairs,
    range_list(0, size),
    (bits, k) => Int(has_bit(bits, k)),
    bits => (bits & present).count_ones(),
    k => row_matches(keys, others, start, end, block + k),
  )
  same_sums(
    0,
    block,
    size,
    k => row_matches(keys, others, start, end, block + k),
    earlier => row_matches(keys, others, start, end, earlier),
  )
}
