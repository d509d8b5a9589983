// Compares every pair of rows in a strip by SIMD, for a pattern of orders. The strip is sorted by
// one of the pattern's columns, which says which row of each pair has to be taken first.
import masks { bitmask_x64 }
import ./codes { Codes }

// A column's codes in the strip's order, followed by at least 64 more. In a matching pair, the
// later row has the greater code if `rises` is true, and otherwise the smaller.
pub data Ordering { codes: Codes, rises: Bool }

// Which of a row's matching pairs to count: those with earlier rows, or those with later ones.
pub type Side = earlier | later

// Adds to each of the strip's counts the number of rows on that side that it matches. The strip
// begins at `start` in `keys`, which it's sorted by, and in the other orderings.
pub simd fn count_strip(
  keys: Codes,
  others: [Ordering],
  start: Size,
  side: Side,
  edit counts: [u32],
) {
  end = start + counts.size
  var words = List.filled(counts.size + group_size, u64(0)), scratch = copy words
  var tie_start = start, tie_end = start
  for block in start..end by 64 {
    block_end = min(block + 64, end)

    // Outside the block, the order of the keys is known, except in the rows that tie with it.
    if keys.at(block) != keys.at(tie_start) { tie_start = block }
    while tie_start > start and keys.at(tie_start - 1) == keys.at(block) { tie_start -= 1 }
    tie_end = max(tie_end, block_end)
    while tie_end < end and keys.at(tie_end) == keys.at(block_end - 1) { tie_end += 1 }

    is_own_later = side is :earlier
    (from, to) = if is_own_later { (block, end) } else { (start, block_end) }
    (near_from, near_to) = (max(from, tie_start), min(to, tie_end))
    edit pairs = words[..to - from]
    pairs.fill(u64.max_value() >> (64 - (block_end - block)))
    narrow(
      edit pairs[near_from - from..near_to - from],
      keys,
      near_from,
      block,
      is_own_later,
      edit scratch,
    )
    for other in others {
      narrow(edit pairs, other.codes, from, block, other.rises == is_own_later, edit scratch)
    }

    edit own_counts = counts[from - start..to - start]
    for i in 0..pairs.size { own_counts[i] += u32(pairs[i].count_ones()) }
  }
}

// Bit k of `pairs[i]` stands for the rows at `own + i` and `block + k`. It's cleared unless the
// first has the greater code, or the smaller, as `is_greater` says.
inline fn narrow(
  edit pairs: [u64],
  codes: Codes,
  own: Int,
  block: Int,
  is_greater: Bool,
  edit scratch: [u64],
) {
  size = pairs.size.round_up(group_size)
  edit found = scratch[..size]
  match codes {
    :narrow(lanes) =>
      compare(lanes[own..own + size], lanes[block..block + 64], is_greater, edit found)
    :medium(lanes) =>
      compare(lanes[own..own + size], lanes[block..block + 64], is_greater, edit found)
    :wide(lanes) =>
      compare(lanes[own..own + size], lanes[block..block + 64], is_greater, edit found)
  }

  for i in 0..pairs.size { pairs[i] &= found[i] }
}

// The compiler makes vector code of a mask only in a loop with a fixed count, so rows are taken in
// groups.
const group_size = 8

inline fn compare<T: Ordered + Plain>(own: [T], block: [T], is_greater: Bool, edit found: [u64]) {
  require block.size == 64, found.size == own.size

  for group in 0..own.size / group_size {
    codes = own[group * group_size..group * group_size + group_size]
    edit out = found[group * group_size..group * group_size + group_size]
    if is_greater {
      for i in 0..group_size { out[i] = bitmask_x64(k => codes[i] > block[k]) }
    } else {
      for i in 0..group_size { out[i] = bitmask_x64(k => codes[i] < block[k]) }
    }
  }
}
