// Compares every pair of rows in a strip by SIMD, for a pattern of orders. The strip is sorted by
// one of the pattern's columns, which says which row of each pair has to be taken first.
import masks { bitmask_x64 }
import ./codes { Codes }
import ./double_loop { count_both_ways, same_sums }
import ./row_masks { ones_from }

part proofs/strips

// The compiler makes vector code of a mask only in a loop with a fixed count, so rows are taken in
// groups. Lists of codes are padded, so that a group or a block can run past their end.
const group_size = 8
pub const padding = 64

// A column's codes in the strips' order. In a matching pair, the later row has the greater code if
// `rises` is true, and otherwise the smaller.
pub data Ordering { codes: Codes, rises: Bool }

pub spec fn Ordering.holds(self, earlier: Int, later: Int) -> Bool {
  (first, second) = (@codes.code(earlier), @codes.code(later))
  if @rises { first < second } else { first > second }
}

pub spec fn is_match(keys: Codes, others: [Ordering], earlier: Int, later: Int) -> Bool {
  keys.code(earlier) < keys.code(later) and every other in others { other.holds(earlier, later) }
}

pub spec fn is_sorted_between(keys: Codes, start: Int, end: Int) -> Bool {
  every later in start..end {
    every earlier in start..later { keys.code(earlier) <= keys.code(later) }
  }
}

// Counts the pairs of one strip after another. The lists are only kept to save allocations.
pub type Counter { pairs: List<u64> = [], found: List<u64> = [] }

pub fn Counter.new() -> Counter { Counter {} }

// Returns how many pairs match in the strip `start..end`, which is sorted by `keys`. Unless
// `counts` is empty, it's padded as the codes are, and each row's entry gains the number of its
// pairs.
pub simd fn Counter.count(
  edit self,
  keys: Codes,
  others: [Ordering],
  start: Size,
  end: Size,
  edit counts: [u32],
) -> Int {
  claim if is_sorted_between(keys, start, end) {
    result == count_both_ways(
      range_list(start, end),
      (earlier, later) => is_match(keys, others, earlier, later),
    )
  }

  @pairs.grow_to(end - start + group_size, 0)
  @found.grow_to(@pairs.size, 0)
  var total = 0
  for block in start..end by 64 {
    invariant not is_sorted_between(keys, start, end)
      or total == matches_before(keys, others, start, end, block)

    edit pairs = @pairs[..(end - block).round_up(group_size)]
    mark_block(keys, others, block, end, edit pairs, edit @found[..pairs.size])
    present = u64.max_value() >> max(block + 64 - end, 0)
    count = count_bits(pairs, present)
    proof if is_sorted_between(keys, start, end) {
      counts_block(keys, others, start, end, block, pairs)
    }

    total += count
    if count > 0 and not counts.is_empty() { add_to_rows(pairs, present, edit counts[block..]) }
  }

  total
}

// Each row from the block on is taken as the later one, and set against the block's 64 rows.
// `found` is scratch space.
inline fn mark_block(
  keys: Codes,
  others: [Ordering],
  block: Size,
  end: Size,
  edit pairs: [u64],
  edit found: [u64],
) {
  require found.size == pairs.size
  proved require pairs.size % group_size == 0, block < end <= block + pairs.size
  claim if is_sorted_between(keys, block, end) { marks_block(keys, others, block, end, pairs) }

  if others.is_empty() { pairs.fill(u64.max_value()) }
  for i, other in others {
    invariant (i == 0 and not others.is_empty()) or every at, bits in pairs {
      every k in 0..64 {
        has_bit(bits, k) == all_hold(others[..i], block + k, block + at)
      }
    }

    if i == 0 {
      compare(other.codes, block, other.rises, edit pairs)
    } else {
      compare(other.codes, block, other.rises, edit found)
      keep_shared(edit pairs, found)
    }
  }

  // The order of the keys is in doubt only within the block, and in the rows that tie with its
  // last.
  var near = min(64, pairs.size)
  while near < pairs.size and keys.at(block + near) == keys.at(block + 63) {
    invariant near % group_size == 0 and min(64, pairs.size) <= near <= pairs.size

    near += group_size
  }

  prove if is_sorted_between(keys, block, end) {
    every at in near..end - block {
      every k in 0..64 { keys.code(block + k) < keys.code(block + at) }
    }
  }

  compare(keys, block, true, edit found[..near])
  keep_shared(edit pairs[..near], found[..near])
  for i in end - block..pairs.size { pairs[i] = 0 }
}

inline fn keep_shared(edit pairs: [u64], found: [u64]) {
  require found.size == pairs.size
  proved require pairs.size % group_size == 0
  claim every i, bits in pairs { bits == (old pairs)[i] & found[i] }

  for group in 0..pairs.size / group_size {
    part = found[group * group_size..group * group_size + group_size]
    edit out = pairs[group * group_size..group * group_size + group_size]
    for i in 0..group_size { out[i] &= part[i] }
  }
}

inline fn count_bits(pairs: [u64], present: u64) -> Int {
  proved require pairs.size % group_size == 0
  claim result == pairs.sum(bits => (bits & present).count_ones())

  var lanes = [0; group_size], count = 0
  for group in 0..pairs.size / group_size {
    invariant lanes.sum() == pairs[..group * group_size].sum(bits => (bits & present).count_ones())

    part = pairs[group * group_size..group * group_size + group_size]
    for i in 0..group_size {
      invariant lanes.sum()
        == pairs[..group * group_size + i].sum(bits => (bits & present).count_ones())

      lanes[i] += (part[i] & present).count_ones()
    }
  }

  for i in 0..group_size { count += lanes[i] }
  count
}

// Adds each bit to the counts of both its rows. The counts begin with the block's.
inline fn add_to_rows(pairs: [u64], present: u64, edit counts: [u32]) {
  for group in 0..pairs.size / group_size {
    part = pairs[group * group_size..group * group_size + group_size]
    var any_pair: u64 = 0
    for i in 0..group_size { any_pair |= part[i] }
    if any_pair & present == 0 { continue }

    var columns = [u8(0); 64]
    for i in 0..group_size {
      bits = part[i] & present
      counts[group * group_size + i] += u32(bits.count_ones())
      for k in 0..64 {
        columns[k] += if (bits >> k) & 1 == 1 { 1 } else { 0 }
      }
    }

    edit block = counts[..64]
    for k in 0..64 { block[k] += columns[k] }
  }
}

// Bit k of `found[i]` stands for the rows at `block + i` and `block + k`. It's set if the first has
// the greater code, or the smaller, as `is_greater` says.
inline fn compare(codes: Codes, block: Int, is_greater: Bool, edit found: [u64]) {
  proved require found.size % group_size == 0
  claim every i, bits in found {
    every k in 0..64 {
      (first, second) = (codes.code(block + i), codes.code(block + k))
      has_bit(bits, k) == if is_greater { first > second } else { first < second }
    }
  }

  end = block + found.size
  match codes {
    :narrow(lanes) =>
      compare_lanes(lanes[block..end], lanes[block..block + 64], is_greater, edit found)
    :medium(lanes) =>
      compare_lanes(lanes[block..end], lanes[block..block + 64], is_greater, edit found)
    :wide(lanes) =>
      compare_lanes(lanes[block..end], lanes[block..block + 64], is_greater, edit found)
  }
}

inline fn compare_lanes<T: Ordered + Plain>(
  own: [T],
  block: [T],
  is_greater: Bool,
  edit found: [u64],
) {
  require block.size == 64, found.size == own.size
  proved require found.size % group_size == 0
  claim are_compared(own, block, is_greater, found, found.size)

  for group in 0..own.size / group_size {
    codes = own[group * group_size..group * group_size + group_size]
    edit out = found[group * group_size..group * group_size + group_size]
    if is_greater {
      for i in 0..group_size { out[i] = bitmask_x64(k => codes[i] > block[k]) }
    } else {
      for i in 0..group_size { out[i] = bitmask_x64(k => codes[i] < block[k]) }
    }
  }
}
