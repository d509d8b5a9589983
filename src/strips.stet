// Compares every pair of rows in a strip by SIMD, for a pattern of orders. The strip is sorted by
// one of the pattern's columns, which says which row of each pair has to be taken first.
import masks { bitmask_x64 }
import ./codes { Codes }

// The compiler makes vector code of a mask only in a loop with a fixed count, so rows are taken in
// groups. Lists of codes are padded, so that a group or a block can run past their end.
const group_size = 8
pub const padding = 64

// A column's codes in the strips' order. In a matching pair, the later row has the greater code if
// `rises` is true, and otherwise the smaller.
pub data Ordering { codes: Codes, rises: Bool }

// Which of a row's matching pairs to count: those with earlier rows, or those with later ones.
pub type Side = earlier | later

// Counts the pairs of one strip after another. The lists are only kept to save allocations.
pub type Counter { counts: List<u64> = [], pairs: List<u64> = [], found: List<u64> = [] }

pub fn Counter.new() -> Counter { Counter {} }

// Writes how many rows on those sides each row matches, in the strip that begins at `start` and is
// sorted by `keys`.
pub simd fn Counter.count(
  edit self,
  keys: Codes,
  others: [Ordering],
  start: Size,
  sides: [Side],
  edit out: [u32],
) {
  (end, size) = (start + out.size, out.size.round_up(group_size))
  @counts.clear()
  @counts.grow_to(size, 0)
  @pairs.grow_to(size, 0)
  @found.grow_to(size, 0)
  for side in sides {
    is_own_later = side is :earlier
    for block in start..end by 64 {
      (from, to) = if is_own_later { (block, end) } else { (start, min(block + 64, end)) }
      edit pairs = @pairs[..(to - from).round_up(group_size)]
      edit found = @found[..pairs.size]
      if others.is_empty() { pairs.fill(u64.max_value()) }
      for i, other in others {
        is_greater = other.rises == is_own_later
        if i == 0 {
          compare(other.codes, from, block, is_greater, edit pairs)
        } else {
          compare(other.codes, from, block, is_greater, edit found)
          keep_shared(edit pairs, found)
        }
      }

      (near, near_end) = near_block(keys, block, from, to)
      compare(keys, from + near, block, is_own_later, edit found[near..near_end])
      keep_shared(edit pairs[near..near_end], found[near..near_end])
      present = u64.max_value() >> max(block + 64 - end, 0)
      add_bit_counts(pairs, present, edit @counts[from - start..from - start + pairs.size])
    }
  }

  for i, count in @counts[..out.size] { out[i] = u32(count) }
}

// Returns the groups of `from..to` that are in the block or tie with it, as offsets after `from`.
// Only there is the order of the keys in doubt.
inline fn near_block(keys: Codes, block: Int, from: Int, to: Int) -> (Int, Int) {
  var near = block, near_end = min(block + 64, to)
  (first, last) = (keys.at(near), keys.at(near_end - 1))
  while near > from and keys.at(near - 1) == first { near -= group_size }
  while near_end < to and keys.at(near_end) == last { near_end += group_size }
  (near - from, (near_end - from).round_up(group_size))
}

inline fn keep_shared(edit pairs: [u64], found: [u64]) {
  require found.size == pairs.size

  for group in 0..pairs.size / group_size {
    part = found[group * group_size..group * group_size + group_size]
    edit out = pairs[group * group_size..group * group_size + group_size]
    for i in 0..group_size { out[i] &= part[i] }
  }
}

inline fn add_bit_counts(pairs: [u64], present: u64, edit counts: [u64]) {
  require counts.size == pairs.size

  for group in 0..pairs.size / group_size {
    part = pairs[group * group_size..group * group_size + group_size]
    edit out = counts[group * group_size..group * group_size + group_size]
    var sums = [u64(0); group_size]
    for i in 0..group_size { sums[i] = out[i] + u64((part[i] & present).count_ones()) }
    for i in 0..group_size { out[i] = sums[i] }
  }
}

// Bit k of `found[i]` stands for the rows at `own + i` and `block + k`. It's set if the first has
// the greater code, or the smaller, as `is_greater` says.
inline fn compare(codes: Codes, own: Int, block: Int, is_greater: Bool, edit found: [u64]) {
  end = own + found.size
  match codes {
    :narrow(lanes) =>
      compare_lanes(lanes[own..end], lanes[block..block + 64], is_greater, edit found)
    :medium(lanes) =>
      compare_lanes(lanes[own..end], lanes[block..block + 64], is_greater, edit found)
    :wide(lanes) => compare_lanes(lanes[own..end], lanes[block..block + 64], is_greater, edit found)
  }
}

inline fn compare_lanes<T: Ordered + Plain>(
  own: [T],
  block: [T],
  is_greater: Bool,
  edit found: [u64],
) {
  require block.size == 64, found.size == own.size

  for group in 0..own.size / group_size {
    codes = own[group * group_size..group * group_size + group_size]
    edit out = found[group * group_size..group * group_size + group_size]
    if is_greater {
      for i in 0..group_size { out[i] = bitmask_x64(k => codes[i] > block[k]) }
    } else {
      for i in 0..group_size { out[i] = bitmask_x64(k => codes[i] < block[k]) }
    }
  }
}
