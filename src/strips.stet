// Compares every pair of rows in a strip by SIMD, for a pattern of orders. The strip is sorted by
// one of the pattern's columns, which says which row of each pair has to be taken first.
import masks { bitmask_x64 }
import ./codes { Codes }

// The compiler makes vector code of a mask only in a loop with a fixed count, so rows are taken in
// groups. Lists of codes are padded, so that a group or a block can run past their end.
const group_size = 8
pub const padding = 64

// A column's codes in the strips' order. In a matching pair, the later row has the greater code if
// `rises` is true, and otherwise the smaller.
pub data Ordering { codes: Codes, rises: Bool }

// Counts the pairs of one strip after another. The lists are only kept to save allocations.
pub type Counter { pairs: List<u64> = [], found: List<u64> = [] }

pub fn Counter.new() -> Counter { Counter {} }

// Returns how many pairs match in the strip `start..end`, which is sorted by `keys`. Unless
// `counts` is empty, it's padded as the codes are, and each row's entry gains the number of its
// pairs.
pub simd fn Counter.count(
  edit self,
  keys: Codes,
  others: [Ordering],
  start: Size,
  end: Size,
  edit counts: [u32],
) -> Int {
  @pairs.grow_to(end - start + group_size, 0)
  @found.grow_to(@pairs.size, 0)
  var total = 0
  for block in start..end by 64 {
    // Each row from the block on is taken as the later one, and set against the block's rows.
    edit pairs = @pairs[..(end - block).round_up(group_size)]
    edit found = @found[..pairs.size]
    if others.is_empty() { pairs.fill(u64.max_value()) }
    for i, other in others {
      if i == 0 {
        compare(other.codes, block, other.rises, edit pairs)
      } else {
        compare(other.codes, block, other.rises, edit found)
        keep_shared(edit pairs, found)
      }
    }

    // The order of the keys is in doubt only within the block, and in the rows that tie with its
    // last.
    var near = min(64, pairs.size)
    while near < pairs.size and keys.at(block + near) == keys.at(block + 63) { near += group_size }
    compare(keys, block, true, edit found[..near])
    keep_shared(edit pairs[..near], found[..near])
    for i in end - block..pairs.size { pairs[i] = 0 }

    present = u64.max_value() >> max(block + 64 - end, 0)
    count = count_bits(pairs, present)
    total += count
    if count > 0 and not counts.is_empty() { add_to_rows(pairs, present, edit counts[block..]) }
  }

  total
}

inline fn keep_shared(edit pairs: [u64], found: [u64]) {
  require found.size == pairs.size

  for group in 0..pairs.size / group_size {
    part = found[group * group_size..group * group_size + group_size]
    edit out = pairs[group * group_size..group * group_size + group_size]
    for i in 0..group_size { out[i] &= part[i] }
  }
}

inline fn count_bits(pairs: [u64], present: u64) -> Int {
  var lanes = [0; group_size], count = 0
  for group in 0..pairs.size / group_size {
    part = pairs[group * group_size..group * group_size + group_size]
    for i in 0..group_size { lanes[i] += (part[i] & present).count_ones() }
  }

  for i in 0..group_size { count += lanes[i] }
  count
}

// Adds each bit to the counts of both its rows. The counts begin with the block's.
inline fn add_to_rows(pairs: [u64], present: u64, edit counts: [u32]) {
  for group in 0..pairs.size / group_size {
    part = pairs[group * group_size..group * group_size + group_size]
    var any_pair: u64 = 0
    for i in 0..group_size { any_pair |= part[i] }
    if any_pair & present == 0 { continue }

    var columns = [u8(0); 64]
    for i in 0..group_size {
      bits = part[i] & present
      counts[group * group_size + i] += u32(bits.count_ones())
      for k in 0..64 {
        columns[k] += if (bits >> k) & 1 == 1 { 1 } else { 0 }
      }
    }

    edit block = counts[..64]
    for k in 0..64 { block[k] += columns[k] }
  }
}

// Bit k of `found[i]` stands for the rows at `block + i` and `block + k`. It's set if the first has
// the greater code, or the smaller, as `is_greater` says.
inline fn compare(codes: Codes, block: Int, is_greater: Bool, edit found: [u64]) {
  end = block + found.size
  match codes {
    :narrow(lanes) =>
      compare_lanes(lanes[block..end], lanes[block..block + 64], is_greater, edit found)
    :medium(lanes) =>
      compare_lanes(lanes[block..end], lanes[block..block + 64], is_greater, edit found)
    :wide(lanes) =>
      compare_lanes(lanes[block..end], lanes[block..block + 64], is_greater, edit found)
  }
}

inline fn compare_lanes<T: Ordered + Plain>(
  own: [T],
  block: [T],
  is_greater: Bool,
  edit found: [u64],
) {
  require block.size == 64, found.size == own.size

  for group in 0..own.size / group_size {
    codes = own[group * group_size..group * group_size + group_size]
    edit out = found[group * group_size..group * group_size + group_size]
    if is_greater {
      for i in 0..group_size { out[i] = bitmask_x64(k => codes[i] > block[k]) }
    } else {
      for i in 0..group_size { out[i] = bitmask_x64(k => codes[i] < block[k]) }
    }
  }
}
