// Compares one value with many rows by SIMD, into a mask that has a bit for each of those rows.
import masks { bitmask_x64, clear_first_set_bit, first_set_bit }
import ./codes { Codes }
import ./columns { Column, block_rows }

part proofs/row_masks

// Bit k of word w stands for row 64 * w + k. It's padded with zeros to whole blocks.
pub type RowMask = List<u64>

pub spec fn has_row(mask: [u64], row: Int) -> Bool {
  0 <= row < mask.size * 64 and has_bit(mask[row / 64], row % 64)
}

pub spec fn words_for(count: Int) -> Int {
  (count + block_rows - 1) / block_rows * (block_rows / 64)
}

pub fn all_rows(count: Size) -> RowMask {
  claim result.size == words_for(count)
  claim is_mask_for(result, count) and every row in 0..count { has_row(result, row) }

  var mask = List.filled(count.round_up(block_rows) / 64, u64(0))
  mask[..count / 64].fill(u64.max_value())
  if count % 64 > 0 { mask[count / 64] = (u64(1) << (count % 64)) - 1 }
  mask
}

pub spec fn is_rising(rows: [u32]) -> Bool {
  every j in 0..rows.size {
    every i in 0..j { rows[i] < rows[j] }
  }
}

// Returns the column's codes in these rows, which are in order, padded to the size of their mask.
pub fn codes_in(column: Column, rows: [u32]) -> Codes {
  claim if is_rising(rows) {
    every i, row in rows { result.code(i) == column.codes.code(row) }
  }

  size = rows.size.round_up(block_rows)
  if size == column.codes.size() and rows.last() == rows.size - 1 {
    // These are the table's first rows. Any that follow them are in no mask.
    prove if is_rising(rows) {
      every i, row in rows { row == i }
    } by {
      prove every i in 0..rows.size { rows[i] == i } by { rises_by_one_or_more(rows, 0, i) }
    }

    return copy column.codes
  }

  column.codes.gathered(rows, size)
}

// Clears the bit of each row whose code isn't from `low` to `high`.
pub fn keep_between(edit mask: [u64], codes: Codes, low: Int, high: Int) {
  claim every row in 0..mask.size * 64 {
    has_row(mask, row) == (has_row(old mask, row) and low <= codes.code(row) <= high)
  }

  if low > high {
    mask.fill(0)
    return
  }

  match codes {
    :narrow(lanes) => keep_lanes_between(edit mask, lanes, u8(low), u8(high))
    :medium(lanes) => keep_lanes_between(edit mask, lanes, u16(low), u16(high))
    :wide(lanes) => keep_lanes_between(edit mask, lanes, u32(low), u32(high))
  }
}

simd fn keep_lanes_between<T: Ordered + Plain>(edit mask: [u64], lanes: [T], low: T, high: T) {
  require lanes.size == mask.size * 64
  claim every row, lane in lanes {
    has_row(mask, row) == (has_row(old mask, row) and low <= lane <= high)
  }

  for word in 0..mask.size {
    block = lanes[word * 64..word * 64 + 64]
    mask[word] &= bitmask_x64(k => (block[k] >= low) & (block[k] <= high))
  }
}

// Moves the rows that have this code out of `left` and into `taken`. Both masks leave out their
// first `skipped` words.
pub fn take_equal(edit left: [u64], edit taken: [u64], codes: Codes, skipped: Size, code: u32) {
  claim every row in 0..left.size * 64 {
    spec is_equal = codes.code(skipped * 64 + row) == code
    has_row(taken, row) == (has_row(old left, row) and is_equal)
      and has_row(left, row) == (has_row(old left, row) and not is_equal)
  }

  match codes {
    :narrow(lanes) => take_lanes(edit left, edit taken, lanes[skipped * 64..], u8(code))
    :medium(lanes) => take_lanes(edit left, edit taken, lanes[skipped * 64..], u16(code))
    :wide(lanes) => take_lanes(edit left, edit taken, lanes[skipped * 64..], code)
  }
}

simd fn take_lanes<T: Equal + Plain>(edit left: [u64], edit taken: [u64], lanes: [T], code: T) {
  require taken.size == left.size, lanes.size == left.size * 64
  claim every row, lane in lanes {
    has_row(taken, row) == (has_row(old left, row) and lane == code)
      and has_row(left, row) == (has_row(old left, row) and lane != code)
  }

  for word in 0..taken.size {
    invariant every row in 0..word * 64 { has_row(taken, row) == (lanes[row] == code) }

    block = lanes[word * 64..word * 64 + 64]
    taken[word] = bitmask_x64(k => block[k] == code)
  }

  spec equal = taken
  for word in 0..taken.size {
    invariant every w in 0..word {
      taken[w] == equal[w] & (old left)[w] and left[w] == (old left)[w] ^ taken[w]
    }

    taken[word] &= left[word]
    left[word] ^= taken[word]
  }
}

pub simd fn count_rows(mask: [u64]) -> Int {
  claim result == range_list(0, mask.size * 64).count(row => has_row(mask, row))

  var count = 0
  for word in mask { count += word.count_ones() }
  proof ones_are_rows(mask, mask.size)
  count
}

// Visits the position of each bit that's set, in order.
pub inline fn each_row(mask: [u64], visit: fn(Int)) {
  for word, all_bits in mask {
    if all_bits == u64.max_value() {
      for k in 0..64 { visit(word * 64 + k) }
      continue
    }

    var bits = all_bits
    while bits != 0 {
      visit(word * 64 + first_set_bit(bits))
      bits = clear_first_set_bit(bits)
    }
  }
}

// The mask has a bit for each of `count` rows, and no other bit is set.
pub spec fn is_mask_for(mask: [u64], count: Int) -> Bool {
  count <= mask.size * 64 and every at in count..mask.size * 64 { not has_row(mask, at) }
}

// Those of the first `end` rows whose bits are set.
pub spec fn picked(rows: [u32], mask: [u64], end: Int) -> [u32] {
  if not (0 < end <= rows.size) { return [] }
  picked(rows, mask, end - 1) + if has_row(mask, end - 1) { [rows[end - 1]] } else { [] }
}

// Returns those of the rows whose bits are set.
pub simd fn select(rows: [u32], mask: [u64]) -> List<u32> {
  require rows.size <= mask.size * 64
  claim result == picked(rows, mask, rows.size)

  size = count_rows(mask)
  var selected = List<u32>()
  selected.reserve(size)
  if size < rows.size - rows.size / 8 {
    add_each_set(rows, mask, edit selected)
  } else {
    add_between_gaps(rows, mask, edit selected)
  }

  selected
}

inline fn add_each_set(rows: [u32], mask: [u64], edit selected: List<u32>) {
  proved require rows.size <= mask.size * 64, selected.is_empty()
  claim selected == picked(rows, mask, rows.size)

  spec var from = 0
  for word, all_bits in mask {
    invariant 0 <= from <= min(word * 64, rows.size) and selected == picked(rows, mask, from)
    invariant every at in from..word * 64 { not has_row(mask, at) }

    var bits = all_bits
    while bits != 0 {
      invariant 0 <= from <= min(word * 64 + 64, rows.size) and selected == picked(rows, mask, from)
      invariant every k in 0..64 {
        has_bit(bits, k) == (has_bit(all_bits, k) and word * 64 + k >= from)
      }

      next = word * 64 + first_set_bit(bits)
      selected.push(rows[next])
      proof none_picked(rows, mask, from, next)
      spec from = next + 1
      bits = clear_first_set_bit(bits)
    }
  }

  proof none_picked(rows, mask, from, rows.size)
}

// Where few are left out, it's quicker to copy the stretches between them.
inline fn add_between_gaps(rows: [u32], mask: [u64], edit selected: List<u32>) {
  proved require rows.size <= mask.size * 64, selected.is_empty()
  claim selected == picked(rows, mask, rows.size)

  var start: Size = 0
  for word, bits in mask {
    invariant start <= min(word * 64, rows.size) and selected == picked(rows, mask, start)
    invariant every at in start..min(word * 64, rows.size) { has_row(mask, at) }

    var gaps = ~bits
    while gaps != 0 {
      invariant start <= min(word * 64 + 64, rows.size) and selected == picked(rows, mask, start)
      invariant every at in start..min(word * 64, rows.size) { has_row(mask, at) }
      invariant every k in 0..64 {
        has_bit(gaps, k) == (not has_bit(bits, k) and word * 64 + k >= start)
      }

      gap = word * 64 + first_set_bit(gaps)
      if gap >= rows.size { break }
      selected.extend(rows[start..gap])
      proof all_picked(rows, mask, start, gap)
      (start, gaps) = (gap + 1, clear_first_set_bit(gaps))
    }
  }

  selected.extend(rows[start..])
  proof all_picked(rows, mask, start, rows.size)
}
