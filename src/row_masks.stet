// Compares one value with many rows by SIMD, into a mask that has a bit for each of those rows.
import masks { bitmask_x64, clear_first_set_bit, first_set_bit }
import ./codes { Codes, Lane }
import ./columns { Column, block_rows }

// Bit k of word w stands for row 64 * w + k. It's padded with zeros to whole blocks.
pub type RowMask = List<u64>

pub fn all_rows(count: Size) -> RowMask {
  var mask = List.filled(count.round_up(block_rows) / 64, u64(0))
  mask[..count / 64].fill(u64.max_value())
  if count % 64 > 0 { mask[count / 64] = (u64(1) << (count % 64)) - 1 }
  mask
}

// Returns the column's codes in these rows, which are in order, padded to the size of their mask.
pub fn codes_in(column: Column, rows: [u32]) -> Codes {
  size = rows.size.round_up(block_rows)
  if size == column.codes.size() and rows.last() == rows.size - 1 {
    // These are the table's first rows. Any that follow them are in no mask.
    return copy column.codes
  }

  column.codes.gathered(rows, size)
}

// Clears the bit of each row whose code isn't from `low` to `high`.
pub fn keep_between(edit mask: [u64], codes: Codes, low: Int, high: Int) {
  if low > high {
    mask.fill(0)
    return
  }

  match codes {
    :narrow(lanes) => keep_lanes_between(edit mask, lanes, u8(low), u8(high))
    :medium(lanes) => keep_lanes_between(edit mask, lanes, u16(low), u16(high))
    :wide(lanes) => keep_lanes_between(edit mask, lanes, u32(low), u32(high))
  }
}

simd fn keep_lanes_between<T: Ordered + Plain>(edit mask: [u64], lanes: [T], low: T, high: T) {
  require lanes.size == mask.size * 64

  for word in 0..mask.size {
    block = lanes[word * 64..word * 64 + 64]
    mask[word] &= bitmask_x64(k => (block[k] >= low) & (block[k] <= high))
  }
}

// Moves the rows that have this code out of `left` and into `taken`. Both masks leave out their
// first `skipped` words.
pub fn take_equal(edit left: [u64], edit taken: [u64], codes: Codes, skipped: Size, code: u32) {
  match codes {
    :narrow(lanes) => take_lanes(edit left, edit taken, lanes[skipped * 64..], u8(code))
    :medium(lanes) => take_lanes(edit left, edit taken, lanes[skipped * 64..], u16(code))
    :wide(lanes) => take_lanes(edit left, edit taken, lanes[skipped * 64..], code)
  }
}

simd fn take_lanes<T: Equal + Plain>(edit left: [u64], edit taken: [u64], lanes: [T], code: T) {
  require taken.size == left.size, lanes.size == left.size * 64

  for word in 0..taken.size {
    block = lanes[word * 64..word * 64 + 64]
    taken[word] = bitmask_x64(k => block[k] == code)
  }

  for word in 0..taken.size {
    taken[word] &= left[word]
    left[word] ^= taken[word]
  }
}

pub simd fn count_rows(mask: [u64]) -> Int {
  var count = 0
  for word in mask { count += word.count_ones() }
  count
}

// Visits the position of each bit that's set, in order.
pub inline fn each_row(mask: [u64], visit: fn(Int)) {
  for word, all_bits in mask {
    if all_bits == u64.max_value() {
      for k in 0..64 { visit(word * 64 + k) }
      continue
    }

    var bits = all_bits
    while bits != 0 {
      visit(word * 64 + first_set_bit(bits))
      bits = clear_first_set_bit(bits)
    }
  }
}

// Returns those of the rows whose bits are set.
pub simd fn select(rows: [u32], mask: [u64]) -> List<u32> {
  size = count_rows(mask)
  var selected = List.filled(size, u32(0)), count: Size = 0
  if size < rows.size - rows.size / 8 {
    each_row(mask, at => {
      selected[count] = rows[at]
      count += 1
    })

    return selected
  }

  // Where few are left out, it's quicker to copy the stretches between them.
  var start: Size = 0
  for word, bits in mask {
    var gaps = ~bits
    while gaps != 0 and count < size {
      gap = word * 64 + first_set_bit(gaps)
      selected[count..count + gap - start].copy_from(rows[start..gap])
      (count, start, gaps) = (count + gap - start, gap + 1, clear_first_set_bit(gaps))
    }
  }

  if count < size { selected[count..].copy_from(rows[start..]) }
  selected
}
