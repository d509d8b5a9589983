// Compares rows with SIMD, a tile at a time. A tile sets a strip of 8 rows against a block of 512,
// and records each relation in each column as a mask with one bit for each of those pairs.
import masks { bitmask_x64 }
import ./columns { Column }
import ./patterns { Relation, Term }
import ./sheets { Sheet }

pub const strip_rows = 8
pub const block_rows = 512
pub const row_words = block_rows / 64
pub const mask_words = strip_rows * row_words

// Bit 512 * i + j stands for the strip's row i, taken first, and the block's row j.
pub type Mask = [u64; mask_words]

// A column's ranks are split into bytes, so that one instruction compares 32 or 64 rows. Most
// columns need only one or two bytes. Both lists are padded to whole blocks with missing values.
type PackedColumn {
  // The least significant byte comes first. They're signed, as AVX2's comparisons are.
  digits: List<List<i8>>,
  present: List<u64>,  // A row's bit is set unless its value is missing.
}

fn pack_column(column: Column, row_count: Size) -> PackedColumn {
  padded_count = row_count.round_up(block_rows)
  var digit_count = 1
  while column.distinct_count > 1 << (8 * digit_count) { digit_count += 1 }

  var digits = List.filled(digit_count, List.filled(padded_count, i8(0)))
  var present = List.filled(padded_count / 64, u64(0))
  for row in 0..row_count {
    rank = column.rank(row) else continue
    present[row / 64] |= u64(1) << (row % 64)
    for place in 0..digit_count { digits[place][row] = i8(((rank >> (8 * place)) & 255) - 128) }
  }

  PackedColumn { digits, present }
}

pub type Packed { columns: List<PackedColumn>, pub readonly row_count: Size }

pub fn Packed.new(sheet: Sheet) -> Packed {
  row_count = sheet.row_count()
  Packed { columns: sheet.columns.map(column => pack_column(column, row_count)), row_count }
}

pub fn Packed.strip_count(self) -> Size { @row_count.ceil_div(strip_rows) }

// Which rows each row is paired with. With the earlier ones, every pair comes up just once.
pub type Partners = earlier_rows | other_rows

const relation_count = Relation.all.size

// Where a term's mask is in a tile, and where it is for the rows in the other order.
pub data Slots { forward: u32, backward: u32 }

pub fn Slots.of(term: Term) -> Slots {
  start = term.column * relation_count
  Slots {
    forward: u32(start + Int(term.relation)),
    backward: u32(start + Int(term.relation.mirrored())),
  }
}

pub type Tile { pub readonly masks: List<Mask> }

pub fn Tile.new(packed: Packed) -> Tile {
  Tile { masks: List.filled(packed.columns.size * relation_count, [u64(0); mask_words]) }
}

// Compares a strip with each block that holds any of its partners, and visits the tile each time.
// Only the masks of the columns that are `wanted` are filled in.
pub fn Tile.each_block(
  edit self,
  packed: Packed,
  wanted: [Size],
  strip: Size,
  partners: Partners,
  visit: fn(Tile),
) {
  own_start = strip * strip_rows
  end = if partners is :earlier_rows { own_start + 1 } else { packed.row_count }
  for block_start in 0..end by block_rows {
    pairs = pairs_in_tile(own_start - block_start, partners)
    for column in wanted {
      start = column * relation_count
      edit out = @masks[start..start + relation_count]
      compare(packed.columns[column], own_start, block_start, pairs, edit out)
    }

    visit(self)
  }
}

// Returns the pairs that count, given how many rows after the block's start the strip begins.
fn pairs_in_tile(offset: Int, partners: Partners) -> Mask {
  var pairs = [u64.max_value(); mask_words]
  if not (0 <= offset < block_rows) { return pairs }
  for row in 0..strip_rows {
    (word, bit) = ((offset + row) / 64, u64(1) << ((offset + row) % 64))
    match partners {
      :other_rows => pairs[row * row_words + word] = ~bit
      :earlier_rows => {
        pairs[row * row_words + word] = bit - 1
        for later in word + 1..row_words { pairs[row * row_words + later] = 0 }
      }
    }
  }

  pairs
}

// Writes one column's mask for each relation.
simd fn compare(
  column: PackedColumn,
  own_start: Size,
  block_start: Size,
  pairs: Mask,
  edit out: [Mask],
) {
  require out.size == relation_count

  var greater = [u64(0); mask_words], smaller = [u64(0); mask_words]
  var above = [u64(0); mask_words], below = [u64(0); mask_words]
  for digits in column.digits {
    own = digits[own_start..own_start + strip_rows]
    others = digits[block_start..block_start + block_rows]
    for row in 0..strip_rows {
      digit = own[row]
      for word in 0..row_words {
        above[row * row_words + word] = bitmask_x64(k => digit > others[word * 64 + k])
        below[row * row_words + word] = bitmask_x64(k => digit < others[word * 64 + k])
      }
    }

    // A more significant byte decides, unless it's equal.
    for k in 0..mask_words {
      greater[k] = above[k] | (greater[k] & ~below[k])
      smaller[k] = below[k] | (smaller[k] & ~above[k])
    }
  }

  own_present = column.present[own_start / 64] >> (own_start % 64)
  others_present = column.present[block_start / 64..block_start / 64 + row_words]
  for row in 0..strip_rows {
    all_or_none = u64(0) -% ((own_present >> row) & 1)
    for word in 0..row_words {
      k = row * row_words + word
      known = all_or_none & others_present[word] & pairs[k]
      out[Int(Relation.equal)][k] = known & ~(greater[k] | smaller[k])
      out[Int(Relation.greater)][k] = known & greater[k]
      out[Int(Relation.smaller)][k] = known & smaller[k]
      out[Int(Relation.unequal)][k] = known & (greater[k] | smaller[k])
      out[Int(Relation.known)][k] = known
    }
  }
}
