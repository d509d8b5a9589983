// Splits rows into classes that agree in some columns. One row of each class is compared with all
// the rest, and the other rows of its class share that mask.
import masks { first_set_bit }
import ./codes { Codes }
import ./columns { Column, are_in_table, has_no_gaps }
import ./double_loop { code_at }
import ./row_masks {
  RowMask, all_rows, codes_in, count_rows, counts_picked, has_row, is_mask_for, is_rising,
  keep_between, none_picked, picked, picks_by, take_equal,
}

part proofs/classes

pub spec fn is_known_in(columns: [Column], known: [Size], row: Int) -> Bool {
  every index in known { code_at(columns, index, row) != 0 }
}

// Returns the mask of the rows that have a value in each of the `known` columns.
pub fn known_rows(columns: [Column], known: [Size], rows: [u32]) -> RowMask {
  proved require is_rising(rows), are_in_table(columns, rows)
  claim is_mask_for(result, rows.size)
  claim picked(rows, result, rows.size) == rows.filter(row => is_known_in(columns, known, row))

  var mask = all_rows(rows.size)
  for done, index in known {
    invariant every at, row in rows {
      has_row(mask, at) == is_known_in(columns, known[..done], row)
    }

    column = columns[index]
    proof has_no_gaps(column)
    if column.missing_count == 0 { continue }
    keep_between(edit mask, codes_in(column, rows), 1, column.distinct_count)
  }

  proof picks_by(rows, mask, rows.size, row => is_known_in(columns, known, row))
  mask
}

pub spec fn pile_of(column: Column, row: Int, pile_count: Int) -> Int {
  if pile_count > 0 { column.codes.code(row) % pile_count } else { 0 }
}

// Deals the rows into piles, so that those with the same code are in the same pile.
pub fn deal(column: Column, rows: [u32], pile_count: Int) -> List<List<u32>> {
  proved require pile_count > 0, is_rising(rows)
  claim result.size == pile_count
  claim every i, pile in result {
    is_rising(pile) and pile == rows.filter(row => pile_of(column, row, pile_count) == i)
  }

  var piles = List.filled(pile_count, List<u32>())
  for done, row in rows {
    // Each pile has its share of the rows so far, in their order.
    invariant piles.size == pile_count
    invariant every i, pile in piles {
      pile == rows[..done].filter(each => pile_of(column, each, pile_count) == i)
    }

    piles[column.codes.at(row) % pile_count].push(row)
  }

  piles
}

// Takes some rows apart into the classes that have the same code in a column, one class at a time.
// No row before the word `skipped` is left, so a class's mask begins there.
pub type Splitter {
  pub readonly column: read Column,
  rows: [u32],
  codes: Codes,
  left: RowMask,
  taken: RowMask,
  pub readonly code: u32 = 0,  // The latest class has this code.
  skipped: Size = 0,
}
  claim is_rising(@rows) and every at, row in @rows { @codes.code(at) == @column.codes.code(row) }
  claim is_mask_for(@left, @rows.size) and @taken.size == @left.size and @skipped <= @left.size
  claim every at in 0..@skipped * 64 { not has_row(@left, at) }

// Its rows are those that `mask` picks.
pub data Class { size: Int, rows: [u32], mask: [u64] }

pub spec fn Class.members(self) -> [u32] { picked(@rows, @mask, @rows.size) }

pub spec fn Class.is_whole(self) -> Bool {
  is_rising(@rows) and is_mask_for(@mask, @rows.size) and @size == @members().size
}

// The rows that aren't in a class yet.
pub spec fn Splitter.rest(self) -> [u32] { picked(@rows, @left, @rows.size) }

pub fn Splitter.new(column: Column, rows: [u32], take left: RowMask) -> Splitter {
  proved require is_rising(rows), is_mask_for(left, rows.size)
  claim identical(result.column, column) and result.rest() == picked(rows, left, rows.size)

  Splitter { column, rows, codes: codes_in(column, rows), taken: List.filled(left.size, 0), left }
}

// The rows of the latest class.
pub spec fn Splitter.members(self) -> [u32] {
  rows = @rows[min(@skipped * 64, @rows.size)..]
  picked(rows, @taken[@skipped..], rows.size)
}

pub spec fn Splitter.has_class(self) -> Bool {
  is_mask_for(@taken[@skipped..], @rows.size - @skipped * 64)
}

pub fn Splitter.class(self) -> Class {
  proved require @has_class()
  claim result.is_whole() and result.members() == @members()

  (rows, mask) = (@rows[@skipped * 64..], @taken[@skipped..])
  proof counts_picked(rows, mask)
  Class { size: count_rows(mask), rows, mask }
}

// Takes out the class of the first row that's left. Returns false if there's none.
pub fn Splitter.advance(edit self) -> Bool {
  spec codes = old @column.codes
  spec before = (old self).rest()
  claim if result {
    @has_class()
      and @members() == before.filter(row => codes.code(row) == @code)
      and @rest() == before.filter(row => codes.code(row) != @code)
  } else {
    before.is_empty()
  }

  while @skipped < @left.size and @left[@skipped] == 0 { @skipped += 1 }
  proof if @skipped == @left.size { none_picked(@rows, @left, 0, @rows.size) }
  if @skipped == @left.size { return false }
  word = @skipped
  code = @codes.at(word * 64 + first_set_bit(@left[word]))
  spec was_left = @left
  take_equal(edit @left[word..], edit @taken[word..], @codes, word, code)
  @code = code
  spec mask = @taken[word..]
  prove every at in word * 64..@left.size * 64 {
    has_row(was_left, at) == has_row(was_left[word..], at - word * 64)
      and has_row(@left, at) == has_row(@left[word..], at - word * 64)
  }

  prove every at in 0..mask.size * 64 {
    has_row(mask, at) == (has_row(was_left, word * 64 + at) and @codes.code(word * 64 + at) == code)
  }

  prove every at in 0..@left.size * 64 {
    has_row(@left, at) == (has_row(was_left, at) and @codes.code(at) != code)
  }

  proof keeps_others(@rows, was_left, @left, @rows.size, codes, code)
  proof takes_class(@rows, was_left, mask, word * 64, @rows.size - word * 64, codes, code)
  true
}
