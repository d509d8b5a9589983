// Splits rows into classes that agree in some columns. One row of each class is compared with all
// the rest, and the other rows of its class share that mask.
import masks { first_set_bit }
import ./columns { Column }
import ./row_masks { RowMask, all_rows, codes_in, count_rows, keep_between, select, take_equal }

// Returns the mask of the rows that have a value in each of the `known` columns.
pub fn known_rows(columns: [Column], known: [Size], rows: [u32]) -> RowMask {
  var mask = all_rows(rows.size)
  for index in known {
    column = columns[index]
    if column.missing_count == 0 { continue }
    keep_between(edit mask, codes_in(column, rows), 1, column.distinct_count)
  }

  mask
}

// Among the rows in `left`, visits each class of two or more that have the same values in the
// `equal` columns. A class is given as a mask over some of the rows, with the number of its bits.
pub fn each_class(
  columns: [Column],
  equal: [Size],
  rows: [u32],
  take left: RowMask,
  visit: fn([u32], [u64], Int),
) {
  [first, ..] = equal else {
    size = count_rows(left)
    if size >= 2 { visit(rows, left, size) }
    return
  }

  codes = codes_in(columns[first], rows)
  var class = List.filled(left.size, u64(0))
  for word in 0..left.size {
    while left[word] != 0 {
      code = codes.at(word * 64 + first_set_bit(left[word]))
      take_equal(edit left[word..], edit class[word..], codes, word, code)
      size = count_rows(class[word..])
      if code == 0 or size < 2 { continue }
      if equal.size == 1 {
        visit(rows[word * 64..], class[word..], size)
      } else {
        each_class(
          columns,
          equal[1..],
          select(rows[word * 64..], class[word..]),
          all_rows(size),
          visit,
        )
      }
    }
  }
}
