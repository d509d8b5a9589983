part of classes

proof fn keeps_others(rows: [u32], before: [u64], after: [u64], end: Int, codes: Codes, code: Int) {
  require 0 <= end <= rows.size
  require every at, row in rows {
    has_row(after, at) == (has_row(before, at) and codes.code(row) != code)
  }

  claim picked(rows, after, end) == picked(rows, before, end).filter(row => codes.code(row) != code)

  if end > 0 { keeps_others(rows, before, after, end - 1, codes, code) }
}

proof fn takes_class(
  rows: [u32],
  before: [u64],
  class: [u64],
  start: Int,
  size: Int,
  codes: Codes,
  code: Int,
) {
  require start >= 0,
    size >= 0,
    start + size <= rows.size,
    every at in 0..start { not has_row(before, at) }
  require every at, row in rows[start..] {
    has_row(class, at) == (has_row(before, start + at) and codes.code(row) == code)
  }

  claim picked(rows[start..], class, size)
    == picked(rows, before, start + size).filter(row => codes.code(row) == code)
  decreases size

  if size > 0 {
    takes_class(rows, before, class, start, size - 1, codes, code)
  } else {
    none_picked(rows, before, 0, start)
  }
}
