part of runs

spec fn is_distinct(codes: [u32]) -> Bool {
  every j in 0..codes.size {
    every i in 0..j { codes[i] != codes[j] }
  }
}

spec fn never_falls(bounds: [u32]) -> Bool {
  every j in 0..bounds.size {
    every i in 0..j { bounds[i] <= bounds[j] }
  }
}

proof fn more_rows_with(codes: Codes, code: Int, end: Int, later_end: Int) {
  require 0 <= end <= later_end
  claim rows_with(codes, code, end).size <= rows_with(codes, code, later_end).size

  range_list_join(0, end, later_end)
}

proof fn padding_has_no_rows(column: Column, code: Int) {
  require code != 0
  claim rows_with(column.codes, code, column.codes.size())
    == rows_with(column.codes, code, column.row_count)

  range_list_join(0, column.row_count, column.codes.size())
}

spec fn is_longest_first(bounds: [u32]) -> Bool {
  every j in 0..bounds.size - 1 {
    every i in 0..j { bounds[i + 1] - bounds[i] >= bounds[j + 1] - bounds[j] }
  }
}

// The pairs within the first `count` runs.
spec fn pairs_within(bounds: [u32], count: Int) -> Int {
  if not (0 < count < bounds.size) { return 0 }
  size = bounds[count] - bounds[count - 1]
  pairs_within(bounds, count - 1) + size * (size - 1) / 2
}
