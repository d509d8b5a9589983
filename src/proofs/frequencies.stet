part of frequencies

proof fn sizes_count_values(column: Column, sizes: [u32]) {
  require column.codes.has_histogram(sizes)

  spec values = values_of(column)
  claim every value in values { 1 <= value < sizes.size }
  claim every code in 1..sizes.size {
    sizes[code] == times(values, code) and (sizes[code] > 0) == values.has(code)
  }

  prove every code in 1..sizes.size { sizes[code] == times(values, code) } by {
    padding_has_no_rows(column, code)
    rows_count_values(column.codes, code, column.row_count)
  }
}

proof fn rows_count_values(codes: Codes, code: Int, end: Int) {
  require code != 0, end >= 0
  claim rows_with(codes, code, end).size
    == times(range_list(0, end).map(row => codes.code(row)).filter(each => each != 0), code)
  decreases end

  if end > 0 { rows_count_values(codes, code, end - 1) }
}

spec fn Frequencies.are_of_those_below(self, values: [Int], end: Int) -> Bool {
  if every value in values { value >= end } {
    return @lowest == 0 and @highest == 0 and @commonest == 0
  }

  0 < @lowest == times(values, least(values))
    and (any high in values {
      high < end
        and @highest == times(values, high)
        and every value in values { value <= high or value >= end }
    })
    and (any value in values { @commonest == times(values, value) })
    and every value in values { value >= end or times(values, value) <= @commonest }
}

// The repeats among the rows before `end` whose codes are below this one.
spec fn repeats_below(column: Column, code: Int, end: Int) -> Int {
  range_list(0, end).count(row => is_repeat(column, row) and column.codes.code(row) < code)
}

// Every row that has a code is a repeat, apart from the first.
proof fn repeats_of_code(column: Column, code: Int, end: Int) {
  require code != 0, end >= 0
  claim repeats_below(column, code + 1, end)
    == repeats_below(column, code, end) + max(rows_with(column.codes, code, end).size - 1, 0)
  decreases end

  if end > 0 { repeats_of_code(column, code, end - 1) }
}
