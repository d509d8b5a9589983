import ./samples { random_grid, sheet_of }

test "a mask has just the rows whose codes are in range, at each width" {
  (row_count, spread) = each((0, 1), (63, 5), (512, 200), (700, 5000))
  column = copy sheet_of(random_grid(1, row_count, [1, spread]), 2).columns[1]
  rows = List.filled_by(row_count, row => u32(row))
  wide = Codes.wide(List.filled_by(column.codes.size(), row => column.codes.at(row)))
  codes = each(codes_in(column, rows), wide)
  for (low, high) in [(1, column.distinct_count), (2, 2), (3, 2), (0, column.distinct_count / 2)] {
    var mask = all_rows(row_count)
    keep_between(edit mask, codes, low, high)
    expected = rows.filter(row => low <= codes.at(row) <= high)
    expect select(rows, mask) == expected and count_rows(mask) == expected.size
  }
}
