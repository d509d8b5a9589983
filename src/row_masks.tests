import ./samples { random_grid, sheet_of }

test "a mask has just the rows whose codes are in range, at each width" {
  (row_count, spread) = each((0, 1), (63, 5), (512, 200), (700, 5000))
  column = copy sheet_of(random_grid(1, row_count, [1, spread]), 2).columns[1]
  rows = List.filled_by(row_count, row => u32(row))
  wide = Codes.wide(List.filled_by(column.codes.size(), row => column.codes.at(row)))
  codes = each(codes_in(column, rows), wide)
  for (low, high) in [(1, column.distinct_count), (2, 2), (3, 2), (0, column.distinct_count / 2)] {
    var mask = all_rows(row_count)
    keep_between(edit mask, codes, low, high)
    expected = rows.filter(row => low <= codes.at(row) <= high)
    expect select(rows, mask) == expected and count_rows(mask) == expected.size
  }
}

test "the rows with one code move to their own mask, at each width" {
  size = 2 * block_rows
  largest = u32(each(255, 65_535, 65_537))
  var codes = Codes(0, 0), left = all_rows(size - 3), taken = List.filled(size / 64, u64(0))
  codes.extend(List.filled_by(size, row => if row % 3 == 0 { largest } else { 1 }), largest)
  take_equal(edit left[1..], edit taken[1..], codes, 1, largest)
  rows = List.filled_by(size - 3, row => u32(row))
  expect select(rows, taken) == rows.filter(row => row >= 64 and row % 3 == 0)
  expect select(rows, left) == rows.filter(row => row < 64 or row % 3 != 0)
}

test "a mask with no padding may leave out just one row" {
  rows = List.filled_by(block_rows, row => u32(row))
  gap = each(0, 63, 64, block_rows - 1)
  var mask = all_rows(block_rows)
  mask[gap / 64] ^= u64(1) << (gap % 64)
  expect select(rows, mask) == rows.filter(row => row != gap)
}
