import ./samples { random_grid, sheet_of }

test "the classes are the groups of rows with the same known values" {
  grid = random_grid(1, each(0, 64, 700), [3, 4, 400, 2])
  sheet = sheet_of(grid, 4)
  choices: List<List<Size>> = [[], [1], [2], [0, 1], [1, 2, 0]]
  equal = choices[each(0..5)]
  rows = List.filled_by(grid.size, row => u32(row))
  var found = List<List<u32>>()
  each_class(
    sheet.columns,
    equal,
    rows,
    known_rows(sheet.columns, [3], rows),
    (some_rows, mask, size) => {
      found.push(select(some_rows, mask))
      expect found[found.size - 1].size == size
    },
  )

  known = rows.filter(row => grid[row][3] is not none and equal.all(i => grid[row][i] is not none))
  expected = known.group_by(row => equal.map(i => grid[row][i])).values()
  expect found.sorted() == expected.filter(class => class.size >= 2).sorted()
}
