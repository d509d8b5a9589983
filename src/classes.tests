import ./row_masks { select }
import ./samples { random_grid, sheet_of }

// Splits the rows in `left` by each of the columns in turn.
fn classes_of(columns: [Column], equal: [Size], rows: [u32], left: RowMask) -> List<List<u32>> {
  [first, ..] = equal else return [select(rows, left)]
  var splitter = Splitter(columns[first], rows, left), found = List<List<u32>>()
  while splitter.advance() {
    class = splitter.class()
    members = select(class.rows, class.mask)
    expect members.size == class.size
    if splitter.code != 0 {
      found.append(classes_of(columns, equal[1..], members, all_rows(members.size)))
    }
  }

  found
}

test "the classes are the groups of rows with the same known values" {
  grid = random_grid(1, each(0, 64, 700), [3, 4, 400, 2])
  sheet = sheet_of(grid, 4)
  choices: List<List<Size>> = [[], [1], [2], [0, 1], [1, 2, 0]]
  equal = choices[each(0..5)]
  rows = List.filled_by(grid.size, row => u32(row))
  found = classes_of(sheet.columns, equal, rows, known_rows(sheet.columns, [3], rows))
  known = rows.filter(row => grid[row][3] is not none and equal.all(i => grid[row][i] is not none))
  expected = known.group_by(row => equal.map(i => grid[row][i])).values()
  expect found.filter(class => not class.is_empty()).sorted() == expected.sorted()
}
