fn column_of(cells: [Str], missing: [Text] = []) -> Column {
  var builder = Builder()
  for cell in cells { builder.add(cell) }
  builder.finish("x", missing)
}

fn Column.ranks(self) -> List<Size?> { List.filled_by(@cells.size, row => @rank(row)) }

test "equal text has one rank, whatever spaces are around it" {
  column = column_of(["west", "east", " west\u{a0}", "West"])
  expect column.ranks() == [2, 1, 2, 0]
  expect column.distinct_count == 3
  expect column.text(2) == "west"
}

test "a missing value has no rank" {
  column = column_of(["", "  ", "NULL", "n/a", "#N/A", "tbd", "NA", ""], missing: ["tbd"])
  expect column.ranks() == [none, none, none, none, none, none, 0, none]
  expect column.missing_count == 7
}
