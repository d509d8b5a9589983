fn column_of(cells: [Str], hints: Hints = Hints {}) -> Column {
  var builder = Builder()
  for cell in cells { builder.add(cell) }
  builder.finish("x", hints)
}

// Leaves out the padding.
fn Column.ranks(self) -> List<Size?> {
  all = List.filled_by(@codes.size(), row => @rank(row))
  copy all[..all.count(rank => rank is not none) + @missing_count]
}

test "equal text has one rank, whatever spaces are around it" {
  column = column_of(["west", "east", " west\u{a0}", "West"])
  expect column.ranks() == [0, 1, 0, 2]
  expect column.distinct_count == 3
  expect column.text(2) == "west"
}

test "a missing value has no rank" {
  column = column_of(["", "  ", "NULL", "n/a", "#N/A", "tbd", "NA", ""], Hints { missing: ["tbd"] })
  expect column.ranks() == [none, none, none, none, none, none, 0, none]
  expect column.missing_count == 7
}

test "numbers are ranked by value" {
  column = column_of(["10", "9", "$10.00", "NA", "-1", "-"])
  expect column.kind == :numbers
  expect column.ranks() == [2, 1, 2, none, 0, none]
  expect column.text(2) == "$10.00"
  expect column_of(["10", "10.0"], Hints { is_text: true }).ranks() == [0, 1]
}

test "a comma is a decimal mark if nothing else fits, or if that's preferred" {
  expect column_of(["1,5", "2"]).ranks() == [0, 1]
  expect column_of(["1,500", "2"]).ranks() == [1, 0]
  expect column_of(["1,500", "2"], Hints { prefers_decimal_comma: true }).ranks() == [0, 1]
}

test "one cell that doesn't fit makes a column text, and is named" {
  for cells in [["1", "1", "2", "3O"], ["$1", "2", "$3", "€4"], ["5%", "0", "7%", "0.1"]] {
    column = column_of(cells)
    expect (column.kind, column.doubt) == (:text, :misfit(3))
  }

  expect column_of(["1", "red", "blue"]).doubt is none
}

test "the order of day and month is never guessed" {
  expect column_of(["1/2/2026", "2/1/2026", "1/13/2026"]).ranks() == [0, 2, 1]
  expect column_of(["1/2/2026", "2/1/2026", "13/1/2026"]).ranks() == [2, 0, 1]
  column = column_of(["1/2/2026", "2/1/2026"])
  expect (column.kind, column.doubt) == (:text, :day_or_month_first)
}

test "dates that fit both orders are read in the one that's given" {
  cells = ["1/2/2026", "2/1/2026"]
  expect column_of(cells, Hints { date_order: :month_first }).ranks() == [0, 1]
  expect column_of(cells, Hints { date_order: :day_first }).ranks() == [1, 0]
}

test "a cell keeps its spelling, whether or not its value has others" {
  cells =
    each(["3", "", "1", "3"], ["3", "", "1", "3.0"], ["3", "", "null", "3"], ["b", "a", "b", ""])
  column = column_of(cells)
  for row, cell in cells { expect column.text(row) == cell }
}

test "numbers that are too long for a brief key are ranked exactly too" {
  column = column_of(["9007199254740993", "1", "NA", "9007199254740992", "1.0"])
  expect column.ranks() == [2, 0, none, 1, 0]
}
