const orders = "id,#,fee\nA,1,1.50\nB,2,1.5\nA,3,\nC,4,N/A\n"

// Returns the rows that the file clears, and how many of its lines match none.
fn cleared_by(file: Str, table: Str = orders) -> (List<Int>, Int) {
  cleared = find(sheets.read(table), sheets.read(file))
  rows = List.filled_by(cleared.rows.size, row => Int(row))
  (rows.filter(row => cleared.rows[row]), cleared.unmatched_lines)
}

test "a line clears every row that has its cells in all of the shared columns" {
  expect cleared_by("id\nA\n") == ([0, 2], 0)
  expect cleared_by("fee,#comment,id\n1.50,fine,A\n1.50,fine,B\n") == ([0], 1)
  expect cleared_by("id\n") == ([], 0)
}

test "cells match as spelled, even numbers and missing values" {
  expect cleared_by("fee\n1.5\n1.500\n") == ([1], 1)
  expect cleared_by("fee\n\"\"\n") == ([2], 0)
  expect cleared_by("fee\nN/A\nn/a\nNULL\n") == ([3], 2)
  expect cleared_by("\u{feff} id \r\n\r\n B \r\nc\r\n") == ([1], 1)
}

test "cells aren't run together" {
  expect cleared_by("a,b\nx,yz\n\"x,y\",z\n", "a,b\nxy,z\nx,\"y,z\"\n") == ([], 2)
}

test "each line that matches no row is counted, even a repeat" {
  expect cleared_by("id\nD\nB\nD\nB\n") == ([1], 2)
}

test "a table's own column is matched even if its name begins with #" {
  expect cleared_by("#,#row\n3,2\n") == ([2], 0)
}

test "a file needs a column of the table, and any others have to begin with #" {
  expect cleared_by("id,ID\nA,A\n") fails Problem.unknown_column("ID")
  expect cleared_by("#row,#comment\n2,fine\n") fails Problem.no_shared_column
}
