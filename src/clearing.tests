import random

const orders = "id,#,fee\nA,1,1.50\nB,2,1.5\nA,3,\nC,4,N/A\n"

// Returns the rows that the file clears, and how many of its lines match none.
fn cleared_by(file: Str, table: Str = orders) -> (List<Int>, Int) {
  cleared = find(sheets.read(table), sheets.read(file, sheets.Layout { separator: :comma }))
  rows = List.filled_by(cleared.rows.size, row => Int(row))
  (rows.filter(row => cleared.rows[row]), cleared.unmatched_lines)
}

test "a line clears every row that has its cells in all of the shared columns" {
  expect cleared_by("id\nA\n") == ([0, 2], 0)
  expect cleared_by("fee,#comment,id\n1.50,fine,A\n1.50,fine,B\n") == ([0], 1)
  expect cleared_by("id\n") == ([], 0)
}

test "cells match as spelled, even numbers and missing values" {
  expect cleared_by("fee\n1.5\n1.500\n") == ([1], 1)
  expect cleared_by("fee\n\"\"\n") == ([], 1)
  expect cleared_by("id,fee\nA,\nC,\n") == ([2], 1)
  expect cleared_by("fee\nN/A\nn/a\nNULL\n") == ([3], 2)
  expect cleared_by("\u{feff} id \r\n\r\n B \r\nc\r\n") == ([1], 1)
}

test "cells aren't run together" {
  expect cleared_by("a,b\nx,yz\n\"x,y\",z\n", "a,b\nxy,z\nx,\"y,z\"\n") == ([], 2)
}

test "each line that matches no row is counted, even a repeat" {
  expect cleared_by("id\nD\nB\nD\nB\n") == ([1], 2)
}

// A spreadsheet or an editor may leave any of these where a cell has nothing in it.
const blanks: List<Text> = ["\"\"", " ", "\t", "\" \"", "\u{a0} ", "\"\n\""]

test "a line with nothing in the table's columns clears nothing, and is counted" (seed: u64) {
  var rng = random.new(seed)
  table = "id,region,fee\nA,,1\n,West,2\n,,3\n,,\n"
  (header, named, cleared) = each(
    ("id", "A", 0),
    ("#comment,id", "fine,A", 0),
    ("region,id", "West,", 1),
    ("id,#comment,region,fee", ",,,3", 2),
  )
  var lines: List<Text> = [named]
  for _ in 0..1 + rng.below(3) {
    var cells = List<Text>()
    for name in header.split(',') {
      is_remark = name.starts_with("#") and rng.below(2) == 0
      cells.push(if is_remark { "end of list" } else { blanks[rng.below(blanks.size)] })
    }

    lines.insert(rng.below(lines.size + 1), cells.join(","))
  }

  expect cleared_by("{header}\n{lines.join("\n")}\n", table) == ([cleared], lines.size - 1)
}

test "a table's own column is matched even if its name begins with #" {
  expect cleared_by("#,#row\n3,2\n") == ([2], 0)
}

test "a file needs a column of the table, and any others have to begin with #" {
  expect cleared_by("id,ID\nA,A\n") fails Problem.unknown_column("ID")
  expect cleared_by("#row,#comment\n2,fine\n") fails Problem.no_shared_column
}
