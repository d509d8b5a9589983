test "rows are numbered as a spreadsheet numbers them" {
  sheet = read("\u{feff}id,note\r\na,\"two\nlines\"\r\n\r\nb,x\r\n")
  expect sheet.row_numbers == [2, 4]
  expect sheet.columns[1].text(0) == "two\nlines"
}

test "the separator is guessed unless it's given" {
  expect read("a;b\n1;2\n").columns.size == 2
  expect read("a;b\n1;2\n", Layout { separator: :comma }).columns.size == 1
}

test "a column is named by its header or else by its position" {
  expect read(",a , b\n1,2,3\n").columns.map(column => column.name) == ["column 1", "a", "b"]
}

test "an ignored column is left out" {
  expect read("a,b\n1,2\n", Layout { ignored: ["a"] }).columns.map(column => column.name) == ["b"]
  expect read("a,b\n1,2\n", Layout { ignored: ["c"] }) fails Problem.no_such_column("c")
}

test "a damaged file is refused" {
  expect read("") fails Problem.no_header
  expect read("a, a\n") fails Problem.repeated_name("a")
  expect read([0xff]) fails Problem.not_utf8
  expect read("a,b\n1,2\n3\n") fails csv.ParseError { line: 3, kind: :wrong_cell_count }
}
