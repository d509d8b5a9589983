import csv

test "a cell is quoted just when it holds the separator, a quote or a line break" {
  expect csv_line(["a;b", "5\"", "x\ny", "x\ry"], ';') == "\"a;b\";\"5\"\"\";\"x\ny\";\"x\ry\"\n"
  expect csv_line(["a,b", "", "=1", "\u{feff}x", "a\tb"], ';') == "a,b;;=1;\u{feff}x;a\tb\n"
}

test "the csv library reads any cells back" (cells: List<Text>, separator: sheets.Separator) {
  row = added_names + cells
  expect csv.rows(csv_line(row, separator.character), separator.character) == [row]
}

test "each message is one line, whatever a cell holds" {
  sheet = sheets.read("size\n1\n2\n3\n\"to\nbe\u{1b}[31m\"\n")
  expect messages(sheet, Worklist { lines: [], left_out: [2] }, 2000, 1500) == [
    "Note: size is compared as text, because row 5 has \"to\u{fffd}be\u{fffd}[31m\".",
    "Rule 3 is left out, since it needs more records than 2,000 (see --records).",
    "Cleared lines that match no row: 1,500.",
  ]
}
