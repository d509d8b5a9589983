import io
import random
import system { FakeDisk }
import unicode

with Fs, Disk, FileInfo, FileControl = FakeDisk.new()

test "rows are numbered as a spreadsheet numbers them" {
  sheet = read("\u{feff}id,note\r\na,\"two\nlines\"\r\n\r\nb,x\r\n")
  expect [sheet.row_number(0), sheet.row_number(1)] == [2, 4]
  expect sheet.columns[1].text(0) == "two\nlines"
}

test "the separator is guessed unless it's given" {
  expect read("a;b\n1;2\n").columns.size == 2
  expect read("a;b\n1;2\n", Layout { separator: :comma }).columns.size == 1
}

test "a column is named by its header or else by its position" {
  expect read(",a , b\n1,2,3\n").columns.map(column => column.name) == ["column 1", "a", "b"]
}

test "the spaces that are ignored around a cell are ignored around a name too" {
  sheet = read("price\u{a0},\u{a0}\n1,2\n")
  expect sheet.columns.map(column => column.name) == ["price", "column 2"]
}

test "an ignored column is left out" {
  expect read("a,b\n1,2\n", Layout { ignored: ["a"] }).columns.map(column => column.name) == ["b"]
  expect read("a,b\n1,2\n", Layout { ignored: ["c"] }) fails Problem.no_such_column("c")
}

test "a line of spaces is an empty cell in a file of one column, and is refused in any other" {
  sheet = read("a\nx\n \n\ny\n")
  expect List.filled_by(sheet.row_count(), row => sheet.columns[0].text(row)) == ["x", "", "y"]
  expect read("a,b\n \n") fails csv.ParseError { line: 2, kind: :wrong_cell_count }
}

test "a damaged file is refused" {
  expect read("") fails Problem.no_header
  expect read("a, a\n") fails Problem.repeated_name("a")
  expect read([0xff]) fails Problem.not_utf8
  expect read("a,b\n1,2\n3\n") fails csv.ParseError { line: 3, kind: :wrong_cell_count }
}

// Each row's number and cells, or else the line and kind of the first mistake.
type Outcome = rows(List<(Int, List<Text>)>) | damaged(csv.ParseError) | not_utf8

// Reads the whole text at once, with the library.
fn plain_outcome(bytes: [u8]) -> Outcome {
  text = bytes.utf8() else return :not_utf8
  var rows = List<(Int, List<Text>)>()
  {
    var reader = csv.named_reader(text, csv.guess_separator(text))
    while reader.next() {
      rows.push((reader.row_number, reader.row.map(cell => "{unicode.trim(cell)}")))
    }
  } catch error {
    return :damaged(error)
  }

  :rows(rows)
}

fn outcome(bytes: [u8], batch_size: Int) -> Outcome {
  sheet = read(bytes, Layout {}, batch_size) catch e {
    return match e {
      csv.ParseError(error) => :damaged(error)
      io.Error(_) => panic("nothing is read")
      Problem(:not_utf8) => :not_utf8
      Problem(_) => panic("the header is good")
    }
  }

  rows_of(sheet)
}

fn rows_of(sheet: Sheet) -> Outcome {
  :rows(List.filled_by(sheet.row_count(), row => {
    (sheet.row_number(row), sheet.columns.map(column => "{column.text(row)}"))
  }))
}

const cells: List<Text> = [
  "",
  "a",
  " a",
  "é\u{a0}",
  "\u{feff}",
  "12",
  "\"\"",
  "\"a\"",
  "\"\"\"\"",
  "\" \"\"a\"\"\"",
  "\"x,\r\n\n;y\"",
  "\"\r\"",
  "a cell that is longer than a vector is wide",
]

// A valid table, in which a few bytes may then be changed.
fn any_csv(seed: u64) -> List<u8> {
  var rng = random.new(seed)
  (width, separator) = (1 + rng.below(3), [",", ";"][rng.below(2)])
  endings: List<Text> = ["\n", "\r\n", "\n\n", "\r\n\r\n"]
  var text: Text = ["", "\u{feff}", "\n", "\u{feff}\r\n"][rng.below(4)]
  text.add(List.filled_by(width, i => "\"h\n{i}\"").join(separator))
  header_size = text.size + 2
  for _ in 0..[3, 90][rng.below(2)] {
    text.add(endings[rng.below(if rng.below(30) == 0 { 4 } else { 2 })])
    text.add(List.filled_by(width, _ => copy cells[rng.below(cells.size)]).join(separator))
  }

  var bytes = concat([text, ["", "\n", "\r\n", "\r"][rng.below(4)]])
  for _ in 0..rng.below(4) - 1 {
    at = bytes.size - 1 - rng.below(bytes.size / 4 + 1)
    if at >= header_size {
      bytes[at] = [u8('"'), ',', '\r', '\n', 'a', 0xc3][rng.below(6)]
    }
  }

  bytes
}

test "any size of batch gives what the library reads from the whole text" (seed: u64) {
  bytes = any_csv(seed)
  trace(bytes.utf8_lossy())
  expected = plain_outcome(bytes)
  for batch_size in [1, 100, usual_batch_size] { expect outcome(bytes, batch_size) == expected }
}

test "a file that isn't UTF-8 is refused for that, even after another mistake" {
  bytes = concat([each("a,a\n", "a, a\n", "a,b\n1\n"), "1,2\n".repeat(300), [u8(0xff)]])
  expect read(bytes, Layout {}, 16) fails Problem.not_utf8
}

fn outcome_in_parts(bytes: [u8], part_count: Int) -> Outcome? {
  io.save("table.csv", bytes)
  rows_of(try read_in_parts(io.open("table.csv"), Layout {}, 100, part_count))
}

test "reading in parts gives the same rows, or gives up" (seed: u64) {
  bytes = any_csv(seed)
  expected = plain_outcome(bytes)
  expect outcome_in_parts(bytes, 1) == if expected is :rows(_) { some(expected) } else { none }
  for part_count in 2..6 {
    expect (outcome_in_parts(bytes, part_count) else expected) == expected
  }
}

test "it doesn't give up unless a cell has a line ending" {
  var text = "\na,b\n"
  for row in 0..700 {
    text.add("{row % 300},\"x, {row % 7}\"\r\n{if row % 100 == 0 { "\n" } else { "" }}")
  }

  expect outcome_in_parts(text, each(2, 3, 8)) == plain_outcome(text)
}
