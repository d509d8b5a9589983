// Finds the rows of a table that a file names as found right.
import parallel
import ./sheets { Sheet }

// `rows` says whether each of the table's rows is cleared.
pub data Cleared { rows: List<Bool>, unmatched_lines: Size }

pub type Problem = unknown_column(Text) | no_shared_column

pub fn nothing(sheet: Sheet) -> Cleared {
  Cleared { rows: List.filled(sheet.row_count(), false), unmatched_lines: 0 }
}

// A row is cleared if some line of the file has its cells, as spelled, in the columns they share.
pub fn find(sheet: Sheet, file: Sheet) -> Cleared {
  (in_sheet, in_file) = shared_columns(sheet, file)
  var line_counts = Map<List<Text>, Int>()
  for line in 0..file.row_count() { line_counts.increment(cells_at(file, in_file, line)) }
  rows =
    parallel.filled_by(sheet.row_count(), row => line_counts.has(cells_at(sheet, in_sheet, row)))
  for row, is_cleared in rows {
    if is_cleared { _ = line_counts.swap_remove(cells_at(sheet, in_sheet, row)) }
  }

  Cleared { rows, unmatched_lines: line_counts.values().sum() }
}

// Returns where each column that the two share is in the table, and where it is in the file.
fn shared_columns(sheet: Sheet, file: Sheet) -> (List<Size>, List<Size>) {
  var in_sheet = List<Size>(), in_file = List<Size>()
  for i, column in file.columns {
    if sheet.columns.find_where(own => own.name == column.name) is some(place) {
      in_sheet.push(place)
      in_file.push(i)
    } else if not column.name.starts_with("#") {
      fail Problem.unknown_column(column.name)
    }
  }

  if in_file.is_empty() { fail Problem.no_shared_column }
  (in_sheet, in_file)
}

fn cells_at(sheet: Sheet, places: [Size], row: Size) -> List<Text> {
  places.map(i => "{sheet.columns[i].text(row)}")
}
