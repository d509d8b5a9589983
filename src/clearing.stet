// Finds the rows of a table that a file names as found right.
import parallel
import ./sheets { Sheet }

// `rows` says whether each of the table's rows is cleared.
pub data Cleared { rows: List<Bool>, unmatched_lines: Size }

pub type Problem = unknown_column(Text) | no_shared_column

pub fn nothing(sheet: Sheet) -> Cleared {
  Cleared { rows: List.filled(sheet.row_count(), false), unmatched_lines: 0 }
}

// A row is cleared if some line of the file has its cells, as spelled, in the columns they share.
// A line that's empty in all of those names no record, so it matches no row.
pub fn find(sheet: Sheet, file: Sheet) -> Cleared {
  claim if succeeds {
    result.rows.size == sheet.row_count() and every row, is_cleared in result.rows {
      is_cleared == any line in 0..file.row_count() {
        has_cells(sheet, row, file, line) and not is_empty_line(sheet, file, line)
      }
    }
  }

  // No record leaves the worklist unless the file names something that's written in it. This
  // follows from the rule above, but stays as the harm that must never happen. It doesn't use
  // `has_cells` or `is_empty_line`, so it would still catch a slip that those shared with the code.
  claim if succeeds {
    every row, is_cleared in result.rows { not is_cleared or is_named(sheet, row, file) }
  }

  (in_sheet, in_file) = shared_columns(sheet, file)
  var line_counts = Map<List<Text>, Int>(), empty_lines: Size = 0
  for line in 0..file.row_count() {
    invariant every cells: List<Text> {
      line_counts.has(cells) == any earlier in 0..line {
        are_cells_at(cells, file, in_file, earlier) and not is_empty_line(sheet, file, earlier)
      }
    }

    cells = cells_at(file, in_file, line)
    is_empty = cells.all(cell => cell.is_empty())
    if is_empty { empty_lines += 1 } else { line_counts.increment(cells) }
  }

  rows = parallel.filled_by(sheet.row_count(), row => {
    cells = cells_at(sheet, in_sheet, row)
    prove every line in 0..file.row_count() {
      are_cells_at(cells, file, in_file, line) == has_cells(sheet, row, file, line)
    }

    line_counts.has(cells)
  })

  for row, is_cleared in rows {
    if is_cleared { _ = line_counts.swap_remove(cells_at(sheet, in_sheet, row)) }
  }

  Cleared { rows, unmatched_lines: empty_lines + line_counts.values().sum() }
}

// Returns where each column that the two share is in the table, and where it is in the file.
fn shared_columns(sheet: Sheet, file: Sheet) -> (List<Size>, List<Size>) {
  claim if succeeds {
    are_shared(sheet, file, result.0, result.1, file.columns.size)
  }

  var in_sheet = List<Size>(), in_file = List<Size>()
  for i, column in file.columns {
    invariant are_shared(sheet, file, in_sheet, in_file, i)

    if sheet.columns.find_where(own => own.name == column.name) is some(place) {
      in_sheet.push(place)
      in_file.push(i)
    } else if not column.name.starts_with("#") {
      fail Problem.unknown_column(column.name)
    }
  }

  if in_file.is_empty() { fail Problem.no_shared_column }
  (in_sheet, in_file)
}

fn cells_at(sheet: Sheet, places: [Size], row: Size) -> List<Text> {
  claim are_cells_at(result, sheet, places, row)

  places.map(i => "{sheet.columns[i].text(row)}")
}

// The rest defines the terms of the claims above.

spec fn has_cells(sheet: Sheet, row: Int, file: Sheet, line: Int) -> Bool {
  every column in file.columns {
    if place_of(sheet, column.name) is some(place) {
      sheet.columns[place].text(row) == column.text(line)
    }
  }
}

spec fn is_empty_line(sheet: Sheet, file: Sheet, line: Int) -> Bool {
  every column in file.columns {
    place_of(sheet, column.name) is none or column.text(line).is_empty()
  }
}

spec fn is_named(sheet: Sheet, row: Int, file: Sheet) -> Bool {
  any line in 0..file.row_count() {
    any column in file.columns {
      place_of(sheet, column.name) is some(place)
        and sheet.columns[place].text(row) == column.text(line)
        and not column.text(line).is_empty()
    }
  }
}

spec fn place_of(sheet: Sheet, name: [u8]) -> Int? {
  sheet.columns.find_where(own => own.name == name)
}

spec fn are_shared(sheet: Sheet, file: Sheet, in_sheet: [Size], in_file: [Size], end: Int) -> Bool {
  in_sheet.size == in_file.size
    and (every k, i in in_file {
      i < file.columns.size and place_of(sheet, file.columns[i].name) == in_sheet[k]
    })
    and every i, column in file.columns {
      i >= end or place_of(sheet, column.name) is none or in_file.has(i)
    }
}

spec fn are_cells_at(cells: [Text], sheet: Sheet, places: [Size], row: Int) -> Bool {
  cells.size == places.size and every k, i in places {
    i < sheet.columns.size and cells[k] == sheet.columns[i].text(row)
  }
}
