// Writes the worklist as CSV, and the messages that go with it.
import printf { replace_control_chars }
import ./blame { Explained }
import ./sentences
import ./sheets { Sheet }
import ./worklist { Line, Worklist }

// These columns come before the table's own.
const added_names: List<Text> = [
  "#row", "#rule", "#says", "#pairs", "#out_of", "#versus", "#conflict", "#also",
]

// Returns the name of a column of the table that the worklist would have twice.
pub fn clashing_name(sheet: Sheet) -> Str? {
  sheet.columns.first_where(column => added_names.has(column.name))?.name
}

pub fn write(sheet: Sheet, rules: [Explained], list: Worklist, _is_cleared: [Bool]) -> Text {
  proved require list.is_true_of(sheet.columns, sheet.row_count(), rules, _is_cleared)

  separator = sheet.separator.character
  var out = csv_line(added_names + sheet.columns.map(column => column.name), separator)
  for line in list.lines { out.add(csv_line(cells_of(sheet, rules, line), separator)) }
  out
}

fn cells_of(sheet: Sheet, rules: [Explained], line: Line) -> List<Text> {
  claim result.size == added_names.size + sheet.columns.size
  claim result[0] == signed_decimal(sheet.row_number(line.pick.row))
    and result[1] == signed_decimal(line.rule + 1)
    and result[3] == signed_decimal(line.pick.pairs)
    and result[4] == signed_decimal(line.out_of)
    and result[5] == signed_decimal(sheet.row_number(line.pick.partner))
  claim every i, column in sheet.columns {
    result[added_names.size + i] == column.text(line.pick.row)
  }

  (rule, pick) = (rules[line.rule].finding.rule, line.pick)
  conflicts = rule.columns().map(i => {
    column = sheet.columns[i]
    "{column.name}: {column.text(pick.row)} vs {column.text(pick.partner)}"
  })

  var cells: List<Text> = [
    "{sheet.row_number(pick.row)}",
    "{line.rule + 1}",
    sentences.sentence(sheet, rule),
    "{pick.pairs}",
    "{line.out_of}",
    "{sheet.row_number(pick.partner)}",
    conflicts.join("; "),
    line.picked_by.filter(other => other != line.rule).map(other => "{other + 1}").join(" "),
  ]

  for column in sheet.columns { cells.push(column.text(pick.row)) }
  cells
}

// The csv library would also quote a cell that begins with a byte-order mark.
fn csv_line(cells: [Text], separator: u8) -> Text {
  written = cells.map(cell => {
    needs_quotes = cell.bytes.any(byte => byte == separator or byte is '"' | '\n' | '\r')
    if needs_quotes { "\"{cell.replace("\"", "\"\"")}\"" } else { copy cell }
  })

  "{written.join("{Char(separator)}")}\n"
}

// Returns the lines for standard error. `limit` is how many records a rule could pick.
pub fn messages(sheet: Sheet, list: Worklist, limit: Size, unmatched_lines: Size) -> List<Text> {
  notes = sheet.columns.filter_map(column => sentences.doubt(sheet, column))
  var lines = notes.map(note => "Note: {replace_control_chars(note)}")
  for rule in list.left_out {
    lines.push(
      "Rule {rule + 1} is left out, since it needs more records than {limit.with_commas()} (see --records)."
    )
  }

  if unmatched_lines > 0 {
    lines.push("Cleared lines that match no row: {unmatched_lines.with_commas()}.")
  }

  lines
}
