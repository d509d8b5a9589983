// Writes the report that people read.
import printf { replace_control_chars }
import ./columns
import ./sheets { Sheet }

pub fn describe_sheet(sheet: Sheet) -> Text {
  rows = sheet.row_count()
  pairs = rows * (rows - 1) / 2
  var out = "Compared {rows.with_noun("row")} in {pairs.with_noun("pair")}.\n"
  for kind in columns.Kind.all {
    names = sheet.columns.filter(column => column.kind == kind).map(column => column.name)
    if names.is_empty() { continue }
    out.add("  As {kind.name}: {replace_control_chars(names.join(", "))}\n")
  }

  for column in sheet.columns {
    if describe_doubt(sheet, column) is some(note) {
      out.add("  Note: {replace_control_chars(note)}\n")
    }
  }

  out
}

fn describe_doubt(sheet: Sheet, column: columns.Column) -> Text? {
  reason = match try column.doubt {
    :misfit(row) => "row {sheet.row_numbers[row]} has \"{column.text(row)}\""
    :day_or_month_first => "its dates could begin with the day or the month"
  }

  "{column.name} is compared as text, because {reason}."
}
