// Writes the report that people read.
import printf { replace_control_chars }
import ./columns
import ./sheets { Sheet }

pub fn describe_sheet(sheet: Sheet) -> Text {
  rows = sheet.row_count()
  pairs = rows * (rows - 1) / 2
  var out = "Compared {rows.with_noun("row")} in {pairs.with_noun("pair")}.\n"
  for kind in columns.Kind.all {
    names = sheet.columns.filter(column => column.kind == kind).map(column => column.name)
    if names.is_empty() { continue }
    out.add("  As {kind.name}: {replace_control_chars(names.join(", "))}\n")
  }

  out
}
