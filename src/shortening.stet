// Shortens the cells in the report's tables of records.
import unicode
import ./columns { Column }

// In terminal columns. It leaves room for a character and the ellipsis.
pub type Width = Int where it >= 2

// `shown` is the row's own cell, or with a width it may be that cell shortened, unless it's a
// number or a date.
pub spec fn stands_for(shown: Str, column: Column, row: Int, width: Width?) -> Bool {
  shown == column.text(row)
    or (width is some(limit)
      and (column.kind == :text or column.codes.code(row) == 0)
      and shown == shorten(column.text(row), limit))
}

// Returns what to show for a row's cell. In one of a rule's columns, `versus` is the row that it
// breaks the rule with, and if the two differ, a reader has to be able to see that.
pub fn cell(column: Column, row: Size, versus: Size?, width: Width?) -> Text {
  claim stands_for(result, column, row, width)

  text = column.text(row)
  limit = width else return text
  if is_number_or_date(column, row) { return text }

  short = shorten(text, limit)
  other = column.text(versus else return short)
  if other != text and shorten(other, limit) == short { text } else { short }
}

fn is_number_or_date(column: Column, row: Size) -> Bool {
  column.kind != :text and column.codes.at(row) != 0
}

// Returns what a table shows for this text, cut to the width. A table replaces or drops control
// characters, which changes the width, so the text is first laid out as a table of one cell.
fn shorten(text: Str, width: Width) -> Text {
  unicode.truncate(unicode.format_table([[text]], []).trim_suffix("\n"), width)
}
