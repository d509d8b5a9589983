// Shortens the cells in the report's tables of records.
import unicode
import ./columns { Column }

// In terminal columns. It leaves room for a character and the ellipsis.
pub type Width = Int where it >= 2

// `shown` is the row's own cell, or with a width it may be that cell shortened, unless it's a
// number or a date.
pub spec fn stands_for(shown: Str, column: Column, row: Int, width: Width?) -> Bool {
  shown == column.text(row)
    or (width is some(limit)
      and (column.kind == :text or column.codes.code(row) == 0)
      and shown == shorten(column.text(row), limit))
}

// The two cells that are shown for these rows look different, or else nothing was cut from them.
// Either way, cells that differ are never shown as the same text.
pub spec fn hide_nothing(upper: Str, lower: Str, column: Column, row: Int, other: Int) -> Bool {
  appearance(upper) != appearance(lower)
    or (upper == column.text(row) and lower == column.text(other))
}

// Returns what to show for the cells of two rows that break a rule. If they differ in one of the
// rule's columns, a reader has to be able to see that.
pub fn cells(
  column: Column,
  row: Size,
  other: Size,
  is_in_rule: Bool,
  width: Width?,
) -> (Text, Text) {
  claim stands_for(result.0, column, row, width) and stands_for(result.1, column, other, width)
  claim if is_in_rule and column.text(row) != column.text(other) {
    hide_nothing(result.0, result.1, column, row, other)
  }

  whole: (Text, Text) = (column.text(row), column.text(other))
  limit = width else return whole
  short = (cell(column, row, limit), cell(column, other, limit))
  hides_conflict = is_in_rule and whole.0 != whole.1 and appearance(short.0) == appearance(short.1)
  if hides_conflict { whole } else { short }
}

fn cell(column: Column, row: Size, width: Width) -> Text {
  is_number_or_date = column.kind != :text and column.codes.at(row) != 0
  if is_number_or_date { column.text(row) } else { shorten(column.text(row), width) }
}

// Returns what a table shows for this text, cut to the width. A table replaces or drops control
// characters, which changes the width, so the text is first laid out as a table of one cell.
fn shorten(text: Str, width: Width) -> Text {
  unicode.truncate(unicode.format_table([[text]], []).trim_suffix("\n"), width)
}

// Returns the same for texts that differ only in invisible characters, or in forms that NFKC
// merges. The invisible ones go first, since one may come between a letter and its accent.
fn appearance(text: Str) -> Text {
  var visible = ""
  for character in text.chars {
    if not unicode.is_default_ignorable(character) { visible.push_char(character) }
  }

  unicode.nfkc(visible)
}
