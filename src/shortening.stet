// Shortens the cells in the report's tables of records.
import unicode

// In terminal columns. It leaves room for a character and the ellipsis.
pub type Width = Int where it >= 2

// Returns what a table shows for this text, cut to the width. A table replaces or drops control
// characters, which changes the width, so the text is first laid out as a table of one cell.
fn shorten(text: Str, width: Width) -> Text {
  unicode.truncate(unicode.format_table([[text]], []).trim_suffix("\n"), width)
}
