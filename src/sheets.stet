// Reads a CSV file into columns.
import csv
import ./columns { Column }

pub type Sheet {
  pub readonly columns: List<Column>,
  // The number that a spreadsheet shows beside each row, where the header is row 1.
  pub readonly row_numbers: List<Size>,
}

pub fn Sheet.row_count(self) -> Size { @row_numbers.size }

pub table Separator | character: csv.Separator {
  comma             | ','
  semicolon         | ';'
  tab               | '\t'
  bar               | '|'
}

pub data Layout {
  separator: Separator? = none,  // It's guessed if this is none.
  missing: List<Text> = [],      // These words mean a missing value, as an empty cell does.
  ignored: List<Text> = [],      // These columns are left out.
  as_text: List<Text> = [],      // These columns are text, even if they look like numbers.
  date_order: columns.DateOrder? = none,
}

pub type Problem = not_utf8 | no_header | repeated_name(Text) | no_such_column(Text)

pub fn read(bytes: [u8], layout: Layout = Layout {}) -> Sheet {
  text = bytes.utf8() else fail Problem.not_utf8
  separator = layout.separator?.character else csv.guess_separator(text)
  var reader = csv.named_reader(text, separator)
  if reader.names.is_empty() { fail Problem.no_header }

  names = List.filled_by(reader.names.size, i => column_name(reader.names[i], i))
  var seen = Set<Text>()
  for name in names {
    if seen.has(name) { fail Problem.repeated_name(name) }
    seen.add(name)
  }

  for name in layout.ignored + layout.as_text {
    if not names.has(name) { fail Problem.no_such_column(name) }
  }

  var builders = List.filled(names.size, columns.Builder()), row_numbers = List<Size>()
  while reader.next() {
    row_numbers.push(reader.row_number)
    for i, cell in reader.row { builders[i].add(cell) }
  }

  var kept = List<Column>()
  for i, builder in take builders {
    name = names[i]
    if layout.ignored.has(name) { continue }
    hints = columns.Hints {
      missing: copy layout.missing,
      is_text: layout.as_text.has(name),
      prefers_decimal_comma: separator == ';',
      date_order: layout.date_order,
    }

    kept.push(builder.finish(name, hints))
  }

  Sheet { columns: kept, row_numbers }
}

fn column_name(header: Str, index: Size) -> Text {
  if header.is_blank() { "column {index + 1}" } else { header.trim() }
}
