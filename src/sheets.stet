// Reads a CSV file into columns.
import cores
import csv
import io
import parallel
import unicode
import ./batches { Batch }
import ./collecting { Builder }
import ./columns { Column }
import ./notations { DateOrder, DecimalMark, Hints, MarkChoice }

pub type Sheet {
  pub readonly columns: List<Column>,
  pub readonly separator: Separator,
  numbering: Numbering,
}

pub fn Sheet.row_count(self) -> Size { @numbering.row_count }

// Returns the number that a spreadsheet shows beside a row, where the header is row 1.
pub fn Sheet.row_number(self, row: Int) -> Int {
  jumps = @numbering.jumps
  jump = jumps[jumps.partition_point(later => later.row <= row) - 1]
  jump.number + row - jump.row
}

// Rows are numbered in turn, except at the first and after blank lines.
type Numbering { row_count: Size = 0, jumps: List<Jump> = [] }
data Jump { row: Size, number: Int }

fn Numbering.add(edit self, first_number: Int, count: Size) {
  is_in_turn = @jumps.last() is some(last) and last.number + @row_count - last.row == first_number
  if not is_in_turn { @jumps.push(Jump { row: @row_count, number: first_number }) }
  @row_count += count
}

fn Numbering.append(edit self, later: Numbering, offset: Int) {
  for i, jump in later.jumps {
    end = later.jumps.get(i + 1)?.row else later.row_count
    @add(jump.number + offset, end - jump.row)
  }
}

pub table Separator | character: csv.Separator {
  comma             | ','
  semicolon         | ';'
  tab               | '\t'
  bar               | '|'
}

pub data Layout {
  separator: Separator? = none,  // It's guessed if this is none.
  missing: List<Text> = [],      // These words mean a missing value, as an empty cell does.
  ignored: List<Text> = [],      // These columns are left out.
  as_text: List<Text> = [],      // These columns are text, even if they look like numbers.
  date_order: DateOrder? = none,
  decimal_mark: DecimalMark? = none,  // It's guessed from the separator if this is none.
}

pub type Problem = not_utf8 | no_header | repeated_name(Text) | no_such_column(Text)

// A batch and its cells fit in a core's cache.
pub const usual_batch_size = 128 * 1024

pub fn read(bytes: [u8], layout: Layout = Layout {}, batch_size: Int = usual_batch_size) -> Sheet {
  var at: Size = 0
  read_from(layout, batch_size, (edit into) => {
    piece = bytes[at..].first_items(into.size)
    into[..piece.size].copy_from(piece)
    at += piece.size
    piece.size
  })
}

// Reads a batch at a time. `read_some` returns how many bytes it wrote, which is 0 at the end.
pub fn read_from(
  layout: Layout,
  batch_size: Int,
  read_some: fn(edit [u8]) -> Int fails io.Error,
) -> Sheet {
  var batch = Batch()
  {
    var loader = read_header(edit batch, layout, batch_size, read_some)
    batch.drop_front(loader.header_size)
    loader.add_all(edit batch, batch_size, read_some)
    finish([loader], layout)
  } catch e {
    if e is io.Error(cause) { fail cause }

    // A file that isn't UTF-8 is refused for that, whatever else is wrong with it. All that came
    // before this batch has been checked.
    batch.fill(Int.max_value(), read_some)
    if batch.text().utf8() is none { fail Problem.not_utf8 }
    fail e
  }
}

// Reads a file in parts that each have a core. They're cut at line endings, which may be inside
// quotes, and then a part fails. After any failure this returns none, so that `read_from` can be
// used.
pub fn read_in_parts(file: io.File, layout: Layout, batch_size: Int, part_count: Int) -> Sheet? {
  {
    size = file.size()
    var first = Batch(), at: Size = 0
    header = read_header(
      edit first,
      layout,
      batch_size,
      (edit into) => read_range(file, edit at, size, edit into),
    )
    var cuts: List<Size> = [header.header_size]
    for part in 1..part_count {
      from = max(size / part_count * part, cuts[cuts.size - 1])
      window = file.read_exact(from, min(size - from, 4096)) else return none
      if window.find('\n') is some(offset) { cuts.push(from + offset + 1) }
    }

    cuts.push(size)
    loaders = cores.map(List.filled_by(cuts.size - 1, part => part), part => {
      var loader = copy header, batch = Batch(), next = cuts[part]
      if part > 0 { loader.last_number = 0 }
      loader.add_all(
        edit batch,
        batch_size,
        (edit into) => read_range(file, edit next, cuts[part + 1], edit into),
      )
      loader
    })

    finish(loaders, layout)
  } catch _ {
    none
  }
}

fn read_range(file: io.File, edit at: Size, end: Size, edit into: [u8]) -> Int {
  wanted = min(into.size, end - at)
  if file.read_at(at, edit into[..wanted]) < wanted { fail file.error(:busy) }
  at += wanted
  wanted
}

// Leaves the header at the start of the batch.
fn read_header(
  edit batch: Batch,
  layout: Layout,
  batch_size: Int,
  read_some: fn(edit [u8]) -> Int fails io.Error,
) -> Loader {
  batch.fill(batch_size, read_some)
  while not batch.is_last and first_row_ends(batch.text()).size < sample_rows {
    batch.fill(2 * batch.size, read_some)
  }

  Loader(batch, first_row_ends(batch.text()).first() else batch.size, layout)
}

// The separator is guessed from fewer rows than this.
const sample_rows = 64

// Returns where each of the first rows ends, leaving out blank lines.
fn first_row_ends(text: [u8]) -> List<Size> {
  var ends = List<Size>(), is_quoted = false, is_blank = true
  for at in (if text.starts_with("\u{feff}") { 3 } else { 0 })..text.size {
    if text[at] == '"' { is_quoted = not is_quoted }
    if text[at] == '\n' and not is_quoted {
      if not is_blank { ends.push(at + 1) }
      if ends.size == sample_rows { break }
      is_blank = true
    } else if text[at] != '\r' {
      is_blank = false
    }
  }

  ends
}

type Loader {
  separator: csv.Separator,
  names: List<Text>,
  header_size: Size,
  builders: List<Builder?>,  // An ignored column has none.
  numbering: Numbering = Numbering {},
  line_count: Int,
  last_number: Int,  // This is the spreadsheet's number for the last row or blank line so far.
}

// Reads the header.
fn Loader.new(first: Batch, header_end: Size, layout: Layout) -> Loader {
  whole_chars = if first.is_last { first.text() } else { first.text().trim_partial_char() }
  text = whole_chars.utf8() else fail Problem.not_utf8
  separator = layout.separator?.character else csv.guess_separator(text)
  header = text[..header_end]
  reader = csv.named_reader(header, separator)
  if reader.names.is_empty() { fail Problem.no_header }

  names = List.filled_by(reader.names.size, i => column_name(reader.names[i], i))
  var seen = Set<Text>()
  for name in names {
    if seen.has(name) { fail Problem.repeated_name(name) }
    seen.add(name)
  }

  for name in layout.ignored + layout.as_text {
    if not names.has(name) { fail Problem.no_such_column(name) }
  }

  Loader {
    separator,
    builders: names.map(name => if layout.ignored.has(name) { none } else { some(Builder()) }),
    names,
    header_size: header_end,
    line_count: header.count("\n"),
    last_number: reader.row_number,
  }
}

// Adds the rows that the batch begins with, and all that follow.
fn Loader.add_all(
  edit self,
  edit batch: Batch,
  batch_size: Int,
  read_some: fn(edit [u8]) -> Int fails io.Error,
) {
  loop {
    batch.scan(@separator, @names.size)
    @add(batch)
    if batch.is_last { return }
    batch.drop_front(batch.end)
    batch.fill(max(batch_size, 2 * batch.size), read_some)
  }
}

fn Loader.add(edit self, batch: Batch) {
  rows = batch.bytes[..batch.end].utf8() else fail Problem.not_utf8
  if batch.row_count is some(row_count) {
    width = @names.size
    for place, edit slot in @builders {
      if edit slot is some(builder) { builder.add_batch(batch, row_count, place, width) }
    }

    @numbering.add(@last_number + 1, row_count)
    @last_number += row_count
  } else {
    @add_plainly(rows)
  }

  @line_count += batch.line_count
}

// The library is given a header of one line to count the cells by, and then these rows.
fn Loader.add_plainly(edit self, rows: Str) {
  header = List.filled_by(@names.size, i => "c{i}").join("{Char(@separator)}")
  text = "{header}\n{rows}"
  var reader = csv.named_reader(text, @separator), inner_lines = 0
  while (reader.next() catch error {
    fail csv.ParseError { ..error, line: error.line - 1 + @line_count }
  }) {
    @numbering.add(@last_number + reader.row_number - 1, 1)
    for place, cell in reader.row {
      inner_lines += cell.count("\n")
      if edit @builders[place] is some(builder) { builder.add(cell) }
    }
  }

  @last_number += rows.count("\n") - inner_lines
}

// Joins the parts of a table. Each after the first has numbered its rows from 1.
fn finish(take parts: List<Loader>, layout: Layout) -> Sheet {
  (names, separator) = (copy parts[0].names, parts[0].separator)
  var numbering = Numbering {}, last_number = 0, builders = List.filled(names.size, List<Builder>())
  for edit part in parts {
    numbering.append(part.numbering, last_number)
    last_number += part.last_number
    for place, edit slot in part.builders {
      if take slot.take() is some(builder) { builders[place].push(builder) }
    }
  }

  var finished: List<Column?> = List.filled(names.size, none)
  parallel.each_index(names.size, i => {
    if builders[i].is_empty() { return }
    hints = Hints {
      missing: copy layout.missing,
      is_text: layout.as_text.has(names[i]),
      decimal_mark: choose_mark(layout, separator),
      date_order: layout.date_order,
    }

    finished[i] = Column(names[i], Builder.joined(builders[i].take()), hints)
  })

  var kept = List<Column>()
  for column in take finished {
    if take column is some(whole) { kept.push(whole) }
  }

  named = Separator.all.first_where(known => known.character == separator)
    else panic("only these are guessed")
  Sheet { columns: kept, separator: named, numbering }
}

fn choose_mark(layout: Layout, separator: csv.Separator) -> MarkChoice {
  if layout.decimal_mark is some(mark) { return :given(mark) }
  :guessed(if separator == ';' { :comma } else { :point })
}

fn column_name(header: Str, index: Size) -> Text {
  name = unicode.trim(header)
  if name.is_empty() { "column {index + 1}" } else { name }
}
