// Collects a column's cells, as the numbers of their spellings. Those are kept as the file has
// them, with spaces around them and their quotes doubled, so that each is tidied just once.
import unicode
import ./batches { Batch }
import ./codes { Codes }
import ./recent_cells { RecentCells }
import ./spellings { Cell, Dictionary, Spellings, group_size }

pub type Builder { dictionary: Dictionary, recent: RecentCells, cells: Codes }

pub fn Builder.new() -> Builder {
  Builder { dictionary: Dictionary(), recent: RecentCells(), cells: Codes(0, 0) }
}

pub fn Builder.add(edit self, cell: Str) {
  number = @dictionary.number_of(cell.replace("\"", "\"\""))
  @cells.extend([number], number)
}

// Adds the cell at `place` in each of a batch's rows, which have `width` cells.
pub simd fn Builder.add_batch(edit self, batch: Batch, row_count: Size, place: Size, width: Size) {
  var numbers = List.filled(row_count, u32(0))
  var cells = [Cell { start: 0, size: 0, hash: 0 }; group_size], found = [u32(0); group_size]
  @recent.suit(@dictionary.count())
  for rows in @recent.look_up(batch, place, width, edit numbers).chunks(group_size) {
    for i, row in rows {
      (start, end) = batch.cell(row * width + place)
      cells[i] = Cell.of(batch.bytes, start, end)
    }

    @dictionary.number_all(batch.bytes, cells[..rows.size], edit found[..rows.size])
    for i, row in rows {
      numbers[row] = found[i]
      @recent.note(batch, row * width + place, found[i])
    }
  }

  @cells.extend(numbers, @dictionary.count() - 1)
}

// Returns a builder that has the cells of each of these in turn.
pub fn Builder.joined(take parts: List<Builder>) -> Builder {
  var whole = parts.remove(0)
  whole.recent = RecentCells()
  is_mostly_unique = whole.dictionary.count() > whole.cells.size() / 2
  if is_mostly_unique {
    whole.dictionary.reserve(
      parts.sum(part => part.dictionary.count()),
      parts.sum(part => part.dictionary.byte_count()),
    )
  }

  for part in take parts {
    Builder { dictionary, cells, .. } = take part
    numbers = whole.dictionary.number_each(dictionary.into_spellings())
    var renumbered = List.filled(cells.size(), u32(0))
    cells.each((row, number) => { renumbered[row] = numbers[number] })
    whole.cells.extend(renumbered, whole.dictionary.count() - 1)
  }

  whole
}

// Returns the spellings with no spaces around them or doubled quotes, and each row's number.
pub fn Builder.tidied(take self) -> (Spellings, Codes) {
  Builder { dictionary, cells, .. } = take self
  written = dictionary.into_spellings()
  if not written.has_byte('"') and not has_spaces_around(written) { return (written, cells) }
  var tidy = Dictionary()
  numbers = List.filled_by(written.count(), i => {
    tidy.number_of(unicode.trim(written.text(i)).replace("\"\"", "\""))
  })

  (tidy.into_spellings(), cells.translated(numbers, cells.size()))
}

fn has_spaces_around(written: Spellings) -> Bool {
  for i in 0..written.count() {
    bytes = written.bytes_of(i)
    if bytes.is_empty() or (bytes[0] is '!'..='~' and bytes[bytes.size - 1] is '!'..='~') {
      continue
    }

    if unicode.trim(written.text(i)).size < bytes.size { return true }
  }

  false
}
