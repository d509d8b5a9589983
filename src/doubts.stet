// Finds what a reader should be told about how a column was read. Each doubt becomes a note.
import parallel
import ./brief_values { Brief }
import ./codes { Codes }
import ./notations { Hints, Look, is_reading, read_all }
import ./ranking { are_ranks_as, codes_by_value }
import ./spellings { Spellings }
import ./values { Notation }

// Why a column may not be compared as its reader expects.
pub type Doubt =
  | misfit(row: Size)  // It's text, since this row doesn't fit the rest.
  | day_or_month_first  // It's text, since its dates fit both orders.
  | overruled(row: Size, Notation)  // This row changes how others are read, to this notation.
  | guessed_mark(Notation)  // It fits both decimal marks, and the other would change its order.

// `cells` has the number of each row's spelling.
pub fn about_misfit(cells: Codes, spelling: Size) -> Doubt {
  :misfit(first_row_with(cells, spelling))
}

// For a column whose spellings were all read in this notation, and were given these codes.
pub fn about_notation(
  texts: Spellings,
  looks: [Look],
  cells: Codes,
  read: [Brief?],
  notation: Notation,
  codes: [u32],
  hints: Hints,
) -> Doubt? {
  overruling = match hints.preferred(notation) {
    some(preferred) => overruling_spelling(texts, looks, read, notation, preferred)
    none => deciding_date(texts, read, cells)
  }

  if overruling is some(spelling) { return :overruled(first_row_with(cells, spelling), notation) }
  is_guessed = notation.is_for_numbers() and hints.decimal_mark is :guessed(_)
  if is_guessed and other_mark_reorders(texts, looks, notation, codes) {
    return :guessed_mark(notation)
  }

  none
}

fn first_row_with(cells: Codes, spelling: Size) -> Size {
  var row: Size = 0
  while cells.at(row) != spelling { row += 1 }
  row
}

// Returns the first spelling that rules out the preferred notation, if that would have given some
// other spelling a different value. It may be a slip, such as 12,50 among thousands.
fn overruling_spelling(
  texts: Spellings,
  looks: [Look],
  read: [Brief?],
  notation: Notation,
  preferred: Notation,
) -> Size? {
  if preferred == notation { return none }
  reading = read_all(texts, looks, preferred)
  for i, value in reading.values {
    if value is none { continue }
    is_changed = if value?.key is none {
      values.read(texts.text(i), preferred) != values.read(texts.text(i), notation)
    } else {
      value != read[i]
    }

    if is_changed { return reading.misfits[0] }
  }

  none
}

// Returns the first spelling that fits only one order of day and month, if most rows' dates would
// be others in the other order. It may be a slip, such as 1/13/2026 among dates with the day first.
fn deciding_date(texts: Spellings, read: [Brief?], cells: Codes) -> Size? {
  swapped: List<values.Swapped?> = parallel.filled_by(read.size, i => {
    if read[i] is none { none } else { values.swapped(texts.bytes_of(i)) }
  })

  var date_count = 0, changing_count = 0
  cells.each((_, number) => {
    date_count += Int(swapped[number] is not none)
    changing_count += Int(swapped[number] == :other_date)
  })

  if 2 * changing_count > date_count { swapped.find(:no_date) } else { none }
}

// Whether every spelling fits the other decimal mark too, and some two then compare differently.
fn other_mark_reorders(texts: Spellings, looks: [Look], notation: Notation, codes: [u32]) -> Bool {
  claim if not result and fits_mark(texts, looks, notation.rival()) {
    are_ranks_as(codes, texts, notation.rival())
  }

  if not texts.has_byte('.') and not texts.has_byte(',') { return false }

  // This isn't `read_all`, since most columns can stop at their first cell, such as 19.99.
  var read = List<Brief?>()
  for i, look in looks {
    invariant read.size == i and is_reading(texts, notation.rival(), read)

    if look is not :maybe_value {
      read.push(none)
      continue
    }

    read.push(brief_values.read(texts.bytes_of(i), notation.rival()) else return false)
  }

  // Codes have no gaps, so the same order gives the same codes.
  codes_by_value(texts, read, notation.rival()) != codes
}

// Some spelling has a period or a comma, and each that may be a value is a number with this mark.
pub spec fn fits_mark(texts: Spellings, looks: [Look], notation: Notation) -> Bool {
  notation is :decimal_point | :decimal_comma
    and (texts.has_byte('.') or texts.has_byte(','))
    and every number, look in looks {
      look is not :maybe_value
        or (number < texts.count()
          and brief_values.read(texts.bytes_of(number), notation) is not none)
    }
}
