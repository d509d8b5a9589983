// Chooses the one notation in which a column's spellings are read, or finds that they're text.
import parallel
import ./brief_values { Brief }
import ./spellings { Spellings }
import ./values { Notation }

pub table DateOrder | notation: Notation {
  month_first       | :month_first
  day_first         | :day_first
}

pub table DecimalMark | notation: Notation {
  point               | :decimal_point
  comma               | :decimal_comma
}

// A decimal mark is guessed if the user doesn't give one, but an order of day and month never is.
pub type MarkChoice = given(DecimalMark) | guessed(DecimalMark)

pub data Hints {
  missing: List<Text> = [],  // These words mean a missing value too.
  is_text: Bool = false,
  decimal_mark: MarkChoice = :guessed(:point),
  date_order: DateOrder? = none,
}

// Returns the notation that's taken if a column fits both this one and its rival, or none if
// nothing decides that.
pub fn Hints.preferred(self, notation: Notation) -> Notation? {
  match notation {
    :decimal_point | :decimal_comma => match @decimal_mark {
      :given(mark) | :guessed(mark) => mark.notation
    }
    :year_first => notation
    :month_first | :day_first => @date_order?.notation
  }
}

const missing_words: List<Text> = ["", "n/a", "#n/a", "null"]

// These only mean a missing value among numbers or dates. In text, NA may be North America.
const placeholders: List<Text> = ["na", "nan", "none", "-", "?"]

fn is_one_of(text: [u8], words: [Text]) -> Bool {
  words.any(word => text.equals_no_case_ascii(word))
}

// What a spelling can be seen to be without reading it.
pub type Look = missing | placeholder | maybe_value | word

// None of the built-in words for a missing value has more bytes than this.
const longest_word = (missing_words + placeholders).map(word => word.size).max() else 0

fn look_of(text: [u8], hints: Hints) -> Look {
  if hints.missing.any(word => word.bytes == text) { return :missing }
  if text.size <= longest_word {
    if is_one_of(text, missing_words) { return :missing }
    if is_one_of(text, placeholders) { return :placeholder }
  }

  if brief_values.may_be_value(text) { :maybe_value } else { :word }
}

pub fn looks_of(texts: Spellings, hints: Hints) -> List<Look> {
  List.filled_by(texts.count(), i => look_of(texts.bytes_of(i), hints))
}

pub type Interpretation =
  | ordered(Notation, List<Brief?>)
  | text
  | ambiguous_dates
  | misfit(spelling: Size)  // Most spellings are numbers or dates, and this one is out of step.

// Looks for a notation that fits every spelling that isn't missing.
pub fn interpret(texts: Spellings, looks: [Look], hints: Hints) -> Interpretation {
  claim if result is :ordered(notation, read) { is_reading(texts, notation, read) }

  is_mostly_words = looks.count(look => look is :word) >= looks.count(look => look is :maybe_value)
  if hints.is_text or is_mostly_words { return :text }

  // The preferred mark is tried first, so it's the one that's taken if both fit.
  notations = Notation.all.sorted_by(notation => notation != hints.preferred(:decimal_point))
  var best_fit = 0, fewest_misfits = List<Size>()
  for notation in notations {
    reading = read_all(texts, looks, notation)
    fit = reading.values.count(value => value is not none)
    if fit == 0 { continue }
    if reading.misfits.is_empty() {
      if notation != :month_first { return :ordered(notation, reading.values) }

      // The dates may fit with the day first too.
      swapped = read_all(texts, looks, :day_first)
      order = if swapped.misfits.is_empty() { hints.preferred(notation) } else { some(notation) }
      if order is none { return :ambiguous_dates }
      if order == :day_first { return :ordered(:day_first, swapped.values) }
      return :ordered(notation, reading.values)
    }

    if fit > best_fit { (best_fit, fewest_misfits) = (fit, reading.misfits) }
  }

  if best_fit == 0 { return :text }

  // A misfit may still be a value, in another notation or with another unit.
  word_count = fewest_misfits.count(i => {
    Notation.all.all(notation => brief_values.read(texts.bytes_of(i), notation) is none)
  })

  if 2 * word_count < best_fit + fewest_misfits.size { :misfit(fewest_misfits[0]) } else { :text }
}

pub data Reading { values: List<Brief?>, misfits: List<Size> }

pub fn read_all(texts: Spellings, looks: [Look], notation: Notation) -> Reading {
  claim is_reading(texts, notation, result.values)

  var read = parallel.filled_by(looks.size, i => {
    if looks[i] is :maybe_value { brief_values.read(texts.bytes_of(i), notation) } else { none }
  })

  unit = commonest_unit(read)
  var misfits = List<Size>()
  for i, look in looks {
    if read[i] is some(value) and has_unit(value, unit) { continue }
    read[i] = none
    if look is :maybe_value | :word { misfits.push(i) }
  }

  Reading { values: read, misfits }
}

// Returns the unit that the most values fit, where 0 is no unit.
fn commonest_unit(read: [Brief?]) -> u8 {
  var units: List<u8> = [0]
  for value in read { units.push_unique(value?.unit else 0) }
  units.max_by(unit => read.count(value => value is some(brief) and has_unit(brief, unit)))
    else panic("there's always one")
}

// A currency symbol may be left out. A percent sign may not, since 0.1 could mean 10% or 0.1%.
fn has_unit(value: Brief, unit: u8) -> Bool {
  value.unit == unit or (value.unit == 0 and (unit != brief_values.percent or value.key == 0))
}

// The rest defines the terms of the claims above.

pub spec fn brief_key(texts: Spellings, number: Int, notation: Notation) -> Int? {
  if number < 0 or number >= texts.count() { return none }
  brief_values.read(texts.bytes_of(number), notation)?.key
}

pub spec fn is_reading(texts: Spellings, notation: Notation, read: [Brief?]) -> Bool {
  every number, value in read {
    value is none or value?.key == brief_key(texts, number, notation)
  }
}
