// A column of cells, in which each value is replaced by its rank, so that comparing two cells only
// takes comparing two small numbers.
import unicode
import ./values { Notation }

// Text is only compared for equality, since its alphabetical order means nothing.
pub type Kind = numbers | dates | text

// Why a column that looks like numbers or dates is compared as text.
pub type Doubt = misfit(row: Size) | day_or_month_first

// One way that a value is written in the column. A missing value has no rank.
type Spelling { text: Text, rank: Size? }

pub type Column {
  pub readonly name: Text,
  pub readonly kind: Kind,
  pub readonly doubt: Doubt?,
  pub readonly distinct_count: Size,  // Every rank is below this.
  pub readonly missing_count: Size,
  spellings: List<Spelling>,
  cells: List<Size>,  // Each row has an index into `spellings`.
}

// Returns the row's cell as it's written in the file, apart from spaces around it.
pub fn Column.text(self, row: Int) -> Str { @spellings[@cells[row]].text }

// Equal values have equal ranks, and a greater value has a greater one.
pub fn Column.rank(self, row: Int) -> Size? { @spellings[@cells[row]].rank }

// Collects a column's cells, and stores each spelling once.
pub type Builder { indexes: Map<Text, Size> = Map(), cells: List<Size> = [] }

pub fn Builder.new() -> Builder { Builder {} }

pub fn Builder.add(edit self, cell: Str) {
  next = @indexes.size
  @cells.push(@indexes.get_or_insert(unicode.trim(cell), next))
}

pub type DateOrder = month_first | day_first

pub data Hints {
  missing: List<Text> = [],  // These words mean a missing value too.
  is_text: Bool = false,
  prefers_decimal_comma: Bool = false,  // This decides whether 1,500 is one and a half.
  date_order: DateOrder? = none,        // This decides, if the dates fit both orders.
}

const missing_words: List<Text> = ["", "n/a", "#n/a", "null"]

// These only mean a missing value among numbers or dates. In text, NA may be North America.
const placeholders: List<Text> = ["na", "nan", "none", "-", "?"]

fn is_one_of(text: Str, words: [Text]) -> Bool {
  words.any(word => text.equals_no_case_ascii(word))
}

pub fn Builder.finish(self, name: Str, hints: Hints) -> Column {
  texts = @indexes.keys()
  present: List<Text?> = texts.map(text => {
    if is_one_of(text, missing_words) or hints.missing.has(text) { none } else { text }
  })

  var kind = Kind.text, doubt: Doubt? = none
  (ranks, distinct_count) = match interpret(present, hints) {
    :ordered(notation, keys) => {
      kind = if notation is :decimal_point | :decimal_comma { :numbers } else { :dates }
      rank_keys(keys)
    }
    :text => rank_keys(present)
    :ambiguous_dates => {
      doubt = :day_or_month_first
      rank_keys(present)
    }
    :misfit(spelling) => {
      doubt = :misfit(@cells.find(spelling) else panic("each spelling is in a cell"))
      rank_keys(present)
    }
  }

  Column {
    name,
    kind,
    doubt,
    distinct_count,
    missing_count: @cells.count(cell => ranks[cell] is none),
    spellings: List.filled_by(texts.size, i => Spelling { text: texts[i], rank: ranks[i] }),
    cells: @cells,
  }
}

type Interpretation =
  | ordered(Notation, List<values.Key?>)
  | text
  | ambiguous_dates
  | misfit(spelling: Size)  // Most spellings are numbers or dates, and this one isn't.

// Looks for a notation that fits every spelling that isn't missing.
fn interpret(spellings: [Text?], hints: Hints) -> Interpretation {
  if hints.is_text { return :text }
  var notations = copy Notation.all[..], outcome = Interpretation.text, best_fit = 0
  if hints.prefers_decimal_comma { notations.sort_by(notation => notation != :decimal_comma) }
  for notation in notations {
    reading = read_all(spellings, notation)
    fit = reading.keys.count(key => key is not none)
    if fit == 0 { continue }
    if reading.misfits.is_empty() {
      if notation != :month_first { return :ordered(notation, reading.keys) }
      swapped = read_all(spellings, :day_first)
      if not swapped.misfits.is_empty() { return :ordered(notation, reading.keys) }
      return match hints.date_order {
        some(:month_first) => :ordered(:month_first, reading.keys)
        some(:day_first) => :ordered(:day_first, swapped.keys)
        none => :ambiguous_dates
      }
    }

    if fit > reading.misfits.size and fit > best_fit {
      (outcome, best_fit) = (:misfit(reading.misfits[0]), fit)
    }
  }

  outcome
}

type Reading { keys: List<values.Key?>, misfits: List<Size> }

fn read_all(spellings: [Text?], notation: Notation) -> Reading {
  read = spellings.map(spelling => values.read(try spelling, notation))
  unit = read.filter_map(value => value?.unit).first_where(symbol => not symbol.is_empty()) else ""
  var reading = Reading { keys: [], misfits: [] }
  for i, spelling in spellings {
    if read[i] is some(value) and has_unit(value, unit) {
      reading.keys.push(value.key)
      continue
    }

    reading.keys.push(none)
    if spelling is some(text) and not is_one_of(text, placeholders) { reading.misfits.push(i) }
  }

  reading
}

// A currency symbol may be left out. A percent sign may not, since 0.1 could mean 10% or 0.1%.
fn has_unit(value: values.Value, unit: Str) -> Bool {
  value.unit == unit or (value.unit.is_empty() and (unit != "%" or value.is_zero()))
}

// Returns each key's position among the distinct keys in order, and how many of those there are.
fn rank_keys<K: Ordered + Equal + Copy>(keys: [K?]) -> (List<Size?>, Size) {
  var distinct = keys.filter_map(key => key).sorted()
  distinct.dedup()
  ranks = keys.map(key => key.map(known => Size(distinct.partition_point(other => other < known))))
  (ranks, distinct.size)
}
