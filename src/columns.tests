import random
import ./notations { DateOrder, DecimalMark }

fn column_of(cells: [Str], hints: Hints = Hints {}) -> Column {
  var builder = Builder()
  for cell in cells { builder.add(cell) }
  Column("x", builder, hints)
}

// Leaves out the padding.
fn Column.ranks(self) -> List<Size?> {
  all = List.filled_by(@codes.size(), row => Size.of(Int(@codes.at(row)) - 1))
  copy all[..all.count(rank => rank is not none) + @missing_count]
}

test "equal text has one rank, whatever spaces are around it" {
  column = column_of(["west", "east", " west\u{a0}", "West"])
  expect column.ranks() == [0, 1, 0, 2]
  expect column.distinct_count == 3
  expect column.text(2) == "west"
}

test "a missing value has no rank" {
  column = column_of(["", "  ", "NULL", "n/a", "#N/A", "tbd", "NA", ""], Hints { missing: ["tbd"] })
  expect column.ranks() == [none, none, none, none, none, none, 0, none]
  expect column.missing_count == 7
}

test "numbers are ranked by value" {
  column = column_of(["10", "9", "$10.00", "NA", "-1", "-"])
  expect column.kind == :numbers
  expect column.ranks() == [2, 1, 2, none, 0, none]
  expect column.text(2) == "$10.00"
  expect column_of(["10", "10.0"], Hints { is_text: true }).ranks() == [0, 1]
}

test "a comma is a decimal mark if nothing else fits, or if that's preferred" {
  expect column_of(["1,5", "2"]).ranks() == [0, 1]
  expect column_of(["1,500", "2"]).ranks() == [1, 0]
  expect column_of(["1,500", "2"], Hints { decimal_mark: :guessed(:comma) }).ranks() == [0, 1]
}

test "another notation needs no note if no cell would have been read differently" {
  expect column_of(["1,5", "2", "1.200,25"]).doubt is none
  expect column_of(["19.99", "2"], Hints { decimal_mark: :guessed(:comma) }).doubt is none
  expect column_of(["1/1/2026", "1/13/2026"], Hints { date_order: :day_first }).doubt is none
  expect column_of(["1/2/2026", "13/1/2026"]).doubt is none
}

test "a cell that changes another's value is named, however large or small that value is" {
  exponent = each("", "e1", "e1990", "e3000", "e-3000")
  expect column_of(["1,500{exponent}", "2,5"]).doubt == :overruled(1, :decimal_comma)
  expect column_of(["1500{exponent}", "2,5"]).doubt is none
}

test "one cell that doesn't fit makes a column text, and is named" {
  for cells in [["1", "1", "2", "3O"], ["$1", "2", "$3", "€4"], ["5%", "0", "7%", "0.1"]] {
    column = column_of(cells)
    expect (column.kind, column.doubt) == (:text, :misfit(3))
  }

  expect column_of(["1", "red", "blue"]).doubt is none
}

test "a stray symbol is named too, even if it's the column's first" {
  expect column_of(["€4", "$1", "$2", "$3"]).doubt == :misfit(0)
  expect column_of(["1", "2", "3%", "4"]).doubt == :misfit(2)
}

test "the order of day and month is never guessed" {
  expect column_of(["1/2/2026", "2/1/2026", "1/13/2026"]).ranks() == [0, 2, 1]
  expect column_of(["1/2/2026", "2/1/2026", "13/1/2026"]).ranks() == [2, 0, 1]
  column = column_of(["1/2/2026", "2/1/2026"])
  expect (column.kind, column.doubt) == (:text, :day_or_month_first)
}

test "a date with a time counts toward that order as any other does" {
  expect column_of(["1/2/2026", "2/1/2026 9:00", "1/13/2026 1:00 PM"]).ranks() == [0, 2, 1]
  expect column_of(["1/2/2026", "2/1/2026 9:00", "13/1/2026 1:00 PM"]).ranks() == [2, 0, 1]
  expect column_of(["1/2/2026 10:00", "2/1/2026"]).doubt == :day_or_month_first
  expect column_of(["1/2/2026 10:00", "13/1/2026 9:00 UTC"], Hints {
    date_order: :month_first,
  }).doubt == :overruled(1, :day_first)

  expect column_of(["1/13/2026 1:00 PM", "1/13/2026 13:00 PM", "1/14/2026"]).doubt == :misfit(1)
}

test "dates that fit both orders are read in the one that's given" {
  cells = ["1/2/2026", "2/1/2026"]
  expect column_of(cells, Hints { date_order: :month_first }).ranks() == [0, 1]
  expect column_of(cells, Hints { date_order: :day_first }).ranks() == [1, 0]
}

const times_of_day: List<Text> = ["", " 9:05", " 11:59:59 PM UTC", " 0:00:00.0000001"]

test "dates have a note just when most of them depend on an order that wasn't given" (seed: u64) {
  var rng = random.new(seed)
  notation = each(Notation.month_first, Notation.day_first)
  for _ in 0..30 {
    var cells = List<Text>(), date_count = 0, changing_count = 0, first_deciding: Size? = none
    for _ in 0..1 + rng.below(5) {
      (day, month) = ([1, 2, 11, 12, 13, 28][rng.below(6)], [1, 2, 12][rng.below(3)])
      (first, second) = if notation == :day_first { (day, month) } else { (month, day) }
      mark = ["/", ".", "-"][rng.below(3)]
      date = "{first.zero_pad(1 + rng.below(2))}{mark}{second}{mark}2026"
      if day > 12 and first_deciding is none { first_deciding = cells.size }

      // Dates count by row, however few spellings they have, and missing ones don't count.
      copies = 1 + rng.below(3)
      cells.grow_by(copies, date + times_of_day[rng.below(times_of_day.size)])
      cells.grow_by(rng.below(3), ["", "NA"][rng.below(2)])
      date_count += copies
      if day <= 12 and day != month { changing_count += copies }
    }

    row = first_deciding else continue
    trace(cells)
    (column, given) = (
      column_of(cells.map(cell => cell[..])),
      column_of(cells.map(cell => cell[..]), Hints {
        date_order: if notation == :day_first { :day_first } else { :month_first },
      }),
    )
    expect column.doubt
      == if 2 * changing_count > date_count { some(:overruled(row, notation)) } else { none }
    expect column.kind == :dates and column.ranks() == given.ranks() and given.doubt is none
  }
}

test "a cell keeps its spelling, whether or not its value has others" {
  cells =
    each(["3", "", "1", "3"], ["3", "", "1", "3.0"], ["3", "", "null", "3"], ["b", "a", "b", ""])
  column = column_of(cells)
  for row, cell in cells { expect column.text(row) == cell }
}

test "numbers that are too long for a brief key are ranked exactly too" {
  column = column_of(["9007199254740993", "1", "NA", "9007199254740992", "1.0"])
  expect column.ranks() == [2, 0, none, 1, 0]
}

test "times are ranked exactly, however many digits their fractions have" {
  (start, end) = each(
    ("2026-01-31T10:00:00", "+02:00"),
    ("1969-12-31 23:59:59", ""),
    ("1/31/2026 9:00:00", " PM UTC"),
  )
  for places in 0..14 {
    cells = ["2", "15", "0", "1", "1000"].map(last => "{start}.{"0".repeat(places)}{last}{end}")
    expect column_of((cells + ["{start}{end}"]).map(cell => cell[..])).ranks() == [3, 2, 0, 1, 1, 0]
  }
}

// NOTES.md's words for a missing value among numbers or dates.
fn is_missing(cell: Str) -> Bool {
  cell.lower_ascii() is "" | "n/a" | "#n/a" | "null" | "na" | "nan" | "none" | "-" | "?"
}

// Reads every cell in full. Returns each cell's key, and the rows that don't fit.
fn plain_reading(cells: [Str], notation: Notation) -> (List<values.Key?>, List<Int>) {
  units = [""] + cells.filter_map(cell => values.read(cell, notation)?.unit)
  readings = units.map(unit => reading_with_unit(cells, notation, unit))
  readings.min_by(reading => reading.1.size) else panic("there's always one")
}

fn reading_with_unit(
  cells: [Str],
  notation: Notation,
  unit: Str,
) -> (List<values.Key?>, List<Int>) {
  read = cells.map(cell => values.read(cell, notation))
  var keys = List<values.Key?>(), misfits = List<Int>()
  for row, cell in cells {
    if read[row] is some(value)
        and (value.unit == unit or (value.unit == "" and (unit != "%" or value.key.0 == 0))) {
      keys.push(value.key)
      continue
    }

    keys.push(none)
    if not is_missing(cell) { misfits.push(row) }
  }

  (keys, misfits)
}

// Whether the cells fit a decimal comma, and some two then compare otherwise than by these keys.
fn comma_reorders(cells: [Str], keys: [values.Key?]) -> Bool {
  (others, misfits) = plain_reading(cells, :decimal_comma)
  if not misfits.is_empty() { return false }
  (before, after) = (keys.filter_map(key => key), others.filter_map(key => key))
  for a in 0..before.size {
    for b in 0..before.size {
      if (before[a] < before[b]) != (after[a] < after[b]) { return true }
    }
  }

  false
}

// For cells that are all different, returns their keys unless they're text, and any doubt.
fn plain_interpret(cells: [Str]) -> (List<values.Key?>?, Doubt?) {
  var doubt: Doubt? = none, best_fit = 0
  for notation in Notation.all {
    (keys, misfits) = plain_reading(cells, notation)
    fit = keys.count(key => key is not none)
    if fit > 0 and misfits.is_empty() {
      if notation == :decimal_point and comma_reorders(cells, keys) {
        return (keys, :guessed_mark(notation))
      }

      is_ambiguous = notation == :month_first and plain_reading(cells, :day_first).1.is_empty()
      return if is_ambiguous { (none, :day_or_month_first) } else { (keys, none) }
    }

    if fit > best_fit { (doubt, best_fit) = (:misfit(misfits[0]), fit) }
  }

  present = cells.filter(cell => not is_missing(cell))
  (none, if 2 * present.count(cell => is_value(cell)) > present.size { doubt } else { none })
}

test "a column is read as the plain version reads it" (seed: u64) {
  var rng = random.new(seed)
  choices = "|NA|null|x|0|0.0|-2|1,500|1.5|$3|4%|(7)|1e400|1.00000000000000001|1/2/2026|13/2/2026|2026-01-31".split(
    '|'
  ).list()
  for _ in 0..30 {
    var cells = List<Str>()
    first = rng.below(choices.size)
    for _ in 0..rng.below(6) {
      cells.push_unique(choices[(first + rng.below(7)) % choices.size])
    }

    (column, (keys, doubt)) = (column_of(cells), plain_interpret(cells))
    expect column.doubt == doubt and (column.kind == :text) == (keys is none)
    ordered = keys else continue
    known = Set.of(ordered.filter_map(key => key))
    expect column.ranks()
      == ordered.map(key => key.map(own => Size(known.count(other => other < own))))
  }
}

// Each of these is read by itself as numbers or dates.
const families: List<Text> = [
  "0|7|-2|1,500|12,000|950",
  "1.5|2.250|0.25|3",
  "1,5|2,250|0,25|3",
  "$3|$4.50|$1,200|8",
  "€3|4 €|€0.50",
  "4%|7.5%|100%|0",
  "2026-01-31|2026-02-01|2026-02-01 10:00",
  "1/13/2026|2/1/2026|1/2/2026|12/31/2026",
  "13/1/2026|2/1/2026|1/2/2026|31/12/2026",
]

const strays: List<Text> = ["tbd", "3O", "007", "1.2.3", "2026-02-30"]

fn any_cell(edit rng: random.Rng) -> Text {
  if rng.below(5) == 0 { return strays[rng.below(strays.size)] }
  family = families[rng.below(families.size)].split('|').list()
  family[rng.below(family.size)]
}

fn is_value(cell: Str) -> Bool {
  Notation.all.any(notation => values.read(cell, notation) is not none)
}

test "a text column has a note just when most of its values are numbers or dates" (seed: u64) {
  var rng = random.new(seed)
  for _ in 0..30 {
    var cells = List<Text>()
    for _ in 0..rng.below(8) { cells.push_unique(any_cell(edit rng)) }
    column = column_of(cells.map(cell => cell[..]))
    if column.kind != :text { continue }
    trace(cells)
    expect (column.doubt is not none) == (2 * cells.count(cell => is_value(cell)) > cells.size)
  }
}

test "the note names the one cell that doesn't belong, wherever it is" (seed: u64) {
  var rng = random.new(seed)
  for family in families {
    var cells = family.split('|').list()
    (at, added) = (rng.below(cells.size + 1), any_cell(edit rng))
    cells.insert(at, added)
    trace(cells)
    :misfit(row) = column_of(cells).doubt else {
      expect column_of(cells).kind != :text
      continue
    }

    _ = cells.remove(row)
    expect column_of(cells).kind != :text or column_of(cells).doubt == :day_or_month_first
  }
}

// For each two of the first rows, whether the one is above the other.
fn Column.order(self, row_count: Size) -> List<List<Bool>> {
  List.filled_by(row_count, a => List.filled_by(row_count, b => @codes.at(a) > @codes.at(b)))
}

test "no cell changes how the others compare without a note" (
  seed: u64,
  mark: DecimalMark,
  date_order: DateOrder?,
) {
  var rng = random.new(seed)
  hints = Hints { decimal_mark: :guessed(mark), date_order }
  for family in families {
    var cells = family.split('|').list()
    rng.shuffle(edit cells)
    cells.truncate(2 + rng.below(2))
    before = column_of(cells, hints)
    if before.kind == :text { continue }
    for added in families.join("|").split('|') {
      after = column_of(cells + [added], hints)
      is_unchanged =
        after.kind == before.kind and after.order(cells.size) == before.order(cells.size)
      if not is_unchanged and after.doubt is none { trace((cells, added)) }
      expect is_unchanged or after.doubt is not none
    }
  }
}

// Each cell has its value in thousandths with a decimal point, and then with a decimal comma.
const two_way_cells: List<(Text, Int?, Int?)> = [
  ("0", 0, 0),
  ("1", 1000, 1000),
  ("3", 3000, 3000),
  ("950", 950_000, 950_000),
  ("1250", 1_250_000, 1_250_000),
  ("1.000", 1000, 1_000_000),
  ("1.250", 1250, 1_250_000),
  ("2.500 €", 2500, 2_500_000),
  ("1,000", 1_000_000, 1000),
  ("1,250", 1_250_000, 1250),
  ("(1,250)", -1_250_000, -1250),
  ("-2", -2000, -2000),
  ("1.250e1", 12_500, 12_500_000),
  ("1234567890123456", 1_234_567_890_123_456_000, 1_234_567_890_123_456_000),
  ("1 250", 1_250_000, 1_250_000),
  ("1 250.500", 1_250_500, none),
  ("1 250,500", none, 1_250_500),
  ("2.25", 2250, none),
  ("2,25", none, 2250),
]

// Returns how many of the numbers are below each, which says how any two compare.
fn standings(numbers: [Int]) -> List<Int> {
  numbers.map(own => numbers.count(other => other < own))
}

test "a column that fits both marks has a note just when they compare it differently" (
  seed: u64,
  mark: DecimalMark,
) {
  var rng = random.new(seed)
  for _ in 0..50 {
    drawn = List.filled_by(1 + rng.below(4), _ => copy two_way_cells[rng.below(two_way_cells.size)])
    (by_point, by_comma) = (drawn.filter_map(cell => cell.1), drawn.filter_map(cell => cell.2))
    cells = drawn.map(cell => cell.0[..]) + ["", "NA", "-"][..rng.below(4)]
    trace(cells)
    column = column_of(cells, Hints { decimal_mark: :guessed(mark) })
    if by_point.size < drawn.size or by_comma.size < drawn.size {
      expect column.doubt is none | some(:misfit(_)) | some(:overruled(_, _))
      continue
    }

    expect standings(column.ranks().filter_map(rank => rank))
      == standings(if mark == :comma { by_comma } else { by_point })
    expect (column.doubt is not none) == (standings(by_point) != standings(by_comma))
    expect column_of(cells, Hints { decimal_mark: :given(mark) }).doubt is none
  }
}
