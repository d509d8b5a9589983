// Sorts the rows by each column, so that those with the same value are together in a run. A pattern
// that needs equal values in a column can only match pairs within that column's runs.
import parallel
import ./codes { Codes, more_rows_with, rows_with, two_rows_with }
import ./columns { Column, are_in_table, padding_has_no_rows }
import ./double_loop {
  breaks, count_among, count_kept, holds, matches, number_of_pairs, pairs, supports,
}
import ./frequencies { Frequencies }
import ./patterns { Lead, Term, without_lead }
import ./row_masks { is_rising }
import ./sheets { Sheet }

part proofs/runs

// The runs of two or more rows, longest first. Run i is `rows[bounds[i]..bounds[i + 1]]`.
pub type Runs {
  pub readonly rows: List<u32>,
  pub readonly bounds: List<u32>,
  pub readonly long_count: Size,  // This many runs are long, and the rest are short.
  pub readonly pair_count: Int,
  index_of: Codes = Codes(0, 0),  // Which run has each code, if any does.
}
  claim @bounds.size >= 1 and never_falls(@bounds) and @bounds[@bounds.size - 1] == @rows.size
  claim @long_count < @bounds.size
  claim every i in @long_count..@bounds.size - 1 { @bounds[i + 1] - @bounds[i] <= max_short_size }
  claim @pair_count == pairs_within(@bounds, @bounds.size - 1)

pub fn Runs.count(self) -> Size { @bounds.size - 1 }

pub fn Runs.run(self, index: Int) -> [u32] { @rows[@bounds[index]..@bounds[index + 1]] }

// What `run` returns, for any index.
pub spec fn Runs.members(self, index: Int) -> [u32] {
  if not (0 <= index < @bounds.size - 1) { return [] }
  (start, end) = (@bounds[index], @bounds[index + 1])
  if start <= end <= @rows.size { @rows[start..end] } else { [] }
}

// The matching pairs within each of the runs `start..end`.
pub spec fn Runs.matches_in(self, columns: [Column], terms: [Term], start: Int, end: Int) -> Int {
  claim result >= 0

  range_list(start, end).sum(index => count_among(columns, terms, @members(index)))
}

// Each value that's repeated in the column has a run, which has just its rows.
pub spec fn Runs.groups(self, column: Column) -> Bool {
  opaque
  (every code in 1..=column.distinct_count {
    rows = rows_with(column.codes, code, column.row_count)
    rows.size < 2 or @members(@index_of.code(code)) == rows
  })
    and every index in 0..@count() {
      code = @code_of(column, index)
      code != 0
        and @index_of.code(code) == index
        and @members(index) == rows_with(column.codes, code, column.row_count)
    }
}

pub spec fn Runs.code_of(self, column: Column, index: Int) -> Int {
  column.codes.code(@members(index).first() else 0)
}

pub fn pairs_among(count: Int) -> Int { count * (count - 1) / 2 }

// A short run has at most this many rows. Tests choose less, so that small tables have long runs.
pub const max_short_size = 256
pub type ShortSize = Int where 1 <= it <= max_short_size

fn runs_of(take rows: List<u32>, take bounds: List<u32>, short_size: ShortSize) -> Runs {
  proved require bounds.size >= 1, never_falls(bounds), bounds[bounds.size - 1] == rows.size
  proved require is_longest_first(bounds)
  claim result.rows == rows and result.bounds == bounds

  var long_count: Size = 0, pair_count = 0
  for i in 1..bounds.size {
    size = Int(bounds[i] - bounds[i - 1])
    long_count += Int(size > short_size)
    pair_count += pairs_among(size)
  }

  Runs { rows, bounds, long_count, pair_count }
}

// Both come from one count of the column's codes.
pub data SortedColumn { runs: Runs, frequencies: Frequencies }

fn sort_column(column: Column, short_size: ShortSize) -> SortedColumn {
  claim result.runs.groups(column) and result.frequencies.are_of(column)
  claim every row in result.runs.rows { row < column.row_count }

  var sizes = column.codes.histogram(column.distinct_count + 1)
  frequencies = Frequencies.of(column, sizes)
  repeated = repeated_codes(sizes)
  bounds = bounds_of(sizes, repeated)
  var next = take sizes
  var runs = runs_of(place_rows(column, repeated, bounds, edit next), bounds, short_size)
  runs.index_of = index_of(repeated, next)
  prove every i, code in repeated {
    runs.members(i) == rows_with(column.codes, code, column.row_count)
      and runs.members(i).size >= 2
      and runs.code_of(column, i) == code
  } by {
    padding_has_no_rows(column, code)
  }

  prove every code in 1..=column.distinct_count {
    rows = rows_with(column.codes, code, column.row_count)
    rows.size < 2 or any listed in repeated { listed == code }
  }

  SortedColumn { runs, frequencies }
}

// Returns the codes that two or more rows have, commonest first.
fn repeated_codes(sizes: [u32]) -> List<u32> {
  claim is_distinct(result)
  claim every code in result { 1 <= code < sizes.size and sizes[code] >= 2 }
  claim every j in 0..result.size {
    every i in 0..j { sizes[result[i]] >= sizes[result[j]] }
  }

  claim every code in 1..sizes.size {
    sizes[code] < 2 or any listed in result { listed == code }
  }

  var repeated = List<u32>()
  for code in 1..sizes.size {
    invariant is_distinct(repeated) and every listed in repeated { 1 <= listed < code }

    if sizes[code] >= 2 { repeated.push(u32(code)) }
  }

  repeated.sort_by_int(code => -Int(sizes[code]))
  repeated
}

fn bounds_of(sizes: [u32], repeated: [u32]) -> List<u32> {
  claim result.size == repeated.size + 1 and result[0] == 0 and never_falls(result)
  claim every i, code in repeated {
    code < sizes.size and result[i + 1] == result[i] + sizes[code]
  }

  var bounds: List<u32> = [0]
  for code in repeated { bounds.push(bounds[bounds.size - 1] + sizes[code]) }
  bounds
}

// Returns the rows of each run in turn. `next` is scratch space, with an entry for each code.
fn place_rows(column: Column, repeated: [u32], bounds: [u32], edit next: [u32]) -> List<u32> {
  proved require bounds.size == repeated.size + 1, never_falls(bounds), is_distinct(repeated)
  proved require every code in repeated { code != 0 }, bounds[0] == 0
  proved require every i, code in repeated {
    code < next.size
      and bounds[i + 1] == bounds[i] + rows_with(column.codes, code, column.codes.size()).size
  }

  claim result.size == bounds[repeated.size]
  claim every row in result { row < column.row_count }
  claim every i, code in repeated {
    result[bounds[i]..bounds[i + 1]] == rows_with(column.codes, code, column.codes.size())
  }

  prove column.row_count > 0 or bounds[repeated.size] == 0 by {
    if column.row_count == 0 {
      prove every i, code in repeated { bounds[i + 1] == bounds[i] } by {
        padding_has_no_rows(column, code)
      }

      prove every i in 0..bounds.size { bounds[i] == 0 }
    }
  }

  // A row that's in no run is written to a spare place at the end, which saves a branch.
  spare = bounds[bounds.size - 1]
  var rows = List.filled(Int(spare) + 1, u32(0))
  next.fill(spare)
  for i, code in repeated {
    invariant every j in 0..i { next[repeated[j]] == bounds[j] }
    invariant every other, at in next {
      at == spare or any listed in repeated { listed == other }
    }

    next[code] = bounds[i]
  }

  column.codes.each((row, code) => {
    invariant every at in 0..spare { rows[at] < column.row_count }
    invariant every other, at in next {
      at == spare or any listed in repeated { listed == other }
    }

    invariant every i, listed in repeated {
      placed = rows_with(column.codes, listed, row)
      next[listed] == bounds[i] + placed.size
        and next[listed] <= bounds[i + 1]
        and every k, each in placed { rows[bounds[i] + k] == each }
    }

    proof more_rows_with(column.codes, code, row + 1, column.codes.size())
    at = next[code]
    rows[at] = u32(row)
    next[code] = at + u32(Int(at != spare))
  })

  rows.truncate(spare)
  rows
}

// Returns each repeated code's place in their list. `places` is scratch space, as above.
fn index_of(repeated: [u32], take places: List<u32>) -> Codes {
  proved require is_distinct(repeated)
  claim every i, code in repeated { result.code(code) == i }

  places.fill(0)
  for i, code in repeated { places[code] = u32(i) }

  var index = Codes(0, 0)
  index.extend(places, repeated.size)
  index
}

// A table with the runs of each column, and one run that has every row.
pub type Sorted {
  pub readonly columns: [Column],
  pub readonly row_count: Size,
  pub readonly by_column: List<SortedColumn>,
  whole_table: Runs,
}
  claim @by_column.size == @columns.size
  claim every i, column in @columns {
    column.row_count == @row_count and @by_column[i].runs.groups(column)
  }
  claim every i, column in @columns { @by_column[i].frequencies.are_of(column) }
  claim @whole_table.count() == 1
  claim @whole_table.members(0) == range_list(0, @row_count)
  claim are_in_table(@columns, @whole_table.rows)
  claim every each in @by_column { are_in_table(@columns, each.runs.rows) }

pub fn Sorted.new(sheet: Sheet, short_size: ShortSize = max_short_size) -> Sorted {
  require sheet.columns.all(column => column.row_count == sheet.row_count())
  claim identical(result.columns, sheet.columns) and result.row_count == sheet.row_count()

  row_count = sheet.row_count()
  (by_column, whole_table) = parallel.both_complete(
    () => parallel.map(sheet.columns, column => sort_column(column, short_size)),
    () => runs_of(List.filled_by(row_count, row => u32(row)), [0, u32(row_count)], short_size),
  )

  Sorted { columns: sheet.columns, row_count, by_column, whole_table }
}

pub fn Sorted.runs_for(self, lead: Lead) -> read Runs {
  match lead {
    :column(i) => @by_column[i].runs
    :whole_table => @whole_table
  }
}

pub spec fn Sorted.has_lead(self, lead: Lead) -> Bool {
  if lead is :column(i) { i < @columns.size } else { true }
}

pub fn Sorted.frequencies(self, column: Size) -> Frequencies {
  require column < @columns.size
  claim result.are_of(@columns[column])

  @by_column[column].frequencies
}

pub spec fn Sorted.can_lead(self, lead: Lead, pattern: [Term]) -> Bool {
  pattern.all(term => term.column < @columns.size)
    and (lead is :whole_table or any term in pattern { term.is_given(lead) })
}

// How many of the table's pairs match a pattern, by the plain double loop.
pub spec fn Sorted.matches_of(self, pattern: [Term]) -> Int {
  count_among(@columns, pattern, range_list(0, @row_count))
}

pub spec fn Sorted.supporting(self, conditions: [Term], breach: Term) -> Int {
  claim result >= 0

  pairs(range_list(0, @row_count))
    .count(pair => supports(@columns, conditions, breach, pair.0, pair.1))
}

pub spec fn Sorted.violating(self, conditions: [Term], breach: Term) -> Int {
  claim result >= 0

  pairs(range_list(0, @row_count))
    .count(pair => breaks(@columns, conditions, breach, pair.0, pair.1))
}

// The pairs in the lead's short runs that match the pattern, and those in its long runs.
pub spec fn Sorted.short_matches(self, lead: Lead, pattern: [Term]) -> Int {
  if not @has_lead(lead) { return 0 }
  runs = @runs_for(lead)
  runs.matches_in(@columns, pattern, runs.long_count, runs.count())
}

pub spec fn Sorted.long_matches(self, lead: Lead, pattern: [Term]) -> Int {
  if not @has_lead(lead) { return 0 }
  runs = @runs_for(lead)
  runs.matches_in(@columns, pattern, 0, runs.long_count)
}

// Returns which runs to search for a pattern: those with the fewest pairs that hold all its
// matches.
pub fn Sorted.lead(self, pattern: [Term]) -> Lead {
  require pattern.all(term => term.column < @columns.size)
  claim @can_lead(result, pattern)

  var lead = Lead.whole_table, fewest = @whole_table.pair_count
  for term in pattern {
    if term.relation == :equal and @by_column[term.column].runs.pair_count <= fewest {
      (lead, fewest) = (:column(term.column), @by_column[term.column].runs.pair_count)
    }
  }

  lead
}

// Returns the lead's run that has this row, or no rows if it's in none.
pub fn Sorted.run_with(self, lead: Lead, row: Size) -> [u32] {
  claim @is_run_with(lead, row, result) and is_rising(result)

  :column(i) = lead else return @whole_table.run(0)
  (runs, column) = (@by_column[i].runs, @columns[i])
  proof unfold runs.groups(column)
  code = column.codes.at(row)
  run = if runs.count() > 0 { runs.run(runs.index_of.at(code)) } else { runs.rows[..0] }
  if run.first() is some(first) and column.codes.at(first) == code { run } else { run[..0] }
}

pub spec fn Sorted.is_run_with(self, lead: Lead, row: Int, run: [u32]) -> Bool {
  :column(i) = lead else return run == range_list(0, @row_count)
  column = @columns.get(i) else return false
  code = column.codes.code(row)
  rows = rows_with(column.codes, code, @row_count)
  (code != 0 and run == rows) or (run.is_empty() and (code == 0 or rows.size < 2))
}
