// Sorts the rows by each column, so that those with the same value are together in a run. A pattern
// that needs equal values in a column can only match pairs within that column's runs.
import parallel
import ./codes { Codes }
import ./columns { Column }
import ./patterns { Term }
import ./sheets { Sheet }

// The runs of two or more rows, longest first. Run i is `rows[bounds[i]..bounds[i + 1]]`.
pub type Runs {
  pub readonly rows: List<u32>,
  pub readonly bounds: List<u32>,
  pub readonly long_count: Size,  // This many runs are long, and the rest are short.
  pub readonly pair_count: Int,
  index_of: Codes = Codes(0, 0),  // Which run has each code, if any does.
}

pub fn Runs.count(self) -> Size { @bounds.size - 1 }

pub fn Runs.run(self, index: Int) -> [u32] { @rows[@bounds[index]..@bounds[index + 1]] }

pub fn pairs_among(count: Int) -> Int { count * (count - 1) / 2 }

// A short run has at most this many rows. Tests choose less, so that small tables have long runs.
pub const max_short_size = 256
pub type ShortSize = Int where 1 <= it <= max_short_size

fn runs_of(take rows: List<u32>, take bounds: List<u32>, short_size: ShortSize) -> Runs {
  var long_count: Size = 0, pair_count = 0
  for i in 1..bounds.size {
    size = Int(bounds[i] - bounds[i - 1])
    long_count += Int(size > short_size)
    pair_count += pairs_among(size)
  }

  Runs { rows, bounds, long_count, pair_count }
}

fn sort_column(column: Column, short_size: ShortSize) -> Runs {
  var sizes = List.filled(column.distinct_count + 1, u32(0)), repeated = List<u32>()
  column.codes.each((_, code) => { sizes[code] += 1 })
  for code in 1..sizes.size {
    if sizes[code] >= 2 { repeated.push(u32(code)) }
  }

  repeated.sort_by_int(code => -Int(sizes[code]))
  var bounds: List<u32> = [0]
  for code in repeated { bounds.push(bounds[bounds.size - 1] + sizes[code]) }

  // A row that's in no run is written to a spare place at the end, which saves a branch.
  spare = bounds[bounds.size - 1]
  var next = take sizes, rows = List.filled(Int(spare) + 1, u32(0))
  next.fill(spare)
  for i, code in repeated { next[code] = bounds[i] }
  column.codes.each((row, code) => {
    at = next[code]
    rows[at] = u32(row)
    next[code] = at + u32(Int(at != spare))
  })

  rows.truncate(spare)
  var runs = runs_of(rows, bounds, short_size)
  next.fill(0)
  for i, code in repeated { next[code] = u32(i) }
  runs.index_of.extend(next, repeated.size)
  runs
}

// A table with the runs of each column, and after those, one run that has every row.
pub type Sorted {
  pub readonly columns: [Column],
  pub readonly row_count: Size,
  pub readonly runs: List<Runs>,
}

pub fn Sorted.new(sheet: Sheet, short_size: ShortSize = max_short_size) -> Sorted {
  row_count = sheet.row_count()
  runs = parallel.filled_by(sheet.columns.size + 1, i => {
    if sheet.columns.get(i) is some(column) { return sort_column(column, short_size) }
    runs_of(List.filled_by(row_count, row => u32(row)), [0, u32(row_count)], short_size)
  })

  Sorted { columns: sheet.columns, row_count, runs }
}

// Returns which runs to search for a pattern: those with the fewest pairs that hold all its
// matches.
pub fn Sorted.lead(self, pattern: [Term]) -> Size {
  var lead = @columns.size
  for term in pattern {
    if term.relation == :equal and @runs[term.column].pair_count <= @runs[lead].pair_count {
      lead = term.column
    }
  }

  lead
}

// Returns the lead's run that has this row, which has to be in one.
pub fn Sorted.run_with(self, lead: Size, row: Size) -> [u32] {
  runs = @runs[lead]
  runs.run(
    if @columns.get(lead) is some(column) { runs.index_of.at(column.codes.at(row)) } else { 0 }
  )
}
