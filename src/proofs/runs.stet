part of runs

spec fn is_distinct(codes: [u32]) -> Bool {
  every j in 0..codes.size {
    every i in 0..j { codes[i] != codes[j] }
  }
}

spec fn never_falls(bounds: [u32]) -> Bool {
  every j in 0..bounds.size {
    every i in 0..j { bounds[i] <= bounds[j] }
  }
}

spec fn is_longest_first(bounds: [u32]) -> Bool {
  every j in 0..bounds.size - 1 {
    every i in 0..j { bounds[i + 1] - bounds[i] >= bounds[j + 1] - bounds[j] }
  }
}

// The pairs within the first `count` runs.
spec fn pairs_within(bounds: [u32], count: Int) -> Int {
  if not (0 < count < bounds.size) { return 0 }
  size = bounds[count] - bounds[count - 1]
  pairs_within(bounds, count - 1) + size * (size - 1) / 2
}

// Within a run, the equality in its own column can be left out of a pattern.
pub proof fn lead_is_given(sorted: Sorted, lead: Lead, pattern: [Term], index: Int) {
  require sorted.can_lead(lead, pattern)

  spec (run, rest) = (sorted.runs_for(lead).members(index), without_lead(pattern, lead))
  claim count_among(sorted.columns, rest, run) == count_among(sorted.columns, pattern, run)

  if lead is :column(i) and not run.is_empty() {
    unfold sorted.by_column[i].runs.groups(sorted.columns[i])
  }

  prove every a in run {
    every b in run {
      holds(sorted.columns, rest, a, b) == holds(sorted.columns, pattern, a, b)
    }
  }
}

pub spec fn Sorted.is_split_by(self, lead: Lead, pattern: [Term]) -> Bool {
  rest = without_lead(pattern, lead)
  @matches_of(pattern) == @short_matches(lead, rest) + @long_matches(lead, rest)
}

// All of a pattern's matches are within the runs of its lead.
pub proof fn runs_have_all_matches(sorted: Sorted, lead: Lead, pattern: [Term]) {
  require sorted.can_lead(lead, pattern)
  claim sorted.is_split_by(lead, pattern)

  (runs, rest) = (sorted.runs_for(lead), without_lead(pattern, lead))
  prove every index in 0..runs.count() {
    count_among(sorted.columns, rest, runs.members(index))
      == count_among(sorted.columns, pattern, runs.members(index))
  } by {
    lead_is_given(sorted, lead, pattern, index)
  }

  if lead is :column(i) { all_runs(sorted, i, pattern) }
}

spec fn run_of(runs: Runs, column: Column, row: Int) -> Int {
  runs.index_of.code(column.codes.code(row))
}

proof fn match_is_in_run(sorted: Sorted, lead: Size, pattern: [Term], one: Int, other: Int) {
  require lead < sorted.columns.size,
    sorted.can_lead(:column(lead), pattern),
    0 <= one < other < sorted.row_count
  require matches(sorted.columns, pattern, one, other)

  spec (runs, column) = (sorted.by_column[lead].runs, sorted.columns[lead])
  claim column.codes.code(one) == column.codes.code(other)
    and run_of(runs, column, one) < runs.count()
  claim runs.code_of(column, run_of(runs, column, one)) == column.codes.code(one)

  code = column.codes.code(one)
  prove code == column.codes.code(other) and 1 <= code <= column.distinct_count
  two_rows_with(column.codes, sorted.row_count, one, other)
  unfold runs.groups(column)
}

proof fn pairs_rise(from: Int, to: Int) {
  claim every pair in pairs(range_list(from, to)) { from <= pair.0 < pair.1 < to }
  decreases to - from

  if from < to { pairs_rise(from + 1, to) }
}

spec fn is_match_before(
  sorted: Sorted,
  runs: Runs,
  column: Column,
  pattern: [Term],
  end: Int,
  pair: (Int, Int),
) -> Bool {
  matches(sorted.columns, pattern, pair.0, pair.1) and run_of(runs, column, pair.0) < end
}

proof fn first_runs(sorted: Sorted, lead: Size, pattern: [Term], end: Int) {
  require lead < sorted.columns.size,
    sorted.can_lead(:column(lead), pattern),
    0 <= end <= sorted.by_column[lead].runs.count()
  claim sorted.by_column[lead].runs.matches_in(sorted.columns, pattern, 0, end)
    == pairs(range_list(0, sorted.row_count)).count(
      pair => is_match_before(
        sorted,
        sorted.by_column[lead].runs,
        sorted.columns[lead],
        pattern,
        end,
        pair,
      )
    )

  if end == 0 { return }
  (runs, column, all) =
    (sorted.by_column[lead].runs, sorted.columns[lead], range_list(0, sorted.row_count))
  (codes, code) = (column.codes, runs.code_of(column, end - 1))
  first_runs(sorted, lead, pattern, end - 1)
  prove runs.members(end - 1) == rows_with(codes, code, sorted.row_count)
    and runs.index_of.code(code) == end - 1

  count_kept(sorted.columns, pattern, all, row => codes.code(row) == code)
  pairs_rise(0, sorted.row_count)
  prove every pair in pairs(all) {
    Int(is_match_before(sorted, runs, column, pattern, end, pair))
      == Int(is_match_before(sorted, runs, column, pattern, end - 1, pair)) + Int(
        codes.code(pair.0) == code
          and codes.code(pair.1) == code
          and matches(sorted.columns, pattern, pair.0, pair.1)
      )
  } by {
    if matches(sorted.columns, pattern, pair.0, pair.1) {
      match_is_in_run(sorted, lead, pattern, pair.0, pair.1)
    }
  }
}

proof fn all_runs(sorted: Sorted, lead: Size, pattern: [Term]) {
  require lead < sorted.columns.size, sorted.can_lead(:column(lead), pattern)
  claim sorted.by_column[lead].runs.matches_in(
    sorted.columns,
    pattern,
    0,
    sorted.by_column[lead].runs.count(),
  ) == sorted.matches_of(pattern)

  (runs, column) = (sorted.by_column[lead].runs, sorted.columns[lead])
  first_runs(sorted, lead, pattern, runs.count())
  pairs_rise(0, sorted.row_count)
  prove every pair in pairs(range_list(0, sorted.row_count)) {
    is_match_before(sorted, runs, column, pattern, runs.count(), pair)
      == matches(sorted.columns, pattern, pair.0, pair.1)
  } by {
    if matches(sorted.columns, pattern, pair.0, pair.1) {
      match_is_in_run(sorted, lead, pattern, pair.0, pair.1)
    }
  }
}

pub proof fn run_rises(sorted: Sorted, lead: Lead, index: Int) {
  require sorted.has_lead(lead)
  claim is_rising(sorted.runs_for(lead).members(index))

  if lead is :column(i) { unfold sorted.by_column[i].runs.groups(sorted.columns[i]) }
}

pub proof fn equal_pairs_are_in_runs(sorted: Sorted, column: Size) {
  require column < sorted.columns.size
  claim sorted.matches_of([Term { column, relation: :equal }])
    == sorted.by_column[column].runs.pair_count

  (runs, pattern) = (sorted.by_column[column].runs, [Term { column, relation: :equal }])
  runs_have_all_matches(sorted, :column(column), pattern)
  every_pair_matches(sorted.columns, runs, runs.count())
}

proof fn every_pair_matches(columns: [Column], runs: Runs, count: Int) {
  require 0 <= count <= runs.count()
  claim runs.matches_in(columns, [], 0, count) == pairs_within(runs.bounds, count)

  if count > 0 {
    run = runs.members(count - 1)
    every_pair_matches(columns, runs, count - 1)
    number_of_pairs(run)
    prove count_among(columns, [], run) == pairs(run).size
      and run.size == runs.bounds[count] - runs.bounds[count - 1]
  }
}
