part of runs

spec fn is_distinct(codes: [u32]) -> Bool {
  every j in 0..codes.size {
    every i in 0..j { codes[i] != codes[j] }
  }
}

spec fn never_falls(bounds: [u32]) -> Bool {
  every j in 0..bounds.size {
    every i in 0..j { bounds[i] <= bounds[j] }
  }
}

proof fn padding_has_no_rows(column: Column, code: Int) {
  require code != 0
  claim rows_with(column.codes, code, column.codes.size())
    == rows_with(column.codes, code, column.row_count)

  range_list_join(0, column.row_count, column.codes.size())
}

spec fn is_longest_first(bounds: [u32]) -> Bool {
  every j in 0..bounds.size - 1 {
    every i in 0..j { bounds[i + 1] - bounds[i] >= bounds[j + 1] - bounds[j] }
  }
}

// The pairs within the first `count` runs.
spec fn pairs_within(bounds: [u32], count: Int) -> Int {
  if not (0 < count < bounds.size) { return 0 }
  size = bounds[count] - bounds[count - 1]
  pairs_within(bounds, count - 1) + size * (size - 1) / 2
}

// Within a run, the equality in its own column can be left out of a pattern.
pub proof fn lead_is_given(sorted: Sorted, lead: Size, pattern: [Term], index: Int) {
  require sorted.can_lead(lead, pattern)

  spec (run, rest) = (sorted.runs[lead].members(index), without_lead(pattern, lead))
  claim count_among(sorted.columns, rest, run) == count_among(sorted.columns, pattern, run)

  if lead < sorted.columns.size and not run.is_empty() {
    column = sorted.columns[lead]
    unfold sorted.runs[lead].groups(column)
    code = sorted.runs[lead].code_of(column, index)
    prove every row in run { code != 0 and code_at(sorted.columns, lead, row) == code }
  }

  prove every a in run {
    every b in run {
      holds(sorted.columns, rest, a, b) == holds(sorted.columns, pattern, a, b)
    }
  }
}

pub proof fn lead_is_always_given(sorted: Sorted, lead: Size, pattern: [Term]) {
  require sorted.can_lead(lead, pattern)
  claim sorted.short_matches(lead, without_lead(pattern, lead))
    == sorted.short_matches(lead, pattern)

  runs = sorted.runs[lead]
  prove every index in runs.long_count..runs.count() {
    count_among(sorted.columns, without_lead(pattern, lead), runs.members(index))
      == count_among(sorted.columns, pattern, runs.members(index))
  } by {
    lead_is_given(sorted, lead, pattern, index)
  }
}

pub proof fn run_rises(sorted: Sorted, lead: Int, index: Int) {
  require 0 <= lead < sorted.runs.size
  claim is_rising(sorted.runs[lead].members(index))

  if lead < sorted.columns.size { unfold sorted.runs[lead].groups(sorted.columns[lead]) }
}
