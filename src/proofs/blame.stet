part of blame

spec fn is_new(row: Int, above: [Culprit], other: Int) -> Bool {
  other != row and not is_listed(above, other)
}

proof fn conflicts_are_in_run(
  sorted: Sorted,
  forbidden: [Term],
  lead: Lead,
  run: [u32],
  row: Int,
  above: [Culprit],
) {
  require sorted.can_lead(lead, forbidden),
    sorted.is_run_with(lead, row, run),
    0 <= row < sorted.row_count

  spec conflicts = conflicts_of(sorted.columns, sorted.row_count, forbidden, row, above)
  claim conflicts.size == run
    .filter(other => matches(sorted.columns, forbidden, row, other))
    .count(other => is_new(row, above, other))

  if lead is :column(i) {
    code = code_at(sorted.columns, i, row)
    rows = rows_with(sorted.columns[i].codes, code, sorted.row_count)
    prove every other in 0..sorted.row_count {
      if matches(sorted.columns, forbidden, row, other) {
        code != 0 and sorted.columns[i].codes.code(other) == code
      }
    }

    prove conflicts.size == rows.count(
      other => is_new(row, above, other) and matches(sorted.columns, forbidden, row, other)
    )
    if conflicts.first() is some(other) {
      prove other != row and matches(sorted.columns, forbidden, row, other)
      two_rows_with(sorted.columns[i].codes, sorted.row_count, row, other)
    }
  }
}

// Each pair is counted for just one culprit. So if those add up to all of the exceptions, every
// exception has a culprit in it.
pub proof fn covers_all(explained: Explained, columns: [Column], row_count: Int) {
  require explained.is_true_of(columns, row_count)
  require explained.culprits.sum(culprit => culprit.pairs) >= explained.finding.violating

  spec rule = explained.finding.rule
  claim every pair in pairs(range_list(0, row_count)) {
    not breaks(columns, rule.conditions, rule.breach, pair.0, pair.1)
      or is_listed(explained.culprits, pair.0)
      or is_listed(explained.culprits, pair.1)
  }

  counted_once(
    columns,
    row_count,
    rule.conditions + [rule.breach],
    explained.culprits,
    explained.culprits.size,
  )
}

// The two rows match the pattern, and neither is one of the culprits.
spec fn is_left(
  columns: [Column],
  forbidden: [Term],
  culprits: [Culprit],
  one: Int,
  other: Int,
) -> Bool {
  matches(columns, forbidden, one, other)
    and not is_listed(culprits, one)
    and not is_listed(culprits, other)
}

proof fn counted_once(
  columns: [Column],
  row_count: Int,
  forbidden: [Term],
  culprits: [Culprit],
  count: Int,
) {
  require are_guilty(columns, row_count, forbidden, culprits), 0 <= count <= culprits.size

  spec all = pairs(range_list(0, row_count))
  claim culprits[..count].sum(culprit => culprit.pairs)
      + all.count(pair => is_left(columns, forbidden, culprits[..count], pair.0, pair.1))
    == all.count(pair => matches(columns, forbidden, pair.0, pair.1))

  decreases count

  if count == 0 { return }
  counted_once(columns, row_count, forbidden, culprits, count - 1)
  (above, row) = (culprits[..count - 1], culprits[count - 1].row)
  pairs_with_row(0, row_count, row, (a, b) => is_left(columns, forbidden, above, a, b))
  prove every other: Int {
    is_listed(culprits[..count], other) == (is_listed(above, other) or other == row)
  }

  prove all.count(pair => is_left(columns, forbidden, above, pair.0, pair.1))
    == all.count(pair => is_left(columns, forbidden, culprits[..count], pair.0, pair.1))
      + all.count(
        pair => (pair.0 == row or pair.1 == row)
          and is_left(columns, forbidden, above, pair.0, pair.1)
      )
  prove conflicts_of(columns, row_count, forbidden, row, above).size
    == range_list(0, row_count)
      .count(other => other != row and is_left(columns, forbidden, above, row, other))
}

proof fn pairs_with_row(start: Int, end: Int, row: Int, passes: fn(Int, Int) -> Bool) {
  require row < end, every other in start..end { passes(row, other) == passes(other, row) }
  claim pairs(range_list(start, end))
      .count(pair => (pair.0 == row or pair.1 == row) and passes(pair.0, pair.1))
    == if row < start {
      0
    } else {
      range_list(start, end).count(other => other != row and passes(row, other))
    }

  decreases end - start

  if start >= end { return }
  pairs_with_row(start + 1, end, row, passes)
  rest = range_list(start + 1, end)
  prove range_list(start, end)[1..] == rest
  prove pairs(range_list(start, end)) == rest.map(other => (start, other)) + pairs(rest)
  prove rest
      .map(other => (start, other))
      .count(pair => (pair.0 == row or pair.1 == row) and passes(pair.0, pair.1))
    == rest.count(other => (start == row or other == row) and passes(start, other))
  only_row(start + 1, end, row, other => passes(start, other))
  prove range_list(start, end) == [start] + rest
}

proof fn only_row(start: Int, end: Int, row: Int, passes: fn(Int) -> Bool) {
  claim range_list(start, end).count(other => other == row and passes(other))
    == Int(start <= row < end and passes(row))
  decreases end - start

  if start < end { only_row(start, end - 1, row, passes) }
}
