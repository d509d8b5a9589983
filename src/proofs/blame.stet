part of blame

spec fn is_new(row: Int, above: [Culprit], other: Int) -> Bool {
  other != row and not is_listed(above, other)
}

proof fn conflicts_are_in_run(
  sorted: Sorted,
  forbidden: [Term],
  lead: Size,
  run: [u32],
  row: Int,
  above: [Culprit],
) {
  require sorted.can_lead(lead, forbidden),
    sorted.is_run_with(lead, row, run),
    0 <= row < sorted.row_count

  spec conflicts = conflicts_of(sorted.columns, sorted.row_count, forbidden, row, above)
  claim conflicts.size == run
    .filter(other => matches(sorted.columns, forbidden, row, other))
    .count(other => is_new(row, above, other))

  if lead < sorted.columns.size {
    code = code_at(sorted.columns, lead, row)
    rows = rows_with(sorted.columns[lead].codes, code, sorted.row_count)
    prove every other in 0..sorted.row_count {
      if matches(sorted.columns, forbidden, row, other) {
        code != 0 and sorted.columns[lead].codes.code(other) == code
      }
    }

    prove conflicts.size == rows.count(
      other => is_new(row, above, other) and matches(sorted.columns, forbidden, row, other)
    )
    if conflicts.first() is some(other) {
      prove other != row and matches(sorted.columns, forbidden, row, other)
      two_rows_with(sorted.columns[lead].codes, sorted.row_count, row, other)
    }
  }
}
