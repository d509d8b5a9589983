part of worklist

spec fn falls_short(explained: Explained) -> Bool {
  explained.culprits.sum(pick => pick.pairs) < explained.finding.violating
}

spec fn Line.is_from(self, rules: [Explained]) -> Bool {
  rules.get(@rule) is some(explained)
    and not falls_short(explained)
    and explained.culprits.has(@pick)
    and @out_of == explained.finding.violating
}

spec fn are_lines_from(by_row: Map<Size, Line>, rules: [Explained], is_cleared: [Bool]) -> Bool {
  every row, line in by_row {
    line.pick.row == row and is_cleared.get(row) == false and line.is_from(rules)
  }
}

spec fn has_picks(by_row: Map<Size, Line>, picks: [Culprit], is_cleared: [Bool]) -> Bool {
  every pick in picks { is_cleared.get(pick.row) == true or by_row.has(pick.row) }
}

// There's one line for each record that a rule in use picked, unless it's cleared.
pub spec fn Worklist.merges(self, rules: [Explained], is_cleared: [Bool]) -> Bool {
  (every i, explained in rules {
    @left_out.has(i) == falls_short(explained)
      and (falls_short(explained)
        or every pick in explained.culprits { is_handled(@lines, is_cleared, pick.row) })
  })
    and @lines.all_distinct(line => line.pick.row)
    and every line in @lines {
      is_cleared.get(line.pick.row) == false and line.is_from(rules)
    }
}

pub proof fn merged_is_true(
  list: Worklist,
  columns: [Column],
  row_count: Int,
  rules: [Explained],
  is_cleared: [Bool],
) {
  require list.merges(rules, is_cleared),
    every explained in rules { explained.is_true_of(columns, row_count) }
  claim list.is_true_of(columns, row_count, rules, is_cleared)

  prove every i, explained in rules {
    rule = explained.finding.rule
    list.left_out.has(i) or every pair in pairs(range_list(0, row_count)) {
      not breaks(columns, rule.conditions, rule.breach, pair.0, pair.1)
        or is_handled(list.lines, is_cleared, pair.0)
        or is_handled(list.lines, is_cleared, pair.1)
    }
  } by {
    if not falls_short(explained) { covers_all(explained, columns, row_count) }
  }
}
