// Merges the records that the rules picked into one list, with a line for each record to check.
import ./blame { Culprit, Explained, covers_all }
import ./columns { Column }
import ./double_loop { breaks, pairs }

part proofs/worklist

// Rules are counted from 0 here.
pub data Worklist { lines: List<Line>, left_out: List<Size> }

// `pick` is the record as its chief rule picked it, and `out_of` is that rule's exceptions.
// `picked_by` has every rule that picked it, in order.
pub data Line { rule: Size, pick: Culprit, out_of: Int, picked_by: List<Size> }

// What reviewers rely on, in terms of the plain double loop.
pub spec fn Worklist.is_true_of(
  self,
  columns: [Column],
  row_count: Int,
  rules: [Explained],
  is_cleared: [Bool],
) -> Bool {
  (every i, explained in rules {
    rule = explained.finding.rule
    @left_out.has(i) or every pair in pairs(range_list(0, row_count)) {
      not breaks(columns, rule.conditions, rule.breach, pair.0, pair.1)
        or is_handled(@lines, is_cleared, pair.0)
        or is_handled(@lines, is_cleared, pair.1)
    }
  })
    and @lines.all_distinct(line => line.pick.row)
    and every line in @lines {
      is_cleared.get(line.pick.row) == false and line.is_true_of(columns, row_count, rules)
    }
}

spec fn is_handled(lines: [Line], is_cleared: [Bool], row: Int) -> Bool {
  is_cleared.get(row) == true or any line in lines { line.pick.row == row }
}

// The line has two of the table's rows that break its rule, and that rule's own counts.
spec fn Line.is_true_of(self, columns: [Column], row_count: Int, rules: [Explained]) -> Bool {
  explained = rules.get(@rule) else return false
  (rule, row, partner) = (explained.finding.rule, @pick.row, @pick.partner)
  row < row_count
    and partner < row_count
    and row != partner
    and breaks(columns, rule.conditions, rule.breach, row, partner)
    and @is_from(rules)
}

// How many records a rule may pick, unless the user says otherwise.
pub fn usual_limit(row_count: Size) -> Size { max(row_count * 2 / 100, 10) }

// A rule is left out if its records don't account for all of its exceptions.
pub fn Worklist.new(rules: [Explained], is_cleared: [Bool]) -> Worklist {
  claim result.merges(rules, is_cleared)

  var by_row = Map<Size, Line>(), left_out = List<Size>()
  for rule, explained in rules {
    invariant are_lines_from(by_row, rules, is_cleared)
    invariant every i in left_out { i < rule }
    invariant every i, earlier in rules[..rule] {
      left_out.has(i) == falls_short(earlier)
        and (falls_short(earlier) or has_picks(by_row, earlier.culprits, is_cleared))
    }

    out_of = explained.finding.violating
    if explained.covered() < out_of {
      left_out.push(rule)
      continue
    }

    spec before = by_row
    for done, pick in explained.culprits {
      invariant are_lines_from(by_row, rules, is_cleared)
        and has_picks(by_row, explained.culprits[..done], is_cleared)
      invariant every row, _ in before { by_row.has(row) }

      if not is_cleared[pick.row] { add(edit by_row, Line { rule, pick, out_of, picked_by: [] }) }
    }
  }

  var lines = by_row.values()
  lines.sort_with((one, other) => one.comes_before(other))
  Worklist { lines, left_out }
}

// Rules are added in order, so on a tie the lowest numbered stays the chief.
fn add(edit by_row: Map<Size, Line>, new: Line) {
  edit line = by_row.get_or_insert(new.pick.row, new)
  if new.has_higher_share(line) { line = Line { ..new, picked_by: line.picked_by } }
  line.picked_by.push(new.rule)
}

fn Line.has_higher_share(self, other: Line) -> Bool {
  i128(@pick.pairs) * other.out_of > i128(other.pick.pairs) * @out_of
}

fn Line.comes_before(self, other: Line) -> Bool {
  @has_higher_share(other) or (not other.has_higher_share(self) and @pick.row < other.pick.row)
}
