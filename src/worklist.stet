// Merges the records that the rules picked into one list, with a line for each record to check.
import ./blame { Culprit, Explained }

// Rules are counted from 0 here.
pub data Worklist { lines: List<Line>, left_out: List<Size> }

// `pick` is the record as its chief rule picked it, and `out_of` is that rule's exceptions.
// `picked_by` has every rule that picked it, in order.
pub data Line { rule: Size, pick: Culprit, out_of: Int, picked_by: List<Size> }

// How many records a rule may pick, unless the user says otherwise.
pub fn usual_limit(row_count: Size) -> Size { max(row_count * 2 / 100, 10) }

// A rule is left out if its records don't account for all of its exceptions.
pub fn Worklist.new(rules: [Explained], is_cleared: [Bool]) -> Worklist {
  var by_row = Map<Size, Line>(), left_out = List<Size>()
  for rule, explained in rules {
    out_of = explained.finding.violating
    if explained.covered() < out_of {
      left_out.push(rule)
      continue
    }

    for pick in explained.culprits {
      if not is_cleared[pick.row] { add(edit by_row, Line { rule, pick, out_of, picked_by: [] }) }
    }
  }

  var lines = by_row.values()
  lines.sort_with((one, other) => one.comes_before(other))
  Worklist { lines, left_out }
}

// Rules are added in order, so on a tie the lowest numbered stays the chief.
fn add(edit by_row: Map<Size, Line>, new: Line) {
  edit line = by_row.get_or_insert(new.pick.row, new)
  if new.has_higher_share(line) { line = Line { ..new, picked_by: line.picked_by } }
  line.picked_by.push(new.rule)
}

fn Line.has_higher_share(self, other: Line) -> Bool {
  i128(@pick.pairs) * other.out_of > i128(other.pick.pairs) * @out_of
}

fn Line.comes_before(self, other: Line) -> Bool {
  @has_higher_share(other) or (not other.has_higher_share(self) and @pick.row < other.pick.row)
}
