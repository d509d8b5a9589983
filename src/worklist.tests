import ./findings { Finding }
import ./patterns { Term }
import ./rules { Rule }

// A rule with this many exceptions, and each row that it picked with its pairs.
fn picked(violating: Int, picks: [(Size, Int)]) -> Explained {
  rule = Rule { conditions: [], breach: Term { column: 0, relation: :unequal } }
  Explained {
    finding: Finding { rule, supporting: 1, violating },
    culprits: picks.map(((row, pairs)) => Culprit { row, pairs, partner: 99 }),
  }
}

fn merged(rules: [Explained], cleared: [Int] = []) -> Worklist {
  Worklist(rules, List.filled_by(100, row => cleared.has(row)))
}

fn rows_and_rules(worklist: Worklist) -> List<(Size, Size)> {
  worklist.lines.map(line => (line.pick.row, line.rule))
}

test "the limit is 2% of the rows, rounded down, but at least 10" {
  expect [0, 549, 550, 100_049].map(row_count => usual_limit(row_count)) == [10, 10, 11, 2000]
}

test "a record's chief rule is where its share is highest, and not its pairs" {
  worklist = merged([picked(100, [(1, 60), (2, 40)]), picked(4, [(2, 3), (3, 1)])])
  expect rows_and_rules(worklist) == [(2, 1), (1, 0), (3, 1)]
  expect worklist.lines.map(line => line.picked_by) == [[0, 1], [0], [1]]
}

test "equal shares go to the lowest numbered rule, and then by row" {
  worklist = merged([picked(2, [(5, 1), (7, 1)]), picked(6, [(7, 3), (4, 3)])])
  expect rows_and_rules(worklist) == [(4, 1), (5, 0), (7, 0)]
}

test "shares that a float would take as equal are told apart" {
  n = 1 << 40
  worklist = merged([picked(n, [(1, n - 1), (2, 1)]), picked(n + 1, [(1, n), (3, 1)])])
  expect rows_and_rules(worklist) == [(1, 1), (2, 0), (3, 1)]
}

test "a rule whose records fall short is left out whole, and one that's never broken isn't" {
  worklist = merged([picked(0, []), picked(9, [(1, 7), (2, 1)]), picked(3, [(2, 3)])])
  expect worklist.left_out == [1] and rows_and_rules(worklist) == [(2, 2)]
  expect worklist.lines[0].picked_by == [2]
}

test "a cleared record counts towards its rule, but gets no line" {
  worklist = merged([picked(9, [(1, 7), (2, 2)]), picked(3, [(1, 3)])], cleared: [1])
  expect worklist.left_out == [] and rows_and_rules(worklist) == [(2, 0)]
}
