import ./patterns { Pattern, Relation }
import ./samples { Grid, sheet_of }

fn term(column: Size, relation: Relation) -> Term { Term { column, relation } }

test "the margin of a rule about an order is 5 times its crowd, and at least 20" {
  // The first two columns are flags with 26 ones each. In the third, 30 rows have the commonest
  // value, 3 have the highest, and 67 have none.
  grid: Grid = List.filled_by(100, row => [
    some(Int(row < 26)),
    some(Int(row >= 74)),
    if row < 33 { some(row / 30) } else { none },
  ])
  sheet = sheet_of(grid, 3)
  cases: List<(Pattern, Term, Int)> = [
    ([term(0, :greater)], term(1, :greater), 5 * 74),
    ([term(0, :greater)], term(1, :smaller), 5 * 26),
    ([term(0, :greater), term(2, :equal)], term(1, :greater), 5 * 30),
    ([term(0, :greater)], term(2, :smaller), 5 * 26),
    ([term(0, :equal)], term(1, :unequal), 20),
  ]

  for (conditions, breach, margin) in cases {
    expect margin_for(Sorted(sheet), Rule { conditions, breach }) == margin
  }

  distinct = sheet_of([[1, 1], [2, 2], [3, 3]], 2)
  rule = Rule { conditions: [term(0, :greater)], breach: term(1, :smaller) }
  expect margin_for(Sorted(distinct), rule) == 20
}
