import ./patterns { Relation }

fn said(conditions: [(Size, Relation)], column: Size, relation: Relation) -> Text {
  sheet = sheets.read("region,plan,seats,start,price\na,b,1,2026-01-31,2\n")
  terms = conditions.map(((at, how)) => Term { column: at, relation: how })
  sentence(sheet, Rule { conditions: terms, breach: Term { column, relation } })
}

test "each shape of rule has its sentence" {
  expect said([], 0, :unequal) == "All rows have the same region."
  expect said([], 3, :equal) == "No two rows have the same start."
  expect said([(0, :equal), (1, :equal), (2, :equal)], 4, :unequal)
    == "Rows with the same region, plan and seats have the same price."
  expect said([(1, :equal)], 3, :equal) == "Rows with the same plan never have the same start."
  expect said([(0, :equal), (2, :greater)], 4, :greater)
    == "Of two rows with the same region, the one with the higher seats never has the higher price."
  expect said([(2, :greater), (3, :smaller)], 4, :smaller)
    == "Of two rows, the one with the higher seats and the earlier start never has the lower price."
}
