import ./samples { random_grid, sheet_of }

test "the counts that are worked out are those that counting gives" {
  sheet = sheet_of(random_grid(7, 90, [3, 4, 20, 30]), 4)
  sorted = Sorted(sheet)
  var terms = List<Term>(), all = List<Pattern>()
  for column in 0..4 {
    for relation in Relation.all { terms.push(Term { column, relation }) }
  }

  for first in terms {
    all.push([first])
    for second in terms {
      if first.column != second.column { all.push([first, second]) }
    }
  }

  census = Census(sorted, 2)
  expect all.map(pattern => census.count(pattern)) == counting.count_pairs(sorted, all)
}
