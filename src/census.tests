import ./samples { random_grid, sheet_of }

test "the counts that are worked out are those that counting gives" {
  // The last column may follow the third, either way.
  var grid = random_grid(7, 90, [3, 4, 20, 30])
  slope = each(0, 10, -10)
  for edit row in grid {
    row[3] = row[3].map(value => value + slope * (row[2] else 0))
  }

  sheet = sheet_of(grid, 4)
  sorted = Sorted(sheet, each(4, runs.max_short_size))
  var terms = List<Term>(), all = List<Pattern>()
  for column in 0..4 {
    for relation in Relation.all { terms.push(Term { column, relation }) }
  }

  for first in terms {
    all.push([first])
    for second in terms {
      if first.column != second.column { all.push([first, second]) }
    }
  }

  var census = Census(sorted, 2)
  expected = counting.count_pairs(sorted, all)
  for i, pattern in all {
    (least, most) = census.bounds(pattern)
    expect least <= expected[i] <= most
  }

  census.add(all)
  expect all.map(pattern => census.count(pattern)) == expected
}
