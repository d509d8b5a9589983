import ./patterns { Relation, Term }
import ./samples { Grid, plain_matches, random_grid, sheet_of }

// The plain double loop, over the numbers themselves and not their ranks.
fn plain_count(grid: Grid, pattern: Pattern) -> Int {
  var count = 0
  for i in 0..grid.size {
    for j in 0..i { count += Int(plain_matches(pattern, grid[i], grid[j])) }
  }

  count
}

fn plain_partners(grid: Grid, pattern: Pattern) -> List<i32> {
  var partners = List.filled(grid.size, i32(0))
  for i in 0..grid.size {
    for j in 0..i {
      if plain_matches(pattern, grid[i], grid[j]) {
        (partners[i], partners[j]) = (partners[i] + 1, partners[j] + 1)
      }
    }
  }

  partners
}

// These make all runs long, or some, or as few as the program does.
const short_sizes: List<runs.ShortSize> = [1, 3, runs.max_short_size]

type Small = Int where -1 <= it <= 2
type Place = Int where 0 <= it < 3
type Terms = List<(Place, Relation)> where 1 <= it.size <= 4

fn pattern_of(terms: [(Place, Relation)]) -> Pattern {
  terms.map(((column, relation)) => Term { column, relation })
}

test "counts equal a plain double loop's" (rows: List<[Small?; 3]>, drawn: List<Terms>) {
  grid: Grid = rows.map(row => [row[0], row[1], row[2]])
  wanted = drawn.map(terms => pattern_of(terms))
  (sheet, expected) = (sheet_of(grid, 3), wanted.map(p => plain_count(grid, p)))
  for short_size in short_sizes {
    expect count_pairs(Sorted(sheet, short_size), wanted) == expected
  }
}

test "counts equal a plain double loop's, over several blocks" {
  grid = random_grid(2, each(511, 512, 513, 1030), [4, 2000, 300])
  wanted = [
    pattern_of([(1, :known)]),
    pattern_of([(0, :equal), (1, :greater), (2, :smaller)]),
    pattern_of([(2, :equal), (1, :unequal)]),
    pattern_of([(0, :equal), (1, :greater), (2, :greater)]),
  ]

  (sheet, expected) = (sheet_of(grid, 3), wanted[..].map(p => plain_count(grid, p)))
  for short_size in short_sizes {
    expect count_pairs(Sorted(sheet, short_size), wanted) == expected
  }
}

test "each row's partners are a plain loop's, and never itself" {
  grid = random_grid(4, 520, [4, 2000, 300])
  wanted = [
    pattern_of([(0, :equal)]),
    pattern_of([(0, :equal), (1, :greater), (2, :smaller)]),
    pattern_of([(2, :equal), (0, :equal), (1, :unequal)]),
  ]

  sheet = sheet_of(grid, 3)
  for pattern in wanted {
    expected = plain_partners(grid, pattern)
    for short_size in short_sizes {
      expect count_partners(Sorted(sheet, short_size), pattern) == expected
    }
  }
}

test "so are counts and partners where a long run has so many classes that it's dealt into piles" {
  // In the first two columns, about half the values are 0.
  var grid = random_grid(6, 1600, [1500, 4000, 9, 9])
  for edit row in grid {
    row[0] = row[0].map(value => max(value - 750, 0))
    row[1] = row[1].map(value => max(value - 2000, 0))
  }

  sheet = sheet_of(grid, 4)
  expect sheet.columns[1].distinct_count >= 512
  both = pattern_of([(0, :equal), (1, :equal)])
  orders = [Term { column: 2, relation: :greater }, Term { column: 3, relation: :smaller }]
  for pattern in [copy both, pattern_of([(0, :equal), (1, :unequal)]), both + orders] {
    expected = plain_partners(grid, pattern)
    expect count_partners(Sorted(sheet), pattern) == expected
    expect count_pairs(Sorted(sheet), [pattern]) == [expected.sum(count => Int(count)) / 2]
  }
}

test "a pattern right at its allowance is counted, and one just over it isn't" {
  sheet = sheet_of(random_grid(5, each(60, 700), [4, 9, 30]), 3)
  sorted = Sorted(sheet, each(short_sizes))
  var all = List<Pattern>()
  for first in Relation.all {
    for second in Relation.all {
      all.push(pattern_of([(0, first), (1, second)]))
      all.push(pattern_of([(0, first), (1, second), (2, :smaller)]))
    }
  }

  counts = count_pairs(sorted, all)
  for slack in [0, -1] {
    entries = List.filled_by(all.size, i => Entry { pattern: all[i], allowance: counts[i] + slack })
    expect count_within(sorted, entries)
      == counts.map(count => if slack == 0 { some(count) } else { none })
  }
}
