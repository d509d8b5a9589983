import ./patterns { Relation, Term }
import ./samples { random_grid, sheet_of }

test "a pattern right at its allowance survives, and one far over it doesn't" {
  // With 60 rows the rounds see every pair, and with 700 they see about a quarter.
  packed = Packed(sheet_of(random_grid(5, each(60, 700), [4, 9]), 2))
  all: List<Pattern> = Relation.all[..].map(relation => {
    [Term { column: 0, relation: :greater }, Term { column: 1, relation }]
  })

  counts = counting.count_pairs(packed, all)
  entries = List.filled_by(all.size, i => {
    Entry { pattern: all[i], allowance: if i % 2 == 1 { counts[i] } else { counts[i] / 10 } }
  })

  expect survivors(packed, entries) == [all[1], all[3]]
}
