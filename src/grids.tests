import random
import ./samples { sheet_of }

// Some columns have a few values, some have many, and some have one value in half of their rows.
fn uneven_grid(edit rng: random.Rng, row_count: Size) -> List<List<Int>> {
  spreads = List.filled_by(4, _ => [1, 3, 40, 5000][rng.below(4)])
  skews = List.filled_by(4, _ => rng.below(2))
  List.filled_by(row_count, _ => List.filled_by(4, i => {
    if skews[i] == 1 and rng.below(2) == 0 { spreads[i] / 2 } else { rng.below(spreads[i]) }
  }))
}

fn check_counts(seed: u64, row_count: Size, step: Int) {
  var rng = random.new(seed)
  grid = uneven_grid(edit rng, row_count)
  sheet = sheet_of(grid.map(row => [row[0], row[1], row[2], row[3]]), 4)
  rows = List.filled_by(row_count / step, i => u32(i * step))
  orders = List.filled_by(1 + rng.below(4), column => {
    Term { column, relation: if rng.below(2) == 0 { :greater } else { :smaller } }
  })

  var expected = List.filled(rows.size, u32(0)), total = 0
  for i, first in rows {
    for j, second in rows {
      is_match = orders.all(term => {
        (a, b) = (grid[first][term.column], grid[second][term.column])
        if term.relation == :greater { a > b } else { a < b }
      })

      if is_match {
        (expected[i], expected[j], total) = (expected[i] + 1, expected[j] + 1, total + 1)
      }
    }
  }

  for height in [1, 8, 128, 1000] {
    var partners = List.filled(rows.size, u32(0))
    expect count_ordered(sheet.columns, orders, rows, total, edit partners, height) == total
    expect partners == expected
    expect count_ordered(sheet.columns, orders, rows, total, edit partners[..0], height) == total
    expect count_ordered(sheet.columns, orders, rows, total - 1, edit partners[..0], height)
      >= total
  }
}

test "counts equal a plain double loop's, at any height of band" (seed: u64, extra_rows: u8) {
  check_counts(seed, 2 + extra_rows / 2, 1)
}

test "the same, in strips of several blocks, and for a few rows of a long table" {
  (row_count, step) = each((300, 1), (600, 60))
  check_counts(u64(each(0..8)), row_count, step)
}
