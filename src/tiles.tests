import ./samples { Grid, random_grid, sheet_of }

fn expected_bit(relation: Relation, first: Int?, second: Int?) -> Bool {
  (some(a), some(b)) = (first, second) else return false
  relation == :known
    or (relation == :unequal and a != b)
    or relation == (if a > b { :greater } else if a < b { :smaller } else { :equal })
}

// Checks every bit of every mask for these strips, in a table of one column.
fn check_strips(grid: Grid, strips: [Size], partners: Partners) {
  packed = Packed(sheet_of(grid, 1))
  var tile = Tile(packed)
  for strip in strips {
    var block_start = 0, wrong_bits = 0
    tile.each_block(packed, [0], strip, partners, filled => {
      for bit in 0..strip_rows * block_rows {
        (own, other) = (strip * strip_rows + bit / block_rows, block_start + bit % block_rows)
        is_pair =
          max(own, other) < grid.size and (other < own or (other > own and partners is :other_rows))
        for relation in Relation.all {
          is_set = (filled.masks[Int(relation)][bit / 64] >> (bit % 64)) & 1 == 1
          expected = is_pair and expected_bit(relation, grid[own][0], grid[other][0])
          if is_set != expected { wrong_bits += 1 }
        }
      }

      block_start += block_rows
    })

    expect wrong_bits == 0
    expect block_start > (if partners is :other_rows { grid.size - 1 } else { strip * strip_rows })
  }
}

test "each bit says how its pair compares, around the edges of strips and blocks" {
  grid: Grid = random_grid(1, each(513, 700), [1, each(3, 256, 5000)]).map(row => [row[1]])
  check_strips(grid, [0, 7, 8, 63, 64, (grid.size - 1) / strip_rows], each(Partners.all))
}

test "ranks that just need a second or a third byte" {
  size = each(256, 257, 65_537)
  grid: Grid = List.filled_by(size, row => [row])
  check_strips(grid, [(size - 1) / strip_rows], :other_rows)
}
