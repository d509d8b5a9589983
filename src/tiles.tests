import ./runs { Sorted }
import ./samples { Grid, plain_relates, random_grid, sheet_of }

// Checks every bit of the second column's masks, and that each pair in the first column's runs
// comes up once.
fn check_tiles(grid: Grid) {
  sheet = sheet_of(grid, 2)
  sorted = Sorted(sheet)
  var tile = Tile(sheet.columns, sorted.runs_for(:column(0)))
  var seen = Set<(u32, u32)>()
  var wrong_bits = 0
  while tile.advance([:nothing, :order]) {
    for bit in 0..mask_words * 64 {
      var first: Int? = none, second: Int? = none
      if (tile.pairs()[bit / 64] >> (bit % 64)) & 1 == 1 {
        (one, other) = tile.rows_at(bit)
        expect one < other and grid[one][0] == grid[other][0] and not seen.has((one, other))
        seen.add((one, other))
        (first, second) = (grid[one][1], grid[other][1])
      }

      for relation in Relation.all {
        mask = tile.masks[Slots.of(Term { column: 1, relation }).forward]
        is_set = (mask[bit / 64] >> (bit % 64)) & 1 == 1
        if is_set != plain_relates(relation, first, second) { wrong_bits += 1 }
      }
    }
  }

  expect wrong_bits == 0 and seen.size == sorted.runs_for(:column(0)).pair_count
}

test "each bit says how its pair compares, around the edges of words, tiles and stretches" {
  (row_count, run_count) = each((64, 1), (65, 1), (max_short_size, 1), (700, 9), (9000, 3000))
  check_tiles(random_grid(1, row_count, [run_count, each(3, 256, 5000)]))
}

test "ranks that just need a second or a third byte" {
  size = each(255, 256, 257, 65_535, 65_536, 65_537)
  check_tiles(List.filled_by(size, row => [
    if row < 50 or row >= size - 50 { 1 } else { none },
    row,
  ]))
}
