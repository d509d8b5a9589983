part of tiles

proof fn counts_down() {
  claim countdown.size == max_short_size
  claim every i in 0..max_short_size { countdown[i] == max_short_size - 1 - i }
}

// The row at a place matches the one that's `distance` later in its run.
spec fn is_match(
  rows: [u32],
  later: [u8],
  columns: [Column],
  terms: [Term],
  at: Int,
  distance: Int,
) -> Bool {
  0 <= at < later.size
    and 1 <= distance <= later[at]
    and at + distance < rows.size
    and matches(columns, terms, rows[at], rows[at + distance])
}

spec fn word_matches(
  rows: [u32],
  later: [u8],
  columns: [Column],
  terms: [Term],
  at: Int,
  distance: Int,
) -> Int {
  claim result >= 0

  range_list(0, 64).count(k => is_match(rows, later, columns, terms, at + k, distance))
}

spec fn row_matches(rows: [u32], later: [u8], columns: [Column], terms: [Term], at: Int) -> Int {
  range_list(1, max_short_size)
    .count(distance => is_match(rows, later, columns, terms, at, distance))
}

spec fn sweep_matches(
  rows: [u32],
  later: [u8],
  columns: [Column],
  terms: [Term],
  at: Int,
  distance: Int,
) -> Int {
  range_list(distance, distance + row_words)
    .sum(each => word_matches(rows, later, columns, terms, at, each))
}

spec fn matches_from(
  rows: [u32],
  later: [u8],
  columns: [Column],
  terms: [Term],
  at: Int,
  distance: Int,
) -> Int {
  decreases rows.size - at
  claim result >= 0

  if at >= rows.size { return 0 }
  range_list(distance, max_short_size)
      .sum(each => word_matches(rows, later, columns, terms, at, each))
    + matches_from(rows, later, columns, terms, at + 64, 1)
}

spec fn Tile.matches_swept(self, terms: [Term]) -> Int {
  @layout.sweeps.sum(
    sweep => sweep_matches(
      @stretch.rows,
      @stretch.later_rows,
      @columns,
      terms,
      sweep.first,
      sweep.second - sweep.first,
    )
  )
}

// A sweep's bits are set for just the pairs that are within a run.
spec fn Layout.marks(self, stretch: Stretch) -> Bool {
  @sweeps.size <= mask_words / row_words and every word in 0..@sweeps.size * row_words {
    every k in 0..64 {
      (first, second) = @places(word, k)
      0 <= first < second
        and first < stretch.later_rows.size
        and has_bit(@pairs[word], k) == (second - first <= stretch.later_rows[first])
    }
  }
}

spec fn counts_to_ends(later: [u8], runs: Runs, start: Int, end: Int) -> Bool {
  0 <= start <= end <= runs.count() and every index in start..end {
    (from, to) =
      (runs.bounds[index] - runs.bounds[start], runs.bounds[index + 1] - runs.bounds[start])
    0 <= from <= to <= later.size and every at in from..to { later[at] == to - 1 - at }
  }
}

proof fn none_so_far_apart(
  rows: [u32],
  later: [u8],
  columns: [Column],
  terms: [Term],
  at: Int,
  from: Int,
  to: Int,
) {
  require 0 <= at, at + 64 <= later.size, every k in 0..64 { later[at + k] < from }
  claim range_list(from, to).sum(each => word_matches(rows, later, columns, terms, at, each)) == 0

  prove every each in from..to { word_matches(rows, later, columns, terms, at, each) == 0 }
}

proof fn sweep_moves_on(
  rows: [u32],
  later: [u8],
  columns: [Column],
  terms: [Term],
  at: Int,
  distance: Int,
) {
  require 0 <= at < rows.size, at + 64 <= later.size

  spec swept = sweep_matches(rows, later, columns, terms, at, distance)
  claim matches_from(rows, later, columns, terms, at, distance)
    == swept + matches_from(rows, later, columns, terms, at, distance + row_words)
  claim if every k in 0..64 { later[at + k] < distance } { swept == 0 }
  claim if every k in 0..64 { later[at + k] < distance + row_words } {
    matches_from(rows, later, columns, terms, at, distance + row_words)
      == matches_from(rows, later, columns, terms, at + 64, 1)
  }

  end = distance + row_words
  if end <= max_short_size {} else {
    range_list_join(distance, max(distance, max_short_size), end)
    none_so_far_apart(rows, later, columns, terms, at, max(distance, max_short_size), end)
  }

  if every k in 0..64 { later[at + k] < distance } {
    none_so_far_apart(rows, later, columns, terms, at, distance, end)
  }

  if every k in 0..64 { later[at + k] < end } {
    none_so_far_apart(rows, later, columns, terms, at, end, max_short_size)
  }
}

// Taking 64 rows at each distance is the same as taking each row at every distance.
proof fn by_rows(rows: [u32], later: [u8], columns: [Column], terms: [Term], at: Int) {
  require at >= 0
  claim matches_from(rows, later, columns, terms, at, 1)
    == range_list(at, rows.size).sum(each => row_matches(rows, later, columns, terms, each))
  decreases rows.size - at

  if at >= rows.size { return }
  by_rows(rows, later, columns, terms, at + 64)
  sum_by_rows_or_columns(
    range_list(1, max_short_size),
    range_list(0, 64),
    (distance, k) => Int(is_match(rows, later, columns, terms, at + k, distance)),
    distance => word_matches(rows, later, columns, terms, at, distance),
    k => row_matches(rows, later, columns, terms, at + k),
  )
  same_sums(
    0,
    at,
    64,
    k => row_matches(rows, later, columns, terms, at + k),
    each => row_matches(rows, later, columns, terms, each),
  )
  if at + 64 <= rows.size {} else {
    range_list_join(at, rows.size, at + 64)
    prove every each in rows.size..at + 64 { row_matches(rows, later, columns, terms, each) == 0 }
  }
}

proof fn one_row(rows: [u32], later: [u8], columns: [Column], terms: [Term], at: Int, reach: Int) {
  require 0 <= at < later.size, 0 <= reach <= later[at], at + reach < rows.size
  claim range_list(1, reach + 1)
      .count(distance => is_match(rows, later, columns, terms, at, distance))
    == rows[at + 1..at + 1 + reach].count(other => matches(columns, terms, rows[at], other))

  if reach > 0 { one_row(rows, later, columns, terms, at, reach - 1) }
}

proof fn one_run(rows: [u32], later: [u8], columns: [Column], terms: [Term], from: Int, to: Int) {
  require 0 <= from <= to <= min(rows.size, later.size),
    every at in from..to { later[at] == to - 1 - at }
  claim range_list(from, to).sum(at => row_matches(rows, later, columns, terms, at))
    == count_among(columns, terms, rows[from..to])
  decreases to - from

  if from == to { return }
  one_run(rows, later, columns, terms, from + 1, to)
  one_row(rows, later, columns, terms, from, to - 1 - from)
  range_list_join(1, to - from, max_short_size)
  prove row_matches(rows, later, columns, terms, from)
    == rows[from + 1..to].count(other => matches(columns, terms, rows[from], other))
}

proof fn each_run(
  rows: [u32],
  later: [u8],
  columns: [Column],
  terms: [Term],
  runs: Runs,
  start: Int,
  end: Int,
  stop: Int,
) {
  require counts_to_ends(later, runs, start, end),
    start <= stop <= end,
    rows == runs.rows[runs.bounds[start]..runs.bounds[end]]
  claim range_list(0, runs.bounds[stop] - runs.bounds[start])
      .sum(at => row_matches(rows, later, columns, terms, at))
    == runs.matches_in(columns, terms, start, stop)
  decreases stop - start

  if stop == start { return }
  (from, to) = (runs.bounds[stop - 1] - runs.bounds[start], runs.bounds[stop] - runs.bounds[start])
  each_run(rows, later, columns, terms, runs, start, end, stop - 1)
  one_run(rows, later, columns, terms, from, to)
  prove rows[from..to] == runs.members(stop - 1)
}

proof fn has_its_runs(
  rows: [u32],
  later: [u8],
  columns: [Column],
  terms: [Term],
  runs: Runs,
  start: Int,
  end: Int,
) {
  require counts_to_ends(later, runs, start, end),
    rows == runs.rows[runs.bounds[start]..runs.bounds[end]]
  claim matches_from(rows, later, columns, terms, 0, 1)
    == runs.matches_in(columns, terms, start, end)

  by_rows(rows, later, columns, terms, 0)
  each_run(rows, later, columns, terms, runs, start, end, end)
}

proof fn first_sweeps(tile: Tile, terms: [Term], count: Int) {
  require tile.layout.marks(tile.stretch), 0 <= count <= tile.layout.sweeps.size

  spec (rows, later) = (tile.stretch.rows, tile.stretch.later_rows)
  claim range_list(0, count * row_words).sum(word => tile.matches_in_word(terms, word))
    == tile.layout.sweeps[..count].sum(
      sweep => sweep_matches(
        rows,
        later,
        tile.columns,
        terms,
        sweep.first,
        sweep.second - sweep.first,
      )
    )

  if count == 0 { return }
  first_sweeps(tile, terms, count - 1)
  (start, sweep) = ((count - 1) * row_words, tile.layout.sweeps[count - 1])
  distance = sweep.second - sweep.first

  same_sums(
    start,
    distance,
    row_words,
    word => tile.matches_in_word(terms, word),
    each => word_matches(rows, later, tile.columns, terms, sweep.first, each),
  )
}

proof fn bits_are_sweeps(tile: Tile, terms: [Term]) {
  require tile.layout.marks(tile.stretch), tile.layout.is_tidy()
  claim tile.matches_here(terms) == tile.matches_swept(terms)

  used = tile.layout.sweeps.size * row_words
  first_sweeps(tile, terms, tile.layout.sweeps.size)
  range_list_join(0, used, mask_words)
  prove every word in used..mask_words { tile.matches_in_word(terms, word) == 0 }
}
