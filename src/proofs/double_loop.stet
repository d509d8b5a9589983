part of double_loop

pub proof fn first_and_rest(columns: [Column], terms: [Term], rows: [Int]) {
  require rows.size > 0
  claim count_among(columns, terms, rows)
    == rows[1..].count(other => matches(columns, terms, rows[0], other))
      + count_among(columns, terms, rows[1..])
}

pub proof fn same_sums(one: Int, other: Int, size: Int, f: fn(Int) -> Int, g: fn(Int) -> Int) {
  require every k in 0..size { f(one + k) == g(other + k) }
  claim range_list(one, one + size).sum(f) == range_list(other, other + size).sum(g)
  decreases size

  if size > 0 { same_sums(one, other, size - 1, f, g) }
}
