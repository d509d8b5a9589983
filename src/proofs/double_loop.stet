part of double_loop

pub proof fn same_sums(one: Int, other: Int, size: Int, f: fn(Int) -> Int, g: fn(Int) -> Int) {
  require every k in 0..size { f(one + k) == g(other + k) }
  claim range_list(one, one + size).sum(f) == range_list(other, other + size).sum(g)
  decreases size

  if size > 0 { same_sums(one, other, size - 1, f, g) }
}

// Facts about `count_both_ways`.

pub proof fn both_split(
  items: [Int],
  whole: fn(Int, Int) -> Bool,
  one: fn(Int, Int) -> Bool,
  other: fn(Int, Int) -> Bool,
) {
  require every a in items {
    every b in items { Int(whole(a, b)) == Int(one(a, b)) + Int(other(a, b)) }
  }

  claim count_both_ways(items, whole) == count_both_ways(items, one) + count_both_ways(items, other)
}

pub proof fn both_same(items: [Int], one: fn(Int, Int) -> Bool, other: fn(Int, Int) -> Bool) {
  require every a in items {
    every b in items { one(a, b) == other(a, b) }
  }

  claim count_both_ways(items, one) == count_both_ways(items, other)
}

pub proof fn both_none(items: [Int], passes: fn(Int, Int) -> Bool) {
  require every a in items {
    every b in items { not passes(a, b) }
  }

  claim count_both_ways(items, passes) == 0
}

pub proof fn both_swapped(items: [Int], passes: fn(Int, Int) -> Bool) {
  claim count_both_ways(items, passes) == count_both_ways(items, (a, b) => passes(b, a))

  sum_by_rows_or_columns(
    items,
    items,
    (a, b) => Int(passes(a, b)),
    a => items.count(b => passes(a, b)),
    b => items.count(a => passes(a, b)),
  )
}

pub proof fn both_within(
  items: [Int],
  keeps: fn(Int) -> Bool,
  passes: fn(Int, Int) -> Bool,
  both: fn(Int, Int) -> Bool,
) {
  require every a in items {
    every b in items { both(a, b) == (keeps(a) and keeps(b) and passes(a, b)) }
  }

  claim count_both_ways(items.filter(keeps), passes) == count_both_ways(items, both)

  kept = items.filter(keeps)
  prove every a in items {
    items.count(b => both(a, b)) == if keeps(a) { kept.count(b => passes(a, b)) } else { 0 }
  } by {
    if keeps(a) {
      count_within(items, keeps, b => passes(a, b), b => both(a, b))
    }
  }
}

proof fn count_within(
  items: [Int],
  keeps: fn(Int) -> Bool,
  passes: fn(Int) -> Bool,
  both: fn(Int) -> Bool,
) {
  require every item in items { both(item) == (keeps(item) and passes(item)) }
  claim items.filter(keeps).count(passes) == items.count(both)

  if items.size > 0 { count_within(items[..items.size - 1], keeps, passes, both) }
}

pub proof fn both_permuted(one: [Int], other: [Int], passes: fn(Int, Int) -> Bool) {
  require is_permutation(one, other)
  claim count_both_ways(one, passes) == count_both_ways(other, passes)
}

// The items may be replaced by others, one for one, that pass together just when they do.
pub proof fn both_replaced(
  one: [Int],
  other: [Int],
  f: fn(Int, Int) -> Bool,
  g: fn(Int, Int) -> Bool,
) {
  require one.size == other.size
  require every i, a in one {
    every j, b in one { f(a, b) == g(other[i], other[j]) }
  }

  claim count_both_ways(one, f) == count_both_ways(other, g)
}

pub proof fn same_terms(one: [Int], other: [Int], f: fn(Int) -> Int, g: fn(Int) -> Int) {
  require one.size == other.size, every i, a in one { f(a) == g(other[i]) }
  claim one.sum(f) == other.sum(g)

  if one.size > 0 { same_terms(one[..one.size - 1], other[..one.size - 1], f, g) }
}

pub proof fn both_are_pairs(items: [Int], passes: fn(Int, Int) -> Bool) {
  claim count_both_ways(items, passes)
    == pairs(items).count(pair => passes(pair.0, pair.1))
      + pairs(items).count(pair => passes(pair.1, pair.0))
      + items.count(a => passes(a, a))

  if items.size == 0 { return }
  (first, rest) = (items[0], items[1..])
  both_are_pairs(rest, passes)
  prove every a in items {
    items.count(b => passes(a, b)) == Int(passes(a, first)) + rest.count(b => passes(a, b))
  }

  prove rest.sum(a => items.count(b => passes(a, b)))
    == rest.count(a => passes(a, first)) + count_both_ways(rest, passes)
  prove pairs(items).count(pair => passes(pair.0, pair.1))
    == rest.count(b => passes(first, b)) + pairs(rest).count(pair => passes(pair.0, pair.1))
  prove pairs(items).count(pair => passes(pair.1, pair.0))
    == rest.count(a => passes(a, first)) + pairs(rest).count(pair => passes(pair.1, pair.0))
}

// A pair can match a pattern that has an order only one way round.
pub proof fn orders_go_one_way(columns: [Column], terms: [Term], rows: [Int]) {
  require any term in terms { term.relation.is_order() }
  claim count_among(columns, terms, rows)
    == count_both_ways(rows, (a, b) => holds(columns, terms, a, b))

  both_are_pairs(rows, (a, b) => holds(columns, terms, a, b))
  prove rows.count(a => holds(columns, terms, a, a)) == 0
  ways_of_holding(columns, terms, rows)
}

// Facts about `count_among`.

proof fn partners_kept(first: Int, rest: [Int], keeps: fn(Int) -> Bool) {
  claim rest.map(other => (first, other)).filter(pair => keeps(pair.0) and keeps(pair.1))
    == if keeps(first) { rest.filter(keeps).map(other => (first, other)) } else { [] }

  if rest.size > 0 {
    (most, last) = (rest[..rest.size - 1], rest[rest.size - 1])
    partners_kept(first, most, keeps)
    prove rest.map(other => (first, other)) == most.map(other => (first, other)) + [(first, last)]
  }
}

proof fn pairs_kept(rows: [Int], keeps: fn(Int) -> Bool) {
  claim pairs(rows.filter(keeps)) == pairs(rows).filter(pair => keeps(pair.0) and keeps(pair.1))

  if rows.size == 0 { return }
  (first, rest) = (rows[0], rows[1..])
  pairs_kept(rest, keeps)
  partners_kept(first, rest, keeps)
}

pub proof fn count_kept(columns: [Column], terms: [Term], rows: [Int], keeps: fn(Int) -> Bool) {
  claim count_among(columns, terms, rows.filter(keeps)) == pairs(rows)
    .count(pair => keeps(pair.0) and keeps(pair.1) and matches(columns, terms, pair.0, pair.1))

  pairs_kept(rows, keeps)
  filter_sum(
    pairs(rows),
    pair => keeps(pair.0) and keeps(pair.1),
    pair => Int(matches(columns, terms, pair.0, pair.1)),
  )
}

// If no matching pair lies across two parts of the rows, their counts add up to the whole's.
pub proof fn count_splits(
  columns: [Column],
  terms: [Term],
  rows: [Int],
  whole: fn(Int) -> Bool,
  one: fn(Int) -> Bool,
  other: fn(Int) -> Bool,
) {
  require every pair in pairs(rows) {
    not matches(columns, terms, pair.0, pair.1)
      or Int(whole(pair.0) and whole(pair.1))
        == Int(one(pair.0) and one(pair.1)) + Int(other(pair.0) and other(pair.1))
  }

  claim count_among(columns, terms, rows.filter(whole))
    == count_among(columns, terms, rows.filter(one))
      + count_among(columns, terms, rows.filter(other))

  count_kept(columns, terms, rows, whole)
  count_kept(columns, terms, rows, one)
  count_kept(columns, terms, rows, other)
}

pub proof fn number_of_pairs(rows: [Int]) {
  claim 2 * pairs(rows).size == rows.size * (rows.size - 1)

  if rows.size > 0 { number_of_pairs(rows[1..]) }
}

// Rows that differ in a column never match a pattern that needs it to be equal.
pub proof fn splits_by_code(
  columns: [Column],
  terms: [Term],
  rows: [Int],
  column: Size,
  code: Int,
) {
  require terms.has(Term { column, relation: :equal })

  spec class = rows.filter(row => code_at(columns, column, row) == code)
  claim count_among(columns, terms, rows)
    == count_among(columns, terms, class)
      + count_among(columns, terms, rows.filter(row => code_at(columns, column, row) != code))
  claim (code != 0 and class.size >= 2) or count_among(columns, terms, class) == 0

  count_kept(columns, terms, rows, row => code_at(columns, column, row) == code)
  count_kept(columns, terms, rows, row => code_at(columns, column, row) != code)
  prove every pair in pairs(rows) {
    not matches(columns, terms, pair.0, pair.1)
      or relates(:equal, code_at(columns, column, pair.0), code_at(columns, column, pair.1))
  }

  prove class.size >= 2 or pairs(class).size == 0 by { number_of_pairs(class) }
}

pub proof fn fewer_pairs(
  items: [Int],
  rows: [Int],
  passes: fn(Int, Int) -> Bool,
  columns: [Column],
  terms: [Term],
) {
  require items.size == rows.size
  require every i, a in items {
    every j, b in items { not passes(a, b) or holds(columns, terms, rows[i], rows[j]) }
  }

  claim pairs(items).count(pair => passes(pair.0, pair.1))
    <= pairs(rows).count(pair => holds(columns, terms, pair.0, pair.1))
  claim pairs(items).count(pair => passes(pair.1, pair.0))
    <= pairs(rows).count(pair => holds(columns, terms, pair.1, pair.0))

  if items.size == 0 { return }
  (item, row) = (items[0], rows[0])
  fewer_pairs(items[1..], rows[1..], passes, columns, terms)
  fewer_pass(items[1..], rows[1..], b => passes(item, b), b => holds(columns, terms, row, b))
  fewer_pass(items[1..], rows[1..], a => passes(a, item), a => holds(columns, terms, a, row))
}

proof fn fewer_pass(one: [Int], other: [Int], f: fn(Int) -> Bool, g: fn(Int) -> Bool) {
  require one.size == other.size, every i, a in one { not f(a) or g(other[i]) }
  claim one.count(f) <= other.count(g)

  if one.size > 0 { fewer_pass(one[..one.size - 1], other[..one.size - 1], f, g) }
}

// A matching pair holds in one order if the pattern has an order, and otherwise in both.
pub proof fn ways_of_holding(columns: [Column], terms: [Term], rows: [Int]) {
  spec ways = pairs(rows).count(pair => holds(columns, terms, pair.0, pair.1))
    + pairs(rows).count(pair => holds(columns, terms, pair.1, pair.0))
  claim ways <= 2 * count_among(columns, terms, rows)
  claim if terms.any(term => term.relation.is_order()) { ways == count_among(columns, terms, rows) }

  prove pairs(rows).count(pair => holds(columns, terms, pair.0, pair.1))
    <= count_among(columns, terms, rows)
  prove pairs(rows).count(pair => holds(columns, terms, pair.1, pair.0))
    <= count_among(columns, terms, rows)
}
