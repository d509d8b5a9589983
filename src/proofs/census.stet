part of census

spec fn all_pairs(sorted: Sorted) -> [(Int, Int)] { pairs(range_list(0, sorted.row_count)) }

spec fn has(sorted: Sorted, column: Int, relation: Relation, first: Int, second: Int) -> Bool {
  relates(relation, code_at(sorted.columns, column, first), code_at(sorted.columns, column, second))
}

spec fn has_one(sorted: Sorted, column: Int, relation: Relation, pair: (Int, Int)) -> Bool {
  has(sorted, column, relation, pair.0, pair.1) or has(sorted, column, relation, pair.1, pair.0)
}

spec fn has_two(
  sorted: Sorted,
  a: Int,
  in_a: Relation,
  b: Int,
  in_b: Relation,
  pair: (Int, Int),
) -> Bool {
  (has(sorted, a, in_a, pair.0, pair.1) and has(sorted, b, in_b, pair.0, pair.1))
    or (has(sorted, a, in_a, pair.1, pair.0) and has(sorted, b, in_b, pair.1, pair.0))
}

// The double loop's counts for one term and for two.
spec fn count_one(sorted: Sorted, column: Int, relation: Relation) -> Int {
  all_pairs(sorted).count(pair => has_one(sorted, column, relation, pair))
}

spec fn count_two(sorted: Sorted, a: Int, in_a: Relation, b: Int, in_b: Relation) -> Int {
  claim result >= 0

  all_pairs(sorted).count(pair => has_two(sorted, a, in_a, b, in_b, pair))
}

spec fn are_counts_of(sorted: Sorted, relation: Relation, counts: [Int]) -> Bool {
  counts.size == sorted.columns.size
    and every i, count in counts { count == count_one(sorted, i, relation) }
}

spec fn Joint.is_right(self, sorted: Sorted, a: Int, b: Int) -> Bool {
  (@known_known is none or @known_known == count_two(sorted, a, :known, b, :known))
    and (@equal_known is none or @equal_known == count_two(sorted, a, :equal, b, :known))
    and (@equal_equal is none or @equal_equal == count_two(sorted, a, :equal, b, :equal))
    and @greater_greater.0 <= count_two(sorted, a, :greater, b, :greater) <= @greater_greater.1
}

spec fn unordered(relation: Relation) -> Relation {
  if relation.is_order() { :unequal } else { relation }
}

proof fn is_one(sorted: Sorted, pattern: [Term]) {
  require pattern.size == 1
  claim sorted.matches_of(pattern) == count_one(sorted, pattern[0].column, pattern[0].relation)

  term = pattern[0]
  prove every pair in all_pairs(sorted) {
    matches(sorted.columns, pattern, pair.0, pair.1)
      == has_one(sorted, term.column, term.relation, pair)
  }
}

proof fn is_two(sorted: Sorted, pattern: [Term]) {
  require pattern.size == 2

  spec (first, second) = (pattern[0], pattern[1])
  claim sorted.matches_of(pattern)
    == count_two(sorted, first.column, first.relation, second.column, second.relation)

  prove every pair in all_pairs(sorted) {
    matches(sorted.columns, pattern, pair.0, pair.1)
      == has_two(sorted, first.column, first.relation, second.column, second.relation, pair)
  }
}

proof fn counts_of_column(sorted: Sorted, column: Size) {
  require column < sorted.columns.size

  spec known = sorted.row_count - sorted.columns[column].missing_count
  claim 2 * count_one(sorted, column, :known) == known * (known - 1)
  claim count_one(sorted, column, :equal) == sorted.by_column[column].runs.pair_count

  (codes, all) = (sorted.columns[column].codes, range_list(0, sorted.row_count))
  rows = all.filter(row => codes.code(row) != 0)
  count_kept(sorted.columns, [], all, row => codes.code(row) != 0)
  number_of_pairs(rows)
  prove rows.size == known and count_among(sorted.columns, [], rows) == pairs(rows).size
  prove count_one(sorted, column, :known) == pairs(rows).size
  is_one(sorted, [Term { column, relation: :equal }])
  equal_pairs_are_in_runs(sorted, column)
}

proof fn one_splits_known(sorted: Sorted, column: Int) {
  spec unequal = count_one(sorted, column, :unequal)
  claim count_one(sorted, column, :known) == count_one(sorted, column, :equal) + unequal
  claim count_one(sorted, column, :greater) == unequal
    and count_one(sorted, column, :smaller) == unequal
}

proof fn either_column_first(sorted: Sorted, a: Int, in_a: Relation, b: Int, in_b: Relation) {
  claim count_two(sorted, a, in_a, b, in_b) == count_two(sorted, b, in_b, a, in_a)
}

proof fn no_more_than_known(sorted: Sorted, a: Int, in_a: Relation, b: Int, in_b: Relation) {
  claim count_two(sorted, a, in_a, b, in_b) <= count_one(sorted, a, :known)
}

proof fn known_always_holds(sorted: Sorted, a: Int, in_a: Relation, b: Int) {
  require 0 <= b < sorted.columns.size
  claim sorted.columns[b].missing_count > 0
    or count_two(sorted, a, in_a, b, :known) == count_one(sorted, a, in_a)

  has_no_gaps(sorted.columns[b])
  if sorted.columns[b].missing_count == 0 {
    prove every pair in all_pairs(sorted) {
      has_two(sorted, a, in_a, b, :known, pair) == has_one(sorted, a, in_a, pair)
    }
  }
}

proof fn known_can_be_dropped(sorted: Sorted, pattern: [Term], needed: [Term]) {
  require needed == pattern.filter(term => is_needed(sorted.columns, term))
  claim sorted.matches_of(needed) == sorted.matches_of(pattern)

  prove every term in pattern {
    is_needed(sorted.columns, term)
      or every row in 0..sorted.row_count { code_at(sorted.columns, term.column, row) != 0 }
  } by {
    if term.column < sorted.columns.size { has_no_gaps(sorted.columns[term.column]) }
  }

  prove every a in 0..sorted.row_count {
    every b in 0..sorted.row_count {
      holds(sorted.columns, needed, a, b) == holds(sorted.columns, pattern, a, b)
    }
  }
}

proof fn splits_known(sorted: Sorted, a: Int, in_a: Relation, b: Int) {
  require not in_a.is_order()
  claim count_two(sorted, a, in_a, b, :known)
    == count_two(sorted, a, in_a, b, :equal) + count_two(sorted, a, in_a, b, :unequal)
}

proof fn four_counts_suffice(sorted: Sorted, a: Int, b: Int) {
  claim count_two(sorted, a, :known, b, :equal) == count_two(sorted, b, :equal, a, :known)
  claim every relation: Relation {
    relation.is_order()
      or (count_two(sorted, a, relation, b, :known)
          == count_two(sorted, a, relation, b, :equal) + count_two(sorted, a, relation, b, :unequal)
        and count_two(sorted, a, :known, b, relation)
          == count_two(sorted, a, :equal, b, relation)
            + count_two(sorted, a, :unequal, b, relation))
  } by {
    if not relation.is_order() {
      splits_known(sorted, b, relation, a)
      either_column_first(sorted, a, :known, b, relation)
    }
  }
}

// A pair that differs in both columns goes the same way in them, or else opposite ways.
proof fn orders_are_unequal(sorted: Sorted, a: Int, b: Int) {
  claim count_two(sorted, a, :unequal, b, :unequal)
    == count_two(sorted, a, :greater, b, :greater) + count_two(sorted, a, :greater, b, :smaller)
}

proof fn orders_as_unequal(sorted: Sorted, a: Int, in_a: Relation, b: Int, in_b: Relation) {
  claim count_two(sorted, a, in_a, b, in_b)
    == if in_a.is_order() and in_b.is_order() {
      count_two(sorted, a, :greater, b, if in_a == in_b { :greater } else { :smaller })
    } else {
      count_two(sorted, a, unordered(in_a), b, unordered(in_b))
    }

  are_orders = in_a.is_order() and in_b.is_order()
  first: Relation = if are_orders { :greater } else { unordered(in_a) }
  second: Relation = if not are_orders {
    unordered(in_b)
  } else if in_a == in_b {
    :greater
  } else {
    :smaller
  }

  prove every pair in all_pairs(sorted) {
    has_two(sorted, a, in_a, b, in_b, pair) == has_two(sorted, a, first, b, second, pair)
  }
}
