part of findings

// A rule's counts, from those of patterns.

pub spec fn all_pairs(sorted: Sorted) -> [(Int, Int)] { pairs(range_list(0, sorted.row_count)) }

pub spec fn applies_to(sorted: Sorted, conditions: [Term], breach: Term) -> Int {
  sorted.supporting(conditions, breach) + sorted.violating(conditions, breach)
}

pub proof fn rewording_counts(sorted: Sorted, one: [Term], other: [Term]) {
  require is_rewording(one, other)
  claim sorted.matches_of(one) == sorted.matches_of(other)

  prove every pair in all_pairs(sorted) {
    matches(sorted.columns, one, pair.0, pair.1) == matches(sorted.columns, other, pair.0, pair.1)
  } by {
    rewording_matches(sorted.columns, one, other, pair.0, pair.1)
  }
}

pub proof fn counts_by_patterns(sorted: Sorted, conditions: [Term], breach: Term) {
  spec applicable = conditions + [Term { column: breach.column, relation: :known }]
  claim sorted.violating(conditions, breach) == sorted.matches_of(conditions + [breach])
  claim applies_to(sorted, conditions, breach) == sorted.matches_of(applicable)
  claim sorted.matches_of(applicable) <= sorted.matches_of(conditions)

  prove every pair in all_pairs(sorted) {
    Int(matches(sorted.columns, applicable, pair.0, pair.1))
      == Int(supports(sorted.columns, conditions, breach, pair.0, pair.1))
        + Int(breaks(sorted.columns, conditions, breach, pair.0, pair.1))
  }

  prove every pair in all_pairs(sorted) {
    not matches(sorted.columns, applicable, pair.0, pair.1)
      or matches(sorted.columns, conditions, pair.0, pair.1)
  }
}
