part of chance

proof fn parent_applies_more(sorted: Sorted, first: Term, second: Term, breach: Term) {
  claim applies_to(sorted, [first, second], breach)
    <= min(applies_to(sorted, [first], breach), applies_to(sorted, [second], breach))

  known = Term { column: breach.column, relation: :known }
  counts_by_patterns(sorted, [first, second], breach)
  counts_by_patterns(sorted, [first], breach)
  counts_by_patterns(sorted, [second], breach)
  fewer_terms_match_more(sorted, [first] + [known], [first, second] + [known])
  fewer_terms_match_more(sorted, [second] + [known], [first, second] + [known])
}

proof fn fewer_terms_match_more(sorted: Sorted, fewer: [Term], more: [Term]) {
  require every term in fewer { more.has(term) }
  claim sorted.matches_of(more) <= sorted.matches_of(fewer)

  prove every pair in all_pairs(sorted) {
    not matches(sorted.columns, more, pair.0, pair.1)
      or matches(sorted.columns, fewer, pair.0, pair.1)
  }
}

proof fn beats_least_margin(
  sorted: Sorted,
  applicable: Int,
  violating: Int,
  margin: Int,
  fewer: [Term],
  breach: Term,
) {
  require margin >= 20
  claim not beats_chance(sorted, applicable, violating, margin, fewer, breach)
    or beats_chance(sorted, applicable, violating, 20, fewer, breach)
}

proof fn at_most_expected(
  applicable: Int,
  reach: Int,
  broken: Int,
  most_broken: Int,
  needed: Int,
  chances: Int,
) {
  require 0 <= applicable <= reach,
    0 <= broken <= most_broken,
    chances >= 1,
    applicable * broken >= needed * chances
  claim needed <= reach * most_broken / chances
}
