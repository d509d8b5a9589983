part of judging

pub spec fn is_best(sorted: Sorted, criteria: Criteria, pattern: [Term], best: Finding?) -> Bool {
  if best is some(finding) {
    finding.is_sound(sorted, criteria)
      and finding.forbids(pattern)
      and every at in 0..pattern.size {
        not is_worthy(sorted, criteria, pattern, at) or finding.stands_for(sorted, pattern, at)
      }
  } else {
    every at in 0..pattern.size { not is_worthy(sorted, criteria, pattern, at) }
  }
}

proof fn known_rows(sorted: Sorted, column: Size) {
  require column < sorted.columns.size
  claim range_list(0, sorted.row_count).count(row => code_at(sorted.columns, column, row) != 0)
    == sorted.row_count - sorted.columns[column].missing_count
}

proof fn any_term_may_be_last(sorted: Sorted, pattern: [Term], at: Int) {
  require 0 <= at < pattern.size
  claim sorted.violating(pattern.without(at), pattern[at]) == sorted.matches_of(pattern)

  rewording_counts(sorted, pattern.without(at) + [pattern[at]], pattern)
}

// It makes no difference which row is taken first.

proof fn mirror_holds(sorted: Sorted, terms: [Term], a: Int, b: Int) {
  claim holds(sorted.columns, all_mirrored(terms), a, b) == holds(sorted.columns, terms, b, a)
}

proof fn mirror_counts(sorted: Sorted, conditions: [Term], breach: Term) {
  spec (turned, end) = (all_mirrored(conditions), breach.mirrored())
  claim sorted.supporting(turned, end) == sorted.supporting(conditions, breach)
  claim sorted.violating(turned, end) == sorted.violating(conditions, breach)
  claim has_order(turned) == has_order(conditions)

  prove turned + [end] == all_mirrored(conditions + [breach])
  prove every pair in all_pairs(sorted) {
    breaks(sorted.columns, turned, end, pair.0, pair.1)
        == breaks(sorted.columns, conditions, breach, pair.0, pair.1)
      and supports(sorted.columns, turned, end, pair.0, pair.1)
        == supports(sorted.columns, conditions, breach, pair.0, pair.1)
  } by {
    mirror_holds(sorted, conditions, pair.0, pair.1)
  }
}

spec fn is_as_worthy(
  sorted: Sorted,
  criteria: Criteria,
  rule: Rule,
  pattern: [Term],
  at: Int,
) -> Bool {
  0 <= at < pattern.size
    and sorted.supporting(rule.conditions, rule.breach)
      == sorted.supporting(pattern.without(at), pattern[at])
    and deserves_report(sorted, criteria, rule.conditions, rule.breach)
      == deserves_report(sorted, criteria, pattern.without(at), pattern[at])
}

proof fn mirror_deserves(sorted: Sorted, criteria: Criteria, conditions: [Term], breach: Term) {
  spec (turned, end) = (all_mirrored(conditions), breach.mirrored())
  claim deserves_report(sorted, criteria, turned, end)
    == deserves_report(sorted, criteria, conditions, breach)

  (applicable, violating) =
    (applies_to(sorted, conditions, breach), sorted.violating(conditions, breach))
  margin = margin_of(sorted, conditions, breach)
  mirror_counts(sorted, conditions, breach)
  prove all_mirrored(turned + [end]) == conditions + [breach]
  prove every dropped in 0..conditions.size {
    beats_chance(sorted, applicable, violating, margin, turned.without(dropped), end)
      == beats_chance(sorted, applicable, violating, margin, conditions.without(dropped), breach)
  } by {
    prove turned.without(dropped) == all_mirrored(conditions.without(dropped))
    mirror_counts(sorted, conditions.without(dropped), breach)
  }
}

proof fn wording_is_as_worthy(
  sorted: Sorted,
  criteria: Criteria,
  rule: Rule,
  pattern: [Term],
  at: Int,
) {
  require rule.concludes(pattern, at)
  claim is_as_worthy(sorted, criteria, rule, pattern, at)

  mirror_counts(sorted, pattern.without(at), pattern[at])
  mirror_deserves(sorted, criteria, pattern.without(at), pattern[at])
}
