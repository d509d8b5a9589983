// The terms in which `discover` says what it returns. They follow README.md and NOTES.md, and take
// every count from the plain double loop.
part of findings

pub spec fn Finding.is_exact(self, sorted: Sorted) -> Bool {
  @supporting == sorted.supporting(@rule.conditions, @rule.breach)
    and @violating == sorted.violating(@rule.conditions, @rule.breach)
}

// What README.md and NOTES.md ask of a rule, by the double loop's counts.
pub spec fn deserves_report(
  sorted: Sorted,
  criteria: Criteria,
  conditions: [Term],
  breach: Term,
) -> Bool {
  (supporting, violating) =
    (sorted.supporting(conditions, breach), sorted.violating(conditions, breach))
  (exceptions, total) = if conditions.is_empty() and breach.relation is :equal {
    (
      repeats_for(sorted, breach),
      range_list(0, sorted.row_count)
        .count(row => code_at(sorted.columns, breach.column, row) != 0),
    )
  } else {
    (violating, supporting + violating)
  }

  supporting >= criteria.min_support
    and exceptions * 100 * 10_000 <= total * criteria.max_exceptions.units
    and (criteria.keep_coincidences or is_no_coincidence(sorted, conditions, breach))
}

spec fn repeats_for(sorted: Sorted, term: Term) -> Int {
  column = sorted.columns.get(term.column) else return 0
  double_loop.repeats_in(column)
}

// The rule beats chance against each rule that lacks one of its conditions.
pub spec fn is_no_coincidence(sorted: Sorted, conditions: [Term], breach: Term) -> Bool {
  (supporting, violating) =
    (sorted.supporting(conditions, breach), sorted.violating(conditions, breach))
  every dropped in 0..conditions.size {
    beats_chance(
      sorted,
      supporting + violating,
      violating,
      margin_of(sorted, conditions, breach),
      conditions.without(dropped),
      breach,
    )
  }
}

// The rate of exceptions to the shorter rule predicts 4 times as many as there are, plus a margin.
pub spec fn beats_chance(
  sorted: Sorted,
  applicable: Int,
  violating: Int,
  margin: Int,
  fewer: [Term],
  breach: Term,
) -> Bool {
  (held, broken) = (sorted.supporting(fewer, breach), sorted.violating(fewer, breach))
  ways = if breach.relation.is_order() and not has_order(fewer) { 2 } else { 1 }
  applicable * broken >= (4 * violating + margin) * ((held + broken) * ways)
}

// It's 20, or for a rule about an order, 5 times the larger of its sides' crowds if that's more.
pub spec fn margin_of(sorted: Sorted, conditions: [Term], breach: Term) -> Int {
  claim result >= 20

  terms = conditions + [breach]
  crowd = max(crowd_of(sorted, terms), crowd_of(sorted, all_mirrored(terms)))
  if breach.relation.is_order() { max(20, 5 * crowd) } else { 20 }
}

// The crowd of the side that the terms take first.
pub spec fn crowd_of(sorted: Sorted, terms: [Term]) -> Int {
  double_loop.least(terms.map(term => crowd_for(sorted, term)))
}

pub spec fn crowd_for(sorted: Sorted, term: Term) -> Int {
  column = sorted.columns.get(term.column) else return 0
  crowd_in(column, term.relation)
}

pub spec fn has_order(terms: [Term]) -> Bool {
  any term in terms { term.relation.is_order() }
}

// The rule that concludes about this term of the pattern should be reported.
pub spec fn is_worthy(sorted: Sorted, criteria: Criteria, pattern: [Term], at: Int) -> Bool {
  0 <= at < pattern.size
    and (pattern[at].relation is not :equal or every term in pattern { term.relation is :equal })
    and deserves_report(sorted, criteria, pattern.without(at), pattern[at])
}

pub spec fn Finding.is_sound(self, sorted: Sorted, criteria: Criteria) -> Bool {
  @is_exact(sorted) and deserves_report(sorted, criteria, @rule.conditions, @rule.breach)
}

pub spec fn Finding.forbids(self, pattern: [Term]) -> Bool {
  any at in 0..pattern.size { @rule.concludes(pattern, at) }
}

// It forbids the pattern, with as much support as the rule that concludes about this term.
pub spec fn Finding.stands_for(self, sorted: Sorted, pattern: [Term], at: Int) -> Bool {
  0 <= at < pattern.size
    and @forbids(pattern)
    and @supporting >= sorted.supporting(pattern.without(at), pattern[at])
}

pub spec fn ordered_columns(sorted: Sorted) -> [Bool] {
  sorted.columns.map(column => column.kind != :text)
}

pub spec fn Finding.has_a_shape(self) -> Bool { has_shape(@rule.conditions + [@rule.breach]) }

spec fn Finding.is_simpler_than(self, pattern: [Term]) -> Bool {
  @rule.conditions.size + 1 < pattern.size
}

pub spec fn Finding.implies(self, pattern: [Term]) -> Bool {
  covers(@rule.conditions + [@rule.breach], pattern)
}

// If this wording of the pattern qualifies, then it's reported, or a wording that has as much
// support is, or else a simpler rule that implies it.
pub spec fn is_accounted_for(
  sorted: Sorted,
  criteria: Criteria,
  found: [Finding],
  pattern: [Term],
) -> Bool {
  every at in 0..pattern.size {
    not is_worthy(sorted, criteria, pattern, at) or any finding in found {
      finding.stands_for(sorted, pattern, at)
        or (finding.is_simpler_than(pattern) and finding.implies(pattern))
    }
  }
}

pub spec fn has_no_implied_rule(found: [Finding]) -> Bool {
  every simpler in found {
    every longer in found {
      terms = longer.rule.conditions + [longer.rule.breach]
      not (simpler.is_simpler_than(terms) and simpler.implies(terms))
    }
  }
}
