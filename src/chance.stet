// The rule of thumb for whether chance could explain a rule, which NOTES.md gives in words. Each
// condition has to matter: the rule's parent, which lacks it, has to be broken far more often.
import ./census { Census }
import ./double_loop { matches }
import ./findings {
  Finding, all_pairs, applies_to, beats_chance, counts_by_patterns, crowd_for, crowd_of,
  is_no_coincidence, margin_of, measure,
}
import ./patterns { Term }
import ./rules { Rule }
import ./runs { Sorted }

part proofs/chance

const chance_factor = 4
const least_margin = 20
const crowd_factor = 5

// The census needs to have counted the rule's parents.
pub fn is_beaten_by(counts: Census, finding: Finding) -> Bool {
  proved require finding.is_exact(counts.sorted)
  claim result == is_no_coincidence(counts.sorted, finding.rule.conditions, finding.rule.breach)

  (rule, sorted) = (finding.rule, counts.sorted)
  margin = margin_for(sorted, rule)
  for dropped in 0..rule.conditions.size {
    invariant every each in 0..dropped {
      beats_chance(
        sorted,
        finding.supporting + finding.violating,
        finding.violating,
        margin,
        rule.conditions.without(each),
        rule.breach,
      )
    }

    if not improves_on(finding, measure(counts, rule.parent(dropped)), margin) { return false }
  }

  true
}

// Returns whether a condition matters: at the rate of the rule that lacks it, there would have been
// far more exceptions. Otherwise a column that seldom varies would seem to follow from every other,
// and a rule with few pairs could hold by luck.
fn improves_on(finding: Finding, parent: Finding, margin: Int) -> Bool {
  chances = i128(parent.applicable()) * chances_per_pair(parent.rule.conditions, parent.rule.breach)
  needed = i128(finding.violating) * chance_factor + margin
  i128(finding.applicable()) * parent.violating >= needed * chances
}

// If no condition says which row is first, a pair that differs breaks an order only half the time.
fn chances_per_pair(conditions: [Term], breach: Term) -> Int {
  is_undirected =
    breach.relation.is_order() and not conditions.any(term => term.relation.is_order())
  if is_undirected { 2 } else { 1 }
}

// One row can break an order with a whole crowd of rows that are alike, so exceptions come in
// clumps of about that size, and it takes little luck to miss a few clumps.
fn margin_for(sorted: Sorted, rule: Rule) -> Int {
  claim result == margin_of(sorted, rule.conditions, rule.breach)

  if not rule.breach.relation.is_order() { return least_margin }
  terms = rule.terms()
  crowd = max(side_crowd(sorted, terms), side_crowd(sorted, terms.map(term => term.mirrored())))
  max(least_margin, crowd_factor * crowd)
}

fn side_crowd(sorted: Sorted, terms: [Term]) -> Int {
  claim result == crowd_of(sorted, terms)

  crowds = terms.map(term => sorted.frequencies(term.column).crowd(term.relation))
  prove crowds == terms.map(term => crowd_for(sorted, term))
  crowds.min() else panic("a rule has a breach")
}

// Returns the most exceptions with which a rule that has these two conditions could beat chance, if
// it applies to `reach` pairs or fewer. That lets a candidate be dropped before it's fully counted.
pub fn most_exceptions(counts: Census, first: Term, second: Term, breach: Term, reach: Int) -> Int {
  spec conditions = [first, second]
  spec applicable = applies_to(counts.sorted, conditions, breach)
  spec violating = counts.sorted.violating(conditions, breach)
  claim if 1 <= applicable <= reach and is_no_coincidence(counts.sorted, conditions, breach) {
    violating <= result
  }

  prove conditions.without(0) == [second] and conditions.without(1) == [first]
  proof parent_applies_more(counts.sorted, first, second, breach)
  spec margin = margin_of(counts.sorted, conditions, breach)
  proof beats_least_margin(counts.sorted, applicable, violating, margin, [first], breach)
  proof beats_least_margin(counts.sorted, applicable, violating, margin, [second], breach)
  beyond_first = most_beyond_chance(counts, first, breach, reach)
  beyond_second = most_beyond_chance(counts, second, breach, reach)
  min(beyond_first, beyond_second)
}

// Returns the most exceptions with which a rule that applies to `reach` pairs or fewer could
// improve on its parent that has just this condition. It's `improves_on` with the least margin,
// solved for the exceptions.
fn most_beyond_chance(counts: Census, condition: Term, breach: Term, reach: Int) -> Int {
  claim every applicable: Int, violating: Int {
    if 0 <= violating <= applicable <= reach
        and 1 <= applicable <= applies_to(counts.sorted, [condition], breach)
        and beats_chance(counts.sorted, applicable, violating, 20, [condition], breach) {
      violating <= result
    }
  }

  known = Term { column: breach.column, relation: :known }
  parent_pairs = counts.count([condition, known])
  proof counts_by_patterns(counts.sorted, [condition], breach)
  if parent_pairs == 0 { return -1 }
  chances = parent_pairs * chances_per_pair([condition], breach)
  (_, broken) = counts.bounds([condition, breach])
  expected = reach.mul_div(broken, chances, :down) else panic("it's at most the reach")
  prove every applicable: Int, violating: Int {
    if 0 <= violating <= applicable <= reach
        and beats_chance(counts.sorted, applicable, violating, 20, [condition], breach) {
      4 * violating + 20 <= expected
    }
  } by {
    at_most_expected(
      applicable,
      reach,
      counts.sorted.violating([condition], breach),
      broken,
      4 * violating + 20,
      chances,
    )
  }

  (expected - least_margin).floor_div(chance_factor)
}
