// Decides whether a candidate is worth reporting, and in which wording.
import ./census { Census }
import ./chance
import ./double_loop { breaks, code_at, holds, supports }
import ./findings {
  Criteria, Finding, all_pairs, applies_to, beats_chance, counts_by_patterns, deserves_report,
  has_order, is_worthy, margin_of, measure, rewording_counts,
}
import ./patterns { Pattern, Term, all_mirrored }
import ./rules { Rule }
import ./runs { Sorted }

part proofs/judging

// Returns the patterns whose counts `best_wording` looks up.
pub fn patterns_to_judge(forbidden: Pattern) -> List<Pattern> {
  var needed = List<Pattern>()
  for wording in rules.wordings(forbidden) {
    for rule in List.filled_by(wording.conditions.size, i => wording.parent(i)) + [wording] {
      needed.push(rule.forbidden())
      needed.push(rule.applicable())
    }
  }

  needed
}

// The wordings of one pattern imply each other, so only the best supported is reported. They come
// in the order of their columns, and the later wins a tie.
pub fn best_wording(counts: Census, criteria: Criteria, forbidden: Pattern) -> Finding? {
  claim is_best(counts.sorted, criteria, forbidden, result)

  var best: Finding? = none
  wordings = rules.wordings(forbidden)
  for done, rule in wordings {
    invariant if best is some(finding) {
      finding.is_sound(counts.sorted, criteria) and finding.forbids(forbidden)
    }

    invariant every each in wordings[..done] {
      not deserves_report(counts.sorted, criteria, each.conditions, each.breach)
        or (best is some(finding)
          and finding.supporting >= counts.sorted.supporting(each.conditions, each.breach))
    }

    finding = measure(counts, rule)
    is_as_good = finding.supporting >= (best?.supporting else 0)
    if is_as_good and qualifies(counts, criteria, finding) { best = finding }
  }

  prove every rule in wordings {
    every at in 0..forbidden.size {
      not rule.concludes(forbidden, at)
        or is_as_worthy(counts.sorted, criteria, rule, forbidden, at)
    }
  } by {
    if rule.concludes(forbidden, at) {
      wording_is_as_worthy(counts.sorted, criteria, rule, forbidden, at)
    }
  }

  best
}

fn qualifies(counts: Census, criteria: Criteria, finding: Finding) -> Bool {
  proved require finding.is_exact(counts.sorted)
  claim result
    == deserves_report(counts.sorted, criteria, finding.rule.conditions, finding.rule.breach)

  finding.supporting >= criteria.min_support
    and has_few_exceptions(counts.sorted, criteria, finding)
    and (criteria.keep_coincidences or chance.is_beaten_by(counts, finding))
}

fn has_few_exceptions(sorted: Sorted, criteria: Criteria, finding: Finding) -> Bool {
  if finding.rule.forbids_repeats() {
    return has_few_repeats(sorted, criteria, finding.rule.breach.column)
  }

  finding.violating <= criteria.allowance(finding.applicable())
}

// Few pairs share a value in any column that has many values, even if every value is repeated. So
// for "No two rows", the limit is on the rows that repeat, out of those that have a value.
fn has_few_repeats(sorted: Sorted, criteria: Criteria, column: Size) -> Bool {
  repeats = sorted.frequencies(column).repeats
  proof known_rows(sorted, column)
  repeats <= criteria.allowance(sorted.row_count - sorted.columns[column].missing_count)
}

// Returns a number that no qualifying rule which forbids this pattern has more exceptions than.
pub fn most_exceptions(counts: Census, criteria: Criteria, forbidden: Pattern) -> Int {
  proved require forbidden.size != 1
  claim every at in 0..forbidden.size {
    not is_worthy(counts.sorted, criteria, forbidden, at)
      or counts.sorted.matches_of(forbidden) <= result
  }

  var most = -1, conditions = copy forbidden[1..]
  for i, breach in forbidden {
    invariant conditions == forbidden.without(max(i - 1, 0))
    invariant every at in 0..i {
      not is_worthy(counts.sorted, criteria, forbidden, at)
        or counts.sorted.matches_of(forbidden) <= most
    }

    if i > 0 { conditions[i - 1] = forbidden[i - 1] }
    proof any_term_may_be_last(counts.sorted, forbidden, i)
    if rules.can_conclude(forbidden, breach) {
      most = max(most, most_for_wording(counts, criteria, conditions, breach))
    }
  }

  most
}

// A rule can't apply to more pairs than meet its conditions, which limits its support and
// exceptions.
fn most_for_wording(counts: Census, criteria: Criteria, conditions: [Term], breach: Term) -> Int {
  proved require not conditions.is_empty()
  claim if deserves_report(counts.sorted, criteria, conditions, breach) {
    counts.sorted.violating(conditions, breach) <= result
  }

  reach = most_pairs(counts, conditions)
  proof counts_by_patterns(counts.sorted, conditions, breach)
  if reach < criteria.min_support { return -1 }
  allowed = criteria.allowance(reach)
  if criteria.keep_coincidences { return allowed }
  [first, second] = conditions else return allowed
  min(allowed, chance.most_exceptions(counts, first, second, breach, reach))
}

fn most_pairs(counts: Census, pattern: [Term]) -> Int {
  claim counts.sorted.matches_of(pattern) <= result

  if pattern.size <= 2 { return counts.bounds(pattern).1 }
  key = patterns.canonical(pattern)
  proof rewording_counts(counts.sorted, key, pattern)
  counts.bounds(key).1
}
