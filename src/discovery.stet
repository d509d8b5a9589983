// Decides which rules to report, from the shortest to the longest.
import parallel
import ./census { Census }
import ./chance
import ./counting
import ./double_loop { breaks, code_at, holds, matches, supports }
import ./findings {
  Criteria, Finding, Positive, all_pairs, applies_to, beats_chance, counts_by_patterns, crowd_for,
  crowd_of, deserves_report, has_no_implied_rule, has_order, is_accounted_for, is_worthy, margin_of,
  measure, ordered_columns, rewording_counts,
}
import ./patterns {
  Pattern, Term, all_mirrored, covers, has_shape, is_rewording, rewording_has_shape,
  rewording_is_covered,
}
import ./rules {
  Rule, all_have_stems, candidate_has_shape, columns_rise, has_stem_of, is_candidate,
}
import ./runs { Sorted }

part proofs/discovery

// A wide table has millions of candidates, so only about this many are in memory at once.
const batch_size = 100_000

// Returns the rules that almost always hold, best supported first.
pub fn discover(sorted: Sorted, criteria: Criteria) -> List<Finding> {
  claim every i in 1..result.size { result[i - 1].supporting >= result[i].supporting }
  claim every finding in result {
    finding.is_sound(sorted, criteria) and finding.rule.conditions.size <= criteria.max_conditions
  }

  claim has_no_implied_rule(result) and every finding in result { finding.has_a_shape() }
  claim every pattern: Pattern {
    if is_candidate(ordered_columns(sorted), pattern)
        and pattern.size <= criteria.max_conditions + 1 {
      is_accounted_for(sorted, criteria, result, pattern)
    }
  }

  longest = min(criteria.max_conditions + 1, sorted.columns.size)
  var counts = Census(sorted, longest), found = List<Finding>()
  for size in 1..longest + 1 {
    invariant identical(counts.sorted, sorted) and is_done_below(sorted, criteria, found, size)

    more = search_size(edit counts, criteria, found, size)
    proof one_more_size(sorted, criteria, found, more, size)
    found.append(more)
  }

  prove every pattern: Pattern {
    not is_candidate(ordered_columns(sorted), pattern) or pattern.size <= sorted.columns.size
  } by {
    if is_candidate(ordered_columns(sorted), pattern) {
      columns_rise(ordered_columns(sorted), pattern)
      prove pattern.size - 1 <= pattern[pattern.size - 1].column
    }
  }

  found.sort_by(finding => -finding.supporting)
  found
}

// Returns the rules of this many terms that those found so far don't imply.
fn search_size(
  edit counts: Census,
  criteria: Criteria,
  found: [Finding],
  size: Positive,
) -> List<Finding> {
  spec sorted = old counts.sorted
  proved require every finding in found { finding.rule.conditions.size + 1 < size }
  claim identical(counts.sorted, sorted) and are_new(sorted, criteria, found, result, size)
  claim every pattern: Pattern {
    not (is_candidate(ordered_columns(sorted), pattern) and pattern.size == size)
      or is_accounted_for(sorted, criteria, found + result, pattern)
  }

  is_ordered = counts.sorted.columns.map(column => column.kind != :text)
  simpler = found.map(finding => Ban.of(finding.rule.terms()))
  stems = rules.stems(is_ordered, size - 1)
  var next: Size = 0, more = List<Finding>()
  while next < stems.size {
    invariant every pattern: Pattern {
      not (is_candidate(is_ordered, pattern) and has_stem_of(stems[..next], pattern))
        or is_accounted_for(sorted, criteria, found + more, pattern)
    }

    batch = rules.next_batch(is_ordered, stems, edit next, batch_size)
    latest = search(edit counts, criteria, simpler, batch)
    prove every pattern in batch { has_shape(pattern) } by {
      candidate_has_shape(is_ordered, pattern)
    }

    proof one_more_batch(sorted, criteria, simpler, found, more, batch, latest, size)
    more.append(latest)
  }

  proof all_have_stems(is_ordered, stems, size - 1)
  more
}

// What a rule that's been found forbids. `column_bits` is a quick test of whether it's relevant.
type Ban { pattern: Pattern, column_bits: u64 }
  claim @column_bits == bits_of(@pattern)

fn Ban.of(pattern: Pattern) -> Ban {
  claim result.pattern == pattern

  Ban { pattern, column_bits: column_bits(pattern) }
}

fn column_bits(pattern: [Term]) -> u64 {
  claim result == bits_of(pattern)

  var bits: u64 = 0
  for term in pattern { bits |= u64(1) << (term.column % 64) }

  bits
}

fn is_implied(simpler: [Ban], pattern: Pattern) -> Bool {
  claim result == is_banned(simpler, pattern)

  other_columns = ~column_bits(pattern)
  prove every ban in simpler {
    not covers(ban.pattern, pattern) or ban.column_bits & other_columns == 0
  } by {
    if covers(ban.pattern, pattern) { has_fewer_bits(ban.pattern, pattern) }
  }

  simpler.any(
    ban => ban.column_bits & other_columns == 0 and patterns.includes(ban.pattern, pattern)
  )
}

spec fn is_banned(simpler: [Ban], pattern: [Term]) -> Bool {
  any ban in simpler { covers(ban.pattern, pattern) }
}

// Returns the best wording of each candidate that qualifies and isn't implied.
fn search(
  edit counts: Census,
  criteria: Criteria,
  simpler: [Ban],
  batch: [Pattern],
) -> List<Finding> {
  spec sorted = old counts.sorted
  claim identical(counts.sorted, sorted)
  claim every finding in result {
    finding.is_sound(sorted, criteria)
      and any pattern in batch { finding.forbids(pattern) and not is_banned(simpler, pattern) }
  }

  // No rule is lost to a bound.
  claim every pattern in batch {
    every at in 0..pattern.size {
      if is_worthy(sorted, criteria, pattern, at) and not is_banned(simpler, pattern) {
        any finding in result { finding.stands_for(sorted, pattern, at) }
      }
    }
  }

  survivors = screen(edit counts, criteria, simpler, batch)
  counts.add(survivors.flat_map(pattern => patterns_to_judge(pattern)))
  judged = parallel.map(survivors, pattern => best_wording(counts, criteria, pattern))
  judged.filter_map(finding => finding)
}

// Drops the candidates that are implied, or have too many exceptions to qualify.
fn screen(
  edit counts: Census,
  criteria: Criteria,
  simpler: [Ban],
  batch: [Pattern],
) -> List<Pattern> {
  spec sorted = old counts.sorted
  claim identical(counts.sorted, sorted)
  claim every pattern in result { batch.has(pattern) and not is_banned(simpler, pattern) }
  claim every pattern in batch {
    not is_wanted(sorted, criteria, simpler, pattern) or result.has(pattern)
  }

  if batch.all(pattern => pattern.size > 3) {
    var conditions = List<Pattern>()
    for pattern in parallel.filter(batch, pattern => not is_implied(simpler, pattern)) {
      for rule in rules.wordings(pattern) { conditions.push(rule.conditions) }
    }

    counts.add(conditions)
  }

  allowances = parallel.map(batch, pattern => allowance_for(counts, criteria, simpler, pattern))
  prove every i, pattern in batch {
    is_allowance(sorted, criteria, simpler, pattern, allowances[i])
  }

  var entries = List<counting.Entry>(), survivors = List<Pattern>()
  for i, pattern in batch {
    invariant every each in survivors { batch.has(each) and not is_banned(simpler, each) }
    invariant every entry in entries {
      any each in batch { each == entry.pattern } and not is_banned(simpler, entry.pattern)
    }

    invariant every each in batch[..i] {
      not is_wanted(sorted, criteria, simpler, each)
        or survivors.has(each)
        or any entry in entries {
          entry.pattern == each and sorted.matches_of(each) <= entry.allowance
        }
    }

    if allowances[i] < 0 { continue }
    if pattern.size > 2 {
      entries.push(counting.Entry { pattern, allowance: allowances[i] })
    } else if counts.bounds(pattern).0 <= allowances[i] {
      survivors.push(pattern)
    }
  }

  survivors + within_allowance(edit counts, entries)
}

// Returns the entries' patterns that have few enough matches, and notes their counts.
fn within_allowance(edit counts: Census, entries: [counting.Entry]) -> List<Pattern> {
  spec sorted = old counts.sorted
  claim identical(counts.sorted, sorted)
  claim every pattern in result {
    any entry in entries { entry.pattern == pattern }
  }

  claim every entry in entries {
    sorted.matches_of(entry.pattern) > entry.allowance
      or any pattern in result { entry.pattern == pattern }
  }

  var within = List<Pattern>()
  for i, count in counting.count_within(counts.sorted, entries) {
    violating = count else continue
    counts.record(copy entries[i].pattern, violating)
    within.push(copy entries[i].pattern)
  }

  within
}

// It's negative for a candidate that needn't be counted at all.
fn allowance_for(counts: Census, criteria: Criteria, simpler: [Ban], pattern: Pattern) -> Int {
  claim is_allowance(counts.sorted, criteria, simpler, pattern, result)

  if is_implied(simpler, pattern) { return -1 }
  if pattern.size == 1 { Int.max_value() } else { most_exceptions(counts, criteria, pattern) }
}

// Returns a number that no qualifying rule which forbids this pattern has more exceptions than.
fn most_exceptions(counts: Census, criteria: Criteria, forbidden: Pattern) -> Int {
  proved require forbidden.size != 1
  claim every at in 0..forbidden.size {
    not is_worthy(counts.sorted, criteria, forbidden, at)
      or counts.sorted.matches_of(forbidden) <= result
  }

  var most = -1, conditions = copy forbidden[1..]
  for i, breach in forbidden {
    invariant conditions == forbidden.without(max(i - 1, 0))
    invariant every at in 0..i {
      not is_worthy(counts.sorted, criteria, forbidden, at)
        or counts.sorted.matches_of(forbidden) <= most
    }

    if i > 0 { conditions[i - 1] = forbidden[i - 1] }
    proof any_term_may_be_last(counts.sorted, forbidden, i)
    if rules.can_conclude(forbidden, breach) {
      most = max(most, most_for_wording(counts, criteria, conditions, breach))
    }
  }

  most
}

// A rule can't apply to more pairs than meet its conditions, which limits its support and
// exceptions.
fn most_for_wording(counts: Census, criteria: Criteria, conditions: [Term], breach: Term) -> Int {
  proved require not conditions.is_empty()
  claim if deserves_report(counts.sorted, criteria, conditions, breach) {
    counts.sorted.violating(conditions, breach) <= result
  }

  spec violating = counts.sorted.violating(conditions, breach)
  spec applicable = counts.sorted.supporting(conditions, breach) + violating
  reach = most_pairs(counts, conditions)
  proof counts_by_patterns(counts.sorted, conditions, breach)
  if reach < criteria.min_support { return -1 }
  allowed = criteria.allowance(reach)
  prove applicable * criteria.max_exceptions.units <= reach * criteria.max_exceptions.units
  if criteria.keep_coincidences { return allowed }
  [first, second] = conditions else return allowed
  prove conditions == [first, second]
  min(allowed, chance.most_exceptions(counts, first, second, breach, reach))
}

fn most_pairs(counts: Census, pattern: [Term]) -> Int {
  claim counts.sorted.matches_of(pattern) <= result

  if pattern.size <= 2 { return counts.bounds(pattern).1 }
  key = patterns.canonical(pattern)
  proof rewording_counts(counts.sorted, key, pattern)
  counts.bounds(key).1
}

// Returns the patterns whose counts `best_wording` looks up.
fn patterns_to_judge(forbidden: Pattern) -> List<Pattern> {
  var needed = List<Pattern>()
  for wording in rules.wordings(forbidden) {
    for rule in List.filled_by(wording.conditions.size, i => wording.parent(i)) + [wording] {
      needed.push(rule.forbidden())
      needed.push(rule.applicable())
    }
  }

  needed
}

// The wordings of one pattern imply each other, so only the best supported is reported. They come
// in the order of their columns, and the later wins a tie.
fn best_wording(counts: Census, criteria: Criteria, forbidden: Pattern) -> Finding? {
  claim is_best(counts.sorted, criteria, forbidden, result)

  var best: Finding? = none
  wordings = rules.wordings(forbidden)
  for done, rule in wordings {
    invariant if best is some(finding) {
      finding.is_sound(counts.sorted, criteria) and finding.forbids(forbidden)
    }

    invariant every each in wordings[..done] {
      not deserves_report(counts.sorted, criteria, each.conditions, each.breach)
        or (best is some(finding)
          and finding.supporting >= counts.sorted.supporting(each.conditions, each.breach))
    }

    finding = measure(counts, rule)
    is_as_good = finding.supporting >= (best?.supporting else 0)
    if is_as_good and qualifies(counts, criteria, finding) { best = finding }
  }

  prove every rule in wordings {
    every at in 0..forbidden.size {
      not rule.concludes(forbidden, at)
        or is_as_worthy(counts.sorted, criteria, rule, forbidden, at)
    }
  } by {
    if rule.concludes(forbidden, at) {
      wording_is_as_worthy(counts.sorted, criteria, rule, forbidden, at)
    }
  }

  best
}

fn qualifies(counts: Census, criteria: Criteria, finding: Finding) -> Bool {
  proved require finding.is_exact(counts.sorted)
  claim result
    == deserves_report(counts.sorted, criteria, finding.rule.conditions, finding.rule.breach)

  (rule, sorted) = (finding.rule, counts.sorted)

  // Few pairs share a value in any column that has many values, even if every value is repeated.
  // So for "it never repeats", the rows that repeat have to be few beside those that have a value.
  (exceptions, total) = if rule.conditions.is_empty() and rule.breach.relation == :equal {
    repeats = sorted.frequencies(rule.breach.column).repeats
    proof known_rows(sorted, rule.breach.column)
    (repeats, sorted.row_count - sorted.columns[rule.breach.column].missing_count)
  } else {
    (finding.violating, finding.applicable())
  }

  if finding.supporting < criteria.min_support { return false }
  if exceptions > criteria.allowance(total) { return false }
  criteria.keep_coincidences or chance.is_beaten_by(counts, finding)
}
