// Searches the candidates for rules, from the shortest to the longest. Those that a shorter rule
// implies, or that are sure to have too many exceptions, are dropped before they're judged.
import parallel
import ./census { Census }
import ./counting
import ./findings {
  Criteria, Finding, Positive, has_no_implied_rule, is_accounted_for, is_worthy, ordered_columns,
}
import ./judging { best_wording, most_exceptions, patterns_to_judge }
import ./patterns {
  Pattern, Term, covers, has_shape, is_rewording, rewording_has_shape, rewording_is_covered,
}
import ./rules {
  Rule, all_have_stems, candidate_has_shape, columns_rise, has_stem_of, is_candidate,
}
import ./runs { Sorted }

part proofs/discovery

// A wide table has millions of candidates, so only about this many are in memory at once.
const batch_size = 100_000

// Returns the rules that almost always hold, best supported first.
pub fn discover(sorted: Sorted, criteria: Criteria) -> List<Finding> {
  claim every i in 1..result.size { result[i - 1].supporting >= result[i].supporting }
  claim every finding in result {
    finding.is_sound(sorted, criteria) and finding.rule.conditions.size <= criteria.max_conditions
  }

  claim has_no_implied_rule(result) and every finding in result { finding.has_a_shape() }
  claim every pattern: Pattern {
    if is_candidate(ordered_columns(sorted), pattern)
        and pattern.size <= criteria.max_conditions + 1 {
      is_accounted_for(sorted, criteria, result, pattern)
    }
  }

  longest = min(criteria.max_conditions + 1, sorted.columns.size)
  var counts = Census(sorted, longest), found = List<Finding>()
  for size in 1..longest + 1 {
    invariant identical(counts.sorted, sorted) and is_done_below(sorted, criteria, found, size)

    more = search_size(edit counts, criteria, found, size)
    proof one_more_size(sorted, criteria, found, more, size)
    found.append(more)
  }

  prove every pattern: Pattern {
    not is_candidate(ordered_columns(sorted), pattern) or pattern.size <= sorted.columns.size
  } by {
    if is_candidate(ordered_columns(sorted), pattern) {
      columns_rise(ordered_columns(sorted), pattern)
      prove pattern.size - 1 <= pattern[pattern.size - 1].column
    }
  }

  found.sort_by(finding => -finding.supporting)
  found
}

// Returns the rules of this many terms that those found so far don't imply.
fn search_size(
  edit counts: Census,
  criteria: Criteria,
  found: [Finding],
  size: Positive,
) -> List<Finding> {
  spec sorted = old counts.sorted
  proved require every finding in found { finding.rule.conditions.size + 1 < size }
  claim identical(counts.sorted, sorted) and are_new(sorted, criteria, found, result, size)
  claim every pattern: Pattern {
    not (is_candidate(ordered_columns(sorted), pattern) and pattern.size == size)
      or is_accounted_for(sorted, criteria, found + result, pattern)
  }

  is_ordered = counts.sorted.columns.map(column => column.kind != :text)
  simpler = found.map(finding => Ban.of(finding.rule.terms()))
  stems = rules.stems(is_ordered, size - 1)
  var next: Size = 0, more = List<Finding>()
  while next < stems.size {
    invariant every pattern: Pattern {
      not (is_candidate(is_ordered, pattern) and has_stem_of(stems[..next], pattern))
        or is_accounted_for(sorted, criteria, found + more, pattern)
    }

    batch = rules.next_batch(is_ordered, stems, edit next, batch_size)
    latest = search(edit counts, criteria, simpler, batch)
    prove every pattern in batch { has_shape(pattern) } by {
      candidate_has_shape(is_ordered, pattern)
    }

    proof one_more_batch(sorted, criteria, simpler, found, more, batch, latest, size)
    more.append(latest)
  }

  proof all_have_stems(is_ordered, stems, size - 1)
  more
}

// What a rule that's been found forbids. `column_bits` is a quick test of whether it's relevant.
type Ban { pattern: Pattern, column_bits: u64 }
  claim @column_bits == bits_of(@pattern)

fn Ban.of(pattern: Pattern) -> Ban {
  claim result.pattern == pattern

  Ban { pattern, column_bits: column_bits(pattern) }
}

fn column_bits(pattern: [Term]) -> u64 {
  claim result == bits_of(pattern)

  var bits: u64 = 0
  for term in pattern { bits |= u64(1) << (term.column % 64) }

  bits
}

fn is_implied(simpler: [Ban], pattern: Pattern) -> Bool {
  claim result == is_banned(simpler, pattern)

  other_columns = ~column_bits(pattern)
  prove every ban in simpler {
    not covers(ban.pattern, pattern) or ban.column_bits & other_columns == 0
  } by {
    if covers(ban.pattern, pattern) { has_fewer_bits(ban.pattern, pattern) }
  }

  simpler.any(
    ban => ban.column_bits & other_columns == 0 and patterns.includes(ban.pattern, pattern)
  )
}

spec fn is_banned(simpler: [Ban], pattern: [Term]) -> Bool {
  any ban in simpler { covers(ban.pattern, pattern) }
}

// Returns the best wording of each candidate that qualifies and isn't implied.
fn search(
  edit counts: Census,
  criteria: Criteria,
  simpler: [Ban],
  batch: [Pattern],
) -> List<Finding> {
  spec sorted = old counts.sorted
  claim identical(counts.sorted, sorted)
  claim every finding in result {
    finding.is_sound(sorted, criteria)
      and any pattern in batch { finding.forbids(pattern) and not is_banned(simpler, pattern) }
  }

  // No rule is lost to a bound.
  claim every pattern in batch {
    every at in 0..pattern.size {
      if is_worthy(sorted, criteria, pattern, at) and not is_banned(simpler, pattern) {
        any finding in result { finding.stands_for(sorted, pattern, at) }
      }
    }
  }

  survivors = screen(edit counts, criteria, simpler, batch)
  counts.add(survivors.flat_map(pattern => patterns_to_judge(pattern)))
  judged = parallel.map(survivors, pattern => best_wording(counts, criteria, pattern))
  judged.filter_map(finding => finding)
}

// Drops the candidates that are implied, or have too many exceptions to qualify.
fn screen(
  edit counts: Census,
  criteria: Criteria,
  simpler: [Ban],
  batch: [Pattern],
) -> List<Pattern> {
  spec sorted = old counts.sorted
  claim identical(counts.sorted, sorted)
  claim every pattern in result { batch.has(pattern) and not is_banned(simpler, pattern) }
  claim every pattern in batch {
    not is_wanted(sorted, criteria, simpler, pattern) or result.has(pattern)
  }

  // An allowance depends on how many pairs meet the conditions. The census has bounds on that for
  // up to two terms, but three or more conditions have to be counted before they're looked up.
  if batch.all(pattern => pattern.size > 3) {
    var conditions = List<Pattern>()
    for pattern in parallel.filter(batch, pattern => not is_implied(simpler, pattern)) {
      for rule in rules.wordings(pattern) { conditions.push(rule.conditions) }
    }

    counts.add(conditions)
  }

  allowances = parallel.map(batch, pattern => allowance_for(counts, criteria, simpler, pattern))
  prove every i, pattern in batch {
    is_allowance(sorted, criteria, simpler, pattern, allowances[i])
  }

  var entries = List<counting.Entry>(), survivors = List<Pattern>()
  for i, pattern in batch {
    invariant every each in survivors { batch.has(each) and not is_banned(simpler, each) }
    invariant every entry in entries {
      any each in batch { each == entry.pattern } and not is_banned(simpler, entry.pattern)
    }

    invariant every each in batch[..i] {
      not is_wanted(sorted, criteria, simpler, each)
        or survivors.has(each)
        or any entry in entries {
          entry.pattern == each and sorted.matches_of(each) <= entry.allowance
        }
    }

    if allowances[i] < 0 { continue }
    if pattern.size > 2 {
      entries.push(counting.Entry { pattern, allowance: allowances[i] })
    } else if counts.bounds(pattern).0 <= allowances[i] {
      survivors.push(pattern)
    }
  }

  survivors + within_allowance(edit counts, entries)
}

// Returns the entries' patterns that have few enough matches, and notes their counts.
fn within_allowance(edit counts: Census, entries: [counting.Entry]) -> List<Pattern> {
  spec sorted = old counts.sorted
  claim identical(counts.sorted, sorted)
  claim every pattern in result {
    any entry in entries { entry.pattern == pattern }
  }

  claim every entry in entries {
    sorted.matches_of(entry.pattern) > entry.allowance
      or any pattern in result { entry.pattern == pattern }
  }

  var within = List<Pattern>()
  for i, count in counting.count_within(counts.sorted, entries) {
    violating = count else continue
    counts.record(copy entries[i].pattern, violating)
    within.push(copy entries[i].pattern)
  }

  within
}

// Returns how many pairs may match a candidate. It's negative if it needn't be counted at all.
fn allowance_for(counts: Census, criteria: Criteria, simpler: [Ban], pattern: Pattern) -> Int {
  claim is_allowance(counts.sorted, criteria, simpler, pattern, result)

  if is_implied(simpler, pattern) { return -1 }

  // A single term may be "No two rows", whose limit is on rows, so a limit on pairs could lose it.
  // Nor would one save anything, since the census already has every single term's count.
  if pattern.size == 1 { Int.max_value() } else { most_exceptions(counts, criteria, pattern) }
}
