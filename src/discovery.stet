// Decides which rules to report, from the shortest to the longest.
import parallel
import ./census { Census }
import ./counting
import ./patterns { Pattern, Term }
import ./rules { Rule }
import ./runs { Sorted }
import ./sheets { Sheet }

pub type Percent = Decimal(4) where 0 <= it <= 100
pub type Positive = Int where it >= 1

pub data Criteria {
  max_conditions: Size = 2,
  max_exceptions: Percent = 2,
  min_support: Positive = 10,
  keep_coincidences: Bool = false,
}

// Returns how many exceptions are allowed among this many pairs or rows.
fn Criteria.allowance(self, total: Int) -> Int {
  total.mul_div(@max_exceptions.units, 1_000_000, :down) else panic("it's at most the total")
}

// A pair with a missing value in one of the rule's columns is in neither count.
pub data Finding { rule: Rule, supporting: Int, violating: Int }

pub fn Finding.applicable(self) -> Int { @supporting + @violating }

// A wide table has millions of candidates, so only this many are in memory at once.
const batch_size = 100_000

// Returns the rules that almost always hold, best supported first.
pub fn discover(sheet: Sheet, sorted: Sorted, criteria: Criteria) -> List<Finding> {
  claim every i in 1..result.size { result[i - 1].supporting >= result[i].supporting }

  is_ordered = sheet.columns.map(column => column.kind != :text)
  longest = min(criteria.max_conditions + 1, is_ordered.size)
  var counts = Census(sorted, longest), found = List<Finding>()
  for size in 1..=longest {
    simpler = found.map(finding => Ban.of(finding.rule.forbidden()))
    rules.each_batch(is_ordered, size, batch_size, batch => {
      candidates = screen(edit counts, criteria, simpler, batch)
      counts.add(candidates.flat_map(pattern => patterns_to_judge(pattern)))

      judged = parallel.map(candidates, pattern => best_wording(sheet, counts, criteria, pattern))
      found.append(judged.filter_map(finding => finding))
    })
  }

  found.sort_by(finding => -finding.supporting)
  found
}

// What a rule that's been found forbids. `column_bits` is a quick test of whether it's relevant.
data Ban { pattern: Pattern, column_bits: u64 }

fn Ban.of(pattern: Pattern) -> Ban { Ban { pattern, column_bits: column_bits(pattern) } }

fn column_bits(pattern: [Term]) -> u64 {
  var bits: u64 = 0
  for term in pattern { bits |= u64(1) << (term.column % 64) }
  bits
}

fn is_implied(simpler: [Ban], pattern: Pattern) -> Bool {
  other_columns = ~column_bits(pattern)
  simpler.any(
    ban => ban.column_bits & other_columns == 0 and patterns.includes(ban.pattern, pattern)
  )
}

// Drops the candidates that are implied, or have too many exceptions to qualify.
fn screen(
  edit counts: Census,
  criteria: Criteria,
  simpler: [Ban],
  batch: [Pattern],
) -> List<Pattern> {
  if batch.all(pattern => pattern.size > 3) {
    var conditions = List<Pattern>()
    for pattern in parallel.filter(batch, pattern => not is_implied(simpler, pattern)) {
      for rule in rules.wordings(pattern) { conditions.push(rule.conditions) }
    }

    counts.add(conditions)
  }

  allowances = parallel.map(batch, pattern => {
    if is_implied(simpler, pattern) { -1 } else { most_exceptions(counts, criteria, pattern) }
  })

  var entries = List<counting.Entry>(), survivors = List<Pattern>()
  for i, pattern in batch {
    if allowances[i] < 0 { continue }
    if pattern.size > 2 {
      entries.push(counting.Entry { pattern, allowance: allowances[i] })
    } else if counts.bounds(pattern).0 <= allowances[i] {
      survivors.push(pattern)
    }
  }

  for i, count in counting.count_within(counts.sorted, entries) {
    violating = count else continue
    counts.record(copy entries[i].pattern, violating)
    survivors.push(copy entries[i].pattern)
  }

  survivors
}

// Returns a number that no qualifying rule which forbids this pattern has more exceptions than. A
// rule can't apply to more pairs than meet its conditions, which limits its support and exceptions.
fn most_exceptions(counts: Census, criteria: Criteria, forbidden: Pattern) -> Int {
  if forbidden.size == 1 { return Int.max_value() }
  var most = -1, conditions = copy forbidden[1..]
  for i, breach in forbidden {
    if i > 0 { conditions[i - 1] = forbidden[i - 1] }
    if not rules.can_conclude(forbidden, breach) { continue }
    (_, reach) =
      counts.bounds(if conditions.size > 2 { patterns.canonical(conditions) } else { conditions })
    if reach < criteria.min_support { continue }
    var allowed = criteria.allowance(reach)
    if conditions.size == 2 and not criteria.keep_coincidences {
      for kept in conditions {
        allowed = min(allowed, most_beyond_chance(counts, kept, breach, reach))
      }
    }

    most = max(most, allowed)
  }

  most
}

// Returns the most exceptions with which a rule that applies to `reach` pairs or fewer could
// improve on its parent that has just this condition. It's `improves_on`, solved for the
// exceptions.
fn most_beyond_chance(counts: Census, condition: Term, breach: Term, reach: Int) -> Int {
  applicable = counts.count([condition, Term { column: breach.column, relation: :known }])
  if applicable == 0 { return -1 }
  is_undirected = breach.relation.is_order() and not condition.relation.is_order()
  (_, violating) = counts.bounds([condition, breach])
  expected = reach.mul_div(violating, applicable * (1 + Int(is_undirected)), :down)
    else panic("it's at most the reach")
  (expected - chance_margin).floor_div(chance_factor)
}

// Returns the patterns whose counts `best_wording` looks up.
fn patterns_to_judge(forbidden: Pattern) -> List<Pattern> {
  var needed = List<Pattern>()
  for wording in rules.wordings(forbidden) {
    for rule in wording.parents() + [wording] {
      needed.push(rule.forbidden())
      needed.push(rule.applicable())
    }
  }

  needed
}

// The wordings of one pattern imply each other, so only the best supported is reported.
fn best_wording(sheet: Sheet, counts: Census, criteria: Criteria, forbidden: Pattern) -> Finding? {
  rules.wordings(forbidden)
    .map(rule => measure(counts, rule))
    .filter(finding => qualifies(sheet, counts, criteria, finding))
    .sorted_by(finding => (-finding.supporting, -finding.rule.breach.column))
    .first()
}

fn measure(counts: Census, rule: Rule) -> Finding {
  violating = counts.count(rule.forbidden())
  Finding { rule, supporting: counts.count(rule.applicable()) - violating, violating }
}

fn qualifies(sheet: Sheet, counts: Census, criteria: Criteria, finding: Finding) -> Bool {
  rule = finding.rule

  // Few pairs share a value in any column that has many values, even if every value is repeated.
  // So for "it never repeats", the exceptions have to be few beside the rows.
  total = if rule.conditions.is_empty() and rule.breach.relation == :equal {
    sheet.row_count() - sheet.columns[rule.breach.column].missing_count
  } else {
    finding.applicable()
  }

  finding.supporting >= criteria.min_support
    and finding.violating <= criteria.allowance(total)
    and (criteria.keep_coincidences
      or rule.parents().all(parent => improves_on(finding, measure(counts, parent))))
}

const chance_factor = 4
const chance_margin = 20

// Returns whether a condition matters: at the rate of the rule that lacks it, there would have been
// far more exceptions. Otherwise a column that seldom varies would seem to follow from every other,
// and a rule with few pairs could hold by luck.
fn improves_on(finding: Finding, parent: Finding) -> Bool {
  // If no condition says which row is first, a pair that differs breaks an order only half the
  // time.
  is_undirected = parent.rule.breach.relation.is_order()
    and not parent.rule.conditions.any(term => term.relation.is_order())
  chances = i128(parent.applicable()) * (if is_undirected { 2 } else { 1 })
  needed = i128(finding.violating) * chance_factor + chance_margin
  i128(finding.applicable()) * parent.violating >= needed * chances
}
