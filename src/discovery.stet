// Decides which rules to report, from the shortest to the longest.
import parallel
import ./census { Census }
import ./counting
import ./patterns { Pattern }
import ./rules { Rule }
import ./runs { Sorted }
import ./sheets { Sheet }

pub type Percent = Decimal(4) where 0 <= it <= 100
pub type Positive = Int where it >= 1

pub data Criteria {
  max_conditions: Size = 2,
  max_exceptions: Percent = 2,
  min_support: Positive = 10,
  keep_coincidences: Bool = false,
}

// Returns how many exceptions are allowed among this many pairs or rows.
fn Criteria.allowance(self, total: Int) -> Int {
  total.mul_div(@max_exceptions.units, 1_000_000, :down) else panic("it's at most the total")
}

// A pair with a missing value in one of the rule's columns is in neither count.
pub data Finding { rule: Rule, supporting: Int, violating: Int }

pub fn Finding.applicable(self) -> Int { @supporting + @violating }

// A wide table has millions of candidates, so only this many are in memory at once.
const batch_size = 100_000

// Returns the rules that almost always hold, best supported first.
pub fn discover(sheet: Sheet, sorted: Sorted, criteria: Criteria) -> List<Finding> {
  claim every i in 1..result.size { result[i - 1].supporting >= result[i].supporting }

  is_ordered = sheet.columns.map(column => column.kind != :text)
  longest = min(criteria.max_conditions + 1, is_ordered.size)
  var counts = Census(sheet), found = List<Finding>()
  for size in 1..=longest {
    simpler = found.map(finding => finding.rule.forbidden())
    rules.each_batch(is_ordered, size, batch_size, batch => {
      var candidates = parallel.filter(batch, pattern => {
        not simpler.any(wide => patterns.includes(wide, pattern))
      })

      // Shorter patterns would be counted in full anyway, as the conditions of longer rules.
      if size == longest and size > 1 {
        candidates = screen(sorted, edit counts, criteria, candidates)
      }

      counts.add(sorted, candidates.flat_map(pattern => patterns_to_judge(pattern)))
      found.append(candidates.filter_map(pattern => best_wording(sheet, counts, criteria, pattern)))
    })
  }

  found.sort_by(finding => -finding.supporting)
  found
}

// Drops candidates that are sure not to qualify. A rule can't apply to more pairs than meet its
// conditions, which limits its support and the exceptions that it's allowed.
fn screen(
  sorted: Sorted,
  edit counts: Census,
  criteria: Criteria,
  candidates: [Pattern],
) -> List<Pattern> {
  conditions =
    parallel.map(candidates, pattern => { rules.wordings(pattern).map(rule => rule.conditions) })

  counts.add(sorted, conditions.flat_map(each_wording => each_wording))
  reaches = parallel.map(conditions, each_wording => {
    each_wording.map(pattern => counts.count(pattern)).max() else panic("it has a wording")
  })

  var entries = List<counting.Entry>()
  for i, pattern in candidates {
    if reaches[i] < criteria.min_support { continue }
    entries.push(counting.Entry { pattern, allowance: criteria.allowance(reaches[i]) })
  }

  var survivors = List<Pattern>()
  for i, count in counting.count_within(sorted, entries) {
    if count is not none { survivors.push(entries[i].pattern) }
  }

  survivors
}

// Returns the patterns whose counts `best_wording` looks up.
fn patterns_to_judge(forbidden: Pattern) -> List<Pattern> {
  var needed = List<Pattern>()
  for wording in rules.wordings(forbidden) {
    for rule in wording.parents() + [wording] {
      needed.push(rule.forbidden())
      needed.push(rule.applicable())
    }
  }

  needed
}

// The wordings of one pattern imply each other, so only the best supported is reported.
fn best_wording(sheet: Sheet, counts: Census, criteria: Criteria, forbidden: Pattern) -> Finding? {
  rules.wordings(forbidden)
    .map(rule => measure(counts, rule))
    .filter(finding => qualifies(sheet, counts, criteria, finding))
    .sorted_by(finding => (-finding.supporting, -finding.rule.breach.column))
    .first()
}

fn measure(counts: Census, rule: Rule) -> Finding {
  violating = counts.count(rule.forbidden())
  Finding { rule, supporting: counts.count(rule.applicable()) - violating, violating }
}

fn qualifies(sheet: Sheet, counts: Census, criteria: Criteria, finding: Finding) -> Bool {
  rule = finding.rule

  // Few pairs share a value in any column that has many values, even if every value is repeated.
  // So for "it never repeats", the exceptions have to be few beside the rows.
  total = if rule.conditions.is_empty() and rule.breach.relation == :equal {
    sheet.row_count() - sheet.columns[rule.breach.column].missing_count
  } else {
    finding.applicable()
  }

  finding.supporting >= criteria.min_support
    and finding.violating <= criteria.allowance(total)
    and (criteria.keep_coincidences
      or rule.parents().all(parent => improves_on(finding, measure(counts, parent))))
}

const chance_factor = 4
const chance_margin = 20

// Returns whether a condition matters: at the rate of the rule that lacks it, there would have been
// far more exceptions. Otherwise a column that seldom varies would seem to follow from every other,
// and a rule with few pairs could hold by luck.
fn improves_on(finding: Finding, parent: Finding) -> Bool {
  // If no condition says which row is first, a pair that differs breaks an order only half the
  // time.
  is_undirected = parent.rule.breach.relation.is_order()
    and not parent.rule.conditions.any(term => term.relation.is_order())
  chances = i128(parent.applicable()) * (if is_undirected { 2 } else { 1 })
  needed = i128(finding.violating) * chance_factor + chance_margin
  i128(finding.applicable()) * parent.violating >= needed * chances
}
