// What the search is asked for, and what it returns: rules with their counts.
import ./census { Census }
import ./double_loop { breaks, code_at, crowd_in, matches, pairs, supports }
import ./patterns { Term, all_mirrored, covers, has_shape, is_rewording, rewording_matches }
import ./rules { Rule }
import ./runs { Sorted }

part promises, proofs/findings

pub type Percent = Decimal(4) where 0 <= it <= 100
pub type Positive = Int where it >= 1

pub data Criteria {
  max_conditions: Size = 2,
  max_exceptions: Percent = 2,
  min_support: Positive = 10,
  keep_coincidences: Bool = false,
}

// Returns how many exceptions are allowed among this many pairs or rows.
pub fn Criteria.allowance(self, total: Int) -> Int {
  claim if total >= 0 { result == total * @max_exceptions.units / 1_000_000 }

  total.mul_div(@max_exceptions.units, 1_000_000, :down) else panic("it's at most the total")
}

// A pair with a missing value in one of the rule's columns is in neither count.
pub data Finding { rule: Rule, supporting: Int, violating: Int }

pub fn Finding.applicable(self) -> Int { @supporting + @violating }

// The census needs to have counted the rule's two patterns.
pub fn measure(counts: Census, rule: Rule) -> Finding {
  claim result.rule == rule and result.is_exact(counts.sorted)

  (forbidden, applicable) = (rule.forbidden(), rule.applicable())
  proof rewording_counts(counts.sorted, forbidden, rule.conditions + [rule.breach])
  proof counts_by_patterns(counts.sorted, rule.conditions, rule.breach)
  violating = counts.count(forbidden)
  Finding { rule, supporting: counts.count(applicable) - violating, violating }
}
