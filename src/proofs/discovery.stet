part of discovery

spec fn is_wanted(sorted: Sorted, criteria: Criteria, simpler: [Ban], pattern: [Term]) -> Bool {
  not is_banned(simpler, pattern)
    and any at in 0..pattern.size { is_worthy(sorted, criteria, pattern, at) }
}

spec fn is_allowance(
  sorted: Sorted,
  criteria: Criteria,
  simpler: [Ban],
  pattern: [Term],
  allowance: Int,
) -> Bool {
  (allowance < 0 or not is_banned(simpler, pattern))
    and (not is_wanted(sorted, criteria, simpler, pattern)
      or sorted.matches_of(pattern) <= allowance
      or (pattern.size == 1 and allowance == Int.max_value()))
}

// The quick test of columns.

spec fn bits_of(pattern: [Term]) -> u64 {
  last = pattern.last() else return 0
  bits_of(pattern[..pattern.size - 1]) | bit_of(last.column)
}

spec fn bit_of(column: Size) -> u64 { u64(1) << (column % 64) }

proof fn has_its_bit(pattern: [Term], column: Size) {
  require any term in pattern { term.column == column }
  claim bit_of(column) & ~bits_of(pattern) == 0

  (rest, last) = (pattern[..pattern.size - 1], pattern[pattern.size - 1])
  if last.column != column { has_its_bit(rest, column) }
}

proof fn has_fewer_bits(wide: [Term], narrow: [Term]) {
  require every term in wide {
    any fact in narrow { fact.column == term.column }
  }

  claim bits_of(wide) & ~bits_of(narrow) == 0

  if wide.last() is some(last) {
    has_fewer_bits(wide[..wide.size - 1], narrow)
    has_its_bit(narrow, last.column)
  }
}

// The search, a batch and a size at a time.

spec fn are_bans_of(bans: [Ban], found: [Finding]) -> Bool {
  bans.size == found.size and every i, finding in found {
    bans[i].pattern == finding.rule.conditions + [finding.rule.breach]
  }
}

spec fn are_new(
  sorted: Sorted,
  criteria: Criteria,
  found: [Finding],
  more: [Finding],
  size: Int,
) -> Bool {
  every finding in more {
    finding.is_sound(sorted, criteria)
      and finding.has_a_shape()
      and finding.rule.conditions.size + 1 == size
      and every simpler in found {
        not simpler.implies(finding.rule.conditions + [finding.rule.breach])
      }
  }
}

spec fn is_done_below(sorted: Sorted, criteria: Criteria, found: [Finding], size: Int) -> Bool {
  (every finding in found {
    finding.is_sound(sorted, criteria) and finding.rule.conditions.size + 1 < size
  })
    and has_no_implied_rule(found)
    and (every finding in found { finding.has_a_shape() })
    and every pattern: Pattern {
      not (is_candidate(ordered_columns(sorted), pattern) and pattern.size < size)
        or is_accounted_for(sorted, criteria, found, pattern)
    }
}

proof fn one_more_size(
  sorted: Sorted,
  criteria: Criteria,
  found: [Finding],
  more: [Finding],
  size: Int,
) {
  require is_done_below(sorted, criteria, found, size), are_new(sorted, criteria, found, more, size)
  require every pattern: Pattern {
    not (is_candidate(ordered_columns(sorted), pattern) and pattern.size == size)
      or is_accounted_for(sorted, criteria, found + more, pattern)
  }

  claim is_done_below(sorted, criteria, found + more, size + 1)
}

proof fn wording_is_rewording(rule: Rule, pattern: [Term], at: Int) {
  require rule.concludes(pattern, at)
  claim is_rewording(rule.conditions + [rule.breach], pattern)
    and rule.conditions.size + 1 == pattern.size
}

proof fn one_more_batch(
  sorted: Sorted,
  criteria: Criteria,
  simpler: [Ban],
  found: [Finding],
  more: [Finding],
  batch: [Pattern],
  latest: [Finding],
  size: Int,
) {
  require are_bans_of(simpler, found),
    every finding in found { finding.rule.conditions.size + 1 < size }
  require every pattern in batch { pattern.size == size and has_shape(pattern) }
  require every finding in latest {
    finding.is_sound(sorted, criteria)
      and any pattern in batch { finding.forbids(pattern) and not is_banned(simpler, pattern) }
  }

  require every pattern in batch {
    every at in 0..pattern.size {
      if is_worthy(sorted, criteria, pattern, at) and not is_banned(simpler, pattern) {
        any finding in latest { finding.stands_for(sorted, pattern, at) }
      }
    }
  }

  claim are_new(sorted, criteria, found, latest, size)
  claim every pattern: Pattern {
    not (batch.has(pattern) or is_accounted_for(sorted, criteria, found + more, pattern))
      or is_accounted_for(sorted, criteria, found + (more + latest), pattern)
  }

  prove every pattern in batch {
    is_banned(simpler, pattern) == any finding in found { finding.implies(pattern) }
  }

  prove every finding in latest {
    every pattern in batch {
      every at in 0..pattern.size {
        not finding.rule.concludes(pattern, at)
          or (finding.rule.conditions.size + 1 == size
            and finding.has_a_shape()
            and every each in found {
              not each.implies(finding.rule.conditions + [finding.rule.breach])
                or each.implies(pattern)
            })
      }
    }
  } by {
    if finding.rule.concludes(pattern, at) {
      wording_is_rewording(finding.rule, pattern, at)
      rewording_has_shape(finding.rule.conditions + [finding.rule.breach], pattern)
      prove every each in found {
        not each.implies(finding.rule.conditions + [finding.rule.breach]) or each.implies(pattern)
      } by {
        rewording_is_covered(
          each.rule.conditions + [each.rule.breach],
          finding.rule.conditions + [finding.rule.breach],
          pattern,
        )
      }
    }
  }

  prove every pattern in batch {
    is_accounted_for(sorted, criteria, found + (more + latest), pattern)
  }
}
