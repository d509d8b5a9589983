// The rules that are looked for. Each one forbids a short pattern, of one of three shapes:
// - Only equal values, as in "rows with the same customer never have the same start date".
// - Equal values and one that's unequal: "rows with the same customer have the same region".
// - Equal values and at least two orders: "in the same region, a higher quantity never has a
//   higher price".
import ./patterns { Pattern, Relation, Term, all_mirrored, canonical, has_shape, is_rewording }

part proofs/rules

// In a pair that meets the conditions, the breach doesn't hold.
pub data Rule { conditions: Pattern, breach: Term }

// These all hold in a pair that breaks the rule. The conclusion's comes last.
pub fn Rule.terms(self) -> Pattern { @conditions + [@breach] }

pub fn Rule.columns(self) -> List<Size> { @terms().map(term => term.column) }

// Returns whether the rule is "No two rows have the same X".
pub fn Rule.forbids_repeats(self) -> Bool { @conditions.is_empty() and @breach.relation == :equal }

// The pairs that break the rule.
pub fn Rule.forbidden(self) -> Pattern {
  claim is_rewording(result, @conditions + [@breach])

  canonical(@terms())
}

// The pairs that either support the rule or break it.
pub fn Rule.applicable(self) -> Pattern {
  claim is_rewording(result, @conditions + [Term { column: @breach.column, relation: :known }])

  canonical(@conditions + [Term { column: @breach.column, relation: :known }])
}

// Returns the rule without one of its conditions.
pub fn Rule.parent(self, dropped: Size) -> Rule {
  claim result.conditions == @conditions.without(dropped) and result.breach == @breach

  var parent = copy self
  _ = parent.conditions.remove(dropped)
  parent
}

// Returns whether a rule that forbids the pattern may have this term of it as its breach.
pub fn can_conclude(forbidden: [Term], breach: Term) -> Bool {
  breach.relation != :equal or forbidden.all(term => term.relation == :equal)
}

// Returns the rules that forbid this pattern. They're broken by the same pairs, but each draws its
// conclusion about another column, and so has its own support.
pub fn wordings(forbidden: Pattern) -> List<Rule> {
  claim every rule in result {
    any at in 0..forbidden.size { rule.concludes(forbidden, at) }
  }

  claim every at, breach in forbidden {
    not can_conclude(forbidden, breach) or any rule in result { rule.concludes(forbidden, at) }
  }

  var found = List<Rule>()
  for at, breach in forbidden {
    if can_conclude(forbidden, breach) { found.push(wording(forbidden, at)) }
  }

  found
}

// The first order among the conditions is always `greater`.
fn wording(forbidden: Pattern, at: Size) -> Rule {
  claim result.concludes(forbidden, at)

  var conditions = copy forbidden
  breach = conditions.remove(at)
  if not patterns.is_backward(conditions) { return Rule { conditions, breach } }
  Rule { conditions: conditions.map(term => term.mirrored()), breach: breach.mirrored() }
}

// The rule's breach is this term of the pattern, and the others are its conditions.
pub spec fn Rule.concludes(self, forbidden: [Term], at: Int) -> Bool {
  0 <= at < forbidden.size
    and ((@conditions == forbidden.without(at) and @breach == forbidden[at])
      or (@conditions == all_mirrored(forbidden.without(at))
        and @breach == forbidden[at].mirrored()))
}

// The start of a pattern of one of the three shapes, with its columns in order and `greater` as its
// first order. Only ordered columns have orders.
pub spec fn is_stem(is_ordered: [Bool], terms: [Term]) -> Bool {
  every at, term in terms { may_follow(is_ordered, terms[..at], term) }
}

spec fn may_follow(is_ordered: [Bool], earlier: [Term], term: Term) -> Bool {
  term.column < is_ordered.size
    and (every each in earlier { each.column < term.column })
    and match term.relation {
      :equal => true
      :unequal => every each in earlier { each.relation is :equal }
      :greater => is_ordered[term.column]
        and every each in earlier { each.relation is not :unequal }
      :smaller => is_ordered[term.column]
        and (every each in earlier { each.relation is not :unequal })
        and any each in earlier { each.relation.is_order() }
      :known => false
    }
}

// The patterns that a rule may forbid. One order alone says no more than `unequal` does, since
// either row may come first.
pub spec fn is_candidate(is_ordered: [Bool], terms: [Term]) -> Bool {
  terms.size >= 1
    and is_stem(is_ordered, terms)
    and terms.count(term => term.relation.is_order()) != 1
}

// Returns each way that a candidate can begin with this many terms.
pub fn stems(is_ordered: [Bool], size: Size) -> List<Pattern> {
  claim are_all_stems(is_ordered, result, size)

  var found: List<Pattern> = [[]]
  for done in 0..size {
    invariant are_all_stems(is_ordered, found, done)

    var longer = List<Pattern>()
    for i, stem in found {
      invariant are_extensions(is_ordered, found[..i], longer, done + 1)

      more = extensions(stem, is_ordered)
      proof adds_extensions(is_ordered, found, i, longer, more, done + 1)
      longer.append(more)
    }

    found = longer
  }

  found
}

// Returns the candidates that begin with the stems from `next` on, and moves `next` past those
// stems. It stops at the first stem that brings the batch to `least` candidates.
pub fn next_batch(
  is_ordered: [Bool],
  stems: [Pattern],
  edit next: Size,
  least: Int,
) -> List<Pattern> {
  proved require next <= stems.size,
    every stem in stems { is_stem(is_ordered, stem) and stem.size == stems[0].size }
  claim old next <= next <= stems.size
  claim every pattern in result {
    is_candidate(is_ordered, pattern) and pattern.size == stems[0].size + 1
  }

  claim every pattern: Pattern {
    not (is_candidate(is_ordered, pattern) and has_stem_of(stems[old next..next], pattern))
      or result.has(pattern)
  }

  var batch = List<Pattern>()
  while next < stems.size and batch.size < least {
    var more = extensions(stems[next], is_ordered)
    more.retain(pattern => pattern.count(term => term.relation.is_order()) != 1)
    batch.append(more)
    next += 1
  }

  batch
}

// Returns the stem with each term that may come next, on a later column.
fn extensions(stem: Pattern, is_ordered: [Bool]) -> List<Pattern> {
  proved require is_stem(is_ordered, stem)
  claim are_extensions(is_ordered, [stem], result, stem.size + 1)

  terms = next_terms(stem, is_ordered)
  extended = terms.map(term => stem + [term])
  extended
}

fn next_terms(stem: Pattern, is_ordered: [Bool]) -> List<Term> {
  proved require is_stem(is_ordered, stem)
  claim every term: Term { result.has(term) == may_follow(is_ordered, stem, term) }

  relations: List<Relation> = if stem.any(term => term.relation == :unequal) {
    [:equal]
  } else if stem.any(term => term.relation.is_order()) {
    [:equal, :greater, :smaller]
  } else {
    [:equal, :unequal, :greater]
  }

  start = if stem.last() is some(last) { last.column + 1 } else { 0 }

  var terms = List<Term>()
  for column in start..is_ordered.size {
    for done, relation in relations {
      invariant every term: Term {
        terms.has(term)
          == (may_follow(is_ordered, stem, term)
            and (term.column < column
              or (term.column == column and relations[..done].has(term.relation))))
      }

      if is_ordered[column] or not relation.is_order() { terms.push(Term { column, relation }) }
    }
  }

  terms
}

pub spec fn has_stem_of(stems: [Pattern], pattern: [Term]) -> Bool {
  pattern.size >= 1 and any stem in stems { stem == pattern[..pattern.size - 1] }
}

pub spec fn are_all_stems(is_ordered: [Bool], stems: [Pattern], size: Int) -> Bool {
  (every stem in stems { is_stem(is_ordered, stem) and stem.size == size })
    and every pattern: Pattern {
      not (is_stem(is_ordered, pattern) and pattern.size == size) or stems.has(pattern)
    }
}
