// The rules that are looked for. Each one forbids a short pattern, of one of three shapes:
// - Only equal values, as in "rows with the same customer never have the same start date".
// - Equal values and one that's unequal: "rows with the same customer have the same region".
// - Equal values and at least two orders: "in the same region, a higher quantity never has a
//   higher price".
import ./patterns { Pattern, Relation, Term, all_mirrored, canonical, is_rewording }

// In a pair that meets the conditions, the breach doesn't hold.
pub data Rule { conditions: Pattern, breach: Term }

// These all hold in a pair that breaks the rule. The conclusion's comes last.
pub fn Rule.terms(self) -> Pattern { @conditions + [@breach] }

pub fn Rule.columns(self) -> List<Size> { @terms().map(term => term.column) }

// The pairs that break the rule.
pub fn Rule.forbidden(self) -> Pattern {
  claim is_rewording(result, @conditions + [@breach])

  canonical(@terms())
}

// The pairs that either support the rule or break it.
pub fn Rule.applicable(self) -> Pattern {
  claim is_rewording(result, @conditions + [Term { column: @breach.column, relation: :known }])

  canonical(@conditions + [Term { column: @breach.column, relation: :known }])
}

// Returns the rule without one of its conditions.
pub fn Rule.parent(self, dropped: Size) -> Rule {
  claim result.conditions == @conditions.without(dropped) and result.breach == @breach

  var parent = copy self
  _ = parent.conditions.remove(dropped)
  parent
}

// Returns whether a rule that forbids the pattern may have this term of it as its breach.
pub fn can_conclude(forbidden: [Term], breach: Term) -> Bool {
  breach.relation != :equal or forbidden.all(term => term.relation == :equal)
}

// Returns the rules that forbid this pattern. They're broken by the same pairs, but each draws its
// conclusion about another column, and so has its own support.
pub fn wordings(forbidden: Pattern) -> List<Rule> {
  claim every rule in result {
    any at in 0..forbidden.size { rule.concludes(forbidden, at) }
  }

  claim every at, breach in forbidden {
    not can_conclude(forbidden, breach) or any rule in result { rule.concludes(forbidden, at) }
  }

  var found = List<Rule>()
  for at, breach in forbidden {
    invariant every rule in found {
      any each in 0..at { rule.concludes(forbidden, each) }
    }

    invariant every each in 0..at {
      not can_conclude(forbidden, forbidden[each])
        or any rule in found { rule.concludes(forbidden, each) }
    }

    if can_conclude(forbidden, breach) { found.push(wording(forbidden, at)) }
  }

  found
}

// The first order among the conditions is always `greater`.
fn wording(forbidden: Pattern, at: Size) -> Rule {
  claim result.concludes(forbidden, at)

  var conditions = copy forbidden
  breach = conditions.remove(at)
  if not patterns.is_backward(conditions) { return Rule { conditions, breach } }
  Rule { conditions: conditions.map(term => term.mirrored()), breach: breach.mirrored() }
}

// The rule's breach is this term of the pattern, and the others are its conditions.
pub spec fn Rule.concludes(self, forbidden: [Term], at: Int) -> Bool {
  0 <= at < forbidden.size
    and ((@conditions == forbidden.without(at) and @breach == forbidden[at])
      or (@conditions == all_mirrored(forbidden.without(at))
        and @breach == forbidden[at].mirrored()))
}

// Visits each pattern of this many terms that a rule may forbid, once, in its canonical form.
pub fn each_candidate(is_ordered: [Bool], size: Int, visit: fn(Pattern)) {
  var stems: List<Pattern> = [[]]
  for _ in 1..size { stems = stems.flat_map(stem => extensions(stem, is_ordered)) }
  for stem in stems {
    for pattern in extensions(stem, is_ordered) {
      // One order alone says no more than `unequal` does, since either row may come first.
      if pattern.count(term => term.relation.is_order()) != 1 { visit(pattern) }
    }
  }
}

// Visits the same patterns in lists of at most `batch_size`.
pub fn each_batch(is_ordered: [Bool], size: Int, batch_size: Int, visit: fn([Pattern])) {
  var batch = List<Pattern>()
  each_candidate(is_ordered, size, pattern => {
    batch.push(pattern)
    if batch.size == batch_size {
      visit(batch)
      batch.clear()
    }
  })

  if not batch.is_empty() { visit(batch) }
}

// Returns the stem with each term that may come next, on a later column.
fn extensions(stem: Pattern, is_ordered: [Bool]) -> List<Pattern> {
  relations: List<Relation> = if stem.any(term => term.relation == :unequal) {
    [:equal]
  } else if stem.any(term => term.relation.is_order()) {
    [:equal, :greater, :smaller]
  } else {
    [:equal, :unequal, :greater]
  }

  start = if stem.last() is some(last) { last.column + 1 } else { 0 }
  var extended = List<Pattern>()
  for column in start..is_ordered.size {
    for relation in relations {
      if is_ordered[column] or not relation.is_order() {
        extended.push(stem + [Term { column, relation }])
      }
    }
  }

  extended
}
