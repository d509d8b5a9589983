// A pattern describes a pair of rows, such as "the same region, and a greater quantity".
import ./columns { Column }
import ./double_loop { matches, relates }

part proofs/patterns

// How the first row's value stands to the second's. None of these holds if either is missing.
pub type Relation = equal | greater | smaller | unequal | known

// Returns the relation that holds once the two rows have changed places.
pub fn Relation.mirrored(self) -> Relation {
  match self {
    :greater => :smaller
    :smaller => :greater
    :equal | :unequal | :known => self
  }
}

pub fn Relation.is_order(self) -> Bool { self is :greater | :smaller }

pub data Term { column: Size, relation: Relation }

// A pair matches a pattern if all of its terms hold, with either of the rows taken first.
pub type Pattern = List<Term>

pub fn Term.mirrored(self) -> Term { Term { column: @column, relation: @relation.mirrored() } }

// Says which runs a pattern is looked for in: those of a column where it needs equal values, or
// else the one run that has every row.
pub type Lead = column(Size) | whole_table

// All the pairs of a run have equal values in its column, so that needn't be compared.
pub fn Term.is_given(self, lead: Lead) -> Bool { lead == :column(@column) and @relation == :equal }

pub spec fn without_lead(terms: [Term], lead: Lead) -> [Term] {
  terms.filter(term => not term.is_given(lead))
}

// Returns whether the rows have to change places for the first order to be `greater`.
pub fn is_backward(terms: [Term]) -> Bool {
  terms.first_where(term => term.relation.is_order())?.relation == :smaller
}

pub spec fn all_mirrored(terms: [Term]) -> [Term] { terms.map(term => term.mirrored()) }

// The two have the same terms in any order, perhaps with the rows the other way round.
pub spec fn is_rewording(one: [Term], other: [Term]) -> Bool {
  (every term in one { other.has(term) } and every term in other { one.has(term) })
    or (every term in one { other.has(term.mirrored()) }
      and every term in other { one.has(term.mirrored()) })
}

// Returns the one way of writing this pattern that's used as a key.
pub fn canonical(terms: [Term]) -> Pattern {
  claim is_rewording(result, terms) and result.size == terms.size

  sorted = terms.sorted_by(term => term.column)
  if is_backward(sorted) { sorted.map(term => term.mirrored()) } else { sorted }
}

// Returns whether every pair that matches `narrow` also matches `wide`. If so, a rule that forbids
// `wide` implies one that forbids `narrow`.
pub fn includes(wide: [Term], narrow: [Term]) -> Bool {
  claim result == covers(wide, narrow)
  claim every columns: List<Column>, one: Int, other: Int {
    if result and matches(columns, narrow, one, other) { matches(columns, wide, one, other) }
  }

  wide.all(term => follows_from(term, narrow))
    or wide.all(term => follows_from(term.mirrored(), narrow))
}

pub spec fn covers(wide: [Term], narrow: [Term]) -> Bool {
  (every term in wide { is_among(term, narrow) })
    or every term in wide { is_among(term.mirrored(), narrow) }
}

spec fn is_among(term: Term, facts: [Term]) -> Bool {
  any fact in facts {
    fact == term
      or (fact.column == term.column and term.relation is :unequal and fact.relation.is_order())
  }
}

fn follows_from(term: Term, facts: [Term]) -> Bool {
  facts.any(fact => {
    fact.column == term.column
      and (fact.relation == term.relation
        or (term.relation == :unequal and fact.relation.is_order()))
  })
}

// The three shapes in rules.stet, with the terms in any order.
pub spec fn has_shape(terms: [Term]) -> Bool {
  every term in terms {
    term.relation is not :known
      and (not term.relation.is_order()
        or any other in terms { other.relation.is_order() and other.column != term.column })
      and every other in terms {
        other == term
          or (other.column != term.column
            and (term.relation is not :unequal or other.relation is :equal))
      }
  }
}

// Two rows that match a pattern, as their codes in one column. They have no other values.
spec fn example(terms: [Term], column: Size) -> (Int, Int) {
  term = terms.first_where(each => each.column == column) else return (0, 0)
  match term.relation {
    :equal | :known => (1, 1)
    :greater | :unequal => (2, 1)
    :smaller => (1, 2)
  }
}

spec fn holds_in_example(term: Term, terms: [Term]) -> Bool {
  (first, second) = example(terms, term.column)
  relates(term.relation, first, second)
}

// `covers` misses nothing: if it's false, there are two rows that match `narrow` and not `wide`.
pub proof fn uncovered_is_not_implied(wide: [Term], narrow: [Term]) {
  require has_shape(wide), has_shape(narrow), not covers(wide, narrow)
  claim every term in narrow { holds_in_example(term, narrow) }
  claim not every term in wide { holds_in_example(term, narrow) }
  claim not every term in wide { holds_in_example(term.mirrored(), narrow) }

  prove every term in wide {
    is_among(term.mirrored(), narrow)
      or not holds_in_example(term.mirrored(), narrow)
      or is_order_of_unequal(term, narrow)
  }
}
