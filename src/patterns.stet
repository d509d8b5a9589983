// A pattern describes a pair of rows, such as "the same region, and a greater quantity".
import ./sheets { Sheet }

// How the first row's value stands to the second's. None of these holds if either is missing.
pub type Relation = equal | greater | smaller | unequal | known

// Returns the relation that holds once the two rows have changed places.
pub fn Relation.mirrored(self) -> Relation {
  match self {
    :greater => :smaller
    :smaller => :greater
    :equal | :unequal | :known => self
  }
}

pub fn Relation.is_order(self) -> Bool { self is :greater | :smaller }

pub fn Relation.holds(self, first: Size?, second: Size?) -> Bool {
  (some(a), some(b)) = (first, second) else return false
  match self {
    :equal => a == b
    :greater => a > b
    :smaller => a < b
    :unequal => a != b
    :known => true
  }
}

pub data Term { column: Size, relation: Relation }

// A pair matches a pattern if all of its terms hold, with either of the rows taken first.
pub type Pattern = List<Term>

pub fn Term.mirrored(self) -> Term { Term { column: @column, relation: @relation.mirrored() } }

// Returns whether the rows have to change places for the first order to be `greater`.
pub fn is_backward(terms: [Term]) -> Bool {
  terms.first_where(term => term.relation.is_order())?.relation == :smaller
}

// Returns the one way of writing this pattern that's used as a key.
pub fn canonical(terms: [Term]) -> Pattern {
  sorted = terms.sorted_by(term => term.column)
  if is_backward(sorted) { sorted.map(term => term.mirrored()) } else { sorted }
}

// Returns whether every pair that matches `narrow` also matches `wide`. If so, a rule that forbids
// `wide` implies one that forbids `narrow`.
pub fn includes(wide: [Term], narrow: [Term]) -> Bool {
  claim every first: List<Size?>, second: List<Size?> {
    if result and all_hold(narrow, first, second) {
      all_hold(wide, first, second) or all_hold(wide, second, first)
    }
  }

  wide.all(term => follows_from(term, narrow))
    or wide.all(term => follows_from(term.mirrored(), narrow))
}

fn follows_from(term: Term, facts: [Term]) -> Bool {
  facts.any(fact => {
    fact.column == term.column
      and (fact.relation == term.relation
        or (term.relation == :unequal and fact.relation.is_order()))
  })
}

// What a pattern means, for two rows that are given as their ranks.
spec fn all_hold(terms: [Term], first: [Size?], second: [Size?]) -> Bool {
  every term in terms {
    term.column < first.size
      and term.column < second.size
      and term.relation.holds(first[term.column], second[term.column])
  }
}

// Returns whether every term holds with the rows in this order.
pub fn holds(sheet: Sheet, terms: [Term], first: Int, second: Int) -> Bool {
  terms.all(term => {
    column = sheet.columns[term.column]
    term.relation.holds(column.rank(first), column.rank(second))
  })
}

pub fn matches(sheet: Sheet, terms: [Term], one: Int, other: Int) -> Bool {
  holds(sheet, terms, one, other) or holds(sheet, terms, other, one)
}

// Returns the columns that any of the patterns mention.
pub fn columns_of(patterns: [Pattern]) -> List<Size> {
  var found = Set<Size>()
  for pattern in patterns {
    for term in pattern { found.add(term.column) }
  }

  found.keys()
}
