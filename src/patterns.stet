// A pattern describes a pair of rows, such as "the same region, and a greater quantity".
import ./sheets { Sheet }

// How the first row's value stands to the second's. None of these holds if either is missing.
pub type Relation = equal | greater | smaller | unequal | known

// Returns the relation that holds once the two rows have changed places.
pub fn Relation.mirrored(self) -> Relation {
  match self {
    :greater => :smaller
    :smaller => :greater
    :equal | :unequal | :known => self
  }
}

pub fn Relation.holds(self, first: Size?, second: Size?) -> Bool {
  (some(a), some(b)) = (first, second) else return false
  match self {
    :equal => a == b
    :greater => a > b
    :smaller => a < b
    :unequal => a != b
    :known => true
  }
}

pub data Term { column: Size, relation: Relation }

// A pair matches a pattern if all of its terms hold, with either of the rows taken first.
pub type Pattern = List<Term>

// Returns whether every term holds with the rows in this order.
pub fn holds(sheet: Sheet, terms: [Term], first: Int, second: Int) -> Bool {
  terms.all(term => {
    column = sheet.columns[term.column]
    term.relation.holds(column.rank(first), column.rank(second))
  })
}

pub fn matches(sheet: Sheet, terms: [Term], one: Int, other: Int) -> Bool {
  holds(sheet, terms, one, other) or holds(sheet, terms, other, one)
}

// Returns the columns that any of the patterns mention.
pub fn columns_of(patterns: [Pattern]) -> List<Size> {
  var found = Set<Size>()
  for pattern in patterns {
    for term in pattern { found.add(term.column) }
  }

  found.keys()
}
