part of patterns

pub proof fn rewording_matches(columns: [Column], one: [Term], other: [Term], a: Int, b: Int) {
  require is_rewording(one, other)
  claim matches(columns, one, a, b) == matches(columns, other, a, b)
}

pub proof fn rewording_is_covered(wide: [Term], one: [Term], other: [Term]) {
  require is_rewording(one, other)
  claim not covers(wide, one) or covers(wide, other)
}

spec fn is_order_of_unequal(term: Term, facts: [Term]) -> Bool {
  term.relation.is_order()
    and any fact in facts { fact.column == term.column and fact.relation is :unequal }
}

pub proof fn rewording_has_shape(one: [Term], other: [Term]) {
  require is_rewording(one, other), has_shape(other)
  claim has_shape(one)
}
