part of patterns

pub proof fn rewording_matches(columns: [Column], one: [Term], other: [Term], a: Int, b: Int) {
  require is_rewording(one, other)
  claim matches(columns, one, a, b) == matches(columns, other, a, b)
}
