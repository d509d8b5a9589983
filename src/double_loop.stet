// The plain double loop that the claims compare the program with. None of it is compiled, and it
// shares no code with the counting.
import ./columns { Column }
import ./patterns { Relation, Term }

part proofs/double_loop

// Returns a row's rank in a column, counted from 1, or 0 if its value is missing.
pub spec fn code_at(columns: [Column], column: Int, row: Int) -> Int {
  if 0 <= column < columns.size { columns[column].codes.code(row) } else { 0 }
}

// No relation holds if either value is missing.
pub spec fn relates(relation: Relation, first: Int, second: Int) -> Bool {
  first != 0 and second != 0 and match relation {
    :equal => first == second
    :greater => first > second
    :smaller => first < second
    :unequal => first != second
    :known => true
  }
}

pub spec fn term_holds(columns: [Column], term: Term, first: Int, second: Int) -> Bool {
  relates(
    term.relation,
    code_at(columns, term.column, first),
    code_at(columns, term.column, second),
  )
}

// Every term holds with the rows in this order.
pub spec fn holds(columns: [Column], terms: [Term], first: Int, second: Int) -> Bool {
  every term in terms { term_holds(columns, term, first, second) }
}

pub spec fn matches(columns: [Column], terms: [Term], one: Int, other: Int) -> Bool {
  holds(columns, terms, one, other) or holds(columns, terms, other, one)
}

// Each two of the rows, once.
pub spec fn pairs(rows: [Int]) -> [(Int, Int)] {
  claim every pair in result { rows.has(pair.0) and rows.has(pair.1) }

  first = rows.first() else return []
  rows[1..].map(other => (first, other)) + pairs(rows[1..])
}

pub spec fn count_among(columns: [Column], terms: [Term], rows: [Int]) -> Int {
  claim result >= 0

  pairs(rows).count(pair => matches(columns, terms, pair.0, pair.1))
}

// A pair breaks a rule if it meets the conditions and has the breach, with either row taken first.
pub spec fn breaks(
  columns: [Column],
  conditions: [Term],
  breach: Term,
  one: Int,
  other: Int,
) -> Bool {
  matches(columns, conditions + [breach], one, other)
}

// It supports the rule if it meets the conditions, has both values to conclude about, and doesn't
// break it.
pub spec fn supports(
  columns: [Column],
  conditions: [Term],
  breach: Term,
  one: Int,
  other: Int,
) -> Bool {
  matches(columns, conditions, one, other)
    and code_at(columns, breach.column, one) != 0
    and code_at(columns, breach.column, other) != 0
    and not breaks(columns, conditions, breach, one, other)
}

pub proof fn missing_is_neither(
  columns: [Column],
  conditions: [Term],
  breach: Term,
  one: Int,
  other: Int,
) {
  require any term in conditions + [breach] {
    code_at(columns, term.column, one) == 0 or code_at(columns, term.column, other) == 0
  }

  claim not breaks(columns, conditions, breach, one, other)
    and not supports(columns, conditions, breach, one, other)
}

// How many rows have a value that an earlier row has.
pub spec fn repeats_in(column: Column) -> Int {
  range_list(0, column.row_count).count(row => is_repeat(column, row))
}

pub spec fn is_repeat(column: Column, row: Int) -> Bool {
  any earlier in 0..row {
    relates(:equal, column.codes.code(earlier), column.codes.code(row))
  }
}

// Returns the codes of the column's rows that aren't missing.
pub spec fn values_of(column: Column) -> [Int] {
  range_list(0, column.row_count).map(row => column.codes.code(row)).filter(code => code != 0)
}

// How many rows have the column's lowest value, for the smaller of two rows, or its highest, for
// the greater, or else its commonest.
pub spec fn crowd_in(column: Column, relation: Relation) -> Int {
  values = values_of(column)
  match relation {
    :smaller => times(values, least(values))
    :greater => times(values, most(values))
    else => most(values.map(value => times(values, value)))
  }
}

pub spec fn times(values: [Int], value: Int) -> Int { values.count(other => other == value) }

pub spec fn least(numbers: [Int]) -> Int {
  claim if numbers.is_empty() { result == 0 } else { numbers.has(result) }
  claim every number in numbers { result <= number }

  first = numbers.first() else return 0
  if numbers.size == 1 { first } else { min(first, least(numbers[1..])) }
}

pub spec fn most(numbers: [Int]) -> Int {
  claim if numbers.is_empty() { result == 0 } else { numbers.has(result) }
  claim every number in numbers { result >= number }

  first = numbers.first() else return 0
  if numbers.size == 1 { first } else { max(first, most(numbers[1..])) }
}

// Takes each two items in both orders, and each item with itself.
pub spec fn count_both_ways(items: [Int], passes: fn(Int, Int) -> Bool) -> Int {
  claim result >= 0

  items.sum(first => items.count(second => passes(first, second)))
}
