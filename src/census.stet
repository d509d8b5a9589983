// Remembers how many pairs match each pattern, so that none is counted twice.
import ./counting
import ./patterns { Pattern, Relation, Term }
import ./runs { Sorted, pairs_among }
import ./screening

// The count of any pattern of two terms follows from these. They're for two columns in order, and
// each is named for their relations. Orders take longest to count, and few matter. So that count is
// only given as the least and the most that it may be, until it's asked for.
data Joint { known_known: Int, equal_known: Int, equal_equal: Int, greater_greater: (Int, Int) }

// If fewer than one in this many pairs may go one way, bounds are too loose to screen rules by.
const lopsided_share = 16

pub type Census {
  has_gaps: List<Bool>,
  known: List<Int>,
  equal: List<Int>,
  joints: List<Joint>,  // A square table, by rows. It's empty if no pattern has two terms.
  longer: Map<Pattern, Int>,
}

// Counts the patterns of up to two terms, unless `longest` is less than that. Two terms are never
// for the same column, and a column of text has no order.
pub fn Census.new(sorted: Sorted, longest: Size) -> Census {
  width = sorted.columns.size
  var census = Census {
    has_gaps: sorted.columns.map(column => column.missing_count > 0),
    known: sorted.columns.map(column => pairs_among(sorted.row_count - column.missing_count)),
    equal: List.filled_by(width, i => sorted.runs[i].pair_count),
    joints: [],
    longer: Map(),
  }

  if longest >= 2 {
    census.count_joints(sorted)
    census.bound_orders(sorted)
  }

  census
}

fn Census.count_joints(edit self, sorted: Sorted) {
  width = sorted.columns.size
  var wanted = List<Pattern>()
  for a in 0..width {
    for b in 0..width {
      // Where a column has no missing values, `known` always holds, so there's nothing to count.
      @joints.push(Joint {
        known_known: if @has_gaps[a] { @known[a] } else { @known[b] },
        equal_known: @equal[a],
        equal_equal: 0,
        greater_greater: (0, 0),
      })

      if a != b and @has_gaps[b] { wanted.push(two_terms(a, :equal, b, :known)) }
      if a >= b { continue }
      wanted.push(two_terms(a, :equal, b, :equal))
      if @has_gaps[a] and @has_gaps[b] { wanted.push(two_terms(a, :known, b, :known)) }
    }
  }

  for i, count in counting.count_pairs(sorted, wanted) { @record(wanted[i], count) }
}

fn Census.bound_orders(edit self, sorted: Sorted) {
  var wanted = List<Pattern>()
  for b, second in sorted.columns {
    for a, first in sorted.columns[..b] {
      if first.kind == :text or second.kind == :text { continue }
      wanted.push(two_terms(a, :greater, b, :greater))
      wanted.push(two_terms(a, :greater, b, :smaller))
    }
  }

  sure = screening.close_counts(sorted, wanted.map(pattern => pattern[..]))
  var lopsided = List<Pattern>()
  for i in 0..wanted.size by 2 {
    (first, second) = (wanted[i][0], wanted[i][1])
    differing = @count_unordered(first, second)
    @record_orders(first.column, second.column, (sure[i], differing - sure[i + 1]))
    if min(sure[i], sure[i + 1]) < differing / lopsided_share { lopsided.push(wanted[i]) }
  }

  @add(sorted, lopsided)
}

fn Census.record_orders(edit self, a: Size, b: Size, bounds: (Int, Int)) {
  @joints[a * @known.size + b].greater_greater = bounds
  @joints[b * @known.size + a].greater_greater = bounds
}

fn two_terms(a: Size, in_a: Relation, b: Size, in_b: Relation) -> Pattern {
  [Term { column: a, relation: in_a }, Term { column: b, relation: in_b }]
}

// Counts those of the patterns that are new.
pub fn Census.add(edit self, sorted: Sorted, wanted: [Pattern]) {
  var fresh = Set<Pattern>()
  for pattern in wanted {
    key = @key(pattern)
    if key.size > 2 and not @longer.has(key) { fresh.add(key) }
    if key.size == 2 and @bounds(key).0 != @bounds(key).1 {
      (a, b) = (key[0].column, key[1].column)
      fresh.add(two_terms(min(a, b), :greater, max(a, b), :greater))
    }
  }

  keys = fresh.keys()
  for i, count in counting.count_pairs(sorted, keys) { @record(keys[i], count) }
}

// Notes the count of a pattern that's its own key.
pub fn Census.record(edit self, pattern: Pattern, count: Int) {
  [first, second] = pattern else {
    @longer[pattern] = count
    return
  }

  at = first.column * @known.size + second.column
  turned = second.column * @known.size + first.column
  match (first.relation, second.relation) {
    (:equal, :known) => @joints[at].equal_known = count
    (:equal, :equal) => (@joints[at].equal_equal, @joints[turned].equal_equal) = (count, count)
    (:known, :known) => (@joints[at].known_known, @joints[turned].known_known) = (count, count)
    (:greater, :greater) => @record_orders(first.column, second.column, (count, count))
    else => panic("that count follows from others")
  }
}

// Returns the count of a pattern that's been added.
pub fn Census.count(self, pattern: [Term]) -> Int {
  (least, most) = @bounds(pattern)
  if least != most { panic("a pattern is added before it's looked up") }
  least
}

// Returns the least and the most that a count may be. A pattern of up to two terms needn't be
// added.
pub fn Census.bounds(self, pattern: [Term]) -> (Int, Int) {
  count = match pattern {
    [term] => @count_one(term)
    [first, second] => return @bound_two(first, second)
    else => {
      key = @key(pattern)
      if key.size <= 2 { return @bounds(key) }
      @longer.get(key) else panic("a pattern is added before it's looked up")
    }
  }

  (count, count)
}

// One order alone says no more than `unequal` does, since either row may come first.
fn Census.count_one(self, term: Term) -> Int {
  share(term.relation, @known[term.column], @equal[term.column])
}

fn Census.bound_two(self, first: Term, second: Term) -> (Int, Int) {
  count = @count_unordered(first, second)
  if not (first.relation.is_order() and second.relation.is_order()) { return (count, count) }
  (least, most) = @joints[first.column * @known.size + second.column].greater_greater
  if first.relation == second.relation { (least, most) } else { (count - most, count - least) }
}

// Counts as if each order were `unequal`.
fn Census.count_unordered(self, first: Term, second: Term) -> Int {
  joint = @joints[first.column * @known.size + second.column]
  known_equal = @joints[second.column * @known.size + first.column].equal_known
  share(
    first.relation,
    share(second.relation, joint.known_known, known_equal),
    share(second.relation, joint.equal_known, joint.equal_equal),
  )
}

// Of some pairs that have values in a column, of which `equal` have the same one, returns how many
// have the relation.
fn share(relation: Relation, known: Int, equal: Int) -> Int {
  match relation {
    :known => known
    :equal => equal
    :unequal | :greater | :smaller => known - equal
  }
}

// In a column with no missing values, `known` always holds. Leaving it out lets many rules share
// one count.
fn Census.key(self, pattern: [Term]) -> Pattern {
  needed = pattern.filter(term => term.relation != :known or @has_gaps[term.column])
  if needed.is_empty() { copy pattern } else { needed }
}
