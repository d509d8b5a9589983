// Remembers how many pairs match each pattern, so that none is counted twice.
import ./counting
import ./patterns { Pattern, Relation, Term }
import ./runs { Sorted, pairs_among }

// The count of any pattern of two terms follows from these. They're for two columns in order, and
// each is named for their relations.
data Joint { known_known: Int, equal_known: Int, equal_equal: Int, greater_greater: Int }

pub type Census {
  has_gaps: List<Bool>,
  known: List<Int>,
  equal: List<Int>,
  joints: List<Joint>,  // A square table, by rows. It's empty if no pattern has two terms.
  longer: Map<Pattern, Int>,
}

// Counts every pattern of up to two terms, unless `longest` is less than that. Two terms are never
// for the same column, and a column of text has no order.
pub fn Census.new(sorted: Sorted, longest: Size) -> Census {
  width = sorted.columns.size
  var census = Census {
    has_gaps: sorted.columns.map(column => column.missing_count > 0),
    known: sorted.columns.map(column => pairs_among(sorted.row_count - column.missing_count)),
    equal: List.filled_by(width, i => sorted.runs[i].pair_count),
    joints: [],
    longer: Map(),
  }

  if longest >= 2 { census.count_joints(sorted) }
  census
}

fn Census.count_joints(edit self, sorted: Sorted) {
  width = sorted.columns.size
  var wanted = List<Pattern>()
  for a in 0..width {
    for b in 0..width {
      // Where a column has no missing values, `known` always holds, so there's nothing to count.
      @joints.push(Joint {
        known_known: if @has_gaps[a] { @known[a] } else { @known[b] },
        equal_known: @equal[a],
        equal_equal: 0,
        greater_greater: 0,
      })

      if a != b and @has_gaps[b] { wanted.push(two_terms(a, :equal, b, :known)) }
      if a >= b { continue }
      wanted.push(two_terms(a, :equal, b, :equal))
      if @has_gaps[a] and @has_gaps[b] { wanted.push(two_terms(a, :known, b, :known)) }
      if sorted.columns[a].kind != :text and sorted.columns[b].kind != :text {
        wanted.push(two_terms(a, :greater, b, :greater))
      }
    }
  }

  for i, count in counting.count_pairs(sorted, wanted) {
    (first, second) = (wanted[i][0], wanted[i][1])
    (at, turned) = (first.column * width + second.column, second.column * width + first.column)
    match (first.relation, second.relation) {
      (:equal, :known) => @joints[at].equal_known = count
      (:equal, _) => (@joints[at].equal_equal, @joints[turned].equal_equal) = (count, count)
      (:known, _) => (@joints[at].known_known, @joints[turned].known_known) = (count, count)
      else => (@joints[at].greater_greater, @joints[turned].greater_greater) = (count, count)
    }
  }
}

fn two_terms(a: Size, in_a: Relation, b: Size, in_b: Relation) -> Pattern {
  [Term { column: a, relation: in_a }, Term { column: b, relation: in_b }]
}

// Counts those of the patterns that are new.
pub fn Census.add(edit self, sorted: Sorted, wanted: [Pattern]) {
  var fresh = Set<Pattern>()
  for pattern in wanted {
    if pattern.size <= 2 { continue }
    key = @key(pattern)
    if key.size > 2 and not @longer.has(key) { fresh.add(key) }
  }

  keys = fresh.keys()
  for i, count in counting.count_pairs(sorted, keys) { @longer[keys[i]] = count }
}

// Notes the count of a pattern that has no `known` term.
pub fn Census.record(edit self, pattern: Pattern, count: Int) { @longer[pattern] = count }

pub fn Census.count(self, pattern: [Term]) -> Int {
  match pattern {
    [term] => @count_one(term)
    [first, second] => @count_two(first, second)
    else => {
      key = @key(pattern)
      if key.size <= 2 { return @count(key) }
      @longer.get(key) else panic("a pattern is added before it's looked up")
    }
  }
}

// One order alone says no more than `unequal` does, since either row may come first.
fn Census.count_one(self, term: Term) -> Int {
  share(term.relation, @known[term.column], @equal[term.column])
}

fn Census.count_two(self, first: Term, second: Term) -> Int {
  joint = @joints[first.column * @known.size + second.column]
  known_equal = @joints[second.column * @known.size + first.column].equal_known
  count = share(
    first.relation,
    share(second.relation, joint.known_known, known_equal),
    share(second.relation, joint.equal_known, joint.equal_equal),
  )

  if not (first.relation.is_order() and second.relation.is_order()) { return count }
  if first.relation == second.relation {
    joint.greater_greater
  } else {
    count - joint.greater_greater
  }
}

// Of some pairs that have values in a column, of which `equal` have the same one, returns how many
// have the relation.
fn share(relation: Relation, known: Int, equal: Int) -> Int {
  match relation {
    :known => known
    :equal => equal
    :unequal | :greater | :smaller => known - equal
  }
}

// In a column with no missing values, `known` always holds. Leaving it out lets many rules share
// one count.
fn Census.key(self, pattern: [Term]) -> Pattern {
  needed = pattern.filter(term => term.relation != :known or @has_gaps[term.column])
  if needed.is_empty() { copy pattern } else { needed }
}
