// Remembers how many pairs match each pattern, so that none is counted twice.
import ./columns { Column, has_no_gaps }
import ./counting
import ./double_loop {
  code_at, count_among, count_kept, holds, matches, number_of_pairs, pairs, relates,
}
import ./patterns { Pattern, Relation, Term }
import ./runs { Sorted, equal_pairs_are_in_runs, pairs_among }
import ./screening

part proofs/census

// The count of any pattern of two terms follows from these. They're for two columns in order, and
// each is named for their relations, and is none until it's counted. Orders take longest to count,
// and few matter. So that count is only given as the least and the most that it may be, until it's
// asked for.
data Joint { known_known: Int?, equal_known: Int?, equal_equal: Int?, greater_greater: (Int, Int) }

// If fewer than one in this many pairs may go one way, bounds are too loose to screen rules by.
const lopsided_share = 16

pub type Census {
  pub readonly sorted: read Sorted,
  known: List<Int>,
  equal: List<Int>,
  joints: List<List<Joint>>,  // It's empty if no pattern has two terms.
  longer: Map<Pattern, Int>,
}
  claim every method { identical(@sorted, old @sorted) }
  // Every count that's remembered is the double loop's.
  claim are_counts_of(@sorted, :known, @known) and are_counts_of(@sorted, :equal, @equal)
  claim every a, row in @joints {
    every b, joint in row { joint.is_right(@sorted, a, b) }
  }
  claim every pattern, count in @longer { count == @sorted.matches_of(pattern) }

// Counts the patterns of up to two terms, unless `longest` is less than that.
pub fn Census.new(sorted: Sorted, longest: Size) -> Census {
  claim identical(result.sorted, sorted)

  width = sorted.columns.size
  prove every i in 0..width {
    known = sorted.row_count - sorted.columns[i].missing_count
    count_one(sorted, i, :known) == known * (known - 1) / 2
      and count_one(sorted, i, :equal) == sorted.by_column[i].runs.pair_count
  } by {
    counts_of_column(sorted, i)
  }

  var census = Census {
    sorted,
    known: sorted.columns.map(column => pairs_among(sorted.row_count - column.missing_count)),
    equal: List.filled_by(width, i => sorted.by_column[i].runs.pair_count),
    joints: [],
    longer: Map(),
  }

  if longest >= 2 {
    census.count_joints()
    census.bound_orders()
  }

  census
}

fn Census.has_gaps(self, column: Size) -> Bool { @sorted.columns[column].missing_count > 0 }

fn Census.count_joints(edit self) {
  width = @known.size
  var wanted = List<Pattern>()
  @joints.clear()
  for a in 0..width {
    var row = List<Joint>()
    for b in 0..width {
      invariant row.size == b and every i, joint in row { joint.is_right(@sorted, a, i) }

      row.push(@first_joint(a, b))
      if a != b and @has_gaps(b) { wanted.push(two_terms(a, :equal, b, :known)) }
      if a >= b { continue }
      wanted.push(two_terms(a, :equal, b, :equal))
      if @has_gaps(a) and @has_gaps(b) { wanted.push(two_terms(a, :known, b, :known)) }
    }

    @joints.push(row)
  }

  @count_all(wanted)
}

// Where a column has no missing values, `known` always holds, so there's nothing to count.
fn Census.first_joint(self, a: Size, b: Size) -> Joint {
  proved require a < @known.size, b < @known.size
  claim result.is_right(@sorted, a, b)

  proof known_always_holds(@sorted, b, :known, a)
  proof either_column_first(@sorted, a, :known, b, :known)
  proof no_more_than_known(@sorted, a, :greater, b, :greater)
  Joint {
    known_known: if not @has_gaps(b) {
      @known[a]
    } else if not @has_gaps(a) {
      @known[b]
    } else {
      none
    },
    equal_known: if @has_gaps(b) { none } else { @equal[a] },
    equal_equal: none,
    greater_greater: (0, @known[a]),
  }
}

fn Census.count_all(edit self, wanted: [Pattern]) {
  for i, count in counting.count_pairs(@sorted, wanted) { @record(wanted[i], count) }
}

fn Census.bound_orders(edit self) {
  var ordered = List<(Size, Size)>()
  for b, second in @sorted.columns {
    for a, first in @sorted.columns[..b] {
      if first.kind != :text and second.kind != :text { ordered.push((a, b)) }
    }
  }

  var lopsided = List<Pattern>()
  for i, (alike, opposite) in sure_orders(@sorted, ordered) {
    (a, b) = ordered[i]
    differing = @count_unordered(
      Term { column: a, relation: :unequal },
      Term { column: b, relation: :unequal },
    )
    proof orders_are_unequal(@sorted, a, b)
    @record_orders(a, b, (alike, differing - opposite))
    if min(alike, opposite) < differing / lopsided_share {
      lopsided.push(two_terms(a, :greater, b, :greater))
    }
  }

  @add(lopsided)
}

// For each two columns, returns how many pairs are sure to go the same way, and how many not to.
fn sure_orders(sorted: Sorted, columns: [(Size, Size)]) -> List<(Int, Int)> {
  claim result.size == columns.size
  claim every i, sure in result {
    (a, b) = columns[i]
    sure.0 <= count_two(sorted, a, :greater, b, :greater)
      and sure.1 <= count_two(sorted, a, :greater, b, :smaller)
  }

  wanted = List.filled_by(2 * columns.size, i => {
    (a, b) = columns[i / 2]
    two_terms(a, :greater, b, if i % 2 == 0 { :greater } else { :smaller })
  })

  sure = screening.close_counts(sorted, wanted.map(pattern => pattern[..]))
  prove every i, pattern in wanted {
    sure[i] <= count_two(
      sorted,
      columns[i / 2].0,
      :greater,
      columns[i / 2].1,
      if i % 2 == 0 { :greater } else { :smaller },
    )
  } by {
    is_two(sorted, pattern)
  }

  List.filled_by(columns.size, i => (sure[2 * i], sure[2 * i + 1]))
}

fn Census.record_orders(edit self, a: Size, b: Size, bounds: (Int, Int)) {
  proved require bounds.0 <= count_two(@sorted, a, :greater, b, :greater) <= bounds.1

  proof either_column_first(@sorted, a, :greater, b, :greater)
  @joints[a][b].greater_greater = bounds
  @joints[b][a].greater_greater = bounds
}

fn two_terms(a: Size, in_a: Relation, b: Size, in_b: Relation) -> Pattern {
  [Term { column: a, relation: in_a }, Term { column: b, relation: in_b }]
}

// Counts those of the patterns that are new.
pub fn Census.add(edit self, wanted: [Pattern]) {
  var fresh = Set<Pattern>()
  for pattern in wanted {
    key = @key(pattern)
    if key.size > 2 and not @longer.has(key) { fresh.add(key) }
    if key.size == 2 and @bounds(key).0 != @bounds(key).1 {
      (a, b) = (key[0].column, key[1].column)
      fresh.add(two_terms(min(a, b), :greater, max(a, b), :greater))
    }
  }

  @count_all(fresh.keys())
}

// Notes the count of a pattern that's its own key.
pub fn Census.record(edit self, pattern: Pattern, count: Int) {
  proved require count == @sorted.matches_of(pattern)

  [first, second] = pattern else {
    @longer[pattern] = count
    return
  }

  (a, b) = (first.column, second.column)
  proof is_two(@sorted, pattern)
  proof either_column_first(@sorted, a, first.relation, b, second.relation)
  match (first.relation, second.relation) {
    (:equal, :known) => @joints[a][b].equal_known = count
    (:equal, :equal) => (@joints[a][b].equal_equal, @joints[b][a].equal_equal) = (count, count)
    (:known, :known) => (@joints[a][b].known_known, @joints[b][a].known_known) = (count, count)
    (:greater, :greater) => @record_orders(a, b, (count, count))
    else => panic("that count follows from others")
  }
}

// Returns the count of a pattern that's been added.
pub fn Census.count(self, pattern: [Term]) -> Int {
  claim result == @sorted.matches_of(pattern)

  (least, most) = @bounds(pattern)
  if least != most { panic("a pattern is added before it's looked up") }
  least
}

// Returns the least and the most that a count may be. A pattern of up to two terms needn't be
// added.
pub fn Census.bounds(self, pattern: [Term]) -> (Int, Int) {
  claim result.0 <= @sorted.matches_of(pattern) <= result.1

  proof if pattern.size == 1 { is_one(@sorted, pattern) }
  proof if pattern.size == 2 { is_two(@sorted, pattern) }
  count = match pattern {
    [term] => @count_one(term)
    [first, second] => return @bound_two(first, second)
    else => {
      key = @key(pattern)
      if key.size <= 2 { return @bounds(key) }
      @longer.get(key) else panic("a pattern is added before it's looked up")
    }
  }

  (count, count)
}

// One order alone says no more than `unequal` does, since either row may come first.
fn Census.count_one(self, term: Term) -> Int {
  claim result == count_one(@sorted, term.column, term.relation)

  proof one_splits_known(@sorted, term.column)
  share(term.relation, @known[term.column], @equal[term.column])
}

fn Census.bound_two(self, first: Term, second: Term) -> (Int, Int) {
  claim result.0
    <= count_two(@sorted, first.column, first.relation, second.column, second.relation)
    <= result.1

  count = @count_unordered(first, second)
  proof orders_as_unequal(@sorted, first.column, first.relation, second.column, second.relation)
  if not (first.relation.is_order() and second.relation.is_order()) { return (count, count) }
  proof orders_are_unequal(@sorted, first.column, second.column)
  (least, most) = @joints[first.column][second.column].greater_greater
  if first.relation == second.relation { (least, most) } else { (count - most, count - least) }
}

// Counts as if each order were `unequal`.
fn Census.count_unordered(self, first: Term, second: Term) -> Int {
  claim result == count_two(
    @sorted,
    first.column,
    unordered(first.relation),
    second.column,
    unordered(second.relation),
  )

  (joint, turned) = (@joints[first.column][second.column], @joints[second.column][first.column])
  proof four_counts_suffice(@sorted, first.column, second.column)
  share(
    first.relation,
    share(second.relation, counted(joint.known_known), counted(turned.equal_known)),
    share(second.relation, counted(joint.equal_known), counted(joint.equal_equal)),
  )
}

fn counted(count: Int?) -> Int { count else panic("two terms are never for the same column") }

// Of some pairs that have values in a column, of which `equal` have the same one, returns how many
// have the relation.
fn share(relation: Relation, known: Int, equal: Int) -> Int {
  match relation {
    :known => known
    :equal => equal
    :unequal | :greater | :smaller => known - equal
  }
}

// In a column with no missing values, `known` always holds. Leaving it out lets many rules share
// one count.
fn Census.key(self, pattern: [Term]) -> Pattern {
  claim @sorted.matches_of(result) == @sorted.matches_of(pattern)

  needed = pattern.filter(term => is_needed(@sorted.columns, term))
  proof known_can_be_dropped(@sorted, pattern, needed)
  if needed.is_empty() { copy pattern } else { needed }
}

fn is_needed(columns: [Column], term: Term) -> Bool {
  term.relation != :known or columns.get(term.column)?.missing_count != 0
}
