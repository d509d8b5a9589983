import random
import ./findings { Percent }
import ./patterns { Relation, Term }
import ./samples { Grid, plain_relates, sheet_of }

fn findings_in(
  grid: Grid,
  width: Size,
  criteria: Criteria,
  as_text: List<Text> = [],
) -> List<Finding> {
  sheet = sheet_of(grid, width, as_text)
  found = discover(Sorted(sheet), criteria)
  expect discover(Sorted(sheet, 4), criteria) == found  // This makes most runs long.
  found
}

// The model takes each pair in both orders, and shares no code with the program. It notes how many
// pairs compare in each way, as a sign for each column, so that it can afford long tables.
type Comparisons = Map<List<Int?>, Int>

fn compare_all(grid: Grid) -> Comparisons {
  var found = Comparisons()
  for i, first in grid {
    for j, second in grid {
      if i == j { continue }
      found.increment(List.filled_by(first.size, k => sign_of(first[k], second[k])))
    }
  }

  found
}

fn sign_of(first: Int?, second: Int?) -> Int? { ((try first) - (try second)).sign() }

fn plain_holds(term: Term, signs: [Int?]) -> Bool? {
  sign = try signs[term.column]
  plain_relates(term.relation, sign, 0)
}

// Returns how many ordered pairs support the rule, and how many break it.
fn plain_tally(pairs: Comparisons, rule: Rule) -> (Int, Int) {
  var supporting = 0, violating = 0
  for signs, count in pairs {
    if rule.conditions.any(term => plain_holds(term, signs) != true) { continue }
    is_broken = plain_holds(rule.breach, signs) else continue
    if is_broken { violating += count } else { supporting += count }
  }

  (supporting, violating)
}

// The crowd of the row that the rule's terms take first, or else of the other.
fn plain_crowd(grid: Grid, rule: Rule, is_first: Bool) -> Int {
  counts = rule.terms().map(term => {
    values = grid.filter_map(row => row[term.column])
    if term.relation == :equal {
      return values.map(value => values.count(other => other == value)).max() else 0
    }

    end = if (term.relation == :greater) == is_first { values.max() } else { values.min() }
    values.count(value => value == end)
  })

  counts.min() else panic("a rule has a breach")
}

fn plain_finding(grid: Grid, pairs: Comparisons, rule: Rule, criteria: Criteria) -> Finding? {
  (for_it, against_it) = plain_tally(pairs, rule)
  times = if rule.breach.relation is :equal | :unequal { 2 } else { 1 }
  (supporting, violating) = (for_it / times, against_it / times)
  var exceptions = violating, total = supporting + violating
  if rule.conditions.is_empty() and rule.breach.relation == :equal {
    values = grid.filter_map(row => row[rule.breach.column])
    (exceptions, total) = (values.size - Set.of(values).size, values.size)
  }

  if supporting < criteria.min_support { return none }
  if exceptions * 1_000_000 > total * criteria.max_exceptions.units { return none }
  var margin = 20
  if rule.breach.relation is :greater | :smaller {
    margin = max(20, 5 * max(plain_crowd(grid, rule, true), plain_crowd(grid, rule, false)))
  }

  for i in 0..rule.conditions.size {
    var parent = copy rule
    _ = parent.conditions.remove(i)
    (held, broken) = plain_tally(pairs, parent)
    is_chance = (supporting + violating) * broken < (4 * violating + margin) * (held + broken)
    if is_chance and not criteria.keep_coincidences { return none }
  }

  Finding { rule, supporting, violating }
}

// The list of candidates, their wordings and `includes` have tests of their own.
fn plain_discover(grid: Grid, is_ordered: [Bool], criteria: Criteria) -> List<Finding> {
  pairs = compare_all(grid)
  var found = List<Finding>()
  for size in 1..=criteria.max_conditions + 1 {
    for pattern in samples.candidates(is_ordered, size) {
      if found.any(simpler => patterns.includes(simpler.rule.forbidden(), pattern)) { continue }
      var best: Finding? = none
      for rule in rules.wordings(pattern) {
        finding = plain_finding(grid, pairs, rule, criteria) else continue
        if finding.supporting >= (best?.supporting else 0) { best = finding }
      }

      if best is some(finding) { found.push(finding) }
    }
  }

  found.sorted_by(finding => -finding.supporting)
}

// Has a region, a quantity, a price that falls with it in each region, and the region's manager.
// About one cell in `noise` is missing, and as many are wrong.
fn contracts(seed: u64, row_count: Size, noise: Int) -> Grid {
  var rng = random.new(seed), grid = List<List<Int?>>()
  for _ in 0..row_count {
    (region, quantity) = (rng.below(3), rng.below(30))
    var row: List<Int?> = [region, quantity, 20 + 4 * region - quantity / 3, region / 2]
    for edit cell in row {
      draw = rng.below(noise)
      if draw == 0 { cell = none } else if draw == 1 { cell = rng.below(30) }
    }

    grid.push(row)
  }

  grid
}

type RowCount = Int where 0 <= it <= 45
type Conditions = Int where 0 <= it <= 3

fn check_against_model(seed: u64, row_count: Size, conditions: Size, keep_coincidences: Bool) {
  var rng = random.new(seed)
  grid = contracts(seed, row_count, [4, 30, 200][rng.below(3)])
  limits: List<Percent> = [0, 2, 7.5, 30, 100]
  criteria = Criteria {
    max_conditions: conditions,
    max_exceptions: limits[rng.below(5)],
    min_support: [1, 10, 100][rng.below(3)],
    keep_coincidences,
  }

  // A column with no values at all is text.
  is_ordered = List.filled_by(4, i => i != 3 and grid.any(row => row[i] is not none))
  expect findings_in(grid, 4, criteria, ["c3"]) == plain_discover(grid, is_ordered, criteria)
}

test "the findings are the plain model's" (
  seed: u64,
  fewer_rows: RowCount,
  max_conditions: Conditions,
  keep_coincidences: Bool,
) {
  check_against_model(seed, 45 - fewer_rows, max_conditions, keep_coincidences)
}

// With 780 rows, each region is near the size at which a run becomes long, on one side or the
// other.
test "the same, where runs are long" {
  set_time_limit(120s)
  seed = each(0..8)
  check_against_model(u64(seed), [257, 780][seed % 2], 2 + seed / 4, seed % 4 < 2)
}

// Columns 64 apart have the same bit in the quick test for an implied rule. Empty columns are in no
// rule, so spreading a table out among them has to change nothing but its columns' numbers.
test "the same, with more than 64 columns" {
  set_time_limit(120s)
  places: [Size; 4] = each([0, 1, 64, 65], [1, 63, 64, 65])
  narrow = contracts(1, 120, 200)
  wide = narrow.map(row => List.filled_by(66, i => row[try places.find(i)]))
  expected = plain_discover(narrow, [true; 4], Criteria {}).map(finding => {
    var moved = copy finding
    for edit condition in moved.rule.conditions { condition.column = places[condition.column] }
    moved.rule.breach.column = places[moved.rule.breach.column]
    moved
  })

  expect expected.any(finding => finding.rule.conditions.size == 1)
  expect expected.any(finding => finding.rule.conditions.size == 2)
  expect findings_in(wide, 66, Criteria {}) == expected
}

fn term(column: Size, relation: Relation) -> Term { Term { column, relation } }

test "the planted rules are found, and those that they imply are left out" {
  found = findings_in(contracts(1, 600, 1000), 4, Criteria {}, ["c0", "c3"])
  expect found.map(finding => finding.rule) == [
    Rule { conditions: [term(0, :equal)], breach: term(3, :unequal) },
    Rule { conditions: [term(0, :equal), term(1, :greater)], breach: term(2, :greater) },
    // The price's formula can be solved for the region too, so these are just as true.
    Rule { conditions: [term(1, :equal), term(2, :equal)], breach: term(3, :unequal) },
    Rule { conditions: [term(0, :equal), term(1, :equal)], breach: term(2, :unequal) },
    Rule { conditions: [term(1, :equal), term(2, :equal)], breach: term(0, :unequal) },
  ]
}

test "columns that have nothing to do with each other give no rules" {
  expect findings_in(samples.random_grid(3, 400, [2, 5, 60, 200, 400]), 5, Criteria {}).is_empty()
}

// Each column has one value in about 19 rows of 20. It's the lowest in some, and the highest in
// others.
test "nor do those that seldom vary, apart from a rare coincidence" {
  set_time_limit(120s)
  (spread, sign) = (each(1, 5000), each(1, -1))
  var rng = random.new(1), rule_count = 0
  for _ in 0..3 {
    grid: Grid = List.filled_by(2000, _ => List.filled_by(6, i => {
      amount = if rng.below(20) == 0 { 1 + rng.below(spread) } else { 0 }
      some(if i % 2 == 0 { amount } else { sign * amount })
    }))

    rule_count += discover(Sorted(sheet_of(grid, 6)), Criteria {}).size
  }

  expect rule_count <= 1
}

test "a rule right at a limit is kept" {
  // Of the 10 pairs, 6 support "it's always the same" and 4 break it.
  grid: Grid = [[1], [1], [1], [1], [2], [none]]
  expect findings_in(grid, 1, Criteria { max_exceptions: 40, min_support: 6 }).size == 1
  expect findings_in(grid, 1, Criteria { max_exceptions: 39.9999, min_support: 6 }).is_empty()
  expect findings_in(grid, 1, Criteria { max_exceptions: 40, min_support: 7 }).is_empty()
}

test "whether ids are unique depends on how many rows repeat, and not on which ids they repeat" (
  seed: u64,
) {
  var rng = random.new(seed)
  (repeats, copied_ids) = (rng.below(14), 1 + rng.below(5))
  var grid: Grid = List.filled_by(100 - repeats, id => [some(Int(id))])
  for _ in 0..repeats { grid.push([rng.below(copied_ids)]) }
  for _ in 0..rng.below(100) { grid.push([none]) }
  rng.shuffle(edit grid)
  expect findings_in(grid, 1, Criteria { max_exceptions: 10 }).size == Int(repeats <= 10)
}
