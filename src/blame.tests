import random
import ./discovery { discover }
import ./findings { Criteria }
import ./patterns { Relation, Term }
import ./rules { Rule }
import ./samples { Grid, plain_matches, random_grid, sheet_of }
import ./sheets

fn none_cleared(sheet: sheets.Sheet) -> List<Bool> { List.filled(sheet.row_count(), false) }

// Checks the culprits against a plain list of the pairs that break the rule.
fn check_culprits(grid: Grid, explained: Explained) {
  rule = explained.finding.rule
  forbidden = rule.conditions + [rule.breach]
  var pairs = List<[Int; 2]>()
  for i in 0..grid.size {
    for j in 0..i {
      if plain_matches(forbidden, grid[i], grid[j]) { pairs.push([i, j]) }
    }
  }

  expect pairs.size == explained.finding.violating
  for culprit in explained.culprits {
    shares = List.filled_by(grid.size, row => pairs.count(pair => pair.has(row)))
    expect culprit.pairs == shares[culprit.row] and shares.max() == culprit.pairs
    expect pairs.has([max(culprit.row, culprit.partner), min(culprit.row, culprit.partner)])
    pairs.retain(pair => not pair.has(culprit.row))
  }

  expect pairs.is_empty()
}

test "with no limit, the culprits account for every exception once, worst first" (seed: u64) {
  grid = random_grid(seed, 14, [2, 3, 5, 9])
  sheet = sheet_of(grid, 4)
  sorted = Sorted(sheet)
  criteria = Criteria { max_exceptions: 25, min_support: 1, keep_coincidences: true }
  for explained in explain(
    sorted,
    discover(sorted, criteria),
    Quota.exactly(grid.size),
    none_cleared(sheet),
  ) {
    check_culprits(grid, explained)
  }
}

test "the wrong rows are blamed and no others, for each of many rules" {
  var grid: Grid = List.filled_by(30, row => [row, row])
  grid[3][1] = 99
  grid[20][1] = 12
  sheet = sheet_of(grid, 2)
  rule = Rule {
    conditions: [Term { column: 0, relation: :greater }],
    breach: Term { column: 1, relation: :smaller },
  }

  findings = List.filled(65, Finding { rule, supporting: 402, violating: 33 })
  limit = each(0, 1, 5)
  worst = [Culprit { row: 3, pairs: 26, partner: 4 }, Culprit { row: 20, pairs: 7, partner: 13 }]
  for explained in explain(Sorted(sheet), findings, Quota.exactly(limit), none_cleared(sheet)) {
    expect explained.culprits == worst.first_items(limit)
  }
}

test "the list grows if that lets it account for most exceptions" {
  // Each of 12 odd rows differs from the 20 others, so 6 account for just half and 7 for most.
  sheet = sheet_of(List.filled_by(32, row => [Int(row < 12)]), 1)
  rule = Rule { conditions: [], breach: Term { column: 0, relation: :unequal } }
  finding = Finding { rule, supporting: 256, violating: 240 }
  for (usual, extended, listed) in [(2, 6, 2), (2, 7, 7), (2, 50, 7), (9, 50, 9), (20, 50, 12)] {
    explained = explain(Sorted(sheet), [finding], Quota { usual, extended }, none_cleared(sheet))
    expect explained[0].culprits.size == listed
  }
}

test "all or none gives every culprit if the limit allows, and otherwise none" (seed: u64) {
  grid = random_grid(seed, 14, [2, 3, 5, 9])
  sheet = sheet_of(grid, 4)
  sorted = Sorted(sheet)
  criteria = Criteria { max_exceptions: 25, min_support: 1, keep_coincidences: true }
  findings = discover(sorted, criteria)
  unlimited = explain(sorted, findings, Quota.exactly(grid.size), none_cleared(sheet))
  for limit in 0..grid.size {
    for i, explained in explain(sorted, findings, Quota.all_or_none(limit), none_cleared(sheet)) {
      whole = unlimited[i].culprits
      expect explained.culprits == whole[..if whole.size <= limit { whole.size } else { 0 }]
    }
  }
}

// Scans every row for each culprit, and shares no code with the program.
fn plain_culprits(grid: Grid, rule: Rule, quota: Quota, is_cleared: [Bool]) -> List<Culprit> {
  forbidden = rule.conditions + [rule.breach]
  var others = List.filled(grid.size, List<Size>())
  for i in 0..grid.size {
    for j in 0..i {
      if not plain_matches(forbidden, grid[i], grid[j]) { continue }
      others[i].push(j)
      others[j].push(i)
    }
  }

  var left = others.map(rows => Int(rows.size)), chosen = List<Culprit>(), covered = 0
  half = left.sum() / 4
  while chosen.size < quota.usual or (chosen.size < quota.extended and covered <= half) {
    standings = List.filled_by(left.size, row => (left[row], not is_cleared[row]))
    row = standings.find_max_by(standing => standing) else break
    partners = others[row].filter(other => left[other] > 0)
    if left[row] == 0 { break }
    partner = partners.min_by(other => left[other]) else panic("the row is in an exception")
    chosen.push(Culprit { row, pairs: partners.size, partner })
    (covered, left[row]) = (covered + partners.size, 0)
    for other in partners { left[other] -= 1 }
  }

  if covered <= half { chosen.truncate(quota.usual) }
  chosen
}

fn check_against_plain(grid: Grid, is_cleared: [Bool]) {
  sheet = sheet_of(grid, 3)
  quota = Quota { usual: 3, extended: 12 }
  for (condition, breach) in [
    (Relation.equal, Relation.unequal),
    (:equal, :equal),
    (:greater, :smaller),
  ] {
    rule = Rule {
      conditions: [Term { column: 0, relation: :equal }, Term { column: 1, relation: condition }],
      breach: Term { column: 2, relation: breach },
    }

    for shortened in [Rule { ..rule, conditions: copy rule.conditions[1..] }, copy rule] {
      expected = plain_culprits(grid, shortened, quota, is_cleared)
      expect culprits(Sorted(sheet), shortened.forbidden(), quota, is_cleared) == expected
      expect culprits(Sorted(sheet, 4), shortened.forbidden(), quota, is_cleared) == expected
    }
  }
}

// Clears each row with a chance of so many quarters.
fn some_cleared(seed: u64, row_count: Size, quarters: Int) -> List<Bool> {
  var rng = random.new(seed)
  List.filled_by(row_count, _ => rng.below(4) < quarters)
}

test "the culprits and their partners are the plain version's, ties included" (seed: u64) {
  for quarters in [0, 2, 4] {
    check_against_plain(random_grid(seed, 25, [2, 4, 6]), some_cleared(~seed, 25, quarters))
  }
}

test "the same, over several blocks" {
  check_against_plain(random_grid(1, 530, [3, 40, 300]), some_cleared(2, 530, each(0, 3)))
}

test "a tie goes to a row that isn't cleared, even in a later block" {
  // Rows 1,000 to 1,002 repeat the first three.
  sheet = sheet_of(List.filled_by(1003, row => [row % 1000]), 1)
  is_cleared = List.filled_by(1003, row => row is 0 | 1 | 1000 | 1002)
  repeats = [Term { column: 0, relation: :equal }]
  expect culprits(Sorted(sheet), repeats, Quota.all_or_none(3), is_cleared) == [
    Culprit { row: 2, pairs: 1, partner: 1002 },
    Culprit { row: 1001, pairs: 1, partner: 1 },
    Culprit { row: 0, pairs: 1, partner: 1000 },
  ]
}
