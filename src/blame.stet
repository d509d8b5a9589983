// Finds the few records that are in most of a rule's exceptions.
import parallel
import ./codes { Codes, rows_with, two_rows_with }
import ./columns { Column, block_rows }
import ./counting
import ./double_loop { breaks, code_at, holds, matches, pairs, relates, supports }
import ./findings { Finding }
import ./patterns { Lead, Pattern, Relation, Term }
import ./row_masks {
  all_rows, codes_in, has_row, is_rising, keep_between, picks_by, select, take_equal,
}
import ./runs { Sorted }

part proofs/blame

// `row` breaks the rule with `pairs` other rows, of which `partner` is one. That leaves out the
// culprits before it, so no pair is counted twice. Rows are counted from 0 here.
pub data Culprit { row: Size, pairs: Int, partner: Size }

pub data Explained { finding: Finding, culprits: List<Culprit> }

pub fn Explained.covered(self) -> Int { @culprits.sum(culprit => culprit.pairs) }

// How many records to list. Records are picked up to the `usual` number, and then up to `extended`
// until they meet the goal. If they never do, only the usual number are kept.
pub data Quota { usual: Size = 10, extended: Size = 100, goal: Goal = :most }
  where usual <= extended

pub fn Quota.exactly(count: Size) -> Quota { Quota { usual: count, extended: count } }

// With a usual number of 0, no record is kept unless they account for every exception.
pub fn Quota.all_or_none(limit: Size) -> Quota { Quota { usual: 0, extended: limit, goal: :all } }

// How many of a rule's exceptions the records should account for.
pub type Goal = most | all

fn Goal.needed(self, exceptions: Int) -> Int {
  match self {
    :most => exceptions / 2 + 1
    :all => exceptions
  }
}

// The counts and the records that a report gives for a rule are true of this table.
pub spec fn Explained.is_true_of(self, columns: [Column], row_count: Int) -> Bool {
  (conditions, breach) = (@finding.rule.conditions, @finding.rule.breach)
  all = pairs(range_list(0, row_count))
  @finding.supporting == all.count(pair => supports(columns, conditions, breach, pair.0, pair.1))
    and @finding.violating == all.count(pair => breaks(columns, conditions, breach, pair.0, pair.1))
    and are_guilty(columns, row_count, conditions + [breach], @culprits)
}

// Each listed row really breaks the pattern with its partner, and with just as many rows as it
// says.
pub spec fn are_guilty(
  columns: [Column],
  row_count: Int,
  forbidden: [Term],
  culprits: [Culprit],
) -> Bool {
  every i, culprit in culprits {
    conflicts = conflicts_of(columns, row_count, forbidden, culprit.row, culprits[..i])
    culprit.row < row_count
      and not is_listed(culprits[..i], culprit.row)
      and conflicts.has(culprit.partner)
      and culprit.pairs == conflicts.size
  }
}

// The other rows that match the pattern with this one, apart from those that are listed above it.
pub spec fn conflicts_of(
  columns: [Column],
  row_count: Int,
  forbidden: [Term],
  row: Int,
  above: [Culprit],
) -> [Int] {
  range_list(0, row_count).filter(other => {
    other != row and not is_listed(above, other) and matches(columns, forbidden, row, other)
  })
}

pub spec fn is_listed(culprits: [Culprit], row: Int) -> Bool {
  any culprit in culprits { culprit.row == row }
}

// `is_cleared` says, for each row, whether a reviewer has found it right. That only settles ties.
pub fn explain(
  sorted: Sorted,
  findings: [Finding],
  quota: Quota,
  is_cleared: [Bool],
) -> List<Explained> {
  claim result.size == findings.size
  claim every i, explained in result {
    explained.finding == findings[i]
      and are_guilty(
        sorted.columns,
        sorted.row_count,
        explained.finding.rule.conditions + [explained.finding.rule.breach],
        explained.culprits,
      )
  }

  parallel.map(findings, finding => explain_one(sorted, finding, quota, is_cleared))
}

fn explain_one(sorted: Sorted, finding: Finding, quota: Quota, is_cleared: [Bool]) -> Explained {
  claim result.finding == finding
    and are_guilty(
      sorted.columns,
      sorted.row_count,
      finding.rule.conditions + [finding.rule.breach],
      result.culprits,
    )

  if finding.violating == 0 or quota.extended == 0 { return Explained { finding, culprits: [] } }
  Explained { finding, culprits: culprits(sorted, finding.rule.terms(), quota, is_cleared) }
}

// Takes the row that's in the most exceptions, sets those aside, and repeats. So a good row isn't
// blamed for the pairs that it makes with bad ones.
fn culprits(sorted: Sorted, forbidden: Pattern, quota: Quota, is_cleared: [Bool]) -> List<Culprit> {
  claim are_guilty(sorted.columns, sorted.row_count, forbidden, result)

  counts = counting.count_partners(sorted, forbidden)
  exceptions = total(counts) / 2  // Each is in the counts of two rows.
  needed = quota.goal.needed(exceptions)
  var left = Standings(counts), chosen = List<Culprit>(), covered = 0
  while chosen.size < quota.usual or (chosen.size < quota.extended and covered < needed) {
    invariant left.lists(sorted, chosen)
      and are_guilty(sorted.columns, sorted.row_count, forbidden, chosen)

    row = left.worst_row(is_cleared)
    most = Int(left.counts[row])
    if most == 0 { break }

    // No later row will be in more exceptions than this one.
    room = min(quota.extended, sorted.row_count) - chosen.size
    is_spread_out = covered + most * room < needed
    if is_spread_out and chosen.size >= quota.usual { break }
    culprit = left.accuse(sorted, forbidden, row, chosen)
    chosen.push(culprit)
    covered += culprit.pairs
  }

  // Picks beyond the usual number were only made to meet the goal. `all_or_none` relies on this.
  if covered < needed { chosen.truncate(quota.usual) }
  chosen
}

// How many exceptions each row has left. Each block of rows has two ceilings: one on the counts of
// its rows that aren't cleared, and one on those that are.
type Standings {
  counts: List<i32>,
  uncleared_ceilings: List<i32>,
  cleared_ceilings: List<i32>,
  is_set_aside: List<Bool>,
}
  claim @is_set_aside.size == @counts.size
  claim every row, count in @counts { count == 0 or not @is_set_aside[row] }

fn Standings.new(take counts: List<i32>) -> Standings {
  ceilings = counts.chunks(block_rows).map(block => highest(block))
  Standings {
    is_set_aside: List.filled(counts.size, false),
    counts,
    uncleared_ceilings: ceilings,
    cleared_ceilings: ceilings,
  }
}

spec fn Standings.lists(self, sorted: Sorted, culprits: [Culprit]) -> Bool {
  @is_set_aside.size == sorted.row_count
    and every row, is_aside in @is_set_aside { is_aside == is_listed(culprits, row) }
}

// Of the rows that have the most, returns the first that isn't cleared, or else the first. Counts
// only fall, so a ceiling is brought down only when it's the highest.
fn Standings.worst_row(edit self, is_cleared: [Bool]) -> Size {
  require not @counts.is_empty()  // A table with exceptions has rows.

  loop {
    top = max(highest(@uncleared_ceilings), highest(@cleared_ceilings))
    worst = first_to_reach(top, edit @uncleared_ceilings, @counts, is_cleared, wanted: false)
      else first_to_reach(top, edit @cleared_ceilings, @counts, is_cleared, wanted: true)
    if worst is some(row) { return row }
  }
}

// Of the rows whose flag is the wanted one, returns the first whose count is `top`. On the way, it
// brings down each ceiling of `top` that none of them reaches any more.
fn first_to_reach(
  top: i32,
  edit ceilings: [i32],
  counts: [i32],
  flags: [Bool],
  wanted: Bool,
) -> Size? {
  // Every block may have this ceiling, as when one id is repeated all through the table, so the
  // search goes on from the last that did.
  var block: Size = 0
  while ceilings[block..].find(top) is some(offset) {
    block += offset
    kept = counts_where(
      counts.chunk_up_to(block, block_rows),
      flags.chunk_up_to(block, block_rows),
      wanted,
    )
    ceilings[block] = highest(kept)
    if ceilings[block] < top { continue }
    return block * block_rows + (kept.find(top) else panic("it's one of them"))
  }

  none
}

// Returns a block's counts, with 0 for each row whose flag isn't the wanted one.
simd fn counts_where(counts: [i32], flags: [Bool], wanted: Bool) -> [i32; block_rows] {
  require flags.size == counts.size <= block_rows

  var kept = [i32(0); block_rows]
  for i, count in counts {
    kept[i] = if flags[i] == wanted { count } else { 0 }
  }

  kept
}

// Finds the row's partners in its own run, which is where they all are, and sets it aside.
fn Standings.accuse(
  edit self,
  sorted: Sorted,
  forbidden: Pattern,
  row: Size,
  _above: [Culprit],
) -> Culprit {
  proved require @lists(sorted, _above)
  spec conflicts = conflicts_of(sorted.columns, sorted.row_count, forbidden, row, _above)
  claim result.row == row and conflicts.has(result.partner) and result.pairs == conflicts.size
  claim row < sorted.row_count and @is_set_aside == (old @is_set_aside).with_item_at(row, true)

  lead = sorted.lead(forbidden)
  run = sorted.run_with(lead, row)
  partners = partners_of(sorted.columns, forbidden, lead, run, row)
  culprit = @set_aside(row, partners)
  proof conflicts_are_in_run(sorted, forbidden, lead, run, row, _above)
  prove every other in run { other < sorted.row_count }
  prove partners.count(other => @is_set_aside.get(other) == false)
    == partners.count(other => is_new(row, _above, other))
  culprit
}

// Takes away the row's exceptions. Its partner is the first of those that had the fewest of their
// own, since that's the likeliest to be right.
simd fn Standings.set_aside(edit self, row: Size, partners: [u32]) -> Culprit {
  claim row < old @is_set_aside.size
    and @is_set_aside == (old @is_set_aside).with_item_at(row, true)
  claim result.row == row
  claim result.pairs == partners.count(other => @is_set_aside.get(other) == false)
  claim any other in partners {
    other == result.partner and @is_set_aside.get(other) == false
  }

  edit counts = @counts[..]
  (counts[row], @is_set_aside[row]) = (0, true)
  is_aside = @is_set_aside[..]
  var best: Size? = none, fewest = i32.max_value(), pairs = 0
  for other in partners {
    if is_aside[other] { continue }
    count = counts[other]
    if count < fewest { (best, fewest) = (Size(other), count) }
    counts[other] = count - 1
    pairs += 1
  }

  Culprit { row, pairs, partner: best else panic("the row is in an exception") }
}

simd fn highest(counts: [i32]) -> i32 {
  var lanes = [i32(0); 16], most: i32 = 0
  for group in 0..counts.size / 16 {
    part = counts[group * 16..group * 16 + 16]
    for k in 0..16 {
      lanes[k] = if part[k] > lanes[k] { part[k] } else { lanes[k] }
    }
  }

  for k in 0..16 { most = max(most, lanes[k]) }
  for count in counts[counts.size / 16 * 16..] { most = max(most, count) }
  most
}

simd fn total(counts: [i32]) -> Int {
  var sum = 0
  for count in counts { sum += count }
  sum
}

// Returns those of a run's rows that match the pattern with this one, which may include itself.
fn partners_of(
  columns: [Column],
  forbidden: Pattern,
  lead: Lead,
  run: [u32],
  row: Size,
) -> List<u32> {
  proved require is_rising(run), shares_lead(columns, lead, run, row)
  claim result == run.filter(other => matches(columns, forbidden, row, other))

  var forward = all_rows(run.size), backward = copy forward, either = copy forward
  for done, term in forbidden {
    invariant backward.size == either.size
      and forward.size == either.size
      and run.size <= either.size * 64
    invariant every at in 0..either.size * 64 {
      (has_row(either, at) and has_row(forward, at))
        == (at < run.size and holds(columns, forbidden[..done], row, run[at]))
    }

    invariant every at in 0..either.size * 64 {
      (has_row(either, at) and has_row(backward, at))
        == (at < run.size and holds(columns, forbidden[..done], run[at], row))
    }

    column = columns[term.column]
    if term.is_given(lead) { continue }
    (codes, own) = (codes_in(column, run), column.codes.at(row))
    if term.relation.is_order() {
      keep_related(edit forward, codes, own, term.relation, column.distinct_count)
      keep_related(edit backward, codes, own, term.relation.mirrored(), column.distinct_count)
    } else {
      keep_related(edit either, codes, own, term.relation, column.distinct_count)
    }
  }

  for k in 0..either.size { either[k] &= forward[k] | backward[k] }
  proof picks_by(run, either, run.size, other => matches(columns, forbidden, row, other))
  select(run, either)
}

// Unless the run is the whole table, its rows have the same value as this one in the lead column.
spec fn shares_lead(columns: [Column], lead: Lead, run: [u32], row: Int) -> Bool {
  :column(i) = lead else return true
  every other in run {
    relates(:equal, code_at(columns, i, row), code_at(columns, i, other))
  }
}

// Keeps the rows that the code `own` has this relation to.
fn keep_related(edit mask: [u64], codes: Codes, own: u32, relation: Relation, largest: Int) {
  claim every at in 0..mask.size * 64 {
    if codes.code(at) <= largest {
      has_row(mask, at) == (has_row(old mask, at) and relates(relation, own, codes.code(at)))
    }
  }

  claim every at in 0..mask.size * 64 { has_row(old mask, at) or not has_row(mask, at) }

  (low, high) = match relation {
    _ if own == 0 => (1, 0)
    :equal => (Int(own), Int(own))
    :greater => (1, Int(own) - 1)
    :smaller => (Int(own) + 1, largest)
    :known | :unequal => (1, largest)
  }

  keep_between(edit mask, codes, low, high)
  if relation is :unequal {
    var equal = List.filled(mask.size, u64(0))
    take_equal(edit mask, edit equal, codes, 0, own)
  }
}
