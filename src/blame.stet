// Finds the few records that are in most of a rule's exceptions.
import parallel
import ./codes { Codes }
import ./columns { Column, block_rows }
import ./counting
import ./discovery { Finding }
import ./patterns { Pattern, Relation }
import ./row_masks { RowMask, all_rows, codes_in, each_row, keep_between }
import ./runs { Sorted }
import ./sheets { Sheet }

// `row` breaks the rule with `pairs` other rows, of which `partner` is one. That leaves out the
// culprits before it, so no pair is counted twice. Rows are counted from 0 here.
pub data Culprit { row: Size, pairs: Int, partner: Size }

pub data Explained { finding: Finding, culprits: List<Culprit> }

pub fn Explained.covered(self) -> Int { @culprits.sum(culprit => culprit.pairs) }

// How many records to list: the usual number, or up to `extended` if that's enough for them to
// account for most of the exceptions.
pub data Quota { usual: Size = 10, extended: Size = 100 } where usual <= extended

pub fn Quota.exactly(count: Size) -> Quota { Quota { usual: count, extended: count } }

pub fn explain(sheet: Sheet, sorted: Sorted, findings: [Finding], quota: Quota) -> List<Explained> {
  parallel.map(findings, finding => {
    if finding.violating == 0 or quota.extended == 0 { return Explained { finding, culprits: [] } }
    forbidden = finding.rule.forbidden()
    Explained { finding, culprits: culprits(sheet, sorted, forbidden, quota) }
  })
}

// Takes the row that's in the most exceptions, sets those aside, and repeats. So a good row isn't
// blamed for the pairs that it makes with bad ones.
fn culprits(sheet: Sheet, sorted: Sorted, forbidden: Pattern, quota: Quota) -> List<Culprit> {
  claim every culprit in result { is_conflict(sheet, forbidden, culprit.row, culprit.partner) }

  (lead, counts) = (sorted.lead(forbidden), counting.count_partners(sorted, forbidden))
  half = total(counts) / 4  // Each exception is in the counts of two rows.
  var left = Tally(counts), chosen = List<Culprit>(), covered = 0
  while chosen.size < quota.usual or (chosen.size < quota.extended and covered <= half) {
    row = left.worst_row()
    pairs = Int(left.counts[row])
    if pairs == 0 { break }

    // No later row will be in more exceptions than this one.
    is_spread_out = covered + pairs * (quota.extended - chosen.size) <= half
    if is_spread_out and chosen.size >= quota.usual { break }
    run = sorted.run_with(lead, row)
    partner = left.set_aside(row, run, partners_of(sheet.columns, forbidden, lead, run, row))
    is_real = partner != row and max(row, partner) < sheet.row_count()
    if not (is_real and patterns.matches(sheet, forbidden, row, partner)) {
      panic("the masks agree with the ranks")
    }

    chosen.push(Culprit { row, pairs, partner })
    covered += pairs
  }

  if covered <= half { chosen.truncate(quota.usual) }
  chosen
}

// How many exceptions each row has left. No count in a block of rows is above the block's ceiling.
type Tally { counts: List<i32>, ceilings: List<i32> }

fn Tally.new(take counts: List<i32>) -> Tally {
  ceilings = counts.chunks(block_rows).map(block => highest(block))
  Tally { counts, ceilings }
}

// Returns the first of the rows that have the most. Counts only fall, so a ceiling is brought down
// only when it's the highest.
fn Tally.worst_row(edit self) -> Size {
  loop {
    ceiling = highest(@ceilings)
    block = @ceilings.find(ceiling) else panic("a table with exceptions has rows")
    counts = @counts.chunk_up_to(block, block_rows)
    @ceilings[block] = highest(counts)
    if @ceilings[block] < ceiling { continue }
    return block * block_rows + (counts.find(ceiling) else panic("it's one of them"))
  }
}

// Takes away the row's exceptions, and returns the first of its partners that had the fewest of its
// own, since that's the likeliest to be right. A partner with none was set aside before.
simd fn Tally.set_aside(edit self, row: Size, run: [u32], partners: RowMask) -> Size {
  edit counts = @counts[..]
  counts[row] = 0
  var best: Size? = none, fewest = i32.max_value()
  each_row(partners, at => {
    other = run[at]
    count = counts[other]
    if count == 0 { return }
    if count < fewest { (best, fewest) = (Size(other), count) }
    counts[other] = count - 1
  })

  best else panic("the row is in an exception")
}

simd fn highest(counts: [i32]) -> i32 {
  var lanes = [i32(0); 16], most: i32 = 0
  for group in 0..counts.size / 16 {
    part = counts[group * 16..group * 16 + 16]
    for k in 0..16 {
      lanes[k] = if part[k] > lanes[k] { part[k] } else { lanes[k] }
    }
  }

  for k in 0..16 { most = max(most, lanes[k]) }
  for count in counts[counts.size / 16 * 16..] { most = max(most, count) }
  most
}

simd fn total(counts: [i32]) -> Int {
  var sum = 0
  for count in counts { sum += count }
  sum
}

// Returns those of a run's rows that match the pattern with this one, which may include itself.
fn partners_of(
  columns: [Column],
  forbidden: Pattern,
  lead: Size,
  run: [u32],
  row: Size,
) -> RowMask {
  var forward = all_rows(run.size), backward = copy forward
  for term in forbidden {
    if term.column == lead and term.relation is :equal { continue }
    column = columns[term.column]
    (codes, own) = (codes_in(column, run), Int(column.codes.at(row)))

    // A rule has no order beside `unequal`, so that's the same as `greater` either way round.
    relation = if term.relation is :unequal { :greater } else { term.relation }
    keep_related(edit forward, codes, own, relation, column.distinct_count)
    keep_related(edit backward, codes, own, relation.mirrored(), column.distinct_count)
  }

  for k in 0..forward.size { forward[k] |= backward[k] }
  forward
}

// Keeps the rows that the code `own`, which isn't missing, has this relation to.
fn keep_related(edit mask: RowMask, codes: Codes, own: Int, relation: Relation, largest: Int) {
  (low, high) = match relation {
    :equal => (own, own)
    :greater => (1, own - 1)
    :smaller => (own + 1, largest)
    :known | :unequal => panic("no rule is left with such a term")
  }

  keep_between(edit mask, codes, low, high)
}

// Two different rows of the table make a pair that the rule forbids.
spec fn is_conflict(sheet: Sheet, forbidden: Pattern, row: Size, other: Size) -> Bool {
  row != other
    and row < sheet.row_count()
    and other < sheet.row_count()
    and patterns.matches(sheet, forbidden, row, other)
}
