// Finds the few records that are in most of a rule's exceptions.
import parallel
import ./columns { block_rows }
import ./counting
import ./discovery { Finding }
import ./patterns { Pattern, Term }
import ./row_masks { RowMask, all_rows, each_row, keep_between }
import ./runs { Sorted }
import ./sheets { Sheet }

// `row` breaks the rule with `pairs` other rows, of which `partner` is one. That leaves out the
// culprits before it, so no pair is counted twice. Rows are counted from 0 here.
pub data Culprit { row: Size, pairs: Int, partner: Size }

pub data Explained { finding: Finding, culprits: List<Culprit> }

pub fn Explained.covered(self) -> Int { @culprits.sum(culprit => culprit.pairs) }

// How many records to list: the usual number, or up to `extended` if that's enough for them to
// account for most of the exceptions.
pub data Quota { usual: Size = 10, extended: Size = 100 } where usual <= extended

pub fn Quota.exactly(count: Size) -> Quota { Quota { usual: count, extended: count } }

pub fn explain(sheet: Sheet, sorted: Sorted, findings: [Finding], quota: Quota) -> List<Explained> {
  parallel.map(findings, finding => {
    if finding.violating == 0 or quota.extended == 0 { return Explained { finding, culprits: [] } }
    forbidden = finding.rule.forbidden()
    counts = counting.count_partners(sorted, forbidden)
    Explained { finding, culprits: culprits(sheet, forbidden, counts, quota) }
  })
}

// Takes the row that's in the most exceptions, sets those aside, and repeats. So a good row isn't
// blamed for the pairs that it makes with bad ones. `counts` has each row's number of exceptions.
fn culprits(
  sheet: Sheet,
  forbidden: Pattern,
  take counts: List<i32>,
  quota: Quota,
) -> List<Culprit> {
  tested claim every culprit in result {
    is_conflict(sheet, forbidden, culprit.row, culprit.partner)
  }

  half = total(counts) / 4  // Each exception is in the counts of two rows.
  var left = Tally(counts), chosen = List<Culprit>(), covered = 0
  while chosen.size < quota.usual or (chosen.size < quota.extended and covered <= half) {
    row = left.worst_row()
    pairs = Int(left.counts[row])
    if pairs == 0 { break }

    // No later row will be in more exceptions than this one.
    is_spread_out = covered + pairs * (quota.extended - chosen.size) <= half
    if is_spread_out and chosen.size >= quota.usual { break }
    partner = left.set_aside(row, partners_of(sheet, forbidden, row))
    if not is_conflict(sheet, forbidden, row, partner) { panic("the masks match the ranks") }
    chosen.push(Culprit { row, pairs, partner })
    covered += pairs
  }

  if covered <= half { chosen.truncate(quota.usual) }
  chosen
}

// How many exceptions each row has left. No count in a block of rows is above the block's ceiling.
type Tally { counts: List<i32>, ceilings: List<i32> }

fn Tally.new(take counts: List<i32>) -> Tally {
  ceilings = counts.chunks(block_rows).map(block => highest(block))
  Tally { counts, ceilings }
}

// Returns the first of the rows that have the most. Counts only fall, so a ceiling is brought down
// only when it's the highest.
fn Tally.worst_row(edit self) -> Size {
  loop {
    ceiling = highest(@ceilings)
    block = @ceilings.find(ceiling) else panic("a table with exceptions has rows")
    counts = @counts.chunk_up_to(block, block_rows)
    @ceilings[block] = highest(counts)
    if @ceilings[block] < ceiling { continue }
    return block * block_rows + (counts.find(ceiling) else panic("it's one of them"))
  }
}

// Takes away the row's exceptions, and returns the first of its partners that had the fewest of its
// own, since that's the likeliest to be right. A partner with none was set aside before.
simd fn Tally.set_aside(edit self, row: Size, partners: RowMask) -> Size {
  edit counts = @counts[..]
  counts[row] = 0
  var best: Size? = none, fewest = i32.max_value()
  each_row(partners, other => {
    count = counts[other]
    if count == 0 { return }
    if count < fewest { (best, fewest) = (Size(other), count) }
    counts[other] = count - 1
  })

  best else panic("the row is in an exception")
}

simd fn highest(counts: [i32]) -> i32 {
  var lanes = [i32(0); 16], most: i32 = 0
  for group in 0..counts.size / 16 {
    part = counts[group * 16..group * 16 + 16]
    for k in 0..16 {
      lanes[k] = if part[k] > lanes[k] { part[k] } else { lanes[k] }
    }
  }

  for k in 0..16 { most = max(most, lanes[k]) }
  for count in counts[counts.size / 16 * 16..] { most = max(most, count) }
  most
}

simd fn total(counts: [i32]) -> Int {
  var sum = 0
  for count in counts { sum += count }
  sum
}

// Returns the rows that match the pattern with this one, which may include itself.
fn partners_of(sheet: Sheet, forbidden: Pattern, row: Size) -> RowMask {
  var mask = all_rows(sheet.row_count())
  for term in forbidden {
    if term.relation.is_order() { continue }
    if term.relation is not :unequal {
      keep_related(edit mask, sheet, term, row)
      continue
    }

    keep_in_either_order(edit mask, sheet, [Term { ..term, relation: :greater }], row)
  }

  orders = forbidden.filter(term => term.relation.is_order())
  if not orders.is_empty() { keep_in_either_order(edit mask, sheet, orders, row) }
  mask
}

fn keep_in_either_order(edit mask: RowMask, sheet: Sheet, orders: [Term], row: Size) {
  var backward = copy mask
  for term in orders {
    keep_related(edit mask, sheet, term, row)
    keep_related(edit backward, sheet, term.mirrored(), row)
  }

  for k in 0..mask.size { mask[k] |= backward[k] }
}

// Keeps the rows for which the term holds, with `row` taken first. That row has a value.
fn keep_related(edit mask: RowMask, sheet: Sheet, term: Term, row: Size) {
  column = sheet.columns[term.column]
  own = Int(column.codes.at(row))
  (low, high) = match term.relation {
    :equal => (own, own)
    :greater => (1, own - 1)
    :smaller => (own + 1, column.distinct_count)
    :known => (1, column.distinct_count)
    :unequal => panic("that's two ranges")
  }

  keep_between(edit mask, column.codes, low, high)
}

// Two different rows of the table make a pair that the rule forbids.
fn is_conflict(sheet: Sheet, forbidden: Pattern, row: Size, other: Size) -> Bool {
  row != other
    and row < sheet.row_count()
    and other < sheet.row_count()
    and patterns.matches(sheet, forbidden, row, other)
}
