// Finds the few records that are in most of a rule's exceptions.
import parallel
import ./counting
import ./discovery { Finding }
import ./patterns { Pattern }
import ./runs { Sorted }
import ./sheets { Sheet }

// `row` breaks the rule with `pairs` other rows, of which `partner` is one. That leaves out the
// culprits before it, so no pair is counted twice. Rows are counted from 0 here.
pub data Culprit { row: Size, pairs: Int, partner: Size }

pub data Explained { finding: Finding, culprits: List<Culprit> }

pub fn Explained.covered(self) -> Int { @culprits.sum(culprit => culprit.pairs) }

// How many records to list: the usual number, or up to `extended` if that's enough for them to
// account for most of the exceptions.
pub data Quota { usual: Size = 10, extended: Size = 100 } where usual <= extended

pub fn Quota.exactly(count: Size) -> Quota { Quota { usual: count, extended: count } }

pub fn explain(sheet: Sheet, sorted: Sorted, findings: [Finding], quota: Quota) -> List<Explained> {
  parallel.map(findings, finding => {
    if finding.violating == 0 or quota.extended == 0 { return Explained { finding, culprits: [] } }
    forbidden = finding.rule.forbidden()
    counts = counting.count_partners(sorted, forbidden).map(count => Int(count))
    Explained { finding, culprits: culprits(sheet, forbidden, counts, quota) }
  })
}

// Takes the row that's in the most exceptions, sets those aside, and repeats. So a good row isn't
// blamed for the pairs that it makes with bad ones. `left` has each row's number of exceptions.
fn culprits(sheet: Sheet, forbidden: Pattern, take left: List<Int>, quota: Quota) -> List<Culprit> {
  require left.size == sheet.row_count()

  tested claim every culprit in result {
    is_conflict(sheet, forbidden, culprit.row, culprit.partner)
  }

  half = left.sum() / 4  // Each exception is in the counts of two rows.
  var chosen = List<Culprit>(), covered = 0
  while chosen.size < quota.usual or (chosen.size < quota.extended and covered <= half) {
    row = left.find_max_by(count => count) else break
    if left[row] == 0 { break }

    // No later row will be in more exceptions than this one.
    is_spread_out = covered + left[row] * (quota.extended - chosen.size) <= half
    if is_spread_out and chosen.size >= quota.usual { break }
    partners = partners_of(sheet, forbidden, left, row)

    // The partner with the fewest exceptions of its own is the likeliest to be right.
    partner = partners.min_by(other => left[other]) else panic("the row is in an exception")
    chosen.push(Culprit { row, pairs: partners.size, partner })
    covered += partners.size
    left[row] = 0
    for other in partners { left[other] -= 1 }
  }

  if covered <= half { chosen.truncate(quota.usual) }
  chosen
}

fn partners_of(sheet: Sheet, forbidden: Pattern, left: [Int], row: Size) -> List<Size> {
  require left.size == sheet.row_count(), row < left.size

  tested claim every other in result { is_conflict(sheet, forbidden, row, other) }

  var partners = List<Size>()
  for other, count in left {
    if count > 0 and other != row and patterns.matches(sheet, forbidden, row, other) {
      partners.push(other)
    }
  }

  partners
}

// Two different rows of the table make a pair that the rule forbids.
spec fn is_conflict(sheet: Sheet, forbidden: Pattern, row: Size, other: Size) -> Bool {
  row != other
    and row < sheet.row_count()
    and other < sheet.row_count()
    and patterns.matches(sheet, forbidden, row, other)
}
