// Most candidate rules are broken so often that a small part of the table is enough to rule them
// out. This isn't an estimate: a pattern is dropped only once the matches that have really been
// seen are more than the whole table is allowed.
import ./counting
import ./patterns { Pattern }
import ./tiles { Packed }

// Each round takes every 32nd strip, so that it sees all parts of a sorted table.
const strip_step = 32

// Few patterns are dropped after this, and those that are left get counted again in full.
const round_count = 8

pub data Entry { pattern: Pattern, allowance: Int }

// Returns, in order, every pattern that's matched by no more pairs than its allowance, and perhaps
// some others.
pub fn survivors(packed: Packed, entries: [Entry]) -> List<Pattern> {
  var alive = entries.map(entry => entry.pattern), left = entries.map(entry => entry.allowance)
  for round in 0..min(round_count, packed.strip_count()) {
    var strips = List<Size>()
    for strip in round..packed.strip_count() by strip_step { strips.push(strip) }

    var kept = 0
    for i, count in counting.count_in_strips(packed, alive, strips) {
      if count > left[i] { continue }
      left[kept] = left[i] - count
      alive.swap(kept, i)
      kept += 1
    }

    alive.truncate(kept)
  }

  alive
}
