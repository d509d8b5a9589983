// Counts the pairs of rows that match patterns, by combining the masks of each tile.
import parallel
import ./bit_count { count_bits }
import ./patterns { Pattern }
import ./tiles { Mask, Packed, Slots, Tile, mask_words, row_words, strip_rows }

// The strips are dealt out in turn to this many jobs, since later strips have more earlier rows.
const job_count = 32

// Patterns that differ only in their last term. The masks of their stem are combined just once.
type Family { stem: List<Slots>, endings: List<Slots>, positions: List<Size> }

fn families_of(wanted: [Pattern]) -> List<Family> {
  var families = List<Family>(), by_stem = Map<Pattern, Size>()
  for position, pattern in wanted {
    last = pattern.last() else panic("a pattern has a term")
    stem = pattern[..pattern.size - 1]
    index = by_stem.get_or_insert(stem, families.size)
    if index == families.size {
      families.push(Family { stem: stem.map(Slots.of), endings: [], positions: [] })
    }

    families[index].endings.push(Slots.of(last))
    families[index].positions.push(position)
  }

  families
}

// Returns how many pairs of rows match each pattern.
pub fn count_pairs(packed: Packed, wanted: [Pattern]) -> List<Int> {
  count_in_strips(packed, wanted, List.filled_by(packed.strip_count(), strip => strip))
}

// Counts just the pairs whose later row is in one of these strips.
pub fn count_in_strips(packed: Packed, wanted: [Pattern], strips: [Size]) -> List<Int> {
  if wanted.is_empty() { return [] }
  families = families_of(wanted)
  columns = patterns.columns_of(wanted)
  subtotals = parallel.filled_by(min(job_count, strips.size), job => {
    var tile = Tile(packed), counts = List.filled(wanted.size, 0)
    for i in job..strips.size by job_count {
      tile.each_block(packed, columns, strips[i], :earlier_rows, filled => {
        count_tile(filled.masks, families, edit counts)
      })
    }

    counts
  })

  var totals = List.filled(wanted.size, 0)
  for i, position in families.flat_map(family => family.positions) {
    totals[position] = subtotals.sum(counts => counts[i])
  }

  totals
}

// Returns the pairs in which all of the terms hold, with the rows in one order and in the other.
inline fn combine(masks: [Mask], terms: [Slots]) -> (Mask, Mask) {
  var forward = [u64.max_value(); mask_words], backward = [u64.max_value(); mask_words]
  for term in terms {
    (ahead, behind) = (masks[term.forward], masks[term.backward])
    for k in 0..mask_words {
      forward[k] &= ahead[k]
      backward[k] &= behind[k]
    }
  }

  (forward, backward)
}

// Adds to a count for each ending of each family, in order.
simd fn count_tile(masks: [Mask], families: [Family], edit counts: [Int]) {
  var start: Size = 0
  for family in families {
    edit own_counts = counts[start..start + family.endings.size]
    start += family.endings.size
    (forward, backward) = combine(masks, family.stem)
    var any_pair: u64 = 0
    for k in 0..mask_words { any_pair |= forward[k] | backward[k] }
    if any_pair == 0 { continue }

    for i, ending in family.endings {
      (ahead, behind) = (masks[ending.forward], masks[ending.backward])
      var matched = [u64(0); mask_words]
      for k in 0..mask_words {
        matched[k] = (forward[k] & ahead[k]) | (backward[k] & behind[k])
      }

      own_counts[i] += count_bits(matched)
    }
  }
}

// Returns, for each pattern and each row, how many other rows make a matching pair with that row.
pub fn count_partners(packed: Packed, wanted: [Pattern]) -> List<List<Int>> {
  slots = wanted.map(pattern => pattern.map(term => Slots.of(term)))
  columns = patterns.columns_of(wanted)
  by_strip = parallel.filled_by(packed.strip_count(), strip => {
    var tile = Tile(packed), counts = List.filled(wanted.size, [0; strip_rows])
    tile.each_block(packed, columns, strip, :other_rows, filled => {
      count_tile_by_row(filled.masks, slots, edit counts)
    })

    counts
  })

  List.filled_by(wanted.size, i => {
    List.filled_by(packed.row_count, row => by_strip[row / strip_rows][i][row % strip_rows])
  })
}

simd fn count_tile_by_row(masks: [Mask], wanted: [List<Slots>], edit counts: [[Int; strip_rows]]) {
  for i, terms in wanted {
    (forward, backward) = combine(masks, terms)
    for row in 0..strip_rows {
      var count = 0
      for word in 0..row_words {
        k = row * row_words + word
        count += (forward[k] | backward[k]).count_ones()
      }

      counts[i][row] += count
    }
  }
}
