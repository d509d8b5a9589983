// Most candidate rules are broken so often that a coarse look at the long runs rules them out. Each
// column's rows are split into a few groups, with a mask for each. The bits that masks share say
// how many pairs are sure to match, without comparing the rows of a group with each other.
import masks { first_set_bit }
import parallel
import ./codes { Codes }
import ./columns { Column }
import ./patterns { Relation, Term }
import ./row_masks { RowMask, all_rows, codes_in, count_rows, keep_between, take_equal }
import ./runs { Sorted, pairs_among }

// A few bands are enough for most patterns, and the rest get a closer look. With no equal column,
// there's one more column to cut into bands, so the first look is coarser still.
fn band_counts(sorted: Sorted, lead: Size) -> List<Int> {
  if lead == sorted.columns.size { [2, 4, 16] } else { [4, 12] }
}

// Rows with any further value are left out, which can only lower the count.
const max_classes = 64

// Returns a number for each pattern that its matches in the long runs are at least. It stops
// looking once that's over the pattern's budget.
pub fn sure_counts(sorted: Sorted, lead: Size, wanted: [[Term]], budgets: [Int]) -> List<Int> {
  runs = sorted.runs[lead]
  var best = List.filled(wanted.size, 0), table = Table {}
  for band_count in band_counts(sorted, lead) {
    var open = List<Tally>()
    for position, budget in budgets {
      if best[position] <= budget < runs.pair_count { open.push(Tally { position, count: 0 }) }
    }

    var pairs_seen = 0
    for index in 0..runs.long_count {
      if open.is_empty() { break }
      run = runs.run(index)
      groups = group_columns(
        sorted.columns,
        lead,
        open.map(tally => wanted[tally.position]),
        run,
        band_count,
      )
      for edit tally in open {
        tally.count += table.sure_count(groups, lead, wanted[tally.position], run.size)
        best[tally.position] = max(best[tally.position], tally.count)
      }

      // A pattern that's on course for under half its budget is left to be counted exactly.
      pairs_seen += pairs_among(run.size)
      is_fair_sample = pairs_seen >= runs.pair_count / 16
      share = F64(pairs_seen) / F64(runs.pair_count)
      open.retain(tally => {
        budget = budgets[tally.position]
        tally.count <= budget
          and not (is_fair_sample and F64(tally.count) < F64(budget) * share / 2.0)
      })
    }
  }

  best
}

// Returns a number for each pattern that its count is at least, and is usually near. The patterns
// have no equal column.
pub fn close_counts(sorted: Sorted, wanted: [[Term]]) -> List<Int> {
  lead = sorted.columns.size
  runs = sorted.runs[lead]
  if runs.long_count == 0 { return List.filled(wanted.size, 0) }
  groups = group_columns(sorted.columns, lead, wanted, runs.rows, 10)
  parallel.map(wanted, pattern => {
    var table = Table {}
    table.sure_count(groups, lead, pattern, runs.rows.size)
  })
}

data Tally { position: Size, count: Int }

// The rows of a class have equal values. Those of a band have lower ones than the next band's.
data Groups { classes: List<RowMask> = [], bands: List<RowMask> = [] }

fn Groups.for_relation(self, relation: Relation) -> [RowMask] {
  if relation is :equal { @classes } else { @bands }
}

fn group_columns(
  columns: [Column],
  lead: Size,
  wanted: [[Term]],
  run: [u32],
  band_count: Int,
) -> List<Groups> {
  var needs_classes = List.filled(columns.size, false), needs_bands = copy needs_classes
  for pattern in wanted {
    for term in pattern {
      if term.relation is not :equal {
        needs_bands[term.column] = true
      } else if term.column != lead {
        needs_classes[term.column] = true
      }
    }
  }

  parallel.filled_by(columns.size, i => {
    if not (needs_classes[i] or needs_bands[i]) { return Groups {} }
    codes = codes_in(columns[i], run)
    Groups {
      classes: if needs_classes[i] { classes_of(codes, columns[i], run.size) } else { [] },
      bands: if needs_bands[i] { bands_of(codes, columns[i], run.size, band_count) } else { [] },
    }
  })
}

fn classes_of(codes: Codes, column: Column, row_count: Size) -> List<RowMask> {
  var left = all_rows(row_count), classes = List<RowMask>()
  if column.missing_count > 0 { keep_between(edit left, codes, 1, column.distinct_count) }
  for word in 0..left.size {
    while left[word] != 0 and classes.size < max_classes {
      var class = List.filled(left.size, u64(0))
      code = codes.at(word * 64 + first_set_bit(left[word]))
      take_equal(edit left, edit class, codes, 0, code)
      classes.push(class)
    }
  }

  classes
}

fn bands_of(codes: Codes, column: Column, row_count: Size, band_count: Int) -> List<RowMask> {
  var starts = List.filled_by(min(column.distinct_count, band_count), i => i + 1)
  if column.distinct_count > band_count { starts = even_starts(codes, row_count, band_count) }
  List.filled_by(starts.size, i => {
    var band = all_rows(row_count)
    end = starts.get(i + 1) else (column.distinct_count + 1)
    keep_between(edit band, codes, starts[i], end - 1)
    band
  })
}

const samples_per_band = 6

// Returns the lowest code of each band, so that they have about equal shares of a sample.
fn even_starts(codes: Codes, row_count: Size, band_count: Int) -> List<Int> {
  sample_size = samples_per_band * band_count
  var sample = List.filled_by(sample_size, i => codes.at(i * row_count / sample_size))
  sample.sort()
  var starts: List<Int> = [1], filled = 0
  for same in sample.chunks_by(code => code) {
    if same[0] == 0 { continue }
    if filled > 0 and filled + same.size / 2 >= samples_per_band {
      starts.push(same[0])
      filled = 0
    }

    filled += same.size
  }

  starts
}

// Has a cell for each way of taking one group from each of a pattern's columns. The lists are only
// kept to save allocations.
type Table { terms: List<Term> = [], sizes: List<Int> = [], partners: List<Int> = [] }

fn Table.sure_count(
  edit self,
  groups: [Groups],
  lead: Size,
  pattern: [Term],
  row_count: Size,
) -> Int {
  @terms.clear()
  var cell_count = 1
  for term in pattern {
    if term.column == lead and term.relation is :equal { continue }
    @terms.push(term)
    cell_count *= groups[term.column].for_relation(term.relation).size

    // With more cells than this, it's quicker to count the pattern exactly.
    if cell_count == 0 or cell_count * (6 + row_count / 512) > 10 * row_count + 200 { return 0 }
  }

  if @terms.size < 2 { return 0 }
  @sizes.clear()
  for mask in groups[@terms[0].column].for_relation(@terms[0].relation) {
    add_sizes(mask, groups, @terms[1..], edit @sizes)
  }

  // Each cell gets the number of rows that its own rows stand in the pattern's relations to.
  @partners.clear()
  @partners.extend(@sizes)
  var stride = 1
  for term in reverse @terms {
    length = groups[term.column].for_relation(term.relation).size
    spread(edit @partners, stride, length, term.relation)
    stride *= length
  }

  var count = 0
  for i, size in @sizes { count += size * @partners[i] }
  if @terms.any(term => term.relation.is_order()) { return count }
  with_themselves = if @terms.any(term => term.relation is :unequal) { 0 } else { @sizes.sum() }
  (count - with_themselves) / 2
}

// Adds the number of rows that `within` has in each cell of the terms' groups.
simd fn add_sizes(within: [u64], groups: [Groups], terms: [Term], edit sizes: List<Int>) {
  for mask in groups[terms[0].column].for_relation(terms[0].relation) {
    words = mask[..within.size]
    if terms.size > 1 {
      var shared = copy within
      for k in 0..shared.size { shared[k] &= words[k] }
      if count_rows(shared) > 0 {
        add_sizes(shared, groups, terms[1..], edit sizes)
      } else {
        var cell_count = 1
        for term in terms[1..] {
          cell_count *= groups[term.column].for_relation(term.relation).size
        }

        sizes.grow_by(cell_count, 0)
      }

      continue
    }

    var lanes = [0; 8]
    for group in 0..within.size / 8 {
      (ones, others) = (within[group * 8..group * 8 + 8], words[group * 8..group * 8 + 8])
      for k in 0..8 { lanes[k] += (ones[k] & others[k]).count_ones() }
    }

    var size = 0
    for k in 0..8 { size += lanes[k] }
    sizes.push(size)
  }
}

// Along one axis, replaces each cell by the sum of those that it has this relation to.
fn spread(edit cells: [Int], stride: Int, length: Int, relation: Relation) {
  if relation is :equal { return }
  for slab in 0..cells.size by stride * length {
    for first in slab..slab + stride {
      var total = 0, below = 0
      for i in 0..length { total += cells[first + i * stride] }
      for i in 0..length {
        own = cells[first + i * stride]
        cells[first + i * stride] = match relation {
          :greater => below
          :smaller => total - below - own
          :unequal => total - own
          :equal => own
          :known => total
        }

        below += own
      }
    }
  }
}
