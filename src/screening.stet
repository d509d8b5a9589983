// Most candidate rules are broken so often that a coarse look at the long runs rules them out. Each
// column's rows are split into a few groups, with a mask for each. The bits that masks share say
// how many pairs are sure to match, without comparing the rows of a group with each other.
import masks { first_set_bit }
import parallel
import ./codes { Codes }
import ./columns { Column }
import ./double_loop {
  both_are_pairs, both_within, count_among, count_both_ways, fewer_pairs, holds, term_holds,
  ways_of_holding,
}
import ./patterns { Lead, Relation, Term, without_lead }
import ./proofs/lattice {
  Dimension, cell_sum, divides, divides_twice, histogram_tallies, is_complete, is_histogram,
  is_summed, item, line_sum, place_of, reaches, reaches_last, sums_next_axis, tallies, volume,
  volume_splits,
}
import ./row_masks {
  RowMask, all_rows, codes_in, count_rows, has_row, is_mask_for, is_rising, keep_between,
  ones_are_rows, take_equal, words_for,
}
import ./runs { Sorted, pairs_among, run_rises }

part proofs/screening

// A few bands are enough for most patterns, and the rest get a closer look. With no equal column,
// there's one more column to cut into bands, so the first look is coarser still.
fn band_counts(lead: Lead) -> List<Int> {
  if lead is :whole_table { [2, 4, 16] } else { [4, 12] }
}

// Rows with any further value are left out, which can only lower the count.
const max_classes = 64

// Returns a number for each pattern that its matches in the long runs are at least. It stops
// looking once that's over the pattern's budget.
pub fn sure_counts(sorted: Sorted, lead: Lead, wanted: [[Term]], budgets: [Int]) -> List<Int> {
  require budgets.size == wanted.size
  claim are_sure(sorted, lead, wanted, result)

  var best = List.filled(wanted.size, 0)
  for band_count in band_counts(lead) { look(sorted, lead, wanted, budgets, band_count, edit best) }

  best
}

pub spec fn are_sure(sorted: Sorted, lead: Lead, wanted: [[Term]], counts: [Int]) -> Bool {
  counts.size == wanted.size and every i, pattern in wanted {
    0 <= counts[i] <= sorted.long_matches(lead, without_lead(pattern, lead))
  }
}

// Looks at the patterns that are still in doubt with this many bands, and raises their best counts.
fn look(
  sorted: Sorted,
  lead: Lead,
  wanted: [[Term]],
  budgets: [Int],
  band_count: Int,
  edit best: [Int],
) {
  proved require are_sure(sorted, lead, wanted, best)
  claim are_sure(sorted, lead, wanted, best)

  runs = sorted.runs_for(lead)
  var open = List<LowerBound>(), table = Table {}, pairs_seen = 0
  for position, budget in budgets {
    invariant every bound in open { bound.position < wanted.size and bound.count == 0 }

    if best[position] <= budget < runs.pair_count { open.push(LowerBound { position, count: 0 }) }
  }

  for index in 0..runs.long_count {
    invariant are_sure(sorted, lead, wanted, best)
    invariant every bound in open { bound.is_sure(sorted, lead, wanted, index) }

    if open.is_empty() { break }
    run = runs.run(index)
    proof run_rises(sorted, lead, index)
    groups = group_columns(
      sorted.columns,
      lead,
      open.map(bound => wanted[bound.position]),
      run,
      band_count,
    )
    for done, edit bound in open {
      invariant are_sure(sorted, lead, wanted, best)
      invariant every i, each in open { each.is_sure(sorted, lead, wanted, index + Int(i < done)) }

      proof range_list_join(0, index + 1, runs.long_count)
      bound.count += table.sure_count(sorted.columns, groups, lead, wanted[bound.position], run)
      best[bound.position] = max(best[bound.position], bound.count)
    }

    // A pattern that's on course for under half its budget is left to be counted exactly.
    pairs_seen += pairs_among(run.size)
    is_fair_sample = pairs_seen >= runs.pair_count / 16
    share = F64(pairs_seen) / F64(runs.pair_count)
    open.retain(bound => {
      budget = budgets[bound.position]
      bound.count <= budget
        and not (is_fair_sample and F64(bound.count) < F64(budget) * share / 2.0)
    })
  }
}

// Returns a number for each pattern that its count is at least, and is usually near. The patterns
// have no equal column.
pub fn close_counts(sorted: Sorted, wanted: [[Term]]) -> List<Int> {
  claim result.size == wanted.size
  claim every i, pattern in wanted {
    result[i] <= count_among(
      sorted.columns,
      without_lead(pattern, :whole_table),
      range_list(0, sorted.row_count),
    )
  }

  lead = Lead.whole_table
  runs = sorted.runs_for(lead)
  if runs.long_count == 0 { return List.filled(wanted.size, 0) }
  groups = group_columns(sorted.columns, lead, wanted, runs.run(0), 10)
  parallel.map(wanted, pattern => sure_count(sorted.columns, groups, lead, pattern, runs.run(0)))
}

fn sure_count(columns: [Column], groups: [Groups], lead: Lead, pattern: [Term], run: [u32]) -> Int {
  proved require are_grouped(columns, groups, run)
  claim result <= count_among(columns, without_lead(pattern, lead), run)

  var table = Table {}
  table.sure_count(columns, groups, lead, pattern, run)
}

// How many matches the pattern at this position is sure to have in the runs seen so far.
data LowerBound { position: Size, count: Int }

// The rows of a class have equal values. Those of a band have lower ones than the next band's.
data Groups { classes: List<RowMask> = [], bands: List<RowMask> = [] }

fn Groups.for_relation(self, relation: Relation) -> [RowMask] {
  if relation is :equal { @classes } else { @bands }
}

fn group_columns(
  columns: [Column],
  lead: Lead,
  wanted: [[Term]],
  run: [u32],
  band_count: Int,
) -> List<Groups> {
  proved require is_rising(run)
  claim are_grouped(columns, result, run)

  var needs_classes = List.filled(columns.size, false), needs_bands = copy needs_classes
  for pattern in wanted {
    for term in pattern {
      if term.relation is not :equal {
        needs_bands[term.column] = true
      } else if not term.is_given(lead) {
        needs_classes[term.column] = true
      }
    }
  }

  parallel.filled_by(columns.size, i => {
    group_column(columns[i], run, needs_classes[i], if needs_bands[i] { band_count } else { none })
  })
}

fn group_column(column: Column, run: [u32], needs_classes: Bool, band_count: Int?) -> Groups {
  claim if is_rising(run) { result.are_of(column, run) }

  if not needs_classes and band_count is none { return Groups {} }
  codes = codes_in(column, run)
  Groups {
    classes: if needs_classes { classes_of(codes, run.size) } else { [] },
    bands: if band_count is some(count) { bands_of(codes, column, run.size, count) } else { [] },
  }
}

fn classes_of(codes: Codes, row_count: Size) -> List<RowMask> {
  claim are_classes(result, row_count, codes)

  var left = all_rows(row_count), classes = List<RowMask>()
  for word in 0..left.size {
    invariant are_classes(classes, row_count, codes)
      and is_left_over(left, classes, row_count, codes)

    while left[word] != 0 and classes.size < max_classes {
      var class = List.filled(left.size, u64(0))
      code = codes.at(word * 64 + first_set_bit(left[word]))
      take_equal(edit left, edit class, codes, 0, code)
      if code != 0 { classes.push(class) }
    }
  }

  classes
}

fn bands_of(codes: Codes, column: Column, row_count: Size, band_count: Int) -> List<RowMask> {
  claim are_bands(result, row_count, codes)

  var starts = List.filled_by(min(column.distinct_count, band_count), i => i + 1)
  if column.distinct_count > band_count { starts = even_starts(codes, row_count, band_count) }
  var bands = List<RowMask>()
  for i, start in starts {
    invariant every band in bands {
      every at in 0..row_count {
        not has_row(band, at) or i == starts.size or codes.code(at) < starts[i]
      }
    }

    var band = all_rows(row_count)
    end = starts.get(i + 1) else (column.distinct_count + 1)
    keep_between(edit band, codes, start, end - 1)
    bands.push(band)
  }

  bands
}

const samples_per_band = 6

// Returns the lowest code of each band, so that they have about equal shares of a sample.
fn even_starts(codes: Codes, row_count: Size, band_count: Int) -> List<Int> {
  claim are_starts(result)

  sample_size = samples_per_band * band_count
  var sample = List.filled_by(sample_size, i => codes.at(i * row_count / sample_size))
  sample.sort()
  var starts: List<Int> = [1], filled = 0
  for same in sample.chunks_by(code => code) {
    if same[0] < starts[starts.size - 1] { continue }
    if filled > 0 and filled + same.size / 2 >= samples_per_band {
      starts.push(same[0])
      filled = 0
    }

    filled += same.size
  }

  starts
}

// Has a cell for each way of taking one group from each of a pattern's columns. The lists are only
// kept to save allocations.
type Table { terms: List<Term> = [], sizes: List<Int> = [], partners: List<Int> = [] }

fn Table.sure_count(
  edit self,
  columns: [Column],
  groups: [Groups],
  lead: Lead,
  pattern: [Term],
  run: [u32],
) -> Int {
  proved require are_grouped(columns, groups, run)
  claim result <= count_among(columns, without_lead(pattern, lead), run)

  @terms.clear()
  var cell_count = 1
  for done, term in pattern {
    invariant @terms == without_lead(pattern[..done], lead) and have_groups(groups, @terms)

    if term.is_given(lead) { continue }
    @terms.push(term)
    cell_count *= groups[term.column].for_relation(term.relation).size

    // With more cells than this, it's quicker to count the pattern exactly.
    if cell_count == 0 or cell_count * (6 + run.size / 512) > 10 * run.size + 200 { return 0 }
  }

  if @terms.size < 2 { return 0 }
  spec entries = entries_of(groups, @terms, run.size)
  fill_sizes(columns, groups, @terms, run, edit @sizes)

  // Each cell gets the number of rows that its own rows stand in the pattern's relations to.
  @partners.clear()
  @partners.extend(@sizes)
  spread_all(edit @partners, groups, @terms, proof_only(entries))
  var count = 0
  for i, size in @sizes {
    invariant count == dot(@sizes, @partners, i)

    count += size * @partners[i]
  }

  proof dot_counts_both_ways(@sizes, @partners, entries, dimensions(groups, @terms))
  proof sure_pairs_match(columns, groups, @terms, run)
  if @terms.any(term => term.relation.is_order()) { return count }
  with_themselves = if @terms.any(term => term.relation is :unequal) { 0 } else { @sizes.sum() }
  (count - with_themselves) / 2
}

// Works out how many rows are in each cell.
fn fill_sizes(
  _columns: [Column],
  groups: [Groups],
  terms: [Term],
  _run: [u32],
  edit sizes: List<Int>,
) {
  proved require are_grouped(_columns, groups, _run), have_groups(groups, terms), terms.size >= 2
  claim sizes.size == volume(dimensions(groups, terms))
    and is_histogram(sizes, entries_of(groups, terms, _run.size))

  spec all = range_list(0, _run.size)
  sizes.clear()
  proof groups_are_apart(_columns, groups, terms, _run)
  for done, mask in groups[terms[0].column].for_relation(terms[0].relation) {
    invariant sizes == cell_sizes(groups, terms, all, done * volume(dimensions(groups, terms[1..])))

    add_sizes(mask, groups, terms[1..], edit sizes)
    proof next_group(groups, terms, all, done)
    proof range_list_join(0, _run.size, mask.size * 64)
    prove members_of(mask) == all.filter(at => has_row(mask, at))
  }

  proof sizes_are_histogram(groups, terms, _run.size)
}

// Adds the number of rows that `within` has in each cell of the terms' groups.
simd fn add_sizes(within: [u64], groups: [Groups], terms: [Term], edit sizes: List<Int>) {
  proved require terms.size >= 1, within.size % 8 == 0, are_apart(groups, terms, within.size)
  claim sizes
    == old sizes + cell_sizes(groups, terms, members_of(within), volume(dimensions(groups, terms)))

  for done, mask in groups[terms[0].column].for_relation(terms[0].relation) {
    invariant sizes
      == old sizes + cell_sizes(
        groups,
        terms,
        members_of(within),
        done * volume(dimensions(groups, terms[1..])),
      )

    spec members = members_of(within).filter(at => has_row(mask, at))
    proof next_group(groups, terms, members_of(within), done)
    proof shared_members(within, mask)
    words = mask[..within.size]
    if terms.size == 1 {
      prove words == mask and cell_size(groups, terms[1..], members, 0) == members.size
      sizes.push(count_shared(within, words))
      continue
    }

    var shared = copy within
    for k in 0..shared.size { shared[k] &= words[k] }
    prove shared == both_of(within, mask)
    if count_rows(shared) > 0 {
      add_sizes(shared, groups, terms[1..], edit sizes)
    } else {
      sizes.grow_by(count_cells(groups, terms[1..]), 0)
    }
  }
}

inline fn count_shared(one: [u64], other: [u64]) -> Int {
  proved require one.size % 8 == 0, other.size == one.size
  claim result == both_of(one, other).sum(word => word.count_ones())

  var lanes = [0; 8], size = 0
  for group in 0..one.size / 8 {
    invariant lanes.sum() == both_of(one, other)[..group * 8].sum(word => word.count_ones())

    (ones, others) = (one[group * 8..group * 8 + 8], other[group * 8..group * 8 + 8])
    for k in 0..8 {
      invariant lanes.sum() == both_of(one, other)[..group * 8 + k].sum(word => word.count_ones())

      lanes[k] += (ones[k] & others[k]).count_ones()
    }
  }

  for k in 0..8 { size += lanes[k] }
  size
}

fn count_cells(groups: [Groups], terms: [Term]) -> Int {
  proved require have_groups(groups, terms)
  claim result == volume(dimensions(groups, terms))

  var count = 1
  for i, term in reverse terms {
    invariant count == volume(dimensions(groups, terms[i..]))

    count *= groups[term.column].for_relation(term.relation).size
  }

  count
}

fn spread_all(edit cells: [Int], groups: [Groups], terms: [Term], entries: ProofOnly<List<Int>>) {
  spec axes = dimensions(groups, terms)
  proved require have_groups(groups, terms),
    cells.size == volume(axes),
    is_histogram(cells, entries)
  claim is_complete(cells, entries, axes)

  var stride = 1
  proof histogram_tallies(cells, entries, axes)
  for i, term in reverse terms {
    invariant stride == volume(axes[..terms.size - i])
      and tallies(cells, entries, axes[..terms.size - i])

    length = groups[term.column].for_relation(term.relation).size
    spec before = cells
    proof volume_splits(axes, terms.size - i)
    spread(edit cells, stride, length, term.relation)
    proof sums_next_axis(before, cells, entries, axes, terms.size - 1 - i)
    stride *= length
  }
}

// Along one axis, replaces each cell by the sum of those that it has this relation to.
fn spread(edit cells: [Int], stride: Int, length: Int, relation: Relation) {
  proved require stride >= 1, length >= 1, cells.size % (stride * length) == 0
  claim is_summed(old cells, cells, stride, dimension(length, relation))

  if relation is :equal {
    proof equal_changes_nothing(cells, stride, length)
    return
  }

  for slab in 0..cells.size by stride * length {
    invariant slab % (stride * length) == 0
      and is_spread(old cells, cells, stride, length, relation, slab, 0)

    for first in slab..slab + stride {
      spec before = cells
      spread_line(edit cells, first, stride, length, relation)
      proof one_more_line(old cells, before, cells, stride, length, relation, slab, first - slab)
    }
  }
}

inline fn spread_line(edit cells: [Int], first: Int, stride: Int, length: Int, relation: Relation) {
  proved require stride >= 1, length >= 1, first >= 0
  claim is_line_spread(old cells, cells, first, stride, length, relation, length)

  var total = 0, below = 0
  for i in 0..length {
    invariant total == line_total(cells, first, stride, i)

    total += cells[first + i * stride]
  }

  for i in 0..length {
    invariant below == line_total(old cells, first, stride, i)
    invariant is_line_spread(old cells, cells, first, stride, length, relation, i)

    proof divides(i, 0, stride)
    proof line_by_totals(old cells, stride, dimension(length, relation), first, i, length)
    own = cells[first + i * stride]
    cells[first + i * stride] = match relation {
      :greater => below
      :smaller => total - below - own
      :unequal => total - own
      :equal => own
      :known => total
    }

    below += own
  }
}
