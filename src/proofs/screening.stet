part of screening

spec fn LowerBound.is_sure(
  self,
  sorted: Sorted,
  lead: Lead,
  wanted: [[Term]],
  run_count: Int,
) -> Bool {
  @position < wanted.size
    and sorted.has_lead(lead)
    and @count <= sorted.runs_for(lead)
      .matches_in(sorted.columns, without_lead(wanted[@position], lead), 0, run_count)
}

// What the groups are.

spec fn fits(mask: [u64], row_count: Int) -> Bool {
  mask.size == words_for(row_count) and is_mask_for(mask, row_count)
}

// What's known of two codes, if the first's group is the same as the second's, or an earlier one.
spec fn are_sorted_out(
  is_class: Bool,
  group: Int,
  other_group: Int,
  code: Int,
  other: Int,
) -> Bool {
  code != 0
    and (group >= other_group or if is_class { code != other } else { code < other })
    and (group != other_group or not is_class or code == other)
}

spec fn are_groups(masks: [RowMask], is_class: Bool, row_count: Int, code: fn(Int) -> Int) -> Bool {
  (every mask in masks { fits(mask, row_count) }) and every g, one in masks {
    every h, other in masks {
      every a in 0..row_count {
        every b in 0..row_count {
          not (has_row(one, a) and has_row(other, b))
            or are_sorted_out(is_class, g, h, code(a), code(b))
        }
      }
    }
  }
}

spec fn are_classes(masks: [RowMask], row_count: Int, codes: Codes) -> Bool {
  are_groups(masks, true, row_count, at => codes.code(at))
}

spec fn are_bands(masks: [RowMask], row_count: Int, codes: Codes) -> Bool {
  are_groups(masks, false, row_count, at => codes.code(at))
}

spec fn is_left_over(left: [u64], classes: [RowMask], row_count: Int, codes: Codes) -> Bool {
  fits(left, row_count) and every class in classes {
    every a in 0..row_count {
      every b in 0..row_count {
        not (has_row(class, a) and has_row(left, b)) or codes.code(a) != codes.code(b)
      }
    }
  }
}

spec fn are_starts(starts: [Int]) -> Bool {
  every j, start in starts {
    start >= 1 and every i in 0..j { starts[i] <= start }
  }
}

spec fn code_in(column: Column, run: [u32], at: Int) -> Int {
  column.codes.code(run.get(at) else 0)
}

spec fn Groups.are_of(self, column: Column, run: [u32]) -> Bool {
  are_groups(@classes, true, run.size, at => code_in(column, run, at))
    and are_groups(@bands, false, run.size, at => code_in(column, run, at))
}

spec fn are_grouped(columns: [Column], groups: [Groups], run: [u32]) -> Bool {
  groups.size == columns.size and every i, each in groups { each.are_of(columns[i], run) }
}

spec fn masks_for(groups: [Groups], term: Term) -> [RowMask] {
  own = groups.get(term.column) else return []
  if term.relation is :equal { own.classes } else { own.bands }
}

spec fn have_groups(groups: [Groups], terms: [Term]) -> Bool {
  every term in terms { masks_for(groups, term).size >= 1 }
}

// Returns which group has a row, or -1.
spec fn group_of(masks: [RowMask], at: Int) -> Int {
  claim -1 <= result < masks.size and (result < 0 or has_row(masks[result], at))

  masks.find_where(mask => has_row(mask, at)) else -1
}

spec fn are_disjoint(masks: [RowMask], words: Int) -> Bool {
  every g, mask in masks {
    mask.size == words
      and every at in 0..words * 64 { has_row(mask, at) == (group_of(masks, at) == g) }
  }
}

spec fn are_apart(groups: [Groups], terms: [Term], words: Int) -> Bool {
  have_groups(groups, terms)
    and every term in terms { are_disjoint(masks_for(groups, term), words) }
}

proof fn groups_are_apart(columns: [Column], groups: [Groups], terms: [Term], run: [u32]) {
  require are_grouped(columns, groups, run), have_groups(groups, terms)
  claim are_apart(groups, terms, words_for(run.size))

  prove every term in terms { are_disjoint(masks_for(groups, term), words_for(run.size)) } by {
    prove groups[term.column].are_of(columns[term.column], run)
    cases term.relation is :equal
  }
}

// Which cell each row is in.

spec fn dimension(length: Int, relation: Relation) -> Dimension {
  Dimension {
    length,
    below: relation is :greater | :unequal | :known,
    same: relation is :equal | :known,
    above: relation is :smaller | :unequal | :known,
  }
}

spec fn dimension_of(groups: [Groups], term: Term) -> Dimension {
  dimension(masks_for(groups, term).size, term.relation)
}

// The last term's groups vary fastest.
spec fn dimensions(groups: [Groups], terms: [Term]) -> [Dimension] {
  claim result.size == terms.size
    and every i, axis in result { axis == dimension_of(groups, terms[terms.size - 1 - i]) }

  first = terms.first() else return []
  dimensions(groups, terms[1..]) + [dimension_of(groups, first)]
}

// It's -1 for a row that some term's groups leave out.
spec fn cell_of(groups: [Groups], terms: [Term], at: Int) -> Int {
  claim result >= -1

  first = terms.first() else return 0
  (group, rest) = (group_of(masks_for(groups, first), at), cell_of(groups, terms[1..], at))
  if group < 0 or rest < 0 { -1 } else { group * volume(dimensions(groups, terms[1..])) + rest }
}

spec fn cells_of(groups: [Groups], terms: [Term], row_count: Int) -> [Int] {
  range_list(0, row_count).map(at => cell_of(groups, terms, at))
}

spec fn entries_of(groups: [Groups], terms: [Term], row_count: Int) -> [Int] {
  cells_of(groups, terms, row_count).filter(cell => cell >= 0)
}

proof fn cell_is_inside(groups: [Groups], terms: [Term], at: Int) {
  claim cell_of(groups, terms, at) < volume(dimensions(groups, terms))

  if terms.size == 0 { return }
  cell_is_inside(groups, terms[1..], at)
}

proof fn group_is_sure(
  columns: [Column],
  groups: [Groups],
  term: Term,
  run: [u32],
  a: Int,
  b: Int,
) {
  require are_grouped(columns, groups, run), 0 <= a < run.size, 0 <= b < run.size

  spec (own, other) = (group_of(masks_for(groups, term), a), group_of(masks_for(groups, term), b))

  require own >= 0, other >= 0, dimension_of(groups, term).reaches(own, other)

  claim term_holds(columns, term, run[a], run[b])

  (column, is_class) = (columns[term.column], term.relation is :equal)
  prove are_sorted_out(is_class, own, other, code_in(column, run, a), code_in(column, run, b))
  prove are_sorted_out(is_class, other, own, code_in(column, run, b), code_in(column, run, a))
}

// If one row's cell reaches another's, the pattern holds between them.
proof fn cell_is_sure(
  columns: [Column],
  groups: [Groups],
  terms: [Term],
  run: [u32],
  a: Int,
  b: Int,
) {
  require are_grouped(columns, groups, run), 0 <= a < run.size, 0 <= b < run.size
  claim if is_sure_pair(
    dimensions(groups, terms),
    cell_of(groups, terms, a),
    cell_of(groups, terms, b),
  ) {
    holds(columns, terms, run[a], run[b])
  }

  if terms.size == 0
      or not is_sure_pair(
        dimensions(groups, terms),
        cell_of(groups, terms, a),
        cell_of(groups, terms, b),
      ) {
    return
  }

  (masks, rest) = (masks_for(groups, terms[0]), terms[1..])
  cell_is_sure(columns, groups, rest, run, a, b)
  cell_is_inside(groups, rest, a)
  reaches_last(
    dimensions(groups, rest),
    dimension_of(groups, terms[0]),
    group_of(masks, a),
    cell_of(groups, rest, a),
    group_of(masks, b),
    cell_of(groups, rest, b),
  )
  group_is_sure(columns, groups, terms[0], run, a, b)
}

spec fn is_sure_pair(axes: [Dimension], cell: Int, other: Int) -> Bool {
  cell >= 0 and other >= 0 and reaches(axes, cell, other)
}

proof fn sure_pairs_match(columns: [Column], groups: [Groups], terms: [Term], run: [u32]) {
  require are_grouped(columns, groups, run)

  spec entries = entries_of(groups, terms, run.size)
  spec count = count_reaching(entries, dimensions(groups, terms))
  spec exact = count_among(columns, terms, run)
  claim count <= 2 * exact + entries.size
  claim if terms.any(term => term.relation is :unequal) { count <= 2 * exact }
  claim if terms.any(term => term.relation.is_order()) { count <= exact }

  (cells, axes) = (cells_of(groups, terms, run.size), dimensions(groups, terms))
  prove every i, a in cells {
    every j, b in cells {
      not is_sure_pair(axes, a, b) or holds(columns, terms, run[i], run[j])
    }
  } by {
    cell_is_sure(columns, groups, terms, run, i, j)
  }

  both_within(
    cells,
    cell => cell >= 0,
    (a, b) => reaches(axes, a, b),
    (a, b) => is_sure_pair(axes, a, b),
  )
  both_are_pairs(cells, (a, b) => is_sure_pair(axes, a, b))
  fewer_pairs(cells, run, (a, b) => is_sure_pair(axes, a, b), columns, terms)
  ways_of_holding(columns, terms, run)
  prove cells.count(a => is_sure_pair(axes, a, a)) <= cells.count(cell => cell >= 0)
  if terms.any(term => term.relation is :unequal or term.relation.is_order()) {
    prove every i, a in cells {
      not holds(columns, terms, run[i], run[i]) and not is_sure_pair(axes, a, a)
    }

    prove cells.count(a => is_sure_pair(axes, a, a)) == 0
  }
}

// How many rows each cell has.

spec fn members_of(mask: [u64]) -> [Int] {
  range_list(0, mask.size * 64).filter(at => has_row(mask, at))
}

spec fn both_of(one: [u64], other: [u64]) -> [u64] {
  claim result.size == one.size
    and every k, word in result { word == one[k] & (other.get(k) else 0) }

  range_list(0, one.size).map(k => (one.get(k) else 0) & (other.get(k) else 0))
}

proof fn shared_members(one: [u64], other: [u64]) {
  require one.size == other.size

  spec shared = both_of(one, other)
  claim members_of(shared) == members_of(one).filter(at => has_row(other, at))
  claim members_of(shared).size == shared.sum(word => word.count_ones())

  prove every at in 0..one.size * 64 {
    has_row(shared, at) == (has_row(one, at) and has_row(other, at))
  }

  prove every end in 0..=one.size * 64 {
    range_list(0, end).filter(at => has_row(shared, at))
      == range_list(0, end).filter(at => has_row(one, at)).filter(at => has_row(other, at))
  }

  ones_are_rows(shared, shared.size)
}

spec fn cell_size(groups: [Groups], terms: [Term], members: [Int], cell: Int) -> Int {
  members.count(at => cell_of(groups, terms, at) == cell)
}

spec fn cell_sizes(groups: [Groups], terms: [Term], members: [Int], count: Int) -> [Int] {
  range_list(0, count).map(cell => cell_size(groups, terms, members, cell))
}

proof fn cell_in_group(groups: [Groups], terms: [Term], group: Int, cell: Int, at: Int) {
  require terms.size >= 1, group >= 0

  spec size = volume(dimensions(groups, terms[1..]))

  require 0 <= cell < size

  claim (cell_of(groups, terms, at) == group * size + cell)
    == (group_of(masks_for(groups, terms[0]), at) == group
      and cell_of(groups, terms[1..], at) == cell)

  cell_is_inside(groups, terms[1..], at)
}

proof fn next_group(groups: [Groups], terms: [Term], members: [Int], group: Int) {
  require terms.size >= 1, have_groups(groups, terms), 0 <= group < masks_for(groups, terms[0]).size

  spec (masks, size) = (masks_for(groups, terms[0]), volume(dimensions(groups, terms[1..])))

  require are_disjoint(masks, masks[group].size)

  spec mask = masks[group]
  claim cell_sizes(groups, terms, members, (group + 1) * size)
    == cell_sizes(groups, terms, members, group * size)
      + cell_sizes(groups, terms[1..], members.filter(at => has_row(mask, at)), size)
  claim volume(dimensions(groups, terms)) == masks.size * size

  start = group * size
  prove every cell in 0..size {
    cell_size(groups, terms, members, start + cell)
      == cell_size(groups, terms[1..], members.filter(at => has_row(mask, at)), cell)
  } by {
    prove every at in members {
      (cell_of(groups, terms, at) == start + cell)
        == (has_row(mask, at) and cell_of(groups, terms[1..], at) == cell)
    } by {
      cell_in_group(groups, terms, group, cell, at)
    }
  }
}

proof fn sizes_are_histogram(groups: [Groups], terms: [Term], row_count: Int) {
  require have_groups(groups, terms), terms.size >= 1

  spec count = volume(dimensions(groups, terms))
  claim is_histogram(
    cell_sizes(groups, terms, range_list(0, row_count), count),
    entries_of(groups, terms, row_count),
  )
  claim count == masks_for(groups, terms[0]).size * volume(dimensions(groups, terms[1..]))

  prove every at in 0..row_count { cell_of(groups, terms, at) < count } by {
    cell_is_inside(groups, terms, at)
  }

  prove every cell in 0..count {
    cell_size(groups, terms, range_list(0, row_count), cell)
      == entries_of(groups, terms, row_count).count(entry => entry == cell)
  }
}

// What the table adds up to.

spec fn count_reaching(entries: [Int], axes: [Dimension]) -> Int {
  count_both_ways(entries, (a, b) => reaches(axes, a, b))
}

spec fn dot(sizes: [Int], partners: [Int], count: Int) -> Int {
  if count <= 0 {
    0
  } else {
    dot(sizes, partners, count - 1) + item(sizes, count - 1) * item(partners, count - 1)
  }
}

proof fn sum_of_equal(entries: [Int], cell: Int, amount: Int) {
  claim entries.sum(entry => if entry == cell { amount } else { 0 })
    == entries.count(entry => entry == cell) * amount

  if entries.size > 0 { sum_of_equal(entries[..entries.size - 1], cell, amount) }
}

proof fn dot_by_entries(sizes: [Int], partners: [Int], entries: [Int], count: Int) {
  require is_histogram(sizes, entries), 0 <= count <= sizes.size
  claim dot(sizes, partners, count)
    == entries.sum(entry => if entry < count { item(partners, entry) } else { 0 })
  claim sizes[..count].sum() == entries.count(entry => entry < count)

  if count == 0 { return }
  (cell, amount) = (count - 1, item(partners, count - 1))
  dot_by_entries(sizes, partners, entries, cell)
  sum_of_equal(entries, cell, amount)
}

proof fn dot_counts_both_ways(sizes: [Int], partners: [Int], entries: [Int], axes: [Dimension]) {
  require is_histogram(sizes, entries),
    is_complete(partners, entries, axes),
    partners.size == sizes.size
  claim dot(sizes, partners, sizes.size) == count_reaching(entries, axes)
    and sizes.sum() == entries.size

  dot_by_entries(sizes, partners, entries, sizes.size)
}

// Summing along one axis.

spec fn line_total(table: [Int], first: Int, stride: Int, count: Int) -> Int {
  if count <= 0 {
    0
  } else {
    line_total(table, first, stride, count - 1) + item(table, first + (count - 1) * stride)
  }
}

proof fn line_by_totals(
  table: [Int],
  stride: Int,
  axis: Dimension,
  first: Int,
  own: Int,
  count: Int,
) {
  require own >= 0, count >= 0
  claim line_sum(table, stride, axis, first, own, count)
    == (if axis.below { line_total(table, first, stride, min(own, count)) } else { 0 })
      + (if axis.same and own < count { item(table, first + own * stride) } else { 0 })
      + (if axis.above and own < count {
        line_total(table, first, stride, count) - line_total(table, first, stride, own + 1)
      } else {
        0
      })

  decreases count

  if count > 0 { line_by_totals(table, stride, axis, first, own, count - 1) }
}

proof fn equal_changes_nothing(table: [Int], stride: Int, length: Int) {
  require stride >= 1, length >= 1
  claim is_summed(table, table, stride, dimension(length, :equal))

  prove every cell in 0..table.size {
    table[cell] == cell_sum(table, stride, dimension(length, :equal), cell)
  } by {
    own = place_of(cell, stride, length)
    line_by_totals(table, stride, dimension(length, :equal), cell - own * stride, own, length)
  }
}

spec fn is_on_line(cell: Int, first: Int, stride: Int, count: Int) -> Bool {
  stride >= 1 and cell >= first and (cell - first) % stride == 0 and (cell - first) / stride < count
}

// The first `count` cells of a line have their sums, and no other cell has changed.
spec fn is_line_spread(
  before: [Int],
  after: [Int],
  first: Int,
  stride: Int,
  length: Int,
  relation: Relation,
  count: Int,
) -> Bool {
  after.size == before.size and every cell, sum in after {
    sum
      == if is_on_line(cell, first, stride, count) {
        line_sum(
          before,
          stride,
          dimension(length, relation),
          first,
          (cell - first) / stride,
          length,
        )
      } else {
        before[cell]
      }
  }
}

spec fn is_done(cell: Int, stride: Int, length: Int, slab: Int, lines: Int) -> Bool {
  cell < slab or (stride >= 1 and cell < slab + stride * length and (cell - slab) % stride < lines)
}

// The slabs before this one have their sums, and so do its first lines.
spec fn is_spread(
  before: [Int],
  after: [Int],
  stride: Int,
  length: Int,
  relation: Relation,
  slab: Int,
  lines: Int,
) -> Bool {
  after.size == before.size and every cell, sum in after {
    sum
      == if is_done(cell, stride, length, slab, lines) {
        cell_sum(before, stride, dimension(length, relation), cell)
      } else {
        before[cell]
      }
  }
}

proof fn same_line(
  one: [Int],
  other: [Int],
  stride: Int,
  axis: Dimension,
  first: Int,
  own: Int,
  count: Int,
) {
  require every i in 0..count {
    item(one, first + i * stride) == item(other, first + i * stride)
  }

  claim line_sum(one, stride, axis, first, own, count)
    == line_sum(other, stride, axis, first, own, count)
  decreases count

  if count > 0 { same_line(one, other, stride, axis, first, own, count - 1) }
}

proof fn line_of_cell(cell: Int, stride: Int, length: Int, slab: Int, line: Int) {
  require 0 <= line < stride, length >= 1, slab >= 0, slab % (stride * length) == 0
  claim is_on_line(cell, slab + line, stride, length)
    == (is_done(cell, stride, length, slab, line + 1)
      and not is_done(cell, stride, length, slab, line))
  claim if is_on_line(cell, slab + line, stride, length) {
    place_of(cell, stride, length) == (cell - slab - line) / stride
      and cell - place_of(cell, stride, length) * stride == slab + line
  }

  if cell < slab { return }
  if is_on_line(cell, slab + line, stride, length) {
    divides_twice(cell, stride, length)
  } else if (cell - slab) % stride == line and cell < slab + stride * length {}
}

proof fn one_more_line(
  first: [Int],
  before: [Int],
  after: [Int],
  stride: Int,
  length: Int,
  relation: Relation,
  slab: Int,
  line: Int,
) {
  require 0 <= line < stride, length >= 1, slab >= 0, slab % (stride * length) == 0
  require is_spread(first, before, stride, length, relation, slab, line),
    is_line_spread(before, after, slab + line, stride, length, relation, length)
  claim is_spread(first, after, stride, length, relation, slab, line + 1)

  axis = dimension(length, relation)

  prove every cell in 0..after.size {
    after[cell]
      == if is_done(cell, stride, length, slab, line + 1) {
        cell_sum(first, stride, axis, cell)
      } else {
        first[cell]
      }
  } by {
    line_of_cell(cell, stride, length, slab, line)
    same_line(first, before, stride, axis, slab + line, place_of(cell, stride, length), length)
  }
}
