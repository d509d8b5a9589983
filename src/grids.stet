// Counts the pairs among many rows that match a pattern of orders. Each column's values are cut
// into bands, which makes a grid of the rows. Two rows that share a band in some column are
// compared by SIMD, in that band's strip. For any other two, every bit of the tile between their
// cells would be the same, so those tiles are counted by their sizes.
import ./codes { Codes, more_rows_with, rows_with }
import ./columns { Column }
import ./double_loop {
  both_none, both_permuted, both_replaced, both_same, both_split, both_swapped, both_within,
  code_at, count_among, count_both_ways, holds, orders_go_one_way, term_holds,
}
import ./patterns { Term }
import ./proofs/lattice {
  Dimension, cell_sum, histogram_tallies, is_complete, is_histogram, is_summed, item, line_sum,
  place_of, reaches, reaches_last, sums_next_axis, tallies, volume, volume_grows,
}
import ./strips { Ordering }

part proofs/grids

// One column of the pattern, in the rows that are being counted. A column with few values needs no
// more than its keys, since each is a band.
type Axis { keys: Codes, is_greater: Bool, band_count: Size, banding: Banding? }
  claim @band_count >= 1 and @bands_size() == @keys.size()
  claim @banding is not none or every row in 0..@keys.size() { @keys.code(row) < @band_count }
  claim if @banding is some(banding) { banding.cuts.size == @band_count and banding.is_for(@keys) }

type Banding {
  sizes: List<u32>,  // How many rows have each key.
  cuts: List<Band>,
  bands: Codes,                   // Each row's band.
  band_of: ProofOnly<List<u32>>,  // Each key's band.
}

fn Axis.bands(self) -> read Codes {
  if @banding is some(banding) { banding.bands } else { @keys }
}

spec fn Axis.bands_size(self) -> Int {
  if @banding is some(banding) { banding.bands.size() } else { @keys.size() }
}

spec fn Axis.band_of(self, row: Int) -> Int {
  if @banding is some(banding) { banding.bands.code(row) } else { @keys.code(row) }
}

spec fn Axis.is_key_ahead(self, first: Int, second: Int) -> Bool {
  if @is_greater {
    @keys.code(first) > @keys.code(second)
  } else {
    @keys.code(first) < @keys.code(second)
  }
}

spec fn Axis.is_band_ahead(self, first: Int, second: Int) -> Bool {
  if @is_greater { @band_of(first) > @band_of(second) } else { @band_of(first) < @band_of(second) }
}

// The two rows match in this order, and share no band on the first `settled` axes.
spec fn is_ahead(axes: [Axis], settled: Int, first: Int, second: Int) -> Bool {
  every i, axis in axes {
    if i < settled { axis.is_band_ahead(first, second) } else { axis.is_key_ahead(first, second) }
  }
}

spec fn count_ahead(axes: [Axis], settled: Int, row_count: Int) -> Int {
  count_both_ways(
    range_list(0, row_count),
    (first, second) => is_ahead(axes, settled, first, second),
  )
}

// A stretch of the rows in order of key. A band isn't mixed if all its rows have the same key.
data Band { start: Size, end: Size, is_mixed: Bool, keys: ProofOnly<(Size, Size)> }

// Cuts the keys into bands of at most `height` rows, apart from a key that has more by itself.
// Returns the bands, and the band of each key.
fn cut_bands(sizes: [u32], height: Int) -> (List<Band>, List<u32>) {
  claim result.0.size >= 1 and are_cuts(sizes, result.0, result.1)

  var bands = List<Band>(), band_of = List.filled(sizes.size, u32(0))
  var start: Size = 0, end: Size = 0, key_count = 0
  spec var low = 0
  for key, size in sizes {
    invariant 0 <= low <= key and start == offset(sizes, low) and end == offset(sizes, key)
    invariant key_count == count_used(sizes, low, key)
    invariant every k in 0..key {
      band_of[k] <= bands.size and (band_of[k] == bands.size) == (k >= low)
    }

    invariant every b, band in bands {
      band.keys.1 <= low and is_cut(sizes, band_of[..key], b, band)
    }

    invariant every later in 0..key {
      every earlier in 0..later { band_of[earlier] <= band_of[later] }
    }

    if end + size - start > height and size > 0 and key_count > 0 {
      bands.push(Band { start, end, is_mixed: key_count > 1, keys: proof_only((low, key)) })
      spec low = key
      (start, key_count) = (end, 0)
    }

    band_of[key] = u32(bands.size)
    end += size
    key_count += Int(size > 0)
  }

  bands.push(Band { start, end, is_mixed: key_count > 1, keys: proof_only((low, sizes.size)) })
  (bands, band_of)
}

// With so few values, each can have a band of its own, and no strips are needed.
fn has_few_values(column: Column, row_count: Size, height: Int) -> Bool {
  height < row_count and column.distinct_count < 4 * row_count / height
}

// Lower bands make the strips cheaper, and the grid dearer and larger. This is about where they
// balance.
const cells_per_row = 1.5

fn band_height(columns: [Column], orders: [Term], row_count: Size, least: Int) -> Int {
  var height = least
  while height < row_count {
    var cells = 1.0
    for term in orders {
      column = columns[term.column]
      is_exact = has_few_values(column, row_count, height)
      cells *= F64(1 + (if is_exact { column.distinct_count } else { row_count.ceil_div(height) }))
    }

    if cells <= F64(row_count) * cells_per_row { break }
    height += height.ceil_div(4)
  }

  height
}

fn Axis.new(column: Column, term: Term, rows: [u32], height: Int) -> Axis {
  claim result.keys.size() == rows.size and result.is_greater == (term.relation == :greater)
  claim every a, first in rows {
    every b, second in rows {
      (result.keys.code(a) < result.keys.code(b))
        == (column.codes.code(first) < column.codes.code(second))
    }
  }

  var keys = column.codes.gathered(rows, rows.size), key_count = column.distinct_count + 1
  is_greater = term.relation == :greater
  if has_few_values(column, rows.size, height) {
    return Axis { keys, is_greater, band_count: key_count, banding: none }
  }

  if key_count > 16 * rows.size { (keys, key_count) = (renumbered(keys), rows.size) }
  sizes = keys.histogram(key_count)
  (cuts, band_of) = cut_bands(sizes, height)
  bands = keys.translated(band_of, rows.size)
  Axis {
    keys,
    is_greater,
    band_count: cuts.size,
    banding: Banding { sizes, cuts, bands, band_of: proof_only(band_of) },
  }
}

// Returns keys that are in the same order, and are below their own number.
fn renumbered(keys: Codes) -> Codes {
  claim result.size() == keys.size()
  claim every a in 0..keys.size() {
    every b in 0..keys.size() {
      (result.code(a) < result.code(b)) == (keys.code(a) < keys.code(b))
    }
  }

  var order = List.filled_by(keys.size(), i => (keys.at(i), u32(i)))
  order.sort_by_int(((key, _)) => key)

  var numbers = List.filled(order.size, u32(0)), number: u32 = 0, out = Codes(0, 0)
  for i, (key, at) in order {
    invariant every a in 0..i {
      numbers[order[a].1] <= number
        and (numbers[order[a].1] == number) == (order[a].0 == order[i - 1].0)
    }

    invariant every a in 0..i {
      every b in 0..i {
        (numbers[order[a].1] < numbers[order[b].1]) == (order[a].0 < order[b].0)
      }
    }

    number += u32(Int(i > 0 and key != order[i - 1].0))
    numbers[at] = number
  }

  out.extend(numbers, number)
  out
}

// Returns the positions of the rows in order of key.
fn sorted_order(keys: Codes, sizes: [u32]) -> List<u32> {
  proved require keys.has_histogram(sizes)
  claim is_sorted_order(keys, sizes, result)

  var next = List.filled(sizes.size, u32(0)), total: u32 = 0
  for key, size in sizes {
    invariant total == offset(sizes, key) and every k in 0..key { next[k] == offset(sizes, k) }

    (next[key], total) = (total, total + size)
  }

  var order = List.filled(total, u32(0))
  proof offsets_rise(sizes)
  keys.each((at, key) => {
    invariant every each in 0..sizes.size {
      placed = rows_with(keys, each, at)
      next[each] == offset(sizes, each) + placed.size
        and next[each] <= offset(sizes, each + 1)
        and every k, row in placed { order[offset(sizes, each) + k] == row }
    }

    proof more_rows_with(keys, key, at + 1, keys.size())
    order[next[key]] = u32(at)
    next[key] += 1
  })

  order
}

// Returns how many pairs of the rows match all the orders, or else some number that's over `limit`.
// Every row has a value in their columns. Unless `partners` is empty, each row has an entry there,
// which gains the number of its pairs. Bands have about `least_height` rows or more.
pub fn count_ordered(
  columns: [Column],
  orders: [Term],
  rows: [u32],
  limit: Int,
  edit partners: [u32],
  least_height: Int = 128,
) -> Int {
  require not orders.is_empty()
  spec exact = count_among(columns, orders, rows)
  claim if are_known_orders(columns, orders, rows) { result == exact or limit < result <= exact }

  axes = axes_for(columns, orders, rows, band_height(columns, orders, rows.size, least_height))
  var total = count_settled(axes, rows.size, edit partners)
  for index in 0..axes.size {
    invariant total
      == count_ahead(axes, axes.size, rows.size)
        + count_ahead(axes, 0, rows.size)
        - count_ahead(axes, index, rows.size)

    proof settling_leaves_fewer(axes, index, rows.size)
    if total > limit { break }
    total += count_strips(axes, index, edit partners)
  }

  total
}

pub spec fn are_known_orders(columns: [Column], orders: [Term], rows: [u32]) -> Bool {
  every term in orders {
    term.relation.is_order() and every row in rows { code_at(columns, term.column, row) != 0 }
  }
}

fn axes_for(columns: [Column], orders: [Term], rows: [u32], height: Int) -> List<Axis> {
  claim result.size == orders.size and every axis in result { axis.keys.size() == rows.size }
  claim if not orders.is_empty() and are_known_orders(columns, orders, rows) {
    count_ahead(result, 0, rows.size) == count_among(columns, orders, rows)
  }

  terms = orders.sorted_by(term => -columns[term.column].distinct_count)
  var axes = List<Axis>()
  for term in terms { axes.push(Axis(columns[term.column], term, rows, height)) }
  proof if not orders.is_empty() and are_known_orders(columns, orders, rows) {
    axes_stand_for_terms(columns, orders, terms, rows, axes)
  }

  axes
}

// Counts the pairs that share a band on this axis, and on no earlier one.
fn count_strips(axes: [Axis], index: Size, edit partners: [u32]) -> Int {
  proved require index < axes.size
  spec row_count = axes[index].keys.size()
  claim result == count_ahead(axes, index, row_count) - count_ahead(axes, index + 1, row_count)

  own = axes[index]
  proof strips_are_the_difference(axes, index)
  banding = own.banding else return 0
  if not banding.cuts.any(band => band.is_mixed) { return 0 }
  order = sorted_order(own.keys, banding.sizes)
  padded_size = order.size + strips.padding
  keys = own.keys.gathered(order, padded_size)
  others = orderings(axes, index, order, padded_size)
  var counts = List.filled(if partners.is_empty() { 0 } else { padded_size }, u32(0))
  var counter = strips.Counter(), total = 0
  proof no_strips_yet(axes, index)
  for done, band in banding.cuts {
    invariant total == count_in_strips(axes, index, done)

    proof next_strip(axes, index, banding, done, order, keys, others)
    if band.is_mixed {
      total += counter.count(keys, others, band.start, band.end, edit counts)
    }
  }

  if not partners.is_empty() {
    for i, at in order { partners[at] += counts[i] }
  }

  total
}

// Returns the other axes in this one's order. Earlier ones are compared by their bands.
fn orderings(axes: [Axis], index: Size, order: [u32], padded_size: Size) -> List<Ordering> {
  proved require index < axes.size
  claim are_orderings(axes, index, order, result, axes.size)

  var others = List<Ordering>()
  for i, axis in axes {
    if i == index { continue }
    codes = if i < index {
      axis.bands().gathered(order, padded_size)
    } else {
      axis.keys.gathered(order, padded_size)
    }

    others.push(Ordering { codes, rises: axis.is_greater == axes[index].is_greater })
  }

  others
}

// Counts the pairs that share no band, from a table of how many rows are below each cell of the
// grid on every axis. Each axis has a spare place, since a row is entered a step above its cell.
simd fn count_settled(axes: [Axis], row_count: Size, edit partners: [u32]) -> Int {
  proved require axes.size >= 1, every axis in axes { axis.keys.size() == row_count }
  claim result == count_ahead(axes, axes.size, row_count)

  if axes.any(axis => axis.band_count == 1) {
    prove every first in 0..row_count {
      range_list(0, row_count).count(second => is_ahead(axes, axes.size, first, second)) == 0
    }

    return 0
  }

  (cells, strides) = place_in_cells(axes, row_count)
  cell_count = strides[strides.size - 1]
  step = strides.sum() - cell_count
  spec entries = entries_of(axes, row_count)
  var below = List.filled(cell_count, u32(0)), total = 0
  for done, cell in cells {
    invariant is_histogram(below, entries[..done])

    below[cell + step] += 1
  }

  prove entries[..row_count] == entries and dimensions(axes)[..axes.size] == dimensions(axes)
  accumulate(edit below, strides, proof_only(dimensions(axes)), proof_only(entries))
  for done, cell in cells {
    invariant total == range_list(0, done).sum(
      first => range_list(0, row_count).count(second => is_ahead(axes, axes.size, first, second))
    )

    proof counts_lower_bands(axes, row_count, below, done)
    total += below[cell]
  }

  if partners.is_empty() { return total }

  // The rows above a cell are those below it when the grid is turned around.
  for i, cell in cells { partners[i] += below[cell] }
  below.fill(0)
  for cell in cells { below[cell_count - 1 - cell] += 1 }
  accumulate(edit below, strides, proof_only(dimensions(axes)), proof_only([]))
  for i, cell in cells { partners[i] += below[cell_count - 1 - step - cell] }
  total
}

// Returns each row's cell, and how far apart cells are on each axis, followed by their number.
inline fn place_in_cells(axes: [Axis], row_count: Size) -> (List<u32>, List<Size>) {
  proved require every axis in axes { axis.keys.size() == row_count }
  claim result.0.size == row_count
    and every row, cell in result.0 { cell == cell_of(axes, axes.size, row) }
  claim are_strides(result.1, dimensions(axes), axes.size)
  claim result.1.sum() == one_step(axes, axes.size) + result.1[axes.size]

  var cells = List.filled(row_count, u32(0)), strides: List<Size> = [1]
  for done, axis in axes {
    invariant are_strides(strides, dimensions(axes), done)
      and strides.sum() == one_step(axes, done) + strides[done]

    stride = strides[strides.size - 1]
    strides.push(stride * (axis.band_count + 1))
    axis.add_places(u32(stride), edit cells)
  }

  (cells, strides)
}

inline fn Axis.add_places(self, stride: u32, edit cells: [u32]) {
  proved require cells.size == @keys.size()
  claim every row, cell in cells { cell == (old cells)[row] + @place(row) * stride }

  last = u32(@band_count - 1)
  if @is_greater {
    @bands().each((i, band) => { cells[i] += stride * band })
  } else {
    @bands().each((i, band) => { cells[i] += stride * (last - band) })
  }
}

// Sets each cell to the sum of those that are at or below it on every axis.
simd fn accumulate(
  edit table: [u32],
  strides: [Size],
  axes: ProofOnly<List<Dimension>>,
  entries: ProofOnly<List<Int>>,
) {
  proved require axes.size >= 1, are_strides(strides, axes, axes.size), table.size == volume(axes)
  proved require every axis in axes { axis.length >= 1 and axis == running_sum(axis.length) }
  claim if is_histogram(old table, entries) { is_complete(table, entries, axes) }

  proof if is_histogram(table, entries) { histogram_tallies(table, entries, axes) }
  for axis in 0..strides.size - 1 {
    // A cell has the rows that are at or below it on the axes so far, and level with it on the
    // rest.
    invariant not is_histogram(old table, entries) or tallies(table, entries, axes[..axis])

    spec before = table
    proof volume_grows(axes, axis)
    if axis == 0 {
      add_along_lines(edit table, strides[1])
    } else {
      add_across_lines(edit table, strides[axis], strides[axis + 1])
    }

    proof running_is_summed(before, table, strides[axis], axes[axis].length)
    proof if is_histogram(old table, entries) { sums_next_axis(before, table, entries, axes, axis) }
  }
}

inline fn add_along_lines(edit table: [u32], length: Size) {
  proved require length >= 1
  claim is_running(old table, table, 1, length, table.size)

  for start in 0..table.size by length {
    invariant start % length == 0 and is_running(old table, table, 1, length, start)

    var running = 0
    for k, edit cell in table[start..start + length] {
      invariant is_running(old table, table, 1, length, start + k)
      invariant running == if k == 0 { 0 } else { table[start + k - 1] }

      running += cell
      cell = u32(running)
    }
  }
}

inline fn add_across_lines(edit table: [u32], stride: Size, span: Size) {
  proved require 1 <= stride <= span, span % stride == 0
  claim is_running(old table, table, stride, span, table.size)

  for slab in 0..table.size by span {
    invariant slab % span == 0 and is_running(old table, table, stride, span, slab)

    prove every cell in slab..slab + span { cell % span == cell - slab }

    for start in slab + stride..slab + span by stride {
      invariant (start - slab) % stride == 0
        and start <= slab + span
        and is_running(old table, table, stride, span, start)

      add_to(table[start - stride..start], edit table[start..start + stride])
    }
  }
}

inline fn add_to(from: [u32], edit to: [u32]) {
  require from.size == to.size
  claim every k, sum in to { sum == (old to)[k] + from[k] }

  for k in 0..to.size { to[k] += from[k] }
}
