part of grids

// A row's band, counted from the end at which a pair's first row has to be the higher.
spec fn Axis.place(self, row: Int) -> Int {
  if @is_greater { @band_of(row) } else { @band_count - 1 - @band_of(row) }
}

spec fn running_sum(length: Int) -> Dimension {
  Dimension { length, below: true, same: true, above: false }
}

spec fn dimensions(axes: [Axis]) -> [Dimension] {
  axes.map(axis => running_sum(axis.band_count + 1))
}

// A row's cell, on the first `count` axes.
spec fn cell_of(axes: [Axis], count: Int, row: Int) -> Int {
  if not (0 < count <= axes.size) { return 0 }
  axes[count - 1].place(row) * volume(dimensions(axes)[..count - 1]) + cell_of(axes, count - 1, row)
}

spec fn one_step(axes: [Axis], count: Int) -> Int {
  if not (0 < count <= axes.size) { return 0 }
  volume(dimensions(axes)[..count - 1]) + one_step(axes, count - 1)
}

spec fn entries_of(axes: [Axis], row_count: Int) -> [Int] {
  range_list(0, row_count).map(row => cell_of(axes, axes.size, row) + one_step(axes, axes.size))
}

spec fn are_strides(strides: [Size], axes: [Dimension], count: Int) -> Bool {
  0 <= count <= axes.size
    and strides.size == count + 1
    and every i, stride in strides { stride == volume(axes[..i]) }
}

proof fn reaches_lower_bands(axes: [Axis], count: Int, first: Int, second: Int) {
  require 0 <= count <= axes.size

  spec (cell, entry) =
    (cell_of(axes, count, first), cell_of(axes, count, second) + one_step(axes, count))
  claim reaches(dimensions(axes)[..count], cell, entry)
    == every i in 0..count { axes[i].is_band_ahead(first, second) }
  claim 0 <= cell < volume(dimensions(axes)[..count])
    and 0 <= entry < volume(dimensions(axes)[..count])

  if count == 0 { return }
  (axis, all) = (axes[count - 1], dimensions(axes))
  reaches_lower_bands(axes, count - 1, first, second)
  reaches_last(
    all[..count - 1],
    all[count - 1],
    axis.place(first),
    cell_of(axes, count - 1, first),
    axis.place(second) + 1,
    cell_of(axes, count - 1, second) + one_step(axes, count - 1),
  )
}

proof fn counts_lower_bands(axes: [Axis], row_count: Int, below: [Int], first: Int) {
  require is_complete(below, entries_of(axes, row_count), dimensions(axes)),
    below.size == volume(dimensions(axes))
  claim item(below, cell_of(axes, axes.size, first))
    == range_list(0, row_count).count(second => is_ahead(axes, axes.size, first, second))

  cell = cell_of(axes, axes.size, first)
  reaches_lower_bands(axes, axes.size, first, 0)
  prove every second in 0..row_count {
    reaches(dimensions(axes), cell, cell_of(axes, axes.size, second) + one_step(axes, axes.size))
      == is_ahead(axes, axes.size, first, second)
  } by {
    reaches_lower_bands(axes, axes.size, first, second)
  }
}

// Each cell before `end` has gained the new value of the cell that's one place before it.
spec fn is_running(before: [u32], after: [u32], stride: Int, span: Int, end: Int) -> Bool {
  after.size == before.size and stride >= 1 and span >= 1 and every cell, sum in after {
    sum
      == before[cell]
        + if cell < end and cell % span >= stride { item(after, cell - stride) } else { 0 }
  }
}

proof fn line_runs(
  before: [u32],
  after: [u32],
  stride: Int,
  length: Int,
  slab: Int,
  offset: Int,
  own: Int,
  count: Int,
) {
  require is_running(before, after, stride, stride * length, before.size),
    slab >= 0,
    slab % (stride * length) == 0
  require 0 <= offset < stride,
    0 <= own < length,
    1 <= count <= length,
    slab + offset + own * stride < before.size
  claim line_sum(before, stride, running_sum(length), slab + offset, own, count)
    == item(after, slab + offset + min(own, count - 1) * stride)
  decreases count

  if count > 1 {
    line_runs(before, after, stride, length, slab, offset, own, count - 1)
  }
}

proof fn running_is_summed(before: [u32], after: [u32], stride: Int, length: Int) {
  require is_running(before, after, stride, stride * length, before.size), length >= 1
  claim is_summed(before, after, stride, running_sum(length))

  prove every cell in 0..after.size {
    after[cell] == cell_sum(before, stride, running_sum(length), cell)
  } by {
    (span, own) = (stride * length, place_of(cell, stride, length))
    line_runs(before, after, stride, length, cell / span * span, cell % stride, own, length)
  }
}

// The rest is about bands and strips.

// Where a key's rows begin, once they're sorted.
spec fn offset(sizes: [u32], key: Int) -> Int {
  claim result >= 0

  if 0 < key <= sizes.size { offset(sizes, key - 1) + sizes[key - 1] } else { 0 }
}

proof fn offsets_rise(sizes: [u32]) {
  claim every high in 0..=sizes.size {
    every low in 0..=high { offset(sizes, low) <= offset(sizes, high) }
  }
}

spec fn count_used(sizes: [u32], low: Int, high: Int) -> Int {
  claim result >= 0
  decreases high - low

  if 0 <= low < high <= sizes.size {
    count_used(sizes, low, high - 1) + Int(sizes[high - 1] > 0)
  } else {
    0
  }
}

proof fn two_are_used(sizes: [u32], low: Int, high: Int, one: Int, other: Int) {
  require 0 <= low <= one <= other < high <= sizes.size, sizes[one] > 0, sizes[other] > 0
  claim count_used(sizes, low, high) >= 1 + Int(one != other)
  decreases high - low

  if other < high - 1 {
    two_are_used(sizes, low, high - 1, one, other)
  } else if one < other {
    two_are_used(sizes, low, high - 1, one, one)
  }
}

spec fn is_cut(sizes: [u32], band_of: [u32], index: Int, band: Band) -> Bool {
  (low, high) = band.keys
  low <= high <= sizes.size
    and band.start == offset(sizes, low)
    and band.end == offset(sizes, high)
    and band.is_mixed == (count_used(sizes, low, high) > 1)
    and every key, own in band_of { (own == index) == (low <= key < high) }
}

spec fn are_cuts(sizes: [u32], cuts: [Band], band_of: [u32]) -> Bool {
  band_of.size == sizes.size
    and (every index in band_of { index < cuts.size })
    and (every index, band in cuts { is_cut(sizes, band_of, index, band) })
    and every later in 0..band_of.size {
      every earlier in 0..later { band_of[earlier] <= band_of[later] }
    }
}

spec fn Banding.is_for(self, keys: Codes) -> Bool {
  keys.has_histogram(@sizes)
    and are_cuts(@sizes, @cuts, @band_of)
    and every row in 0..keys.size() { @bands.code(row) == @band_of[keys.code(row)] }
}

spec fn is_sorted_order(keys: Codes, sizes: [u32], order: [u32]) -> Bool {
  order.size == offset(sizes, sizes.size) and every key in 0..sizes.size {
    (start, end) = (offset(sizes, key), offset(sizes, key + 1))
    start <= end <= order.size and order[start..end] == rows_with(keys, key, keys.size())
  }
}

spec fn rows_between(keys: Codes, low: Int, high: Int) -> [Int] {
  range_list(0, keys.size()).filter(row => low <= keys.code(row) < high)
}

// A stretch of the order has the rows of some keys, sorted.
proof fn stretch_of_keys(keys: Codes, sizes: [u32], order: [u32], low: Int, high: Int) {
  require is_sorted_order(keys, sizes, order), 0 <= low <= high <= sizes.size

  spec (start, end) = (offset(sizes, low), offset(sizes, high))
  claim start <= end <= order.size
  claim is_permutation(as_ints(order[start..end]), rows_between(keys, low, high))
  claim every at in start..end { order[at] < keys.size() and keys.code(order[at]) < high }
  claim every later in start..end {
    every earlier in start..later { keys.code(order[earlier]) <= keys.code(order[later]) }
  }

  decreases high - low

  if low == high { return }
  stretch_of_keys(keys, sizes, order, low, high - 1)
  (middle, last) = (offset(sizes, high - 1), rows_with(keys, high - 1, keys.size()))

  prove as_ints(order[start..end]) == as_ints(order[start..middle]) + last
}

spec fn as_ints(rows: [Int]) -> [Int] { rows }

proof fn bands_follow_keys(axis: Axis, first: Int, second: Int) {
  require 0 <= first < axis.keys.size(), 0 <= second < axis.keys.size()
  claim axis.is_band_ahead(first, second)
    == (axis.is_key_ahead(first, second) and axis.band_of(first) != axis.band_of(second))
  claim if axis.is_key_ahead(first, second) and axis.band_of(first) == axis.band_of(second) {
    axis.banding is some(banding) and banding.cuts[axis.band_of(first)].is_mixed
  }

  if axis.banding is some(banding) {
    (one, other) = (axis.keys.code(first), axis.keys.code(second))
    prove range_list(0, axis.keys.size())[first] == first
      and range_list(0, axis.keys.size())[second] == second
    if axis.band_of(first) == axis.band_of(second) {
      (low, high) = banding.cuts[axis.band_of(first)].keys
      two_are_used(banding.sizes, low, high, min(one, other), max(one, other))
    }
  }
}

spec fn is_in_strips(
  axes: [Axis],
  index: Int,
  from: Int,
  to: Int,
  first: Int,
  second: Int,
) -> Bool {
  0 <= index < axes.size
    and from <= axes[index].band_of(first) < to
    and axes[index].band_of(first) == axes[index].band_of(second)
    and is_ahead(axes, index, first, second)
}

// The pairs in the first `count` strips of an axis.
spec fn count_in_strips(axes: [Axis], index: Int, count: Int) -> Int {
  if not (0 <= index < axes.size) { return 0 }
  count_both_ways(
    range_list(0, axes[index].keys.size()),
    (first, second) => is_in_strips(axes, index, 0, count, first, second),
  )
}

proof fn no_strips_yet(axes: [Axis], index: Int) {
  require 0 <= index < axes.size
  claim count_in_strips(axes, index, 0) == 0
}

proof fn strips_are_the_difference(axes: [Axis], index: Int) {
  require 0 <= index < axes.size

  spec (own, size) = (axes[index], axes[index].keys.size())
  spec count = count_in_strips(axes, index, own.band_count)
  claim count_ahead(axes, index, size) == count_ahead(axes, index + 1, size) + count
  claim count == 0 or (own.banding is some(banding) and banding.cuts.any(band => band.is_mixed))

  band_count = own.band_count
  prove every first in 0..size {
    every second in 0..size {
      is_in = is_in_strips(axes, index, 0, band_count, first, second)
      Int(is_ahead(axes, index, first, second))
          == Int(is_ahead(axes, index + 1, first, second)) + Int(is_in)
        and (not is_in
          or (own.banding is some(banding) and banding.cuts.any(band => band.is_mixed)))
    }
  } by {
    bands_follow_keys(own, first, second)
  }

  if not (own.banding is some(banding) and banding.cuts.any(band => band.is_mixed)) {
    both_none(range_list(0, size), (a, b) => is_in_strips(axes, index, 0, band_count, a, b))
  }
}

proof fn settling_leaves_fewer(axes: [Axis], index: Int, row_count: Int) {
  require 0 <= index <= axes.size, every axis in axes { axis.keys.size() == row_count }
  claim count_ahead(axes, axes.size, row_count) <= count_ahead(axes, index, row_count)
  decreases axes.size - index

  if index < axes.size {
    settling_leaves_fewer(axes, index + 1, row_count)
    strips_are_the_difference(axes, index)
  }
}

spec fn are_orderings(
  axes: [Axis],
  index: Int,
  order: [u32],
  others: [Ordering],
  count: Int,
) -> Bool {
  0 <= index < axes.size
    and 0 <= count <= axes.size
    and others.size == count - Int(count > index)
    and every at, other in others {
      axis = axes[at + Int(at >= index)]
      other.rises == (axis.is_greater == axes[index].is_greater) and every place, row in order {
        other.codes.code(place) == if at < index { axis.band_of(row) } else { axis.keys.code(row) }
      }
    }
}

spec fn is_later_ahead(
  axes: [Axis],
  index: Int,
  is_greater: Bool,
  earlier: Int,
  later: Int,
) -> Bool {
  if is_greater {
    is_ahead(axes, index, later, earlier)
  } else {
    is_ahead(axes, index, earlier, later)
  }
}

proof fn match_is_ahead(
  axes: [Axis],
  index: Int,
  order: [u32],
  keys: Codes,
  others: [Ordering],
  earlier: Int,
  later: Int,
) {
  require are_orderings(axes, index, order, others, axes.size),
    0 <= earlier < order.size,
    0 <= later < order.size
  require every place, row in order { keys.code(place) == axes[index].keys.code(row) }
  claim strips.is_match(keys, others, earlier, later)
    == is_later_ahead(axes, index, axes[index].is_greater, order[earlier], order[later])

  (first, second) = if axes[index].is_greater {
    (order[later], order[earlier])
  } else {
    (order[earlier], order[later])
  }

  prove every i in index + 1..axes.size {
    others[i - 1].holds(earlier, later) == axes[i].is_key_ahead(first, second)
  }
}

proof fn strip_has_its_band(
  axes: [Axis],
  index: Int,
  order: [u32],
  keys: Codes,
  others: [Ordering],
  start: Int,
  end: Int,
  rows: [Int],
) {
  require are_orderings(axes, index, order, others, axes.size), 0 <= start <= end <= order.size
  require every place, row in order { keys.code(place) == axes[index].keys.code(row) }
  require is_permutation(as_ints(order[start..end]), rows)
  claim count_both_ways(range_list(start, end), (a, b) => strips.is_match(keys, others, a, b))
    == count_both_ways(rows, (a, b) => is_ahead(axes, index, a, b))

  is_greater = axes[index].is_greater
  prove every earlier in start..end {
    every later in start..end {
      strips.is_match(keys, others, earlier, later)
        == is_later_ahead(axes, index, is_greater, order[earlier], order[later])
    }
  } by {
    match_is_ahead(axes, index, order, keys, others, earlier, later)
  }

  both_replaced(
    range_list(start, end),
    as_ints(order[start..end]),
    (a, b) => strips.is_match(keys, others, a, b),
    (a, b) => is_later_ahead(axes, index, is_greater, a, b),
  )
  both_permuted(
    as_ints(order[start..end]),
    rows,
    (a, b) => is_later_ahead(axes, index, is_greater, a, b),
  )
  if is_greater {
    both_swapped(rows, (a, b) => is_ahead(axes, index, a, b))
    both_same(
      rows,
      (a, b) => is_later_ahead(axes, index, is_greater, a, b),
      (a, b) => is_ahead(axes, index, b, a),
    )
  } else {
    both_same(
      rows,
      (a, b) => is_later_ahead(axes, index, is_greater, a, b),
      (a, b) => is_ahead(axes, index, a, b),
    )
  }
}

proof fn next_strip(
  axes: [Axis],
  index: Int,
  banding: Banding,
  done: Int,
  order: [u32],
  keys: Codes,
  others: [Ordering],
) {
  require are_orderings(axes, index, order, others, axes.size),
    identical(axes[index].banding, some(banding)),
    0 <= done < banding.cuts.size
  require is_sorted_order(axes[index].keys, banding.sizes, order)
  require every place, row in order { keys.code(place) == axes[index].keys.code(row) }

  spec band = banding.cuts[done]
  claim strips.is_sorted_between(keys, band.start, band.end)
  claim count_in_strips(axes, index, done + 1)
    == count_in_strips(axes, index, done)
      + if band.is_mixed {
        count_both_ways(
          range_list(band.start, band.end),
          (a, b) => strips.is_match(keys, others, a, b),
        )
      } else {
        0
      }

  (own, (low, high)) = (axes[index], band.keys)
  stretch_of_keys(own.keys, banding.sizes, order, low, high)
  strips_add_up(axes, index, done)
  if band.is_mixed {
    strip_has_its_band(
      axes,
      index,
      order,
      keys,
      others,
      band.start,
      band.end,
      rows_between(own.keys, low, high),
    )
    band_has_its_keys(axes, index, done, low, high)
  } else {
    unmixed_has_no_pairs(axes, index, done)
  }
}

spec fn count_in_strip(axes: [Axis], index: Int, band: Int) -> Int {
  if not (0 <= index < axes.size) { return 0 }
  count_both_ways(
    range_list(0, axes[index].keys.size()),
    (a, b) => is_in_strips(axes, index, band, band + 1, a, b),
  )
}

proof fn strips_add_up(axes: [Axis], index: Int, done: Int) {
  require 0 <= index < axes.size, done >= 0
  claim count_in_strips(axes, index, done + 1)
    == count_in_strips(axes, index, done) + count_in_strip(axes, index, done)

  count = done + 1
  both_split(
    range_list(0, axes[index].keys.size()),
    (a, b) => is_in_strips(axes, index, 0, count, a, b),
    (a, b) => is_in_strips(axes, index, 0, done, a, b),
    (a, b) => is_in_strips(axes, index, done, done + 1, a, b),
  )
}

proof fn band_has_its_keys(axes: [Axis], index: Int, band: Int, low: Int, high: Int) {
  require 0 <= index < axes.size
  require every row in 0..axes[index].keys.size() {
    (low <= axes[index].keys.code(row) < high) == (axes[index].band_of(row) == band)
  }

  claim count_in_strip(axes, index, band) == count_both_ways(
    rows_between(axes[index].keys, low, high),
    (a, b) => is_ahead(axes, index, a, b),
  )

  keys = axes[index].keys
  both_within(
    range_list(0, keys.size()),
    row => low <= keys.code(row) < high,
    (a, b) => is_ahead(axes, index, a, b),
    (a, b) => is_in_strips(axes, index, band, band + 1, a, b),
  )
}

proof fn unmixed_has_no_pairs(axes: [Axis], index: Int, band: Int) {
  require 0 <= index < axes.size,
    axes[index].banding is some(banding)
      and 0 <= band < banding.cuts.size
      and not banding.cuts[band].is_mixed
  claim count_in_strip(axes, index, band) == 0

  all = range_list(0, axes[index].keys.size())
  prove every a in all {
    every b in all { not is_in_strips(axes, index, band, band + 1, a, b) }
  } by {
    bands_follow_keys(axes[index], a, b)
  }
}

spec fn Axis.stands_for(self, columns: [Column], term: Term, rows: [u32]) -> Bool {
  every a, first in rows {
    every b, second in rows {
      @is_key_ahead(a, b) == term_holds(columns, term, first, second)
    }
  }
}

proof fn axes_stand_for_terms(
  columns: [Column],
  orders: [Term],
  terms: [Term],
  rows: [u32],
  axes: [Axis],
) {
  require is_permutation(orders, terms),
    orders.size > 0,
    orders[0].relation.is_order(),
    axes.size == terms.size
  require every i, axis in axes { axis.stands_for(columns, terms[i], rows) }
  claim count_ahead(axes, 0, rows.size) == count_among(columns, orders, rows)

  both_replaced(
    range_list(0, rows.size),
    rows,
    (a, b) => is_ahead(axes, 0, a, b),
    (a, b) => holds(columns, orders, a, b),
  )
  orders_go_one_way(columns, orders, rows)
}
