part of grids

// A row's band, counted from the end at which a pair's first row has to be the higher.
spec fn Axis.place(self, row: Int) -> Int {
  if @is_greater { @band_of(row) } else { @band_count - 1 - @band_of(row) }
}

spec fn running_sum(length: Int) -> Dimension {
  Dimension { length, below: true, same: true, above: false }
}

spec fn dimensions(axes: [Axis]) -> [Dimension] {
  axes.map(axis => running_sum(axis.band_count + 1))
}

// A row's cell, on the first `count` axes.
spec fn cell_of(axes: [Axis], count: Int, row: Int) -> Int {
  if not (0 < count <= axes.size) { return 0 }
  axes[count - 1].place(row) * volume(dimensions(axes)[..count - 1]) + cell_of(axes, count - 1, row)
}

spec fn one_step(axes: [Axis], count: Int) -> Int {
  if not (0 < count <= axes.size) { return 0 }
  volume(dimensions(axes)[..count - 1]) + one_step(axes, count - 1)
}

spec fn entries_of(axes: [Axis], row_count: Int) -> [Int] {
  range_list(0, row_count).map(row => cell_of(axes, axes.size, row) + one_step(axes, axes.size))
}

spec fn are_strides(strides: [Size], axes: [Dimension], count: Int) -> Bool {
  0 <= count <= axes.size
    and strides.size == count + 1
    and every i, stride in strides { stride == volume(axes[..i]) }
}

proof fn reaches_lower_bands(axes: [Axis], count: Int, first: Int, second: Int) {
  require 0 <= count <= axes.size

  spec (cell, entry) =
    (cell_of(axes, count, first), cell_of(axes, count, second) + one_step(axes, count))
  claim reaches(dimensions(axes)[..count], cell, entry)
    == every i in 0..count { axes[i].is_band_ahead(first, second) }
  claim 0 <= cell < volume(dimensions(axes)[..count])
    and 0 <= entry < volume(dimensions(axes)[..count])

  if count == 0 { return }
  (axis, all) = (axes[count - 1], dimensions(axes))
  reaches_lower_bands(axes, count - 1, first, second)
  volume_grows(all, count - 1)
  reaches_last(
    all[..count - 1],
    all[count - 1],
    axis.place(first),
    cell_of(axes, count - 1, first),
    axis.place(second) + 1,
    cell_of(axes, count - 1, second) + one_step(axes, count - 1),
  )
}

proof fn counts_lower_bands(axes: [Axis], row_count: Int, below: [Int], first: Int) {
  require is_complete(below, entries_of(axes, row_count), dimensions(axes)),
    below.size == volume(dimensions(axes))
  claim item(below, cell_of(axes, axes.size, first))
    == range_list(0, row_count).count(second => is_ahead(axes, axes.size, first, second))

  cell = cell_of(axes, axes.size, first)
  prove dimensions(axes)[..axes.size] == dimensions(axes)
  reaches_lower_bands(axes, axes.size, first, 0)
  prove every second in 0..row_count {
    reaches(dimensions(axes), cell, cell_of(axes, axes.size, second) + one_step(axes, axes.size))
      == is_ahead(axes, axes.size, first, second)
  } by {
    reaches_lower_bands(axes, axes.size, first, second)
  }
}

// Each cell before `end` has gained the new value of the cell that's one place before it.
spec fn is_running(before: [u32], after: [u32], stride: Int, span: Int, end: Int) -> Bool {
  after.size == before.size and stride >= 1 and span >= 1 and every cell, sum in after {
    sum
      == before[cell]
        + if cell < end and cell % span >= stride { item(after, cell - stride) } else { 0 }
  }
}

proof fn line_runs(
  before: [u32],
  after: [u32],
  stride: Int,
  length: Int,
  slab: Int,
  offset: Int,
  own: Int,
  count: Int,
) {
  require is_running(before, after, stride, stride * length, before.size),
    slab >= 0,
    slab % (stride * length) == 0
  require 0 <= offset < stride,
    0 <= own < length,
    1 <= count <= length,
    slab + offset + own * stride < before.size
  claim line_sum(before, stride, running_sum(length), slab + offset, own, count)
    == item(after, slab + offset + min(own, count - 1) * stride)
  decreases count

  if count > 1 {
    line_runs(before, after, stride, length, slab, offset, own, count - 1)
  }

  if count - 1 <= own {
    cell = slab + offset + (count - 1) * stride
    prove 0 <= (count - 1) * stride <= own * stride <= (length - 1) * stride
    in_slab(slab, stride * length, cell)
    prove (cell % (stride * length) >= stride) == (count > 1)
    prove after[cell]
      == before[cell]
        + if count > 1 { item(after, slab + offset + (count - 2) * stride) } else { 0 }
  }
}

proof fn running_is_summed(before: [u32], after: [u32], stride: Int, length: Int) {
  require is_running(before, after, stride, stride * length, before.size), length >= 1
  claim is_summed(before, after, stride, running_sum(length))

  prove every cell in 0..after.size {
    after[cell] == cell_sum(before, stride, running_sum(length), cell)
  } by {
    (span, own) = (stride * length, place_of(cell, stride, length))
    divides_twice(cell, stride, length)
    divides(cell / span, 0, span)
    prove cell == cell / span * span + cell % stride + own * stride
    line_runs(before, after, stride, length, cell / span * span, cell % stride, own, length)
  }
}
