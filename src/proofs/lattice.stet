// The proofs about tables that have a cell for each way of taking one place on each of several
// axes. The first axis varies fastest. Grids and screening both add up such a table an axis at a
// time.

// Along this axis, a cell gets the sum of the places below its own, of its own, or of those above.
pub spec data Dimension { length: Int, below: Bool, same: Bool, above: Bool }

pub spec fn Dimension.reaches(self, own: Int, other: Int) -> Bool {
  if other < own { @below } else if other == own { @same } else { @above }
}

pub spec fn volume(axes: [Dimension]) -> Int {
  claim result >= 1

  last = axes.last() else return 1
  volume(axes[..axes.size - 1]) * max(last.length, 1)
}

// One cell reaches the other on every axis.
pub spec fn reaches(axes: [Dimension], cell: Int, other: Int) -> Bool {
  last = axes.last() else return true
  (rest, stride) = (axes[..axes.size - 1], volume(axes[..axes.size - 1]))
  last.reaches(cell / stride, other / stride) and reaches(rest, cell % stride, other % stride)
}

pub spec fn item(table: [Int], cell: Int) -> Int { table.get(cell) else 0 }

// What a cell gets from the first `count` places of its line.
pub spec fn line_sum(
  table: [Int],
  stride: Int,
  axis: Dimension,
  first: Int,
  own: Int,
  count: Int,
) -> Int {
  if count <= 0 { return 0 }
  line_sum(table, stride, axis, first, own, count - 1)
    + if axis.reaches(own, count - 1) { item(table, first + (count - 1) * stride) } else { 0 }
}

pub spec fn place_of(cell: Int, stride: Int, length: Int) -> Int {
  if stride < 1 or length < 1 { 0 } else { cell / stride % length }
}

pub spec fn cell_sum(table: [Int], stride: Int, axis: Dimension, cell: Int) -> Int {
  own = place_of(cell, stride, axis.length)
  line_sum(table, stride, axis, cell - own * stride, own, axis.length)
}

pub spec fn is_summed(before: [Int], after: [Int], stride: Int, axis: Dimension) -> Bool {
  after.size == before.size
    and every cell, sum in after { sum == cell_sum(before, stride, axis, cell) }
}

pub spec fn is_near(axes: [Dimension], cell: Int, entry: Int) -> Bool {
  size = volume(axes)
  entry / size == cell / size and reaches(axes, cell % size, entry % size)
}

// Each cell counts the entries that it reaches on these axes, and agrees with on the later ones.
pub spec fn tallies(table: [Int], entries: [Int], axes: [Dimension]) -> Bool {
  every cell, count in table { count == entries.count(entry => is_near(axes, cell, entry)) }
}

pub proof fn divides(whole: Int, part: Int, size: Int) {
  require 0 <= part < size, whole >= 0
  claim (whole * size + part) / size == whole and (whole * size + part) % size == part
}

pub proof fn divides_twice(cell: Int, stride: Int, length: Int) {
  require cell >= 0, stride >= 1, length >= 1
  claim cell / (stride * length) == cell / stride / length
  claim cell % (stride * length) / stride == cell / stride % length
  claim cell % (stride * length) % stride == cell % stride
  claim cell % (stride * length) == cell / stride % length * stride + cell % stride
}

pub proof fn volume_grows(axes: [Dimension], count: Int) {
  require 0 <= count < axes.size
  claim volume(axes[..count + 1]) == volume(axes[..count]) * max(axes[count].length, 1)
  claim axes[..count + 1] == axes[..count] + [axes[count]]
}

pub proof fn volume_splits(axes: [Dimension], count: Int) {
  require 0 <= count <= axes.size
  claim volume(axes) == volume(axes[..count]) * volume(axes[count..])
  claim volume(axes) % volume(axes[..count]) == 0
  decreases axes.size

  if count < axes.size {
    rest = axes[..axes.size - 1]
    volume_splits(rest, count)
  }
}

spec fn is_on_line(
  axes: [Dimension],
  axis: Dimension,
  start: Int,
  own: Int,
  count: Int,
  offset: Int,
  entry: Int,
) -> Bool {
  place = entry / volume(axes) - start
  0 <= place < count and axis.reaches(own, place) and reaches(axes, offset, entry % volume(axes))
}

proof fn line_tallies(
  table: [Int],
  entries: [Int],
  axes: [Dimension],
  axis: Dimension,
  start: Int,
  offset: Int,
  own: Int,
  count: Int,
) {
  require tallies(table, entries, axes), start >= 0, count >= 0, 0 <= offset < volume(axes)
  require (start + count) * volume(axes) <= table.size
  claim line_sum(table, volume(axes), axis, start * volume(axes) + offset, own, count)
    == entries.count(entry => is_on_line(axes, axis, start, own, count, offset, entry))
  decreases count

  if count == 0 { return }
  line_tallies(table, entries, axes, axis, start, offset, own, count - 1)
  cell = (start + count - 1) * volume(axes) + offset
  prove every entry in entries {
    Int(is_on_line(axes, axis, start, own, count, offset, entry))
      == Int(is_on_line(axes, axis, start, own, count - 1, offset, entry))
        + Int(axis.reaches(own, count - 1) and is_near(axes, cell, entry))
  }
}

proof fn near_is_on_line(axes: [Dimension], axis: Dimension, cell: Int, entry: Int) {
  require cell >= 0, entry >= 0, axis.length >= 1

  spec (stride, own) = (volume(axes), place_of(cell, volume(axes), axis.length))
  claim is_near(axes + [axis], cell, entry)
    == is_on_line(axes, axis, cell / stride - own, own, axis.length, cell % stride, entry)

  prove (axes + [axis])[..axes.size] == axes and volume(axes + [axis]) == stride * axis.length
  divides_twice(cell, stride, axis.length)
  divides_twice(entry, stride, axis.length)
}

proof fn cell_tallies(table: [Int], entries: [Int], axes: [Dimension], axis: Dimension, cell: Int) {
  require tallies(table, entries, axes), 0 <= cell < table.size, axis.length >= 1
  require table.size % (volume(axes) * axis.length) == 0, every entry in entries { entry >= 0 }
  claim cell_sum(table, volume(axes), axis, cell)
    == entries.count(entry => is_near(axes + [axis], cell, entry))

  (stride, own) = (volume(axes), place_of(cell, volume(axes), axis.length))
  (start, span) = (cell / stride - own, stride * axis.length)
  divides_twice(cell, stride, axis.length)
  prove start >= 0 and start * stride == cell / span * span
  line_tallies(table, entries, axes, axis, start, cell % stride, own, axis.length)
  prove every entry in entries {
    is_near(axes + [axis], cell, entry)
      == is_on_line(axes, axis, start, own, axis.length, cell % stride, entry)
  } by {
    near_is_on_line(axes, axis, cell, entry)
  }
}

// Summing along the next axis makes a table tally on that one too.
pub proof fn sums_next_axis(
  before: [Int],
  after: [Int],
  entries: [Int],
  axes: [Dimension],
  done: Int,
) {
  require 0 <= done < axes.size, axes[done].length >= 1, before.size == volume(axes)
  require every entry in entries { entry >= 0 }
  require tallies(before, entries, axes[..done]),
    is_summed(before, after, volume(axes[..done]), axes[done])
  claim tallies(after, entries, axes[..done + 1])

  volume_splits(axes, done + 1)
  prove every cell in 0..after.size {
    after[cell] == entries.count(entry => is_near(axes[..done + 1], cell, entry))
  } by {
    cell_tallies(before, entries, axes[..done], axes[done], cell)
  }
}

pub spec fn is_histogram(table: [Int], entries: [Int]) -> Bool {
  (every cell, count in table { count == entries.count(entry => entry == cell) })
    and every entry in entries { 0 <= entry < table.size }
}

pub proof fn histogram_tallies(table: [Int], entries: [Int], axes: [Dimension]) {
  require is_histogram(table, entries)
  claim tallies(table, entries, axes[..0])
}

pub spec fn is_complete(table: [Int], entries: [Int], axes: [Dimension]) -> Bool {
  every cell, count in table { count == entries.count(entry => reaches(axes, cell, entry)) }
}

// A cell's number is its place on the last axis, followed by its number on the others.
pub proof fn reaches_last(
  axes: [Dimension],
  axis: Dimension,
  own: Int,
  cell: Int,
  place: Int,
  other: Int,
) {
  spec size = volume(axes)

  require 0 <= own < axis.length, 0 <= place < axis.length, 0 <= cell < size, 0 <= other < size

  claim reaches(axes + [axis], own * size + cell, place * size + other)
    == (axis.reaches(own, place) and reaches(axes, cell, other))
  claim 0 <= own * size + cell < volume(axes + [axis])
    and 0 <= place * size + other < volume(axes + [axis])
}
