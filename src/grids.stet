// Counts the pairs among many rows that match a pattern of orders. Each column's values are cut
// into bands, which makes a grid of the rows. Two rows that share a band in some column are
// compared by SIMD, in that band's strip. For any other two, every bit of the tile between their
// cells would be the same, so those tiles are counted by their sizes.
import ./codes { Codes }
import ./columns { Column }
import ./patterns { Term }
import ./strips { Ordering, Side, count_strip }

// One column of the pattern, in the rows that are being counted.
type Axis {
  keys: Codes,
  is_greater: Bool,
  sizes: List<u32>,  // How many rows have each key. It's empty if nothing needs them sorted.
  bands: Codes,      // Each row's band.
  band_count: Size,
  cuts: List<Band>,
}

// A stretch of the rows in order of key. A band isn't mixed if all its rows have the same key.
data Band { start: Size, end: Size, is_mixed: Bool }

// Cuts the keys into bands of at most `height` rows, apart from a key that has more by itself.
// Returns the bands, and the band of each key.
fn cut_bands(sizes: [u32], height: Int) -> (List<Band>, List<u32>) {
  var bands = List<Band>(), band_of = List.filled(sizes.size, u32(0))
  var start: Size = 0, end: Size = 0, key_count = 0
  for key, size in sizes {
    if end + size - start > height and size > 0 and key_count > 0 {
      bands.push(Band { start, end, is_mixed: key_count > 1 })
      (start, key_count) = (end, 0)
    }

    band_of[key] = u32(bands.size)
    end += size
    key_count += Int(size > 0)
  }

  bands.push(Band { start, end, is_mixed: key_count > 1 })
  (bands, band_of)
}

// With so few values, each can have a band of its own, and no strips are needed.
fn has_few_values(column: Column, row_count: Size, height: Int) -> Bool {
  column.distinct_count < 4 * row_count / height
}

// Lower bands make the strips cheaper and the grid dearer. This is about where they balance.
fn band_height(columns: [Column], orders: [Term], row_count: Size, least: Int) -> Int {
  var height = least
  loop {
    var cells = 1.0
    for term in orders {
      column = columns[term.column]
      is_exact = has_few_values(column, row_count, height)
      cells *= F64(if is_exact { column.distinct_count } else { row_count.ceil_div(height) })
    }

    if cells <= F64(row_count) * F64(height) / 32.0 { return height }
    height += height.ceil_div(4)
  }
}

fn Axis.new(column: Column, term: Term, rows: [u32], height: Int, is_first: Bool) -> Axis {
  var keys = column.codes.gathered(rows, rows.size), key_count = column.distinct_count + 1
  is_greater = term.relation == :greater
  is_exact = has_few_values(column, rows.size, height)
  if is_exact and not is_first {
    return Axis {
      keys: Codes(0, 0),
      is_greater,
      sizes: [],
      bands: keys,
      band_count: key_count,
      cuts: [],
    }
  }

  if key_count > 16 * rows.size { (keys, key_count) = (renumbered(keys), rows.size) }
  var sizes = List.filled(key_count, u32(0))
  keys.each((_, key) => { sizes[key] += 1 })
  (cuts, band_of) = cut_bands(sizes, if is_exact { 0 } else { height })
  bands = keys.translated(band_of, rows.size)
  Axis { keys, is_greater, sizes, bands, band_count: cuts.size, cuts }
}

// Returns keys that are in the same order, and are below their own number.
fn renumbered(keys: Codes) -> Codes {
  var order = List.filled_by(keys.size(), i => (keys.at(i), u32(i)))
  order.sort_by_int(((key, _)) => key)
  var numbers = List.filled(order.size, u32(0)), number: u32 = 0, out = Codes(0, 0)
  for i, (key, at) in order {
    number += u32(Int(i > 0 and key != order[i - 1].0))
    numbers[at] = number
  }

  out.extend(numbers, number)
  out
}

fn Axis.exact_keys(self) -> read Codes {
  if @sizes.is_empty() { @bands } else { @keys }
}

// Returns the positions of the rows in order of key.
fn Axis.order(self) -> List<u32> {
  var next = List.filled(@sizes.size, u32(0)), total: u32 = 0
  for key, size in @sizes { (next[key], total) = (total, total + size) }
  var order = List.filled(total, u32(0))
  @keys.each((at, key) => {
    order[next[key]] = u32(at)
    next[key] += 1
  })

  order
}

// Returns how many pairs of the rows match all the orders, or else some number that's over `limit`.
// Every row has a value in their columns. Unless `partners` is empty, each row has an entry there,
// which gains the number of its pairs. Bands have about `least_height` rows or more.
pub fn count_ordered(
  columns: [Column],
  orders: [Term],
  rows: [u32],
  limit: Int,
  edit partners: [u32],
  least_height: Int = 128,
) -> Int {
  height = band_height(columns, orders, rows.size, least_height)
  terms = orders.sorted_by(term => -columns[term.column].distinct_count)
  axes =
    List.filled_by(terms.size, i => Axis(columns[terms[i].column], terms[i], rows, height, i == 0))
  sides = Side.all.first_items(if partners.is_empty() { 1 } else { 2 })
  var total = 0, counts = List.filled(rows.size, u32(0))
  for index, axis in axes {
    if index > 0 and not axis.cuts.any(band => band.is_mixed) { continue }
    order = axis.order()
    counts.fill(0)
    if index == 0 { total += count_settled(axes, order, sides, edit counts) }
    if total > limit { break }
    total += count_strips(axes, index, order, sides, edit counts)
    if total > limit { break }
    if not partners.is_empty() {
      for i, at in order { partners[at] += counts[i] }
    }
  }

  total
}

// Counts the pairs that share a band on this axis, and on no earlier one.
fn count_strips(axes: [Axis], index: Size, order: [u32], sides: [Side], edit counts: [u32]) -> Int {
  own = axes[index]
  if not own.cuts.any(band => band.is_mixed) { return 0 }
  keys = own.keys.gathered(order, order.size + 64)
  var others = List<Ordering>()
  for i, axis in axes {
    if i == index { continue }
    codes = if i < index {
      axis.bands.gathered(order, order.size + 64)
    } else {
      axis.exact_keys().gathered(order, order.size + 64)
    }

    others.push(Ordering { codes, rises: axis.is_greater == own.is_greater })
  }

  before = sum(counts)
  for side in sides {
    for band in own.cuts {
      if band.is_mixed {
        count_strip(keys, others, band.start, side, edit counts[band.start..band.end])
      }
    }
  }

  (sum(counts) - before) / sides.size
}

simd fn sum(counts: [u32]) -> Int {
  var total = 0
  for count in counts { total += count }
  total
}

// Counts the pairs that share no band, by sweeping along the first axis. The other axes make a
// table, which says how many of the rows that have been passed are below each cell on all of them.
fn count_settled(axes: [Axis], order: [u32], sides: [Side], edit counts: [u32]) -> Int {
  // Each axis has a spare place, since a row is entered one step above its cell on all of them.
  var cells = List.filled(order.size, u32(0)), strides: List<Size> = [1]
  for axis in axes[1..] {
    stride = strides[strides.size - 1]
    strides.push(stride * (axis.band_count + 1))
    bands = axis.bands.gathered(order, order.size)
    if axis.is_greater == axes[0].is_greater {
      bands.each((i, band) => { cells[i] += u32(stride * band) })
    } else {
      bands.each((i, band) => { cells[i] += u32(stride * (axis.band_count - 1 - band)) })
    }
  }

  cell_count = strides[strides.size - 1]
  step = strides.sum() - cell_count
  for side in sides {
    // From the other side, the table is turned around.
    if side is :later {
      for edit cell in cells { cell = u32(cell_count - 1 - step) - cell }
    }

    var entered = List.filled(cell_count, u32(0)), below = List.filled(cell_count, u32(0))
    cuts = axes[0].cuts
    for i in 0..cuts.size {
      band = cuts[if side is :earlier { i } else { cuts.size - 1 - i }]
      if i > 0 { accumulate(entered, strides, edit below) }
      for at in band.start..band.end {
        counts[at] += below[cells[at]]
        entered[cells[at] + step] += 1
      }
    }
  }

  sum(counts) / sides.size
}

// Sets each cell of `below` to the sum of the entries that are at or below it on every axis.
simd fn accumulate(entered: [u32], strides: [Size], edit below: [u32]) {
  require below.size == entered.size

  line_size = strides.get(1) else 1
  for start in 0..below.size by line_size {
    line = entered[start..start + line_size]
    edit out = below[start..start + line_size]
    var running: u32 = 0
    for k in 0..line_size {
      running += line[k]
      out[k] = running
    }
  }

  for axis in 1..strides.size - 1 {
    stride = strides[axis]
    for slab in 0..below.size by strides[axis + 1] {
      for start in slab + stride..slab + strides[axis + 1] by stride {
        add_to(below[start - stride..start], edit below[start..start + stride])
      }
    }
  }
}

inline fn add_to(from: [u32], edit to: [u32]) {
  require from.size == to.size

  for k in 0..to.size { to[k] += from[k] }
}
