// Compares all the pairs of rows in short runs by SIMD, a tile at a time. A tile has 4,096 pairs,
// and records each relation in each column as a mask with one bit for each of them.
import masks { bitmask_x64 }
import ./codes { Codes, Lane }
import ./columns { Column }
import ./patterns { Relation, Term }
import ./runs { Runs, max_short_size }

pub const row_words = 8  // One vector has this many words.
pub const mask_words = 8 * row_words

// Each word sets 64 rows in a row, taken first, against those that are a fixed number later.
pub type Mask = [u64; mask_words]

const relation_count = Relation.all.size

// Where a term's mask is in a tile, and where it is for the rows in the other order.
pub data Slots { forward: u32, backward: u32 }

pub fn Slots.of(term: Term) -> Slots {
  start = term.column * relation_count
  Slots {
    forward: u32(start + Int(term.relation)),
    backward: u32(start + Int(term.relation.mirrored())),
  }
}

// Which of a column's masks have to be filled in. Each includes those before it.
pub type Need = nothing | presence | equality | order

pub fn Need.of(relation: Relation) -> Need {
  match relation {
    :known => :presence
    :equal | :unequal => :equality
    :greater | :smaller => :order
  }
}

// The columns are put in the runs' order about this many rows at a time.
const stretch_rows = 4096

// Whole runs that are next to each other. `later_rows` says how many rows follow each in its run.
type Stretch { rows: [u32], later_rows: List<u8>, codes: List<Codes?> }

// Bit k of word w stands for a stretch's rows `first[w] + k` and `second[w] + k`, if that bit of
// `pairs` is set.
type Layout { first: [u32; mask_words], second: [u32; mask_words], pairs: Mask, word_count: Size }

pub type Tile {
  pub readonly masks: List<Mask>,
  columns: [Column],
  runs: read Runs,
  next_run: Size,
  stretch: Stretch,
  layout: Layout,
  position: Size = 0,  // The next word begins with this row of the stretch.
  distance: Size = 1,
}

// Returns a tile that's just before the first pair of the short runs.
pub fn Tile.new(columns: [Column], runs: Runs) -> Tile {
  Tile {
    masks: List.filled(columns.size * relation_count, [u64(0); mask_words]),
    columns,
    runs,
    next_run: runs.long_count,
    stretch: Stretch { rows: runs.rows[..0], later_rows: [], codes: [] },
    layout: Layout {
      first: [0; mask_words],
      second: [0; mask_words],
      pairs: [0; mask_words],
      word_count: 0,
    },
  }
}

// The bits that stand for a pair. No other is set in any mask.
pub fn Tile.pairs(self) -> read Mask { @layout.pairs }

// Returns the table's two rows that a bit stands for.
pub inline fn Tile.rows_at(self, bit: Int) -> (u32, u32) {
  (word, k) = (bit / 64, bit % 64)
  (@stretch.rows[@layout.first[word] + k], @stretch.rows[@layout.second[word] + k])
}

// Moves on to the next pairs, and fills in what each column needs. Returns false if none are left.
pub fn Tile.advance(edit self, needs: [Need]) -> Bool {
  if @position >= @stretch.rows.size {
    if @next_run == @runs.count() { return false }
    @start_stretch()
  }

  @lay_out()
  for index, need in needs {
    if need is :nothing { continue }
    column = @columns[index]
    if @stretch.codes[index] is none {
      @stretch.codes[index] = column.codes.gathered(@stretch.rows, @stretch.later_rows.size)
    }

    codes = @stretch.codes[index] else panic("it was just gathered")
    edit out = @masks[index * relation_count..(index + 1) * relation_count]
    has_gaps = column.missing_count > 0
    match codes {
      :narrow(lanes) => compare(lanes, @layout, need, has_gaps, edit out)
      :medium(lanes) => compare(lanes, @layout, need, has_gaps, edit out)
      :wide(lanes) => compare(lanes, @layout, need, has_gaps, edit out)
    }
  }

  true
}

// Its last n items say how many rows follow each one in a run of n.
const countdown: List<u8> = List.filled_by(max_short_size, i => u8(max_short_size - 1 - i))

fn Tile.start_stretch(edit self) {
  start = @runs.bounds[@next_run]
  edit later_rows = @stretch.later_rows
  later_rows.clear()
  while @next_run < @runs.count() and later_rows.size < stretch_rows {
    later_rows.extend(countdown.last_items(@runs.run(@next_run).size))
    @next_run += 1
  }

  @stretch.rows = @runs.rows[start..@runs.bounds[@next_run]]
  later_rows.grow_by(64 + max_short_size, 0)
  @stretch.codes = List.filled(@columns.size, none)
  (@position, @distance) = (0, 1)
}

// Chooses the next words, by taking each 64 rows at every distance that stays within a run.
simd fn Tile.lay_out(edit self) {
  var count: Size = 0, position = @position, distance = @distance
  while count < mask_words and position < @stretch.rows.size {
    (later_rows, reached) = (@stretch.later_rows[position..position + 64], u8(distance - 1))
    pairs = bitmask_x64(k => later_rows[k] > reached)
    if pairs == 0 {
      (position, distance) = (position + 64, 1)
      continue
    }

    @layout.first[count] = u32(position)
    @layout.second[count] = u32(position + distance)
    @layout.pairs[count] = pairs
    (count, distance) = (count + 1, distance + 1)
  }

  @layout.pairs[count..].fill(0)
  (@layout.word_count, @position, @distance) = (count, position, distance)
}

// Writes one column's masks.
simd fn compare<T: Lane + Ordered + Equal + Plain>(
  lanes: [T],
  layout: Layout,
  need: Need,
  has_gaps: Bool,
  edit out: [Mask],
) {
  require out.size == relation_count

  known = Int(Relation.known)
  equal = Int(Relation.equal)
  unequal = Int(Relation.unequal)
  greater = Int(Relation.greater)
  smaller = Int(Relation.smaller)

  if has_gaps {
    missing = T.narrowed(0)
    fill(lanes, layout, edit out[known], (a, b) => (a != missing) & (b != missing))
    for k in 0..mask_words { out[known][k] &= layout.pairs[k] }
  } else {
    out[known] = layout.pairs
  }

  if need is :presence { return }
  fill(lanes, layout, edit out[equal], (a, b) => a == b)
  if need is :order { fill(lanes, layout, edit out[greater], (a, b) => a > b) }
  for k in 0..mask_words {
    out[unequal][k] = out[known][k] & ~out[equal][k]
    out[equal][k] &= out[known][k]
  }

  if need is not :order { return }
  for k in 0..mask_words {
    out[smaller][k] = out[unequal][k] & ~out[greater][k]
    out[greater][k] &= out[unequal][k]
  }
}

inline fn fill<T: Plain>(lanes: [T], layout: Layout, edit out: Mask, holds: fn(T, T) -> Bool) {
  for word in 0..min(layout.word_count, mask_words) {
    (first, second) = (Int(layout.first[word]), Int(layout.second[word]))
    (ones, others) = (lanes[first..first + 64], lanes[second..second + 64])
    out[word] = bitmask_x64(k => holds(ones[k], others[k]))
  }
}
