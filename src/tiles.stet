// Compares all the pairs of rows in short runs by SIMD, a tile at a time. A tile has 4,096 pairs,
// and records each relation in each column as a mask with one bit for each of them.
import masks { bitmask_x64 }
import ./codes { Codes, Lane }
import ./columns { Column }
import ./patterns { Relation, Term }
import ./runs { Runs, max_short_size }

pub const row_words = 8  // One vector has this many words.
pub const mask_words = 8 * row_words

// Each word sets 64 adjacent rows, taken first, against those that are a fixed number later.
pub type Mask = [u64; mask_words]

const relation_count = Relation.all.size

// Where a term's mask is in a tile, and where it is for the rows in the other order.
pub data Slots { forward: u32, backward: u32 }

pub fn Slots.of(term: Term) -> Slots {
  start = term.column * relation_count
  Slots {
    forward: u32(start + Int(term.relation)),
    backward: u32(start + Int(term.relation.mirrored())),
  }
}

// Which of a column's masks have to be filled in. Each includes those before it.
pub type Need = nothing | presence | equality | order

pub fn Need.of(relation: Relation) -> Need {
  match relation {
    :known => :presence
    :equal | :unequal => :equality
    :greater | :smaller => :order
  }
}

// The columns are put in the runs' order about this many rows at a time.
const stretch_rows = 4096

// Whole runs that are next to each other. `later_rows` says how many rows follow each in its run.
type Stretch { rows: [u32], later_rows: List<u8>, codes: List<Codes?> }

// A mask has up to 8 sweeps of 8 words. Bit k of a sweep's word w stands for the stretch's rows
// `first + k` and `second + w + k`, if that bit of `pairs` is set.
data Sweep { first: Size, second: Size }
type Layout { sweeps: List<Sweep>, pairs: Mask }

pub type Tile {
  pub readonly masks: List<Mask>,
  columns: [Column],
  runs: read Runs,
  next_run: Size,
  stretch: Stretch,
  layout: Layout,
  position: Size = 0,  // The next word begins with this row of the stretch.
  distance: Size = 1,
}

// Returns a tile that's just before the first pair of the short runs.
pub fn Tile.new(columns: [Column], runs: Runs) -> Tile {
  Tile {
    masks: List.filled(columns.size * relation_count, [u64(0); mask_words]),
    columns,
    runs,
    next_run: runs.long_count,
    stretch: Stretch { rows: runs.rows[..0], later_rows: [], codes: [] },
    layout: Layout { sweeps: [], pairs: [0; mask_words] },
  }
}

// The bits that stand for a pair. No other is set in any mask.
pub fn Tile.pairs(self) -> read Mask { @layout.pairs }

// Returns the table's two rows that a bit stands for.
pub inline fn Tile.rows_at(self, bit: Int) -> (u32, u32) {
  (sweep, word, k) = (@layout.sweeps[bit / 64 / row_words], bit / 64 % row_words, bit % 64)
  (@stretch.rows[sweep.first + k], @stretch.rows[sweep.second + word + k])
}

// Moves on to the next pairs, and fills in what each column needs. Returns false if none are left.
pub fn Tile.advance(edit self, needs: [Need]) -> Bool {
  if @position >= @stretch.rows.size {
    if @next_run == @runs.count() { return false }
    @start_stretch()
  }

  @lay_out()
  for index, need in needs {
    if need is :nothing { continue }
    column = @columns[index]
    if @stretch.codes[index] is none {
      @stretch.codes[index] = column.codes.gathered(@stretch.rows, @stretch.later_rows.size)
    }

    codes = @stretch.codes[index] else panic("it was just gathered")
    edit out = @masks[index * relation_count..(index + 1) * relation_count]
    has_gaps = column.missing_count > 0
    match codes {
      :narrow(lanes) => compare(lanes, @layout, need, has_gaps, edit out)
      :medium(lanes) => compare(lanes, @layout, need, has_gaps, edit out)
      :wide(lanes) => compare(lanes, @layout, need, has_gaps, edit out)
    }
  }

  true
}

// Its last n items say how many rows follow each one in a run of n.
const countdown: List<u8> = List.filled_by(max_short_size, i => u8(max_short_size - 1 - i))

fn Tile.start_stretch(edit self) {
  start = @runs.bounds[@next_run]
  edit later_rows = @stretch.later_rows
  later_rows.clear()
  while @next_run < @runs.count() and later_rows.size < stretch_rows {
    later_rows.extend(countdown.last_items(@runs.run(@next_run).size))
    @next_run += 1
  }

  @stretch.rows = @runs.rows[start..@runs.bounds[@next_run]]
  later_rows.grow_by(64 + max_short_size + row_words, 0)
  @stretch.codes = List.filled(@columns.size, none)
  (@position, @distance) = (0, 1)
}

// Chooses the next words, by taking each 64 rows at every distance that stays within a run.
simd fn Tile.lay_out(edit self) {
  @layout.sweeps.clear()
  @layout.pairs = [0; mask_words]
  while @layout.sweeps.size < mask_words / row_words and @position < @stretch.rows.size {
    later_rows = @stretch.later_rows[@position..@position + 64]
    edit pairs = @layout.pairs.chunk(@layout.sweeps.size, row_words)
    for word in 0..row_words {
      reached = u8(@distance + word - 1)
      pairs[word] = bitmask_x64(k => later_rows[k] > reached)
    }

    if pairs[0] != 0 {
      @layout.sweeps.push(Sweep { first: @position, second: @position + @distance })
    }

    if pairs[row_words - 1] == 0 {
      (@position, @distance) = (@position + 64, 1)
    } else {
      @distance += row_words
    }
  }
}

// Writes one column's masks.
simd fn compare<T: Lane + Ordered + Equal + Plain>(
  lanes: [T],
  layout: Layout,
  need: Need,
  has_gaps: Bool,
  edit out: [Mask],
) {
  require out.size == relation_count

  var known = layout.pairs, found = [u64(0); mask_words]
  if has_gaps {
    missing = T.narrowed(0)
    fill(lanes, layout, edit found, (a, b) => min(a, b) != missing)
    for k in 0..mask_words { known[k] &= found[k] }
  }

  out[Int(Relation.known)] = known
  if need is :presence { return }
  fill(lanes, layout, edit found, (a, b) => a == b)
  split(known, found, edit out, :equal, :unequal)
  if need is :equality { return }
  fill(lanes, layout, edit found, (a, b) => a > b)
  unequal = out[Int(Relation.unequal)]
  split(unequal, found, edit out, :greater, :smaller)
}

inline fn split(whole: Mask, by: Mask, edit out: [Mask], inside: Relation, outside: Relation) {
  edit shared = out[Int(inside)]
  for k in 0..mask_words { shared[k] = whole[k] & by[k] }
  edit rest = out[Int(outside)]
  for k in 0..mask_words { rest[k] = whole[k] & ~by[k] }
}

// The compiler makes vector code of a mask only in a loop with a fixed count, as here.
inline fn fill<T: Plain>(lanes: [T], layout: Layout, edit out: Mask, holds: fn(T, T) -> Bool) {
  for i, sweep in layout.sweeps {
    ones = lanes[sweep.first..sweep.first + 64]
    others = lanes[sweep.second..sweep.second + 64 + row_words]
    edit words = out[i * row_words..(i + 1) * row_words]
    for word in 0..row_words {
      words[word] = bitmask_x64(k => holds(ones[k], others[word + k]))
    }
  }
}
