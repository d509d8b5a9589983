// Compares all the pairs of rows in short runs by SIMD, a tile at a time. A tile has 4,096 pairs,
// and records each relation in each column as a mask with one bit for each of them.
import masks { bitmask_x64 }
import ./codes { Codes, Lane }
import ./columns { Column, are_in_table, has_no_gaps }
import ./double_loop { code_at, count_among, matches, relates, same_sums, term_holds }
import ./patterns { Pattern, Relation, Term }
import ./runs { Runs, max_short_size }

part proofs/tiles

pub const row_words = 8  // One vector has this many words.
pub const mask_words = 8 * row_words

// Each word sets 64 adjacent rows, taken first, against those that are a fixed number later.
pub type Mask = [u64; mask_words]

const relation_count = Relation.all.size

// Where a term's mask is in a tile, and where it is for the rows in the other order.
pub data Slots { forward: u32, backward: u32 }

pub spec fn term_slot(term: Term) -> Int { term.column * relation_count + Int(term.relation) }

pub fn Slots.of(term: Term) -> Slots {
  claim result.forward == term_slot(term) and result.backward == term_slot(term.mirrored())

  start = term.column * relation_count
  Slots {
    forward: u32(start + Int(term.relation)),
    backward: u32(start + Int(term.relation.mirrored())),
  }
}

// Which of a column's masks have to be filled in. Each includes those before it.
pub type Need = nothing | presence | equality | order

pub fn Need.of(relation: Relation) -> Need {
  match relation {
    :known => :presence
    :equal | :unequal => :equality
    :greater | :smaller => :order
  }
}

// The columns are put in the runs' order about this many rows at a time.
const stretch_rows = 4096

// Whole runs that are next to each other. `later_rows` says how many rows follow each in its run.
type Stretch { rows: [u32], later_rows: List<u8>, codes: List<Codes?> }

// A mask has up to 8 sweeps of 8 words. Bit k of a sweep's word w stands for the stretch's rows
// `first + k` and `second + w + k`, if that bit of `pairs` is set.
data Sweep { first: Size, second: Size }
type Layout { sweeps: List<Sweep>, pairs: Mask }

// The places in the stretch of the two rows that bit k of a word stands for.
spec fn Layout.places(self, word: Int, k: Int) -> (Int, Int) {
  sweep = @sweeps.get(word / row_words) else return (-1, -1)
  (sweep.first + k, sweep.second + word % row_words + k)
}

spec fn Layout.is_tidy(self) -> Bool {
  every word in @sweeps.size * row_words..mask_words { @pairs[word] == 0 }
}

// Each bit of `pairs` that's set stands for two of `size` rows.
spec fn Layout.fits(self, size: Int) -> Bool {
  @is_tidy() and every word in 0..mask_words {
    every k in 0..64 {
      (first, second) = @places(word, k)
      not has_bit(@pairs[word], k) or (0 <= first < size and 0 <= second < size)
    }
  }
}

pub type Tile {
  pub readonly masks: List<Mask>,
  pub readonly columns: [Column],
  runs: read Runs,
  next_run: Size,
  stretch: Stretch,
  layout: Layout,
  position: Size = 0,  // The next word begins with this row of the stretch.
  distance: Size = 1,
}
  claim @masks.size == @columns.size * relation_count and @distance >= 1
  claim @runs.long_count <= @next_run <= @runs.count()
  claim are_in_table(@columns, @runs.rows) and are_in_table(@columns, @stretch.rows)
  claim @stretch.is_gathered_from(@columns) and @stretch.stays_inside()

// The codes that have been gathered are those of the stretch's rows.
spec fn Stretch.is_gathered_from(self, columns: [Column]) -> Bool {
  every index, slot in @codes {
    if slot is some(codes) {
      every at, row in @rows { codes.code(at) == code_at(columns, index, row) }
    }
  }
}

spec fn Stretch.stays_inside(self) -> Bool {
  every at, later in @later_rows { later == 0 or at + later < @rows.size }
}

// The table's two rows that bit k of a word stands for.
pub spec fn Tile.pair_at(self, word: Int, k: Int) -> (Int, Int) {
  (first, second) = @layout.places(word, k)
  (@stretch.rows.get(first) else 0, @stretch.rows.get(second) else 0)
}

// Each bit of the term's mask says whether the term holds in that bit's pair.
pub spec fn Tile.records(self, term: Term) -> Bool {
  slot = term_slot(term)
  slot < @masks.size and every word in 0..mask_words {
    every k in 0..64 {
      (first, second) = @pair_at(word, k)
      has_bit(@masks[slot][word], k)
        == (has_bit(@layout.pairs[word], k) and term_holds(@columns, term, first, second))
    }
  }
}

pub spec fn Tile.has_match(self, terms: [Term], word: Int, k: Int) -> Bool {
  (first, second) = @pair_at(word, k)
  0 <= word < mask_words
    and has_bit(@layout.pairs[word], k)
    and matches(@columns, terms, first, second)
}

pub spec fn Tile.matches_in_word(self, terms: [Term], word: Int) -> Int {
  range_list(0, 64).count(k => @has_match(terms, word, k))
}

// How many of this tile's pairs match.
pub spec fn Tile.matches_here(self, terms: [Term]) -> Int {
  range_list(0, mask_words).sum(word => @matches_in_word(terms, word))
}

// How many match in the tiles that are still to come.
pub spec fn Tile.matches_left(self, terms: [Term]) -> Int {
  claim result >= 0

  matches_from(@stretch.rows, @stretch.later_rows, @columns, terms, @position, @distance)
    + @runs.matches_in(@columns, terms, @next_run, @runs.count())
}

pub spec fn is_needed(needs: [Need], term: Term) -> Bool {
  term.column < needs.size and Int(Need.of(term.relation)) <= Int(needs[term.column])
}

// Returns a tile that's just before the first pair of the short runs.
pub fn Tile.new(columns: [Column], runs: Runs) -> Tile {
  proved require are_in_table(columns, runs.rows)
  claim identical(result.columns, columns)
  claim every terms: Pattern {
    result.matches_left(terms) == runs.matches_in(columns, terms, runs.long_count, runs.count())
  }

  Tile {
    masks: List.filled(columns.size * relation_count, [u64(0); mask_words]),
    columns,
    runs,
    next_run: runs.long_count,
    stretch: Stretch { rows: runs.rows[..0], later_rows: [], codes: [] },
    layout: Layout { sweeps: [], pairs: [0; mask_words] },
  }
}

// The bits that stand for a pair. No other is set in any mask.
pub fn Tile.pairs(self) -> read Mask { @layout.pairs }

// Returns the table's two rows that a bit stands for.
pub inline fn Tile.rows_at(self, bit: Int) -> (u32, u32) {
  (sweep, word, k) = (@layout.sweeps[bit / 64 / row_words], bit / 64 % row_words, bit % 64)
  (@stretch.rows[sweep.first + k], @stretch.rows[sweep.second + word + k])
}

// Moves on to the next pairs, and fills in what each column needs. Returns false if none are left.
pub fn Tile.advance(edit self, needs: [Need]) -> Bool {
  claim every term: Term { not (result and is_needed(needs, term)) or @records(term) }

  // No pair is left out, or comes up twice.
  claim every terms: Pattern {
    (old self).matches_left(terms)
      == if result { @matches_here(terms) + @matches_left(terms) } else { 0 }
  }

  if @position >= @stretch.rows.size {
    if @next_run == @runs.count() { return false }
    @start_stretch()
  }

  @lay_out()
  for index, need in needs {
    if need is not :nothing { @fill_column(index, need) }
  }

  true
}

fn Tile.fill_column(edit self, index: Size, need: Need) {
  proved require @layout.fits(@stretch.rows.size)
  claim every terms: Pattern {
    @matches_here(terms) == (old self).matches_here(terms)
      and @matches_left(terms) == (old self).matches_left(terms)
  }

  claim every term: Term {
    if term.column == index {
      Int(Need.of(term.relation)) > Int(need) or @records(term)
    } else {
      @records(term) or not (old self).records(term)
    }
  }

  column = @columns[index]
  if @stretch.codes[index] is none {
    @stretch.codes[index] = column.codes.gathered(@stretch.rows, @stretch.later_rows.size)
  }

  codes = @stretch.codes[index] else panic("it was just gathered")
  edit out = @masks[index * relation_count..(index + 1) * relation_count]
  has_gaps = column.missing_count > 0
  proof has_no_gaps(column)
  compare_codes(codes, @layout, need, has_gaps, edit out)
}

inline fn compare_codes(
  codes: Codes,
  layout: Layout,
  need: Need,
  has_gaps: Bool,
  edit out: [Mask],
) {
  proved require layout.is_tidy(),
    has_gaps or is_compared(layout, layout.pairs, :known, at => codes.code(at))
  claim are_compared(layout, need, out, at => codes.code(at))

  match codes {
    :narrow(lanes) => compare(lanes, layout, need, has_gaps, edit out)
    :medium(lanes) => compare(lanes, layout, need, has_gaps, edit out)
    :wide(lanes) => compare(lanes, layout, need, has_gaps, edit out)
  }
}

// Each mask that's needed has a bit for just those pairs whose codes have its relation.
spec fn are_compared(layout: Layout, need: Need, masks: [Mask], code: fn(Int) -> Int) -> Bool {
  masks.size == relation_count and every relation: Relation {
    Int(Need.of(relation)) > Int(need) or is_compared(layout, masks[Int(relation)], relation, code)
  }
}

spec fn is_compared(layout: Layout, mask: Mask, relation: Relation, code: fn(Int) -> Int) -> Bool {
  every word in 0..mask_words {
    every k in 0..64 {
      (first, second) = layout.places(word, k)
      has_bit(mask[word], k)
        == (has_bit(layout.pairs[word], k) and relates(relation, code(first), code(second)))
    }
  }
}

spec fn lane_at<T: Lane + Plain>(lanes: [T], at: Int) -> Int {
  if 0 <= at < lanes.size { lanes[at].widened() } else { 0 }
}

// Its last n items say how many rows follow each one in a run of n.
const countdown: List<u8> = List.filled_by(max_short_size, i => u8(max_short_size - 1 - i))

fn Tile.start_stretch(edit self) {
  proved require @position >= @stretch.rows.size
  claim every terms: Pattern { @matches_left(terms) == (old self).matches_left(terms) }

  spec first_run = @next_run
  start = @runs.bounds[@next_run]
  edit later_rows = @stretch.later_rows
  later_rows.clear()
  while @next_run < @runs.count() and later_rows.size < stretch_rows {
    invariant @runs.long_count <= @next_run <= @runs.count()
    invariant later_rows.size == @runs.bounds[@next_run] - start
    invariant every at, later in later_rows { at + later < later_rows.size }
    invariant first_run <= @next_run and counts_to_ends(later_rows, @runs, first_run, @next_run)

    proof counts_down()
    later_rows.extend(countdown.last_items(@runs.run(@next_run).size))
    @next_run += 1
  }

  @stretch.rows = @runs.rows[start..@runs.bounds[@next_run]]
  later_rows.grow_by(64 + max_short_size + row_words, 0)
  @stretch.codes = List.filled(@columns.size, none)
  (@position, @distance) = (0, 1)
  prove every terms: Pattern { @matches_left(terms) == (old self).matches_left(terms) } by {
    has_its_runs(@stretch.rows, @stretch.later_rows, @columns, terms, @runs, first_run, @next_run)
    range_list_join(first_run, @next_run, @runs.count())
  }
}

// Chooses the next words, by taking each 64 rows at every distance that stays within a run.
simd fn Tile.lay_out(edit self) {
  claim @layout.fits(@stretch.rows.size)
  claim every terms: Pattern {
    @matches_here(terms) + @matches_left(terms) == (old self).matches_left(terms)
  }

  @layout.sweeps.clear()
  @layout.pairs = [0; mask_words]
  while @layout.sweeps.size < mask_words / row_words and @position < @stretch.rows.size {
    invariant every terms: Pattern {
      @matches_swept(terms) + @matches_left(terms) == (old self).matches_left(terms)
    }

    @add_sweep()
  }

  prove every terms: Pattern { @matches_here(terms) == @matches_swept(terms) } by {
    bits_are_sweeps(self, terms)
  }
}

inline fn Tile.add_sweep(edit self) {
  proved require @layout.fits(@stretch.rows.size),
    @layout.marks(@stretch),
    @position < @stretch.rows.size
  claim @layout.fits(@stretch.rows.size) and @layout.marks(@stretch)
  claim every terms: Pattern {
    @matches_swept(terms) + @matches_left(terms)
      == (old self).matches_swept(terms) + (old self).matches_left(terms)
  }

  edit pairs = @layout.pairs.chunk(@layout.sweeps.size, row_words)
  mark_pairs(@stretch.later_rows[@position..@position + 64], @distance, edit pairs)
  (is_first_empty, is_last_empty) = (pairs[0] == 0, pairs[row_words - 1] == 0)
  if not is_first_empty {
    @layout.sweeps.push(Sweep { first: @position, second: @position + @distance })
  }

  if is_last_empty { (@position, @distance) = (@position + 64, 1) } else { @distance += row_words }

  prove every terms: Pattern {
    swept = sweep_matches(
      @stretch.rows,
      @stretch.later_rows,
      @columns,
      terms,
      old @position,
      old @distance,
    )
    (old self).matches_left(terms) == swept + @matches_left(terms)
      and (swept == 0 or not is_first_empty)
  } by {
    sweep_moves_on(
      @stretch.rows,
      @stretch.later_rows,
      @columns,
      terms,
      old @position,
      old @distance,
    )
  }
}

// Sets bit k of word w if row k has a row `distance + w` later in its run.
inline fn mark_pairs(later_rows: [u8], distance: Size, edit pairs: [u64]) {
  require later_rows.size == 64, pairs.size == row_words
  claim every word, bits in pairs {
    every k, later in later_rows { has_bit(bits, k) == (later >= distance + word) }
  }

  claim pairs[0] != 0 or every bits in pairs { bits == 0 }

  for word in 0..row_words {
    reached = u8(distance + word - 1)
    pairs[word] = bitmask_x64(k => later_rows[k] > reached)
  }
}

// Writes one column's masks.
simd fn compare<T: Lane + Ordered + Equal + Plain>(
  lanes: [T],
  layout: Layout,
  need: Need,
  has_gaps: Bool,
  edit out: [Mask],
) {
  require out.size == relation_count
  proved require layout.is_tidy(),
    has_gaps or is_compared(layout, layout.pairs, :known, at => lane_at(lanes, at))
  claim are_compared(layout, need, out, at => lane_at(lanes, at))

  var known = layout.pairs, found = [u64(0); mask_words]
  if has_gaps {
    missing = T.narrowed(0)
    fill(lanes, layout, edit found, (a, b) => min(a, b) != missing)
    for k in 0..mask_words { known[k] &= found[k] }
  }

  prove is_compared(layout, known, :known, at => lane_at(lanes, at))
  out[Int(Relation.known)] = known
  if need is :presence { return }
  fill(lanes, layout, edit found, (a, b) => a == b)
  split(known, found, edit out, :equal, :unequal)
  prove is_compared(layout, out[Int(Relation.equal)], :equal, at => lane_at(lanes, at))
  prove is_compared(layout, out[Int(Relation.unequal)], :unequal, at => lane_at(lanes, at))
  if need is :equality { return }
  fill(lanes, layout, edit found, (a, b) => a > b)
  unequal = out[Int(Relation.unequal)]
  split(unequal, found, edit out, :greater, :smaller)
  prove is_compared(layout, out[Int(Relation.greater)], :greater, at => lane_at(lanes, at))
  prove is_compared(layout, out[Int(Relation.smaller)], :smaller, at => lane_at(lanes, at))
}

inline fn split(whole: Mask, by: Mask, edit out: [Mask], inside: Relation, outside: Relation) {
  proved require inside != outside, out.size == relation_count
  claim every k in 0..mask_words {
    out[Int(inside)][k] == whole[k] & by[k] and out[Int(outside)][k] == whole[k] & ~by[k]
  }

  claim every i, mask in out {
    i == Int(inside) or i == Int(outside) or mask == (old out)[i]
  }

  edit shared = out[Int(inside)]
  for k in 0..mask_words { shared[k] = whole[k] & by[k] }
  edit rest = out[Int(outside)]
  for k in 0..mask_words { rest[k] = whole[k] & ~by[k] }
}

// The compiler makes vector code of a mask only in a loop with a fixed count, as here.
inline fn fill<T: Plain>(lanes: [T], layout: Layout, edit out: Mask, holds: fn(T, T) -> Bool) {
  claim is_filled(lanes, layout, out, layout.sweeps.size * row_words, holds)

  for i, sweep in layout.sweeps {
    ones = lanes[sweep.first..sweep.first + 64]
    others = lanes[sweep.second..sweep.second + 64 + row_words]
    edit words = out[i * row_words..(i + 1) * row_words]
    for word in 0..row_words {
      words[word] = bitmask_x64(k => holds(ones[k], others[word + k]))
    }
  }
}

spec fn is_filled<T: Plain>(
  lanes: [T],
  layout: Layout,
  mask: Mask,
  words: Int,
  holds: fn(T, T) -> Bool,
) -> Bool {
  words <= mask_words and every word in 0..words {
    every k in 0..64 {
      (first, second) = layout.places(word, k)
      0 <= first < lanes.size
        and 0 <= second < lanes.size
        and has_bit(mask[word], k) == holds(lanes[first], lanes[second])
    }
  }
}
