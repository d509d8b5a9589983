// Stores each way that a column's cells are written just once, and numbers them in the order that
// they first appear.
import masks { bitmask_x32 }

// Text is hashed and compared this many bytes at a time, so as many have to follow any cell.
pub const margin = 32

// Spelling i is `bytes[bounds[i]..bounds[i + 1]]`.
pub type Spellings { bytes: List<u8> = List.filled(margin, 0), bounds: List<Size> = [0] }

pub fn Spellings.count(self) -> Size { @bounds.size - 1 }

pub fn Spellings.bytes_of(self, number: Int) -> [u8] {
  @bytes[@bounds[number]..@bounds[number + 1]]
}

pub fn Spellings.text(self, number: Int) -> Str {
  @bytes_of(number).utf8() else panic("a cell is UTF-8")
}

pub fn Spellings.has_byte(self, byte: u8) -> Bool {
  @bytes[..@bytes.size - margin].find(byte) is not none
}

// A hash table of spellings. A slot holds a spelling's number plus 1, or 0 if it's free.
pub type Dictionary { spellings: Spellings = Spellings {}, slots: List<u32> = List.filled(256, 0) }

pub fn Dictionary.new() -> Dictionary { Dictionary {} }

pub fn Dictionary.count(self) -> Size { @spellings.count() }

pub fn Dictionary.byte_count(self) -> Size { @spellings.bytes.size - margin }

pub fn Dictionary.into_spellings(take self) -> Spellings { @spellings }

// Where a cell is in some text, with its hash.
pub data Cell { start: Size, size: Size, hash: u64 }

pub inline fn Cell.of(text: [u8], start: Size, end: Size) -> Cell {
  require start <= end, end + margin <= text.size

  Cell { start, size: end - start, hash: hash(text, start, end - start) }
}

// A table with more slots than this, and its spellings, won't stay in a core's first cache.
const small_table = 2048

// Writes the number of each cell's spelling, which is added if it's new.
pub simd fn Dictionary.number_all(edit self, text: [u8], cells: [Cell], edit numbers: [u32]) {
  require numbers.size == cells.size

  if @slots.size > small_table { @fetch(cells, edit numbers) }
  for i, cell in cells { numbers[i] = @number(text, cell) }
}

// Cells are best hashed this many at a time, and then looked up.
pub const group_size = 128

// Returns the number of each of another dictionary's spellings.
pub fn Dictionary.number_each(edit self, other: Spellings) -> List<u32> {
  var numbers = List.filled(other.count(), u32(0))
  for first in 0..numbers.size by group_size {
    edit group = numbers[first..min(first + group_size, other.count())]
    cells = List.filled_by(
      group.size,
      i => Cell.of(other.bytes, other.bounds[first + i], other.bounds[first + i + 1]),
    )
    @number_all(other.bytes, cells, edit group)
  }

  numbers
}

// Brings what the cells will need into the cache. Each of these loops has no branches, so its reads
// overlap, where a lookup would wait for three in turn.
inline fn Dictionary.fetch(self, cells: [Cell], edit scratch: [u32]) {
  require scratch.size == cells.size

  (slots, bounds, bytes) = (@slots[..], @spellings.bounds[..], @spellings.bytes[..])
  for i, cell in cells { scratch[i] = slots[cell.hash & u64(slots.size - 1)] }
  for slot in scratch { bytes.prefetch(bounds[max(Int(slot) - 1, 0)]) }
}

inline fn Dictionary.number(edit self, text: [u8], cell: Cell) -> u32 {
  var slot = Int(cell.hash & u64(@slots.size - 1))
  while @slots[slot] != 0 {
    number = @slots[slot] - 1
    from = @spellings.bounds[number]
    is_same_size = @spellings.bounds[Int(number) + 1] - from == cell.size
    if is_same_size and are_equal(text, cell.start, @spellings.bytes, from, cell.size) {
      return number
    }

    slot = (slot + 1) & (@slots.size - 1)
  }

  @insert(slot, text[cell.start..cell.start + cell.size + margin])
}

// Returns the number of one spelling, which needs no margin after it.
pub fn Dictionary.number_of(edit self, text: [u8]) -> u32 {
  padded = concat([text, [u8(0); margin]])
  @number(padded, Cell.of(padded, 0, text.size))
}

fn Dictionary.insert(edit self, slot: Int, with_margin: [u8]) -> u32 {
  @spellings.bytes.truncate(@spellings.bytes.size - margin)
  @spellings.bytes.extend(with_margin)
  @spellings.bounds.push(@spellings.bytes.size - margin)
  count = @count()
  @slots[slot] = u32(count)

  if count * 2 > @slots.size {
    @resize(@slots.size * (if count < 8192 { 4 } else { 2 }))
  }

  u32(count - 1)
}

// Makes room for these spellings, on the guess that they're all new.
pub fn Dictionary.reserve(edit self, count: Size, byte_count: Size) {
  @spellings.bytes.reserve_exact(byte_count)
  @spellings.bounds.reserve_exact(count)
  slot_count = 1 << u64(2 * (@count() + count)).bit_width()
  if slot_count > @slots.size { @resize(slot_count) }
}

fn Dictionary.resize(edit self, slot_count: Size) {
  @slots = List.filled(slot_count, 0)
  for number in 0..@count() {
    start = @spellings.bounds[number]
    size = @spellings.bounds[number + 1] - start
    var slot = Int(hash(@spellings.bytes, start, size) & u64(@slots.size - 1))
    while @slots[slot] != 0 { slot = (slot + 1) & (@slots.size - 1) }
    @slots[slot] = u32(number + 1)
  }
}

// Starting at `16 - n`, this has n bytes of ones and then zeros.
const byte_masks: List<u8> = List.filled_by(32, i => if i < 16 { 255 } else { 0 })

// Returns up to 16 bytes, followed by zeros.
pub inline fn words_at(text: [u8], start: Size, size: Int) -> (u64, u64) {
  require 0 <= size <= 16

  bytes = text[start..start + 16]
  (
    bytes.load_le64(0) & byte_masks.load_le64(16 - size),
    bytes.load_le64(8) & byte_masks.load_le64(24 - size),
  )
}

inline fn hash(text: [u8], start: Size, size: Size) -> u64 {
  var state: u64 = 0x9e37_79b9_7f4a_7c15, at = start, left = size
  while left > 16 {
    state = mix(text.load_le64(at) ^ state, text.load_le64(at + 8))
    (at, left) = (at + 16, left - 16)
  }

  (low, high) = words_at(text, at, left)
  mix(low ^ state, high)
}

inline fn mix(a: u64, b: u64) -> u64 {
  factor = b ^ 0xe703_7ed1_a0b4_28db
  folded = (a.mul_high(factor) ^ (a *% factor)) *% 0xa076_1d64_78bd_642f
  folded.rotate_left(32)
}

inline fn are_equal(one: [u8], one_at: Size, other: [u8], other_at: Size, size: Size) -> Bool {
  if size > margin {
    return one[one_at..one_at + size] == other[other_at..other_at + size]
  }

  (a, b) = (one[one_at..one_at + margin], other[other_at..other_at + margin])
  bitmask_x32(k => a[k] != b[k]).trailing_zeros() >= size
}
