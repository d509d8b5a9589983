// Holds a piece of a CSV file that begins with a row, and finds its cells 64 bytes at a time. This
// only accepts rows that are plainly well formed, and leaves the rest to the csv library.
import masks { bitmask_x64, clear_first_set_bit, first_set_bit }

// The bytes are followed by at least this many more, so that whole vectors can be read.
const margin = 64

pub type Batch {
  pub readonly bytes: List<u8> = List.filled(margin, 0),
  pub readonly size: Size = 0,
  pub readonly is_last: Bool = false,  // The input ends with these bytes.
  // The rest is set by `scan`.
  pub readonly end: Size = 0,          // The whole rows end here.
  pub readonly line_count: Size = 0,
  pub readonly row_count: Size? = none,  // It's none if a row is blank or damaged.
  starts: List<u32> = [0],               // Where each cell begins, and then where the next would.
}

pub fn Batch.new() -> Batch { Batch {} }

pub fn Batch.text(self) -> [u8] { @bytes[..@size] }

// Reads until there are `wanted` bytes. `read_some` returns how many it wrote, which is 0 at the
// end.
pub fn Batch.fill<E>(edit self, wanted: Int, read_some: fn(edit [u8]) -> Int fails E) {
  while @size < wanted and not @is_last {
    if @size + margin == @bytes.size { @bytes.grow_to(min(wanted, 4 * @size + 4096) + margin, 0) }
    count = read_some(edit @bytes[@size..min(wanted, @bytes.size - margin)])
    (@size, @is_last) = (@size + count, count == 0)
  }
}

pub fn Batch.drop_front(edit self, count: Size) {
  @size -= count
  @bytes.copy_items(count, 0, @size)
}

// Returns where a cell begins and ends, with any quotes around it and any CR after it.
pub inline fn Batch.written_cell(self, index: Int) -> (Size, Int) {
  (@starts[index], Int(@starts[index + 1]) - 1)
}

// Returns where a cell begins and ends, inside its quotes if it has them.
pub inline fn Batch.cell(self, index: Int) -> (Size, Size) {
  (start, written_end) = @written_cell(index)
  var end = written_end
  if end > start and @bytes[end - 1] == '\r' { end -= 1 }
  quotes = Int(@bytes[start] == '"')
  (start + quotes, end - quotes)
}

// Finds the whole rows, which should have `width` cells each.
pub fn Batch.scan(edit self, separator: u8, width: Size) {
  // A last row needs no line ending. But after a CR, one would hide that the CR is alone.
  if @is_last and @text().last() is some(last) and last != '\n' and last != '\r' {
    @bytes.grow_to(@size + 1 + margin, 0)
    @bytes[@size] = '\n'
    @size += 1
  }

  found = find_cells(@bytes, @size, separator, edit @starts)
  @end = if @is_last { @size } else { found.end }
  @line_count = found.line_count - @bytes[@end..@size].count(byte => byte == '\n')
  @row_count = none
  if not found.is_regular or found.end != @end or found.row_count * width > found.cell_count {
    return
  }

  // If every row's last cell ends at a line ending, no other cell does.
  for row in 1..=found.row_count {
    if @bytes[@starts[row * width] - 1] != '\n' { return }
  }

  @row_count = found.row_count
}

data Found {
  end: Size = 0,
  row_count: Size = 0,
  cell_count: Size = 0,
  line_count: Size = 0,
  is_regular: Bool,
}

simd fn find_cells(bytes: [u8], size: Size, separator: u8, edit starts: List<u32>) -> Found {
  require size + margin <= bytes.size

  // An offset in a larger batch wouldn't fit in `starts`.
  is_small = size + margin < u32.max_value()
  var found = Found { is_regular: is_small }, faults: u64 = 0

  // These say what the last block ended with, in all their bits or in the lowest.
  var was_inside: u64 = 0
  var was_row_end: u64 = 1
  var was_cell_end: u64 = 1
  var was_closing: u64 = 0
  var was_return: u64 = 0
  for at in 0..size by 64 {
    block = bytes[at..at + 64]
    present = u64.max_value() >> max(at + 64 - size, 0)
    quotes = bitmask_x64(k => block[k] == '"') & present
    newlines = bitmask_x64(k => block[k] == '\n') & present
    inside = (if quotes == 0 { 0 } else { running_parity(quotes) }) ^ was_inside
    outside = ~inside & present
    returns = bitmask_x64(k => block[k] == '\r') & outside
    row_ends = newlines & outside
    cell_ends = (bitmask_x64(k => block[k] == separator) & outside) | row_ends
    (opening, closing) = (quotes & inside, quotes & outside)

    // A doubled quote closes a cell and opens it again.
    after_closing = (closing <<% 1) | was_closing
    faults |= opening & ~((cell_ends <<% 1) | was_cell_end | after_closing)
    faults |= after_closing & ~(cell_ends | returns | opening) & present
    faults |= ((returns <<% 1) | was_return) & ~row_ends & present
    faults |= ((row_ends <<% 1) | was_row_end) & (row_ends | returns)
    was_inside = if inside >> 63 == 1 { u64.max_value() } else { 0 }
    (was_row_end, was_cell_end) = (row_ends >> 63, cell_ends >> 63)
    (was_closing, was_return) = (closing >> 63, returns >> 63)

    found.line_count += newlines.count_ones()
    found.row_count += row_ends.count_ones()
    found.end = if row_ends == 0 { found.end } else { at + 64 - row_ends.leading_zeros() }
    if not is_small { continue }
    if starts.size < found.cell_count + 80 { starts.grow_to(2 * starts.size + 80, 0) }
    list_bits(cell_ends, u32(at + 1), edit starts[found.cell_count + 1..found.cell_count + 73])
    found.cell_count += cell_ends.count_ones()
  }

  found.is_regular &= faults == 0
  found
}

// Sets each bit that has an odd number of set bits at or below it.
inline fn running_parity(bits: u64) -> u64 {
  var parity = bits
  for step in 0..6 { parity ^= parity <<% (1 << step) }
  parity
}

// Writes `first` plus the position of each bit. It writes a dozen at a time, to save branches.
inline fn list_bits(all_bits: u64, first: u32, edit out: [u32]) {
  require out.size == 72

  var bits = all_bits
  for at in 0..72 by 12 {
    for k in 0..12 {
      out[at + k] = first + u32(first_set_bit(bits))
      bits = clear_first_set_bit(bits)
    }

    if bits == 0 { break }
  }
}
