// Remembers the numbers of short cells by their bytes. In a column with few values, that finds most
// cells in a third of the time that the dictionary takes.
import ./batches { Batch }
import ./spellings { words_at }

// A cell of up to 13 bytes. Then comes its size plus 1, so that an unused entry has 0, and then its
// number, in the top 16 bits.
data Entry { low: u64, high: u64 }
const max_size = 13

pub type RecentCells { entries: List<Entry> = [] }

pub fn RecentCells.new() -> RecentCells { RecentCells {} }

// Makes room for a column that has this many spellings so far, or gives up if they're too many.
pub fn RecentCells.suit(edit self, spelling_count: Size) {
  size = if spelling_count > 3000 { 0 } else { 1 << min(u64(spelling_count).bit_width() + 5, 13) }
  if size != @entries.size { @entries = List.filled(size, Entry { low: 0, high: 0 }) }
}

inline fn entry_for(text: [u8], start: Size, size: Int) -> Entry {
  require 0 <= size <= max_size

  (low, high) = words_at(text, start, size)
  Entry { low, high: high | (u64(size + 1) << 40) }
}

inline fn Entry.slot(self, slot_count: Size) -> Int {
  mixed = ((@low *% 0x9e37_79b9_7f4a_7c15).rotate_left(31) ^ @high) *% 0xa076_1d64_78bd_642f
  Int(mixed >> 51) & (slot_count - 1)
}

// Writes the number of each row's cell at `place`, and returns the rows for which that isn't known.
pub simd fn RecentCells.look_up(
  self,
  batch: Batch,
  place: Size,
  width: Size,
  edit numbers: [u32],
) -> List<u32> {
  (entries, text) = (@entries[..], batch.bytes[..])
  if entries.is_empty() { return List.filled_by(numbers.size, row => u32(row)) }
  var unknown = List<u32>(), index = place
  for row in 0..numbers.size {
    (start, end) = batch.written_cell(index)
    index += width
    if 0 <= end - start <= max_size {
      wanted = entry_for(text, start, end - start)
      entry = entries[wanted.slot(entries.size)]
      numbers[row] = u32(entry.high >> 48)
      if (entry.low ^ wanted.low) | ((entry.high ^ wanted.high) <<% 16) == 0 { continue }
    }

    unknown.push(u32(row))
  }

  unknown
}

pub inline fn RecentCells.note(edit self, batch: Batch, index: Int, number: u32) {
  if @entries.is_empty() { return }
  (start, end) = batch.written_cell(index)
  if end - start > max_size or number > u16.max_value() { return }
  entry = entry_for(batch.bytes, start, end - start)
  @entries[entry.slot(@entries.size)] = Entry { ..entry, high: entry.high | (u64(number) << 48) }
}
