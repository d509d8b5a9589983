part of row_masks

// Rows that rise, and have no room for a gap, are the table's first.
proof fn rises_by_one_or_more(rows: [u32], from: Int, to: Int) {
  require is_rising(rows), 0 <= from <= to < rows.size
  claim rows[to] - rows[from] >= to - from
  decreases to - from

  if from < to { rises_by_one_or_more(rows, from, to - 1) }
}

pub proof fn ones_from(word: u64, from: Int) {
  require 0 <= from < 64
  claim (word >> from).count_ones() == range_list(from, 64).count(k => has_bit(word, k))
  decreases 64 - from

  if from < 63 { ones_from(word, from + 1) }
}

// A mask has as many rows as its words have ones.
pub proof fn ones_are_rows(mask: [u64], words: Int) {
  require 0 <= words <= mask.size
  claim mask[..words].sum(word => word.count_ones())
    == range_list(0, words * 64).count(row => has_row(mask, row))

  if words > 0 {
    ones_are_rows(mask, words - 1)
    ones_from(mask[words - 1], 0)
    rows_in_word(mask, words - 1, 64)
  }
}

proof fn rows_in_word(mask: [u64], word: Int, bits: Int) {
  require 0 <= word < mask.size, 0 <= bits <= 64
  claim range_list(word * 64, word * 64 + bits).count(row => has_row(mask, row))
    == range_list(0, bits).count(k => has_bit(mask[word], k))

  if bits > 0 { rows_in_word(mask, word, bits - 1) }
}

pub proof fn none_picked(rows: [u32], mask: [u64], from: Int, to: Int) {
  require 0 <= from <= to <= rows.size, every at in from..to { not has_row(mask, at) }
  claim picked(rows, mask, to) == picked(rows, mask, from)
}

pub proof fn all_picked(rows: [u32], mask: [u64], from: Int, to: Int) {
  require 0 <= from <= to <= rows.size, every at in from..to { has_row(mask, at) }
  claim picked(rows, mask, to) == picked(rows, mask, from) + rows[from..to]
}

// A mask whose bits are a test's answers picks the rows that pass it.
pub proof fn picks_by(rows: [u32], mask: [u64], end: Int, passes: fn(u32) -> Bool) {
  require 0 <= end <= rows.size, every at, row in rows { has_row(mask, at) == passes(row) }
  claim picked(rows, mask, end) == rows[..end].filter(passes)
  claim picked(rows, mask, end).size == range_list(0, end).count(at => has_row(mask, at))

  if end > 0 { picks_by(rows, mask, end - 1, passes) }
}

proof fn picks_in_order(rows: [u32], mask: [u64], end: Int) {
  require 0 <= end <= rows.size, is_rising(rows)
  claim picked(rows, mask, end).size == range_list(0, end).count(at => has_row(mask, at))
  claim is_rising(picked(rows, mask, end))
    and every row in picked(rows, mask, end) { row <= rows[end - 1] }
  claim picked(rows, mask, end).size < end or picked(rows, mask, end) == rows[..end]

  if end > 0 { picks_in_order(rows, mask, end - 1) }
}

pub proof fn counts_picked(rows: [u32], mask: [u64]) {
  require is_mask_for(mask, rows.size), is_rising(rows)

  spec members = picked(rows, mask, rows.size)
  claim members.size == range_list(0, mask.size * 64).count(at => has_row(mask, at))
  claim is_rising(members) and (members.size < rows.size or members == rows)

  picks_in_order(rows, mask, rows.size)
  range_list_join(0, rows.size, mask.size * 64)
}
