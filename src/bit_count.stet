// Counts the bits that are set in a mask, in the way that's fastest on this processor.
import ./tiles { Mask, row_words }

// Most processors with AVX-512 count the bits of a whole vector in one instruction.
pub inline fn count_bits(mask: Mask) -> Int {
  claim same as count_each_word
  claim result == mask.sum(word => word.count_ones())

  if has_avx512() { count_each_word(mask) } else { count_by_adding_rows(mask) }
}

inline fn count_each_word(mask: Mask) -> Int {
  var count = 0
  for word in mask { count += word.count_ones() }
  count
}

// AVX2 counts bits a word at a time, so this first adds the mask's 8 rows together, bit by bit, and
// has half as many words left to count.
inline fn count_by_adding_rows(mask: Mask) -> Int {
  var ones = [u64(0); row_words], twos = [u64(0); row_words], fours = [u64(0); row_words]
  for k in 0..row_words {
    (carry_a, sum_a) = add_bits(mask[k], mask[row_words + k], mask[2 * row_words + k])
    (carry_b, sum_b) = add_bits(sum_a, mask[3 * row_words + k], mask[4 * row_words + k])
    (carry_c, sum_c) = add_bits(sum_b, mask[5 * row_words + k], mask[6 * row_words + k])
    ones[k] = sum_c
    (fours[k], twos[k]) = add_bits(carry_a, carry_b, carry_c)
  }

  var count = 0
  for k in 0..row_words {
    count += mask[7 * row_words + k].count_ones()
      + ones[k].count_ones()
      + 2 * twos[k].count_ones()
      + 4 * fours[k].count_ones()
  }

  count
}

// Adds three bits in each of the 64 places, and returns the carries and the sums.
inline fn add_bits(a: u64, b: u64, c: u64) -> (u64, u64) {
  claim 2 * result.0.count_ones() + result.1.count_ones()
    == a.count_ones() + b.count_ones() + c.count_ones()

  ((a & b) | (c & (a ^ b)), a ^ b ^ c)
}
