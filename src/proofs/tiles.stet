part of tiles

proof fn counts_down() {
  claim countdown.size == max_short_size
  claim every i in 0..max_short_size { countdown[i] == max_short_size - 1 - i }
}

proof fn has_a_bit(word: u64) {
  claim word == 0 or any k in 0..64 { has_bit(word, k) }

  prove word == 0 or has_bit(word, first_set_bit(word))
}
