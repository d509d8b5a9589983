test "both ways count every bit" (mask: Mask) {
  var expected = 0
  for word in mask {
    for bit in 0..64 { expected += Int((word >> bit) & 1) }
  }

  expect count_each_word(mask) == expected and count_by_adding_rows(mask) == expected
}
