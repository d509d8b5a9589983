fn check_numbers(texts: [Text]) {
  var dictionary = Dictionary(), expected = Map<Text, Int>()
  for text in texts + texts {
    next = expected.size
    expect dictionary.number_of(text) == expected.get_or_insert(text, next)
  }

  spellings = dictionary.into_spellings()
  expect List.filled_by(spellings.count(), i => "{spellings.text(i)}") == expected.keys()
}

test "spellings are numbered as a Map would number them" (texts: List<Text>) {
  check_numbers(texts)
}

test "spellings of any size that differ in one byte are told apart, as the table grows" {
  var texts = List<Text>()
  for size in 0..70 {
    texts.push("\u{0}".repeat(size))
    for at in 0..size { texts.push("x".repeat(at) + "y" + "x".repeat(size - at - 1)) }
  }

  check_numbers(texts)
}

test "what follows a cell isn't part of it" {
  var dictionary = Dictionary()
  text = "ab,ab;abc" + " ".repeat(margin)
  cells = [(0, 2), (3, 5), (6, 8), (6, 9)].map(((from, to)) => Cell.of(text, from, to))
  var numbers = List.filled(4, u32(9))
  dictionary.number_all(text, cells, edit numbers)
  expect numbers == [0, 0, 0, 1]
}
