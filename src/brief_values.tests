import random
import unicode

fn check_reading(text: Str) {
  for notation in Notation.all {
    expect read(text, notation)
      == values.read(text, notation).map(value => shorten(value, notation))
  }
}

const pieces: List<Text> =
  "0 1 7 00 12 31 305 2024 9999 0000 , . , . - - / $ % € ( ) + e T Z : x".split(' ')
    .map(piece => "{piece}")

test "every mix of a value's pieces is read as the plain reader reads it" (seed: u64) {
  var rng = random.new(seed)
  for _ in 0..200 {
    check_reading(List.filled_by(rng.below(7), _ => copy pieces[rng.below(pieces.size)]).join(""))
  }
}

test "so is any text" (text: Text) { check_reading(unicode.trim(text)) }

test "so are the usual forms, and those that only look like them" {
  for text in "1,234,567.80 1.234,5 12,34 1,2345 1,,234 ,123 1, 0,123 0.050 -0 -$5 5. 5.% $5% 00".split(
    ' '
  ) {
    check_reading(text)
  }

  for text in ["1 234", "1\u{a0}234,5", "-$1\u{202f}234.5", "12 34"] { check_reading(text) }

  for year in ["0000", "0001", "1969", "2024", "2100", "9999", "24"] {
    for (month, day) in [
      ("02", "29"),
      ("12", "31"),
      ("1", "2"),
      ("001", "2"),
      ("00", "10"),
      ("", "1"),
    ] {
      for mark in ["-", "/", "."] {
        check_reading([year, month, day].map(part => "{part}").join(mark))
        check_reading([month, day, year].map(part => "{part}").join(mark))
      }
    }
  }
}

test "so is a date with any time after it" {
  date = each("2026-01-31", "2026/01/31", "1/31/2026", "31.1.2026")
  for clock in ["", " 9:05", " 10:00:00.5", "T10:00", " 13:00"] {
    for half in ["", " AM", " pm", " Pm", "AM"] {
      for zone in ["", " UTC", " utc", "Z", "+02:00"] { check_reading("{date}{clock}{half}{zone}") }
    }
  }
}

test "keys sort as the plain ones do" {
  numbers = "-1e1999 (1,200) -9.5 -0.12 -0.1 -1e-2001 0 1e-2001 .05 0.5 9 10 10.0 999999999999999 1e15 1e1999"
  dates = "0000-01-01 1969-12-31T23:59:59.5Z 1970-01-01 1970-01-01T00:00:00.000001Z 9999-12-31"
  (texts, notation) = each((numbers, Notation.decimal_point), (dates, Notation.year_first))
  for one in texts.split(' ') {
    for other in texts.split(' ') {
      (some(a), some(b)) =
        (read(one, notation)?.key, read(other, notation)?.key) else panic("it's brief")
      (some(x), some(y)) =
        (values.read(one, notation), values.read(other, notation)) else panic("it's a value")
      expect (a < b) == (x.key < y.key)
    }
  }
}

test "a value that an Int can't hold exactly has no key" {
  for text in ["1234567890123456", "1e2000", "-1e-2002"] {
    expect read(text, :decimal_point) == Brief { key: none }
  }

  expect read("2026-01-31T00:00:00.0000001Z", :year_first) == Brief { key: none }
}
