fn key(text: Str, notation: Notation = :decimal_point) -> Key {
  value = read(text, notation) else panic("it should be readable")
  value.key
}

fn expect_rising(texts: [Str], notation: Notation) {
  for i in 1..texts.size { expect key(texts[i - 1], notation) < key(texts[i], notation) }
}

test "numbers sort by value, however long they are" {
  expect_rising(
    ["-1e30", "(1,200)", "-10", "-9.5", "-0.12", "-0.1", "0", "1e-400", ".05", "0.5", "9", "10"],
    :decimal_point,
  )
  expect_rising(["9007199254740992", "9007199254740993", "9007199254740993.01"], :decimal_point)
  expect_rising(["-0,5", "2,25", "3", "1.500", "1.500,01 €"], :decimal_comma)
}

test "one number has one key, however it's spelled" {
  for text in ["1200.00", "1,200", "+1200", "$1,200.0", "1.2E3", "1200 €", "12000e-1"] {
    expect key(text) == key("1200")
  }

  for text in ["-$5", "$-5", "($5.00)"] { expect key(text) == key("-5") }
  expect key("-0.0") == key("0")
}

test "other text isn't a number" {
  for text in ["", "-", ".", "$", "007", "1,23", "1234,567", "1.2.3", "--5", "(-5)", "1e", "$5%"] {
    expect read(text, :decimal_point) is none
  }
}

test "other text isn't a date" {
  for text in ["2026-01-31-01", "2026-01-31Z", "2026-01-31 10", "2026-01-31 10:00+", "2026-01-3é"] {
    expect read(text, :year_first) is none
  }
}

test "a number has one sign at most" {
  for text in ["-(5)", "((5))", "($(5))", "($-5)", "-$(5)", "$(5", "(+5)"] {
    expect read(text, :decimal_point) is none
  }
}

fn scaled(units: i16, places: Int) -> Text {
  digits = Int(units).abs().zero_pad(places + 1)
  point = digits.size - places
  "{if units < 0 { "-" } else { "" }}{digits[..point]}.{digits[point..]}"
}

type Places = Int where 0 <= it <= 4

test "keys compare as the numbers do" (a: i16, a_places: Places, b: i16, b_places: Places) {
  (left, right) = (key(scaled(a, a_places)), key(scaled(b, b_places)))
  difference = Int(a) * 10.pow(b_places) - Int(b) * 10.pow(a_places)
  expect (left < right) == (difference < 0)
  expect (left == right) == (difference == 0)
}

test "dates sort by time" {
  expect_rising(
    ["1969-12-31", "2026-01-31T01:00:00+02:00", "2026-01-31", "2026-01-31 00:01", "9999-12-31"],
    :year_first,
  )
  expect_rising(["12/31/2025", "1/2/2026", "02/01/2026"], :month_first)
  expect_rising(["31.12.2025", "02.01.2026", "1.2.2026"], :day_first)
  expect key("2026-01-31 00:00:00", :year_first) == key("1/31/2026", :month_first)
  expect read("2026-02-30", :year_first) is none
  expect read("31/1/2026", :month_first) is none
}

test "a time with no seconds may have a zone, and a symbol may be outside parentheses" {
  expect read("2026-01-31T10:00+02:00", :year_first)?.key == key("2026-01-31 08:00", :year_first)
  expect read("$(5.00)", :decimal_point)?.key == key("-5")
}

test "any way of writing a time goes with any way of writing a zone" {
  (zone, utc_hour) = each(("", 10), ("Z", 10), ("z", 10), ("+02:00", 8), ("-0500", 15), ("+01", 9))
  clock = each("10:30", "10:30:00", "10:30:00.000")
  text = "2026-01-31{each("T", " ")}{clock}{each("", " ")}{zone}"
  expect read(text.trim(), :year_first)?.key
    == key("2026-01-31T{utc_hour.zero_pad(2)}:30:00Z", :year_first)
}

test "any way of writing a date goes with any time of day, on either clock" {
  (date, notation) = each(
    ("2026-01-31", Notation.year_first),
    ("2026/01/31", Notation.year_first),
    ("1/31/2026", Notation.month_first),
    ("01-31-2026", Notation.month_first),
    ("31.1.2026", Notation.day_first),
  )
  midnight = 1_769_817_600
  expect read(date, notation)?.key == (midnight, 0, [])

  (ending, seconds, nanoseconds) = each(("", 0, 0), (":59", 59, 0), (":07.25", 7, 250_000_000))
  (width, zone) = (each(1, 2), each("", " UTC"))
  for hour in 0..24 {
    dial = [12, 1, 2, 3, 4, 5, 6, 7, 8, 9, 10, 11][hour % 12]
    halves = if hour < 12 { ["AM", "am", "aM"] } else { ["PM", "pm", "Pm"] }
    clocks = halves.map(half => "{dial.zero_pad(width)}:05{ending} {half}")
    for clock in clocks + ["{hour.zero_pad(width)}:05{ending}"] {
      expect read("{date} {clock}{zone}", notation)?.key
        == (midnight + 3600 * hour + 300 + seconds, nanoseconds, [])
    }
  }
}

test "an impossible or misspelled time isn't a date" {
  date = each("2026-01-31", "2026/01/31", "1/2/2026")
  for clocks in [
    "13:00 PM|13:00 AM|0:30 AM|00:00 PM|24:00|10:60|10:00:60|010:00|:00|+1:00|10:0|10:00:0|10:0é",
    "10|10 AM|10:00.5|10:00:00.|10:00AM|10:00 A|10:00  AM|10:00 AM PM|AM| 10:00|10:00\t AM",
    "UTC|10:00UTC|10:00  UTC|10:00 UTC AM|10:00 UTC UTC|10:00Z UTC|10:00+02:00 UTC|10:00 UTC+2",
  ] {
    for clock in clocks.split('|') {
      expect Notation.all.all(notation => read("{date} {clock}", notation) is none)
    }
  }
}

test "a T, a Z or an offset only goes with a date such as 2026-01-31 and a time such as 09:00" {
  zone = each("Z", "+02:00", " -0500")
  for text in [
    "2026/01/31 10:00{zone}",
    "1/31/2026 10:00{zone}",
    "31.1.2026 10:00:00{zone}",
    "2026-01-31 9:00{zone}",
    "2026-01-31 10:00 AM{zone}",
    "2026-01-31 10:00{zone} AM",
    "2026/01/31T10:00",
    "1/31/2026T10:00",
    "2026-01-31T9:00",
    "2026-01-31T10:00 AM",
  ] {
    expect Notation.all.all(notation => read(text, notation) is none)
  }

  expect read("2026-01-31T10:00 UTC", :year_first)?.key == key("2026-01-31T10:00Z", :year_first)
  expect key("2026-01-31 08:00-12:00", :year_first) == key("2026-01-31 20:00", :year_first)
}

test "a date has a year of four digits, and a month's number" {
  for text in "1/31/26|1/31/26 10:00|31 Jan 2026|2026/1/31|2026/01-31|2026.01.31|2026/02/30".split(
    '|'
  ) {
    expect Notation.all.all(notation => read(text, notation) is none)
  }
}

test "any way of writing a sign goes with any symbol, on either side of it" {
  (open, close, expected) =
    each(("", "", "1200"), ("+", "", "1200"), ("-", "", "-1200"), ("(", ")", "-1200"))
  (unit, gap, digits) = (units[each(0..units.size)], each("", " "), each("1,200.00", "1.2e3"))
  for text in [
    "{open}{unit}{gap}{digits}{close}",
    "{unit}{gap}{open}{digits}{close}",
    "{open}{digits}{gap}{unit}{close}",
    "{open}{digits}{close}{gap}{unit}",
  ] {
    expect read(text, :decimal_point) == Value { key: key(expected), unit }
  }
}

const spaces: List<Text> = [" ", "\u{a0}", "\u{202f}"]

test "no way of marking thousands changes a number" (whole: u32) {
  (notation, point, mark) =
    each((Notation.decimal_point, ".", ","), (Notation.decimal_comma, ",", "."))
  for number in [Int(whole), 1000 + Int(whole), 1_000_000 * Int(whole)] {
    for between in spaces + [mark] {
      digits = number.with_commas().replace(",", between)
      expect read(digits, notation)?.key == key("{number}")
      expect read("-{digits}{point}50{between.trim_prefix(mark)}€", notation)
        == Value { key: key("-{number}.5"), unit: "€" }
    }
  }
}

test "spaces only go between thousands, and not beside another mark" {
  (space, notation) =
    (spaces[each(0..spaces.size)], each(Notation.decimal_point, Notation.decimal_comma))
  for texts in [
    "12 34|1 2345|1234 567|1 23 456|1  234|0 123|- 123|1 234 .5|1 234 ,5|0.123 456|0,123 456",
    "1 234,567.5|1 234.567,5|1,234 567|1.234 567|1 234,567,890|1 234.567.890|1e1 000|1\t234",
  ] {
    for text in texts.split('|') { expect read(text.replace(" ", space), notation) is none }
  }

  expect read("1 234{space}567", notation)?.key == key("1234567")
  expect read("1{space}234,567", :decimal_point) is none
  expect read("1{space}234.567", :decimal_comma) is none
}

test "no text makes a reader panic" (text: Text, notation: Notation) { _ = read(text, notation) }
