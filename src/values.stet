// Reads numbers and dates into keys that sort exactly as their values do. Nothing is rounded.
import time
import unicode

// The ways that a column may write its values.
pub type Notation =
  | decimal_point  // 1,234.50
  | decimal_comma  // 1.234,50
  | year_first     // 2026-01-31, with or without a time
  | month_first    // 1/31/2026
  | day_first      // 31/1/2026

// The notation that may read the same text as another value. Year first has none but itself.
pub fn Notation.rival(self) -> Notation {
  match self {
    :decimal_point => :decimal_comma
    :decimal_comma => :decimal_point
    :year_first => :year_first
    :month_first => :day_first
    :day_first => :month_first
  }
}

// For a number, this is its sign, its power of ten and its digits. For a date, it's the seconds and
// nanoseconds since 1970.
pub type Key = (Int, Int, List<u8>)

// The unit is a currency symbol or a percent sign, or else it's empty.
pub data Value { key: Key, unit: Text = "" }

pub fn read(text: Str, notation: Notation) -> Value? {
  match notation {
    :decimal_point => read_number(text, '.', ',')
    :decimal_comma => read_number(text, ',', '.')
    :year_first => read_timestamp(text)
    :month_first => {
      (month, day, year) = try date_parts(text)
      date_value(year, month, day)
    }
    :day_first => {
      (day, month, year) = try date_parts(text)
      date_value(year, month, day)
    }
  }
}

pub const units: List<Text> = ["$", "€", "£", "¥", "%"]

// Reads forms such as -$5, $-5, ($5), $(5), 5 € and 5%.
fn read_number(text: Str, point: u8, group_mark: u8) -> Value? {
  var rest = text, signs = 0, is_negative = false, unit = ""

  // A sign or parentheses may come on either side of the unit.
  for is_before_unit in [true, false] {
    if rest.strip_prefix("(")?.strip_suffix(")") is some(inside) {
      (rest, signs, is_negative) = (inside, signs + 1, true)
    } else if rest.starts_with("-") or rest.starts_with("+") {
      (rest, signs, is_negative) = (rest[1..], signs + 1, rest.starts_with("-"))
    }

    if is_before_unit { (rest, unit) = split_unit(rest) }
  }

  if signs > 1 { return none }
  (digits, power) = try read_digits(rest.lower_ascii(), point, group_mark)
  Value { key: number_key(is_negative, digits, power), unit }
}

fn split_unit(text: Str) -> (Str, Text) {
  from text

  for unit in units {
    if (text.strip_prefix(unit) else text.strip_suffix(unit)) is some(rest) {
      return (unicode.trim(rest), unit)
    }
  }

  (text, "")
}

// Returns the digits and a power, where the number is 0.DIGITS times ten to that power.
fn read_digits(text: [u8], point: u8, group_mark: u8) -> (List<u8>, Int)? {
  (mantissa, exponent_text) = text.cut('e')
  exponent = if exponent_text is some(written) { try i32.of(try written.to_int()) } else { 0 }
  (grouped, after_point) = mantissa.cut(point)
  whole = try without_group_marks(grouped, group_mark)
  if whole.size > 1 and whole[0] == '0' { return none }  // 007 is a code, and isn't the same as 7.

  var digits = copy whole
  if after_point is some(fraction) { digits.extend(fraction) }
  if digits.is_empty() or not digits.all(digit => digit.is_digit()) { return none }
  (digits, whole.size + Int(exponent))
}

fn without_group_marks(text: [u8], mark: u8) -> List<u8>? {
  groups = text.split(mark).list()
  is_well_grouped =
    groups.size <= 1 or (1 <= groups[0].size <= 3 and groups[1..].all(group => group.size == 3))
  if is_well_grouped { text.filter(byte => byte != mark) } else { none }
}

fn number_key(is_negative: Bool, digits: [u8], power: Int) -> Key {
  first = digits.find_where(digit => digit != '0') else return (0, 0, [])
  last = digits.find_last_where(digit => digit != '0') else panic("a digit isn't 0")
  significant = digits[first..last + 1]
  if not is_negative { return (1, power - first, copy significant) }

  // Negative numbers sort the other way. The last byte puts -0.1 after -0.12.
  var inverted = significant.map(digit => ~digit)
  inverted.push(0xff)
  (-1, first - power, inverted)
}

const date_size = "2026-01-31".size
const minute_size = "2026-01-31 10:00".size
const zone_marks = ascii_set("Zz+-")

// A date alone means midnight, and a time with no zone is in UTC.
fn read_timestamp(text: Str) -> Value? {
  if text.get(4) != '-' or text.size < date_size { return none }
  zone_start = text.bytes[date_size..].find_in(zone_marks).map(at => date_size + at) else text.size
  (local, zone) = (text[..zone_start].trim_end(), text[zone_start..])
  left_out = if text.size == date_size {
    "T00:00:00"
  } else if local.size == minute_size {
    ":00"
  } else {
    ""
  }

  in_full = "{local}{left_out}{if zone.is_empty() { "Z" } else { zone }}"
  timestamp = time.Timestamp.parse(in_full) catch _ { return none }
  (seconds, nanoseconds) = timestamp.to_parts()
  Value { key: (seconds, nanoseconds, []) }
}

// Reads three numbers with slashes, periods or hyphens between them, of which the last is a year.
fn date_parts(text: Str) -> (Int, Int, Int)? {
  [first, second, year] = text.split_in(date_marks).list() else return none
  if year.size != 4 { return none }
  (try first.parse_digits(10), try second.parse_digits(10), try year.parse_digits(10))
}

const date_marks = ascii_set("/.-")

fn date_value(year: Int, month: Int, day: Int) -> Value? {
  date = try time.Date.of(year, month, day)
  read_timestamp("{date}")
}
