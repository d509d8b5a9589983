// Reads numbers and dates into keys that sort exactly as their values do. Nothing is rounded.
import time
import unicode

// The ways that a column may write its values. Any date may have a time after it.
pub type Notation =
  | decimal_point  // 1,234.50 or 1 234.50
  | decimal_comma  // 1.234,50 or 1 234,50
  | year_first     // 2026-01-31 or 2026/01/31
  | month_first    // 1/31/2026
  | day_first      // 31/1/2026

pub fn Notation.is_for_numbers(self) -> Bool { self is :decimal_point | :decimal_comma }

// The notation that may read the same text as another value. Year first has none but itself.
pub fn Notation.rival(self) -> Notation {
  match self {
    :decimal_point => :decimal_comma
    :decimal_comma => :decimal_point
    :year_first => :year_first
    :month_first => :day_first
    :day_first => :month_first
  }
}

// For a number, this is its sign, its power of ten and its digits. For a date, it's the seconds and
// nanoseconds since 1970, and any digits that are finer than those.
pub type Key = (Int, Int, List<u8>)

// The unit is a currency symbol or a percent sign, or else it's empty.
pub data Value { key: Key, unit: Text = "" }

pub fn read(text: Str, notation: Notation) -> Value? {
  match notation {
    :decimal_point => read_number(text, '.', ',')
    :decimal_comma => read_number(text, ',', '.')
    :year_first => read_timestamp(text) else read_date_and_time(text, notation)
    :month_first | :day_first => read_date_and_time(text, notation)
  }
}

pub const units: List<Text> = ["$", "€", "£", "¥", "%"]

// Reads forms such as -$5, $-5, ($5), $(5), 5 € and 5%.
fn read_number(text: Str, point: u8, group_mark: u8) -> Value? {
  var rest = text, signs = 0, is_negative = false, unit = ""

  // A sign or parentheses may come on either side of the unit.
  for is_before_unit in [true, false] {
    if rest.strip_prefix("(")?.strip_suffix(")") is some(inside) {
      (rest, signs, is_negative) = (inside, signs + 1, true)
    } else if rest.starts_with("-") or rest.starts_with("+") {
      (rest, signs, is_negative) = (rest[1..], signs + 1, rest.starts_with("-"))
    }

    if is_before_unit { (rest, unit) = split_unit(rest) }
  }

  if signs > 1 { return none }
  (digits, power) = try read_digits(rest.lower_ascii(), point, group_mark)
  Value { key: number_key(is_negative, digits, power), unit }
}

fn split_unit(text: Str) -> (Str, Text) {
  from text

  for unit in units {
    if (text.strip_prefix(unit) else text.strip_suffix(unit)) is some(rest) {
      return (unicode.trim(rest), unit)
    }
  }

  (text, "")
}

// Returns the digits and a power, where the number is 0.DIGITS times ten to that power.
fn read_digits(text: [u8], point: u8, group_mark: u8) -> (List<u8>, Int)? {
  (mantissa, exponent_text) = text.cut('e')
  exponent = if exponent_text is some(written) { try i32.of(try written.to_int()) } else { 0 }
  (grouped, after_point) = mantissa.cut(point)
  whole = try without_group_marks(grouped, group_mark)
  if whole.size > 1 and whole[0] == '0' { return none }  // 007 is a code, and isn't the same as 7.

  var digits = copy whole
  if after_point is some(fraction) { digits.extend(fraction) }
  if digits.is_empty() or not digits.all(digit => digit.is_digit()) { return none }
  (digits, whole.size + Int(exponent))
}

// Spaces may take the mark's place. If there are both, the later kind is left in, and isn't a
// digit.
fn without_group_marks(text: [u8], mark: u8) -> List<u8>? {
  first = text.first_where(byte => not byte.is_digit()) else return copy text
  if first == mark { return joined_groups(text, mark) }
  if text.is_ascii() {
    return if first == ' ' { joined_groups(text, ' ') } else { none }
  }

  joined_groups(text.replace("\u{a0}", " ").replace("\u{202f}", " "), ' ')
}

fn joined_groups(text: [u8], mark: u8) -> List<u8>? {
  groups = text.split(mark).list()
  is_well_grouped = 1 <= groups[0].size <= 3 and groups[1..].all(group => group.size == 3)
  if is_well_grouped { text.filter(byte => byte != mark) } else { none }
}

fn number_key(is_negative: Bool, digits: [u8], power: Int) -> Key {
  first = digits.find_where(digit => digit != '0') else return (0, 0, [])
  last = digits.find_last_where(digit => digit != '0') else panic("a digit isn't 0")
  significant = digits[first..last + 1]
  if not is_negative { return (1, power - first, copy significant) }

  // Negative numbers sort the other way. The last byte puts -0.1 after -0.12.
  var inverted = significant.map(digit => ~digit)
  inverted.push(0xff)
  (-1, first - power, inverted)
}

const date_size = "2026-01-31".size
const minute_size = "2026-01-31 10:00".size
const nanosecond_size = "2026-01-31 10:00:00.123456789".size
const zone_marks = ascii_set("Zz+-")

// Reads forms such as 2026-01-31T10:00+02:00. A date alone means midnight, and a time with no zone
// is in UTC.
fn read_timestamp(text: Str) -> Value? {
  if text.get(4) != '-' or text.size < date_size { return none }
  (local, zone) = split_zone(text)
  left_out = if text.size == date_size {
    "T00:00:00"
  } else if local.size == minute_size {
    ":00"
  } else {
    ""
  }

  timestamp = time.Timestamp.parse("{local}{left_out}{zone}") catch _ { return none }
  (seconds, nanoseconds) = timestamp.to_parts()
  finer = local.bytes[min(nanosecond_size, local.size)..].trim_end_chars("0")
  Value { key: (seconds, nanoseconds, copy finer) }
}

// The zone is Z unless the timestamp has another.
fn split_zone(text: Str) -> (Str, Str) {
  from text

  if text.strip_suffix(" UTC") is some(local) { return (local, "Z") }
  offset = text.bytes[date_size..].find_in(zone_marks) else return (text, "Z")
  (text[..date_size + offset].trim_end(), text[date_size + offset..])
}

// Reads forms such as 2026/01/31 and 1/31/2026 9:05 PM, by writing them as timestamps. Those end in
// UTC, so a time that has a Z or an offset is refused.
fn read_date_and_time(text: Str, notation: Notation) -> Value? {
  (day, clock) = text.cut(' ')
  date = try read_date(day, notation)
  local = clock?.trim_suffix(" UTC") else "0:00"
  read_timestamp("{date} {try on_24_hour_clock(local)} UTC")
}

const date_marks = ascii_set("/.-")

fn read_date(text: Str, notation: Notation) -> time.Date? {
  if notation == :year_first {
    if text.has('-') { return time.Date.parse(text) }
    return time.Date.parse(text.replace("/", "-"))
  }

  [first, second, year] = text.split_in(date_marks).list() else return none
  if year.size != 4 { return none }
  (month, day) = if notation == :month_first { (first, second) } else { (second, first) }
  time.Date.of(try year.parse_digits(10), try month.parse_digits(10), try day.parse_digits(10))
}

// What a date becomes if its day and its month change places.
pub type Swapped = same_date | other_date | no_date

// Takes a date that's been read with the day or the month first. Every month has at least 12 days,
// so those two numbers settle it, which is far quicker than reading the date and its time again.
pub fn swapped(date: [u8]) -> Swapped {
  (first, rest) = leading_number(date)
  (second, _) = leading_number(rest)
  if first > 12 or second > 12 {
    :no_date
  } else if first == second {
    :same_date
  } else {
    :other_date
  }
}

// Returns the number that the text begins with, and what follows the mark after it.
fn leading_number(text: [u8]) -> (Int, [u8]) {
  var number = 0, at: Size = 0
  while text[at].to_digit(10) is some(digit) { (number, at) = (number * 10 + digit, at + 1) }
  (number, text[at + 1..])
}

// Writes 9:05 as 09:05, and 9:05 PM as 21:05. What follows the hour is left for the caller to
// check.
fn on_24_hour_clock(clock: Str) -> Text? {
  (digits, half) = clock.cut(' ')
  (hour_digits, some(rest)) = digits.cut(':') else return none
  if hour_digits.size > 2 { return none }
  var hour = try hour_digits.parse_digits(10)
  if half is some(word) {
    is_pm = word.equals_no_case_ascii("pm")
    if hour is not 1..=12 or not (is_pm or word.equals_no_case_ascii("am")) { return none }
    hour = hour % 12 + if is_pm { 12 } else { 0 }
  }

  "{hour.zero_pad(2)}:{rest}"
}
