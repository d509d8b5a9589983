// Reads a number or a date as values.read does, but into a key that's one Int. The usual ways of
// writing them are read here, with no allocation, and the rest are passed on.
import time
import ./values { Notation, Value }

// Keys sort as their values do. A value has none if it has too many digits, or is too far from 1.
// The unit is 0 for none, or else its place in `values.units`, counted from 1.
pub data Brief { key: Int?, unit: u8 = 0 }

const dollars = unit_number("$")
pub const percent = unit_number("%")

fn unit_number(unit: Str) -> u8 {
  u8(values.units.find_where(known => known == unit).map(at => at + 1) else 0)
}

const first_bytes = ascii_set("0123456789+-(.,$%")
const other_letters = ascii_set_where(c => c.is_letter() and c.lower_ascii() is not 'e' | 't' | 'z')
const time_endings: List<Text> = ["am", "pm", "utc", "am utc", "pm utc"]

// This is false for most text, and never for a value that has no spaces around it.
pub fn may_be_value(text: [u8]) -> Bool {
  first = text.first() else return false
  if first < 0x80 and not first_bytes.has(first) { return false }
  at = text.find_in(other_letters) else return true
  text[..at].ends_with(" ") and time_endings.any(ending => text[at..].equals_no_case_ascii(ending))
}

pub fn read(text: [u8], notation: Notation) -> Brief? {
  usual = match notation {
    :decimal_point => read_usual_number(text, '.', ',')
    :decimal_comma => read_usual_number(text, ',', '.')
    :year_first => read_usual_date(text, 0, 1, 2)
    :month_first => read_usual_date(text, 2, 0, 1)
    :day_first => read_usual_date(text, 2, 1, 0)
  }

  if usual is not none or not may_be_value(text) { return usual }
  shorten(try values.read(try text.utf8(), notation), notation)
}

const max_digits = 15
const max_power = 2000
const powers_of_ten: List<Int> = List.filled_by(max_digits + 1, power => 10.pow(power))

// For the number 0.DIGITS times ten to the power, whose first digit isn't 0.
fn number_key(sign: Int, digits: Int, digit_count: Int, power: Int) -> Int {
  scaled = digits * powers_of_ten[max_digits - digit_count]
  sign * ((power + max_power) * powers_of_ten[max_digits] + scaled)
}

fn shorten(value: Value, notation: Notation) -> Brief {
  unit = unit_number(value.unit)
  if notation is not :decimal_point | :decimal_comma {
    (seconds, nanoseconds, finer) = value.key
    if nanoseconds % 1000 != 0 or not finer.is_empty() { return Brief { key: none } }
    return Brief { key: seconds * 1_000_000 + nanoseconds / 1000 }
  }

  (sign, signed_power, bytes) = value.key
  if sign == 0 { return Brief { key: 0, unit } }
  digits = if sign > 0 { copy bytes } else { bytes[..bytes.size - 1].map(byte => ~byte) }
  if digits.size > max_digits or signed_power.abs() > max_power { return Brief { key: none, unit } }
  number = digits.parse_digits(10) else panic("a key has only digits")
  Brief { key: number_key(sign, number, digits.size, sign * signed_power), unit }
}

// Reads forms such as 12, -$1,200.50 and 7.5%.
inline fn read_usual_number(text: [u8], point: u8, group_mark: u8) -> Brief? {
  var rest = text, sign = 1, unit: u8 = 0
  if rest.first() == '-' { (rest, sign) = (rest[1..], -1) }
  if rest.first() == '$' {
    (rest, unit) = (rest[1..], dollars)
  } else if rest.last() == '%' {
    (rest, unit) = (rest[..rest.size - 1], percent)
  }

  if rest.size > max_digits { return none }
  var digits = 0, whole_count = 0, group_size = 0, at: Size = 0
  while at < rest.size and rest[at] != point {
    if rest[at] == group_mark {
      is_first = group_size == whole_count
      if group_size != 3 and not (is_first and 1 <= group_size <= 3) { return none }
      group_size = 0
    } else {
      digits = digits * 10 + (try rest[at].to_digit(10))
      (whole_count, group_size) = (whole_count + 1, group_size + 1)
    }

    at += 1
  }

  if whole_count == 0 or (whole_count > 1 and rest[0] == '0') { return none }
  if group_size != whole_count and group_size != 3 { return none }
  fraction = rest[min(at + 1, rest.size)..]
  for byte in fraction { digits = digits * 10 + (try byte.to_digit(10)) }
  if digits == 0 { return Brief { key: 0, unit } }
  digit_count = u64(digits).ilog10() + 1
  Brief { key: number_key(sign, digits, digit_count, digit_count - fraction.size), unit }
}

// Reads a date with no time, given which of its three numbers is the year, the month and the day.
fn read_usual_date(text: [u8], year: Int, month: Int, day: Int) -> Brief? {
  if text.size > 10 { return none }
  var numbers = [0; 3], sizes = [0; 3], part = 0
  for byte in text {
    if byte.to_digit(10) is some(digit) {
      (numbers[part], sizes[part]) = (numbers[part] * 10 + digit, sizes[part] + 1)
    } else if part < 2 and (byte == '-' or (year > 0 and byte is '/' | '.')) {
      part += 1
    } else {
      return none
    }
  }

  if sizes[year] != 4 or (year == 0 and sizes != [4, 2, 2]) { return none }
  date = try time.Date.of(numbers[year], numbers[month], numbers[day])
  Brief { key: date.start_of_day().ms() * 1000 }
}
