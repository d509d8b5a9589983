import random
import ./sheets

test "wider text is cut to its beginning and an ellipsis" {
  expect shorten("Northwind Trading Limited", 12) == "Northwind T…"
  expect shorten("Northwind Trading Limited", 11) == "Northwind …"
  expect shorten("Bolt Freight", 12) == "Bolt Freight"
  expect shorten("Bolt Freight", Int.max_value()) == "Bolt Freight"
  expect shorten("Bolt", 2) == "B…"
  expect shorten("", 2) == ""
}

test "width is in terminal columns, and a character is never split" {
  expect shorten("Société", 7) == "Société"
  expect shorten("Socie\u{301}te\u{301}", 6) == "Socie\u{301}…"
  expect shorten("東京海上", 8) == "東京海上"
  expect shorten("東京海上", 6) == "東京…"
  expect shorten("東京海上", 2) == "…"
  expect shorten("🇩🇪🇫🇷🇮🇹", 4) == "🇩🇪…"
  expect shorten("👨\u{200d}👩\u{200d}👧 Ltd", 3) == "👨\u{200d}👩\u{200d}👧…"
}

test "control characters take the room that the table gives them" {
  expect shorten("a\tb\r\nc", 5) == "a\u{fffd}b\u{fffd}…"
  expect shorten("\u{200f}abcde\u{200e}", 5) == "abcde"
}

// These join, change or hide each other in many ways.
const pieces: List<Text> = [
  "a",
  " ",
  "…",
  "é",
  "東",
  "\u{301}",
  "\t",
  "\r",
  "\n",
  "\u{202e}",
  "\u{200e}",
  "\u{200d}",
  "\u{fe0f}",
  "❤",
  "👩",
  "🏽",
  "🇩",
  "क",
  "\u{93f}",
  "\u{94d}",
  "\u{600}",
]

type Piece = Size where it < pieces.size
type NarrowWidth = Int where 2 <= it <= 12

// What a table shows for a cell that has another after it.
fn in_table(cell: Str) -> Text { unicode.format_table([[cell, "|"]], []).trim_suffix("  |\n") }

// Tries each beginning, from the longest down.
fn shorten_plainly(text: Str, width: Int) -> Text {
  if unicode.display_width(text) <= width { return text }
  for count in reverse 1..unicode.grapheme_count(text) {
    beginning = unicode.first_graphemes(text, count)
    if unicode.display_width(beginning) <= width - 1 { return "{beginning}…" }
  }

  "…"
}

test "a table shows as much of any text as fits" (chosen: List<Piece>, width: NarrowWidth) {
  text = chosen.map(i => pieces[i]).join("")
  shown = in_table(shorten(text, width))
  expect shown == shorten_plainly(in_table(text), width)
  expect unicode.display_width(shown) <= width
}

test "cells that differ are shown whole if cutting would hide that" {
  names =
    "name\nNorthwind Trading Limited\nNorthwind Trading Ltd\nNorthwind T…\nNorthern Rail Ltd\n"
  sheet = sheets.read(names + "Northwind Trading Limited\n")
  column = sheet.columns[0]
  (limited, ltd, cut) = ("Northwind Trading Limited", "Northwind Trading Ltd", "Northwind T…")
  expect cells(column, 0, 1, true, 12) == (limited, ltd)
  expect cells(column, 1, 0, true, 12) == (ltd, limited)
  expect cells(column, 0, 2, true, 12) == (limited, cut)
  expect cells(column, 0, 1, true, 21) == ("Northwind Trading Li…", ltd)
  expect cells(column, 0, 3, true, 12) == (cut, "Northern Ra…")
  expect cells(column, 0, 4, true, 12) == (cut, cut)
  expect cells(column, 0, 1, false, 12) == (cut, cut)
}

// Each of these is a spelling, and the plain one that a reader would take it for.
const look_alikes: List<(Text, Text)> = [
  ("\u{a0}", " "),
  ("\u{202f}", " "),
  ("e\u{301}", "é"),
  ("e\u{34f}\u{301}", "é"),
  ("\u{212b}", "Å"),
  ("\u{fb01}", "fi"),
  ("\u{ff21}", "A"),
  ("\u{200b}", ""),
  ("\u{2060}", ""),
  ("\u{feff}", ""),
  ("\u{ad}", ""),
]

fn spelled_plainly(text: Str) -> Text {
  var plain: Text = text
  for (spelling, usual) in look_alikes { plain = plain.replace(spelling, usual) }
  plain
}

test "two conflicting cells stay whole just when they'd look alike if cut" (
  seed: u64,
  width: NarrowWidth,
) {
  var rng = random.new(seed)
  for _ in 0..20 {
    // The two begin with the same letters, which each spells in its own way.
    var one = "N", other = "N"
    for _ in 0..rng.below(16) {
      (spelling, usual) = look_alikes[rng.below(look_alikes.size)]
      one.add(if rng.below(2) == 0 { spelling } else { usual })
      other.add(if rng.below(2) == 0 { spelling } else { usual })
    }

    whole = ("{one}Paris", "{other}London")
    short = (shorten(whole.0, width), shorten(whole.1, width))
    sheet = sheets.read("name\n{whole.0}\n{whole.1}\n")
    look_alike = spelled_plainly(short.0) == spelled_plainly(short.1)
    expect cells(sheet.columns[0], 0, 1, true, width) == if look_alike { whole } else { short }
    expect cells(sheet.columns[0], 0, 1, false, width) == short
  }
}

test "numbers and dates are shown whole, but a word for a missing one isn't" {
  sheet = sheets.read("fee,due,zip\n1250000,2026-01-31,01234\n#N/A,2026-02-01,56789\n")
  expect sheet.columns.map(column => cell(column, 0, 3)) == ["1250000", "2026-01-31", "01…"]
  expect cell(sheet.columns[0], 1, 3) == "#N…"
}
