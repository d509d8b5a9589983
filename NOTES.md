# Notes

## Rules that must always hold
1. The counts of supporting and breaking pairs are exactly what a plain double loop gives. A pair with
   a missing value in one of a rule's columns is in neither count.
2. Rules are ranked by support, and no rule that qualifies is lost to a shortcut.
3. No rule is reported if a simpler reported rule implies it, and none is dropped as implied unless
   it really is.
4. Every exception, in a report or a worklist, names two real rows that do break the rule, and shows
   their own cells as the table has them. Only `--cell-width` may show text by its beginning, and it
   never changes the rules, their counts or the records listed.
5. Numbers and dates are compared by their exact values, and not by how they're spelled.
6. If a guess at the decimal mark changes how any two rows compare, the report says so.
7. In a worklist, every pair that breaks a rule in use includes a listed or a cleared record, unless
   that rule is named as left out.
8. A worklist has no record twice, and no cleared record.
9. A `--cleared` line with nothing in the table's columns never clears a record.

## Other rules
These are the ones that neither SPEC.md nor README.md gives.

Rules:
- Two rows are one pair, whichever comes first.
- A rule beats chance only if, for each condition, the rule without it has a rate of exceptions that
  would predict at least 4 times as many as there are, plus 20. For a rule about an order, 5 times its
  crowd takes the place of 20, if it's more.
- A pair that breaks a rule about an order has two sides. For one side, count in each of the rule's
  columns the table's rows that have its lowest value if that side is the lower there, its highest if
  it's the higher, or its commonest if the rule says "the same". Missing values aren't counted. The least
  of those counts is that side's crowd, and the rule's crowd is the larger of the two sides'.
- A rule that follows only from two others isn't implied. If a customer fixes the region and the
  region fixes the manager, "a customer fixes the manager" is reported too.
- A rule only compares a column with itself in another row, and never with a constant.
- "Never higher" allows a tie, so a tie supports it.
- Wordings that the same pairs break, such as "a higher quantity never has a higher price" and "a
  higher price never has a higher quantity", are one rule. The best supported is reported, and on a
  tie, the one that concludes about the later column.
- Among rules with equal support, the shorter comes first.
- The counts, the percentage and the support of "No two rows" are of pairs, though its limit isn't.
- `--top` only cuts the finished list. A rule below the cut still hides those that it implies.

Exceptions:
- If rows tie for the next pick, one that isn't cleared goes first, and then the earlier row.
- The row under a record is the one of its conflicts that has the fewest exceptions left, whether
  or not that's cleared.
- The text report also shows the table's first column, as a likely id. Percentages are rounded down.

Shortened cells:
- A cell is measured and cut as it's shown, so a tab or a line break, which is shown as �, takes one
  column.
- A character is what a person sees as one, such as a letter with its accents, a flag or a joined emoji.
- Likely ids may be cut alike, since the row numbers tell them apart.

Worklists:
- A rule that's left out is in no line's `#rule` or `#also`. `--records 0` leaves out every rule
  that's ever broken.
- Shares are compared exactly. On a tie, a record's chief rule is the lowest numbered, and lines go
  by row.
- Numbers in the first eight columns are plain digits. Counts on standard error have commas.
- A worklist has the table's separator, and lines end in a line feed. A cell is quoted just when it
  holds the separator, a quote, a line feed or a carriage return. Nothing else in it is escaped.
- A table's own column with the name of one of those eight is refused, unless it's ignored.
- Cleared rows are picked, and counted against the limit, like any other.
- The `--cleared` file is read as a table is, so spaces around its cells are ignored, and blank lines
  are skipped.
- That file needs at least one of the table's columns, and an ignored column doesn't count as the
  table's. A table's own column is matched even if its name begins with `#`.
- In that file, a word such as `N/A` isn't empty. Each line that matches no row is counted, even if
  it's a repeat.

Tables:
- A table is UTF-8, with a header of distinct names, and the same number of cells in every row.
  Blank lines are skipped, and spaces around a cell are ignored. Text is compared case and all.
- Untidy CSV isn't repaired. A space before an opening quote and lines that end in CR alone are refused,
  and the line is named. So is a line of only spaces, except in a file of one column, where it's an
  empty cell.
- `--missing` names a word, so `--missing -999` doesn't take in -999.0.
- `N/A`, `#N/A` and `NULL` are missing in any case of letters. So are `NA`, `NaN`, `none`, `-` and
  `?`, but only among numbers or dates.
- A number may have commas or periods between thousands, an exponent, parentheses for a negative, and
  one of $ € £ ¥ %. A column is text if it mixes those symbols, mixes percentages with plain numbers
  other than 0, or has a leading zero, as in 007.
- Thousands may instead have any mix of spaces, no-break spaces and narrow no-break spaces between
  them, with either decimal mark, but not spaces and another mark in one cell. With any mark, the first
  group has up to three digits, and the rest have three.
- The decimal mark is guessed from the separator alone. So between semicolons 1.250 is 1250, even if
  the next column has 19.99. Making or breaking a tie counts as comparing two rows differently.
- For the note on day or month first, dates are counted by row, and one counts as different only if
  it's another valid date in the other order.
- 2026-01-31 and 2026/01/31 may share a column. With the year first, the month and the day have two
  digits. Day or month first is chosen from all of a column's cells, with or without times.
- A time follows its date after a space. It has an hour of one or two digits, minutes, and optionally
  seconds, which may have a fraction after a period. A space and AM or PM may follow, in any case of
  letters. The hour is then 1 to 12, and 12:00 AM is midnight. An impossible time isn't a date.
- A T before the time, and a Z or an offset after it, are only read with a date such as 2026-01-31, an
  hour of two digits and no AM or PM. Any time with no other zone may end in a space and UTC, in
  capitals. A time with no zone is in UTC, and a date alone is midnight.
- The report notes a column that's text although most of its distinct values are numbers or dates.
  It names the first cell that doesn't fit the column's commonest notation and symbol.
