# Notes

## Rules that must always hold
1. The counts of supporting and breaking pairs are exactly what a plain double loop gives.
2. A pair with a missing value in one of a rule's columns neither supports it nor breaks it.
3. No rule is reported if a simpler reported rule implies it, and none is dropped as implied unless
   it really is.
4. Every exception names two real rows, and shows their own values, which do break the rule. With
   `--cell-width`, text may be shown by its beginning.
5. Rules are ranked by support, and no rule that qualifies is lost to a shortcut.
6. Numbers and dates are compared by their exact values, and not by how they're spelled. They're shown
   as the table has them.
7. If a guess at the decimal mark changes how any two rows compare, the report says so.
8. In a worklist, every pair that breaks a rule in use includes a listed or a cleared record, unless
   that rule is named as left out.
9. A worklist has no record twice, and no cleared record.
10. Each worklist line's two rows really break its rule, and the cells shown are their own.
11. The rules that are found, their counts and the records listed are the same at any `--cell-width`,
    and without it no cell is shortened.
12. A `--cleared` line with nothing in the table's columns never clears a record.

## Other rules
Rules:
- Two rows are one pair, whichever comes first.
- "Almost always" means all but 2% of the pairs that a rule applies to, and a "short" rule has up to
  two conditions and a conclusion.
- A rule that holds by chance is left out, unless it's asked for. A rule is kept only if, for each
  condition, the rule without it has a rate of exceptions that would predict at least 4 times as many
  as there are, plus 20. For a rule about an order, 5 times its crowd takes the place of 20, if it's more.
- A pair that breaks a rule about an order has two sides. For one side, count in each of the rule's
  columns the table's rows that have its lowest value if that side is the lower there, its highest if
  it's the higher, or its commonest if the rule says "the same". Missing values aren't counted. The least
  of those counts is that side's crowd, and the rule's crowd is the larger of the two sides'.
- A rule that follows only from two others isn't implied. If a customer fixes the region and the
  region fixes the manager, "a customer fixes the manager" is reported too.
- A rule only compares a column with itself in another row, and never with a constant.
- "Never higher" allows a tie, so a tie supports it.
- Wordings that the same pairs break, such as "a higher quantity never has a higher price" and "a
  higher price never has a higher quantity", are one rule. The best supported is reported, and on a
  tie, the one that concludes about the later column.
- Among rules with equal support, the shorter comes first.
- For "No two rows have the same X", the limit is on the rows that repeat an earlier row's X, as a share
  of the rows that have an X. Its counts, its percentage and its support are still of pairs.
- `--top` only cuts the finished list. A rule below the cut still hides those that it implies.

Speed:
- Every pair is counted exactly, but a bit needn't be computed for each. Where sorting shows that a
  block of a mask is all zeros or all ones, or the same as another row's, it isn't built.
- Tables with dozens of numbers that rise together, such as revenue by month, are exact but needn't be
  quick. `--max-conditions 1` or `--ignore` avoids the wait.

Exceptions:
- A record's pairs leave out those with the records picked before it. On a tie, a row that isn't
  cleared is picked first, and then the earlier row.
- The row under a record is the one of its conflicts that has the fewest exceptions left, whether
  or not that's cleared.
- The text report also shows the table's first column, as a likely id. Percentages are rounded down.

Shortened cells:
- A cell is measured and cut as it's shown, so a tab or a line break, which is shown as �, takes one
  column.
- A character is what a person sees as one, such as a letter with its accents, a flag or a joined emoji.
- Cells that would be cut alike are kept whole only in the rule's columns, and only for that record and
  the row under it. Likely ids may be cut alike, since the row numbers tell them apart.
- A number or a date is a value in a column that's compared as numbers or dates, even the likely id.
  A word for a missing value is cut like text, and so are digits in a column that's compared as text.

Worklists:
- A rule's picks go on until they account for all of its exceptions. If that takes more than the
  limit, it's left out, and is in no line's `#rule` or `#also`. So `--records 0` leaves out every rule
  that's ever broken.
- A pick's share is its pairs divided by the rule's exceptions, and shares are compared exactly. A
  record's chief rule is the one where its share is highest, or on a tie the lowest numbered. Lines go
  by that share, highest first, and then by row.
- Numbers in the first eight columns are plain digits. Counts on standard error have commas.
- A worklist has the table's separator, and lines end in a line feed. A cell is quoted just when it
  holds the separator, a quote, a line feed or a carriage return. Nothing else in it is escaped.
- A table's own column with the name of one of those eight is refused, unless it's ignored.
- Cleared rows count in every rule, and are picked and counted against the limit like any other.
- The `--cleared` file is read as a table is, with the table's separator. So spaces around its cells
  are ignored, and blank lines are skipped.
- Each of its columns is one of the table's that isn't ignored, or else begins with `#` and is skipped.
  At least one is the table's. A table's own column is matched even if its name begins with `#`.
- One of its lines clears every row that has its cells, unless those are all empty, and then it matches
  no row. A word such as `N/A` isn't empty. Each line that matches no row is counted, even if it's a
  repeat.

Tables:
- A table is UTF-8, with a header of distinct names, and the same number of cells in every row.
  Blank lines are skipped, and spaces around a cell are ignored. Text is compared case and all.
- Untidy CSV isn't repaired. A space before an opening quote and lines that end in CR alone are refused,
  and the line is named. So is a line of only spaces, except in a file of one column, where it's an
  empty cell.
- `--missing` names a word, so `--missing -999` doesn't take in -999.0.
- `N/A`, `#N/A` and `NULL` are missing in any case of letters. So are `NA`, `NaN`, `none`, `-` and
  `?`, but only among numbers or dates.
- A number may have commas or periods between thousands, an exponent, parentheses for a negative, and
  one of $ € £ ¥ %. A column is text if it mixes those symbols, mixes percentages with plain numbers
  other than 0, or has a leading zero, as in 007.
- Thousands may instead have any mix of spaces, no-break spaces and narrow no-break spaces between
  them, with either decimal mark, but not spaces and another mark in one cell. With any mark, the first
  group has up to three digits, and the rest have three.
- A column that fits both decimal marks goes by `--decimal`, or else by the separator alone. So
  between semicolons 1.250 is 1250, even if the next column has 19.99. Without `--decimal`, it has a
  note just when the other mark would compare some two of its rows differently, if only in a tie.
- A cell that only fits the other mark decides for its whole column, so 12,50 makes 1,200 mean 1.2.
  So does a date that only fits the other order than `--dates`. If that changes any value, a note
  names the cell.
- Without `--dates`, a column has that note if more than half of its dates, counted by row, would be
  different valid dates in the other order. It names the first cell that fits only one order.
- Dates are 2026-01-31 and 2026/01/31, which may share a column, or 1/31/2026, or 31.1.2026. With the
  year first, the month and the day have two digits. Day or month first is chosen from all of a
  column's cells, with or without times.
- Any date may be followed by a space and a time: an hour of one or two digits, minutes, and optionally
  seconds, which may have a fraction after a period. A space and AM or PM may follow, in any case of
  letters. The hour is then 1 to 12, and 12:00 AM is midnight. An impossible time isn't a date.
- A T before the time, and a Z or an offset after it, are only read with a date such as 2026-01-31, an
  hour of two digits and no AM or PM. Any time with no other zone may end in a space and UTC, in
  capitals. A time with no zone is in UTC, and a date alone is midnight.
- The report notes a column that's text although most of its distinct values are numbers or dates.
  It names the first cell that doesn't fit the column's commonest notation and symbol.
