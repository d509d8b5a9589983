# Notes

## Open questions about the spec
- Does "compares all pairs of rows with SIMD" need a bit to be computed for every pair? We say no.
  Every pair is counted exactly, but where sorting shows that a block of a mask is all zeros or all
  ones, or the same as another row's, it isn't built. README.md says which pairs are compared.
- How often is "almost always"? We take it as all but 2% of the pairs that a rule applies to.
- How long is a "short" rule? We take it as up to two conditions and a conclusion.
- Is a pair ordered? We count two rows as one pair, whichever comes first.
- Should rules that hold by chance be reported? We leave them out, unless asked. A rule is kept only
  if, for each condition, the rule without it has a rate of exceptions that would predict at least
  4 times as many as there are, plus 20.
- Does a rule that follows only from two others count as implied? We say no. If a customer fixes the
  region and the region fixes the manager, "a customer fixes the manager" is reported too.
- Should one cell be able to change how its column is read? Today 12,50 makes 1,200 mean 1.2, with a
  note. The column could become text instead, but then so would real weights such as 1,5 and 1,250.
- Should `--missing -999` take in -999.0? We say no, since it names a word.
- Should untidy CSV be repaired? We refuse a line of only spaces, a space before an opening quote and
  lines that end in CR alone, and name the line.
- Do tables with dozens of numbers that rise together, such as revenue by month, have to be quick?
  They're exact but slow (README.md has times). `--max-conditions 1` or `--ignore` avoids that.

## Rules that must always hold
1. The counts of supporting and breaking pairs are exactly what a plain double loop gives.
2. A pair with a missing value in one of a rule's columns neither supports it nor breaks it.
3. No rule is reported if a simpler reported rule implies it, and none is dropped as implied unless
   it really is.
4. Every exception names two real rows, and shows their own values, which do break the rule.
5. Rules are ranked by support, and no rule that qualifies is lost to a shortcut.
6. Numbers and dates are compared by their exact values, and not by how they're spelled. They're shown
   as the table has them.
7. If a guess at the decimal mark changes how any two rows compare, the report says so.

## Other rules
Rules:
- A rule only compares a column with itself in another row, and never with a constant.
- "Never higher" allows a tie, so a tie supports it.
- Wordings that the same pairs break, such as "a higher quantity never has a higher price" and "a
  higher price never has a higher quantity", are one rule. The best supported is reported, and on a
  tie, the one that concludes about the later column.
- Among rules with equal support, the shorter comes first.
- For "No two rows have the same X", the allowed exceptions are a share of the rows that have an X,
  and not of the pairs.
- `--top` only cuts the finished list. A rule below the cut still hides those that it implies.

Exceptions:
- A record's pairs leave out those with the records above it. On a tie, the earlier row is listed.
- The row under a record is the one of its conflicts that has the fewest exceptions left.
- The text report also shows the table's first column, as a likely id. Percentages are rounded down.

Tables:
- A table is UTF-8, with a header of distinct names, and the same number of cells in every row.
  Blank lines are skipped, and spaces around a cell are ignored. Text is compared case and all.
- `N/A`, `#N/A` and `NULL` are missing in any case of letters. So are `NA`, `NaN`, `none`, `-` and
  `?`, but only among numbers or dates.
- A number may have commas or periods between thousands, an exponent, parentheses for a negative, and
  one of $ € £ ¥ %. A column is text if it mixes those symbols, mixes percentages with plain numbers
  other than 0, or has a leading zero, as in 007.
- Thousands may instead have any mix of spaces, no-break spaces and narrow no-break spaces between
  them, with either decimal mark, but not spaces and another mark in one cell. With any mark, the first
  group has up to three digits, and the rest have three.
- A column that fits both decimal marks goes by `--decimal`, or else by the separator alone. So
  between semicolons 1.250 is 1250, even if the next column has 19.99. Without `--decimal`, it has a
  note just when the other mark would compare some two of its rows differently, if only in a tie.
- A cell that only fits the other mark, such as 12,50, decides for its whole column, and so does a
  date that only fits the other order than `--dates`. If that changes any value, a note names the cell.
- Dates are 2026-01-31 and 2026/01/31, which may share a column, or 1/31/2026, or 31.1.2026. With the
  year first, the month and the day have two digits. Day or month first is chosen from all of a
  column's cells, with or without times.
- Any date may be followed by a space and a time: an hour of one or two digits, minutes, and optionally
  seconds, which may have a fraction after a period. A space and AM or PM may follow, in any case of
  letters. The hour is then 1 to 12, and 12:00 AM is midnight. An impossible time isn't a date.
- A T before the time, and a Z or an offset after it, are only read with a date such as 2026-01-31, an
  hour of two digits and no AM or PM. Any time with no other zone may end in a space and UTC, in
  capitals. A time with no zone is in UTC, and a date alone is midnight.
- The report notes a column that's text although most of its distinct values are numbers or dates.
  It names the first cell that doesn't fit the column's commonest notation and symbol.
