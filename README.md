# hidden-rules

hidden-rules helps you review a large table that came with little explanation, such as a company's
contracts. It compares every row of a CSV file with every other, finds the short rules that almost
always hold, and lists the records that break them. Those records are the ones to check first.

## A first report
Build the program, and run it on the sample table. Both commands are run from the project's folder.

    stet build -o tmp/hidden-rules
    tmp/hidden-rules demo/contracts.csv

It prints this report:

    Compared 150 rows in 11,175 pairs.
      As numbers: quantity, unit_price
      As dates: signed
      As text: contract, customer, region

    Found 4 rules, ranked by support.

    1. No two rows have the same contract.
       Supported by 11,175 pairs, and never broken.

    2. Of two rows with the same region, the one with the higher quantity never has the higher unit_price.
       Supported by 3,566 pairs, and broken by 58 (1.60%).
       2 records account for all of those:
         pairs  row  contract  region  quantity  unit_price
            35   39  C-1038    South   880       $39.50
            vs   25  C-1024    South   847       $29.00
            23  103  C-1102    South   140       $32.00
            vs   11  C-1010    South   196       $39.50

    3. Rows with the same customer have the same region.
       Supported by 977 pairs, and broken by 10 (1.01%).
       1 record accounts for all of those:
         pairs  row  contract  customer  region
            10   66  C-1065    Acme      West
            vs   15  C-1014    Acme      North

    4. Rows with the same unit_price have the same region.
       Supported by 374 pairs, and never broken.

Rule 2 says that within a region, a larger order never has a higher unit price. Row 39 breaks it with
35 other rows, and row 25, which is shown under it, is one of those. Rows are numbered as in a
spreadsheet, so the header is row 1. Each pair of rows that a rule applies to either supports it or is
an exception to it, and the best supported rules come first.

On a table of your own, check two things before you turn to the records:
- **Were the columns read as you meant?** The top of the report says which were compared as numbers,
  dates or text, and has a note if one is in doubt. Text has no order, and one stray word makes a
  column text.
- **Does the rule make sense?** Rules that chance could explain are left out, but some coincidences
  still pass.

## Options
| Option | What it does |
|-|-|
| `--max-exceptions PERCENT` | The share of its pairs that may break a rule. It's 2 by default. One wrong row in 50 can break 4%, so raise it for a small table. For "No two rows have the same id", it's the share of the rows with an id that may repeat an earlier one. |
| `--min-support N` | How many pairs have to support a rule. It's 10 by default. |
| `--max-conditions N` | How many conditions a rule may have. It's 2 by default. |
| `--keep-coincidences` | Keeps rules that chance could explain, as a very small table needs. |
| `--top N` | Shows only the N best supported rules. |
| `--records N` | Lists up to N records for each rule. By default it lists 10, or up to 100 if those account for most of the exceptions. With `--worklist`, it's how many a rule may need. |
| `--cell-width N` | Shortens text in the tables of records to N terminal columns. N is 2 or more. It can't be used with `--json` or `--worklist`. |
| `--json` | Writes the report as JSON. |
| `--worklist` | Writes CSV in place of the report, with a line for each record to check. |
| `--cleared FILE` | Keeps the records that FILE names off the worklist. |
| `--ignore COLUMN`, `--text COLUMN` | Leaves a column out, or compares it as text, where 1.1 and 1.10 differ and have no order. |
| `--missing WORD` | Takes a word as a missing value, like an empty cell, `N/A` or `NULL`. |
| `--dates month-first`, `--dates day-first` | Says how to read a column whose dates fit both orders. |
| `--decimal point`, `--decimal comma` | Says how to read a column whose numbers fit both marks, as 1.250 does. By default it's a comma between semicolons, and otherwise a point. |
| `--separator NAME` | Is `comma`, `semicolon`, `tab` or `bar`. By default it's guessed. |

With no file, the program reads standard input. It exits with 0 after a report or a worklist, 1 for a
damaged table, 2 for a wrong option, a file that can't be read or anything wrong with a `--cleared`
file, and 3 if output was lost. NOTES.md has the finer rules.

## Worklists
A worklist is a CSV file with a line for each record to check, which reviewers can work through in a
spreadsheet. The first command below writes one. Once its records have been found right, the second
writes the next one without them.

    tmp/hidden-rules demo/contracts.csv --worklist > checked.csv
    tmp/hidden-rules demo/contracts.csv --worklist --cleared checked.csv > next.csv

Each rule picks records until they account for all of its exceptions, and each record gets one line,
however many rules picked it. Its chief rule is the one where it has the highest share of the
exceptions, and the highest shares come first. The rules and their numbers are the report's, and
`--top N` uses only the first N.

| Column | What it holds |
|-|-|
| `#row` | The record's row number. |
| `#rule`, `#says` | Its chief rule's number and sentence. |
| `#pairs`, `#out_of` | Its pairs there, and that rule's exceptions. |
| `#versus` | A row that it breaks the rule with. |
| `#conflict` | Both rows' cells in the rule's columns, as in `region: West vs North`. |
| `#also` | The other rules that picked it. |
| The rest | The record's own cells, in the columns that aren't ignored. |

A rule that needs more records than 2% of the rows, or than 10 if that's more, is left out whole.
`--records N` changes that limit. Read standard error, which names each such rule, has the report's
notes, and counts the cleared lines that match no row.

The `--cleared` file names the records that were found right, and has the table's separator. It may
be a list of ids under their column's name, or lines of earlier worklists under one header. Columns
of your own have to begin with `#`, as `#comment` does. A row is cleared if some line has its cells in
all of the table's columns that the file has, so it comes back if one of those changes. Cleared rows still
count in every rule. If one of two conflicting rows is cleared, the other may be listed next time.
A line that's empty in all of those columns clears nothing, and is counted as matching no row. So to
clear a record that has no id, use its line from the worklist.

**Cells match as they're spelled, and a spreadsheet may respell them.** If it saves 1.50 as 1.5, 007
as 7 or a date in another form, that record comes back. Import every column as text, which also keeps
a cell that begins with = from being run as a formula, or clear records by their ids.

## Numbers and dates
Numbers may be written as 1,234.50, 1.234,50 or 1 234,50. If a column fits both decimal marks, as
1.250 does, `--decimal` says which to use. Without it the mark is guessed, and the report has a note
just when the other mark would compare some rows differently.

Dates may be written as 2026-01-31, 2026/01/31, 1/31/2026 or 31.1.2026, with or without a time such as
9:05 PM. A date with a year of two digits or a month's name is text. So is a column whose dates all
fit both orders of day and month, until `--dates` gives one. A slot such as 2026-01-31 08:00-12:00 is
read as a time with an offset, unless `--text` names its column.

One cell that fits only one notation decides for its whole column. So 12,50 makes 1,200 mean 1.2, and
1/13/2026 puts the month first. A note names the first such cell in these cases:
- It goes against the decimal mark, whether given or guessed, or against `--dates`, and that changes
  any value.
- There's no `--dates`, and most of the column's dates would be different in the other order.

## Long cells
With `--cell-width 12`, `Northwind Trading Limited` is shown as `Northwind T…`. The rules, their counts
and the records listed are the same at any width. The `pairs` and `row` columns, the columns' names,
the sentences and the notes aren't shortened.

Two kinds of cell stay whole, however wide, so that each exception still shows its conflict:
- Numbers and dates, unless their column is compared as text. So long numeric ids are shortened if
  `--text` names their column, and so are amounts if a stray word makes theirs text. A word for a
  missing value is shortened in any column.
- The cells of a record and the row under it, if they differ in one of the rule's columns but would be
  cut alike, as `Northwind Trading Limited` and `Northwind Trading Ltd` would. Alike means equal once
  invisible (default-ignorable) characters are dropped and both are in Unicode's NFKC, so a no-break
  space is like any other.

Other look-alikes remain, such as a Latin A and a Cyrillic А. Even whole cells can look the same, as
when they differ only in an invisible character. `--json` has the cells as they're written.

## Limits
- Whether chance could explain a rule is judged by a rule of thumb, which asks more of an order where
  many rows tie, as in a column that's mostly 0. Some coincidences pass, and more do in a wide table.
- A simpler rule hides those that it implies, even if it's left out of a worklist, or only says "All
  rows have the same X". A lower `--max-exceptions` may bring them out.
- Clearing a record also settles its conflicts, so the rows on their other side may never be listed.
- Amounts that match by chance count as exceptions to "No two rows". If more rows are copies than
  `--max-exceptions` allows, the copies aren't reported.
- A wrong guess at the separator may be reported as damage, which `--separator` mends.
- If `--cleared` is given twice, only the last file is used.
- A worklist exits with 0 even if standard error can't be written.

## Speed
Time grows a little faster than the rows, and with about the cube of the columns. On four cores with
AVX-512:

| Rows | Columns | Time | Memory |
|-:|-:|-:|-:|
| 100,000 | 20 | 60 ms, or 90 ms with only AVX2 | 40 MB |
| 350,000 | 20 | 0.3 s | 105 MB |
| 20,000 | 50 | 45 ms | 32 MB |
| 2,000 | 150 | 0.3 s | 45 MB |

`python3 test/contracts.py ROWS` makes the first two tables, and the others are random. Some tables
of the same size take far longer, since fewer candidates can be dropped early. 20,000 rows take 25 s
with 60 columns of numbers that all rise nearly together, and 8 s with 100 columns that are mostly
empty. `--max-conditions 1` or `--ignore` avoids that wait. On the first table, each further condition
takes about 13 times as long.

A worklist for the first two tables takes up to half as long again as their reports. But each pick
looks at every row that it could conflict with, so time grows with the picks times the rows. A million
rows take a minute if 1.5% of them break an order that spans the whole table, and so do the 350,000
contracts if `--records` lets every rule finish. Repeated ids are picked one at a time too. If 2% of the
ids are `TBD`, a million rows take 4 s, and five million take 90 s.

A file of a megabyte or more is read on all cores. A pipe is read on one, and so is a file whose
parts would be cut inside a cell of several lines.

## How it works
Each value is replaced by its rank in its column (src/ranking.stet). SIMD comparisons of the ranks
give bit masks, with a bit for each pair, and a rule's count is the number of bits that its masks
share. Every pair is accounted for and nothing is sampled, but masks that are known aren't built:
- Rows are sorted into runs of equal values (src/runs.stet). A rule about the same region is only
  looked for within each region, since every other pair's bit would be 0.
- In a run of up to 256 rows, every pair is compared, for all rules at once (src/tiles.stet).
- In a longer run, rows with the same values share one mask (src/classes.stet). If there are many
  values, the rows are first dealt into piles by value. For orders, the values are cut into bands.
  Rows that share a band are compared (src/strips.stet), and the tiles between bands, whose bits are
  all alike, are counted by their size (src/grids.stet).
- Some counts follow from others, as unequal is known less equal (src/census.stet).
- A candidate is dropped early only when it's sure to have too many exceptions (src/screening.stet).

src/discovery.stet goes through the candidates, and src/judging.stet decides which to report, with
src/chance.stet as its test for coincidences. Then src/blame.stet picks each rule's records.

## What's proved
The proofs hold for any table and any options, in runs that reach a report or a worklist. They compare
the program with the plain double loop in src/double_loop.stet. They begin after the file is read and
its rows are numbered, and end before the output is laid out as text, JSON or CSV.

- **The counts.** Each rule's supporting and breaking pairs are exactly the double loop's. A pair with
  a missing value in one of the rule's columns is in neither count.
- **The rules.** Each rule that's found meets the limits on conditions, support and exceptions, and
  the list is in order of support. Unless coincidences are kept, it also passes NOTES.md's rule of
  thumb for chance, with its crowd counted from the table's rows. That doesn't prove that it's no
  coincidence. That unrelated columns seldom give a rule is only tested.
- **No rule is missed.** Each rule that meets those limits is found, or another wording of it with as
  much support is, or a simpler rule that implies it. That's for the three shapes of rule that are
  looked for, which src/rules.stet lists.
- **Implied rules.** No rule in the list is implied by one with fewer conditions. A rule counts as
  implied just when any two rows that broke it would break the shorter one too.
- **The records.** Each listed record and the row under it are two different rows of the table that
  break that rule. The number beside it is exactly how many rows it breaks the rule with, leaving out
  the records above it. No rule lists a record twice. Which records are picked is only tested.
- **What's shown.** In the text and in the JSON, each of those rows has its own number, and its own
  cells in the rule's columns.
- **Shortened cells.** `--cell-width` never shortens a value that's compared as a number or a date. If
  a record and the row under it differ in one of the rule's columns, those two cells never become the
  same text, and both stay whole unless what's shown differs in more than invisible characters and
  NFKC's forms. Which texts that makes alike is only tested, and so is that a shortened cell is the
  beginning of the whole one.
- **The worklist.** Every pair that breaks a rule has a listed or a cleared record in it, unless `--top`
  cuts that rule or it's left out. A rule is left out just when its picks don't account for all its
  exceptions. No record is listed twice, and none that's cleared. Each line's two rows really break
  its rule. The line has their own numbers, that rule's counts, and the record's own cells in the
  table's columns. `#conflict` is only tested.
- **Cleared rows.** If the file is accepted, a row is cleared just when some line has its cells, as
  spelled, in every column that the two share, and at least one of those cells isn't empty. That a
  cell of only spaces is read as empty is only tested.
- **Comparing cells.** Numbers and dates are compared by what their cells were read as, in one notation
  for the whole column. That each is read as the right value, that the right notation is chosen, and
  that equal text always compares as equal are only tested.
- **A guessed decimal mark.** Without `--decimal`, a column of numbers that has no note compares just
  as it would with the other mark, if that fits it too. It's only tested that the marks agree on a
  column with no period or comma at all, that the note isn't given needlessly, and that the reports
  print it.

The claims are at the top of each function, and the lemmas behind them are in src/proofs/. Start with
`discover` in src/discovery.stet, whose terms are in src/promises.stet, and `explain` in src/blame.stet.

## What's only tested
- **Reading.** Splitting the file into rows and cells, whole, in batches or in parts, gives what the
  csv library gives. So tests also cover the numbering of rows, that each spelling is stored once,
  which cells are missing, each column's kind, notation and note, and that each number or date is
  read as the right value.
- **The choice of records.** They're picked worst first, with the likeliest good row under each, and
  as many are listed as `--records` says. The counts for each row that guide this aren't proved.
- **The rest of a worklist.** That a rule is left out only if it needs more picks than the limit, that
  a tie goes to a row that isn't cleared, each record's chief rule, the order of the lines, `#says`,
  `#conflict`, `#also` and the quoting. So are the messages, including those that name the rules left
  out, and which `--cleared` files are refused.
- **Shortening.** That a wider cell is cut wherever it may be, to as many whole characters as fit, that
  a narrower one is shown as before, and that nothing else in the report depends on the width.
- **Ties and repeats.** A rule is listed in just one wording, and ties are settled as NOTES.md says.
- **The words.** A rule's sentence and its terms in the JSON, the lines of counts and percentages, the
  layout, that each option reaches the search, and that a report has every rule that was found, in
  order, unless `--top` cuts the list.
- **Finishing.** That a run ends with a report, and that its time grows about as the rows do.

The tests also check the proved parts against plain versions. test/whole_search.py compares the built
program's rules, counts, records, row numbers and cells with a separate model's, on tables of up to
2,100 rows and up to 131 columns. One table of 100,000 rows is checked against counts that are known.
test/worklist.py compares whole worklists with the model's, and clears one of 100,000 contracts.
test/cell_width.py works out whole reports at several widths from the one without the option.

`stet prove` checks the proofs, and `stet test --scripts` runs all of the tests.

## What's checked at run time
Indexes and arithmetic that the compiler can't prove safe are checked, and so is that every column
has the table's number of rows, and that a count has been made before it's looked up. If one of those
failed, the program would stop without a report.
