# hidden-rules

Compares every row of a CSV table with every other, finds the short rules that almost always hold,
and lists the records that break them.

    stet build -o tmp/hidden-rules
    tmp/hidden-rules demo/contracts.csv

One of the four rules that it finds there is this:

    2. Of two rows with the same region, the one with the higher quantity never has the higher unit_price.
       Supported by 3,566 pairs, and broken by 58 (1.60%).
       2 records account for all of those:
         pairs  row  contract  region  quantity  unit_price
            35   39  C-1038    South   880       $39.50
            vs   25  C-1024    South   847       $29.00
            23  103  C-1102    South   140       $32.00
            vs   11  C-1010    South   196       $39.50

Row 39 breaks the rule with 35 other rows, and row 25 is one of those. Rows are numbered as in a
spreadsheet, so the header is row 1. Rules are ranked by how many pairs support them. They can also
say that rows which agree in some columns agree in another, or that values never repeat.

The top of the report says which columns were compared as numbers, dates or text. Check it, since
text has no order, and one stray word makes a column text.

| Option | What it does |
|-|-|
| `--max-exceptions PERCENT` | The share of its pairs that may break a rule. It's 2 by default. One wrong row in 50 can break 4%, so raise it for a small table. |
| `--min-support N` | How many pairs have to support a rule. It's 10 by default. |
| `--max-conditions N` | How many conditions a rule may have. It's 2 by default. |
| `--keep-coincidences` | Keeps rules that chance could explain, as a very small table needs. |
| `--top N` | Shows only the N best supported rules. |
| `--records N` | Lists up to N records for each rule. By default it lists 10, or up to 100 if those account for most of the exceptions. |
| `--json` | Writes the report as JSON. |
| `--ignore COLUMN`, `--text COLUMN` | Leaves a column out, or compares it only for equality. |
| `--missing WORD` | Takes a word as a missing value, like an empty cell, `N/A` or `NULL`. |
| `--dates month-first`, `--dates day-first` | Says how to read a column whose dates fit both orders. |
| `--separator NAME` | Is `comma`, `semicolon`, `tab` or `bar`. By default it's guessed. |

With no file, it reads standard input. It exits with 0 after a report, 1 for a damaged table, 2 for a
wrong option or a file that can't be read, and 3 if output was lost. NOTES.md has the finer rules.

## How it works
Each value is replaced by its rank in its column (src/columns.stet). SIMD comparisons of the ranks
give bit masks, with a bit for each pair, and a rule's count is the number of bits that its masks
share. Every pair is accounted for and nothing is sampled, but masks that are known aren't built:
- Rows are sorted into runs of equal values (src/runs.stet). A rule about the same region is only
  looked for within each region, since every other pair's bit would be 0.
- In a run of up to 256 rows, every pair is compared, for all rules at once (src/tiles.stet).
- In a longer run, rows with the same values share one mask (src/classes.stet). For orders, the
  values are cut into bands. Rows that share a band are compared (src/strips.stet), and the tiles
  between bands, whose bits are all alike, are counted by their size (src/grids.stet).
- Some counts follow from others, as unequal is known less equal (src/census.stet).
- A candidate is dropped early only when it's sure to have too many exceptions (src/screening.stet).

Time grows a little faster than the rows, and with about the cube of the columns. On four cores with
AVX-512:

| Rows | Columns | Time | Memory |
|-:|-:|-:|-:|
| 100,000 | 20 | 60 ms, or 90 ms with only AVX2 | 40 MB |
| 350,000 | 20 | 0.3 s | 105 MB |
| 20,000 | 50 | 45 ms | 32 MB |
| 2,000 | 150 | 0.3 s | 45 MB |

`python3 test/contracts.py ROWS` makes the first two tables, and the others are random. A file of a
megabyte or more is read on all cores. A pipe is read on one, and so is a file whose parts would be
cut inside a cell of several lines.

## What's proved
- When the program decides that one rule implies another, any two rows that break the second do
  break the first. That it notices every such case, and leaves the rule out, is only tested.
- Each record that's picked for a rule, and the row that's picked to go with it, are two different
  rows of the table whose ranks break that rule. That's checked on every call, and the program stops
  if it isn't so. Finding those rows, ranking the values, and printing the right rows and cells under
  the right rule are only tested.
- The list of rules that the search returns is in order of support.
- The quicker way of counting a short run's bits, for processors without AVX-512, gives the same count as
  the plain way.

## What's only tested
- The counts equal a plain double loop's, with missing values in neither. That's tested on generated
  tables, in short and long runs, at the edges of the SIMD blocks, and by a separate double loop
  against the built program. One table of 100,000 rows is checked against counts that are known.
- The search, with its shortcuts, reports just the rules that a slow model does.
- The records are picked worst first, and no pair is counted for two of them.
- Numbers and dates are read and ordered exactly, and the quick reader agrees with the plain one.
- Reading in batches or in parts gives the rows and the errors that the csv library gives.

Indexes and arithmetic that the compiler can't prove safe are checked at run time.
