# hidden-rules

Compares every row of a CSV table with every other, finds the short rules that almost always hold,
and lists the records that break them.

    stet build -o tmp/hidden-rules
    tmp/hidden-rules demo/contracts.csv

One of the four rules that it finds there is this:

    2. Of two rows with the same region, the one with the higher quantity never has the higher unit_price.
       Supported by 3,566 pairs, and broken by 58 (1.60%).
       2 records account for all of those:
         pairs  row  contract  region  quantity  unit_price
            35   39  C-1038    South   880       $39.50
            vs   25  C-1024    South   847       $29.00
            23  103  C-1102    South   140       $32.00
            vs   11  C-1010    South   196       $39.50

Row 39 breaks the rule with 35 other rows, and row 25 is one of those. Rows are numbered as in a
spreadsheet, so the header is row 1. Rules are ranked by how many pairs support them. They can also
say that rows which agree in some columns agree in another, or that values never repeat.

The top of the report says which columns were compared as numbers, dates or text. Check it, since
text has no order, and one stray word makes a column text.

| Option | What it does |
|-|-|
| `--max-exceptions PERCENT` | The share of its pairs that may break a rule. It's 2 by default. One wrong row in 50 can break 4%, so raise it for a small table. |
| `--min-support N` | How many pairs have to support a rule. It's 10 by default. |
| `--max-conditions N` | How many conditions a rule may have. It's 2 by default. |
| `--keep-coincidences` | Keeps rules that chance could explain, as a very small table needs. |
| `--top N` | Shows only the N best supported rules. |
| `--records N` | Lists up to N records for each rule. By default it lists 10, or up to 100 if those account for most of the exceptions. |
| `--json` | Writes the report as JSON. |
| `--ignore COLUMN`, `--text COLUMN` | Leaves a column out, or compares it only for equality. |
| `--missing WORD` | Takes a word as a missing value, like an empty cell, `N/A` or `NULL`. |
| `--dates month-first`, `--dates day-first` | Says how to read a column whose dates fit both orders. |
| `--separator NAME` | Is `comma`, `semicolon`, `tab` or `bar`. By default it's guessed. |

With no file, it reads standard input. It exits with 0 after a report, 1 for a damaged table, 2 for a
wrong option or a file that can't be read, and 3 if output was lost. NOTES.md has the finer rules.

## How it works
Each value is replaced by its rank in its column (src/columns.stet). SIMD comparisons of 8 rows with
512 others give a bit mask for each column and relation, with a bit for each pair (src/tiles.stet).
A rule's count is the number of bits that its masks share (src/counting.stet). Nothing is sampled:
a candidate is dropped early only when it already has too many exceptions (src/screening.stet).

Time grows with the square of the rows, and with about the cube of the columns. On four cores with
AVX-512:

| Rows | Columns | Time | Memory |
|-:|-:|-:|-:|
| 100,000 | 16 | 4 s, or 12 s with only AVX2 | 80 MB |
| 350,000 | 16 | 55 s | 260 MB |
| 20,000 | 50 | 3 s | 90 MB |
| 2,000 | 150 | 5 s | 160 MB |

## What's proved
- When the program decides that one rule implies another, any two rows that break the second do
  break the first. That it notices every such case, and leaves the rule out, is only tested.
- Each record that's picked for a rule, and the row that's picked to go with it, are two different
  rows of the table whose ranks break that rule. Ranking the values, and printing the right rows and
  cells under the right rule, are only tested.
- The list of rules that the search returns is in order of support.
- The quicker way of counting a mask's bits, for processors without AVX-512, gives the same count as
  the plain way.

## What's only tested
- The counts equal a plain double loop's, with missing values in neither. That's tested on generated
  tables, at the edges of the SIMD blocks, and by a separate double loop against the built program.
  One table of 100,000 rows is checked against counts that are known.
- The search, with its shortcuts, reports just the rules that a slow model does.
- The records are picked worst first, and no pair is counted for two of them.
- Numbers and dates are read and ordered exactly.

Indexes and arithmetic that the compiler can't prove safe are checked at run time.
