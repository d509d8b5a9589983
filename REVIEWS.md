# Reviews

## 2027-01-09, of 0fb4bc1
Tried, with nothing wrong:
- 600 random tables against a separate double loop, checking counts, row numbers, cells, worklists,
  clearing and `--cell-width`. They had every separator, quotes, blank lines, cells of several lines
  and mixed spellings of numbers and dates, and were read from files and pipes, some over a megabyte.
- About 60 columns of odd numbers and dates, damaged and cut files, links, a full disk, wrong
  widths, a table or a worklist given twice, and a worklist as the table.
- A million rows, 400 columns, and cells of several megabytes.

### Bugs
**1. Columns of 0 and 1 fill the report with rules that hold by chance, and the worklist with their
records.** In this table, every cell is drawn at random, by itself:

    python3 -c 'import random as r; r.seed(1); print(*"abcdefghij", sep=",")
    for _ in range(2000): print(*(int(r.random() < .05) for _ in range(10)), sep=",")' | tmp/main

It should find no rules, or hardly any, as it does when the same cells are spelled `no` and `yes`.
NOTES.md says that a rule that holds by chance is left out, and README.md that it takes
`--keep-coincidences` to keep one. It finds 61, with no warning, and `--worklist` gives reviewers four
records to check. The first is:

    1. Of two rows, the one with the higher i never has the higher g.
       Supported by 214,977 pairs, and broken by 1,798 (0.82%).

Two other seeds give 76 and 93 rules, and 20 such columns give about 800. They bury real rules too.
With ten random columns that are 10% ones added to demo/contracts.csv, its 4 rules became 57, and
"Rows with the same customer have the same region" fell from 3rd to 39th. These rules do meet the
proved limit of "4 times as many, plus 20", so no claim is false.

**2. `--cell-width` can make two conflicting cells look the same.** Here row 10 has a no-break space,
as text pasted from a document may:

    python3 -c 'print("id,code,customer")
    for i in range(200): print(f"C-{i}", "AB"[i % 2], "Northwind\xa0Transport Ltd" if i == 8
        else ["Northwind Trading Limited", "Bolt"][i % 2], sep=",")' | tmp/main --cell-width 12

Both names should be whole, as they are with an ordinary space. README.md says that each exception
still shows its conflict, and SPEC.md that it names the values that conflict. It shows none:

    pairs  row  id   code  customer
       99   10  C-8  A     Northwind T…
       vs    2  C-0  A     Northwind T…

A zero-width space does the same. So do `Société Générale Paris` and `Société Générale London`, if one
has é as two code points. Without the option, all of these plainly differ.

### For the owner to decide
Each of these was seen, and follows README.md or NOTES.md, or isn't ruled out by them.
- **An empty row in a `--cleared` file clears every record that has no id.** With the header
  `contract,#comment`, a line of just `,`, as a spreadsheet may save, took three unchecked records with
  empty ids off the worklist. There was no message. Should such a line be skipped or refused?
- **One date can decide day or month first, with no note.** 144 day-first dates whose days are all 12
  or less, and one slip of `1/13/2026`, are read as month first. A rule about their order is lost, and
  the report doesn't say which order it took. There's a note only with `--dates`.
- **A few repeats hide that ids should be unique.** If 6 of 1,000 ids are `TBD`, "No two rows have the
  same id" is reported with those rows. With 7, or 0.7% of the rows, neither the rule nor the rows are,
  since their 21 pairs are more than 2% of 1,000. Should the repeated rows be counted instead?
- **`--cell-width` leaves some cells wider than the ticket says,** as NOTES.md's open questions ask.
  That includes a numeric likely id that's in no rule, though the ticket says to cut the likely id.
  Yet amounts are cut, as in `1250…`, once a single `TBD` makes their column text.
- **An invisible difference shows no conflict, even with no width.** `Acme` with and without a
  left-to-right mark are both shown as `Acme`, and a tab and a line break are both shown as �.
- **A worklist exits with 0 if standard error can't be written,** though only that names the rules
  that were left out.
- **Some tables are slow,** as README.md says. A worklist took 33 s for a million rows where 1.5% break
  an order, and the report 0.4 s. 20,000 rows of 60 rising columns took 21 s, and 1,000 rows of 400
  random columns 26 s.
