# Reviews

## 2027-01-09, of 0fb4bc1
Tried, with nothing wrong:
- 600 random tables against a separate double loop, checking counts, row numbers, cells, worklists,
  clearing and `--cell-width`. They had every separator, quotes, blank lines, cells of several lines
  and mixed spellings of numbers and dates, and were read from files and pipes, some over a megabyte.
- About 60 columns of odd numbers and dates, damaged and cut files, links, a full disk, wrong
  widths, a table or a worklist given twice, and a worklist as the table.
- A million rows, 400 columns, and cells of several megabytes.

### Bugs
**1. Columns of 0 and 1 fill the report with rules that hold by chance, and the worklist with their
records.** In this table, every cell is drawn at random, by itself:

    python3 -c 'import random as r; r.seed(1); print(*"abcdefghij", sep=",")
    for _ in range(2000): print(*(int(r.random() < .05) for _ in range(10)), sep=",")' | tmp/main

It should find no rules, or hardly any, as it does when the same cells are spelled `no` and `yes`.
NOTES.md says that a rule that holds by chance is left out, and README.md that it takes
`--keep-coincidences` to keep one. It finds 61, with no warning, and `--worklist` gives reviewers four
records to check. The first is:

    1. Of two rows, the one with the higher i never has the higher g.
       Supported by 214,977 pairs, and broken by 1,798 (0.82%).

Two other seeds give 76 and 93 rules, and 20 such columns give about 800. They bury real rules too.
With ten random columns that are 10% ones added to demo/contracts.csv, its 4 rules became 57, and
"Rows with the same customer have the same region" fell from 3rd to 39th. These rules do meet the
proved limit of "4 times as many, plus 20", so no claim is false.

**2. `--cell-width` can make two conflicting cells look the same.** Here row 10 has a no-break space,
as text pasted from a document may:

    python3 -c 'print("id,code,customer")
    for i in range(200): print(f"C-{i}", "AB"[i % 2], "Northwind\xa0Transport Ltd" if i == 8
        else ["Northwind Trading Limited", "Bolt"][i % 2], sep=",")' | tmp/main --cell-width 12

Both names should be whole, as they are with an ordinary space. README.md says that each exception
still shows its conflict, and SPEC.md that it names the values that conflict. It shows none:

    pairs  row  id   code  customer
       99   10  C-8  A     Northwind T…
       vs    2  C-0  A     Northwind T…

A zero-width space does the same. So do `Société Générale Paris` and `Société Générale London`, if one
has é as two code points. Without the option, all of these plainly differ.

### For the owner to decide
Each of these was seen, and follows README.md or NOTES.md, or isn't ruled out by them.
- **An empty row in a `--cleared` file clears every record that has no id.** With the header
  `contract,#comment`, a line of just `,`, as a spreadsheet may save, took three unchecked records with
  empty ids off the worklist. There was no message. Should such a line be skipped or refused?
- **One date can decide day or month first, with no note.** 144 day-first dates whose days are all 12
  or less, and one slip of `1/13/2026`, are read as month first. A rule about their order is lost, and
  the report doesn't say which order it took. There's a note only with `--dates`.
- **A few repeats hide that ids should be unique.** If 6 of 1,000 ids are `TBD`, "No two rows have the
  same id" is reported with those rows. With 7, or 0.7% of the rows, neither the rule nor the rows are,
  since their 21 pairs are more than 2% of 1,000. Should the repeated rows be counted instead?
- **`--cell-width` leaves some cells wider than the ticket says,** as NOTES.md's open questions ask.
  That includes a numeric likely id that's in no rule, though the ticket says to cut the likely id.
  Yet amounts are cut, as in `1250…`, once a single `TBD` makes their column text.
- **An invisible difference shows no conflict, even with no width.** `Acme` with and without a
  left-to-right mark are both shown as `Acme`, and a tab and a line break are both shown as �.
- **A worklist exits with 0 if standard error can't be written,** though only that names the rules
  that were left out.
- **Some tables are slow,** as README.md says. A worklist took 33 s for a million rows where 1.5% break
  an order, and the report 0.4 s. 20,000 rows of 60 rising columns took 21 s, and 1,000 rows of 400
  random columns 26 s.

## 2027-01-09, of 47ed44f
A second review, of the same code. Tried, with nothing wrong:
- 609 random tables of 3,000 to 70,000 rows, with up to 5 conditions and on 1 to 16 cores. For about
  1,800 of their rules, the counts, up to 400 picks and the row under each matched a double loop in C.
- Six shapes of table at a million rows, with up to 3 conditions (11 s at worst), and 20 million rows.
- The line that's named for damage deep in 250 large tables, from a file and from a pipe.
- Zones, leap seconds, the years 0 and 9999, accounting formats, escape codes in names, tables with
  no rows or no columns left, and standard input that's closed or partly read.

### Bugs
**1. A line of only spaces in a `--cleared` list of ids clears every record that has no id.** Here two
of the demo's three wrong records have no id, and the list ends in a stray space:

    sed 's/^C-1038//; s/^C-1065//' demo/contracts.csv > /tmp/table.csv
    printf 'contract\nC-1102\n \n' > /tmp/checked.csv
    tmp/main /tmp/table.csv --worklist --cleared /tmp/checked.csv

It should exit with 2 and name line 3, as it does when the file also has a `#comment` column. NOTES.md
says that the file is read as a table is, that a line of only spaces is refused, and that a line whose
only cell is empty has to be written as `""`. It exits with 0 and no message, and the worklist is empty.
Rows 39 and 66, which nobody checked, are gone from it. Without the space, both are listed.

A line with only a tab does the same. A table of one column accepts such a line too, as a row or as its
header. The first review's line of just `,` does the same harm, but NOTES.md allows that one.

### For the owner to decide
Each of these was seen, and follows SPEC.md, README.md or NOTES.md, or isn't ruled out by them.
- **A rule that's left out of a worklist still hides the rules that it implies.** In this table, each
  region has its own prices, and only row 702 is wrong:

      python3 -c 'import random as r; r.seed(1); print("region,quantity,price")
      for i in range(2000):
          g, q = r.randrange(4), r.randrange(5000)
          print("NESW"[g], q, 20000 - 2*q + 60*g + 150*(i == 700), sep=",")' | tmp/main --worklist

  The worklist is empty. The rule without the region holds for all but 0.72% of pairs, so it hides the
  one with the region, and is then left out. The message points to `--records`, which gives 1,301
  records, while `--max-exceptions 0.1` gives just row 702. Should a left-out rule stop hiding others?
- **A column that seldom varies lists the right records and hides the wrong one.** Of 2,000 contracts,
  16 were German and in euros, apart from one of those that was wrongly in dollars like all the rest.
  "All rows have the same currency" put the 15 right ones on the worklist. It implies "the same country
  has the same currency", so the wrong one was neither in the worklist nor among the report's records.
- **Clearing a record can bury the ones that it conflicts with.** Acme has one row in the West and two
  in the North, so the West one is listed. Once it's found right and cleared, the worklist is empty,
  with no message, though the other two must then be wrong. Should their conflict be listed?
- **Amounts that match by chance are exceptions.** 100,000 amounts drawn at random from 100.00 to
  200,000.00 give "No two rows have the same amount", and put 250 records on the worklist. A rule with
  no conditions has no test for chance. Should it have one?
- **Copied rows add rules, and past 2% they aren't reported.** Copying 30 of the 2,000 rows from
  test/contracts.py raised its 60 rules to 85. With 45 copied, there were 92, none said that rows
  repeat, and no copy was on the worklist. Should the report count rows that are exact copies?
- **A wrong guess at the separator is reported as damage.** A valid CSV file of 15 rows, in which one
  quoted clause has 20 lines with tabs, exits with 1 and "an unquoted cell contains a quote". The
  message doesn't mention `--separator`, which mends it. In 4,000 random tables, those with 25 rows or
  more were misread only if they had one column, or commas or semicolons in their names.
