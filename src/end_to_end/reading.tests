// How rows and columns are read, and the notes that say so.
import server/scenarios { CommandResult, run_command, write_file }
import ../main { with_tool }

const weights = "weight;price\n1;9.99\n1.125;11.24\n1.250;12.49\n2;19.99\n2.500;24.99\n3;29.99\n"

// The report on six rows, whose rules all hold for every pair. `heading` says how they were read.
fn report_on_six(heading: [Str], rules: [Str]) -> CommandResult {
  var stdout = "Compared 6 rows in 15 pairs.\n"
  for line in heading { stdout.add("  {line}\n") }
  stdout.add("\nFound {rules.size} rules, ranked by support.\n")
  for i, rule in rules {
    stdout.add("\n{i + 1}. {rule}\n   Supported by 15 pairs, and never broken.\n")
  }

  CommandResult { stdout }
}

test "the report says how each column is compared" with scenarios {
  with_tool(() => {
    input = "zip,fee,due,size\n10115,1,2026-01-31,1\n20095,2,2026-02-01,2\n50667,3,,tbd\n"
    expect run_command("--text zip", input: input).stdout.starts_with("""
      Compared 3 rows in 3 pairs.
        As numbers: fee
        As dates: due
        As text: zip, size
        Note: size is compared as text, because row 4 has "tbd".
      """)
    expect run_command("--missing tbd", input: input).stdout.contains("numbers: zip, fee, size\n")
    starts = "start\n1/2/2026\n1/3/2026\n"
    expect run_command("", input: starts).stdout.contains("the day or the month (see --dates).\n")
    expect run_command("--dates day-first", input: starts).stdout.contains("As dates: start\n")
  })
}

test "--separator, --text and --missing all apply to one file" with scenarios {
  with_tool(() => {
    write_file("t.txt", "clause|fee, net\n1.1|$5\n1.10|5.00\n1.2|tbd\n2|5\n2.0|$5.0\n3|5e0\n")
    expect run_command("t.txt --separator bar --text clause --missing tbd") == CommandResult {
      stdout: """
        Compared 6 rows in 15 pairs.
          As numbers: fee, net
          As text: clause

        Found 2 rules, ranked by support.

        1. No two rows have the same clause.
           Supported by 15 pairs, and never broken.

        2. All rows have the same fee, net.
           Supported by 10 pairs, and never broken.

        """,
    }
  })
}

test "a blank line has a row number, and a cell of two lines has just one" with scenarios {
  with_tool(() => {
    input = "currency,note\nUSD,\"two\nlines\"\n\nEUR,\n" + "USD,\n".repeat(7) + "GBP,\n"
    options = "--max-exceptions 45 --records 1 --ignore note"
    expect run_command(options, input: input) == CommandResult {
      stdout: """
        Compared 10 rows in 45 pairs.
          As text: currency

        Found 1 rule, ranked by support.

        1. All rows have the same currency.
           Supported by 28 pairs, and broken by 17 (37.77%).
           1 record accounts for 52.94% of those:
             pairs  row  currency
                 9    4  EUR
                vs    2  USD

        """,
    }
  })
}

test "the report says when a cell changes how the others are read" with scenarios {
  with_tool(() => {
    totals = "total\tdue\n950\t1/2/2026\n1,200\t1/13/2026\n12,50\t2/1/2026\n"
    expect run_command("--dates day-first", input: totals).stdout.starts_with("""
      Compared 3 rows in 3 pairs.
        As numbers: total
        As dates: due
        Note: total is read with a decimal comma, because row 4 has "12,50".
        Note: due is read with the month first, because row 3 has "1/13/2026".
      """)
    totals_in_euros = "total;due\n950;1.2.2026\n1.200;13.1.2026\n12.50;2.1.2026\n"
    expect run_command("--dates month-first", input: totals_in_euros).stdout.contains("""
        Note: total is read with a decimal point, because row 4 has "12.50".
        Note: due is read with the day first, because row 3 has "13.1.2026".
      """)
  })
}

test "both reports say when the guess at the decimal mark matters" with scenarios {
  with_tool(() => {
    note = "weight is read with a decimal comma, but a decimal point would compare its rows differently (see --decimal)."
    expect run_command("--keep-coincidences", input: weights) == report_on_six(
      ["As numbers: weight, price", "Note: {note}"],
      ["No two rows have the same weight.", "No two rows have the same price."],
    )
    expect run_command("--json", input: weights).stdout.contains("\"note\":\"{note}\"")
    expect not run_command("--decimal comma", input: weights).stdout.contains("Note")

    // The fees are in the same order under either mark.
    fees = "fee,quantity\n\"1,100\",950\n\"1,200\",\"1,000\"\n\"1,300\",\"1,250\"\n"
    expect run_command("", input: fees) == CommandResult {
      stdout: """
        Compared 3 rows in 3 pairs.
          As numbers: fee, quantity
          Note: quantity is read with a decimal point, but a decimal comma would compare its rows differently (see --decimal).

        Found no rules. Try a higher --max-exceptions, or for a small table, --keep-coincidences.

        """,
    }
  })
}

test "--decimal decides in place of the separator" with scenarios {
  with_tool(() => {
    expect run_command("--keep-coincidences --decimal point", input: weights) == report_on_six(
      ["As numbers: weight, price"],
      [
        "No two rows have the same weight.",
        "No two rows have the same price.",
        "Of two rows, the one with the higher weight never has the lower price.",
      ],
    )
    refused = run_command("--decimal dot", input: weights)
    expect refused.exit_code == 2 and refused.stdout == "" and refused.stderr.contains("--decimal")
  })
}

test "a cell that fits only the other mark overrules --decimal, with a note" with scenarios {
  with_tool(() => {
    input =
      "quantity\trate\n800\t2.500\n950\t2.25\n1.000\t2\n1.250\t1.875\n2.000\t1.750\n12.000\t1.500\n"
    expect run_command("--keep-coincidences --decimal comma", input: input) == report_on_six(
      [
        "As numbers: quantity, rate",
        `Note: rate is read with a decimal point, because row 3 has "2.25".`,
      ],
      [
        "No two rows have the same quantity.",
        "No two rows have the same rate.",
        "Of two rows, the one with the higher quantity never has the higher rate.",
      ],
    )
  })
}

test "amounts with spaces between their thousands have an order" with scenarios {
  with_tool(() => {
    input = """
      total;tier;code
      950,00 €;1;12 34
      1 234,50 €;2;12 34
      2\u{a0}000 €;3;12 34
      12\u{202f}500,75 €;4;12 34
      13.000,00 €;5;12 34
      1 000 000 €;6;12 34

      """
    expect run_command("--keep-coincidences", input: input) == report_on_six(
      ["As numbers: total, tier", "As text: code"],
      [
        "No two rows have the same total.",
        "No two rows have the same tier.",
        "All rows have the same code.",
        "Of two rows, the one with the higher total never has the lower tier.",
      ],
    )
  })
}

test "dates that fit both orders are text until --dates gives one" with scenarios {
  with_tool(() => {
    input = """
      signed,number
      1/2/2026,1
      5/2/2026,2
      2/3/2026,3
      1/4/2026,4
      9/4/2026,5
      3/5/2026,6

      """
    expect run_command("--keep-coincidences --top 1", input: input) == CommandResult {
      stdout: """
        Compared 6 rows in 15 pairs.
          As numbers: number
          As text: signed
          Note: signed is compared as text, because its dates could begin with the day or the month (see --dates).

        Found 2 rules, ranked by support. Showing the top 1.

        1. No two rows have the same signed.
           Supported by 15 pairs, and never broken.

        """,
    }

    expect run_command("--keep-coincidences --dates day-first", input: input) == report_on_six(
      ["As numbers: number", "As dates: signed"],
      [
        "No two rows have the same signed.",
        "No two rows have the same number.",
        "Of two rows, the one with the later signed never has the lower number.",
      ],
    )
  })
}

test "the report says when one date decides the order for most of the others" with scenarios {
  with_tool(() => {
    // In the other order, 4 of the dates signed would change, but only 3 of the dates paid.
    input = """
      signed,paid
      3/1/2026,2/1/2026
      9/1/2026,1/1/2026
      2/2/2026,4/3/2026
      11/2/2026,25/3/2026
      1/13/2026,5/4/2026
      5/3/2026,30/4/2026

      """
    note = `signed is read with the month first, because row 6 has "1/13/2026".`
    expect run_command("", input: input) == report_on_six(
      ["As dates: signed, paid", "Note: {note}"],
      ["No two rows have the same signed.", "No two rows have the same paid."],
    )
    expect run_command("--worklist", input: input).stderr == "Note: {note}\n"
    expect not run_command("--dates month-first", input: input).stdout.contains("Note: signed")
  })
}

test "times as a spreadsheet exports them have an order" with scenarios {
  with_tool(() => {
    input = """
      signed,number
      12/31/2025 11:59:59 PM,1
      1/1/2026 12:30 AM,2
      1/1/2026 9:05,3
      1/1/2026 12:00 pm,4
      1/1/2026 13:00:00.5,5
      1/2/2026,6

      """
    expect run_command("--keep-coincidences", input: input) == report_on_six(
      ["As numbers: number", "As dates: signed"],
      [
        "No two rows have the same signed.",
        "No two rows have the same number.",
        "Of two rows, the one with the later signed never has the lower number.",
      ],
    )
  })
}

test "one time is one value, however each row spells it" with scenarios {
  with_tool(() => {
    input = """
      booked,paid
      2026/01/31,31.1.2026 10:00
      2026-01-31,31.01.2026 10:00:00
      2026-01-31 00:00:00 UTC,31.1.2026 10:00 UTC
      2026/01/31 12:00 AM,31/1/2026 10:00 AM
      2026-01-31T02:00+02:00,31-1-2026 10:00
      2026/01/31 0:00,31.1.2026 10:00

      """
    expect run_command("", input: input) == report_on_six(
      ["As dates: booked, paid"],
      ["All rows have the same booked.", "All rows have the same paid."],
    )
  })
}
