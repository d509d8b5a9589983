// These tests run the real main on a simulated machine.
import server/scenarios { CommandResult, run_command, start_command, write_file }

fn with_tool(scene: fn()) {
  scenarios.run(main, autostart: false, files: [("in", "a,b\nx,y\nz,y\n")], scene)
}

fn refusal(exit_code: u8, message: Str) -> CommandResult {
  CommandResult { exit_code, stderr: "hidden-rules: {message}\n" }
}

test "a table is read from a file or from standard input" with scenarios {
  with_tool(() => {
    expect run_command("in").stdout.starts_with("Compared 2 rows in 1 pair.\n  As text: a, b\n")
    expect run_command("", input: "a,b\nx,y\nz,y\n") == run_command("in")
    expect run_command("-", input: "a,b\nx,y\nz,y\n") == run_command("in")
  })
}

test "the report says how each column is compared" with scenarios {
  with_tool(() => {
    input = "zip,fee,due,size\n10115,1,2026-01-31,1\n20095,2,2026-02-01,2\n50667,3,,tbd\n"
    expect run_command("--text zip", input: input).stdout.starts_with("""
      Compared 3 rows in 3 pairs.
        As numbers: fee
        As dates: due
        As text: zip, size
        Note: size is compared as text, because row 4 has "tbd".
      """)
    expect run_command("--missing tbd", input: input).stdout.contains("numbers: zip, fee, size\n")
    starts = "start\n1/2/2026\n1/3/2026\n"
    expect run_command("", input: starts).stdout.contains("the day or the month (see --dates).\n")
    expect run_command("--dates day-first", input: starts).stdout.contains("As dates: start\n")
  })
}

test "the report says when a cell changes how the others are read" with scenarios {
  with_tool(() => {
    totals = "total\tdue\n950\t1/2/2026\n1,200\t1/13/2026\n12,50\t2/1/2026\n"
    expect run_command("--dates day-first", input: totals).stdout.starts_with("""
      Compared 3 rows in 3 pairs.
        As numbers: total
        As dates: due
        Note: total is read with a decimal comma, because row 4 has "12,50".
        Note: due is read with the month first, because row 3 has "1/13/2026".
      """)
    totals_in_euros = "total;due\n950;1.2.2026\n1.200;13.1.2026\n12.50;2.1.2026\n"
    expect run_command("--dates month-first", input: totals_in_euros).stdout.contains("""
        Note: total is read with a decimal point, because row 4 has "12.50".
        Note: due is read with the day first, because row 3 has "13.1.2026".
      """)
  })
}

test "the report says when one date decides the order for most of the others" with scenarios {
  with_tool(() => {
    // In the other order, 4 of the dates signed would change, but only 3 of the dates paid.
    input = """
      signed,paid
      3/1/2026,2/1/2026
      9/1/2026,1/1/2026
      2/2/2026,4/3/2026
      11/2/2026,25/3/2026
      1/13/2026,5/4/2026
      5/3/2026,30/4/2026

      """
    note = `signed is read with the month first, because row 6 has "1/13/2026".`
    expect run_command("", input: input) == report_on_six(
      ["As dates: signed, paid", "Note: {note}"],
      ["No two rows have the same signed.", "No two rows have the same paid."],
    )
    expect run_command("--worklist", input: input).stderr == "Note: {note}\n"
    expect not run_command("--dates month-first", input: input).stdout.contains("Note: signed")
  })
}

// The report on six rows, whose rules all hold for every pair. `heading` says how they were read.
fn report_on_six(heading: [Str], rules: [Str]) -> CommandResult {
  var stdout = "Compared 6 rows in 15 pairs.\n"
  for line in heading { stdout.add("  {line}\n") }
  stdout.add("\nFound {rules.size} rules, ranked by support.\n")
  for i, rule in rules {
    stdout.add("\n{i + 1}. {rule}\n   Supported by 15 pairs, and never broken.\n")
  }

  CommandResult { stdout }
}

const weights = "weight;price\n1;9.99\n1.125;11.24\n1.250;12.49\n2;19.99\n2.500;24.99\n3;29.99\n"

test "both reports say when the guess at the decimal mark matters" with scenarios {
  with_tool(() => {
    note = "weight is read with a decimal comma, but a decimal point would compare its rows differently (see --decimal)."
    expect run_command("--keep-coincidences", input: weights) == report_on_six(
      ["As numbers: weight, price", "Note: {note}"],
      ["No two rows have the same weight.", "No two rows have the same price."],
    )
    expect run_command("--json", input: weights).stdout.contains("\"note\":\"{note}\"")
    expect not run_command("--decimal comma", input: weights).stdout.contains("Note")

    // The fees are in the same order under either mark.
    fees = "fee,quantity\n\"1,100\",950\n\"1,200\",\"1,000\"\n\"1,300\",\"1,250\"\n"
    expect run_command("", input: fees) == CommandResult {
      stdout: """
        Compared 3 rows in 3 pairs.
          As numbers: fee, quantity
          Note: quantity is read with a decimal point, but a decimal comma would compare its rows differently (see --decimal).

        Found no rules. Try a higher --max-exceptions, or for a small table, --keep-coincidences.

        """,
    }
  })
}

test "--decimal decides in place of the separator" with scenarios {
  with_tool(() => {
    expect run_command("--keep-coincidences --decimal point", input: weights) == report_on_six(
      ["As numbers: weight, price"],
      [
        "No two rows have the same weight.",
        "No two rows have the same price.",
        "Of two rows, the one with the higher weight never has the lower price.",
      ],
    )
    refused = run_command("--decimal dot", input: weights)
    expect refused.exit_code == 2 and refused.stdout == "" and refused.stderr.contains("--decimal")
  })
}

test "a cell that fits only the other mark overrules --decimal, with a note" with scenarios {
  with_tool(() => {
    input =
      "quantity\trate\n800\t2.500\n950\t2.25\n1.000\t2\n1.250\t1.875\n2.000\t1.750\n12.000\t1.500\n"
    expect run_command("--keep-coincidences --decimal comma", input: input) == report_on_six(
      [
        "As numbers: quantity, rate",
        `Note: rate is read with a decimal point, because row 3 has "2.25".`,
      ],
      [
        "No two rows have the same quantity.",
        "No two rows have the same rate.",
        "Of two rows, the one with the higher quantity never has the higher rate.",
      ],
    )
  })
}

test "times as a spreadsheet exports them have an order" with scenarios {
  with_tool(() => {
    input = """
      signed,number
      12/31/2025 11:59:59 PM,1
      1/1/2026 12:30 AM,2
      1/1/2026 9:05,3
      1/1/2026 12:00 pm,4
      1/1/2026 13:00:00.5,5
      1/2/2026,6

      """
    expect run_command("--keep-coincidences", input: input) == report_on_six(
      ["As numbers: number", "As dates: signed"],
      [
        "No two rows have the same signed.",
        "No two rows have the same number.",
        "Of two rows, the one with the later signed never has the lower number.",
      ],
    )
  })
}

test "one time is one value, however each row spells it" with scenarios {
  with_tool(() => {
    input = """
      booked,paid
      2026/01/31,31.1.2026 10:00
      2026-01-31,31.01.2026 10:00:00
      2026-01-31 00:00:00 UTC,31.1.2026 10:00 UTC
      2026/01/31 12:00 AM,31/1/2026 10:00 AM
      2026-01-31T02:00+02:00,31-1-2026 10:00
      2026/01/31 0:00,31.1.2026 10:00

      """
    expect run_command("", input: input) == report_on_six(
      ["As dates: booked, paid"],
      ["All rows have the same booked.", "All rows have the same paid."],
    )
  })
}

test "amounts with spaces between their thousands have an order" with scenarios {
  with_tool(() => {
    input = """
      total;tier;code
      950,00 €;1;12 34
      1 234,50 €;2;12 34
      2\u{a0}000 €;3;12 34
      12\u{202f}500,75 €;4;12 34
      13.000,00 €;5;12 34
      1 000 000 €;6;12 34

      """
    expect run_command("--keep-coincidences", input: input) == report_on_six(
      ["As numbers: total, tier", "As text: code"],
      [
        "No two rows have the same total.",
        "No two rows have the same tier.",
        "All rows have the same code.",
        "Of two rows, the one with the higher total never has the lower tier.",
      ],
    )
  })
}

// In each region, larger orders cost less. C07 is too cheap, and C20 has no price.
fn orders() -> Text {
  var text = "id,region,quantity,price\n"
  for i in 0..40 {
    quantity = 1 + i * 7 % 40
    price = if i == 7 { "95" } else if i == 20 { "" } else { "{90 + 30 * (i % 2) - quantity}" }
    text.add("C{i.zero_pad(2)},{if i % 2 == 0 { "east" } else { "west" }},{quantity},{price}\n")
  }

  text
}

test "the spec's example" with scenarios {
  with_tool(() => {
    expect run_command("", input: orders()) == CommandResult {
      stdout: """
        Compared 40 rows in 780 pairs.
          As numbers: quantity, price
          As text: id, region

        Found 4 rules, ranked by support.

        1. No two rows have the same id.
           Supported by 780 pairs, and never broken.

        2. No two rows have the same quantity.
           Supported by 780 pairs, and never broken.

        3. No two rows have the same price.
           Supported by 741 pairs, and never broken.

        4. Of two rows with the same region, the one with the higher quantity never has the higher price.
           Supported by 354 pairs, and broken by 7 (1.93%).
           1 record accounts for all of those:
             pairs  row  id   region  quantity  price
                 7    9  C07  west    10        95
                vs    5  C03  west    22        98

        """,
    }
  })
}

test "the same report as JSON" with scenarios {
  with_tool(() => {
    output = run_command("--json", input: orders()).stdout
    expect output.starts_with(`{"rows":40,"columns":[{"name":"id","kind":"text","missing":0},`)
    expect output.ends_with(
      [
        `"conditions":[{"column":"region","relation":"equal"},`,
        `{"column":"quantity","relation":"greater"}],`,
        `"forbids":{"column":"price","relation":"greater"},`,
        `"supporting_pairs":354,"violating_pairs":7,"exceptions":[{"pairs":7,`,
        `"record":{"row":9,"values":{"region":"west","quantity":"10","price":"95"}},`,
        `"conflicts_with":{"row":5,"values":{"region":"west","quantity":"22","price":"98"}}}]}]}`,
        "\n",
      ].join("")
    )
  })
}

// A few of 200 contracts were paid late, for a penalty that rises by the week. The three flags have
// nothing to do with that, or with each other.
fn late_payments() -> Text {
  late = [
    1, 2, 3, 18, 26, 48, 51, 53, 66, 81, 109, 111, 122, 124, 125, 127, 131, 132, 138, 155, 156, 157,
    165, 169, 170, 180, 187, 196,
  ]
  days_late = [
    26, 34, 14, 23, 11, 45, 35, 59, 10, 33, 51, 15, 51, 22, 34, 55, 4, 58, 15, 53, 54, 31, 34, 42,
    18, 1, 25, 57,
  ]
  renewed = [23, 35, 50, 60, 68, 81, 87, 88, 95, 107, 112, 124, 135, 139, 143, 147, 148, 180, 185]
  audited = [3, 8, 11, 13, 19, 23, 31, 71, 87, 102, 117, 120, 122, 159, 163, 179, 189]
  disputed = [
    24, 25, 27, 45, 54, 58, 70, 72, 82, 92, 95, 111, 114, 140, 158, 161, 163, 166, 169, 183, 188,
  ]

  var text = "days_late,penalty,renewed,audited,disputed\n"
  for row in 0..200 {
    days = late.find(row).map(at => days_late[at]) else 0
    text.add("{days},{if days == 0 { 0 } else { 50 * (days / 7 + 1) }},")
    text.add("{Int(renewed.has(row))},{Int(audited.has(row))},{Int(disputed.has(row))}\n")
  }

  text
}

test "columns that are mostly 0 give only the rules that are real" with scenarios {
  with_tool(() => {
    expect run_command("", input: late_payments()) == CommandResult {
      stdout: """
        Compared 200 rows in 19,900 pairs.
          As numbers: days_late, penalty, renewed, audited, disputed

        Found 3 rules, ranked by support.

        1. Rows with the same days_late have the same penalty.
           Supported by 14,711 pairs, and never broken.

        2. Rows with the same penalty have the same days_late.
           Supported by 14,711 pairs, and broken by 33 (0.22%).
           10 records account for 84.84% of those:
             pairs  row  penalty  days_late
                 4   83  250      33
                vs    4  250      34
                 4  129  400      55
                vs  111  400      51
                 3    3  200      26
                vs   20  200      23
                 3    5  150      14
                vs  113  150      15
                 3  157  400      53
                vs  111  400      51
                 3  159  250      31
                vs    4  250      34
                 2   20  200      23
                vs  126  200      22
                 2   55  450      59
                vs  134  450      58
                 2  158  400      54
                vs  111  400      51
                 2  172  150      18
                vs  113  150      15

        3. Of two rows, the one with the higher days_late never has the lower penalty.
           Supported by 5,189 pairs, and never broken.

        """,
    }
  })
}

test "a rule about an order is kept only if it beats 5 times its crowd" with scenarios {
  with_tool(() => {
    // For gold and silver, chance predicts 373 exceptions, and the crowd is 74. For either of them
    // and bronze, it predicts 364, and the crowd is 75.
    input = "gold,silver,bronze\n"
      + "1,0,0\n".repeat(26)
      + "0,1,0\n".repeat(26)
      + "0,0,1\n".repeat(25)
      + "0,0,0\n".repeat(23)
    expect run_command("--max-conditions 1", input: input) == CommandResult {
      stdout: """
        Compared 100 rows in 4,950 pairs.
          As numbers: gold, silver, bronze

        Found 1 rule, ranked by support.

        1. Of two rows, the one with the higher gold never has the higher silver.
           Supported by 1,924 pairs, and never broken.

        """,
    }

    expect run_command("--max-conditions 1 --keep-coincidences", input: input).stdout
      .contains("Found 3 rules")
  })
}

test "a few repeated ids don't hide that ids are unique" with scenarios {
  with_tool(() => {
    // Of 200 rows, 4 repeat an earlier contract, and 5 an earlier order.
    var input = "contract,order\n"
    for i in 0..200 {
      input.add(if i % 40 == 7 { "TBD," } else { "C-{i}," })
      input.add(if i % 34 == 3 { "TBD\n" } else { "P-{i}\n" })
    }

    expect run_command("", input: input) == CommandResult {
      stdout: """
        Compared 200 rows in 19,900 pairs.
          As text: contract, order

        Found 1 rule, ranked by support.

        1. No two rows have the same contract.
           Supported by 19,890 pairs, and broken by 10 (0.05%).
           4 records account for all of those:
             pairs  row  contract
                 4    9  TBD
                vs   49  TBD
                 3   49  TBD
                vs   89  TBD
                 2   89  TBD
                vs  129  TBD
                 1  129  TBD
                vs  169  TBD

        """,
    }
  })
}

fn ids_with_placeholders(count: Int) -> Text {
  "id\n" + List.filled_by(1000, i => if i < count { "TBD\n" } else { "C-{i}\n" }).join("")
}

test "21 of 1,000 ids may be alike, and 22 may not" with scenarios {
  with_tool(() => {
    expect run_command("", input: ids_with_placeholders(7)).stdout.contains("broken by 21 (")
    expect run_command("", input: ids_with_placeholders(21)).stdout.contains("broken by 210 (")
    expect run_command("--worklist", input: ids_with_placeholders(21)).stdout.count(",TBD\n") == 20
    expect run_command("", input: ids_with_placeholders(22)).stdout.contains("Found no rules.")
  })
}

test "the options narrow the list" with scenarios {
  with_tool(() => {
    for (options, line) in [
      ("--top 1", "Found 4 rules, ranked by support. Showing the top 1.\n"),
      ("--max-conditions 1", "Found 3 rules,"),
      ("--max-exceptions 1.9", "Found 3 rules,"),
      ("--min-support 781", "Found no rules."),
    ] {
      expect run_command(options, input: orders()).stdout.contains(line)
    }

    expect run_command("in --max-exceptions 101").exit_code == 2
    expect run_command("", input: "a,b\n").stdout.contains("Found no rules.")
    expect run_command("in --ignore a --ignore b").stdout.contains("Found no rules.")
  })
}

test "--records cuts the list, and the report says how much is left out" with scenarios {
  with_tool(() => {
    // Rows 2 and 5 each differ from the 300 others, and from each other.
    input = "a\nodd\nx\n\nstray\n" + "x\n".repeat(299)
    counts = "   Supported by 44,850 pairs, and broken by 601 (1.32%).\n"
    first = "     pairs  row  a\n       301    2  odd\n        vs    3  x\n"
    second = "       300    5  stray\n        vs    3  x\n"
    for (records, ending) in [
      (0, counts),
      (1, "{counts}   1 record accounts for 50.08% of those:\n{first}"),
      (2, "{counts}   2 records account for all of those:\n{first}{second}"),
      (3, "{counts}   2 records account for all of those:\n{first}{second}"),
    ] {
      expect run_command("--records {records}", input: input).stdout.ends_with(ending)
    }
  })
}

test "a huge --records lists them all" with scenarios {
  with_tool(() => {
    input = "a\nodd\n" + "x\n".repeat(999)
    output = run_command("--records 9999999999999999", input: input).stdout
    expect output.contains("1 record accounts for all of those")
  })
}

test "any limit that's beyond the table gives the same report" with scenarios {
  with_tool(() => {
    input = "a,b\nodd,1\n" + "x,2\n".repeat(999)
    for option in ["--records", "--top", "--max-conditions", "--min-support"] {
      expected = run_command("{option} 1000000", input: input)
      expect expected.exit_code == 0
      for limit in [1 << 31, 1 << 32, 1 << 48, 1 << 56] {
        expect run_command("{option} {limit}", input: input) == expected
      }
    }
  })
}

test "JSON counts the rules that --top leaves out" with scenarios {
  with_tool(() => {
    output = run_command("--json --top 1", input: orders()).stdout
    expect output.contains(`"rules_found":4,`) and output.count("supporting_pairs") == 1
  })
}

test "a cell can't send commands to the terminal" with scenarios {
  with_tool(() => {
    input = "\"a\u{1b}[2J\"\n" + "x\n".repeat(200) + "\"y\u{1b}[2J\nz\"\n"
    output = run_command("", input: input).stdout
    expect output.contains("200  202  y\u{fffd}[2J\u{fffd}z\n") and not output.contains("\u{1b}")
  })
}

test "each mistake has its message and exit code" with scenarios {
  with_tool(() => {
    expect run_command("x") == refusal(2, "\"x\": no such file or folder")
    expect run_command("in --ignore c") == refusal(2, "no column is called \"c\"")
    expect run_command("", input: "") == refusal(1, "the table has no header row")
    expect run_command("", input: "a,b\n1,\"2\n") == refusal(1, "a quote isn't closed, on line 2")
    expect run_command("", input: "id,fee\nA,1\nB\nC,3\n")
      == refusal(1, "a row has a different number of cells than the header, on line 3")
    expect run_command("--text zip", input: "id,fee\nA,1\n")
      == refusal(2, "no column is called \"zip\"")
    expect run_command("--help").stdout.contains("usage")
  })
}

test "a reader that goes away ends the tool with 141" with scenarios {
  with_tool(() => {
    process = start_command("in")
    process.close_output()
    expect process.wait_for_exit(1m) == 141
  })
}

const contracts = """
  contract,customer,region,currency
  C-1,Acme,North,USD
  C-2,Acme,North,USD
  C-3,Acme,South,EUR
  C-4,Acme,North,USD
  C-5,Acme,North,USD
  C-6,"Bolt, Inc",South,EUR
  C-7,"Bolt, Inc",South,EUR
  C-8,"Bolt, Inc",West,EUR
  C-9,"Bolt, Inc",South,EUR
  C-10,Core,West,EUR
  C-11,Core,N/A,EUR
  C-2,Core,West,EUR

  """

// A table that small has rules only with looser limits.
fn work_on_contracts(options: Str) -> CommandResult {
  limits = "--max-exceptions 42 --keep-coincidences --max-conditions 1 --min-support 8"
  run_command("--worklist {limits} {options}", input: contracts)
}

const added_header = "#row,#rule,#says,#pairs,#out_of,#versus,#conflict,#also"
const contracts_header = "{added_header},contract,customer,region,currency\n"

const row_3 =
  "3,1,No two rows have the same contract.,1,1,13,contract: C-2 vs C-2,,C-2,Acme,North,USD\n"

const row_4 = "4,2,Rows with the same customer have the same currency.,4,4,2,customer: Acme vs Acme; currency: EUR vs USD,4 5,C-3,Acme,South,EUR\n"
const row_9 = "9,4,Rows with the same customer have the same region.,3,7,7,\"customer: Bolt, Inc vs Bolt, Inc; region: West vs South\",5,C-8,\"Bolt, Inc\",West,EUR\n"

test "a worklist has a line for each record to check" with scenarios {
  with_tool(() => {
    expect work_on_contracts("")
      == CommandResult { stdout: "{contracts_header}{row_3}{row_4}{row_9}" }
    expect work_on_contracts("--records {1 << 56}") == work_on_contracts("")
    expect run_command("--worklist in") == CommandResult { stdout: "{added_header},a,b\n" }
    expect run_command("--worklist", input: "a,b\n") == run_command("--worklist in")
  })
}

test "a rule that needs too many records is left out of a worklist, and named" with scenarios {
  with_tool(() => {
    expect work_on_contracts("--records 1") == CommandResult {
      stdout: "{contracts_header}{row_3}{row_4.replace(",4 5,", ",,")}",
      stderr: """
        Rule 4 is left out, since it needs more records than 1 (see --records).
        Rule 5 is left out, since it needs more records than 1 (see --records).

        """,
    }

    // Rule 3 is never broken, so it needs no records.
    none_allowed = work_on_contracts("--records 0")
    expect none_allowed.stdout == contracts_header
    expect none_allowed.stderr.lines().map(line => line[..6])
      == ["Rule 1", "Rule 2", "Rule 4", "Rule 5"]
  })
}

test "a worklist keeps to --ignore and --top" with scenarios {
  with_tool(() => {
    expect work_on_contracts("--ignore contract --top 3") == CommandResult {
      stdout: """
        {added_header},customer,region,currency
        4,1,Rows with the same customer have the same currency.,4,4,2,customer: Acme vs Acme; currency: EUR vs USD,3,Acme,South,EUR
        9,3,Rows with the same customer have the same region.,3,7,7,"customer: Bolt, Inc vs Bolt, Inc; region: West vs South",,"Bolt, Inc",West,EUR

        """,
    }
  })
}

test "a worklist has the table's separator, and the notes go to standard error" with scenarios {
  with_tool(() => {
    input = """
      order;note;weight;price
      A;"5"" pipe";950;9,50
      B;;1.000;10,00
      C;;1.250;12,50
      D;;1.500;15,00
      E;"5"" pipe";2.000;2,00
      F;;2.500;25,00
      G;;3.000;30,00

      """
    options = "--worklist --max-exceptions 20 --keep-coincidences --max-conditions 1"
    expect run_command(options, input: input) == CommandResult {
      stdout: """
        #row;#rule;#says;#pairs;#out_of;#versus;#conflict;#also;order;note;weight;price
        6;4;Of two rows, the one with the higher weight never has the lower price.;4;4;2;"weight: 2.000 vs 950; price: 2,00 vs 9,50";;E;"5"" pipe";2.000;2,00

        """,
      stderr: "Note: weight is read with a decimal comma, but a decimal point would compare its rows differently (see --decimal).\n",
    }
  })
}

test "a worklist can't be JSON, or repeat a column's name" with scenarios {
  with_tool(() => {
    refused = run_command("--worklist --json", input: contracts)
    expect refused.exit_code == 2 and refused.stdout == ""
    expect refused.stderr.contains("--worklist can't be used with --json")
    for name in added_header.split(',') {
      input = "#id,{name}\n1,2\n"
      expect run_command("--worklist", input: input)
        == refusal(2, "the table and the worklist both have a column \"{name}\" (see --ignore)")
      expect run_command("--worklist --ignore '{name}'", input: input).stdout
        == "{added_header},#id\n"
      expect run_command("", input: input).exit_code == 0
    }
  })
}

fn work_with_cleared(file: [u8], options: Str = "") -> CommandResult {
  write_file("cleared.csv", file)
  work_on_contracts("--cleared cleared.csv {options}")
}

test "an earlier worklist clears its records, unless they've changed" with scenarios {
  with_tool(() => {
    checked = "{row_3}{row_4}{row_9.replace("West,EUR", "East,EUR")}".replace("\n", ",checked\n")
    row_13 =
      "13,1,No two rows have the same contract.,1,1,3,contract: C-2 vs C-2,,C-2,Core,West,EUR\n"
    expect work_with_cleared("{contracts_header.trim()},#comment\n{checked}") == CommandResult {
      stdout: "{contracts_header}{row_13}{row_9}",
      stderr: "Cleared lines that match no row: 1.\n",
    }
  })
}

test "a list of ids clears every row that has one" with scenarios {
  with_tool(() => {
    expect work_with_cleared("contract\nC-2\nC-3\n")
      == CommandResult { stdout: "{contracts_header}{row_9}" }

    // Cleared records still count against the limit.
    expect work_with_cleared("contract\nC-3\nC-8\n", "--records 1").stderr
      == work_on_contracts("--records 1").stderr
  })
}

// The limits that the tables below need, since they're so small.
const small_limits = "--max-exceptions 45 --keep-coincidences --max-conditions 1 --min-support 5"

const one_without_id = """
  contract,customer,region
  C-1,Acme,North
  C-2,Acme,North
  ,Acme,South
  C-4,Acme,North
  C-5,Acme,North
  C-6,Bolt,West
  C-7,Bolt,West
  C-8,Bolt,East
  C-9,Bolt,West

  """

test "an empty cleared line doesn't clear the records that have no id" with scenarios {
  with_tool(() => {
    says = "2,Rows with the same customer have the same region."
    no_id = "4,{says},4,7,2,customer: Acme vs Acme; region: South vs North,,,Acme,South\n"
    c_8 = "9,{says},3,7,7,customer: Bolt vs Bolt; region: East vs West,,C-8,Bolt,East\n"
    for (file, listed, unmatched) in [
      ("contract\nC-8\n \n", no_id, 1),
      ("contract,#comment\nC-8,checked\n,\n,end of list\n", no_id, 2),
      ("contract,region\n,South\n,\n", c_8, 1),
    ] {
      write_file("cleared.csv", file)
      expect run_command("--worklist {small_limits} --cleared cleared.csv", input: one_without_id)
        == CommandResult {
          stdout: "{added_header},contract,customer,region\n{listed}",
          stderr: "Cleared lines that match no row: {unmatched}.\n",
        }
    }
  })
}

test "the cleared file has the table's separator, and none of its other options" with scenarios {
  with_tool(() => {
    write_file("cleared.csv", "name, full\nBolt, Inc\n")
    input = "name, full;n\nBolt, Inc;1\n" + "Acme;2\n".repeat(200)
    command = "--worklist --separator semicolon --text n"
    expect run_command(command, input: input).stdout.ends_with(";Bolt, Inc;1\n")
    expect run_command("{command} --cleared cleared.csv", input: input)
      == CommandResult { stdout: "{added_header.replace(",", ";")};name, full;n\n" }
  })
}

test "each mistake with --cleared exits 2, and says what's wrong" with scenarios {
  with_tool(() => {
    for (file, reason) in [
      ("contrakt,region\nC-3,South\n", "the table has no column \"contrakt\", or it's ignored"),
      ("currency\nUSD\n", "the table has no column \"currency\", or it's ignored"),
      ("#row\n3\n", "the file has none of the table's columns"),
      ("region, region\n", "two columns are called \"region\""),
      ("contract\n\"C-3\n", "a quote isn't closed, on line 2"),
      ("", "the file has no header row"),
    ] {
      expect work_with_cleared(file, "--ignore currency") == refusal(2, "--cleared: {reason}")
    }

    expect work_with_cleared([0xff]) == refusal(2, "--cleared: the file isn't UTF-8 text")
    expect work_on_contracts("--cleared x")
      == refusal(2, "--cleared: \"x\": no such file or folder")
    alone = run_command("in --cleared in")
    expect alone.exit_code == 2
      and alone.stdout == ""
      and alone.stderr.contains("--cleared needs --worklist")
    expect run_command("--worklist --cleared in", input: "")
      == refusal(1, "the table has no header row")
  })
}

const clauses = """
  contract,customer,governing_law_clause
  C-1,Northwind Trading Limited,English law and the courts of London
  C-2,Northwind Trading Limited,English law and the courts of London
  C-3,Northwind Trading Limited,English law and the courts of London
  C-4,Northwind Trading Limited,English law and the courts of London
  C-5,Northwind Trading Limited,New York law and arbitration in Albany
  C-6,Bolt Freight,Swiss law
  C-7,Bolt Freight,Swiss law
  C-8,Bolt Freight,Swiss law
  C-9,Bolt Freight,Singapore law

  """

fn report_at_width(width: Int, input: Str) -> CommandResult {
  run_command("{small_limits} --cell-width {width}", input: input)
}

test "--cell-width shortens just the cells that are wider" with scenarios {
  with_tool(() => {
    expect report_at_width(12, clauses) == CommandResult {
      stdout: """
        Compared 9 rows in 36 pairs.
          As text: contract, customer, governing_law_clause

        Found 3 rules, ranked by support.

        1. No two rows have the same contract.
           Supported by 36 pairs, and never broken.

        2. Rows with the same customer have the same governing_law_clause.
           Supported by 9 pairs, and broken by 7 (43.75%).
           2 records account for all of those:
             pairs  row  contract  customer      governing_law_clause
                 4    6  C-5       Northwind T…  New York la…
                vs    2  C-1       Northwind T…  English law…
                 3   10  C-9       Bolt Freight  Singapore l…
                vs    7  C-6       Bolt Freight  Swiss law

        3. Rows with the same governing_law_clause have the same customer.
           Supported by 9 pairs, and never broken.

        """,
    }

    expect report_at_width(38, clauses) == CommandResult {
      stdout: """
        Compared 9 rows in 36 pairs.
          As text: contract, customer, governing_law_clause

        Found 3 rules, ranked by support.

        1. No two rows have the same contract.
           Supported by 36 pairs, and never broken.

        2. Rows with the same customer have the same governing_law_clause.
           Supported by 9 pairs, and broken by 7 (43.75%).
           2 records account for all of those:
             pairs  row  contract  customer                   governing_law_clause
                 4    6  C-5       Northwind Trading Limited  New York law and arbitration in Albany
                vs    2  C-1       Northwind Trading Limited  English law and the courts of London
                 3   10  C-9       Bolt Freight               Singapore law
                vs    7  C-6       Bolt Freight               Swiss law

        3. Rows with the same governing_law_clause have the same customer.
           Supported by 9 pairs, and never broken.

        """,
    }
  })
}

test "--cell-width shortens the likely id too" with scenarios {
  with_tool(() => {
    input = """
      title,region,currency
      Alder master services agreement,North,USD
      Birch supply agreement,North,USD
      Cedar reseller agreement,North,EUR
      Dune lease,North,USD
      Elm lease,North,USD
      Fir lease,South,EUR
      Gum lease,South,EUR
      Hazel lease,South,EUR

      """
    expect report_at_width(6, input) == CommandResult {
      stdout: """
        Compared 8 rows in 28 pairs.
          As text: title, region, currency

        Found 3 rules, ranked by support.

        1. No two rows have the same title.
           Supported by 28 pairs, and never broken.

        2. Rows with the same region have the same currency.
           Supported by 9 pairs, and broken by 4 (30.76%).
           1 record accounts for all of those:
             pairs  row  title   region  currency
                 4    4  Cedar…  North   EUR
                vs    2  Alder…  North   USD

        3. Rows with the same currency have the same region.
           Supported by 9 pairs, and broken by 3 (25.00%).
           1 record accounts for all of those:
             pairs  row  title   currency  region
                 3    4  Cedar…  EUR       North
                vs    7  Fir l…  EUR       South

        """,
    }
  })
}

test "--cell-width counts terminal columns" with scenarios {
  with_tool(() => {
    input = """
      id,code,customer
      C-1,A,東京海上ホールディングス
      C-2,A,東京海上ホールディングス
      C-3,A,東京海上ホールディングス
      C-4,A,東京海上ホールディングス
      C-5,A,Société Générale
      C-6,B,Bolt
      C-7,B,Bolt
      C-8,B,Bolt

      """
    expect report_at_width(8, input) == CommandResult {
      stdout: """
        Compared 8 rows in 28 pairs.
          As text: id, code, customer

        Found 3 rules, ranked by support.

        1. No two rows have the same id.
           Supported by 28 pairs, and never broken.

        2. Rows with the same code have the same customer.
           Supported by 9 pairs, and broken by 4 (30.76%).
           1 record accounts for all of those:
             pairs  row  id   code  customer
                 4    6  C-5  A     Société…
                vs    2  C-1  A     東京海…

        3. Rows with the same customer have the same code.
           Supported by 9 pairs, and never broken.

        """,
    }
  })
}

test "--cell-width leaves the notes and the sentences whole" with scenarios {
  with_tool(() => {
    input = """
      title,quantity,price,term
      Alder support plan,10,$50,12
      Birch support plan,20,$45,12
      Cedar support plan,30,$40,12
      Dune support plan,40,$60,12
      Elm support plan,50,$30,12
      Fir support plan,60,$25,24
      Gum support plan,70,$20,36
      Hazel support plan,80,$15,until further notice

      """
    expect report_at_width(6, input) == CommandResult {
      stdout: """
        Compared 8 rows in 28 pairs.
          As numbers: quantity, price
          As text: title, term
          Note: term is compared as text, because row 9 has "until further notice".

        Found 4 rules, ranked by support.

        1. No two rows have the same title.
           Supported by 28 pairs, and never broken.

        2. No two rows have the same quantity.
           Supported by 28 pairs, and never broken.

        3. No two rows have the same price.
           Supported by 28 pairs, and never broken.

        4. Of two rows, the one with the higher quantity never has the higher price.
           Supported by 25 pairs, and broken by 3 (10.71%).
           1 record accounts for all of those:
             pairs  row  title   quantity  price
                 3    5  Dune …  40        $60
                vs    2  Alder…  10        $50

        """,
    }
  })
}

test "--cell-width never hides a conflict, but may cut likely ids alike" with scenarios {
  with_tool(() => {
    input = "title,code,customer\n"
      + "Supply agreement,A-100200,Northwind Trading Limited\n".repeat(4)
      + "Supply contract,A-100200,Northwind Trading Ltd\n"
      + "Lease,B,Bolt\n".repeat(3)
    expect report_at_width(6, input).stdout.contains("""
      Rows with the same code have the same customer.
         Supported by 9 pairs, and broken by 4 (30.76%).
         1 record accounts for all of those:
           pairs  row  title   code    customer
               4    6  Suppl…  A-100…  Northwind Trading Ltd
              vs    2  Suppl…  A-100…  Northwind Trading Limited

      """)
  })
}

test "--cell-width doesn't cut two conflicting cells to what looks the same" with scenarios {
  with_tool(() => {
    var input = "id,code,customer\n"
    for i, (code, usual, odd) in [
      ("A", "Northwind Trading Limited", "Northwind\u{a0}Transport Ltd"),
      ("B", "Société Générale Paris", "Socie\u{301}te\u{301} Ge\u{301}ne\u{301}rale London"),
      ("C", "Harbour Freight Limited", "Harbour\u{200b} Freight Holdings"),
      ("D", "Bolt Freight Limited", "Bolt Haulage Limited"),
    ] {
      for k in 1..=5 {
        input.add("C-{5 * i + k},{code},{if k < 5 { usual } else { odd }}\n")
      }
    }

    expect report_at_width(12, input) == CommandResult {
      stdout: """
        Compared 20 rows in 190 pairs.
          As text: id, code, customer

        Found 3 rules, ranked by support.

        1. No two rows have the same id.
           Supported by 190 pairs, and never broken.

        2. Rows with the same code have the same customer.
           Supported by 24 pairs, and broken by 16 (40.00%).
           4 records account for all of those:
             pairs  row  id    code  customer
                 4    6  C-5   A     Northwind\u{a0}Transport Ltd
                vs    2  C-1   A     Northwind Trading Limited
                 4   11  C-10  B     Socie\u{301}te\u{301} Ge\u{301}ne\u{301}rale London
                vs    7  C-6   B     Société Générale Paris
                 4   16  C-15  C     Harbour\u{200b} Freight Holdings
                vs   12  C-11  C     Harbour Freight Limited
                 4   21  C-20  D     Bolt Haulag…
                vs   17  C-16  D     Bolt Freigh…

        3. Rows with the same customer have the same code.
           Supported by 24 pairs, and never broken.

        """,
    }
  })
}

test "--cell-width leaves counts, row numbers, numbers and dates whole" with scenarios {
  with_tool(() => {
    input = "name,fee,due\n" + "Acme,980000,2026-01-31\n".repeat(1000) + "Bolt,1250000,2025-12-01\n"
    output = run_command("--cell-width 2", input: input).stdout
    expect output.contains("""
           pairs   row  name  fee
           1,000  1002  B…    1250000
              vs     2  A…    980000

      """)
    expect output.contains("1,000  1002  B…    2025-12-01\n")
  })
}

test "each mistake with --cell-width exits 2, and names it" with scenarios {
  with_tool(() => {
    for rest in ["1", "0", "-3", "2.5", "wide", "''", "", "12 --json", "12 --worklist"] {
      refused = run_command("--cell-width {rest}", input: clauses)
      expect refused.exit_code == 2 and refused.stdout == ""
      expect refused.stderr.lines()[0].contains("--cell-width")
    }

    expect run_command("--help").stdout.contains("--cell-width N")
  })
}

test "JSON counts a column's missing values, and its pairs are in neither count" with scenarios {
  with_tool(() => {
    input = "customer,region\nAcme,North\nAcme,North\nAcme,South\nAcme,North\nAcme,North\n"
      + "Bolt,West\nBolt,West\nBolt,West\nBolt,N/A\n"
    expect run_command("{small_limits} --json --top 1", input: input) == CommandResult {
      stdout: [
        `{"rows":9,"columns":[{"name":"customer","kind":"text","missing":0},`,
        `{"name":"region","kind":"text","missing":1}],"rules_found":2,`,
        `"rules":[{"text":"Rows with the same customer have the same region.",`,
        `"conditions":[{"column":"customer","relation":"equal"}],`,
        `"forbids":{"column":"region","relation":"unequal"},`,
        `"supporting_pairs":9,"violating_pairs":4,"exceptions":[{"pairs":4,`,
        `"record":{"row":4,"values":{"customer":"Acme","region":"South"}},`,
        `"conflicts_with":{"row":2,"values":{"customer":"Acme","region":"North"}}}]}]}`,
        "\n",
      ].join(""),
    }
  })
}

test "a blank line has a row number, and a cell of two lines has just one" with scenarios {
  with_tool(() => {
    input = "currency,note\nUSD,\"two\nlines\"\n\nEUR,\n" + "USD,\n".repeat(7) + "GBP,\n"
    options = "--max-exceptions 45 --records 1 --ignore note"
    expect run_command(options, input: input) == CommandResult {
      stdout: """
        Compared 10 rows in 45 pairs.
          As text: currency

        Found 1 rule, ranked by support.

        1. All rows have the same currency.
           Supported by 28 pairs, and broken by 17 (37.77%).
           1 record accounts for 52.94% of those:
             pairs  row  currency
                 9    4  EUR
                vs    2  USD

        """,
    }
  })
}

test "dates that fit both orders are text until --dates gives one" with scenarios {
  with_tool(() => {
    input = """
      signed,number
      1/2/2026,1
      5/2/2026,2
      2/3/2026,3
      1/4/2026,4
      9/4/2026,5
      3/5/2026,6

      """
    expect run_command("--keep-coincidences --top 1", input: input) == CommandResult {
      stdout: """
        Compared 6 rows in 15 pairs.
          As numbers: number
          As text: signed
          Note: signed is compared as text, because its dates could begin with the day or the month (see --dates).

        Found 2 rules, ranked by support. Showing the top 1.

        1. No two rows have the same signed.
           Supported by 15 pairs, and never broken.

        """,
    }

    expect run_command("--keep-coincidences --dates day-first", input: input) == report_on_six(
      ["As numbers: number", "As dates: signed"],
      [
        "No two rows have the same signed.",
        "No two rows have the same number.",
        "Of two rows, the one with the later signed never has the lower number.",
      ],
    )
  })
}

test "--separator, --text and --missing all apply to one file" with scenarios {
  with_tool(() => {
    write_file("t.txt", "clause|fee, net\n1.1|$5\n1.10|5.00\n1.2|tbd\n2|5\n2.0|$5.0\n3|5e0\n")
    expect run_command("t.txt --separator bar --text clause --missing tbd") == CommandResult {
      stdout: """
        Compared 6 rows in 15 pairs.
          As numbers: fee, net
          As text: clause

        Found 2 rules, ranked by support.

        1. No two rows have the same clause.
           Supported by 15 pairs, and never broken.

        2. All rows have the same fee, net.
           Supported by 10 pairs, and never broken.

        """,
    }
  })
}

test "if --cleared is given twice, only the last file is used" with scenarios {
  with_tool(() => {
    write_file("first.csv", "owner\nEve\n")
    write_file("second.csv", "owner\nBob\n")
    options = "--worklist --max-exceptions 20 --cleared first.csv --cleared second.csv"
    input = "id,owner\nA,Ann\nB,Bob\nC,Cy\nD,Di\nB,Eve\nE,Flo\n"
    expect run_command(options, input: input) == CommandResult {
      stdout: """
        {added_header},id,owner
        6,2,No two rows have the same id.,1,1,3,id: B vs B,,B,Eve

        """,
    }
  })
}
