// Which rules and records a report has, as text and as JSON.
import server/scenarios { CommandResult, run_command }
import ../main { small_limits, with_tool }

// In each region, larger orders cost less. C07 is too cheap, and C20 has no price.
fn orders() -> Text {
  var text = "id,region,quantity,price\n"
  for i in 0..40 {
    quantity = 1 + i * 7 % 40
    price = if i == 7 { "95" } else if i == 20 { "" } else { "{90 + 30 * (i % 2) - quantity}" }
    text.add("C{i.zero_pad(2)},{if i % 2 == 0 { "east" } else { "west" }},{quantity},{price}\n")
  }

  text
}

// A few of 200 contracts were paid late, for a penalty that rises by the week. The three flags have
// nothing to do with that, or with each other.
fn late_payments() -> Text {
  late = [
    1, 2, 3, 18, 26, 48, 51, 53, 66, 81, 109, 111, 122, 124, 125, 127, 131, 132, 138, 155, 156, 157,
    165, 169, 170, 180, 187, 196,
  ]
  days_late = [
    26, 34, 14, 23, 11, 45, 35, 59, 10, 33, 51, 15, 51, 22, 34, 55, 4, 58, 15, 53, 54, 31, 34, 42,
    18, 1, 25, 57,
  ]
  renewed = [23, 35, 50, 60, 68, 81, 87, 88, 95, 107, 112, 124, 135, 139, 143, 147, 148, 180, 185]
  audited = [3, 8, 11, 13, 19, 23, 31, 71, 87, 102, 117, 120, 122, 159, 163, 179, 189]
  disputed = [
    24, 25, 27, 45, 54, 58, 70, 72, 82, 92, 95, 111, 114, 140, 158, 161, 163, 166, 169, 183, 188,
  ]

  var text = "days_late,penalty,renewed,audited,disputed\n"
  for row in 0..200 {
    days = late.find(row).map(at => days_late[at]) else 0
    text.add("{days},{if days == 0 { 0 } else { 50 * (days / 7 + 1) }},")
    text.add("{Int(renewed.has(row))},{Int(audited.has(row))},{Int(disputed.has(row))}\n")
  }

  text
}

fn ids_with_placeholders(count: Int) -> Text {
  "id\n" + List.filled_by(1000, i => if i < count { "TBD\n" } else { "C-{i}\n" }).join("")
}

test "the spec's example" with scenarios {
  with_tool(() => {
    expect run_command("", input: orders()) == CommandResult {
      stdout: """
        Compared 40 rows in 780 pairs.
          As numbers: quantity, price
          As text: id, region

        Found 4 rules, ranked by support.

        1. No two rows have the same id.
           Supported by 780 pairs, and never broken.

        2. No two rows have the same quantity.
           Supported by 780 pairs, and never broken.

        3. No two rows have the same price.
           Supported by 741 pairs, and never broken.

        4. Of two rows with the same region, the one with the higher quantity never has the higher price.
           Supported by 354 pairs, and broken by 7 (1.93%).
           1 record accounts for all of those:
             pairs  row  id   region  quantity  price
                 7    9  C07  west    10        95
                vs    5  C03  west    22        98

        """,
    }
  })
}

test "the same report as JSON" with scenarios {
  with_tool(() => {
    output = run_command("--json", input: orders()).stdout
    expect output.starts_with(`{"rows":40,"columns":[{"name":"id","kind":"text","missing":0},`)
    expect output.ends_with(
      [
        `"conditions":[{"column":"region","relation":"equal"},`,
        `{"column":"quantity","relation":"greater"}],`,
        `"forbids":{"column":"price","relation":"greater"},`,
        `"supporting_pairs":354,"violating_pairs":7,"exceptions":[{"pairs":7,`,
        `"record":{"row":9,"values":{"region":"west","quantity":"10","price":"95"}},`,
        `"conflicts_with":{"row":5,"values":{"region":"west","quantity":"22","price":"98"}}}]}]}`,
        "\n",
      ].join("")
    )
  })
}

test "JSON counts a column's missing values, and its pairs are in neither count" with scenarios {
  with_tool(() => {
    input = "customer,region\nAcme,North\nAcme,North\nAcme,South\nAcme,North\nAcme,North\n"
      + "Bolt,West\nBolt,West\nBolt,West\nBolt,N/A\n"
    expect run_command("{small_limits} --json --top 1", input: input) == CommandResult {
      stdout: [
        `{"rows":9,"columns":[{"name":"customer","kind":"text","missing":0},`,
        `{"name":"region","kind":"text","missing":1}],"rules_found":2,`,
        `"rules":[{"text":"Rows with the same customer have the same region.",`,
        `"conditions":[{"column":"customer","relation":"equal"}],`,
        `"forbids":{"column":"region","relation":"unequal"},`,
        `"supporting_pairs":9,"violating_pairs":4,"exceptions":[{"pairs":4,`,
        `"record":{"row":4,"values":{"customer":"Acme","region":"South"}},`,
        `"conflicts_with":{"row":2,"values":{"customer":"Acme","region":"North"}}}]}]}`,
        "\n",
      ].join(""),
    }
  })
}

test "JSON counts the rules that --top leaves out" with scenarios {
  with_tool(() => {
    output = run_command("--json --top 1", input: orders()).stdout
    expect output.contains(`"rules_found":4,`) and output.count("supporting_pairs") == 1
  })
}

test "columns that are mostly 0 give only the rules that are real" with scenarios {
  with_tool(() => {
    expect run_command("", input: late_payments()) == CommandResult {
      stdout: """
        Compared 200 rows in 19,900 pairs.
          As numbers: days_late, penalty, renewed, audited, disputed

        Found 3 rules, ranked by support.

        1. Rows with the same days_late have the same penalty.
           Supported by 14,711 pairs, and never broken.

        2. Rows with the same penalty have the same days_late.
           Supported by 14,711 pairs, and broken by 33 (0.22%).
           10 records account for 84.84% of those:
             pairs  row  penalty  days_late
                 4   83  250      33
                vs    4  250      34
                 4  129  400      55
                vs  111  400      51
                 3    3  200      26
                vs   20  200      23
                 3    5  150      14
                vs  113  150      15
                 3  157  400      53
                vs  111  400      51
                 3  159  250      31
                vs    4  250      34
                 2   20  200      23
                vs  126  200      22
                 2   55  450      59
                vs  134  450      58
                 2  158  400      54
                vs  111  400      51
                 2  172  150      18
                vs  113  150      15

        3. Of two rows, the one with the higher days_late never has the lower penalty.
           Supported by 5,189 pairs, and never broken.

        """,
    }
  })
}

test "a rule about an order is kept only if it beats 5 times its crowd" with scenarios {
  with_tool(() => {
    // For gold and silver, chance predicts 373 exceptions, and the crowd is 74. For either of them
    // and bronze, it predicts 364, and the crowd is 75.
    input = "gold,silver,bronze\n"
      + "1,0,0\n".repeat(26)
      + "0,1,0\n".repeat(26)
      + "0,0,1\n".repeat(25)
      + "0,0,0\n".repeat(23)
    expect run_command("--max-conditions 1", input: input) == CommandResult {
      stdout: """
        Compared 100 rows in 4,950 pairs.
          As numbers: gold, silver, bronze

        Found 1 rule, ranked by support.

        1. Of two rows, the one with the higher gold never has the higher silver.
           Supported by 1,924 pairs, and never broken.

        """,
    }

    expect run_command("--max-conditions 1 --keep-coincidences", input: input).stdout
      .contains("Found 3 rules")
  })
}

test "a few repeated ids don't hide that ids are unique" with scenarios {
  with_tool(() => {
    // Of 200 rows, 4 repeat an earlier contract, and 5 an earlier order.
    var input = "contract,order\n"
    for i in 0..200 {
      input.add(if i % 40 == 7 { "TBD," } else { "C-{i}," })
      input.add(if i % 34 == 3 { "TBD\n" } else { "P-{i}\n" })
    }

    expect run_command("", input: input) == CommandResult {
      stdout: """
        Compared 200 rows in 19,900 pairs.
          As text: contract, order

        Found 1 rule, ranked by support.

        1. No two rows have the same contract.
           Supported by 19,890 pairs, and broken by 10 (0.05%).
           4 records account for all of those:
             pairs  row  contract
                 4    9  TBD
                vs   49  TBD
                 3   49  TBD
                vs   89  TBD
                 2   89  TBD
                vs  129  TBD
                 1  129  TBD
                vs  169  TBD

        """,
    }
  })
}

test "21 of 1,000 ids may be alike, and 22 may not" with scenarios {
  with_tool(() => {
    expect run_command("", input: ids_with_placeholders(7)).stdout.contains("broken by 21 (")
    expect run_command("", input: ids_with_placeholders(21)).stdout.contains("broken by 210 (")
    expect run_command("--worklist", input: ids_with_placeholders(21)).stdout.count(",TBD\n") == 20
    expect run_command("", input: ids_with_placeholders(22)).stdout.contains("Found no rules.")
  })
}

test "the options narrow the list" with scenarios {
  with_tool(() => {
    for (options, line) in [
      ("--top 1", "Found 4 rules, ranked by support. Showing the top 1.\n"),
      ("--max-conditions 1", "Found 3 rules,"),
      ("--max-exceptions 1.9", "Found 3 rules,"),
      ("--min-support 781", "Found no rules."),
    ] {
      expect run_command(options, input: orders()).stdout.contains(line)
    }

    expect run_command("in --max-exceptions 101").exit_code == 2
    expect run_command("", input: "a,b\n").stdout.contains("Found no rules.")
    expect run_command("in --ignore a --ignore b").stdout.contains("Found no rules.")
  })
}

test "--records cuts the list, and the report says how much is left out" with scenarios {
  with_tool(() => {
    // Rows 2 and 5 each differ from the 300 others, and from each other.
    input = "a\nodd\nx\n\nstray\n" + "x\n".repeat(299)
    counts = "   Supported by 44,850 pairs, and broken by 601 (1.32%).\n"
    first = "     pairs  row  a\n       301    2  odd\n        vs    3  x\n"
    second = "       300    5  stray\n        vs    3  x\n"
    for (records, ending) in [
      (0, counts),
      (1, "{counts}   1 record accounts for 50.08% of those:\n{first}"),
      (2, "{counts}   2 records account for all of those:\n{first}{second}"),
      (3, "{counts}   2 records account for all of those:\n{first}{second}"),
    ] {
      expect run_command("--records {records}", input: input).stdout.ends_with(ending)
    }
  })
}

test "a huge --records lists them all" with scenarios {
  with_tool(() => {
    input = "a\nodd\n" + "x\n".repeat(999)
    output = run_command("--records 9999999999999999", input: input).stdout
    expect output.contains("1 record accounts for all of those")
  })
}

test "any limit that's beyond the table gives the same report" with scenarios {
  with_tool(() => {
    input = "a,b\nodd,1\n" + "x,2\n".repeat(999)
    for option in ["--records", "--top", "--max-conditions", "--min-support"] {
      expected = run_command("{option} 1000000", input: input)
      expect expected.exit_code == 0
      for limit in [1 << 31, 1 << 32, 1 << 48, 1 << 56] {
        expect run_command("{option} {limit}", input: input) == expected
      }
    }
  })
}

test "a cell can't send commands to the terminal" with scenarios {
  with_tool(() => {
    input = "\"a\u{1b}[2J\"\n" + "x\n".repeat(200) + "\"y\u{1b}[2J\nz\"\n"
    output = run_command("", input: input).stdout
    expect output.contains("200  202  y\u{fffd}[2J\u{fffd}z\n") and not output.contains("\u{1b}")
  })
}
