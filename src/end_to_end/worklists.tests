// What --worklist lists, and what --cleared keeps off it.
import server/scenarios { CommandResult, run_command, write_file }
import ../main { refusal, small_limits, with_tool }

const contracts = """
  contract,customer,region,currency
  C-1,Acme,North,USD
  C-2,Acme,North,USD
  C-3,Acme,South,EUR
  C-4,Acme,North,USD
  C-5,Acme,North,USD
  C-6,"Bolt, Inc",South,EUR
  C-7,"Bolt, Inc",South,EUR
  C-8,"Bolt, Inc",West,EUR
  C-9,"Bolt, Inc",South,EUR
  C-10,Core,West,EUR
  C-11,Core,N/A,EUR
  C-2,Core,West,EUR

  """

const one_without_id = """
  contract,customer,region
  C-1,Acme,North
  C-2,Acme,North
  ,Acme,South
  C-4,Acme,North
  C-5,Acme,North
  C-6,Bolt,West
  C-7,Bolt,West
  C-8,Bolt,East
  C-9,Bolt,West

  """

const added_header = "#row,#rule,#says,#pairs,#out_of,#versus,#conflict,#also"
const contracts_header = "{added_header},contract,customer,region,currency\n"

const row_3 =
  "3,1,No two rows have the same contract.,1,1,13,contract: C-2 vs C-2,,C-2,Acme,North,USD\n"

const row_4 = "4,2,Rows with the same customer have the same currency.,4,4,2,customer: Acme vs Acme; currency: EUR vs USD,4 5,C-3,Acme,South,EUR\n"
const row_9 = "9,4,Rows with the same customer have the same region.,3,7,7,\"customer: Bolt, Inc vs Bolt, Inc; region: West vs South\",5,C-8,\"Bolt, Inc\",West,EUR\n"

// A table that small has rules only with looser limits.
fn work_on_contracts(options: Str) -> CommandResult {
  limits = "--max-exceptions 42 --keep-coincidences --max-conditions 1 --min-support 8"
  run_command("--worklist {limits} {options}", input: contracts)
}

fn work_with_cleared(file: [u8], options: Str = "") -> CommandResult {
  write_file("cleared.csv", file)
  work_on_contracts("--cleared cleared.csv {options}")
}

test "a worklist has a line for each record to check" with scenarios {
  with_tool(() => {
    expect work_on_contracts("")
      == CommandResult { stdout: "{contracts_header}{row_3}{row_4}{row_9}" }
    expect work_on_contracts("--records {1 << 56}") == work_on_contracts("")
    expect run_command("--worklist in") == CommandResult { stdout: "{added_header},a,b\n" }
    expect run_command("--worklist", input: "a,b\n") == run_command("--worklist in")
  })
}

test "a rule that needs too many records is left out of a worklist, and named" with scenarios {
  with_tool(() => {
    expect work_on_contracts("--records 1") == CommandResult {
      stdout: "{contracts_header}{row_3}{row_4.replace(",4 5,", ",,")}",
      stderr: """
        Rule 4 is left out, since it needs more records than 1 (see --records).
        Rule 5 is left out, since it needs more records than 1 (see --records).

        """,
    }

    // Rule 3 is never broken, so it needs no records.
    none_allowed = work_on_contracts("--records 0")
    expect none_allowed.stdout == contracts_header
    expect none_allowed.stderr.lines().map(line => line[..6])
      == ["Rule 1", "Rule 2", "Rule 4", "Rule 5"]
  })
}

test "a worklist keeps to --ignore and --top" with scenarios {
  with_tool(() => {
    expect work_on_contracts("--ignore contract --top 3") == CommandResult {
      stdout: """
        {added_header},customer,region,currency
        4,1,Rows with the same customer have the same currency.,4,4,2,customer: Acme vs Acme; currency: EUR vs USD,3,Acme,South,EUR
        9,3,Rows with the same customer have the same region.,3,7,7,"customer: Bolt, Inc vs Bolt, Inc; region: West vs South",,"Bolt, Inc",West,EUR

        """,
    }
  })
}

test "a worklist has the table's separator, and the notes go to standard error" with scenarios {
  with_tool(() => {
    input = """
      order;note;weight;price
      A;"5"" pipe";950;9,50
      B;;1.000;10,00
      C;;1.250;12,50
      D;;1.500;15,00
      E;"5"" pipe";2.000;2,00
      F;;2.500;25,00
      G;;3.000;30,00

      """
    options = "--worklist --max-exceptions 20 --keep-coincidences --max-conditions 1"
    expect run_command(options, input: input) == CommandResult {
      stdout: """
        #row;#rule;#says;#pairs;#out_of;#versus;#conflict;#also;order;note;weight;price
        6;4;Of two rows, the one with the higher weight never has the lower price.;4;4;2;"weight: 2.000 vs 950; price: 2,00 vs 9,50";;E;"5"" pipe";2.000;2,00

        """,
      stderr: "Note: weight is read with a decimal comma, but a decimal point would compare its rows differently (see --decimal).\n",
    }
  })
}

test "a worklist can't be JSON, or repeat a column's name" with scenarios {
  with_tool(() => {
    refused = run_command("--worklist --json", input: contracts)
    expect refused.exit_code == 2 and refused.stdout == ""
    expect refused.stderr.contains("--worklist can't be used with --json")
    for name in added_header.split(',') {
      input = "#id,{name}\n1,2\n"
      expect run_command("--worklist", input: input)
        == refusal(2, "the table and the worklist both have a column \"{name}\" (see --ignore)")
      expect run_command("--worklist --ignore '{name}'", input: input).stdout
        == "{added_header},#id\n"
      expect run_command("", input: input).exit_code == 0
    }
  })
}

test "an earlier worklist clears its records, unless they've changed" with scenarios {
  with_tool(() => {
    checked = "{row_3}{row_4}{row_9.replace("West,EUR", "East,EUR")}".replace("\n", ",checked\n")
    row_13 =
      "13,1,No two rows have the same contract.,1,1,3,contract: C-2 vs C-2,,C-2,Core,West,EUR\n"
    expect work_with_cleared("{contracts_header.trim()},#comment\n{checked}") == CommandResult {
      stdout: "{contracts_header}{row_13}{row_9}",
      stderr: "Cleared lines that match no row: 1.\n",
    }
  })
}

test "a list of ids clears every row that has one" with scenarios {
  with_tool(() => {
    expect work_with_cleared("contract\nC-2\nC-3\n")
      == CommandResult { stdout: "{contracts_header}{row_9}" }

    // Cleared records still count against the limit.
    expect work_with_cleared("contract\nC-3\nC-8\n", "--records 1").stderr
      == work_on_contracts("--records 1").stderr
  })
}

test "an empty cleared line doesn't clear the records that have no id" with scenarios {
  with_tool(() => {
    says = "2,Rows with the same customer have the same region."
    no_id = "4,{says},4,7,2,customer: Acme vs Acme; region: South vs North,,,Acme,South\n"
    c_8 = "9,{says},3,7,7,customer: Bolt vs Bolt; region: East vs West,,C-8,Bolt,East\n"
    for (file, listed, unmatched) in [
      ("contract\nC-8\n \n", no_id, 1),
      ("contract,#comment\nC-8,checked\n,\n,end of list\n", no_id, 2),
      ("contract,region\n,South\n,\n", c_8, 1),
    ] {
      write_file("cleared.csv", file)
      expect run_command("--worklist {small_limits} --cleared cleared.csv", input: one_without_id)
        == CommandResult {
          stdout: "{added_header},contract,customer,region\n{listed}",
          stderr: "Cleared lines that match no row: {unmatched}.\n",
        }
    }
  })
}

test "the cleared file has the table's separator, and none of its other options" with scenarios {
  with_tool(() => {
    write_file("cleared.csv", "name, full\nBolt, Inc\n")
    input = "name, full;n\nBolt, Inc;1\n" + "Acme;2\n".repeat(200)
    command = "--worklist --separator semicolon --text n"
    expect run_command(command, input: input).stdout.ends_with(";Bolt, Inc;1\n")
    expect run_command("{command} --cleared cleared.csv", input: input)
      == CommandResult { stdout: "{added_header.replace(",", ";")};name, full;n\n" }
  })
}

test "if --cleared is given twice, only the last file is used" with scenarios {
  with_tool(() => {
    write_file("first.csv", "owner\nEve\n")
    write_file("second.csv", "owner\nBob\n")
    options = "--worklist --max-exceptions 20 --cleared first.csv --cleared second.csv"
    input = "id,owner\nA,Ann\nB,Bob\nC,Cy\nD,Di\nB,Eve\nE,Flo\n"
    expect run_command(options, input: input) == CommandResult {
      stdout: """
        {added_header},id,owner
        6,2,No two rows have the same id.,1,1,3,id: B vs B,,B,Eve

        """,
    }
  })
}

test "each mistake with --cleared exits 2, and says what's wrong" with scenarios {
  with_tool(() => {
    for (file, reason) in [
      ("contrakt,region\nC-3,South\n", "the table has no column \"contrakt\", or it's ignored"),
      ("currency\nUSD\n", "the table has no column \"currency\", or it's ignored"),
      ("#row\n3\n", "the file has none of the table's columns"),
      ("region, region\n", "two columns are called \"region\""),
      ("contract\n\"C-3\n", "a quote isn't closed, on line 2"),
      ("", "the file has no header row"),
    ] {
      expect work_with_cleared(file, "--ignore currency") == refusal(2, "--cleared: {reason}")
    }

    expect work_with_cleared([0xff]) == refusal(2, "--cleared: the file isn't UTF-8 text")
    expect work_on_contracts("--cleared x")
      == refusal(2, "--cleared: \"x\": no such file or folder")
    alone = run_command("in --cleared in")
    expect alone.exit_code == 2
      and alone.stdout == ""
      and alone.stderr.contains("--cleared needs --worklist")
    expect run_command("--worklist --cleared in", input: "")
      == refusal(1, "the table has no header row")
  })
}
