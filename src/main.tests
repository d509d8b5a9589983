// These tests run the real main on a simulated machine.
import server/scenarios { CommandResult, run_command, start_command }

fn with_tool(scene: fn()) {
  scenarios.run(main, autostart: false, files: [("in", "a,b\nx,y\nz,y\n")], scene)
}

fn refusal(exit_code: u8, message: Str) -> CommandResult {
  CommandResult { exit_code, stderr: "hidden-rules: {message}\n" }
}

test "a table is read from a file or from standard input" with scenarios {
  with_tool(() => {
    expect run_command("in").stdout.starts_with("Compared 2 rows in 1 pair.\n  As text: a, b\n")
    expect run_command("", input: "a,b\nx,y\nz,y\n") == run_command("in")
    expect run_command("-", input: "a,b\nx,y\nz,y\n") == run_command("in")
  })
}

test "the report says how each column is compared" with scenarios {
  with_tool(() => {
    input = "zip,fee,due,size\n10115,1,2026-01-31,1\n20095,2,2026-02-01,2\n50667,3,,tbd\n"
    expect run_command("--text zip", input: input).stdout.starts_with("""
      Compared 3 rows in 3 pairs.
        As numbers: fee
        As dates: due
        As text: zip, size
        Note: size is compared as text, because row 4 has "tbd".
      """)
    expect run_command("--missing tbd", input: input).stdout.contains("numbers: zip, fee, size\n")
  })
}

test "each mistake has its message and exit code" with scenarios {
  with_tool(() => {
    expect run_command("x") == refusal(2, "\"x\": no such file or folder")
    expect run_command("in --ignore c") == refusal(2, "no column is called \"c\"")
    expect run_command("", input: "") == refusal(1, "the table has no header row")
    expect run_command("", input: "a,b\n1,\"2\n") == refusal(1, "a quote isn't closed, on line 2")
    expect run_command("--help").stdout.contains("usage")
  })
}

test "a reader that goes away ends the tool with 141" with scenarios {
  with_tool(() => {
    process = start_command("in")
    process.close_output()
    expect process.wait_for_exit(1m) == 141
  })
}
