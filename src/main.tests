// These tests run the real main on a simulated machine, and so do those in end_to_end/, which use
// the helpers here.
import server/scenarios { CommandResult, run_command, start_command }

// The machine has a small table in the file `in`.
pub fn with_tool(scene: fn()) {
  scenarios.run(main, autostart: false, files: [("in", "a,b\nx,y\nz,y\n")], scene)
}

pub fn refusal(exit_code: u8, message: Str) -> CommandResult {
  CommandResult { exit_code, stderr: "hidden-rules: {message}\n" }
}

// The limits that a table of a few rows needs, to have any rules.
pub const small_limits =
  "--max-exceptions 45 --keep-coincidences --max-conditions 1 --min-support 5"

test "a table is read from a file or from standard input" with scenarios {
  with_tool(() => {
    expect run_command("in").stdout.starts_with("Compared 2 rows in 1 pair.\n  As text: a, b\n")
    expect run_command("", input: "a,b\nx,y\nz,y\n") == run_command("in")
    expect run_command("-", input: "a,b\nx,y\nz,y\n") == run_command("in")
  })
}

test "each mistake has its message and exit code" with scenarios {
  with_tool(() => {
    expect run_command("x") == refusal(2, "\"x\": no such file or folder")
    expect run_command("in --ignore c") == refusal(2, "no column is called \"c\"")
    expect run_command("", input: "") == refusal(1, "the table has no header row")
    expect run_command("", input: "a,b\n1,\"2\n") == refusal(1, "a quote isn't closed, on line 2")
    expect run_command("", input: "id,fee\nA,1\nB\nC,3\n")
      == refusal(1, "a row has a different number of cells than the header, on line 3")
    expect run_command("--text zip", input: "id,fee\nA,1\n")
      == refusal(2, "no column is called \"zip\"")
    expect run_command("--help").stdout.contains("usage")
  })
}

test "a reader that goes away ends the tool with 141" with scenarios {
  with_tool(() => {
    process = start_command("in")
    process.close_output()
    expect process.wait_for_exit(1m) == 141
  })
}
