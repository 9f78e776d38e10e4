// These tests run the real main on a simulated machine.
import server/scenarios { CommandResult, run_command, start_command }

const two_workers = "ann: 1 2 s1 1 2 s1 ~4 1 2\nbob: s1 1 2 s1 1 2\n"

fn with_tool(scene: fn()) {
  scenarios.run(main, autostart: false, files: [("two", two_workers)], scene)
}

fn printed(lines: Str) -> CommandResult { CommandResult { stdout: "{lines}\n" } }

fn refused(exit_code: u8, message: Str) -> CommandResult {
  CommandResult { exit_code, stderr: "thrash: {message}\n" }
}

test "measure reads a file or standard input" with scenarios {
  expected = printed("""
    worker  accesses  pages  shared  peak set  mean set
    ann            8      3       1         2       1.9
    bob            6      3       1         2       1.8
    """)

  with_tool(() => {
    expect run_command("measure two --window 2") == expected
    expect run_command("measure - --window 2", input: two_workers) == expected
  })
}

test "sample prints traces that measure can read" with scenarios {
  with_tool(() => {
    traces = run_command("sample --workers 2 --accesses 700").stdout
    rows = run_command("measure -", input: traces).stdout
    expect rows.lines().map(row => row.words().list()[..2].join(" "))
      == ["worker accesses", "web-1 700", "web-2 700"]
  })
}

test "bad traces exit with 1, and a missing file with 2" with scenarios {
  with_tool(() => {
    expect run_command("measure -", input: "a: 1\n2\n")
      == refused(1, "line 2: expected a worker's name and a colon")
    expect run_command("measure -", input: "") == refused(1, "there are no workers")
    expect run_command("measure x") == refused(2, "\"x\": no such file or folder")
  })
}

test "a reader that goes away ends the tool with 141" with scenarios {
  with_tool(() => {
    process = start_command("measure two")
    process.close_output()
    expect process.wait_for_exit(1m) == 141
  })
}
