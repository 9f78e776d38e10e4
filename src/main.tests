// Tests of the command line: its options and exit codes. The pub helpers run the real main on a
// simulated machine, and the tests of each subject use them to check what it prints.
import server/scenarios { CommandResult, run_command, start_command }

pub const two_workers = "ann: 1 2 s1 1 2 s1 ~4 1 2\nbob: s1 1 2 s1 1 2\n"
pub const small_server = "--frames 3 --read-ticks 2 --quantum 2 --window 4"
pub const legend = """
  Bars: █ useful work  ░ paging wait  · idle
  rate: the accesses completed per 1,000 ticks  ideal: that with unlimited frames
  sets: the peak total of the working sets, in pages
  until: the tick at which the row is judged
  """

// The machine has a file named "two", which holds `two_workers`.
pub fn with_tool(scene: fn()) {
  scenarios.run(main, autostart: false, files: [("two", two_workers)], scene)
}

pub fn printed(lines: Str) -> CommandResult { CommandResult { stdout: "{lines}\n" } }

pub fn expect_printed(command: Str, input: Str, lines: Str) {
  with_tool(() => { expect run_command(command, input: input) == printed(lines) })
}

pub fn refused(exit_code: u8, message: Str) -> CommandResult {
  CommandResult { exit_code, stderr: "thrash: {message}\n" }
}

// Does the work of `run --events` in the test itself, so that the test can limit its memory.
pub fn print_run_with_events(workload: Workload, server: Server) {
  print_run(workload, server, RunOptions { events: true, requests: false, percentile: none })
}

test "--swap-after takes only a number of ticks, at least 1" with scenarios {
  command = "{each("run", "find")} - --frames 4 --swap-after"
  with_tool(() => {
    expect run_command("{command} 0", input: "a: 1\n")
      == refused(2, "--swap-after must be at least 1 (see --help)")

    result = run_command("{command} {each("-1", "1.5", "soon", "9223372036854775808", "")}")
    expect result.exit_code == 2 and result.stdout == "" and result.stderr.contains("--swap-after")
  })
}

test "numbers out of range are refused" with scenarios {
  option =
    each("--frames", "--frames 1 --read-ticks", "--frames 1 --quantum", "--frames 1 --window")
  name = option.words().last() else panic("an option has a name")
  with_tool(() => {
    expect run_command("run two {option} 0") == refused(2, "{name} must be at least 1 (see --help)")
    expect run_command("run two --frames 1 --read-ticks {Int.max_value()}")
      == refused(1, "the replay would take 2^63 ticks or more")
  })
}

test "run takes a percentile from 1 to 100, and only with --requests" with scenarios {
  with_tool(() => {
    expect run_command("run two --frames 4 --percentile 99")
      == refused(2, "--percentile needs --requests (see --help)")
    expect run_command("run two --frames 4 --requests --percentile {each(0, 101)}")
      == refused(2, "--percentile must be 1 to 100 (see --help)")
  })
}

test "find takes a percentile only with --within, which is at least 1" with scenarios {
  with_tool(() => {
    expect run_command("find two --frames 4 --percentile {each(90, 99)}")
      == refused(2, "--percentile needs --within (see --help)")
    expect run_command("find two --frames 4 --within 9 --percentile {each(0, 101)}")
      == refused(2, "--percentile must be 1 to 100 (see --help)")
    expect run_command("find two --frames 4 --within 0")
      == refused(2, "--within must be at least 1 (see --help)")
  })
}

test "bad traces exit with 1, and a missing file with 2" with scenarios {
  with_tool(() => {
    expect run_command("measure -", input: "a: 1\n2\n")
      == refused(1, "line 2: expected a worker's name and a colon")
    expect run_command("measure -", input: "") == refused(1, "there are no workers")
    expect run_command("measure x") == refused(2, "\"x\": no such file or folder")
  })
}

test "a reader that goes away ends the tool with 141" with scenarios {
  with_tool(() => {
    process = start_command("measure two")
    process.close_output()
    expect process.wait_for_exit(1m) == 141
  })
}
