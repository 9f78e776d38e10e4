// Tests of the command line: its options and exit codes. The pub helpers run the real main on a
// simulated machine, and the tests of each subject use them to check what it prints.
import sim
import tasks
import server/scenarios { CommandResult, main_host, run_command, start_command, write_file }

pub const two_workers = "ann: 1 2 s1 1 2 s1 ~4 1 2\nbob: s1 1 2 s1 1 2\n"
pub const small_server = "--frames 3 --read-ticks 2 --quantum 2 --window 4"
pub const legend = """
  Bars: █ useful work  ░ paging wait  · idle
  rate: the accesses completed per 1,000 ticks  ideal: that with unlimited frames
  sets: the peak total of the working sets, in pages
  until: the tick at which the row is judged
  """

// The machine has a file named "two", which holds `two_workers`.
pub fn with_tool(scene: fn()) {
  scenarios.run(main, autostart: false, files: [("two", two_workers)], scene)
}

pub fn printed(lines: Str) -> CommandResult { CommandResult { stdout: "{lines}\n" } }

pub fn expect_printed(command: Str, input: Str, lines: Str) {
  with_tool(() => { expect run_command(command, input: input) == printed(lines) })
}

pub fn refused(exit_code: u8, message: Str) -> CommandResult {
  CommandResult { exit_code, stderr: "thrash: {message}\n" }
}

// Does the work of `run --events` in the test itself, so that the test can limit its memory.
pub fn print_run_with_events(workload: Workload, server: Server) {
  print_run(workload, server, RunOptions { events: true, requests: false, percentile: none })
}

test "run swaps a worker in once it has waited long enough" with scenarios {
  command = "run - {small_server} --events --swap-after 8"
  input = "a:{" 1 2".repeat(12)}\nb: 1 2 1 2 1 2\n"
  expected = """
    tick  event    worker  its set  total after
       9  suspend  b             2            2
      17  suspend  a             2            0
      17  resume   b             2            2
      25  resume   a             2            2

                          no control  control
    ticks                         34       42
      useful work                 30       30
      paging wait                  4       12
      idle                         0        0
    work per 1,000 ticks       882.4    714.3
    pages read                     8        8
    peak total of sets             4        3
    suspensions                    0        2
    longest suspension             0        8
    """

  expect_printed(command, input, expected)
}

test "a swap suspends the worker that has been running longest" with scenarios {
  command =
    "run - --frames 5 --read-ticks 1 --quantum 2 --window 4 --events --check --swap-after 10"
  input = "a:{" 1 2".repeat(10)}\nb:{" 1 2".repeat(10)}\nc: 1 2 1 2 1 2\n"
  expected = """
    tick  event    worker  its set  total after
       8  suspend  c             2            4
      18  suspend  a             2            2
      18  resume   c             2            4
      28  suspend  b             2            2
      28  resume   a             2            4
      29  resume   b             2            4

                          no control  control
    ticks                         47       47
      useful work                 46       46
      paging wait                  1        1
      idle                         0        0
    work per 1,000 ticks       978.7    978.7
    pages read                    19       11
    peak total of sets             6        5
    suspensions                    0        3
    longest suspension             0       10
    """

  expect_printed(command, input, expected)
}

test "a swap is on time while the only running worker pauses" with scenarios {
  command = "run - {small_server} --events --requests --swap-after 50"
  input = "a: 1 2 1 2 ~1000 1 2\nb: 1 2 1 2 ~5 1\n"
  expected = """
    tick  event    worker  its set  total after
       9  suspend  b             2            2
      59  suspend  a             2            0
      59  resume   b             2            2
      69  resume   a             2            2

                          no control  control
    ticks                      1,016    1,016
      useful work                 11       11
      paging wait                  9       10
      idle                       996      995
    work per 1,000 ticks        10.8     10.8
    pages read                     7        7
    peak total of sets             4        3
    suspensions                    0        2
    longest suspension             0       50

    Without control:
    worker  requests  median  p99  slowest  working  paused  suspended  disk  processor  finish
    a              2       6   10       10        6   1,000          0     9          1   1,016
    b              2       1   13       13        5       5          0     9          0      19

    With control:
    worker  requests  median  p99  slowest  working  paused  suspended  disk  processor  finish
    a              2       6   10       10        6   1,000          0     9          1   1,016
    b              2       1   63       63        5       5         50     9          0      69
    """

  expect_printed(command, input, expected)
}

test "a swap waits until a running worker has made an access" with scenarios {
  command = "run - {small_server} --events --swap-after 1"
  input = "a: 1 2 1 2 1 2 1 2\nb: 1 2 1 2\n"
  expected = """
    tick  event    worker  its set  total after
       9  suspend  b             2            2
      10  suspend  a             2            0
      10  resume   b             2            2
      13  suspend  b             2            0
      13  resume   a             2            2
      16  suspend  a             2            0
      16  resume   b             2            2
      19  resume   a             2            2

                          no control  control
    ticks                         16       24
      useful work                 12       12
      paging wait                  4       12
      idle                         0        0
    work per 1,000 ticks       750.0    500.0
    pages read                     6        8
    peak total of sets             4        3
    suspensions                    0        4
    longest suspension             0        3
    """

  expect_printed(command, input, expected)
}

test "a swap passes over a worker that hasn't begun" with scenarios {
  command = "run - {small_server} --events --swap-after 6"
  input = "late: ~60 1\na:{" 1 2".repeat(9)}\nb: 1 2 1 2\n"
  expected = """
    tick  event    worker  its set  total after
       9  suspend  b             2            2
      15  suspend  a             2            0
      15  resume   b             2            2
      21  resume   a             2            2

                          no control  control
    ticks                         63       63
      useful work                 23       23
      paging wait                  6       14
      idle                        34       26
    work per 1,000 ticks       365.1    365.1
    pages read                     7        9
    peak total of sets             4        3
    suspensions                    0        2
    longest suspension             0        6
    """

  expect_printed(command, input, expected)
}

test "a swap takes a paused worker last, if the waiting one has to run alone" with scenarios {
  command =
    "run - --frames 2 --read-ticks 2 --quantum 2 --window 4 --events --check --swap-after 10"
  input = "late: ~1000 1\na:{" 1".repeat(40)}\nb: 1 2 3 1 2\n"
  expected = """
    tick  event    worker  its set  total after
       8  suspend  b             2            1
      18  suspend  a             1            0
      18  resume   b             2            2
      21  suspend  b             3            0
      21  resume   a             1            1
      31  suspend  a             1            0
      31  suspend  late          0            0
      31  resume   b             3            3
      37  resume   a             1            1
      37  resume   late          0            1

                          no control  control
    ticks                      1,003    1,003
      useful work                 46       46
      paging wait                  4       12
      idle                       953      945
    work per 1,000 ticks        45.9     45.9
    pages read                     7        8
    peak total of sets             4        3
    suspensions                    0        5
    longest suspension             0       10
    """

  expect_printed(command, input, expected)
}

test "a worker that's swapped in during a pause leaves when another's ends" with scenarios {
  command = "run - {small_server} --events --swap-after 50"
  input = "a: 1 2 1 2 ~1000000 1 2\nb: 1 2 1 2 ~200 1\n"
  expected = """
    tick  event    worker  its set  total after
       9  suspend  b             2            2
      59  suspend  a             2            0
      59  resume   b             2            2
     109  suspend  b             2            0
     109  resume   a             2            2
     263  suspend  a             2            0
     263  resume   b             2            2
     264  resume   a             2            2

                          no control    control
    ticks                  1,000,016  1,000,016
      useful work                 11         11
      paging wait                  9         10
      idle                   999,996    999,995
    work per 1,000 ticks       0.011      0.011
    pages read                     7          7
    peak total of sets             4          3
    suspensions                    0          4
    longest suspension             0        154
    """

  expect_printed(command, input, expected)
}

test "a paused worker leaves for one that's further back in line, and isn't paused" with scenarios {
  command = "run - {small_server} --events --swap-after 20"
  input = "a: 1 2 1 2 ~1000 1\nb: 1 2 1 2 ~2000 1\nc: 1 2 1 2 1 2 1 2\n"
  expected = """
     tick  event    worker  its set  total after
        9  suspend  c             1            3
       11  suspend  b             2            2
       11  resume   c             1            3
       13  suspend  c             2            2
       31  suspend  a             2            0
       31  resume   b             2            2
       34  suspend  b             2            0
       34  resume   c             2            2
       44  resume   a             2            2
       54  suspend  a             2            0
       54  resume   b             2            2
       74  suspend  b             2            0
       74  resume   a             2            2
    1,021  resume   b             2            2

                          no control  control
    ticks                      2,026    2,060
      useful work                 18       18
      paging wait                 19       22
      idle                     1,989    2,020
    work per 1,000 ticks         8.9      8.7
    pages read                    15       14
    peak total of sets             6        3
    suspensions                    0        7
    longest suspension             0      947
    """

  expect_printed(command, input, expected)
}

test "find swaps in both of its tables" with scenarios {
  command = "find - {small_server} --within 80 --swap-after 14"
  input = "a: 1 2 1 2 1 2 1 2 ~100 1 2\nb: 1 2 1 2 ~30 1 2\n"
  expected = """
    workers  sets  until  ideal  no control             rate  control                rate
          1     2    114   87.7  ██··················   87.7  ██··················   87.7
    ── thrashing begins ─────────────────────────────────────────────────────────────────
          2     4     45  311.1  █████░░·············  266.7  █████░░░░···········  266.7
    {legend}

    The server bears 1 worker. With 2, paging costs 14.3% of the work.
    Work per 1,000 ticks with 2 workers: 266.7 without control, 266.7 with it.

    workers  ideal  slowest  no control  slowest  control  slowest
          1     12       12          12       12       12       12
          2     16       16          16       16       29       29
    ideal, no control, control: the worst worker's p99 request time, in ticks

    Workers that keep p99 within 80: all 2 with unlimited frames, all 2 without control, all 2 with it.
    """

  expect_printed(command, input, expected)
}

test "a swap that would be due after the clock's end never comes" with scenarios {
  command = "run - {small_server} --events --swap-after 9223372036854775807"
  input = "a: 1 2 1 2 1 2 1 2\nb: 1 2 1 2\n"
  expected = """
    tick  event    worker  its set  total after
       9  suspend  b             2            2
      14  resume   b             2            2

                          no control  control
    ticks                         16       20
      useful work                 12       12
      paging wait                  4        8
      idle                         0        0
    work per 1,000 ticks       750.0    600.0
    pages read                     6        6
    peak total of sets             4        3
    suspensions                    0        1
    longest suspension             0        5
    """

  expect_printed(command, input, expected)
}

test "--swap-after takes only a number of ticks, at least 1" with scenarios {
  command = "{each("run", "find")} - --frames 4 --swap-after"
  with_tool(() => {
    expect run_command("{command} 0", input: "a: 1\n")
      == refused(2, "--swap-after must be at least 1 (see --help)")

    result = run_command("{command} {each("-1", "1.5", "soon", "9223372036854775808", "")}")
    expect result.exit_code == 2 and result.stdout == "" and result.stderr.contains("--swap-after")
  })
}

test "numbers out of range are refused" with scenarios {
  option =
    each("--frames", "--frames 1 --read-ticks", "--frames 1 --quantum", "--frames 1 --window")
  name = option.words().last() else panic("an option has a name")
  with_tool(() => {
    expect run_command("run two {option} 0") == refused(2, "{name} must be at least 1 (see --help)")
    expect run_command("run two --frames 1 --read-ticks {Int.max_value()}")
      == refused(1, "the replay would take 2^63 ticks or more")
  })
}

test "run takes a percentile from 1 to 100, and only with --requests" with scenarios {
  with_tool(() => {
    expect run_command("run two --frames 4 --percentile 99")
      == refused(2, "--percentile needs --requests (see --help)")
    expect run_command("run two --frames 4 --requests --percentile {each(0, 101)}")
      == refused(2, "--percentile must be 1 to 100 (see --help)")
  })
}

test "find takes a percentile only with --within, which is at least 1" with scenarios {
  with_tool(() => {
    expect run_command("find two --frames 4 --percentile {each(90, 99)}")
      == refused(2, "--percentile needs --within (see --help)")
    expect run_command("find two --frames 4 --within 9 --percentile {each(0, 101)}")
      == refused(2, "--percentile must be 1 to 100 (see --help)")
    expect run_command("find two --frames 4 --within 0")
      == refused(2, "--within must be at least 1 (see --help)")
  })
}

test "bad traces exit with 1, and a missing file with 2" with scenarios {
  with_tool(() => {
    expect run_command("measure -", input: "a: 1\n2\n")
      == refused(1, "line 2: expected a worker's name and a colon")
    expect run_command("measure -", input: "") == refused(1, "there are no workers")
    expect run_command("measure x") == refused(2, "\"x\": no such file or folder")
  })
}

test "a reader that goes away ends the tool with 141" with scenarios {
  with_tool(() => {
    process = start_command("measure two")
    process.close_output()
    expect process.wait_for_exit(1m) == 141
  })
}
