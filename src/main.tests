// Tests of the command line: its options and exit codes. The pub helpers run the real main on a
// simulated machine, and the tests of each subject use them to check what it prints.
import sim
import tasks
import server/scenarios { CommandResult, main_host, run_command, start_command, write_file }
import ./model { any_shortfalls }

pub const two_workers = "ann: 1 2 s1 1 2 s1 ~4 1 2\nbob: s1 1 2 s1 1 2\n"
const four_loops = " 1 2 3 1 2 3 1 2 3 1 2 3"
pub const small_server = "--frames 3 --read-ticks 2 --quantum 2 --window 4"
pub const legend = """
  Bars: █ useful work  ░ paging wait  · idle
  rate: the accesses completed per 1,000 ticks  ideal: that with unlimited frames
  sets: the peak total of the working sets, in pages
  until: the tick at which the row is judged
  """

// The machine has a file named "two", which holds `two_workers`.
pub fn with_tool(scene: fn()) {
  scenarios.run(main, autostart: false, files: [("two", two_workers)], scene)
}

pub fn printed(lines: Str) -> CommandResult { CommandResult { stdout: "{lines}\n" } }

pub fn expect_printed(command: Str, input: Str, lines: Str) {
  with_tool(() => { expect run_command(command, input: input) == printed(lines) })
}

pub fn refused(exit_code: u8, message: Str) -> CommandResult {
  CommandResult { exit_code, stderr: "thrash: {message}\n" }
}

// Does the work of `run --events` in the test itself, so that the test can limit its memory.
pub fn print_run_with_events(workload: Workload, server: Server) {
  print_run(workload, server, RunOptions { events: true, requests: false, percentile: none })
}

test "find says how many workers fit" with scenarios {
  loops = " 1 2 3 ~30".repeat(40)
  with_tool(() => {
    write_file("loops", "a:{loops}\nb:{loops}\nc:{loops}")
    expect verdict("find loops --read-ticks 10 --frames 2").starts_with("No worker fits. With 1, ")
    expect verdict("find loops --read-ticks 10 --frames 6")
      .starts_with("The server bears 2 workers. With 3, ")
    expect verdict("find loops --read-ticks 10 --frames 6 --loss 99")
      == "No thrashing, up to the 3 workers in the traces."
  })
}

test "find charts the trials, and marks where thrashing begins" with scenarios {
  loops = " 1 2 3 ~30".repeat(40)
  with_tool(() => {
    expect run_command(
      "find - --read-ticks 10 --frames 6",
      input: "a:{loops}\nb:{loops}\nc:{loops}",
    )
      == printed("""
        workers  sets  until  ideal  no control             rate  control                rate
              1     3  1,320   90.9  ██··················   90.9  ██··················   90.9
              2     6  1,348  178.0  ████················  178.0  ████················  178.0
        ── thrashing begins ─────────────────────────────────────────────────────────────────
              3     9  1,378  261.2  ███░░░░░░░░░░░░░░░··  141.5  ███░░···············  172.7
        {legend}

        The server bears 2 workers. With 3, paging costs 45.8% of the work.
        Work per 1,000 ticks with 3 workers: 141.5 without control, 172.7 with it.
        """)
    expect not run_command("find two --frames 9").stdout.contains("thrashing begins")
  })
}

test "find gives the tick at which each row is judged" with scenarios {
  input = "a:{four_loops}\nb:{four_loops}\n"
  expected = """
    workers  sets  until  ideal  no control             rate  control                rate
          1     3     27  444.4  █████████░░░░░░░░░░░  444.4  █████████░░░░░░░░░░░  444.4
    ── thrashing begins ─────────────────────────────────────────────────────────────────
          2     6     45  533.3  ████░░░░░░░░░░░░░░░░  177.8  ████░░░░░░░░░░░░░░░░  222.2
    {legend}

    The server bears 1 worker. With 2, paging costs 66.7% of the work.
    Work per 1,000 ticks with 2 workers: 177.8 without control, 222.2 with it.
    """

  expect_printed("find - --frames 4 --read-ticks 5 --quantum 2 --window 3", input, expected)
}

test "find sees thrashing that's over before a late worker comes" with scenarios {
  input = "late: ~5000 1\na:{four_loops}\nb:{four_loops}\n"
  expected = """
    workers  sets  until  ideal  no control             rate  control                rate
          1     1  5,006   0.20  ····················   0.20  ····················   0.20
          2     3     27  444.4  █████████░░░░░░░░░░░  444.4  █████████░░░░░░░░░░░  444.4
    ── thrashing begins ─────────────────────────────────────────────────────────────────
          3     6     45  533.3  ████░░░░░░░░░░░░░░░░  177.8  ████░░░░░░░░░░░░░░░░  222.2
    {legend}

    The server bears 2 workers. With 3, paging costs 66.7% of the work.
    Work per 1,000 ticks with 3 workers: 177.8 without control, 222.2 with it.
    """

  expect_printed("find - --frames 4 --read-ticks 5 --quantum 2 --window 3", input, expected)
}

test "find sees thrashing that a long trace would have made up for" with scenarios {
  input = "a:{" 1 2 3".repeat(100)}\nb:{four_loops}\n"
  expected = """
    workers  sets  until  ideal  no control             rate  control                rate
          1     3    315  952.4  ███████████████████░  952.4  ███████████████████░  952.4
    ── thrashing begins ─────────────────────────────────────────────────────────────────
          2     6     49  571.4  ████░░░░░░░░░░░░░░░░  183.7  ███████░░░░░░░░░░░░░  367.3
    {legend}

    The server bears 1 worker. With 2, paging costs 67.9% of the work.
    Work per 1,000 ticks with 2 workers: 183.7 without control, 367.3 with it.
    """

  expect_printed(
    "find - --frames 3 --read-ticks 5 --quantum 2 --window 3 --loss 40",
    input,
    expected,
  )
}

test "find judges equal losses at the highest ideal rate" with scenarios {
  input = "a: 1 1 1 1 1 1 1 1\nb: ~1000 1\n"
  expected = """
    workers  sets  until  ideal  no control             rate  control                rate
          1     1     10  800.0  ████████████████░░░░  800.0  ████████████████░░░░  800.0
          2     1     10  800.0  ████████████████░░░░  800.0  ████████████████░░░░  800.0
    {legend}

    No thrashing, up to the 2 workers in the traces.
    Work per 1,000 ticks with 2 workers: 800.0 without control, 800.0 with it.
    """

  expect_printed("find - --frames 10 --read-ticks 2", input, expected)
}

test "find judges equal losses and ideal rates at the latest tick" with scenarios {
  input = "a: 1\nb: ~3 1\n"
  expected = """
    workers  sets  until  ideal  no control             rate  control                rate
          1     1      3  333.3  ███████░░░░░░░░░░░░░  333.3  ███████░░░░░░░░░░░░░  333.3
          2     1      6  333.3  ███████░░░░░░░░░░░░░  333.3  ███████░░░░░░░░░░░░░  333.3
    {legend}

    No thrashing, up to the 2 workers in the traces.
    Work per 1,000 ticks with 2 workers: 333.3 without control, 333.3 with it.
    """

  expect_printed("find - --frames 1 --read-ticks 2", input, expected)
}

test "find names a worker whose thrashing a busy one hides" with scenarios {
  input = "bg:{" 0".repeat(200)}\na:{four_loops}\nb:{four_loops}\n"
  expected = """
    workers  sets  until  ideal  no control             rate  control                rate
          1     1    205  975.6  ████████████████████  975.6  ████████████████████  975.6
          2     4    217  977.0  ████████████████████  977.0  ████████████████████  977.0
          3     7    229  978.2  ████████████████████  978.2  ████████████████████  978.2
    {legend}

    No thrashing, up to the 3 workers in the traces.
    But with 3 workers, paging costs a 58.3% of its own work.
    Work per 1,000 ticks with 3 workers: 978.2 without control, 978.2 with it.
    """

  expect_printed("find - --frames 5 --read-ticks 5 --quantum 2 --window 3", input, expected)
}

test "find names it after the verdict, even if a later row thrashes" with scenarios {
  command = "find - --frames 4 --read-ticks 3 --quantum 2 --window 3 --loss 25"
  input = "a: 2 1 3 1 1 3 2 3\nb: 2 3 3 3 2 3 3\nc: 2 2 2 3 3 3 1\nd: 3 2 3 1 1 3 1 1 2 2\n"
  expected = """
    workers  sets  until  ideal  no control             rate  control                rate
          1     3     17  470.6  █████████░░░░░░░░░░░  470.6  █████████░░░░░░░░░░░  470.6
          2     5     24  625.0  ███████████░░░░░░░░░  541.7  ███████████░░░░░░░░░  541.7
          3     6     30  700.0  ████████████░░░░░░░░  600.0  ███████████░░░░░░░░░  533.3
    ── thrashing begins ─────────────────────────────────────────────────────────────────
          4     7     43  744.2  ██████████░░░░░░░░░░  488.4  █████████░░░░░░░░░░░  465.1
    {legend}

    The server bears 3 workers. With 4, paging costs 34.4% of the work.
    But with 3 workers, paging costs b 42.9% of its own work.
    Work per 1,000 ticks with 4 workers: 488.4 without control, 465.1 with it.
    """

  expect_printed(command, input, expected)
}

// Compares the line about a worker's own loss with the model's, at limits on both sides of each
// row's greatest. Returns how often there was such a line.
fn check_own_losses(seed: Int, has_swaps: Bool) -> Int {
  (input, server, rows) = any_shortfalls(seed, has_swaps)
  command = "find - --frames {server.frames} --read-ticks {server.read_ticks} "
    + "--quantum {server.quantum} --window {server.window}"
    + (server.swap_after.map(ticks => " --swap-after {ticks}") else "")

  // The counts are so small that floats keep the order and the ties of these fractions.
  losses = rows.map(row => row.map(own => F64(100 * own.unmade) / F64(own.accesses)))
  edges = rows.map(row => row.map(own => (100 * own.unmade).ceil_div(own.accesses)).max() else 0)
  var warnings = 0
  for limit in Set.of(edges.flat_map(edge => [edge - 1, edge]).filter(limit => 0 <= limit <= 99)) {
    lines =
      run_command("{command} --loss {limit}", input: input).stdout.lines().map(line => "{line}")
    fit = (lines.find_where(line => line.contains("thrashing begins")) else rows.size + 1) - 1
    at = losses[..fit].find_where(row => row.any(loss => loss > F64(limit))) else {
      expect not lines.any(line => line.starts_with("But with"))
      continue
    }

    worker = losses[at].find_where(loss => losses[at].all(other => other <= loss))
      else panic("a row has a worker")
    shown = lines[lines.size - 2].strip_prefix("But with {at + 1} workers, paging costs w{worker} ")
      ?.strip_suffix("% of its own work.")
      ?.to_float()
    expect shown is some(loss) and loss > F64(limit) and (loss - losses[at][worker]).abs() < 0.0501
    warnings += 1
  }

  warnings
}

test "no worker in a row that's borne loses too much without a warning" (seed: Int) with scenarios {
  has_swaps = each(false, true)
  with_tool(() => { _ = check_own_losses(seed, has_swaps) })
}

test "those cases have many warnings" with scenarios {
  with_tool(() => {
    expect List.filled_by(40, seed => check_own_losses(seed, false)).count(count => count > 0) > 10
  })
}

test "run swaps a worker in once it has waited long enough" with scenarios {
  command = "run - {small_server} --events --swap-after 8"
  input = "a:{" 1 2".repeat(12)}\nb: 1 2 1 2 1 2\n"
  expected = """
    tick  event    worker  its set  total after
       9  suspend  b             2            2
      17  suspend  a             2            0
      17  resume   b             2            2
      25  resume   a             2            2

                          no control  control
    ticks                         34       42
      useful work                 30       30
      paging wait                  4       12
      idle                         0        0
    work per 1,000 ticks       882.4    714.3
    pages read                     8        8
    peak total of sets             4        3
    suspensions                    0        2
    longest suspension             0        8
    """

  expect_printed(command, input, expected)
}

test "a swap suspends the worker that has been running longest" with scenarios {
  command =
    "run - --frames 5 --read-ticks 1 --quantum 2 --window 4 --events --check --swap-after 10"
  input = "a:{" 1 2".repeat(10)}\nb:{" 1 2".repeat(10)}\nc: 1 2 1 2 1 2\n"
  expected = """
    tick  event    worker  its set  total after
       8  suspend  c             2            4
      18  suspend  a             2            2
      18  resume   c             2            4
      28  suspend  b             2            2
      28  resume   a             2            4
      29  resume   b             2            4

                          no control  control
    ticks                         47       47
      useful work                 46       46
      paging wait                  1        1
      idle                         0        0
    work per 1,000 ticks       978.7    978.7
    pages read                    19       11
    peak total of sets             6        5
    suspensions                    0        3
    longest suspension             0       10
    """

  expect_printed(command, input, expected)
}

test "a swap is on time while the only running worker pauses" with scenarios {
  command = "run - {small_server} --events --requests --swap-after 50"
  input = "a: 1 2 1 2 ~1000 1 2\nb: 1 2 1 2 ~5 1\n"
  expected = """
    tick  event    worker  its set  total after
       9  suspend  b             2            2
      59  suspend  a             2            0
      59  resume   b             2            2
      69  resume   a             2            2

                          no control  control
    ticks                      1,016    1,016
      useful work                 11       11
      paging wait                  9       10
      idle                       996      995
    work per 1,000 ticks        10.8     10.8
    pages read                     7        7
    peak total of sets             4        3
    suspensions                    0        2
    longest suspension             0       50

    Without control:
    worker  requests  median  p99  slowest  working  paused  suspended  disk  processor  finish
    a              2       6   10       10        6   1,000          0     9          1   1,016
    b              2       1   13       13        5       5          0     9          0      19

    With control:
    worker  requests  median  p99  slowest  working  paused  suspended  disk  processor  finish
    a              2       6   10       10        6   1,000          0     9          1   1,016
    b              2       1   63       63        5       5         50     9          0      69
    """

  expect_printed(command, input, expected)
}

test "a swap waits until a running worker has made an access" with scenarios {
  command = "run - {small_server} --events --swap-after 1"
  input = "a: 1 2 1 2 1 2 1 2\nb: 1 2 1 2\n"
  expected = """
    tick  event    worker  its set  total after
       9  suspend  b             2            2
      10  suspend  a             2            0
      10  resume   b             2            2
      13  suspend  b             2            0
      13  resume   a             2            2
      16  suspend  a             2            0
      16  resume   b             2            2
      19  resume   a             2            2

                          no control  control
    ticks                         16       24
      useful work                 12       12
      paging wait                  4       12
      idle                         0        0
    work per 1,000 ticks       750.0    500.0
    pages read                     6        8
    peak total of sets             4        3
    suspensions                    0        4
    longest suspension             0        3
    """

  expect_printed(command, input, expected)
}

test "a swap passes over a worker that hasn't begun" with scenarios {
  command = "run - {small_server} --events --swap-after 6"
  input = "late: ~60 1\na:{" 1 2".repeat(9)}\nb: 1 2 1 2\n"
  expected = """
    tick  event    worker  its set  total after
       9  suspend  b             2            2
      15  suspend  a             2            0
      15  resume   b             2            2
      21  resume   a             2            2

                          no control  control
    ticks                         63       63
      useful work                 23       23
      paging wait                  6       14
      idle                        34       26
    work per 1,000 ticks       365.1    365.1
    pages read                     7        9
    peak total of sets             4        3
    suspensions                    0        2
    longest suspension             0        6
    """

  expect_printed(command, input, expected)
}

test "a swap takes a paused worker last, if the waiting one has to run alone" with scenarios {
  command =
    "run - --frames 2 --read-ticks 2 --quantum 2 --window 4 --events --check --swap-after 10"
  input = "late: ~1000 1\na:{" 1".repeat(40)}\nb: 1 2 3 1 2\n"
  expected = """
    tick  event    worker  its set  total after
       8  suspend  b             2            1
      18  suspend  a             1            0
      18  resume   b             2            2
      21  suspend  b             3            0
      21  resume   a             1            1
      31  suspend  a             1            0
      31  suspend  late          0            0
      31  resume   b             3            3
      37  resume   a             1            1
      37  resume   late          0            1

                          no control  control
    ticks                      1,003    1,003
      useful work                 46       46
      paging wait                  4       12
      idle                       953      945
    work per 1,000 ticks        45.9     45.9
    pages read                     7        8
    peak total of sets             4        3
    suspensions                    0        5
    longest suspension             0       10
    """

  expect_printed(command, input, expected)
}

test "a worker that's swapped in during a pause leaves when another's ends" with scenarios {
  command = "run - {small_server} --events --swap-after 50"
  input = "a: 1 2 1 2 ~1000000 1 2\nb: 1 2 1 2 ~200 1\n"
  expected = """
    tick  event    worker  its set  total after
       9  suspend  b             2            2
      59  suspend  a             2            0
      59  resume   b             2            2
     109  suspend  b             2            0
     109  resume   a             2            2
     263  suspend  a             2            0
     263  resume   b             2            2
     264  resume   a             2            2

                          no control    control
    ticks                  1,000,016  1,000,016
      useful work                 11         11
      paging wait                  9         10
      idle                   999,996    999,995
    work per 1,000 ticks       0.011      0.011
    pages read                     7          7
    peak total of sets             4          3
    suspensions                    0          4
    longest suspension             0        154
    """

  expect_printed(command, input, expected)
}

test "a paused worker leaves for one that's further back in line, and isn't paused" with scenarios {
  command = "run - {small_server} --events --swap-after 20"
  input = "a: 1 2 1 2 ~1000 1\nb: 1 2 1 2 ~2000 1\nc: 1 2 1 2 1 2 1 2\n"
  expected = """
     tick  event    worker  its set  total after
        9  suspend  c             1            3
       11  suspend  b             2            2
       11  resume   c             1            3
       13  suspend  c             2            2
       31  suspend  a             2            0
       31  resume   b             2            2
       34  suspend  b             2            0
       34  resume   c             2            2
       44  resume   a             2            2
       54  suspend  a             2            0
       54  resume   b             2            2
       74  suspend  b             2            0
       74  resume   a             2            2
    1,021  resume   b             2            2

                          no control  control
    ticks                      2,026    2,060
      useful work                 18       18
      paging wait                 19       22
      idle                     1,989    2,020
    work per 1,000 ticks         8.9      8.7
    pages read                    15       14
    peak total of sets             6        3
    suspensions                    0        7
    longest suspension             0      947
    """

  expect_printed(command, input, expected)
}

test "find swaps in both of its tables" with scenarios {
  command = "find - {small_server} --within 80 --swap-after 14"
  input = "a: 1 2 1 2 1 2 1 2 ~100 1 2\nb: 1 2 1 2 ~30 1 2\n"
  expected = """
    workers  sets  until  ideal  no control             rate  control                rate
          1     2    114   87.7  ██··················   87.7  ██··················   87.7
    ── thrashing begins ─────────────────────────────────────────────────────────────────
          2     4     45  311.1  █████░░·············  266.7  █████░░░░···········  266.7
    {legend}

    The server bears 1 worker. With 2, paging costs 14.3% of the work.
    Work per 1,000 ticks with 2 workers: 266.7 without control, 266.7 with it.

    workers  ideal  slowest  no control  slowest  control  slowest
          1     12       12          12       12       12       12
          2     16       16          16       16       29       29
    ideal, no control, control: the worst worker's p99 request time, in ticks

    Workers that keep p99 within 80: all 2 with unlimited frames, all 2 without control, all 2 with it.
    """

  expect_printed(command, input, expected)
}

test "a swap that would be due after the clock's end never comes" with scenarios {
  command = "run - {small_server} --events --swap-after 9223372036854775807"
  input = "a: 1 2 1 2 1 2 1 2\nb: 1 2 1 2\n"
  expected = """
    tick  event    worker  its set  total after
       9  suspend  b             2            2
      14  resume   b             2            2

                          no control  control
    ticks                         16       20
      useful work                 12       12
      paging wait                  4        8
      idle                         0        0
    work per 1,000 ticks       750.0    600.0
    pages read                     6        6
    peak total of sets             4        3
    suspensions                    0        1
    longest suspension             0        5
    """

  expect_printed(command, input, expected)
}

test "--swap-after takes only a number of ticks, at least 1" with scenarios {
  command = "{each("run", "find")} - --frames 4 --swap-after"
  with_tool(() => {
    expect run_command("{command} 0", input: "a: 1\n")
      == refused(2, "--swap-after must be at least 1 (see --help)")

    result = run_command("{command} {each("-1", "1.5", "soon", "9223372036854775808", "")}")
    expect result.exit_code == 2 and result.stdout == "" and result.stderr.contains("--swap-after")
  })
}

fn verdict(command: Str) -> Text { run_command(command).stdout.lines().last_items(2)[0] }

test "numbers out of range are refused" with scenarios {
  option =
    each("--frames", "--frames 1 --read-ticks", "--frames 1 --quantum", "--frames 1 --window")
  name = option.words().last() else panic("an option has a name")
  with_tool(() => {
    expect run_command("run two {option} 0") == refused(2, "{name} must be at least 1 (see --help)")
    expect run_command("run two --frames 1 --read-ticks {Int.max_value()}")
      == refused(1, "the replay would take 2^63 ticks or more")
  })
}

test "run takes a percentile from 1 to 100, and only with --requests" with scenarios {
  with_tool(() => {
    expect run_command("run two --frames 4 --percentile 99")
      == refused(2, "--percentile needs --requests (see --help)")
    expect run_command("run two --frames 4 --requests --percentile {each(0, 101)}")
      == refused(2, "--percentile must be 1 to 100 (see --help)")
  })
}

test "find takes a percentile only with --within, which is at least 1" with scenarios {
  with_tool(() => {
    expect run_command("find two --frames 4 --percentile {each(90, 99)}")
      == refused(2, "--percentile needs --within (see --help)")
    expect run_command("find two --frames 4 --within 9 --percentile {each(0, 101)}")
      == refused(2, "--percentile must be 1 to 100 (see --help)")
    expect run_command("find two --frames 4 --within 0")
      == refused(2, "--within must be at least 1 (see --help)")
  })
}

test "bad traces exit with 1, and a missing file with 2" with scenarios {
  with_tool(() => {
    expect run_command("measure -", input: "a: 1\n2\n")
      == refused(1, "line 2: expected a worker's name and a colon")
    expect run_command("measure -", input: "") == refused(1, "there are no workers")
    expect run_command("measure x") == refused(2, "\"x\": no such file or folder")
  })
}

test "a reader that goes away ends the tool with 141" with scenarios {
  with_tool(() => {
    process = start_command("measure two")
    process.close_output()
    expect process.wait_for_exit(1m) == 141
  })
}
