// Examples of swaps, and then the rules that they must keep on made-up traces. These use no model,
// so they can't share a mistake with one.
import random
import server/scenarios
import ./fixtures { checked_server, outcome_of, replay_of, timed, workload_of }
import ./generators { any_drifting_case_with_swaps }
import ./main { expect_printed, legend, small_server }
import ./sweep

test "run swaps a worker in once it has waited long enough" with scenarios {
  command = "run - {small_server} --events --swap-after 8"
  input = "a:{" 1 2".repeat(12)}\nb: 1 2 1 2 1 2\n"
  expected = """
    tick  event    worker  its set  total after
       9  suspend  b             2            2
      17  suspend  a             2            0
      17  resume   b             2            2
      25  resume   a             2            2

                          no control  control
    ticks                         34       42
      useful work                 30       30
      paging wait                  4       12
      idle                         0        0
    work per 1,000 ticks       882.4    714.3
    pages read                     8        8
    peak total of sets             4        3
    suspensions                    0        2
    longest suspension             0        8
    """

  expect_printed(command, input, expected)
}

test "a swap suspends the worker that has been running longest" with scenarios {
  command =
    "run - --frames 5 --read-ticks 1 --quantum 2 --window 4 --events --check --swap-after 10"
  input = "a:{" 1 2".repeat(10)}\nb:{" 1 2".repeat(10)}\nc: 1 2 1 2 1 2\n"
  expected = """
    tick  event    worker  its set  total after
       8  suspend  c             2            4
      18  suspend  a             2            2
      18  resume   c             2            4
      28  suspend  b             2            2
      28  resume   a             2            4
      29  resume   b             2            4

                          no control  control
    ticks                         47       47
      useful work                 46       46
      paging wait                  1        1
      idle                         0        0
    work per 1,000 ticks       978.7    978.7
    pages read                    19       11
    peak total of sets             6        5
    suspensions                    0        3
    longest suspension             0       10
    """

  expect_printed(command, input, expected)
}

test "run lists a swap of two workers for one, and lines up wide names" with scenarios {
  command = "run - --frames 4 --read-ticks 1 --events --requests --swap-after 100"
  input = "受付-1: 1 ~900 1\nb: 1 ~900 1\nbox-office: ~50 1 ~900 1\nc: 1 2 3 3\n"
  expected = """
    tick  event    worker  its set  total after
       8  suspend  c             3            2
     108  suspend  受付-1        1            2
     108  suspend  b             1            1
     108  resume   c             3            4
     109  resume   受付-1        1            2
     109  resume   b             1            3

                          no control  control
    ticks                        953      953
      useful work                 10       10
      paging wait                  6        6
      idle                       937      937
    work per 1,000 ticks        10.5     10.5
    pages read                     8        8
    peak total of sets             5        4
    suspensions                    0        3
    longest suspension             0      100

    Without control:
    worker      requests  median  p99  slowest  working  paused  suspended  disk  processor  finish
    受付-1             2       2    2        2        2     900          0     2          0     904
    b                  2       3    3        3        2     900          0     3          1     906
    box-office         2       1    2        2        2     950          0     1          0     953
    c                  1       9    9        9        4       0          0     5          0       9

    With control:
    worker      requests  median  p99  slowest  working  paused  suspended  disk  processor  finish
    受付-1             2       2    2        2        2     900          0     2          0     904
    b                  2       3    3        3        2     900          0     3          1     906
    box-office         2       1    2        2        2     950          0     1          0     953
    c                  1     109  109      109        4       0        100     5          0     109
    """

  expect_printed(command, input, expected)
}

test "a swap is on time while the only running worker pauses" with scenarios {
  command = "run - {small_server} --events --requests --swap-after 50"
  input = "a: 1 2 1 2 ~1000 1 2\nb: 1 2 1 2 ~5 1\n"
  expected = """
    tick  event    worker  its set  total after
       9  suspend  b             2            2
      59  suspend  a             2            0
      59  resume   b             2            2
      69  resume   a             2            2

                          no control  control
    ticks                      1,016    1,016
      useful work                 11       11
      paging wait                  9       10
      idle                       996      995
    work per 1,000 ticks        10.8     10.8
    pages read                     7        7
    peak total of sets             4        3
    suspensions                    0        2
    longest suspension             0       50

    Without control:
    worker  requests  median  p99  slowest  working  paused  suspended  disk  processor  finish
    a              2       6   10       10        6   1,000          0     9          1   1,016
    b              2       1   13       13        5       5          0     9          0      19

    With control:
    worker  requests  median  p99  slowest  working  paused  suspended  disk  processor  finish
    a              2       6   10       10        6   1,000          0     9          1   1,016
    b              2       1   63       63        5       5         50     9          0      69
    """

  expect_printed(command, input, expected)
}

test "a swap waits until a running worker has made an access" with scenarios {
  command = "run - {small_server} --events --swap-after 1"
  input = "a: 1 2 1 2 1 2 1 2\nb: 1 2 1 2\n"
  expected = """
    tick  event    worker  its set  total after
       9  suspend  b             2            2
      10  suspend  a             2            0
      10  resume   b             2            2
      13  suspend  b             2            0
      13  resume   a             2            2
      16  suspend  a             2            0
      16  resume   b             2            2
      19  resume   a             2            2

                          no control  control
    ticks                         16       24
      useful work                 12       12
      paging wait                  4       12
      idle                         0        0
    work per 1,000 ticks       750.0    500.0
    pages read                     6        8
    peak total of sets             4        3
    suspensions                    0        4
    longest suspension             0        3
    """

  expect_printed(command, input, expected)
}

test "a swap passes over a worker that hasn't begun" with scenarios {
  command = "run - {small_server} --events --swap-after 6"
  input = "late: ~60 1\na:{" 1 2".repeat(9)}\nb: 1 2 1 2\n"
  expected = """
    tick  event    worker  its set  total after
       9  suspend  b             2            2
      15  suspend  a             2            0
      15  resume   b             2            2
      21  resume   a             2            2

                          no control  control
    ticks                         63       63
      useful work                 23       23
      paging wait                  6       14
      idle                        34       26
    work per 1,000 ticks       365.1    365.1
    pages read                     7        9
    peak total of sets             4        3
    suspensions                    0        2
    longest suspension             0        6
    """

  expect_printed(command, input, expected)
}

test "a swap takes a paused worker last, if the waiting one has to run alone" with scenarios {
  command =
    "run - --frames 2 --read-ticks 2 --quantum 2 --window 4 --events --check --swap-after 10"
  input = "late: ~1000 1\na:{" 1".repeat(40)}\nb: 1 2 3 1 2\n"
  expected = """
    tick  event    worker  its set  total after
       8  suspend  b             2            1
      18  suspend  a             1            0
      18  resume   b             2            2
      21  suspend  b             3            0
      21  resume   a             1            1
      31  suspend  a             1            0
      31  suspend  late          0            0
      31  resume   b             3            3
      37  resume   a             1            1
      37  resume   late          0            1

                          no control  control
    ticks                      1,003    1,003
      useful work                 46       46
      paging wait                  4       12
      idle                       953      945
    work per 1,000 ticks        45.9     45.9
    pages read                     7        8
    peak total of sets             4        3
    suspensions                    0        5
    longest suspension             0       10
    """

  expect_printed(command, input, expected)
}

test "a worker that's swapped in during a pause leaves when another's ends" with scenarios {
  command = "run - {small_server} --events --swap-after 50"
  input = "a: 1 2 1 2 ~1000000 1 2\nb: 1 2 1 2 ~200 1\n"
  expected = """
    tick  event    worker  its set  total after
       9  suspend  b             2            2
      59  suspend  a             2            0
      59  resume   b             2            2
     109  suspend  b             2            0
     109  resume   a             2            2
     263  suspend  a             2            0
     263  resume   b             2            2
     264  resume   a             2            2

                          no control    control
    ticks                  1,000,016  1,000,016
      useful work                 11         11
      paging wait                  9         10
      idle                   999,996    999,995
    work per 1,000 ticks       0.011      0.011
    pages read                     7          7
    peak total of sets             4          3
    suspensions                    0          4
    longest suspension             0        154
    """

  expect_printed(command, input, expected)
}

test "a paused worker leaves for one that's further back in line, and isn't paused" with scenarios {
  command = "run - {small_server} --events --swap-after 20"
  input = "a: 1 2 1 2 ~1000 1\nb: 1 2 1 2 ~2000 1\nc: 1 2 1 2 1 2 1 2\n"
  expected = """
     tick  event    worker  its set  total after
        9  suspend  c             1            3
       11  suspend  b             2            2
       11  resume   c             1            3
       13  suspend  c             2            2
       31  suspend  a             2            0
       31  resume   b             2            2
       34  suspend  b             2            0
       34  resume   c             2            2
       44  resume   a             2            2
       54  suspend  a             2            0
       54  resume   b             2            2
       74  suspend  b             2            0
       74  resume   a             2            2
    1,021  resume   b             2            2

                          no control  control
    ticks                      2,026    2,060
      useful work                 18       18
      paging wait                 19       22
      idle                     1,989    2,020
    work per 1,000 ticks         8.9      8.7
    pages read                    15       14
    peak total of sets             6        3
    suspensions                    0        7
    longest suspension             0      947
    """

  expect_printed(command, input, expected)
}

test "find swaps in both of its tables" with scenarios {
  command = "find - {small_server} --within 80 --swap-after 14"
  input = "a: 1 2 1 2 1 2 1 2 ~100 1 2\nb: 1 2 1 2 ~30 1 2\n"
  expected = """
    workers  sets  until  ideal  no control             rate  control                rate
          1     2    114   87.7  ██··················   87.7  ██··················   87.7
    ── thrashing begins ─────────────────────────────────────────────────────────────────
          2     4     45  311.1  █████░░·············  266.7  █████░░░░···········  266.7
    {legend}

    The server bears 1 worker. With 2, paging costs 14.3% of the work.
    Work per 1,000 ticks with 2 workers: 266.7 without control, 266.7 with it.

    workers  ideal  slowest  no control  slowest  control  slowest
          1     12       12          12       12       12       12
          2     16       16          16       16       29       29
    ideal, no control, control: the worst worker's p99 request time, in ticks

    Workers that keep p99 within 80: all 2 with unlimited frames, all 2 without control, all 2 with it.
    """

  expect_printed(command, input, expected)
}

test "a swap that would be due after the clock's end never comes" with scenarios {
  command = "run - {small_server} --events --swap-after 9223372036854775807"
  input = "a: 1 2 1 2 1 2 1 2\nb: 1 2 1 2\n"
  expected = """
    tick  event    worker  its set  total after
       9  suspend  b             2            2
      14  resume   b             2            2

                          no control  control
    ticks                         16       20
      useful work                 12       12
      paging wait                  4        8
      idle                         0        0
    work per 1,000 ticks       750.0    600.0
    pages read                     6        6
    peak total of sets             4        3
    suspensions                    0        1
    longest suspension             0        5
    """

  expect_printed(command, input, expected)
}

fn moves_of(text: Str, server: Server) -> List<(Int, Move)> {
  (_, events) = replay_of(text, server, :controlled)
  events.map(event => (event.tick, event.move))
}

test "a worker whose page comes just as it's swapped in joins the line once" {
  // b's second page comes at tick 20.
  text = "a: 2 3 3 3 0 ~4 s1 2 1 s3 1 2 3 s0\nb: s0 0 s0 0 ~3 s0 s0 s0 0 0 s0"
  server = checked_server(frames: 2, read_ticks: 5, quantum: 4, window: 10, swap_after: 4)
  expect moves_of(text, server)[..3]
    == [(16, :suspended(1)), (20, :suspended(0)), (20, :resumed(1))]
  expect outcome_of(text, server, :controlled).ticks.work == 23
}

test "a swap suspends as many workers as it takes for the waiting one to fit" {
  // c's third page is one too many. It needs the frames of both a and b, but not d's.
  text = "a: 1 ~900 1\nb: 1 ~900 1\nd: ~50 1 ~900 1\nc: 1 2 3 3"
  server = checked_server(frames: 4, read_ticks: 1, swap_after: 100)
  expect moves_of(text, server)[..4]
    == [(8, :suspended(3)), (108, :suspended(0)), (108, :suspended(1)), (108, :resumed(3))]
}

test "a paused worker only holds up a swap while every suspended one is paused" {
  // d is swapped in during its pause, which ends at tick 1004. c is due from tick 124, and would
  // fit beside b but not d. c's own pause begins at tick 14.
  (pause, tick) = each((20, 124), (400, 414), (2000, 1006))
  text = "a: ~20 1 2 ~5000 1\nb: ~30 1 ~5000 1\nc: ~10 1 2 ~{pause} 2\nd: 1 2 ~1000 2 2"
  moves = moves_of(text, checked_server(frames: 3, read_ticks: 1, swap_after: 100))
  expect moves[..2] == [(14, :suspended(3)), (24, :suspended(2))]
  expect moves[2..4] == [(114, :suspended(0)), (114, :resumed(3))]
  expect moves[4..7] == [(tick, :suspended(1)), (tick, :suspended(3)), (tick, :resumed(2))]
}

data Waiter { worker: Int, since: Int }

// Follows a replay's events, and returns how many workers were swapped out. Only a swap suspends a
// worker that's alone or isn't the newest.
fn check_events(seed: Int) -> Int {
  (text, server) = any_drifting_case_with_swaps(seed, 8, 300)
  limit = server.swap_after else panic("the case has swaps")
  (outcome, events) = replay_of(text, timed(server), :controlled)
  var running = List.filled_by(outcome.timesheets.size, worker => Int(worker))
  var line = List<Waiter>(), swapped_out = 0
  for at, event in events {
    running.retain(worker => outcome.timesheets[worker].finish > event.tick)
    match event.move {
      :suspended(worker) => {
        if running.size == 1 or running.last() != worker {
          expect event.tick - line[0].since >= limit

          // It isn't suspended for nothing.
          resumption = events[at..].first_where(later => later.move == :resumed(line[0].worker))
          expect resumption?.tick == event.tick
          swapped_out += 1
        }

        running.retain(other => other != worker)
        line.push(Waiter { worker, since: event.tick })
      }
      :resumed(worker) => {
        expect line.remove(0).worker == worker
        expect event.total <= server.frames or running.is_empty()
        running.push(worker)
      }
    }
  }

  expect line.is_empty()
  swapped_out
}

test "a worker is only swapped in from the front, after its wait, and if it fits" (seed: Int) {
  _ = check_events(seed)
}

test "the made-up cases whose events are checked have many swaps" {
  expect List.filled_by(100, seed => check_events(seed)).count(swaps => swaps > 0) > 20
}

test "--swap-after changes nothing if no suspension would last longer" (seed: Int) {
  (text, server) = any_drifting_case_with_swaps(seed, 8, 300)
  (outcome, events) = replay_of(text, timed(Server { ..server, swap_after: none }), :controlled)
  swap_after = max(outcome.longest_suspension, 1)
  expect replay_of(text, timed(Server { ..server, swap_after }), :controlled) == (outcome, events)
}

test "--swap-after changes no figure without control, or with unlimited frames" (seed: Int) {
  (text, server) = any_drifting_case_with_swaps(seed, 8, 300)
  without = Server { ..server, swap_after: none }
  for mode in [Mode.uncontrolled, Mode.unlimited] {
    expect replay_of(text, timed(server), mode) == replay_of(text, timed(without), mode)
  }

  // find takes some of those figures from its replays with control.
  workload = workload_of(text, server.window)
  expected = sweep.trials(workload, without)
  for at, trial in sweep.trials(workload, server) {
    expect trial.peak_total == expected[at].peak_total
    expect trial.greatest_own_loss == expected[at].greatest_own_loss
    expect trial.judged.unlimited == expected[at].judged.unlimited
    expect trial.judged.uncontrolled == expected[at].judged.uncontrolled
  }
}

// No traces here have enough work, reads or swaps to fill this many ticks.
const ages = 1 << 40

// Adds a few pauses that last for ages. Some of them make a worker late.
fn with_long_pauses(text: Str, seed: Int) -> Text {
  var rng = random.new(seed), longer = ""
  for line in text.lines() {
    for word in line.words() {
      longer.add("{word} ")
      if rng.below(if word.ends_with(":") { 3 } else { 30 }) == 0 {
        longer.add("~{ages * rng.between(1, 4)} ")
      }
    }

    longer.add("\n")
  }

  longer
}

test "no worker is kept out by another's pause, and the moves are few however long it is" (
  seed: Int,
) {
  (text, server) = any_drifting_case_with_swaps(seed, 8, 100)
  (outcome, events) = replay_of(with_long_pauses(text, seed), timed(server), :controlled)

  // A tick only counts as suspended if its worker isn't paused.
  for sheet in outcome.timesheets { expect sheet.suspended < ages / 2 }

  // For each access or pause, no worker leaves and returns more than twice.
  steps = outcome.timesheets.sum(sheet => sheet.working + sheet.requests.size)
  expect events.size <= 4 * outcome.timesheets.size * steps
}
