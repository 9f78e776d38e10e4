import random
import server/scenarios { run_command }
import ./fixtures { ledger_of, workload_of }
import ./main { expect_printed, legend, printed, two_workers, with_tool }
import ./sweep { Checkpoint }

test "measure reads a file or standard input" with scenarios {
  expected = printed("""
    worker  accesses  pages  shared  peak set  mean set
    ann            8      3       1         2       1.9
    bob            6      3       1         2       1.8
    """)

  with_tool(() => {
    expect run_command("measure two --window 2") == expected
    expect run_command("measure - --window 2", input: two_workers) == expected
  })
}

// ann's page comes at tick 10, and bob's at 20 takes the only frame while ann is pausing.
test "run compares the two servers, and lists the moves if it's asked to" with scenarios {
  (command, input) = ("run - --frames 1 --read-ticks 10", "ann: 1 ~15 1\nbob: 1 1\n")
  moves = """
    tick  event    worker  its set  total after
      21  suspend  bob           1            1
      37  resume   bob           1            1
    """
  figures = """
                          no control  control
    ticks                         37       48
      useful work                  4        4
      paging wait                 29       39
      idle                         4        5
    work per 1,000 ticks       108.1     83.3
    pages read                     3        4
    peak total of sets             2        1
    suspensions                    0        1
    longest suspension             0       16
    """

  with_tool(() => {
    expect run_command("{command} --events", input: input).stdout.starts_with("{moves}\n\n")
    expect run_command(command, input: input) == printed(figures)
    expect run_command("{command} --check", input: input) == printed(figures)
    expect run_command("run two --frames 9 --events").stdout.starts_with("Nobody was suspended.")
  })
}

fn rate_of(work: Int, ticks: Int) -> Text { work_rate(ledger_of(work, ticks - work, 0)) }

test rate_of {
  0, 5                                    => "0.0"
  1, 5000                                 => "0.20"
  1, 100_000                              => "0.010"
  34, 100_000_000                         => "0.00034"
  996, 10_000_000                         => "0.10"
  996, 1_000_000                          => "1.0"
  145, 1_000_000                          => "0.15"
  995, 1_000_000                          => "1.0"
  1, 1000                                 => "1.0"
  4, 9                                    => "444.4"
  7, 7                                    => "1000.0"
  1, Int.max_value()                      => "0.00000000000000011"
  Int.max_value() / 1000, Int.max_value() => "1.0"
}

test "a rate of any size reads back as the real one, to two significant digits" (seed: Int) {
  var rng = random.new(seed)
  for _ in 0..100 {
    ticks = 1 + rng.below(Int.max_value() >> rng.below(63))
    work = 1 + rng.below(max(ticks >> rng.below(63), 1))
    (whole, some(fraction)) = rate_of(work, ticks).cut('.') else panic("a rate has a point")
    digits = "{whole}{fraction}".to_int() else panic("a rate has nothing else but digits")
    expect digits >= 10 and (digits <= 99 or fraction.size == 1)

    // These are in units of the last place, times the ticks. A rate that was rounded up to a power
    // of ten has lost a place, and so has to be ten times as close.
    real = 1000 * i128(work) * 10.pow(fraction.size)
    error = (i128(digits) * ticks - real).abs()
    expect (if real < 10 * i128(ticks) { 20 } else { 2 }) * error <= ticks
  }
}

test "run shows the rates of a server with a slow disk" with scenarios {
  input = "a: 1 2 3 1 2 3\nb: 1 2 3 1 2 3\n"
  expected = printed("""
                          no control    control
    ticks                  1,200,001  1,000,008
      useful work                 12         12
      paging wait          1,199,989    999,996
      idle                         0          0
    work per 1,000 ticks       0.010      0.012
    pages read                    12         10
    peak total of sets             6          3
    suspensions                    0          1
    longest suspension             0    300,003
    """)

  with_tool(() => {
    expect run_command("run - --frames 3 --read-ticks 100000 --window 3", input: input) == expected
  })
}

test "find shows the rates of a server with a slow disk" with scenarios {
  input = "a: 1 2 1 2 1\n"
  expected = """
    workers  sets    until  ideal  no control             rate  control                rate
    ── thrashing begins ───────────────────────────────────────────────────────────────────
          1     2  100,005  0.050  ░░░░░░░░░░░░░░░░░░░░  0.020  ░░░░░░░░░░░░░░░░░░░░  0.020
    {legend}

    No worker fits. With 1, paging costs 60.0% of the work.
    Work per 1,000 ticks with 1 worker: 0.020 without control, 0.020 with it.
    """

  expect_printed("find - --frames 1 --read-ticks 50000", input, expected)
}

fn loss_shown(undone: Int, ideal: Int, allowed_loss: Percent) -> Text {
  real = ledger_of(ideal - undone, undone, 0)
  judged = Checkpoint { unlimited: ledger_of(ideal, 0, 0), uncontrolled: real, controlled: real }
  trial = Trial {
    workers: 1,
    peak_total: 1,
    judged,
    greatest_own_loss: OwnLoss { worker: 0, loss: judged.loss() },
  }

  text = verdict(workload_of("a: 1"), [trial], 0, allowed_loss)
  text.trim_prefix("No worker fits. With 1, paging costs ").cut('%').0
}

test loss_shown {
  2, 3, 10              => "66.7"
  1, 1, 99              => "100.0"
  201, 2000, 10         => "10.1"
  21, 209, 10           => "10.05"
  1, 2000, 0            => "0.1"
  1, 2001, 0            => "0.05"
  29, 2000, 0           => "1.5"
  1, Int.max_value(), 0 => "0.00000000000000001"
}

test "a loss is rounded to the fewest decimals that read as over the limit" (seed: Int) {
  var rng = random.new(seed)
  for _ in 0..100 {
    (ideal, allowed_loss) = (1 + rng.below(Int.max_value() >> rng.below(63)), rng.below(100))
    borne = Int(i128(ideal) * allowed_loss / 100)
    undone = borne + 1 + rng.below(max((ideal - borne) >> rng.below(63), 1))
    (whole, some(fraction)) =
      loss_shown(undone, ideal, allowed_loss).cut('.') else panic("a loss has a point")

    // This is long division.
    var digits = 100 * i128(undone) / ideal, rest = 100 * i128(undone) % ideal
    var limit = i128(allowed_loss)
    for places in 1..=fraction.size {
      (digits, rest, limit) = (10 * digits + 10 * rest / ideal, 10 * rest % ideal, 10 * limit)
      expect (digits + Int(2 * rest >= ideal) > limit) == (places == fraction.size)
    }

    expect i128.parse("{whole}{fraction}") == digits + Int(2 * rest >= ideal)
    expect not fraction.is_empty()
  }
}

test "find shows a loss with enough decimals to read as over the limit" with scenarios {
  expected = """
    workers  sets  until  ideal  no control             rate  control                rate
    ── thrashing begins ─────────────────────────────────────────────────────────────────
          1     2    251  832.7  ███████████████░░░░░  749.0  ███████████████░░░░░  749.0
    {legend}

    No worker fits. With 1, paging costs 10.05% of the work.
    Work per 1,000 ticks with 1 worker: 749.0 without control, 749.0 with it.
    """

  expect_printed("find - --frames 1 --read-ticks 21", "a: 1 2{" 1".repeat(207)}\n", expected)
}

test "find shows a worker's own loss with enough decimals to read as over the limit"
    with scenarios {
  command = "find - --frames 2 --read-ticks 21"
  input = "bg:{" 0".repeat(60)}\na: 1 2 3{" 1".repeat(206)}\n"
  expected = """
    workers  sets  until  ideal  no control             rate  control                rate
          1     1     81  740.7  ███████████████░░░░░  740.7  ███████████████░░░░░  740.7
          2     3    332  810.2  ███████████████░░░░░  747.0  ███████████████░░░░░  747.0
    {legend}

    No thrashing, up to the 2 workers in the traces.
    But with 2 workers, paging costs a 10.05% of its own work.
    Work per 1,000 ticks with 2 workers: 747.0 without control, 747.0 with it.
    """

  expect_printed(command, input, expected)
}
