import random
import server/scenarios { run_command, write_file }
import ./fixtures { checked_server, ledger_of, workload_of }
import ./generators { any_short_traces }
import ./main { expect_printed, legend, printed, with_tool }

fn fit(text: Str, frames: Int, allowed_loss: Percent = 25) -> Int {
  server = checked_server(frames, read_ticks: 10, quantum: 2, window: 20)
  workers_that_fit(trials(workload_of(text, server.window), server), allowed_loss)
}

// Returns five workers that each loop over these pages.
fn loopers(pages: Str) -> Text {
  List.filled_by(5, worker => "w{worker}:{" {pages} ~30".repeat(40)}").join("\n")
}

test "with no loss allowed, as many workers fit as have room for their loops" {
  frames = each(1..=16)
  expect fit(loopers("1 2 3"), frames, 0) == frames / 3
}

test "more workers fit when they share pages" { expect fit(loopers("s1 s2 3"), 6, 0) == 4 }

test "first reads and pauses aren't thrashing, however little work gets done" {
  expect fit("a: 1 2 3 4 5 6\nb: ~9000 1 2 3", 1, 0) == 2
}

test "a loss of exactly the allowed share still fits" {
  // With one frame, the last of the four accesses is late.
  expect fit("a: 1 2 2 ~7 1", 1, 25) == 1
  expect fit("a: 1 2 2 ~7 1", 1, 24) == 0
}

test "the first number that thrashes decides, even if a later worker hides it" {
  expect fit("a:{" 1 2".repeat(20)}\nb: ~90000 1", 1) == 0

  // b keeps the processor busy while a waits for the disk, so the second row would fit.
  server = checked_server(frames: 2, read_ticks: 10, quantum: 2, window: 20)
  all = trials(workload_of("a:{" 1 2 3".repeat(20)}\nb:{" 1".repeat(2000)}", 20), server)
  expect workers_that_fit(all, 25) == 0 and workers_that_fit(all[1..], 25) == 1
}

test "a late or long trace doesn't hide the thrashing of the workers after it" {
  expect fit("late: ~50000000 1\n{loopers("1 2 3")}", 6) == 3
  expect fit("long:{" 1 2 3 ~30".repeat(2000)}\n{loopers("1 2 3")}", 6) == 2
}

fn checkpoint_at(tick: Int, ideal: Int, real: Int) -> Checkpoint {
  ticks = ledger_of(real, tick - real, 0)
  Checkpoint {
    unlimited: ledger_of(ideal, 0, tick - ideal),
    uncontrolled: ticks,
    controlled: ticks,
  }
}

test "losses and ideal rates that are too close for a float aren't ties" {
  n = 1 << 60
  first = checkpoint_at(2 * n, n, n - 1)
  expect checkpoint_to_judge([first, checkpoint_at(2 * n + 1, n + 1, n)]) == first

  faster = checkpoint_at(2 * n, 1, 1)
  expect checkpoint_to_judge([faster, checkpoint_at(4 * n + 1, 2, 2)]) == faster
}

test "own losses are compared exactly, and a real tie goes to the file's order" {
  n = 1 << 60
  (less, more) = (Loss { real: n, ideal: n + 1 }, Loss { real: n - 1, ideal: n })
  expect greatest_own_loss([
    OwnLoss { worker: 0, loss: less },
    OwnLoss { worker: 1, loss: more },
  ]).worker == 1

  tied = [2, 0, 1].map(worker => OwnLoss {
    worker,
    loss: Loss { real: worker + 1, ideal: 3 * (worker + 1) },
  })

  expect greatest_own_loss(tied).worker == 0
}

// Every number of frames is tried, so each skip is tried on both sides of where it begins.
test "a replay that's skipped would have come out the same" {
  var rng = random.new(each(0..4)), roomy = 0, unsuspended = 0, unskipped = 0
  for _ in 0..40 {
    text = any_short_traces(edit rng, 25, 4)
    (read_ticks, quantum, window) = (rng.between(1, 5), rng.between(1, 5), rng.between(1, 10))
    workload = workload_of(text, window)
    (workers, pages) = (workload.traces.size, page_count(workload.traces))
    for frames in 1..=pages + 1 {
      server = checked_server(frames, read_ticks, quantum, window)
      trial = Trial.in_full(workload, workers, server)
      expect Trial.new(workload, workers, server) == trial
      roomy += Int(frames >= pages)
      unsuspended += Int(trial.peak_total <= frames < pages)
      unskipped += Int(trial.judged.controlled != trial.judged.uncontrolled)
    }
  }

  expect roomy > 20 and unsuspended > 20 and unskipped > 20
}

fn verdict(command: Str) -> Text { run_command(command).stdout.lines().last_items(2)[0] }

test "find says how many workers fit" with scenarios {
  loops = " 1 2 3 ~30".repeat(40)
  with_tool(() => {
    write_file("loops", "a:{loops}\nb:{loops}\nc:{loops}")
    expect verdict("find loops --read-ticks 10 --frames 2").starts_with("No worker fits. With 1, ")
    expect verdict("find loops --read-ticks 10 --frames 6")
      .starts_with("The server bears 2 workers. With 3, ")
    expect verdict("find loops --read-ticks 10 --frames 6 --loss 99")
      == "No thrashing, up to the 3 workers in the traces."
  })
}

test "find charts the trials, and marks where thrashing begins" with scenarios {
  loops = " 1 2 3 ~30".repeat(40)
  with_tool(() => {
    expect run_command(
      "find - --read-ticks 10 --frames 6",
      input: "a:{loops}\nb:{loops}\nc:{loops}",
    )
      == printed("""
        workers  sets  until  ideal  no control             rate  control                rate
              1     3  1,320   90.9  ██··················   90.9  ██··················   90.9
              2     6  1,348  178.0  ████················  178.0  ████················  178.0
        ── thrashing begins ─────────────────────────────────────────────────────────────────
              3     9  1,378  261.2  ███░░░░░░░░░░░░░░░··  141.5  ███░░···············  172.7
        {legend}

        The server bears 2 workers. With 3, paging costs 45.8% of the work.
        Work per 1,000 ticks with 3 workers: 141.5 without control, 172.7 with it.
        """)
    expect not run_command("find two --frames 9").stdout.contains("thrashing begins")
  })
}

const four_loops = " 1 2 3 1 2 3 1 2 3 1 2 3"

test "find gives the tick at which each row is judged" with scenarios {
  input = "a:{four_loops}\nb:{four_loops}\n"
  expected = """
    workers  sets  until  ideal  no control             rate  control                rate
          1     3     27  444.4  █████████░░░░░░░░░░░  444.4  █████████░░░░░░░░░░░  444.4
    ── thrashing begins ─────────────────────────────────────────────────────────────────
          2     6     45  533.3  ████░░░░░░░░░░░░░░░░  177.8  ████░░░░░░░░░░░░░░░░  222.2
    {legend}

    The server bears 1 worker. With 2, paging costs 66.7% of the work.
    Work per 1,000 ticks with 2 workers: 177.8 without control, 222.2 with it.
    """

  expect_printed("find - --frames 4 --read-ticks 5 --quantum 2 --window 3", input, expected)
}

test "find sees thrashing that's over before a late worker comes" with scenarios {
  input = "late: ~5000 1\na:{four_loops}\nb:{four_loops}\n"
  expected = """
    workers  sets  until  ideal  no control             rate  control                rate
          1     1  5,006   0.20  ····················   0.20  ····················   0.20
          2     3     27  444.4  █████████░░░░░░░░░░░  444.4  █████████░░░░░░░░░░░  444.4
    ── thrashing begins ─────────────────────────────────────────────────────────────────
          3     6     45  533.3  ████░░░░░░░░░░░░░░░░  177.8  ████░░░░░░░░░░░░░░░░  222.2
    {legend}

    The server bears 2 workers. With 3, paging costs 66.7% of the work.
    Work per 1,000 ticks with 3 workers: 177.8 without control, 222.2 with it.
    """

  expect_printed("find - --frames 4 --read-ticks 5 --quantum 2 --window 3", input, expected)
}

test "find sees thrashing that a long trace would have made up for" with scenarios {
  input = "a:{" 1 2 3".repeat(100)}\nb:{four_loops}\n"
  expected = """
    workers  sets  until  ideal  no control             rate  control                rate
          1     3    315  952.4  ███████████████████░  952.4  ███████████████████░  952.4
    ── thrashing begins ─────────────────────────────────────────────────────────────────
          2     6     49  571.4  ████░░░░░░░░░░░░░░░░  183.7  ███████░░░░░░░░░░░░░  367.3
    {legend}

    The server bears 1 worker. With 2, paging costs 67.9% of the work.
    Work per 1,000 ticks with 2 workers: 183.7 without control, 367.3 with it.
    """

  expect_printed(
    "find - --frames 3 --read-ticks 5 --quantum 2 --window 3 --loss 40",
    input,
    expected,
  )
}

test "find judges equal losses at the highest ideal rate" with scenarios {
  input = "a: 1 1 1 1 1 1 1 1\nb: ~1000 1\n"
  expected = """
    workers  sets  until  ideal  no control             rate  control                rate
          1     1     10  800.0  ████████████████░░░░  800.0  ████████████████░░░░  800.0
          2     1     10  800.0  ████████████████░░░░  800.0  ████████████████░░░░  800.0
    {legend}

    No thrashing, up to the 2 workers in the traces.
    Work per 1,000 ticks with 2 workers: 800.0 without control, 800.0 with it.
    """

  expect_printed("find - --frames 10 --read-ticks 2", input, expected)
}

test "find judges equal losses and ideal rates at the latest tick" with scenarios {
  input = "a: 1\nb: ~3 1\n"
  expected = """
    workers  sets  until  ideal  no control             rate  control                rate
          1     1      3  333.3  ███████░░░░░░░░░░░░░  333.3  ███████░░░░░░░░░░░░░  333.3
          2     1      6  333.3  ███████░░░░░░░░░░░░░  333.3  ███████░░░░░░░░░░░░░  333.3
    {legend}

    No thrashing, up to the 2 workers in the traces.
    Work per 1,000 ticks with 2 workers: 333.3 without control, 333.3 with it.
    """

  expect_printed("find - --frames 1 --read-ticks 2", input, expected)
}

test "find names a worker whose thrashing a busy one hides" with scenarios {
  input = "bg:{" 0".repeat(200)}\na:{four_loops}\nb:{four_loops}\n"
  expected = """
    workers  sets  until  ideal  no control             rate  control                rate
          1     1    205  975.6  ████████████████████  975.6  ████████████████████  975.6
          2     4    217  977.0  ████████████████████  977.0  ████████████████████  977.0
          3     7    229  978.2  ████████████████████  978.2  ████████████████████  978.2
    {legend}

    No thrashing, up to the 3 workers in the traces.
    But with 3 workers, paging costs a 58.3% of its own work.
    Work per 1,000 ticks with 3 workers: 978.2 without control, 978.2 with it.
    """

  expect_printed("find - --frames 5 --read-ticks 5 --quantum 2 --window 3", input, expected)
}

test "find names a worker that loses too much, even if a later row thrashes" with scenarios {
  command = "find - --frames 4 --read-ticks 3 --quantum 2 --window 3 --loss 25"
  input = "a: 2 1 3 1 1 3 2 3\nb: 2 3 3 3 2 3 3\nc: 2 2 2 3 3 3 1\nd: 3 2 3 1 1 3 1 1 2 2\n"
  expected = """
    workers  sets  until  ideal  no control             rate  control                rate
          1     3     17  470.6  █████████░░░░░░░░░░░  470.6  █████████░░░░░░░░░░░  470.6
          2     5     24  625.0  ███████████░░░░░░░░░  541.7  ███████████░░░░░░░░░  541.7
          3     6     30  700.0  ████████████░░░░░░░░  600.0  ███████████░░░░░░░░░  533.3
    ── thrashing begins ─────────────────────────────────────────────────────────────────
          4     7     43  744.2  ██████████░░░░░░░░░░  488.4  █████████░░░░░░░░░░░  465.1
    {legend}

    The server bears 3 workers. With 4, paging costs 34.4% of the work.
    But with 3 workers, paging costs b 42.9% of its own work.
    Work per 1,000 ticks with 4 workers: 488.4 without control, 465.1 with it.
    """

  expect_printed(command, input, expected)
}
