// Compares the program with the plain version in plain/, on traces that are too long for the model.
import random
import ./fixtures { checked_server, workload_of }
import ./generators { any_drifting_case, any_drifting_case_with_swaps }
import ./machine { Event, Mode, Outcome, Server }
import ./plain/fixtures as plain_fixtures
import ./plain/machine as plain_machine
import ./plain/working_set as plain_working_set
import ./sample
import ./sweep
import ./tracker

fn expect_same_replays(text: Str, server: Server) {
  (workload, plain) = (workload_of(text, server.window), plain_fixtures.workload_of(text))
  (count, timed) = (plain.traces.size, Server { ..server, is_timed: true })
  for mode in Mode.all {
    var events = List<Event>(), expected = List<Event>()
    outcome = plain_machine.replay(plain, count, timed, mode, none, event => expected.push(event))
    expect machine.replay(workload, count, timed, mode, none, event => events.push(event))
      == outcome
    expect events == expected

    // Nothing else depends on whether it's timed.
    events.clear()
    expect machine.replay(workload, count, server, mode, none, event => events.push(event))
      == Outcome { ..outcome, timesheets: [] }
    expect events == expected
  }

  for at, trace in workload.traces {
    expect tracker.measure(trace.history).mean
      == plain_working_set.measure(plain.traces[at], server.window).mean
    expect tracker.measure(trace.history).peak
      == plain_working_set.measure(plain.traces[at], server.window).peak
  }
}

fn expect_same_trials(text: Str, server: Server) {
  plain = plain_fixtures.workload_of(text)
  trials = sweep.trials(workload_of(text, server.window), server)
  expect trials.size == plain.traces.size
  for at, trial in trials {
    unlimited = plain_machine.replay(plain, at + 1, server, :unlimited, none, _ => {})
    uncontrolled = unlimited.finishes.map(finish => {
      plain_machine
        .replay(plain, at + 1, server, :uncontrolled, finish.ticks.now, _ => {})
        .snapshot(finish.worker)
    })

    controlled = unlimited.finishes.map(finish => {
      plain_machine
        .replay(plain, at + 1, server, :controlled, finish.ticks.now, _ => {})
        .snapshot(finish.worker)
    })

    expect trial.workers == at + 1 and trial.peak_total == unlimited.peak_total
    expect trial == sweep.judge(unlimited, uncontrolled, controlled)
  }
}

test "a few workers with long traces are replayed as the plain version does" (seed: Int) {
  (text, server) = any_drifting_case(seed, 8, 1500)
  expect_same_replays(text, server)
}

test "many workers with short traces are replayed as the plain version does" (seed: Int) {
  (text, server) = any_drifting_case(seed, 300, 30)
  expect_same_replays(text, server)
}

test "every trial is the plain version's" (seed: Int) {
  (text, server) = any_drifting_case(seed, 8, 400)
  expect_same_trials(text, server)
}

test "a few workers with long traces are swapped as the plain version does" (seed: Int) {
  (text, server) = any_drifting_case_with_swaps(seed, 8, 1000)
  expect_same_replays(text, server)
}

test "many workers with short traces are swapped as the plain version does" (seed: Int) {
  (text, server) = any_drifting_case_with_swaps(seed, 100, 30)
  expect_same_replays(text, server)
}

test "every trial with swaps is the plain version's" (seed: Int) {
  (text, server) = any_drifting_case_with_swaps(seed, 6, 300)
  expect_same_trials(text, server)
}

test "a sale is replayed as the plain version does" {
  var text = ""
  for number in 1..=6 {
    sample.write_worker(number, 8000, 1, line => text.add(line.utf8_lossy()))
  }

  server = checked_server(frames: each(100, 300), read_ticks: 100, quantum: 100, window: 2000)
  expect_same_replays(text, server)
  expect_same_trials(text, server)
  expect_same_replays(text, Server { ..server, swap_after: 20_000 })
}

test "a page may be used again after more accesses than a code or a mark can count" {
  text = "a: 1 s1 2 3{" 4 5 s2".repeat(16_400)} 3 6{" 4".repeat(70_000)} 7 s3 2 s1 1 3\n"
    + "b: 1 ~30000 2 ~30000 3 s1 ~30000 4 ~30000 1"
  window = each(40_000, 100_000)
  expect_same_replays(
    text,
    checked_server(frames: each(7, 10), read_ticks: 3, quantum: 1 << 40, window: window),
  )
}

test "a replay may have more shared pages than codes can number, and long page names" {
  var rng = random.new(1), text = ""
  for worker in 0..2 {
    text.add("\nw{worker}:")
    for _ in 0..5000 {
      text.add(" s{16_300 + rng.below(200)} s{1_000_000 + rng.below(9000)} {rng.below(1 << 20)}")
    }
  }

  expect_same_replays(
    text,
    checked_server(frames: each(40, 3000), read_ticks: 2, quantum: 9, window: 2500),
  )
}

test "reads and pauses near the clock's end are replayed as the plain version does" {
  late = Int.max_value() - 400
  server =
    checked_server(frames: 2, read_ticks: 10, quantum: Int.max_value(), window: Int.max_value())
  expect_same_replays("a: ~{late} 1 s1 2 s2 1 s1\nb: s1 1 ~{late} s1 s2 1", server)

  // With one frame, the third read would end after the deadline and the clock too.
  slow = Server { ..server, frames: 1, read_ticks: Int.max_value() / 2 - 9 }
  expect_same_trials("a: s1 s2 s1\nb: s2 s1 s2", slow)
}

test "swaps that are due near the clock's end, or after it, are the plain version's" {
  late = Int.max_value() - 400
  swap_after = each(late - 100, late + 200, Int.max_value())
  server = checked_server(frames: 3, read_ticks: 2, quantum: 2, window: 4, swap_after: swap_after)
  expect_same_replays("a: 1 2 1 2 ~{late} 1 2\nb: 1 2 1 2 ~5 1", server)
}
