import random
import ./fixtures { checked_server, outcome_of, workload_of }
import ./generators { any_short_traces }
import ./tracker

// Returns the ticks of work, paging wait and idleness.
fn Outcome.split(self) -> (Int, Int, Int) { (@ticks.work, @ticks.paging, @ticks.idle) }

test "a lone worker waits for each first read, and idles through each pause but a last one" {
  expect outcome_of("a: ~3 1 1 ~4 2 1 ~50", checked_server(2)).split() == (4, 20, 7)
}

test "one worker's read overlaps another's work" {
  // a's page comes at tick 10 and b's at 20, and a works for 4 of the ticks between.
  expect outcome_of("a: 1 1 1 1\nb: 1", checked_server(2)).split() == (5, 16, 0)
}

test "a shared page is read once" {
  outcome = outcome_of("a: s1\nb: s1\nc: s1", checked_server(1))
  expect outcome.split() == (3, 10, 0) and outcome.reads == 1
}

test "workers that keep taking each other's only frame still finish" {
  mode = each(Mode.all)
  expect outcome_of("a: 1 2 1\nb: 1 2 1\nc: 1 2 1", checked_server(1, 1), mode).ticks.work == 9
}

test "the controller saves two workers that only fit one at a time" {
  loops = " 1 2 3".repeat(50)
  text = "a:{loops}\nb:{loops}"
  expect outcome_of(text, checked_server(4)).reads == 300
  expect outcome_of(text, checked_server(4), :unlimited).reads == 6

  // Each worker reads its first two pages again, once.
  expect outcome_of(text, checked_server(4), :controlled).reads == 10
}

test "a long wait takes no time to simulate, and one that overflows the clock is refused" {
  last = Int.max_value()
  expect outcome_of("a: ~{last - 11} 1", checked_server(1)).ticks.now == last
  expect outcome_of("a: ~{last - 10} 1", checked_server(1)) fails ledger.ClockOverflow {}
  expect outcome_of("a: 1 ~{last} 1", checked_server(1)) fails ledger.ClockOverflow {}
  expect outcome_of("a: 1", checked_server(1, last)) fails ledger.ClockOverflow {}
}

test "the peak total counts the page of a worker's last access" {
  expect outcome_of("a: 1 2 3", checked_server(5), each(Mode.all)).peak_total == 3
}

// This uses no model of the server, so it can't share a mistake with one.
test "the peak total is from the largest measured set to the sum of them all" (seed: Int) {
  var rng = random.new(seed)
  text = any_short_traces(edit rng, 20, 8)
  server = checked_server(rng.between(1, 20), rng.between(1, 5), window: rng.between(1, 20))
  peaks =
    workload_of(text, server.window).traces.map(trace => Int(tracker.measure(trace.history).peak))
  largest = peaks.max() else panic("there's a worker")
  for mode in Mode.all {
    // Control holds several workers' total down to the frames.
    least = if mode is :controlled and peaks.size > 1 {
      min(largest, server.frames)
    } else {
      largest
    }

    expect least <= outcome_of(text, server, mode).peak_total <= peaks.sum()
  }
}
