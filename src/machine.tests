import random
import ./fixtures { workload_of }
import ./tracker

pub fn server_with(frames: FrameCount, read_ticks: ReadTicks = 10, window: Window = 100) -> Server {
  Server { frames, read_ticks, quantum: 2, window }
}

pub fn outcome_of(text: Str, server: Server, mode: Mode = :uncontrolled) -> Outcome {
  workload = workload_of(text, server.window)
  replay(workload, workload.traces.size, server, mode, none, _ => {})
}

// Returns the ticks of work, paging wait and idleness.
fn Outcome.split(self) -> (Int, Int, Int) { (@ticks.work, @ticks.paging, @ticks.idle) }

test "a lone worker waits for each first read, and idles through each pause but a last one" {
  expect outcome_of("a: ~3 1 1 ~4 2 1 ~50", server_with(2)).split() == (4, 20, 7)
}

test "one worker's read overlaps another's work" {
  // a's page comes at tick 10 and b's at 20, and a works for 4 of the ticks between.
  expect outcome_of("a: 1 1 1 1\nb: 1", server_with(2)).split() == (5, 16, 0)
}

test "a shared page is read once" {
  outcome = outcome_of("a: s1\nb: s1\nc: s1", server_with(1))
  expect outcome.split() == (3, 10, 0) and outcome.reads == 1
}

test "workers that keep taking each other's only frame still finish" {
  mode = each(Mode.all)
  expect outcome_of("a: 1 2 1\nb: 1 2 1\nc: 1 2 1", server_with(1, 1), mode).ticks.work == 9
}

test "the controller saves two workers that only fit one at a time" {
  loops = " 1 2 3".repeat(50)
  text = "a:{loops}\nb:{loops}"
  expect outcome_of(text, server_with(4)).reads == 300
  expect outcome_of(text, server_with(4), :unlimited).reads == 6

  // Each worker reads its first two pages again, once.
  expect outcome_of(text, server_with(4), :controlled).reads == 10
}

test "a long wait takes no time to simulate, and one that overflows the clock is refused" {
  last = Int.max_value()
  expect outcome_of("a: ~{last - 11} 1", server_with(1)).ticks.now == last
  expect outcome_of("a: ~{last - 10} 1", server_with(1)) fails ledger.ClockOverflow {}
  expect outcome_of("a: 1 ~{last} 1", server_with(1)) fails ledger.ClockOverflow {}
  expect outcome_of("a: 1", server_with(1, last)) fails ledger.ClockOverflow {}
}

test "the peak total counts the page of a worker's last access" {
  expect outcome_of("a: 1 2 3", server_with(5), each(Mode.all)).peak_total == 3
}

// This uses no model of the server, so it can't share a mistake with one.
test "the peak total is from the largest measured set to the sum of them all" (seed: Int) {
  var rng = random.new(seed), text = ""
  for worker in 0..rng.between(1, 4) {
    text.add("\nw{worker}: 0")
    for _ in 0..rng.below(20) {
      text.add(" {["", "", "s", "~"][rng.below(4)]}{rng.below(8)}")
    }
  }

  server = server_with(rng.between(1, 20), rng.between(1, 5), rng.between(1, 20))
  peaks =
    workload_of(text, server.window).traces.map(trace => Int(tracker.measure(trace.history).peak))
  largest = peaks.max() else panic("there's a worker")
  for mode in Mode.all {
    // Control holds several workers' total down to the frames.
    least = if mode is :controlled and peaks.size > 1 {
      min(largest, server.frames)
    } else {
      largest
    }

    expect least <= outcome_of(text, server, mode).peak_total <= peaks.sum()
  }
}

fn moves_of(text: Str, server: Server) -> List<(Int, Move)> {
  workload = workload_of(text, server.window)
  var moves = List<(Int, Move)>()
  _ = replay(workload, workload.traces.size, server, :controlled, none, event => {
    moves.push((event.tick, event.move))
  })

  moves
}

test "a worker whose page comes just as it's swapped in joins the line once" {
  // b's second page comes at tick 20.
  text = "a: 2 3 3 3 0 ~4 s1 2 1 s3 1 2 3 s0\nb: s0 0 s0 0 ~3 s0 s0 s0 0 0 s0"
  server = Server { frames: 2, read_ticks: 5, quantum: 4, window: 10, swap_after: 4 }
  expect moves_of(text, server)[..3]
    == [(16, :suspended(1)), (20, :suspended(0)), (20, :resumed(1))]
  expect outcome_of(text, server, :controlled).ticks.work == 23
}

test "a swap suspends as many workers as it takes for the waiting one to fit" {
  // c's third page is one too many. It needs the frames of both a and b, but not d's.
  text = "a: 1 ~900 1\nb: 1 ~900 1\nd: ~50 1 ~900 1\nc: 1 2 3 3"
  server = Server { ..server_with(4, 1), swap_after: 100 }
  expect moves_of(text, server)[..4]
    == [(8, :suspended(3)), (108, :suspended(0)), (108, :suspended(1)), (108, :resumed(3))]
}

test "a paused worker only holds up a swap while every suspended one is paused" {
  // d is swapped in during its pause, which ends at tick 1004. c is due from tick 124, and would
  // fit beside b but not d. c's own pause begins at tick 14.
  (pause, tick) = each((20, 124), (400, 414), (2000, 1006))
  text = "a: ~20 1 2 ~5000 1\nb: ~30 1 ~5000 1\nc: ~10 1 2 ~{pause} 2\nd: 1 2 ~1000 2 2"
  moves = moves_of(text, Server { ..server_with(3, 1), swap_after: 100 })
  expect moves[..2] == [(14, :suspended(3)), (24, :suspended(2))]
  expect moves[2..4] == [(114, :suspended(0)), (114, :resumed(3))]
  expect moves[4..7] == [(tick, :suspended(1)), (tick, :suspended(3)), (tick, :resumed(2))]
}
