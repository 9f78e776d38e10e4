import random
import ./fixtures { ledger_of, workload_of }

fn fit(text: Str, frames: Int, allowed_loss: Percent = 25) -> Int {
  server = Server { frames, read_ticks: 10, quantum: 2, window: 20 }
  workers_that_fit(trials(workload_of(text, server.window), server), allowed_loss)
}

// Returns five workers that each loop over these pages.
fn loopers(pages: Str) -> Text {
  List.filled_by(5, worker => "w{worker}:{" {pages} ~30".repeat(40)}").join("\n")
}

test "with no loss allowed, as many workers fit as have room for their loops" {
  frames = each(1..=16)
  expect fit(loopers("1 2 3"), frames, 0) == frames / 3
}

test "more workers fit when they share pages" { expect fit(loopers("s1 s2 3"), 6, 0) == 4 }

test "first reads and pauses aren't thrashing, however little work gets done" {
  expect fit("a: 1 2 3 4 5 6\nb: ~9000 1 2 3", 1, 0) == 2
}

test "a loss of exactly the allowed share still fits" {
  // With one frame, the last of the four accesses is late.
  expect fit("a: 1 2 2 ~7 1", 1, 25) == 1
  expect fit("a: 1 2 2 ~7 1", 1, 24) == 0
}

test "the first number that thrashes decides, even if a later worker hides it" {
  expect fit("a:{" 1 2".repeat(20)}\nb: ~90000 1", 1) == 0

  // b keeps the processor busy while a waits for the disk, so the second row would fit.
  server = Server { frames: 2, read_ticks: 10, quantum: 2, window: 20 }
  all = trials(workload_of("a:{" 1 2 3".repeat(20)}\nb:{" 1".repeat(2000)}", 20), server)
  expect workers_that_fit(all, 25) == 0 and workers_that_fit(all[1..], 25) == 1
}

test "a late or long trace doesn't hide the thrashing of the workers after it" {
  expect fit("late: ~50000000 1\n{loopers("1 2 3")}", 6) == 3
  expect fit("long:{" 1 2 3 ~30".repeat(2000)}\n{loopers("1 2 3")}", 6) == 2
}

fn checkpoint_at(tick: Int, ideal: Int, real: Int) -> Checkpoint {
  ticks = ledger_of(real, tick - real, 0)
  Checkpoint {
    unlimited: ledger_of(ideal, 0, tick - ideal),
    uncontrolled: ticks,
    controlled: ticks,
  }
}

test "losses and ideal rates that are too close for a float aren't ties" {
  n = 1 << 60
  first = checkpoint_at(2 * n, n, n - 1)
  expect worst_of([first, checkpoint_at(2 * n + 1, n + 1, n)]) == first

  faster = checkpoint_at(2 * n, 1, 1)
  expect worst_of([faster, checkpoint_at(4 * n + 1, 2, 2)]) == faster
}

test "nor are own losses, and a real tie goes to the file's order" {
  n = 1 << 60
  (less, more) = (Loss { real: n, ideal: n + 1 }, Loss { real: n - 1, ideal: n })
  expect greatest_of([OwnLoss { worker: 0, loss: less }, OwnLoss { worker: 1, loss: more }]).worker
    == 1

  tied = [2, 0, 1].map(worker => OwnLoss {
    worker,
    loss: Loss { real: worker + 1, ideal: 3 * (worker + 1) },
  })

  expect greatest_of(tied).worker == 0
}

// Every number of frames is tried, so each skip is tried on both sides of where it begins.
test "a replay that's skipped would have come out the same" {
  var rng = random.new(each(0..4)), roomy = 0, unsuspended = 0, unskipped = 0
  for _ in 0..40 {
    var text = ""
    for worker in 0..rng.between(1, 4) {
      text.add("\nw{worker}: 0")
      for _ in 0..rng.below(25) {
        text.add(" {["", "", "s", "~"][rng.below(4)]}{rng.below(4)}")
      }
    }

    (read_ticks, quantum, window) = (rng.between(1, 5), rng.between(1, 5), rng.between(1, 10))
    workload = workload_of(text, window)
    (workers, pages) = (workload.traces.size, page_count(workload.traces))
    for frames in 1..=pages + 1 {
      server = Server { frames, read_ticks, quantum, window }
      trial = Trial.in_full(workload, workers, server)
      expect Trial.new(workload, workers, server) == trial
      roomy += Int(frames >= pages)
      unsuspended += Int(trial.peak_total <= frames < pages)
      unskipped += Int(trial.judged.controlled != trial.judged.uncontrolled)
    }
  }

  expect roomy > 20 and unsuspended > 20 and unskipped > 20
}
