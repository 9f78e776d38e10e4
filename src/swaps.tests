// The rules that swaps must keep. These use no model, so they can't share a mistake with one.
import random
import ./agreement { any_case_with_swaps }
import ./fixtures { workload_of }
import ./machine { Event, Mode, Outcome, Server }
import ./sweep

fn replay(text: Str, server: Server, mode: Mode = :controlled) -> (Outcome, List<Event>) {
  (workload, timed) = (workload_of(text, server.window), Server { ..server, is_timed: true })
  var events = List<Event>()
  outcome =
    machine.replay(workload, workload.traces.size, timed, mode, none, event => events.push(event))
  (outcome, events)
}

data Waiter { worker: Int, since: Int }

// Follows a replay's events, and returns how many workers were swapped out. Only a swap suspends a
// worker that's alone or isn't the newest.
fn check_events(seed: Int) -> Int {
  (text, server) = any_case_with_swaps(seed, 8, 300)
  limit = server.swap_after else panic("the case has swaps")
  (outcome, events) = replay(text, server)
  var running = List.filled_by(outcome.timesheets.size, worker => Int(worker))
  var line = List<Waiter>(), swapped_out = 0
  for at, event in events {
    running.retain(worker => outcome.timesheets[worker].finish > event.tick)
    match event.move {
      :suspended(worker) => {
        if running.size == 1 or running.last() != worker {
          expect event.tick - line[0].since >= limit

          // It isn't suspended for nothing.
          resumption = events[at..].first_where(later => later.move == :resumed(line[0].worker))
          expect resumption?.tick == event.tick
          swapped_out += 1
        }

        running.retain(other => other != worker)
        line.push(Waiter { worker, since: event.tick })
      }
      :resumed(worker) => {
        expect line.remove(0).worker == worker
        expect event.total <= server.frames or running.is_empty()
        running.push(worker)
      }
    }
  }

  expect line.is_empty()
  swapped_out
}

test "a worker is only swapped in from the front, after its wait, and if it fits" (seed: Int) {
  _ = check_events(seed)
}

test "those cases have many swaps" {
  expect List.filled_by(100, seed => check_events(seed)).count(swaps => swaps > 0) > 20
}

test "the option changes nothing if no suspension would last longer" (seed: Int) {
  (text, server) = any_case_with_swaps(seed, 8, 300)
  (outcome, events) = replay(text, Server { ..server, swap_after: none })
  swap_after = max(outcome.longest_suspension, 1)
  expect replay(text, Server { ..server, swap_after }) == (outcome, events)
}

test "nor does it change a figure without control, or with unlimited frames" (seed: Int) {
  (text, server) = any_case_with_swaps(seed, 8, 300)
  without = Server { ..server, swap_after: none }
  for mode in [Mode.uncontrolled, Mode.unlimited] {
    expect replay(text, server, mode) == replay(text, without, mode)
  }

  // find takes some of those figures from its replays with control.
  workload = workload_of(text, server.window)
  expected = sweep.trials(workload, without)
  for at, trial in sweep.trials(workload, server) {
    expect trial.peak_total == expected[at].peak_total
    expect trial.worst_off == expected[at].worst_off
    expect trial.judged.unlimited == expected[at].judged.unlimited
    expect trial.judged.uncontrolled == expected[at].judged.uncontrolled
  }
}

// No traces here have enough work, reads or swaps to fill this many ticks.
const ages = 1 << 40

// Adds a few pauses that last for ages. Some of them make a worker late.
fn with_long_pauses(text: Str, seed: Int) -> Text {
  var rng = random.new(seed), longer = ""
  for line in text.lines() {
    for word in line.words() {
      longer.add("{word} ")
      if rng.below(if word.ends_with(":") { 3 } else { 30 }) == 0 {
        longer.add("~{ages * rng.between(1, 4)} ")
      }
    }

    longer.add("\n")
  }

  longer
}

test "no worker is kept out by another's pause, and the moves are few however long it is" (
  seed: Int,
) {
  (text, server) = any_case_with_swaps(seed, 8, 100)
  (outcome, events) = replay(with_long_pauses(text, seed), server)

  // A tick only counts as suspended if its worker isn't paused.
  for sheet in outcome.timesheets { expect sheet.suspended < ages / 2 }

  // For each access or pause, no worker leaves and returns more than twice.
  steps = outcome.timesheets.sum(sheet => sheet.working + sheet.requests.size)
  expect events.size <= 4 * outcome.timesheets.size * steps
}
