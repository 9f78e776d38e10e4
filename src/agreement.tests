// Compares the program with the plain version in plain/, on traces that are too long for the model.
import random
import ./fixtures { workload_of }
import ./machine { Event, Mode, Server }
import ./plain/fixtures as plain_fixtures
import ./plain/machine as plain_machine
import ./plain/working_set as plain_working_set
import ./sample
import ./sweep
import ./tracker

fn expect_same_replays(text: Str, server: Server) {
  (workload, plain) = (workload_of(text, server.window), plain_fixtures.workload_of(text))
  count = plain.traces.size
  for mode in Mode.all {
    var events = List<Event>(), expected = List<Event>()
    expect machine.replay(workload, count, server, mode, none, event => events.push(event))
      == plain_machine.replay(plain, count, server, mode, none, event => expected.push(event))
    expect events == expected
  }

  for at, trace in workload.traces {
    expect tracker.measure(trace.history).mean
      == plain_working_set.measure(plain.traces[at], server.window).mean
    expect tracker.measure(trace.history).peak
      == plain_working_set.measure(plain.traces[at], server.window).peak
  }
}

fn expect_same_trials(text: Str, server: Server) {
  plain = plain_fixtures.workload_of(text)
  trials = sweep.trials(workload_of(text, server.window), server)
  expect trials.size == plain.traces.size
  for at, trial in trials {
    unlimited = plain_machine.replay(plain, at + 1, server, :unlimited, none, _ => {})
    deadline = unlimited.ticks.now
    expect trial.workers == at + 1 and trial.unlimited == unlimited
    expect trial.uncontrolled
      == plain_machine.replay(plain, at + 1, server, :uncontrolled, deadline, _ => {}).ticks
    expect trial.controlled
      == plain_machine.replay(plain, at + 1, server, :controlled, deadline, _ => {}).ticks
  }
}

// Returns a number from 1 to `most`, which is as likely to have few digits as many.
fn any_size(edit rng: random.Rng, most: Int) -> Int {
  1 + rng.below(max(most >> rng.below(u64(most).bit_width()), 1))
}

// Makes up workers whose pages drift along, and a server whose frames they may or may not fit.
fn any_case(seed: Int, most_workers: Int, most_accesses: Int) -> (Text, Server) {
  var rng = random.new(seed), text = ""
  workers = any_size(edit rng, most_workers)
  (pages, shared_pages) = (any_size(edit rng, 200), any_size(edit rng, 100))
  for worker in 0..workers {
    (shared_tenths, drift) = (rng.below(11), any_size(edit rng, 1000))
    (request, pause) = (any_size(edit rng, 1000), any_size(edit rng, 5000))
    text.add("\nw{worker}:")
    for at in 0..1 + rng.below(most_accesses) {
      if rng.below(request) == 0 { text.add(" ~{rng.below(pause)}") }
      if rng.below(10) < shared_tenths {
        text.add(" s{any_size(edit rng, shared_pages)}")
      } else {
        text.add(" {at / drift + rng.below(pages)}")
      }
    }
  }

  server = Server {
    frames: any_size(edit rng, 2 * (workers * pages + shared_pages)) + rng.below(2) * pages,
    read_ticks: any_size(edit rng, 200),
    quantum: any_size(edit rng, 2000),
    window: any_size(edit rng, most_accesses),
  }

  (text, server)
}

test "a few workers with long traces are replayed as the plain version does" (seed: Int) {
  (text, server) = any_case(seed, 8, 1500)
  expect_same_replays(text, server)
}

test "many workers with short traces are too" (seed: Int) {
  (text, server) = any_case(seed, 300, 30)
  expect_same_replays(text, server)
}

test "every trial is the plain version's" (seed: Int) {
  (text, server) = any_case(seed, 8, 400)
  expect_same_trials(text, server)
}

test "a sale is replayed as the plain version does" {
  var text = ""
  for number in 1..=6 {
    sample.write_worker(number, 8000, 1, line => text.add(line.utf8_lossy()))
  }

  server = Server { frames: each(100, 300), read_ticks: 100, quantum: 100, window: 2000 }
  expect_same_replays(text, server)
  expect_same_trials(text, server)
}
