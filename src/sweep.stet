// Replays the first worker, then the first two, and so on, to find where thrashing begins.
import parallel
import ./ledger { Ledger }
import ./loss { Loss, Percent, find_greatest }
import ./machine { Outcome, Server, Snapshot, Stop }
import ./trace { WorkerId, Workload, page_count }

// The three replays' ticks, as one of the workers finishes with unlimited frames. The real server
// gets no longer than that. Left to finish too, it would be charged for the idle time around its
// last straggler, which a busy server never has.
pub data Checkpoint { unlimited: Ledger, uncontrolled: Ledger, controlled: Ledger }
  where unlimited.work > 0

pub fn Checkpoint.loss(self) -> Loss {
  claim result == @spec_loss()

  Loss { real: @uncontrolled.work, ideal: @unlimited.work }
}

// The claims use this twin of `loss`, so that a slip in that can't change them too.
spec fn Checkpoint.spec_loss(self) -> Loss {
  Loss { real: @uncontrolled.work, ideal: @unlimited.work }
}

// A worker's share of its own accesses that's unmade without control, at its own checkpoint.
pub data OwnLoss { worker: WorkerId, loss: Loss }

// `peak_total` covers the whole replay with unlimited frames.
pub data Trial { workers: Int, peak_total: Int, judged: Checkpoint, greatest_own_loss: OwnLoss }

// Every number of workers is tried, since unlike workers may thrash at one number and not at the
// next.
pub fn trials(workload: Workload, server: Server) -> List<Trial> {
  // The longest go first, so that the cores finish together.
  count = workload.traces.size
  parallel.filled_by(count, at => Trial.new(workload, count - at, server)).reversed()
}

fn Trial.new(workload: Workload, workers: Size, server: Server) -> Trial {
  tested claim same as Trial.in_full

  // Frames that hold every page are as good as unlimited ones.
  unlimited = machine.replay(workload, workers, server, :unlimited, none, _ => {})
  if page_count(workload.traces[..workers]) <= server.frames {
    return judge(unlimited, unlimited.finishes, unlimited.finishes)
  }

  // A controller that suspends nobody makes no difference.
  stops = unlimited.finishes.map(finish => Stop { tick: finish.ticks.now, worker: finish.worker })
  (controlled, suspensions) = machine.snapshots(workload, workers, server, :controlled, stops)
  if suspensions == 0 { return judge(unlimited, controlled, controlled) }

  (uncontrolled, _) = machine.snapshots(workload, workers, server, :uncontrolled, stops)
  judge(unlimited, uncontrolled, controlled)
}

// Replays from the start to each checkpoint, with nothing skipped. Only the claim above uses it.
fn Trial.in_full(workload: Workload, workers: Size, server: Server) -> Trial {
  unlimited = machine.replay(workload, workers, server, :unlimited, none, _ => {})
  uncontrolled = unlimited.finishes.map(finish => {
    machine
      .replay(workload, workers, server, :uncontrolled, finish.ticks.now, _ => {})
      .snapshot(finish.worker)
  })

  controlled = unlimited.finishes.map(finish => {
    machine
      .replay(workload, workers, server, :controlled, finish.ticks.now, _ => {})
      .snapshot(finish.worker)
  })

  judge(unlimited, uncontrolled, controlled)
}

// Makes a trial from a whole replay with unlimited frames, and the others' snapshots at its
// finishes.
pub fn judge(unlimited: Outcome, uncontrolled: [Snapshot], controlled: [Snapshot]) -> Trial {
  // Whatever loss is allowed, a row that's judged to keep up does so at every checkpoint.
  claim every allowed_loss: Percent {
    if result.judged.spec_loss().is_within(allowed_loss) {
      every at, ideal in unlimited.finishes {
        100 * (ideal.ticks.work - uncontrolled[at].ticks.work) <= allowed_loss * ideal.ticks.work
      }
    }
  }

  // And if its greatest own loss is allowed, so is every worker's.
  claim every allowed_loss: Percent {
    if result.greatest_own_loss.loss.is_within(allowed_loss) {
      every at, ideal in unlimited.finishes {
        100 * (ideal.accesses - uncontrolled[at].accesses) <= allowed_loss * ideal.accesses
      }
    }
  }

  // That worker's loss is really its own.
  claim any at, ideal in unlimited.finishes {
    result.greatest_own_loss.worker == ideal.worker
      and result.greatest_own_loss.loss.ideal == ideal.accesses
      and result.greatest_own_loss.loss.real == uncontrolled[at].accesses
  }

  workers = unlimited.finishes.size
  checkpoints = List.filled_by(workers, at => Checkpoint {
    unlimited: unlimited.finishes[at].ticks,
    uncontrolled: uncontrolled[at].ticks,
    controlled: controlled[at].ticks,
  })

  own_losses = List.filled_by(workers, at => OwnLoss {
    worker: unlimited.finishes[at].worker,
    loss: Loss { real: uncontrolled[at].accesses, ideal: unlimited.finishes[at].accesses },
  })

  Trial {
    workers,
    peak_total: unlimited.peak_total,
    judged: checkpoint_to_judge(checkpoints),
    greatest_own_loss: greatest_own_loss(own_losses),
  }
}

// Returns the checkpoint with the greatest loss.
fn checkpoint_to_judge(all: [Checkpoint]) -> Checkpoint {
  require not all.is_empty()
  claim all.has(result)
  claim every checkpoint in all { checkpoint.spec_loss().is_at_most(result.spec_loss()) }
  claim every allowed_loss: Percent {
    if result.spec_loss().is_within(allowed_loss) {
      every checkpoint in all { checkpoint.spec_loss().is_within(allowed_loss) }
    }
  }

  all[find_greatest(all.map(checkpoint => checkpoint.loss()), (a, b) => all[a].wins_tie(all[b]))]
}

// Of two equal losses, the one at the higher ideal rate is judged, and then the later one.
fn Checkpoint.wins_tie(self, other: Checkpoint) -> Bool {
  // Fractions are compared exactly, by multiplying across.
  (ideal, other_ideal) = (i128(@unlimited.work), i128(other.unlimited.work))
  extra_rate = ideal * other.unlimited.now - other_ideal * @unlimited.now
  if extra_rate != 0 { return extra_rate > 0 }
  @unlimited.now > other.unlimited.now
}

// A tie goes to the file's order.
fn greatest_own_loss(all: [OwnLoss]) -> OwnLoss {
  require not all.is_empty()
  claim all.has(result)
  claim every own in all { own.loss.is_at_most(result.loss) }
  claim every allowed_loss: Percent {
    if result.loss.is_within(allowed_loss) {
      every own in all { own.loss.is_within(allowed_loss) }
    }
  }

  all[find_greatest(all.map(own => own.loss), (a, b) => all[a].worker < all[b].worker)]
}

// Returns how many trials come before the first that paging overwhelms.
pub fn workers_that_fit(all: [Trial], allowed_loss: Percent) -> Size {
  claim result <= all.size
  claim every at in 0..result { all[at].judged.spec_loss().is_within(allowed_loss) }
  claim result == all.size or not all[result].judged.spec_loss().is_within(allowed_loss)

  all.find_where(trial => trial.judged.loss().is_over(allowed_loss)) else all.size
}

// Returns the first trial in which some worker's own loss is over what's allowed.
pub fn first_with_own_loss(all: [Trial], allowed_loss: Percent) -> Size? {
  claim every at in 0..(result else all.size) {
    all[at].greatest_own_loss.loss.is_within(allowed_loss)
  }

  claim if result is some(at) { not all[at].greatest_own_loss.loss.is_within(allowed_loss) }

  all.find_where(trial => trial.greatest_own_loss.loss.is_over(allowed_loss))
}
