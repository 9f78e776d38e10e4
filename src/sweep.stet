// Replays the first worker, then the first two, and so on, to find where thrashing begins.
import parallel
import ./ledger { Ledger }
import ./machine { Outcome, Server }
import ./trace { Workload, page_count }

pub type Percent = Int where 0 <= it <= 99

// The real server gets as long as one with unlimited frames takes to finish. Left to finish too, it
// would be charged for the idle time around its last straggler, which a busy server never has.
pub data Trial { workers: Int, uncontrolled: Ledger, controlled: Ledger, unlimited: Outcome }

// Every number of workers is tried, since unlike workers may thrash at one number and not at the
// next.
pub fn trials(workload: Workload, server: Server) -> List<Trial> {
  // The longest go first, so that the cores finish together.
  count = workload.traces.size
  parallel.filled_by(count, at => Trial.new(workload, count - at, server)).reversed()
}

fn Trial.new(workload: Workload, workers: Size, server: Server) -> Trial {
  tested claim same as Trial.in_full

  // Frames that hold every page are as good as unlimited ones.
  unlimited = machine.replay(workload, workers, server, :unlimited, none, _ => {})
  if page_count(workload.traces[..workers]) <= server.frames {
    return Trial { workers, uncontrolled: unlimited.ticks, controlled: unlimited.ticks, unlimited }
  }

  // A controller that suspends nobody makes no difference.
  stops = [unlimited.ticks.now]
  (controlled, suspensions) = machine.replay_ticks(workload, workers, server, :controlled, stops)
  uncontrolled = if suspensions == 0 {
    controlled[0]
  } else {
    machine.replay_ticks(workload, workers, server, :uncontrolled, stops).0[0]
  }

  Trial { workers, uncontrolled, controlled: controlled[0], unlimited }
}

// Makes all three replays, with nothing skipped. Only the claim above uses it.
fn Trial.in_full(workload: Workload, workers: Size, server: Server) -> Trial {
  unlimited = machine.replay(workload, workers, server, :unlimited, none, _ => {})
  deadline = unlimited.ticks.now
  uncontrolled = machine.replay(workload, workers, server, :uncontrolled, deadline, _ => {}).ticks
  controlled = machine.replay(workload, workers, server, :controlled, deadline, _ => {}).ticks
  Trial { workers, uncontrolled, controlled, unlimited }
}

fn Trial.is_overwhelmed(self, allowed_loss: Percent) -> Bool {
  100 * i128(@uncontrolled.work) < (100 - i128(allowed_loss)) * i128(@unlimited.ticks.work)
}

// Returns the percentage of the work that's left undone for lack of frames.
pub fn Trial.loss(self) -> F64 {
  100.0 * (1.0 - F64(@uncontrolled.work) / F64(@unlimited.ticks.work))
}

// Returns how many trials come before the first that paging overwhelms.
pub fn workers_that_fit(all: [Trial], allowed_loss: Percent) -> Size {
  claim result <= all.size
  claim every at in 0..result { keeps_up(all[at], allowed_loss) }
  claim result == all.size or not keeps_up(all[result], allowed_loss)

  all.find_where(trial => trial.is_overwhelmed(allowed_loss)) else all.size
}

// The work that's left undone is at most the allowed share of it all.
spec fn keeps_up(trial: Trial, allowed_loss: Int) -> Bool {
  work = trial.unlimited.ticks.work
  100 * (work - trial.uncontrolled.work) <= allowed_loss * work
}
