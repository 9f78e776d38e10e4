// Replays the first worker, then the first two, and so on, to find where thrashing begins.
import parallel
import ./machine { Outcome, Server }
import ./trace { Workload }

pub type Percent = Int where 0 <= it <= 99

pub data Trial { workers: Int, uncontrolled: Outcome, controlled: Outcome, unlimited: Outcome }

// Every number of workers is tried, since unlike workers may thrash at one number and not at the
// next.
pub fn trials(workload: Workload, server: Server) -> List<Trial> {
  parallel.filled_by(workload.traces.size, at => {
    workers = at + 1
    Trial {
      workers,
      uncontrolled: machine.replay(workload, workers, server, :uncontrolled, _ => {}),
      controlled: machine.replay(workload, workers, server, :controlled, _ => {}),
      unlimited: machine.replay(workload, workers, server, :unlimited, _ => {}),
    }
  })
}

// Whether the lack of frames costs more than this share of the work per tick. Both replays do the
// same work, so their rates compare as their lengths do.
fn Trial.is_overwhelmed(self, allowed_loss: Percent) -> Bool {
  100 * i128(@unlimited.ticks.now) < (100 - i128(allowed_loss)) * i128(@uncontrolled.ticks.now)
}

// Returns the share of the work per tick that the lack of frames costs, as a percentage.
pub fn Trial.loss(self) -> F64 {
  100.0 * (1.0 - F64(@unlimited.ticks.now) / F64(@uncontrolled.ticks.now))
}

// Returns how many trials come before the first that paging overwhelms.
pub fn workers_that_fit(all: [Trial], allowed_loss: Percent) -> Size {
  claim result <= all.size
  claim every at in 0..result { keeps_up(all[at], allowed_loss) }
  claim result == all.size or not keeps_up(all[result], allowed_loss)

  all.find_where(trial => trial.is_overwhelmed(allowed_loss)) else all.size
}

// The ticks that are added by paging are at most the allowed share of the replay.
spec fn keeps_up(trial: Trial, allowed_loss: Int) -> Bool {
  ticks = trial.uncontrolled.ticks.now
  100 * (ticks - trial.unlimited.ticks.now) <= allowed_loss * ticks
}
