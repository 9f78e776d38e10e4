// Who is running and who is suspended, and the rule that moves a worker from one to the other.
import ./trace { WorkerId }

pub type Move = suspended(WorkerId) | resumed(WorkerId)

// The pages that the running workers need, without and with the next suspended worker.
pub data Need { now: Int, with_next: Int }

pub type Roster {
  pub readonly running: List<WorkerId>,     // In the order that they started or resumed.
  pub readonly suspended: Deque<WorkerId>,  // In the order that they left.
}
  // No worker is listed twice, so none is both running and suspended.
  claim @running.all_distinct(worker => worker)
    and @suspended.items().all_distinct(worker => worker)
  claim every worker in @running { not @suspended.items().has(worker) }

pub fn Roster.new(worker_count: Size) -> Roster {
  claim result.running == range_list(0, worker_count) and result.suspended.is_empty()

  Roster { running: List.filled_by(worker_count, worker => worker), suspended: Deque() }
}

// Suspends or resumes one worker, or returns none if the roster is as it should be.
pub fn Roster.adjust(edit self, need: Need, frames: Int) -> Move? {
  spec line = old @suspended.into_list()
  spec was_running = old @running

  // A worker is suspended exactly when the sets don't fit and there's another to save. It joins the
  // back of the line.
  claim (result is some(:suspended(_))) == (need.now > frames and was_running.size > 1)
  claim if result is some(:suspended(worker)) {
    @running + [worker] == was_running and @suspended.into_list() == line + [worker]
  }

  // A worker resumes only from the front of the line, and only if it fits or nothing else is
  // running.
  claim if result is some(:resumed(worker)) {
    (need.with_next <= frames or was_running.is_empty())
      and [worker] + @suspended.into_list() == line
      and @running == was_running + [worker]
  }

  // Nobody is left waiting who could run, and a move never leaves the server with nobody running.
  claim if result is none {
    identical(self, old self) and (line.is_empty() or need.with_next > frames)
  }

  claim line.is_empty() or not @running.is_empty()

  // The last worker is never suspended, since that would save nobody.
  if need.now > frames and @running.size > 1 {
    worker = @running.remove(@running.size - 1)
    @suspended.push_back(worker)
    return :suspended(worker)
  }

  if need.with_next > frames and not @running.is_empty() { return none }
  worker = try @suspended.pop_front()
  @running.push(worker)
  :resumed(worker)
}

// Suspends a running worker, to make room for the first in line. `adjust` then resumes that one as
// it would any other.
pub fn Roster.swap_out(edit self, worker: WorkerId) {
  proved require @running.has(worker)
  claim @running == (old @running).filter(other => other != worker)
  claim @suspended.into_list() == (old @suspended).into_list() + [worker]

  @running.retain(other => other != worker)
  @suspended.push_back(worker)
}

pub fn Roster.finish(edit self, worker: WorkerId) {
  claim @running == (old @running).filter(other => other != worker)
  claim @suspended == old @suspended

  @running.retain(other => other != worker)
}
