// Who is running and who is suspended, and the rule that moves a worker from one to the other.
import ./trace { WorkerId }

pub type Move = suspended(WorkerId) | resumed(WorkerId)

// The pages that the running workers need, without and with the next suspended worker.
pub data Need { now: Int, with_next: Int }

pub type Roster {
  pub readonly running: List<WorkerId>,     // In the order that they started or resumed.
  pub readonly suspended: Deque<WorkerId>,  // In the order that they left.
}

pub fn Roster.new(worker_count: Size) -> Roster {
  Roster { running: List.filled_by(worker_count, worker => worker), suspended: Deque() }
}

// Suspends or resumes one worker, or returns none if the roster is as it should be.
pub fn Roster.adjust(edit self, need: Need, frames: Int) -> Move? {
  // The last worker is never suspended, since that would save nobody.
  if need.now > frames and @running.size > 1 {
    worker = @running.remove(@running.size - 1)
    @suspended.push_back(worker)
    return :suspended(worker)
  }

  if need.with_next > frames and not @running.is_empty() { return none }
  worker = try @suspended.pop_front()
  @running.push(worker)
  :resumed(worker)
}

pub fn Roster.finish(edit self, worker: WorkerId) { @running.retain(other => other != worker) }
