// Tracks every worker's working set, and suspends and resumes workers to keep the total in memory.
import ./demand { Demand }
import ./frames { FrameCount }
import ../roster { Move, Need, Roster }
import ./trace { Trace, WorkerId }
import ./working_set { Window, WorkingSet }

// The demand holds the pages of each running worker's set, and wants those of the first suspended
// one.
pub type Controller {
  traces: [Trace],
  frames: FrameCount,
  sets: List<WorkingSet>,
  demand: Demand,
  pub readonly roster: Roster,
}

// Every worker starts out running, since nothing has been measured yet.
pub fn Controller.new(
  traces: [Trace],
  page_count: u32,
  window: Window,
  frames: FrameCount,
) -> Controller {
  var sets = List<WorkingSet>()
  for trace in traces { sets.push(WorkingSet.new(trace, window)) }
  Controller {
    traces,
    frames,
    sets,
    demand: Demand.new(page_count),
    roster: Roster.new(traces.size),
  }
}

// Returns how many different pages are in the running workers' sets.
pub fn Controller.total(self) -> Int { @demand.total }

// Returns whether the total calls for a suspension.
pub fn Controller.is_overloaded(self) -> Bool {
  @demand.total > @frames and @roster.running.size > 1
}

// Returns how many accesses the worker has made.
pub fn Controller.position(self, worker: WorkerId) -> Size { @sets[worker].position }

pub fn Controller.set_size(self, worker: WorkerId) -> Size { @sets[worker].size() }

// Tracks a running worker's next access. If its set stayed the same, this returns false, and
// there's nothing new for `adjust` to do.
pub inline fn Controller.track(edit self, worker: WorkerId) -> Bool {
  change = @sets[worker].advance()
  if change.entered is some(page) { @demand.hold(@traces[worker].pages[page]) }
  if change.left is some(page) { @demand.release(@traces[worker].pages[page]) }
  change.entered is not none or change.left is not none
}

// Stops counting a running worker that has made its last access.
pub fn Controller.finish(edit self, worker: WorkerId) {
  @roster.finish(worker)
  @release_set(worker)
}

// Suspends or resumes one worker. Call this until it returns none, which takes constant time. A
// move takes time in proportion to the sets that are involved.
pub fn Controller.adjust(edit self) -> Move? {
  need = Need { now: @demand.total, with_next: @demand.total_with_wanted }
  move = try @roster.adjust(need, @frames)
  match move {
    :suspended(worker) => {
      @release_set(worker)
      if @roster.suspended.size == 1 { @want_set(worker, true) }
    }
    :resumed(worker) => {
      @hold_set(worker)
      @want_set(worker, false)
      if @roster.suspended.first() is some(next) { @want_set(next, true) }
    }
  }

  move
}

// Whether the first in line could resume if only these workers were running.
pub fn Controller.has_room_beside(self, workers: [WorkerId]) -> Bool {
  var pages = Set<u32>()
  for worker in workers + [@roster.suspended[0]] {
    for page in @sets[worker].pages() { pages.add(@traces[worker].pages[page]) }
  }

  workers.is_empty() or pages.size <= @frames
}

pub fn Controller.swap_out(edit self, worker: WorkerId) {
  @roster.swap_out(worker)
  @release_set(worker)
}

fn Controller.hold_set(edit self, worker: WorkerId) {
  for page in @sets[worker].pages() { @demand.hold(@traces[worker].pages[page]) }
}

fn Controller.release_set(edit self, worker: WorkerId) {
  for page in @sets[worker].pages() { @demand.release(@traces[worker].pages[page]) }
}

fn Controller.want_set(edit self, worker: WorkerId, is_wanted: Bool) {
  for page in @sets[worker].pages() { @demand.set_wanted(@traces[worker].pages[page], is_wanted) }
}
