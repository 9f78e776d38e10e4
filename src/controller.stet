// Tracks every worker's working set, and suspends and resumes workers to keep the total in memory.
//
// The total only matters when it's close to the frames or to its peak, so most accesses are passed
// on bounds alone, and a worker that's tracked like that is loose. Its own pages are bounded by its
// history's stretches. The shared ones are at most all that there are, and at least the demand,
// which learns early of pages that leave and late of those that enter. If the bounds can't decide,
// the loose workers are settled, and the accesses are followed one change at a time.
import ./codes { SharedPage, nowhere }
import ./demand { Demand }
import ./frames { FrameCount }
import ./history { Stretch }
import ./progress { Progress }
import ./roster { Move, Need, Roster }
import ./trace { Trace, WorkerId, page_count }
import ./tracker { Tracker }

// A suspended worker's `quiet_end`, which even a turn without accesses is past.
const never_quiet = -1

// The most accesses that are tracked at once. The bounds look this far ahead, and that work is lost
// if the very next access calls for a move. So it mustn't grow with the quantum or the trace.
pub const reach = 512

data Worker {
  least: Int = 0,  // These bound its own pages, until its `quiet_end`.
  most: Int = 0,
  stretches: [Stretch],
  shared_end: Int = 0,  // The demand needn't hear of the accesses before this position.
  last_access: Int,
  window: Int,
  is_loose: Bool = false,
  set: Tracker,
}

// The demand holds the shared pages of each running worker's set, and wants those of the first
// suspended one.
pub type Controller {
  frames: FrameCount,
  is_needed: Bool,  // If even all the pages are too few to matter, nothing is tracked.
  shared_count: Int,
  workers: List<Worker>,
  loose: List<WorkerId> = [],
  least_own: Int = 0,  // These total the running workers' bounds, and are equal if none is loose.
  most_own: Int = 0,
  demand: Demand,
  roster: Roster,
  scratch: List<Int>,

  // Up to this many own pages can't overflow the frames or make a new peak.
  own_ceiling: Int = 0,

  // The next suspended worker fits if this covers the own pages and the demand, with what it wants.
  room_for_next: Int = 0,

  // Until a page leaves a set or a worker stops, the total only grows, so its peak can wait.
  is_growing: Bool = true,

  peak_total: Int,
  pub readonly must_adjust: Bool = false,
}

// Every worker starts out running, since nothing has been measured yet. Only totals above
// `known_peak` are looked for.
pub fn Controller.new(
  traces: [Trace],
  shared_end: Size,
  frames: FrameCount,
  known_peak: Int,
) -> Controller {
  var workers = List<Worker>()
  for trace in traces {
    history = trace.history
    last_access = history.accesses.size - 1
    workers.push(Worker {
      stretches: history.own_sizes,
      last_access,
      window: history.window,
      set: Tracker.new(history),
    })
  }

  var controller = Controller {
    frames,
    is_needed: page_count(traces) > min(frames, known_peak),
    shared_count: traces.sum(trace => Int(trace.new_shared_count)),
    workers,
    demand: Demand.new(shared_end),
    roster: Roster.new(traces.size),
    scratch: List.filled(shared_end, 0),
    peak_total: known_peak,
  }

  controller.set_bounds()
  controller
}

// Returns how many different pages are in the running workers' sets, just after `adjust`.
pub fn Controller.total(self) -> Int {
  require @loose.is_empty()

  @most_own + @demand.total
}

// Returns the highest total so far, or else the known peak. It settles the loose workers.
pub inline fn Controller.peak(edit self, edit all: [Progress]) -> Int {
  @settle(edit all)
  if @is_growing { max(@peak_total, @total()) } else { @peak_total }
}

// Returns the size of the set of a worker that has just been moved.
pub fn Controller.set_size(self, worker: WorkerId) -> Size {
  require @loose.is_empty()

  @workers[worker].most + @workers[worker].set.shared_pages().size
}

// Tracks a running worker's accesses up to `end`, and returns how far it got. It stops after one
// that calls for a move, and then sets `must_adjust`.
pub fn Controller.track(edit self, id: WorkerId, end: Size, edit all: [Progress]) -> Size {
  require 0 <= end - all[id].position <= reach

  if end <= all[id].quiet_end or @loosen(id, end, edit all[id]) or not @is_needed { return end }
  @follow(id, end, edit all)
}

// Moves a worker's `quiet_end` to `end` or beyond, if bounds show that nothing happens until then.
// If it returns false, call `track`. A worker's last access is never quiet.
pub simd fn Controller.loosen(edit self, id: Int, end: Int, edit progress: Progress) -> Bool {
  edit worker = @workers[id]
  if end > worker.last_access or progress.quiet_end == never_quiet { return false }
  if not @is_needed {
    progress.quiet_end = worker.last_access
    return true
  }

  if @is_growing and end > worker.window { return false }

  var at = 0
  while worker.stretches[at].end <= progress.quiet_end { at += 1 }
  var stretch = worker.stretches[at], least = stretch.least, most = stretch.most
  while stretch.end < end {
    at += 1
    stretch = worker.stretches[at]
    (least, most) = (min(least, stretch.least), max(most, stretch.most))
  }

  if @most_own - worker.most + most > @own_ceiling { return false }
  if not worker.is_loose {
    worker.is_loose = true
    @loose.push(id)
  }

  // The lower bound is only needed while somebody is waiting to resume.
  if @roster.suspended.is_empty() {
    worker.shared_end = if @is_growing { worker.window } else { nowhere }
  } else {
    if end > worker.shared_end {
      worker.shared_end = worker.set.leave_early(progress.position, end, edit @demand)
    }

    fewest = @least_own + min(least - worker.least, 0) + @demand.total_with_wanted
    if fewest <= @room_for_next { return false }
  }

  worker.stretches = worker.stretches[at..]
  worker.stretches.prefetch(6)
  progress.quiet_end = min(min(stretch.end, worker.shared_end), worker.last_access)
  @bound(id, stretch.least, stretch.most)
  true
}

inline fn Controller.bound(edit self, id: Int, least: Int, most: Int) {
  @least_own += least - replace(edit @workers[id].least, least)
  @most_own += most - replace(edit @workers[id].most, most)
}

// Tracks accesses one change at a time.
simd fn Controller.follow(edit self, id: WorkerId, end: Size, edit all: [Progress]) -> Size {
  @peak_total = @peak(edit all)
  @is_growing = false
  others = @most_own - @workers[id].most
  edit set = @workers[id].set
  while set.position < end and not @must_adjust {
    change = set.step(end)
    if change.entered is some(page) { @demand.change(page, 1) }
    if change.left is some(page) { @demand.change(page, -1) }
    own = others + set.own_size
    @must_adjust = (own + @demand.total > @frames and @roster.running.size > 1)
      or own + @demand.total_with_wanted <= @room_for_next

    // A peak is taken after the moves, and without a worker that has just finished.
    if not @must_adjust and not set.is_at_end() {
      @peak_total = max(@peak_total, own + @demand.total)
    }
  }

  @make_exact(id, edit all[id])
  @set_bounds()
  @workers[id].set.position
}

// Makes the totals exact.
simd fn Controller.settle(edit self, edit all: [Progress]) {
  while @loose.pop() is some(id) {
    @workers[id].set.settle(all[id].position, edit @demand)
    @make_exact(id, edit all[id])
  }
}

// The worker's set is up to date, and stays so until its next change.
inline fn Controller.make_exact(edit self, id: WorkerId, edit progress: Progress) {
  edit worker = @workers[id]
  worker.is_loose = false
  worker.shared_end = worker.set.next_shared_change()
  while worker.stretches[0].end <= worker.set.position { worker.stretches = worker.stretches[1..] }
  progress.quiet_end = min(min(worker.set.next_own_change(), worker.shared_end), worker.last_access)
  size = worker.set.own_size
  @bound(id, size, size)
}

fn Controller.set_bounds(edit self) {
  peak = if @is_growing { Int.max_value() } else { @peak_total }
  ceiling = if @roster.running.size > 1 { min(@frames, peak) } else { peak }
  @own_ceiling = ceiling - @shared_count
  @room_for_next =
    @roster.suspended.first().map(id => @frames - @workers[id].most) else Int.min_value()
}

// Stops counting a running worker that has made its last access.
pub fn Controller.finish(edit self, id: WorkerId, edit all: [Progress]) {
  @must_adjust = true
  if not @is_needed { return }
  @settle(edit all)
  @roster.finish(id)
  @bound(id, 0, 0)
  @workers[id].set.leave_all(edit @demand)
}

// Suspends or resumes one worker. Call this until it returns none. A move takes time in proportion
// to the shared pages that are involved.
pub fn Controller.adjust(edit self, edit all: [Progress]) -> Move? {
  @settle(edit all)
  need = Need { now: @total(), with_next: @total_with_next() }
  move = @roster.adjust(need, @frames) else {
    @must_adjust = false
    @peak_total = max(@peak_total, need.now)
    @set_bounds()
    return none
  }

  match move {
    :suspended(worker) => {
      all[worker].quiet_end = never_quiet
      @workers[worker].set.list_shared(edit @scratch)
      @count_set(worker, -1)
      if @roster.suspended.size == 1 { @want_set(worker, true) }
    }
    :resumed(worker) => {
      @count_set(worker, 1)
      @make_exact(worker, edit all[worker])
      @want_set(worker, false)
      if @roster.suspended.first() is some(next) { @want_set(next, true) }
    }
  }

  move
}

fn Controller.total_with_next(self) -> Int {
  own_size = @roster.suspended.first().map(id => @workers[id].most) else 0
  @most_own + own_size + @demand.total_with_wanted
}

fn Controller.count_set(edit self, worker: WorkerId, change: Int) {
  @most_own += change * @workers[worker].most
  @least_own = @most_own
  for page in @workers[worker].set.shared_pages() { @demand.change(page, change) }
}

fn Controller.want_set(edit self, worker: WorkerId, is_wanted: Bool) {
  for page in @workers[worker].set.shared_pages() { @demand.set_wanted(page, is_wanted) }
}
