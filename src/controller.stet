// Tracks every worker's working set, and suspends and resumes workers to keep the total in memory.
//
// The total only matters when it's close to the frames or to its peak, so most runs of accesses are
// passed on bounds alone. Own pages are always counted exactly. The shared ones are at most all
// that there are, and at least the demand, which learns early of pages that leave and late of those
// that enter. A worker whose shared pages are counted like that is loose. If the bounds can't
// decide, the loose workers are settled, and the run is followed one change at a time.
import ./codes { SharedPage, nowhere }
import ./demand { Demand }
import ./frames { FrameCount }
import ./roster { Move, Need, Roster }
import ./trace { Trace, WorkerId, page_count }
import ./tracker { Tracker }

data Worker {
  quiet_end: Int = 0,  // The accesses before this position need no attention.
  loose_end: Int = 0,  // Those before this one need none for their shared pages.
  is_loose: Bool = false,
  set: Tracker,
}

// The demand holds the shared pages of each running worker's set, and wants those of the first
// suspended one.
pub type Controller {
  frames: FrameCount,
  is_needed: Bool,
  shared_count: Int,
  workers: List<Worker>,
  loose: List<WorkerId> = [],
  own_total: Int = 0,
  demand: Demand,
  roster: Roster,
  scratch: List<Int>,

  // Up to this many own pages can't overflow the frames or make a new peak.
  own_ceiling: Int = 0,

  // The next suspended worker fits if this covers `own_total` and the shared pages, with its own.
  room_for_next: Int = 0,

  pub readonly peak_total: Int,
  pub readonly must_adjust: Bool = false,
}

// Every worker starts out running, since nothing has been measured yet. Only totals above
// `known_peak` are looked for.
pub fn Controller.new(
  traces: [Trace],
  shared_end: Size,
  frames: FrameCount,
  known_peak: Int,
) -> Controller {
  var workers = List<Worker>()

  // If even all the pages are too few to matter, no access ever needs attention.
  is_needed = page_count(traces) > min(frames, known_peak)
  quiet_end = if is_needed { 0 } else { nowhere }
  for trace in traces {
    workers.push(Worker { quiet_end, set: Tracker.new(trace.history) })
  }

  var controller = Controller {
    frames,
    is_needed,
    shared_count: traces.sum(trace => Int(trace.new_shared_count)),
    workers,
    demand: Demand.new(shared_end),
    roster: Roster.new(traces.size),
    scratch: List.filled(shared_end, 0),
    peak_total: known_peak,
  }

  controller.set_bounds()
  controller
}

// Returns how many different pages are in the running workers' sets.
pub fn Controller.total(edit self) -> Int {
  @settle()
  @own_total + @demand.total
}

pub fn Controller.set_size(edit self, worker: WorkerId) -> Size {
  @settle()
  @workers[worker].set.own_size() + @shared_pages(worker).size
}

// Tracks a running worker's accesses up to `end`, and returns how far it got. It stops after one
// that calls for a move, and then sets `must_adjust`.
pub inline fn Controller.track(edit self, id: WorkerId, end: Size) -> Size {
  edit worker = @workers[id]
  if end <= worker.quiet_end {
    worker.set.skip_to(end)
    return end
  }

  (before, tally) = (worker.set.tally.turnover, worker.set.tally_at(end))
  (entered, left) = (tally.turnover.entered - before.entered, tally.turnover.left - before.left)
  if @own_total + entered <= @own_ceiling {
    if end > worker.loose_end {
      if not replace(edit worker.is_loose, true) { @loose.push(id) }

      // The lower bound is only needed while somebody is waiting to resume.
      worker.loose_end = if @roster.suspended.is_empty() {
        nowhere
      } else {
        worker.set.leave_early(end, (page, change) => @demand.change(page, change))
      }
    }

    if @own_total - left + @demand.total_with_wanted > @room_for_next {
      @own_total += entered - left
      worker.set.jump_to(end, tally)
      worker.quiet_end = min(worker.set.next_own_change(), worker.loose_end)
      return end
    }
  }

  @follow(id, end)
}

// Tracks accesses one change at a time.
simd fn Controller.follow(edit self, id: WorkerId, end: Size) -> Size {
  @settle()
  edit worker = @workers[id]
  while worker.set.position < end and not @must_adjust {
    @own_total -= worker.set.own_size()
    worker.set.step(end, (page, change) => @demand.change(page, change))
    @own_total += worker.set.own_size()
    total = @own_total + @demand.total
    @must_adjust = (total > @frames and @roster.running.size > 1)
      or @own_total + @demand.total_with_wanted <= @room_for_next

    // A peak is taken after the moves, and without a worker that has just finished.
    if not @must_adjust and not worker.set.is_at_end() { @peak_total = max(@peak_total, total) }
  }

  worker.await_next_change()
  reached = worker.set.position
  @set_bounds()
  reached
}

inline fn Worker.await_next_change(edit self) {
  @loose_end = @set.next_shared_change()
  @quiet_end = min(@set.next_own_change(), @loose_end)
}

// Makes the demand exact.
fn Controller.settle(edit self) {
  while @loose.pop() is some(id) {
    edit worker = @workers[id]
    worker.set.settle((page, change) => @demand.change(page, change))
    worker.is_loose = false
    worker.await_next_change()
  }
}

fn Controller.set_bounds(edit self) {
  ceiling = if @roster.running.size > 1 { min(@frames, @peak_total) } else { @peak_total }
  @own_ceiling = ceiling - @shared_count
  @room_for_next =
    @roster.suspended.first().map(id => @frames - @workers[id].set.own_size()) else Int.min_value()
}

// Stops counting a running worker that has made its last access.
pub fn Controller.finish(edit self, id: WorkerId) {
  @must_adjust = true
  if not @is_needed { return }
  @settle()
  @roster.finish(id)
  @own_total -= @workers[id].set.own_size()
  @workers[id].set.leave_all((page, change) => @demand.change(page, change))
}

// Suspends or resumes one worker. Call this until it returns none. A move takes time in proportion
// to the shared pages that are involved.
pub fn Controller.adjust(edit self) -> Move? {
  need = Need { now: @total(), with_next: @total_with_next() }
  move = @roster.adjust(need, @frames) else {
    @must_adjust = false
    @peak_total = max(@peak_total, need.now)
    @set_bounds()
    return none
  }

  match move {
    :suspended(worker) => {
      @count_set(worker, -1)
      if @roster.suspended.size == 1 { @want_set(worker, true) }
    }
    :resumed(worker) => {
      @count_set(worker, 1)
      @want_set(worker, false)
      if @roster.suspended.first() is some(next) { @want_set(next, true) }
    }
  }

  move
}

fn Controller.total_with_next(self) -> Int {
  own_size = @roster.suspended.first().map(id => @workers[id].set.own_size()) else 0
  @own_total + own_size + @demand.total_with_wanted
}

fn Controller.count_set(edit self, worker: WorkerId, change: Int) {
  @own_total += change * @workers[worker].set.own_size()
  for page in @shared_pages(worker) { @demand.change(page, change) }
}

fn Controller.want_set(edit self, worker: WorkerId, is_wanted: Bool) {
  for page in @shared_pages(worker) { @demand.set_wanted(page, is_wanted) }
}

fn Controller.shared_pages(edit self, worker: WorkerId) -> List<SharedPage> {
  @workers[worker].set.list_shared(edit @scratch)
}
