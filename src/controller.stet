// Tracks every worker's working set, and suspends and resumes workers to keep the total in memory.
//
// The total only matters when it's close to the frames or to its peak, so most accesses are passed
// on bounds alone, and a worker that's tracked like that is loose. Its own pages are bounded by its
// history's stretches. The shared ones are at most all that there are, and at least the demand,
// which learns early of pages that leave and late of those that enter. If the bounds can't decide,
// the loose workers are settled, and the accesses are followed one change at a time.
part proofs/controller

import ./codes { SharedPage, nowhere }
import ./demand { Demand }
import ./frames { FrameCount }
import ./gauge { Gauge, Outlook, never_quiet, reach }
import ./load { Load, count_used, is_among, own_are_bounded, own_count_of, shared_are_bounded }
import ./progress { Progress, positions_of }
import ./roster { Move, Need, Roster }
import ./stack { Stack }
import ./trace { Trace, WorkerId, counts_each_once, page_count, uses_of }
import ./tracker { reports_a_subset }
import ./working_set { stays_the_same }

// An access that calls for a move can waste a whole look ahead, so this limits the time per access.
claim reach <= 512

// The demand holds the shared pages of each running worker's set, and wants those of the first
// suspended one.
pub type Controller {
  frames: FrameCount,
  is_needed: Bool,  // If even all the pages are too few to matter, nothing is tracked.
  shared_count: Int,
  gauges: List<Gauge>,
  loose: Stack,
  least_own: Int = 0,  // These total the running workers' bounds, and are equal if none is loose.
  most_own: Int = 0,
  demand: Demand,
  pub readonly roster: Roster,
  scratch: List<Int>,

  // Up to this many own pages can't overflow the frames or make a new peak.
  own_ceiling: Int = 0,

  // The next suspended worker fits if this covers the own pages and the demand, with what it wants.
  room_for_next: Int = 0,

  // Until a page leaves a set or a worker stops, the total only grows, so its peak can wait.
  is_growing: Bool = true,

  peak_total: Int,
  pub readonly must_adjust: Bool = false,
  pub readonly load: ProofOnly<Load>,
}

// What holds between calls. Unless `must_adjust` is set, no move falls due however the workers go
// on, so long as none passes its `quiet_end`.
pub spec fn Controller.is_valid(self) -> Bool {
  opaque
  if not @is_needed {
    return not @must_adjust and never_calls_for_move(@load, @roster)
  }

  @is_sound() and (@must_adjust or (@has_limits() and is_calm(@load, @roster, @gauges, @gauges)))
}

// Whether each worker has only gone forward since it was last reported, and not past its
// `quiet_end`. So one that's suspended or finished hasn't moved at all.
pub spec fn Controller.allows(self, all: [Progress]) -> Bool {
  all.size == @gauges.size and every id, progress in all { @allows_one(id, progress) }
}

pub spec fn Controller.allows_one(self, id: Int, progress: Progress) -> Bool {
  0 <= id < @gauges.size
    and (not @is_needed
      or (progress.quiet_end == @gauges[id].quiet_end
        and @gauges[id].start <= progress.position <= @gauges[id].last()))
}

// Whether the workers' real working sets call for a suspension or a resumption.
pub spec fn Controller.is_move_due(self, positions: [Int]) -> Bool {
  @load.calls_for_move(@roster, positions)
}

// The accesses that the controller doesn't hear of never call for a move.
pub proof fn quiet_accesses_are_safe(controller: Controller, all: [Progress]) {
  require controller.is_valid(), controller.allows(all), not controller.must_adjust
  claim not controller.is_move_due(positions_of(all))
}

// Every worker starts out running, since nothing has been measured yet. Only totals above
// `known_peak` are looked for.
pub fn Controller.new(
  traces: [Trace],
  shared_end: Size,
  frames: FrameCount,
  known_peak: Int,
) -> Controller {
  proved require counts_each_once(traces, shared_end)
  claim result.load == Load { uses: uses_of(traces), shared_end, frames }
  claim result.roster.running == range_list(0, traces.size) and not result.must_adjust
  claim result.is_valid() and result.gauges.size == traces.size
  claim every id in 0..traces.size { result.allows_one(id, Progress {}) }

  var gauges = List<Gauge>()
  for _at, trace in traces {
    invariant gauges.size == _at

    gauges.push(Gauge.new(trace.history))
  }

  var controller = Controller {
    frames,
    is_needed: page_count(traces) > min(frames, known_peak),
    shared_count: traces.sum(trace => Int(trace.new_shared_count)),
    gauges,
    loose: Stack.new(traces.size),
    demand: Demand.new(shared_end),
    roster: Roster.new(traces.size),
    scratch: List.filled(shared_end, 0),
    peak_total: known_peak,
    load: proof_only(Load { uses: uses_of(traces), shared_end, frames }),
  }

  controller.set_limits()
  proof starts_valid(controller, traces)
  controller
}

// Returns how many different pages are in the running workers' sets, just after `adjust`.
pub fn Controller.total(self) -> Int {
  require @loose.size == 0

  @most_own + @demand.total
}

// Returns the highest total so far, or else the known peak. It settles the loose workers.
pub fn Controller.peak(edit self, edit all: [Progress]) -> Int {
  proved require @is_valid(), @allows(all)

  if @is_needed { @settle_peak(edit all) }
  @peak_total
}

// Returns the size of the set of a worker that has just been moved.
pub fn Controller.set_size(self, worker: WorkerId) -> Size {
  require @loose.size == 0

  @gauges[worker].most + @gauges[worker].set.shared_pages().size
}

// Moves a running worker on to `end`, and returns how far it got. It stops after an access that
// calls for a move, and then sets `must_adjust`.
pub fn Controller.track(edit self, id: WorkerId, end: Size, edit all: [Progress]) -> Size {
  spec before = positions_of(old all)
  require 0 < end - all[id].position <= reach, all[id].quiet_end != never_quiet
  proved require @is_valid(), @allows(all), not @must_adjust
  claim never allocates
  claim @is_valid() and @allows(all) and @has_roster_of(old self)
  claim positions_of(all) == before.with_item_at(id, result) and before[id] < result <= end

  // It never passes an access that calls for a move, and it stops for nothing else.
  claim every position in before[id]..result { not @is_move_due(before.with_item_at(id, position)) }
  claim @must_adjust == @is_move_due(positions_of(all)) and (@must_adjust or result == end)

  if end <= all[id].quiet_end or @loosen(id, end, edit all[id]) or not @is_needed {
    all[id].position = end
    proof passes_calmly(old self, self, before, id, end)
    return end
  }

  @follow(id, end, edit all)
}

// Moves a worker to `end`, which is past its `quiet_end`, if bounds show that nothing happens until
// then. If it returns false, call `track`. A worker's last access is never quiet.
pub simd fn Controller.loosen(edit self, id: Int, end: Int, edit progress: Progress) -> Bool {
  proved require @is_valid(), @allows_one(id, progress), not @must_adjust, end > progress.quiet_end
  proved require end <= progress.position + reach
  claim never allocates
  claim @is_valid() and @allows_one(id, progress) and not @must_adjust and @differs_at(old self, id)
  claim progress.position == if result { end } else { old progress.position }
  claim if result { end >= old progress.position or not @is_needed }
  claim if result and @is_needed { is_calm(@load, @roster, old @gauges, @gauges) }

  if end > @gauges[id].last_access or progress.quiet_end == never_quiet { return false }
  if not @is_needed {
    (progress.position, progress.quiet_end) = (end, @gauges[id].last_access)
    return true
  }

  if @is_growing and end > @gauges[id].window { return false }
  outlook = @gauges[id].look_ahead(progress.quiet_end, end)
  if @most_own - @gauges[id].most + outlook.most > @own_ceiling { return false }

  @make_loose(id, progress.position, end)
  spec loosened = self
  proof narrows(@load, @roster, old @gauges, old @gauges, @gauges, @gauges)
  fewest = @least_own + min(outlook.least - @gauges[id].least, 0) + @demand.total_with_wanted
  if fewest <= @room_for_next { return false }

  (progress.position, progress.quiet_end) = (end, @jump(id, outlook, end))
  proof {
    bounds_rule_out_moves(old self, loosened, self, id, outlook, end)
    narrows(@load, @roster, old @gauges, @gauges, @gauges, @gauges)
  }

  true
}

inline fn Controller.make_loose(edit self, id: Int, position: Int, end: Int) {
  spec before = (old @gauges)[id]
  proved require @is_sound(), 0 <= id < @gauges.size, before.is_running()
  proved require before.start <= position <= before.last() < end <= before.last_access
  proved require not @is_growing or end <= before.window, end <= position + reach
  claim @is_sound() and @differs_at(old self, id) and @has_limits_of(old self)
  claim is_loosened(@gauges[id], before, end) and @gauges[id].start == position
  claim @most_own == old @most_own

  edit gauge = @gauges[id]
  if not gauge.is_loose { @loose.push(id) }

  // The lower bound is only needed while somebody is waiting to resume.
  if @roster.suspended.is_empty() {
    gauge.loosen(proof_only(position), if @is_growing { gauge.window } else { nowhere })
  } else {
    gauge.leave_early(position, end, edit @demand)
  }

  proof stays_sound(old self, self, id)
}

inline fn Controller.jump(edit self, id: Int, outlook: Outlook, end: Int) -> Int {
  spec before = (old @gauges)[id]
  proved require @is_sound(), 0 <= id < @gauges.size, before.is_running(), before.is_loose
  proved require before.foresees(outlook, end), before.shared_end >= end
  claim @is_sound() and @differs_at(old self, id) and @has_limits_of(old self)
  claim has_jumped(@gauges[id], before, outlook, end) and @gauges[id].quiet_end == result

  edit gauge = @gauges[id]
  (least, most) = (@least_own - gauge.least, @most_own - gauge.most)
  quiet_end = gauge.jump(outlook, end)
  (@least_own, @most_own) = (least + gauge.least, most + gauge.most)
  proof stays_sound(old self, self, id)
  quiet_end
}

// Tracks accesses one change at a time.
simd fn Controller.follow(edit self, id: WorkerId, end: Size, edit all: [Progress]) -> Size {
  spec before = positions_of(old all)
  require end <= @gauges[id].last_access + 1
  proved require @is_valid(), @allows(all), not @must_adjust, @is_needed
  proved require all[id].position < end, all[id].quiet_end != never_quiet
  claim @is_valid() and @allows(all) and @has_roster_of(old self)
  claim positions_of(all) == before.with_item_at(id, result) and before[id] < result <= end
  claim every position in before[id]..result { not @is_move_due(before.with_item_at(id, position)) }
  claim @must_adjust == @is_move_due(positions_of(all)) and (@must_adjust or result == end)

  proof quiet_accesses_are_safe(self, all)
  @settle_peak(edit all)
  spec settled = self
  var position = all[id].position
  @settle_worker(id, position)
  prove before.with_item_at(id, position) == before
  while position < end and not @must_adjust {
    invariant @is_sound() and @has_limits() and @loose.size == 0 and @differs_at(settled, id)
    invariant before[id] <= position <= end and @gauges[id].is_at(position)

    invariant @must_adjust == @is_move_due(before.with_item_at(id, position))

    position = @step(id, end, proof_only(before))
  }

  all[id].position = position
  all[id].quiet_end = @extend(id)
  @set_limits()
  prove @allows(all) and positions_of(all) == before.with_item_at(id, position)
  proof is_valid_once_exact(self, positions_of(all))
  position
}

// Makes accesses up to the next change, and sees whether that calls for a move. The other workers
// are at these positions.
inline fn Controller.step(
  edit self,
  id: WorkerId,
  end: Size,
  positions: ProofOnly<List<Int>>,
) -> Int {
  spec start = (old @gauges)[id].start
  proved require @is_sound(),
    @has_limits(),
    @loose.size == 0,
    id < @gauges.size,
    positions.size == @gauges.size
  proved require @gauges[id].is_at(start), start < end <= @gauges[id].last_access + 1
  proved require are_others_in_spans(positions, @gauges, id),
    not @is_move_due(positions.with_item_at(id, start))
  claim @is_sound() and @has_limits() and @loose.size == 0 and @differs_at(old self, id)
  claim start < result <= end and @gauges[id].is_at(result)
  claim every position in start..result { not @is_move_due(positions.with_item_at(id, position)) }
  claim @must_adjust == @is_move_due(positions.with_item_at(id, result))

  edit gauge = @gauges[id]
  others = @most_own - gauge.most
  gauge.step(end, edit @demand)
  own = others + gauge.most
  (@least_own, @most_own) = (own, own)
  @must_adjust = (own + @demand.total > @frames and @roster.running.size > 1)
    or own + @demand.total_with_wanted <= @room_for_next

  // If a move is due, the peak is taken after it.
  if not @must_adjust { @peak_total = max(@peak_total, own + @demand.total) }

  position = gauge.set.position
  proof {
    totals_are_exact(old self, positions.with_item_at(id, start))
    stays_sound(old self, self, id)
    totals_are_exact(self, positions.with_item_at(id, position))
    steady_accesses_change_nothing(@load, @roster, positions, id, start, position - 1)
  }

  position
}

// Makes the totals exact, and takes the peak if that has been put off.
inline fn Controller.settle_peak(edit self, edit all: [Progress]) {
  proved require @is_sound(), @allows(all)
  claim @has_settled(all, old self, old all)

  @settle(edit all)
  if replace(edit @is_growing, false) { @peak_total = max(@peak_total, @total()) }
}

// Makes the totals exact.
simd fn Controller.settle(edit self, edit all: [Progress]) {
  proved require @is_sound(), @allows(all)
  claim @has_settled(all, old self, old all)

  while @loose.size > 0 {
    invariant @is_sound() and @allows(all) and @has_roster_of(old self) and @has_limits_of(old self)

    id = @loose.top()
    @settle_worker(id, all[id].position)
    all[id].quiet_end = @extend(id)
    @forget_top()
  }
}

inline fn Controller.forget_top(edit self) {
  proved require @is_sound(), @loose.size > 0, @gauges.get(@loose.top())?.is_loose == false
  claim @is_sound() and @has_roster_of(old self) and @has_limits_of(old self)

  @loose.pop()
}

inline fn Controller.settle_worker(edit self, id: WorkerId, position: Size) {
  proved require @is_sound(), id < @gauges.size, @gauges[id].is_running()
  proved require @gauges[id].start <= position <= @gauges[id].last()
  claim @is_sound() and @differs_at(old self, id) and @has_limits_of(old self)
  claim @gauges[id].is_at(position)

  edit gauge = @gauges[id]
  (least, most) = (@least_own - gauge.least, @most_own - gauge.most)
  gauge.settle(position, edit @demand)
  (@least_own, @most_own) = (least + gauge.least, most + gauge.most)
  proof stays_sound(old self, self, id)
}

// Returns the `quiet_end` of a worker that has just been settled.
inline fn Controller.extend(edit self, id: WorkerId) -> Int {
  proved require @is_sound(), id < @gauges.size, @gauges[id].is_at(@gauges[id].start)
  claim @is_sound() and @differs_at(old self, id) and @has_limits_of(old self)
  claim @gauges[id].start == (old @gauges)[id].start and @gauges[id].quiet_end == result
  claim not @gauges[id].is_loose

  quiet_end = @gauges[id].extend()
  proof stays_sound(old self, self, id)
  quiet_end
}

fn Controller.set_limits(edit self) {
  claim @has_limits() and @is_sound() == (old self).is_sound()

  peak = if @is_growing { Int.max_value() } else { @peak_total }
  ceiling = if @roster.running.size > 1 { min(@frames, peak) } else { peak }
  @own_ceiling = ceiling - @shared_count
  @room_for_next =
    @roster.suspended.first().map(id => @frames - @gauges[id].most) else Int.min_value()
}

// Stops counting a running worker that has made its last access.
pub fn Controller.finish(edit self, id: WorkerId, edit all: [Progress]) {
  require all[id].quiet_end != never_quiet
  proved require @is_valid(), @allows(all)
  claim @is_valid()
    and @allows(all)
    and positions_of(all) == positions_of(old all)
    and @load == old @load

  // It leaves the total, so its pages hold nobody up. Nobody else moves.
  claim @roster.suspended == (old @roster).suspended and @is_needed == old @is_needed
  claim if @is_needed {
    @roster.running == (old @roster).running.filter(other => other != id)
  }

  if @is_needed {
    @settle(edit all)
    spec settled = self
    @roster.finish(id)
    @gauges[id].finish(edit @demand)
    @count_own_pages(id, -1)
    @must_adjust = true
    proof stays_sound_without(settled, self, id)
  }

  all[id].quiet_end = never_quiet
}

// Suspends or resumes one worker. Call this until it returns none. A move takes time in proportion
// to the shared pages that are involved.
pub fn Controller.adjust(edit self, edit all: [Progress]) -> Move? {
  spec positions = positions_of(old all)
  spec was_running = old @roster.running
  proved require @is_valid(), @allows(all), @must_adjust
  claim @is_valid() and @allows(all) and positions_of(all) == positions and @load == old @load

  // A worker is suspended exactly when the real sets don't fit and it isn't alone.
  claim (result is some(:suspended(_)))
    == (@load.total(was_running, positions) > @load.frames and was_running.size > 1)

  // One resumes only from the front of the line, and only if its real set fits or it's alone.
  claim if result is some(:resumed(worker)) {
    (old @roster).suspended.first() == worker
      and @roster.running == was_running + [worker]
      and (@load.total(@roster.running, positions) <= @load.frames or was_running.is_empty())
  }

  claim @must_adjust == (result is not none) and (@must_adjust or not @is_move_due(positions))

  // The total is then exact, and so is each shared page's count of holders.
  claim @most_own + @demand.total == @load.total(@roster.running, positions)
  claim every page: SharedPage {
    @demand.holders(page) == @load.holders(@roster.running, positions, page, positions.size)
  }

  @settle(edit all)
  spec settled = self
  proof totals_are_exact(self, positions)
  need = Need { now: @total(), with_next: @total_with_next() }
  move = @roster.adjust(need, @frames) else {
    @must_adjust = false
    @peak_total = max(@peak_total, need.now)
    @set_limits()
    proof is_valid_once_exact(self, positions_of(all))
    return none
  }

  match move {
    :suspended(worker) => @suspend(worker, edit all[worker], proof_only(settled.roster))
    :resumed(worker) => @resume(worker, edit all[worker], proof_only(settled.roster))
  }

  proof totals_are_exact(self, positions)
  move
}

// Whether the first in line could resume if only these workers were running. None of them may have
// made an access since it started or resumed, so their shared pages are still listed.
pub fn Controller.has_room_beside(self, workers: [WorkerId]) -> Bool {
  require not @roster.suspended.is_empty()

  ids = workers + [@roster.suspended[0]]
  own = ids.sum(id => @gauges[id].most)
  if workers.is_empty() or own + @shared_count <= @frames { return true }

  var shared = Set<SharedPage>()
  for id in ids { shared.extend(@gauges[id].set.shared_pages()) }
  own + shared.size <= @frames
}

// Suspends a running worker, to make room for the first in line. Call `adjust` next.
pub fn Controller.swap_out(edit self, id: WorkerId, edit all: [Progress]) {
  require @is_needed
  proved require @is_valid(), @allows(all), @roster.running.has(id)
  claim @is_valid() and @allows(all) and @must_adjust and @load == old @load
  claim positions_of(all) == positions_of(old all)

  // It joins the back of the line, and nobody else moves.
  claim @roster.running == (old @roster).running.filter(other => other != id)
  claim @roster.suspended.items() == (old @roster).suspended.items() + [id]

  @settle(edit all)
  spec settled = self
  @roster.swap_out(id)
  @suspend(id, edit all[id], proof_only(settled.roster))
  @must_adjust = true
}

fn Controller.total_with_next(self) -> Int {
  own_size = @roster.suspended.first().map(id => @gauges[id].most) else 0
  @most_own + own_size + @demand.total_with_wanted
}

// These two catch up with a move that has been made from the roster `before`.
fn Controller.suspend(edit self, id: WorkerId, edit progress: Progress, before: ProofOnly<Roster>) {
  proved require @is_sound_for(before), @loose.size == 0, @allows_one(id, progress)
  proved require is_among(before.running, id),
    every other: Int {
      is_among(@roster.running, other) == (other != id and is_among(before.running, other))
    }

  proved require @roster.suspended.items() == before.suspended.items() + [id]
  claim @is_sound()
    and @loose.size == 0
    and @allows_one(id, progress)
    and differ_at(@gauges, old @gauges, id)
  claim progress.position == old progress.position

  prove is_among(before.running, id) and @gauges[id].is_running() and not @gauges[id].is_loose
  edit gauge = @gauges[id]
  gauge.settle(progress.position, edit @demand)
  gauge.suspend(edit @scratch, edit @demand)
  if @roster.suspended.size == 1 { gauge.set_wanted(true, edit @demand) }
  @count_own_pages(id, -1)
  progress.quiet_end = never_quiet
  proof sums_change_at(old @gauges, @gauges, id)
  prove before.suspended.first() != id
  prove are_running(@gauges, @load, @roster.running)
  prove are_waiting(@gauges, @roster, @demand)
  prove are_stacked(@gauges, @loose)
  prove add_up_to(@gauges, @demand)
}

fn Controller.resume(edit self, id: WorkerId, edit progress: Progress, before: ProofOnly<Roster>) {
  proved require @is_sound_for(before), @loose.size == 0, @allows_one(id, progress)
  proved require @roster.running == before.running + [id],
    [id] + @roster.suspended.items() == before.suspended.items()
  claim @is_sound()
    and @loose.size == 0
    and @allows_one(id, progress)
    and differ_at(@gauges, old @gauges, id)
  claim progress.position == old progress.position

  prove before.suspended.first() == id and @gauges[id].is_suspended()
  prove every other in @roster.suspended.items() {
    other != id and other < @gauges.size and @gauges[other].is_suspended()
  }

  @gauges[id].set_wanted(false, edit @demand)
  @gauges[id].resume(edit @demand)
  if @roster.suspended.first() is some(next) { @gauges[next].set_wanted(true, edit @demand) }
  @count_own_pages(id, 1)
  proof sums_change_at(old @gauges, @gauges, id)
  prove every other: Int {
    is_among(@roster.running, other) == (other == id or is_among(before.running, other))
  }

  progress.quiet_end = @extend(id)
}

inline fn Controller.count_own_pages(edit self, id: WorkerId, change: Int) {
  @least_own += change * @gauges[id].most
  @most_own += change * @gauges[id].most
}
