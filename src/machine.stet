// Replays traces on a server with one processor, which takes the ready workers in turn.
//
// An access takes one tick. Nothing else takes the processor's time: a worker that faults or pauses
// gives way at once. Time isn't stepped a tick at a time, but jumps to the next thing that happens.
import ./codes { nowhere }
import ./controller { Controller, quiet_accesses_are_safe }
import ./disk { Disk, ReadTicks, end_of_time }
import ./frames { FrameCount, Frames }
import ./gauge { reach }
import ./history { Window }
import ./ledger { ClockOverflow, Ledger }
import ./lineup { Lineup }
import ./load { Load }
import ./progress { Progress, positions_of }
import ./roster { Move }
import ./timesheet { Stopwatch, Timesheet }
import ./trace { Pause, Trace, WorkerId, Workload, uses_of }

pub type Quantum = Int where it >= 1
pub type SwapTicks = Int where it >= 1

pub data Server {
  frames: FrameCount,
  read_ticks: ReadTicks,
  quantum: Quantum,
  window: Window,
  swap_after: SwapTicks? = none,  // How long a suspension lasts before its worker is swapped in.
  is_checked: Bool,               // Whether an Audit looks at each access, which is slower.
  is_timed: Bool = false,         // Whether each worker has a Stopwatch.
}

// `unlimited` has all the frames that it can use, so it shows what the others lose to paging.
pub type Mode = uncontrolled | controlled | unlimited

// `total` is that of the running workers' sets, after the move.
pub data Event { tick: Int, move: Move, set_size: Size, total: Int }

// The ticks so far, and how many accesses one worker has made in them.
pub data Snapshot { ticks: Ledger, worker: WorkerId, accesses: Int }

pub data Outcome {
  ticks: Ledger,
  accesses: List<Int>,       // How many each worker made.
  finishes: List<Snapshot>,  // Of each worker as it finished, earliest first.
  reads: Int,
  peak_total: Int,  // The most pages that the running workers' sets held, once they were adjusted.
  suspensions: Int,
  longest_suspension: Int,           // Of those that ended.
  timesheets: List<Timesheet> = [],  // Each worker's, if the server is timed.
}

pub fn Outcome.snapshot(self, worker: WorkerId) -> Snapshot {
  Snapshot { ticks: @ticks, worker, accesses: @accesses[worker] }
}

// Replays the first `worker_count` traces until they end or the deadline comes, and calls `observe`
// for each move.
pub fn replay(
  workload: Workload,
  worker_count: Size,
  server: Server,
  mode: Mode,
  deadline: Int?,
  observe: fn(Event),
) -> Outcome {
  require deadline is none or not server.is_timed
  claim if succeeds {
    every sheet in result.timesheets { sheet.adds_up() }
  }

  var machine = Machine.new(workload, worker_count, server, mode, known_peak: 0)
  machine.run_to(deadline, observe)
  var timesheets = List<Timesheet>()
  for watch in take machine.stopwatches { timesheets.push(watch.stop()) }
  Outcome {
    ticks: machine.ticks,
    accesses: machine.progress.map(progress => progress.position),
    finishes: machine.finishes,
    reads: machine.disk.reads_done(machine.ticks.now),
    peak_total: machine.controller.peak(edit machine.progress),
    suspensions: machine.suspensions,
    longest_suspension: machine.longest_suspension,
    timesheets,
  }
}

// When to take a snapshot, and of which worker.
pub data Stop { tick: Int, worker: WorkerId }

// Returns the same replay's snapshot at each of the stops, which are in order, and its suspensions
// by the last of them. The clock stands still once the traces end. It's quicker, since it seeks no
// peak.
pub fn snapshots(
  workload: Workload,
  worker_count: Size,
  server: Server,
  mode: Mode,
  stops: [Stop],
) -> (List<Snapshot>, Int) {
  require stops.map(stop => stop.tick).is_sorted()

  var machine = Machine.new(workload, worker_count, server, mode, known_peak: endless)
  var taken = List<Snapshot>()
  for stop in stops {
    machine.run_to(stop.tick, _ => {})
    taken.push(machine.snapshot(stop.worker))
  }

  (taken, machine.suspensions)
}

const endless = Int.max_value()

// A suspended worker stays in line until it reaches the front, since a suspension doesn't stop a
// read or a pause.
data Worker {
  pause_ticks: Int = 0,  // The length of its next pause.
  pauses: [Pause],       // Those after that one.
  pause_end: Int = 0,    // Of its latest pause.
  size: Size,
  is_parked: Bool = false,  // It's suspended, and has left the line.
  suspended_at: Int? = none,
  resumed_from: Int = 0,  // Its position when it started or last resumed.
}

// A turn that has been given to a ready worker, and the position at which it's up.
data Turn { worker: Int, end: Int }

type Machine {
  quantum: Size,
  swap_after: SwapTicks?,
  controller: Controller,
  frames: Frames,
  disk: Disk,
  workers: List<Worker>,
  progress: List<Progress>,
  stopwatches: List<Stopwatch>,  // This is empty unless the server is timed.
  lineup: Lineup,
  turn: Turn? = none,

  // A swap is due, but can't be made before this tick. A move ends the wait, and so does a
  // passed-over worker's next access or pause.
  swap_waits_until: Int? = none,
  unfinished: Size,
  ticks: Ledger = Ledger.new(),
  finishes: List<Snapshot> = [],
  suspensions: Int = 0,
  longest_suspension: Int = 0,
}

// No worker has gone where the controller doesn't allow, and each access so far has been one tick
// of useful work.
spec fn Machine.is_in_order(self) -> Bool {
  @controller.is_valid()
    and @controller.allows(@progress)
    and @ticks.work == accesses_made(@progress)
}

spec fn accesses_made(all: [Progress]) -> Int { all.sum(progress => progress.position) }

// Accesses are only made while this holds.
spec fn Machine.may_run(self) -> Bool { @is_in_order() and not @controller.must_adjust }

fn Machine.new(
  workload: Workload,
  worker_count: Size,
  server: Server,
  mode: Mode,
  known_peak: Int,
) -> Machine {
  require workload.window == server.window
  claim result.may_run()
  claim result.controller.load == Load {
    uses: uses_of(workload.traces[..worker_count]),
    shared_end: workload.shared_end,
    frames: if mode is :controlled { server.frames } else { endless },
  }

  (traces, shared_end) = (workload.traces[..worker_count], workload.shared_end)

  // A controller that believes in endless frames measures the sets, but never suspends anyone.
  (frames, frames_believed) = match mode {
    :uncontrolled => (server.frames, endless)
    :controlled => (server.frames, server.frames)
    :unlimited => (endless, endless)
  }

  var workers = List<Worker>(), progress = List<Progress>()
  for _id, trace in traces {
    invariant progress.size == _id and accesses_made(progress) == 0

    var worker = Worker { pauses: trace.pauses, size: trace.history.accesses.size }
    progress.push(Progress { next_pause: worker.take_pause() })
    workers.push(worker)
  }

  Machine {
    quantum: min(server.quantum, nowhere),  // No trace is long enough to tell the difference.
    swap_after: server.swap_after,
    controller: Controller.new(traces, shared_end, frames_believed, known_peak),
    frames: Frames.new(traces, shared_end, frames, server.is_checked),
    disk: Disk.new(server.read_ticks),
    workers,
    progress,
    stopwatches: List.filled(if server.is_timed { traces.size } else { 0 }, Stopwatch.new()),
    lineup: Lineup.new(traces.size),
    unfinished: traces.size,
  }
}

fn Machine.run_to(edit self, deadline: Int?, observe: fn(Event)) {
  proved require @may_run()

  // Whenever it stops, no suspension or resumption that the sets call for is overdue.
  claim if succeeds {
    @may_run() and not @controller.is_move_due(positions_of(@progress))
  }

  claim if succeeds { @controller.load == old @controller.load }

  end = deadline else end_of_time
  while @unfinished > 0 and @ticks.now < end {
    // Every move that's due is made before anybody runs again.
    invariant @may_run() and @controller.load == old @controller.load

    @frames.prepare(@ticks.now, @disk, edit @progress)
    @turn = if @swap_waits_until is some(tick) {
      @run_while_swap_waits(min(tick, end))
    } else {
      stop = min(@swap_tick() else end, end)
      if @turn is some(turn) { @continue_turn(turn, stop) } else { @run_plain_turns(stop) }
    }

    @obey_controller(observe)
  }

  if @unfinished > 0 and deadline is none { fail ClockOverflow {} }
  proof quiet_accesses_are_safe(@controller, @progress)
}

fn Machine.snapshot(self, worker: WorkerId) -> Snapshot {
  Snapshot { ticks: @ticks, worker, accesses: @progress[worker].position }
}

// The frames' log is trimmed after at most this many ticks, and so at most this many runs.
const ticks_at_once = 1 << 16

// After a fault that comes this soon, the next turn probably ends in one too.
const short_run = 16

// This is the hot loop. It runs turns that end in a fault, a pause or the quantum, and returns any
// other as soon as it finds it.
simd fn Machine.run_plain_turns(edit self, deadline: Int) -> Turn? {
  proved require @may_run()
  claim if succeeds { @may_run() and @controller.load == old @controller.load }

  last_tick = @ticks.now + min(deadline - @ticks.now, ticks_at_once)
  longest = min(@quantum, reach)
  loop {
    invariant @may_run() and @controller.load == old @controller.load

    turn = try @next_turn(deadline)
    id = turn.worker
    Progress { position: start, next_pause, quiet_end, .. } = copy @progress[id]
    end = @frames.hits_until(id, @progress[id], min(start + longest, next_pause))
    horizon = min(last_tick, @frames.full_at)
    if end - start >= min(horizon - @ticks.now, reach) { return turn }
    if end > quiet_end and not @controller.loosen(id, end, edit @progress[id]) { return turn }

    @work(id, start, end)
    prove @may_run()
    if end == turn.end {
      @lineup.add_ready(id, @ticks.now)
      @run_whole_turns(horizon)
    } else if end == next_pause {
      @pause(id)
    } else if @fault(id) {
      if end - start < short_run { @run_faulting_turns(last_tick) }
    } else {
      return turn
    }
  }
}

// Gives the first worker in line a turn once it's ready. Unless that's before the deadline, it
// stays in line, since a swap may then resume it, or put another ahead of it.
inline fn Machine.next_turn(edit self, deadline: Int) -> Turn? {
  claim succeeds and @ticks.work == old @ticks.work

  ready_at = @lineup.next_tick()
  if ready_at > u64(@ticks.now) {
    @wait_until(min(Int(ready_at), deadline))
    if ready_at >= u64(deadline) { return none }
  }

  worker = @lineup.pop().worker
  Turn { worker, end: @progress[worker].position + @quantum }
}

// Runs turns that need nothing but the processor, for as long as they come one after another.
inline fn Machine.run_whole_turns(edit self, horizon: Int) {
  proved require @may_run()
  claim if succeeds { @may_run() }
  claim @ticks.paging == old @ticks.paging and @ticks.idle == old @ticks.idle

  var now = @ticks.now
  (quantum, last_start) = (@quantum, horizon - @quantum)
  @lineup.rotate_others(entry => {
    // The work since `@ticks.now` is only charged after the last of these turns.
    invariant @controller.allows(@progress)
      and @ticks.work + (now - @ticks.now) == accesses_made(@progress)

    id = entry.worker
    edit progress = @progress[id]
    (start, end) = (progress.position, progress.position + quantum)
    if end > progress.next_pause or end > progress.quiet_end or now >= last_start { return none }
    if end > progress.next_fault or @frames.first_suspect(id, start, end) < end { return none }
    progress.position = end
    @frames.touch(id, start, end, now)
    if edit @stopwatches.get(id) is some(watch) { watch.work(now, now + quantum) }
    now += quantum
    now
  })

  @ticks.charge(now - @ticks.now, :work)
}

// The same for turns that begin with a read and end with a fault on an own page.
simd fn Machine.run_faulting_turns(edit self, last_tick: Int) {
  proved require @may_run()
  claim if succeeds { @may_run() }
  claim @ticks.idle == old @ticks.idle

  var now = @ticks.now, work = 0
  @lineup.rotate_readers(entry => {
    id = entry.worker
    edit progress = @progress[id]
    (start, end, begin) = (progress.position, progress.next_fault, max(now, Int(entry.tick)))
    count = end - start
    if count <= 0 or count >= @quantum or count >= min(last_tick, @frames.full_at) - begin {
      return none
    }

    if end >= progress.next_pause or end > progress.quiet_end { return none }
    if @frames.first_suspect(id, start, end) < end
        or not @frames.pass_sure_fault(id, edit progress) {
      return none
    }

    progress.position = end
    @frames.touch(id, start, end, begin)
    (now, work) = (begin + count, work + count)
    arrival = @frames.request(id, end, now, edit @disk)
    if edit @stopwatches.get(id) is some(watch) {
      watch.work(begin, now)
      watch.fault(now, arrival)
    }

    arrival
  })

  @ticks.charge(work, :work)
  @ticks.charge(now - @ticks.now, :paging)
}

// Takes any turn as far as the next thing that happens, and returns it unless it's over.
simd fn Machine.continue_turn(edit self, turn: Turn, deadline: Int) -> Turn? {
  proved require @may_run()
  claim if succeeds { @is_in_order() and @controller.load == old @controller.load }

  id = turn.worker
  if @workers[id].suspended_at is not none {
    @workers[id].is_parked = true
    return none
  }

  start = @progress[id].position
  last = start + min(min(deadline, @frames.full_at) - @ticks.now, reach)
  hits_end =
    @frames.hits_until(id, @progress[id], min(min(turn.end, @progress[id].next_pause), last))
  if hits_end > start {
    end = @controller.track(id, hits_end, edit @progress)
    @work(id, start, end)
    if end == @workers[id].size {
      @controller.finish(id, edit @progress)
      @unfinished -= 1
      @finishes.push(@snapshot(id))
      return none
    }

    // The controller and the frames act before the worker's next access is looked at.
    if end < turn.end and (@controller.must_adjust or end == last) { return turn }
  }

  if @progress[id].position == turn.end {
    @lineup.add_ready(id, @ticks.now)
  } else if @progress[id].position == @progress[id].next_pause {
    @pause(id)
  } else if not @fault(id) {
    return turn
  }

  none
}

// Takes turns one at a time, so as to stop just after a passed-over worker's access, or the first
// tick of its pause.
fn Machine.run_while_swap_waits(edit self, deadline: Int) -> Turn? {
  proved require @may_run()
  claim if succeeds { @is_in_order() and @controller.load == old @controller.load }

  turn = @turn else return @next_turn(deadline)
  if @has_run(turn.worker) { return @continue_turn(turn, deadline) }
  next_tick = @ticks.now + 1
  rest = @continue_turn(turn, next_tick)
  if @has_run(turn.worker) or @is_paused(turn.worker) { @swap_waits_until = next_tick }
  rest
}

inline fn Machine.wait_until(edit self, tick: Int) {
  // A tick without an access is paging wait while the disk is busy, and idle after that.
  spec before = old @ticks
  spec free_at = min(max(old @disk.busy_until, before.now), tick)
  claim succeeds and @ticks.now == tick and @ticks.work == before.work
  claim @ticks.paging == before.paging + (free_at - before.now)
  claim @ticks.idle == before.idle + (tick - free_at)

  if tick <= @disk.busy_until { return @ticks.charge(tick - @ticks.now, :paging) }
  @ticks.charge(max(@disk.busy_until - @ticks.now, 0), :paging)
  @ticks.charge(tick - @ticks.now, :idle)
}

inline fn Machine.work(edit self, worker: Int, start: Int, end: Int) {
  // Each access is one tick of useful work.
  claim if succeeds { @ticks.work == old @ticks.work + (end - start) }
  claim @ticks.paging == old @ticks.paging and @ticks.idle == old @ticks.idle

  @progress[worker].position = end
  if end > start {
    @frames.touch(worker, start, end, @ticks.now)
    if edit @stopwatches.get(worker) is some(watch) {
      watch.work(@ticks.now, @ticks.now + (end - start))
    }
  }

  @ticks.charge(end - start, :work)
}

inline fn Machine.pause(edit self, id: Int) {
  @workers[id].pause_end = @ticks.after(@workers[id].pause_ticks)
  @lineup.add_pauser(id, @workers[id].pause_end)
  if edit @stopwatches.get(id) is some(watch) { watch.pause(@ticks.now, @workers[id].pause_end) }
  @progress[id].next_pause = @workers[id].take_pause()
}

// Makes its next pause the current one, and returns its position.
inline fn Worker.take_pause(edit self) -> Int {
  [pause, ..] = @pauses else return nowhere
  @pause_ticks = pause.ticks
  @pauses = @pauses[1..]
  @pauses.prefetch(0)
  @pauses.prefetch(8)
  pause.position
}

// Returns false if the worker's page is there after all.
inline fn Machine.fault(edit self, id: Int) -> Bool {
  arrival = match @frames.look_up(id, edit @progress[id], @ticks.now, edit @disk) {
    :present => return false
    :requested(tick) => {
      @lineup.add_reader(id, tick)
      tick
    }
    :coming(tick) => {
      @lineup.add_rider(id, tick)
      tick
    }
  }

  if edit @stopwatches.get(id) is some(watch) { watch.fault(@ticks.now, arrival) }
  true
}

fn Machine.obey_controller(edit self, observe: fn(Event)) {
  proved require @is_in_order()
  claim @may_run() and @controller.load == old @controller.load

  while @next_move() is some(move) {
    worker = match move {
      :suspended(worker) => {
        @suspend(worker)
        worker
      }
      :resumed(worker) => {
        @resume(worker)
        worker
      }
    }

    set_size = @controller.set_size(worker)
    observe(Event { tick: @ticks.now, move, set_size, total: @controller.total() })
  }
}

// Has the controller make its next move, and returns it. A swap only comes when there's no other,
// and is just a suspension: the waiting worker then resumes by the usual rule, as soon as it fits.
fn Machine.next_move(edit self) -> Move? {
  spec before = old self
  spec positions = positions_of(old @progress)
  spec was_running = before.controller.roster.running
  spec is_overloaded = was_running.size > 1
    and before.controller.load.total(was_running, positions) > before.controller.load.frames
  proved require @is_in_order()
  claim @is_in_order() and @controller.load == old @controller.load
  claim result is not none or not @controller.must_adjust

  // A worker is suspended whenever the sets don't fit and it isn't alone, and else only for a swap.
  claim if is_overloaded { result is some(:suspended(_)) }
  claim if result is some(:suspended(worker)) and not is_overloaded {
    not before.controller.is_move_due(positions)
      and before.has_waited_for_swap()
      and (before.has_run_longest(worker) or before.is_last_resort(worker))
  }

  // Swap or no swap, one resumes only from the front of the line, and only if it fits or is alone.
  claim if result is some(:resumed(worker)) {
    before.controller.roster.suspended.first() == worker
      and (was_running.is_empty()
        or @controller.load.total(was_running + [worker], positions) <= @controller.load.frames)
  }

  proof if not @controller.must_adjust { quiet_accesses_are_safe(@controller, @progress) }
  if @controller.must_adjust and @controller.adjust(edit @progress) is some(move) {
    @swap_waits_until = none
    return move
  }

  // A swap is only tried as a tick ends, before any pause can begin in the next.
  if @ticks.now < (try @swap_tick()) or @ticks.now < (@swap_waits_until else 0) { return none }
  worker = @worker_to_swap_out() else {
    @swap_waits_until = if @is_line_paused() { @first_pause_end() } else { end_of_time }
    return none
  }

  @swap_waits_until = none
  @controller.swap_out(worker, edit @progress)
  :suspended(worker)
}

// Whether there are swaps, and the first in line's present suspension has lasted long enough for
// one.
spec fn Machine.has_waited_for_swap(self) -> Bool {
  @swap_after is some(limit)
    and @controller.roster.suspended.first() is some(first)
    and @workers.get(first)?.suspended_at is some(since)
    and @ticks.now - since >= limit
}

// Whether a running worker has made an access since it started or resumed, and none that has been
// running longer has.
spec fn Machine.has_run_longest(self, worker: Int) -> Bool {
  running = @controller.roster.running
  any at, id in running {
    id == worker and @has_moved_on(id) and every older in running[..at] { not @has_moved_on(older) }
  }
}

// Whether a paused worker may be swapped out: a suspended one could run, no running one has made an
// access since it started or resumed, and none that has been running longer is paused.
spec fn Machine.is_last_resort(self, worker: Int) -> Bool {
  running = @controller.roster.running
  @keeps_a_worker_out()
    and (every id in running { not @has_moved_on(id) })
    and any at, id in running {
      id == worker and @is_in_pause(id) and every older in running[..at] { not @is_in_pause(older) }
    }
}

spec fn Machine.keeps_a_worker_out(self) -> Bool {
  any id in @controller.roster.suspended.items() { not @is_in_pause(id) }
}

spec fn Machine.is_in_pause(self, id: Int) -> Bool {
  0 <= id < @workers.size and @workers[id].pause_end > @ticks.now
}

spec fn Machine.has_moved_on(self, id: Int) -> Bool {
  id < min(@progress.size, @workers.size)
    and 0 <= id
    and @progress[id].position > @workers[id].resumed_from
}

// Returns when the first suspended worker is due to be swapped in, unless that's never.
fn Machine.swap_tick(self) -> Int? {
  limit = try @swap_after
  first = try @controller.roster.suspended.first()
  since = @workers[first].suspended_at else panic("a worker in the suspended line has left")
  since.checked_add(limit)
}

// Returns the next worker that a swap suspends. It's none if suspending all that it may wouldn't
// let the waiting one resume. Paused workers don't trade places among themselves, or they'd keep
// doing so for as long as their pauses last.
fn Machine.worker_to_swap_out(self) -> WorkerId? {
  claim if result is some(worker) { @has_run_longest(worker) or @is_last_resort(worker) }

  // While a suspended worker could run, paused workers alone never hold up a swap.
  claim if result is none and @keeps_a_worker_out() and not @controller.roster.running.is_empty() {
    any id in @controller.roster.running { not @has_moved_on(id) and not @is_in_pause(id) }
  }

  (running, takes_paused) = (@controller.roster.running, not @is_line_paused())
  next = try (running.first_where(worker => @has_run(worker))
    else running.first_where(worker => takes_paused and @is_paused(worker)))
  passed_over =
    running.filter(worker => not @has_run(worker) and not (takes_paused and @is_paused(worker)))
  if @controller.has_room_beside(passed_over) { next } else { none }
}

fn Machine.is_paused(self, worker: Int) -> Bool { @workers[worker].pause_end > @ticks.now }

// Whether every suspended worker is paused.
fn Machine.is_line_paused(self) -> Bool {
  @controller.roster.suspended.all(worker => @is_paused(worker))
}

// Returns when the first of the suspended workers' pauses ends.
fn Machine.first_pause_end(self) -> Int {
  var first = end_of_time
  for worker in @controller.roster.suspended { first = min(first, @workers[worker].pause_end) }
  first
}

// Whether a worker has made an access since it started or last resumed.
fn Machine.has_run(self, worker: Int) -> Bool {
  @progress[worker].position > @workers[worker].resumed_from
}

fn Machine.suspend(edit self, worker: WorkerId) {
  @workers[worker].suspended_at = @ticks.now
  @suspensions += 1
  if edit @stopwatches.get(worker) is some(watch) { watch.set_suspended(@ticks.now, true) }
  if @turn?.worker == worker { (@turn, @workers[worker].is_parked) = (none, true) }
}

fn Machine.resume(edit self, worker: WorkerId) {
  since = @workers[worker].suspended_at.take() else panic("only a suspended worker resumes")
  @longest_suspension = max(@longest_suspension, @ticks.now - since)
  @workers[worker].resumed_from = @progress[worker].position
  if edit @stopwatches.get(worker) is some(watch) { watch.set_suspended(@ticks.now, false) }

  // It goes to the back, unless it's still waiting.
  if not replace(edit @workers[worker].is_parked, false) {
    if @is_paused(worker) { return }
    if @lineup.read_end(worker) is some(tick) and tick > u64(@ticks.now) { return }
    @lineup.remove(worker)
  }

  @lineup.add_ready(worker, @ticks.now)
}
