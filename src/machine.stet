// Replays traces on a server with one processor, which takes the ready workers in turn.
//
// An access takes one tick. Nothing else takes the processor's time: a worker that faults or pauses
// gives way at once. Time isn't stepped a tick at a time, but jumps to the next thing that happens.
//
// This file has the state, the outer loop and the controller's moves. turns.stet runs the workers
// between moves, and swaps.stet says when a swap happens.
part turns, swaps

import ./codes { nowhere }
import ./controller { Controller, quiet_accesses_are_safe }
import ./disk { Disk, ReadTicks, end_of_time }
import ./frames { FrameCount, Frames }
import ./gauge { reach }
import ./history { Window }
import ./ledger { ClockOverflow, Ledger }
import ./lineup { Lineup }
import ./load { Load }
import ./progress { Progress, positions_of }
import ./roster { Move }
import ./timesheet { Stopwatch, Timesheet }
import ./trace { Pause, Trace, WorkerId, Workload, uses_of }

pub type Quantum = Int where it >= 1
pub type SwapTicks = Int where it >= 1

pub data Server {
  frames: FrameCount,
  read_ticks: ReadTicks,
  quantum: Quantum,
  window: Window,
  swap_after: SwapTicks? = none,  // How long a suspension lasts before its worker is swapped in.
  is_checked: Bool,               // Whether an Audit looks at each access, which is slower.
  is_timed: Bool = false,         // Whether each worker has a Stopwatch.
}

// `unlimited` has all the frames that it can use, so it shows what the others lose to paging.
pub type Mode = uncontrolled | controlled | unlimited

// `total` is that of the running workers' sets, after the move.
pub data Event { tick: Int, move: Move, set_size: Size, total: Int }

// The ticks so far, and how many accesses one worker has made in them.
pub data Snapshot { ticks: Ledger, worker: WorkerId, accesses: Int }

pub data Outcome {
  ticks: Ledger,
  accesses: List<Int>,       // How many each worker made.
  finishes: List<Snapshot>,  // Of each worker as it finished, earliest first.
  reads: Int,
  peak_total: Int,  // The most pages that the running workers' sets held, once they were adjusted.
  suspensions: Int,
  longest_suspension: Int,           // Of those that ended.
  timesheets: List<Timesheet> = [],  // Each worker's, if the server is timed.
}

pub fn Outcome.snapshot(self, worker: WorkerId) -> Snapshot {
  Snapshot { ticks: @ticks, worker, accesses: @accesses[worker] }
}

// Replays the first `worker_count` traces until they end or the deadline comes, and calls `observe`
// for each move.
pub fn replay(
  workload: Workload,
  worker_count: Size,
  server: Server,
  mode: Mode,
  deadline: Int?,
  observe: fn(Event),
) -> Outcome {
  require deadline is none or not server.is_timed
  claim if succeeds {
    every sheet in result.timesheets { sheet.adds_up() }
  }

  var machine = Machine.new(workload, worker_count, server, mode, known_peak: 0)
  machine.run_to(deadline, observe)
  var timesheets = List<Timesheet>()
  for watch in take machine.stopwatches { timesheets.push(watch.stop()) }
  Outcome {
    ticks: machine.ticks,
    accesses: machine.progress.map(progress => progress.position),
    finishes: machine.finishes,
    reads: machine.disk.reads_done(machine.ticks.now),
    peak_total: machine.controller.peak(edit machine.progress),
    suspensions: machine.suspensions,
    longest_suspension: machine.longest_suspension,
    timesheets,
  }
}

// When to take a snapshot, and of which worker.
pub data Stop { tick: Int, worker: WorkerId }

// Returns the same replay's snapshot at each of the stops, which are in order, and its suspensions
// by the last of them. The clock stands still once the traces end. It's quicker, since it seeks no
// peak.
pub fn snapshots(
  workload: Workload,
  worker_count: Size,
  server: Server,
  mode: Mode,
  stops: [Stop],
) -> (List<Snapshot>, Int) {
  require stops.map(stop => stop.tick).is_sorted()

  var machine = Machine.new(workload, worker_count, server, mode, known_peak: endless)
  var taken = List<Snapshot>()
  for stop in stops {
    machine.run_to(stop.tick, _ => {})
    taken.push(machine.snapshot(stop.worker))
  }

  (taken, machine.suspensions)
}

const endless = Int.max_value()

// A suspended worker stays in line until it reaches the front, since a suspension doesn't stop a
// read or a pause.
data Worker {
  pause_ticks: Int = 0,  // The length of its next pause.
  pauses: [Pause],       // Those after that one.
  pause_end: Int = 0,    // Of its latest pause.
  size: Size,
  is_parked: Bool = false,  // It's suspended, and has left the line.
  suspended_at: Int? = none,
  resumed_from: Int = 0,  // Its position when it started or last resumed.
}

// A turn that has been given to a ready worker, and the position at which it's up.
data Turn { worker: Int, end: Int }

type Machine {
  quantum: Size,
  swap_after: SwapTicks?,
  next_swap: NextSwap = :when_due,
  controller: Controller,
  frames: Frames,
  disk: Disk,
  workers: List<Worker>,
  progress: List<Progress>,
  stopwatches: List<Stopwatch>,  // This is empty unless the server is timed.
  lineup: Lineup,
  turn: Turn? = none,
  unfinished: Size,
  ticks: Ledger = Ledger.new(),
  finishes: List<Snapshot> = [],
  suspensions: Int = 0,
  longest_suspension: Int = 0,
}

// No worker has gone where the controller doesn't allow, and each access so far has been one tick
// of useful work.
spec fn Machine.is_in_order(self) -> Bool {
  @controller.is_valid()
    and @controller.allows(@progress)
    and @ticks.work == accesses_made(@progress)
}

spec fn accesses_made(all: [Progress]) -> Int { all.sum(progress => progress.position) }

// Accesses are only made while this holds.
spec fn Machine.may_run(self) -> Bool { @is_in_order() and not @controller.must_adjust }

fn Machine.new(
  workload: Workload,
  worker_count: Size,
  server: Server,
  mode: Mode,
  known_peak: Int,
) -> Machine {
  require workload.window == server.window
  claim result.may_run()
  claim result.controller.load == Load {
    uses: uses_of(workload.traces[..worker_count]),
    shared_end: workload.shared_end,
    frames: if mode is :controlled { server.frames } else { endless },
  }

  (traces, shared_end) = (workload.traces[..worker_count], workload.shared_end)

  // A controller that believes in endless frames measures the sets, but never suspends anyone.
  (frames, frames_believed) = match mode {
    :uncontrolled => (server.frames, endless)
    :controlled => (server.frames, server.frames)
    :unlimited => (endless, endless)
  }

  var workers = List<Worker>(), progress = List<Progress>()
  for _id, trace in traces {
    invariant progress.size == _id and accesses_made(progress) == 0

    var worker = Worker { pauses: trace.pauses, size: trace.history.accesses.size }
    progress.push(Progress { next_pause: worker.take_pause() })
    workers.push(worker)
  }

  Machine {
    quantum: min(server.quantum, nowhere),  // No trace is long enough to tell the difference.
    swap_after: server.swap_after,
    controller: Controller.new(traces, shared_end, frames_believed, known_peak),
    frames: Frames.new(traces, shared_end, frames, server.is_checked),
    disk: Disk.new(server.read_ticks),
    workers,
    progress,
    stopwatches: List.filled(if server.is_timed { traces.size } else { 0 }, Stopwatch.new()),
    lineup: Lineup.new(traces.size),
    unfinished: traces.size,
  }
}

fn Machine.run_to(edit self, deadline: Int?, observe: fn(Event)) {
  proved require @may_run()

  // Whenever it stops, no suspension or resumption that the sets call for is overdue.
  claim if succeeds {
    @may_run() and not @controller.is_move_due(positions_of(@progress))
  }

  claim if succeeds { @controller.load == old @controller.load }

  end = deadline else end_of_time
  while @unfinished > 0 and @ticks.now < end {
    // Every move that's due is made before anybody runs again.
    invariant @may_run() and @controller.load == old @controller.load

    @frames.prepare(@ticks.now, @disk, edit @progress)
    stop = min(@next_swap_tick() else end, end)
    @turn = if @is_swap_put_off() {
      @run_while_swap_is_put_off(stop)
    } else if @turn is some(turn) {
      @continue_turn(turn, stop)
    } else {
      @run_plain_turns(stop)
    }

    @obey_controller(observe)
  }

  if @unfinished > 0 and deadline is none { fail ClockOverflow {} }
  proof quiet_accesses_are_safe(@controller, @progress)
}

fn Machine.snapshot(self, worker: WorkerId) -> Snapshot {
  Snapshot { ticks: @ticks, worker, accesses: @progress[worker].position }
}

fn Machine.obey_controller(edit self, observe: fn(Event)) {
  proved require @is_in_order()
  claim @may_run() and @controller.load == old @controller.load

  while @next_move() is some(move) {
    worker = match move {
      :suspended(worker) => {
        @suspend(worker)
        worker
      }
      :resumed(worker) => {
        @resume(worker)
        worker
      }
    }

    @reconsider_swap()
    set_size = @controller.set_size(worker)
    observe(Event { tick: @ticks.now, move, set_size, total: @controller.total() })
  }
}

// Has the controller make its next move, and returns it. A swap only comes when there's no other,
// and is just a suspension: the waiting worker then resumes by the usual rule, as soon as it fits.
fn Machine.next_move(edit self) -> Move? {
  spec before = old self
  spec positions = positions_of(old @progress)
  spec was_running = before.controller.roster.running
  spec is_overloaded = was_running.size > 1
    and before.controller.load.total(was_running, positions) > before.controller.load.frames
  proved require @is_in_order()
  claim @is_in_order() and @controller.load == old @controller.load
  claim result is not none or not @controller.must_adjust

  // A worker is suspended whenever the sets don't fit and it isn't alone, and else only for a swap.
  claim if is_overloaded { result is some(:suspended(_)) }
  claim if result is some(:suspended(worker)) and not is_overloaded {
    not before.controller.is_move_due(positions)
      and before.has_waited_for_swap()
      and (before.has_run_longest(worker) or before.is_last_resort(worker))
  }

  // Swap or no swap, one resumes only from the front of the line, and only if it fits or is alone.
  claim if result is some(:resumed(worker)) {
    before.controller.roster.suspended.first() == worker
      and (was_running.is_empty()
        or @controller.load.total(was_running + [worker], positions) <= @controller.load.frames)
  }

  proof if not @controller.must_adjust { quiet_accesses_are_safe(@controller, @progress) }
  if @controller.must_adjust and @controller.adjust(edit @progress) is some(move) { return move }
  :suspended(try @try_swap())
}

fn Machine.suspend(edit self, worker: WorkerId) {
  @workers[worker].suspended_at = @ticks.now
  @suspensions += 1
  if edit @stopwatches.get(worker) is some(watch) { watch.set_suspended(@ticks.now, true) }
  if @turn?.worker == worker { (@turn, @workers[worker].is_parked) = (none, true) }
}

fn Machine.resume(edit self, worker: WorkerId) {
  since = @workers[worker].suspended_at.take() else panic("only a suspended worker resumes")
  @longest_suspension = max(@longest_suspension, @ticks.now - since)
  @workers[worker].resumed_from = @progress[worker].position
  if edit @stopwatches.get(worker) is some(watch) { watch.set_suspended(@ticks.now, false) }

  // It goes to the back, unless it's still waiting.
  if not replace(edit @workers[worker].is_parked, false) {
    if @is_paused(worker) { return }
    if @lineup.read_end(worker) is some(tick) and tick > u64(@ticks.now) { return }
    @lineup.remove(worker)
  }

  @lineup.add_ready(worker, @ticks.now)
}
