// Replays traces on a server with one processor, which takes the ready workers in turn.
//
// An access takes one tick. Nothing else takes the processor's time: a worker that faults or pauses
// gives way at once. Time isn't stepped a tick at a time, but jumps to the next thing that happens.
import ./codes { nowhere }
import ./controller { Controller }
import ./disk { Disk, ReadTicks, end_of_time }
import ./frames { FrameCount, Frames }
import ./history { Window }
import ./ledger { ClockOverflow, Ledger }
import ./lineup { Lineup }
import ./progress { Progress }
import ./recency { longest_run }
import ./roster { Move }
import ./trace { Pause, Trace, WorkerId, Workload }

pub type Quantum = Int where it >= 1

pub data Server { frames: FrameCount, read_ticks: ReadTicks, quantum: Quantum, window: Window }

// `unlimited` has all the frames that it can use, so it shows what the others lose to paging.
pub type Mode = uncontrolled | controlled | unlimited

// `total` is that of the running workers' sets, after the move.
pub data Event { tick: Int, move: Move, set_size: Size, total: Int }

pub data Outcome {
  ticks: Ledger,
  reads: Int,
  peak_total: Int,  // The most pages that the running workers' sets held, once they were adjusted.
  suspensions: Int,
  longest_suspension: Int,  // Of those that ended.
}

// Replays the first `worker_count` traces until they end or the deadline comes, and calls `observe`
// for each move.
pub fn replay(
  workload: Workload,
  worker_count: Size,
  server: Server,
  mode: Mode,
  deadline: Int?,
  observe: fn(Event),
) -> Outcome {
  var machine = Machine.new(workload, worker_count, server, mode, known_peak: 0)
  machine.run_to(deadline, observe)
  Outcome {
    ticks: machine.ticks,
    reads: machine.disk.reads_done(machine.ticks.now),
    peak_total: machine.controller.peak_total,
    suspensions: machine.suspensions,
    longest_suspension: machine.longest_suspension,
  }
}

// Returns the ticks and the suspensions of the same replay. It's quicker, since it seeks no peak.
pub fn replay_ticks(
  workload: Workload,
  worker_count: Size,
  server: Server,
  mode: Mode,
  deadline: Int,
) -> (Ledger, Int) {
  var machine = Machine.new(workload, worker_count, server, mode, known_peak: endless)
  machine.run_to(deadline, _ => {})
  (machine.ticks, machine.suspensions)
}

const endless = Int.max_value()

// A suspended worker stays in line until it reaches the front, since a suspension doesn't stop a
// read or a pause.
data Worker {
  pauses: [Pause],  // Those that it has yet to take.
  size: Size,
  suspended_at: Int? = none,
}

// A turn that has begun, and the position at which it's up.
data Turn { worker: Int, end: Int }

type Machine {
  quantum: Size,
  controller: Controller,
  frames: Frames,
  disk: Disk,
  workers: List<Worker>,
  progress: List<Progress>,
  lineup: Lineup,
  turn: Turn? = none,
  unfinished: Size,
  ticks: Ledger = Ledger.new(),
  suspensions: Int = 0,
  longest_suspension: Int = 0,
}

fn Machine.new(
  workload: Workload,
  worker_count: Size,
  server: Server,
  mode: Mode,
  known_peak: Int,
) -> Machine {
  require workload.window == server.window

  (traces, shared_end) = (workload.traces[..worker_count], workload.shared_end)

  // A controller that believes in endless frames measures the sets, but never suspends anyone.
  (frames, frames_believed) = match mode {
    :uncontrolled => (server.frames, endless)
    :controlled => (server.frames, server.frames)
    :unlimited => (endless, endless)
  }

  var workers = List<Worker>()
  for trace in traces {
    workers.push(Worker { pauses: trace.pauses, size: trace.history.accesses.size })
  }

  Machine {
    quantum: min(server.quantum, nowhere),  // No trace is long enough to tell the difference.
    controller: Controller.new(traces, shared_end, frames_believed, known_peak),
    frames: Frames.new(traces, shared_end, frames),
    disk: Disk.new(server.read_ticks),
    workers,
    progress: traces.map(trace => Progress {
      next_pause: trace.pauses.first()?.position else nowhere,
    }),
    lineup: Lineup.new(traces.size),
    unfinished: traces.size,
  }
}

fn Machine.run_to(edit self, deadline: Int?, observe: fn(Event)) {
  end = deadline else end_of_time
  while @unfinished > 0 and @ticks.now < end {
    @frames.prepare(@ticks.now, @disk, edit @progress)
    @turn = if @turn is some(turn) { @continue_turn(turn, end) } else { @run_plain_turns(end) }
    @obey_controller(observe)
  }

  if @unfinished > 0 and deadline is none { fail ClockOverflow {} }
}

// The frames' log is trimmed after at most this many turns.
const turns_at_once = 1024

// This is the hot loop. It runs turns that end in a fault, a pause or the quantum, and returns any
// other as soon as it finds it.
simd fn Machine.run_plain_turns(edit self, deadline: Int) -> Turn? {
  for _ in 0..turns_at_once {
    entry = @lineup.pop()
    if entry.tick > u64(@ticks.now) { @wait_until(min(Int(entry.tick), deadline)) }

    id = entry.worker
    progress = @progress[id]
    start = progress.position
    turn = Turn { worker: id, end: start + @quantum }
    end = @frames.hits_until(id, progress, min(turn.end, progress.next_pause))
    if end - start >= @free_ticks(deadline) { return turn }
    if end > progress.quiet_end {
      if @is_suspended(id) or not @controller.loosen(id, end, edit @progress[id]) { return turn }
    }

    if end > start { @work(id, end) }
    if not @give_way(turn) { return turn }
  }

  none
}

// Takes any turn as far as the next thing that happens, and returns it unless it's over.
simd fn Machine.continue_turn(edit self, turn: Turn, deadline: Int) -> Turn? {
  id = turn.worker
  if @is_suspended(id) { return none }

  start = @progress[id].position
  last = start + @free_ticks(deadline)
  hits_end =
    @frames.hits_until(id, @progress[id], min(min(turn.end, @progress[id].next_pause), last))
  if hits_end > start {
    end = @controller.track(id, hits_end, edit @progress)
    @work(id, end)
    if end == @workers[id].size {
      @controller.finish(id, edit @progress)
      @unfinished -= 1
      return none
    }

    // The controller and the frames act before the worker's next access is looked at.
    if end < turn.end and (@controller.must_adjust or end == last) { return turn }
  }

  if @give_way(turn) { none } else { turn }
}

// Returns how many accesses can be made in one run.
inline fn Machine.free_ticks(self, deadline: Int) -> Int {
  min(min(deadline, @frames.full_at) - @ticks.now, longest_run)
}

inline fn Machine.is_suspended(self, worker: Int) -> Bool {
  @workers[worker].suspended_at is not none
}

inline fn Machine.wait_until(edit self, tick: Int) {
  if tick <= @disk.busy_until { return @ticks.charge(tick - @ticks.now, :paging) }
  @ticks.charge(max(@disk.busy_until - @ticks.now, 0), :paging)
  @ticks.charge(tick - @ticks.now, :idle)
}

inline fn Machine.work(edit self, worker: Int, end: Int) {
  start = replace(edit @progress[worker].position, end)
  @frames.touch(worker, start, end, @ticks.now)
  @ticks.charge(end - start, :work)
}

// Puts a worker that has stopped back in line. Returns false if it can go on after all.
inline fn Machine.give_way(edit self, turn: Turn) -> Bool {
  id = turn.worker
  edit progress = @progress[id]
  if progress.position == turn.end {
    @lineup.add_ready(id, @ticks.now)
  } else if progress.position == progress.next_pause {
    edit pauses = @workers[id].pauses
    @lineup.add_pauser(id, @ticks.after(pauses[0].ticks))
    pauses.prefetch(6)
    pauses = pauses[1..]
    progress.next_pause = pauses.first()?.position else nowhere
  } else {
    match @frames.look_up(id, edit progress, @ticks.now, edit @disk) {
      :present => return false
      :requested(arrival) => @lineup.add_reader(id, arrival)
      :coming(arrival) => @lineup.add_rider(id, arrival)
    }
  }

  true
}

fn Machine.obey_controller(edit self, observe: fn(Event)) {
  while @controller.must_adjust and @controller.adjust(edit @progress) is some(move) {
    worker = match move {
      :suspended(worker) => {
        @suspend(worker)
        worker
      }
      :resumed(worker) => {
        @resume(worker)
        worker
      }
    }

    set_size = @controller.set_size(worker)
    observe(Event { tick: @ticks.now, move, set_size, total: @controller.total() })
  }
}

fn Machine.suspend(edit self, worker: WorkerId) {
  @workers[worker].suspended_at = @ticks.now
  @suspensions += 1
  if @turn?.worker == worker { @turn = none }
}

fn Machine.resume(edit self, worker: WorkerId) {
  since = @workers[worker].suspended_at.take() else panic("only a suspended worker resumes")
  @longest_suspension = max(@longest_suspension, @ticks.now - since)
  if not @lineup.is_waiting(worker, @ticks.now) {
    @lineup.remove(worker)
    @lineup.add_ready(worker, @ticks.now)
  }
}
