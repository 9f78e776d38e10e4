// Replays traces on a server with one processor, which takes the ready workers in turn.
//
// An access takes one tick. Nothing else takes the processor's time: a worker that faults or pauses
// gives way at once. Time isn't stepped a tick at a time, but jumps to the next thing that happens.
import ./codes { nowhere }
import ./controller { Controller }
import ./disk { Disk, ReadTicks, end_of_time }
import ./frames { FrameCount, Frames }
import ./history { Window }
import ./ledger { ClockOverflow, Ledger }
import ./lineup { Lineup }
import ./progress { Progress }
import ./recency { longest_run }
import ./roster { Move }
import ./trace { Pause, Trace, WorkerId, Workload }

pub type Quantum = Int where it >= 1

pub data Server { frames: FrameCount, read_ticks: ReadTicks, quantum: Quantum, window: Window }

// `unlimited` has all the frames that it can use, so it shows what the others lose to paging.
pub type Mode = uncontrolled | controlled | unlimited

// `total` is that of the running workers' sets, after the move.
pub data Event { tick: Int, move: Move, set_size: Size, total: Int }

pub data Outcome {
  ticks: Ledger,
  reads: Int,
  peak_total: Int,  // The most pages that the running workers' sets held, once they were adjusted.
  suspensions: Int,
  longest_suspension: Int,  // Of those that ended.
}

// Replays the first `worker_count` traces until they end or the deadline comes, and calls `observe`
// for each move.
pub fn replay(
  workload: Workload,
  worker_count: Size,
  server: Server,
  mode: Mode,
  deadline: Int?,
  observe: fn(Event),
) -> Outcome {
  var machine = Machine.new(workload, worker_count, server, mode, known_peak: 0)
  machine.run_to(deadline, observe)
  Outcome {
    ticks: machine.ticks,
    reads: machine.disk.reads_done(machine.ticks.now),
    peak_total: machine.controller.peak_total,
    suspensions: machine.suspensions,
    longest_suspension: machine.longest_suspension,
  }
}

// Returns the ticks and the suspensions of the same replay. It's quicker, since it seeks no peak.
pub fn replay_ticks(
  workload: Workload,
  worker_count: Size,
  server: Server,
  mode: Mode,
  deadline: Int,
) -> (Ledger, Int) {
  var machine = Machine.new(workload, worker_count, server, mode, known_peak: endless)
  machine.run_to(deadline, _ => {})
  (machine.ticks, machine.suspensions)
}

const endless = Int.max_value()

// A suspended worker stays in line until it reaches the front, since a suspension doesn't stop a
// read or a pause.
data Worker {
  next_stop: Size,  // The position of its next pause, or else of its end.
  size: Size,
  pauses: [Pause],    // Those that it has yet to take.
  wait_end: Int = 0,  // When its latest read or pause ends.
  suspended_at: Int? = none,
}

// A turn that the controller interrupted, and the position at which it's up.
data Turn { worker: WorkerId, end: Size }

type Machine {
  quantum: Size,
  controller: Controller,
  frames: Frames,
  disk: Disk,
  workers: List<Worker>,
  progress: List<Progress>,
  lineup: Lineup,
  interrupted: Turn? = none,
  unfinished: Size,
  ticks: Ledger = Ledger.new(),
  suspensions: Int = 0,
  longest_suspension: Int = 0,
}

fn Machine.new(
  workload: Workload,
  worker_count: Size,
  server: Server,
  mode: Mode,
  known_peak: Int,
) -> Machine {
  require workload.window == server.window

  (traces, shared_end) = (workload.traces[..worker_count], workload.shared_end)

  // A controller that believes in endless frames measures the sets, but never suspends anyone.
  (frames, frames_believed) = match mode {
    :uncontrolled => (server.frames, endless)
    :controlled => (server.frames, server.frames)
    :unlimited => (endless, endless)
  }

  var workers = List<Worker>()
  for trace in traces {
    size = trace.history.accesses.size
    workers.push(Worker {
      next_stop: trace.pauses.first()?.position else size,
      size,
      pauses: trace.pauses,
    })
  }

  Machine {
    quantum: min(server.quantum, nowhere),  // No trace is long enough to tell the difference.
    controller: Controller.new(traces, shared_end, frames_believed, known_peak),
    frames: Frames.new(traces, shared_end, frames),
    disk: Disk.new(server.read_ticks),
    workers,
    progress: List.filled(traces.size, Progress {}),
    lineup: Lineup.new(traces.size),
    unfinished: traces.size,
  }
}

fn Machine.run_to(edit self, deadline: Int?, observe: fn(Event)) {
  end = deadline else end_of_time
  while @unfinished > 0 and @ticks.now < end {
    @run(end)
    @obey_controller(observe)
  }

  if @unfinished > 0 and deadline is none { fail ClockOverflow {} }
}

// This is the hot loop. It runs until the deadline, or until the controller has to act.
simd fn Machine.run(edit self, deadline: Int) {
  var turn = @interrupted.take() else @next_turn(deadline)
  while @ticks.now < deadline {
    @frames.prepare(@ticks.now, @disk, edit @progress)
    keeps_processor = @continue_turn(turn, deadline)
    if @controller.must_adjust {
      if keeps_processor { @interrupted = turn }
      return
    }

    if not keeps_processor { turn = @next_turn(deadline) }
  }
}

// Waits for the next worker that isn't suspended, at most until the deadline.
inline fn Machine.next_turn(edit self, deadline: Int) -> Turn {
  loop {
    entry = @lineup.pop()
    now = @ticks.now
    if Int(entry.tick) > now {
      wait = min(Int(entry.tick), deadline) - now
      paging = min(wait, max(@disk.busy_until - now, 0))
      @ticks.charge(paging, :paging)
      @ticks.charge(wait - paging, :idle)
    }

    worker = @workers[entry.worker]
    if worker.suspended_at is none {
      return Turn { worker: entry.worker, end: @progress[entry.worker].position + @quantum }
    }
  }
}

// Makes accesses until something happens, and returns whether the worker still has the processor.
inline fn Machine.continue_turn(edit self, turn: Turn, deadline: Int) -> Bool {
  id = turn.worker
  edit worker = @workers[id]
  start = @progress[id].position
  horizon = @ticks.now + min(min(deadline, @frames.full_at) - @ticks.now, longest_run)
  limit = start + min(min(turn.end, worker.next_stop) - start, horizon - @ticks.now)
  hits_end = @frames.hits_until(id, @progress[id], limit)
  if hits_end > start {
    end = @controller.track(id, hits_end, edit @progress)
    @frames.touch(id, start, end, @ticks.now)
    @ticks.charge(end - start, :work)
    @progress[id].position = end
    if end == worker.size {
      @controller.finish(id, edit @progress)
      @unfinished -= 1
      return false
    }

    if end == turn.end {
      @lineup.add_ready(id, @ticks.now)
      return false
    }

    if @controller.must_adjust or @ticks.now == horizon { return true }
  }

  if @progress[id].position == worker.next_stop {
    worker.wait_end = @ticks.after(worker.pauses[0].ticks)
    worker.pauses = worker.pauses[1..]
    worker.next_stop = worker.pauses.first()?.position else worker.size
    @lineup.add_pauser(id, worker.wait_end)
    return false
  }

  match @frames.look_up(id, edit @progress[id], @ticks.now, edit @disk) {
    :present => return true
    :requested(arrival) => {
      worker.wait_end = arrival
      @lineup.add_reader(id, arrival)
    }
    :coming(arrival) => {
      worker.wait_end = arrival
      @lineup.add_rider(id, arrival)
    }
  }

  false
}

fn Machine.obey_controller(edit self, observe: fn(Event)) {
  while @controller.must_adjust and @controller.adjust(edit @progress) is some(move) {
    worker = match move {
      :suspended(worker) => {
        @suspend(worker)
        worker
      }
      :resumed(worker) => {
        @resume(worker)
        worker
      }
    }

    set_size = @controller.set_size(worker)
    observe(Event { tick: @ticks.now, move, set_size, total: @controller.total() })
  }
}

fn Machine.suspend(edit self, worker: WorkerId) {
  @workers[worker].suspended_at = @ticks.now
  @suspensions += 1
  if @interrupted?.worker == worker { @interrupted = none }
}

fn Machine.resume(edit self, worker: WorkerId) {
  since = @workers[worker].suspended_at.take() else panic("only a suspended worker resumes")
  @longest_suspension = max(@longest_suspension, @ticks.now - since)
  if @workers[worker].wait_end <= @ticks.now {
    @lineup.remove(worker)
    @lineup.add_ready(worker, @ticks.now)
  }
}
