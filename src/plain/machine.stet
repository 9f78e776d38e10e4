// This folder is a plain version of the program, which the tuned one is checked against. It looks
// at every access, but is quick enough for traces that are too long for the model in model.tests.
// agreement.tests and input.tests compare the two, and --check uses its frames. A change to a rule
// has to be made in both, and they mustn't be merged, or one slip would change both.
//
// Replays traces on a server with one processor, which takes the ready workers in turn.
//
// An access takes one tick. Nothing else takes the processor's time: a worker that faults or pauses
// gives way at once. Time isn't stepped a tick at a time, but jumps to the next thing that happens.
import ./controller { Controller }
import ./disk { Disk }
import ./frames { Frames }
import ../ledger { Ledger, Use }
import ../timesheet { Timesheet }
import ./trace { Pause, Trace, WorkerId, Workload }
import ../machine as fast { Event, Mode, Outcome, Quantum, Server, Snapshot }

// Replays the first `worker_count` traces until they end or the deadline comes, and calls `observe`
// for each move.
pub fn replay(
  workload: Workload,
  worker_count: Size,
  server: Server,
  mode: Mode,
  deadline: Int?,
  observe: fn(Event),
) -> Outcome {
  var machine = Machine.new(workload.traces[..worker_count], workload.page_count, server, mode)
  while machine.unfinished > 0 {
    var time_left = deadline.map(tick => tick - machine.ticks.now) else Int.max_value()
    if time_left <= 0 { break }

    // A swap that's overdue is tried again after each access, and each pause's first tick.
    is_active = not machine.ready.is_empty() or machine.last_pause_start == machine.ticks.now
    if machine.ticks_to_swap() is some(ticks) and (ticks > 0 or is_active) {
      time_left = min(time_left, max(ticks, 1))
    }

    if machine.ready.first() is some(worker) {
      machine.run(worker, time_left)
    } else {
      machine.wait(time_left)
    }

    machine.obey_controller(observe)
    while machine.swap_out(observe) { machine.obey_controller(observe) }
  }

  Outcome {
    ticks: machine.ticks,
    accesses: List.filled_by(worker_count, worker => Int(machine.controller.position(worker))),
    finishes: machine.finishes,
    reads: machine.disk.read_count,
    peak_total: machine.peak_total,
    suspensions: machine.suspensions,
    longest_suspension: machine.longest_suspension,
    timesheets: machine.timesheets,
  }
}

type Wait = pause | read

// A worker can be waiting and suspended at once, since a suspension doesn't stop a read or a pause.
data Worker {
  turn_left: Int,
  pauses_taken: Size = 0,
  wait: Wait? = none,
  pause_start: Int = 0,
  is_finished: Bool = false,
  has_run: Bool = false,  // Since it started or resumed.
  suspended_at: Int? = none,
}

data Alarm { tick: Int, worker: WorkerId }

fn is_sooner(a: Alarm, b: Alarm) -> Bool { (a.tick, a.worker) < (b.tick, b.worker) }

type Machine {
  traces: [Trace],
  quantum: Quantum,
  swap_after: Int?,
  controller: Controller,
  frames: Frames,
  disk: Disk,
  workers: List<Worker>,
  timesheets: List<Timesheet>,  // This is empty unless the server is timed.
  ready: Deque<WorkerId>,       // The one at the front has the processor.
  alarms: Heap<Alarm> = Heap(),
  last_pause_start: Int? = none,
  unfinished: Size,
  ticks: Ledger = Ledger.new(),
  finishes: List<Snapshot> = [],
  peak_total: Int = 0,
  suspensions: Int = 0,
  longest_suspension: Int = 0,
}

fn Machine.new(traces: [Trace], page_count: u32, server: Server, mode: Mode) -> Machine {
  // A controller that believes in endless frames measures the sets, but never suspends anyone.
  endless = Int.max_value()
  (frames, frames_believed) = match mode {
    :uncontrolled => (server.frames, endless)
    :controlled => (server.frames, server.frames)
    :unlimited => (endless, endless)
  }

  Machine {
    traces,
    quantum: server.quantum,
    swap_after: server.swap_after,
    controller: Controller.new(traces, page_count, server.window, frames_believed),
    frames: Frames.new(frames, page_count),
    disk: Disk.new(server.read_ticks, page_count, traces.size),
    workers: List.filled(traces.size, Worker { turn_left: server.quantum }),
    timesheets: List.filled(if server.is_timed { traces.size } else { 0 }, Timesheet {}),
    ready: Deque.of(List.filled_by(traces.size, worker => worker)),
    unfinished: traces.size,
  }
}

// Runs the worker that has the processor, until something happens.
fn Machine.run(edit self, worker: WorkerId, time_left: Int) {
  trace = @traces[worker]
  position = @controller.position(worker)
  pause: Pause? = trace.pauses.get(@workers[worker].pauses_taken)
  if pause is some(due) and due.position == position {
    @alarms.push(Alarm { tick: @ticks.after(due.ticks), worker }, is_sooner)
    @workers[worker].pauses_taken += 1
    (@workers[worker].pause_start, @last_pause_start) = (@ticks.now, @ticks.now)
    return @block(worker, :pause)
  }

  page = trace.pages[trace.accesses[position]]
  if not @frames.has(page) {
    @disk.request(page, worker)
    return @block(worker, :read)
  }

  accesses_left = (pause?.position else trace.accesses.size) - position
  quiet_ticks = min(time_left, @ticks_to_wake_up() else time_left)
  limit = min(min(accesses_left, @workers[worker].turn_left), quiet_ticks)
  done = @access(worker, trace.accesses[position..position + limit], trace.pages)
  @pass(done, :work)
  @workers[worker].turn_left -= done
  @workers[worker].has_run = true
  if done == accesses_left { @end_request(worker) }
  if not @controller.is_overloaded() { @peak_total = max(@peak_total, @controller.total()) }
  if position + done == trace.accesses.size {
    @ready.pop_front()
    @controller.finish(worker)
    @workers[worker].is_finished = true
    @unfinished -= 1
    @finishes.push(Snapshot { ticks: @ticks, worker, accesses: trace.accesses.size })
  } else if @workers[worker].turn_left == 0 {
    @ready.pop_front()
    @enqueue(worker)
  }
}

// This is the hot loop. It stops before a fault, or after an access that changes the working set,
// and returns how many accesses it made.
fn Machine.access(edit self, worker: WorkerId, accesses: [u32], pages: [u32]) -> Int {
  for done, local_page in accesses {
    page = pages[local_page]
    if not @frames.has(page) { return done }
    @frames.touch(page)
    if @controller.track(worker) { return done + 1 }
  }

  accesses.size
}

// Nobody is ready, so the processor waits for the disk or for a pause to end.
fn Machine.wait(edit self, time_left: Int) {
  ticks = @ticks_to_wake_up() else panic("a running worker that isn't ready is waiting")
  @pass(min(ticks, time_left), if @disk.is_busy() { :paging } else { :idle })
}

// Returns how long it is until a read or a pause ends.
fn Machine.ticks_to_wake_up(self) -> Int? {
  to_alarm = @alarms.peek().map(alarm => alarm.tick - @ticks.now)
  if not @disk.is_busy() { return to_alarm }
  min(@disk.ticks_left, to_alarm else @disk.ticks_left)
}

// Lets time pass, at most until the next read or pause ends.
fn Machine.pass(edit self, ticks: Int, use: Use) {
  @ticks.charge(ticks, use)
  @fill_in_timesheets(ticks)
  if @disk.work(ticks) is some(page) { @frames.load(page) }
  while @disk.take_waiter() is some(worker) { @wake(worker) }
  while @alarms.peek() is some(alarm) and alarm.tick == @ticks.now {
    @alarms.pop(is_sooner)
    @wake(alarm.worker)
  }
}

fn Machine.fill_in_timesheets(edit self, ticks: Int) {
  for id, edit sheet in @timesheets {
    worker = @workers[id]
    if worker.is_finished { continue }
    if @ready.first() == id {
      sheet.working += ticks
    } else if worker.wait == :pause {
      sheet.paused += ticks
    } else if worker.suspended_at is not none {
      sheet.suspended += ticks
    } else if worker.wait == :read {
      sheet.disk += ticks
    } else {
      sheet.processor += ticks
    }
  }
}

fn Machine.end_request(edit self, worker: WorkerId) {
  edit sheet = @timesheets.get(worker) else return
  pause = @traces[worker].pauses.get(@workers[worker].pauses_taken - 1)?.ticks else 0
  sheet.requests.push(@ticks.now - sheet.finish - pause)
  sheet.finish = @ticks.now
}

fn Machine.obey_controller(edit self, observe: fn(Event)) {
  while @controller.adjust() is some(move) {
    worker = match move {
      :suspended(worker) => {
        @suspend(worker)
        worker
      }
      :resumed(worker) => {
        @resume(worker)
        worker
      }
    }

    set_size = @controller.set_size(worker)
    observe(Event { tick: @ticks.now, move, set_size, total: @controller.total() })
  }

  @peak_total = max(@peak_total, @controller.total())
}

// Returns how much longer the first suspended worker has to wait for a swap.
fn Machine.ticks_to_swap(self) -> Int? {
  since = try @workers[try @controller.roster.suspended.first()].suspended_at
  (try @swap_after) - (@ticks.now - since)
}

// The controller sees a pause once its first tick has ended.
fn Machine.is_seen_paused(self, worker: WorkerId) -> Bool {
  @workers[worker].wait == :pause and @workers[worker].pause_start < @ticks.now
}

// Suspends the first worker that a swap may take, if a swap is due and can make enough room.
fn Machine.swap_out(edit self, observe: fn(Event)) -> Bool {
  if (@ticks_to_swap() else return false) > 0 { return false }
  running = @controller.roster.running
  var candidates = running.filter(id => @workers[id].has_run)
  if @controller.roster.suspended.any(id => not @is_seen_paused(id)) {
    candidates += running.filter(id => not @workers[id].has_run and @is_seen_paused(id))
  }

  worker = candidates.first() else return false
  if not @controller.has_room_beside(running.filter(id => not candidates.has(id))) { return false }

  @controller.swap_out(worker)
  @suspend(worker)
  set_size = @controller.set_size(worker)
  observe(Event {
    tick: @ticks.now,
    move: :suspended(worker),
    set_size,
    total: @controller.total(),
  })

  true
}

fn Machine.suspend(edit self, worker: WorkerId) {
  @workers[worker].suspended_at = @ticks.now
  @suspensions += 1
  @ready.retain(other => other != worker)
}

fn Machine.resume(edit self, worker: WorkerId) {
  since = @workers[worker].suspended_at.take() else panic("only a suspended worker resumes")
  @longest_suspension = max(@longest_suspension, @ticks.now - since)
  @workers[worker].has_run = false
  if @workers[worker].wait is none { @enqueue(worker) }
}

fn Machine.block(edit self, worker: WorkerId, wait: Wait) {
  @ready.pop_front()
  @workers[worker].wait = wait
}

fn Machine.wake(edit self, worker: WorkerId) {
  @workers[worker].wait = none
  if @workers[worker].suspended_at is none { @enqueue(worker) }
}

fn Machine.enqueue(edit self, worker: WorkerId) {
  @workers[worker].turn_left = @quantum
  @ready.push_back(worker)
}
