// A slow, plain server to compare the real one with. It steps a tick at a time, works out each
// working set afresh whenever it's needed, and calls none of the program's code.
import random
import server/scenarios { run_command }
import ./fixtures { checked_server, replay_of, timed, timesheets_of, workload_of }
import ./ledger { Ledger }
import ./machine { Mode, Server, Stop }
import ./main { with_tool }
import ./promise { Cell, Promise }
import ./sweep
import ./timesheet { Timesheet }

// A page is named by text, with its owner's number in it unless it's shared.
type Step = use(Text) | pause(Int)

data Process {
  steps: List<Step>,
  used: List<Text> = [],
  turn: Int = 0,
  awaited: Text? = none,
  sleep: Int = 0,
  left_at: Int = 0,
  has_run: Bool = false,  // Since it started or resumed.
  last_pause: Int = 0,
  sheet: Timesheet = Timesheet {},  // Its `finish` is the end of the previous request.
}

data Ticks { work: Int = 0, paging: Int = 0, idle: Int = 0 }

fn Ticks.now(self) -> Int { @work + @paging + @idle }

fn ticks_of(real: Ledger) -> Ticks {
  Ticks { work: real.work, paging: real.paging, idle: real.idle }
}

data Totals {
  ticks: Ticks = Ticks {},
  finishes: List<Ticks> = [],
  reads: Int = 0,
  peak_total: Int = 0,
  suspensions: Int = 0,
  longest_suspension: Int = 0,
  log: List<Text> = [],
}

data Model {
  server: Server,
  mode: Mode,
  processes: List<Process>,
  running: List<Int>,
  ready: List<Int>,
  suspended: List<Int> = [],
  memory: List<Text> = [],  // The least recently used page is first.
  disk_queue: List<Text> = [],
  disk_progress: Int = 0,
  faulted: List<Int> = [],
  now: Int = 0,
  totals: Totals = Totals {},
  swaps: Swaps = Swaps {},
}

// How often each kind of swap has come up, and the ticks at which one had to wait.
data Swaps {
  one_for_one: Int = 0,
  several_for_one: Int = 0,
  took_paused: Int = 0,
  all_passed_over: Int = 0,
  no_room: Int = 0,
}

fn Model.new(processes: [Process], server: Server, mode: Mode) -> Model {
  ids = List.filled_by(processes.size, id => Int(id))
  Model { server, mode, processes, running: ids, ready: ids }
}

// Returns the ticks so far, once the clock is at `stop` or every process has finished.
fn Model.run_to(edit self, stop: Int) -> Ticks {
  while not @running.is_empty() and @now < stop { @tick() }
  @totals.ticks
}

fn Model.pages_needed(self, ids: [Int]) -> Int {
  var pages = Set<Text>()
  for id in ids { pages.extend(@processes[id].used.last_items(@server.window)) }
  pages.size
}

// Returns the process that gets this tick, after those ahead of it have faulted or paused.
fn Model.dispatch(edit self) -> Int? {
  while not @ready.is_empty() {
    id = @ready[0]
    match copy @processes[id].steps[0] {
      :use(page) if @memory.has(page) => return id
      :use(page) => {
        @processes[id].awaited = page
        @faulted.push(id)
        if not @disk_queue.has(page) { @disk_queue.push(page) }
      }
      :pause(ticks) => {
        @processes[id].sleep = ticks
        @processes[id].last_pause = ticks
        _ = @processes[id].steps.remove(0)
      }
    }

    _ = @ready.remove(0)
  }

  none
}

fn Model.offer(edit self, id: Int) {
  if @running.has(id) and @processes[id].awaited is none and @processes[id].sleep == 0 {
    @processes[id].turn = 0
    @ready.push(id)
  }
}

// Gives this tick to one kind for each process that hasn't finished.
fn Model.fill_in_sheets(edit self, chosen: Int?) {
  for id, edit process in @processes {
    if chosen == id {
      process.sheet.working += 1
    } else if process.sleep > 0 {
      process.sheet.paused += 1
    } else if @suspended.has(id) {
      process.sheet.suspended += 1
    } else if process.awaited is not none {
      process.sheet.disk += 1
    } else if @ready.has(id) {
      process.sheet.processor += 1
    }
  }
}

fn Process.end_request(edit self, now: Int) {
  @sheet.requests.push(now - @sheet.finish - @last_pause)
  @sheet.finish = now
}

fn Model.tick(edit self) {
  chosen = @dispatch()
  @fill_in_sheets(chosen)
  if chosen is some(id) {
    :use(page) = @processes[id].steps.remove(0) else panic("dispatch takes the pauses")
    @memory = @memory.filter(other => other != page) + [page]
    @processes[id].used.push(page)
    @processes[id].turn += 1
    @processes[id].has_run = true
    if @processes[id].steps.first() is not some(:use(_)) { @processes[id].end_request(@now + 1) }
    @totals.ticks.work += 1
  } else if @disk_queue.is_empty() {
    @totals.ticks.idle += 1
  } else {
    @totals.ticks.paging += 1
  }

  @now += 1
  @turn_disk()
  for id in 0..@processes.size {
    if @processes[id].sleep == 0 { continue }
    @processes[id].sleep -= 1
    @offer(id)
  }

  needed = @pages_needed(@running)
  if @mode is not :controlled or needed <= @server.frames or @running.size == 1 {
    @totals.peak_total = max(@totals.peak_total, needed)
  }

  if chosen is some(id) {
    if @processes[id].steps.all(step => step is :pause(_)) {
      @running.retain(other => other != id)
      @totals.finishes.push(@totals.ticks)
    }

    if not @running.has(id) or @processes[id].turn == @server.quantum {
      _ = @ready.remove(0)
      @offer(id)
    }
  }

  if @mode is :controlled { @control() }
  @totals.peak_total = max(@totals.peak_total, @pages_needed(@running))
}

fn Model.turn_disk(edit self) {
  if @disk_queue.is_empty() { return }
  @disk_progress += 1
  if @disk_progress < @server.read_ticks { return }

  @disk_progress = 0
  @totals.reads += 1
  page = @disk_queue.remove(0)
  @memory.push(page)
  if @mode is not :unlimited and @memory.size > @server.frames { _ = @memory.remove(0) }
  for id in @faulted.filter(id => @processes[id].awaited == page) {
    @processes[id].awaited = none
    @faulted.retain(other => other != id)
    @offer(id)
  }
}

fn Model.control(edit self) {
  loop {
    while @running.size > 1 and @pages_needed(@running) > @server.frames {
      @suspend(@running[@running.size - 1])
    }

    while not @suspended.is_empty() and @may_resume_beside(@running) { @resume() }
    @totals.peak_total = max(@totals.peak_total, @pages_needed(@running))
    if not @swap() { return }
  }
}

fn Model.may_resume_beside(self, ids: [Int]) -> Bool {
  ids.is_empty() or @pages_needed(ids + [@suspended[0]]) <= @server.frames
}

// Makes a whole swap, or else no move at all.
fn Model.swap(edit self) -> Bool {
  limit = @server.swap_after else return false
  if @suspended.is_empty() or @now - @processes[@suspended[0]].left_at < limit { return false }

  var candidates = @running.filter(id => @processes[id].has_run)
  if @suspended.any(id => @processes[id].sleep == 0) {
    candidates += @running.filter(id => not @processes[id].has_run and @processes[id].sleep > 0)
  }

  for count in 1..=candidates.size {
    leaving = candidates[..count]
    if not @may_resume_beside(@running.filter(id => not leaving.has(id))) { continue }
    if leaving.any(id => not @processes[id].has_run) { @swaps.took_paused += 1 }
    for id in leaving { @suspend(id) }
    @resume()
    if count == 1 { @swaps.one_for_one += 1 } else { @swaps.several_for_one += 1 }
    return true
  }

  if candidates.is_empty() { @swaps.all_passed_over += 1 } else { @swaps.no_room += 1 }
  false
}

fn Model.suspend(edit self, id: Int) {
  @running.retain(other => other != id)
  @suspended.push(id)
  @ready.retain(other => other != id)
  @processes[id].left_at = @now
  @totals.suspensions += 1
  @note("suspended", id)
}

fn Model.resume(edit self) {
  id = @suspended.remove(0)
  @running.push(id)
  @offer(id)
  @processes[id].has_run = false
  @totals.longest_suspension = max(@totals.longest_suspension, @now - @processes[id].left_at)
  @note("resumed", id)
}

fn Model.note(edit self, verb: Str, id: Int) {
  @totals.log.push("{@now} {verb} {id} {@pages_needed([id])} {@pages_needed(@running)}")
}

fn real_totals(text: Str, server: Server, mode: Mode, deadline: Int?) -> Totals {
  (outcome, events) = replay_of(text, server, mode, deadline)
  log = events.map(event => {
    move = match event.move {
      :suspended(id) => "suspended {id}"
      :resumed(id) => "resumed {id}"
    }

    "{event.tick} {move} {event.set_size} {event.total}"
  })

  Totals {
    ticks: ticks_of(outcome.ticks),
    finishes: outcome.finishes.map(finish => ticks_of(finish.ticks)),
    reads: outcome.reads,
    peak_total: outcome.peak_total,
    suspensions: outcome.suspensions,
    longest_suspension: outcome.longest_suspension,
    log,
  }
}

// Makes up a few workers, as traces and as processes, and a server.
fn any_model_case(edit rng: random.Rng, has_swaps: Bool) -> (Text, List<Process>, Server) {
  var text = "", processes = List<Process>()
  for id in 0..rng.between(1, 6) {
    var steps = List<Step>()
    page_count = rng.between(1, 6)
    text.add("\nw{id}:")
    for _ in 0..rng.between(1, 30) {
      if rng.below(6) == 0 { add_pause(rng.between(1, 12), edit text, edit steps) }
      page = "{if rng.below(3) == 0 { "s" } else { "" }}{rng.below(page_count)}"
      text.add(" {page}")
      steps.push(:use(if page.starts_with("s") { page } else { "{page} of {id}" }))
    }

    if rng.below(6) == 0 { add_pause(5, edit text, edit steps) }
    processes.push(Process { steps })
  }

  server = checked_server(
    frames: rng.between(1, 12),
    read_ticks: rng.between(1, 5),
    quantum: rng.between(1, 5),
    window: rng.between(1, 10),
    swap_after: if has_swaps { rng.between(1, 1 << rng.between(1, 6)) } else { none },
  )

  (text, processes, server)
}

// Compares a made-up case, and returns the finished model.
fn compare(seed: Int, mode: Mode, has_swaps: Bool) -> Model {
  var rng = random.new(seed)
  (text, processes, server) = any_model_case(edit rng, has_swaps)
  var model = Model.new(processes, server, mode)
  deadline = rng.between(1, 200)
  _ = model.run_to(deadline)
  expect real_totals(text, server, mode, deadline) == model.totals

  _ = model.run_to(Int.max_value())
  expect real_totals(text, server, mode, none) == model.totals
  expect real_totals(text, timed(server), mode, none) == model.totals
  expect timesheets_of(text, server, mode) == model.processes.map(process => process.sheet)
  expect model.suspended.is_empty()
  expect model.totals.ticks.work == text.words().list().count(word => word[0] is not 'w' | '~')
  model
}

fn add_pause(ticks: Int, edit text: Text, edit steps: List<Step>) {
  text.add(" ~{ticks}")
  steps.push(:pause(ticks))
}

test "the server agrees with the model on every count and every move" (seed: Int, mode: Mode) {
  _ = compare(seed, mode, each(false, true))
}

test "a replay that stops along the way agrees with the model at every stop" (
  seed: Int,
  mode: Mode,
) {
  var rng = random.new(seed), stops = List<Stop>()
  (text, processes, server) = any_model_case(edit rng, each(false, true))
  spacing = rng.between(1, 10)
  for tick in 1..500 {
    if rng.below(spacing) == 0 { stops.push(Stop { tick, worker: rng.below(processes.size) }) }
  }

  workload = workload_of(text, server.window)
  (taken, suspensions) = machine.snapshots(workload, processes.size, server, mode, stops)
  var model = Model.new(processes, server, mode)
  expect taken.map(snapshot => (ticks_of(snapshot.ticks), snapshot.accesses))
    == stops.map(stop => (model.run_to(stop.tick), Int(model.processes[stop.worker].used.size)))
  expect suspensions == model.totals.suspensions
}

test "the model's cases keep the controller busy" {
  var suspensions = 0
  for seed in 0..1000 {
    suspensions += compare(seed, :controlled, false).totals.suspensions
  }

  expect suspensions > 1000
}

test "the model's cases have every kind of swap" {
  all = List.filled_by(1000, seed => compare(seed, :controlled, true).swaps)
  expect all.count(swaps => swaps.one_for_one > 0) > 100
  expect all.count(swaps => swaps.several_for_one > 0) > 100
  expect all.count(swaps => swaps.took_paused > 0) > 100
  expect all.count(swaps => swaps.all_passed_over > 0) > 100
  expect all.count(swaps => swaps.no_room > 0) > 100
}

// The model's `sweep.Checkpoint`: the three servers' ticks, as a process finishes with unlimited
// frames.
data ModelCheckpoint { unlimited: Ticks, uncontrolled: Ticks, controlled: Ticks }

// Runs the three side by side.
fn checkpoints(processes: [Process], server: Server) -> List<ModelCheckpoint> {
  var unlimited = Model.new(processes, server, :unlimited)
  var uncontrolled = Model.new(processes, server, :uncontrolled)
  var controlled = Model.new(processes, server, :controlled)
  var all = List<ModelCheckpoint>()
  for unfinished in reverse 0..processes.size {
    while unlimited.running.size > unfinished { unlimited.tick() }
    all.push(ModelCheckpoint {
      unlimited: unlimited.totals.ticks,
      uncontrolled: uncontrolled.run_to(unlimited.now),
      controlled: controlled.run_to(unlimited.now),
    })
  }

  all
}

test "workers fit for as long as they keep up whenever one of them should finish" (seed: Int) {
  var rng = random.new(seed)
  (text, processes, server) = any_model_case(edit rng, each(false, true))
  trials = sweep.trials(workload_of(text, server.window), server)
  rows = List.filled_by(processes.size, at => checkpoints(processes[..at + 1], server))
  for allowed_loss in 0..100 {
    first_behind = rows.find_where(row => row.any(checkpoint => {
      (ideal, real) = (checkpoint.unlimited.work, checkpoint.uncontrolled.work)
      100 * (ideal - real) > allowed_loss * ideal
    }))

    expect sweep.workers_that_fit(trials, allowed_loss) == (first_behind else rows.size)
  }
}

test "a row is judged at its greatest loss, then highest ideal rate, then latest tick" (seed: Int) {
  var rng = random.new(seed)
  (text, processes, server) = any_model_case(edit rng, each(false, true))
  for at, trial in sweep.trials(workload_of(text, server.window), server) {
    // The counts are so small that floats keep the order and the ties of these fractions.
    expected = checkpoints(processes[..at + 1], server).max_by(checkpoint => {
      (ideal, real) = (F64(checkpoint.unlimited.work), F64(checkpoint.uncontrolled.work))
      tick = checkpoint.unlimited.now()
      ((ideal - real) / ideal, ideal / F64(tick), tick)
    })

    expect expected == ModelCheckpoint {
      unlimited: ticks_of(trial.judged.unlimited),
      uncontrolled: ticks_of(trial.judged.uncontrolled),
      controlled: ticks_of(trial.judged.controlled),
    }
  }
}

// How many of a process's accesses are unmade without control, as it finishes with unlimited
// frames.
data Shortfall { unmade: Int, accesses: Int }

fn shortfalls(processes: [Process], server: Server) -> List<Shortfall> {
  var unlimited = Model.new(processes, server, :unlimited)
  _ = unlimited.run_to(Int.max_value())
  List.filled_by(processes.size, id => {
    var real = Model.new(processes, server, :uncontrolled)
    _ = real.run_to(unlimited.processes[id].sheet.finish)
    accesses = unlimited.processes[id].used.size
    Shortfall { unmade: accesses - real.processes[id].used.size, accesses }
  })
}

// Compares the line about a worker's own loss with the model's, at limits on both sides of each
// row's greatest. Returns how often there was such a line.
fn check_own_losses(seed: Int, has_swaps: Bool) -> Int {
  var rng = random.new(seed)
  (input, processes, server) = any_model_case(edit rng, has_swaps)
  rows = List.filled_by(processes.size, at => shortfalls(processes[..at + 1], server))
  command = "find - --frames {server.frames} --read-ticks {server.read_ticks} "
    + "--quantum {server.quantum} --window {server.window}"
    + (server.swap_after.map(ticks => " --swap-after {ticks}") else "")

  // The counts are so small that floats keep the order and the ties of these fractions.
  losses = rows.map(row => row.map(own => F64(100 * own.unmade) / F64(own.accesses)))
  edges = rows.map(row => row.map(own => (100 * own.unmade).ceil_div(own.accesses)).max() else 0)
  var warnings = 0
  for limit in Set.of(edges.flat_map(edge => [edge - 1, edge]).filter(limit => 0 <= limit <= 99)) {
    lines =
      run_command("{command} --loss {limit}", input: input).stdout.lines().map(line => "{line}")
    fit = (lines.find_where(line => line.contains("thrashing begins")) else rows.size + 1) - 1
    at = losses[..fit].find_where(row => row.any(loss => loss > F64(limit))) else {
      expect not lines.any(line => line.starts_with("But with"))
      continue
    }

    worker = losses[at].find_where(loss => losses[at].all(other => other <= loss))
      else panic("a row has a worker")
    shown = lines[lines.size - 2].strip_prefix("But with {at + 1} workers, paging costs w{worker} ")
      ?.strip_suffix("% of its own work.")
      ?.to_float()
    expect shown is some(loss) and loss > F64(limit) and (loss - losses[at][worker]).abs() < 0.0501
    warnings += 1
  }

  warnings
}

test "no worker in a row that's borne loses too much without a warning" (seed: Int) with scenarios {
  has_swaps = each(false, true)
  with_tool(() => { _ = check_own_losses(seed, has_swaps) })
}

test "many of the model's cases bring a warning of a worker's own loss" with scenarios {
  with_tool(() => {
    expect List.filled_by(40, seed => check_own_losses(seed, false)).count(count => count > 0) > 10
  })
}

// Returns each process's request times, once they've all finished.
fn request_times(processes: [Process], server: Server, mode: Mode) -> List<List<Int>> {
  var model = Model.new(processes, server, mode)
  _ = model.run_to(Int.max_value())
  model.processes.map(process => process.sheet.requests)
}

fn are_enough_within(times: [Int], percent: Int, limit: Int) -> Bool {
  100 * times.count(time => time <= limit) >= percent * times.size
}

fn least_limit(row: [List<Int>], percent: Int) -> Int {
  var limit = 0
  while not row.all(times => are_enough_within(times, percent, limit)) { limit += 1 }
  limit
}

test "a way of --within goes on until a worker has too few requests in time" (
  seed: Int,
  mode: Mode,
) {
  var rng = random.new(seed)
  (text, processes, server) = any_model_case(edit rng, each(false, true))
  percent = rng.between(1, 100)
  rows = List.filled_by(processes.size, at => request_times(processes[..at + 1], server, mode))
  cells =
    rows.map(row => Cell { percentile: least_limit(row, percent), slowest: least_limit(row, 100) })

  // Each row is tried on both sides of where it misses.
  for within in cells.flat_map(cell => [cell.percentile - 1, cell.percentile]) {
    goal = Promise { within, percent }
    ways = goal.try_ways(workload_of(text, server.window), server)
    way = match mode {
      :unlimited => ways.unlimited
      :uncontrolled => ways.uncontrolled
      :controlled => ways.controlled
    }

    miss = rows.find_where(row => row.any(times => not are_enough_within(times, percent, within)))
    expect goal.workers_before_miss(way) == miss
    expect way == cells.first_items((miss else rows.size) + 1)
  }
}
