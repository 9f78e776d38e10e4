// Runs the workers' turns until the controller has to act. These are the replay's hot loops.
part of machine

// The frames' log is trimmed after at most this many ticks, and so at most this many runs.
const ticks_at_once = 1 << 16

// If a turn faults within this many accesses, the next probably ends in a fault too.
const quick_fault = 16

// This is the hot loop. It runs turns that end in a fault, a pause or the quantum, and returns any
// other as soon as it finds it.
simd fn Machine.run_plain_turns(edit self, deadline: Int) -> Turn? {
  proved require @may_run()
  claim if succeeds { @may_run() and @controller.load == old @controller.load }

  last_tick = @ticks.now + min(deadline - @ticks.now, ticks_at_once)
  longest = min(@quantum, reach)
  loop {
    invariant @may_run() and @controller.load == old @controller.load

    turn = try @next_turn(deadline)
    id = turn.worker
    Progress { position: start, next_pause, quiet_end, .. } = copy @progress[id]
    end = @frames.hits_until(id, @progress[id], min(start + longest, next_pause))
    horizon = min(last_tick, @frames.full_at)
    if end - start >= min(horizon - @ticks.now, reach) { return turn }
    if end > quiet_end and not @controller.loosen(id, end, edit @progress[id]) { return turn }

    @work(id, start, end)
    prove @may_run()
    if end == turn.end {
      @lineup.add_ready(id, @ticks.now)
      @run_whole_turns(horizon)
    } else if end == next_pause {
      @pause(id)
    } else if @fault(id) {
      if end - start < quick_fault { @run_faulting_turns(last_tick) }
    } else {
      return turn
    }
  }
}

// Gives the first worker in line a turn once it's ready. Unless that's before the deadline, it
// stays in line, since a swap may then resume it, or put another ahead of it.
inline fn Machine.next_turn(edit self, deadline: Int) -> Turn? {
  claim succeeds and @ticks.work == old @ticks.work

  ready_at = @lineup.next_tick()
  if ready_at > u64(@ticks.now) {
    @wait_until(min(Int(ready_at), deadline))
    if ready_at >= u64(deadline) { return none }
  }

  worker = @lineup.pop().worker
  Turn { worker, end: @progress[worker].position + @quantum }
}

// Runs turns that need nothing but the processor, for as long as they come one after another.
inline fn Machine.run_whole_turns(edit self, horizon: Int) {
  proved require @may_run()
  claim if succeeds { @may_run() }
  claim @ticks.paging == old @ticks.paging and @ticks.idle == old @ticks.idle

  var now = @ticks.now
  (quantum, last_start) = (@quantum, horizon - @quantum)
  @lineup.rotate_others(entry => {
    // The work since `@ticks.now` is only charged after the last of these turns.
    invariant @controller.allows(@progress)
      and @ticks.work + (now - @ticks.now) == accesses_made(@progress)

    id = entry.worker
    edit progress = @progress[id]
    (start, end) = (progress.position, progress.position + quantum)
    if end > progress.next_pause or end > progress.quiet_end or now >= last_start { return none }
    if end > progress.next_fault or @frames.first_suspect(id, start, end) < end { return none }
    progress.position = end
    @frames.touch(id, start, end, now)
    if edit @stopwatches.get(id) is some(watch) { watch.work(now, now + quantum) }
    now += quantum
    now
  })

  @ticks.charge(now - @ticks.now, :work)
}

// The same for turns that begin with a read and end with a fault on an own page.
simd fn Machine.run_faulting_turns(edit self, last_tick: Int) {
  proved require @may_run()
  claim if succeeds { @may_run() }
  claim @ticks.idle == old @ticks.idle

  var now = @ticks.now, work = 0
  @lineup.rotate_readers(entry => {
    id = entry.worker
    edit progress = @progress[id]
    (start, end, begin) = (progress.position, progress.next_fault, max(now, Int(entry.tick)))
    count = end - start
    if count <= 0 or count >= @quantum or count >= min(last_tick, @frames.full_at) - begin {
      return none
    }

    if end >= progress.next_pause or end > progress.quiet_end { return none }
    if @frames.first_suspect(id, start, end) < end
        or not @frames.pass_sure_fault(id, edit progress) {
      return none
    }

    progress.position = end
    @frames.touch(id, start, end, begin)
    (now, work) = (begin + count, work + count)
    arrival = @frames.request(id, end, now, edit @disk)
    if edit @stopwatches.get(id) is some(watch) {
      watch.work(begin, now)
      watch.fault(now, arrival)
    }

    arrival
  })

  @ticks.charge(work, :work)
  @ticks.charge(now - @ticks.now, :paging)
}

// Takes any turn as far as the next thing that happens, and returns it unless it's over.
simd fn Machine.continue_turn(edit self, turn: Turn, deadline: Int) -> Turn? {
  proved require @may_run()
  claim if succeeds { @is_in_order() and @controller.load == old @controller.load }

  id = turn.worker
  if @workers[id].suspended_at is not none {
    @workers[id].is_parked = true
    return none
  }

  start = @progress[id].position
  last = start + min(min(deadline, @frames.full_at) - @ticks.now, reach)
  hits_end =
    @frames.hits_until(id, @progress[id], min(min(turn.end, @progress[id].next_pause), last))
  if hits_end > start {
    end = @controller.track(id, hits_end, edit @progress)
    @work(id, start, end)
    if end == @workers[id].size {
      @controller.finish(id, edit @progress)
      @unfinished -= 1
      @finishes.push(@snapshot(id))
      return none
    }

    // The controller and the frames act before the worker's next access is looked at.
    if end < turn.end and (@controller.must_adjust or end == last) { return turn }
  }

  if @progress[id].position == turn.end {
    @lineup.add_ready(id, @ticks.now)
  } else if @progress[id].position == @progress[id].next_pause {
    @pause(id)
  } else if not @fault(id) {
    return turn
  }

  none
}

inline fn Machine.wait_until(edit self, tick: Int) {
  // A tick without an access is paging wait while the disk is busy, and idle after that.
  spec before = old @ticks
  spec free_at = min(max(old @disk.busy_until, before.now), tick)
  claim succeeds and @ticks.now == tick and @ticks.work == before.work
  claim @ticks.paging == before.paging + (free_at - before.now)
  claim @ticks.idle == before.idle + (tick - free_at)

  if tick <= @disk.busy_until { return @ticks.charge(tick - @ticks.now, :paging) }
  @ticks.charge(max(@disk.busy_until - @ticks.now, 0), :paging)
  @ticks.charge(tick - @ticks.now, :idle)
}

inline fn Machine.work(edit self, worker: Int, start: Int, end: Int) {
  // Each access is one tick of useful work.
  claim if succeeds { @ticks.work == old @ticks.work + (end - start) }
  claim @ticks.paging == old @ticks.paging and @ticks.idle == old @ticks.idle

  @progress[worker].position = end
  if end > start {
    @frames.touch(worker, start, end, @ticks.now)
    if edit @stopwatches.get(worker) is some(watch) {
      watch.work(@ticks.now, @ticks.now + (end - start))
    }
  }

  @ticks.charge(end - start, :work)
}

inline fn Machine.pause(edit self, id: Int) {
  @workers[id].pause_end = @ticks.after(@workers[id].pause_ticks)
  @lineup.add_pauser(id, @workers[id].pause_end)
  if edit @stopwatches.get(id) is some(watch) { watch.pause(@ticks.now, @workers[id].pause_end) }
  @progress[id].next_pause = @workers[id].take_pause()
}

// Makes its next pause the current one, and returns its position.
inline fn Worker.take_pause(edit self) -> Int {
  [pause, ..] = @pauses else return nowhere
  @pause_ticks = pause.ticks
  @pauses = @pauses[1..]
  @pauses.prefetch(0)
  @pauses.prefetch(8)
  pause.position
}

// Returns false if the worker's page is there after all.
inline fn Machine.fault(edit self, id: Int) -> Bool {
  arrival = match @frames.look_up(id, edit @progress[id], @ticks.now, edit @disk) {
    :present => return false
    :requested(tick) => {
      @lineup.add_reader(id, tick)
      tick
    }
    :coming(tick) => {
      @lineup.add_rider(id, tick)
      tick
    }
  }

  if edit @stopwatches.get(id) is some(watch) { watch.fault(@ticks.now, arrival) }
  true
}
