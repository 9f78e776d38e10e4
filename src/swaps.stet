// Swaps, which give a turn to a worker that has been suspended for long enough.
part of machine

// Returns when the first suspended worker is due to be swapped in, unless that's never.
fn Machine.swap_tick(self) -> Int? {
  limit = try @swap_after
  first = try @controller.roster.suspended.first()
  since = @workers[first].suspended_at else panic("a worker in the suspended line has left")
  since.checked_add(limit)
}

// Returns the next worker that a swap suspends. It's none if suspending all that it may wouldn't
// let the waiting one resume. Paused workers don't trade places among themselves, or they'd keep
// doing so for as long as their pauses last.
fn Machine.worker_to_swap_out(self) -> WorkerId? {
  claim if result is some(worker) { @has_run_longest(worker) or @is_last_resort(worker) }

  // While a suspended worker could run, paused workers alone never hold up a swap.
  claim if result is none and @keeps_a_worker_out() and not @controller.roster.running.is_empty() {
    any id in @controller.roster.running { not @has_moved_on(id) and not @is_in_pause(id) }
  }

  (running, takes_paused) = (@controller.roster.running, not @is_line_paused())
  next = try (running.first_where(worker => @has_run(worker))
    else running.first_where(worker => takes_paused and @is_paused(worker)))
  passed_over =
    running.filter(worker => not @has_run(worker) and not (takes_paused and @is_paused(worker)))
  if @controller.has_room_beside(passed_over) { next } else { none }
}

// Takes turns one at a time, so as to stop just after a passed-over worker's access, or the first
// tick of its pause.
fn Machine.run_while_swap_waits(edit self, deadline: Int) -> Turn? {
  proved require @may_run()
  claim if succeeds { @is_in_order() and @controller.load == old @controller.load }

  turn = @turn else return @next_turn(deadline)
  if @has_run(turn.worker) { return @continue_turn(turn, deadline) }
  next_tick = @ticks.now + 1
  rest = @continue_turn(turn, next_tick)
  if @has_run(turn.worker) or @is_paused(turn.worker) { @swap_waits_until = next_tick }
  rest
}

// Whether a worker has made an access since it started or last resumed.
fn Machine.has_run(self, worker: Int) -> Bool {
  @progress[worker].position > @workers[worker].resumed_from
}

fn Machine.is_paused(self, worker: Int) -> Bool { @workers[worker].pause_end > @ticks.now }

// Whether every suspended worker is paused.
fn Machine.is_line_paused(self) -> Bool {
  @controller.roster.suspended.all(worker => @is_paused(worker))
}

// Returns when the first of the suspended workers' pauses ends.
fn Machine.first_pause_end(self) -> Int {
  var first = end_of_time
  for worker in @controller.roster.suspended { first = min(first, @workers[worker].pause_end) }
  first
}

// Whether there are swaps, and the first in line's present suspension has lasted long enough for
// one.
spec fn Machine.has_waited_for_swap(self) -> Bool {
  @swap_after is some(limit)
    and @controller.roster.suspended.first() is some(first)
    and @workers.get(first)?.suspended_at is some(since)
    and @ticks.now - since >= limit
}

// Whether a running worker has made an access since it started or resumed, and none that has been
// running longer has.
spec fn Machine.has_run_longest(self, worker: Int) -> Bool {
  running = @controller.roster.running
  any at, id in running {
    id == worker and @has_moved_on(id) and every older in running[..at] { not @has_moved_on(older) }
  }
}

// Whether a paused worker may be swapped out: a suspended one could run, no running one has made an
// access since it started or resumed, and none that has been running longer is paused.
spec fn Machine.is_last_resort(self, worker: Int) -> Bool {
  running = @controller.roster.running
  @keeps_a_worker_out()
    and (every id in running { not @has_moved_on(id) })
    and any at, id in running {
      id == worker and @is_in_pause(id) and every older in running[..at] { not @is_in_pause(older) }
    }
}

spec fn Machine.keeps_a_worker_out(self) -> Bool {
  any id in @controller.roster.suspended.items() { not @is_in_pause(id) }
}

spec fn Machine.is_in_pause(self, id: Int) -> Bool {
  0 <= id < @workers.size and @workers[id].pause_end > @ticks.now
}

spec fn Machine.has_moved_on(self, id: Int) -> Bool {
  id < min(@progress.size, @workers.size)
    and 0 <= id
    and @progress[id].position > @workers[id].resumed_from
}
