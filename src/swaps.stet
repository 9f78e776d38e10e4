// Swaps, which give a turn to a worker that has been suspended for long enough.
//
// A swap falls due once the first in line has been suspended for `swap_after` ticks. It's tried as
// a tick ends, when the controller has no other move to make. It takes the running workers that
// have made an access since they started or resumed. Unless every suspended worker is paused, it
// then takes the paused ones too. It passes over the rest.
//
// If the first in line could resume beside those that are passed over, workers are suspended one
// at a time until it does. Otherwise the swap is put off until one of three things happens: the
// controller makes a move, a passed-over worker makes an access or pauses, or a suspended worker's
// pause ends while they're all paused.
part of machine

// When a swap is next tried. One that's put off is tried sooner if there's a move, or if a
// passed-over worker acts. Only this file looks at it or changes it.
type NextSwap =
  | when_due   // No swap has been put off since the last move.
  | at(Int)    // One has been put off until this tick.
  | on_change  // One has been put off, and time alone won't allow it.

// Suspends one worker for a swap and returns it, if it's time for that and the swap can be made.
inline fn Machine.try_swap(edit self) -> WorkerId? {
  proved require @is_in_order()

  if @is_swap_put_off() and @ticks.now < (try @next_swap_tick()) { return none }
  if @ticks.now < (try @swap_due_tick()) { return none }
  worker = @worker_to_swap_out() else {
    @next_swap = if @is_line_paused() { :at(@first_pause_end()) } else { :on_change }
    return none
  }

  @controller.swap_out(worker, edit @progress)
  worker
}

// Returns the tick at which a replay has to stop and try a swap, if there is one.
inline fn Machine.next_swap_tick(self) -> Int? {
  match @next_swap {
    :when_due => @swap_due_tick()
    :at(tick) => tick
    :on_change => none
  }
}

// Returns when the first suspended worker is due to be swapped in, unless that's never.
fn Machine.swap_due_tick(self) -> Int? {
  limit = try @swap_after
  first = try @controller.roster.suspended.first()
  since = @workers[first].suspended_at else panic("a worker in the suspended line has left")
  since.checked_add(limit)
}

// Returns the next worker that a swap suspends. It's none if suspending all that it may wouldn't
// let the waiting one resume. Paused workers don't trade places among themselves, or they'd keep
// doing so for as long as their pauses last.
fn Machine.worker_to_swap_out(self) -> WorkerId? {
  claim if result is some(worker) { @has_run_longest(worker) or @is_last_resort(worker) }

  // While a suspended worker could run, paused workers alone never hold up a swap.
  claim if result is none
      and not @spec_is_line_paused()
      and not @controller.roster.running.is_empty() {
    any id in @controller.roster.running { not @spec_has_run(id) and not @spec_is_paused(id) }
  }

  (running, takes_paused) = (@controller.roster.running, not @is_line_paused())
  next = try (running.first_where(worker => @has_run(worker))
    else running.first_where(worker => takes_paused and @is_paused(worker)))
  passed_over =
    running.filter(worker => not @has_run(worker) and not (takes_paused and @is_paused(worker)))
  if @controller.has_room_beside(passed_over) { next } else { none }
}

fn Machine.is_swap_put_off(self) -> Bool { @next_swap is not :when_due }

// Call this after any move, since the reason that a swap was put off may have gone.
fn Machine.reconsider_swap(edit self) { @next_swap = :when_due }

// Takes turns one at a time, so that a swap that was put off is tried again just after a
// passed-over worker's access, or the first tick of its pause.
fn Machine.run_while_swap_is_put_off(edit self, deadline: Int) -> Turn? {
  proved require @may_run()
  claim if succeeds { @is_in_order() and @controller.load == old @controller.load }

  turn = @turn else return @next_turn(deadline)
  if @has_run(turn.worker) { return @continue_turn(turn, deadline) }
  next_tick = @ticks.now + 1
  rest = @continue_turn(turn, next_tick)
  if @has_run(turn.worker) or @is_paused(turn.worker) { @next_swap = :at(next_tick) }
  rest
}

// Returns when the first of the suspended workers' pauses ends.
fn Machine.first_pause_end(self) -> Int {
  var first = end_of_time
  for worker in @controller.roster.suspended { first = min(first, @workers[worker].pause_end) }
  first
}

// Each of the next three tests has a twin named `spec_`, which is what the claims use. They're kept
// apart so that a slip in the code can't change the claims too.

// Whether a worker has made an access since it started or last resumed.
fn Machine.has_run(self, worker: Int) -> Bool {
  claim result == @spec_has_run(worker)

  @progress[worker].position > @workers[worker].resumed_from
}

spec fn Machine.spec_has_run(self, id: Int) -> Bool {
  id < min(@progress.size, @workers.size)
    and 0 <= id
    and @progress[id].position > @workers[id].resumed_from
}

fn Machine.is_paused(self, worker: Int) -> Bool {
  claim result == @spec_is_paused(worker)

  @workers[worker].pause_end > @ticks.now
}

spec fn Machine.spec_is_paused(self, id: Int) -> Bool {
  0 <= id < @workers.size and @workers[id].pause_end > @ticks.now
}

// Whether every suspended worker is paused.
fn Machine.is_line_paused(self) -> Bool {
  claim result == @spec_is_line_paused()

  @controller.roster.suspended.all(worker => @is_paused(worker))
}

spec fn Machine.spec_is_line_paused(self) -> Bool {
  every id in @controller.roster.suspended.items() { @spec_is_paused(id) }
}

// Whether there are swaps, and the first in line's present suspension has lasted long enough for
// one.
spec fn Machine.has_waited_for_swap(self) -> Bool {
  @swap_after is some(limit)
    and @controller.roster.suspended.first() is some(first)
    and @workers.get(first)?.suspended_at is some(since)
    and @ticks.now - since >= limit
}

// Whether a running worker has made an access since it started or resumed, and none that has been
// running longer has.
spec fn Machine.has_run_longest(self, worker: Int) -> Bool {
  running = @controller.roster.running
  any at, id in running {
    id == worker and @spec_has_run(id) and every older in running[..at] { not @spec_has_run(older) }
  }
}

// Whether a paused worker may be swapped out: a suspended one could run, no running one has made an
// access since it started or resumed, and none that has been running longer is paused.
spec fn Machine.is_last_resort(self, worker: Int) -> Bool {
  running = @controller.roster.running
  not @spec_is_line_paused()
    and (every id in running { not @spec_has_run(id) })
    and any at, id in running {
      id == worker
        and @spec_is_paused(id)
        and every older in running[..at] { not @spec_is_paused(older) }
    }
}
