// Why the controller's totals and bounds are true of the workers' real sets.
part of controller

// A position for each worker.
spec data Places { positions: List<Int> }

spec fn never_calls_for_move(load: Load, roster: Roster) -> Bool {
  opaque
  every places: Places { not load.calls_for_move(roster, places.positions) }
}

// Whether no move is due while each worker is anywhere from the start of its span in `from` to the
// end of that in `to`.
spec fn is_calm(load: Load, roster: Roster, from: [Gauge], to: [Gauge]) -> Bool {
  opaque
  every places: Places {
    not are_between(places.positions, from, to) or not load.calls_for_move(roster, places.positions)
  }
}

spec fn are_between(positions: [Int], from: [Gauge], to: [Gauge]) -> Bool {
  positions.size == from.size
    and positions.size == to.size
    and every id, position in positions { from[id].start <= position <= to[id].last() }
}

spec fn are_others_in_spans(positions: [Int], gauges: [Gauge], id: Int) -> Bool {
  positions.size == gauges.size and every other, position in positions {
    other == id or gauges[other].start <= position <= gauges[other].last()
  }
}

spec fn Controller.is_sound(self) -> Bool { @is_sound_for(@roster) }

// Whether the gauges agree with a roster, and the totals with the gauges.
spec fn Controller.is_sound_for(self, roster: Roster) -> Bool {
  @is_needed
    and @load.frames == @frames
    and @load.shared_end == @demand.pages.size
    and @load.uses.size == @gauges.size
    and @shared_count == count_used(@load.uses, @load.shared_end)
    and are_zeros(@scratch)
    and are_running(@gauges, @load, roster.running)
    and are_waiting(@gauges, roster, @demand)
    and are_stacked(@gauges, @loose)
    and @least_own == least_sum(@gauges, @gauges.size)
    and @most_own == most_sum(@gauges, @gauges.size)
    and add_up_to(@gauges, @demand)
}

spec fn are_zeros(counts: [Int]) -> Bool {
  every count in counts { count == 0 }
}

spec fn are_running(gauges: [Gauge], load: Load, running: [WorkerId]) -> Bool {
  opaque
  load.uses.size == gauges.size and every id, gauge in gauges {
    gauge.uses() == load.uses[id] and gauge.is_running() == is_among(running, id)
  }
}

spec fn are_waiting(gauges: [Gauge], roster: Roster, demand: Demand) -> Bool {
  opaque
  (every id in roster.suspended.items() { id < gauges.size and gauges[id].is_suspended() })
    and (roster.suspended.is_empty()
      or every gauge in gauges { not gauge.is_loose or gauge.understates() })
    and every page: SharedPage {
      demand.wants(page)
        == (roster.suspended.first() is some(next)
          and next < gauges.size
          and gauges[next].holds(page))
    }
}

spec fn are_stacked(gauges: [Gauge], loose: Stack) -> Bool {
  opaque
  every id, gauge in gauges {
    if loose.has(id) { gauge.is_running() } else { not gauge.is_loose }
  }
}

spec fn add_up_to(gauges: [Gauge], demand: Demand) -> Bool {
  opaque
  every page: SharedPage { demand.holders(page) == part_sum(gauges, page, gauges.size) }
}

// These three add up the first `count` gauges' parts.
spec fn least_sum(gauges: [Gauge], count: Int) -> Int {
  if 0 < count <= gauges.size {
    least_sum(gauges, count - 1) + gauges[count - 1].least_part()
  } else {
    0
  }
}

spec fn most_sum(gauges: [Gauge], count: Int) -> Int {
  if 0 < count <= gauges.size {
    most_sum(gauges, count - 1) + gauges[count - 1].most_part()
  } else {
    0
  }
}

spec fn part_sum(gauges: [Gauge], page: Int, count: Int) -> Int {
  if 0 < count <= gauges.size {
    part_sum(gauges, page, count - 1) + gauges[count - 1].part(page)
  } else {
    0
  }
}

spec fn Controller.has_limits(self) -> Bool {
  (@roster.running.size <= 1 or @own_ceiling + @shared_count <= @frames)
    and if @roster.suspended.first() is some(next) {
      next < @gauges.size and @room_for_next == @frames - @gauges[next].most
    } else {
      @room_for_next < 0
    }
}

spec fn Controller.has_limits_of(self, before: Controller) -> Bool {
  @must_adjust == before.must_adjust and (@has_limits() or not before.has_limits())
}

spec fn Controller.has_roster_of(self, before: Controller) -> Bool {
  identical(@roster, before.roster) and @load == before.load and @is_needed == before.is_needed
}

spec fn differ_at(gauges: [Gauge], before: [Gauge], id: Int) -> Bool {
  gauges.size == before.size
    and every other, gauge in gauges { other == id or identical(gauge, before[other]) }
}

spec fn Controller.differs_at(self, before: Controller, id: Int) -> Bool {
  @has_roster_of(before) and differ_at(@gauges, before.gauges, id)
}

spec fn Controller.has_settled(
  self,
  all: [Progress],
  before: Controller,
  all_before: [Progress],
) -> Bool {
  @is_sound()
    and @allows(all)
    and @loose.size == 0
    and @has_roster_of(before)
    and @has_limits_of(before)
    and positions_of(all) == positions_of(all_before)
}

spec fn is_loosened(gauge: Gauge, before: Gauge, end: Int) -> Bool {
  gauge.is_loose and gauge.shared_end >= end and gauge.has_bounds_of(before)
}

spec fn has_jumped(gauge: Gauge, before: Gauge, outlook: Outlook, end: Int) -> Bool {
  gauge.start == end
    and end <= gauge.quiet_end <= before.shared_end
    and gauge.uses() == before.uses()
    and outlook.least <= gauge.least
    and gauge.most <= outlook.most
}

spec fn is_new(gauge: Gauge) -> Bool {
  gauge.start == 0
    and gauge.quiet_end == 0
    and not gauge.is_loose
    and gauge.most == 0
    and every page: SharedPage { gauge.part(page) == 0 }
}

proof fn sums_change_at(before: [Gauge], gauges: [Gauge], id: Int) {
  spec count = gauges.size

  require differ_at(gauges, before, id), 0 <= id < count

  claim least_sum(gauges, count) - least_sum(before, count)
    == gauges[id].least_part() - before[id].least_part()
  claim most_sum(gauges, count) - most_sum(before, count)
    == gauges[id].most_part() - before[id].most_part()
  claim every page: SharedPage {
    part_sum(gauges, page, count) - part_sum(before, page, count)
      == gauges[id].part(page) - before[id].part(page)
  } by {
    first_sums_change_at(before, gauges, id, page, count)
  }

  first_sums_change_at(before, gauges, id, 0, count)
}

proof fn first_sums_change_at(before: [Gauge], gauges: [Gauge], id: Int, page: Int, count: Int) {
  require differ_at(gauges, before, id), 0 <= id < gauges.size, 0 <= count <= gauges.size
  decreases count
  claim least_sum(gauges, count) - least_sum(before, count)
    == if id < count { gauges[id].least_part() - before[id].least_part() } else { 0 }
  claim most_sum(gauges, count) - most_sum(before, count)
    == if id < count { gauges[id].most_part() - before[id].most_part() } else { 0 }
  claim part_sum(gauges, page, count) - part_sum(before, page, count)
    == if id < count { gauges[id].part(page) - before[id].part(page) } else { 0 }

  if count > 0 { first_sums_change_at(before, gauges, id, page, count - 1) }
}

// A running worker's gauge may change, if the totals and the stack change with it.
proof fn stays_sound(before: Controller, now: Controller, id: Int) {
  spec (was, gauge) = (before.gauges[id], now.gauges[id])

  require before.is_sound(), now.differs_at(before, id), 0 <= id < now.gauges.size
  require now.frames == before.frames,
    now.shared_count == before.shared_count,
    now.scratch == before.scratch
  require was.is_running(), gauge.is_running(), gauge.has_told(now.demand, was, before.demand)
  require now.least_own - before.least_own == gauge.least - was.least
  require now.most_own - before.most_own == gauge.most - was.most
  require every other: Int {
    other == id or now.loose.has(other) == before.loose.has(other)
  }

  require not gauge.is_loose
    or (now.loose.has(id) and (now.roster.suspended.is_empty() or gauge.understates()))

  claim now.is_sound() and now.roster.suspended.first() != id

  sums_change_at(before.gauges, now.gauges, id)
}

proof fn stays_sound_without(before: Controller, now: Controller, id: WorkerId) {
  spec (was, gauge) = (before.gauges[id], now.gauges[id])

  require before.is_sound(), differ_at(now.gauges, before.gauges, id), id < now.gauges.size
  require now.frames == before.frames,
    now.shared_count == before.shared_count,
    now.scratch == before.scratch
  require now.is_needed, now.load == before.load, now.loose.size == 0, before.loose.size == 0
  require now.roster.running == before.roster.running.filter(other => other != id)
  require now.roster.suspended.items() == before.roster.suspended.items()
  require was.is_running(),
    not gauge.is_running(),
    not gauge.is_loose,
    gauge.has_told(now.demand, was, before.demand)
  require now.least_own == before.least_own - was.least, now.most_own == before.most_own - was.most

  claim now.is_sound()

  sums_change_at(before.gauges, now.gauges, id)
  prove every other: Int {
    is_among(now.roster.running, other) == (other != id and is_among(before.roster.running, other))
  }
}

// The bounds on own pages add up, even if one worker is outside its span.
proof fn bounds_own_total(
  gauges: [Gauge],
  load: Load,
  running: [WorkerId],
  positions: [Int],
  id: Int,
  count: Int,
) {
  require are_running(gauges, load, running),
    are_others_in_spans(positions, gauges, id),
    0 <= count <= gauges.size
  decreases count
  claim if 0 <= id < count and gauges[id].is_running() {
    others = load.own_total(running, positions, count) - gauges[id].uses().own_size(positions[id])
    least_sum(gauges, count) - gauges[id].least
      <= others
      <= most_sum(gauges, count) - gauges[id].most
  } else {
    least_sum(gauges, count) <= load.own_total(running, positions, count) <= most_sum(gauges, count)
  }

  if count > 0 {
    bounds_own_total(gauges, load, running, positions, id, count - 1)
  }
}

proof fn exact_sums(
  gauges: [Gauge],
  load: Load,
  running: [WorkerId],
  positions: [Int],
  page: SharedPage,
  count: Int,
) {
  require are_running(gauges, load, running),
    are_between(positions, gauges, gauges),
    0 <= count <= gauges.size
  require every gauge in gauges { not gauge.is_loose }
  decreases count
  claim part_sum(gauges, page, count) == load.holders(running, positions, page, count)
  claim least_sum(gauges, count) == most_sum(gauges, count)

  if count > 0 {
    exact_sums(gauges, load, running, positions, page, count - 1)
    gauges[count - 1].is_true_at(positions[count - 1], page)
  }
}

proof fn bounds_holders(
  gauges: [Gauge],
  load: Load,
  running: [WorkerId],
  positions: [Int],
  page: SharedPage,
  count: Int,
) {
  require are_running(gauges, load, running),
    positions.size == gauges.size,
    0 <= count <= gauges.size
  require every id, gauge in gauges {
    not gauge.is_running() or gauge.set.understates(positions[id], positions[id])
  }

  decreases count
  claim part_sum(gauges, page, count) <= load.holders(running, positions, page, count)

  if count > 0 {
    bounds_holders(gauges, load, running, positions, page, count - 1)
    if gauges[count - 1].is_running() {
      reports_a_subset(gauges[count - 1].set, positions[count - 1], page)
    }
  }
}

proof fn adds_one_worker(
  load: Load,
  ids: [WorkerId],
  next: WorkerId,
  positions: [Int],
  page: Int,
  count: Int,
) {
  require not is_among(ids, next), positions.size == load.uses.size, 0 <= count <= positions.size
  decreases count
  claim load.own_total(ids + [next], positions, count)
    == load.own_total(ids, positions, count)
      + if next < count { load.uses[next].own_size(positions[next]) } else { 0 }
  claim load.holders(ids + [next], positions, page, count)
    == load.holders(ids, positions, page, count)
      + Int(next < count and load.uses[next].holds_shared(positions[next], page))

  if count > 0 { adds_one_worker(load, ids, next, positions, page, count - 1) }
}

// If a demand counts only pages that some workers hold, it's a lower bound on theirs. If it counts
// them all too, it's exact.
proof fn counts_held_pages(
  demand: Demand,
  with_wanted: Bool,
  is_exact: Bool,
  load: Load,
  ids: [WorkerId],
  positions: [Int],
  end: Int,
) {
  spec counted = if with_wanted {
    demand.pages[..end].count(usage => usage.holders > 0 or usage.is_wanted)
  } else {
    demand.pages[..end].count(usage => usage.holders > 0)
  }

  require 0 <= end <= demand.pages.size
  require every page: SharedPage {
    if demand.holders(page) > 0 or (with_wanted and demand.wants(page)) {
      load.holders(ids, positions, page, load.uses.size) > 0
    } else {
      not is_exact or load.holders(ids, positions, page, load.uses.size) == 0
    }
  }

  decreases end

  claim counted <= load.shared_total(ids, positions, end)
  claim not is_exact or counted == load.shared_total(ids, positions, end)

  if end > 0 {
    counts_held_pages(demand, with_wanted, is_exact, load, ids, positions, end - 1)
  }
}

// The next in line adds its own pages, and the shared ones that the demand wants.
proof fn adds_next(controller: Controller, positions: [Int], next: WorkerId) {
  spec (load, running, count) = (controller.load, controller.roster.running, controller.gauges.size)

  require controller.is_sound(),
    controller.roster.suspended.first() == next,
    positions.size == count
  require next < count, positions[next] == controller.gauges[next].start

  claim load.own_total(running + [next], positions, count)
    == load.own_total(running, positions, count) + controller.gauges[next].most
  claim every page: SharedPage {
    load.holders(running + [next], positions, page, count)
      == load.holders(running, positions, page, count) + Int(controller.demand.wants(page))
  } by {
    adds_one_worker(load, running, next, positions, page, count)
  }

  prove controller.gauges[next].is_suspended() and not is_among(running, next)
  adds_one_worker(load, running, next, positions, 0, count)
}

// With nobody loose, the totals are those of the running workers' sets.
proof fn totals_are_exact(controller: Controller, positions: [Int]) {
  spec (load, running, demand) = (controller.load, controller.roster.running, controller.demand)
  spec gauges = controller.gauges

  require controller.is_sound(), controller.loose.size == 0, are_between(positions, gauges, gauges)

  claim controller.least_own == controller.most_own and controller.most_own >= 0
  claim every page: SharedPage {
    demand.holders(page) == load.holders(running, positions, page, gauges.size)
  }

  claim load.total(running, positions) == controller.most_own + demand.total
  claim if controller.roster.suspended.first() is some(next) {
    next < gauges.size
      and load.total(running + [next], positions)
        == controller.most_own + gauges[next].most + demand.total_with_wanted
  }

  prove every gauge in gauges { not gauge.is_loose }
  bounds_own_total(gauges, load, running, positions, -1, gauges.size)
  prove every page: SharedPage {
    demand.holders(page) == load.holders(running, positions, page, gauges.size)
  } by {
    exact_sums(gauges, load, running, positions, page, gauges.size)
  }

  counts_held_pages(demand, false, true, load, running, positions, load.shared_end)
  if controller.roster.suspended.first() is some(next) {
    adds_next(controller, positions, next)
    counts_held_pages(demand, true, true, load, running + [next], positions, load.shared_end)
  }
}

// Loose or not, they're within the bounds. One worker may be past its span.
proof fn totals_are_bounded(controller: Controller, positions: [Int], id: Int) {
  spec (load, running, demand) = (controller.load, controller.roster.running, controller.demand)
  spec gauges = controller.gauges
  spec own = gauges[id].uses().own_size(positions[id])

  require controller.is_sound(), are_others_in_spans(positions, gauges, id), 0 <= id < gauges.size
  require gauges[id].is_running(), gauges[id].start <= positions[id] <= gauges[id].shared_end

  claim not running.is_empty()
  claim load.total(running, positions)
    <= controller.most_own - gauges[id].most + own + controller.shared_count
  claim if controller.roster.suspended.first() is some(next) {
    next < gauges.size
      and load.total(running + [next], positions)
        >= controller.least_own
          - gauges[id].least
          + own
          + gauges[next].most
          + demand.total_with_wanted
  }

  bounds_own_total(gauges, load, running, positions, id, gauges.size)
  shared_are_bounded(load, running, positions)
  if controller.roster.suspended.first() is some(next) {
    prove next < gauges.size and gauges[next].is_suspended()

    prove every page: SharedPage {
      demand.holders(page) <= load.holders(running, positions, page, gauges.size)
    } by {
      bounds_holders(gauges, load, running, positions, page, gauges.size)
    }

    adds_next(controller, positions, next)
    counts_held_pages(demand, true, false, load, running + [next], positions, load.shared_end)
  }
}

proof fn narrows(
  load: Load,
  roster: Roster,
  from: [Gauge],
  to: [Gauge],
  later: [Gauge],
  sooner: [Gauge],
) {
  require is_calm(load, roster, from, to),
    to.size == from.size,
    later.size == from.size,
    sooner.size == from.size
  require every id in 0..from.size {
    from[id].start <= later[id].start and sooner[id].last() <= to[id].last()
  }

  claim is_calm(load, roster, later, sooner)
}

// What `loosen` tests is enough to rule out a move until the worker's new `quiet_end`.
proof fn bounds_rule_out_moves(
  before: Controller,
  loosened: Controller,
  now: Controller,
  id: Int,
  outlook: Outlook,
  end: Int,
) {
  spec gauge = loosened.gauges[id]

  require loosened.differs_at(before, id), now.differs_at(loosened, id), 0 <= id < now.gauges.size
  require is_calm(now.load, now.roster, before.gauges, before.gauges),
    loosened.is_sound(),
    loosened.has_limits()
  require gauge.is_running(), gauge.last() == before.gauges[id].last(), gauge.foresees(outlook, end)
  require has_jumped(now.gauges[id], gauge, outlook, end)
  require loosened.most_own - gauge.most + outlook.most <= loosened.own_ceiling
  require loosened.least_own - gauge.least + outlook.least + loosened.demand.total_with_wanted
    > loosened.room_for_next

  claim is_calm(now.load, now.roster, before.gauges, now.gauges)

  prove every places: Places {
    if are_between(places.positions, before.gauges, now.gauges) {
      not now.is_move_due(places.positions)
    }
  } by {
    if places.positions[id] > gauge.last() { totals_are_bounded(loosened, places.positions, id) }
  }
}

proof fn passes_calmly(before: Controller, now: Controller, positions: [Int], id: Int, end: Int) {
  require now.is_valid(), not now.must_adjust, 0 <= id < positions.size
  require not now.is_needed
    or (is_calm(now.load, now.roster, before.gauges, now.gauges)
      and are_between(positions, before.gauges, now.gauges)
      and end <= now.gauges[id].last())
  claim every position in positions[id]..end + 1 {
    not now.is_move_due(positions.with_item_at(id, position))
  }
}

// Exact totals stay the same throughout the spans.
proof fn is_valid_once_exact(controller: Controller, positions: [Int]) {
  spec gauges = controller.gauges

  require controller.is_sound(),
    controller.loose.size == 0,
    controller.has_limits(),
    are_between(positions, gauges, gauges)
  require controller.must_adjust or not controller.is_move_due(positions)

  claim controller.is_valid()

  totals_are_exact(controller, positions)
  prove every places: Places {
    if are_between(places.positions, gauges, gauges) {
      controller.is_move_due(places.positions) == controller.is_move_due(positions)
    }
  } by {
    totals_are_exact(controller, places.positions)
  }
}

proof fn steady_accesses_change_nothing(
  load: Load,
  roster: Roster,
  positions: [Int],
  id: Int,
  start: Int,
  end: Int,
) {
  spec uses = load.uses[id]

  require positions.size == load.uses.size, 0 <= id < positions.size
  require uses.is_valid(), 0 <= start <= end <= uses.pages.size, uses.is_steady(start, end)

  claim every position in start..end + 1 {
    load.calls_for_move(roster, positions.with_item_at(id, position))
      == load.calls_for_move(roster, positions.with_item_at(id, start))
  } by {
    keeps_total(load, roster.running, positions, id, start, position)
    if roster.suspended.first() is some(next) {
      keeps_total(load, roster.running + [next], positions, id, start, position)
    }
  }
}

proof fn keeps_total(load: Load, ids: [WorkerId], positions: [Int], id: Int, start: Int, end: Int) {
  spec uses = load.uses[id]
  spec (early, late) = (positions.with_item_at(id, start), positions.with_item_at(id, end))

  require positions.size == load.uses.size, 0 <= id < positions.size
  require uses.is_valid(), 0 <= start <= end <= uses.pages.size, uses.is_steady(start, end)

  claim load.total(ids, early) == load.total(ids, late)

  stays_the_same(uses, start, end)
  prove every page in 0..load.shared_end {
    load.holders(ids, early, page, positions.size) == load.holders(ids, late, page, positions.size)
  }
}

proof fn new_sums(gauges: [Gauge], page: SharedPage, count: Int) {
  require every gauge in gauges { is_new(gauge) }, 0 <= count <= gauges.size
  decreases count
  claim least_sum(gauges, count) == 0
    and most_sum(gauges, count) == 0
    and part_sum(gauges, page, count) == 0

  if count > 0 { new_sums(gauges, page, count - 1) }
}

// No total is above the number of pages that the traces use.
proof fn fits_all_pages(load: Load, traces: [Trace], ids: [WorkerId], positions: [Int]) {
  require load.uses == uses_of(traces), counts_each_once(traces, load.shared_end)
  claim load.total(ids, positions)
    <= traces.sum(trace => trace.history.own_count + trace.new_shared_count)

  shared_are_bounded(load, ids, positions)
  own_are_bounded(load, ids, positions, traces.size)
  prove every count in 0..traces.size + 1 {
    load.uses[..count].sum(uses => own_count_of(uses))
      == traces[..count].sum(trace => Int(trace.history.own_count))
  }
}

proof fn starts_valid(controller: Controller, traces: [Trace]) {
  spec (load, gauges, demand) = (controller.load, controller.gauges, controller.demand)

  require load.uses == uses_of(traces), counts_each_once(traces, load.shared_end)
  require load.frames == controller.frames,
    load.shared_end == demand.pages.size,
    gauges.size == traces.size
  require every id, gauge in gauges { gauge.uses() == load.uses[id] and is_new(gauge) }
  require controller.roster.running == range_list(0, traces.size),
    controller.roster.suspended.is_empty()
  require every page: SharedPage { demand.holders(page) == 0 and not demand.wants(page) },
    demand.total == 0
  require controller.least_own == 0,
    controller.most_own == 0,
    controller.loose.size == 0,
    are_zeros(controller.scratch)
  require controller.shared_count == count_used(load.uses, load.shared_end),
    controller.has_limits(),
    not controller.must_adjust
  require controller.is_needed
    or traces.sum(trace => trace.history.own_count + trace.new_shared_count) <= load.frames

  claim controller.is_valid()

  new_sums(gauges, 0, gauges.size)
  if controller.is_needed {
    prove every id in 0..gauges.size {
      controller.roster.running[id] == id and is_among(controller.roster.running, id)
    }

    starts = gauges.map(_ => 0)
    totals_are_exact(controller, starts)
    is_valid_once_exact(controller, starts)
  } else {
    prove every places: Places { not controller.is_move_due(places.positions) } by {
      fits_all_pages(load, traces, controller.roster.running, places.positions)
    }
  }
}
