// What the controller knows of one worker's working set: all of it, or only bounds while the worker
// is loose. Either holds for a span of positions, through which the worker can go unreported.
import ./codes { SharedPage }
import ./demand { Demand }
import ./history { History, Stretch, are_true_bounds, keeps_own_size, start_of, stays_within }
import ./tracker { Tracker, reports_a_subset, reports_the_set }
import ./working_set { Uses }

// The `quiet_end` of a worker that isn't running, which even a turn without accesses is past.
pub const never_quiet = -1

// The most accesses that are tracked at once. The bounds look this far ahead, and that work is lost
// if the very next access calls for a move. So it mustn't grow with the quantum or the trace.
pub const reach = 512

pub type Gauge {
  pub readonly least: Int = 0,  // These bound its own pages.
  pub readonly most: Int = 0,
  stretches: [Stretch],
  stretch: Size = 0,
  pub readonly shared_end: Int = 0,  // The demand needn't hear of the accesses before this.
  pub readonly last_access: Int,
  pub readonly window: Int,
  pub readonly is_loose: Bool = false,
  pub readonly set: Tracker,

  // The worker's position when it was last reported, and the `quiet_end` that it was given.
  pub readonly start: ProofOnly<Int> = proof_only(0),
  pub readonly quiet_end: ProofOnly<Int> = proof_only(0),
}
  // The bounds are true throughout the span.
  claim stays_within(@set.history.uses, @start, max(@start, @quiet_end), @least, @most)
  claim if @quiet_end != never_quiet and not @is_loose {
    @least == @most and @set.is_settled_until(max(max(@start, @quiet_end), @shared_end))
  }
  claim if @quiet_end != never_quiet {
    min(@start, @last_access) <= @quiet_end <= min(@last_access, @shared_end)
      and @set.understates(@start, 0)
  }
  claim @last_access == @set.history.accesses.size - 1 and @stretches == @set.history.own_sizes
  claim @set.position <= @start <= @last_access + 1 and start_of(@stretches, @stretch) <= @start
  claim start_of(@stretches, @stretch + 1) >= max(@start, @quiet_end)
  // However long the turn, there's only so much to take back: 512 marks for `reach`, and 8 for the
  // tracker's `early_leaves`. The sum is written out so that raising either can't loosen this.
  claim @quiet_end == never_quiet or @set.lead(@start) <= 520

pub spec fn Gauge.uses(self) -> Uses { @set.history.uses }

pub spec fn Gauge.is_running(self) -> Bool { @quiet_end != never_quiet }

// The last position of its span.
pub spec fn Gauge.last(self) -> Int { max(@start, @quiet_end) }

pub spec fn Gauge.is_exact(self) -> Bool { @least == @most and @set.is_settled_until(@last()) }

// Whether each shared page that it has reported stays in the set throughout the span.
pub spec fn Gauge.understates(self) -> Bool { @set.understates(@start, max(@start, @shared_end)) }

// What it adds to the running workers' bounds, and to a shared page's holders.
pub spec fn Gauge.least_part(self) -> Int {
  if @is_running() { @least } else { 0 }
}

pub spec fn Gauge.most_part(self) -> Int {
  if @is_running() { @most } else { 0 }
}

pub spec fn Gauge.part(self, page: Int) -> Int {
  if @is_running() { @set.reported(page) } else { 0 }
}

// Whether a demand has changed just as the gauge's part in it has.
pub spec fn Gauge.has_told(self, demand: Demand, before: Gauge, demand_before: Demand) -> Bool {
  @uses() == before.uses() and demand.wants_as(demand_before) and every page: SharedPage {
    demand.holders(page) - demand_before.holders(page) == @part(page) - before.part(page)
  }
}

pub proof fn Gauge.is_true_at(self, position: Int, page: SharedPage) {
  require @start <= position <= @last()
  claim if @is_exact() {
    @set.reported(page) == Int(@uses().holds_shared(position, page))
  }

  claim if @is_running() and @understates() {
    @set.reported(page) <= Int(@uses().holds_shared(position, page))
  }

  if @is_exact() { reports_the_set(@set, position) }
  if @is_running() and @understates() { reports_a_subset(@set, position, page) }
}

pub fn Gauge.new(history: History) -> Gauge {
  claim result.uses() == history.uses and result.start == 0 and result.quiet_end == 0
  claim not result.is_loose
    and result.most == 0
    and every page: SharedPage { result.part(page) == 0 }

  set = Tracker.new(history)
  last_access = history.accesses.size - 1
  Gauge { stretches: history.own_sizes, last_access, window: history.window, set }
}

// Bounds on the own pages at some coming positions, and the stretch that the last of those is in.
pub data Outlook { least: Int, most: Int, stretch: Size }

pub spec fn Gauge.foresees(self, outlook: Outlook, end: Int) -> Bool {
  @last() < end <= @last_access
    and stays_within(@uses(), @last() + 1, end, outlook.least, outlook.most)
    and @stretches.get(outlook.stretch) is some(stretch)
    and start_of(@stretches, outlook.stretch) < end <= stretch.end
    and outlook.least <= stretch.least
    and stretch.most <= outlook.most
}

// Bounds the own pages from the end of its span until `end`.
pub inline fn Gauge.look_ahead(self, quiet_end: Int, end: Int) -> Outlook {
  proved require @is_running(), quiet_end == @quiet_end, quiet_end < end <= @last_access
  claim @foresees(result, end)

  var at = @stretch
  while @stretches[at].end <= quiet_end {
    invariant start_of(@stretches, at) <= quiet_end

    at += 1
  }

  var least = @stretches[at].least, most = @stretches[at].most
  while @stretches[at].end < end {
    invariant least <= @stretches[at].least and @stretches[at].most <= most

    at += 1
    (least, most) = (min(least, @stretches[at].least), max(most, @stretches[at].most))
  }

  Outlook { least, most, stretch: at }
}

// Whether it has the bounds that it had, for what's left of the same span.
pub spec fn Gauge.has_bounds_of(self, before: Gauge) -> Bool {
  before.start <= @start
    and @last() == before.last()
    and @quiet_end == before.quiet_end
    and @least == before.least
    and @most == before.most
    and identical(@set.history, before.set.history)
}

// Stops reporting shared pages from `position` until `shared_end`.
pub inline fn Gauge.loosen(edit self, position: ProofOnly<Int>, shared_end: Int) {
  proved require @is_running(), @start <= position <= @last(), shared_end >= @quiet_end
  claim @has_bounds_of(old self) and @start == position and identical(@set, old @set)
  claim @is_loose and @shared_end == shared_end

  proof @set.lead_shrinks(@start, position)
  (@is_loose, @start, @shared_end) = (true, position, shared_end)
}

// Reports enough of them that the demand stays a lower bound from `position` until `end`.
pub inline fn Gauge.leave_early(edit self, position: Int, end: Int, edit demand: Demand) {
  proved require @is_running(), @understates(), @start <= position <= @last(), @last() < end
  proved require end <= min(position + reach, @last_access)
  claim @has_told(demand, old self, old demand)
    and @is_loose
    and @understates()
    and @shared_end >= end
  claim @has_bounds_of(old self) and @start == position

  proof @set.lead_shrinks(@start, position)
  (@is_loose, @start) = (true, proof_only(position))
  if end > @shared_end { @shared_end = @set.leave_early(position, end, edit demand) }
}

// Starts a loose worker's next span at `end`, and returns its `quiet_end`.
pub inline fn Gauge.jump(edit self, outlook: Outlook, end: Int) -> Int {
  proved require @is_running(), @is_loose, @foresees(outlook, end), @shared_end >= end
  claim @start == end and @quiet_end == result and result >= end and @is_loose
  claim outlook.least <= @least and @most <= outlook.most
  claim identical(@set, old @set) and @shared_end == old @shared_end

  proof @set.lead_shrinks(@start, end)
  stretch = @stretches[outlook.stretch]
  @stretches.prefetch(outlook.stretch + 6)
  quiet_end = min(min(stretch.end, @shared_end), @last_access)
  (@stretch, @least, @most) = (outlook.stretch, stretch.least, stretch.most)
  (@start, @quiet_end) = (proof_only(end), proof_only(quiet_end))
  quiet_end
}

// Makes it exact at a position in its span. That's all of its span, until `extend` is called.
pub inline fn Gauge.settle(edit self, position: Size, edit demand: Demand) {
  proved require @is_running(), @start <= position <= @last()
  claim @has_told(demand, old self, old demand) and @is_at(position)

  if @is_loose { @set.settle(position, edit demand) } else { @set.move_to(position) }
  (@is_loose, @shared_end, @least, @most) = (false, position, @set.own_size, @set.own_size)
  (@start, @quiet_end) = (proof_only(position), proof_only(min(position, @last_access)))
}

pub spec fn Gauge.is_at(self, position: Int) -> Bool {
  @is_running()
    and not @is_loose
    and @set.position == position
    and @start == position
    and @last() == position
}

// Makes accesses up to `end`, but stops after one that may change the set.
pub inline fn Gauge.step(edit self, end: Size, edit demand: Demand) {
  proved require @is_at(@start), @start < end <= @last_access + 1
  claim @has_told(demand, old self, old demand) and @is_at(@start)
  claim old @start < @start <= end and @uses().is_steady(old @start, @start - 1)

  change = @set.step(end)
  if change.entered is some(page) { demand.change(page, 1) }
  if change.left is some(page) { demand.change(page, -1) }
  @stretch = stretch_reaching(@stretches, @stretch, @set.position, proof_only(@set.history.uses))
  (@shared_end, @least, @most) = (@set.position, @set.own_size, @set.own_size)
  (@start, @quiet_end) = (proof_only(@set.position), proof_only(min(@set.position, @last_access)))
}

// Returns the first stretch from `first` on that ends at a position or after it.
inline fn stretch_reaching(
  stretches: [Stretch],
  first: Size,
  position: Int,
  _uses: ProofOnly<Uses>,
) -> Size {
  proved require are_true_bounds(stretches, _uses), start_of(stretches, first) <= position
  claim start_of(stretches, result) <= position <= start_of(stretches, result + 1)

  var at = first
  while stretches[at].end < position { at += 1 }

  at
}

// Extends an exact span to the set's next change, and returns that as its `quiet_end`.
pub inline fn Gauge.extend(edit self) -> Int {
  proved require @is_at(@start)
  claim @quiet_end == result and @is_running() and not @is_loose
  claim identical(@set, old @set) and @start == old @start and @most == old @most

  at = @stretch + Int(@stretches[@stretch].end == @set.position)
  (own_end, shared_end) = (@set.next_own_change(), @set.next_shared_change())
  proof keeps_own_size(@uses(), @start, own_end)
  quiet_end = min(min(own_end, shared_end), min(@stretches[at].end, @last_access))
  (@stretch, @shared_end, @quiet_end) = (at, shared_end, proof_only(quiet_end))
  quiet_end
}

// Takes its pages out of the demand, and lists them. `counts` is as for `Tracker.list_shared`.
pub fn Gauge.suspend(edit self, edit counts: [Int], edit demand: Demand) {
  proved require @is_at(@start), every count in counts { count == 0 }
  claim @has_told(demand, old self, old demand)
    and @is_suspended()
    and every count in counts { count == 0 }
  claim @start == old @start and @most == old @most

  @set.list_shared(edit counts)
  proof reports_the_set(@set, @start)
  demand.change_all(@set.shared_pages(), -1)
  @quiet_end = proof_only(never_quiet)
}

pub spec fn Gauge.is_suspended(self) -> Bool {
  not @is_running() and not @is_loose and @is_exact() and @set.position == @start
}

pub fn Gauge.resume(edit self, edit demand: Demand) {
  proved require @is_suspended()
  claim @has_told(demand, old self, old demand) and @is_at(old @start) and @most == old @most

  proof reports_the_set(@set, @start)
  demand.change_all(@set.shared_pages(), 1)
  (@shared_end, @quiet_end) = (@set.position, proof_only(min(@start, @last_access)))
}

// Marks a suspended worker's shared pages as wanted, or no longer so.
pub fn Gauge.set_wanted(self, is_wanted: Bool, edit demand: Demand) {
  proved require @is_suspended()
  claim demand.pages.size == old demand.pages.size and every page: SharedPage {
    demand.holders(page) == (old demand).holders(page)
      and demand.wants(page) == if @holds(page) { is_wanted } else { (old demand).wants(page) }
  }

  demand.set_all_wanted(@set.shared_pages(), is_wanted)
}

pub spec fn Gauge.holds(self, page: Int) -> Bool { @uses().holds_shared(@start, page) }

// Takes its pages out of the demand, once it has made its last access.
pub fn Gauge.finish(edit self, edit demand: Demand) {
  proved require @is_running(), not @is_loose
  claim @has_told(demand, old self, old demand) and not @is_running() and not @is_loose
  claim @start == old @start and @start == (old self).last() and @most == old @most

  @set.leave_all(edit demand)
  @quiet_end = proof_only(never_quiet)
}
