// What the total of some workers' sets is, and when it calls for a move. Nothing here runs.
import ./roster { Roster }
import ./trace { WorkerId }
import ./working_set { Uses, own_size_is_within_whole }

// Every worker's accesses, and the frames that they have to fit in. Each SharedPage is below
// `shared_end`.
pub spec data Load { uses: List<Uses>, shared_end: Size, frames: Int }

// How many different pages are in some workers' sets, when each worker is at its position.
pub spec fn Load.total(self, ids: [WorkerId], positions: [Int]) -> Int {
  opaque
  @own_total(ids, positions, @uses.size) + @shared_total(ids, positions, @shared_end)
}

// Counts the shared pages below `end` that any of them holds, each once.
pub spec fn Load.shared_total(self, ids: [WorkerId], positions: [Int], end: Int) -> Int {
  opaque
  range_list(0, end).count(page => @holders(ids, positions, page, @uses.size) > 0)
}

// Adds up the own pages of those workers that are among the first `count`.
pub spec fn Load.own_total(self, ids: [WorkerId], positions: [Int], count: Int) -> Int {
  claim result >= 0

  if count <= 0 or count > min(@uses.size, positions.size) { return 0 }
  id = count - 1
  @own_total(ids, positions, id)
    + if is_among(ids, id) { @uses[id].own_size(positions[id]) } else { 0 }
}

// How many of them have a shared page in their sets.
pub spec fn Load.holders(self, ids: [WorkerId], positions: [Int], page: Int, count: Int) -> Int {
  claim result >= 0

  if count <= 0 or count > min(@uses.size, positions.size) { return 0 }
  id = count - 1
  @holders(ids, positions, page, id)
    + Int(is_among(ids, id) and @uses[id].holds_shared(positions[id], page))
}

pub spec fn is_among(ids: [WorkerId], id: Int) -> Bool {
  any other in ids { other == id }
}

// Whether the running workers' sets don't fit and one can be suspended, or the next in line may
// resume.
pub spec fn Load.calls_for_move(self, roster: Roster, positions: [Int]) -> Bool {
  (roster.running.size > 1 and @total(roster.running, positions) > @frames)
    or (roster.suspended.first() is some(next)
      and (roster.running.is_empty() or @total(roster.running + [next], positions) <= @frames))
}

pub spec fn ever_uses(uses: Uses, page: Int) -> Bool {
  uses.whole().holds_shared(uses.pages.size, page)
}

// Whether any worker ever uses a shared page.
pub spec fn is_used(all: [Uses], page: Int) -> Bool {
  any uses in all { ever_uses(uses, page) }
}

pub spec fn count_used(all: [Uses], shared_end: Int) -> Int {
  opaque
  range_list(0, shared_end).count(page => is_used(all, page))
}

pub spec fn own_count_of(uses: Uses) -> Int { uses.whole().own_size(uses.pages.size) }

// The shared pages in the total are at most all that there are.
pub proof fn shared_are_bounded(load: Load, ids: [WorkerId], positions: [Int]) {
  claim load.total(ids, positions)
    <= load.own_total(ids, positions, load.uses.size) + count_used(load.uses, load.shared_end)

  prove every page in 0..load.shared_end {
    load.holders(ids, positions, page, load.uses.size) == 0 or is_used(load.uses, page)
  }
}

// And so are the own pages.
pub proof fn own_are_bounded(load: Load, ids: [WorkerId], positions: [Int], count: Int) {
  require 0 <= count <= load.uses.size
  decreases count
  claim load.own_total(ids, positions, count) <= load.uses[..count].sum(uses => own_count_of(uses))

  if 0 < count <= positions.size {
    own_are_bounded(load, ids, positions, count - 1)
    own_size_is_within_whole(load.uses[count - 1], positions[count - 1])
  }
}
