// Follows one worker's working set through its history. The own pages are only counted. The shared
// ones are named, since other workers may hold them too.
import masks
import ./bits { bits_below, count_below }
import ./codes { Codes, SharedPage }
import ./demand { Demand }
import ./history { Block, History, counts_changes, keeps_own_pages, keeps_own_size, marks_give_set }
import ./marks { Cursor, are_marks_of, compares_passed, page_at, tally_grows }
import ./working_set { Uses, sizes_slide, starts_empty, stays_the_same }

// The set's shared pages when they were last listed, and the marks that had been passed by then.
data Listing { position: Size = 0, pages: List<SharedPage>, enters: Cursor, leaves: Cursor }

pub type Tracker {
  pub readonly history: read History,
  blocks: [Block],
  pub readonly position: Size = 0,  // How many of the accesses have been made.
  pub readonly own_size: Int = 0,
  block: Size = 0,  // The one that the position is in or after.
  enters: Cursor,
  leaves: Cursor,
  listing: Listing,
}
  // It counts exactly the own pages in the window.
  claim @position <= @history.accesses.size and @own_size == @history.uses.own_size(@position)
  claim @blocks == @history.own_changes and @block + 1 < @blocks.size
  claim @blocks[@block].start <= @position < @blocks[@block + 1].start
  claim @enters.pages == @history.shared_enters.pages
    and @leaves.pages == @history.shared_leaves.pages
  claim @listing.position <= @position and @listing.is_true_of(@history)

spec fn Listing.is_true_of(self, history: History) -> Bool {
  opaque
  @enters.pages == history.shared_enters.pages
    and @leaves.pages == history.shared_leaves.pages
    and @enters.is_at(@position)
    and @leaves.is_at(@position - history.window)
    and are_shared_pages(@pages, history.uses, @position)
}

// Whether a list has each shared page in the window once, and no other.
pub spec fn are_shared_pages(pages: [SharedPage], uses: Uses, position: Int) -> Bool {
  every page: SharedPage {
    pages.count_of(page) == Int(uses.holds_shared(position, page))
  }
}

// How many more times a shared page has been reported to enter than to leave.
pub spec fn Tracker.reported(self, page: Int) -> Int { @enters.passed(page) - @leaves.passed(page) }

// Whether just the changes so far have been reported.
pub spec fn Tracker.is_settled(self) -> Bool {
  @enters.is_at(@position) and @leaves.is_at(@position - @history.window)
}

// Whether each page that's reported is in the set, at every position from `first` to `last`.
pub spec fn Tracker.understates(self, first: Int, last: Int) -> Bool {
  @enters.last() < first and last <= @leaves.position + @history.window
}

// How many marks it has passed early, if the worker has got to `position`.
pub spec fn Tracker.lead(self, position: Int) -> Int { @leaves.lead(position - @history.window) }

pub proof fn Tracker.lead_shrinks(self, early: Int, late: Int) {
  require early <= late
  claim @lead(late) <= @lead(early)

  marks.lead_shrinks(@leaves, early - @history.window, late - @history.window)
}

// Whether a demand has changed by what has been reported since the tracker was `before`.
pub spec fn Tracker.has_told(self, demand: Demand, before: Tracker, demand_before: Demand) -> Bool {
  identical(@history, before.history)
    and demand.wants_as(demand_before)
    and every page: SharedPage {
      demand.holders(page) - demand_before.holders(page) == @reported(page) - before.reported(page)
    }
}

// A settled tracker has reported exactly the shared pages in the window.
pub proof fn reports_the_set(set: Tracker, position: Int) {
  require position >= set.position, set.is_settled_until(position)
  claim every page: SharedPage {
    set.reported(page) == Int(set.history.uses.holds_shared(position, page))
  }

  cursors_give_set(set.enters, set.leaves, set.history, position)
}

pub proof fn reports_a_subset(set: Tracker, position: Int, page: SharedPage) {
  require position >= 0, set.understates(position, position)
  claim set.reported(page) <= Int(set.history.uses.holds_shared(position, page))

  marks_give_set(set.enters.pages, set.leaves.pages, set.history.uses, position, page)
  compares_passed(set.enters, position, page)
}

pub fn Tracker.new(history: History) -> Tracker {
  claim identical(result.history, history) and result.position == 0 and result.own_size == 0
  claim result.is_settled()

  proof starts_empty(history.uses)
  (enters, leaves) = (Cursor.new(history.shared_enters), Cursor.new(history.shared_leaves))
  listing = Listing { pages: [], enters, leaves }
  Tracker { history, blocks: history.own_changes, enters, leaves, listing }
}

pub fn Tracker.is_at_end(self) -> Bool { @position == @history.accesses.size }

// Jumps to a position, and reports nothing.
pub inline fn Tracker.move_to(edit self, position: Size) {
  proved require @position <= position <= @history.accesses.size
  claim @position == position and identical(@history, old @history)
  claim identical(@enters, old @enters) and identical(@leaves, old @leaves)

  var at = @block
  while @blocks[at + 1].start <= position { at += 1 }

  block = @blocks[at]
  made = position - block.start
  spec count = min(made, 64)
  prove block.is_true_of(@history.uses) and @blocks[at + 1].follows(block, @history.uses)
  proof {
    counts_changes(block, @history.uses, count)
    keeps_own_size(@history.uses, block.start + count, position)
  }

  (@block, @position) = (at, position)
  @own_size = block.size_before + count_below(block.enters, made) - count_below(block.leaves, made)
}

inline fn changes_from(block: Block, count: Int) -> u64 {
  claim if count >= 0 {
    every k in 0..64 {
      has_bit(result, k) == (k >= count and (has_bit(block.enters, k) or has_bit(block.leaves, k)))
    }
  }

  (block.enters | block.leaves) & ~bits_below(count)
}

pub inline fn Tracker.next_own_change(self) -> Int {
  claim result >= @position and keeps_own_pages(@history.uses, @position, result)

  block = @blocks[@block]
  prove block.is_true_of(@history.uses)
  rest = changes_from(block, @position - block.start)
  if rest != 0 { return block.start + masks.first_set_bit(rest) }
  next = @blocks[@block + 1]
  prove next.is_true_of(@history.uses) and next.follows(block, @history.uses)
  next.start + masks.first_set_bit(changes_from(next, 0))
}

pub inline fn Tracker.next_shared_change(self) -> Int {
  claim if @is_settled() {
    result >= @position and @understates(@position, result) and @is_settled_until(result)
  }

  min(@enters.position, @leaves.position + @history.window)
}

// Whether it's settled, and no shared page enters or leaves before `end`.
pub spec fn Tracker.is_settled_until(self, end: Int) -> Bool {
  @is_settled() and end <= min(@enters.position, @leaves.position + @history.window)
}

// The shared pages that one access brought into the set and let out of it.
pub data Change { entered: SharedPage? = none, left: SharedPage? = none }

// Makes accesses up to `end`, but stops after one that may change the set.
pub inline fn Tracker.step(edit self, end: Size) -> Change {
  spec uses = old @history.uses
  proved require @is_settled(), @position < end <= @history.accesses.size
  claim never allocates
  claim @is_settled() and old @position < @position <= end and identical(@history, old @history)
  claim uses.is_steady(old @position, @position - 1)
  claim (result.entered is not none) == uses.shared_enters(@position - 1)
  claim (result.left is not none) == uses.shared_lapses(@position - 1 - uses.window)
  claim every page: SharedPage {
    @reported(page)
      == (old self).reported(page) + Int(result.entered == page) - Int(result.left == page)
  }

  prove every at: Int { uses.shared_enters(at) == (page_at(@enters.pages, at) >= 0) }
  prove every at: Int { uses.shared_lapses(at) == (page_at(@leaves.pages, at) >= 0) }
  @move_to(min(min(@next_own_change(), @next_shared_change()) + 1, end))
  prove uses.is_steady(old @position, @position - 1)
  var change = Change {}
  if @enters.position < @position {
    change.entered = @enters.shared_page(@history.accesses)
    @enters.advance()
  }

  if @leaves.position + @history.window < @position {
    change.left = @leaves.shared_page(@history.accesses)
    @leaves.advance()
  }

  change
}

// More would make for fewer calls of `leave_early`, and a worse bound.
const early_leaves = 8

// Reports the shared pages that enter before `start`, and those that leave before `end` or somewhat
// later. Returns how far the worker can now go before another leaves. Call `settle` before anything
// else but this.
pub inline fn Tracker.leave_early(edit self, start: Int, end: Int, edit demand: Demand) -> Int {
  proved require @understates(start, 0), start <= end <= @history.accesses.size
  claim @lead(start) <= max((old self).lead(start), end - start + early_leaves)
  claim @has_told(demand, old self, old demand) and @position == old @position
  claim result >= end and @understates(start, result)

  @enters.prefetch()
  @leaves.prefetch()
  report_until(edit @enters, start, @history.accesses, 1, edit demand)
  report_early_leaves(edit @leaves, end - @history.window, @history.accesses, edit demand)
  @leaves.position + @history.window
}

// Jumps to a position. It reports the shared changes on the way that haven't been, and takes back
// those that were reported early.
pub inline fn Tracker.settle(edit self, position: Size, edit demand: Demand) {
  proved require @position <= position <= @history.accesses.size, @understates(position, 0)
  claim @has_told(demand, old self, old demand) and @position == position and @is_settled()

  @move_to(position)
  take_back_leaves(edit @leaves, position - @history.window, @history.accesses, edit demand)
  report_until(edit @enters, position, @history.accesses, 1, edit demand)
  report_until(edit @leaves, position - @history.window, @history.accesses, -1, edit demand)
}

// Whether each mark that a cursor has passed since `before` has added `change` to a demand.
spec fn has_reported(
  cursor: Cursor,
  before: Cursor,
  change: Int,
  demand: Demand,
  demand_before: Demand,
) -> Bool {
  cursor.pages == before.pages and demand.wants_as(demand_before) and every page: SharedPage {
    passed = cursor.passed(page) - before.passed(page)
    demand.holders(page) == demand_before.holders(page) + if change > 0 { passed } else { -passed }
  }
}

// Passes the marks before `end`, and adds 1 or -1 to the holders of each one's page.
inline fn report_until(
  edit place: Cursor,
  end: Int,
  accesses: Codes,
  change: Int,
  edit demand: Demand,
) {
  proved require change is 1 | -1, are_marks_of(place.pages, accesses.pages)
  claim has_reported(place, old place, change, demand, old demand)
  claim if (old place).last() < max(end, 0) { place.is_at(end) }

  var cursor = place
  while cursor.position < end {
    if cursor.shared_page(accesses) is some(page) { demand.change(page, change) }
    cursor.advance()
  }

  place = cursor
}

// Passes the marks before `end`, and a few more. Fixed groups save a branch that's hard to predict.
inline fn report_early_leaves(edit leaves: Cursor, end: Int, accesses: Codes, edit demand: Demand) {
  proved require are_marks_of(leaves.pages, accesses.pages), end <= leaves.pages.size
  claim has_reported(leaves, old leaves, -1, demand, old demand)
    and leaves.position >= max(end, old leaves.position)
  claim every from: Int {
    leaves.lead(from) <= max((old leaves).lead(from), max(end - from, 0) + early_leaves)
  }

  while leaves.position < end {
    report_leaves(edit leaves, min(early_leaves, leaves.remaining()), accesses, edit demand)
  }
}

inline fn report_leaves(edit leaves: Cursor, count: Int, accesses: Codes, edit demand: Demand) {
  proved require are_marks_of(leaves.pages, accesses.pages), count > 0
  claim has_reported(leaves, old leaves, -1, demand, old demand)
    and leaves.position >= old leaves.position + count
  claim every from: Int { leaves.lead(from) <= (old leaves).lead(from) + count }

  var cursor = leaves
  for _done in 0..count {
    invariant has_reported(cursor, leaves, -1, demand, old demand)
      and cursor.position >= leaves.position + _done

    if cursor.shared_page(accesses) is some(page) { demand.change(page, -1) }
    cursor.advance()
  }

  leaves = cursor
}

// Goes back over the marks at `end` or after it.
inline fn take_back_leaves(edit leaves: Cursor, end: Int, accesses: Codes, edit demand: Demand) {
  proved require are_marks_of(leaves.pages, accesses.pages)
  claim has_reported(leaves, old leaves, -1, demand, old demand) and leaves.last() < max(end, 0)
  claim leaves.position >= min(end, old leaves.position)

  while leaves.retreat(end) {
    if leaves.shared_page(accesses) is some(page) { demand.change(page, 1) }
  }
}

// Lists the set's shared pages, from the last listing and the changes since. `counts` has a zero
// for each SharedPage, before and after.
pub fn Tracker.list_shared(edit self, edit counts: [Int]) {
  proved require every count in counts { count == 0 }
  claim every count in counts { count == 0 }
  claim @position == old @position and identical(@history, old @history)
  claim identical(@enters, old @enters) and identical(@leaves, old @leaves)

  if @listing.position < @position { @listing.move_to(@position, @history, edit counts) }
}

fn Listing.move_to(edit self, position: Size, history: History, edit counts: [Int]) {
  proved require @is_true_of(history), @position <= position, every count in counts { count == 0 }
  claim @is_true_of(history) and @position == position and every count in counts { count == 0 }

  proof cursors_give_set(@enters, @leaves, history, @position)
  @position = position
  for _at, page in @pages {
    invariant every other: SharedPage {
      (counts.get(other) else 0) == @pages[.._at].count_of(other)
    }

    counts[page] += 1
  }

  while @enters.position < position {
    invariant every page: SharedPage {
      count = counts.get(page) else 0
      count == @enters.passed(page) - @leaves.passed(page)
        and count >= 0
        and @pages.count_of(page) == Int(count > 0)
    }

    if @enters.shared_page(history.accesses) is some(page) {
      if counts[page] == 0 { @pages.push(page) }
      counts[page] += 1
    }

    @enters.advance()
  }

  while @leaves.position + history.window < position {
    invariant every page: SharedPage {
      count = counts.get(page) else 0
      count == @enters.passed(page) - @leaves.passed(page)
        and Int(count > 0) <= @pages.count_of(page) <= 1
    }

    if @leaves.shared_page(history.accesses) is some(page) { counts[page] -= 1 }
    @leaves.advance()
  }

  proof cursors_give_set(@enters, @leaves, history, position)
  keep_counted(edit @pages, edit counts)
}

// Keeps the pages whose count is 1, and clears the counts.
fn keep_counted(edit pages: List<SharedPage>, edit counts: [Int]) {
  proved require every page: SharedPage {
    0 <= (counts.get(page) else 0) <= pages.count_of(page) <= 1
  }

  claim every page: SharedPage { pages.count_of(page) == ((old counts).get(page) else 0) }
  claim every count in counts { count == 0 }

  pages.retain(page => counts[page] == 1)
  for _at, page in pages {
    invariant every other, count in counts { count == 0 or pages[_at..].count_of(other) > 0 }

    counts[page] = 0
  }
}

// Returns what `list_shared` found.
pub fn Tracker.shared_pages(self) -> [SharedPage] {
  require @listing.position == @position
  claim are_shared_pages(result, @history.uses, @position)

  @listing.pages
}

// Reports that each shared page leaves, once the last access has been made.
pub inline fn Tracker.leave_all(edit self, edit demand: Demand) {
  require @is_at_end()
  proved require @is_settled()
  claim @has_told(demand, old self, old demand) and @position == old @position
  claim every page: SharedPage { @reported(page) == 0 }

  report_until(edit @leaves, @position, @history.accesses, -1, edit demand)
  prove every page: SharedPage { @reported(page) == 0 } by {
    marks_give_set(@enters.pages, @leaves.pages, @history.uses, @position + @history.window, page)
    tally_grows(@enters.pages, @position, @position + @history.window, page)
  }
}

// The mean is over the set's sizes after each access.
pub data Sizes { mean: F64, peak: Size }

pub fn measure(history: History) -> Sizes {
  (sum, peak) = sum_and_peak(history)
  Sizes { mean: F64(sum) / F64(history.accesses.size), peak }
}

simd fn sum_and_peak(history: History) -> (Int, Int) {
  spec uses = history.uses
  claim result.0 == sum_of_sizes(uses, uses.pages.size)
  claim every position in 0..uses.pages.size + 1 { uses.size(position) <= result.1 }
  claim any position in 0..uses.pages.size + 1 { uses.size(position) == result.1 }

  var set = Tracker.new(history), shared_size = 0, size = 0, sum = 0, peak = 0
  proof starts_empty(uses)
  spec var peak_at = 0
  while not set.is_at_end() {
    invariant set.is_settled() and identical(set.history, history)
    invariant shared_size == uses.shared_size(set.position) and size == uses.size(set.position)
    invariant sum == sum_of_sizes(uses, set.position)
    invariant every position in 0..set.position + 1 { uses.size(position) <= peak }
    invariant 0 <= peak_at <= set.position and uses.size(peak_at) == peak

    start = set.position
    change = set.step(history.accesses.size)
    proof {
      stays_the_same(uses, start, set.position - 1)
      adds_steady_sizes(uses, start, set.position - 1, size)
      sizes_slide(uses, set.position - 1)
    }

    shared_size += Int(change.entered is not none) - Int(change.left is not none)
    sum += size * (set.position - 1 - start)
    size = set.own_size + shared_size
    sum += size
    spec peak_at = if size > peak { set.position } else { peak_at }
    peak = max(peak, size)
  }

  (sum, peak)
}

// Adds up the set's size after each of the first accesses.
spec fn sum_of_sizes(uses: Uses, count: Int) -> Int {
  if count <= 0 { 0 } else { sum_of_sizes(uses, count - 1) + uses.size(count) }
}

proof fn adds_steady_sizes(uses: Uses, start: Int, end: Int, size: Int) {
  require 0 <= start <= end, every position in start..end + 1 { uses.size(position) == size }
  decreases end
  claim sum_of_sizes(uses, end) == sum_of_sizes(uses, start) + size * (end - start)

  if start < end { adds_steady_sizes(uses, start, end - 1, size) }
}

proof fn cursors_give_set(enters: Cursor, leaves: Cursor, history: History, position: Int) {
  require enters.pages == history.shared_enters.pages, leaves.pages == history.shared_leaves.pages
  require position >= 0, enters.is_at(position), leaves.is_at(position - history.window)
  claim every page: SharedPage {
    enters.passed(page) - leaves.passed(page) == Int(history.uses.holds_shared(position, page))
  } by {
    marks_give_set(enters.pages, leaves.pages, history.uses, position, page)
  }
}
