// Follows one worker's working set through its history. The own pages are only counted. The shared
// ones are named, since other workers may hold them too.
import masks
import ./codes { SharedPage }
import ./history { Block, History }
import ./marks { Cursor }

// The set's shared pages when they were last listed, and the marks that had been passed by then.
data Listing { position: Size = 0, pages: List<SharedPage>, enters: Cursor, leaves: Cursor }

pub type Tracker {
  history: read History,
  blocks: [Block],
  pub readonly position: Size = 0,  // How many of the accesses have been made.
  pub readonly own_size: Int = 0,
  block: Size = 0,  // The one that the position is in or after.
  enters: Cursor,
  leaves: Cursor,
  listing: Listing,
}

pub fn Tracker.new(history: History) -> Tracker {
  (enters, leaves) = (Cursor.new(history.shared_enters), Cursor.new(history.shared_leaves))
  listing = Listing { pages: [], enters, leaves }
  Tracker { history, blocks: history.own_changes, enters, leaves, listing }
}

pub fn Tracker.is_at_end(self) -> Bool { @position == @history.accesses.size }

inline fn Tracker.move_to(edit self, position: Size) {
  while @blocks[@block + 1].start <= position { @block += 1 }
  block = @blocks[@block]
  made = bits_below(position - block.start)
  @position = position
  @own_size =
    block.size_before + (block.enters & made).count_ones() - (block.leaves & made).count_ones()
}

inline fn bits_below(count: Int) -> u64 { ((u64(1) << (count & 63)) - 1) | (0 -% u64(count >= 64)) }

pub inline fn Tracker.next_own_change(self) -> Int {
  block = @blocks[@block]
  rest = (block.enters | block.leaves) & ~bits_below(@position - block.start)
  if rest != 0 { return block.start + masks.first_set_bit(rest) }
  next = @blocks[@block + 1]
  next.start + masks.first_set_bit(next.enters | next.leaves)
}

pub inline fn Tracker.next_shared_change(self) -> Int {
  min(@enters.position, @leaves.position + @history.window)
}

// Makes accesses up to `end`, but stops after one that may change the set. It calls `change` with
// 1 for a shared page that enters, and -1 for one that leaves.
pub inline fn Tracker.step(edit self, end: Size, change: fn(SharedPage, Int)) {
  claim never allocates

  @move_to(min(min(@next_own_change(), @next_shared_change()) + 1, end))
  @catch_up(change)
}

// More would make for fewer calls of `leave_early`, and a worse bound.
const early_leaves = 8

// Reports the shared pages that enter before `start`, and those that leave before `end` or somewhat
// later. Returns how far the worker can now go before another leaves. Call `settle` before anything
// else but this.
pub inline fn Tracker.leave_early(
  edit self,
  start: Int,
  end: Int,
  change: fn(SharedPage, Int),
) -> Int {
  @enters.prefetch()
  @leaves.prefetch()
  @enters.advance_to(start, @history.accesses, page => change(page, 1))
  while @leaves.position + @history.window < end {
    @leaves.advance_by(early_leaves, @history.accesses, page => change(page, -1))
  }

  @leaves.position + @history.window
}

// Jumps to a position. It reports the shared changes on the way that haven't been, and takes back
// those that were reported early.
pub inline fn Tracker.settle(edit self, position: Size, change: fn(SharedPage, Int)) {
  @move_to(position)
  @leaves.retreat_to(@position - @history.window, @history.accesses, page => change(page, 1))
  @catch_up(change)
}

inline fn Tracker.catch_up(edit self, change: fn(SharedPage, Int)) {
  @enters.advance_to(@position, @history.accesses, page => change(page, 1))
  @leaves.advance_to(@position - @history.window, @history.accesses, page => change(page, -1))
}

// Lists the set's shared pages, from the last listing and the changes since. `counts` has a zero
// for each SharedPage, before and after.
pub fn Tracker.list_shared(edit self, edit counts: [Int]) {
  edit listing = @listing
  if replace(edit listing.position, @position) == @position { return }
  for page in listing.pages { counts[page] = 1 }
  listing.enters.advance_to(@position, @history.accesses, page => {
    if counts[page] == 0 { listing.pages.push(page) }
    counts[page] += 1
  })

  listing.leaves.advance_to(@position - @history.window, @history.accesses, page => {
    counts[page] -= 1
  })

  listing.pages.retain(page => replace(edit counts[page], 0) == 1)
}

// Returns what `list_shared` found.
pub fn Tracker.shared_pages(self) -> [SharedPage] {
  require @listing.position == @position

  @listing.pages
}

// Reports that each shared page leaves, once the last access has been made.
pub inline fn Tracker.leave_all(edit self, change: fn(SharedPage, Int)) {
  require @is_at_end()

  @leaves.advance_to(@position, @history.accesses, page => change(page, -1))
}

// The mean is over the set's sizes after each access.
pub data Sizes { mean: F64, peak: Size }

pub simd fn measure(history: History) -> Sizes {
  var set = Tracker.new(history), shared_size = 0, size = 0, sum = 0, peak = 0
  while not set.is_at_end() {
    start = set.position
    set.step(history.accesses.size, (_, change) => { shared_size += change })
    sum += size * (set.position - 1 - start)
    size = set.own_size + shared_size
    sum += size
    peak = max(peak, size)
  }

  Sizes { mean: F64(sum) / F64(history.accesses.size), peak }
}
