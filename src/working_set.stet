// A worker's working set: the pages among its last `window` accesses.
//
// Each access slides the window along by one, so at most one page enters and at most one leaves.
// The one that may leave is the page of the access that just fell out, and it does unless it has
// been used since. Nothing is searched, so an access costs the same for any window.
import ./trace { LocalPage, Trace }

pub type Window = Int where it >= 1

pub data Change { entered: LocalPage?, left: LocalPage? }

pub type WorkingSet {
  pub readonly accesses: [LocalPage],
  pub readonly window: Window,
  pub readonly position: Size,  // How many of the accesses have been made.
  last_use: List<Size>,  // The position after each page's latest access, or 0 if it has none.
  members: PageSet,
}

pub fn WorkingSet.new(trace: Trace, window: Window) -> WorkingSet {
  WorkingSet {
    accesses: trace.accesses,
    window,
    position: 0,
    last_use: List.filled(trace.pages.size, 0),
    members: PageSet.new(trace.pages.size),
  }
}

pub fn WorkingSet.size(self) -> Size { @members.size }

// Returns the set's pages, in no particular order.
pub fn WorkingSet.pages(self) -> [LocalPage] { @members.pages[..@members.size] }

pub fn WorkingSet.is_at_end(self) -> Bool { @position == @accesses.size }

// Makes the next access.
pub inline fn WorkingSet.advance(edit self) -> Change {
  require @position < @accesses.size

  start = max(@position - @window, 0)
  page = @accesses[@position]
  is_new = @last_use[page] <= start
  @position += 1
  @last_use[page] = @position
  if is_new { @members.add(page) }

  oldest = @accesses[start]
  has_expired = @position > @window and @last_use[oldest] == start + 1
  if has_expired { @members.remove(oldest) }
  Change {
    entered: if is_new { page } else { none },
    left: if has_expired { oldest } else { none },
  }
}

// The mean is over the set's sizes after each access.
pub data Sizes { mean: F64, peak: Size }

pub fn measure(trace: Trace, window: Window) -> Sizes {
  var set = WorkingSet.new(trace, window), sum = 0, peak: Size = 0
  while not set.is_at_end() {
    _ = set.advance()
    sum += set.size()
    peak = max(peak, set.size())
  }

  Sizes { mean: F64(sum) / F64(trace.accesses.size), peak }
}

// A set that's changed in constant time, and listed without looking at the pages that it lacks. Its
// members are the first `size` of `pages`, and `slots` says where each of them is.
type PageSet { pages: List<LocalPage>, slots: List<Size>, size: Size }

fn PageSet.new(page_count: Size) -> PageSet {
  PageSet { pages: List.filled(page_count, 0), slots: List.filled(page_count, 0), size: 0 }
}

fn PageSet.add(edit self, page: LocalPage) {
  @pages[@size] = page
  @slots[page] = @size
  @size += 1
}

fn PageSet.remove(edit self, page: LocalPage) {
  @size -= 1
  moved = @pages[@size]
  @pages[@slots[page]] = moved
  @slots[moved] = @slots[page]
}
