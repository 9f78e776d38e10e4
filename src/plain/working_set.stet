// A worker's working set: the pages among its last `window` accesses.
//
// Each access slides the window along by one, so at most one page enters and at most one leaves.
// The one that may leave is the page of the access that just fell out, and it does unless it has
// been used since. Nothing is searched, so an access costs the same for any window.
import ./trace { LocalPage, Trace }

pub type Window = Int where it >= 1

pub data Change { entered: LocalPage?, left: LocalPage? }

pub type WorkingSet {
  pub readonly accesses: [LocalPage],
  pub readonly window: Window,
  pub readonly position: Size,  // How many of the accesses have been made.
  last_use: List<Size>,  // The position after each page's latest access, or 0 if it has none.
  members: PageSet,
}
  claim @position <= @accesses.size and @members.slots.size == @last_use.size
  claim every at in 0..@position {
    @accesses[at] < @last_use.size and @last_use[@accesses[at]] > at
  }
  claim every page, after in @last_use {
    after == 0 or (after <= @position and @accesses[after - 1] == page)
  }
  claim every page, after in @last_use {
    @members.has(page) == (after > max(@position - @window, 0))
  }

pub fn WorkingSet.new(trace: Trace, window: Window) -> WorkingSet {
  claim result.accesses == trace.accesses and result.window == window and result.position == 0

  WorkingSet {
    accesses: trace.accesses,
    window,
    position: 0,
    last_use: List.filled(trace.pages.size, 0),
    members: PageSet.new(trace.pages.size),
  }
}

pub fn WorkingSet.size(self) -> Size { @members.size }

// Returns the set's pages, in no particular order.
pub fn WorkingSet.pages(self) -> [LocalPage] {
  claim every page in result { @has_in_window(page) }
  claim every at in max(@position - @window, 0)..@position { result.has(@accesses[at]) }
  claim every i in 0..result.size {
    every j in 0..i { result[i] != result[j] }
  }

  claim result.size == @size()

  @members.pages[..@members.size]
}

spec fn WorkingSet.has_in_window(self, page: Int) -> Bool {
  any at in max(@position - @window, 0)..@position { @accesses[at] == page }
}

pub fn WorkingSet.is_at_end(self) -> Bool { @position == @accesses.size }

// Makes the next access.
pub inline fn WorkingSet.advance(edit self) -> Change {
  require @position < @accesses.size
  claim @position == old @position + 1 and @accesses == old @accesses and @window == old @window

  start = max(@position - @window, 0)
  page = @accesses[@position]
  is_new = @last_use[page] <= start
  @position += 1
  @last_use[page] = @position
  if is_new { @members.add(page) }

  oldest = @accesses[start]
  has_expired = @position > @window and @last_use[oldest] == start + 1
  if has_expired { @members.remove(oldest) }
  Change {
    entered: if is_new { page } else { none },
    left: if has_expired { oldest } else { none },
  }
}

// The mean is over the set's sizes after each access.
pub data Sizes { mean: F64, peak: Size }

pub fn measure(trace: Trace, window: Window) -> Sizes {
  var set = WorkingSet.new(trace, window), sum = 0, peak: Size = 0
  while not set.is_at_end() {
    _ = set.advance()
    sum += set.size()
    peak = max(peak, set.size())
  }

  Sizes { mean: F64(sum) / F64(trace.accesses.size), peak }
}

// A set that's changed in constant time, and listed without looking at the pages that it lacks. Its
// members are the first `size` of `pages`, and `slots` says where each of them is.
type PageSet { pages: List<LocalPage>, slots: List<Size>, size: Size }
  claim @size <= @pages.size
  claim every slot in 0..@size { @pages[slot] < @slots.size and @slots[@pages[slot]] == slot }

spec fn PageSet.has(self, page: Int) -> Bool {
  0 <= page < @slots.size and @slots[page] < @size and @pages[@slots[page]] == page
}

fn PageSet.new(page_count: Size) -> PageSet {
  PageSet { pages: List.filled(page_count, 0), slots: List.filled(page_count, 0), size: 0 }
}

fn PageSet.add(edit self, page: LocalPage) {
  proved require not @has(page)
  claim @slots.size == old @slots.size
  claim every other: Int { @has(other) == (other == page or (old self).has(other)) }

  @pages[@size] = page
  @slots[page] = @size
  @size += 1
}

fn PageSet.remove(edit self, page: LocalPage) {
  proved require @has(page)
  claim @slots.size == old @slots.size
  claim every other: Int { @has(other) == (other != page and (old self).has(other)) }

  @size -= 1
  moved = @pages[@size]
  @pages[@slots[page]] = moved
  @slots[moved] = @slots[page]
}
