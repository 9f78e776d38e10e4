// What a working set is, for claims to refer to. Nothing here runs.

// One worker's pages in order of access, and its window. An own page is an even number, and the
// SharedPage n is 2n + 1.
pub spec data Uses { pages: List<Int>, window: Int }

// Every page's number is below this.
pub const page_limit = 1 << 58

// Whether a page is in the working set once `position` accesses have been made.
pub spec fn Uses.holds(self, position: Int, page: Int) -> Bool {
  opaque
  any at in max(position - @window, 0)..min(position, @pages.size) { @pages[at] == page }
}

pub spec fn Uses.holds_shared(self, position: Int, page: Int) -> Bool {
  @holds(position, 2 * page + 1)
}

// How many own pages are in the working set. That stays as it is after the last access.
pub spec fn Uses.own_size(self, position: Int) -> Int {
  opaque

  claim result >= 0

  @count_below(page_limit, 0, min(position, @pages.size))
}

// The same for shared pages.
pub spec fn Uses.shared_size(self, position: Int) -> Int {
  opaque
  @count_below(page_limit, 1, min(position, @pages.size))
}

pub spec fn Uses.size(self, position: Int) -> Int { @own_size(position) + @shared_size(position) }

spec fn Uses.count_below(self, limit: Int, parity: Int, position: Int) -> Int {
  opaque

  claim result >= 0

  range_list(0, limit).count(page => page % 2 == parity and @holds(position, page))
}

pub spec fn Uses.is_valid(self) -> Bool {
  1 <= @window <= @pages.size and every page in @pages { 0 <= page < page_limit }
}

// The same accesses, with a window that nothing leaves.
pub spec fn Uses.whole(self) -> Uses { Uses { pages: @pages, window: @pages.size } }

// Whether an access's page had no use in the window before it.
pub spec fn Uses.enters(self, at: Int) -> Bool {
  opaque
  0 <= at < @pages.size and every other in max(at - @window, 0)..at { @pages[other] != @pages[at] }
}

// Whether it has none in the window after it.
pub spec fn Uses.lapses(self, at: Int) -> Bool {
  opaque
  0 <= at < @pages.size
    and every other in at + 1..min(at + @window + 1, @pages.size) { @pages[other] != @pages[at] }
}

pub spec fn Uses.is_own(self, at: Int) -> Bool { 0 <= at < @pages.size and @pages[at] % 2 == 0 }

pub spec fn Uses.own_enters(self, at: Int) -> Bool { @is_own(at) and @enters(at) }

pub spec fn Uses.own_leaves(self, at: Int) -> Bool {
  at < @pages.size and @is_own(at - @window) and @lapses(at - @window)
}

pub spec fn Uses.shared_enters(self, at: Int) -> Bool { not @is_own(at) and @enters(at) }

pub spec fn Uses.shared_lapses(self, at: Int) -> Bool { not @is_own(at) and @lapses(at) }

// Whether no page enters or leaves at these accesses.
pub spec fn Uses.is_steady(self, start: Int, end: Int) -> Bool {
  every at in start..end { not @enters(at) and not @lapses(at - @window) }
}

// The program cuts a window down to the trace's length, which changes no set.
pub proof fn long_windows_agree(uses: Uses, position: Int, page: Int) {
  require position <= uses.pages.size <= uses.window
  claim uses.whole().holds(position, page) == uses.holds(position, page)
}

pub proof fn starts_empty(uses: Uses) { claim uses.own_size(0) == 0 and uses.shared_size(0) == 0 }

// An access changes the set only by its own page, and by that of the access a window before.
pub proof fn slides(uses: Uses, at: Int, page: Int) {
  require uses.is_valid(), at >= 0
  claim Int(uses.holds(at + 1, page))
    == Int(uses.holds(at, page))
      + Int(uses.enters(at) and uses.pages.get(at) == page)
      - Int(uses.lapses(at - uses.window) and uses.pages.get(at - uses.window) == page)
}

pub proof fn sizes_slide(uses: Uses, at: Int) {
  require uses.is_valid(), at >= 0
  claim uses.own_size(at + 1)
    == uses.own_size(at) + Int(uses.own_enters(at)) - Int(uses.own_leaves(at))
  claim if at < uses.pages.size {
    uses.shared_size(at + 1)
      == uses.shared_size(at)
        + Int(uses.shared_enters(at))
        - Int(uses.shared_lapses(at - uses.window))
  }

  if at < uses.pages.size { count_slides(uses, at, page_limit, 0) }
}

proof fn count_slides(uses: Uses, at: Int, limit: Int, parity: Int) {
  spec oldest = uses.pages.get(at - uses.window) else 0

  require uses.is_valid(), 0 <= at < uses.pages.size, limit >= 0
  decreases limit

  claim uses.count_below(limit, parity, at + 1)
    == uses.count_below(limit, parity, at)
      + Int(uses.enters(at) and uses.pages[at] < limit and uses.pages[at] % 2 == parity)
      - Int(uses.lapses(at - uses.window) and oldest < limit and oldest % 2 == parity)

  if limit > 0 {
    count_slides(uses, at, limit - 1, parity)
    slides(uses, at, limit - 1)
  }
}

pub proof fn stays_the_same(uses: Uses, start: Int, end: Int) {
  require uses.is_valid(), 0 <= start <= end <= uses.pages.size, uses.is_steady(start, end)
  decreases end
  claim every position in start..end + 1 {
    uses.own_size(position) == uses.own_size(start)
      and uses.shared_size(position) == uses.shared_size(start)
  }

  claim every page: Int { uses.holds(end, page) == uses.holds(start, page) }

  if start < end {
    stays_the_same(uses, start, end - 1)
    sizes_slide(uses, end - 1)
  }
}

pub proof fn own_size_is_within_whole(uses: Uses, position: Int) {
  claim uses.own_size(position) <= uses.whole().own_size(uses.pages.size)
}
