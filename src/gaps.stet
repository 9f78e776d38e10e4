// Finds the long gaps in each page's use: before its first, after its last, and between two that
// are over a window apart. A page leaves the working set in such a gap, and enters it at the end.
//
// It works back from the trace's end, a block at a time. The pages here are slots.
import ./bits { Bits, take_last_bit }
import ./codes { nowhere }
import ./slots { block_size }
import ./working_set { Uses }

// Returns a page's first use from `from` on, or `nowhere`.
pub spec fn first_use(pages: [Int], from: Int, page: Int) -> Int {
  require from >= 0, pages.size < nowhere
  decreases pages.size - from
  claim result == nowhere or (from <= result < pages.size and pages[result] == page)
  claim every at in from..min(result, pages.size) { pages[at] != page }

  if from >= pages.size { return nowhere }
  if pages[from] == page { from } else { first_use(pages, from + 1, page) }
}

// Returns a page's last use before `end`, or -1.
spec fn last_use(pages: [Int], end: Int, page: Int) -> Int {
  require end <= pages.size
  claim result == -1 or (0 <= result < end and pages[result] == page)
  claim every at in result + 1..end { pages[at] != page }

  if end <= 0 { return -1 }
  if pages[end - 1] == page { end - 1 } else { last_use(pages, end - 1, page) }
}

// How far it is from an access to its page's next use. That's 1 for the padding after a trace.
pub spec fn distance_at(pages: [Int], at: Int) -> Int {
  claim result >= 1

  if 0 <= at < pages.size < nowhere { first_use(pages, at + 1, pages[at]) - at } else { 1 }
}

pub spec fn is_trace(uses: Uses) -> Bool { uses.is_valid() and uses.pages.size <= 1 << 48 }

// Space that one trace after another can use. `used` has the slots that have a next use.
pub data Scratch { next_use: List<Int> = [], used: List<Int> = [] }

pub spec fn Scratch.is_clean(self) -> Bool {
  @used.is_empty() and every use in @next_use { use == nowhere }
}

pub spec fn has_next_uses(next_use: [Int], uses: Uses, from: Int) -> Bool {
  opaque
  is_trace(uses)
    and from >= 0
    and (every at in from..uses.pages.size { uses.pages[at] < next_use.size })
    and every slot, use in next_use { use == first_use(uses.pages, from, slot) }
}

pub spec fn has_last_uses(used: [Int], uses: Uses, from: Int) -> Bool {
  opaque
  every at in max(from, 0)..uses.pages.size {
    if at + distance_at(uses.pages, at) == nowhere { used.has(uses.pages[at]) }
  }
}

// Works out the distance from each of a block's accesses to its slot's next use.
pub inline fn measure_distances(
  row: [Int; block_size],
  highest_slot: Int,
  start: Size,
  count: Size,
  edit next_use: List<Int>,
  edit distances: [Int; block_size],
  uses: ProofOnly<Uses>,
) {
  require count <= block_size
  proved require has_next_uses(next_use, uses, start + count), start + count <= uses.pages.size
  proved require every k in 0..count { row[k] == uses.pages[start + k] }
  claim has_next_uses(next_use, uses, start)
  claim every k in 0..count { distances[k] == distance_at(uses.pages, start + k) }
  claim every k in count..block_size { distances[k] == (old distances)[k] }

  next_use.grow_to(highest_slot + 1, nowhere)
  edit table = next_use[..]
  for k in reverse 0..count {
    invariant has_next_uses(table, uses, start + k)

    distances[k] = replace(edit table[row[k]], start + k) - (start + k)
  }
}

// A bit in `own_leaves` is at the access that a page leaves with. One in `shared_lapses` is at the
// use that a page leaves a window after, which may be past the trace's end.
pub data Gaps { own_enters: Bits, own_leaves: Bits, shared_enters: Bits, shared_lapses: Bits }

// The first use of each page.
pub data Firsts { own: Bits, shared: Bits }

pub spec fn Gaps.has_size(self, size: Int) -> Bool {
  words = size.ceil_div(64)
  @own_enters.words.size == words
    and @own_leaves.words.size == words
    and @shared_enters.words.size == words
    and @shared_lapses.words.size == words
}

pub spec fn Firsts.has_size(self, size: Int) -> Bool {
  @own.words.size == size.ceil_div(64) and @shared.words.size == size.ceil_div(64)
}

// Whether it has the starts of the gaps that follow a use from `from` on.
pub spec fn Gaps.has_starts(self, uses: Uses, from: Int) -> Bool {
  opaque
  (every at: Int {
    @own_leaves.has(at) == (at - uses.window >= from and uses.own_leaves(at))
  })
    and every at: Int {
      @shared_lapses.has(at) == (at >= from and uses.shared_lapses(at))
    }
}

// Whether it has the ends of those gaps.
pub spec fn Gaps.has_ends(self, uses: Uses, from: Int) -> Bool {
  opaque
  (every at: Int {
    @own_enters.has(at) == (use_before(uses, at) >= from and uses.own_enters(at))
  })
    and every at: Int {
      @shared_enters.has(at) == (use_before(uses, at) >= from and uses.shared_enters(at))
    }
}

spec fn use_before(uses: Uses, at: Int) -> Int {
  opaque

  claim -1 <= result < uses.pages.size

  if 0 <= at < uses.pages.size { last_use(uses.pages, at, uses.pages[at]) } else { -1 }
}

pub spec fn are_enters(own: Bits, shared: Bits, uses: Uses) -> Bool {
  opaque
  (every at: Int { own.has(at) == uses.own_enters(at) })
    and every at: Int { shared.has(at) == uses.shared_enters(at) }
}

pub fn Gaps.new(size: Size, uses: ProofOnly<Uses>) -> Gaps {
  proved require size == uses.pages.size
  claim result.has_size(size) and result.has_starts(uses, size) and result.has_ends(uses, size)

  Gaps {
    own_enters: Bits.new(size),
    own_leaves: Bits.new(size),
    shared_enters: Bits.new(size),
    shared_lapses: Bits.new(size),
  }
}

// Adds the gaps that follow a block's accesses. Each of those has a bit in `unusual`.
pub inline fn Gaps.add_block(
  edit self,
  row: [Int; block_size],
  distances: [Int; block_size],
  unusual: u64,
  start: Size,
  size: Size,
  window: Size,
  edit used: List<Int>,
  uses: ProofOnly<Uses>,
) {
  spec end = min(start + block_size, size)
  proved require is_trace(uses), start < size, size == uses.pages.size, window == uses.window
  proved require every k in 0..end - start { row[k] == uses.pages[start + k] }
  proved require every k in 0..block_size { distances[k] == distance_at(uses.pages, start + k) }
  proved require every k in 0..block_size { distances[k] <= window or has_bit(unusual, k) }
  proved require @has_starts(uses, end), @has_ends(uses, end), has_last_uses(used, uses, end)
  proved require @has_size(size)
  claim @has_starts(uses, start), @has_ends(uses, start), has_last_uses(used, uses, start)
  claim @has_size(size)

  var rest = unusual
  spec var from = end
  while rest != 0 {
    invariant start <= from <= end and @has_size(size)
    invariant @has_starts(uses, from), @has_ends(uses, from), has_last_uses(used, uses, from)
    invariant every k in 0..block_size {
      if distances[k] > window { has_bit(rest, k) == (start + k < from) }
    }

    k = take_last_bit(edit rest)
    (at, distance) = (start + k, distances[k])
    if distance <= window { continue }

    proof passes_short_gaps(self, used, uses, at + 1, from)
    spec from = at
    @add(at, distance, (row[k] & 1) == 1, size, window, uses)
    if distance > size { used.push(row[k]) }
  }

  prove every other in start..from {
    distances[other - start] <= window and distance_at(uses.pages, other) <= window
  }
}

inline fn Gaps.add(
  edit self,
  at: Int,
  distance: Int,
  is_shared: Bool,
  size: Size,
  window: Size,
  uses: ProofOnly<Uses>,
) {
  proved require is_trace(uses), 0 <= at < size, size == uses.pages.size, window == uses.window
  proved require distance == distance_at(uses.pages, at), distance > window
  proved require is_shared != uses.is_own(at)
  proved require @has_size(size), @has_starts(uses, at + 1), @has_ends(uses, at + 1)
  claim @has_size(size), @has_starts(uses, at), @has_ends(uses, at)

  proof gap_is_long(uses, at)
  if is_shared {
    if distance <= size { @shared_enters.add(at + distance) }
    @shared_lapses.add(at)
  } else {
    if distance <= size { @own_enters.add(at + distance) }
    if at + window < size { @own_leaves.add(at + window) }
  }
}

// Adds the gap before each page's first use, and leaves the scratch space clean.
pub inline fn Gaps.add_firsts(
  edit self,
  size: Size,
  edit scratch: Scratch,
  uses: ProofOnly<Uses>,
) -> Firsts {
  proved require size == uses.pages.size, has_next_uses(scratch.next_use, uses, 0)
  proved require @has_size(size),
    @has_starts(uses, 0),
    @has_ends(uses, 0),
    has_last_uses(scratch.used, uses, 0)
  claim @has_size(size), @has_starts(uses, 0), are_enters(@own_enters, @shared_enters, uses)
  claim are_enters(result.own, result.shared, uses.whole()),
    result.has_size(size),
    scratch.is_clean()

  spec pages = uses.pages
  var firsts = Firsts { own: Bits.new(size), shared: Bits.new(size) }
  prove every slot, use in scratch.next_use { use == nowhere or scratch.used.has(slot) } by {
    has_a_last_use(scratch.used, uses, slot)
  }

  while scratch.used.pop() is some(slot) {
    invariant @has_size(size) and firsts.has_size(size)
    invariant every other, use in scratch.next_use {
      use == nowhere or (use == first_use(pages, 0, other) and scratch.used.has(other))
    }

    invariant every at: Int {
      firsts.own.has(at) == (is_added(scratch.next_use, uses, at) and uses.is_own(at))
    }

    invariant every at: Int {
      firsts.shared.has(at) == (is_added(scratch.next_use, uses, at) and not uses.is_own(at))
    }

    invariant every at: Int {
      @own_enters.has(at) == ((old @own_enters).has(at) or firsts.own.has(at))
    }

    invariant every at: Int {
      @shared_enters.has(at) == ((old @shared_enters).has(at) or firsts.shared.has(at))
    }

    first = replace(edit scratch.next_use[slot], nowhere)
    if (slot & 1) == 1 {
      @shared_enters.add(first)
      firsts.shared.add(first)
    } else {
      @own_enters.add(first)
      firsts.own.add(first)
    }
  }

  prove every at in 0..size {
    is_added(scratch.next_use, uses, at) == (use_before(uses, at) < 0)
      and uses.whole().enters(at) == (use_before(uses, at) < 0)
      and (use_before(uses, at) >= 0 or uses.enters(at))
  } by {
    is_first(uses, at)
  }

  firsts
}

spec fn is_added(next_use: [Int], uses: Uses, at: Int) -> Bool {
  0 <= at < uses.pages.size < nowhere
    and first_use(uses.pages, 0, uses.pages[at]) == at
    and next_use.get(uses.pages[at]) == nowhere
}

// The distance from an access decides whether its page lapses, and whether its next use enters.
proof fn gap_is_long(uses: Uses, at: Int) {
  spec distance = distance_at(uses.pages, at)

  require is_trace(uses), 0 <= at < uses.pages.size

  claim uses.lapses(at) == (distance > uses.window)
  claim every other: Int {
    (use_before(uses, other) == at) == (other == at + distance and distance <= uses.pages.size)
  }

  claim if distance <= uses.pages.size {
    uses.enters(at + distance) == (distance > uses.window)
      and uses.is_own(at + distance) == uses.is_own(at)
  }
}

proof fn passes_short_gaps(gaps: Gaps, used: [Int], uses: Uses, start: Int, end: Int) {
  require is_trace(uses), 0 <= start <= end <= uses.pages.size
  require every at in start..end { distance_at(uses.pages, at) <= uses.window }
  require gaps.has_starts(uses, end), gaps.has_ends(uses, end), has_last_uses(used, uses, end)
  decreases end - start
  claim gaps.has_starts(uses, start), gaps.has_ends(uses, start), has_last_uses(used, uses, start)

  if start < end { passes_short_gaps(gaps, used, uses, start + 1, end) }
}

proof fn has_a_last_use(used: [Int], uses: Uses, slot: Int) {
  require is_trace(uses), has_last_uses(used, uses, 0)
  claim first_use(uses.pages, 0, slot) == nowhere or used.has(slot)
}

proof fn is_first(uses: Uses, at: Int) {
  require is_trace(uses), 0 <= at < uses.pages.size
  claim (first_use(uses.pages, 0, uses.pages[at]) == at) == (use_before(uses, at) < 0)
  claim uses.whole().enters(at) == (use_before(uses, at) < 0)
  claim use_before(uses, at) >= 0 or uses.enters(at)
}
