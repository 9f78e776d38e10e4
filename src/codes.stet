// A worker's accesses, in two bytes each. A replay never needs to know which of a worker's own
// pages it's using, but only when the worker uses that page again. So a code holds the distance to
// the next use of an own page, or the number of a shared one.
import masks
import ./bits { take_last_bit }
import ./gaps {
  Firsts, Gaps, Scratch, are_enters, distance_at, first_use, has_last_uses, is_trace,
  measure_distances,
}
import ./slots { Slots, block_size, decoded, padding_decodes, page_of, shared_page_of }
import ./steps { short_numbers }
import ./wide { Wide }
import ./working_set { Uses }

// A shared page's number among all the workers' shared pages.
pub type SharedPage = Size

// A lower code is a SharedPage, and this one's page is in the list of wide values.
pub const wide_shared = u16(0x3fff)

// A distance of up to `near` is added to this. The codes that follow are unused, so that
// `last_uses` can't mistake any for `far`, whose distance is in the list of wide values.
pub const own = u16(0x4000)
const near = 49_000
pub const far = u16(0xfffe)
pub const never_again = u16(0xffff)

// A position that no trace reaches.
pub const nowhere = 1 << 55

pub type Codes {
  pub readonly size: Size,
  pub readonly items: List<u16>,  // At least a block of padding follows the accesses.
  pub readonly longest_distance: Int,
  highest: List<u16>,  // The highest code in each block.
  wide: Wide,
  pub readonly pages: ProofOnly<List<Int>>,  // As a Uses numbers them.
}
  claim @pages.size == @size and encodes(@items, @wide, @pages)

pub spec fn is_wide(code: u16) -> Bool { code == wide_shared or code == far }

// An access's SharedPage, or the distance to its own page's next use.
spec fn value_at(pages: [Int], at: Int) -> Int {
  if 0 <= at < pages.size and pages[at] % 2 == 1 { pages[at] / 2 } else { distance_at(pages, at) }
}

spec fn code_at(pages: [Int], at: Int) -> Int {
  opaque
  value = value_at(pages, at)
  if 0 <= at < pages.size and pages[at] % 2 == 1 { return min(value, Int(wide_shared)) }
  if value > pages.size {
    Int(never_again)
  } else if value > near {
    Int(far)
  } else {
    Int(own) + value
  }
}

spec fn encodes(items: [u16], wide: Wide, pages: [Int]) -> Bool {
  opaque
  end = pages.size.ceil_div(block_size) * block_size
  pages.size <= 1 << 48
    and end <= items.size
    and wide.done == 0
    and wide.expected == wide_values(pages)
    and every at in 0..end { items[at] == code_at(pages, at) }
}

spec fn wide_values(pages: [Int]) -> [Int] {
  opaque

  claim result.size == pages.size.ceil_div(block_size) * block_size
  claim every at, value in result { value == wide_value_at(pages, at) }

  range_list(0, pages.size.ceil_div(block_size) * block_size).map(at => wide_value_at(pages, at))
}

spec fn wide_value_at(pages: [Int], at: Int) -> Int {
  opaque

  claim (result >= 0) == (code_at(pages, at) == wide_shared or code_at(pages, at) == far)

  if code_at(pages, at) == wide_shared or code_at(pages, at) == far {
    value_at(pages, at)
  } else {
    -1
  }
}

pub inline fn Codes.code(self, position: Size) -> u16 {
  claim if position < @size {
    if @pages[position] % 2 == 1 {
      result == min(@pages[position] / 2, Int(wide_shared))
    } else {
      result > own
    }
  }

  @items[position]
}

// The codes of some shared pages, and of any that are numbered between them.
pub type CodeRange { lowest: u16, width: u16 }

pub fn CodeRange.all_shared() -> CodeRange { CodeRange { lowest: 0, width: wide_shared } }

pub fn CodeRange.of(page: SharedPage) -> CodeRange {
  CodeRange { lowest: u16(min(page, wide_shared)), width: 0 }
}

pub fn CodeRange.including(self, page: SharedPage) -> CodeRange {
  code = CodeRange.of(page).lowest
  lowest = min(@lowest, code)
  CodeRange { lowest, width: max(@lowest + @width, code) - lowest }
}

// A code below the range wraps around to above it.
pub inline fn CodeRange.has(self, code: u16) -> Bool { code -% @lowest <= @width }

// Encodes a trace in place, from its end, and finds the long gaps in its pages' use on the way.
pub simd fn Codes.new(
  take slots: Slots,
  short_shared_end: Size,
  window: Size,
  edit scratch: Scratch,
) -> (Codes, Gaps, Firsts) {
  spec pages = decoded(old slots.items, old slots.wide).map(slot => page_of(slot, short_shared_end))
  require 1 <= window <= slots.items.size, short_shared_end <= short_numbers
  proved require scratch.is_clean()
  claim scratch.is_clean() and result.0.pages == pages
  claim are_gaps_of(Uses { pages, window }, result.1, result.2)

  spec uses = Uses { pages: decoded(slots.items, slots.wide), window }
  spec named = uses.pages.map(slot => page_of(slot, short_shared_end))
  size = slots.items.size
  block_count = size.ceil_div(block_size)
  slots.items.reserve_exact((block_count + 1) * block_size - size)
  slots.items.grow_to((block_count + 1) * block_size, 0)
  spec padded = decoded(slots.items[..block_count * block_size], slots.wide)
  prove padded[..size] == uses.pages and every at in size..padded.size { padded[at] == 0 } by {
    padding_decodes(slots.items[..block_count * block_size], slots.wide, size)
  }

  var highest = List.filled(block_count, u16(0)), gaps = Gaps.new(size, proof_only(uses))
  var wide = Wide.new(block_count, proof_only(wide_values(named)))
  var row = [0; block_size], distances = [1; block_size], longest = min(window, near)
  usual = longest

  for block in reverse 0..block_count {
    spec done = block * block_size

    invariant decoded(slots.items[..done], slots.wide) == padded[..done]
    invariant block < block_count or every k in 0..block_size { distances[k] == 1 }
    invariant every at in done..block_count * block_size { slots.items[at] == code_at(named, at) }

    // Every gap that follows an access in the finished blocks has been found.
    invariant gaps.has_starts(uses, min(done, size)), gaps.has_ends(uses, min(done, size))

    start = block * block_size
    count = min(block_size, size - start)
    highest_slot = slots.take_block(start, edit row)
    measure_distances(
      row,
      highest_slot,
      start,
      count,
      edit scratch.next_use,
      edit distances,
      proof_only(uses),
    )
    prove every k in 0..block_size {
      has_lane(named, start + k, row[k], distances[k], short_shared_end)
    } by {
      names_lane(uses.pages, named, start + k, short_shared_end)
    }

    (unusual, top) = encode_block(
      row,
      distances,
      highest_slot,
      start,
      size,
      usual,
      short_shared_end,
      edit slots.items,
      edit wide,
      edit longest,
      proof_only(named),
    )
    highest[block] = top
    gaps.add_block(
      row,
      distances,
      unusual,
      start,
      size,
      window,
      edit scratch.used,
      proof_only(uses),
    )
  }

  check_shared_numbers(scratch.used, short_shared_end, proof_only(uses))
  firsts = gaps.add_firsts(size, edit scratch, proof_only(uses))
  proof naming_keeps_gaps(uses, named, short_shared_end, gaps, firsts)
  items = take slots.items
  (
    Codes { size, items, longest_distance: longest, highest, wide, pages: proof_only(named) },
    gaps,
    firsts,
  )
}

pub spec fn are_gaps_of(uses: Uses, gaps: Gaps, firsts: Firsts) -> Bool {
  is_trace(uses)
    and gaps.has_size(uses.pages.size)
    and firsts.has_size(uses.pages.size)
    and gaps.has_starts(uses, 0)
    and are_enters(gaps.own_enters, gaps.shared_enters, uses)
    and are_enters(firsts.own, firsts.shared, uses.whole())
}

// Whether each shared page with a short name is numbered below those with long ones.
spec fn are_numbered_apart(all: [Int], short_shared_end: Int) -> Bool {
  opaque
  every slot in all {
    slot % 2 == 0 or not (short_shared_end <= slot / 2 < short_numbers)
  }
}

fn check_shared_numbers(used: [Int], short_shared_end: Size, uses: ProofOnly<Uses>) {
  proved require is_trace(uses), has_last_uses(used, uses, 0)
  claim are_numbered_apart(uses.pages, short_shared_end)

  prove every slot in uses.pages { used.has(slot) }
  if used.any(slot => (slot & 1) == 1 and short_shared_end <= slot >> 1 < short_numbers) {
    panic("a shared page with a short name would have the number of one with a long name")
  }
}

// Replaces a block's items with their codes. Returns a bit for each that's wide or whose distance
// is over `usual`, and the highest code.
inline fn encode_block(
  row: [Int; block_size],
  distances: [Int; block_size],
  highest_slot: Int,
  start: Size,
  size: Size,
  usual: Int,
  short_shared_end: Size,
  edit items: [u16],
  edit wide: Wide,
  edit longest: Int,
  pages: ProofOnly<List<Int>>,
) -> (u64, u16) {
  proved require size == pages.size, usual <= min(size, near), wide.expected == wide_values(pages)
  proved require wide.done * block_size == start + block_size,
    wide.from == start + block_size,
    wide.from <= items.size
  proved require every k in 0..block_size {
    has_lane(pages, start + k, row[k], distances[k], short_shared_end)
  }

  proved require highest_slot >= 2 * short_numbers
    or every k in 0..block_size { items[start + k] == row[k] and row[k] <= highest_slot }
  claim every at in start..start + block_size { items[at] == code_at(pages, at) }
  claim items[..start] == (old items)[..start]
    and every at in start + block_size..items.size { items[at] == (old items)[at] }
  claim every k in 0..block_size { distances[k] <= usual or has_bit(result.0, k) }
  claim wide.done == old wide.done - 1 and wide.from == start and wide.expected == old wide.expected

  edit codes = items[start..start + block_size]
  write_usual_codes(row, distances, highest_slot, short_shared_end, edit codes)

  // These include every distance that has just wrapped.
  unusual = find_unusual(distances, usual, codes)
  write_unusual_codes(
    row,
    distances,
    unusual,
    size,
    short_shared_end,
    edit codes,
    edit wide,
    edit longest,
    pages,
  )
  var top: u16 = 0
  for k in 0..block_size { top = max(top, codes[k]) }
  (unusual, top)
}

// Whether a code is right, unless it's for a distance that's too long.
spec fn is_usual_code(code: u16, slot: Int, distance: Int, short_shared_end: Int) -> Bool {
  if slot % 2 == 1 {
    code == min(page_of(slot, short_shared_end) / 2, Int(wide_shared))
  } else {
    distance > near or code == Int(own) + distance
  }
}

// Replaces a block's items, in a way that suits vectors.
inline fn write_usual_codes(
  row: [Int; block_size],
  distances: [Int; block_size],
  highest_slot: Int,
  short_shared_end: Size,
  edit codes: [u16],
) {
  require codes.size == block_size
  proved require every k in 0..block_size { row[k] >= 0 and distances[k] >= 1 }
  proved require highest_slot >= 2 * short_numbers
    or every k in 0..block_size { codes[k] == row[k] and row[k] <= highest_slot }
  claim every k in 0..block_size {
    is_usual_code(codes[k], row[k], distances[k], short_shared_end)
  }

  if highest_slot < 2 * short_numbers {
    var own_codes = [u16(0); block_size]
    for k in 0..block_size { own_codes[k] = own +% u16.wrap(distances[k]) }
    for k in 0..block_size {
      codes[k] = if (codes[k] & 1) == 1 { min(codes[k] >> 1, wide_shared) } else { own_codes[k] }
    }
  } else {
    for k in 0..block_size {
      page = min(shared_page_of(row[k], short_shared_end), Int(wide_shared))
      codes[k] = u16.wrap(if (row[k] & 1) == 1 { page } else { Int(own) +% distances[k] })
    }
  }
}

inline fn find_unusual(distances: [Int; block_size], usual: Int, codes: [u16]) -> u64 {
  require codes.size == block_size
  claim every k in 0..block_size {
    has_bit(result, k) == (distances[k] > usual or codes[k] == wide_shared)
  }

  masks.bitmask_x64(k => distances[k] > usual) | masks.bitmask_x64(k => codes[k] == wide_shared)
}

// Mends the codes of long distances, and keeps the block's wide values.
inline fn write_unusual_codes(
  row: [Int; block_size],
  distances: [Int; block_size],
  unusual: u64,
  size: Size,
  short_shared_end: Size,
  edit codes: [u16],
  edit wide: Wide,
  edit longest: Int,
  pages: ProofOnly<List<Int>>,
) {
  spec start = (old wide.done - 1) * block_size
  require codes.size == block_size
  proved require size == pages.size,
    wide.done >= 1,
    wide.from == wide.done * block_size,
    wide.expected == wide_values(pages)
  proved require every k in 0..block_size {
    has_lane(pages, start + k, row[k], distances[k], short_shared_end)
      and is_usual_code(codes[k], row[k], distances[k], short_shared_end)
      and (has_bit(unusual, k) or (distances[k] <= min(size, near) and codes[k] != wide_shared))
  }

  claim every k in 0..block_size { codes[k] == code_at(pages, start + k) }
  claim wide.done == old wide.done - 1 and wide.from == start and wide.expected == old wide.expected

  var rest = unusual
  while rest != 0 {
    invariant every k in 0..block_size {
      if has_bit(rest, k) {
        codes[k] == (old codes)[k] and start + k < wide.from
      } else {
        codes[k] == code_at(pages, start + k) and (start + k >= wide.from or not is_wide(codes[k]))
      }
    }

    k = take_last_bit(edit rest)
    prove every at in start + k + 1..wide.from {
      not is_wide(codes[at - start]) and wide.expected[at] < 0
    }

    if (row[k] & 1) == 1 {
      if codes[k] == wide_shared {
        wide.add(shared_page_of(row[k], short_shared_end), proof_only(start + k))
      }
    } else if distances[k] > size {
      codes[k] = never_again
    } else {
      longest = max(longest, distances[k])
      if distances[k] > near {
        codes[k] = far
        wide.add(distances[k], proof_only(start + k))
      }
    }
  }

  wide.finish_block()
}

// Returns the page of an access whose code is below `own`.
pub inline fn Codes.shared_page(self, position: Size) -> SharedPage {
  claim if position < @size and @pages[position] % 2 == 1 { result == @pages[position] / 2 }

  code = @items[position]
  if code == wide_shared { @wide_value(position) } else { code }
}

// Returns where the own page of this access is next used, or `nowhere`.
pub fn Codes.next_use(self, position: Size) -> Int {
  claim if position < @size < nowhere and @pages[position] % 2 == 0 {
    result == first_use(@pages, position + 1, @pages[position])
  }

  code = @items[position]
  if code == never_again { return nowhere }
  position + if code == far { @wide_value(position) } else { Int(code - own) }
}

fn Codes.wide_value(self, position: Size) -> Int {
  claim if position < min(@size, @items.size) and is_wide(@items[position]) {
    result == value_at(@pages, position)
  }

  start = position / block_size * block_size
  row = @items[start..][..block_size]
  wides = masks.bitmask_x64(k => (row[k] == wide_shared) | (row[k] == far))
  prove position >= @size
    or every k in 0..block_size { has_bit(wides, k) == (@wide.expected[start + k] >= 0) }
  @wide.value(position, wides)
}

// Whether a slot and a distance give an access's value.
spec fn has_lane(pages: [Int], at: Int, slot: Int, distance: Int, short_shared_end: Int) -> Bool {
  slot >= 0
    and distance >= 1
    and (0 <= at < pages.size and pages[at] % 2 == 1) == (slot % 2 == 1)
    and value_at(pages, at)
      == if slot % 2 == 1 { page_of(slot, short_shared_end) / 2 } else { distance }
}

proof fn names_lane(all: [Int], pages: [Int], at: Int, short_shared_end: Int) {
  require pages == all.map(slot => page_of(slot, short_shared_end)), all.size < nowhere
  require at >= 0, short_shared_end >= 0, every slot in all { slot >= 0 }
  claim has_lane(pages, at, all.get(at) else 0, distance_at(all, at), short_shared_end)
}

proof fn naming_keeps_gaps(
  uses: Uses,
  pages: [Int],
  short_shared_end: Int,
  gaps: Gaps,
  firsts: Firsts,
) {
  require pages == uses.pages.map(slot => page_of(slot, short_shared_end)),
    0 <= short_shared_end <= short_numbers
  require are_numbered_apart(uses.pages, short_shared_end)
  require are_gaps_of(uses, gaps, firsts)
  claim are_gaps_of(Uses { pages, window: uses.window }, gaps, firsts)

  named = Uses { pages, window: uses.window }
  renaming_keeps_changes(uses, named)
  renaming_keeps_changes(uses.whole(), named.whole())
}

proof fn renaming_keeps_changes(a: Uses, b: Uses) {
  require a.window == b.window, a.pages.size == b.pages.size
  require every i in 0..a.pages.size {
    every j in 0..a.pages.size { (a.pages[i] == a.pages[j]) == (b.pages[i] == b.pages[j]) }
  }

  claim every at in 0..a.pages.size {
    a.enters(at) == b.enters(at) and a.lapses(at) == b.lapses(at)
  }
}

// Returns a bit for each of the 64 accesses from `start` whose own page isn't used again before
// `end`. Any with the code `far` has its bit too, and the bits from `end` on mean nothing.
pub inline fn last_uses(items: [u16], start: Int, end: Int) -> u64 {
  least = u16(min(own + (end - start), far))
  row = items[start..start + block_size]
  masks.bitmask_x64(k => row[k] >= least -% u16(k))
}

// Returns a position, from `start` on, up to which every own page is used again before `end`.
pub inline fn Codes.skip_reused(self, start: Size, end: Size) -> Size {
  var block = start / block_size
  while (block + 1) * block_size <= end {
    highest = @highest[block]
    if highest >= far or (block + 1) * block_size + highest - own > end { break }
    block += 1
  }

  @highest.prefetch(block + 32)
  max(start, block * block_size)
}
