// A worker's accesses, in two bytes each. A replay never needs to know which of a worker's own
// pages it's using, but only when the worker uses that page again. So a code holds the distance to
// the next use of an own page, or the number of a shared one.
import masks
import ./slots { Slots, block_size, shared_page_of }
import ./steps { short_numbers }

// A shared page's number among all the workers' shared pages.
pub type SharedPage = Size

// A lower code is a SharedPage, and this one's page is in the list of wide values.
pub const wide_shared = u16(0x3fff)

// A distance of up to `near` is added to this. The codes that follow are unused, so that
// `last_uses` can't mistake any for `far`, whose distance is in the list of wide values.
pub const own = u16(0x4000)
const near = 49_000
pub const far = u16(0xfffe)
pub const never_again = u16(0xffff)

// A position that no trace reaches.
pub const nowhere = 1 << 55

const section_blocks = 4

// `wide_from` counts the wide values in some blocks and all later ones, and `skips` those that come
// before each of the blocks.
data Section { wide_from: Size = 0, skips: [u8; section_blocks] = [0; section_blocks] }

pub type Codes {
  pub readonly size: Size,
  pub readonly items: List<u16>,  // At least a block of padding follows the accesses.
  pub readonly longest_distance: Int,
  highest: List<u16>,       // The highest code in each block.
  wide: List<Int>,          // From the last access to the first.
  sections: List<Section>,  // This is empty if `wide` is.
}

// The codes of some shared pages, and of any that are numbered between them.
pub type CodeRange { lowest: u16, width: u16 }

pub fn CodeRange.all_shared() -> CodeRange { CodeRange { lowest: 0, width: wide_shared } }

pub fn CodeRange.of(page: SharedPage) -> CodeRange {
  CodeRange { lowest: u16(min(page, wide_shared)), width: 0 }
}

pub fn CodeRange.including(self, page: SharedPage) -> CodeRange {
  code = CodeRange.of(page).lowest
  lowest = min(@lowest, code)
  CodeRange { lowest, width: max(@lowest + @width, code) - lowest }
}

// A code below the range wraps around to above it.
pub inline fn CodeRange.has(self, code: u16) -> Bool { code -% @lowest <= @width }

// Space that one trace after another can use while it's encoded.
pub data Scratch { next_use: List<Int> = [], used: List<Int> = [] }

// Encodes a trace in place, from its end. It calls `on_gap(after, until, is_shared)` with the uses
// on each side of every long gap in a page's use: before its first, after its last, and between two
// that are over `window` apart.
pub simd fn Codes.new(
  take slots: Slots,
  short_shared_end: Size,
  window: Size,
  edit scratch: Scratch,
  on_gap: fn(Size?, Size?, Bool),
) -> Codes {
  size = slots.items.size
  block_count = size.ceil_div(block_size)
  slots.items.reserve_exact((block_count + 1) * block_size - size)
  slots.items.grow_to((block_count + 1) * block_size, 0)
  var highest = List.filled(block_count, u16(0)), wide = List<Int>(), sections = List<Section>()
  var row = [0; block_size], distances = [1; block_size], longest = min(window, near)
  usual = longest

  for block in reverse 0..block_count {
    start = block * block_size
    count = min(block_size, size - start)
    highest_slot = slots.take_block(start, edit row)
    scratch.next_use.grow_to(highest_slot + 1, nowhere)
    measure_distances(row, count, start, edit scratch.next_use, edit distances)

    edit codes = slots.items[start..start + block_size]
    if highest_slot < 2 * short_numbers {
      var own_codes = [u16(0); block_size]
      for k in 0..block_size { own_codes[k] = own +% u16.wrap(distances[k]) }
      for k in 0..block_size {
        codes[k] = if (codes[k] & 1) == 1 { min(codes[k] >> 1, wide_shared) } else { own_codes[k] }
      }
    } else {
      for k in 0..block_size {
        page = min(shared_page_of(row[k], short_shared_end), Int(wide_shared))
        codes[k] = u16.wrap(if (row[k] & 1) == 1 { page } else { Int(own) +% distances[k] })
      }
    }

    // These include every distance that has just wrapped.
    var unusual =
      masks.bitmask_x64(k => distances[k] > usual) | masks.bitmask_x64(k => codes[k] == wide_shared)
    later_wide = wide.size
    while unusual != 0 {
      k = unusual.bit_width() - 1
      unusual ^= u64(1) << k
      (distance, is_shared) = (distances[k], (row[k] & 1) == 1)
      is_last = distance > size
      if is_last { scratch.used.push(row[k]) }
      if distance > window {
        on_gap(start + k, if is_last { none } else { start + k + distance }, is_shared)
      }

      if is_shared {
        if codes[k] == wide_shared { wide.push(shared_page_of(row[k], short_shared_end)) }
      } else if is_last {
        codes[k] = never_again
      } else {
        longest = max(longest, distance)
        if distance > near {
          codes[k] = far
          wide.push(distance)
        }
      }
    }

    var top: u16 = 0
    for k in 0..block_size { top = max(top, codes[k]) }
    highest[block] = top
    if not wide.is_empty() {
      sections.grow_to(block_count.ceil_div(section_blocks), Section {})
      edit section = sections[block / section_blocks]
      section.wide_from = wide.size
      for edit skip in section.skips[block % section_blocks + 1..] {
        skip += u8(wide.size - later_wide)
      }
    }
  }

  while scratch.used.pop() is some(slot) {
    on_gap(none, replace(edit scratch.next_use[slot], nowhere), (slot & 1) == 1)
  }

  Codes { size, items: take slots.items, longest_distance: longest, highest, wide, sections }
}

inline fn measure_distances(
  row: [Int; block_size],
  count: Size,
  start: Size,
  edit next_use: [Int],
  edit distances: [Int; block_size],
) {
  require count <= block_size

  for k in reverse 0..count {
    distances[k] = replace(edit next_use[row[k]], start + k) - (start + k)
  }
}

// Returns the page of an access whose code is below `own`.
pub inline fn Codes.shared_page(self, position: Size) -> SharedPage {
  code = @items[position]
  if code == wide_shared { @wide_value(position) } else { code }
}

// Returns where the own page of this access is next used, or `nowhere`.
pub fn Codes.next_use(self, position: Size) -> Int {
  code = @items[position]
  if code == never_again { return nowhere }
  position + if code == far { @wide_value(position) } else { Int(code - own) }
}

fn Codes.wide_value(self, position: Size) -> Int {
  block = position / block_size
  row = @items[block * block_size..][..block_size]
  is_wide = masks.bitmask_x64(k => (row[k] == wide_shared) | (row[k] == far))
  earlier = (is_wide & ((u64(1) << (position % block_size)) - 1)).count_ones()
  section = @sections[block / section_blocks]
  @wide[section.wide_from - 1 - section.skips[block % section_blocks] - earlier]
}

// Returns a bit for each of the 64 accesses from `start` whose own page isn't used again before
// `end`. Any with the code `far` has its bit too, and the bits from `end` on mean nothing.
pub inline fn last_uses(items: [u16], start: Int, end: Int) -> u64 {
  least = u16(min(own + (end - start), far))
  row = items[start..start + block_size]
  masks.bitmask_x64(k => row[k] >= least -% u16(k))
}

// Returns a position, from `start` on, up to which every own page is used again before `end`.
pub inline fn Codes.skip_reused(self, start: Size, end: Size) -> Size {
  var block = start / block_size
  while (block + 1) * block_size <= end {
    highest = @highest[block]
    if highest >= far or (block + 1) * block_size + highest - own > end { break }
    block += 1
  }

  @highest.prefetch(block + 32)
  max(start, block * block_size)
}
