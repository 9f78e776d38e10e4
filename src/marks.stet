// Some of a worker's accesses, in order, to step through without reading the rest.
import masks
import ./bits { Bits }
import ./codes { Codes, SharedPage, own, wide_shared }

// `gap` is the distance from the mark before, and `code` is the access's. One that's too long is
// split by fillers, and a last filler stands just past the trace's end.
data Mark { gap: u16, code: u16 }

// No access has this code, since no distance is 0.
pub const filler = own

// What marks stand for. `pages` has the SharedPage of each marked access to one, and -1 for every
// other access. `places` has the position of each mark.
pub type Marks {
  items: List<Mark>,
  pub readonly pages: ProofOnly<List<Int>>,
  places: ProofOnly<List<Int>>,
}
  claim spell(@items, @places, @pages) and place_before(@places, @places.size) == @pages.size

pub spec fn page_at(pages: [Int], at: Int) -> Int { pages.get(at) else -1 }

// How many of the accesses before `end` are marked with a shared page.
pub spec fn tally(pages: [Int], end: Int, page: Int) -> Int {
  claim result >= 0

  if end <= 0 {
    0
  } else {
    tally(pages, end - 1, page) + Int(page >= 0 and page_at(pages, end - 1) == page)
  }
}

// Whether these are marks for a trace with these pages.
pub spec fn are_marks_of(marked: [Int], pages: [Int]) -> Bool {
  opaque
  marked.size == pages.size and every at, page in marked { page < 0 or pages[at] == 2 * page + 1 }
}

spec fn place_before(places: [Int], at: Int) -> Int { places.get(at - 1) else -1 }

spec fn spell(marks: [Mark], places: [Int], pages: [Int]) -> Bool {
  opaque
  marks.size == places.size
    and every at, mark in marks { spells(mark, place_before(places, at), places[at], pages) }
}

spec fn spells(mark: Mark, last: Int, place: Int, pages: [Int]) -> Bool {
  -1 <= last < place <= pages.size
    and place == max(last, 0) + mark.gap
    and is_code_of(mark.code, page_at(pages, place))
    and are_unmarked(pages, last + 1, place)
}

spec fn is_code_of(code: u16, page: Int) -> Bool {
  if page >= 0 { code == min(page, Int(wide_shared)) } else { code >= own }
}

pub spec fn are_unmarked(pages: [Int], start: Int, end: Int) -> Bool {
  every at in start..end { page_at(pages, at) < 0 }
}

// Returns the marks for the positions whose bits are set.
pub fn Marks.new(bits: Bits, accesses: Codes) -> Marks {
  proved require every at: Int { not bits.has(at) or at < accesses.size }
  claim result.pages == marked_pages(bits, accesses.pages)

  spec pages = marked_pages(bits, accesses.pages)
  var marks = List<Mark>(), last = 0, places: ProofOnly<List<Int>> = proof_only([])
  marks.reserve_exact(bits.count() + accesses.size / 0xffff + 1)
  for at, word in bits.words {
    invariant -1 <= place_before(places, places.size) < min(64 * at, pages.size)
    invariant are_unmarked(pages, place_before(places, places.size) + 1, 64 * at)

    var rest = word
    while rest != 0 {
      spec latest = place_before(places, places.size)

      invariant spell(marks, places, pages) and last == max(latest, 0)
      invariant -1 <= latest < min(64 * at + 64, pages.size)
        and are_unmarked(pages, latest + 1, 64 * at)
      invariant every other in 64 * at..64 * at + 64 {
        has_bit(rest, other - 64 * at) == (other > latest and bits.has(other))
      }

      position = 64 * at + masks.first_set_bit(rest)
      prove bits.has(position) and position > latest
      add(edit marks, position - last, accesses.code(position), edit places, proof_only(pages))
      last = position
      rest = masks.clear_first_set_bit(rest)
    }
  }

  add(edit marks, accesses.size - last, filler, edit places, proof_only(pages))
  Marks { items: marks, pages: proof_only(pages), places }
}

pub spec fn marked_pages(bits: Bits, pages: [Int]) -> [Int] {
  opaque

  claim result.size == pages.size
  claim every at, page in result {
    page == if bits.has(at) and pages[at] % 2 == 1 { pages[at] / 2 } else { -1 }
  }

  range_list(0, pages.size)
    .map(at => if bits.has(at) and pages[at] % 2 == 1 { pages[at] / 2 } else { -1 })
}

inline fn add(
  edit marks: List<Mark>,
  gap: Int,
  code: u16,
  edit places: ProofOnly<List<Int>>,
  pages: ProofOnly<List<Int>>,
) {
  spec last = place_before(old places, (old places).size)
  spec place = max(last, 0) + gap
  proved require spell(marks, places, pages), -1 <= last < place <= pages.size <= 1 << 56
  proved require is_code_of(code, page_at(pages, place)), are_unmarked(pages, last + 1, place)
  claim spell(marks, places, pages) and place_before(places, places.size) == place

  var rest = gap
  while rest > 0xffff {
    marks.push(Mark { gap: 0xffff, code: filler })
    rest -= 0xffff
    places = proof_only(places + [place - rest])
  }

  marks.push(Mark { gap: u16(rest), code })
  places = proof_only(places + [place])
}

// A place in a list of marks. `position` is that of the next mark to be passed.
pub type Cursor {
  marks: [Mark],
  at: Int,
  pub readonly position: Int,
  pub readonly pages: ProofOnly<List<Int>>,
  places: ProofOnly<List<Int>>,
}
  claim spell(@marks, @places, @pages) and place_before(@places, @marks.size) == @pages.size
  claim 0 <= @at < @marks.size and @places.get(@at) == @position and 0 <= @position <= @pages.size

// The position of the last mark that was passed, or -1.
pub spec fn Cursor.last(self) -> Int {
  opaque

  claim -1 <= result < @position and are_unmarked(@pages, result + 1, @position)

  place_before(@places, @at)
}

// Whether it has passed just the marks before `end`.
pub spec fn Cursor.is_at(self, end: Int) -> Bool { @last() < max(end, 0) <= @position }

// How many marks of a shared page it has passed.
pub spec fn Cursor.passed(self, page: Int) -> Int { tally(@pages, @position, page) }

// How many of the marks that it has passed are at `end` or after it.
pub spec fn Cursor.lead(self, end: Int) -> Int {
  opaque

  claim 0 <= result <= max(@last() + 1 - max(end, 0), 0) by { lead_is_short(self, @at, end) }

  count_lead(@places, @at, end)
}

spec fn count_lead(places: [Int], at: Int, end: Int) -> Int {
  claim result >= 0

  if at > 0 and place_before(places, at) >= end { count_lead(places, at - 1, end) + 1 } else { 0 }
}

pub fn Cursor.new(marks: Marks) -> Cursor {
  claim result.pages == marks.pages and result.last() == -1

  Cursor {
    marks: marks.items,
    at: 0,
    position: marks.items[0].gap,
    pages: marks.pages,
    places: marks.places,
  }
}

// Workers take turns, so the processor can't tell which marks will be needed next.
pub inline fn Cursor.prefetch(self) { @marks.prefetch(@at + 24) }

pub inline fn Cursor.code(self) -> u16 { @marks[@at].code }

// Returns how many marks can still be passed.
pub inline fn Cursor.remaining(self) -> Int {
  claim result > 0 or @position == @pages.size

  @marks.size - 1 - @at
}

// Returns the next mark's page, if it's a shared one.
pub inline fn Cursor.shared_page(self, accesses: Codes) -> SharedPage? {
  claim if are_marks_of(@pages, accesses.pages) {
    (result else -1) == max(page_at(@pages, @position), -1)
  }

  code = @code()
  if code < wide_shared { return code }
  if code == wide_shared { accesses.shared_page(@position) } else { none }
}

pub inline fn Cursor.advance(edit self) {
  claim @pages == old @pages and @last() == old @position
  claim every end: Int { @lead(end) <= (old self).lead(end) + 1 }
  claim every page: SharedPage {
    @passed(page) == (old self).passed(page) + Int(page_at(@pages, old @position) == page)
  }

  @at += 1
  @position += @marks[@at].gap
}

// Goes back over a mark, and returns true, if the last one that was passed is at `end` or after it.
pub inline fn Cursor.retreat(edit self, end: Int) -> Bool {
  claim @pages == old @pages and result == ((old self).last() >= max(end, 0))
  claim if result { @lead(end) == (old self).lead(end) - 1 }
  claim if result { @position == (old self).last() } else { identical(self, old self) }
  claim every page: SharedPage {
    @passed(page) == (old self).passed(page) - Int(result and page_at(@pages, @position) == page)
  }

  if @at == 0 or @position - @marks[@at].gap < end { return false }
  @position -= @marks[@at].gap
  @at -= 1
  true
}

pub proof fn tally_grows(pages: [Int], start: Int, end: Int, page: Int) {
  require start <= end
  decreases end - start
  claim tally(pages, start, page) <= tally(pages, end, page)
  claim if are_unmarked(pages, start, end) { tally(pages, start, page) == tally(pages, end, page) }

  if start < end { tally_grows(pages, start, end - 1, page) }
}

// Compares the marks that a cursor has passed with those before a position.
pub proof fn compares_passed(cursor: Cursor, end: Int, page: Int) {
  claim if end <= cursor.position { cursor.passed(page) >= tally(cursor.pages, end, page) }
  claim if cursor.last() < max(end, 0) { cursor.passed(page) <= tally(cursor.pages, end, page) }
}

proof fn lead_is_short(cursor: Cursor, at: Int, end: Int) {
  require 0 <= at <= cursor.at
  decreases at
  claim count_lead(cursor.places, at, end)
    <= max(place_before(cursor.places, at) + 1 - max(end, 0), 0)

  if at > 0 { lead_is_short(cursor, at - 1, end) }
}

pub proof fn lead_shrinks(cursor: Cursor, early: Int, late: Int) {
  require early <= late
  claim cursor.lead(late) <= cursor.lead(early)

  prove every at in 0..cursor.at + 1 {
    count_lead(cursor.places, at, late) <= count_lead(cursor.places, at, early)
  }
}
