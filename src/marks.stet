// Some of a worker's accesses, in order, to step through without reading the rest.
import masks
import ./codes { Codes, SharedPage, own, wide_shared }

// `gap` is the distance from the mark before, and `code` is the access's. One that's too long is
// split by fillers, and a last filler stands just past the trace's end.
pub data Mark { gap: u16, code: u16 }

// No access has this code, since no distance is 0.
pub const filler = own

// Returns the marks for the positions whose bits are set.
pub fn of_bits(bits: [u64], accesses: Codes) -> List<Mark> {
  var marks = List<Mark>(), last = 0
  marks.reserve_exact(bits.sum(word => word.count_ones()) + accesses.size / 0xffff + 1)
  for at, word in bits {
    var rest = word
    while rest != 0 {
      position = 64 * at + masks.first_set_bit(rest)
      add(edit marks, position - last, accesses.items[position])
      last = position
      rest = masks.clear_first_set_bit(rest)
    }
  }

  add(edit marks, accesses.size - last, filler)
  marks
}

inline fn add(edit marks: List<Mark>, gap: Int, code: u16) {
  var rest = gap
  while rest > 0xffff {
    marks.push(Mark { gap: 0xffff, code: filler })
    rest -= 0xffff
  }

  marks.push(Mark { gap: u16(rest), code })
}

// A place in a list of marks. `position` is that of the next mark to be passed.
pub type Cursor { marks: [Mark], at: Int, pub readonly position: Int }

pub fn Cursor.new(marks: [Mark]) -> Cursor { Cursor { marks, at: 0, position: marks[0].gap } }

// Workers take turns, so the processor can't tell which marks will be needed next.
pub inline fn Cursor.prefetch(self) { @marks.prefetch(@at + 24) }

pub inline fn Cursor.code(self) -> u16 { @marks[@at].code }

// Returns the page of a mark whose code is below `own`.
pub inline fn Cursor.shared_page(self, accesses: Codes) -> SharedPage {
  if @code() < wide_shared { @code() } else { accesses.shared_page(@position) }
}

pub inline fn Cursor.advance(edit self) {
  @at += 1
  @position += @marks[@at].gap
}

// Passes the marks before `end`, which are of shared pages, and calls `visit` with each page.
pub inline fn Cursor.advance_to(edit self, end: Int, accesses: Codes, visit: fn(SharedPage)) {
  var cursor = self
  while cursor.position < end {
    cursor.visit_page(accesses, visit)
    cursor.advance()
  }

  self = cursor
}

// Goes back over the marks at `end` or after it.
pub inline fn Cursor.retreat_to(edit self, end: Int, accesses: Codes, visit: fn(SharedPage)) {
  while @at > 0 and @position - @marks[@at].gap >= end {
    @position -= @marks[@at].gap
    @at -= 1
    @visit_page(accesses, visit)
  }
}

// Passes this many marks, or all that are left.
pub inline fn Cursor.advance_by(edit self, count: Int, accesses: Codes, visit: fn(SharedPage)) {
  var cursor = self
  for _ in 0..min(count, @marks.size - 1 - @at) {
    cursor.visit_page(accesses, visit)
    cursor.advance()
  }

  self = cursor
}

inline fn Cursor.visit_page(self, accesses: Codes, visit: fn(SharedPage)) {
  code = @code()
  if code < wide_shared {
    visit(code)
  } else if code != filler {
    visit(accesses.shared_page(@position))
  }
}
