// Reads some whole lines of traces by themselves, so that each core can read a piece of the input.
import ./steps { Scanner, short_numbers, unknown }

pub table Problem | message: Str {
  no_name         | "expected a worker's name and a colon"
  bad_name        | "a worker's name must be one word of printable UTF-8"
  bad_step        | "expected a page (7), a shared page (s7) or a pause (~7), below 2^63"
  pause_too_long  | "these pauses add up to 2^63 ticks or more"
  too_many_pages  | "there are 2^32 different pages or more"
  hidden_line     | "a comment goes on after a carriage return, which doesn't end a line"
}

// A page as the file names it: twice its number, and one more if it's shared.
pub type PageName = u64

// A pause as it was written, before the slot at this position of the piece.
pub data WrittenPause { position: Size, ticks: Int, line: Int }

// Lines in a row that are for one worker, and where their items end in the piece's lists.
pub data Passage { name: Text, slots_end: Size = 0, long_names_end: Size = 0, pauses_end: Size = 0 }

pub data Piece {
  passages: List<Passage> = [],
  slots: List<u16> = [],
  long_names: List<PageName> = [],  // There's one for each slot that's unknown.
  pauses: List<WrittenPause> = [],
  short_shared_end: Size = 0,  // Every shared page with a short name has a number below this.
  line_count: Int = 0,
  problem: Problem? = none,  // If there is one, reading stopped there, on the last line counted.
}

pub fn Piece.new(text: [u8]) -> Piece {
  var piece = Piece {}, scanner = Scanner.new(), start: Size = 0
  piece.slots.reserve(text.size / 3)
  while start < text.size and piece.problem is none {
    content_end = start + text[start..].find_in_or_end(line_or_comment_end)
    line_end = content_end + text[content_end..].find_or_end('\n')
    piece.line_count += 1
    if hides_a_line(text[content_end..line_end]) {
      piece.problem = :hidden_line
    } else {
      piece.add_line(text, start, content_end, edit scanner) catch problem {
        piece.problem = problem
      }
    }

    if edit piece.passages.last() is some(passage) {
      passage.slots_end = piece.slots.size
      passage.long_names_end = piece.long_names.size
      passage.pauses_end = piece.pauses.size
    }

    start = line_end + 1
  }

  piece.short_shared_end = short_shared_end(piece.slots)
  piece
}

const line_or_comment_end = ascii_set("\n#")

// In a file whose lines end in carriage returns alone, a comment would take in all that follows.
fn hides_a_line(comment: [u8]) -> Bool { comment.trim_end().has('\r') }

fn Piece.add_line(edit self, text: [u8], start: Size, end: Size, edit scanner: Scanner) {
  content = skip_blanks_and_marks(text[start..end])
  if content.is_empty() { return }
  (label, some(words)) = content.cut(':') else fail Problem.no_name
  if not (@passages.last() is some(passage) and passage.name.bytes == label.trim()) {
    @passages.push(Passage { name: worker_name(label) })
  }

  scanner.scan(text, end - words.size, end, edit @slots, (word, edit slots) => {
    has_prefix = word[0] is 's' | '~'
    number = word[Int(has_prefix)..].parse_digits(10) else fail Problem.bad_step
    if word[0] == '~' {
      @pauses.push(WrittenPause { position: slots.size, ticks: number, line: @line_count })
    } else if number < short_numbers {
      slots.push(u16(2 * number + Int(has_prefix)))
    } else {
      slots.push(unknown)
      @long_names.push(2 * u64(number) + u64(has_prefix))
    }
  })
}

const byte_order_mark = "\u{feff}"

// Files may have been joined, so any line can begin with their marks.
inline fn skip_blanks_and_marks(line: [u8]) -> [u8] {
  var rest = line.trim_start()
  while rest.strip_prefix(byte_order_mark) is some(after) { rest = after.trim_start() }
  rest
}

fn worker_name(label: [u8]) -> Str {
  name = label.trim().utf8() else fail Problem.bad_name
  if name.is_empty() { fail Problem.no_name }
  if name.chars.any(c => c.is_space() or c.is_unsafe_to_print()) { fail Problem.bad_name }
  name
}

simd fn short_shared_end(slots: [u16]) -> Size {
  var highest: u16 = 0
  for slot in slots {
    highest = max(highest, if ((slot & 1) == 1) & (slot != unknown) { slot } else { 0 })
  }

  (Int(highest) + 1) / 2
}
