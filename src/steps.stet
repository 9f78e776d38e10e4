// Splits a line's steps into words, and reads those that are short names of pages many at a time.
import masks

// A page whose number is below this has a slot that needs no lookup: twice its number, and one more
// if it's shared.
pub const short_numbers = 28_672

// Stands for the slot of any other word.
pub const unknown = u16(0xffff)

// Shorter text than this is quicker to read a word at a time.
const least_bytes = 24
const stride = 2048

// The words that end in one stride. Both loops that fill these run past the last word.
const room = stride / 2 + 64

pub type Scanner {
  ends: [u16; room] = [0; room],   // Where each word ends, from the start of the stride.
  tails: [u64; room] = [0; room],  // The eight bytes before each end.
  slots: [u16; room] = [0; room],
  unknowns: [u64; room / 64] = [0; room / 64],  // A bit for each slot that's unknown.
}

pub fn Scanner.new() -> Scanner { Scanner {} }

// Reads the words of `text[from..to]` in order. It adds the slots of most short names to `slots`,
// and leaves every other word to `add_word`.
pub inline fn Scanner.scan<E>(
  edit self,
  text: [u8],
  from: Size,
  to: Size,
  edit slots: List<u16>,
  add_word: fn([u8], edit List<u16>) fails E,
) {
  // Vectors read a little to each side, so words near the ends of the text are read singly.
  var start = from, end = min(to, max(text.size - 128, from))
  while start < to and (start < 8 or not text[start].is_space()) { start += 1 }
  while start < end and not text[end].is_space() { end -= 1 }
  if end - start < least_bytes { end = start }

  for word in text[from..start].words() { add_word(word, edit slots) }
  for at in start + 1..end + 1 by stride {
    size = min(stride, end + 1 - at)
    count = @find_words(text[at - 8..at + size + 127], size)
    @read_slots(count)
    var done: Size = 0
    for row, bits in @unknowns[..count.ceil_div(64)] {
      var rest = bits
      while rest != 0 and 64 * row + masks.first_set_bit(rest) < count {
        word = 64 * row + masks.first_set_bit(rest)
        slots.extend(@slots[done..word])
        add_word(last_word(text[start..at + @ends[word]]), edit slots)
        (done, rest) = (word + 1, masks.clear_first_set_bit(rest))
      }
    }

    slots.extend(@slots[done..count])
  }

  for word in text[end..to].words() { add_word(word, edit slots) }
}

fn last_word(text: [u8]) -> [u8] {
  var start = text.size
  while start > 0 and not text[start - 1].is_space() { start -= 1 }
  text[start..]
}

// Finds the words that end before one of `size` bytes, which start at `text[8]`.
simd fn Scanner.find_words(edit self, text: [u8], size: Size) -> Size {
  require size <= stride, text.size >= size + 135

  var count: Size = 0, was_in_word = u64(not text[7].is_space())
  for at in 0..size by 64 {
    block = text[at..at + 72]
    in_word = ~masks.bitmask_x64(k => block[8 + k].is_space())
    var ends = ~in_word & ((in_word <<% 1) | was_in_word)
    if size - at < 64 { ends &= (u64(1) << (size - at)) - 1 }
    was_in_word = in_word >> 63

    // Taking words in fixed groups wastes a few, but saves a branch that's hard to predict.
    var next = count
    count += ends.count_ones()
    while ends != 0 {
      edit ends_out = @ends[next..next + 7]
      edit tails_out = @tails[next..next + 7]
      for k in 0..7 {
        end = masks.first_set_bit(ends)
        ends_out[k] = u16(at + end)
        tails_out[k] = block.load_le64(end)
        ends = masks.clear_first_set_bit(ends)
      }

      next += 7
    }
  }

  count
}

simd fn Scanner.read_slots(edit self, count: Size) {
  require count <= stride / 2

  for at in 0..count by 16 {
    var row = [u64(0); 16], firsts = [u32(0); 16], lasts = [u32(0); 16]
    for k in 0..16 { row[k] = @tails[at + k] }
    for k in 0..16 { firsts[k] = u32.wrap(row[k]) }
    for k in 0..16 { lasts[k] = u32(row[k] >> 32) }
    for k in 0..16 { lasts[k] = slot_of(firsts[k], lasts[k]) }
    for k in 0..16 { @slots[at + k] = u16.wrap(lasts[k]) }
  }

  for at in 0..count by 64 {
    @unknowns[at / 64] = masks.bitmask_x64(k => @slots[at + k] == unknown)
  }
}

const each_byte = u32(0x0101_0101)

// Reads eight bytes that end with a space, perhaps an s, and one to five digits. They come as two
// little-endian halves. The bytes of a half are lanes whose carries are masked off, so its
// arithmetic wraps.
inline fn slot_of(first: u32, last: u32) -> u32 {
  values = last ^ (each_byte * '0')
  not_digits = (((values & (each_byte * 0x7f)) +% each_byte * 0x76) | values) & (each_byte * 0x80)

  // This covers the last byte that isn't a digit, and all those before it.
  var before = (not_digits <<% 1) -% (not_digits >> 7)
  before |= before >> 8
  before |= before >> 16

  fifth = (first >> 24) ^ '0'
  has_fifth = (not_digits == 0) & (fifth < 10)
  digits = values & ~before
  pairs = ((digits <<% 3) +% (digits <<% 1) +% (digits >> 8)) & 0x00ff_00ff
  number = (pairs & 0xff) * 100 + (pairs >> 16) + if has_fifth { fifth * 10_000 } else { 0 }

  // These are the two bytes before the digits.
  var prefix = if has_fifth { first >> 8 } else { first >> 16 }
  prefix = if not_digits >= 1 << 7 { (first >> 24) | (last <<% 8) } else { prefix }
  prefix = if not_digits >= 1 << 15 { last } else { prefix }
  prefix = if not_digits >= 1 << 23 { last >> 8 } else { prefix }

  is_own = (prefix & 0xff00) == u32(' ') << 8
  is_shared = (prefix & 0xffff) == ((u32('s') << 8) | ' ')
  is_short = (not_digits < 1 << 31) & (number < short_numbers)
  if is_short & (is_own | is_shared) { 2 * number + u32(is_shared) } else { u32(unknown) }
}
