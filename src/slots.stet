// A worker's accesses as they're read. Each is a slot: twice a page's number, and one more if it's
// shared. Pages with long names are numbered from `short_numbers` up, so that a slot can index a
// list.
import ./steps { short_numbers }

pub const block_size = 64

// This number stands for itself and all higher ones.
const wide_number = 0x7fff

// For each item that has the wide number, `wide` has its page's place among the long names.
pub data Slots { items: List<u16> = [], wide: List<u32> = [] }

// Sets an item to the page with this place among the long names. Call it in order of position.
pub fn Slots.set_long(edit self, position: Size, place: u32, is_shared: Bool) {
  number = min(short_numbers + Int(place), wide_number)
  @items[position] = u16(2 * number + Int(is_shared))
  if number == wide_number { @wide.push(place) }
}

// Puts a block's slots in `row`, and returns the highest. Take the blocks from last to first.
pub inline fn Slots.take_block(edit self, start: Size, edit row: [Int; block_size]) -> Int {
  items = @items[start..start + block_size]
  var top: u16 = 0
  for k in 0..block_size { row[k] = Int(items[k]) }
  for k in 0..block_size { top = max(top, items[k]) }

  var highest = Int(top)
  if highest / 2 == wide_number {
    for k in reverse 0..block_size {
      if row[k] / 2 != wide_number { continue }
      place = @wide.pop() else panic("each wide slot has a place")
      row[k] = 2 * (short_numbers + Int(place)) + row[k] % 2
      highest = max(highest, row[k])
    }
  }

  highest
}

// Shared pages with long names are numbered right after those with short ones.
pub inline fn shared_page_of(slot: Int, short_shared_end: Size) -> Int {
  number = slot >> 1
  if number < short_numbers { number } else { number - short_numbers + short_shared_end }
}
