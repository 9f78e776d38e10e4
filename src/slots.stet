// A worker's accesses as they're read. Each is a slot: twice a page's number, and one more if it's
// shared. Pages with long names are numbered from `short_numbers` up, so that a slot can index a
// list.
import ./steps { short_numbers }

pub const block_size = 64

// This number stands for itself and all higher ones.
const wide_number = 0x7fff

// For each item that has the wide number, `wide` has its page's place among the long names.
pub data Slots { items: List<u16> = [], wide: List<u32> = [] }

// Sets an item to the page with this place among the long names. Call it in order of position.
pub fn Slots.set_long(edit self, position: Size, place: u32, is_shared: Bool) {
  number = min(short_numbers + Int(place), wide_number)
  @items[position] = u16(2 * number + Int(is_shared))
  if number == wide_number { @wide.push(place) }
}

// The slots that some items stand for, if the last of the wide ones has the last of these places.
pub spec fn decoded(items: [u16], wide: [u32]) -> [Int] {
  claim result.size == items.size
  claim every slot in result { 0 <= slot < 1 << 34 }

  item = items.last() else return []
  earlier = items[..items.size - 1]
  if item / 2 != wide_number or wide.is_empty() { return decoded(earlier, wide) + [Int(item)] }
  place = Int(wide[wide.size - 1])
  decoded(earlier, wide[..wide.size - 1]) + [2 * (short_numbers + place) + item % 2]
}

pub proof fn padding_decodes(items: [u16], wide: [u32], size: Int) {
  require 0 <= size <= items.size, every at in size..items.size { items[at] == 0 }
  decreases items.size
  claim decoded(items, wide)[..size] == decoded(items[..size], wide)
  claim every at in size..items.size { decoded(items, wide)[at] == 0 }

  if size < items.size { padding_decodes(items[..items.size - 1], wide, size) }
}

// Puts a block's slots in `row`, and returns the highest. Take the blocks from last to first.
pub inline fn Slots.take_block(edit self, start: Size, edit row: [Int; block_size]) -> Int {
  claim @items == old @items and start + block_size <= @items.size
  claim decoded(@items[..start], @wide) + row == decoded(@items[..start + block_size], old @wide)
  claim if result < 2 * wide_number {
    every k in 0..block_size { row[k] == @items[start + k] and row[k] <= result }
  }

  items = @items[start..start + block_size]
  var top: u16 = 0
  for k in 0..block_size { row[k] = Int(items[k]) }
  for k in 0..block_size {
    invariant every j in 0..k { items[j] <= top }

    top = max(top, items[k])
  }

  var highest = Int(top)
  if highest / 2 == wide_number {
    for k in reverse 0..block_size {
      invariant decoded(@items[..start + k], @wide) + row[k..]
        == decoded(@items[..start + block_size], old @wide)

      if row[k] / 2 != wide_number { continue }
      place = @wide.pop() else panic("each wide slot has a place")
      row[k] = 2 * (short_numbers + Int(place)) + row[k] % 2
      highest = max(highest, row[k])
    }
  } else {
    prove every k in 0..=block_size {
      decoded(@items[..start], @wide) + row[..k] == decoded(@items[..start + k], @wide)
    }
  }

  highest
}

// Shared pages with long names are numbered right after those with short ones.
pub inline fn shared_page_of(slot: Int, short_shared_end: Size) -> Int {
  claim if slot % 2 == 1 { page_of(slot, short_shared_end) == 2 * result + 1 }

  number = slot >> 1
  if number < short_numbers { number } else { number - short_numbers + short_shared_end }
}

// A slot's page, as a Uses numbers it.
pub spec fn page_of(slot: Int, short_shared_end: Int) -> Int {
  if slot % 2 == 1 and slot > 2 * short_numbers {
    slot + 2 * (short_shared_end - short_numbers)
  } else {
    slot
  }
}
