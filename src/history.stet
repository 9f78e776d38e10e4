// All that a replay needs to know of one worker's accesses, worked out once for every replay.
//
// A working set is the pages among a worker's last `window` accesses, so it depends on nothing but
// how far the worker has got. A page leaves it `window` accesses after a use that has no other
// within that distance, and enters at the next use. Nothing is searched, so an access costs the
// same for any window.
import masks
import ./codes { Codes, nowhere }
import ./gaps { Scratch }
import ./marks { Marks }
import ./slots { Slots }

pub type Window = Int where it >= 1

// The 64 accesses from `start`, with a bit for each at which an own page enters or leaves.
pub data Block { start: Size, enters: u64, leaves: u64, size_before: u32 }

// After each access from the end of the stretch before until `end`, the set has from `least` to
// `most` own pages.
pub data Stretch { end: Int, least: u32, most: u32 }

pub data History {
  accesses: Codes,
  window: Size,       // This is at most the number of accesses, since a longer one acts the same.
  own_firsts: Marks,  // The first use of each page.
  shared_firsts: Marks,
  own_count: Size,
  shared_count: Size,
  own_changes: List<Block>,  // The first block, those with changes, and one that's never reached.
  own_sizes: List<Stretch>,
  shared_enters: Marks,
  shared_leaves: Marks,  // The uses that a page leaves `window` accesses after.
}

pub fn History.new(
  take slots: Slots,
  short_shared_end: Size,
  full_window: Window,
  edit scratch: Scratch,
) -> History {
  proved require scratch.is_clean()
  claim scratch.is_clean()

  size = slots.items.size
  window = min(full_window, size)
  (accesses, gaps, firsts) = Codes.new(slots, short_shared_end, window, edit scratch)
  own_changes = blocks_of(gaps.own_enters.words, gaps.own_leaves.words)
  History {
    window,
    own_firsts: Marks.new(firsts.own, accesses),
    shared_firsts: Marks.new(firsts.shared, accesses),
    own_count: firsts.own.count(),
    shared_count: firsts.shared.count(),
    own_sizes: stretches_of(own_changes),
    own_changes,
    shared_enters: Marks.new(gaps.shared_enters, accesses),
    shared_leaves: Marks.new(gaps.shared_lapses, accesses),
    accesses,
  }
}

fn blocks_of(enters: [u64], leaves: [u64]) -> List<Block> {
  var blocks = List<Block>(), size = 0, count = 2
  for at, word in enters { count += Int((word | leaves[at]) != 0) }
  blocks.reserve_exact(count)
  for at, word in enters {
    if at > 0 and (word | leaves[at]) == 0 { continue }
    blocks.push(Block { start: 64 * at, enters: word, leaves: leaves[at], size_before: u32(size) })
    size += word.count_ones() - leaves[at].count_ones()
  }

  blocks.push(Block { start: nowhere, enters: 0, leaves: 0, size_before: u32(size) })
  blocks
}

// A stretch begins at a change, and takes in those that come soon after. So where changes are rare,
// it gives the exact size. A larger set can do with looser bounds.
fn stretches_of(blocks: [Block]) -> List<Stretch> {
  var stretches = List<Stretch>(), size = 0, least = 0, most = 0, soon = 0
  for block in blocks {
    var changes = block.enters | block.leaves
    while changes != 0 {
      k = masks.first_set_bit(changes)
      size += Int((block.enters >> k) & 1) - Int((block.leaves >> k) & 1)
      if block.start + k >= soon {
        stretches.push(Stretch { end: block.start + k, least: u32(least), most: u32(most) })
        (least, most, soon) = (size, size, block.start + k + (size / 16).clamp(64, 512))
      }

      (least, most) = (min(least, size), max(most, size))
      changes = masks.clear_first_set_bit(changes)
    }
  }

  stretches.push(Stretch { end: nowhere, least: u32(least), most: u32(most) })
  stretches.shrink_to_fit()
  stretches
}
