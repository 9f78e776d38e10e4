// All that a replay needs to know of one worker's accesses, worked out once for every replay.
//
// A working set is the pages among a worker's last `window` accesses, so it depends on nothing but
// how far the worker has got. A page leaves it `window` accesses after a use that has no other
// within that distance, and enters at the next use. Nothing is searched, so an access costs the
// same for any window.
import masks
import ./bits { Bits, counts_all_ones, ones_below }
import ./codes { Codes, nowhere }
import ./gaps { Scratch, is_trace }
import ./marks { Marks, are_marks_of, marked_pages, tally }
import ./slots { Slots, decoded, page_of }
import ./working_set { Uses, sizes_slide, starts_empty }

pub type Window = Int where it >= 1

// The 64 accesses from `start`, with a bit for each at which an own page enters or leaves.
pub data Block { start: Size, enters: u64, leaves: u64, size_before: u32 }

// After each access from the end of the stretch before until `end`, the set has from `least` to
// `most` own pages.
pub data Stretch { end: Int, least: u32, most: u32 }

pub type History {
  pub readonly accesses: Codes,
  pub readonly window: Size,  // At most the number of accesses, since a longer one acts the same.
  pub readonly own_firsts: Marks,  // The first use of each page.
  pub readonly shared_firsts: Marks,
  pub readonly own_count: Size,
  pub readonly shared_count: Size,

  // The first block, those with changes, and one that's never reached.
  pub readonly own_changes: List<Block>,
  pub readonly own_sizes: List<Stretch>,
  pub readonly shared_enters: Marks,
  pub readonly shared_leaves: Marks,  // The uses that a page leaves `window` accesses after.
  pub readonly uses: ProofOnly<Uses>,
}
  claim is_trace(@uses) and @uses.pages == @accesses.pages and @uses.window == @window
  claim @own_count == @uses.whole().own_size(@accesses.size)
  claim have_all_changes(@own_changes, @uses)
  claim are_true_bounds(@own_sizes, @uses) and not @own_sizes.is_empty()
  claim are_entering(@shared_firsts.pages, @uses.whole())
    and are_marks_of(@shared_firsts.pages, @accesses.pages)
  claim are_entering(@shared_enters.pages, @uses)
    and are_marks_of(@shared_enters.pages, @accesses.pages)
  claim are_lapsing(@shared_leaves.pages, @uses)
    and are_marks_of(@shared_leaves.pages, @accesses.pages)

pub spec fn are_entering(marked: [Int], uses: Uses) -> Bool {
  opaque
  marked.size == uses.pages.size and every at, page in marked {
    page == if uses.shared_enters(at) { uses.pages[at] / 2 } else { -1 }
  }
}

pub spec fn are_lapsing(marked: [Int], uses: Uses) -> Bool {
  opaque
  marked.size == uses.pages.size and every at, page in marked {
    page == if uses.shared_lapses(at) { uses.pages[at] / 2 } else { -1 }
  }
}

pub spec fn have_all_changes(blocks: [Block], uses: Uses) -> Bool {
  opaque
  blocks.size >= 2
    and blocks[0].start == 0
    and blocks[blocks.size - 1].start == nowhere
    and are_in_step(blocks, uses)
}

spec fn are_in_step(blocks: [Block], uses: Uses) -> Bool {
  (every block in blocks { block.is_true_of(uses) })
    and every at in 1..blocks.size { blocks[at].follows(blocks[at - 1], uses) }
}

pub spec fn Block.is_true_of(self, uses: Uses) -> Bool {
  opaque
  @size_before == uses.own_size(@start) and every at in @start..@start + 64 {
    has_bit(@enters, at - @start) == uses.own_enters(at)
      and has_bit(@leaves, at - @start) == uses.own_leaves(at)
  }
}

pub spec fn Block.follows(self, last: Block, uses: Uses) -> Bool {
  last.start + 64 <= @start and keeps_own_pages(uses, last.start + 64, @start)
}

// Whether no own page enters or leaves at these accesses.
pub spec fn keeps_own_pages(uses: Uses, start: Int, end: Int) -> Bool {
  every at in start..end { not uses.own_enters(at) and not uses.own_leaves(at) }
}

// Whether the set has from `least` to `most` own pages at each position from `first` to `last`.
pub spec fn stays_within(uses: Uses, first: Int, last: Int, least: Int, most: Int) -> Bool {
  every position in first..last + 1 { least <= uses.own_size(position) <= most }
}

pub spec fn start_of(stretches: [Stretch], at: Int) -> Int { stretches.get(at - 1)?.end else -1 }

pub spec fn are_true_bounds(stretches: [Stretch], uses: Uses) -> Bool {
  opaque
  every at, stretch in stretches {
    -1 <= start_of(stretches, at) < stretch.end
      and stays_within(uses, start_of(stretches, at) + 1, stretch.end, stretch.least, stretch.most)
  }
}

pub fn History.new(
  take slots: Slots,
  short_shared_end: Size,
  full_window: Window,
  edit scratch: Scratch,
) -> History {
  proved require scratch.is_clean()
  claim scratch.is_clean()
  claim result.uses.pages
    == decoded(old slots.items, old slots.wide).map(slot => page_of(slot, short_shared_end))
  claim result.uses.window == min(full_window, result.uses.pages.size)

  size = slots.items.size
  window = min(full_window, size)
  (accesses, gaps, firsts) = Codes.new(slots, short_shared_end, window, edit scratch)
  spec uses = Uses { pages: accesses.pages, window }
  own_changes = blocks_of(gaps.own_enters, gaps.own_leaves, proof_only(uses))
  proof counts_own_pages(firsts.own, uses.whole())
  proof {
    marks_its_trace(firsts.shared, uses.pages)
    marks_its_trace(gaps.shared_enters, uses.pages)
    marks_its_trace(gaps.shared_lapses, uses.pages)
  }

  History {
    window,
    own_firsts: Marks.new(firsts.own, accesses),
    shared_firsts: Marks.new(firsts.shared, accesses),
    own_count: firsts.own.count(),
    shared_count: firsts.shared.count(),
    own_sizes: stretches_of(own_changes, proof_only(uses)),
    own_changes,
    shared_enters: Marks.new(gaps.shared_enters, accesses),
    shared_leaves: Marks.new(gaps.shared_lapses, accesses),
    accesses,
    uses: proof_only(uses),
  }
}

fn blocks_of(enters: Bits, leaves: Bits, uses: ProofOnly<Uses>) -> List<Block> {
  proved require is_trace(uses), enters.words.size == uses.pages.size.ceil_div(64)
  proved require every at: Int {
    enters.has(at) == uses.own_enters(at) and leaves.has(at) == uses.own_leaves(at)
  }

  claim have_all_changes(result, uses)

  var blocks = List<Block>(), size = 0, count = 2
  for at, word in enters.words { count += Int((word | leaves.words[at]) != 0) }
  blocks.reserve_exact(count)
  for at, word in enters.words {
    invariant size == uses.own_size(64 * at)
      and are_in_step(blocks, uses)
      and blocks.is_empty() == (at == 0)
    invariant if blocks.last() is some(last) {
      blocks[0].start == 0
        and last.start + 64 <= 64 * at
        and keeps_own_pages(uses, last.start + 64, 64 * at)
    }

    block = Block { start: 64 * at, enters: word, leaves: leaves.words[at], size_before: u32(size) }

    proof {
      counts_changes(block, uses, 64)
      counts_all_ones(word)
      counts_all_ones(block.leaves)
    }

    prove if (word | block.leaves) == 0 {
      word == 0 and block.leaves == 0 and keeps_own_pages(uses, 64 * at, 64 * at + 64)
    }

    if at > 0 and (word | block.leaves) == 0 { continue }
    blocks.push(block)
    size += word.count_ones() - block.leaves.count_ones()
  }

  blocks.push(Block { start: nowhere, enters: 0, leaves: 0, size_before: u32(size) })
  blocks
}

// A stretch begins at a change, and takes in those that come soon after. So where changes are rare,
// it gives the exact size. A larger set can do with looser bounds.
fn stretches_of(blocks: [Block], uses: ProofOnly<Uses>) -> List<Stretch> {
  proved require is_trace(uses), have_all_changes(blocks, uses)
  claim are_true_bounds(result, uses) and not result.is_empty()

  var stretches = List<Stretch>(), size = 0, least = 0, most = 0, soon = 0
  spec var made = 0
  proof starts_empty(uses)
  for _at, block in blocks {
    spec seen = blocks.get(_at)?.start else nowhere + 64

    invariant -1 <= start_of(stretches, stretches.size) < made <= min(seen, uses.pages.size)
    invariant keeps_own_pages(uses, made, seen)

    prove block.is_true_of(uses)
    var changes = block.enters | block.leaves
    while changes != 0 {
      invariant are_true_bounds(stretches, uses) and size == uses.own_size(made)
      invariant -1
        <= start_of(stretches, stretches.size)
        < made
        <= min(block.start + 64, uses.pages.size)
      invariant stays_within(uses, start_of(stretches, stretches.size) + 1, made, least, most)
      invariant every at in block.start..block.start + 64 {
        has_bit(changes, at - block.start)
          == (at >= made and (uses.own_enters(at) or uses.own_leaves(at)))
      }

      k = masks.first_set_bit(changes)
      prove made <= block.start + k
        and (uses.own_enters(block.start + k) or uses.own_leaves(block.start + k))
      proof {
        keeps_own_size(uses, made, block.start + k)
        sizes_slide(uses, block.start + k)
      }

      prove stays_within(
        uses,
        start_of(stretches, stretches.size) + 1,
        block.start + k,
        least,
        most,
      )
      spec made = block.start + k + 1
      size += Int((block.enters >> k) & 1) - Int((block.leaves >> k) & 1)
      if block.start + k >= soon {
        stretches.push(Stretch { end: block.start + k, least: u32(least), most: u32(most) })
        (least, most, soon) = (size, size, block.start + k + (size / 16).clamp(64, 512))
      }

      (least, most) = (min(least, size), max(most, size))
      changes = masks.clear_first_set_bit(changes)
    }
  }

  proof keeps_own_size(uses, made, nowhere)
  stretches.push(Stretch { end: nowhere, least: u32(least), most: u32(most) })
  stretches.shrink_to_fit()
  stretches
}

pub proof fn keeps_own_size(uses: Uses, start: Int, end: Int) {
  require uses.is_valid(), start >= 0, keeps_own_pages(uses, start, end)
  decreases end - start
  claim every position in start..end + 1 { uses.own_size(position) == uses.own_size(start) }

  if start < end {
    keeps_own_size(uses, start, end - 1)
    sizes_slide(uses, end - 1)
  }
}

pub proof fn counts_changes(block: Block, uses: Uses, count: Int) {
  require uses.is_valid(), block.is_true_of(uses), 0 <= count <= 64
  decreases count
  claim uses.own_size(block.start + count)
    == block.size_before + ones_below(block.enters, count) - ones_below(block.leaves, count)

  if count > 0 {
    counts_changes(block, uses, count - 1)
    sizes_slide(uses, block.start + count - 1)
  }
}

proof fn marks_its_trace(marked: Bits, pages: [Int]) {
  claim are_marks_of(marked_pages(marked, pages), pages)
}

proof fn counts_own_pages(firsts: Bits, whole: Uses) {
  require is_trace(whole), whole.window == whole.pages.size
  require every at: Int { firsts.has(at) == whole.own_enters(at) }
  claim firsts.count_before(64 * firsts.words.size) == whole.own_size(whole.pages.size)

  end = 64 * firsts.words.size
  counts_own_firsts(firsts, whole, end)
  keeps_own_size(whole, end, whole.pages.size)
}

proof fn counts_own_firsts(firsts: Bits, whole: Uses, end: Int) {
  require is_trace(whole), whole.window == whole.pages.size, end >= 0
  require every at in 0..end { firsts.has(at) == whole.own_enters(at) }
  decreases end
  claim firsts.count_before(end) == whole.own_size(end)

  if end > 0 {
    counts_own_firsts(firsts, whole, end - 1)
    sizes_slide(whole, end - 1)
  }
}

// A shared page is in the set exactly if it has entered once more than it has left.
pub proof fn marks_give_set(enters: [Int], lapses: [Int], uses: Uses, position: Int, page: Int) {
  require uses.is_valid(),
    are_entering(enters, uses),
    position <= uses.window or are_lapsing(lapses, uses)
  require position >= 0, page >= 0
  decreases position
  claim Int(uses.holds_shared(position, page))
    == tally(enters, position, page) - tally(lapses, position - uses.window, page)

  if position > 0 { marks_give_set(enters, lapses, uses, position - 1, page) }
}
