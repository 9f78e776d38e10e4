// The values that are too wide for their accesses' codes. They're added from the trace's end, a
// block at a time, and one is found without a search.
import ./bits { count_below, ones_below }
import ./slots { block_size }

const section_blocks = 4

// `wide_from` counts the wide values in some blocks and all later ones, and `skips` those that come
// before each of the blocks.
data Section { wide_from: Size = 0, skips: [u8; section_blocks] = [0; section_blocks] }

pub type Wide {
  values: List<Int> = [],  // From the last access to the first.
  sections: List<Section> = [],
  block_count: Size,
  pub readonly done: Size,  // The first block that's finished.
  done_count: Size = 0,     // How many values are in those blocks.

  // Each access's wide value or else a negative number, and the first access that's been dealt
  // with.
  pub readonly expected: ProofOnly<List<Int>>,
  pub readonly from: ProofOnly<Int>,
}
  claim @expected.size == @block_count * block_size and @done <= @block_count
  claim max(@done - 1, 0) * block_size <= @from <= @done * block_size
  claim @sections.is_empty() or not @values.is_empty()
  claim @values.size == count_from(@expected, @from)
  claim @done_count == count_from(@expected, @done * block_size)
  claim every at in @from..@expected.size {
    @expected[at] < 0 or @values.get(count_from(@expected, at + 1)) == @expected[at]
  }
  claim every block in @done..@block_count {
    is_indexed(@sections, block, count_from(@expected, block * block_size))
  }
  claim every at, section in @sections {
    every k in 0..section_blocks { at * section_blocks + k > @done or section.skips[k] == 0 }
  }

spec fn count_from(expected: [Int], from: Int) -> Int {
  decreases expected.size - from
  claim result >= 0

  if 0 <= from < expected.size {
    Int(expected[from] >= 0) + count_from(expected, from + 1)
  } else {
    0
  }
}

spec fn is_indexed(sections: [Section], block: Int, count: Int) -> Bool {
  require block >= 0

  section = sections.get(block / section_blocks) else Section {}
  section.wide_from - section.skips[block % section_blocks] == count
}

pub fn Wide.new(block_count: Size, expected: ProofOnly<List<Int>>) -> Wide {
  proved require expected.size == block_count * block_size
  claim result.expected == expected and result.done == block_count and result.from == expected.size

  Wide { block_count, done: block_count, expected, from: proof_only(block_count * block_size) }
}

pub inline fn Wide.add(edit self, value: Int, at: ProofOnly<Int>) {
  proved require max(@done - 1, 0) * block_size <= at < @from, value >= 0, @expected[at] == value
  proved require every other in at + 1..@from { @expected[other] < 0 }
  claim @from == at and @done == old @done and @expected == old @expected

  @values.push(value)
  @from = at
}

pub inline fn Wide.finish_block(edit self) {
  proved require @done >= 1, every at in (@done - 1) * block_size..@from { @expected[at] < 0 }
  claim @done == old @done - 1 and @from == @done * block_size and @expected == old @expected

  @done -= 1
  @from = proof_only(@done * block_size)
  added = @values.size - replace(edit @done_count, @values.size)

  if @values.is_empty() { return }

  @sections.grow_to(@block_count.ceil_div(section_blocks), Section {})
  @sections[@done / section_blocks].add_block(@done % section_blocks, added, @values.size)
}

inline fn Section.add_block(edit self, place: Size, added: Int, count: Size) {
  claim @wide_from == count
  claim every k in 0..section_blocks {
    @skips[k] == (old @skips)[k] + if k > place { added } else { 0 }
  }

  @wide_from = count
  for k in 0..section_blocks {
    if k > place { @skips[k] += u8(added) }
  }
}

// `wides` has a bit for each access in this one's block that has a wide value.
pub inline fn Wide.value(self, position: Size, wides: u64) -> Int {
  spec start = position / block_size * block_size
  spec is_asked_right = @done == 0
    and position < @expected.size
    and @expected[position] >= 0
    and every k in 0..block_size { has_bit(wides, k) == (@expected[start + k] >= 0) }
  claim if is_asked_right { result == @expected[position] }

  block = position / block_size
  earlier = count_below(wides, position % block_size)
  proof if is_asked_right {
    counts_by_bits(@expected, start, wides, position % block_size)
  }

  section = @sections[block / section_blocks]
  @values[section.wide_from - 1 - section.skips[block % section_blocks] - earlier]
}

proof fn counts_by_bits(expected: [Int], start: Int, wides: u64, count: Int) {
  require 0 <= start <= expected.size - block_size, 0 <= count < block_size
  require every k in 0..block_size { has_bit(wides, k) == (expected[start + k] >= 0) }
  claim ones_below(wides, count)
    == count_from(expected, start) - count_from(expected, start + count)
}
