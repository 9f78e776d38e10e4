// A bit for each of a worker's accesses.

pub data Bits { words: List<u64> }

pub spec fn Bits.has(self, at: Int) -> Bool {
  0 <= at < 64 * @words.size and has_bit(@words[at / 64], at % 64)
}

pub fn Bits.new(size: Size) -> Bits {
  claim result.words.size == size.ceil_div(64)
  claim every at: Int { not result.has(at) }

  Bits { words: List.filled(size.ceil_div(64), u64(0)) }
}

pub inline fn Bits.add(edit self, at: Int) {
  claim @words.size == old @words.size and 0 <= at < 64 * @words.size
  claim every other: Int { @has(other) == (other == at or (old self).has(other)) }

  place = Size(at)
  @words[place / 64] |= u64(1) << (place % 64)
}

pub spec fn Bits.count_before(self, end: Int) -> Int {
  if end <= 0 { 0 } else { @count_before(end - 1) + Int(@has(end - 1)) }
}

pub fn Bits.count(self) -> Size {
  claim result == @count_before(64 * @words.size)

  var count = 0
  for at, word in @words {
    invariant count == @count_before(64 * at)

    proof { counts_word(self, at, 64) }

    count += word.count_ones()
  }

  count
}

// Clears the highest bit that's set, and returns its place.
pub inline fn take_last_bit(edit word: u64) -> Int {
  require word != 0
  claim has_bit(old word, result) and every k in result + 1..64 { not has_bit(old word, k) }
  claim every k in 0..64 { has_bit(word, k) == (has_bit(old word, k) and k != result) }

  k = word.bit_width() - 1
  word ^= u64(1) << k
  k
}

// How many of a word's lowest `count` bits are set.
pub spec fn ones_below(word: u64, count: Int) -> Int {
  if count <= 0 { 0 } else { ones_below(word, count - 1) + Int(has_bit(word, count - 1)) }
}

// Returns a word whose lowest `count` bits are set. The count may be over 64.
pub inline fn bits_below(count: Int) -> u64 {
  claim if count >= 0 {
    result == if count >= 64 { u64.max_value() } else { (u64(1) << count) - 1 }
  }

  claim if count >= 0 {
    every k in 0..64 { has_bit(result, k) == (k < count) }
  }

  ((u64(1) << (count & 63)) - 1) | (0 -% u64(count >= 64))
}

pub inline fn count_below(word: u64, count: Int) -> Int {
  claim if count >= 0 { result == ones_below(word, min(count, 64)) }

  proof if 0 <= count < 64 { counts_low_ones(word, count) } else { counts_all_ones(word) }
  (word & bits_below(count)).count_ones()
}

proof fn counts_low_ones(word: u64, count: Int) {
  require 0 <= count < 64
  decreases count
  claim (word & ((u64(1) << count) - 1)).count_ones() == ones_below(word, count)

  if count > 0 {
    counts_low_ones(word, count - 1)
    counts_one_more(word, count - 1)
  }
}

proof fn counts_one_more(word: u64, k: Int) {
  require 0 <= k < 63
  claim (word & ((u64(1) << (k + 1)) - 1)).count_ones()
    == (word & ((u64(1) << k) - 1)).count_ones() + Int(has_bit(word, k))
}

pub proof fn counts_all_ones(word: u64) { claim word.count_ones() == ones_below(word, 64) }

proof fn counts_word(all: Bits, at: Int, count: Int) {
  require 0 <= at < all.words.size, 0 <= count <= 64
  decreases count
  claim all.count_before(64 * at + count)
    == all.count_before(64 * at) + ones_below(all.words[at], count)

  if count > 0 { counts_word(all, at, count - 1) }
}
