// The share of some work that's left undone for lack of frames. It's kept as a fraction, so that
// it's compared and rounded exactly.
import ./rounded { Rounded }

pub type Percent = Int where 0 <= it <= 99

// The accesses that were made with the real frames, and with unlimited ones.
pub data Loss { real: Int, ideal: Int } where ideal > 0

pub spec fn Loss.is_within(self, allowed: Int) -> Bool {
  100 * (@ideal - @real) <= allowed * @ideal
}

pub spec fn Loss.is_at_most(self, other: Loss) -> Bool {
  (@ideal - @real) * other.ideal <= (other.ideal - other.real) * @ideal
}

proof fn lesser_is_within(lesser: Loss, greater: Loss, allowed: Int) {
  claim if lesser.is_at_most(greater) and greater.is_within(allowed) { lesser.is_within(allowed) }
}

// Returns a number that's positive if this loss is the greater, and 0 if they're equal.
fn Loss.compare(self, other: Loss) -> i128 { i128(@ideal) * other.real - i128(other.ideal) * @real }

// Returns the position of the greatest loss. `wins_tie` is given the positions of two equal ones,
// and says whether the first is to be preferred.
pub fn find_greatest(all: [Loss], wins_tie: fn(Size, Size) -> Bool) -> Size {
  require not all.is_empty()
  claim result < all.size and every loss in all { loss.is_at_most(all[result]) }
  claim every allowed: Percent {
    if all[result].is_within(allowed) {
      every loss in all { loss.is_within(allowed) }
    }
  }

  var greatest: Size = 0
  for at, loss in all {
    invariant greatest < all.size
      and every earlier in all[..at] { earlier.is_at_most(all[greatest]) }

    extra = loss.compare(all[greatest])
    if extra > 0 or (extra == 0 and wins_tie(at, greatest)) { greatest = at }
  }

  // The prover finds this by itself, but slowly.
  prove every allowed: Percent {
    every loss in all {
      not all[greatest].is_within(allowed) or loss.is_within(allowed)
    }
  } by {
    lesser_is_within(loss, all[greatest], allowed)
  }

  greatest
}

pub fn Loss.is_over(self, allowed: Percent) -> Bool {
  100 * i128(@real) < (100 - i128(allowed)) * i128(@ideal)
}

// Returns it as a percentage with one decimal, or the fewest more that leave it over what's
// allowed. A half goes up.
pub fn Loss.rounded(self, allowed: Percent) -> Rounded {
  require @is_over(allowed)

  // It reads as over what's allowed, and is within half a unit of the exact loss.
  claim result.units > allowed * result.scale
  claim -@ideal < 2 * (result.units * @ideal - 100 * (@ideal - @real) * result.scale) <= @ideal

  undone = 100 * (i128(@ideal) - @real)
  var scale = i128(10)
  loop {
    units = undone.mul_div(scale, @ideal, :half_up) else panic("19 decimals are enough")
    if units > allowed * scale { return Rounded { units, scale } }
    scale *= 10
  }
}
