// Makes up traces of a ticket seller's workers, for someone who has none yet.
//
// A worker serves one request after another, and pauses for the customer between them. A request
// uses the shared code, one section of the shared seat map, and a stretch of the worker's own heap.
// That stretch creeps along, so a worker uses more pages in all than it needs at any one time.
import random

const code_pages = 40
const sections = 8
const section_pages = 6

// Calls `add` with each line of one worker's trace. Its steps depend only on the seed and its
// number.
pub fn write_worker<E>(number: Int, accesses: Int, seed: Int, add: fn([u8]) fails E) {
  var rng = random.stream(seed, number), left = accesses, heap_start = 0, line = ""
  heap_pages = rng.between(45, 75)
  while left > 0 {
    request_size = min(rng.between(200, 600), left)
    section_start = code_pages + section_pages * rng.below(sections)
    line.clear()
    line.add("web-{number}: ~{rng.between(500, 4500)}")
    for _ in 0..request_size {
      match rng.below(10) {
        0..=2 => line.add(" s{rng.below(code_pages)}")
        3 => line.add(" s{section_start + rng.below(section_pages)}")
        else => line.add(" {heap_start + rng.below(heap_pages)}")
      }
    }

    line.push('\n')
    add(line)
    left -= request_size
    if rng.below(4) == 0 { heap_start += 1 }
  }
}
