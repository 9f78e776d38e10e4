// Made-up traces and servers that several modules' tests share.
import random
import ./fixtures { checked_server }
import ./machine { Server }

// Makes up as many as four workers. Each has one access, and then fewer than `step_limit` accesses
// and pauses, whose numbers are below `number_limit`.
pub fn any_short_traces(edit rng: random.Rng, step_limit: Int, number_limit: Int) -> Text {
  var text = ""
  for worker in 0..rng.between(1, 4) {
    text.add("\nw{worker}: 0")
    for _ in 0..rng.below(step_limit) {
      text.add(" {["", "", "s", "~"][rng.below(4)]}{rng.below(number_limit)}")
    }
  }

  text
}

// Returns a number from 1 to `most`, which is as likely to have few digits as many.
fn any_size(edit rng: random.Rng, most: Int) -> Int {
  1 + rng.below(max(most >> rng.below(u64(most).bit_width()), 1))
}

// Makes up workers whose pages drift along, and a server whose frames they may or may not fit.
pub fn any_drifting_case(seed: Int, most_workers: Int, most_accesses: Int) -> (Text, Server) {
  var rng = random.new(seed), text = ""
  workers = any_size(edit rng, most_workers)
  (pages, shared_pages) = (any_size(edit rng, 200), any_size(edit rng, 100))
  for worker in 0..workers {
    (shared_tenths, drift) = (rng.below(11), any_size(edit rng, 1000))
    (request, pause) = (any_size(edit rng, 1000), any_size(edit rng, 5000))
    text.add("\nw{worker}:")
    for at in 0..1 + rng.below(most_accesses) {
      if rng.below(request) == 0 { text.add(" ~{rng.below(pause)}") }
      if rng.below(10) < shared_tenths {
        text.add(" s{any_size(edit rng, shared_pages)}")
      } else {
        text.add(" {at / drift + rng.below(pages)}")
      }
    }
  }

  server = checked_server(
    frames: any_size(edit rng, 2 * (workers * pages + shared_pages)) + rng.below(2) * pages,
    read_ticks: any_size(edit rng, 200),
    quantum: any_size(edit rng, 2000),
    window: any_size(edit rng, most_accesses),
  )

  (text, server)
}

// The same, with swaps that come after anything from a tick to many reads.
pub fn any_drifting_case_with_swaps(
  seed: Int,
  most_workers: Int,
  most_accesses: Int,
) -> (Text, Server) {
  var rng = random.new(seed)
  (text, server) = any_drifting_case(rng.below(1 << 60), most_workers, most_accesses)
  (text, Server { ..server, swap_after: any_size(edit rng, 20_000) })
}
