import ./fixtures { workload_of }

fn fit(text: Str, frames: Int, allowed_loss: Percent = 25) -> Int {
  server = Server { frames, read_ticks: 10, quantum: 2, window: 20 }
  workers_that_fit(trials(workload_of(text, server.window), server), allowed_loss)
}

// Returns five workers that each loop over these pages.
fn loopers(pages: Str) -> Text {
  List.filled_by(5, worker => "w{worker}:{" {pages} ~30".repeat(40)}").join("\n")
}

test "with no loss allowed, as many workers fit as have room for their loops" {
  frames = each(1..=16)
  expect fit(loopers("1 2 3"), frames, 0) == frames / 3
}

test "more workers fit when they share pages" { expect fit(loopers("s1 s2 3"), 6, 0) == 4 }

test "first reads and pauses aren't thrashing, however little work gets done" {
  expect fit("a: 1 2 3 4 5 6\nb: ~9000 1 2 3", 1, 0) == 2
}

test "a loss of exactly the allowed share still fits" {
  // With one frame, the last of the four accesses is late.
  expect fit("a: 1 2 2 ~7 1", 1, 25) == 1
  expect fit("a: 1 2 2 ~7 1", 1, 24) == 0
}

test "the first number that thrashes decides, even if a later worker hides it" {
  expect fit("a:{" 1 2".repeat(20)}\nb: ~90000 1", 1) == 0
}
