// Checks that tracking takes constant time per access. In a test, the processor's time is counted
// in calls and loop passes, so these come out the same on any machine.
import tasks
import ./fixtures { workload_of }
import ./machine { Server }

const accesses = 40_000

// Reads and replays the traces, and stops the test if that takes over `limit` for each access.
fn suspensions_within(
  limit: Duration,
  text: Str,
  frames: Int,
  window: Int,
  quantum: Int,
  swap_after: Int? = none,
) -> Int {
  server = Server { frames, read_ticks: 1, quantum, window, swap_after, is_checked: false }
  tasks.isolated(limits: tasks.Limits { cpu: :total(limit * accesses) }, () => {
    workload = workload_of(text, window)
    machine.replay(workload, workload.traces.size, server, :controlled, none, _ => {}).suspensions
  })
}

// The workers go round a loop of twice the window, half of it shared, and only some of them fit.
// Every case takes under 3us an access.
test "an access takes no more work with a large window, a long quantum or many workers" {
  (workers, window) = each((4, 4), (4, 4000), (1000, 4))
  var text = ""
  for worker in 0..workers {
    text.add("\nw{worker}:")
    for at in 0..accesses / workers / 2 { text.add(" {at % window} s{at % window}") }
  }

  frames = (workers / 2 + 1) * window / 2 + 1
  expect suspensions_within(4us, text, frames, window, each(100, 100_000)) >= workers / 2
}

// This is the worst case, since each access looks as far ahead as it may, and takes that back.
test "an access takes no more work with a long quantum when every access calls for a move" {
  (first, second) = each(("s1", "s2"), ("1", "2"))
  flips = " {first} {first} {second} {second}".repeat(accesses / 4)

  // Bounds aren't tried on a run that takes in the last access, so a pause comes before that.
  text = "a: ~1000{flips} ~1 {second}\nb: 1 2 ~1000000000 1"
  expect suspensions_within(10us, text, 3, 2, each(100, 100_000)) == accesses / 2 - 1
}

// big is swapped in during its pause, and other can't join it. So while the small workers run, a
// swap is overdue all the time.
test "an access takes no more work with many workers while a swap has to wait" {
  workers = each(4, 1000)
  var text = "first: ~100 1 ~1000000000 1"
  for worker in 0..workers {
    text.add("\nw{worker}: ~1000{" s1".repeat(accesses / workers)}")
  }

  text.add("\nother: ~50 1 2 ~1000000000 1\nbig: 1 2 ~1000000000 1")
  expect suspensions_within(4us, text, 3, 2, each(1, 100), swap_after: 200) == 4
}
