// Runs the disk until it's quiet, and lists when each page came and who was woken.
fn arrivals(edit disk: Disk) -> List<Text> {
  var seen = List<Text>(), now = 0
  while disk.is_busy() {
    now += 1
    if disk.work(1) is some(page) {
      var woken = List<WorkerId>()
      while disk.take_waiter() is some(worker) { woken.push(worker) }
      seen.push("page {page} at {now} for {woken}")
    }
  }

  seen
}

test "reads take turns, and workers that want the same page share one" {
  var disk = Disk.new(3, 9, 4)
  for worker, page in [u32(8), 2, 8, 8] { disk.request(page, worker) }
  expect arrivals(edit disk) == ["page 8 at 3 for [0, 2, 3]", "page 2 at 6 for [1]"]

  disk.request(8, 2)
  expect arrivals(edit disk) == ["page 8 at 3 for [2]"]
  expect disk.read_count == 3
}

test "a quiet disk can't save up time for a later read" {
  var disk = Disk.new(3, 1, 1)
  expect disk.work(100) is none
  disk.request(0, 0)
  expect arrivals(edit disk) == ["page 0 at 3 for [0]"]
}
