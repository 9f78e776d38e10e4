test "reads take turns" {
  var disk = Disk.new(3)
  expect [disk.request(0), disk.request(1), disk.request(6)] == [3, 6, 9]
  expect [disk.reads_done(6), disk.reads_done(8), disk.reads_done(9)] == [2, 2, 3]
  expect [disk.tick_exceeding(2), disk.tick_exceeding(3)] == [9, end_of_time]
}

test "a quiet disk can't save up time for a later read" {
  var disk = Disk.new(3)
  expect disk.request(100) == 103
}

test "a read that would outlast the clock keeps the disk busy, and never finishes" {
  var disk = Disk.new(end_of_time - 5)
  expect [disk.request(0), disk.request(0)] == [end_of_time - 5, end_of_time]
  expect disk.busy_until == end_of_time and disk.reads_done(end_of_time) == 1
}
