test "a percentile is one of the times, and is never rounded down" {
  times = SortedTimes.new([13, 2, 6, 1])
  expect [1, 25, 26, 50, 51, 75, 76, 100].map(percent => times.percentile(percent))
    == [1, 1, 2, 2, 6, 6, 13, 13]
}

test "p99 hides one slow request in 100, but not one in 99" {
  expect SortedTimes.new(List.filled(99, 5) + [900]).percentile(99) == 5
  expect SortedTimes.new(List.filled(98, 5) + [900]).percentile(99) == 900
}

test "a percentile is the least time that enough don't exceed" (first: u8, others: List<u8>) {
  times = [Int(first)] + others.map(time => Int(time))
  sorted = SortedTimes.new(times)
  expect sorted.slowest() == times.max()
  for percent in 1..=100 {
    var least = 0
    while 100 * times.count(time => time <= least) < percent * times.size { least += 1 }
    expect sorted.percentile(percent) == least
  }
}
