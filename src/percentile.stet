// Percentiles of a worker's request times.

pub type Percentile = Int where 1 <= it <= 100

// At least this percentage of the times don't exceed the limit.
pub spec fn are_within(times: [Int], percent: Int, limit: Int) -> Bool {
  100 * times.count(time => time <= limit) >= percent * times.size
}

pub type SortedTimes { pub readonly times: List<Int> }
  claim @times.is_sorted() and not @times.is_empty()

pub fn SortedTimes.new(times: [Int]) -> SortedTimes {
  require not times.is_empty()
  claim every percent: Int, limit: Int {
    are_within(result.times, percent, limit) == are_within(times, percent, limit)
  }

  SortedTimes { times: times.sorted() }
}

// Returns the least time that at least this percentage of them don't exceed.
pub fn SortedTimes.percentile(self, percent: Percentile) -> Int {
  claim every limit: Int { are_within(@times, percent, limit) == (result <= limit) }

  rank = (percent * @times.size).ceil_div(100)
  prove every limit: Int {
    (@times.count(time => time <= limit) >= rank) == (@times[rank - 1] <= limit)
  } by {
    counts_up_to(@times, rank - 1, limit)
  }

  @times[rank - 1]
}

pub fn SortedTimes.slowest(self) -> Int { @percentile(100) }

// Every time before this one is at most as long, and every one after it at least as long.
proof fn counts_up_to(times: [Int], at: Int, limit: Int) {
  require times.is_sorted(), 0 <= at < times.size
  claim (times.count(time => time <= limit) > at) == (times[at] <= limit)
}
