// Percentiles of a worker's request times.

pub type Percentile = Int where 1 <= it <= 100

pub type SortedTimes { times: List<Int> }

pub fn SortedTimes.new(times: [Int]) -> SortedTimes {
  require not times.is_empty()

  SortedTimes { times: times.sorted() }
}

// Returns the least time that at least this percentage of them don't exceed.
pub fn SortedTimes.percentile(self, percent: Percentile) -> Int {
  @times[(percent * @times.size).ceil_div(100) - 1]
}

pub fn SortedTimes.slowest(self) -> Int { @percentile(100) }
