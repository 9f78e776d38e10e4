// The one paging disk, which reads a page at a time, in the order that they were asked for. Every
// read takes as long, so its end is known as it's asked for, and there's no queue to keep.

pub type ReadTicks = Int where it >= 1

// No replay goes on after this tick.
pub const end_of_time = Int.max_value()

// A read that would end too late for the clock is left out of `read_count` and `last_end`.
pub type Disk {
  read_ticks: ReadTicks,
  pub readonly read_count: Int = 0,  // Of those that have been asked for.
  last_end: Int = 0,
  pub readonly busy_until: Int = 0,
}

pub fn Disk.new(read_ticks: ReadTicks) -> Disk { Disk { read_ticks } }

// Asks for a page, and returns the tick that it'll arrive.
pub inline fn Disk.request(edit self, now: Int) -> Int {
  @busy_until = max(now, @busy_until).checked_add(@read_ticks) else {
    @busy_until = end_of_time
    return end_of_time
  }

  @read_count += 1
  @last_end = @busy_until
  @last_end
}

// Returns how many reads have finished.
pub fn Disk.reads_done(self, now: Int) -> Int {
  @read_count - max(@last_end - now, 0).ceil_div(@read_ticks)
}

// Returns when more than `count` reads will have finished, going by those asked for so far. That
// mustn't have happened yet.
pub fn Disk.tick_exceeding(self, count: Int) -> Int {
  if count >= @read_count { return end_of_time }
  @last_end - (@read_count - count - 1) * @read_ticks
}
