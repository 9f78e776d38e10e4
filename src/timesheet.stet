// How long a worker's requests took, and where its ticks went.

// Each tick until the worker finishes goes to the first of the five kinds that applies.
pub data Timesheet {
  requests: List<Int> = [],  // Their times, in order.
  working: Int = 0,
  paused: Int = 0,
  suspended: Int = 0,
  disk: Int = 0,
  processor: Int = 0,
  finish: Int = 0,  // The end of its latest access.
}

spec fn Timesheet.tick_count(self) -> Int { @working + @paused + @suspended + @disk + @processor }

// No waiting goes uncounted.
pub spec fn Timesheet.adds_up(self) -> Bool {
  @tick_count() == @finish and @requests.sum() + @paused == @finish
}

// Fills in a timesheet as it's told what happens to a worker, in order of time. The end of a pause
// or a read is known from its start, so it needn't be told of those.
pub type Stopwatch {
  sheet: Timesheet = Timesheet {},
  now: Int = 0,            // The sheet has every tick before this one.
  request_start: Int = 0,  // The end of the previous request, plus the pause since.
  pause_end: Int = 0,
  read_end: Int = 0,
  is_suspended: Bool = false,
}
  claim @sheet.tick_count() == @now
  claim @request_start == @sheet.requests.sum() + @sheet.paused + max(@pause_end - @now, 0)
  claim @sheet.finish <= @now and @request_start <= max(@now, @pause_end)

pub fn Stopwatch.new() -> Stopwatch { Stopwatch {} }

// The worker makes an access at each tick from `start` up to `end`.
pub fn Stopwatch.work(edit self, start: Int, end: Int) {
  require max(@pause_end, @read_end) <= start < end, not @is_suspended

  @wait_until(start)
  @sheet.working += end - start
  (@now, @sheet.finish) = (end, end)
}

pub fn Stopwatch.pause(edit self, start: Int, end: Int) {
  require @pause_end <= start < end

  @wait_until(start)
  @end_request()
  @request_start += end - start
  @pause_end = end
}

pub fn Stopwatch.fault(edit self, tick: Int, arrival: Int) {
  @wait_until(tick)
  @read_end = arrival
}

pub fn Stopwatch.set_suspended(edit self, tick: Int, is_suspended: Bool) {
  @wait_until(tick)
  @is_suspended = is_suspended
}

// Returns the timesheet of a worker that has just made its last access.
pub fn Stopwatch.stop(take self) -> Timesheet {
  require @pause_end <= @now, @now == @sheet.finish
  claim result.adds_up()

  @end_request()
  take @sheet
}

// A request is only known to be over at the next pause, which may begin long after its last access.
fn Stopwatch.end_request(edit self) {
  if @sheet.finish <= @request_start { return }  // The trace begins with a pause.
  @sheet.requests.push(@sheet.finish - @request_start)
  @request_start = @sheet.finish
}

// Counts ticks in which the worker makes no access, and isn't suspended or resumed.
inline fn Stopwatch.wait_until(edit self, tick: Int) {
  spec before = old @sheet
  spec ticks = tick - old @now
  spec pause_left = min(max(old @pause_end - old @now, 0), ticks)
  spec read_left = min(max(old @read_end - old @now, 0), ticks)
  require @now <= tick

  // A pause comes before a suspension, that before the disk, and that before the processor.
  claim @sheet.paused == before.paused + pause_left
  claim @sheet.suspended == before.suspended + if @is_suspended { ticks - pause_left } else { 0 }
  claim @sheet.disk == before.disk + if @is_suspended { 0 } else { max(read_left - pause_left, 0) }
  claim @sheet.working == before.working and @now == tick

  awake_at = @pause_end.clamp(@now, tick)
  @sheet.paused += awake_at - @now
  if @is_suspended {
    @sheet.suspended += tick - awake_at
  } else {
    ready_at = @read_end.clamp(awake_at, tick)
    @sheet.disk += ready_at - awake_at
    @sheet.processor += tick - ready_at
  }

  @now = tick
}
