// The pages in frames, in order of their last use.
//
// An access does nothing to keep that order. There's only a log of who ran which accesses when, and
// of the pages that were read. The least recently used page is that of the log's first access that
// hasn't been followed by another to the same page. For an own page, its code says whether it has.
// For a shared one it takes a table of last uses, which is brought up to date only when the front
// of the log has caught up with the oldest of them.
//
// An access is dated by the end of its tick, and is older than a page that arrives then.
import masks
import ./codes { Codes, SharedPage, far, never_again, nowhere, own, wide_shared }
import ./disk { end_of_time }
import ./trace { Trace, WorkerId }

// A worker made `count` accesses from the position `start`, beginning at `tick`.
data Run { tick: Int, start: Size, count: Size, worker: WorkerId }

// A page arrives at `tick`, for the worker's access at `position`.
data Arrival { tick: Int, position: Size, worker: WorkerId }

// Accesses that may be the last uses of their pages, with a bit for each from `start`.
data Candidates { bits: u64 = 0, start: Size = 0, worker: WorkerId = 0 }

data Worker {
  position: Size = 0,
  reused_until: Size = 0,  // In the log, no access before this is an own page's last use.
  items: [u16],
  accesses: read Codes,
}

// An own page is given by its worker and its next use, and a shared one by `nobody` and its number.
pub data Victim { worker: Int, place: Size }

pub const nobody = -1

pub const most_at_once = 256

pub type Recency {
  workers: List<Worker>,
  runs: Deque<Run> = Deque(),
  arrivals: Deque<Arrival> = Deque(),
  run_limit: Size,
  arrival_limit: Size,
  candidates: List<Candidates> = List.filled(most_at_once + 1, Candidates {}),

  // Each shared page's last use as far as the runs before `dated_until` tell, or `end_of_time` if
  // it has no frame and isn't on its way. One more item takes what's written for own pages.
  last_use: List<Int>,
  dated_until: Int = 0,
  oldest_use: Int = 0,  // No shared page's last use is before this.
  credit: Int = 0,      // How many accesses have been dated since `oldest_use` was worked out.
  span: Size = 0,       // About how many of the latest runs use every shared page.
}

pub fn Recency.new(traces: [Trace], shared_end: Size, frames: Size) -> Recency {
  var workers = List<Worker>()
  for trace in traces {
    workers.push(Worker { items: trace.history.accesses.items, accesses: trace.history.accesses })
  }

  // At most one run matters for each frame, and one arrival for each worker.
  Recency {
    workers,
    run_limit: 2 * (frames + traces.size),
    arrival_limit: 8 * traces.size + most_at_once,
    last_use: List.filled(shared_end + 1, end_of_time),
  }
}

pub inline fn Recency.add_run(edit self, worker: WorkerId, end: Size, now: Int) {
  if @runs.size >= @run_limit { @drop_needless_runs(now) }
  start = replace(edit @workers[worker].position, end)
  @runs.push_back(Run { tick: now, start, count: end - start, worker })
}

pub inline fn Recency.add_arrival(edit self, worker: WorkerId, position: Size, tick: Int) {
  if @arrivals.size >= @arrival_limit { @drop_used_arrivals() }
  @arrivals.push_back(Arrival { tick, position, worker })
}

// Notes that a shared page is in a frame from this tick on.
pub fn Recency.add_shared(edit self, page: SharedPage, tick: Int) { @last_use[page] = tick }

// Moves the least recently used pages to `victims`, oldest first, until it has at least `count` or
// there are no more.
pub simd fn Recency.take_oldest(edit self, count: Int, now: Int, edit victims: List<Victim>) {
  while victims.size < count {
    while @arrivals.first() is some(arrival) and arrival.is_used(@workers) { @arrivals.pop_front() }
    first_arrival = @arrivals.first()?.tick else end_of_time
    found = @find_candidates(min(count - victims.size, most_at_once), first_arrival, now)
    if found > 0 {
      @take_candidates(found, edit victims)
    } else if first_arrival <= now {
      @take_arrival(now, edit victims)
    } else {
      return
    }
  }
}

// Neither how many bits each item has nor which pages are used again can be predicted, so neither
// takes a branch.
inline fn Recency.take_candidates(edit self, count: Int, edit victims: List<Victim>) {
  var at: Size = 0
  for _ in 0..count {
    edit next = @candidates[at]
    (worker, position) = (next.worker, next.start + masks.first_set_bit(next.bits))
    next.bits = masks.clear_first_set_bit(next.bits)
    at += Int(next.bits == 0)

    code = @workers[worker].items[position]
    if code < own {
      @take_shared(@workers[worker].accesses.shared_page(position), edit victims)
    } else if code == far {
      place = @workers[worker].accesses.next_use(position)
      if place >= @workers[worker].position { victims.push(Victim { worker, place }) }
    } else {
      place = max(position + Int(code - own), nowhere * Int(code == never_again))
      victims.push(Victim { worker, place })
    }
  }
}

// The oldest page is one that its worker never got to use, unless it's shared and another has.
fn Recency.take_arrival(edit self, now: Int, edit victims: List<Victim>) {
  Arrival { tick, position, worker } = @arrivals.remove(0)
  if @workers[worker].items[position] >= own {
    return victims.push(Victim { worker, place: position })
  }

  page = @workers[worker].accesses.shared_page(position)
  @date_shared_pages(now)
  if @last_use[page] == tick { @take_shared(page, edit victims) }
}

fn Recency.take_shared(edit self, page: SharedPage, edit victims: List<Victim>) {
  @last_use[page] = end_of_time
  victims.push(Victim { worker: nobody, place: page })
}

inline fn Arrival.is_used(self, workers: [Worker]) -> Bool { workers[@worker].position > @position }

// Removes accesses from the front of the log, at most until the tick `until`, and stops once they
// include `count` candidates. Returns how many they do.
simd fn Recency.find_candidates(edit self, count: Int, until: Int, now: Int) -> Int {
  var found = 0, size: Size = 0
  while found < count and @runs.first() is some(first) {
    run = copy first
    edit worker = @workers[run.worker]
    var bits: u64 = 0
    is_plain = run.tick + run.count < min(until, @oldest_use)
    if is_plain and run.start + run.count <= worker.reused_until {
      @runs.pop_front()
      continue
    } else if is_plain and run.count <= 64 {
      bits = worker.last_uses(run.start, run.count)
      worker.items.prefetch(run.start + 128)
      @runs.pop_front()
    } else if run.tick < until {
      bits = @take_part(min(64, min(run.count, until - run.tick)), now)
    } else {
      break
    }

    @candidates[size] = Candidates { bits, start: run.start, worker: run.worker }
    size += Int(bits != 0)
    found += bits.count_ones()
  }

  found
}

inline fn Worker.last_uses(self, start: Size, count: Int) -> u64 {
  codes.last_uses(@items, start, @position) & (u64.max_value() >> (64 - count))
}

// Removes up to 64 accesses from the first run, and returns a bit for each that's a candidate.
simd fn Recency.take_part(edit self, count: Int, now: Int) -> u64 {
  run = Run { ..@runs[0], count }
  if run.tick + count >= @oldest_use { @date_shared_pages(now) }
  bits = @workers[run.worker].candidates_in(run, @last_use, @oldest_use)

  edit rest = @runs[0]
  rest = rest.after(count)
  if rest.count == 0 { @runs.pop_front() }

  edit worker = @workers[run.worker]
  if run.start + count > worker.reused_until {
    worker.reused_until = worker.accesses.skip_reused(run.start + count, worker.position)
    worker.items.prefetch(worker.reused_until)
    worker.items.prefetch(worker.reused_until + 32)
  }

  bits
}

inline fn Run.after(self, count: Int) -> Run {
  Run { tick: @tick + count, start: @start + count, count: @count - count, worker: @worker }
}

// The run has at most 64 accesses.
inline fn Worker.candidates_in(self, run: Run, last_use: [Int], oldest_use: Int) -> u64 {
  var bits: u64 = 0
  if run.start + run.count > @reused_until { bits = @last_uses(run.start, run.count) }
  if run.tick + run.count < oldest_use { return bits }

  row = @items[run.start..run.start + 64]
  var shared = masks.bitmask_x64(k => row[k] < own) & (u64.max_value() >> (64 - run.count))
  while shared != 0 {
    k = masks.first_set_bit(shared)
    bits |= u64(last_use[@accesses.shared_page(run.start + k)] == run.tick + k + 1) << k
    shared = masks.clear_first_set_bit(shared)
  }

  bits
}

// Brings `last_use` up to date. If the latest runs use every shared page, earlier ones don't
// matter.
simd fn Recency.date_shared_pages(edit self, now: Int) {
  if @dated_until == now { return }
  @span = max(@span - @span / 16, @last_use.size / 8 + 1)
  loop {
    var first = @runs.size
    lowest = max(first - @span, 0)
    while first > lowest and @runs[first - 1].tick >= @dated_until { first -= 1 }
    for at in first..@runs.size {
      run = @runs[at]
      @workers[run.worker].date(run, edit @last_use)
      @credit += run.count
    }

    if 8 * @credit >= @last_use.size {
      var oldest = now
      for tick in @last_use[..@last_use.size - 1] { oldest = min(oldest, tick) }
      (@oldest_use, @credit) = (oldest, 0)
    }

    if first == 0 or first > lowest or @oldest_use > @runs[first].tick { break }
    @span *= 2
  }

  @dated_until = now
}

inline fn Worker.date(self, run: Run, edit last_use: [Int]) {
  spare = last_use.size - 1
  if spare > wide_shared {
    for k, code in @items[run.start..run.start + run.count] {
      if code < own {
        last_use[@accesses.shared_page(run.start + k)] = run.tick + k + 1
      }
    }
  } else {
    for k, code in @items[run.start..run.start + run.count] {
      last_use[min(Int(code), spare)] = run.tick + k + 1
    }
  }
}

// Keeps the log from growing while nothing is evicted.
simd fn Recency.drop_needless_runs(edit self, now: Int) {
  @date_shared_pages(now)
  @runs.retain(run => {
    edit worker = @workers[run.worker]
    var is_needed = false
    for done in 0..run.count by 64 {
      part = Run { ..run.after(done), count: min(64, run.count - done) }
      is_needed = is_needed or worker.candidates_in(part, @last_use, @oldest_use) != 0
    }

    is_needed
  })

  @run_limit = max(@run_limit, 2 * @runs.size)
}

fn Recency.drop_used_arrivals(edit self) {
  @arrivals.retain(arrival => not arrival.is_used(@workers))
}
