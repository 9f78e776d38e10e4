// The pages in frames, in order of their last use.
//
// An access does nothing to keep that order. There's only a log of who ran which accesses when, and
// of the pages that were read. The least recently used page is that of the log's first access that
// hasn't been followed by another to the same page. For an own page, its code says whether it has.
// For a shared one it takes a table of last uses, which is brought up to date only when the front
// of the log has caught up with the oldest of them.
//
// An access is dated by the end of its tick, and is older than a page that arrives then.
import masks
import ./codes { CodeRange, Codes, SharedPage, far, never_again, nowhere, own, wide_shared }
import ./disk { end_of_time }
import ./progress { Progress }
import ./run_log { Run, RunLog }
import ./trace { Trace, WorkerId }

// A page arrives at `tick`, for the worker's access at `position`.
data Arrival { tick: Int, position: Int, worker: Int }

inline fn Arrival.is_used(self, all: [Progress]) -> Bool { all[@worker].position > @position }

// Accesses that may be the last uses of their pages, with a bit for each from `start`.
data Candidates { bits: u64 = 0, start: Int = 0, worker: Int = 0 }

data Worker {
  reused_until: Int = 0,  // In the log, no access before this is an own page's last use.
  items: [u16],
  accesses: read Codes,
}

// An own page is given by its worker and its next use, and a shared one by `nobody` and its number.
pub data Victim { worker: Int, place: Int }

pub const nobody = -1

pub const most_at_once = 256

pub type Recency {
  workers: List<Worker>,
  runs: RunLog = RunLog.new(),
  arrivals: List<Arrival> = [],  // Those before `first_arrival` have been removed.
  first_arrival: Int = 0,
  run_limit: Int,
  candidates: List<Candidates> = List.filled(most_at_once + 1, Candidates {}),

  // Each shared page's last use as far as the runs before `dated_until` tell, or `end_of_time` if
  // it has no frame and isn't on its way. Some spare items take what's written for own pages.
  last_use: List<Int>,
  laid: Laid = Laid {},
  dated_until: Int = 0,
  oldest_use: Int = 0,  // No shared page's last use is before this.
  credit: Int = 0,      // How many accesses have been dated since `oldest_use` was worked out.
}

pub fn Recency.new(traces: [Trace], shared_end: Size, frames: Size) -> Recency {
  var workers = List<Worker>()
  for trace in traces {
    workers.push(Worker { items: trace.history.accesses.items, accesses: trace.history.accesses })
  }

  // At most one run matters for each frame, but long traces can spare the memory for more.
  run_limit = 2 * frames + traces.sum(trace => trace.history.accesses.size / 1024)
  Recency { workers, run_limit, last_use: List.filled(shared_end + laid_width, end_of_time) }
}

pub inline fn Recency.add_run(edit self, worker: Int, start: Int, end: Int, now: Int) {
  @runs.push(Run { tick: now, start, count: u32(end - start), worker: u32(worker) })
}

pub inline fn Recency.add_arrival(edit self, worker: Int, position: Int, tick: Int) {
  @arrivals.push(Arrival { tick, position, worker })
}

// Notes that a shared page is in a frame from this tick on.
pub fn Recency.add_shared(edit self, page: SharedPage, tick: Int) { @last_use[page] = tick }

// Moves the least recently used pages to `victims`, oldest first, until it has at least `count` or
// there are no more.
pub simd fn Recency.take_oldest(
  edit self,
  count: Int,
  now: Int,
  all: [Progress],
  edit victims: List<Victim>,
) {
  @runs.remove(0)
  while victims.size < count {
    waiting = @arrivals[@first_arrival..]
    @first_arrival += waiting.find_where(arrival => not arrival.is_used(all)) else waiting.size
    next_arrival = @arrivals.get(@first_arrival)?.tick else end_of_time
    found = @find_candidates(min(count - victims.size, most_at_once), next_arrival, now, all)
    if found > 0 {
      @take_candidates(found, all, edit victims)
    } else if next_arrival <= now {
      @take_arrival(now, edit victims)
    } else {
      return
    }
  }
}

// Removes accesses from the front of the log, at most until the tick `until`, and stops once they
// include `count` candidates. Returns how many they do.
simd fn Recency.find_candidates(
  edit self,
  count: Int,
  until: Int,
  now: Int,
  all: [Progress],
) -> Int {
  var found = 0, size = 0
  loop {
    front = @runs.front()
    plain = find_in_plain_runs(
      front,
      min(until, @oldest_use),
      @workers,
      all,
      count,
      edit found,
      edit @candidates,
      edit size,
    )
    is_all_plain = plain == front.size
    @runs.remove(plain)
    run: Run = @runs.front().first() else return found
    if found >= count or run.tick >= until { return found }
    if is_all_plain { continue }

    next = @take_part(until, now, all[run.worker].position)
    @candidates[size] = next
    size += Int(next.bits != 0)
    found += next.bits.count_ones()
  }
}

// Does that for the first runs that are short or needless and end before `until`, and returns how
// many it did.
inline fn find_in_plain_runs(
  runs: [Run],
  until: Int,
  workers: [Worker],
  all: [Progress],
  count: Int,
  edit found: Int,
  edit candidates: [Candidates],
  edit size: Int,
) -> Int {
  require all.size == workers.size

  for at, run in runs {
    if found >= count or run.last_date() >= until { return at }
    worker = workers[run.worker]
    if run.end() <= worker.reused_until { continue }
    if run.count > 64 { return at }
    worker.items.prefetch(run.end() + 96)
    bits = worker.last_uses(run, all[run.worker].position)
    candidates[size] = Candidates { bits, start: run.start, worker: run.worker }
    size += Int(bits != 0)
    found += bits.count_ones()
  }

  runs.size
}

// Removes the start of the first run, whose worker is now at `position`.
simd fn Recency.take_part(edit self, until: Int, now: Int, position: Int) -> Candidates {
  whole = copy @runs.front()[0]
  allowed = whole.first(min(Int(whole.count), until - whole.tick))
  if allowed.last_date() >= @oldest_use { @date_shared_pages(now) }

  edit worker = @workers[whole.worker]
  needless = min(worker.reused_until - whole.start, @oldest_use - 1 - whole.tick)
  rest = allowed.after(needless.clamp(0, allowed.count - 1))
  part = rest.first(min(Int(rest.count), 64))
  bits = worker.candidates_in(part, position, @last_use, @oldest_use)

  @runs.remove_accesses(part.end() - whole.start)
  if part.end() > worker.reused_until {
    worker.reused_until = worker.accesses.skip_reused(part.end(), position)
    worker.prefetch(worker.reused_until)
  }

  Candidates { bits, start: part.start, worker: part.worker }
}

// For these two, the run has from 1 to 64 accesses, and the worker is now at `position`.
inline fn Worker.last_uses(self, run: Run, position: Int) -> u64 {
  codes.last_uses(@items, run.start, position) & first_bits(run.count)
}

inline fn Worker.candidates_in(
  self,
  run: Run,
  position: Int,
  last_use: [Int],
  oldest_use: Int,
) -> u64 {
  var bits = @last_uses(run, position)
  if run.last_date() < oldest_use { return bits }

  row = @items[run.start..run.start + 64]
  var shared = masks.bitmask_x64(k => row[k] < own) & first_bits(run.count)
  while shared != 0 {
    k = masks.first_set_bit(shared)
    bits |= u64(last_use[@accesses.shared_page(run.start + k)] == run.tick + k + 1) << k
    shared = masks.clear_first_set_bit(shared)
  }

  bits
}

inline fn first_bits(count: Int) -> u64 { u64.max_value() >> (64 - count) }

// Neither how many bits each item has nor which pages are used again can be predicted, so neither
// takes a branch.
simd fn Recency.take_candidates(
  edit self,
  count: Int,
  all: [Progress],
  edit victims: List<Victim>,
) {
  var at = 0
  for _ in 0..count {
    edit next = @candidates[at]
    (worker, position) = (next.worker, next.start + masks.first_set_bit(next.bits))
    next.bits = masks.clear_first_set_bit(next.bits)
    at += Int(next.bits == 0)

    code = @workers[worker].items[position]
    if code < own {
      @take_shared(@workers[worker].accesses.shared_page(position), edit victims)
    } else if code == far {
      place = @workers[worker].accesses.next_use(position)
      if place >= all[worker].position { victims.push(Victim { worker, place }) }
    } else {
      place = max(position + Int(code - own), nowhere * Int(code == never_again))
      victims.push(Victim { worker, place })
    }
  }
}

// The oldest page is one that its worker never got to use, unless it's shared and another has.
fn Recency.take_arrival(edit self, now: Int, edit victims: List<Victim>) {
  Arrival { tick, position, worker } = copy @arrivals[@first_arrival]
  @first_arrival += 1
  if @workers[worker].items[position] >= own {
    return victims.push(Victim { worker, place: position })
  }

  page = @workers[worker].accesses.shared_page(position)
  @date_shared_pages(now)
  if @last_use[page] == tick { @take_shared(page, edit victims) }
}

fn Recency.take_shared(edit self, page: SharedPage, edit victims: List<Victim>) {
  @last_use[page] = end_of_time
  victims.push(Victim { worker: nobody, place: page })
}

// A search of `last_use` takes time for every shared page, so it waits until enough accesses have
// been dated to pay for it. That keeps the time per access constant. These two prices only affect
// speed.
//
// A search partway through makes up to three passes, and may not narrow what's sought at all. So it
// waits for this many accesses for each page.
const accesses_per_narrowing = 4

// The one at the end is a single pass with vectors, so an access pays for this many pages.
const pages_per_access = 8

// Brings `last_use` up to date. It works back from the latest run, a few runs at a time, and looks
// for fewer pages as it finds them.
simd fn Recency.date_shared_pages(edit self, now: Int) {
  if @dated_until == now { return }
  since = replace(edit @dated_until, now)
  shared_end = @last_use.size - laid_width
  var undated: [Run] = [], age: Size = 0, is_last_chunk = false, sought = CodeRange.all_shared()
  while not (is_last_chunk and undated.is_empty()) {
    if undated.is_empty() {
      chunk = @runs.chunk_from_back(age) else break
      undated = chunk[chunk.partition_point(run => run.tick < since)..]
      (age, is_last_chunk) = (age + 1, undated.size < chunk.size)
      continue
    }

    older = undated[..max(undated.size - runs_per_look, 0)]
    latest = undated[older.size..]
    count = latest.sum(run => Int(run.count))
    if count <= laid_width * runs_per_look and shared_end <= wide_shared {
      date_short_runs(latest, @workers, edit @laid, edit @last_use)
    } else {
      for at in reverse older.size..undated.size {
        if undated.get(at - 8) is some(run) { @workers[run.worker].prefetch(run.start) }
        @workers[undated[at].worker].date(undated[at], sought, edit @last_use)
      }
    }

    undated = older
    @credit += count
    if @credit < accesses_per_narrowing * shared_end { continue }
    (@oldest_use, @credit) = (earliest(@last_use[..shared_end], now), 0)
    lowest = @last_use[..shared_end].find_where(date => date <= latest[0].tick) else return
    sought = CodeRange.of(lowest).including(
      @last_use[..shared_end].find_last_where(date => date <= latest[0].tick) else lowest
    )
  }

  if pages_per_access * @credit >= shared_end {
    (@oldest_use, @credit) = (earliest(@last_use[..shared_end], now), 0)
  }
}

inline fn earliest(dates: [Int], now: Int) -> Int {
  var oldest = now
  for date in dates { oldest = min(oldest, date) }
  oldest
}

const runs_per_look = 32

inline fn Worker.prefetch(self, position: Int) {
  for line in 0..4 { @items.prefetch(position + 32 * line) }
}

// Short runs are laid end to end, this many accesses at a time, and dated without a branch. That
// pays if they're no longer than this on average.
const laid_width = 8

simd fn date_short_runs(runs: [Run], workers: [Worker], edit laid: Laid, edit last_use: [Int]) {
  spare = u16(last_use.size - laid_width)
  var size = 0
  for run in runs {
    var rest = run
    loop {
      row = workers[run.worker].items[rest.start..rest.start + laid_width]
      row.prefetch(64)
      var pages = [u16(0); laid_width]
      for k in 0..laid_width { pages[k] = row[k] }
      for k in 0..laid_width { pages[k] = min(pages[k], spare +% u16(k)) }
      edit pages_out = laid.pages[size..size + laid_width]
      edit dates_out = laid.dates[size..size + laid_width]
      for k in 0..laid_width { pages_out[k] = pages[k] }

      // Only lanes past the run's end can wrap, and they aren't used.
      for k in 0..laid_width { dates_out[k] = rest.tick +% (k + 1) }
      size += min(Int(rest.count), laid_width)
      if rest.count <= laid_width { break }
      rest = rest.after(laid_width)
    }
  }

  for at, page in laid.pages[..size] { last_use[page] = max(last_use[page], laid.dates[at]) }
}

const laid_room = laid_width * (runs_per_look + 1)

data Laid { pages: [u16; laid_room] = [0; laid_room], dates: [Int; laid_room] = [0; laid_room] }

inline fn Worker.date(self, run: Run, sought: CodeRange, edit last_use: [Int]) {
  for done in 0..Int(run.count) by 64 {
    (start, date) = (run.start + done, run.tick + done + 1)
    row = @items[start..start + 64]
    var found = masks.bitmask_x64(k => sought.has(row[k])) & first_bits(min(64, run.count - done))
    while found != 0 {
      k = masks.first_set_bit(found)
      page = if row[k] == wide_shared { @accesses.shared_page(start + k) } else { row[k] }
      last_use[page] = max(last_use[page], date + k)
      found = masks.clear_first_set_bit(found)
    }
  }
}

// Frees what's been removed from the log, and keeps it from growing while nothing is evicted.
pub fn Recency.trim(edit self, now: Int, all: [Progress]) {
  if @arrivals.size > 4 * @workers.size + most_at_once {
    @arrivals.remove_range(0, replace(edit @first_arrival, 0))
    if @arrivals.size > 2 * @workers.size { @arrivals.retain(arrival => not arrival.is_used(all)) }
  }

  if @runs.size() > @run_limit { @drop_needless_runs(now, all) }
}

simd fn Recency.drop_needless_runs(edit self, now: Int, all: [Progress]) {
  @date_shared_pages(now)
  @runs.retain(run => {
    for done in 0..Int(run.count) by 64 {
      part = run.after(done).first(min(64, run.count - done))
      position = all[run.worker].position
      if @workers[run.worker].candidates_in(part, position, @last_use, @oldest_use) != 0 {
        return true
      }
    }

    false
  })

  @run_limit = max(@run_limit, 2 * @runs.size())
}
