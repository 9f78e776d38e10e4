// The server's memory. When every frame is full, a new page replaces the least recently used one.
//
// A hit costs nothing here, because each worker knows where it'll next fault. That's at a first use
// of a page, or at the next use of one that was evicted, which is marked as it's evicted.
//
// Victims are chosen in batches, ahead of the reads that will evict them. One that's used before
// its turn comes is reprieved, and those behind it move up, so the evictions are still exactly
// LRU's.
import masks
import ./audit { Audit }
import ./codes { CodeRange, Codes, SharedPage, nowhere, wide_shared }
import ./disk { Disk, end_of_time }
import ./marks { Cursor, filler }
import ./progress { Progress, differ_in_faults }
import ./recency { Recency, Victim, most_at_once, nobody }
import ./trace { Trace, WorkerId, page_count }

pub type FrameCount = Int where it >= 1

// A page that's `coming` is shared, and another worker has asked for it. Each has its arrival.
pub type Lookup = present | requested(Int) | coming(Int)

data Worker {
  own_first: Cursor,
  next_loss: Int = nowhere,    // No position before this is marked in `losses`.
  next_victim: Int = nowhere,  // No victim in the batch is next used before this.

  // A ring of bits that's longer than any distance between uses, for the next uses of lost pages.
  losses: List<u64>,
  shared_first: Cursor,
  items: [u16],
  accesses: read Codes,
}

// A page that was a victim is watched until it's next used, since no worker has a mark for it.
data Shared { arrival: Int? = none, is_watched: Bool = false, batch: Int = 0 }

// How many words of `losses` are searched at once.
const search_words = 64

pub type Frames {
  workers: List<Worker>,
  shared: List<Shared>,
  watched_count: Int = 0,
  watched_codes: CodeRange = CodeRange.all_shared(),
  can_fill: Bool,
  recency: Recency,
  victims: List<Victim> = [],  // The latest batch, in order.
  batch: Int = 0,
  batch_size: Int = 1,
  searches: Int = 0,  // How many times the batch has been searched.
  room: Int,          // How many reads the frames and all the victims so far make room for.

  // The tick at which a page arrives that there's no room for.
  pub readonly full_at: Int = end_of_time,
  audit: Box<Audit>?,
}

pub fn Frames.new(
  traces: [Trace],
  shared_end: Size,
  count: FrameCount,
  is_checked: Bool,
) -> Frames {
  can_fill = page_count(traces) > count
  var workers = List<Worker>(), shared = List.filled(shared_end, Shared {})
  for trace in traces {
    accesses = trace.history.accesses
    words = if can_fill { 1 << u64(accesses.longest_distance / 64 + 2).bit_width() } else { 0 }
    workers.push(Worker {
      own_first: Cursor.new(trace.history.own_firsts),
      losses: List.filled(words, u64(0)),
      shared_first: Cursor.new(trace.history.shared_firsts),
      items: accesses.items,
      accesses,
    })
  }

  recency = if can_fill { Recency.new(traces, shared_end, count) } else { Recency.new([], 0, 0) }
  audit = if is_checked { Box.of(Audit.new(traces, shared_end, count)) } else { none }
  Frames { workers, shared, can_fill, recency, room: count, audit }
}

// Returns how far a worker is sure to find its pages, up to `limit`.
pub inline fn Frames.hits_until(self, id: Int, progress: Progress, limit: Int) -> Int {
  end = min(limit, progress.next_fault)
  suspect = @first_suspect(id, progress.position, end)
  if suspect == end { end } else { @first_watched(@workers[id].accesses, suspect, end) }
}

// Returns the first of these accesses whose page may be watched, or `end`.
pub inline fn Frames.first_suspect(self, id: Int, start: Int, end: Int) -> Int {
  if @watched_count == 0 { return end }

  items = @workers[id].items
  var at = start
  loop {
    row = items[at..at + 16]
    row.prefetch(64)
    clear = masks.bitmask_x16(k => @watched_codes.has(row[k])).trailing_zeros()
    if at + clear >= end { return end }
    if clear < 16 { return at + clear }
    at += 16
  }
}

fn Frames.first_watched(self, accesses: Codes, start: Int, end: Int) -> Int {
  for at in start..end {
    if @watched_codes.has(accesses.items[at]) and @shared[accesses.shared_page(at)].is_watched {
      return at
    }
  }

  end
}

// Notes that a worker is making these accesses, from this tick.
pub inline fn Frames.touch(edit self, id: Int, start: Int, end: Int, now: Int) {
  if edit @audit is some(audit) {
    audit.touch(id, start, end, now) catch breach { panic("{breach.message}") }
  }

  if @can_fill { @recency.add_run(id, start, end, now) }
}

// Looks for the page of an access at which `hits_until` stops, and asks the disk for it if need be.
// If it's present, the worker has to go on at once.
pub inline fn Frames.look_up(
  edit self,
  id: Int,
  edit progress: Progress,
  now: Int,
  edit disk: Disk,
) -> Lookup {
  edit worker = @workers[id]
  position = progress.position
  if position == worker.next_loss {
    is_lost = worker.is_marked()
    worker.pass_loss()
    progress.next_fault = worker.next_fault()
    if not is_lost { return :present }
    if position >= worker.next_victim
        and @reprieve(Victim { worker: id, place: position }, now, disk) {
      return :present
    }
  } else if position == worker.own_first.position {
    is_first = worker.own_first.code() != filler
    worker.own_first.prefetch()
    worker.own_first.advance()
    progress.next_fault = worker.next_fault()
    if not is_first { return :present }
  } else {
    return @look_up_shared(id, edit progress, now, edit disk)
  }

  :requested(@request(id, position, now, edit disk))
}

// Moves a worker's `next_fault` on, if it's certainly at an own page that's missing. The caller
// then makes the accesses before it, and requests the page.
pub inline fn Frames.pass_sure_fault(edit self, id: Int, edit progress: Progress) -> Bool {
  edit worker = @workers[id]
  if progress.next_fault == worker.next_loss {
    if worker.next_loss >= worker.next_victim or not worker.is_marked() { return false }
    worker.pass_loss()
  } else if progress.next_fault == worker.own_first.position and worker.own_first.code() != filler {
    worker.own_first.prefetch()
    worker.own_first.advance()
  } else {
    return false
  }

  progress.next_fault = worker.next_fault()
  true
}

inline fn Worker.next_fault(self) -> Int {
  min(@next_loss, min(@own_first.position, @shared_first.position))
}

fn Frames.look_up_shared(
  edit self,
  id: Int,
  edit progress: Progress,
  now: Int,
  edit disk: Disk,
) -> Lookup {
  claim progress == Progress { ..old progress, next_fault: progress.next_fault }

  edit worker = @workers[id]
  position = progress.position
  if position == worker.shared_first.position {
    is_first = worker.shared_first.code() != filler
    worker.pass_shared_first(@shared, now)
    progress.next_fault = worker.next_fault()
    if not is_first { return :present }
  }

  page = worker.accesses.shared_page(position)
  state = copy @shared[page]
  if state.arrival is some(arrival) {
    if arrival > now { return :coming(arrival) }
  } else {
    is_reprieved = state.is_watched
      and state.batch == @batch
      and @reprieve(Victim { worker: nobody, place: page }, now, disk)
    arrival = if is_reprieved { now } else { @request(id, position, now, edit disk) }
    @shared[page].arrival = arrival
    if @can_fill { @recency.add_shared(page, arrival) }
    if not is_reprieved { return :requested(arrival) }
  }

  @watched_count -= Int(replace(edit @shared[page].is_watched, false))
  :present
}

// Asks the disk for the page of a worker's access, and returns its arrival.
pub inline fn Frames.request(edit self, id: Int, position: Int, now: Int, edit disk: Disk) -> Int {
  is_last_room = disk.read_count == @room
  arrival = disk.request(now)
  if edit @audit is some(audit) {
    audit.request(id, position, now, arrival) catch breach { panic("{breach.message}") }
  }

  if @can_fill {
    if is_last_room { @full_at = arrival }
    @recency.add_arrival(id, position, arrival)
  }

  arrival
}

// Also passes the shared pages that are already here, which will be watched if they go.
fn Worker.pass_shared_first(edit self, shared: [Shared], now: Int) {
  edit first = @shared_first
  first.advance()
  while first.position < @accesses.size {
    if first.shared_page(@accesses) is some(page) {
      arrival = shared[page].arrival else return
      if arrival > now { return }
    }

    first.advance()
  }
}

// Whether a page is used again can't be predicted, so this takes no branch.
inline fn Worker.mark_loss(edit self, next_use: Int) {
  @losses[(next_use >> 6) & (@losses.size - 1)] |= u64(next_use != nowhere) << (next_use & 63)
  @next_loss = min(@next_loss, next_use)
  @next_victim = min(@next_victim, next_use)
}

// Returns whether `next_loss` is at a mark, and not just where a search stopped.
inline fn Worker.is_marked(self) -> Bool {
  ((@losses[(@next_loss >> 6) & (@losses.size - 1)] >> (@next_loss & 63)) & 1) == 1
}

inline fn Worker.pass_loss(edit self) {
  (word, bit, last) = (@next_loss >> 6, @next_loss & 63, @losses.size - 1)
  here = @losses[word & last]
  @losses[word & last] = here & ~(u64(1) << bit)
  ahead = (here >> bit >> 1) | (@losses[(word + 1) & last] <<% (63 - bit))
  if ahead != 0 {
    @next_loss += 1 + masks.first_set_bit(ahead)
  } else {
    @next_loss = @search_losses(word + 1)
  }
}

inline fn Worker.search_losses(self, first: Int) -> Int {
  for word in first..first + min(@losses.size, search_words) {
    bits = @losses[word & (@losses.size - 1)]
    if bits != 0 { return 64 * word + masks.first_set_bit(bits) }
  }

  if @losses.size <= search_words { nowhere } else { 64 * (first + search_words) }
}

// Takes a page out of the batch of victims, unless it has been evicted already.
fn Frames.reprieve(edit self, page: Victim, now: Int, disk: Disk) -> Bool {
  @searches += 1
  var found: Size? = none, next_victim = nowhere
  for at in @victims.size - (@room - disk.reads_done(now))..@victims.size {
    victim = @victims[at]
    if victim.worker != page.worker { continue }
    if victim.place == page.place {
      found = at
    } else {
      next_victim = min(next_victim, victim.place)
    }
  }

  if page.worker != nobody { @workers[page.worker].next_victim = next_victim }
  @victims.remove(found else return false)
  @room -= 1
  @full_at = disk.tick_exceeding(@room)
  true
}

// Call this at `full_at`, to choose more victims. Call it now and then besides, since nothing else
// trims the log of runs. The machine does so after `ticks_at_once` runs at most.
pub fn Frames.prepare(edit self, now: Int, disk: Disk, edit all: [Progress]) {
  claim differ_in_faults(all, old all)

  if now >= @full_at { @make_room(now, disk, edit all) }
  if @can_fill { @recency.trim(now, all) }
}

// Chooses the next batch of victims, now that the last has all been evicted.
simd fn Frames.make_room(edit self, now: Int, disk: Disk, edit all: [Progress]) {
  claim differ_in_faults(all, old all)

  for victim in @victims {
    if victim.worker != nobody { @workers[victim.worker].next_victim = nowhere }
  }

  // Large batches are quicker to choose, but slower to search, and searched more often.
  @batch_size = if @searches > 2 {
    @batch_size - @batch_size / 4
  } else {
    min(@batch_size + 2, most_at_once)
  }

  @victims.clear()
  @batch += 1
  @searches = 0

  wanted = disk.reads_done(now) - @room + @batch_size
  @recency.take_oldest(wanted, now, all, edit @victims)
  for victim in @victims {
    if victim.worker == nobody {
      page = victim.place
      @watched_codes = if @watched_count == 0 {
        CodeRange.of(page)
      } else {
        @watched_codes.including(page)
      }

      @watched_count += Int(not @shared[page].is_watched)
      @shared[page] = Shared { is_watched: true, batch: @batch }
    } else {
      @workers[victim.worker].mark_loss(victim.place)
      all[victim.worker].next_fault = min(all[victim.worker].next_fault, victim.place)
    }
  }

  @room += @victims.size
  @full_at = disk.tick_exceeding(@room)
}
