// The server's memory. When every frame is full, a new page replaces the least recently used one.
//
// A hit costs nothing here, because each worker knows where it'll next fault. That's at a first use
// of a page, or at the next use of one that was evicted, which is marked as it's evicted.
//
// Victims are chosen in batches, ahead of the reads that will evict them. One that's used before
// its turn comes is reprieved, and those behind it move up, so the evictions are still exactly
// LRU's.
import masks
import ./codes { Codes, SharedPage, nowhere, own }
import ./disk { Disk, end_of_time }
import ./marks { Cursor, filler }
import ./recency { Recency, Victim, most_at_once, nobody }
import ./trace { Trace, WorkerId, page_count }

pub type FrameCount = Int where it >= 1

// A page that's `coming` is shared, and another worker has asked for it. Each has its arrival.
pub type Lookup = present | requested(Int) | coming(Int)

data Worker {
  first_use: Cursor,
  next_loss: Size = nowhere,    // No position before this is marked in `losses`.
  next_victim: Size = nowhere,  // No victim in the batch is next used before this.

  // A ring of bits that's longer than any distance between uses, for the next uses of lost pages.
  losses: List<u64>,
  accesses: read Codes,
}

// A page that was a victim is watched until it's next used, since no worker has a mark for it.
data Shared { arrival: Int? = none, is_watched: Bool = false, batch: Int = 0 }

// How many words of `losses` are searched at once.
const search_words = 64

pub type Frames {
  workers: List<Worker>,
  shared: List<Shared>,
  watched_count: Int = 0,
  can_fill: Bool,
  recency: Recency,
  victims: List<Victim> = [],  // The latest batch, in order.
  batch: Int = 0,
  batch_size: Int = 1,
  searches: Int = 0,  // How many times the batch has been searched.
  room: Int,          // How many reads the frames and all the victims so far make room for.

  // The tick at which a page arrives that there's no room for. Call `make_room` then.
  pub readonly full_at: Int = end_of_time,
}

pub fn Frames.new(traces: [Trace], shared_end: Size, count: FrameCount) -> Frames {
  can_fill = page_count(traces) > count
  var workers = List<Worker>(), shared = List.filled(shared_end, Shared {})
  for trace in traces {
    accesses = trace.history.accesses
    words = if can_fill { 1 << u64(accesses.longest_distance / 64 + 2).bit_width() } else { 0 }
    first_use = Cursor.new(trace.history.first_uses)
    workers.push(Worker { first_use, losses: List.filled(words, u64(0)), accesses })
  }

  recency = if can_fill { Recency.new(traces, shared_end, count) } else { Recency.new([], 0, 0) }
  Frames { workers, shared, can_fill, recency, room: count }
}

// Returns how far a worker is sure to find its pages, from `start` and at most to `limit`.
pub inline fn Frames.hits_until(self, id: WorkerId, start: Size, limit: Size) -> Size {
  worker = @workers[id]
  end = min(limit, min(worker.first_use.position, worker.next_loss))
  if @watched_count == 0 { end } else { @first_watched(worker.accesses, start, end) }
}

fn Frames.first_watched(self, accesses: Codes, start: Size, end: Size) -> Size {
  for at in start..end {
    if accesses.items[at] < own and @shared[accesses.shared_page(at)].is_watched { return at }
  }

  end
}

// Notes that a worker is making its accesses up to `end`, from this tick.
pub inline fn Frames.touch(edit self, id: WorkerId, end: Size, now: Int) {
  if @can_fill { @recency.add_run(id, end, now) }
}

// Looks for the page of an access at which `hits_until` stops, and asks the disk for it if need be.
// If it's present, the worker has to use it at once.
pub inline fn Frames.look_up(
  edit self,
  id: WorkerId,
  position: Size,
  now: Int,
  edit disk: Disk,
) -> Lookup {
  edit worker = @workers[id]
  if position == worker.next_loss {
    if not worker.pass_loss() { return :present }
    if position >= worker.next_victim
        and @reprieve(Victim { worker: id, place: position }, now, disk) {
      return :present
    }
  } else if position == worker.first_use.position and worker.first_use.code() >= own {
    worker.pass_first_use(@shared, now)
  } else {
    return @look_up_shared(id, position, now, edit disk)
  }

  :requested(@request(id, position, now, edit disk))
}

fn Frames.look_up_shared(
  edit self,
  id: WorkerId,
  position: Size,
  now: Int,
  edit disk: Disk,
) -> Lookup {
  edit worker = @workers[id]
  if position == worker.first_use.position { worker.pass_first_use(@shared, now) }
  page = worker.accesses.shared_page(position)
  state = copy @shared[page]
  if state.arrival is some(arrival) {
    if arrival > now { return :coming(arrival) }
  } else {
    is_reprieved = state.is_watched
      and state.batch == @batch
      and @reprieve(Victim { worker: nobody, place: page }, now, disk)
    arrival = if is_reprieved { now } else { @request(id, position, now, edit disk) }
    @shared[page].arrival = arrival
    if @can_fill { @recency.add_shared(page, arrival) }
    if not is_reprieved { return :requested(arrival) }
  }

  @watched_count -= Int(replace(edit @shared[page].is_watched, false))
  :present
}

inline fn Frames.request(
  edit self,
  id: WorkerId,
  position: Size,
  now: Int,
  edit disk: Disk,
) -> Int {
  is_last_room = disk.read_count == @room
  arrival = disk.request(now)
  if @can_fill {
    if is_last_room { @full_at = arrival }
    @recency.add_arrival(id, position, arrival)
  }

  arrival
}

// Also passes the shared pages that are already here, which will be watched if they go.
inline fn Worker.pass_first_use(edit self, shared: [Shared], now: Int) {
  @first_use.advance()
  while @first_use.code() <= filler and @first_use.position < @accesses.size {
    if @first_use.code() != filler {
      arrival = shared[@first_use.shared_page(@accesses)].arrival else return
      if arrival > now { return }
    }

    @first_use.advance()
  }
}

// Whether a page is used again can't be predicted, so this takes no branch.
inline fn Worker.mark_loss(edit self, next_use: Size) {
  @losses[(next_use / 64) & (@losses.size - 1)] |= u64(next_use != nowhere) << (next_use % 64)
  @next_loss = min(@next_loss, next_use)
  @next_victim = min(@next_victim, next_use)
}

// Moves `next_loss` on, and returns whether it was at a mark or only where a search had stopped.
inline fn Worker.pass_loss(edit self) -> Bool {
  (word, bit, last) = (@next_loss / 64, @next_loss % 64, @losses.size - 1)
  here = @losses[word & last]
  @losses[word & last] = here & ~(u64(1) << bit)
  ahead = (here >> bit >> 1) | (@losses[(word + 1) & last] <<% (63 - bit))
  if ahead != 0 {
    @next_loss += 1 + masks.first_set_bit(ahead)
  } else {
    @next_loss = @search_losses(word + 1)
  }

  ((here >> bit) & 1) == 1
}

fn Worker.search_losses(self, first: Size) -> Size {
  for word in first..first + min(@losses.size, search_words) {
    bits = @losses[word & (@losses.size - 1)]
    if bits != 0 { return 64 * word + masks.first_set_bit(bits) }
  }

  if @losses.size <= search_words { nowhere } else { 64 * (first + search_words) }
}

// Takes a page out of the batch of victims, unless it has been evicted already.
fn Frames.reprieve(edit self, page: Victim, now: Int, disk: Disk) -> Bool {
  @searches += 1
  var found: Size? = none, next_victim = nowhere
  for at in @victims.size - (@room - disk.reads_done(now))..@victims.size {
    victim = @victims[at]
    if victim.worker != page.worker { continue }
    if victim.place == page.place {
      found = at
    } else {
      next_victim = min(next_victim, victim.place)
    }
  }

  if page.worker != nobody { @workers[page.worker].next_victim = next_victim }
  @victims.remove(found else return false)
  @room -= 1
  @full_at = disk.tick_exceeding(@room)
  true
}

// Chooses the next batch of victims, now that the last has all been evicted.
pub simd fn Frames.make_room(edit self, now: Int, disk: Disk) {
  for victim in @victims {
    if victim.worker != nobody { @workers[victim.worker].next_victim = nowhere }
  }

  // Large batches are quicker to choose, but slower to search, and searched more often.
  @batch_size = if @searches > 2 {
    @batch_size - @batch_size / 4
  } else {
    min(@batch_size + 2, most_at_once)
  }

  @victims.clear()
  @batch += 1
  @searches = 0

  wanted = disk.reads_done(now) - @room + @batch_size
  @recency.take_oldest(wanted, now, edit @victims)
  for victim in @victims {
    if victim.worker == nobody {
      @watched_count += Int(not @shared[victim.place].is_watched)
      @shared[victim.place] = Shared { is_watched: true, batch: @batch }
    } else {
      @workers[victim.worker].mark_loss(victim.place)
    }
  }

  @room += @victims.size
  @full_at = disk.tick_exceeding(@room)
}
