// The workers that want the processor, in the order that they become ready.
//
// A worker joins as soon as it's known when it'll be ready, so nothing happens when its wait ends.
// Reads end in the order that they're asked for, and so do turns. Only pauses need sorting.
import ./trace { WorkerId }

pub data Entry { tick: u64, worker: Int }

// This comes after every real entry, since the clock stays below 2^63.
const vacant = Entry { tick: u64.max_value(), worker: 0 }

// A queue in order of time, in a ring. Its unused slots are vacant, so its front can be read when
// it's empty.
type Line { slots: List<Entry>, front: Int = 0, back: Int = 0, next_tick: u64 = vacant.tick }

fn Line.new(most: Size) -> Line {
  Line { slots: List.filled(1 << u64(most).bit_width(), vacant) }
}

inline fn Line.after(self, at: Int) -> Int { (at +% 1) & (@slots.size - 1) }
inline fn Line.before(self, at: Int) -> Int { (at -% 1) & (@slots.size - 1) }

inline fn Line.push(edit self, entry: Entry) {
  @slots[@back] = entry
  @back = @after(@back)
  @next_tick = min(@next_tick, entry.tick)
}

inline fn Line.pop(edit self) -> Entry {
  entry = Entry { tick: @next_tick, worker: @slots[@front].worker }
  @slots[@front].tick = vacant.tick
  @front = @after(@front)
  @next_tick = @slots[@front].tick
  entry
}

inline fn Line.insert_in_order(edit self, entry: Entry) {
  var at = @back
  while at != @front and is_sooner(entry, @slots[@before(at)]) {
    @slots[at] = @slots[@before(at)]
    at = @before(at)
  }

  @slots[at] = entry
  @next_tick = min(@next_tick, entry.tick)
  @back = @after(@back)
}

fn Line.pop_last(edit self) -> Entry {
  @back = @before(@back)
  replace(edit @slots[@back], vacant)
}

fn Line.remove(edit self, worker: WorkerId) {
  var at = @front
  while at != @back and @slots[at].worker != worker { at = @after(at) }
  if at == @back { return }
  while at != @front {
    @slots[at] = @slots[@before(at)]
    at = @before(at)
  }

  _ = @pop()
}

inline fn is_sooner(a: Entry, b: Entry) -> Bool { a.tick < b.tick + u64(a.worker < b.worker) }

// Only this many pauses are kept sorted, and the rest wait in a heap.
const sorted_pauses = 31

// A worker that waits for a read that another asked for. `ticket` is the order that they asked in.
data Rider { entry: Entry, ticket: Int }

fn is_earlier_rider(a: Rider, b: Rider) -> Bool {
  (a.entry.tick, a.ticket) < (b.entry.tick, b.ticket)
}

// Workers that are ready at the same tick go in the order of these fields.
pub type Lineup {
  readers: Line,
  riders: Heap<Rider> = Heap(),
  pausers: Line,
  // These come after `pausers`, which is full if there are any.
  later_pausers: Heap<Entry> = Heap(),
  others: Line,
  tickets: Int = 0,
}

// Every worker is ready at tick 0.
pub fn Lineup.new(worker_count: Size) -> Lineup {
  var others = Line.new(worker_count)
  for worker in 0..worker_count { others.push(Entry { tick: 0, worker }) }
  Lineup { readers: Line.new(worker_count), pausers: Line.new(sorted_pauses), others }
}

pub inline fn Lineup.add_reader(edit self, worker: Int, arrival: Int) {
  @readers.push(Entry { tick: u64(arrival), worker })
}

pub fn Lineup.add_rider(edit self, worker: Int, arrival: Int) {
  @riders.push(
    Rider { entry: Entry { tick: u64(arrival), worker }, ticket: @tickets },
    is_earlier_rider,
  )
  @tickets += 1
}

pub inline fn Lineup.add_pauser(edit self, worker: Int, end: Int) {
  entry = Entry { tick: u64(end), worker }
  if @pausers.after(@pausers.back) == @pausers.front { return @add_to_full_pausers(entry) }
  @pausers.insert_in_order(entry)
}

fn Lineup.add_to_full_pausers(edit self, entry: Entry) {
  last = @pausers.pop_last()
  (sooner, later) = if is_sooner(entry, last) { (entry, last) } else { (last, entry) }
  @pausers.insert_in_order(sooner)
  @later_pausers.push(later, is_sooner)
}

// Adds a worker whose turn is up, or that has resumed.
pub inline fn Lineup.add_ready(edit self, worker: Int, now: Int) {
  @others.push(Entry { tick: u64(now), worker })
}

// Removes the worker that's ready first, which may not be ready yet.
pub inline fn Lineup.pop(edit self) -> Entry {
  (reader, pauser, other) = (@readers.next_tick, @pausers.next_tick, @others.next_tick)
  if @riders.peek() is some(rider)
      and rider.entry.tick < reader
      and rider.entry.tick <= min(pauser, other) {
    return @pop_rider()
  }

  if other < min(reader, pauser) { return @others.pop() }
  if pauser < reader {
    entry = @pausers.pop()
    if not @later_pausers.is_empty() { @refill_pausers() }
    return entry
  }

  if reader == vacant.tick { panic("an unfinished worker is in line") }
  @readers.pop()
}

fn Lineup.pop_rider(edit self) -> Entry {
  (@riders.pop(is_earlier_rider) else panic("there's a rider")).entry
}

fn Lineup.refill_pausers(edit self) {
  if @later_pausers.pop(is_sooner) is some(entry) { @pausers.push(entry) }
}

pub fn Lineup.remove(edit self, worker: WorkerId) {
  @readers.remove(worker)
  @riders.retain(rider => rider.entry.worker != worker, is_earlier_rider)
  @later_pausers.retain(entry => entry.worker != worker, is_sooner)
  @pausers.remove(worker)
  if @pausers.after(@pausers.back) != @pausers.front { @refill_pausers() }
  @others.remove(worker)
}

// Returns whether the worker is in line for a later tick.
pub fn Lineup.is_waiting(self, worker: WorkerId, now: Int) -> Bool {
  @riders.unordered().any(rider => rider.entry.is_wait_of(worker, now))
    or [@readers.slots[..], @pausers.slots[..], @later_pausers.unordered()].any(
      entries => entries.any(entry => entry.is_wait_of(worker, now))
    )
}

fn Entry.is_wait_of(self, worker: WorkerId, now: Int) -> Bool {
  @worker == worker and u64(now) < @tick < vacant.tick
}
