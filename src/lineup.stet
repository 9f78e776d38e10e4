// The workers that want the processor, in the order that they become ready.
//
// A worker joins as soon as it's known when it'll be ready, so nothing happens when its wait ends.
// Reads end in the order that they're asked for, and so do turns. Only pauses need sorting.
import ./alarms { Alarms, Entry, vacant }
import ./trace { WorkerId }

// A queue in order of time, in a ring. Its unused slots are vacant, so its front can be read when
// it's empty.
type Line { slots: List<Entry>, front: Int = 0, back: Int = 0, next_tick: u64 = vacant.tick }

fn Line.new(most: Size) -> Line {
  Line { slots: List.filled(1 << u64(most).bit_width(), vacant) }
}

inline fn Line.after(self, at: Int) -> Int { (at +% 1) & (@slots.size - 1) }
inline fn Line.before(self, at: Int) -> Int { (at -% 1) & (@slots.size - 1) }

inline fn Line.push(edit self, entry: Entry) {
  @slots[@back] = entry
  @back = @after(@back)
  @next_tick = min(@next_tick, entry.tick)
}

inline fn Line.pop(edit self) -> Entry {
  entry = Entry { tick: @next_tick, worker: @slots[@front].worker }
  @slots[@front].tick = vacant.tick
  @front = @after(@front)
  @next_tick = @slots[@front].tick
  entry
}

inline fn Line.rotate(edit self, until: u64, take_turn: fn(Entry) -> Int?) {
  var front = @front, back = @back
  while @slots[front].tick < until {
    entry = copy @slots[front]
    tick = take_turn(entry) else break
    @slots[front].tick = vacant.tick
    @slots[back] = Entry { tick: u64(tick), worker: entry.worker }
    (front, back) = (@after(front), @after(back))
  }

  (@front, @back, @next_tick) = (front, back, @slots[front].tick)
}

fn Line.find(self, worker: WorkerId) -> Int? {
  var at = @front
  while at != @back and @slots[at].worker != worker { at = @after(at) }
  if at == @back { none } else { at }
}

fn Line.remove(edit self, worker: WorkerId) {
  var at = @find(worker) else return
  while at != @front {
    @slots[at] = @slots[@before(at)]
    at = @before(at)
  }

  _ = @pop()
}

// A worker that waits for a read that another asked for. `ticket` is the order that they asked in.
data Rider { entry: Entry, ticket: Int }

fn is_earlier_rider(a: Rider, b: Rider) -> Bool {
  (a.entry.tick, a.ticket) < (b.entry.tick, b.ticket)
}

// Workers that are ready at the same tick go in the order of these fields.
pub type Lineup {
  readers: Line,
  riders: Heap<Rider> = Heap(),
  pausers: Alarms,
  others: Line,
  tickets: Int = 0,
  next_rider: u64 = vacant.tick,
}

// Every worker is ready at tick 0.
pub fn Lineup.new(worker_count: Size) -> Lineup {
  var others = Line.new(worker_count)
  for worker in 0..worker_count { others.push(Entry { tick: 0, worker }) }
  Lineup { readers: Line.new(worker_count), pausers: Alarms.new(), others }
}

pub inline fn Lineup.add_reader(edit self, worker: Int, arrival: Int) {
  @readers.push(Entry { tick: u64(arrival), worker })
}

pub fn Lineup.add_rider(edit self, worker: Int, arrival: Int) {
  @riders.push(
    Rider { entry: Entry { tick: u64(arrival), worker }, ticket: @tickets },
    is_earlier_rider,
  )
  @tickets += 1
  @next_rider = min(@next_rider, u64(arrival))
}

pub inline fn Lineup.add_pauser(edit self, worker: Int, end: Int) {
  @pausers.add(Entry { tick: u64(end), worker })
}

// Adds a worker whose turn is up, or that has resumed.
pub inline fn Lineup.add_ready(edit self, worker: Int, now: Int) {
  @others.push(Entry { tick: u64(now), worker })
}

// Returns when the first worker is ready.
pub inline fn Lineup.next_tick(self) -> u64 {
  min(@others.next_tick, min(min(@readers.next_tick, @next_rider), @pausers.next_tick))
}

// Removes the worker that's ready first, which may not be ready yet.
pub inline fn Lineup.pop(edit self) -> Entry {
  read_end = min(@readers.next_tick, @next_rider)
  if @others.next_tick < min(read_end, @pausers.next_tick) { return @others.pop() }
  if @pausers.next_tick < read_end { return @pausers.pop() }
  if @readers.next_tick < @next_rider { return @readers.pop() }
  @pop_with_riders()
}

fn Lineup.pop_with_riders(edit self) -> Entry {
  if @readers.next_tick == @next_rider and not @riders.is_empty() { return @readers.pop() }
  rider = @riders.pop(is_earlier_rider) else panic("an unfinished worker is in line")
  @next_rider = @riders.peek()?.entry.tick else vacant.tick
  rider.entry
}

// These two offer the next worker and its tick to `take_turn`, for as long as it comes from the
// same line. That returns the tick at which it joins that line again, or none to leave it at the
// front.
pub inline fn Lineup.rotate_others(edit self, take_turn: fn(Entry) -> Int?) {
  @others.rotate(min(min(@readers.next_tick, @next_rider), @pausers.next_tick), take_turn)
}

pub inline fn Lineup.rotate_readers(edit self, take_turn: fn(Entry) -> Int?) {
  @readers.rotate(min(min(@others.next_tick, @next_rider), @pausers.next_tick), take_turn)
}

// Returns when the read that a worker is in line for ends, or ended.
pub fn Lineup.read_end(self, worker: WorkerId) -> u64? {
  @readers.find(worker).map(at => @readers.slots[at].tick)
    else @riders.unordered().first_where(rider => rider.entry.worker == worker)?.entry.tick
}

pub fn Lineup.remove(edit self, worker: WorkerId) {
  @readers.remove(worker)
  @riders.retain(rider => rider.entry.worker != worker, is_earlier_rider)
  @next_rider = @riders.peek()?.entry.tick else vacant.tick
  @pausers.remove(worker)
  @others.remove(worker)
}
