// Workers that are pausing, in order of when their pauses end and then of their places in the file.

pub data Entry { tick: u64, worker: Int }

// This comes after every real entry, since the clock stays below 2^63.
pub const vacant = Entry { tick: u64.max_value(), worker: 0 }

fn is_sooner(a: Entry, b: Entry) -> Bool { (a.tick, a.worker) < (b.tick, b.worker) }

// Only this many are kept sorted, and the rest wait in a heap.
const most_sorted = 64

// An entry that belongs among this many of the last is put there with vectors, and no branch.
const row = 8

const room = 256

type Place = Int where row <= it <= room

// The sorted entries are from `front` up to `back`, and creep toward the arrays' end.
pub type Alarms {
  pub readonly next_tick: u64 = vacant.tick,
  front: Place = row,
  back: Place = row,
  // These come after the sorted ones, which are full if there are any.
  later: Heap<Entry> = Heap(),
  ticks: [u64; room + 1] = [0; room + 1],  // Those before `front` are 0.
  workers: [Int; room + 1] = [0; room + 1],
}

pub fn Alarms.new() -> Alarms { Alarms {} }

pub inline fn Alarms.add(edit self, entry: Entry) {
  back = @back
  if back == room or back - @front == most_sorted or @ticks[back - row] >= entry.tick {
    return @add_anywhere(entry)
  }

  // Each place keeps its entry, or takes the new one, or takes the one before it.
  @ticks[back] = vacant.tick
  at = back - row
  var (ticks, workers) = ([u64(0); row], [0; row])
  for k in 0..row {
    (tick, worker) = (@ticks[at + k], @workers[at + k])
    is_after = (tick > entry.tick) | ((tick == entry.tick) & (worker > entry.worker))
    ticks[k] = if is_after { tick } else { entry.tick }
    workers[k] = if is_after { worker } else { entry.worker }
  }

  for k in 0..row {
    (tick, worker) = (@ticks[at + k + 1], @workers[at + k + 1])
    is_after = (tick > entry.tick) | ((tick == entry.tick) & (worker > entry.worker))
    ticks[k] = if is_after { ticks[k] } else { tick }
    workers[k] = if is_after { workers[k] } else { worker }
  }

  for k in 0..row { @ticks[at + k + 1] = ticks[k] }
  for k in 0..row { @workers[at + k + 1] = workers[k] }
  @back = back + 1
  @next_tick = min(@next_tick, entry.tick)
}

fn Alarms.add_anywhere(edit self, entry: Entry) {
  if @back - @front == most_sorted {
    last = @entry_at(@back - 1)
    if is_sooner(last, entry) { return @later.push(entry, is_sooner) }
    @later.push(last, is_sooner)
    @back -= 1
  }

  if @back == room {
    count = @back - @front
    @ticks.copy_items(@front, row, count)
    @workers.copy_items(@front, row, count)
    (@front, @back) = (row, row + count)
  }

  var at = @back
  while at > @front and is_sooner(entry, @entry_at(at - 1)) {
    (@ticks[at], @workers[at]) = (@ticks[at - 1], @workers[at - 1])
    at -= 1
  }

  (@ticks[at], @workers[at]) = (entry.tick, entry.worker)
  @back += 1
  @next_tick = @ticks[@front]
}

inline fn Alarms.entry_at(self, at: Place) -> Entry {
  Entry { tick: @ticks[at], worker: @workers[at] }
}

// Removes the first entry, which has to exist.
pub inline fn Alarms.pop(edit self) -> Entry {
  entry = Entry { tick: @next_tick, worker: @workers[@front] }
  @ticks[@front] = 0
  @front += 1
  @next_tick = @ticks[@front] | (0 -% u64(@front == @back))
  if not @later.is_empty() { @refill() }
  entry
}

fn Alarms.refill(edit self) {
  if @later.pop(is_sooner) is some(entry) { @add_anywhere(entry) }
}

pub fn Alarms.remove(edit self, worker: Int) {
  ahead = @workers[@front..@back].find(worker)
    else return @later.retain(entry => entry.worker != worker, is_sooner)

  @ticks.copy_items(@front, @front + 1, ahead)
  @workers.copy_items(@front, @front + 1, ahead)
  _ = @pop()
}
