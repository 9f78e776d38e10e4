// Who ran which accesses when, in order. It's kept in chunks, so that nothing is moved as the front
// is removed, and the back reuses memory that's still in the cache.

// A worker made `count` accesses from the position `start`, beginning at `tick`.
pub data Run { tick: Int, start: Int, count: u32, worker: u32 }

pub inline fn Run.end(self) -> Int { @start + @count }
pub inline fn Run.last_date(self) -> Int { @tick + @count }
pub inline fn Run.first(self, count: Int) -> Run { Run { ..self, count: u32(count) } }

pub inline fn Run.after(self, count: Int) -> Run {
  Run { tick: @tick + count, start: @start + count, count: u32(@count - count), worker: @worker }
}

const chunk_size = 128

// The log is `oldest[removed..]`, then `middle`, and then `latest`.
pub type RunLog {
  oldest: List<Run> = [],
  removed: Int = 0,
  middle: Deque<List<Run>> = Deque(),
  latest: List<Run> = [],
  spare: List<List<Run>> = [],
}

pub fn RunLog.new() -> RunLog { RunLog {} }

pub fn RunLog.size(self) -> Int {
  @oldest.size - @removed + chunk_size * @middle.size + @latest.size
}

pub inline fn RunLog.push(edit self, run: Run) {
  if @latest.size == chunk_size { @start_chunk() }
  @latest.push(run)
}

fn RunLog.start_chunk(edit self) {
  @middle.push_back(replace(edit @latest, @spare.pop() else []))
  @latest.reserve_exact(chunk_size)
}

// Returns some of the first runs. There are none only if the log was empty at the last `remove`.
pub inline fn RunLog.front(self) -> [Run] { @oldest[@removed..] }

// Removes this many of the runs that `front` gave, which may be 0.
pub inline fn RunLog.remove(edit self, count: Int) {
  @removed += count
  if @removed == @oldest.size { @finish_chunk() }
}

// Removes this many of the first run's accesses.
pub inline fn RunLog.remove_accesses(edit self, count: Int) {
  edit run = @oldest[@removed]
  run = run.after(count)
  @remove(Int(run.count == 0))
}

fn RunLog.finish_chunk(edit self) {
  @oldest.clear()
  @removed = 0
  next = @middle.pop_front() else return swap(edit @oldest, edit @latest)
  @spare.push(replace(edit @oldest, next))
  if @middle.first() is some(following) {
    for at in 0..chunk_size by 2 { following.prefetch(at) }
  }
}

// Returns the runs of one chunk, counting back from the latest, or none if there aren't that many.
pub fn RunLog.chunk_from_back(self, age: Size) -> [Run]? {
  if age == 0 { return @latest[..] }
  if age <= @middle.size { return @middle[@middle.size - age][..] }
  if age == @middle.size + 1 { @front() } else { none }
}

pub inline fn RunLog.retain(edit self, keep: fn(Run) -> Bool) {
  var all = replace(edit self, RunLog {})
  all.remove(0)
  while not all.front().is_empty() {
    for run in all.front() {
      if keep(run) { @push(run) }
    }

    all.remove(all.front().size)
  }
}
