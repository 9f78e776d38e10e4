// Keeps a replay's events, and lists them. None can be printed until the replay has ended, since it
// may be refused, and since the columns' widths depend on them all.
import unicode
import ./machine { Event }
import ./trace { Workload }

// There may be many millions of these, so they're kept small. There are under 2^32 pages.
data Row { tick: Int, worker: u32, set_size: u32, total: u32, is_suspension: Bool }

pub type EventLog { rows: List<Row> = [] }

pub fn EventLog.new() -> EventLog { EventLog {} }

pub fn EventLog.add(edit self, event: Event) {
  :suspended(worker) | :resumed(worker) = event.move
  @rows.push(Row {
    tick: event.tick,
    worker: u32(worker),
    set_size: u32(event.set_size),
    total: u32(event.total),
    is_suspension: event.move is :suspended(_),
  })
}

// Writes a table a line at a time, with the layout of `unicode.format_table`.
pub fn EventLog.write<E>(self, workload: Workload, add: fn([u8]) fails E) {
  if @rows.is_empty() { return add("Nobody was suspended.\n") }

  name_widths = workload.traces.map(trace => unicode.display_width(trace.name))
  name_width = max(@highest(row => name_widths[row.worker]), "worker".size)
  tick_width = max(@highest(row => row.tick).with_commas().size, "tick".size)
  set_width = max(@highest(row => row.set_size).with_commas().size, "its set".size)
  total_width = max(@highest(row => row.total).with_commas().size, "total after".size)

  add("{"tick".pad_start(tick_width)}  event    {"worker".pad_end(name_width)}  ")
  add("{"its set".pad_start(set_width)}  {"total after".pad_start(total_width)}\n")
  names = workload.traces.map(trace => unicode.pad_end(trace.name, name_width))
  for row in @rows {
    tick = row.tick.with_commas().pad_start(tick_width)
    verb = if row.is_suspension { "suspend" } else { "resume " }
    set_size = Int(row.set_size).with_commas().pad_start(set_width)
    total = Int(row.total).with_commas().pad_start(total_width)
    add("{tick}  {verb}  {names[row.worker]}  {set_size}  {total}\n")
  }
}

fn EventLog.highest(self, figure: fn(Row) -> Int) -> Int {
  var highest = 0
  for row in @rows { highest = max(highest, figure(row)) }
  highest
}
