// Reads workers' memory traces. A line such as "web-1: 4 5 s9 ~200 4" adds to the trace of web-1,
// which uses its own pages 4 and 5 and the shared page 9, pauses for 200 ticks, and uses 4 again.
import ./codes { SharedPage }
import ./gaps { Scratch }
import ./history { History, Window, marks_give_set }
import ./load { count_used, ever_uses, is_used }
import ./marks { Cursor }
import ./piece { PageName, Piece, Problem }
import ./slots { Slots }
import ./steps { unknown }
import ./working_set { Uses }

// A worker's position in the file, from 0.
pub type WorkerId = Size

// A wait for something other than the disk, which comes before the access at this position.
pub data Pause { position: Size, ticks: Int }

pub data Trace {
  name: Text,
  history: History,
  new_shared_count: Size,  // How many of its shared pages no earlier worker uses.
  pauses: List<Pause>,     // These are in order, with at most one for a position.
}

pub type Workload {
  pub readonly traces: List<Trace>,
  pub readonly window: Window,
  pub readonly shared_end: Size,
}
  // Every SharedPage is below `shared_end`, and counts as new for just one worker.
  claim every page: SharedPage { page < @shared_end or not is_used(uses_of(@traces), page) }
  claim every count in 0..@traces.size + 1 { counts_each_once(@traces[..count], @shared_end) }

pub spec fn uses_of(traces: [Trace]) -> [Uses] { traces.map(trace => trace.history.uses) }

pub spec fn counts_each_once(traces: [Trace], shared_end: Int) -> Bool {
  traces.sum(trace => Int(trace.new_shared_count)) == count_used(uses_of(traces), shared_end)
}

// Returns how many different pages the first of a workload's traces use.
pub fn page_count(traces: [Trace]) -> Int {
  traces.sum(trace => trace.history.own_count + trace.new_shared_count)
}

pub type Invalid = line(number: Int, problem: Problem) | no_workers | no_accesses(name: Text)

pub fn Invalid.message(self) -> Text {
  match self {
    :line(number, problem) => "line {number}: {problem.message}"
    :no_workers => "there are no workers"
    :no_accesses(name) => "{name} uses no pages"
  }
}

// Each long name's place among those that have been seen.
type Places = Map<PageName, u32>

// A trace that's still being read.
data Draft { slots: Slots = Slots {}, pauses: List<Pause> = [], places: Places = Map() }

pub type Parser {
  drafts: Map<Text, Draft> = Map(),
  shared_places: Places = Map(),
  short_shared_end: Size = 0,
  line_count: Int = 0,
}

pub fn Parser.new() -> Parser { Parser {} }

// Adds the next piece of the input.
pub fn Parser.add(edit self, piece: Piece) {
  var slot_at: Size = 0, long_at: Size = 0, pause_at: Size = 0
  for passage in piece.passages {
    edit draft = @drafts.get_or_insert_by(passage.name, () => Draft {})
    for pause in piece.pauses[pause_at..passage.pauses_end] {
      position = draft.slots.items.size + pause.position - slot_at
      draft.add_pause(position, pause.ticks) catch problem {
        fail Invalid.line(@line_count + pause.line, problem)
      }
    }

    items = piece.slots[slot_at..passage.slots_end]
    long_names = piece.long_names[long_at..passage.long_names_end]
    draft.add_slots(items, long_names, edit @shared_places) catch problem {
      fail Invalid.line(@line_count + piece.line_count, problem)
    }

    (slot_at, long_at, pause_at) = (passage.slots_end, passage.long_names_end, passage.pauses_end)
  }

  @short_shared_end = max(@short_shared_end, piece.short_shared_end)
  @line_count += piece.line_count
  if piece.problem is some(problem) { fail Invalid.line(@line_count, problem) }
}

// Traces are finished in at most this many batches, each of which sets up its scratch space once.
const batch_count = 64

data Job { name: Text, draft: Draft, history: History? = none }

pub fn Parser.finish(take self, window: Window) -> Workload {
  if @drafts.is_empty() { fail Invalid.no_workers }
  var jobs = List<Job>()
  for name, edit draft in @drafts {
    if draft.slots.items.is_empty() { fail Invalid.no_accesses(name) }
    draft.places = Map()
    jobs.push(Job { name, draft: replace(edit draft, Draft {}) })
  }

  jobs.parallel_chunks(jobs.size.ceil_div(batch_count), (_, edit batch) => {
    var scratch = Scratch {}
    for edit job in batch {
      accesses = replace(edit job.draft.slots, Slots {})
      job.history = History.new(accesses, @short_shared_end, window, edit scratch)
    }
  })

  shared_end = @short_shared_end + @shared_places.size
  var traces = List<Trace>(), is_seen = List.filled(shared_end, false)
  for job in take jobs {
    Job { name, draft, history } = take job
    add_trace(
      name,
      history else panic("every job has run"),
      draft.pauses,
      edit traces,
      edit is_seen,
    )
  }

  if page_count(traces) > u32.max_value() { fail Invalid.line(@line_count, :too_many_pages) }
  Workload { traces, window, shared_end }
}

spec fn have_seen(traces: [Trace], is_seen: [Bool]) -> Bool {
  (every page: SharedPage {
    (is_seen.get(page) else false) == is_used(uses_of(traces), page)
  })
    and traces.sum(trace => Int(trace.new_shared_count)) == is_seen.count(seen => seen)
    and every count in 0..traces.size + 1 { counts_each_once(traces[..count], is_seen.size) }
}

fn add_trace(
  take name: Text,
  take history: History,
  take pauses: List<Pause>,
  edit traces: List<Trace>,
  edit is_seen: [Bool],
) {
  proved require have_seen(traces, is_seen)
  claim have_seen(traces, is_seen)

  spec uses = history.uses
  new_shared_count = see_shared_pages(history, edit is_seen)
  traces.push(Trace { name, history, new_shared_count, pauses })
  prove uses_of(traces) == uses_of(old traces) + [uses]

  proof counts_seen(is_seen, uses_of(traces), is_seen.size)
}

// Returns how many of them hadn't been seen.
fn see_shared_pages(history: History, edit is_seen: [Bool]) -> Size {
  claim result == is_seen.count(seen => seen) - (old is_seen).count(seen => seen)
  claim every page: SharedPage {
    (is_seen.get(page) else false)
      == (((old is_seen).get(page) else false) or ever_uses(history.uses, page))
  }

  var count: Size = 0, first = Cursor.new(history.shared_firsts)

  while first.position < history.accesses.size {
    invariant every page: SharedPage {
      (is_seen.get(page) else false)
        == (((old is_seen).get(page) else false) or first.passed(page) > 0)
    }

    if first.shared_page(history.accesses) is some(page) {
      count += Int(not replace(edit is_seen[page], true))
    }

    first.advance()
  }

  prove every page: SharedPage { first.passed(page) == Int(ever_uses(history.uses, page)) } by {
    marks_give_set(first.pages, [], history.uses.whole(), history.accesses.size, page)
  }

  count
}

proof fn counts_seen(is_seen: [Bool], all: [Uses], end: Int) {
  require 0 <= end <= is_seen.size, every page, seen in is_seen { seen == is_used(all, page) }
  decreases end
  claim is_seen[..end].count(seen => seen) == count_used(all, end)

  if end > 0 { counts_seen(is_seen, all, end - 1) }
}

fn Draft.add_pause(edit self, position: Size, ticks: Int) {
  if edit @pauses.last() is some(pause) and pause.position == position {
    pause.ticks = pause.ticks.checked_add(ticks) else fail Problem.pause_too_long
  } else if ticks > 0 {
    @pauses.push(Pause { position, ticks })
  }
}

fn Draft.add_slots(edit self, items: [u16], long_names: [PageName], edit shared_places: Places) {
  var at = @slots.items.size
  @slots.items.extend(items)
  for name in long_names {
    while @slots.items[at] != unknown { at += 1 }
    is_shared = name % 2 == 1
    place = if is_shared {
      place_of(name, edit shared_places)
    } else {
      place_of(name, edit @places)
    }

    @slots.set_long(at, place, is_shared)
    at += 1
  }
}

fn place_of(name: PageName, edit places: Places) -> u32 {
  if places.get(name) is some(known) { return known }
  place = u32.of(places.size) else fail Problem.too_many_pages
  places[name] = place
  place
}
