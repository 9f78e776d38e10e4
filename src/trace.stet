// Reads workers' memory traces. A line such as "web-1: 4 5 s9 ~200 4" adds to the trace of web-1,
// which uses its own pages 4 and 5 and the shared page 9, pauses for 200 ticks, and uses 4 again.
//
// Pages are renumbered from 0 as they're read, so that a replay indexes lists and hashes nothing.
import ./piece { PageName, Piece, Problem }
import ./steps { unknown }

// A worker's position in the file, from 0.
pub type WorkerId = Size

// A page's number among all the pages of all the workers.
pub type Page = u32

// A page's number among those that one worker uses.
pub type LocalPage = u32

// A wait for something other than the disk, which comes before the access at this position.
pub data Pause { position: Size, ticks: Int }

pub data Trace {
  name: Text,
  accesses: List<LocalPage> = [],
  pages: List<Page> = [],    // This is indexed by LocalPage.
  pauses: List<Pause> = [],  // These are in order, with at most one for a position.
  shared_count: Size = 0,
}

pub data Workload { traces: List<Trace>, page_count: u32 }

pub type Invalid = line(number: Int, problem: Problem) | no_workers | no_accesses(name: Text)

pub fn Invalid.message(self) -> Text {
  match self {
    :line(number, problem) => "line {number}: {problem.message}"
    :no_workers => "there are no workers"
    :no_accesses(name) => "{name} uses no pages"
  }
}

// A trace that's still being read.
data Draft { trace: Trace, local_pages: Map<PageName, LocalPage> = Map() }

// Gives out the numbers that all the workers have in common.
data Numbering { count: u32 = 0, shared_pages: Map<PageName, Page> = Map() }

pub type Parser { drafts: Map<Text, Draft>, numbering: Numbering, line_number: Int }

pub fn Parser.new() -> Parser {
  Parser { drafts: Map(), numbering: Numbering {}, line_number: 0 }
}

// Adds the next piece of the input.
pub fn Parser.add(edit self, piece: Piece) {
  var slot_at: Size = 0, long_at: Size = 0, pause_at: Size = 0
  for passage in piece.passages {
    name = passage.name
    edit draft = @drafts.get_or_insert_by(name, () => Draft { trace: Trace { name } })
    for pause in piece.pauses[pause_at..passage.pauses_end] {
      position = draft.trace.accesses.size + pause.position - slot_at
      draft.trace.add_pause(position, pause.ticks) catch problem {
        fail Invalid.line(@line_number + pause.line, problem)
      }
    }

    for slot in piece.slots[slot_at..passage.slots_end] {
      page = if slot == unknown { piece.long_names[long_at] } else { u64(slot) }
      long_at += Int(slot == unknown)
      draft.add_access(page, edit @numbering) catch problem {
        fail Invalid.line(@line_number + piece.line_count, problem)
      }
    }

    (slot_at, pause_at) = (passage.slots_end, passage.pauses_end)
  }

  @line_number += piece.line_count
  if piece.problem is some(problem) { fail Invalid.line(@line_number, problem) }
}

pub fn Parser.finish(take self) -> Workload {
  if @drafts.is_empty() { fail Invalid.no_workers }
  var traces = List<Trace>()
  for name, edit draft in @drafts {
    if draft.trace.accesses.is_empty() { fail Invalid.no_accesses(name) }
    traces.push(replace(edit draft.trace, Trace { name }))
  }

  Workload { traces, page_count: @numbering.count }
}

fn Trace.add_pause(edit self, position: Size, ticks: Int) {
  if edit @pauses.last() is some(pause) and pause.position == position {
    pause.ticks = pause.ticks.checked_add(ticks) else fail Problem.pause_too_long
  } else if ticks > 0 {
    @pauses.push(Pause { position, ticks })
  }
}

fn Draft.add_access(edit self, name: PageName, edit numbering: Numbering) {
  local_page = @local_pages.get(name) else { @add_page(name, numbering.page_for(name)) }
  @trace.accesses.push(local_page)
}

fn Draft.add_page(edit self, name: PageName, page: Page) -> LocalPage {
  local_page = LocalPage(@trace.pages.size)
  @local_pages[name] = local_page
  @trace.pages.push(page)
  @trace.shared_count += Int(name % 2 == 1)
  local_page
}

// Numbers a page that a worker is using for the first time.
fn Numbering.page_for(edit self, name: PageName) -> Page {
  if name % 2 == 1 and @shared_pages.get(name) is some(known) { return known }
  page = @count
  @count = page.checked_add(1) else fail Problem.too_many_pages
  if name % 2 == 1 { @shared_pages[name] = page }
  page
}
