// Reads workers' memory traces. A line such as "web-1: 4 5 s9 ~200 4" adds to the trace of web-1,
// which uses its own pages 4 and 5 and the shared page 9, pauses for 200 ticks, and uses 4 again.
//
// Pages are renumbered from 0 as they're read, so that a replay indexes lists and hashes nothing.

// A worker's position in the file, from 0.
pub type WorkerId = Size

// A page's number among all the pages of all the workers.
pub type Page = u32

// A page's number among those that one worker uses.
pub type LocalPage = u32

// A wait for something other than the disk, which comes before the access at this position.
pub data Pause { position: Size, ticks: Int }

pub data Trace {
  name: Text,
  accesses: List<LocalPage> = [],
  pages: List<Page> = [],    // This is indexed by LocalPage.
  pauses: List<Pause> = [],  // These are in order, with at most one for a position.
  shared_count: Size = 0,
}

pub data Workload { traces: List<Trace>, page_count: u32 }

pub table Problem | message: Str {
  no_name         | "expected a worker's name and a colon"
  bad_name        | "a worker's name must be one word of printable UTF-8"
  bad_step        | "expected a page (7), a shared page (s7) or a pause (~7), below 2^63"
  pause_too_long  | "these pauses add up to 2^63 ticks or more"
  too_many_pages  | "there are 2^32 different pages or more"
  hidden_line     | "a comment goes on after a carriage return, which doesn't end a line"
}

pub type Invalid = line(number: Int, problem: Problem) | no_workers | no_accesses(name: Text)

pub fn Invalid.message(self) -> Text {
  match self {
    :line(number, problem) => "line {number}: {problem.message}"
    :no_workers => "there are no workers"
    :no_accesses(name) => "{name} uses no pages"
  }
}

// A page as the file names it.
data PageName { number: Int, is_shared: Bool }

// A trace that's still being read.
data Draft { trace: Trace, local_pages: Map<PageName, LocalPage> = Map() }

// Gives out the numbers that all the workers have in common.
data Numbering { count: u32 = 0, shared_pages: Map<Int, Page> = Map() }

pub type Parser { drafts: Map<Text, Draft>, numbering: Numbering, line_number: Int }

pub fn Parser.new() -> Parser {
  Parser { drafts: Map(), numbering: Numbering {}, line_number: 0 }
}

pub fn Parser.add_line(edit self, line: [u8]) {
  @line_number += 1
  (content, comment) = line.cut('#')
  if comment?.cut('\r') is some((_, some(rest))) and not rest.all(byte => byte.is_space()) {
    fail Invalid.line(@line_number, :hidden_line)
  }

  if content.trim().is_empty() { return }
  @add_steps(content) catch problem { fail Invalid.line(@line_number, problem) }
}

pub fn Parser.finish(take self) -> Workload {
  if @drafts.is_empty() { fail Invalid.no_workers }
  var traces = List<Trace>()
  for name, edit draft in @drafts {
    if draft.trace.accesses.is_empty() { fail Invalid.no_accesses(name) }
    traces.push(replace(edit draft.trace, Trace { name }))
  }

  Workload { traces, page_count: @numbering.count }
}

fn Parser.add_steps(edit self, content: [u8]) {
  (label, some(steps)) = content.cut(':') else fail Problem.no_name
  name = label.trim().utf8() else fail Problem.bad_name
  if name.is_empty() { fail Problem.no_name }
  if name.chars.any(c => c.is_space() or c.is_unsafe_to_print()) { fail Problem.bad_name }

  edit draft = @drafts.get_or_insert_by(name, () => Draft { trace: Trace { name } })
  for step in steps.words() {
    has_prefix = step[0] is 's' | '~'
    number = step[Int(has_prefix)..].parse_digits(10) else fail Problem.bad_step
    if step[0] == '~' {
      draft.trace.add_pause(number)
    } else {
      draft.add_access(PageName { number, is_shared: has_prefix }, edit @numbering)
    }
  }
}

fn Trace.add_pause(edit self, ticks: Int) {
  if edit @pauses.last() is some(pause) and pause.position == @accesses.size {
    pause.ticks = pause.ticks.checked_add(ticks) else fail Problem.pause_too_long
  } else if ticks > 0 {
    @pauses.push(Pause { position: @accesses.size, ticks })
  }
}

fn Draft.add_access(edit self, name: PageName, edit numbering: Numbering) {
  local_page = @local_pages.get(name) else { @add_page(name, numbering.page_for(name)) }
  @trace.accesses.push(local_page)
}

fn Draft.add_page(edit self, name: PageName, page: Page) -> LocalPage {
  local_page = LocalPage(@trace.pages.size)
  @local_pages[name] = local_page
  @trace.pages.push(page)
  @trace.shared_count += Int(name.is_shared)
  local_page
}

// Numbers a page that a worker is using for the first time.
fn Numbering.page_for(edit self, name: PageName) -> Page {
  if name.is_shared and @shared_pages.get(name.number) is some(known) { return known }
  page = @count
  @count = page.checked_add(1) else fail Problem.too_many_pages
  if name.is_shared { @shared_pages[name.number] = page }
  page
}
