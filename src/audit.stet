// Checks a replay at each access: that it's its worker's next one, and that its page is in a frame.
//
// The real frames never look at a hit, and keep no list of their pages. So this keeps plain frames
// beside them, from nothing but the accesses that are made and the reads that are asked for.
import ./codes { Codes, nowhere, own }
import ./plain/frames as plain { FrameCount }
import ./plain/trace as plain_trace { Page }
import ./trace { Trace }

// `due` is a ring that's longer than any distance between uses. It has the own page of each coming
// access, if that page has been numbered.
data Worker { accesses: read Codes, position: Size = 0, due: List<Page?> }

data Read { page: Page, arrival: Int }

pub type Audit {
  workers: List<Worker>,
  frames: plain.Frames,
  reads: Deque<Read> = Deque(),
  next_page: Page,  // Own pages are numbered after the shared ones, as they're first used.
  now: Int = 0,
}

pub table Breach | message: Str {
  out_of_order   | "a worker skipped or repeated an access"
  too_early      | "an access or a read came before the last access had ended"
  not_in_a_frame | "a worker used a page that wasn't in a frame"
  needless_read  | "a page was read while it was in a frame"
}

pub fn Audit.new(traces: [Trace], shared_end: Size, count: FrameCount) -> Audit {
  var workers = List<Worker>()
  for trace in traces {
    accesses = trace.history.accesses
    workers.push(Worker { accesses, due: List.filled(accesses.longest_distance + 1, none) })
  }

  page_end = shared_end + traces.sum(trace => Int(trace.history.own_count))
  Audit { workers, frames: plain.Frames.new(count, Page(page_end)), next_page: Page(shared_end) }
}

// Checks accesses that a worker makes, one a tick from `now`.
pub fn Audit.touch(edit self, id: Int, start: Int, end: Int, now: Int) {
  for position in start..end {
    @wait_until(now + (position - start))
    page = @page_at(id, position)
    if not @frames.has(page) { fail Breach.not_in_a_frame }
    @frames.touch(page)
    @workers[id].advance()
    @now += 1
  }
}

// Checks a read that a worker asks for, of the page of its next access.
pub fn Audit.request(edit self, id: Int, position: Int, now: Int, arrival: Int) {
  @wait_until(now)
  page = @page_at(id, position)
  if @frames.has(page) { fail Breach.needless_read }
  @reads.push_back(Read { page, arrival })
}

fn Audit.wait_until(edit self, tick: Int) {
  if tick < @now { fail Breach.too_early }
  @now = tick
  while @reads.first() is some(next) and next.arrival <= tick {
    @frames.load(next.page)
    @reads.pop_front()
  }
}

fn Audit.page_at(edit self, id: Int, position: Int) -> Page {
  edit worker = @workers[id]
  if position != worker.position { fail Breach.out_of_order }
  if worker.accesses.items[position] < own { return Page(worker.accesses.shared_page(position)) }

  edit due = worker.due[position % worker.due.size]
  if due is some(page) { return page }
  due = @next_page
  replace(edit @next_page, @next_page + 1)
}

fn Worker.advance(edit self) {
  position = replace(edit @position, @position + 1)
  page = @due[position % @due.size].take() else return
  next_use = @accesses.next_use(position)
  if next_use != nowhere { @due[next_use % @due.size] = page }
}
