// The one paging disk, which reads a page at a time, in the order that they were asked for.
import ./trace { Page, WorkerId }

pub type ReadTicks = Int where it >= 1

data Read { page: Page, first_waiter: WorkerId, last_waiter: WorkerId }

// A worker waits for one page at most, so the waiters of each read are chained through
// `next_waiter`.
pub type Disk {
  read_ticks: ReadTicks,
  queue: Deque<Read>,
  pub readonly ticks_left: Int,  // Of the read at the front of the queue.
  pub readonly read_count: Int,  // Of those that have finished.
  tickets: List<Int>,            // For each page, how many reads came before its latest, or -1.
  next_waiter: List<WorkerId?>,
  to_wake: WorkerId? = none,
}

pub fn Disk.new(read_ticks: ReadTicks, page_count: u32, worker_count: Size) -> Disk {
  Disk {
    read_ticks,
    queue: Deque(),
    ticks_left: read_ticks,
    read_count: 0,
    tickets: List.filled(page_count, -1),
    next_waiter: List.filled(worker_count, none),
  }
}

pub fn Disk.is_busy(self) -> Bool { not @queue.is_empty() }

// A shared page that's already on its way is read only once.
pub fn Disk.request(edit self, page: Page, worker: WorkerId) {
  if edit @queue.get(@tickets[page] - @read_count) is some(read) {
    @next_waiter[read.last_waiter] = worker
    read.last_waiter = worker
  } else {
    @tickets[page] = @read_count + @queue.size
    @queue.push_back(Read { page, first_waiter: worker, last_waiter: worker })
  }
}

// Lets time pass, at most until the current read ends. If it does end, this returns its page, and
// `take_waiter` then gives the workers that asked for it.
pub fn Disk.work(edit self, ticks: Int) -> Page? {
  require not @is_busy() or ticks <= @ticks_left
  require @to_wake is none

  if not @is_busy() { return none }
  @ticks_left -= ticks
  if @ticks_left > 0 { return none }

  read = @queue.remove(0)
  @ticks_left = @read_ticks
  @read_count += 1
  @to_wake = read.first_waiter
  read.page
}

// Returns the next worker whose page has come, in the order that they asked.
pub fn Disk.take_waiter(edit self) -> WorkerId? {
  worker = try @to_wake
  @to_wake = @next_waiter[worker].take()
  worker
}
