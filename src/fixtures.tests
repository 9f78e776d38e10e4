// Helpers that several modules' tests share.
import ./gaps { Scratch }
import ./history { History, Window }
import ./ledger { Ledger }
import ./machine { Event, Mode, Outcome, Server }
import ./piece { Piece }
import ./slots { Slots }
import ./steps { short_numbers }
import ./timesheet { Timesheet }
import ./trace { Parser, Workload }
import ./codes

pub fn workload_of(text: Str, window: Window = 1) -> Workload {
  var parser = Parser.new()
  parser.add(Piece.new(text))
  parser.finish(window)
}

// Tests check each access, as the command does only with --check.
pub fn checked_server(
  frames: Int,
  read_ticks: Int = 10,
  quantum: Int = 2,
  window: Window = 100,
  swap_after: Int? = none,
) -> Server {
  Server { frames, read_ticks, quantum, window, swap_after, is_checked: true }
}

pub fn timed(server: Server) -> Server { Server { ..server, is_timed: true } }

// Replays every worker in the text, and returns the outcome and the events.
pub fn replay_of(
  text: Str,
  server: Server,
  mode: Mode,
  deadline: Int? = none,
) -> (Outcome, List<Event>) {
  workload = workload_of(text, server.window)
  var events = List<Event>()
  outcome = machine.replay(workload, workload.traces.size, server, mode, deadline, event => {
    events.push(event)
  })

  (outcome, events)
}

pub fn outcome_of(text: Str, server: Server, mode: Mode = :uncontrolled) -> Outcome {
  replay_of(text, server, mode).0
}

pub fn timesheets_of(text: Str, server: Server, mode: Mode = :uncontrolled) -> List<Timesheet> {
  outcome_of(text, timed(server), mode).timesheets
}

pub fn ledger_of(work: Int, paging: Int, idle: Int) -> Ledger {
  var ticks = Ledger.new()
  ticks.charge(work, :work)
  ticks.charge(paging, :paging)
  ticks.charge(idle, :idle)
  ticks
}

// An even slot is an own page, and an odd one is the shared page with half that number.
pub fn history_of(items: [u16], window: Window) -> History {
  var scratch = Scratch {}
  History.new(Slots { items }, short_numbers, window, edit scratch)
}

// Decodes each worker's accesses. Its own pages are numbered in order of first use, and so are the
// shared ones.
pub fn accesses_of(workload: Workload) -> List<Text> {
  var shared_numbers = Map<Int, Int>()
  workload.traces.map(trace => {
    accesses = trace.history.accesses
    var pages = List<Text>.filled(accesses.size, ""), own_count = 0
    for at in 0..accesses.size {
      if accesses.items[at] < codes.own {
        pages[at] = "s{shared_numbers.get_or_insert(accesses.shared_page(at), shared_numbers.size)}"
        continue
      }

      if pages[at].is_empty() {
        pages[at] = "{own_count}"
        own_count += 1
      }

      next = accesses.next_use(at)
      if next != codes.nowhere { pages[next] = pages[at] }
    }

    pages.join(" ")
  })
}
