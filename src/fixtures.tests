// Helpers that several modules' tests share.
import ./gaps { Scratch }
import ./history { History, Window }
import ./ledger { Ledger }
import ./piece { Piece }
import ./slots { Slots }
import ./steps { short_numbers }
import ./trace { Parser, Workload }
import ./codes

pub fn workload_of(text: Str, window: Window = 1) -> Workload {
  var parser = Parser.new()
  parser.add(Piece.new(text))
  parser.finish(window)
}

pub fn ledger_of(work: Int, paging: Int, idle: Int) -> Ledger {
  var ticks = Ledger.new()
  ticks.charge(work, :work)
  ticks.charge(paging, :paging)
  ticks.charge(idle, :idle)
  ticks
}

// An even slot is an own page, and an odd one is the shared page with half that number.
pub fn history_of(items: [u16], window: Window) -> History {
  var scratch = Scratch {}
  History.new(Slots { items }, short_numbers, window, edit scratch)
}

// Decodes each worker's accesses. Its own pages are numbered in order of first use, and so are the
// shared ones.
pub fn accesses_of(workload: Workload) -> List<Text> {
  var shared_numbers = Map<Int, Int>()
  workload.traces.map(trace => {
    accesses = trace.history.accesses
    var pages = List<Text>.filled(accesses.size, ""), own_count = 0
    for at in 0..accesses.size {
      if accesses.items[at] < codes.own {
        pages[at] = "s{shared_numbers.get_or_insert(accesses.shared_page(at), shared_numbers.size)}"
        continue
      }

      if pages[at].is_empty() {
        pages[at] = "{own_count}"
        own_count += 1
      }

      next = accesses.next_use(at)
      if next != codes.nowhere { pages[next] = pages[at] }
    }

    pages.join(" ")
  })
}
