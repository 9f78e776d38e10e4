// Replays the first worker to its end, then the first two, and so on, to find how many of them
// answer their requests in time.
import parallel
import ./ledger { ClockOverflow }
import ./machine { Mode, Server }
import ./percentile { Percentile, SortedTimes, are_within }
import ./timesheet { Timesheet }
import ./trace { Workload }

// Every worker is to have at least `percent` of its requests within this many ticks.
pub data Promise { within: Int, percent: Percentile }

// The highest of some workers' own percentiles, and the slowest request of them all.
pub data Cell { percentile: Int, slowest: Int }

// Each way has a cell for each number of workers, up to and including its first miss.
pub data Ways { unlimited: List<Cell>, uncontrolled: List<Cell>, controlled: List<Cell> }

pub fn Promise.try_ways(self, workload: Workload, server: Server) -> Ways {
  (unlimited, (uncontrolled, controlled)) = parallel.both_complete(
    () => @try_way(workload, server, :unlimited),
    () => parallel.both_complete(
      () => @try_way(workload, server, :uncontrolled),
      () => @try_way(workload, server, :controlled),
    ),
  )

  Ways { unlimited, uncontrolled, controlled }
}

// A way replays this many rows at once, to keep the cores busy. Any after a miss are thrown away.
const rows_at_once = 4

fn Promise.try_way(self, workload: Workload, server: Server, mode: Mode) -> List<Cell> {
  (count, timed) = (workload.traces.size, Server { ..server, is_timed: true })
  var cells = List<Cell>()
  for done in 0..count by rows_at_once {
    batch = parallel.filled_by(min(rows_at_once, count - done), at => {
      @try_row(workload, done + at + 1, timed, mode)
    })

    for row in batch {
      cell = row else fail ClockOverflow {}
      cells.push(cell)
      if @is_missed_by(cell) { return cells }
    }
  }

  cells
}

// Returns none if the clock overflows, which only matters if the cell is to be shown.
fn Promise.try_row(self, workload: Workload, workers: Size, server: Server, mode: Mode) -> Cell? {
  outcome = machine.replay(workload, workers, server, mode, none, _ => {}) catch ClockOverflow(_) {
    return none
  }

  Cell.new(outcome.timesheets, @percent)
}

fn Cell.new(sheets: [Timesheet], percent: Percentile) -> Cell {
  // The cell is within a limit exactly when each worker has enough of its own requests within it.
  claim every limit: Size {
    (result.percentile <= limit)
      == every sheet in sheets { are_within(sheet.requests, percent, limit) }
  }

  var cell = Cell { percentile: 0, slowest: 0 }
  for sheet in sheets {
    times = SortedTimes.new(sheet.requests)
    cell.percentile = max(cell.percentile, times.percentile(percent))
    cell.slowest = max(cell.slowest, times.slowest())
  }

  cell
}

fn Promise.is_missed_by(self, cell: Cell) -> Bool { cell.percentile > @within }

// Returns a way's number of workers before its first miss, or none if it never misses.
pub fn Promise.workers_before_miss(self, way: [Cell]) -> Size? {
  claim every at in 0..(result else way.size) { way[at].percentile <= @within }
  claim if result is some(miss) { way[miss].percentile > @within }

  way.find_where(cell => @is_missed_by(cell))
}
