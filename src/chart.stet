// Charts completed work against the number of workers, without control and with it.
import unicode
import ./ledger { Ledger }
import ./report { work_rate }
import ./sweep { Trial }

const bar_width = 20
const divider = "── thrashing begins "
const legend = """
  Bars: █ useful work  ░ paging wait  · idle
  rate: the accesses completed per 1,000 ticks  ideal: that with unlimited frames
  sets: the peak total of the working sets, in pages
  until: the tick at which the row is judged
  """

// Draws a row for each trial, and a line below the first `fit` of them if there are more.
pub fn draw(trials: [Trial], fit: Size) -> Text {
  var rows: List<List<Text>> = [
    ["workers", "sets", "until", "ideal", "no control", "rate", "control", "rate"],
  ]
  for trial in trials {
    judged = trial.judged
    rows.push([
      trial.workers.with_commas(),
      trial.peak_total.with_commas(),
      judged.unlimited.now.with_commas(),
      work_rate(judged.unlimited),
      bar(judged.uncontrolled),
      work_rate(judged.uncontrolled),
      bar(judged.controlled),
      work_rate(judged.controlled),
    ])
  }

  table = unicode.format_table(rows, [:right, :right, :right, :right, :left, :right, :left, :right])
  var text = ""
  for at, line in table.lines() {
    if at == fit + 1 {
      text.add("{divider}{"─".repeat(line.char_count() - divider.char_count())}\n")
    }

    text.add("{line}\n")
  }

  "{text}{legend}\n"
}

// Divides a bar as the ticks were divided. The boundaries are rounded and not the parts, so that
// every bar has the same width.
fn bar(ticks: Ledger) -> Text {
  work_end = cells(ticks.work, ticks.now)
  paging_end = cells(ticks.work + ticks.paging, ticks.now)
  "█".repeat(work_end) + "░".repeat(paging_end - work_end) + "·".repeat(bar_width - paging_end)
}

fn cells(part: Int, whole: Int) -> Int {
  part.mul_div(bar_width, whole, :half_even) else panic("a replay takes at least a tick")
}
