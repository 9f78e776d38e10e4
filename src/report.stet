// Lays out results as text.
import parallel
import unicode
import ./ledger { Ledger }
import ./loss { Percent }
import ./machine { Outcome }
import ./percentile { Percentile, SortedTimes }
import ./promise { Cell, Promise, Ways }
import ./rounded { Rounded }
import ./sweep { OwnLoss, Trial }
import ./timesheet { Timesheet }
import ./trace { Workload }
import ./tracker

pub fn working_sets(workload: Workload) -> Text {
  var rows: List<List<Text>> = [["worker", "accesses", "pages", "shared", "peak set", "mean set"]]
  measured = parallel.map(workload.traces, trace => tracker.measure(trace.history))
  for at, trace in workload.traces {
    sizes = measured[at]
    rows.push([
      trace.name,
      trace.history.accesses.size.with_commas(),
      (trace.history.own_count + trace.history.shared_count).with_commas(),
      trace.history.shared_count.with_commas(),
      sizes.peak.with_commas(),
      sizes.mean.to_fixed(1),
    ])
  }

  labeled_table(rows)
}

pub fn comparison(uncontrolled: Outcome, controlled: Outcome) -> Text {
  var rows: List<List<Text>> = [["", "no control", "control"]]
  right = figures(controlled)
  for at, (label, left) in figures(uncontrolled) { rows.push([label, left, right[at].1]) }
  labeled_table(rows)
}

fn figures(outcome: Outcome) -> List<(Text, Text)> {
  ticks = outcome.ticks
  [
    ("ticks", ticks.now.with_commas()),
    ("  useful work", ticks.work.with_commas()),
    ("  paging wait", ticks.paging.with_commas()),
    ("  idle", ticks.idle.with_commas()),
    ("work per 1,000 ticks", work_rate(ticks)),
    ("pages read", outcome.reads.with_commas()),
    ("peak total of sets", outcome.peak_total.with_commas()),
    ("suspensions", outcome.suspensions.with_commas()),
    ("longest suspension", outcome.longest_suspension.with_commas()),
  ]
}

pub fn timesheets(workload: Workload, sheets: [Timesheet], percent: Percentile) -> Text {
  var rows: List<List<Text>> = [
    ["worker", "requests", "median", "p{percent}", "slowest"]
      + ["working", "paused", "suspended", "disk", "processor", "finish"],
  ]
  for at, sheet in sheets {
    times = SortedTimes.new(sheet.requests)
    numbers = [
      sheet.requests.size,
      times.percentile(50),
      times.percentile(percent),
      times.slowest(),
      sheet.working,
      sheet.paused,
      sheet.suspended,
      sheet.disk,
      sheet.processor,
      sheet.finish,
    ]

    rows.push([workload.traces[at].name] + numbers.map(number => number.with_commas()))
  }

  labeled_table(rows)
}

pub fn verdict(workload: Workload, trials: [Trial], fit: Size, allowed_loss: Percent) -> Text {
  var text = "No thrashing, up to the {workers(fit)} in the traces.\n"
  if trials.get(fit) is some(first) {
    text = if fit == 0 { "No worker fits." } else { "The server bears {workers(fit)}." }
    loss = first.judged.loss().rounded(allowed_loss)
    text.add(" With {first.workers}, paging costs {loss.text()}% of the work.\n")
  }

  if sweep.first_with_own_loss(trials[..fit], allowed_loss) is some(at) {
    OwnLoss { worker, loss } = trials[at].greatest_own_loss
    text.add("But with {workers(trials[at].workers)}, paging costs {workload.traces[worker].name} ")
    text.add("{loss.rounded(allowed_loss).text()}% of its own work.\n")
  }

  last = trials[trials.size - 1]
  text.add("Work per 1,000 ticks with {workers(last.workers)}: ")
  text.add("{work_rate(last.judged.uncontrolled)} without control, ")
  text.add("{work_rate(last.judged.controlled)} with it.\n")
  text
}

pub fn request_times(promise: Promise, ways: Ways) -> Text {
  var rows: List<List<Text>> = [
    ["workers", "ideal", "slowest", "no control", "slowest", "control", "slowest"],
  ]
  for at in 0..max(ways.unlimited.size, max(ways.uncontrolled.size, ways.controlled.size)) {
    rows.push(
      [(at + 1).with_commas()]
        + columns(ways.unlimited.get(at))
        + columns(ways.uncontrolled.get(at))
        + columns(ways.controlled.get(at))
    )
  }

  unicode.format_table(rows, List.filled(rows[0].size, unicode.Align.right))
    + "ideal, no control, control: the worst worker's p{promise.percent} request time, in ticks\n"
}

fn columns(cell: Cell?) -> List<Text> {
  shown = cell else return ["-", "-"]
  [shown.percentile.with_commas(), shown.slowest.with_commas()]
}

pub fn promise_verdict(promise: Promise, ways: Ways) -> Text {
  "Workers that keep p{promise.percent} within {promise.within.with_commas()}: "
    + "{workers_in_time(promise, ways.unlimited)} with unlimited frames, "
    + "{workers_in_time(promise, ways.uncontrolled)} without control, "
    + "{workers_in_time(promise, ways.controlled)} with it.\n"
}

fn workers_in_time(promise: Promise, way: [Cell]) -> Text {
  count = promise.workers_before_miss(way) else return "all {way.size.with_commas()}"
  count.with_commas()
}

fn workers(count: Int) -> Text { count.with_noun("worker", "workers") }

// Returns the accesses that were completed in an average 1,000 ticks.
pub fn work_rate(ticks: Ledger) -> Text {
  if 0 < 1000 * i128(ticks.work) < ticks.now {
    return Rounded.to_two_digits(1000 * ticks.work, ticks.now).text()
  }

  (1000.0 * F64(ticks.work) / F64(ticks.now)).to_fixed(1)
}

// The first column has labels, and the others have numbers.
fn labeled_table(rows: [List<Text>]) -> Text {
  alignments = List.filled_by(rows[0].size, column => {
    if column == 0 { unicode.Align.left } else { unicode.Align.right }
  })

  unicode.format_table(rows, alignments)
}
