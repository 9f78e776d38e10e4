// The command line and output of thrash. Only this module and input use a port.
import cli
import io
import parallel
import system
import ./chart
import ./disk { ReadTicks }
import ./event_log { EventLog }
import ./frames { FrameCount }
import ./history { Window }
import ./input { load }
import ./ledger
import ./loss { Percent }
import ./machine { Quantum, Server, SwapTicks }
import ./percentile { Percentile }
import ./promise { Promise }
import ./report
import ./sample
import ./sweep
import ./trace { Workload }

const default_window = 2000
const default_percentile = 99

// Replays workers' memory traces, to find how many a server can bear.
// A line of TRACES is like "web-1: 4 5 s9 ~200 4", where s9 is a shared page and ~200 is a pause.
type Command =
  | measure(traces: cli.FileOrDash, MeasureOptions)  // measure each worker's working set
  // replay all the workers, without control and with it
  | run(traces: cli.FileOrDash, ServerOptions, RunOptions)
  // chart completed work, and find how many workers fit before thrashing
  | find(traces: cli.FileOrDash, ServerOptions, FindOptions)
  | sample(SampleOptions)  // print made-up traces of a ticket seller's workers

type Count = Int where it >= 1

data MeasureOptions {
  window: Window = default_window,  // a working set covers a worker's last N accesses
}

data ServerOptions {
  frames: FrameCount,  // how many pages the server's memory holds
  read_ticks: ReadTicks = 100,  // how long the disk takes to read a page, where an access takes 1
  quantum: Quantum = 100,  // the most accesses that a worker makes in one turn
  window: Window = default_window,  // a working set covers a worker's last N accesses
  swap_after: SwapTicks?,  // swap a worker in once it has been suspended for N ticks
  check: Bool,  // check at each access that its page is in a frame, which is slower
}

data RunOptions {
  events: Bool,             // list each suspension and resumption first
  requests: Bool,           // list each worker's request times, and where its ticks went
  percentile: Percentile?,  // the percentile that --requests shows, which is 99 by default
} where requests or percentile is none, "--percentile needs --requests"

data FindOptions {
  loss: Percent = 10,       // it's thrashing if paging costs over N% of the work
  within: Count?,           // also find how many workers answer their requests within N ticks
  percentile: Percentile?,  // the percentile that --within judges, which is 99 by default
} where within is not none or percentile is none, "--percentile needs --within"

data SampleOptions {
  workers: Count = 24,        // how many workers to make up
  accesses: Count = 100_000,  // how many accesses each makes
  seed: Int = 1,              // the same seed gives the same traces
}

Command is cli.Cli

fn ServerOptions.server(self, is_timed: Bool = false) -> Server {
  Server {
    frames: @frames,
    read_ticks: @read_ticks,
    quantum: @quantum,
    window: @window,
    swap_after: @swap_after,
    is_checked: @check,
    is_timed,
  }
}

fn execute(command: Command) {
  match command {
    :measure(traces, options) => print(report.working_sets(load(traces, options.window)))
    :run(traces, server, options) =>
      print_run(load(traces, server.window), server.server(is_timed: options.requests), options)
    :find(traces, server, options) =>
      print_sweep(load(traces, server.window), server.server(), options)
    :sample(options) => print_sample(options)
  }
}

fn print_run(workload: Workload, server: Server, options: RunOptions) {
  count = workload.traces.size
  var events = EventLog.new()
  (uncontrolled, controlled) = parallel.both_complete(
    () => machine.replay(workload, count, server, :uncontrolled, none, _ => {}),
    () => machine.replay(workload, count, server, :controlled, none, event => {
      if options.events { events.add(event) }
    }),
  )

  if options.events {
    io.with_stdout(add => events.write(workload, add))
    print("\n")
  }

  print(report.comparison(uncontrolled, controlled))
  if options.requests {
    percent = options.percentile else default_percentile
    print("\nWithout control:\n{report.timesheets(workload, uncontrolled.timesheets, percent)}")
    print("\nWith control:\n{report.timesheets(workload, controlled.timesheets, percent)}")
  }
}

fn print_sweep(workload: Workload, server: Server, options: FindOptions) {
  trials = sweep.trials(workload, server)
  fit = sweep.workers_that_fit(trials, options.loss)
  var text = "{chart.draw(trials, fit)}\n{report.verdict(workload, trials, fit, options.loss)}"

  // These replays may be refused too, so nothing is printed until they're done.
  if options.within is some(within) {
    goal = Promise { within, percent: options.percentile else default_percentile }
    ways = goal.try_ways(workload, server)
    text.add("\n{report.request_times(goal, ways)}\n{report.promise_verdict(goal, ways)}")
  }

  print(text)
}

fn print_sample(options: SampleOptions) {
  io.with_stdout(add => {
    for number in 1..=options.workers {
      sample.write_worker(number, options.accesses, options.seed, add)
    }
  })
}

fn print(text: Str) { io.with_stdout(add => add(text)) }

fn complain(exit_code: u8, message: Str) -> u8 {
  io.report(exit_code, "thrash: {system.unquoted_line(message)}")
}

fn main() -> u8 {
  command = cli.read<Command>("thrash") catch e { return cli.report(e) }
  execute(command) catch failure {
    return match failure {
      trace.Invalid(invalid) => complain(1, invalid.message())
      ledger.ClockOverflow(_) => complain(1, "the replay would take 2^63 ticks or more")
      io.Error(e) => complain(2, "{e}")
    }
  }

  0
}
