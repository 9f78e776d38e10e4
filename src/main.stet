// The command line, input and output of thrash. No other module uses a port.
import cli
import io
import system
import ./report
import ./trace { Parser, Workload }
import ./working_set { Window }

const default_window = 2000

// Replays workers' memory traces, to find how many a server can bear.
// A line of TRACES is like "web-1: 4 5 s9 ~200 4", where s9 is a shared page and ~200 is a pause.
type Command =
  | measure(traces: cli.FileOrDash, MeasureOptions)  // measure each worker's working set

data MeasureOptions {
  window: Window = default_window,  // a working set covers a worker's last N accesses
}

Command is cli.Cli

fn load(file: cli.FileOrDash) -> Workload {
  var parser = Parser.new()
  io.reader_or_stdin(file.path()).each_line(line => parser.add_line(line))
  parser.finish()
}

fn execute(command: Command) {
  match command {
    :measure(traces, options) => print(report.working_sets(load(traces), options.window))
  }
}

fn print(text: Str) { io.with_stdout(add => add(text)) }

fn complain(exit_code: u8, message: Str) -> u8 {
  io.report(exit_code, "thrash: {system.unquoted_line(message)}")
}

fn main() -> u8 {
  command = cli.read<Command>("thrash") catch e { return cli.report(e) }
  execute(command) catch failure {
    return match failure {
      trace.Invalid(invalid) => complain(1, invalid.message())
      io.Error(e) => complain(2, "{e}")
    }
  }

  0
}
