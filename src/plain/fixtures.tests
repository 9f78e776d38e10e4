// Helpers that several modules' tests share.
import ./trace { Parser, Workload }

pub fn workload_of(text: Str) -> Workload {
  var parser = Parser.new()
  for line in text.lines() { parser.add_line(line) }
  parser.finish()
}
