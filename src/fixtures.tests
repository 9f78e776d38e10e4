// Helpers that several modules' tests share.
import ./piece { Piece }
import ./trace { Parser, Workload }

pub fn workload_of(text: Str) -> Workload {
  var parser = Parser.new()
  parser.add(Piece.new(text))
  parser.finish()
}
