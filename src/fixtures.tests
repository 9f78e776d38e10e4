// Helpers that several modules' tests share.
import ./codes { Scratch }
import ./history { History, Window }
import ./piece { Piece }
import ./slots { Slots }
import ./trace { Parser, Workload }

pub fn workload_of(text: Str) -> Workload {
  var parser = Parser.new()
  parser.add(Piece.new(text))
  parser.finish()
}

// An even slot is an own page, and an odd one is the shared page with half that number.
pub fn history_of(items: [u16], window: Window) -> History {
  var scratch = Scratch {}
  History.new(Slots { items }, 0, window, edit scratch)
}
