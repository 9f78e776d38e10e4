import ./fixtures { workload_of }

type FewAccesses = Int where 1 <= it <= 1500

fn text_of(number: Int, accesses: Int, seed: Int) -> Text {
  var text = ""
  write_worker(number, accesses, seed, line => text.add(line.utf8_lossy()))
  text
}

test "a sample can be read, and has the accesses asked for" (accesses: FewAccesses, seed: Int) {
  traces = workload_of(text_of(7, accesses, seed)).traces
  expect traces.map(trace => (trace.name, Int(trace.history.accesses.size)))
    == [("web-7", Int(accesses))]
}

test "a seed repeats its sample, and another seed doesn't" {
  expect text_of(1, 100, 5) == text_of(1, 100, 5)
  expect text_of(1, 100, 5) != text_of(1, 100, 6)
}
