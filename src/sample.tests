import server/scenarios { run_command }
import ./main { with_tool }
import ./fixtures { workload_of }

type FewAccesses = Int where 1 <= it <= 1500

fn text_of(number: Int, accesses: Int, seed: Int) -> Text {
  var text = ""
  write_worker(number, accesses, seed, line => text.add(line.utf8_lossy()))
  text
}

test "a sample can be read, and has the accesses asked for" (accesses: FewAccesses, seed: Int) {
  traces = workload_of(text_of(7, accesses, seed)).traces
  expect traces.map(trace => (trace.name, Int(trace.history.accesses.size)))
    == [("web-7", Int(accesses))]
}

test "a seed repeats its sample, and another seed doesn't" {
  expect text_of(1, 100, 5) == text_of(1, 100, 5)
  expect text_of(1, 100, 5) != text_of(1, 100, 6)
}

test "sample prints traces that measure can read" with scenarios {
  with_tool(() => {
    traces = run_command("sample --workers 2 --accesses 700").stdout
    rows = run_command("measure -", input: traces).stdout
    expect rows.lines().map(row => row.words().list()[..2].join(" "))
      == ["worker accesses", "web-1 700", "web-2 700"]
  })
}
