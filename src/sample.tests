import server/scenarios { run_command }
import ./main { expect_printed, with_tool }
import ./fixtures { workload_of }

type FewAccesses = Int where 1 <= it <= 1500

fn text_of(number: Int, accesses: Int, seed: Int) -> Text {
  var text = ""
  write_worker(number, accesses, seed, line => text.add(line.utf8_lossy()))
  text
}

test "a sample can be read, and has the accesses asked for" (accesses: FewAccesses, seed: Int) {
  traces = workload_of(text_of(7, accesses, seed)).traces
  expect traces.map(trace => (trace.name, Int(trace.history.accesses.size)))
    == [("web-7", Int(accesses))]
}

test "a seed repeats its sample, and another seed doesn't" {
  expect text_of(1, 100, 5) == text_of(1, 100, 5)
  expect text_of(1, 100, 5) != text_of(1, 100, 6)
}

test "sample prints traces that measure can read" with scenarios {
  with_tool(() => {
    traces = run_command("sample --workers 2 --accesses 700").stdout
    rows = run_command("measure -", input: traces).stdout
    expect rows.lines().map(row => row.words().list()[..2].join(" "))
      == ["worker accesses", "web-1 700", "web-2 700"]
  })
}

test "sample prints a line of pauses, own pages and shared pages for each worker" with scenarios {
  expected = """
    web-1: ~1330 65 42 52 65 64 52 53 18 s66 s67 s4 34
    web-2: ~3102 46 61 s53 s25 49 s16 s54 54 s3 44 28 23
    """

  expect_printed("sample --workers 2 --accesses 12 --seed 7", "", expected)
}
