import server/scenarios { run_command, write_file }
import ./fixtures { accesses_of, workload_of }
import ./main { expect_printed, printed, refused, with_tool }
import ./codes

test "a shared page has one number, and each worker's own pages have theirs" {
  workload = workload_of("a: 7 s7 7\nb: s7 7 s8")
  expect page_count(workload.traces) == 4
  expect workload.traces.map(trace => trace.name) == ["a", "b"]
  expect workload.traces.map(trace => Int(trace.history.shared_count)) == [1, 2]
  expect accesses_of(workload) == ["0 s0 0", "s0 0 s1"]
}

test "a worker's lines are joined, and comments and blank lines are skipped" {
  workload = workload_of("# on sale\nb: 1  # first\n\n a :\t1\nb:2 01")
  expect workload.traces.map(trace => trace.name) == ["b", "a"]
  expect accesses_of(workload)[0] == "0 1 0"
}

test "pauses in a row add up, and one of no ticks is nothing" {
  expect workload_of("a: ~5 1 ~0 2 ~1\na: ~2 3").traces[0].pauses
    == [Pause { position: 0, ticks: 5 }, Pause { position: 2, ticks: 3 }]
}

test "a step is a number below 2^63, with at most one prefix" {
  step = each("x", "s", "~", "-1", "+1", "ss1", "s~1", "1s", "0x10", "9223372036854775808")
  expect workload_of("a: 1\na: {step}") fails :line(2, :bad_step)
  expect page_count(workload_of("a: 9223372036854775807").traces) == 1
}

test "a bad name, too long a pause, or a lack of workers or accesses is refused" {
  expect workload_of("1 2 3") fails :line(1, :no_name)
  expect workload_of(" : 1") fails :line(1, :no_name)
  expect workload_of("a b: 1") fails :line(1, :bad_name)
  expect workload_of("a\u{1b}: 1") fails :line(1, :bad_name)
  expect workload_of("a: ~9223372036854775807 ~1 1") fails :line(1, :pause_too_long)
  expect workload_of("# nothing") fails :no_workers
  expect workload_of("a: 1\nb: ~3") fails :no_accesses("b")
}

test "a damaged line is read or refused, without a panic" (position: u8, byte: u8) {
  var line = copy "web: 12 s3 ~40 12 # note".bytes
  line[Int(position) % line.size] = byte
  var parser = Parser.new()
  parser.add(Piece.new(line)) catch _ { return }
  workload = parser.finish(1) catch _ { return }
  for trace in workload.traces {
    accesses = trace.history.accesses
    for at, code in accesses.items[..accesses.size] {
      expect code >= codes.own or accesses.shared_page(at) < workload.shared_end
    }
  }
}

test "a comment that goes on after a carriage return is refused" with scenarios {
  command = each("measure -", "run - --frames 9", "find - --frames 9")
  with_tool(() => {
    expect run_command(command, input: "a: 1 2 # first\rb: 1 2\rc: 1 2\r")
      == refused(1, "line 1: a comment goes on after a carriage return, which doesn't end a line")
  })
}

test "a carriage return that hides nothing in a comment is a blank" with scenarios {
  expected = """
    worker  accesses  pages  shared  peak set  mean set
    a              2      2       0         2       1.5
    b              1      1       0         1       1.0
    """

  expect_printed("measure -", "a: 1\r2 # first\r \r\nb: 1 # last\r", expected)
}

test "a worker carries on in a joined file that begins with a byte-order mark" with scenarios {
  with_tool(() => {
    expect run_command("measure -", input: "\u{feff}a: 1 2\n\u{feff}a: 3\n")
      == run_command("measure -", input: "a: 1 2 3\n")
  })
}

test "a file may mix marks, CR LF, comments, leading zeros and huge page numbers" with scenarios {
  traces = "\u{feff}# on sale\r\nweb-1: 4 s9 4 ~200 9223372036854775807\r\n"
    + "web-2: s9 s70000 04 4\r\n\u{feff}web-1: 5 s9  # later\r\n"
  expected = """
    worker  accesses  pages  shared  peak set  mean set
    web-1          6      4       1         3       2.3
    web-2          4      3       2         3       2.0
    """

  with_tool(() => {
    write_file("sale.txt", traces)
    expect run_command("measure sale.txt --window 3") == printed(expected)
  })
}

test "a mistake's line number counts comments and blank lines" with scenarios {
  with_tool(() => {
    expect run_command("find - --frames 3", input: "# addresses\na: 1 2\n\nb: 1 0x10\n")
      == refused(1, "line 4: expected a page (7), a shared page (s7) or a pause (~7), below 2^63")
  })
}
