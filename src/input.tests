// Compares reading in pieces with the plain version, which reads a line and a word at a time.
import random
import system { FakeDisk, FakeStdin }
import ./fixtures { accesses_of }
import ./plain/trace as plain_trace
import ./trace

with Fs, Disk, FileInfo, FileControl = FakeDisk.new()

fn plain_reading(text: [u8]) -> Text {
  Fs.files["traces"] = text
  workload = {
    var parser = plain_trace.Parser.new()
    io.reader("traces").each_line(line => parser.add_line(line))
    parser.finish()
  } catch plain_trace.Invalid(invalid) {
    return invalid.message()
  }

  var summary = "{workload.page_count} pages", numbers = Map<u32, Int>()
  for worker in workload.traces {
    summary.add("\n{worker.name} {worker.pages.size} {worker.shared_count} {worker.pauses}")
    for page in worker.accesses {
      summary.add(" {numbers.get_or_insert(worker.pages[page], numbers.size)}")
    }
  }

  summary
}

fn reading(path: Path?, piece_size: Size) -> Text {
  workload = read(path, piece_size).finish(1) catch trace.Invalid(invalid) {
    return invalid.message()
  }

  var summary = "{trace.page_count(workload.traces)} pages", numbers = Map<Text, Int>()
  for at, pages in accesses_of(workload) {
    worker = workload.traces[at]
    (own, shared) = (worker.history.own_count, worker.history.shared_count)
    summary.add("\n{worker.name} {own + shared} {shared} {worker.pauses}")
    for page in pages.words() {
      name = if page[0] == 's' { "{page}" } else { "{page} of {at}" }
      summary.add(" {numbers.get_or_insert(name, numbers.size)}")
    }
  }

  summary
}

fn expect_same_reading(text: [u8], piece_size: Size) {
  with Stdin = FakeStdin.new(text) {
    expected = plain_reading(text)
    expect reading("traces", piece_size) == expected
    expect reading(none, piece_size) == expected
  }
}

fn one_of(edit rng: random.Rng, choices: [Str]) -> Text { choices[rng.below(choices.size)] }

fn any_number(edit rng: random.Rng) -> Text {
  match rng.below(12) {
    0 => "{28_670 + rng.below(4)}"
    1 => rng.below(30).zero_pad(rng.below(12))
    2 => "{Int(10).pow(rng.below(19)) - rng.below(2)}"
    3 => "{rng.below(100_000)}"
    else => "{rng.below(30)}"
  }
}

fn any_traces(edit rng: random.Rng) -> List<u8> {
  var text = one_of(edit rng, ["", "", "\u{feff}"])
  for _ in 0..rng.between(1, 8) {
    text.add(one_of(edit rng, ["a:", "a: ", "web-1 :", " s1: "]))
    for _ in 0..rng.below(if rng.below(10) == 0 { 900 } else { 40 }) {
      text.add(one_of(edit rng, ["", "", "", "s", "s", "~"]))
      text.add(any_number(edit rng))
      text.add(one_of(edit rng, [" ", " ", " ", " ", " ", " ", "  ", "\t", "\r", "\u{c}"]))
    }

    text.add(one_of(edit rng, ["\n", "7\n", "7\r\n", "7# 8 x\n", "\n\n", "\n # a: 1\n", "#\r \n"]))
  }

  text.truncate(text.size - rng.below(2))
  text.into_bytes()
}

test "traces are read as the plain version does, wherever they're cut" (seed: Int) {
  var rng = random.new(seed)
  expect_same_reading(any_traces(edit rng), 4 << rng.below(12))
}

test "damaged traces are read or refused as the plain version does" (seed: Int) {
  var rng = random.new(seed), text = any_traces(edit rng)
  damage = "s~:#\n\u{b}/9 ".bytes
  text[rng.below(text.size)] = damage.get(rng.below(12)) else u8(rng.below(256))
  expect_same_reading(text, 64 << rng.below(8))
}

test "every byte is judged alike at each place in a long line's word" {
  var text = copy "a:{" 1".repeat(20)} s12345{" 1".repeat(90)}".bytes
  text[each(42, 43, 44, 48)] = u8(each(0..256))
  expect_same_reading(text, 1000)
}

test "the first mistake is reported, even one that spans pieces" {
  text = "a: 1 ~{Int.max_value()}\nb: 1\n# a comment\na: ~1 x\nc\n"
  expect plain_reading(text).starts_with("line 4: these pauses")
  expect_same_reading(text, each(4..60))
}

// A file may be empty, or end in blanks, and any kind of line may come first.
test "files that are joined are read as their lines are, whichever have a mark" (seed: Int) {
  var rng = random.new(seed), joined = "", lines = ""
  for _ in 0..rng.between(2, 4) {
    var file = one_of(edit rng, ["", "", "\n", "# note\n", " "])
    if rng.below(4) > 0 {
      file.add("{any_traces(edit rng).utf8_lossy().trim_prefix("\u{feff}")}\n")
    }

    joined.add(one_of(edit rng, ["", "\u{feff}"]) + file)
    lines.add(file)
  }

  (expected, piece_size) = (plain_reading(lines), 4 << rng.below(12))
  Fs.files["joined"] = joined.bytes
  with Stdin = FakeStdin.new(joined) {
    expect reading("joined", piece_size) == expected
    expect reading(none, piece_size) == expected
  }
}

// This uses no model of a comment, so it can't share a mistake with one.
test "whatever ends the lines, every worker is read or the traces are refused" (seed: Int) {
  var rng = random.new(seed), text = "", lines = ""
  for worker in 0..rng.between(1, 6) {
    steps = one_of(edit rng, ["w{worker}: 1 s2", "w{worker}: ~3 1 ", "", " "])
    line = steps + one_of(edit rng, ["", "#", "# note", "# a: 1 # b"])
    text.add(line + one_of(edit rng, ["\n", "\r\n", "\r", "\r\r", "\r \t\u{c}\r\n"]))
    lines.add("{line}\n")
  }

  Fs.files["mixed"] = text.bytes
  result = reading("mixed", 4 << rng.below(6))
  if result != plain_reading(lines) {
    // Only a carriage return that really ends a line is a reason to refuse them.
    number = result.trim_prefix("line ").cut(':').0.to_int()
    expect number is some(line) and text.lines()[line - 1].trim().has('\r')
  }
}

test "a comment is refused just when more than blanks follow a carriage return in it" {
  (comment, is_refused) = each(
    ("#\rb: 1", true),
    ("# x\r \r\t#", true),
    ("#\r\u{b}", true),
    ("#\r\u{feff}", true),
    ("# x\r", false),
    ("# x\r \t\u{c}\r", false),
  )

  // It outranks another mistake in its line, which it may explain.
  steps = each("", "a: 1\r2 ", "a: 1\rb: 2")
  text = "a: 1 # x\r\n{steps}{comment}{each("", "\n", "\nc: 1\n")}"
  expect plain_reading(text).starts_with("line 2: a comment goes on") == is_refused
  expect_same_reading(text, each(4, 16, 1000))
}
