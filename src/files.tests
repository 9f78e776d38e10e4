// Tests of a file that's replaced or written to while the command reads it.
import sim
import server/scenarios { main_host, run_command, write_file }
import ./main { refused, with_tool }

// A file with this comment is too long to be read in one piece.
fn long_comment() -> Text { "#{" ".repeat(300_000)}\n" }

// Renames a new file over "traces", as an editor does.
fn replace_traces(text: Str) {
  main_host().edit_disk(disk => {
    disk.write_file("new", text)
    with Fs = edit disk { expect Fs.rename(:path("new"), :path("traces")) is :done }
  })
}

test "a file that's replaced by a longer one isn't cut to the old one's size" with scenarios {
  with_tool(() => {
    write_file("traces", "{long_comment()}old: 1\n")
    (result, _) = sim.pause_at_file_operation(
      each(1..=8),
      1m,
      () => run_command("measure traces"),
      _ => replace_traces("{long_comment()}new: 1\nmore: 1\n"),
    )

    names = result.stdout.lines()[1..].map(row => row.cut(' ').0).join(" ")
    expect names is "old" | "new more"
  })
}

// The tool is paused before each of its file operations in turn. The two versions differ at both
// ends, so an answer from parts of each is neither's.
test "a file that changes as it's read gives one version's answer, or is refused" with scenarios {
  (middle, is_renamed) = (each("", long_comment()), each(true, false))
  before = "a: 1 2\n{middle}b: 1 1\n"
  after = "c: 1 1\n{middle}{each("", "d: 1 2\n", "d: 1 2\ne: 1\n", "long-name: 1\n")}"
  refusals =
    ["it has changed since it was read", "it's busy"].map(why => refused(2, "\"traces\": {why}"))
  with_tool(() => {
    answers = [before, after].map(text => run_command("measure -", input: text))
    write_file("traces", before)
    operation = each(1..=12)
    (result, change) = sim.pause_at_file_operation(
      operation,
      1m,
      () => run_command("measure traces"),
      _ => {
        scenarios.wait(1s)  // So that the new version has a later date.
        if is_renamed { replace_traces(after) } else { write_file("traces", after) }
      },
    )

    if operation == 12 { expect change is none }  // So no operation was left out.

    // A rename leaves the old version whole, so there's no need to refuse it.
    expect answers.has(result) or (not is_renamed and refusals.has(result))
  })
}
