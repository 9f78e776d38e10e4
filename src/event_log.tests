import random
import tasks
import server/scenarios { run_command }
import ./fixtures { checked_server, replay_of, workload_of }
import ./main { print_run_with_events, refused, small_server, with_tool }

test "events are laid out as any other table is" (seed: Int) with scenarios {
  var rng = random.new(seed), input = ""
  names = ["a", "long-name", "日本語の名前", "e\u{301}", "👍🏽", "a-name-that's-longer-still"]
  for name in names[..rng.between(2, names.size)] {
    input.add("\n{name}: ~{rng.below(1 << rng.below(60))}")
    for _ in 0..rng.between(1, 9) { input.add(" {rng.below(4)} ~{rng.below(9)}") }
    input.add("\n{name}-2: 1 2 3")
  }

  server =
    checked_server(frames: rng.between(1, 4), read_ticks: 2, quantum: 2, window: 4, swap_after: 5)
  (workload, (_, events)) = (workload_of(input), replay_of(input, server, :controlled))
  var rows: List<List<Text>> = [["tick", "event", "worker", "its set", "total after"]]
  for event in events {
    (verb, worker) = match event.move {
      :suspended(id) => ("suspend", id)
      :resumed(id) => ("resume", id)
    }

    name = workload.traces[worker].name
    rows.push([event.tick.with_commas(), verb, name, "{event.set_size}", "{event.total}"])
  }

  var table = unicode.format_table(rows, [:right, :left, :left, :right, :right])
  if rows.size == 1 { table = "Nobody was suspended.\n" }
  command = "run - --frames {server.frames} --read-ticks 2 --quantum 2 --window 4 --swap-after 5"
  with_tool(() => {
    expect run_command("{command} --events", input: input).stdout
      == "{table}\n{run_command(command, input: input).stdout}"
  })
}

test "a replay that's refused lists none of its events" with scenarios {
  input = "a: 1 2 1 2 ~{Int.max_value()} 1\nb: 1 2 1 2\n"
  server = each(small_server, "--frames 3")
  with_tool(() => {
    expect run_command("run - {server} --events --swap-after 1", input: input)
      == refused(1, "the replay would take 2^63 ticks or more")
  })
}

// Keeps none of the output, so that it takes no memory.
shared type LineCounter { lines: Int = 0 }

LineCounter is Stdout {
  fn write(edit self, data: [u8]) { @lines += data.count(byte => byte == '\n') }
  fn flush(edit self) -> Stdout.flush { :done }

  fn write_unbuffered(edit self, data: [u8], _more_ms: Int) -> Stdout.write_unbuffered {
    @write(data)
    :done
  }
}

// Two workers swap at each access. This stops the test if `run --events` takes over `limit` bytes
// for each event.
fn list_events_within(limit: Int, events: Int, name: Str) {
  steps = " 1".repeat(events / 4)
  workload = workload_of("{name}1:{steps}\n{name}2:{steps}")
  server = checked_server(frames: 1, read_ticks: 1, quantum: 1, window: 1, swap_after: 1)
  lines = tasks.isolated(limits: tasks.Limits { memory: limit * events }, () => {
    with Stdout = LineCounter {} {
      print_run_with_events(workload, server)
      Stdout.lines
    }
  })

  expect lines >= events
}

// 13 million of them fit in 1 GB.
test "an event takes under 75 bytes" { list_events_within(75, 50_000, "web-") }

// Code that kept the output, in any form, would fail with the longer names.
test "an event takes no more memory when there are many, or their lines are long" {
  list_events_within(75, each(8200, 11_000, 16_000, 16_400), "w".repeat(each(1, 300)))
}
