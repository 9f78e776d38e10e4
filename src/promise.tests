// Tests of `find --within`.
import server/scenarios { run_command }
import ./main { expect_printed, legend, refused, with_tool }

test "find shows each way's request times up to its first miss" with scenarios {
  input = ["a", "b", "c", "d", "e"]
    .map(name => "{name}: 1 2 3 1 2 3 ~4 1 2 3 1 2 3 ~4 1 2 3 1 2 3\n")
    .join("")
  expected = """
    workers  sets  until  ideal  no control             rate  control                rate
          1     3     41  439.0  █████████░░░░░░░····  439.0  █████████░░░░░░░····  439.0
          2     6     58  620.7  ████████████░░░░░░░░  620.7  ████████████░░░░░░░░  620.7
    ── thrashing begins ─────────────────────────────────────────────────────────────────
          3     9     78  615.4  ████████░░░░░░░░░░░░  384.6  ██████████░░░░░░░░░░  487.2
          4    12    110  654.5  ████░░░░░░░░░░░░░░░░  190.9  ████████░░░░░░░░░░░░  390.9
          5    15    130  646.2  ████░░░░░░░░░░░░░░░░  192.3  ███████░░░░░░░░░░░░░  353.8
    {legend}

    The server bears 2 workers. With 3, paging costs 37.5% of the work.
    Work per 1,000 ticks with 5 workers: 192.3 without control, 353.8 with it.

    workers  ideal  slowest  no control  slowest  control  slowest
          1     21       21          21       21       21       21
          2     34       34          34       34       34       34
          3     52       52          76       76       75       75
          4     70       70           -        -      131      131
          5     88       88           -        -        -        -
    ideal, no control, control: the worst worker's p99 request time, in ticks

    Workers that keep p99 within 75: 4 with unlimited frames, 2 without control, 3 with it.
    """

  expect_printed(
    "find - --frames 7 --read-ticks 5 --quantum 2 --window 3 --within 75",
    input,
    expected,
  )
}

test "find doesn't let a quick worker hide a slow one" with scenarios {
  input = "a: 1{" ~2 1".repeat(11)}\nb: 1 2 3\n"
  expected = """
    workers  sets  until  ideal  no control             rate  control                rate
          1     1     36  333.3  ███████░············  333.3  ███████░············  333.3
          2     4     11  545.5  ███████████░░░░░░░░░  545.5  ███████████░░░░░░░░░  545.5
    {legend}

    No thrashing, up to the 2 workers in the traces.
    Work per 1,000 ticks with 2 workers: 545.5 without control, 545.5 with it.

    workers  ideal  slowest  no control  slowest  control  slowest
          1      1        3           1        3        1        3
          2     11       11          11       11       11       11
    ideal, no control, control: the worst worker's p50 request time, in ticks

    Workers that keep p50 within 3: 1 with unlimited frames, 1 without control, 1 with it.
    """

  expect_printed("find - --frames 8 --read-ticks 2 --within 3 --percentile 50", input, expected)
}

test "find says when all the workers are in time, or none" with scenarios {
  input = "a: 1 2 1 2 1\nb: ~5000 1\n"
  expected = """
    workers  sets  until  ideal  no control            rate  control               rate
    ── thrashing begins ───────────────────────────────────────────────────────────────
          1     2  1,005    5.0  ░░░░░░░░░░░░░░░░░░░░   2.0  ░░░░░░░░░░░░░░░░░░░░   2.0
          2     2  1,005    5.0  ░░░░░░░░░░░░░░░░░░░░   2.0  ░░░░░░░░░░░░░░░░░░░░   2.0
    {legend}

    No worker fits. With 1, paging costs 60.0% of the work.
    Work per 1,000 ticks with 2 workers: 2.0 without control, 2.0 with it.

    workers  ideal  slowest  no control  slowest  control  slowest
          1  1,005    1,005       2,505    2,505    2,505    2,505
          2  1,005    1,005           -        -        -        -
    ideal, no control, control: the worst worker's p100 request time, in ticks

    Workers that keep p100 within 1,005: all 2 with unlimited frames, 0 without control, 0 with it.
    """

  expect_printed(
    "find - --frames 1 --read-ticks 500 --within 1005 --percentile 100",
    input,
    expected,
  )
}

test "find names a worker that loses too much before it shows the request times" with scenarios {
  command = "find - --frames 3 --read-ticks 3 --quantum 2 --window 3 --loss 20 --within 60"
  input = "bg:{" 0".repeat(40)}\na: 1 3 s2 2\nb: s1 3 3 1\nc: s3 2 1 s3\n"
  expected = """
    workers  sets  until  ideal  no control             rate  control                rate
          1     1     43  930.2  ███████████████████░  930.2  ███████████████████░  930.2
          2     4     47  936.2  ███████████████████░  936.2  ██████████████████░░  914.9
          3     6     51  941.2  ███████████████████░  941.2  ██████████████████░░  921.6
          4     9     55  945.5  ███████████████████░  945.5  ██████████████████░░  890.9
    {legend}

    No thrashing, up to the 4 workers in the traces.
    But with 4 workers, paging costs a 25.0% of its own work.
    Work per 1,000 ticks with 4 workers: 945.5 without control, 890.9 with it.

    workers  ideal  slowest  no control  slowest  control  slowest
          1     43       43          43       43       43       43
          2     47       47          47       47       50       50
          3     51       51          51       51       54       54
          4     55       55          55       55       67       67
    ideal, no control, control: the worst worker's p99 request time, in ticks

    Workers that keep p99 within 60: all 4 with unlimited frames, all 4 without control, 3 with it.
    """

  expect_printed(command, input, expected)
}

test "--loss has no effect on the request times" with scenarios {
  command = "find two --frames 2 --read-ticks 5 --within 60"
  with_tool(() => {
    (strict, lax) = (run_command("{command} --loss 0"), run_command("{command} --loss 99 --check"))
    expect strict.stdout != lax.stdout
    expect strict.stdout.lines().last_items(6) == lax.stdout.lines().last_items(6)
  })
}

// With one frame, the first row takes three reads and the second four, which overflow the clock.
// With unlimited frames, each takes two.
test "find only refuses a replay that overflows if its cell would be shown" with scenarios {
  read = 1 << 61
  (command, input) = ("find - --frames 1 --read-ticks {read}", "a: s1 s2 s1\nb: ~{3 * read + 9} s2")
  with_tool(() => {
    expect run_command("{command} --within {3 * read + 3}", input: input)
      == refused(1, "the replay would take 2^63 ticks or more")

    // The second row has dashes, and then isn't shown at all.
    dashes = run_command("{command} --within {3 * read + 2}", input: input).stdout
    expect dashes.ends_with(": all 2 with unlimited frames, 0 without control, 0 with it.\n")
    one_row = run_command("{command} --within 1", input: input).stdout
    expect one_row.ends_with(": 0 with unlimited frames, 0 without control, 0 with it.\n")
  })
}
