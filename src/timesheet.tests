import server/scenarios
import ./fixtures { checked_server, timesheets_of }
import ./ledger
import ./main { expect_printed }

test "only a pause between two accesses divides requests" {
  text = "a: ~7 1 ~0 1\na: 1 ~2\na: ~3 1 ~9"
  expect timesheets_of(text, checked_server(1))[0].requests == [13, 1]
}

test "a pause that begins late counts against the next request" {
  // a's turn is up at tick 12, and its pause begins after b's turn, at 14.
  expect timesheets_of("a: s1 s1 ~5 s1\nb: s1 s1", checked_server(1))[0].requests == [12, 3]
}

test "a worker that's suspended while it pauses counts as paused" {
  // b pauses from tick 11 to 43, and is suspended from 41 until a finishes at 45.
  sheets = timesheets_of("a: ~30 1 1 1 1 1\nb: 1 ~32 1", checked_server(1), :controlled)
  expect sheets[1].paused == 32 and sheets[1].suspended == 2
}

test "a request may last until the clock's last tick" {
  last = Int.max_value()
  expect timesheets_of("a: 1", checked_server(1, last - 1))[0].requests == [last]
  expect timesheets_of("a: ~{last - 11} 1", checked_server(1))[0].requests == [11]
  expect timesheets_of("a: 1 2", checked_server(1, last - 1)) fails ledger.ClockOverflow {}
  expect timesheets_of("a: 1 ~{last} 1", checked_server(1)) fails ledger.ClockOverflow {}
}

test "run lists a worker's requests, which only real pauses divide" with scenarios {
  input = "a: ~1000 1 2 ~0 1 ~4 ~6 1\na: 2 ~3 3 ~5 1 ~9\n"
  expected = """
                          no control  control
    ticks                      1,040    1,040
      useful work                  7        7
      paging wait                 15       15
      idle                     1,018    1,018
    work per 1,000 ticks         6.7      6.7
    pages read                     3        3
    peak total of sets             3        3
    suspensions                    0        0
    longest suspension             0        0

    Without control:
    worker  requests  median  p75  slowest  working  paused  suspended  disk  processor  finish
    a              4       2    6       13        7   1,018          0    15          0   1,040

    With control:
    worker  requests  median  p75  slowest  working  paused  suspended  disk  processor  finish
    a              4       2    6       13        7   1,018          0    15          0   1,040
    """

  expect_printed("run - --frames 10 --read-ticks 5 --requests --percentile 75", input, expected)
}

test "run counts a late pause, and a wait for another worker's read" with scenarios {
  input = "a: s1 s1 ~10 s1\nb: s1 s1 s1 s1\n"
  expected = """
                          no control  control
    ticks                         18       18
      useful work                  7        7
      paging wait                  3        3
      idle                         8        8
    work per 1,000 ticks       388.9    388.9
    pages read                     1        1
    peak total of sets             1        1
    suspensions                    0        0
    longest suspension             0        0

    Without control:
    worker  requests  median  p99  slowest  working  paused  suspended  disk  processor  finish
    a              2       3    5        5        3      10          0     3          2      18
    b              1       9    9        9        4       0          0     3          2       9

    With control:
    worker  requests  median  p99  slowest  working  paused  suspended  disk  processor  finish
    a              2       3    5        5        3      10          0     3          2      18
    b              1       9    9        9        4       0          0     3          2       9
    """

  expect_printed("run - --frames 4 --read-ticks 3 --quantum 2 --requests", input, expected)
}

test "run puts a pause before a suspension, and that before the disk" with scenarios {
  input = "a: 3 2 1 3 1 1\nb: 2 1 ~10 2 1\nc: 2 3 ~20 1\n"
  expected = """
    tick  event    worker  its set  total after
      16  suspend  c             1            4
      22  suspend  b             2            3
      22  resume   c             1            4
      23  suspend  c             2            3
      27  resume   b             2            4
      28  resume   c             2            4

                          no control  control
    ticks                         43       52
      useful work                 13       13
      paging wait                 27       27
      idle                         3       12
    work per 1,000 ticks       302.3    250.0
    pages read                    11       11
    peak total of sets             7        4
    suspensions                    0        3
    longest suspension             0        6

    Without control:
    worker  requests  median  p99  slowest  working  paused  suspended  disk  processor  finish
    a              1      28   28       28        6       0          0    22          0      28
    b              2      10   16       16        4      10          0    20          2      36
    c              2       4   19       19        3      20          0    20          0      43

    With control:
    worker  requests  median  p99  slowest  working  paused  suspended  disk  processor  finish
    a              1      28   28       28        6       0          0    22          0      28
    b              2      10   16       16        4      10          1    20          1      36
    c              2       9   23       23        3      20         11    18          0      52
    """

  expect_printed(
    "run - --frames 4 --read-ticks 3 --quantum 3 --window 3 --events --requests",
    input,
    expected,
  )
}

test "run times many workers that share one read, and whose pauses end together" with scenarios {
  command = "run - --frames 1 --read-ticks 3 --events --requests"
  input = List.filled_by(12, at => "w{at + 1}: s1 ~{39 - at} s1\n").join("")
  expected = """
    Nobody was suspended.

                          no control  control
    ticks                         55       55
      useful work                 24       24
      paging wait                  3        3
      idle                        28       28
    work per 1,000 ticks       436.4    436.4
    pages read                     1        1
    peak total of sets             1        1
    suspensions                    0        0
    longest suspension             0        0

    Without control:
    worker  requests  median  p99  slowest  working  paused  suspended  disk  processor  finish
    w1             2       1    4        4        2      39          0     3          0      44
    w2             2       2    5        5        2      38          0     3          2      45
    w3             2       3    6        6        2      37          0     3          4      46
    w4             2       4    7        7        2      36          0     3          6      47
    w5             2       5    8        8        2      35          0     3          8      48
    w6             2       6    9        9        2      34          0     3         10      49
    w7             2       7   10       10        2      33          0     3         12      50
    w8             2       8   11       11        2      32          0     3         14      51
    w9             2       9   12       12        2      31          0     3         16      52
    w10            2      10   13       13        2      30          0     3         18      53
    w11            2      11   14       14        2      29          0     3         20      54
    w12            2      12   15       15        2      28          0     3         22      55

    With control:
    worker  requests  median  p99  slowest  working  paused  suspended  disk  processor  finish
    w1             2       1    4        4        2      39          0     3          0      44
    w2             2       2    5        5        2      38          0     3          2      45
    w3             2       3    6        6        2      37          0     3          4      46
    w4             2       4    7        7        2      36          0     3          6      47
    w5             2       5    8        8        2      35          0     3          8      48
    w6             2       6    9        9        2      34          0     3         10      49
    w7             2       7   10       10        2      33          0     3         12      50
    w8             2       8   11       11        2      32          0     3         14      51
    w9             2       9   12       12        2      31          0     3         16      52
    w10            2      10   13       13        2      30          0     3         18      53
    w11            2      11   14       14        2      29          0     3         20      54
    w12            2      12   15       15        2      28          0     3         22      55
    """

  expect_printed(command, input, expected)
}
