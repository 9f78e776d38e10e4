# thrash
This command tells you how many worker processes one server can bear before it *thrashes*, which is when
the workers spend their time waiting for pages from the disk. You give it a trace of the pages that each
worker uses, and it replays them on a simulated server. It also tests a controller, which suspends some
workers when their pages no longer fit, to save the rest.

## Try it
Build it with `stet build`, which writes tmp/main. Then make up some traces, and find how many of their
workers fit in 300 frames, each of which holds one page:

    tmp/main sample --workers 12 > tmp/tour.txt
    tmp/main find tmp/tour.txt --frames 300

```text
workers  sets      until  ideal  no control             rate  control                rate
      1   135    748,803  133.5  ███·················  133.5  ███·················  133.5
      2   204    749,658  264.9  █████░··············  264.9  █████░··············  264.9
      3   259    770,861  387.4  ████████░···········  387.4  ████████░···········  387.4
      4   321    800,176  497.7  ██████████░░░·······  475.9  ████████░···········  380.4
── thrashing begins ─────────────────────────────────────────────────────────────────────
      5   394    826,423  598.4  ██████░░░░░░░░░░░░░░  282.9  ███████░░···········  374.0
      6   472    874,218  681.7  ████░░░░░░░░░░░░░░░░  221.7  ████████░░··········  375.3
      7   516    884,801  766.6  ████░░░░░░░░░░░░░░░░  207.7  ████████░░··········  380.1
      8   581    924,584  832.8  ███░░░░░░░░░░░░░░░░░  173.8  ████████░░··········  382.8
      9   653    988,790  871.0  ██░░░░░░░░░░░░░░░░░░  100.1  ████████░░··········  381.5
     10   702  1,065,034  902.8  ██░░░░░░░░░░░░░░░░░░   85.0  ███████░░░░·········  374.6
     11   764  1,152,114  923.5  █░░░░░░░░░░░░░░░░░░░   61.1  ███████░░░··········  373.2
     12   811  1,225,442  936.9  ░░░░░░░░░░░░░░░░░░░░   24.1  ████████░░░·········  405.9
Bars: █ useful work  ░ paging wait  · idle
rate: the accesses completed per 1,000 ticks  ideal: that with unlimited frames
sets: the peak total of the working sets, in pages
until: the tick at which the row is judged

The server bears 4 workers. With 5, paging costs 52.7% of the work.
Work per 1,000 ticks with 12 workers: 24.1 without control, 405.9 with it.
```

Row n replays the file's first n workers. Without control, this server does its most work with 4 of them,
and each one after that makes it slower. With control, it keeps a steady rate. Control can cost work too,
as in row 4, where the pages overflow by a little and a whole worker is suspended.

## Writing traces
Each line has a worker's name, a colon, and then the pages that it uses, in order:

    # 4 and 5 are web-1's own pages, s9 is shared, and ~200 is a pause of 200 ticks.
    web-1: 4 5 s9 ~200 4
    web-2: s9 4 4
    web-1: 5 6    # A worker's later lines carry on its trace.

Each use of a page is an *access*. Lines end in LF or CR LF. A comment that goes on after a lone carriage
return is refused, since it may hide other lines.

## The simulated server
- One processor takes the ready workers in turn, for up to `--quantum` accesses of one tick each.
- A page that isn't in one of the `--frames` joins the disk's queue, takes `--read-ticks` to read, and
  replaces the least recently used page.
- A worker's *working set* is the pages in its last `--window` accesses.
- While the running workers' sets total more than the frames, the controller suspends the newest worker,
  unless it's the only one. The first one suspended resumes as soon as its set fits, or nothing else is
  running. A suspension or a resumption is called a *move*.
- A tick is useful work if an access is made, else paging wait if the disk is busy, and else idle.

By default the quantum is 100, a read takes 100 ticks and the window is 2,000. NOTES.md has the finer
points, and the choices that the spec left open.

## Commands
Besides `sample` and `find`, two commands look at the workers more closely. `measure` shows each worker's
peak and mean working set. `run` replays all the workers to their ends, without control and with it, and
`--events` lists each move.

    tmp/main measure tmp/tour.txt --window 5000
    tmp/main run tmp/tour.txt --frames 300 --events

Each command has `--help`, and `-` reads the traces from standard input. The exit code is 1 for traces
that can't be replayed, and 2 for a wrong option, a file that can't be read or that changes as it's
read, or output that can't be written.

## How `find` judges a row
A row's *checkpoints* are the ticks at which each of its workers finishes with unlimited frames. The *loss*
at a checkpoint is (U − R) / U, where U is the accesses that they've all completed by then with unlimited
frames, and R those with the real frames and no control. The row is judged where the loss is greatest. A
tie goes to the highest ideal rate, and then to the latest tick. Thrashing begins at the first row whose
judged loss is over 10%, or the percentage that you give `--loss`.

The rates and bars run from the start to the judged tick, and `sets` covers the whole replay with
unlimited frames. A rate below 1 has two significant digits, as in 0.20 or 0.00034, so 0.0 means that no
work was done. A loss is shown with one decimal, or the fewest more that make it read as over the limit.
It's rounded from its exact value, and a half goes up.

**A long healthy stretch can hide a late rush.** Loss counts from the start, so the stretch waters it down,
and `find` may then say that more workers fit than would in the rush. To size a server for a rush, give it
traces of just the rush.

**`find` can show control as free when it isn't,** since the judged tick is chosen without looking at
control. So try `run` too. Here `find` gives a rate of 999.6 both ways, but `run` gives 979.7 without
control and 804.1 with it:

    (yes 'boot: 0' | head -n 100000; cat tmp/tour.txt) > tmp/boot.txt
    tmp/main find tmp/boot.txt --frames 1000 --window 100000
    tmp/main run tmp/boot.txt --frames 1000 --window 100000

**A busy worker can hide the others' thrashing,** by taking the ticks that they spend waiting for the
disk. So `find` looks at each worker's *own loss* too. That's the share of its accesses still unmade, with
the real frames and no control, at the tick when it finishes with unlimited frames. If one is over `--loss`
in a row that the server bears, a line follows the verdict:

    (yes 'bg: 0' | head -n 12000000; cat tmp/tour.txt) | tmp/main find - --frames 300

```text
No thrashing, up to the 13 workers in the traces.
But with 6 workers, paging costs web-5 91.1% of its own work.
```

It gives the first such row, and its worker with the greatest own loss. A tie goes to the file's order.
**A brief delay can trigger the line for a very short trace:** a worker with one access loses 100% if that
comes a tick late.

## How long customers wait
Pauses divide a worker's accesses into requests. Adjacent pauses are one, even on different lines, and
`~0` and line ends divide nothing. A request's time runs from the end of the one before, or from tick 0, to
the end of its own last access, less the pause between them. So if a pause begins late, the delay counts.

`--requests` adds a table without control and one with it, which show each worker's times and where its
ticks went:

    tmp/main run tmp/tour.txt --frames 300 --requests

```text
With control:
worker  requests  median      p99    slowest  working   paused  suspended     disk  processor     finish
web-1        254     512    2,007     70,300  100,000  628,003          0   91,764     27,803    847,570
…
web-6        248     456    1,593  2,385,295  100,000  627,902  2,319,247   76,878     13,707  3,137,734
```

p99 is the least time that at least 99% of a worker's requests don't exceed, and the median is p50.
`--percentile` chooses another, from 1 to 100. **A percentile can hide a rare long suspension, so look at
`slowest` too.** Here web-6's p99 is better than web-1's, yet one of its customers waited 2,385,295 ticks.

`--within` adds a table to `find`, which says how many workers answer in time:

    tmp/main find tmp/tour.txt --frames 300 --within 10000

```text
workers  ideal  slowest  no control  slowest  control  slowest
      1  1,102   10,427       1,102   10,427    1,102   10,427
      2  1,197   15,434       1,197   15,434    1,197   15,434
      3  1,399   19,845       1,399   19,845    1,399   19,845
      4  1,847   25,725       2,562   25,725   25,110  712,067
      5  1,910   33,104      52,869   60,775        -        -
      6  2,518   42,467           -        -        -        -
…
     12  4,997   79,232           -        -        -        -
ideal, no control, control: the worst worker's p99 request time, in ticks

Workers that keep p99 within 10,000: all 12 with unlimited frames, 4 without control, 3 with it.
```

Row n replays the first n workers to their ends, in each of the three ways. A way shows the highest of
the workers' own percentiles, and the slowest request of all. It misses when that percentile is over
the limit, and shows `-` after its first miss, even if more workers would be in time again. `--loss` has no
effect on this table. Every frame starts empty, so a worker's first request is slow even with unlimited
frames. With fewer than 100 requests, its p99 is its slowest.

**The last line can favor control that shuts workers out.** With `--percentile 90`, this example says that
all 12 are in time with control, though the slowest request takes 2,385,295 ticks.

## Taking turns
Control can shut a worker out for a long time. With `--swap-after N`, for `run` or `find`, the first
suspended worker is swapped in once it has waited N ticks. The one that has been running longest is
suspended in its place, and joins the back of the line.

    tmp/main run tmp/tour.txt --frames 300 --swap-after 100000

**A small N costs work, since each swap brings more paging.** It can do worse than no control at all,
whose rate here is 106.3:

| `--swap-after` | longest suspension | pages read | work per 1,000 ticks |
|-|-:|-:|-:|
| none | 794,039 | 3,542 | 382.4 |
| 300000 | 300,000 | 7,537 | 360.3 |
| 100000 | 100,000 | 24,645 | 293.7 |
| 10000 | 10,001 | 371,589 | 32.1 |

A worker that's swapped in still has to fit, or run alone, so a swap may suspend several workers to make
room. It passes over those that have made no access since they started or resumed, and waits if they're
all that's running or they leave too little room. So a suspension can last longer than N. But a pause
doesn't keep out a worker that could run: while any suspended worker isn't paused, a swap may take the
paused ones that it would pass over. It takes them last, and only as many as it needs.

## What's proved
The compiler proves each of these for every input, of the code that runs. src/working_set.stet and
src/load.stet define the terms. The proofs start from traces that have been read and from the replay's own
records, and end at figures that are yet to be printed. "What's only tested" lists the steps around them.

Of working sets and control:
- A working set is exactly the pages in its window. So are the sets behind the peak that `measure` shows,
  and the sum behind its mean.
- Whether the sets fit is decided on their real total, which has the running workers' own pages, and each
  shared page that any of them holds, once. A finished worker leaves the total.
- Control suspends a worker whenever the sets don't fit and more than one is running, and otherwise only
  for a swap. A suspended worker makes no access.
- Workers return in the order they left, and only if their set fits or nothing else is running. That holds
  for swaps too.
- When the sets call for a move, it comes before any other access.
- Tracking an access allocates no memory during a replay.

Of swaps, going by the records of each worker's last move and pause:
- A swap comes only when swaps are on, no other move is due, and the first in line has waited N ticks.
- It suspends the longest-running worker that has made an access since it started or resumed. If there's
  none, it suspends the longest-running paused one, and only while some suspended worker isn't paused.
- While some suspended worker isn't paused, paused workers alone never put off a swap that's tried.

Of ticks and requests, going by the times that were recorded:
- Useful work, paging wait and idleness add up to the clock, and useful work equals the accesses made.
- A worker's five kinds of tick add up to its finish, and so do its request times and paused ticks.
- A percentile is the least time that enough of a worker's requests don't exceed.
- With `--within`, a row is in time exactly when every worker has enough of its requests within the limit.
  Each way's number of workers stops just before its first miss.

Of the verdict of `find`, going by the counts at the checkpoints:
- A row is judged where its loss is greatest, so one that fits loses no more than `--loss` at any
  checkpoint. The number that fit stops just before the first row that loses too much.
- The search for a "But with" line finds the first of the rows that it's given in which a worker's own loss
  is over `--loss`, and a worker with that row's greatest. If it finds none, they have no such worker.
- A rounded loss is within half a unit of its last decimal.

## What's checked as it runs
A loss gains decimals until it reads as over `--loss`, so that's checked on every call.

With `--check`, `run` and `find` check at each access that it's its worker's next, and that its page is
in a frame. A breach would be a bug in this program, and stops it with the exit code 101. The check makes
the first `run` below about 2.5 times slower, and `find` far more, so it's off by default. The comparisons
below and the largest `run`s in test/ have it on.

## What's only tested
Many tests compare the program, on generated traces, with two simpler versions. The model in
src/model.tests steps a tick at a time. The plain version in src/plain/ looks at every access, and is quick
enough for longer traces.

Comparisons with both of them test that:
- The frames, the disk, the order of turns, the peak total and the figures in an event are right.
- A replay makes every access and ends, and a worker finishes at its last access.
- A tick without work is paging wait just when the disk is busy.
- The records of each worker's last move and pause are right. A swap is made only if it can make enough
  room, it's tried at the first tick that allows it, and the waiting worker resumes at the same tick.
- Each access, pause, fault, move and finish is recorded at its real tick, and timing a replay changes none
  of its other figures.
- The checkpoints are right, and so are the counts of accesses at each.

The rest is tested in other ways:
- `find` breaks ties as described above, and searches just the rows that fit for its "But with" line. Its
  judged ticks, its verdict and that line are compared with the model.
- Each cell of `--within` replays the right workers in the right way, and the table ends where it should.
  Its cells and numbers are compared with the model.
- `find` skips the replays that would come out the same as another. That's compared with making them all,
  at every number of frames on small traces.
- `--swap-after N` changes nothing in a replay whose suspensions all end within N ticks, and no figure
  without control or with unlimited frames. Pauses of 2^40 ticks keep nobody out, and bring few moves.
  src/swaps.tests checks those on generated traces.
- Reading the traces is compared with the plain version.
- Passing on the options and printing the results are tested by example. Rates and losses of every size
  are also printed and read back, which tests that a loss has the fewest decimals that will do.
- `--events` is compared with a table that's laid out whole, and is run under a limit on memory for each event.
- Tracking takes constant time per access. src/steady.tests counts the work of reading and replaying traces,
  against a fixed limit for each access. test/steady.sh times the built program as the quantum, the window
  or the workers grow a thousandfold. Both have shared pages and suspensions.

`stet prove --thorough` checks the proofs, and `stet test --thorough --scripts` runs all the tests.

## Speed and memory
These are for one shared 4-core machine, whose times vary by a quarter or more.

| Traces | `find` | `run` |
|-|-|-|
| `sample --workers 100 --accesses 1000000`, at 1,500 frames | 4.0 s, 225 MB | 4.3 s, 222 MB |
| 48 workers with 500,000 accesses and sets of 9,400 pages, at 131,072 frames, a window of 50,000 and 20 ticks a read | 1.8 s, 96 MB | 0.75 s, 86 MB |

`--within 50000` adds about 1.5 s to the first `find`, and little to the second. It takes longer if the
way without control never misses, since it then replays all that thrashing: about 40 s for the first
load, and 9 s for the second. `--requests` adds about 15% to a `run`. Both keep 8 bytes or so for each
request of a replay.

**Suspending, resuming or finishing a worker doesn't take constant time.** It takes time for that worker's
shared pages, and for the number of workers. So traces that call for a move at nearly every access don't
take constant time per access.

On the first load a swap takes a few microseconds, so `--swap-after 100000` adds little to its `run`. With
1000, swaps come nearly as often as accesses, and it takes minutes. A swap takes longer with thousands of
workers, or with large shared sets. With 50,000 shared pages it takes hundreds of microseconds, or over a
millisecond if they're used in random order.

`--events` keeps 24 bytes for each event until the replay ends, and takes about a third of a microsecond to
print it. On `sample --workers 100 --accesses 200000`, `run --frames 1500 --swap-after 10000` has 13 million
events, and takes 380 MB with the option and 60 MB without.

`find` replays every number of workers, on all the cores, so its time grows at least with their square.
With thousands of workers it grows faster, and each doubling takes five to seven times as long. For example,
2,000 workers with one access each take half a second, and 16,000 take nearly two minutes.

Memory is usually a little over two bytes an access. Random use of 5,000 to 50,000 shared pages takes 8 to
16 bytes an access. It's also more with a window of only a few accesses, a pause at every access, or
hundreds of thousands of pages in use at once.

Reading works out once when each page is next used (src/codes.stet) and how each working set changes
(src/history.stet). A replay then costs time for each turn and each fault, and seldom for an access
(src/frames.stet, src/controller.stet). Nearly all of the first `run` is 43 million faults without control,
on one core. A server with a single frame is the slowest kind, at about half a microsecond an access.
