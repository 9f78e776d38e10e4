# Reviews

## 2027-01-08, at 0df16cb (after `--swap-after`)
No wrong figure, panic or lost input was found. There's one bug, about speed, and four gaps for the owner.
Below, tour.txt is `tmp/main sample --workers 12`.

### What was tried
- About 23,000 generated cases were compared with a separate model that steps a tick at a time. All agreed on
  `run`'s events and figures, and where they were asked for, on `--requests`, `find` and `--within`. They had 1 to
  400 workers, traces of up to 200,000 accesses, shared pages, pauses and page numbers near 2^63, and came from
  files and pipes. About 8,800 had `--swap-after` and a suspension.
- About 14,000 more had pauses, reads and swaps near tick 2^63. `run` refused just those that overflow, and `find`
  never hung or panicked.
- Wrong values of `--swap-after`, odd names and line ends, a link, a folder, a full disk, joined files, the
  program's own output, and a file that's appended to or replaced as it's read. A file that's cut short between
  steps is read as a shorter trace, since the format has no end mark.
- Speed, with a single frame, millions of pages, large shared sets and up to 100,000 workers.

### Bug
1. **With large shared sets, a swap takes about a hundred times as long as README.md says, so a run takes minutes.**

       awk 'BEGIN { for (w = 0; w < 8; w++) for (i = 0; i < 500000; i++)
         print "w" w ":", i % 20000, "s" i % 50000 }' > tmp/shared.txt
       tmp/main run tmp/shared.txt --frames 100000 --window 100000 --swap-after 10000

   README.md's "Speed" says that each swap takes "a few microseconds, or more with thousands of workers". These
   are 8 workers that share 50,000 pages, about 200 MB, so their 259,803 suspensions should add a second or two
   to the 1.0 s that the run takes without the option. It took 98 s, or about 370 µs a suspension. With pages in
   random order and some pauses, it took 221 s, or about 1,200 µs each. NOTES.md does let a move take more than
   constant time, so the owner may be content with a true estimate.

### Gaps, for the owner to decide
README.md or NOTES.md names each of these, so they aren't counted as bugs.
1. **One late worker can turn swaps off for everyone.**

       (echo 'late: ~50000000 1'; cat tmp/tour.txt) | tmp/main run - --frames 120 --swap-after 100000

   The longest suspension is 49,926,568 ticks, against 100,000 without the first line. The late worker holds no
   pages, but it's "running" and is passed over. So once a worker whose set is over the frames reaches the front,
   the whole line waits for the late one. By the ticket, a swap waits only if *all* the running workers are passed
   over, but by SPEC.md this worker may only resume alone. Should a worker that hasn't arrived count as running?
2. **A worker that's swapped in during a pause keeps the others out until it ends.**

       printf 'a: 1 2 1 2 ~1000000 1 2\nb: 1 2 1 2 ~200 1\n' |
         tmp/main run - --frames 3 --read-ticks 2 --quantum 2 --window 4 --events --swap-after 50

   At tick 109, b is swapped out for a, which is still paused. b then waits 999,904 ticks, nearly all with the
   processor idle. That follows the ticket's rule on passing over, but defeats its aim.
3. **A swap isn't always one for one** (NOTES.md's open question). On tour.txt with `--frames 300 --swap-after
   100000 --events`, the swap at tick 1,937,581 suspends two workers before any resumes. It's the only such swap
   in that run.
4. **A calm stretch before a rush hides the thrashing.** At 300 frames, `find` says that the server bears 4 of
   tour.txt's workers. Begin each trace with 2,500,000 accesses to its page 0, and it says "No thrashing, up to the
   12 workers", though the rush is the same. README.md warns of this, but the output doesn't.

## 2027-01-08, at 8e8a22a (a second look, at the same code)
No wrong figure, panic or lost input was found. There are three small bugs, all where the program costs more
than README.md's "Speed" says, and four more gaps for the owner. tour.txt is as above.

### What was tried
- About 3,900 generated cases were compared with a new model, written apart from the first review's. All agreed on
  `measure`, on `run`'s events, figures and request times, and on `find`'s rows where there were under 7 workers.
  They had from thousands to millions of accesses, in phases of loops, sweeps, drift and random use. Page counts,
  page numbers and windows lay around the limits of the 16-bit codes. Some had tabs, form feeds, leading zeros,
  comments or interleaved lines. About 140 ran under valgrind, which offers no AVX-512.
- 500 files with a line end, a comment, a byte-order mark or a bad line at the edge of a piece, also piped in.
- Input from a terminal, a socket, a FIFO that stalls, a non-blocking pipe and a file that's partly read already.
  Output to a slow non-blocking pipe. One core, extreme seeds, and sizes of 2^63 − 1.
- Without `--swap-after`, README.md's first load prints what it did at f3af72a, before that ticket, and as fast.
- Memory, `find` with thousands of workers, and frames right at the total of large shared sets. That last gave at
  most 1,287 suspensions and 3.4 s for 16 million accesses.

### Bugs
1. **`--events` keeps about 320 bytes for each event, so a run that needs 55 MB takes 4.3 GB.**

       tmp/main sample --workers 100 --accesses 200000 > tmp/sale.txt
       tmp/main run tmp/sale.txt --frames 1500 --swap-after 10000 --events > /dev/null

   README.md says that memory is "a little over two bytes an access", and its exceptions don't include events.
   These 20 million accesses took 55 MB without `--events`, and 4,277 MB with it, for 13.3 million lines. At that
   rate README.md's first load, which is five times as long, would need over 20 GB. That wasn't run.
2. **A few thousand shared pages take several times the memory that README.md says.**

       awk 'BEGIN { srand(1); for (i = 0; i < 20000000; i++)
         print "w" int(i / 5000000) ": s" int(rand() * 50000) }' > tmp/spread.txt
       tmp/main measure tmp/spread.txt

   The window is the default, there are no pauses, and there aren't "hundreds of thousands of pages". So by
   README.md this should take about 60 MB, as it does with 50 in place of 50000. It took 326 MB, or 16 bytes an
   access, and 160 MB with 5000. `run` took the same.
3. **With thousands of workers, `find` grows faster than "their square".**

       tmp/main sample --workers 16000 --accesses 1 | tmp/main find - --frames 1000000

   With 2,000 workers this took 0.45 s, so by README.md 16,000 should take about 30 s. It took 110 s, and each
   doubling took 5 to 7 times as long. Few servers have so many workers, so a true estimate may be enough.

### Gaps, for the owner to decide
Each follows a rule in README.md or NOTES.md, so they aren't counted as bugs.
1. **One busy worker with a small set hides the others' thrashing.**

       (yes 'bg: 0 0 0 0 0 0 0 0 0 0' | head -n 1200000; cat tmp/tour.txt) | tmp/main find - --frames 300

   It says "No thrashing, up to the 13 workers", where tour.txt alone bears 4. Yet by `run --requests`, web-1
   finishes at tick 24,656,439 without control, against 1,485,429 with ample frames. bg takes the ticks that the
   others spend waiting for the disk, so little work is lost in all. Unlike the first review's calm stretch, this
   happens during the rush, so README.md's advice to trace just the rush doesn't help. Nor does `--within`: bg has
   no pauses, so it's one long request, and with 10000 every way misses at row 1. Should each worker's loss count?
2. **`find` can show control as free when it isn't,** since the judged tick is chosen without looking at control.

       (yes 'boot: 0' | head -n 100000; cat tmp/tour.txt) > tmp/boot.txt
       tmp/main find tmp/boot.txt --frames 1000 --window 100000

   It says "999.6 without control, 999.6 with it", judged at tick 274,556 of over 1,300,000. With the same options,
   `run` gives 979.7 without control and 804.1 with it, and a suspension of 209,969 ticks.
3. **`--within`'s last line can recommend control that shuts workers out.** On tour.txt, `--frames 300 --within
   10000 --percentile 90` ends "4 without control, all 12 with it", though one request then takes 2,385,295 ticks.
   README.md warns of this, and the `slowest` column shows it, but that line doesn't.
4. **If lines end in a carriage return alone, a comment silently drops the rest of the file.**
   `printf 'a: 1 2 # first\rb: 1 2\rc: 1 2\r' | tmp/main measure -` lists only a. Such files are rare.
