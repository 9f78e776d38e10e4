# Reviews

## 2027-01-08, at 0df16cb (after `--swap-after`)
No wrong figure, panic or lost input was found. There's one bug, about speed, and four gaps for the owner.
Below, tour.txt is `tmp/main sample --workers 12`.

### What was tried
- About 23,000 generated cases were compared with a separate model that steps a tick at a time. All agreed on
  `run`'s events and figures, and where they were asked for, on `--requests`, `find` and `--within`. They had 1 to
  400 workers, traces of up to 200,000 accesses, shared pages, pauses and page numbers near 2^63, and came from
  files and pipes. About 8,800 had `--swap-after` and a suspension.
- About 14,000 more had pauses, reads and swaps near tick 2^63. `run` refused just those that overflow, and `find`
  never hung or panicked.
- Wrong values of `--swap-after`, odd names and line ends, a link, a folder, a full disk, joined files, the
  program's own output, and a file that's appended to or replaced as it's read. A file that's cut short between
  steps is read as a shorter trace, since the format has no end mark.
- Speed, with a single frame, millions of pages, large shared sets and up to 100,000 workers.

### Bug
1. **With large shared sets, a swap takes about a hundred times as long as README.md says, so a run takes minutes.**

       awk 'BEGIN { for (w = 0; w < 8; w++) for (i = 0; i < 500000; i++)
         print "w" w ":", i % 20000, "s" i % 50000 }' > tmp/shared.txt
       tmp/main run tmp/shared.txt --frames 100000 --window 100000 --swap-after 10000

   README.md's "Speed" says that each swap takes "a few microseconds, or more with thousands of workers". These
   are 8 workers that share 50,000 pages, about 200 MB, so their 259,803 suspensions should add a second or two
   to the 1.0 s that the run takes without the option. It took 98 s, or about 370 µs a suspension. With pages in
   random order and some pauses, it took 221 s, or about 1,200 µs each. NOTES.md does let a move take more than
   constant time, so the owner may be content with a true estimate.

### Gaps, for the owner to decide
README.md or NOTES.md names each of these, so they aren't counted as bugs.
1. **One late worker can turn swaps off for everyone.**

       (echo 'late: ~50000000 1'; cat tmp/tour.txt) | tmp/main run - --frames 120 --swap-after 100000

   The longest suspension is 49,926,568 ticks, against 100,000 without the first line. The late worker holds no
   pages, but it's "running" and is passed over. So once a worker whose set is over the frames reaches the front,
   the whole line waits for the late one. By the ticket, a swap waits only if *all* the running workers are passed
   over, but by SPEC.md this worker may only resume alone. Should a worker that hasn't arrived count as running?
2. **A worker that's swapped in during a pause keeps the others out until it ends.**

       printf 'a: 1 2 1 2 ~1000000 1 2\nb: 1 2 1 2 ~200 1\n' |
         tmp/main run - --frames 3 --read-ticks 2 --quantum 2 --window 4 --events --swap-after 50

   At tick 109, b is swapped out for a, which is still paused. b then waits 999,904 ticks, nearly all with the
   processor idle. That follows the ticket's rule on passing over, but defeats its aim.
3. **A swap isn't always one for one** (NOTES.md's open question). On tour.txt with `--frames 300 --swap-after
   100000 --events`, the swap at tick 1,937,581 suspends two workers before any resumes. It's the only such swap
   in that run.
4. **A calm stretch before a rush hides the thrashing.** At 300 frames, `find` says that the server bears 4 of
   tour.txt's workers. Begin each trace with 2,500,000 accesses to its page 0, and it says "No thrashing, up to the
   12 workers", though the rush is the same. README.md warns of this, but the output doesn't.
