# Notes

## Open questions about the spec
- **When has paging "overwhelmed" the workers?** The spec gives no line. Here it's when over
  10% of their work is still undone at the tick when they'd have finished with unlimited frames, so
  first reads and pauses aren't mistaken for thrashing. `--loss` moves the line.
  **One trace that lasts far longer than the rest lets them catch up, and `find` then says that too many
  fit.** README.md's 12 workers thrash from the fifth. With `late: ~50000000 1` as the first line, it
  says "No thrashing, up to the 13 workers". The alternative is to judge each worker at the tick when
  it would itself have finished, which would change the figures for all traces.
- **Does suspending a worker count as tracking, which must take constant time?** Here it doesn't. A move
  takes time for each shared page in the set, and can fall due at every access if the total hovers at
  the frames. A million accesses made to do that take 14 s with a window of 2,001, and 114 s with 20,001.
  The alternative is a least time for a suspension, which would change when workers resume.
  Finishing and resuming also take time for each worker, so 200,000 short traces take 24 s.
- **May the constant work for an access be done before or after it?** Here it may. Part is done as the
  traces are read, and part is put off until a total is needed. So one call can take long, catching up
  on many accesses, but the work so far never passes a constant for each access so far.
  A trial build that put nothing off made `find` 30% to 60% slower on README.md's two loads.
- **What makes a tick idle?** Nothing in the spec would, so a trace may hold pauses, as when a worker
  waits for a customer.
- **Is a worker that pauses, or waits for the disk, "running"?** Here it is, since it still needs its
  pages. "Nothing else is running" means that every other worker is suspended or finished. So one long
  pause can keep the others suspended while the processor is idle.
- **Who is suspended?** The running worker that started or resumed last, so that those who already
  have their pages keep them. A suspended worker may therefore wait until others finish.
- **Whose time is the window in?** The worker's own: it's a number of that worker's accesses. So a
  working set doesn't shrink while its worker waits or is suspended.

## Rules that must always hold
1. A worker's working set is exactly the pages in its last window of accesses, and keeping it up to
   date takes constant time per access.
2. A page that several workers share counts once toward the total.
3. While the running workers' sets don't fit, workers are suspended whole, down to the last one.
4. A worker resumes only when its measured working set fits, or when nothing else is running.
5. Suspended workers return in the order they left.
6. Every tick is counted once, as useful work, paging wait or idleness.
7. Every access is replayed once and in order, on a page that's in a frame, and every run ends.

## Other rules
- Every worker starts at tick 0 with an empty set, and every frame starts empty. A pause at the start
  of a trace makes a worker arrive late.
- A worker finishes with its last access, so a pause after that is ignored. One with no accesses is
  refused.
- A pause begins when its worker next has the processor. Faults, pauses, switches and the controller
  take none of the processor's time.
- Traces don't tell reads from writes, so evicting a page is free.
- Workers that fault on the same shared page wait for one read.
- The pages of a suspended or finished worker aren't thrown out, but age like any others. So the only
  difference that control makes is who may run.
- A suspension doesn't cancel a read or stop a pause. Such a read can count as paging wait.
- When a tick ends, workers whose page has come become ready first, in the order they asked. Next come
  those whose pauses ended, in the file's order, and then one whose turn is up. Then the controller acts.
- A row of `find` whose workers happen to finish sooner than with unlimited frames is rated over its
  own ticks, so its rate can be a little above the ideal.
- The peak total includes the page of a worker's last access. With control, it leaves out any total
  that calls for a suspension, so it only passes the frames when a worker runs alone.
- A line ends at a line feed, and a carriage return alone is a blank. Byte-order marks at the start of
  any line are skipped, so files can be joined. Names are otherwise compared byte for byte.
- A file that's written to while it's read, even at its end, is refused with the exit code 2. One that's
  replaced by a rename is read as it was. To read a file that's still growing, pipe it in.
- A replay that would reach tick 2^63 is refused.
- Traces with 2^32 different pages or more are refused. The line that's named may come after the one
  that reached that number.
