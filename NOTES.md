# Notes

## Open questions about the spec
None.

## Rules that must always hold
1. A worker's working set is exactly the pages in its last window of accesses, and keeping it up to
   date takes constant time per access.
2. A page that several workers share counts once toward the total.
3. While the running workers' sets don't fit, workers are suspended whole, down to the last one.
4. A worker resumes only when its measured working set fits, or when nothing else is running. That
   includes one that's swapped in.
5. Suspended workers return in the order they left.
6. Every tick is counted once, as useful work, paging wait or idleness.
7. Every access is replayed once and in order, on a page that's in a frame, and every run ends.
8. A rate shows as 0.0 only if no work was done.
9. Every number of workers that `find` says the server bears loses no more than `--loss` at every one of
   its checkpoints.
10. `find` never says that more workers fit than it would by judging each row at its last checkpoint alone.
11. No waiting goes uncounted. A worker's five kinds of tick add up to its finish, and so do its request
    times and pauses.
12. At every number of workers up to the one that `find --within T` gives, each worker has at least P% of
    its requests within T.
13. Asking for request times never changes a replay, or any other figure.
14. With `--swap-after N`, no worker is swapped in before it has waited N ticks.
15. If no suspension in a replay lasts over N ticks without `--swap-after N`, the option changes nothing in it.
16. The figures without control, and those with unlimited frames, never depend on `--swap-after`.
17. A printed loss always reads as over `--loss`.
18. If `find` prints no "But with" line, no worker's own loss is over `--loss` in any row that the server bears.
19. A swap never waits for a paused worker while some suspended worker isn't paused, and every run ends
    promptly, however long its pauses.

## Other rules
- Suspending, resuming and finishing aren't tracking, and needn't take constant time. A suspension has
  no least time.
- An access's constant work may be done early, as the traces are read, or put off until a total is
  needed. The work so far never passes a constant for each access so far.
- Pauses are what make a tick idle. A worker that pauses or waits for the disk is running, so "nothing
  else is running" means that every other worker is suspended or finished. One long pause can therefore
  keep the others suspended while the processor is idle, unless a swap ends that.
- When the sets don't fit, the newest worker is suspended first. That's the running one that started or
  resumed last.
- A swap falls due once the first suspended worker's present suspension has lasted N ticks, even if every
  running worker is paused or waiting for the disk. It suspends as many workers as it takes, beginning with
  the one that started or resumed first, and resumes the waiting one at the same tick. These moves count like
  any others.
- A swap passes over workers that have made no access since they started or resumed. But while any suspended
  worker isn't paused, even one that's further back in line, it may take those of them that are paused. It takes
  them last, longest running first, and stops as soon as there's room. It doesn't skip one whose set is empty.
- If the workers that a swap can't take are all that's running, or the waiting one wouldn't fit beside them, it
  suspends nobody. It then comes at the first tick that allows it.
- The controller sees a pause from the end of its first tick, so it never sees one that lasts a single tick. A
  worker that's suspended just before a pause isn't paused.
- A swap comes after the controller's other moves at that tick, and more moves or swaps may follow it. So
  if it suspends several workers, the first of them may fit again at once.
- The window is in the worker's own time, so a set doesn't shrink while its worker waits or is suspended.
- Every worker starts at tick 0 with an empty set, and every frame starts empty. A pause at the start
  of a trace makes a worker arrive late.
- A worker finishes with its last access, so a pause after that is ignored. One with no accesses is
  refused.
- A pause begins when its worker next has the processor. Faults, pauses, switches and the controller
  take none of the processor's time.
- Traces don't tell reads from writes, so evicting a page is free.
- Workers that fault on the same shared page wait for one read.
- The pages of a suspended or finished worker aren't thrown out, but age like any others. So the only
  difference that control makes is who may run.
- A suspension doesn't cancel a read or stop a pause. Such a read can count as paging wait.
- When a tick ends, workers whose page has come become ready first, in the order they asked. Next come
  those whose pauses ended, in the file's order, and then one whose turn is up. Then the controller acts.
- A replay that finishes before its row's judged tick is rated over its own ticks, so its rate can be a
  little above the ideal.
- A rate below 1 is rounded from its exact value, and a half goes up, so 0.145 shows as 0.15.
- The peak total includes the page of a worker's last access. With control, it leaves out any total
  that calls for a suspension, so it only passes the frames when a worker runs alone.
- A line ends at a line feed, and a carriage return alone is a blank. But a comment is refused if
  anything but blanks follows a carriage return in it. That's reported ahead of any other mistake in its line.
- Byte-order marks at the start of any line are skipped, so files can be joined. Names are otherwise
  compared byte for byte.
- A file that's written to while it's read, even at its end, is refused with the exit code 2. One that's
  replaced by a rename is read as it was. To read a file that's still growing, pipe it in.
- Pauses divide a worker's accesses into requests. Adjacent pauses are one, even on different lines, and
  `~0` and line ends divide nothing.
- A request's time runs from the end of its worker's previous request, or tick 0, to the end of its last
  access, less the pause before it. So if a pause begins late, the delay counts.
- A worker's percentile P is the least time that at least P% of its requests don't exceed. Its median is
  percentile 50.
- Each of a worker's ticks goes to the first of working, paused, suspended, disk and processor that
  applies. A wait for a page that another worker asked for counts as disk.
- `find --within` replays each row to its end, and a way's first miss ends that way, even if more workers
  would be in time again. `--loss` has no effect on it.
- A replay that would reach tick 2^63 is refused, and nothing is printed. With `--within`, that's never for
  a cell that shows `-` or a row that isn't shown, but the first table's replays count as they do without it.
- Traces with 2^32 different pages or more are refused. The line that's named may come after the one
  that reached that number.
