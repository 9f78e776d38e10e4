# Notes

## Rules that must always hold
1. A worker's working set is exactly the pages in its last window of accesses. Keeping it up to date
   takes constant time per access: that work may be done early or put off, but the work so far never
   passes a constant for each access so far.
2. A page that several workers share counts once toward the total.
3. While the running workers' sets don't fit, workers are suspended whole, down to the last one.
4. Suspended workers return in the order they left, and only when their measured working sets fit or
   nothing else is running. That includes one that's swapped in.
5. With `--swap-after N`, no worker is swapped in before it has waited N ticks. A swap never waits for a
   paused worker while some suspended worker isn't paused.
6. Every access is replayed once and in order, on a page that's in a frame. Every run ends, and promptly,
   however long its pauses.
7. Every tick is counted once, as useful work, paging wait or idleness. A worker's five kinds of tick add
   up to its finish, and so do its request times and pauses.
8. Every number of workers that `find` says the server bears loses no more than `--loss` at every one of
   its checkpoints, including the last.
9. If `find` prints no "But with" line, no worker's own loss is over `--loss` in any row that the server bears.
10. At every number of workers up to the one that `find --within T` gives, each worker has at least P% of
    its requests within T.
11. Rounding never misleads. A rate shows as 0.0 only if no work was done, and a printed loss always reads
    as over `--loss`.
12. Timing requests affects no replay and no other figure. `--swap-after N` affects only a replay with
    control in which some suspension would otherwise last over N ticks.

## Other rules
### Workers and frames
- Every worker starts at tick 0 with an empty set. A pause at the start of a trace makes it arrive late.
- A worker finishes with its last access, so a pause after that is ignored.
- A pause begins when its worker next has the processor. Faults, pauses, switches and the controller
  take none of the processor's time.
- Traces don't tell reads from writes, so evicting a page is free.
- Workers that fault on the same shared page wait for one read.
- When a tick ends, workers whose page has come become ready first, in the order they asked. Next come
  those whose pauses ended, in the file's order, and then one whose turn is up. Then the controller acts.

### Control
- A worker that pauses or waits for the disk is running, so "nothing else is running" means that every
  other worker is suspended or finished. One long pause can therefore keep the others suspended while the
  processor is idle, unless a swap ends that.
- The newest worker is the running one that started or resumed last.
- The window is in the worker's own time, so a set doesn't shrink while its worker waits or is suspended.
- A suspension has no least time, and doesn't cancel a read or stop a pause. Such a read can count as
  paging wait.
- The pages of a suspended or finished worker aren't thrown out, but age like any others. So the only
  difference that control makes is who may run.

### Swaps
- The wait for a swap counts from the start of the worker's present suspension, and can end while every
  running worker is paused or waiting for the disk.
- A swap is made whole at one tick, or suspends nobody. One that has to wait comes at the first tick that
  allows it. Its moves count like any others in the events and figures.
- A swap takes paused workers strictly longest running first, and doesn't skip one whose set is empty.
- The controller sees a pause from the end of its first tick, so it never sees one that lasts a single tick. A
  worker that's suspended just before a pause isn't paused.
- A swap comes after the controller's other moves at that tick, and more moves or swaps may follow it. So
  if it suspends several workers, the first of them may fit again at once.

### Figures
- A replay that finishes before its row's judged tick is rated over its own ticks, so its rate can be a
  little above the ideal.
- A rate below 1 is rounded from its exact value, and a half goes up, so 0.145 shows as 0.15.
- The peak total includes the page of a worker's last access. With control, it leaves out any total
  that calls for a suspension, so it only passes the frames when a worker runs alone.
- Each of a worker's ticks goes to the first of working, paused, suspended, disk and processor that
  applies. A wait for a page that another worker asked for counts as disk.

### Input and refusals
- A carriage return alone is a blank, and only blanks may follow one in a comment. A comment that breaks
  this is reported ahead of any other mistake in its line.
- Byte-order marks at the start of any line are skipped, so files can be joined. Names are otherwise
  compared byte for byte.
- Adding to a file's end while it's read counts as a change, but a file that's replaced by a rename is read
  as it was. To read a file that's still growing, pipe it in.
- A worker with no accesses is refused.
- Traces with 2^32 different pages or more are refused. The line that's named may come after the one
  that reached that number.
- A replay that would reach tick 2^63 is refused, and nothing is printed. In the table of `--within`, that
  doesn't apply to a cell that shows `-` or a row that isn't shown.
