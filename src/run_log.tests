type Step = push(u8) | remove(u8) | thin

test "the log is a queue, from whichever end it's read" (steps: List<Step>) {
  var log = RunLog.new(), model = List<Int>(), tick = 0
  for step in steps {
    match step {
      :push(count) => for _ in 0..Int(count) {
        tick += 1
        log.push(Run { tick, start: 0, count: 1, worker: 0 })
        model.push(tick)
      }
      :remove(count) => for _ in 0..min(Int(count), model.size) {
        log.remove(0)
        expect log.front()[0].tick == model.remove(0)
        log.remove_accesses(1)
      }
      :thin => {
        log.retain(run => run.tick % 3 != 0)
        model.retain(kept => kept % 3 != 0)
      }
    }
  }

  var seen = List<Int>(), age: Size = 0
  while log.chunk_from_back(age) is some(runs) {
    seen = runs.map(run => run.tick) + seen
    age += 1
  }

  expect seen == model and log.size() == model.size
}
