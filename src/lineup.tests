import random

data Waiter { tick: Int, rank: Int, tie: Int, worker: WorkerId }

test "workers come out by tick, and then as readers, riders, pausers and others" (seed: Int) {
  var rng = random.new(seed), now = 0, disk_end = 0
  count = rng.between(1, 80)
  var lineup = Lineup.new(count)
  var model = List.filled_by(count, worker => Waiter { tick: 0, rank: 3, tie: worker, worker })
  for step in count..count + 400 {
    model.sort_by(waiter => (waiter.tick, waiter.rank, waiter.tie))
    at = if rng.below(8) == 0 { rng.below(count) } else { 0 }
    Waiter { tick: ready_at, worker, .. } = model.remove(at)
    if at > 0 {
      lineup.remove(worker)
    } else {
      expect lineup.next_tick() == u64(ready_at)
      expect lineup.pop() == Entry { tick: u64(ready_at), worker }
      now = max(now, ready_at) + rng.below(2)
    }

    rank = rng.below(4)
    if rank == 0 { disk_end = max(disk_end, now) + 2 }
    tick = [disk_end, now + 1 + rng.below(4), now + 1 + rng.below(2 * count), now][rank]
    match rank {
      0 => lineup.add_reader(worker, tick)
      1 => lineup.add_rider(worker, tick)
      2 => lineup.add_pauser(worker, tick)
      else => lineup.add_ready(worker, tick)
    }

    model.push(Waiter { tick, rank, tie: if rank == 2 { worker } else { step }, worker })
  }
}

test "more pauses than are kept sorted still end in order" {
  var lineup = Lineup.new(100)
  for _ in 0..100 {
    worker = lineup.pop().worker
    lineup.add_pauser(worker, 1 + worker * 37 % 50)
  }

  removed = each(0, 27)
  lineup.remove(removed)
  expected = List.filled_by(100, worker => Int(worker)).sorted_by(worker => worker * 37 % 50)
  expect List.filled_by(99, _ => Int(lineup.pop().worker))
    == expected.filter(worker => worker != removed)
}
