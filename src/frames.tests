import ./fixtures { workload_of }

type FewPages = Int where 0 <= it < 6
type FewFrames = Int where 1 <= it <= 7

test "a page has to be read exactly when it isn't among the most recently used" (
  pages: List<FewPages>,
  count: FewFrames,
) {
  names = ["0"].map(name => "{name}") + pages.map(page => "{if page < 3 { "" } else { "s" }}{page}")
  workload = workload_of("a: {names.join(" ")}")
  var frames = Frames.new(workload.traces, workload.shared_end, count, true), disk = Disk.new(1)
  var by_age = List<Text>(), now = 0, all = [Progress {}]
  for at, name in names {
    reads = disk.read_count
    while frames.hits_until(0, all[0], at + 1) == at {
      if frames.look_up(0, edit all[0], now, edit disk) is :requested(arrival) { now = arrival }
      frames.prepare(now, disk, edit all)
    }

    expect disk.read_count - reads == Int(not by_age.last_items(count).has(name))
    frames.touch(0, at, at + 1, now)
    all[0].position += 1
    now += 1
    by_age.retain(other => other != name)
    by_age.push(name)
  }
}
