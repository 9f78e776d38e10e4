import ./fixtures { workload_of }

test "a page is in a frame from its arrival until it's the least recently used of too many" {
  page = each("1", "s1")
  workload = workload_of("a: {page} 2 {page}")
  for frames in 1..=2 {
    var audit = Audit.new(workload.traces, workload.shared_end, frames)
    audit.request(0, 0, now: 0, arrival: 5)
    expect audit.touch(0, 0, 1, now: 4) fails :not_in_a_frame
    audit.touch(0, 0, 1, now: 5)
    audit.request(0, 1, now: 6, arrival: 11)
    audit.touch(0, 1, 2, now: 11)
    if frames == 1 {
      expect audit.touch(0, 2, 3, now: 12) fails :not_in_a_frame
    } else {
      expect audit.request(0, 2, now: 12, arrival: 17) fails :needless_read
      expect audit.touch(0, 2, 3, now: 12) succeeds
    }
  }
}

test "accesses are made once each, in order and one at a time" {
  workload = workload_of("a: s1 s1 s1 s1\nb: s1 1")
  var audit = Audit.new(workload.traces, workload.shared_end, 9)
  audit.request(0, 0, now: 0, arrival: 1)
  audit.touch(0, 0, 2, now: 1)
  expect audit.touch(1, 0, 1, now: 2) fails :too_early
  expect audit.touch(0, each(1, 3), 4, now: 3) fails :out_of_order
  expect audit.touch(1, 0, 1, now: 3) succeeds
}
