test "a shared page counts once, until its last holder lets go" {
  var demand = Demand.new(2)
  for page in [u32(0), 0, 1] { demand.change(page, 1) }
  expect demand.total == 2
  demand.change(0, -1)
  expect demand.total == 2
  demand.change(0, -1)
  expect demand.total == 1
}

test "a wanted page needs room only while nobody holds it" {
  var demand = Demand.new(2)
  demand.change(0, 1)
  demand.set_wanted(0, true)
  demand.set_wanted(1, true)
  expect (demand.total, demand.total_with_wanted) == (1, 2)
  demand.change(0, -1)
  expect (demand.total, demand.total_with_wanted) == (0, 2)
  demand.set_wanted(0, false)
  expect demand.total_with_wanted == 1
}
