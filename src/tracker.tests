import ./fixtures { history_of }

type FewSlots = u16 where it < 8
type SmallWindow = Int where 1 <= it <= 8

test "the set is the pages in the window, and each shared change is reported" (
  first: FewSlots,
  rest: List<FewSlots>,
  window: SmallWindow,
) {
  slots = [u16(first)] + rest.map(slot => u16(slot))
  history = history_of(slots, window)
  var set = Tracker.new(history), holders = [0; 4]
  for done in 1..=slots.size {
    change = set.step(done)
    if change.entered is some(page) { holders[page] += 1 }
    if change.left is some(page) { holders[page] -= 1 }
    expected = Set.of(slots[..done].last_items(window))
    expect set.own_size == expected.count(slot => slot % 2 == 0)
    for page in 0..4 { expect holders[page] == Int(expected.has(u16(2 * page + 1))) }
  }

  expect set.is_at_end()
}

test "sizes are measured for the smallest window and the largest" {
  slots: List<u16> = [2, 5, 6, 6]
  expect measure(history_of(slots, 1)) == Sizes { mean: 1.0, peak: 1 }
  expect measure(history_of(slots, 2)) == Sizes { mean: 1.5, peak: 2 }
  expect measure(history_of(slots, Int.max_value())) == Sizes { mean: 2.25, peak: 3 }
}

test "changes may be further apart than a mark can say" {
  slots = [u16(1)] + List.filled(each(65_534, 65_535, 140_000), u16(0)) + [u16(1)]
  expect measure(history_of(slots, 2))
    == Sizes { mean: F64(slots.size + 2) / F64(slots.size), peak: 2 }
}
