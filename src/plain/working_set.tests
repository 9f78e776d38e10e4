import ./fixtures { workload_of }

type FewPages = u32 where it < 6
type SmallWindow = Int where 1 <= it <= 8

test "the set is the pages in the window, and each change is reported" (
  pages: List<FewPages>,
  window: SmallWindow,
) {
  trace = Trace { name: "a", accesses: pages.map(page => u32(page)), pages: [0, 1, 2, 3, 4, 5] }
  var set = WorkingSet.new(trace, window), reported = Set<LocalPage>()
  for done in 1..=pages.size {
    change = set.advance()
    if change.entered is some(page) { expect reported.add(page) }
    if change.left is some(page) { expect reported.swap_remove(page) }

    expected = Set.of(trace.accesses[..done].last_items(window))
    expect set.pages().sorted() == expected.keys().sorted()
    expect reported == expected
  }

  expect set.is_at_end()
}

test "a page that's used again just as it would leave stays in" {
  trace = workload_of("a: 1 2 1").traces[0]
  var set = WorkingSet.new(trace, 2)
  _ = set.advance()
  _ = set.advance()
  expect set.advance() == Change { entered: none, left: none }
}

test "sizes are measured for the smallest window and the largest" {
  trace = workload_of("a: 1 2 3 3").traces[0]
  expect measure(trace, 1) == Sizes { mean: 1.0, peak: 1 }
  expect measure(trace, 2) == Sizes { mean: 1.5, peak: 2 }
  expect measure(trace, Int.max_value()) == Sizes { mean: 2.25, peak: 3 }
}
