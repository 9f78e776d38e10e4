type FewPages = u32 where it < 6
type FewFrames = Int where 1 <= it <= 7

test "the frames hold the most recently used pages" (pages: List<FewPages>, count: FewFrames) {
  var frames = Frames.new(count, 6), by_age = List<Page>()
  for page in pages {
    if frames.has(page) { frames.touch(page) } else { frames.load(page) }
    by_age.retain(other => other != page)
    by_age.push(page)
    for other in u32(0)..6 {
      expect frames.has(other) == by_age.last_items(count).has(other)
    }
  }
}
