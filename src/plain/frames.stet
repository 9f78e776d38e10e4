// The server's memory. When every frame is full, a new page replaces the least recently used one.
import ./trace { Page }

pub type FrameCount = Int where it >= 1

// A page's place in a ring of the pages that are in frames, which is in order of use.
data Link { older: u32 = 0, newer: u32 = 0, is_in_frame: Bool = false }

// `links` is indexed by Page, so that a hit needs no lookup and unused frames cost nothing. It has
// one more item, the anchor, which closes the ring: it's newer than the newest and older than the
// oldest.
pub type Frames { links: List<Link>, anchor: u32, free: Int }

pub fn Frames.new(count: FrameCount, page_count: u32) -> Frames {
  anchor = page_count
  var links = List.filled(Int(page_count) + 1, Link {})
  links[anchor] = Link { older: anchor, newer: anchor }
  Frames { links, anchor, free: count }
}

pub fn Frames.has(self, page: Page) -> Bool { @links[page].is_in_frame }

pub inline fn Frames.touch(edit self, page: Page) {
  require @has(page)

  @unlink(page)
  @link_as_newest(page)
}

pub fn Frames.load(edit self, page: Page) {
  require not @has(page)

  if @free == 0 { @evict(@links[@anchor].newer) }
  @free -= 1
  @links[page].is_in_frame = true
  @link_as_newest(page)
}

fn Frames.evict(edit self, page: Page) {
  @unlink(page)
  @links[page].is_in_frame = false
  @free += 1
}

inline fn Frames.unlink(edit self, page: Page) {
  (older, newer) = (@links[page].older, @links[page].newer)
  @links[older].newer = newer
  @links[newer].older = older
}

inline fn Frames.link_as_newest(edit self, page: Page) {
  newest = @links[@anchor].older
  @links[page].older = newest
  @links[page].newer = @anchor
  @links[newest].newer = page
  @links[@anchor].older = page
}
