// The shared pages in the running workers' working sets, each of which counts once.
//
// It also keeps what the total would be with the next suspended worker's pages, which are marked as
// wanted. So the question of whether that worker fits takes constant time after every access.
import ./codes { SharedPage }

// `holders` is the number of running workers that have the page in their sets. It's too low, and
// may be negative, while the controller has only a lower bound. `Controller.adjust` claims that
// it's exact whenever a move is decided.
pub data Usage { holders: Int = 0, is_wanted: Bool = false }

pub type Demand {
  pub readonly pages: List<Usage>,  // This is indexed by SharedPage.
  pub readonly total: Int,
  pub readonly total_with_wanted: Int,
}
  claim @total == @pages.count(usage => usage.holders > 0)
  claim @total_with_wanted == @pages.count(usage => usage.holders > 0 or usage.is_wanted)

pub spec fn Demand.holders(self, page: Int) -> Int { @pages.get(page)?.holders else 0 }

pub spec fn Demand.wants(self, page: Int) -> Bool { @pages.get(page)?.is_wanted else false }

// Whether only the holders may differ.
pub spec fn Demand.wants_as(self, other: Demand) -> Bool {
  @pages.size == other.pages.size and every page: SharedPage { @wants(page) == other.wants(page) }
}

pub fn Demand.new(page_count: Size) -> Demand {
  claim result.pages.size == page_count and result.total == 0
  claim every page: SharedPage { result.holders(page) == 0 and not result.wants(page) }

  Demand { pages: List.filled(page_count, Usage {}), total: 0, total_with_wanted: 0 }
}

// Adds to a page's holders: 1 for a worker that takes hold of it, or -1 for one that lets go.
pub inline fn Demand.change(edit self, page: SharedPage, change: Int) {
  claim @wants_as(old self) and every other: SharedPage {
    @holders(other) == (old self).holders(other) + if other == page { change } else { 0 }
  }

  before = @pages[page].holders
  @pages[page].holders = before + change
  if (before > 0) != (before + change > 0) {
    gain = if before > 0 { -1 } else { 1 }
    @total += gain
    if not @pages[page].is_wanted { @total_with_wanted += gain }
  }
}

pub fn Demand.set_wanted(edit self, page: SharedPage, is_wanted: Bool) {
  claim @pages.size == old @pages.size and every other: SharedPage {
    @holders(other) == (old self).holders(other)
      and @wants(other) == if other == page { is_wanted } else { (old self).wants(other) }
  }

  before = @pages[page]
  @pages[page].is_wanted = is_wanted
  if before.holders <= 0 { @total_with_wanted += Int(is_wanted) - Int(before.is_wanted) }
}

// The next two do the same for each of some pages.
pub fn Demand.change_all(edit self, pages: [SharedPage], change: Int) {
  claim @wants_as(old self) and every page: SharedPage {
    @holders(page) == (old self).holders(page) + change * pages.count_of(page)
  }

  for page in pages { @change(page, change) }
}

pub fn Demand.set_all_wanted(edit self, pages: [SharedPage], is_wanted: Bool) {
  claim @pages.size == old @pages.size and every page: SharedPage {
    @holders(page) == (old self).holders(page)
      and @wants(page) == if pages.count_of(page) > 0 { is_wanted } else { (old self).wants(page) }
  }

  for page in pages { @set_wanted(page, is_wanted) }
}
