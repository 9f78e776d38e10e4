// The shared pages in the running workers' working sets, each of which counts once.
//
// It also keeps what the total would be with the next suspended worker's pages, which are marked as
// wanted. So the question of whether that worker fits takes constant time after every access.
import ./codes { SharedPage }

// `holders` is the number of running workers that have the page in their sets. It's too low, and
// may be negative, while the controller has only a lower bound.
pub data Usage { holders: Int = 0, is_wanted: Bool = false }

pub type Demand {
  pub readonly pages: List<Usage>,  // This is indexed by SharedPage.
  pub readonly total: Int,
  pub readonly total_with_wanted: Int,
}
  claim @total == @pages.count(usage => usage.holders > 0)
  claim @total_with_wanted == @pages.count(usage => usage.holders > 0 or usage.is_wanted)

pub fn Demand.new(page_count: Size) -> Demand {
  Demand { pages: List.filled(page_count, Usage {}), total: 0, total_with_wanted: 0 }
}

// Adds to a page's holders: 1 for a worker that takes hold of it, or -1 for one that lets go.
pub inline fn Demand.change(edit self, page: SharedPage, change: Int) {
  claim changes_holders(old @pages, @pages, page, change)

  before = @pages[page].holders
  @pages[page].holders = before + change
  if (before > 0) != (before + change > 0) {
    gain = if before > 0 { -1 } else { 1 }
    @total += gain
    if not @pages[page].is_wanted { @total_with_wanted += gain }
  }
}

pub fn Demand.set_wanted(edit self, page: SharedPage, is_wanted: Bool) {
  before = @pages[page]
  @pages[page].is_wanted = is_wanted
  if before.holders <= 0 { @total_with_wanted += Int(is_wanted) - Int(before.is_wanted) }
}

spec fn changes_holders(before: [Usage], after: [Usage], page: Int, change: Int) -> Bool {
  after.size == before.size and every at, usage in before {
    after[at].holders == usage.holders + (if at == page { change } else { 0 })
      and after[at].is_wanted == usage.is_wanted
  }
}
