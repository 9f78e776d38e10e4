// The total of the running workers' working sets, in which a shared page counts once.
//
// It also keeps what the total would be with the next suspended worker's set, which is marked as
// wanted. So the question of whether that worker fits takes constant time after every access.
import ./trace { Page }

// `holders` is the number of running workers that have the page in their sets.
pub data Usage { holders: Size = 0, is_wanted: Bool = false }

pub type Demand {
  pub readonly pages: List<Usage>,  // This is indexed by Page.
  pub readonly total: Int,
  pub readonly total_with_wanted: Int,
}
  claim @total == @pages.count(usage => usage.holders > 0)
  claim @total_with_wanted == @pages.count(usage => usage.holders > 0 or usage.is_wanted)

pub fn Demand.new(page_count: u32) -> Demand {
  Demand { pages: List.filled(page_count, Usage {}), total: 0, total_with_wanted: 0 }
}

pub fn Demand.hold(edit self, page: Page) {
  claim changes_holders(old @pages, @pages, page, 1)

  @set(page, Usage { ..@pages[page], holders: @pages[page].holders + 1 })
}

pub fn Demand.release(edit self, page: Page) {
  claim changes_holders(old @pages, @pages, page, -1)

  @set(page, Usage { ..@pages[page], holders: @pages[page].holders - 1 })
}

pub fn Demand.set_wanted(edit self, page: Page, is_wanted: Bool) {
  @set(page, Usage { ..@pages[page], is_wanted })
}

fn Demand.set(edit self, page: Page, usage: Usage) {
  before = replace(edit @pages[page], usage)
  @total += Int(usage.holders > 0) - Int(before.holders > 0)
  @total_with_wanted += Int(usage.holders > 0 or usage.is_wanted)
    - Int(before.holders > 0 or before.is_wanted)
}

spec fn changes_holders(before: [Usage], after: [Usage], page: Int, change: Int) -> Bool {
  after.size == before.size and every at, usage in before {
    after[at].holders == usage.holders + (if at == page { change } else { 0 })
      and after[at].is_wanted == usage.is_wanted
  }
}
