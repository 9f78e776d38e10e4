// The simulated clock. It only moves when ticks are charged to one of three uses.

pub type Use = work | paging | idle

pub type Ledger {
  pub readonly now: Int = 0,
  pub readonly work: Int = 0,
  pub readonly paging: Int = 0,
  pub readonly idle: Int = 0,
}
  claim @now == @work + @paging + @idle
  claim @work >= 0 and @paging >= 0 and @idle >= 0

pub data ClockOverflow {}

pub fn Ledger.new() -> Ledger { Ledger {} }

// Returns the tick that comes this long after now.
pub inline fn Ledger.after(self, ticks: Int) -> Int {
  @now.checked_add(ticks) else fail ClockOverflow {}
}

pub inline fn Ledger.charge(edit self, ticks: Int, use: Use) {
  require ticks >= 0
  claim fails == (old @now + ticks > Int.max_value())
  claim if succeeds { @now == old @now + ticks }
  claim if fails { identical(self, old self) }

  // The ticks go to the use that's named, and to no other.
  claim if succeeds {
    @work == old @work + (if use is :work { ticks } else { 0 })
      and @paging == old @paging + (if use is :paging { ticks } else { 0 })
      and @idle == old @idle + (if use is :idle { ticks } else { 0 })
  }

  @now = @after(ticks)
  match use {
    :work => @work += ticks
    :paging => @paging += ticks
    :idle => @idle += ticks
  }
}
