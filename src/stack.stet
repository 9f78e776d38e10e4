// A stack of workers that has room for them all from the start, so that a push never allocates.
import ./trace { WorkerId }

pub type Stack { slots: List<WorkerId>, pub readonly size: Size = 0 }
  claim @size <= @slots.size

pub spec fn Stack.has(self, id: Int) -> Bool {
  opaque

  claim @size > 0 or not result

  any at in 0..@size { @slots[at] == id }
}

pub fn Stack.new(worker_count: Size) -> Stack {
  claim result.size == 0

  Stack { slots: List.filled(worker_count, 0) }
}

pub inline fn Stack.push(edit self, id: WorkerId) {
  claim @size == old @size + 1
  claim every other: Int { @has(other) == (other == id or (old self).has(other)) }

  @slots[@size] = id
  @size += 1
}

pub inline fn Stack.top(self) -> WorkerId {
  require @size > 0
  claim @has(result)

  @slots[@size - 1]
}

pub inline fn Stack.pop(edit self) {
  require @size > 0
  claim @size == old @size - 1
  claim every other: Int {
    (old self).has(other) == (other == (old self).top() or @has(other))
  }

  @size -= 1
}
