// What a sort knows so far about the order of its items, in the form that suits their number.

import ./runs { Runs }

pub type Order = narrow(Runs<u32>) | wide(Runs<Int>)

pub fn Order.new(size: Size) -> Order {
  if size <= u32.max_value() { :narrow(Runs(size)) } else { :wide(Runs(size)) }
}

// Passes `visit` the position of each rank in `from..to`, sorting only what that needs.
pub inline fn Order.read<T, E>(
  edit self,
  items: [T],
  from: Int,
  to: Int,
  before: fn(T, T) -> Bool fails E,
  visit: fn(Int),
) fails E {
  match edit self {
    :narrow(runs) => runs.read(items, from, to, before, visit)
    :wide(runs) => runs.read(items, from, to, before, visit)
  }
}

// All of the positions, a run at a time.
pub spec fn Order.positions(self) -> [Int] {
  match self {
    :narrow(runs) => runs.positions()
    :wide(runs) => runs.positions()
  }
}

// Whether a run starts at this rank.
pub spec fn Order.has_cut(self, rank: Int) -> Bool {
  match self {
    :narrow(runs) => runs.has_cut(rank)
    :wide(runs) => runs.has_cut(rank)
  }
}
