// What a sort knows so far about the order of its items, in the form that suits their number.

import ./ends { End }
import ./members
import ./runs { Runs, Ties }
import ./small { Small }

pub type Order = small(Small) | narrow(Runs<u32>) | wide(Runs<Int>)

pub fn Order.new(size: Size) -> Order {
  if size <= members.max_size { return :small(Small(size)) }
  if size <= u32.max_value() { :narrow(Runs(size)) } else { :wide(Runs(size)) }
}

// Finds the position of each rank in `from..to`, sorting only what that needs.
pub fn Order.settle<T, E>(
  edit self,
  items: [T],
  from: Int,
  to: Int,
  before: fn(T, T) -> Bool fails E,
) fails E {
  match edit self {
    :small(short) => short.settle(items, from, to, before)
    :narrow(runs) => runs.settle(items, from, to, before)
    :wide(runs) => runs.settle(items, from, to, before)
  }
}

// Returns the position of a rank that's settled.
pub inline fn Order.position(self, rank: Int) -> Int {
  match self {
    :small(short) => short.position(rank)
    :narrow(runs) => runs.position(rank)
    :wide(runs) => runs.position(rank)
  }
}

// Returns the items of these ranks, which are settled.
pub fn Order.items_between<T: Copy>(self, items: [T], from: Int, to: Int) -> List<T> {
  var found = List<T>()
  found.reserve(to - from)
  match self {
    :small(short) => for rank in from..to { found.push(items[short.position(rank)]) }
    :narrow(runs) => runs.copy_items(items, from, to, edit found)
    :wide(runs) => runs.copy_items(items, from, to, edit found)
  }

  found
}

// Settles the ranks that tie with the one that's `depth` in from an end, going further in, if that
// takes just one pass.
pub fn Order.settle_ties<T, E>(
  edit self,
  items: [T],
  end: End,
  depth: Size,
  before: fn(T, T) -> Bool fails E,
) -> Ties? fails E {
  match edit self {
    :small(_) => none
    :narrow(runs) => runs.settle_ties(items, end, depth, before)
    :wide(runs) => runs.settle_ties(items, end, depth, before)
  }
}

pub spec fn Order.is_well_formed(self, item_count: Int) -> Bool {
  match self {
    :small(short) => short.is_well_formed(item_count)
    :narrow(runs) => runs.is_well_formed(item_count)
    :wide(runs) => runs.is_well_formed(item_count)
  }
}

// All of the positions, a run at a time.
pub spec fn Order.positions(self) -> [Int] {
  match self {
    :small(short) => short.positions()
    :narrow(runs) => runs.positions()
    :wide(runs) => runs.positions()
  }
}

// Whether a run starts at this rank.
pub spec fn Order.has_cut(self, rank: Int) -> Bool {
  match self {
    :small(short) => short.has_cut(rank)
    :narrow(runs) => runs.has_cut(rank)
    :wide(runs) => runs.has_cut(rank)
  }
}
