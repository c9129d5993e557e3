// What a sort knows so far about the order of its items, in the form that suits their number.

import ./listed { Listing }

pub type Order = narrow(Listing<u32>) | wide(Listing<Int>)

pub fn Order.new(size: Size) -> Order {
  if size <= u32.max_value() { :narrow(Listing(size)) } else { :wide(Listing(size)) }
}

// Passes `visit` the position of each rank in `from..to`, sorting only what that needs.
pub inline fn Order.read<T, E>(
  edit self,
  items: [T],
  from: Int,
  to: Int,
  before: fn(T, T) -> Bool fails E,
  visit: fn(Int),
) fails E {
  match edit self {
    :narrow(listing) => listing.read(items, from, to, before, visit)
    :wide(listing) => listing.read(items, from, to, before, visit)
  }
}

// All of the positions, a run at a time.
pub spec fn Order.positions(self) -> [Int] {
  match self {
    :narrow(listing) => listing.positions()
    :wide(listing) => listing.positions()
  }
}

// Whether a run starts at this rank.
pub spec fn Order.has_cut(self, rank: Int) -> Bool {
  match self {
    :narrow(listing) => listing.has_cut(rank)
    :wide(listing) => listing.has_cut(rank)
  }
}
