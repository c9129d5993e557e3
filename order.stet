// What a sort knows so far about the order of its items, in the form that suits their number.

import ./ends { End }
import ./members
import ./proofs/ranks { is_valid_order, position_of }
import ./runs { Runs, Ties }
import ./small { Small }

// It's blank until a request needs it, which suits any number of items, and costs nothing to make.
pub type Order = blank | small(Small) | narrow(Runs<u32>) | wide(Runs<Int>)

fn Order.new(size: Size) -> Order {
  claim result is not :blank and result.is_well_formed(size) and result.is_unsorted(size)
  claim never panics
  claim terminates

  if size <= members.max_size { return :small(Small(size)) }
  if size <= u32.max_value() { :narrow(Runs(size)) } else { :wide(Runs(size)) }
}

// Gives a blank order the form that suits this many items, and leaves any other alone.
inline fn Order.begin(edit self, item_count: Size) {
  claim self is not :blank
  claim if (old self) is :blank {
    @is_well_formed(item_count) and @is_unsorted(item_count)
  } else {
    identical(self, old self)
  }

  if self is :blank { self = Order(item_count) }
}

// Finds the position of each rank in `from..to`, sorting only what that needs.
pub fn Order.settle<T, E>(
  edit self,
  items: [T],
  from: Int,
  to: Int,
  before: fn(T, T) -> Bool fails E,
) fails E {
  require 0 <= from <= to <= items.size
  proved require @is_well_formed(items.size)
  claim @is_well_formed(items.size) and @follows(old self, items.size)
  claim if is_valid_order(items, before) and (old self).agrees(items, before) {
    @agrees(items, before)
  }

  claim if succeeds {
    every rank in from..to { @found(rank) is not none }
  }

  claim if from == to and (old self) is :blank { self is :blank }
  claim never panics except ["deep recursion"]
  claim terminates

  // While it stays blank, items that are added needn't be latecomers, which are much slower.
  if from == to { return }
  @begin(items.size)
  proof if (old self) is :blank and is_valid_order(items, before) {
    unsorted_agrees(items, self, before)
  }

  match edit self {
    :blank => never
    :small(short) => short.settle(items, from, to, before)
    :narrow(runs) => runs.settle(items, from, to, before)
    :wide(runs) => runs.settle(items, from, to, before)
  }
}

// Returns the position of a rank that's settled.
pub inline fn Order.position(self, rank: Int) -> Int {
  proved require @is_laid_out(), @found(rank) is not none
  claim result == @found(rank)

  match self {
    :blank => never
    :small(short) => short.position(rank)
    :narrow(runs) => runs.position(rank)
    :wide(runs) => runs.position(rank)
  }
}

// Returns the items of these ranks, which are settled.
pub fn Order.items_between<T: Copy>(self, items: [T], from: Int, to: Int) -> List<T> {
  require 0 <= from <= to <= items.size
  proved require @is_well_formed(items.size), every rank in from..to { @found(rank) is not none }
  claim result.size == to - from and @are_copied(items, from, result)
  claim never panics
  claim terminates

  var copies = List<T>()
  copies.reserve(to - from)
  match self {
    :blank => {}
    :small(short) => for rank in from..to {
      invariant copies.size == rank - from and @are_copied(items, from, copies)

      proof found_once(self, rank, rank, items.size)
      copies.push(items[short.position(rank)])
    }
    :narrow(runs) => runs.copy_items(items, from, to, edit copies)
    :wide(runs) => runs.copy_items(items, from, to, edit copies)
  }

  copies
}

// Settles the ranks that tie with the one that's `depth` in from an end, going further in, if that
// takes just one pass.
pub fn Order.settle_ties<T, E>(
  edit self,
  items: [T],
  end: End,
  depth: Size,
  before: fn(T, T) -> Bool fails E,
) -> Ties? fails E {
  require depth < items.size
  proved require @is_well_formed(items.size)
  claim @is_well_formed(items.size) and @follows(old self, items.size)
  claim if is_valid_order(items, before) and (old self).agrees(items, before) {
    @agrees(items, before)
  }

  claim if succeeds and result is some(found) { found.fit(depth, items.size) }
  claim if succeeds
      and is_valid_order(items, before)
      and (old self).agrees(items, before)
      and result is some(found) {
    found.are_true(items, end, depth, before)
  }

  @begin(items.size)
  proof if (old self) is :blank and is_valid_order(items, before) {
    unsorted_agrees(items, self, before)
  }

  match edit self {
    :blank => never
    :small(_) => none
    :narrow(runs) => runs.settle_ties(items, end, depth, before)
    :wide(runs) => runs.settle_ties(items, end, depth, before)
  }
}

// The claims above are written in terms of these definitions, which are never compiled.

// Whether each rank is in one run, and each run has its own share of the positions.
pub spec fn Order.is_well_formed(self, item_count: Int) -> Bool {
  match self {
    :blank => true
    :small(short) => short.is_well_formed(item_count)
    :narrow(runs) => runs.is_well_formed(item_count)
    :wide(runs) => runs.is_well_formed(item_count)
  }
}

pub spec fn Order.is_laid_out(self) -> Bool {
  match self {
    :blank | :small(_) => true
    :narrow(runs) => runs.is_laid_out()
    :wide(runs) => runs.is_laid_out()
  }
}

// Whether each run has the positions that a stable sort gives to its ranks.
pub spec fn Order.agrees<T: Exact>(self, items: [T], before: fn(T, T) -> Bool) -> Bool {
  opaque
  match self {
    :blank => true
    :small(short) => short.agrees(items, before)
    :narrow(runs) => runs.agrees(items, before)
    :wide(runs) => runs.agrees(items, before)
  }
}

pub spec fn Order.is_unsorted(self, item_count: Int) -> Bool {
  match self {
    :blank => true
    :small(short) => short.is_unsorted(item_count)
    :narrow(runs) => runs.is_unsorted()
    :wide(runs) => runs.is_unsorted()
  }
}

// The position that's settled at this rank.
pub spec fn Order.found(self, rank: Int) -> Int? {
  opaque
  match self {
    :blank => none
    :small(short) => short.found(rank)
    :narrow(runs) => runs.found(rank)
    :wide(runs) => runs.found(rank)
  }
}

// The positions of the first ranks, which have to be settled for this to mean anything.
pub spec fn Order.first_found(self, count: Int) -> [Int] {
  opaque

  claim result.size == max(0, count)
  claim every rank in 0..count { result[rank] == (@found(rank) else 0) }

  range_list(0, count).map(rank => @found(rank) else 0)
}

// Whether all that was settled is where it was.
pub spec fn Order.follows(self, was: Order, item_count: Int) -> Bool {
  every rank in 0..item_count { was.found(rank) is none or @found(rank) == was.found(rank) }
}

// Whether these are the items that are settled from this rank on.
pub spec fn Order.are_copied<T: Exact>(self, items: [T], from: Int, copies: [T]) -> Bool {
  every at in 0..copies.size {
    @found(from + at) is some(position)
      and 0 <= position < items.size
      and identical(copies[at], items[position])
  }
}

// No two ranks have the same position.
pub proof fn found_once(order: Order, a: Int, b: Int, item_count: Int) {
  require order.is_well_formed(item_count), 0 <= a < item_count, 0 <= b < item_count
  claim if order.found(a) is some(position) {
    0 <= position < item_count and (a == b or order.found(b) != position)
  }

  if order is :small(short) { small.found_once(short, a, b, item_count) }
  if order is :narrow(long) { runs.found_once(long, a, b, item_count) }
  if order is :wide(long) { runs.found_once(long, a, b, item_count) }
}

pub proof fn first_found_once(order: Order, count: Int, item_count: Int) {
  spec positions = order.first_found(count)

  require order.is_well_formed(item_count), 0 <= count <= item_count
  require every rank in 0..count { order.found(rank) is not none }

  claim every b in 0..count {
    0 <= positions[b] < item_count and every a in 0..b { positions[a] != positions[b] }
  } by {
    found_once(order, b, b, item_count)
    prove every a in 0..b { positions[a] != positions[b] } by {
      found_once(order, a, b, item_count)
    }
  }
}

// What's settled is where a stable sort puts it.
pub proof fn found_is_right<T: Exact>(items: [T], order: Order, before: fn(T, T) -> Bool) {
  require is_valid_order(items, before),
    order.is_well_formed(items.size),
    order.agrees(items, before)
  claim every rank in 0..items.size {
    if order.found(rank) is some(position) { position == position_of(items, rank, before) }
  } by {
    if order is :small(short) { small.found_is_right(items, short, rank, before) }
    if order is :narrow(long) { runs.found_is_right(items, long, rank, before) }
    if order is :wide(long) { runs.found_is_right(items, long, rank, before) }
  }
}

pub proof fn unsorted_agrees<T: Exact>(items: [T], order: Order, before: fn(T, T) -> Bool) {
  require is_valid_order(items, before),
    order.is_well_formed(items.size),
    order.is_unsorted(items.size)
  claim order.agrees(items, before)

  if order is :small(short) { small.unsorted_agrees(items, short, before) }
  if order is :narrow(long) { runs.unsorted_agrees(items, long, before) }
  if order is :wide(long) { runs.unsorted_agrees(items, long, before) }
}
