// An incremental quickselect over a list of positions. The items never move.
//
// A cut is an index of the list that has all of the lower ranks' items to its left, so each run
// between two cuts can be sorted by itself, or never. A run of one is settled.

import ./bits
import ./proofs/sets
import ./pivots { sampled_pivot }
import ./positions { Position }
import ./short { short_run, sort_short }
import ./splits { block_size, split_block, split_long }

pub type Listing<P: Position> { order: List<P>, cuts: List<u64> }

// Makes a single run of a set's `size` members.
pub simd fn Listing.of(members: [u64], size: Size) -> Listing<P> {
  require size == bits.count(members)

  // Most words have few members. Writing two from each, whether or not it has them, saves a branch
  // that would often be mispredicted, and the junk is written over.
  var order = List.filled(size + 2, P.from_index(0)), found = 0
  for word in 0..members.size {
    var left = members[word], at = found
    found += left.count_ones()
    loop {
      for _ in 0..2 {
        order[at] = P.from_index(64 * word + (left.trailing_zeros() & 63))
        left &= left -% 1
        at += 1
      }

      if left == 0 { break }
    }
  }

  order.truncate(size)
  Listing { order, cuts: ends_of(size) }
}

// Makes a run for each bucket. `buckets` has the number of each member's, in order.
pub simd fn Listing.of_buckets(members: [u64], buckets: [u8]) -> Listing<P> {
  require buckets.size == bits.count(members)

  var next = [0; 256]
  for bucket in buckets { next[bucket] += 1 }

  var cuts = ends_of(buckets.size), start = 0
  for edit slot in next {
    bits.add(edit cuts, start)
    start += replace(edit slot, start)
  }

  var order = List.filled(buckets.size, P.from_index(0)), found = 0
  for word in 0..members.size {
    var left = members[word]
    for bucket in buckets[found..found + left.count_ones()] {
      order[next[bucket]] = P.from_index(64 * word + left.trailing_zeros())
      next[bucket] += 1
      left &= left -% 1
    }

    found += members[word].count_ones()
  }

  Listing { order, cuts }
}

// The cuts of a list that's all one run.
pub fn ends_of(size: Size) -> List<u64> {
  var cuts = List.filled(bits.words_for(size + 1), u64(0))
  bits.add(edit cuts, 0)
  bits.add(edit cuts, size)
  cuts
}

// Finds the position of each rank in `from..to`, sorting only what that needs.
pub fn Listing.settle<P: Position, T, E>(
  edit self,
  items: [T],
  from: Int,
  to: Int,
  before: fn(T, T) -> Bool fails E,
) fails E {
  for rank in from..to {
    if not is_settled(@cuts, rank) { settle(items, edit @order, edit @cuts, rank, before) }
  }
}

// Returns the position of a rank that's settled.
pub inline fn Listing.position(self, rank: Int) -> Int { @order[rank].index() }

// Makes a new Listing's first split without trusting a sample, for input that has just defeated
// one.
pub fn Listing.split_warily<P: Position, T, E>(
  edit self,
  items: [T],
  before: fn(T, T) -> Bool fails E,
) fails E {
  if @order.size <= block_size { return }
  outcome = split_long(items, edit @order, none, before)
  bits.add(edit @cuts, outcome.ahead)
}

// Records that the items are in order as they're listed.
pub fn Listing.settle_all(edit self) { bits.add_range(edit @cuts, 0, @order.size) }

pub spec fn Listing.is_well_formed(self) -> Bool { is_cut_into_runs(@positions(), @cuts) }

// Whether there's a cut at each end, and the positions rise from each cut to the next.
pub spec fn is_cut_into_runs(order: [Int], cuts: [u64]) -> Bool {
  sets.is_member(cuts, 0)
    and sets.is_member(cuts, order.size)
    and every at in 1..order.size { sets.is_member(cuts, at) or order[at - 1] < order[at] }
}

pub spec fn Listing.positions(self) -> [Int] { @order.map(position => position.index()) }

pub spec fn Listing.has_cut(self, at: Int) -> Bool { sets.is_member(@cuts, at) }

pub inline fn is_settled(cuts: [u64], rank: Int) -> Bool {
  bits.has(cuts, rank) & bits.has(cuts, rank + 1)
}

// Splits the run that holds this rank until the rank is settled, and remembers each cut.
pub simd fn settle<T, P: Position, E>(
  items: [T],
  edit order: [P],
  edit cuts: [u64],
  rank: Int,
  before: fn(T, T) -> Bool fails E,
) fails E {
  var from = bits.last_up_to(cuts, rank), to = bits.first_from(cuts, rank + 1)
  while to - from > short_run {
    edit run = order[from..to]
    outcome = if run.size > block_size {
      split_long(items, edit run, sampled_pivot(items, run, before), before)
    } else {
      split_block(items, edit run, before)
    }

    // A split that has nothing to move suggests items that were in order, or that all tie.
    if not outcome.has_moved and is_in_order(items, run, before) {
      bits.add_range(edit cuts, from, to)
      return
    }

    low = from + outcome.ahead
    high = to - outcome.behind
    bits.add(edit cuts, low)
    bits.add(edit cuts, high)
    (from, to) = (if rank < low { from } else { high }, if rank < low { low } else { to })
    if low <= rank < high { return }
  }

  sort_short(items, edit order[from..to], before)
  bits.add_range(edit cuts, from, to)
}

fn is_in_order<T, P: Position, E>(items: [T], run: [P], before: fn(T, T) -> Bool fails E) -> Bool
    fails E {
  for at in 1..run.size {
    if before(items[run[at].index()], items[run[at - 1].index()]) { return false }
  }

  true
}
