// An incremental quickselect over a list of positions. The items never move.
//
// A cut is an index of the list that has all of the lower ranks' items to its left, so each run
// between two cuts can be sorted by itself, or never. A run of one is settled.

import ./bits
import ./pivots { sampled_pivot }
import ./positions { Position }
import ./proofs/listings {
  are_distinct, are_items, are_true_cuts, has_position, is_ascending, is_refined, is_run, is_sorted,
  runs_ascend,
}
import ./proofs/ranks { is_valid_order, rank_of }
import ./proofs/sets { count_below, is_left, is_member, members_of, size_of }
import ./proofs/tallies { bucket_place, count_lower }
import ./short { short_run, sort_short }
import ./splits { block_size, split_block, split_long }

pub type Listing<P: Position> { pub readonly order: List<P>, pub readonly cuts: List<u64> }

// Makes a single run of some rising positions.
pub inline fn Listing.new(take order: List<P>) -> Listing<P> {
  claim identical(result.order, order) and result.is_uncut()

  cuts = ends_of(order.size)
  Listing { order, cuts }
}

// Makes a single run of a set's `size` members.
pub simd fn Listing.of(members: [u64], size: Size) -> Listing<P> {
  proved require size == size_of(members), 64 * members.size - 1 <= P.max_index()
  claim result.lists(members) and result.is_uncut()
  claim never panics
  claim terminates

  // Most words have few members. Writing two from each, whether or not it has them, saves a branch
  // that would often be mispredicted, and the junk is written over.
  var order = List.filled(size + 2, P.from_index(0)), found = 0
  for word in 0..members.size {
    invariant found == count_below(members, 64 * word) and found <= size
    invariant every i in 0..found { order[i].index() == members_of(members)[i] }

    proof sets.word_starts(members, word)
    var left = members[word], at = found
    found += left.count_ones()
    loop {
      invariant at >= 0 and is_left(members, word, left, at)
      invariant every i in 0..at { order[i].index() == members_of(members)[i] }
      decreases order.size - at

      for step in 0..2 {
        invariant 0 <= at <= found + step
        invariant if left == 0 { at >= found } else { is_left(members, word, left, at) }
        invariant every i in 0..min(at, found) { order[i].index() == members_of(members)[i] }

        proof if left != 0 { sets.next_member(members, word, left, at) }
        order[at] = P.from_index(64 * word + (left.trailing_zeros() & 63))
        left &= left -% 1
        at += 1
      }

      if left == 0 { break }
    }
  }

  order.truncate(size)
  Listing(order)
}

// Makes a run for each bucket. `buckets` has the number of each member's, in order.
pub simd fn Listing.of_buckets(members: [u64], buckets: [u8]) -> Listing<P> {
  proved require buckets.size == size_of(members), 64 * members.size - 1 <= P.max_index()
  claim tallies.is_bucketed(result.order, result.cuts, members_of(members), buckets)
  claim never panics
  claim terminates

  var next = [0; 256]
  for done, bucket in buckets {
    invariant every b in 0..256 {
      next[b] == count_lower(buckets, b + 1, done) - count_lower(buckets, b, done)
    }

    proof tallies.one_more(buckets, done)
    next[bucket] += 1
  }

  var cuts = ends_of(buckets.size), start = 0
  for bucket in 0..256 {
    invariant start == count_lower(buckets, bucket, buckets.size)
    invariant every b in 0..bucket { next[b] == count_lower(buckets, b, buckets.size) }
    invariant every b in bucket..256 {
      next[b] == count_lower(buckets, b + 1, buckets.size) - count_lower(buckets, b, buckets.size)
    }

    invariant tallies.are_bucket_starts(cuts, buckets, bucket)

    bits.add(edit cuts, start)
    start += replace(edit next[bucket], start)
  }

  proof tallies.places_differ(buckets)
  var order = List.filled(buckets.size, P.from_index(0)), found = 0
  for word in 0..members.size {
    invariant found == count_below(members, 64 * word)
    invariant tallies.are_next_places(next, buckets, found)
    invariant tallies.are_placed(order, members_of(members), buckets, found)

    proof sets.word_starts(members, word)
    var left = members[word]
    for at, bucket in buckets[found..found + left.count_ones()] {
      invariant is_left(members, word, left, found + at)
      invariant tallies.are_next_places(next, buckets, found + at)
      invariant tallies.are_placed(order, members_of(members), buckets, found + at)

      proof sets.next_member(members, word, left, found + at)
      proof tallies.one_more(buckets, found + at)
      prove next[bucket] == bucket_place(buckets, found + at)
      order[next[bucket]] = P.from_index(64 * word + left.trailing_zeros())
      next[bucket] += 1
      left &= left -% 1
    }

    found += members[word].count_ones()
  }

  Listing { order, cuts }
}

// The cuts of a list that's all one run.
fn ends_of(size: Size) -> List<u64> {
  claim result.size == size / 64 + 1
  claim every at in 0..64 * result.size { is_member(result, at) == (at == 0 or at == size) }

  var cuts = List.filled(bits.words_for(size + 1), u64(0))
  bits.add(edit cuts, 0)
  bits.add(edit cuts, size)
  cuts
}

// Finds the position of each rank in `from..to`, sorting only what that needs.
pub fn Listing.settle<P: Position, T, E>(
  edit self,
  items: [T],
  from: Int,
  to: Int,
  before: fn(T, T) -> Bool fails E,
) fails E {
  require 0 <= from <= to <= @order.size
  proved require @is_well_formed(items.size)
  claim @is_well_formed(items.size) and @follows(old self)
  claim if succeeds {
    every rank in from..to { @found(rank) is not none }
  }

  claim if is_valid_order(items, before) and (old self).agrees(items, before) {
    @agrees(items, before)
  }

  claim never panics except ["deep recursion"]
  claim terminates

  for rank in from..to {
    invariant @is_well_formed(items.size) and @follows(old self)
    invariant every earlier in from..rank { @found(earlier) is not none }
    invariant if is_valid_order(items, before) and (old self).agrees(items, before) {
      @agrees(items, before)
    }

    if not is_settled(@cuts, rank) {
      start = bits.last_up_to(@cuts, rank)
      end = bits.first_from(@cuts, rank + 1)
      @settle_in_run(items, start, rank, end, before)
    }
  }
}

inline fn Listing.settle_in_run<P: Position, T, E>(
  edit self,
  items: [T],
  start: Int,
  rank: Int,
  end: Int,
  before: fn(T, T) -> Bool fails E,
) fails E {
  require 0 <= start <= rank < end <= @order.size
  proved require @is_well_formed(items.size), is_run(@cuts, start, end)
  claim @is_well_formed(items.size) and @follows(old self) by {
    refining_follows(old self, self, start, end, items.size)
  }

  claim if succeeds { @found(rank) is not none }
  claim if is_valid_order(items, before) and (old self).agrees(items, before) {
    @agrees(items, before)
  } by {
    listings.refines_whole(
      items,
      old @order,
      old @cuts,
      @order,
      @cuts,
      0,
      start,
      end,
      @order.size,
      before,
    )
  }

  proof listings.run_ascends(@order, start, end)
  settle(items, edit @order, edit @cuts, start, rank, end, before)
}

// Returns the position of a rank that's settled.
pub inline fn Listing.position(self, rank: Int) -> Int { @order[rank].index() }

// Makes a new Listing's first split without trusting a sample, for input that has just defeated
// one.
pub fn Listing.split_warily<P: Position, T, E>(
  edit self,
  items: [T],
  before: fn(T, T) -> Bool fails E,
) fails E {
  proved require @is_uncut(), listings.is_splittable(@order, items.size)
  claim if succeeds { @is_well_formed(items.size) and @follows(old self) }
  claim if succeeds and is_valid_order(items, before) { @agrees(items, before) }
  claim never panics except ["deep recursion"]
  claim terminates

  size = @order.size
  if size <= block_size { return }
  outcome = split_long(items, edit @order, none, before)
  bits.add(edit @cuts, outcome.ahead)
  prove is_refined(old @order, old @cuts, @order, @cuts, 0, size)
  proof refining_follows(old self, self, 0, size, items.size)
}

// Records that the items are in order as they're listed.
pub fn Listing.settle_all(edit self) {
  proved require @is_uncut()
  claim identical(@order, old @order) and @cuts.size == old @cuts.size
  claim every at in 0..@order.size + 1 { is_member(@cuts, at) }

  bits.add_range(edit @cuts, 0, @order.size)
}

pub inline fn is_settled(cuts: [u64], rank: Int) -> Bool {
  proved require 0 <= rank < 64 * cuts.size - 1
  claim result == (is_member(cuts, rank) and is_member(cuts, rank + 1))

  bits.has(cuts, rank) & bits.has(cuts, rank + 1)
}

// Splits the run `start..end` until this rank is settled, and remembers each cut.
pub simd fn settle<T, P: Position, E>(
  items: [T],
  edit order: [P],
  edit cuts: [u64],
  start: Int,
  rank: Int,
  end: Int,
  before: fn(T, T) -> Bool fails E,
) fails E {
  require 0 <= start <= rank < end <= order.size
  proved require is_run(cuts, start, end)
  proved require are_items(order, start, end, items.size), is_ascending(order, start, end)
  claim is_refined(old order, old cuts, order, cuts, start, end)
  claim if succeeds { is_member(cuts, rank) and is_member(cuts, rank + 1) }
  claim if is_valid_order(items, before) { are_true_cuts(items, order, cuts, start, end, before) }
  claim never panics except ["deep recursion"]
  claim terminates

  proof listings.stays_as_it_was(order, start, end)
  var from = start, to = end
  loop {
    invariant start <= from <= rank < to <= end and is_run(cuts, from, to)
    invariant is_refined(old order, old cuts, order, cuts, start, end)
    invariant if is_valid_order(items, before) {
      are_true_cuts(items, order, cuts, start, end, before)
    }

    decreases to - from

    proof listings.run_is_splittable(
      old order,
      old cuts,
      order,
      cuts,
      start,
      from,
      to,
      end,
      items.size,
    )
    spec was = order
    spec was_cuts = cuts
    (low, high) = divide(items, edit order, edit cuts, from, to, before)
    proof listings.refines_again(
      old order,
      old cuts,
      was,
      was_cuts,
      order,
      cuts,
      start,
      from,
      to,
      end,
    )
    proof if is_valid_order(items, before) {
      listings.refines_whole(items, was, was_cuts, order, cuts, start, from, to, end, before)
    }

    (from, to) = (if rank < low { from } else { high }, if rank < low { low } else { to })
    if low <= rank < high { return }
  }
}

// Splits or sorts the run `from..to`. Returns the range of ranks that this has settled, with a run
// on each side of it, any of which may be empty.
inline fn divide<T, P: Position, E>(
  items: [T],
  edit order: [P],
  edit cuts: [u64],
  from: Int,
  to: Int,
  before: fn(T, T) -> Bool fails E,
) -> (Int, Int) fails E {
  require 0 <= from < to <= order.size
  proved require is_run(cuts, from, to), listings.is_splittable(order[from..to], items.size)
  claim if fails { identical(order, old order) and identical(cuts, old cuts) }
  claim if succeeds {
    from <= result.0 <= result.1 <= to and result.0 < to and from < result.1
  }

  claim if succeeds {
    every at in from..to + 1 {
      is_member(cuts, at) == (at == from or at == to or result.0 <= at <= result.1)
    }
  }

  // Neither side of a long run keeps more than seven eighths of it, whatever the comparison.
  claim if succeeds and to - from > 64 {
    max(result.0 - from, to - result.1) <= to - from - (to - from) / 8
  }

  claim if succeeds { is_refined(old order, old cuts, order, cuts, from, to) }
  claim if succeeds and is_valid_order(items, before) {
    are_true_cuts(items, order, cuts, from, to, before)
  }

  edit run = order[from..to]
  if run.size <= short_run {
    sort_short(items, edit run, before)
  } else {
    outcome = if run.size > block_size {
      split_long(items, edit run, sampled_pivot(items, run, before), before)
    } else {
      split_block(items, edit run, before)
    }

    // A split that has nothing to move suggests items that were in order, or that all tie.
    if outcome.has_moved or not is_in_order(items, run, before) {
      low = from + outcome.ahead
      high = to - outcome.behind
      bits.add(edit cuts, low)
      bits.add(edit cuts, high)
      proof listings.split_refines(old order, old cuts, order, cuts, from, low, high, to)
      proof if is_valid_order(items, before) {
        listings.cut_of_slice(items, order, from, low, to, before)
        listings.cut_of_slice(items, order, from, high, to, before)
      }

      return (low, high)
    }

    proof listings.stays_as_it_was(run, 0, run.size)
  }

  bits.add_range(edit cuts, from, to)
  proof listings.shuffle_of_slice(old order, order, from, to)
  proof if is_valid_order(items, before) {
    listings.sorted_cuts_are_true(items, order, cuts, from, to, before)
  }

  (from, to)
}

fn is_in_order<T, P: Position, E>(items: [T], run: [P], before: fn(T, T) -> Bool fails E) -> Bool
    fails E {
  proved require listings.is_splittable(run, items.size)
  claim if succeeds and result and is_valid_order(items, before) {
    is_sorted(items, run, 0, run.size, before)
  }

  claim never panics
  claim terminates

  for at in 1..run.size {
    invariant if is_valid_order(items, before) {
      is_sorted(items, run, 0, min(at, run.size), before)
    }

    if before(items[run[at].index()], items[run[at - 1].index()]) { return false }
    proof ranks.ranks_compare(items, run[at - 1].index(), run[at].index(), before)
  }

  true
}

// The claims above are written in terms of these definitions, which are never compiled.

// Whether the positions are those of different items, and rise from each cut to the next.
pub spec fn Listing.is_well_formed(self, item_count: Int) -> Bool {
  is_member(@cuts, 0)
    and is_member(@cuts, @order.size)
    and are_items(@order, 0, @order.size, item_count)
    and are_distinct(@order, 0, @order.size)
    and runs_ascend(@order, @cuts, 0, @order.size)
}

// Whether each cut has the lower ranks to its left.
pub spec fn Listing.agrees<P: Position, T: Exact>(
  self,
  items: [T],
  before: fn(T, T) -> Bool,
) -> Bool {
  are_true_cuts(items, @order, @cuts, 0, @order.size, before)
}

pub spec fn Listing.has(self, position: Int) -> Bool {
  has_position(@order, 0, @order.size, position)
}

// The position that's settled at this rank.
pub spec fn Listing.found(self, rank: Int) -> Int? {
  if not (0 <= rank < @order.size and is_member(@cuts, rank) and is_member(@cuts, rank + 1)) {
    return none
  }

  @order[rank].index()
}

// Whether it has no position that `was` didn't, and all that was settled is where it was.
pub spec fn Listing.follows(self, was: Listing<P>) -> Bool {
  @order.size == was.order.size
    and (every position: Int {
      if @has(position) { was.has(position) }
    })
    and every rank in 0..@order.size { was.found(rank) is none or @found(rank) == was.found(rank) }
}

pub spec fn Listing.is_uncut(self) -> Bool {
  is_member(@cuts, 0)
    and is_member(@cuts, @order.size)
    and every at in 1..@order.size { not is_member(@cuts, at) }
}

// Whether it has as many positions as this set, and only its members.
pub spec fn Listing.is_order_of(self, members: [u64]) -> Bool {
  @order.size == size_of(members) and every position: Int {
    if @has(position) { is_member(members, position) }
  }
}

// Whether its positions are this set's members, rising.
pub spec fn Listing.lists(self, members: [u64]) -> Bool {
  @order.size == size_of(members)
    and every at in 0..@order.size { @order[at].index() == members_of(members)[at] }
}

proof fn refining_follows<P: Position>(
  was: Listing<P>,
  now: Listing<P>,
  from: Int,
  to: Int,
  item_count: Int,
) {
  spec size = was.order.size

  require was.is_well_formed(item_count), is_run(was.cuts, from, to)
  require is_refined(was.order, was.cuts, now.order, now.cuts, from, to)

  claim now.is_well_formed(item_count) and now.follows(was)

  listings.stays_as_it_was(was.order, 0, size)
  listings.refines_again(
    was.order,
    was.cuts,
    was.order,
    was.cuts,
    now.order,
    now.cuts,
    0,
    from,
    to,
    size,
  )
  listings.shuffle_keeps_items(was.order, now.order, 0, size, item_count)
  unfold is_refined(was.order, was.cuts, now.order, now.cuts, from, to)
  prove now.is_well_formed(item_count)
  prove every position: Int {
    if now.has(position) { was.has(position) }
  }

  prove if to == from + 1 { now.order[from].index() == was.order[from].index() }
}
