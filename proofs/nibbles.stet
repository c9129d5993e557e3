// The counts that a short sort keeps, four bits to an item. None of this is compiled.
import ../positions { Position }
import ./listings { is_splittable }
import ./moves
import ./ranks { is_valid_order, rank_of }

pub spec fn nibble(bits: u64, at: Int) -> Int {
  opaque

  claim 0 <= result < 16
  claim if bits == 0 or at >= 16 { result == 0 }

  if 0 <= at < 16 { Int((bits >> (4 * at)) & 15) } else { 0 }
}

pub proof fn shifted_in(bits: u64, is_on: Bool) {
  spec now = bits *% 16 +% u64(Int(is_on))

  require nibble(bits, 15) == 0

  claim now.count_ones() == bits.count_ones() + Int(is_on)
  claim every at in 0..16 {
    nibble(now, at) == if at == 0 { Int(is_on) } else { nibble(bits, at - 1) }
  } by {
    cases at
  }
}

pub proof fn shifted_out(bits: u64) {
  claim nibble(bits, 0) == bits & 15
  claim every at in 0..16 { nibble(bits >> 4, at) == nibble(bits, at + 1) } by { cases at }
}

proof fn no_carry(a: u64, b: u64) {
  require every at in 0..16 { nibble(a, at) + nibble(b, at) < 16 }
  claim every at in 0..16 { nibble(a +% b, at) == nibble(a, at) + nibble(b, at) } by bits
}

proof fn placed(count: Int, place: Int) {
  require 0 <= count < 16, 0 <= place < 16
  claim every at in 0..16 {
    nibble(u64.wrap(count) <<% (4 * place), at) == if at == place { count } else { 0 }
  } by bits
}

pub proof fn added(a: u64, b: u64, count: Int, place: Int) {
  require 0 <= count < 16, 0 <= place < 16, nibble(a, place) == 0, nibble(b, place) == 0
  require every at in 0..16 { nibble(a, at) + nibble(b, at) < 16 }
  claim every at in 0..16 {
    nibble(a +% (b +% (u64.wrap(count) <<% (4 * place))), at)
      == if at == place { count } else { nibble(a, at) + nibble(b, at) }
  }

  placed(count, place)
  no_carry(b, u64.wrap(count) <<% (4 * place))
  no_carry(a, b +% (u64.wrap(count) <<% (4 * place)))
}

spec fn rank_at<T: Exact, P: Position>(
  items: [T],
  run: [P],
  at: Int,
  before: fn(T, T) -> Bool,
) -> Int {
  if 0 <= at < run.size { rank_of(items, run[at].index(), before) } else { 0 }
}

// How many of `run[from..to]` are ahead of `run[at]`.
pub spec fn count_ahead<T: Exact, P: Position>(
  items: [T],
  run: [P],
  at: Int,
  from: Int,
  to: Int,
  before: fn(T, T) -> Bool,
) -> Int {
  opaque

  decreases to - from

  claim 0 <= result <= max(to - from, 0)

  if from >= to { return 0 }
  Int(rank_at(items, run, from, before) < rank_at(items, run, at, before))
    + count_ahead(items, run, at, from + 1, to, before)
}

// One comparison tells each of two items whether to count the other.
pub proof fn pair_is_counted<T: Exact, P: Position>(
  items: [T],
  run: [P],
  earlier: Int,
  later: Int,
  before: fn(T, T) -> Bool,
) {
  require is_valid_order(items, before),
    is_splittable(run, items.size),
    0 <= earlier < later < run.size

  spec passes = before(items[run[later].index()], items[run[earlier].index()])
  claim count_ahead(items, run, earlier, later, later + 1, before) == Int(passes)
  claim count_ahead(items, run, later, earlier, later, before)
    == Int(not passes) + count_ahead(items, run, later, earlier + 1, later, before)

  ranks.ranks_compare(items, run[later].index(), run[earlier].index(), before)
  unfold count_ahead(items, run, earlier, later, later + 1, before)
  unfold count_ahead(items, run, later, earlier, later, before)
}

proof fn count_extends<T: Exact, P: Position>(
  items: [T],
  run: [P],
  at: Int,
  from: Int,
  to: Int,
  before: fn(T, T) -> Bool,
) {
  require from <= to
  claim count_ahead(items, run, at, from, to + 1, before)
    == count_ahead(items, run, at, from, to, before)
      + count_ahead(items, run, at, to, to + 1, before)
  decreases to - from

  if from < to { count_extends(items, run, at, from + 1, to, before) }
}

// What one more item adds to each count. It doesn't count itself.
pub proof fn counts_join<T: Exact, P: Position>(
  items: [T],
  run: [P],
  later: Int,
  before: fn(T, T) -> Bool,
) {
  require later >= 0
  claim count_ahead(items, run, later, later, later + 1, before) == 0
  claim every at in 0..later + 1 {
    count_ahead(items, run, at, 0, later + 1, before)
      == count_ahead(items, run, at, 0, later, before)
        + count_ahead(items, run, at, later, later + 1, before)
  } by {
    count_extends(items, run, at, 0, later, before)
  }
}

proof fn lower_rank_counts_fewer<T: Exact, P: Position>(
  items: [T],
  run: [P],
  a: Int,
  b: Int,
  from: Int,
  before: fn(T, T) -> Bool,
) {
  require rank_at(items, run, a, before) < rank_at(items, run, b, before), a < run.size
  claim count_ahead(items, run, a, from, run.size, before) + Int(from <= a)
    <= count_ahead(items, run, b, from, run.size, before)
  decreases run.size - from

  if from < run.size { lower_rank_counts_fewer(items, run, a, b, from + 1, before) }
}

// Under a valid order, the counts rise with the ranks, and each place gets one item.
pub proof fn counts_are_places<T: Exact, P: Position>(
  items: [T],
  run: [P],
  places: [Int],
  before: fn(T, T) -> Bool,
) {
  require is_valid_order(items, before), is_splittable(run, items.size), places.size == run.size
  require every at in 0..run.size {
    places[at] == count_ahead(items, run, at, 0, run.size, before) and places[at] < run.size
  }

  claim every a in 0..run.size {
    every b in 0..run.size {
      (places[a] < places[b])
        == (rank_of(items, run[a].index(), before) < rank_of(items, run[b].index(), before))
    }
  } by {
    ranks.ranks_compare(items, run[a].index(), run[b].index(), before)
    if rank_at(items, run, a, before) < rank_at(items, run, b, before) {
      lower_rank_counts_fewer(items, run, a, b, 0, before)
    }

    if rank_at(items, run, b, before) < rank_at(items, run, a, before) {
      lower_rank_counts_fewer(items, run, b, a, 0, before)
    }
  }

  claim every place in 0..run.size { places.has(place) } by {
    prove every b in 0..run.size {
      every a in 0..b { places[a] != places[b] }
    } by {
      ranks.ranks_compare(items, run[a].index(), run[b].index(), before)
    }

    moves.places_are_filled(places)
  }
}
