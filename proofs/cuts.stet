// What it means for a run of positions to be partly sorted, for the claims. None of this is
// compiled.
import ./ranks { is_valid_order, rank_of }

// Whether these are all different, and each is the position of an item.
pub spec fn are_positions(run: [Int], item_count: Int) -> Bool {
  (every position in run { 0 <= position < item_count }) and run.all_distinct(position => position)
}

// Whether everything in `run[..at]` belongs ahead of everything in `run[at..]`.
pub spec fn is_cut<T: Exact>(items: [T], run: [Int], at: Int, before: fn(T, T) -> Bool) -> Bool {
  opaque
  0 <= at <= run.size and every i in 0..at {
    every j in at..run.size {
      rank_of(items, run[i], before) < rank_of(items, run[j], before)
    }
  }
}

// Whether `run[at]` is where sorting the run would put it, with the right items on each side.
pub spec fn is_in_place<T: Exact>(
  items: [T],
  run: [Int],
  at: Int,
  before: fn(T, T) -> Bool,
) -> Bool {
  is_cut(items, run, at, before) and is_cut(items, run, at + 1, before)
}

// Whether the only change from `was` to `now` is to the order of `from..to`.
pub spec fn is_reordered(was: [Int], now: [Int], from: Int, to: Int) -> Bool {
  0 <= from <= to <= was.size
    and now.size == was.size
    and (every i in 0..was.size { from <= i < to or now[i] == was[i] })
    and is_permutation(now[from..to], was[from..to])
}

// Work between two cuts spoils no cut outside them, and each cut that it makes holds for the whole.
pub proof fn cuts_combine<T: Exact>(
  items: [T],
  was: [Int],
  now: [Int],
  from: Int,
  to: Int,
  before: fn(T, T) -> Bool,
) {
  require is_reordered(was, now, from, to)
  claim every at in 0..was.size + 1 {
    if (at <= from or at >= to) and is_cut(items, was, at, before) {
      is_cut(items, now, at, before)
    }
  }

  claim every at in from..to + 1 {
    if is_cut(items, was, from, before)
        and is_cut(items, was, to, before)
        and is_cut(items, now[from..to], at - from, before) {
      is_cut(items, now, at, before)
    }
  }
}

pub proof fn sorted_run_is_all_cuts<T: Exact>(items: [T], run: [Int], before: fn(T, T) -> Bool) {
  claim if is_rising(items, run, before) {
    every at in 0..run.size + 1 { is_cut(items, run, at, before) }
  }
}

pub spec fn is_rising<T: Exact>(items: [T], run: [Int], before: fn(T, T) -> Bool) -> Bool {
  every j in 0..run.size {
    every i in 0..j {
      rank_of(items, run[i], before) < rank_of(items, run[j], before)
    }
  }
}

pub proof fn reordering_is_permutation(was: [Int], now: [Int], from: Int, to: Int) {
  require is_reordered(was, now, from, to)
  claim is_permutation(now, was)

  prove now == was[..from] + now[from..to] + was[to..]
}

pub proof fn reordering_keeps_positions(
  was: [Int],
  now: [Int],
  from: Int,
  to: Int,
  item_count: Int,
) {
  require is_reordered(was, now, from, to), are_positions(was, item_count)
  claim is_permutation(now, was) and are_positions(now, item_count)

  reordering_is_permutation(was, now, from, to)
}

// In a run of all the positions, one that's in place is at the index of its rank.
pub proof fn in_place_is_final<T: Exact>(
  items: [T],
  order: [Int],
  at: Int,
  before: fn(T, T) -> Bool,
) {
  require is_valid_order(items, before), are_positions(order, items.size), order.size == items.size
  require 0 <= at < order.size, is_in_place(items, order, at, before)
  claim order[at] == ranks.position_of(items, at, before)

  rank = rank_of(items, order[at], before)
  prove every a in 0..items.size { 0 <= rank_of(items, a, before) < items.size } by {
    ranks.rank_in_range(items, a, before)
  }

  prove every a in 0..items.size {
    ranks.position_of(items, rank_of(items, a, before), before) == a
  }

  pigeonhole_in_range(order[..at], position => rank_of(items, position, before), 0, rank)
  pigeonhole_in_range(
    order[at + 1..],
    position => rank_of(items, position, before),
    rank + 1,
    items.size,
  )
}
