// What it means for a list of positions to be cut into runs, and how a split or a sort of one run
// keeps that true. None of this is compiled.
import ../positions { Position }
import ./ranks { rank_of }
import ./sets { is_member }

// Whether each of `from..to` is the position of an item.
pub spec fn are_items<P: Position>(order: [P], from: Int, to: Int, item_count: Int) -> Bool {
  0 <= from <= to <= order.size and every i in from..to { 0 <= order[i].index() < item_count }
}

pub spec fn are_distinct<P: Position>(order: [P], from: Int, to: Int) -> Bool {
  0 <= from <= to <= order.size and every j in from..to {
    every i in from..j { order[i].index() != order[j].index() }
  }
}

pub spec fn is_ascending<P: Position>(order: [P], from: Int, to: Int) -> Bool {
  0 <= from <= to <= order.size and every j in from..to {
    every i in from..j { order[i].index() < order[j].index() }
  }
}

// Whether this is a run as a split expects it.
pub spec fn is_splittable<P: Position>(run: [P], item_count: Int) -> Bool {
  are_items(run, 0, run.size, item_count) and is_ascending(run, 0, run.size)
}

pub spec fn has_position<P: Position>(order: [P], from: Int, to: Int, position: Int) -> Bool {
  opaque
  0 <= from <= to <= order.size and any i in from..to { order[i].index() == position }
}

pub proof fn has_its_positions<P: Position>(order: [P], from: Int, to: Int) {
  require 0 <= from <= to <= order.size
  claim every i in from..to { has_position(order, from, to, order[i].index()) }
}

// Whether the only change from `was` to `now` is to the order of `from..to`. It has as many
// positions as it had, all different and none new, so none is lost.
pub spec fn is_shuffled<P: Position>(was: [P], now: [P], from: Int, to: Int) -> Bool {
  opaque

  claim if result { 0 <= from <= to <= was.size == now.size }

  now.size == was.size
    and are_distinct(now, from, to)
    and (every i in 0..was.size { from <= i < to or now[i].index() == was[i].index() })
    and every i in from..to { has_position(was, from, to, now[i].index()) }
}

pub proof fn stays_as_it_was<P: Position>(order: [P], from: Int, to: Int) {
  require are_distinct(order, from, to)
  claim is_shuffled(order, order, from, to)

  has_its_positions(order, from, to)
}

pub proof fn shuffle_keeps_items<P: Position>(
  was: [P],
  now: [P],
  from: Int,
  to: Int,
  item_count: Int,
) {
  require is_shuffled(was, now, from, to), are_items(was, from, to, item_count)
  claim are_items(now, from, to, item_count)
}

pub proof fn shuffle_of_slice<P: Position>(was: [P], now: [P], from: Int, to: Int) {
  require 0 <= from <= to <= was.size == now.size
  require is_shuffled(was[from..to], now[from..to], 0, to - from)
  require every i in 0..was.size { from <= i < to or now[i].index() == was[i].index() }
  claim is_shuffled(was, now, from, to)

  has_its_positions(was, from, to)
  prove every i in from..to { has_position(was, from, to, now[i].index()) } by {
    prove has_position(was[from..to], 0, to - from, now[from..to][i - from].index())
  }

  prove every j in from..to {
    every i in from..j { now[i].index() != now[j].index() }
  } by {
    prove now[from..to][i - from].index() != now[from..to][j - from].index()
  }
}

// Whether everything in `from..cut` belongs ahead of everything in `cut..to`.
pub spec fn is_true_cut<T: Exact, P: Position>(
  items: [T],
  order: [P],
  from: Int,
  cut: Int,
  to: Int,
  before: fn(T, T) -> Bool,
) -> Bool {
  opaque
  0 <= from <= cut <= to <= order.size and every i in from..cut {
    every j in cut..to {
      rank_of(items, order[i].index(), before) < rank_of(items, order[j].index(), before)
    }
  }
}

pub proof fn cut_of_slice<T: Exact, P: Position>(
  items: [T],
  order: [P],
  from: Int,
  cut: Int,
  to: Int,
  before: fn(T, T) -> Bool,
) {
  require 0 <= from <= cut <= to <= order.size
  require is_true_cut(items, order[from..to], 0, cut - from, to - from, before)
  claim is_true_cut(items, order, from, cut, to, before)

  prove every i in from..cut {
    every j in cut..to {
      rank_of(items, order[i].index(), before) < rank_of(items, order[j].index(), before)
    }
  } by {
    prove rank_of(items, order[from..to][i - from].index(), before)
      < rank_of(items, order[from..to][j - from].index(), before)
  }
}

pub spec fn are_true_cuts<T: Exact, P: Position>(
  items: [T],
  order: [P],
  cuts: [u64],
  from: Int,
  to: Int,
  before: fn(T, T) -> Bool,
) -> Bool {
  opaque
  every cut in from + 1..to {
    if is_member(cuts, cut) { is_true_cut(items, order, from, cut, to, before) }
  }
}

pub spec fn is_sorted<T: Exact, P: Position>(
  items: [T],
  order: [P],
  from: Int,
  to: Int,
  before: fn(T, T) -> Bool,
) -> Bool {
  0 <= from <= to <= order.size and every j in from..to {
    every i in from..j {
      rank_of(items, order[i].index(), before) < rank_of(items, order[j].index(), before)
    }
  }
}

// Whether there are cuts at `from` and `to`, and none between them.
pub spec fn is_run(cuts: [u64], from: Int, to: Int) -> Bool {
  from < to
    and is_member(cuts, from)
    and is_member(cuts, to)
    and every at in from + 1..to { not is_member(cuts, at) }
}

// Whether the positions in `from..to` rise from each cut to the next.
pub spec fn runs_ascend<P: Position>(order: [P], cuts: [u64], from: Int, to: Int) -> Bool {
  0 <= from <= to <= order.size and every at in from + 1..to {
    is_member(cuts, at) or order[at - 1].index() < order[at].index()
  }
}

pub proof fn run_ascends<P: Position>(order: [P], from: Int, to: Int) {
  require 0 <= from <= to <= order.size
  require every at in from + 1..to { order[at - 1].index() < order[at].index() }
  claim is_ascending(order, from, to)
  decreases to - from

  if from < to { run_ascends(order, from, to - 1) }
}

// Whether the only change is that `from..to` has been shuffled, and cut into ascending runs.
pub spec fn is_refined<P: Position>(
  was: [P],
  was_cuts: [u64],
  now: [P],
  now_cuts: [u64],
  from: Int,
  to: Int,
) -> Bool {
  opaque

  claim if result {
    0 <= from <= to <= was.size == now.size and now_cuts.size == was_cuts.size
  }

  is_shuffled(was, now, from, to)
    and runs_ascend(now, now_cuts, from, to)
    and now_cuts.size == was_cuts.size
    and every at in 0..64 * was_cuts.size {
      if from < at < to {
        is_member(now_cuts, at) or not is_member(was_cuts, at)
      } else {
        is_member(now_cuts, at) == is_member(was_cuts, at)
      }
    }
}

pub proof fn run_is_splittable<P: Position>(
  was: [P],
  was_cuts: [u64],
  now: [P],
  now_cuts: [u64],
  start: Int,
  from: Int,
  to: Int,
  end: Int,
  item_count: Int,
) {
  require is_refined(was, was_cuts, now, now_cuts, start, end),
    are_items(was, start, end, item_count)
  require start <= from, to <= end, is_run(now_cuts, from, to)
  claim is_splittable(now[from..to], item_count)

  shuffle_keeps_items(was, now, start, end, item_count)
  run_ascends(now, from, to)
}

pub proof fn split_refines<P: Position>(
  was: [P],
  was_cuts: [u64],
  now: [P],
  now_cuts: [u64],
  from: Int,
  low: Int,
  high: Int,
  to: Int,
) {
  require 0 <= from <= low <= high <= to <= was.size == now.size, high <= low + 1
  require is_run(was_cuts, from, to), is_shuffled(was[from..to], now[from..to], 0, to - from)
  require is_ascending(now[from..to], 0, low - from),
    is_ascending(now[from..to], high - from, to - from)
  require every i in 0..was.size { from <= i < to or now[i].index() == was[i].index() }
  require now_cuts.size == was_cuts.size,
    every at in 0..64 * was_cuts.size {
      is_member(now_cuts, at) == (is_member(was_cuts, at) or at == low or at == high)
    }

  claim is_refined(was, was_cuts, now, now_cuts, from, to)

  shuffle_of_slice(was, now, from, to)
  prove every at in from + 1..to {
    is_member(now_cuts, at) or now[at - 1].index() < now[at].index()
  } by {
    prove now[from..to][at - 1 - from].index() < now[from..to][at - from].index()
      or at == low
      or at == high
  }
}

pub proof fn sorted_cuts_are_true<T: Exact, P: Position>(
  items: [T],
  order: [P],
  cuts: [u64],
  from: Int,
  to: Int,
  before: fn(T, T) -> Bool,
) {
  require 0 <= from <= to <= order.size, is_sorted(items, order[from..to], 0, to - from, before)
  claim are_true_cuts(items, order, cuts, from, to, before)

  prove every cut in from..to { is_true_cut(items, order, from, cut, to, before) } by {
    cut_of_slice(items, order, from, cut, to, before)
  }
}

// Work on one run is work on the whole list, and the cuts that it makes hold for the whole.
pub proof fn refines_whole<T: Exact, P: Position>(
  items: [T],
  was: [P],
  was_cuts: [u64],
  now: [P],
  now_cuts: [u64],
  start: Int,
  from: Int,
  to: Int,
  end: Int,
  before: fn(T, T) -> Bool,
) {
  require start <= from, to <= end, is_run(was_cuts, from, to)
  require is_refined(was, was_cuts, now, now_cuts, from, to)
  require are_true_cuts(items, was, was_cuts, start, end, before), 0 <= start, end <= was.size
  require are_true_cuts(items, now, now_cuts, from, to, before)
  claim are_true_cuts(items, now, now_cuts, start, end, before)

  prove is_true_cut(items, was, start, from, end, before)
  prove is_true_cut(items, was, start, to, end, before)
  prove every cut in start + 1..end {
    if is_member(now_cuts, cut) { is_true_cut(items, now, start, cut, end, before) }
  } by {
    if from < cut < to {
      cut_survives(items, was, now, start, from, from, to, end, before)
      cut_survives(items, was, now, start, to, from, to, end, before)
      prove is_true_cut(items, now, from, cut, to, before)
    } else {
      cut_survives(items, was, now, start, cut, from, to, end, before)
    }
  }
}

proof fn cut_survives<T: Exact, P: Position>(
  items: [T],
  was: [P],
  now: [P],
  start: Int,
  cut: Int,
  from: Int,
  to: Int,
  end: Int,
  before: fn(T, T) -> Bool,
) {
  require start <= from, to <= end, cut <= from or to <= cut, is_shuffled(was, now, from, to)
  require is_true_cut(items, was, start, cut, end, before)
  claim is_true_cut(items, now, start, cut, end, before)

  unfold is_shuffled(was, now, from, to)
  unfold is_true_cut(items, was, start, cut, end, before)
}

// One refinement after another is a refinement too.
pub proof fn refines_again<P: Position>(
  first: [P],
  first_cuts: [u64],
  was: [P],
  was_cuts: [u64],
  now: [P],
  now_cuts: [u64],
  start: Int,
  from: Int,
  to: Int,
  end: Int,
) {
  require start <= from, to <= end, is_member(was_cuts, from), is_member(was_cuts, to)
  require is_refined(first, first_cuts, was, was_cuts, start, end)
  require is_refined(was, was_cuts, now, now_cuts, from, to)
  claim is_refined(first, first_cuts, now, now_cuts, start, end)

  shuffles_again(first, was, now, start, from, to, end)
  prove runs_ascend(now, now_cuts, start, end)
}

proof fn shuffles_again<P: Position>(
  first: [P],
  was: [P],
  now: [P],
  start: Int,
  from: Int,
  to: Int,
  end: Int,
) {
  require start <= from, to <= end
  require is_shuffled(first, was, start, end), is_shuffled(was, now, from, to)
  claim is_shuffled(first, now, start, end)

  unfold is_shuffled(first, was, start, end)
  unfold is_shuffled(was, now, from, to)
  prove are_distinct(now, start, end)
  prove every i in start..end { has_position(first, start, end, now[i].index()) }
}

// If some different positions have all of the ranks in a range, a true cut divides those ranks
// where it divides the positions.
pub proof fn cut_divides_ranks<T: Exact, P: Position>(
  items: [T],
  order: [P],
  from: Int,
  cut: Int,
  to: Int,
  base: Int,
  before: fn(T, T) -> Bool,
) {
  require ranks.is_valid_order(items, before), is_true_cut(items, order, from, cut, to, before)
  require are_distinct(order, from, to), are_items(order, from, to, items.size)
  require every i in from..to {
    base + from <= rank_of(items, order[i].index(), before) < base + to
  }

  claim every i in from..to {
    (i < cut) == (rank_of(items, order[i].index(), before) < base + cut)
  }

  ahead = range_list(from, cut).map(i => order[i].index())
  behind = range_list(cut, to).map(i => order[i].index())
  unfold is_true_cut(items, order, from, cut, to, before)
  ranks.sides_have_their_ranks(items, ahead, behind, base + from, before)
  prove every i in from..cut { ahead[i - from] == order[i].index() }
  prove every i in cut..to { behind[i - cut] == order[i].index() }
}
