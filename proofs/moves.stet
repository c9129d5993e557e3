// Why moving each position of a run to a place of its own splits or sorts it. None of this is
// compiled.
import ../positions { Position }
import ./listings { are_distinct, is_ascending, is_shuffled, is_true_cut }
import ./medians
import ./ranks { rank_of }
import ./sets { count_below, is_member, is_within, size_of }

// Whether each `was[i]` has gone to `now[places[i]]`.
pub spec fn is_moved<P: Position>(was: [P], now: [P], places: [Int]) -> Bool {
  was.size == now.size == places.size and every i in 0..was.size {
    0 <= places[i] < now.size and now[places[i]].index() == was[i].index()
  }
}

// The index that moves to this place.
pub spec fn source_of(places: [Int], place: Int) -> Int {
  opaque
  places.find_where(each => each == place) else 0
}

pub proof fn places_are_filled(places: [Int]) {
  require places.all_distinct(place => place), every place in places { 0 <= place < places.size }
  claim every place in 0..places.size {
    0 <= source_of(places, place) < places.size and places[source_of(places, place)] == place
  }

  pigeonhole_in_range(places, place => place, 0, places.size)
}

pub proof fn move_is_shuffle<P: Position>(was: [P], now: [P], places: [Int]) {
  require is_moved(was, now, places), are_distinct(was, 0, was.size)
  claim is_shuffled(was, now, 0, was.size)
  claim every at in 0..now.size {
    0 <= source_of(places, at) < was.size
      and places[source_of(places, at)] == at
      and now[at].index() == was[source_of(places, at)].index()
  }

  places_are_filled(places)
  listings.has_its_positions(was, 0, was.size)
  prove every at in 0..now.size { now[at].index() == was[source_of(places, at)].index() }
  prove are_distinct(now, 0, now.size)
}

// The same, if what's known is where each position came from.
pub proof fn places_make_shuffle<P: Position>(was: [P], now: [P], places: [Int]) {
  require was.size == now.size == places.size, are_distinct(was, 0, was.size)
  require every at in 0..now.size {
    any i in 0..was.size { places[i] == at and now[at].index() == was[i].index() }
  }

  claim is_shuffled(was, now, 0, was.size)

  listings.has_its_positions(was, 0, was.size)
  prove are_distinct(now, 0, now.size)
}

// Whether a run has been shuffled into two ascending sides, with at most a pivot between them.
pub spec fn is_split<P: Position>(was: [P], now: [P], low: Int, high: Int) -> Bool {
  is_shuffled(was, now, 0, was.size)
    and low <= high <= low + 1
    and is_ascending(now, 0, low)
    and is_ascending(now, high, now.size)
}

// Where a stable split puts an index: the marked ones first, then any pivot, and then the rest.
// With no pivot, `pivot_at` is -1.
pub spec fn split_place(marks: [u64], pivot_at: Int, at: Int) -> Int {
  if is_member(marks, at) { return count_below(marks, at) }
  if at == pivot_at { return size_of(marks) }
  size_of(marks) + at - count_below(marks, at) + Int(at < pivot_at)
}

pub spec fn is_split_by<P: Position>(was: [P], now: [P], marks: [u64], pivot_at: Int) -> Bool {
  was.size == now.size and every at in 0..was.size {
    0 <= split_place(marks, pivot_at, at) < now.size
      and now[split_place(marks, pivot_at, at)].index() == was[at].index()
  }
}

// The members and the others each have a count that grows with every one of them.
pub proof fn counts_grow(marks: [u64], size: Int) {
  require size >= 0, is_within(marks, size)
  claim count_below(marks, size) == size_of(marks)
  claim every j in 0..size + 1 {
    every i in 0..j {
      count_below(marks, i) + Int(is_member(marks, i)) <= count_below(marks, j)
        and i - count_below(marks, i) + Int(not is_member(marks, i)) <= j - count_below(marks, j)
    }
  } by {
    sets.count_grows(marks, i, j)
  }

  sets.size_is_within(marks, size)
}

proof fn sides_keep_their_order(marks: [u64], size: Int, pivot_at: Int, i: Int, j: Int) {
  spec high = size_of(marks) + Int(pivot_at >= 0)

  require is_within(marks, size), pivot_at < size, not is_member(marks, pivot_at)
  require 0 <= i <= j < size

  claim (split_place(marks, pivot_at, i) < size_of(marks)) == is_member(marks, i)
  claim (split_place(marks, pivot_at, i) < high) == (is_member(marks, i) or i == pivot_at)
  claim if i < j
      and i != pivot_at
      and j != pivot_at
      and is_member(marks, i) == is_member(marks, j) {
    split_place(marks, pivot_at, i) < split_place(marks, pivot_at, j)
  }

  sets.size_is_within(marks, size)
  sets.count_grows(marks, i, j)
  sets.count_grows(marks, i, size)
  if 0 <= pivot_at < i { sets.count_grows(marks, pivot_at, i) }
  if i < pivot_at < j {
    sets.count_grows(marks, i, pivot_at)
    sets.count_grows(marks, pivot_at, j)
  }
}

pub proof fn places_differ(marks: [u64], size: Int, pivot_at: Int) {
  require is_within(marks, size), 0 <= pivot_at < size, not is_member(marks, pivot_at)
  claim every at in 0..size { 0 <= split_place(marks, pivot_at, at) < size }
  claim every j in 0..size {
    every i in 0..j {
      split_place(marks, pivot_at, i) != split_place(marks, pivot_at, j)
    }
  } by {
    sides_keep_their_order(marks, size, pivot_at, i, j)
    sides_keep_their_order(marks, size, pivot_at, j, j)
  }

  counts_grow(marks, size)
}

// If the marked positions are at the front, there's nothing to move.
pub proof fn is_split_already<P: Position>(run: [P], marks: [u64]) {
  require is_within(marks, run.size)
  require every at in size_of(marks)..run.size { not is_member(marks, at) }
  claim is_split_by(run, run, marks, -1)

  counts_grow(marks, run.size)
  sets.count_stays(marks, size_of(marks), run.size)
  prove every at in 0..run.size { split_place(marks, -1, at) == at } by {
    if at < size_of(marks) {
      sets.count_grows(marks, at, size_of(marks))
    } else {
      sets.count_stays(marks, at, run.size)
    }
  }
}

// Whether the marked items of a run are those that are ahead of the one at `pivot_at`.
pub spec fn marks_are_ahead<T: Exact, P: Position>(
  items: [T],
  run: [P],
  marks: [u64],
  pivot_at: Int,
  before: fn(T, T) -> Bool,
) -> Bool {
  0 <= pivot_at < run.size and every at in 0..run.size {
    is_member(marks, at)
      == (rank_of(items, run[at].index(), before) < rank_of(items, run[pivot_at].index(), before))
  }
}

pub spec fn indexes_of<P: Position>(run: [P]) -> [Int] { run.map(position => position.index()) }

// The marks are as many as the items that are ahead of the pivot.
pub proof fn marks_count_ranks<T: Exact, P: Position>(
  items: [T],
  run: [P],
  marks: [u64],
  pivot_at: Int,
  before: fn(T, T) -> Bool,
) {
  require ranks.is_valid_order(items, before), listings.is_splittable(run, items.size)
  require is_within(marks, run.size), marks_are_ahead(items, run, marks, pivot_at, before)

  spec rank = rank_of(items, run[pivot_at].index(), before)
  claim medians.count_up_to(items, indexes_of(run), rank, before) == size_of(marks) + 1
  claim medians.count_from(items, indexes_of(run), rank, before) == run.size - size_of(marks)

  positions = indexes_of(run)
  sets.size_is_within(marks, run.size)
  prove every end in 0..run.size + 1 {
    medians.count_up_to(items, positions[..end], rank, before)
        == count_below(marks, end) + Int(pivot_at < end)
      and medians.count_from(items, positions[..end], rank, before) == end - count_below(marks, end)
  } by {
    if end > 0 {
      sets.count_steps(marks, end - 1)
      ranks.ranks_compare(items, positions[end - 1], positions[pivot_at], before)
    }
  }
}

pub proof fn marks_make_split<P: Position>(was: [P], now: [P], marks: [u64], pivot_at: Int) {
  spec low = size_of(marks)
  spec high = low + Int(pivot_at >= 0)
  spec places = range_list(0, was.size).map(at => split_place(marks, pivot_at, at))

  require is_ascending(was, 0, was.size), is_within(marks, was.size)
  require pivot_at < was.size,
    not is_member(marks, pivot_at),
    is_split_by(was, now, marks, pivot_at)

  claim is_split(was, now, low, high)
  claim every at in 0..now.size {
    any source in 0..was.size {
      now[at].index() == was[source].index()
        and (at < low) == is_member(marks, source)
        and (at < high) == (is_member(marks, source) or source == pivot_at)
    }
  }

  move_is_shuffle(was, now, places)
  sets.size_is_within(marks, was.size)
  if pivot_at >= 0 { sets.count_grows(marks, pivot_at, was.size) }
  prove every at in 0..now.size {
    (at < low) == is_member(marks, source_of(places, at))
      and (at < high)
        == (is_member(marks, source_of(places, at)) or source_of(places, at) == pivot_at)
  } by {
    sides_keep_their_order(marks, was.size, pivot_at, source_of(places, at), source_of(places, at))
  }

  prove every j in 0..now.size {
    every i in 0..j {
      if j < low or i >= high { now[i].index() < now[j].index() }
    }
  } by {
    if source_of(places, j) < source_of(places, i) {
      sides_keep_their_order(marks, was.size, pivot_at, source_of(places, j), source_of(places, i))
    }
  }
}

// `apart` is the pivot's index if it's set apart, and -1 if it goes behind.
pub proof fn split_is_true<T: Exact, P: Position>(
  items: [T],
  was: [P],
  now: [P],
  marks: [u64],
  pivot_at: Int,
  apart: Int,
  before: fn(T, T) -> Bool,
) {
  spec low = size_of(marks)
  spec high = low + Int(apart >= 0)
  spec is_valid =
    ranks.is_valid_order(items, before) and marks_are_ahead(items, was, marks, pivot_at, before)

  require listings.is_splittable(was, items.size), is_within(marks, was.size)
  require 0 <= pivot_at < was.size, not is_member(marks, pivot_at), apart == pivot_at or apart == -1
  require is_split_by(was, now, marks, apart)

  claim if is_valid {
    is_true_cut(items, now, 0, low, now.size, before)
      and is_true_cut(items, now, 0, high, now.size, before)
  }

  marks_make_split(was, now, marks, apart)
  if is_valid {
    pivot_rank = rank_of(items, was[pivot_at].index(), before)
    prove every at in 0..now.size {
      (at < low) == (rank_of(items, now[at].index(), before) < pivot_rank)
        and (apart < 0 or (at < high) == (rank_of(items, now[at].index(), before) <= pivot_rank))
    } by {
      ranks.ranks_compare(items, now[at].index(), was[pivot_at].index(), before)
    }
  }
}

proof fn counts_once(positions: [Int], n: Int) {
  require positions.all_distinct(position => position)
  claim positions.count_of(n) == Int(positions.has(n))
  decreases positions.size

  if positions.size > 0 { counts_once(positions[..positions.size - 1], n) }
}

// Picking as many items as there are, and none twice, only reorders them.
pub proof fn picks_are_permutation<T: Exact>(items: [T], picked: [T], positions: [Int]) {
  require items.size == picked.size == positions.size, positions.all_distinct(position => position)
  require every at in 0..positions.size {
    0 <= positions[at] < items.size and identical(picked[at], items[positions[at]])
  }

  claim is_permutation(picked, items)

  if items.size > 0 {
    all = range_list(0, items.size)
    places_are_filled(positions)
    prove every n in 0..items.size { positions.has(n) } by {
      prove positions[source_of(positions, n)] == n
    }

    prove every n in positions + all { positions.count_of(n) == all.count_of(n) } by {
      prove all[n] == n
      counts_once(positions, n)
      counts_once(all, n)
    }

    permutation_map(positions, all, n => items.get(n) else items[0])
    prove identical(picked, positions.map(n => items.get(n) else items[0]))
    prove identical(items, all.map(n => items.get(n) else items[0]))
  }
}
