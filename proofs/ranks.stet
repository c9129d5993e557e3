// What a stable sort is, for the claims. None of this is compiled.

// Whether `before` is a strict weak order on these items, as any sort needs it to be.
pub spec fn is_valid_order<T: Exact>(items: [T], before: fn(T, T) -> Bool) -> Bool {
  opaque
  is_strict_weak_order(items, before)
}

// Whether a stable sort puts the item at position a ahead of the one at b.
pub spec fn is_ahead<T: Exact>(items: [T], a: Int, b: Int, before: fn(T, T) -> Bool) -> Bool {
  0 <= a < items.size
    and 0 <= b < items.size
    and (before(items[a], items[b]) or (a < b and not before(items[b], items[a])))
}

// For each position, the index where a stable sort puts its item: the number that are ahead of it.
pub spec fn rank_of<T: Exact>(items: [T], position: Int, before: fn(T, T) -> Bool) -> Int {
  opaque
  range_list(0, items.size).count(other => is_ahead(items, other, position, before))
}

proof fn ahead_has_lower_rank<T: Exact>(items: [T], a: Int, b: Int, before: fn(T, T) -> Bool) {
  require is_valid_order(items, before), is_ahead(items, a, b, before)
  claim rank_of(items, a, before) < rank_of(items, b, before)

  // Whatever is ahead of a is ahead of b too, and b also has a itself ahead of it.
  prove every c in 0..items.size {
    if is_ahead(items, c, a, before) { is_ahead(items, c, b, before) }
  }

  prove range_list(0, items.size)[a] == a
}

// Comparing two items is the same as comparing their ranks.
pub proof fn ranks_compare<T: Exact>(items: [T], a: Int, b: Int, before: fn(T, T) -> Bool) {
  require 0 <= a < items.size, 0 <= b < items.size
  claim if is_valid_order(items, before) {
    is_ahead(items, a, b, before) == (rank_of(items, a, before) < rank_of(items, b, before))
      and (a == b) == (rank_of(items, a, before) == rank_of(items, b, before))
      and not (before(items[a], items[b]) and before(items[b], items[a]))
  }

  if is_valid_order(items, before) {
    if is_ahead(items, a, b, before) { ahead_has_lower_rank(items, a, b, before) }
    if is_ahead(items, b, a, before) { ahead_has_lower_rank(items, b, a, before) }
  }
}

pub proof fn rank_in_range<T: Exact>(items: [T], position: Int, before: fn(T, T) -> Bool) {
  require is_valid_order(items, before), 0 <= position < items.size
  claim 0 <= rank_of(items, position, before) < items.size

  prove range_list(0, items.size)[position] == position
}

// The position of the item that has this rank.
pub spec fn position_of<T: Exact>(items: [T], rank: Int, before: fn(T, T) -> Bool) -> Int {
  opaque

  claim items.size == 0 or 0 <= result < items.size

  range_list(0, items.size).find_where(position => rank_of(items, position, before) == rank) else 0
}

// The items as a stable full sort leaves them.
pub spec fn stable_sort<T: Exact>(items: [T], before: fn(T, T) -> Bool) -> [T] {
  opaque

  claim result.size == items.size
  claim every rank in 0..items.size {
    identical(result[rank], items[position_of(items, rank, before)])
  }

  range_list(0, items.size)
    .map(rank => if items.size == 0 { never } else { items[position_of(items, rank, before)] })
}

pub proof fn position_has_rank<T: Exact>(items: [T], rank: Int, before: fn(T, T) -> Bool) {
  require is_valid_order(items, before), 0 <= rank < items.size
  claim rank_of(items, position_of(items, rank, before), before) == rank

  all = range_list(0, items.size)
  prove every a in 0..items.size { 0 <= rank_of(items, a, before) < items.size } by {
    rank_in_range(items, a, before)
  }

  pigeonhole_in_range(all, position => rank_of(items, position, before), 0, items.size)
}

// No item of a stable sort comes before an earlier one.
pub proof fn stable_sort_is_in_order<T: Exact>(
  items: [T],
  i: Int,
  j: Int,
  before: fn(T, T) -> Bool,
) {
  require is_valid_order(items, before), 0 <= i <= j < items.size
  claim not before(stable_sort(items, before)[j], stable_sort(items, before)[i])

  position_has_rank(items, i, before)
  ranks_compare(items, position_of(items, j, before), position_of(items, i, before), before)
}

// If one item of a stable sort comes before another, so does any earlier one before any later one.
proof fn gap_widens<T: Exact>(
  items: [T],
  a: Int,
  b: Int,
  c: Int,
  d: Int,
  before: fn(T, T) -> Bool,
) {
  spec sorted = stable_sort(items, before)

  require is_valid_order(items, before), 0 <= a <= b <= c <= d < items.size

  claim if before(sorted[b], sorted[c]) { b < c and before(sorted[a], sorted[d]) }

  stable_sort_is_in_order(items, a, b, before)
  stable_sort_is_in_order(items, c, d, before)
}

// The ties for least end at the first item that doesn't tie.
pub proof fn ties_for_least<T: Exact>(items: [T], end: Int, before: fn(T, T) -> Bool) {
  spec sorted = stable_sort(items, before)

  require is_valid_order(items, before), 1 <= end <= items.size
  require end == 1 or not before(sorted[0], sorted[end - 1])
  require end == items.size or before(sorted[0], sorted[end])

  claim every rank in 0..items.size { (rank < end) == not before(sorted[0], sorted[rank]) }

  prove every rank in 0..end { not before(sorted[0], sorted[rank]) } by {
    gap_widens(items, 0, 0, rank, end - 1, before)
  }
}

pub proof fn ties_for_greatest<T: Exact>(items: [T], start: Int, before: fn(T, T) -> Bool) {
  spec sorted = stable_sort(items, before)
  spec last = items.size - 1

  require is_valid_order(items, before), 0 <= start <= last
  require start == last or not before(sorted[start], sorted[last])
  require start == 0 or before(sorted[start - 1], sorted[last])

  claim every rank in 0..items.size { (rank >= start) == not before(sorted[rank], sorted[last]) }

  prove every rank in start..items.size { not before(sorted[rank], sorted[last]) } by {
    gap_widens(items, start, rank, last, last, before)
  }

  prove every rank in 0..start { before(sorted[rank], sorted[last]) } by {
    gap_widens(items, rank, start - 1, last, last, before)
  }
}

// If two lists of positions share a range of ranks, and one is all ahead of the other, then it has
// the lower ranks.
pub proof fn sides_have_their_ranks<T: Exact>(
  items: [T],
  ahead: [Int],
  behind: [Int],
  start: Int,
  before: fn(T, T) -> Bool,
) {
  spec cut = start + ahead.size

  require is_valid_order(items, before), ahead.all_distinct(a => a), behind.all_distinct(b => b)
  require every a in ahead {
    0 <= a < items.size and start <= rank_of(items, a, before) < cut + behind.size
  }

  require every b in behind {
    0 <= b < items.size and start <= rank_of(items, b, before) < cut + behind.size
  }

  require every a in ahead {
    every b in behind { rank_of(items, a, before) < rank_of(items, b, before) }
  }

  claim every a in ahead { rank_of(items, a, before) < cut }
  claim every b in behind { rank_of(items, b, before) >= cut }

  ranks_differ(items, ahead, before)
  ranks_differ(items, behind, before)
  prove every a in ahead { rank_of(items, a, before) < cut } by {
    pigeonhole_in_range(
      behind,
      b => rank_of(items, b, before),
      rank_of(items, a, before) + 1,
      cut + behind.size,
    )
  }

  prove every b in behind { rank_of(items, b, before) >= cut } by {
    pigeonhole_in_range(ahead, a => rank_of(items, a, before), start, rank_of(items, b, before))
  }
}

pub proof fn ranks_differ<T: Exact>(items: [T], positions: [Int], before: fn(T, T) -> Bool) {
  require is_valid_order(items, before), positions.all_distinct(position => position)
  require every position in positions { 0 <= position < items.size }
  claim positions.all_distinct(position => rank_of(items, position, before))

  prove every j in 0..positions.size {
    every i in 0..j {
      rank_of(items, positions[i], before) != rank_of(items, positions[j], before)
    }
  } by {
    ranks_compare(items, positions[i], positions[j], before)
  }
}

pub proof fn rank_has_one_position<T: Exact>(items: [T], position: Int, before: fn(T, T) -> Bool) {
  require is_valid_order(items, before), 0 <= position < items.size
  claim position_of(items, rank_of(items, position, before), before) == position

  rank = rank_of(items, position, before)
  rank_in_range(items, position, before)
  position_has_rank(items, rank, before)
  ranks_compare(items, position, position_of(items, rank, before), before)
}

// The same as `ranks_compare`, for all of the items against one.
pub proof fn all_compare<T: Exact>(items: [T], pivot: Int, before: fn(T, T) -> Bool) {
  require 0 <= pivot < items.size
  claim every other in 0..items.size {
    if is_valid_order(items, before) {
      is_ahead(items, other, pivot, before)
          == (rank_of(items, other, before) < rank_of(items, pivot, before))
        and not (before(items[other], items[pivot]) and before(items[pivot], items[other]))
    }
  } by {
    ranks_compare(items, other, pivot, before)
  }
}

// Whether the position that was taken at this turn is the first, in a stable sort, of those that
// were left.
pub spec fn is_first_left<T: Exact>(
  items: [T],
  taken: [Int],
  turn: Int,
  before: fn(T, T) -> Bool,
) -> Bool {
  opaque
  0 <= turn < taken.size and every other in 0..items.size {
    other == taken[turn] or taken[..turn].has(other) or is_ahead(items, taken[turn], other, before)
  }
}

pub proof fn turns_stay_first<T: Exact>(
  items: [T],
  was: [Int],
  now: [Int],
  before: fn(T, T) -> Bool,
) {
  require was.is_prefix_of(now)
  claim every turn in 0..was.size {
    is_first_left(items, now, turn, before) == is_first_left(items, was, turn, before)
  }
}

// No item that's taken later comes before one that was the first left.
pub proof fn turns_are_in_order<T: Exact>(
  items: [T],
  taken: [Int],
  i: Int,
  j: Int,
  before: fn(T, T) -> Bool,
) {
  require is_valid_order(items, before),
    is_first_left(items, taken, i, before),
    0 <= i < j < taken.size
  require taken.all_distinct(position => position)
  require every position in taken { 0 <= position < items.size }
  claim not before(items[taken[j]], items[taken[i]])
}

// Two readers who start alike, and always take the first that's left, take the same.
pub proof fn turns_are_alike<T: Exact>(
  items: [T],
  a: [Int],
  b: [Int],
  from: Int,
  before: fn(T, T) -> Bool,
) {
  require is_valid_order(items, before), 0 <= from <= a.size == b.size, a[..from] == b[..from]
  require a.all_distinct(position => position), b.all_distinct(position => position)
  require every turn in from..a.size {
    0 <= a[turn] < items.size
      and 0 <= b[turn] < items.size
      and is_first_left(items, a, turn, before)
      and is_first_left(items, b, turn, before)
  }

  claim a == b
  decreases a.size - from

  if from < a.size {
    ranks_compare(items, a[from], b[from], before)
    turns_are_alike(items, a, b, from + 1, before)
  }
}

// Taking the ranks in turn always takes the first that's left.
pub proof fn ranks_are_first_left<T: Exact>(items: [T], taken: [Int], before: fn(T, T) -> Bool) {
  require is_valid_order(items, before), taken.size <= items.size
  require every rank in 0..taken.size { taken[rank] == position_of(items, rank, before) }
  claim every turn in 0..taken.size { is_first_left(items, taken, turn, before) } by {
    position_has_rank(items, turn, before)
    prove every other in 0..items.size {
      other == taken[turn]
        or taken[..turn].has(other)
        or is_ahead(items, taken[turn], other, before)
    } by {
      rank_has_one_position(items, other, before)
      ranks_compare(items, taken[turn], other, before)
    }
  }
}
