// What it means for items to tie for an end. None of this is compiled.
import ../ends { End }
import ./parts { comes_before, has_ranks, is_lower_part }
import ./ranks { is_valid_order, position_of, rank_of }
import ./sets { is_member, is_subset, is_within, members_of, size_of }

// Whether the item at position a is nearer to the end than the one at b, and doesn't tie with it.
pub spec fn is_outside<T: Exact>(
  items: [T],
  end: End,
  a: Int,
  b: Int,
  before: fn(T, T) -> Bool,
) -> Bool {
  if end is :least { comes_before(items, a, b, before) } else { comes_before(items, b, a, before) }
}

// The position of the item that's this many ranks in from the end.
pub spec fn position_in<T: Exact>(
  items: [T],
  end: End,
  depth: Int,
  before: fn(T, T) -> Bool,
) -> Int {
  position_of(items, if end is :least { depth } else { items.size - 1 - depth }, before)
}

// Whether the items at two depths don't tie.
pub spec fn are_apart<T: Exact>(
  items: [T],
  end: End,
  outer: Int,
  inner: Int,
  before: fn(T, T) -> Bool,
) -> Bool {
  is_outside(
    items,
    end,
    position_in(items, end, outer, before),
    position_in(items, end, inner, before),
    before,
  )
}

// Whether just this many items tie for the end.
pub spec fn is_tie_count<T: Exact>(
  items: [T],
  end: End,
  count: Int,
  before: fn(T, T) -> Bool,
) -> Bool {
  0 < count <= items.size
    and not are_apart(items, end, 0, count - 1, before)
    and (count == items.size or are_apart(items, end, 0, count, before))
}

pub proof fn ties_chain<T: Exact>(
  items: [T],
  end: End,
  a: Int,
  b: Int,
  c: Int,
  before: fn(T, T) -> Bool,
) {
  require is_valid_order(items, before), 0 <= a <= b <= c < items.size
  claim are_apart(items, end, a, c, before)
    == (are_apart(items, end, a, b, before) or are_apart(items, end, b, c, before))

  last = items.size - 1
  (low, middle, high) = if end is :least { (a, b, c) } else { (last - c, last - b, last - a) }
  ranks.stable_sort_is_in_order(items, low, middle, before)
  ranks.stable_sort_is_in_order(items, middle, high, before)
  parts.no_gap(items, position_of(items, low, before), position_of(items, high, before), before)
  parts.no_gap(items, position_of(items, low, before), position_of(items, middle, before), before)
  parts.no_gap(items, position_of(items, middle, before), position_of(items, high, before), before)
}

// Whether `ties` has just those members of `set` that tie for its end.
pub spec fn are_ties<T: Exact>(
  items: [T],
  end: End,
  ties: [u64],
  set: [u64],
  before: fn(T, T) -> Bool,
) -> Bool {
  every a in 0..items.size {
    every b in 0..items.size {
      if is_member(ties, a) and is_member(set, b) {
        not is_outside(items, end, b, a, before)
          and is_member(ties, b) == not is_outside(items, end, a, b, before)
      }
    }
  }
}

// The ties are in order as they stand, and are all on one side of the rest.
pub proof fn ties_are_a_side<T: Exact>(
  items: [T],
  end: End,
  ties: [u64],
  ahead: [u64],
  set: [u64],
  before: fn(T, T) -> Bool,
) {
  spec members = members_of(ties)

  require is_valid_order(items, before), is_within(set, items.size), is_subset(ties, set)
  require are_ties(items, end, ties, set, before)
  require if end is :least { ahead == ties } else { sets.is_rest(ahead, set, ties) }

  claim is_lower_part(items, ahead, set, before)
  claim every j in 0..members.size {
    every i in 0..j {
      rank_of(items, members[i], before) < rank_of(items, members[j], before)
    }
  } by {
    sets.members_rise(ties)
    ranks.ranks_compare(items, members[i], members[j], before)
  }

  prove every a in 0..64 * ahead.size {
    every b in 0..64 * set.size {
      if is_member(ahead, a) and is_member(set, b) and not is_member(ahead, b) {
        rank_of(items, a, before) < rank_of(items, b, before)
      }
    }
  } by {
    ranks.ranks_compare(items, a, b, before)
  }
}

// `depth` is how far in from the end the set's own ranks begin.
pub proof fn ties_reach<T: Exact>(
  items: [T],
  end: End,
  ties: [u64],
  ahead: [u64],
  set: [u64],
  depth: Int,
  before: fn(T, T) -> Bool,
) {
  spec count = size_of(ties)
  spec start = if end is :least { depth } else { items.size - depth - size_of(set) }

  require is_valid_order(items, before), is_within(set, items.size), is_subset(ties, set), count > 0
  require are_ties(items, end, ties, set, before), has_ranks(items, set, start, before)
  require if end is :least { ahead == ties } else { sets.is_rest(ahead, set, ties) }

  claim not are_apart(items, end, depth, depth + count - 1, before)
  claim if count < size_of(set) { are_apart(items, end, depth, depth + count, before) }

  ties_are_a_side(items, end, ties, ahead, set, before)
  parts.lower_part_has_lower_ranks(items, ahead, set, start, before)
  sets.sizes_add_up(if end is :least { sets.difference(set, ties) } else { ahead }, set, ties)
  (outer, step) = if end is :least { (start, 1) } else { (start + size_of(set) - 1, -1) }
  parts.rank_is_member(items, set, start, outer, before)
  parts.rank_is_member(items, set, start, outer + step * (count - 1), before)
  if count < size_of(set) {
    parts.rank_is_member(items, set, start, outer + step * count, before)
  }
}
