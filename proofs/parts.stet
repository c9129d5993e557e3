// What a pass over a marked run finds: a lower part of it, or its ties for least. None of this is
// compiled.
import ./ranks { is_valid_order, rank_of }
import ./sets { is_member, is_subset }
import ./words { is_set }

// Whether all of `part` belongs ahead of the rest of `set`.
pub spec fn is_lower_part<T: Exact>(
  items: [T],
  part: [u64],
  set: [u64],
  before: fn(T, T) -> Bool,
) -> Bool {
  opaque
  every a in 0..64 * part.size {
    every b in 0..64 * set.size {
      if is_member(part, a) and is_member(set, b) and not is_member(part, b) {
        rank_of(items, a, before) < rank_of(items, b, before)
      }
    }
  }
}

// The set that a piece was cut from: the next piece, or else the whole.
pub spec fn around(pieces: [List<u64>], whole: [u64], at: Int) -> [u64] {
  if 0 <= at + 1 < pieces.size { pieces[at + 1] } else { whole }
}

pub spec fn are_nested(pieces: [List<u64>], whole: [u64]) -> Bool {
  every at in 0..pieces.size { is_subset(pieces[at], around(pieces, whole, at)) }
}

pub spec fn are_lower_parts<T: Exact>(
  items: [T],
  pieces: [List<u64>],
  whole: [u64],
  before: fn(T, T) -> Bool,
) -> Bool {
  every at in 0..pieces.size {
    is_lower_part(items, pieces[at], around(pieces, whole, at), before)
  }
}

// Whether `ahead` has those of a word's members that are ahead of the pivot.
pub spec fn are_ahead<T: Exact>(
  items: [T],
  word: Int,
  ahead: u64,
  members: u64,
  pivot: Int,
  before: fn(T, T) -> Bool,
) -> Bool {
  opaque
  every k in 0..64 {
    is_set(ahead, k)
      == (is_set(members, k)
        and rank_of(items, 64 * word + k, before) < rank_of(items, pivot, before))
  }
}

pub proof fn words_make_lower_part<T: Exact>(
  items: [T],
  part: [u64],
  set: [u64],
  pivot: Int,
  before: fn(T, T) -> Bool,
) {
  require part.size == set.size
  require every word in 0..set.size { are_ahead(items, word, part[word], set[word], pivot, before) }
  claim is_lower_part(items, part, set, before)

  prove every n in 0..64 * set.size {
    is_member(part, n)
      == (is_member(set, n) and rank_of(items, n, before) < rank_of(items, pivot, before))
  } by {
    sets.word_has_members(part, n / 64)
    sets.word_has_members(set, n / 64)
    prove are_ahead(items, n / 64, part[n / 64], set[n / 64], pivot, before)
  }
}

// `before`, for positions.
pub spec fn comes_before<T: Exact>(items: [T], a: Int, b: Int, before: fn(T, T) -> Bool) -> Bool {
  0 <= a < items.size and 0 <= b < items.size and before(items[a], items[b])
}

pub proof fn never_both_ways<T: Exact>(items: [T], a: Int, before: fn(T, T) -> Bool) {
  claim if is_valid_order(items, before) {
    every b in 0..items.size {
      not (comes_before(items, a, b, before) and comes_before(items, b, a, before))
    }
  }
}

// If a comes before c, then every item comes after a or before c.
pub proof fn no_gap<T: Exact>(items: [T], a: Int, c: Int, before: fn(T, T) -> Bool) {
  claim if is_valid_order(items, before) and comes_before(items, a, c, before) {
    every b in 0..items.size {
      comes_before(items, a, b, before) or comes_before(items, b, c, before)
    }
  }
}

// If b comes before c, so does whatever comes before b.
pub proof fn gap_widens<T: Exact>(items: [T], b: Int, c: Int, before: fn(T, T) -> Bool) {
  claim if is_valid_order(items, before) and comes_before(items, b, c, before) {
    every a in 0..items.size {
      if comes_before(items, a, b, before) { comes_before(items, a, c, before) }
    }
  } by {
    no_gap(items, b, c, before)
    never_both_ways(items, b, before)
  }
}

// Whether none of a word's members comes before `least`, and `ties` has those that tie with it.
pub spec fn tie_with<T: Exact>(
  items: [T],
  word: Int,
  ties: u64,
  members: u64,
  least: Int,
  before: fn(T, T) -> Bool,
) -> Bool {
  opaque
  every k in 0..64 {
    not (is_set(members, k) and comes_before(items, 64 * word + k, least, before))
      and is_set(ties, k)
        == (is_set(members, k) and not comes_before(items, least, 64 * word + k, before))
  }
}

// Once there's a lesser item, nothing that was seen earlier ties for least.
pub proof fn ties_go_stale<T: Exact>(
  items: [T],
  word: Int,
  ties: u64,
  members: u64,
  was: Int,
  least: Int,
  before: fn(T, T) -> Bool,
) {
  require is_valid_order(items, before), comes_before(items, least, was, before)
  require word >= 0, words.is_inside(members, items.size - 64 * word)
  require tie_with(items, word, ties, members, was, before)
  claim tie_with(items, word, 0, members, least, before)

  no_gap(items, least, was, before)
  never_both_ways(items, least, before)
}

// Whether `ties` has just those members of `set` that no member comes before.
pub spec fn are_least_ties<T: Exact>(
  items: [T],
  ties: [u64],
  set: [u64],
  before: fn(T, T) -> Bool,
) -> Bool {
  every a in 0..items.size {
    every b in 0..items.size {
      if is_member(ties, a) and is_member(set, b) {
        not before(items[b], items[a]) and is_member(ties, b) == not before(items[a], items[b])
      }
    }
  }
}

pub proof fn words_make_ties<T: Exact>(
  items: [T],
  found: [u64],
  ties: [u64],
  set: [u64],
  least: Int,
  before: fn(T, T) -> Bool,
) {
  require is_valid_order(items, before), is_member(set, least), sets.is_within(set, items.size)
  require found.size == set.size == ties.size
  require every word in 0..set.size { tie_with(items, word, found[word], set[word], least, before) }
  require every n in 0..64 * set.size { is_member(ties, n) == (is_member(found, n) or n == least) }
  claim are_least_ties(items, ties, set, before)

  never_both_ways(items, least, before)
  prove every n in 0..items.size {
    not (is_member(set, n) and comes_before(items, n, least, before))
      and is_member(ties, n) == (is_member(set, n) and not comes_before(items, least, n, before))
  } by {
    sets.word_has_members(found, n / 64)
    sets.word_has_members(set, n / 64)
    prove tie_with(items, n / 64, found[n / 64], set[n / 64], least, before)
  }

  prove every a in 0..items.size {
    every b in 0..items.size {
      if is_member(ties, a) and is_member(set, b) {
        not before(items[b], items[a]) and is_member(ties, b) == not before(items[a], items[b])
      }
    }
  } by {
    no_gap(items, b, a, before)
    no_gap(items, a, b, before)
    no_gap(items, least, b, before)
  }
}

// Whether a set's members have the ranks from `start` on.
pub spec fn has_ranks<T: Exact>(
  items: [T],
  set: [u64],
  start: Int,
  before: fn(T, T) -> Bool,
) -> Bool {
  every n in 0..64 * set.size {
    if is_member(set, n) {
      start <= rank_of(items, n, before) < start + sets.size_of(set)
    }
  }
}

pub proof fn lower_part_has_lower_ranks<T: Exact>(
  items: [T],
  part: [u64],
  set: [u64],
  start: Int,
  before: fn(T, T) -> Bool,
) {
  require is_valid_order(items, before), sets.is_below(set, items.size), is_subset(part, set)
  require has_ranks(items, set, start, before), is_lower_part(items, part, set, before)
  claim every n in 0..64 * set.size {
    if is_member(set, n) {
      is_member(part, n) == (rank_of(items, n, before) < start + sets.size_of(part))
    }
  } by {
    sets.member_is_listed(if is_member(part, n) { part } else { sets.difference(set, part) }, n)
  }

  rest = sets.difference(set, part)
  sets.sizes_add_up(rest, set, part)
  sets.members_rise(part)
  sets.members_rise(rest)
  unfold is_lower_part(items, part, set, before)
  ranks.sides_have_their_ranks(items, sets.members_of(part), sets.members_of(rest), start, before)
}

// It has all of them, too.
pub proof fn rank_is_member<T: Exact>(
  items: [T],
  set: [u64],
  start: Int,
  rank: Int,
  before: fn(T, T) -> Bool,
) {
  require is_valid_order(items, before),
    sets.is_within(set, items.size),
    has_ranks(items, set, start, before)
  require start <= rank < start + sets.size_of(set)
  claim is_member(set, ranks.position_of(items, rank, before))
  claim rank_of(items, ranks.position_of(items, rank, before), before) == rank

  members = sets.members_of(set)
  sets.members_rise(set)
  ranks.ranks_differ(items, members, before)
  pigeonhole_in_range(members, n => rank_of(items, n, before), start, start + members.size)
  if members.first_where(n => rank_of(items, n, before) == rank) is some(position) {
    ranks.rank_has_one_position(items, position, before)
  }
}

pub proof fn lower_parts_nest<T: Exact>(
  items: [T],
  inner: [u64],
  part: [u64],
  set: [u64],
  before: fn(T, T) -> Bool,
) {
  require is_subset(inner, part), is_subset(part, set)
  claim if is_lower_part(items, inner, part, before) and is_lower_part(items, part, set, before) {
    is_lower_part(items, inner, set, before)
  }
}

// Those that come before a pivot are ahead of those that don't.
pub proof fn lesser_are_lower<T: Exact>(
  items: [T],
  part: [u64],
  set: [u64],
  pivot: Int,
  before: fn(T, T) -> Bool,
) {
  require sets.is_below(set, items.size), is_subset(part, set), 0 <= pivot < items.size
  require every n in 0..items.size {
    is_member(part, n) == (is_member(set, n) and before(items[n], items[pivot]))
  }

  claim if is_valid_order(items, before) { is_lower_part(items, part, set, before) }

  prove every a in 0..64 * part.size {
    every b in 0..64 * set.size {
      if is_valid_order(items, before)
          and is_member(part, a)
          and is_member(set, b)
          and not is_member(part, b) {
        rank_of(items, a, before) < rank_of(items, b, before)
      }
    }
  } by {
    no_gap(items, a, pivot, before)
    ranks.ranks_compare(items, a, b, before)
  }
}
