// Why each change to a short list's runs keeps them right. None of this is compiled.
part of small

// Whether one unlisted run has become two, in either order: one in its place, and one at the end.
spec fn is_split_from(was: Small, now: Small, at: Int, ahead: Members) -> Bool {
  last = was.unlisted.size
  if not (0 <= at < last and now.unlisted.size == last + 1) { return false }
  whole = was.unlisted[at]
  cut = whole.start + size_of(ahead.words())
  whole.start < cut < whole.end
    and is_subset(ahead.words(), whole.members.words())
    and (whole.is_split(ahead, cut, now.unlisted[at], now.unlisted[last])
      or whole.is_split(ahead, cut, now.unlisted[last], now.unlisted[at]))
    and (every i in 0..last { i == at or identical(now.unlisted[i], was.unlisted[i]) })
    and now.order == was.order
    and every k in 0..64 * was.cuts.size {
      is_member(now.cuts, k) == (is_member(was.cuts, k) or k == cut)
    }
}

proof fn run_is_split(was: Small, now: Small, at: Int, ahead: Members, item_count: Int) {
  require was.is_sound(item_count), is_split_from(was, now, at, ahead)
  claim now.is_sound(item_count) and now.follows(was, item_count)
  claim every rank in 0..item_count { now.is_listed(rank) == was.is_listed(rank) }

  whole = was.unlisted[at]
  last = was.unlisted.size
  unfold was.are_runs_apart()
  sets.sizes_add_up(
    now.unlisted[if now.unlisted[at].start == whole.start { last } else { at }].members.words(),
    whole.members.words(),
    ahead.words(),
  )
  prove every rank in 0..item_count { now.is_listed(rank) == was.is_listed(rank) } by {
    cases whole.covers(rank)
  }

  prove every run in now.unlisted { run.is_well_formed(now.cuts, item_count) }
  prove every j in 0..last + 1 {
    every i in 0..last + 1 { i == j or now.unlisted[i].is_apart_from(now.unlisted[j]) }
  } by {
    (from_i, from_j) = (if i == last { at } else { i }, if j == last { at } else { j })
    prove from_i == from_j or was.unlisted[from_i].is_apart_from(was.unlisted[from_j])
  }

  prove now.is_listing_sound(item_count) by { unfold was.is_listing_sound(item_count) }
}

proof fn split_agrees<T: Exact>(
  items: [T],
  was: Small,
  now: Small,
  at: Int,
  ahead: Members,
  before: fn(T, T) -> Bool,
) {
  require was.is_sound(items.size), is_split_from(was, now, at, ahead)

  spec whole = was.unlisted[at]
  spec is_right = is_valid_order(items, before)
    and was.agrees(items, before)
    and is_lower_part(items, ahead.words(), whole.members.words(), before)
  claim if is_right { now.agrees(items, before) }

  if is_right {
    run_is_split(was, now, at, ahead, items.size)
    unfold was.agrees(items, before)
    parts.lower_part_has_lower_ranks(
      items,
      ahead.words(),
      whole.members.words(),
      whole.start,
      before,
    )
    prove every run in now.unlisted { has_ranks(items, run.members.words(), run.start, before) }
    prove every rank in 0..items.size {
      if was.is_listed(rank) { not whole.covers(rank_of(items, was.order[rank], before)) }
    }
  }
}

// Whether one unlisted run has been listed, and the last has taken its place.
spec fn is_listed_from(was: Small, now: Small, at: Int) -> Bool {
  last = now.unlisted.size
  if not (0 <= at <= last and was.unlisted.size == last + 1) { return false }
  run = was.unlisted[at]
  positions = members_of(run.members.words())
  positions.size == run.end - run.start
    and now.cuts == was.cuts
    and (every i in 0..last {
      identical(now.unlisted[i], was.unlisted[if i == at { last } else { i }])
    })
    and every rank in 0..max_size {
      now.order[rank]
        == if run.covers(rank) { positions[rank - run.start] } else { Int(was.order[rank]) }
    }
}

proof fn run_is_listed(was: Small, now: Small, at: Int, item_count: Int) {
  require was.is_sound(item_count), is_listed_from(was, now, at)

  spec run = was.unlisted[at]
  claim now.is_sound(item_count) and now.follows(was, item_count)
  claim every rank in 0..item_count {
    now.is_listed(rank) == (was.is_listed(rank) or run.covers(rank))
  }

  last = now.unlisted.size
  unfold was.are_runs_apart()
  sets.members_rise(run.members.words())
  prove every other in now.unlisted { other.is_apart_from(run) }
  prove every i in 0..last + 1 {
    i == at or identical(was.unlisted[i], now.unlisted[if i == last { at } else { i }])
  }

  prove every rank in 0..item_count {
    now.is_listed(rank) == (was.is_listed(rank) or run.covers(rank))
  }

  prove every rank in run.start..run.end { run.members.has(now.order[rank]) }
  prove now.are_runs_apart()
  prove now.is_listing_sound(item_count) by { unfold was.is_listing_sound(item_count) }
}

proof fn listing_agrees<T: Exact>(
  items: [T],
  was: Small,
  now: Small,
  at: Int,
  before: fn(T, T) -> Bool,
) {
  require was.is_sound(items.size), is_listed_from(was, now, at)
  claim if was.agrees(items, before) { now.agrees(items, before) }

  run = was.unlisted[at]
  run_is_listed(was, now, at, items.size)
  if was.agrees(items, before) {
    unfold was.agrees(items, before)
    prove every rank in run.start..run.end { run.covers(rank_of(items, now.order[rank], before)) }
  }
}

proof fn run_is_all_listed(all: Small, start: Int, rank: Int, end: Int, item_count: Int) {
  require all.is_sound(item_count), is_run(all.cuts, start, end)
  require start <= rank < end <= item_count, all.is_listed(rank)
  claim every run in all.unlisted { run.end <= start or end <= run.start }
  claim are_items(all.order, start, end, item_count) and is_ascending(all.order, start, end)

  prove every run in all.unlisted { run.end <= start or end <= run.start }
  prove every at in start..end { all.is_listed(at) }

  unfold all.is_listing_sound(item_count)
  listings.run_ascends(all.order, start, end)
}

// Whether only the listed run `start..end` has changed, as the quickselect may change it.
spec fn is_refined_from(was: Small, now: Small, start: Int, end: Int) -> Bool {
  is_run(was.cuts, start, end)
    and (every run in was.unlisted { run.end <= start or end <= run.start })
    and identical(now.unlisted, was.unlisted)
    and is_refined(was.order, was.cuts, now.order, now.cuts, start, end)
}

proof fn run_is_refined(was: Small, now: Small, start: Int, end: Int, item_count: Int) {
  require was.is_well_formed(item_count), end <= item_count, is_refined_from(was, now, start, end)
  claim now.is_well_formed(item_count) and now.follows(was, item_count)

  unfold is_refined(was.order, was.cuts, now.order, now.cuts, start, end)
  unfold listings.is_shuffled(was.order, now.order, start, end)
  prove every rank in start..end { was.is_listed(rank) }
  prove every rank in 0..item_count { now.is_listed(rank) == was.is_listed(rank) }
  prove every run in now.unlisted { run.is_well_formed(now.cuts, item_count) }
  prove now.are_runs_apart()
  prove now.is_listing_sound(item_count) by { unfold was.is_listing_sound(item_count) }
  prove if end == start + 1 { now.order[start] == was.order[start] }
}

proof fn refining_agrees<T: Exact>(
  items: [T],
  was: Small,
  now: Small,
  start: Int,
  end: Int,
  before: fn(T, T) -> Bool,
) {
  require was.is_well_formed(items.size), end <= items.size, is_refined_from(was, now, start, end)
  require is_valid_order(items, before), was.agrees(items, before)
  require are_true_cuts(items, now.order, now.cuts, start, end, before)
  claim now.agrees(items, before)

  run_is_all_listed(was, start, start, end, items.size)
  unfold was.agrees(items, before)
  unfold is_refined(was.order, was.cuts, now.order, now.cuts, start, end)
  unfold listings.is_shuffled(was.order, now.order, start, end)
  listings.shuffle_keeps_items(was.order, now.order, start, end, items.size)
  prove every rank in start..end { start <= rank_of(items, was.order[rank], before) < end } by {
    prove was.is_listed(rank)
  }

  prove every rank in start..end { start <= rank_of(items, now.order[rank], before) < end }
  prove every rank in 0..items.size {
    every cut in 0..items.size + 1 {
      if now.is_listed(rank) and is_member(now.cuts, cut) {
        (rank < cut) == (rank_of(items, now.order[rank], before) < cut)
      }
    }
  } by {
    prove was.is_listed(rank)
    if start < cut < end {
      listings.cut_divides_ranks(items, now.order, start, cut, end, 0, before)
    }
  }
}

// No two ranks have the same position.
pub proof fn found_once(all: Small, a: Int, b: Int, item_count: Int) {
  require all.is_well_formed(item_count), 0 <= a < item_count, 0 <= b < item_count
  claim if all.found(a) is some(position) {
    0 <= position < item_count and (a == b or all.found(b) != position)
  }

  unfold all.is_listing_sound(item_count)
}

// What's settled is where a stable sort puts it.
pub proof fn found_is_right<T: Exact>(items: [T], all: Small, rank: Int, before: fn(T, T) -> Bool) {
  require is_valid_order(items, before), all.is_well_formed(items.size), all.agrees(items, before)
  require 0 <= rank < items.size
  claim if all.found(rank) is some(position) { position == position_of(items, rank, before) }

  found_once(all, rank, rank, items.size)
  if all.found(rank) is some(position) {
    prove rank_of(items, position, before) == rank
    ranks.rank_has_one_position(items, position, before)
  }
}

pub proof fn unsorted_agrees<T: Exact>(items: [T], all: Small, before: fn(T, T) -> Bool) {
  require is_valid_order(items, before), all.is_well_formed(items.size), all.is_unsorted(items.size)
  claim all.agrees(items, before)

  unfold all.is_listing_sound(items.size)
  prove every run in all.unlisted { run.start == 0 and run.end == items.size }
  prove every position in 0..items.size { 0 <= rank_of(items, position, before) < items.size } by {
    ranks.rank_in_range(items, position, before)
  }
}
