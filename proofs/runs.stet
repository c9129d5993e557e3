// Why each change to a long list's runs keeps them right. None of this is compiled.
part of runs

proof fn found_in_run<P: Position>(all: Runs<P>, at: Int) {
  require all.is_laid_out(), 0 <= at < all.runs.size
  claim every rank in all.runs[at].start..all.runs[at].end() {
    all.found(rank) == all.runs[at].found(rank)
  } by {
    unfold all.found(rank)
  }
}

// The index of the run that has this rank.
spec fn Runs.index_of(self, rank: Int) -> Int {
  opaque

  claim if @found(rank) is not none { 0 <= result < @runs.size and @runs[result].covers(rank) }

  @runs.find_where(run => run.covers(rank)) else 0
}

proof fn run_is_replaced<P: Position>(was: Runs<P>, now: Runs<P>, at: Int, item_count: Int) {
  require was.is_well_formed(item_count), 0 <= at < was.runs.size == now.runs.size
  require every i in 0..was.runs.size { i == at or identical(now.runs[i], was.runs[i]) }
  require now.runs[at].follows(was.runs[at]), now.runs[at].is_well_formed(item_count)
  claim now.is_well_formed(item_count) and now.follows(was, item_count)

  prove now.is_laid_out()
  prove every j in 0..now.runs.size {
    every i in 0..j { now.runs[i].is_apart_from(now.runs[j]) }
  } by {
    unfold was.runs[i].is_apart_from(was.runs[j])
  }

  prove every rank in 0..item_count {
    was.found(rank) is none or now.found(rank) == was.found(rank)
  } by {
    found_in_run(was, was.index_of(rank))
    found_in_run(now, was.index_of(rank))
  }
}

// What `Runs.split` does.
spec fn is_split_at<P: Position>(was: Runs<P>, now: Runs<P>, at: Int, ahead: [u64]) -> Bool {
  if not (0 <= at < was.runs.size) { return false }
  whole = was.runs[at]
  count = size_of(ahead)
  added = Int(0 < count < whole.size)
  if now.runs.size != was.runs.size + added { return false }
  first = now.runs[at]
  last = now.runs[at + added]
  (every i in 0..at { identical(now.runs[i], was.runs[i]) })
    and (every i in at + added + 1..now.runs.size { identical(now.runs[i], was.runs[i - added]) })
    and whole.form is :marked(_, _)
    and first.form is :marked(_, _)
    and last.form is :marked(_, _)
    and first.start == whole.start
    and last.end() == whole.end()
    and is_subset(ahead, whole.members())
    and if added == 0 {
      identical(first.members(), whole.members())
    } else {
      identical(first.members(), ahead)
        and is_rest(last.members(), whole.members(), ahead)
        and first.size == count
        and last.start == first.end()
    }
}

proof fn run_is_split<P: Position>(
  was: Runs<P>,
  now: Runs<P>,
  at: Int,
  ahead: [u64],
  item_count: Int,
) {
  require was.is_well_formed(item_count), is_split_at(was, now, at, ahead)
  claim now.is_well_formed(item_count) and now.follows(was, item_count)

  if now.runs.size == was.runs.size {
    run_is_replaced(was, now, at, item_count)
    return
  }

  sets.sizes_add_up(now.runs[at + 1].members(), was.runs[at].members(), ahead)
  prove now.is_laid_out()
  prove every run in now.runs { run.is_well_formed(item_count) }
  prove every j in 0..now.runs.size {
    every i in 0..j { now.runs[i].is_apart_from(now.runs[j]) }
  } by {
    if i != at or j != at + 1 {
      prove was.runs[i - Int(i > at)].is_apart_from(was.runs[j - Int(j > at)])
      unfold was.runs[i - Int(i > at)].is_apart_from(was.runs[j - Int(j > at)])
    }
  }

  prove every rank in 0..item_count {
    was.found(rank) is none or now.found(rank) == was.found(rank)
  } by {
    index = was.index_of(rank)
    found_in_run(was, index)
    found_in_run(now, index + Int(index > at))
  }
}

proof fn split_agrees<P: Position, T: Exact>(
  items: [T],
  was: Runs<P>,
  now: Runs<P>,
  at: Int,
  ahead: [u64],
  before: fn(T, T) -> Bool,
) {
  require was.is_well_formed(items.size), is_split_at(was, now, at, ahead)

  spec whole = was.runs[at]
  spec is_right = is_valid_order(items, before)
    and was.agrees(items, before)
    and is_lower_part(items, ahead, whole.members(), before)
  claim if is_right { now.agrees(items, before) }

  if is_right {
    parts.lower_part_has_lower_ranks(items, ahead, whole.members(), whole.start, before)
    prove now.runs[at].agrees(items, before)
    prove now.runs[at + now.runs.size - was.runs.size].agrees(items, before)
  }
}

// No two ranks have the same position.
pub proof fn found_once<P: Position>(all: Runs<P>, a: Int, b: Int, item_count: Int) {
  require all.is_well_formed(item_count)
  claim if all.found(a) is some(position) {
    0 <= position < item_count and (a == b or all.found(b) != position)
  }

  if all.found(a) is some(position) {
    i = all.index_of(a)
    found_in_run(all, i)
    if all.runs[i].form is :listed(listing) {
      listings.has_its_positions(listing.order, 0, listing.order.size)
    }

    prove all.runs[i].has(position)
    if all.found(b) is some(other) {
      j = all.index_of(b)
      found_in_run(all, j)
      if all.runs[j].form is :listed(listing) {
        listings.has_its_positions(listing.order, 0, listing.order.size)
      }

      prove all.runs[j].has(other)
      if i != j {
        unfold all.runs[min(i, j)].is_apart_from(all.runs[max(i, j)])
      }
    }
  }
}

// What's settled is where a stable sort puts it.
pub proof fn found_is_right<P: Position, T: Exact>(
  items: [T],
  all: Runs<P>,
  rank: Int,
  before: fn(T, T) -> Bool,
) {
  require is_valid_order(items, before), all.is_well_formed(items.size), all.agrees(items, before)
  claim if all.found(rank) is some(position) { position == position_of(items, rank, before) }

  if all.found(rank) is some(position) {
    run = all.runs[all.index_of(rank)]
    found_in_run(all, all.index_of(rank))
    if run.form is :listed(listing) {
      at = rank - run.start
      listings.has_its_positions(listing.order, 0, run.size)
      listings.cut_divides_ranks(items, listing.order, 0, at, run.size, run.start, before)
      listings.cut_divides_ranks(items, listing.order, 0, at + 1, run.size, run.start, before)
      ranks.rank_has_one_position(items, position, before)
    }
  }
}

pub proof fn unsorted_agrees<P: Position, T: Exact>(
  items: [T],
  all: Runs<P>,
  before: fn(T, T) -> Bool,
) {
  require is_valid_order(items, before), all.is_well_formed(items.size), all.is_unsorted()
  claim all.agrees(items, before)

  prove every position in 0..items.size { 0 <= rank_of(items, position, before) < items.size } by {
    ranks.rank_in_range(items, position, before)
  }
}
