// The order of a short list. It's the same quickselect, but a run starts as a set of positions that
// fits in four registers, so a split is a few vector comparisons and moves nothing. Only a run
// that's short, or that splits badly, is ever listed.

part proofs/small

import cpu/simd512
import ./balance { is_lopsided }
import ./bits
import ./blocks
import ./listed
import ./members as member_sets { Members, all_below, max_size }
import ./pivots
import ./proofs/listings { are_items, are_true_cuts, is_ascending, is_refined, is_run }
import ./proofs/parts { has_ranks, is_lower_part }
import ./proofs/ranks { is_valid_order, position_of, rank_of }
import ./proofs/sets { is_below, is_member, is_rest, is_subset, members_of, size_of }
import ./short { short_run }

// After this many, runs are listed without more splits, since a listed run's splits are sure to be
// good. The count spans requests, or a reader who goes on could be given bad ones all the way.
const max_bad_splits = 3

// `order` and `cuts` are as in a Listing, except that `order` is blank for the runs in `unlisted`.
pub type Small {
  order: [u8; max_size],
  cuts: [u64; max_size / 64 + 1],
  unlisted: List<Run>,
  bad_splits: Int = 0,
}

// The items whose ranks are in `start..end`.
type Run { start: Int, end: Int, members: Members }

pub inline fn Small.new(size: Size) -> Small {
  require size <= max_size
  claim result.is_well_formed(size) and result.is_unsorted(size)
  claim never panics
  claim terminates

  var order = [u8(0); max_size], cuts = [u64(0); max_size / 64 + 1], unlisted = List<Run>()
  bits.add(edit cuts, 0)
  bits.add(edit cuts, size)
  if size < blocks.lanes {
    for position in 0..blocks.lanes { order[position] = u8(position) }
  } else {
    proof {
      member_sets.table_has_all_below(size)
      sets.size_is_within(all_below[size].words(), size)
      sets.count_fills(all_below[size].words(), size)
    }

    unlisted.reserve(8)
    unlisted.push(Run { start: 0, end: size, members: all_below[size] })
  }

  Small { order, cuts, unlisted }
}

// Finds the position of each rank in `from..to`, sorting only what that needs.
pub fn Small.settle<T, E>(
  edit self,
  items: [T],
  from: Int,
  to: Int,
  before: fn(T, T) -> Bool fails E,
) fails E {
  require 0 <= from <= to <= items.size
  proved require @is_well_formed(items.size)
  claim @is_well_formed(items.size) and @follows(old self, items.size)
  claim if is_valid_order(items, before) and (old self).agrees(items, before) {
    @agrees(items, before)
  }

  claim if succeeds {
    every rank in from..to { @found(rank) is not none }
  }

  claim never panics except ["deep recursion"]
  claim terminates

  for rank in from..to {
    invariant @is_well_formed(items.size) and @follows(old self, items.size)
    invariant if is_valid_order(items, before) and (old self).agrees(items, before) {
      @agrees(items, before)
    }

    invariant every earlier in from..rank { @found(earlier) is not none }

    if not listed.is_settled(@cuts, rank) {
      @list_around(items, rank, before)
      start = bits.last_up_to(@cuts, rank)
      end = bits.first_from(@cuts, rank + 1)
      @settle_in_run(items, start, rank, end, before)
    }
  }
}

inline fn Small.settle_in_run<T, E>(
  edit self,
  items: [T],
  start: Int,
  rank: Int,
  end: Int,
  before: fn(T, T) -> Bool fails E,
) fails E {
  proved require 0 <= start <= rank < end <= items.size, is_run(@cuts, start, end)
  proved require @is_well_formed(items.size), @is_listed(rank)
  claim @is_well_formed(items.size) and @follows(old self, items.size) by {
    run_is_refined(old self, self, start, end, items.size)
  }

  claim if is_valid_order(items, before) and (old self).agrees(items, before) {
    @agrees(items, before)
  } by {
    refining_agrees(items, old self, self, start, end, before)
  }

  claim if succeeds { @found(rank) is not none }

  proof run_is_all_listed(self, start, rank, end, items.size)
  listed.settle(items, edit @order, edit @cuts, start, rank, end, before)
}

// Returns the position of a rank that's settled.
pub inline fn Small.position(self, rank: Int) -> Int {
  proved require @found(rank) is not none
  claim result == @found(rank)

  Int(@order[rank])
}

// If this rank's run isn't listed yet, narrows it down and then lists it.
simd fn Small.list_around<T, E>(edit self, items: [T], rank: Int, before: fn(T, T) -> Bool fails E)
    fails E {
  proved require @is_well_formed(items.size)
  claim @is_well_formed(items.size) and @follows(old self, items.size)
  claim if is_valid_order(items, before) and (old self).agrees(items, before) {
    @agrees(items, before)
  }

  claim if succeeds { @is_listed(rank) }
  claim never panics
  claim terminates

  simd512.enable()
  at = @unlisted.find_last_where(run => (run.start <= rank) & (rank < run.end)) else return
  var run = @unlisted[at]

  // A split costs the same however few the members are. That only pays on the way to the first
  // rank.
  is_first = run.end - run.start == items.size
  shortest = if is_first { short_run } else { max(short_run, items.size / 2) }
  while run.end - run.start > shortest and @bad_splits < max_bad_splits {
    invariant @is_sound(items.size) and @follows(old self, items.size)
    invariant if is_valid_order(items, before) and (old self).agrees(items, before) {
      @agrees(items, before)
    }

    invariant at < @unlisted.size and identical(run, @unlisted[at]) and run.covers(rank)
    invariant every i, other in @unlisted { i == at or other.end - other.start > 1 }
    decreases run.end - run.start

    // The pivot and its ties all go behind the cut, so no tie needs breaking. If that leaves
    // nothing ahead, the listed run's splits will break them.
    prove run.members.has(members_of(run.members.words())[0])
    pivot_at = middle_of_three(items, run.members, before)
    pivot = items[pivot_at]
    ahead = run.members.passing(items, item => before(item, pivot))
    proof parts.lesser_are_lower(items, ahead.words(), run.members.words(), pivot_at, before)
    proof sets.sizes_add_up(
      sets.difference(run.members.words(), ahead.words()),
      run.members.words(),
      ahead.words(),
    )
    cut = run.start + ahead.count()
    if cut == run.start { break }
    if cut >= run.end { break }  // Only a `before` that puts the pivot ahead of itself does this.
    @bad_splits += Int(is_lopsided(cut - run.start, run.end - cut))

    spec whole = self
    (kept, other) = run.split(ahead, cut, rank)
    run = kept
    bits.add(edit @cuts, cut)
    @unlisted[at] = kept
    @unlisted.push(other)
    proof run_is_split(whole, self, at, ahead, items.size)
    proof split_agrees(items, whole, self, at, ahead, before)

    // A run of one counts as settled, so it has to be listed now.
    if other.end - other.start == 1 {
      spec was = self
      @list(@unlisted.size - 1)
      proof run_is_listed(was, self, was.unlisted.size - 1, items.size)
      proof listing_agrees(items, was, self, was.unlisted.size - 1, before)
    }
  }

  spec was = self
  @list(at)
  proof run_is_listed(was, self, at, items.size)
  proof listing_agrees(items, was, self, at, before)
}

// Returns the side of a cut that has this rank, and then the other.
inline fn Run.split(self, ahead: Members, cut: Int, rank: Int) -> (Run, Run) {
  proved require is_subset(ahead.words(), @members.words())
  claim if rank < cut {
    @is_split(ahead, cut, result.0, result.1)
  } else {
    @is_split(ahead, cut, result.1, result.0)
  }

  // Either side is as likely to be wanted, so it's chosen without a branch.
  is_ahead = rank < cut
  members = ahead.toggled(@members.only_if(not is_ahead))
  kept = Run {
    start: if is_ahead { @start } else { cut },
    end: if is_ahead { cut } else { @end },
    members,
  }

  other = Run {
    start: if is_ahead { cut } else { @start },
    end: if is_ahead { @end } else { cut },
    members: @members.toggled(members),
  }

  prove identical(if is_ahead { members } else { other.members }, ahead) by bits
  (kept, other)
}

// Lists one of the unlisted runs.
inline fn Small.list(edit self, at: Int) {
  proved require 0 <= at < @unlisted.size, @unlisted[at].is_well_formed(@cuts, max_size)
  claim is_listed_from(old self, self, at)

  run = @unlisted.swap_remove(at)
  run.members.list_into(edit @order[run.start..run.end])
}

// Returns the position of whichever is between the others, of the members at each end and halfway.
inline fn middle_of_three<T, E>(
  items: [T],
  members: Members,
  before: fn(T, T) -> Bool fails E,
) -> Int fails E {
  proved require is_below(members.words(), items.size), any n in 0..max_size { members.has(n) }
  claim if succeeds { 0 <= result < items.size }

  first = members.first()
  last = members.last()
  proof member_sets.table_has_all_below((first + last) >> 1)
  later = members.without(all_below[(first + last) >> 1])
  prove later.has(last)
  pivots.middle_by(first, later.first(), last, (a, b) => before(items[a], items[b]))
}

// The claims above are written in terms of these definitions, which are never compiled.

// Whether each rank is listed or in one unlisted run, and each position is in just one place.
pub spec fn Small.is_well_formed(self, item_count: Int) -> Bool {
  @is_sound(item_count) and every run in @unlisted { run.end - run.start > 1 }
}

// The same, except that a run of one may not be listed yet.
spec fn Small.is_sound(self, item_count: Int) -> Bool {
  0 <= item_count <= max_size
    and is_member(@cuts, 0)
    and is_member(@cuts, item_count)
    and (@unlisted.is_empty() or item_count >= blocks.lanes)
    and (every run in @unlisted { run.is_well_formed(@cuts, item_count) })
    and @are_runs_apart()
    and @is_listing_sound(item_count)
}

spec fn Small.are_runs_apart(self) -> Bool {
  opaque
  every j in 0..@unlisted.size {
    every i in 0..@unlisted.size { i == j or @unlisted[i].is_apart_from(@unlisted[j]) }
  }
}

spec fn Small.is_listing_sound(self, item_count: Int) -> Bool {
  opaque
  0 <= item_count <= max_size and every rank in 0..item_count {
    if @is_listed(rank) {
      @order[rank] < item_count
        and (is_member(@cuts, rank) or (rank > 0 and @order[rank - 1] < @order[rank]))
        and (every run in @unlisted { not run.members.has(@order[rank]) })
        and every earlier in 0..rank { not @is_listed(earlier) or @order[earlier] != @order[rank] }
    }
  }
}

spec fn Small.is_listed(self, rank: Int) -> Bool {
  every run in @unlisted { not run.covers(rank) }
}

// Whether each run has the positions of its own ranks.
pub spec fn Small.agrees<T: Exact>(self, items: [T], before: fn(T, T) -> Bool) -> Bool {
  opaque
  (every run in @unlisted { has_ranks(items, run.members.words(), run.start, before) })
    and every rank in 0..min(items.size, max_size) {
      every cut in 0..items.size + 1 {
        if @is_listed(rank) and is_member(@cuts, cut) {
          (rank < cut) == (rank_of(items, @order[rank], before) < cut)
        }
      }
    }
}

pub spec fn Small.is_unsorted(self, item_count: Int) -> Bool {
  every cut in 1..item_count { not is_member(@cuts, cut) }
}

// The position that's settled at this rank.
pub spec fn Small.found(self, rank: Int) -> Int? {
  is_settled = is_member(@cuts, rank) and is_member(@cuts, rank + 1) and @is_listed(rank)
  if 0 <= rank < max_size and is_settled { Int(@order[rank]) } else { none }
}

// Whether all that was settled is where it was.
pub spec fn Small.follows(self, was: Small, item_count: Int) -> Bool {
  every rank in 0..item_count { was.found(rank) is none or @found(rank) == was.found(rank) }
}

spec fn Run.covers(self, rank: Int) -> Bool { @start <= rank < @end }

spec fn Run.is_well_formed(self, cuts: [u64], item_count: Int) -> Bool {
  is_run(cuts, @start, @end)
    and @end <= item_count
    and is_below(@members.words(), item_count)
    and size_of(@members.words()) == @end - @start
}

spec fn Run.is_apart_from(self, other: Run) -> Bool {
  (@end <= other.start or other.end <= @start)
    and every n in 0..max_size { not (@members.has(n) and other.members.has(n)) }
}

spec fn Run.is_split(self, ahead: Members, cut: Int, low: Run, high: Run) -> Bool {
  low.start == @start
    and low.end == cut == high.start
    and high.end == @end
    and identical(low.members, ahead)
    and is_rest(high.members.words(), @members.words(), ahead.words())
}
