// The order of a long list, as a few runs of ranks. A run starts as a set of positions, and is only
// listed once a request has narrowed it down, so a first page or a median lists very little.

part proofs/runs

import ./balance { is_balanced, max_side }
import ./bits
import ./buckets
import ./ends { End }
import ./listed { Listing }
import ./marked
import ./positions { Position }
import ./proofs/listings
import ./proofs/parts { are_lower_parts, are_nested, has_ranks, is_lower_part }
import ./proofs/ranks { is_valid_order, position_of, rank_of }
import ./proofs/sets { is_member, is_rest, is_subset, is_within, size_of }
import ./proofs/ties { are_apart }

// The runs are in the order of their ranks, and cover all of them.
pub type Runs<P: Position> { runs: List<Run<P>> } where runs.size > 0

// Some ranks in a row whose items tie. If they fill their run, there may be more in the next.
pub data Ties { count: Size, fills_run: Bool } where count > 0

type Run<P: Position> { start: Size, size: Size, form: Form<P> }

// A split that's aimed near an end costs a whole pass and leaves nearly all of its run, so the time
// bounds depend on not making one after another. It's only made if the run is shorter than its
// `aim_limit`, which each aimed split sets to the most that a good one would have left.
type Form<P: Position> = marked(members: List<u64>, aim_limit: Int) | listed(Listing<P>)

// A run that has had no aimed split may have one anywhere.
const no_aim_limit = Int.max_value()

// A pass goes through all of the items, which isn't worth it if there are more than this many for
// each of a run's members. This has nothing to do with the eighth in balance.stet.
const max_items_per_member = 8

// Nor is a shorter run than this worth sampling.
const min_marked = 256

fn is_worth_a_pass(size: Size, item_count: Size) -> Bool {
  size >= max(min_marked, item_count / max_items_per_member)
}

pub fn Runs.new(size: Size) -> Runs<P> {
  require size > 0
  proved require 64 * bits.words_for(size) - 1 <= P.max_index()
  claim result.is_well_formed(size) and result.is_unsorted()
  claim never panics
  claim terminates

  members = bits.all_below(size)
  proof sets.size_is_within(members, size)
  proof sets.count_fills(members, size)
  Runs { runs: [Run { start: 0, size, form: :marked(members, no_aim_limit) }] }
}

// Finds the position of each rank in `from..to`, sorting only what that needs.
pub fn Runs.settle<P: Position, T, E>(
  edit self,
  items: [T],
  from: Int,
  to: Int,
  before: fn(T, T) -> Bool fails E,
) fails E {
  require 0 <= from <= to <= items.size
  proved require @is_well_formed(items.size)
  claim @is_well_formed(items.size) and @follows(old self, items.size)
  claim if is_valid_order(items, before) and (old self).agrees(items, before) {
    @agrees(items, before)
  }

  claim if succeeds {
    every rank in from..to { @found(rank) is not none }
  }

  claim never panics except ["deep recursion"]
  claim terminates

  var rank = from
  while rank < to {
    invariant @is_well_formed(items.size) and @follows(old self, items.size)
    invariant if is_valid_order(items, before) and (old self).agrees(items, before) {
      @agrees(items, before)
    }

    invariant from <= rank <= to and every earlier in from..rank { @found(earlier) is not none }
    decreases to - rank

    at = @list_around(items, rank, before)
    end = min(to, @runs[at].start + @runs[at].size)
    @settle_in_run(items, at, rank, end, before)
    rank = end
  }
}

inline fn Runs.settle_in_run<P: Position, T, E>(
  edit self,
  items: [T],
  at: Int,
  from: Int,
  to: Int,
  before: fn(T, T) -> Bool fails E,
) fails E {
  require from < to
  proved require @is_well_formed(items.size), 0 <= at < @runs.size, @runs[at].form is :listed(_)
  proved require @runs[at].start <= from <= to <= @runs[at].end()
  claim @is_well_formed(items.size) and @follows(old self, items.size) by {
    run_is_replaced(old self, self, at, items.size)
  }

  claim if is_valid_order(items, before) and (old self).agrees(items, before) {
    @agrees(items, before)
  }

  claim if succeeds {
    every rank in from..to { @found(rank) is not none }
  }

  edit run = @runs[at]
  start = run.start
  if edit run.form is :listed(listing) { listing.settle(items, from - start, to - start, before) }
  proof run_is_replaced(old self, self, at, items.size)
  proof found_in_run(self, at)
}

// Returns the position of a rank that's settled.
pub inline fn Runs.position(self, rank: Int) -> Int {
  proved require @is_laid_out(), @found(rank) is not none
  claim result == @found(rank)

  at = @find(rank)
  proof found_in_run(self, at)
  :listed(listing) = @runs[at].form else never
  listing.position(rank - @runs[at].start)
}

// Adds the items of these ranks, which are settled, to an empty list.
pub fn Runs.copy_items<P: Position, T: Copy>(
  self,
  items: [T],
  from: Int,
  to: Int,
  edit copies: List<T>,
) {
  from items
  require 0 <= from <= to <= items.size
  proved require copies.is_empty(), @is_well_formed(items.size)
  proved require every rank in from..to { @found(rank) is not none }
  claim copies.size == to - from and @are_copied(items, from, copies)
  claim never panics
  claim terminates

  for at, run in @runs {
    invariant copies.size == max(0, min(to, if at == 0 { 0 } else { @runs[at - 1].end() }) - from)
    invariant @are_copied(items, from, copies)

    proof found_in_run(self, at)
    first = max(from, run.start)
    end = min(to, run.start + run.size)
    prove first >= end or @found(first) is not none
    if run.form is :listed(listing) {
      for rank in first..end {
        invariant copies.size == max(0, min(rank, to) - from) and @are_copied(items, from, copies)

        copies.push(items[listing.position(rank - run.start)])
      }
    }
  }
}

// Returns the index of the run that has this rank.
inline fn Runs.find(self, rank: Int) -> Int {
  proved require @is_laid_out(), 0 <= rank < @runs[@runs.size - 1].end()
  claim 0 <= result < @runs.size and @runs[result].covers(rank)

  @runs[1..].partition_point(run => run.start <= rank)
}

// If this rank's run isn't listed yet, narrows it down and then lists it. Returns its index.
fn Runs.list_around<P: Position, T, E>(
  edit self,
  items: [T],
  rank: Int,
  before: fn(T, T) -> Bool fails E,
) -> Int fails E {
  require 0 <= rank < items.size
  proved require @is_well_formed(items.size)
  claim @is_well_formed(items.size) and @follows(old self, items.size)
  claim if is_valid_order(items, before) and (old self).agrees(items, before) {
    @agrees(items, before)
  }

  claim if succeeds {
    0 <= result < @runs.size and @runs[result].covers(rank) and @runs[result].form is :listed(_)
  }

  claim never panics except ["deep recursion"]
  claim terminates

  var at = @find(rank), size = @runs[at].size, is_hostile = false
  while @aim(items, at, rank - @runs[at].start, before) {
    invariant @is_well_formed(items.size) and @follows(old self, items.size)
    invariant if is_valid_order(items, before) and (old self).agrees(items, before) {
      @agrees(items, before)
    }

    invariant 0 <= at < @runs.size and @runs[at].covers(rank)
    decreases size

    at = @find(rank)
    is_hostile = @runs[at].size >= max_side(size)
    if is_hostile { break }
    size = @runs[at].size
  }

  spec was = self
  start = @runs[at].start
  prove @runs[at].is_well_formed(items.size)
  @runs[at].list(items, rank - start, is_hostile, before)
  proof run_is_replaced(was, self, at, items.size)
  at
}

// Tries to cut a small piece out of a marked run, around a rank that's counted from its start.
// Returns false if that isn't worth doing.
fn Runs.aim<P: Position, T, E>(
  edit self,
  items: [T],
  at: Int,
  rank: Int,
  before: fn(T, T) -> Bool fails E,
) -> Bool fails E {
  require 0 <= at < @runs.size, 0 <= rank < @runs[at].size
  proved require @is_well_formed(items.size)
  claim @is_well_formed(items.size) and @follows(old self, items.size)
  claim if is_valid_order(items, before) and (old self).agrees(items, before) {
    @agrees(items, before)
  }

  claim if fails or not result { identical(self, old self) }
  claim never panics except ["deep recursion"]
  claim terminates

  :marked(members, aim_limit) = @runs[at].form else return false
  size = @runs[at].size
  if is_being_read_through(rank, size, aim_limit) { return false }
  if not is_worth_a_pass(size, items.size) { return false }
  pivots = marked.pivots_around(items, members, size, rank, before)
  if pivots.is_empty() { return false }

  var pieces = marked.pieces_ahead(items, members, pivots, before)
  while pieces.pop() is some(ahead) {
    invariant @is_well_formed(items.size) and @follows(old self, items.size)
    invariant if is_valid_order(items, before) and (old self).agrees(items, before) {
      @agrees(items, before)
    }

    invariant at < @runs.size and @runs[at].form is :marked(_, _)
    invariant are_nested(pieces, @runs[at].members())
    invariant if is_valid_order(items, before) {
      are_lower_parts(items, pieces, @runs[at].members(), before)
    }

    decreases pieces.size

    spec was = self
    spec part = ahead
    @split(at, ahead, aim_limit: max_side(size))
    proof run_is_split(was, self, at, part, items.size)
    proof split_agrees(items, was, self, at, part, before)
    proof if pieces.last() is some(next) {
      parts.lower_parts_nest(items, next, part, was.runs[at].members(), before)
    }
  }

  true
}

// Whether the reader seems to be going on through a run: the last aimed split cut little off it,
// and this rank is near one of its ends. If so, `aim` declines, since a pass for each small piece
// would take quadratic time, and `list` divides the whole run among buckets if it's long enough.
fn is_being_read_through(rank: Int, size: Size, aim_limit: Int) -> Bool {
  size >= aim_limit and not is_balanced(rank, size)
}

// Lists a run, if it's marked. A reader who is going on through it gets buckets. `is_hostile` says
// that an aimed split has just failed, so that samples aren't to be trusted.
fn Run.list<P: Position, T, E>(
  edit self,
  items: [T],
  rank: Int,
  is_hostile: Bool,
  before: fn(T, T) -> Bool fails E,
) fails E {
  proved require @is_well_formed(items.size), 64 * bits.words_for(items.size) - 1 <= P.max_index()
  claim if fails { identical(self, old self) }
  claim if succeeds {
    @form is :listed(_) and @is_well_formed(items.size) and @follows(old self)
  }

  claim if succeeds and is_valid_order(items, before) and (old self).agrees(items, before) {
    @agrees(items, before)
  }

  claim never panics except ["deep recursion"]
  claim terminates

  :marked(members, aim_limit) = @form else return
  if not is_hostile
      and is_being_read_through(rank, @size, aim_limit)
      and buckets.levels_for(@size) is some(levels) {
    @form = :listed(buckets.list(items, members, @size, levels, before))
    return
  }

  proof sets.members_rise(members)
  var listing = Listing<P>.of(members, @size)
  prove listing.is_well_formed(items.size) and listing.is_order_of(members)
  if is_hostile { listing.split_warily(items, before) }
  @form = :listed(listing)
}

// Settles the ranks that tie with the one that's `depth` in from an end, going further in, if that
// takes just one pass: if it's the outermost of a long marked run.
pub fn Runs.settle_ties<P: Position, T, E>(
  edit self,
  items: [T],
  end: End,
  depth: Size,
  before: fn(T, T) -> Bool fails E,
) -> Ties? fails E {
  require depth < items.size
  proved require @is_well_formed(items.size)
  claim @is_well_formed(items.size) and @follows(old self, items.size)
  claim if is_valid_order(items, before) and (old self).agrees(items, before) {
    @agrees(items, before)
  }

  claim if succeeds and result is some(found) { found.fit(depth, items.size) }
  claim if succeeds
      and is_valid_order(items, before)
      and (old self).agrees(items, before)
      and result is some(found) {
    found.are_true(items, end, depth, before)
  }

  claim never panics
  claim terminates

  rank = end.rank_at(depth, items.size)
  at = @find(rank)
  size = @runs[at].size
  :marked(members, aim_limit) = @runs[at].form else return none
  if rank != @runs[at].start + end.rank_at(0, size) { return none }
  if not is_worth_a_pass(size, items.size) { return none }

  tied = marked.ties_for(items, end, members, size, before)
  count = bits.count(tied)
  var listing = Listing<P>.of(tied, count)
  proof sets.members_rise(tied)
  listing.settle_all()
  prove listing.is_well_formed(items.size) and listing.is_order_of(tied)

  spec set = tied
  ahead = if end is :least { tied } else { bits.without(members, tied) }
  proof sets.sizes_add_up(
    if end is :least { sets.difference(members, set) } else { ahead },
    members,
    set,
  )
  proof if is_valid_order(items, before) and @agrees(items, before) {
    ties.ties_are_a_side(items, end, set, ahead, members, before)
    ties.ties_reach(items, end, set, ahead, members, depth, before)
    listings.sorted_cuts_are_true(items, listing.order, listing.cuts, 0, count, before)
  }

  spec part = ahead
  @split(at, ahead, aim_limit)
  proof run_is_split(old self, self, at, part, items.size)
  proof split_agrees(items, old self, self, at, part, before)

  spec was = self
  place = if end is :greatest and count < size { at + 1 } else { at }
  @runs[place].form = :listed(listing)
  proof run_is_replaced(was, self, place, items.size)
  Ties { count, fills_run: count == size }
}

// Gives some of a marked run's members a run of their own, ahead of the rest. If that's none of
// them or all, it stays whole. Whatever runs result have this `aim_limit`.
fn Runs.split(edit self, at: Int, take ahead: List<u64>, aim_limit: Int) {
  require 0 <= at < @runs.size
  proved require @runs[at].form is :marked(_, _), is_subset(ahead, @runs[at].members())
  proved require @runs[at].size == size_of(@runs[at].members()), @runs[at].end() <= 1 << 56
  claim is_split_at(old self, self, at, ahead)
  claim never panics
  claim terminates

  count = bits.count(ahead)
  proof sets.sizes_add_up(sets.difference(@runs[at].members(), ahead), @runs[at].members(), ahead)
  edit run = @runs[at]
  start = run.start
  if edit run.form is :marked(members, own_limit) {
    own_limit = aim_limit
    if count == 0 or count >= run.size { return }
    bits.remove_all(edit members, ahead)
    run.start += count
    run.size -= count
    @runs.insert(at, Run { start, size: count, form: :marked(ahead, aim_limit) })
  }
}

// The claims above are written in terms of these definitions, which are never compiled.

// Whether each rank is in one run, and each run has a position for each of its ranks, which no
// other run has.
pub spec fn Runs.is_well_formed(self, item_count: Int) -> Bool {
  @is_laid_out()
    and @runs[@runs.size - 1].end() == item_count
    and 64 * ((item_count + 63) / 64) - 1 <= P.max_index()
    and (every run in @runs { run.is_well_formed(item_count) })
    and @are_apart()
}

spec fn Runs.are_apart(self) -> Bool {
  opaque
  every j in 0..@runs.size {
    every i in 0..j { @runs[i].is_apart_from(@runs[j]) }
  }
}

pub spec fn Runs.is_laid_out(self) -> Bool {
  @runs[0].start == 0
    and (every at in 1..@runs.size { @runs[at - 1].end() == @runs[at].start })
    and every j in 0..@runs.size {
      every i in 0..j { @runs[i].end() <= @runs[j].start }
    }
}

// Whether each run has the positions of its own ranks.
pub spec fn Runs.agrees<P: Position, T: Exact>(self, items: [T], before: fn(T, T) -> Bool) -> Bool {
  every run in @runs { run.agrees(items, before) }
}

pub spec fn Runs.is_unsorted(self) -> Bool { @runs.size == 1 and @runs[0].form is :marked(_, _) }

// The position that's settled at this rank.
pub spec fn Runs.found(self, rank: Int) -> Int? {
  opaque

  claim result is none or any run in @runs { run.covers(rank) }

  (try @runs.first_where(run => run.covers(rank))).found(rank)
}

// Whether all that was settled is where it was.
pub spec fn Runs.follows(self, was: Runs<P>, item_count: Int) -> Bool {
  every rank in 0..item_count { was.found(rank) is none or @found(rank) == was.found(rank) }
}

// Whether these are the items that are settled from this rank on.
pub spec fn Runs.are_copied<P: Position, T: Exact>(
  self,
  items: [T],
  from: Int,
  copies: [T],
) -> Bool {
  every at in 0..copies.size {
    @found(from + at) is some(position)
      and 0 <= position < items.size
      and identical(copies[at], items[position])
  }
}

pub spec fn Ties.fit(self, depth: Int, item_count: Int) -> Bool {
  depth + @count + Int(not @fills_run) <= item_count
}

pub spec fn Ties.are_true<T: Exact>(
  self,
  items: [T],
  end: End,
  depth: Int,
  before: fn(T, T) -> Bool,
) -> Bool {
  not are_apart(items, end, depth, depth + @count - 1, before)
    and (@fills_run or are_apart(items, end, depth, depth + @count, before))
}

spec fn Run.end(self) -> Int { @start + @size }

spec fn Run.covers(self, rank: Int) -> Bool { @start <= rank < @end() }

spec fn Run.members(self) -> [u64] {
  if @form is :marked(members, _) { members } else { [] }
}

spec fn Run.has(self, position: Int) -> Bool {
  match @form {
    :marked(members, _) => is_member(members, position)
    :listed(listing) => listing.has(position)
  }
}

spec fn Run.found(self, rank: Int) -> Int? {
  if @form is :listed(listing) { listing.found(rank - @start) } else { none }
}

spec fn Run.is_well_formed(self, item_count: Int) -> Bool {
  0 < @size <= item_count and match @form {
    :marked(members, _) => is_within(members, item_count) and size_of(members) == @size
    :listed(listing) => listing.is_well_formed(item_count) and listing.order.size == @size
  }
}

spec fn Run.is_apart_from(self, other: Run<P>) -> Bool {
  opaque
  every position: Int { not (@has(position) and other.has(position)) }
}

spec fn Run.agrees<P: Position, T: Exact>(self, items: [T], before: fn(T, T) -> Bool) -> Bool {
  (every position: Int {
    if @has(position) { @covers(rank_of(items, position, before)) }
  }) and if @form is :listed(listing) { listing.agrees(items, before) }
}

spec fn Run.follows(self, was: Run<P>) -> Bool {
  @start == was.start
    and @size == was.size
    and (every position: Int {
      if @has(position) { was.has(position) }
    })
    and every rank in @start..@end() { was.found(rank) is none or @found(rank) == was.found(rank) }
}
