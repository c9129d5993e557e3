// The order of a long list, as a few runs of ranks. A run starts as a set of positions, and is only
// listed once a request has narrowed it down, so a first page or a median lists very little.

import ./bits
import ./proofs/sets
import ./buckets
import ./listed { Listing }
import ./positions { Position }
import ./marked
import ./partition { is_balanced }

// The runs are in the order of their ranks, and cover all of them.
pub type Runs<P: Position> { runs: List<Run<P>> }

pub type End = least | greatest

// Which of `size` ranks is this many in from the end.
pub fn End.rank_at(self, depth: Size, size: Size) -> Int {
  match self {
    :least => depth
    :greatest => size - 1 - depth
  }
}

// Some ranks in a row whose items tie. If they fill their run, there may be more in the next.
pub data Ties { count: Size, fills_run: Bool }

type Run<P: Position> { start: Size, size: Size, form: Form<P> }

// An aimed split costs a whole pass and may leave nearly all of its run, so the time bounds depend
// on not making one after another. A marked run's number is a size that it has to shrink below
// before another is aimed near its ends.
type Form<P: Position> = marked(List<u64>, Int) | listed(Listing<P>)

// A run with less than this fraction of the items isn't worth a pass over all of them.
const marked_share = 8

// Nor is a shorter run than this worth sampling.
const min_marked = 256

fn is_worth_a_pass(size: Size, item_count: Size) -> Bool {
  size >= max(min_marked, item_count / marked_share)
}

pub fn Runs.new(size: Size) -> Runs<P> {
  require size > 0

  Runs { runs: [Run { start: 0, size, form: :marked(bits.all_below(size), size + 1) }] }
}

// Finds the position of each rank in `from..to`, sorting only what that needs.
pub fn Runs.settle<P: Position, T, E>(
  edit self,
  items: [T],
  from: Int,
  to: Int,
  before: fn(T, T) -> Bool fails E,
) fails E {
  var rank = from
  while rank < to {
    at = @list_around(items, rank, before)
    start = @runs[at].start
    end = min(to, start + @runs[at].size)
    if edit @runs[at].form is :listed(listing) {
      listing.settle(items, rank - start, end - start, before)
    }

    rank = end
  }
}

// Returns the position of a rank that's settled.
pub inline fn Runs.position(self, rank: Int) -> Int {
  run = @runs[@find(rank)]
  :listed(listing) = run.form else never
  listing.position(rank - run.start)
}

// Adds the items of these ranks, which are settled, to `found`.
pub fn Runs.copy_items<P: Position, T: Copy>(
  self,
  items: [T],
  from: Int,
  to: Int,
  edit found: List<T>,
) {
  from items

  for run in @runs {
    if run.form is :listed(listing) {
      for at in max(from - run.start, 0)..min(to - run.start, run.size) {
        found.push(items[listing.position(at)])
      }
    }
  }
}

// Returns the index of the run that has this rank.
inline fn Runs.find(self, rank: Int) -> Int { @runs[1..].partition_point(run => run.start <= rank) }

// If this rank's run isn't listed yet, narrows it down and then lists it. Returns its index.
fn Runs.list_around<P: Position, T, E>(
  edit self,
  items: [T],
  rank: Int,
  before: fn(T, T) -> Bool fails E,
) -> Int fails E {
  var at = @find(rank), size = @runs[at].size
  loop {
    decreases size

    if not @aim(items, at, rank - @runs[at].start, before) {
      @list(items, at, rank - @runs[at].start, before)
      return at
    }

    at = @find(rank)
    if @runs[at].size >= size - size / 8 { break }
    size = @runs[at].size
  }

  // An aimed split has just failed, which suggests hostile input.
  :marked(members, _) = @runs[at].form else return at
  var listing = Listing<P>.of(members, @runs[at].size)
  listing.split_warily(items, before)
  @runs[at].form = :listed(listing)
  at
}

// Tries to cut a small piece out of a marked run, around a rank that's counted from its start.
// Returns false if that isn't worth doing.
fn Runs.aim<P: Position, T, E>(
  edit self,
  items: [T],
  at: Int,
  rank: Int,
  before: fn(T, T) -> Bool fails E,
) -> Bool fails E {
  :marked(members, limit) = @runs[at].form else return false
  size = @runs[at].size
  if is_read_on(rank, size, limit) or not is_worth_a_pass(size, items.size) { return false }
  pivots = marked.pivots_around(items, members, size, rank, before)
  if pivots.is_empty() { return false }

  var pieces = marked.pieces_ahead(items, members, pivots, before)
  while pieces.pop() is some(ahead) { @split(at, ahead, size - size / 8) }
  true
}

// Whether a rank is near an end of a run that has only had small pieces cut off.
fn is_read_on(rank: Int, size: Size, limit: Int) -> Bool {
  size >= limit and not is_balanced(rank, size)
}

// Lists a run, if it's marked. A reader who is going on through it gets buckets.
fn Runs.list<P: Position, T, E>(
  edit self,
  items: [T],
  at: Int,
  rank: Int,
  before: fn(T, T) -> Bool fails E,
) fails E {
  :marked(members, limit) = @runs[at].form else return
  size = @runs[at].size
  listing: Listing<P> = if is_read_on(rank, size, limit)
      and buckets.levels_for(size) is some(levels) {
    buckets.list(items, members, size, levels, before)
  } else {
    Listing<P>.of(members, size)
  }

  @runs[at].form = :listed(listing)
}

// Settles the ranks that tie with this one, going away from an end, if that takes just one pass:
// if it's at that end of a long marked run.
pub fn Runs.settle_ties<P: Position, T, E>(
  edit self,
  items: [T],
  rank: Int,
  end: End,
  before: fn(T, T) -> Bool fails E,
) -> Ties? fails E {
  at = @find(rank)
  size = @runs[at].size
  :marked(members, limit) = @runs[at].form else return none
  if rank != @runs[at].start + end.rank_at(0, size) { return none }
  if not is_worth_a_pass(size, items.size) { return none }

  ties = match end {
    :least => marked.least_ties(items, members, size, before)
    :greatest => marked.least_ties(items, members, size, (a, b) => before(b, a))
  }

  count = bits.count(ties)
  var listing = Listing<P>.of(ties, count)
  listing.settle_all()

  ahead = if end is :least { ties } else { bits.without(members, ties) }
  @split(at, ahead, limit)
  @runs[if end is :greatest and count < size { at + 1 } else { at }].form = :listed(listing)
  Ties { count, fills_run: count == size }
}

// Gives some of a marked run's members a run of their own, ahead of the rest. If that's none of
// them or all, it stays whole.
fn Runs.split(edit self, at: Int, take ahead: List<u64>, limit: Int) {
  count = bits.count(ahead)
  edit run = @runs[at]
  start = run.start
  if edit run.form is :marked(members, own_limit) {
    own_limit = limit
    if count == 0 or count == run.size { return }
    bits.remove_all(edit members, ahead)
    run.start += count
    run.size -= count
    @runs.insert(at, Run { start, size: count, form: :marked(ahead, limit) })
  }
}

pub spec fn Runs.is_well_formed(self, item_count: Int) -> Bool {
  every at, run in @runs {
    run.start == @runs[..at].sum(earlier => earlier.size)
      and 0 < run.size == run.positions().size
      and match run.form {
        :marked(members, _) => members.size == (item_count + 63) / 64
        :listed(listing) => listing.is_well_formed(item_count)
      }
  }
}

pub spec fn Runs.positions(self) -> [Int] { @runs.flat_map(run => run.positions()) }

spec fn Run.positions(self) -> [Int] {
  match @form {
    :marked(members, _) => range_list(0, 64 * members.size).filter(n => sets.is_member(members, n))
    :listed(listing) => listing.order.map(position => position.index())
  }
}

pub spec fn Runs.has_cut(self, rank: Int) -> Bool {
  any run in @runs {
    rank == run.start
      or (run.start < rank < run.start + run.size
        and run.form is :listed(listing)
        and sets.is_member(listing.cuts, rank - run.start))
  }
}
