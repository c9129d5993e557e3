// The order of a long list, as a few runs of ranks. A run starts as a set of positions, and is only
// listed once a request has narrowed it down, so a first page or a median lists very little.

import ./bits
import ./buckets
import ./listed { Listing, Position }
import ./marked
import ./partition { is_balanced }

// The runs are in the order of their ranks, and cover all of them.
pub type Runs<P: Position> {
  runs: List<Run<P>>,
  // How many items tie for each end, if `count_ties` has found out.
  tie_counts: [Size?; 2] = [none, none],
}

pub type End = least | greatest

type Run<P: Position> { start: Size, size: Size, form: Form<P> }

type Form<P: Position> = marked(List<u64>, Plan) | listed(Listing<P>)

// How to work on a marked run, when a request reaches it. An aimed split costs a whole pass and may
// leave nearly all of the run, so the time bounds depend on not making one after another.
type Plan =
  | aim          // Cut out a small piece around the rank.
  | aim_inside   // The same, unless the rank is near an end, since one has just been cut off.
  | list_warily  // An aimed split has just failed, which suggests hostile input.

// A run with less than this fraction of the items isn't worth a pass over all of them.
const marked_share = 8

// Nor is a shorter run than this worth sampling.
const min_marked = 256

fn is_worth_a_pass(size: Size, item_count: Size) -> Bool {
  size >= max(min_marked, item_count / marked_share)
}

pub fn Runs.new(size: Size) -> Runs<P> {
  require size > 0

  Runs { runs: [Run { start: 0, size, form: :marked(bits.all_below(size), :aim) }] }
}

// Passes `visit` the position of each rank in `from..to`, sorting only what that needs.
pub inline fn Runs.read<P: Position, T, E>(
  edit self,
  items: [T],
  from: Int,
  to: Int,
  before: fn(T, T) -> Bool fails E,
  visit: fn(Int),
) fails E {
  var rank = from
  while rank < to {
    at = @runs.partition_point(run => run.start <= rank) - 1
    start = @runs[at].start
    end = min(to, start + @runs[at].size)
    if edit @runs[at].form is :listed(listing) {
      listing.read(items, rank - start, end - start, before, visit)
      rank = end
    } else {
      @narrow(items, at, rank - start, before)
    }
  }
}

// Takes one step toward a rank, counted from the start of a marked run, by splitting or listing it.
fn Runs.narrow<P: Position, T, E>(
  edit self,
  items: [T],
  at: Int,
  rank: Int,
  before: fn(T, T) -> Bool fails E,
) fails E {
  :marked(members, plan) = @runs[at].form else return
  size = @runs[at].size
  can_aim = match plan {
    :aim => true
    :aim_inside => is_balanced(rank, size)
    :list_warily => false
  }

  if plan is :aim_inside and not can_aim and buckets.levels_for(size) is some(levels) {
    @runs[at].form = :listed(buckets.list(items, members, size, levels, before))
    return
  }

  pivots = if can_aim and is_worth_a_pass(size, items.size) {
    marked.pivots_around(items, members, size, rank, before)
  } else {
    List<Int>()
  }

  if pivots.is_empty() {
    var listing = Listing<P>.of(members, size)
    if plan is :list_warily { listing.split_warily(items, before) }
    @runs[at].form = :listed(listing)
    return
  }

  pieces = marked.pieces_ahead(items, members, pivots, before)
  @replace(at, pieces, (from, to) => {
    if to - from < size - size / 8 {
      :aim
    } else if from <= rank < to {
      :list_warily
    } else {
      :aim_inside
    }
  })
}

// Returns how many items tie for an end, and settles them, if one pass over that end's run is
// enough. Otherwise the caller has to read ranks until one doesn't tie.
pub fn Runs.count_ties<P: Position, T, E>(
  edit self,
  items: [T],
  end: End,
  before: fn(T, T) -> Bool fails E,
) -> Size? fails E {
  require not @runs.is_empty()

  if @tie_counts[Int(end)] is some(known) { return known }
  at = if end is :least { 0 } else { @runs.size - 1 }
  size = @runs[at].size
  :marked(members, plan) = @runs[at].form else return none
  if not is_worth_a_pass(size, items.size) { return none }

  ties = match end {
    :least => marked.least_ties(items, members, size, before)
    :greatest => marked.least_ties(items, members, size, (a, b) => before(b, a))
  }

  count = bits.count(ties)
  var listing = Listing<P>.of(ties, count)
  listing.settle_all()

  ahead = if end is :least { ties } else { bits.without(members, ties) }
  @replace(at, [ahead], (_, _) => plan)
  @runs[if end is :least { 0 } else { @runs.size - 1 }].form = :listed(listing)

  // If they fill their run, there may be more in the next.
  if count == size and size < items.size { return none }
  if count == items.size { @tie_counts = [count, count] } else { @tie_counts[Int(end)] = count }
  count
}

// Replaces a marked run by these pieces of it, in order, and then by the rest of it. `plan_for`
// gets each new run's ranks, counted from the start of the old one.
fn Runs.replace(edit self, at: Int, take pieces: List<List<u64>>, plan_for: fn(Int, Int) -> Plan) {
  Run { start, size: _, form } = @runs.remove(at)
  :marked(members, _) = take form else panic("only a marked run is replaced")
  var rest = members
  for piece in pieces { bits.remove_all(edit rest, piece) }
  pieces.push(rest)

  var from = 0, next = at
  for piece in take pieces {
    size = bits.count(piece)
    if size == 0 { continue }
    @runs.insert(next, Run {
      start: start + from,
      size,
      form: :marked(piece, plan_for(from, from + size)),
    })

    from += size
    next += 1
  }
}

pub spec fn Runs.is_well_formed(self, item_count: Int) -> Bool {
  every at, run in @runs {
    run.start == @runs[..at].sum(earlier => earlier.size)
      and 0 < run.size == run.positions().size
      and match run.form {
        :marked(members, _) => members.size == (item_count + 63) / 64
        :listed(listing) => listing.is_well_formed()
      }
  }
}

pub spec fn Runs.positions(self) -> [Int] { @runs.flat_map(run => run.positions()) }

spec fn Run.positions(self) -> [Int] {
  match @form {
    :marked(members, _) => range_list(0, 64 * members.size).filter(n => bits.is_member(members, n))
    :listed(listing) => listing.positions()
  }
}

pub spec fn Runs.has_cut(self, rank: Int) -> Bool {
  any run in @runs {
    rank == run.start
      or (run.start < rank < run.start + run.size
        and run.form is :listed(listing)
        and listing.has_cut(rank - run.start))
  }
}

pub spec fn Runs.known_ties(self, end: End) -> Int? { @tie_counts[Int(end)] }
