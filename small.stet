// The order of a short list. It's the same quickselect, but a run starts as a set of positions that
// fits in four registers, so a split is a few vector comparisons and moves nothing. Only a run
// that's short, or that splits badly, is ever listed.

import cpu/simd512
import ./bits
import ./proofs/listings
import ./proofs/sets
import ./blocks
import ./listed
import ./pivots
import ./short { short_run }

pub const max_size = 256

// After this many, runs are listed without more splits, since a listed run's splits are sure to be
// good. The count spans requests, or a reader who goes on could be given bad ones all the way.
const max_bad_splits = 3

// `order` and `cuts` are as in a Listing, except that `order` is blank for the runs in `unlisted`.
pub type Small {
  order: [u8; max_size],
  cuts: [u64; max_size / 64 + 1],
  unlisted: List<Run>,
  bad_splits: Int = 0,
}

// The items whose ranks are in `start..end`.
type Run { start: Int, end: Int, members: Members }

pub inline fn Small.new(size: Size) -> Small {
  require size <= max_size

  var order = [u8(0); max_size], cuts = [u64(0); max_size / 64 + 1], unlisted = List<Run>()
  bits.add(edit cuts, 0)
  bits.add(edit cuts, size)
  if size < blocks.lanes {
    for position in 0..blocks.lanes { order[position] = u8(position) }
  } else {
    unlisted.reserve(8)
    unlisted.push(Run { start: 0, end: size, members: all_below[size] })
  }

  Small { order, cuts, unlisted }
}

// Finds the position of each rank in `from..to`, sorting only what that needs.
pub fn Small.settle<T, E>(
  edit self,
  items: [T],
  from: Int,
  to: Int,
  before: fn(T, T) -> Bool fails E,
) fails E {
  for rank in from..to {
    if not listed.is_settled(@cuts, rank) {
      @list_around(items, rank, before)
      start = bits.last_up_to(@cuts, rank)
      end = bits.first_from(@cuts, rank + 1)
      listed.settle(items, edit @order, edit @cuts, start, rank, end, before)
    }
  }
}

// Returns the position of a rank that's settled.
pub inline fn Small.position(self, rank: Int) -> Int { Int(@order[rank]) }

// If this rank's run isn't listed yet, narrows it down and then lists it.
simd fn Small.list_around<T, E>(edit self, items: [T], rank: Int, before: fn(T, T) -> Bool fails E)
    fails E {
  simd512.enable()
  at = @unlisted.find_last_where(run => (run.start <= rank) & (rank < run.end)) else return
  var run = @unlisted[at]

  // A split costs the same however few the members are. That only pays on the way to the first
  // rank.
  is_first = run.end - run.start == items.size
  shortest = if is_first { short_run } else { max(short_run, items.size / 2) }
  while run.end - run.start > shortest and @bad_splits < max_bad_splits {
    // The pivot and its ties all go behind the cut, so no tie needs breaking. If that leaves
    // nothing ahead, the listed run's splits will break them.
    pivot = items[middle_of_three(items, run.members, before)]
    ahead = run.members.passing(items, item => before(item, pivot))
    cut = run.start + ahead.count()
    if cut == run.start { break }
    if cut == run.end { break }  // Only a `before` that puts the pivot ahead of itself does this.
    @bad_splits += Int(8 * min(cut - run.start, run.end - cut) < run.end - run.start)
    bits.add(edit @cuts, cut)

    // Either side is as likely to be wanted, so it's chosen without a branch.
    is_ahead = rank < cut
    kept = ahead.toggled(run.members.only_if(not is_ahead))
    other = Run {
      start: if is_ahead { cut } else { run.start },
      end: if is_ahead { run.end } else { cut },
      members: run.members.toggled(kept),
    }

    run = Run {
      start: if is_ahead { run.start } else { cut },
      end: if is_ahead { cut } else { run.end },
      members: kept,
    }

    // This has to be up to date if the next comparison fails.
    @unlisted[at] = run

    // A run of one counts as settled, so it has to be listed now.
    if other.end - other.start == 1 {
      @order[other.start] = u8(other.members.first())
    } else {
      @unlisted.push(other)
    }
  }

  if @unlisted.pop() is some(last) and at < @unlisted.size { @unlisted[at] = last }
  run.members.list_into(edit @order[run.start..run.end])
}

// Returns the position of whichever is between the others, of the members at each end and halfway.
inline fn middle_of_three<T, E>(
  items: [T],
  members: Members,
  before: fn(T, T) -> Bool fails E,
) -> Int fails E {
  first = members.first()
  last = members.last()
  halfway = members.without(all_below[(first + last) >> 1]).first()
  pivots.middle_by(first, halfway, last, (a, b) => before(items[a], items[b]))
}

// A set of positions. As an array, it would be kept in a vector, which is slower to take apart.
data Members { a: u64, b: u64, c: u64, d: u64 }

const all_below: List<Members> = List.filled_by(max_size + 1, size => Members {
  a: bits.word_below(0, size),
  b: bits.word_below(1, size),
  c: bits.word_below(2, size),
  d: bits.word_below(3, size),
})

inline fn Members.count(self) -> Int {
  @a.count_ones() + @b.count_ones() + @c.count_ones() + @d.count_ones()
}

inline fn Members.first(self) -> Int {
  low = if @a != 0 { @a.trailing_zeros() } else { 64 + @b.trailing_zeros() }
  high = if @c != 0 { 128 + @c.trailing_zeros() } else { 192 + @d.trailing_zeros() }
  if (@a | @b) != 0 { low } else { high }
}

inline fn Members.last(self) -> Int {
  low = if @b != 0 { 127 - @b.leading_zeros() } else { 63 - @a.leading_zeros() }
  high = if @d != 0 { 255 - @d.leading_zeros() } else { 191 - @c.leading_zeros() }
  if (@c | @d) != 0 { high } else { low }
}

inline fn Members.toggled(self, other: Members) -> Members {
  Members { a: @a ^ other.a, b: @b ^ other.b, c: @c ^ other.c, d: @d ^ other.d }
}

inline fn Members.without(self, other: Members) -> Members {
  Members { a: @a & ~other.a, b: @b & ~other.b, c: @c & ~other.c, d: @d & ~other.d }
}

inline fn Members.only_if(self, condition: Bool) -> Members {
  mask = 0 -% u64(Int(condition))
  Members { a: @a & mask, b: @b & mask, c: @c & mask, d: @d & mask }
}

inline fn Members.passing<T, E>(self, items: [T], passes: fn(T) -> Bool fails E) -> Members
    fails E {
  Members {
    a: blocks.passing_in_short(items, 0, @a, passes),
    b: if items.size > 64 { blocks.passing_in_short(items, 1, @b, passes) } else { 0 },
    c: if items.size > 128 { blocks.passing_in_short(items, 2, @c, passes) } else { 0 },
    d: if items.size > 192 { blocks.passing_in_short(items, 3, @d, passes) } else { 0 },
  }
}

inline fn Members.list_into(self, edit positions: [u8]) {
  var found = 0
  for word, members in [@a, @b, @c, @d] {
    var left = members
    while left != 0 {
      positions[found] = u8(64 * word + left.trailing_zeros())
      left &= left - 1
      found += 1
    }
  }
}

pub spec fn Small.is_well_formed(self) -> Bool {
  listings.runs_ascend(@positions(), @cuts, 0, @positions().size) and every run in @unlisted {
    0 <= run.start < run.end <= max_size
      and run.members.count() == run.end - run.start
      and sets.is_member(@cuts, run.start)
      and sets.is_member(@cuts, run.end)
  }
}

// All of the positions, a run at a time.
pub spec fn Small.positions(self) -> [Int] {
  size = range_list(0, max_size + 1).find_last_where(at => sets.is_member(@cuts, at)) else 0
  range_list(0, size).map(rank => @position_for(rank))
}

spec fn Small.position_for(self, rank: Int) -> Int {
  run = @unlisted.first_where(run => run.start <= rank < run.end) else return Int(@order[rank])
  words = [run.members.a, run.members.b, run.members.c, run.members.d]
  range_list(0, max_size).filter(n => sets.is_member(words, n)).get(rank - run.start) else max_size
}

pub spec fn Small.has_cut(self, rank: Int) -> Bool { sets.is_member(@cuts, rank) }
