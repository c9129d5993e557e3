// An incremental quickselect over a list of positions. The items never move.
//
// A cut is an index of the list that has all of the lower ranks' items to its left, so each run
// between two cuts can be sorted by itself, or never. A run of one is settled.
//
// Every split is stable, so each run's positions are rising. That makes ties cheap to break, and
// reads the items in the order that they're stored. A split also makes all of its comparisons
// before it moves anything, so one that fails changes nothing.

import ./bits
import ./proofs/sets
import ./partition { is_balanced, sure_pivot }

// A position, stored in as few bytes as the number of items allows.
pub trait Position: Plain {
  index(self) -> Int
  from_index(index: Int) -> Self
}

pub u8 is Position {
  fn index(self) -> Int { Int(self) }
  fn from_index(index: Int) -> u8 { u8(index) }
}

pub u32 is Position {
  fn index(self) -> Int { Int(self) }
  fn from_index(index: Int) -> u32 { u32(index) }
}

pub Int is Position {
  fn index(self) -> Int { self }
  fn from_index(index: Int) -> Int { index }
}

pub type Listing<P: Position> { order: List<P>, cuts: List<u64> }

// Makes a single run of a set's `size` members.
pub simd fn Listing.of(members: [u64], size: Size) -> Listing<P> {
  require size == bits.count(members)

  // Most words have few members. Writing two from each, whether or not it has them, saves a branch
  // that would often be mispredicted, and the junk is written over.
  var order = List.filled(size + 2, P.from_index(0)), found = 0
  for word in 0..members.size {
    var left = members[word], at = found
    found += left.count_ones()
    loop {
      for _ in 0..2 {
        order[at] = P.from_index(64 * word + (left.trailing_zeros() & 63))
        left &= left -% 1
        at += 1
      }

      if left == 0 { break }
    }
  }

  order.truncate(size)
  Listing { order, cuts: ends_of(size) }
}

// Makes a run for each bucket. `buckets` has the number of each member's, in order.
pub simd fn Listing.of_buckets(members: [u64], buckets: [u8]) -> Listing<P> {
  require buckets.size == bits.count(members)

  var next = [0; 256]
  for bucket in buckets { next[bucket] += 1 }

  var cuts = ends_of(buckets.size), start = 0
  for edit slot in next {
    bits.add(edit cuts, start)
    start += replace(edit slot, start)
  }

  var order = List.filled(buckets.size, P.from_index(0)), found = 0
  for word in 0..members.size {
    var left = members[word]
    for bucket in buckets[found..found + left.count_ones()] {
      order[next[bucket]] = P.from_index(64 * word + left.trailing_zeros())
      next[bucket] += 1
      left &= left -% 1
    }

    found += members[word].count_ones()
  }

  Listing { order, cuts }
}

// The cuts of a list that's all one run.
pub fn ends_of(size: Size) -> List<u64> {
  var cuts = List.filled(bits.words_for(size + 1), u64(0))
  bits.add(edit cuts, 0)
  bits.add(edit cuts, size)
  cuts
}

// Finds the position of each rank in `from..to`, sorting only what that needs.
pub fn Listing.settle<P: Position, T, E>(
  edit self,
  items: [T],
  from: Int,
  to: Int,
  before: fn(T, T) -> Bool fails E,
) fails E {
  for rank in from..to {
    if not is_settled(@cuts, rank) { settle(items, edit @order, edit @cuts, rank, before) }
  }
}

// Returns the position of a rank that's settled.
pub inline fn Listing.position(self, rank: Int) -> Int { @order[rank].index() }

// Makes a new Listing's first split without trusting a sample, for input that has just defeated
// one.
pub fn Listing.split_warily<P: Position, T, E>(
  edit self,
  items: [T],
  before: fn(T, T) -> Bool fails E,
) fails E {
  if @order.size <= block_size { return }
  outcome = split_long(items, edit @order, none, before)
  bits.add(edit @cuts, outcome.ahead)
}

// Records that the items are in order as they're listed.
pub fn Listing.settle_all(edit self) { bits.add_range(edit @cuts, 0, @order.size) }

pub spec fn Listing.is_well_formed(self) -> Bool { is_cut_into_runs(@positions(), @cuts) }

// Whether there's a cut at each end, and the positions rise from each cut to the next.
pub spec fn is_cut_into_runs(order: [Int], cuts: [u64]) -> Bool {
  sets.is_member(cuts, 0)
    and sets.is_member(cuts, order.size)
    and every at in 1..order.size { sets.is_member(cuts, at) or order[at - 1] < order[at] }
}

pub spec fn Listing.positions(self) -> [Int] { @order.map(position => position.index()) }

pub spec fn Listing.has_cut(self, at: Int) -> Bool { sets.is_member(@cuts, at) }

pub inline fn is_settled(cuts: [u64], rank: Int) -> Bool {
  bits.has(cuts, rank) & bits.has(cuts, rank + 1)
}

// A run of up to this many is quicker to sort than to split.
pub const short_run = 12

// A run of up to this many has its comparisons' answers in one word.
const block_size = 64

// Splits the run that holds this rank until the rank is settled, and remembers each cut.
pub simd fn settle<T, P: Position, E>(
  items: [T],
  edit order: [P],
  edit cuts: [u64],
  rank: Int,
  before: fn(T, T) -> Bool fails E,
) fails E {
  var from = bits.last_up_to(cuts, rank), to = bits.first_from(cuts, rank + 1)
  while to - from > short_run {
    edit run = order[from..to]
    outcome = if run.size > block_size {
      split_long(items, edit run, sampled_pivot(items, run, before), before)
    } else {
      split_block(items, edit run, before)
    }

    // A split that has nothing to move suggests items that were in order, or that all tie.
    if not outcome.has_moved and is_in_order(items, run, before) {
      bits.add_range(edit cuts, from, to)
      return
    }

    low = from + outcome.ahead
    high = to - outcome.behind
    bits.add(edit cuts, low)
    bits.add(edit cuts, high)
    (from, to) = (if rank < low { from } else { high }, if rank < low { low } else { to })
    if low <= rank < high { return }
  }

  sort_short(items, edit order[from..to], before)
  bits.add_range(edit cuts, from, to)
}

fn is_in_order<T, P: Position, E>(items: [T], run: [P], before: fn(T, T) -> Bool fails E) -> Bool
    fails E {
  for at in 1..run.size {
    if before(items[run[at].index()], items[run[at - 1].index()]) { return false }
  }

  true
}

// Compares every pair, to count the items that are ahead of each. That's more comparisons than an
// insertion sort makes, but no branch depends on them.
pub inline fn sort_short<T, P: Position, E>(
  items: [T],
  edit run: [P],
  before: fn(T, T) -> Bool fails E,
) fails E {
  require run.size <= short_run

  var positions = [P.from_index(0); short_run]
  var ranks: u64 = 0  // Four bits for each item.
  for later in 0..short_run {
    if later == run.size { break }
    positions[later] = run[later]
    item = items[run[later].index()]
    var passed: u64 = 0
    for earlier in reverse 0..later {
      passed = passed *% 16 +% u64(Int(before(item, items[positions[earlier].index()])))
    }

    ranks +%= passed +% (u64.wrap(later - passed.count_ones()) <<% (4 * later))
  }

  var used: u64 = 0
  for at in 0..run.size {
    rank = Int(ranks & 15)
    ranks >>= 4
    used |= bits.bit(rank)
    run[rank] = positions[at]
  }

  // Only a `before` that contradicts itself gives two items one rank. Any order will do then.
  if used != bits.below(run.size) { run.copy_from(positions[..run.size]) }
}

// The sizes of a split's two sides, which are both shorter than its run. Any item that's left
// between them is the pivot, which is settled.
data Split { ahead: Int, behind: Int, has_moved: Bool }

// A run this short isn't checked for balance, since even its worst pivots cost little.
inline fn split_block<T, P: Position, E>(
  items: [T],
  edit run: [P],
  before: fn(T, T) -> Bool fails E,
) -> Split fails E {
  require short_run < run.size <= block_size

  pivot_at = sampled_pivot(items, run, before)
  pivot = run[pivot_at]
  var marks = mark_ahead(items, run, pivot_at, items[pivot.index()], before)
  count = marks.count_ones()
  outcome = Split {
    ahead: count,
    behind: run.size - count - 1,
    has_moved: marks != bits.below(pivot_at),
  }

  var positions = [pivot; block_size]
  positions[..run.size].copy_from(run)
  var ahead = 0, behind = count + 1
  for step in 0..run.size - 1 {
    at = step + Int(step >= pivot_at)
    is_ahead = Int((marks >> at) & 1)
    run[if is_ahead == 1 { ahead } else { behind }] = positions[at]
    ahead += is_ahead
    behind += 1 - is_ahead
  }

  run[count] = pivot
  outcome
}

// Takes linear time, and leaves an eighth or more of the run on each side. `guess` is the index of
// the pivot to try first.
//
// A bad pivot is replaced at once, even if the caller only wants its short side. The long side
// would be left to the next request, and a series of those could take quadratic time.
simd fn split_long<T, P: Position, E>(
  items: [T],
  edit run: [P],
  guess: Int?,
  before: fn(T, T) -> Bool fails E,
) -> Split fails E {
  var marks = List.filled(bits.words_for(run.size), u64(0)), count = 0
  if guess is some(pivot_at) { count = mark_run(items, run, pivot_at, edit marks, before) }
  if not is_balanced(count, run.size) {
    pivot = sure_pivot(items, run.map(position => position.index()), before)
    pivot_at = run.partition_point(position => position.index() < pivot)
    count = mark_run(items, run, pivot_at, edit marks, before)
  }

  // Only a `before` that contradicts itself gets here, as `<` does on floats with a NaN among them.
  // There's no right order to find then, and a cut in the middle still makes good progress.
  if not is_balanced(count, run.size) {
    return Split { ahead: run.size / 2, behind: run.size - run.size / 2, has_moved: true }
  }

  has_moved = bits.first_from(marks, 0) > 0 or bits.last_up_to(marks, run.size - 1) >= count
  if has_moved { move_ahead(edit run, marks, count) }
  Split { ahead: count, behind: run.size - count, has_moved }
}

// Marks the items that a stable sort puts ahead of the one at `pivot_at`, and returns their number.
simd fn mark_run<T, P: Position, E>(
  items: [T],
  run: [P],
  pivot_at: Int,
  edit marks: [u64],
  before: fn(T, T) -> Bool fails E,
) -> Int fails E {
  pivot = items[run[pivot_at].index()]
  var count = 0
  for word in 0..marks.size {
    block = run.chunk_up_to(word, block_size)
    marked = mark_ahead(items, block, pivot_at - block_size * word, pivot, before)
    marks[word] = marked
    count += marked.count_ones()
  }

  count
}

// Does the same for one block of a run. The pivot may be outside it, on either side.
inline fn mark_ahead<T, P: Position, E>(
  items: [T],
  block: [P],
  pivot_at: Int,
  pivot: T,
  before: fn(T, T) -> Bool fails E,
) -> u64 fails E {
  // An earlier item is ahead even if it ties.
  var marks: u64 = 0
  for position in block[..pivot_at.clamp(0, block.size)] {
    marks = marks *% 2 +% u64(Int(not before(pivot, items[position.index()])))
  }

  if pivot_at < block.size { marks *%= 2 }
  for position in block[(pivot_at + 1).clamp(0, block.size)..] {
    marks = marks *% 2 +% u64(Int(before(items[position.index()], pivot)))
  }

  // Shifting each answer in at the bottom is quickest, but leaves them backward.
  marks.reverse_bits() >> (block_size - block.size)
}

// Moves the `count` marked positions to the front, keeping the order within each side.
simd fn move_ahead<P: Position>(edit run: [P], marks: [u64], count: Int) {
  // Each store is of a whole row, so there has to be room for one after the last position.
  var unmarked = List.filled(run.size - count + 8, P.from_index(0))
  var ahead = 0, behind = 0
  for group in 0..run.size / 8 {
    marked = u8.wrap(marks[group >> 3] >> (8 * (group & 7)))
    var row = [P.from_index(0); 8]
    for lane in 0..8 { row[lane] = run[8 * group + lane] }
    pack(row, marked, edit run[ahead..ahead + 8])
    pack(row, ~marked, edit unmarked[behind..behind + 8])
    ahead += marked.count_ones()
    behind += 8 - marked.count_ones()
  }

  for at in run.size / 8 * 8..run.size {
    is_ahead = Int(bits.has(marks, at))
    unmarked[behind] = run[at]
    run[ahead] = run[at]
    ahead += is_ahead
    behind += 1 - is_ahead
  }

  run[count..].copy_from(unmarked[..behind])
}

// For each byte, the numbers of its bits that are set.
const set_lanes: List<[u32; 8]> = List.filled_by(256, byte => {
  var lanes = [u32(0); 8], count = 0
  for lane in 0..8 {
    if ((byte >> lane) & 1) == 1 {
      lanes[count] = u32(lane)
      count += 1
    }
  }

  lanes
})

// Writes a row's marked lanes to the start of `out`, and junk after them, with one vector shuffle.
inline fn pack<P: Position>(row: [P; 8], marked: u8, edit out: [P]) {
  require out.size == 8

  lanes = set_lanes[marked]
  var packed = row
  for lane in 0..8 { packed[lane] = row[Int(lanes[lane] & 7)] }
  for lane in 0..8 { out[lane] = packed[lane] }
}

// Returns the index of an item that's usually near the middle of the run's order.
inline fn sampled_pivot<T, P: Position, E>(
  items: [T],
  run: [P],
  before: fn(T, T) -> Bool fails E,
) -> Int fails E {
  quarter = run.size / 4
  if run.size < 40 {
    return middle_of(items, run, quarter, 2 * quarter, 3 * quarter, before)
  }

  if run.size < 512 { return middle_of_nine(items, run, 0, run.size, before) }
  var picks = [0; 3]
  third = run.size / 3
  for i in 0..3 {
    picks[i] = middle_of_nine(items, run, i * third, third, before)
  }

  middle_of(items, run, picks[0], picks[1], picks[2], before)
}

// One sample comes from each ninth of `from..from + size`, each at a different offset. Evenly
// spaced ones would all hit the same part of a pattern that repeats, such as sorted batches of
// equal size.
fn middle_of_nine<T, P: Position, E>(
  items: [T],
  run: [P],
  from: Int,
  size: Int,
  before: fn(T, T) -> Bool fails E,
) -> Int fails E {
  ninth = size / 9
  var at = [0; 9]
  for i in 0..9 { at[i] = from + i * ninth + i * i * ninth / 81 }
  left = middle_of(items, run, at[0], at[3], at[6], before)
  center = middle_of(items, run, at[1], at[4], at[7], before)
  right = middle_of(items, run, at[2], at[5], at[8], before)
  first = min(left, min(center, right))
  last = max(left, max(center, right))
  middle_of(items, run, first, left + center + right - first - last, last, before)
}

// Returns whichever of three rising indexes has the item that's between the other two.
inline fn middle_of<T, P: Position, E>(
  items: [T],
  run: [P],
  a: Int,
  b: Int,
  c: Int,
  before: fn(T, T) -> Bool fails E,
) -> Int fails E {
  middle_by(a, b, c, (i, j) => before(items[run[i].index()], items[run[j].index()]))
}

// Returns the middle one of three in a stable sort, without a branch.
pub inline fn middle_by<E>(a: Int, b: Int, c: Int, before: fn(Int, Int) -> Bool fails E) -> Int
    fails E {
  b_passes_a = before(b, a)
  c_passes_a = before(c, a)
  c_passes_b = before(c, b)
  b_or_c = if b_passes_a == c_passes_b { b } else { c }
  if b_passes_a == c_passes_a { b_or_c } else { a }
}
