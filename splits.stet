// Splits a listed run around a pivot.
//
// Every split is stable, so each run's positions are rising. That makes ties cheap to break, and
// reads the items in the order that they're stored. A split also makes all of its comparisons
// before it moves anything, so one that fails changes nothing.

import ./balance { is_balanced }
import ./bits
import ./fallback { sure_pivot }
import ./pivots { sampled_pivot }
import ./positions { Position }
import ./proofs/listings { are_items, is_splittable, is_true_cut }
import ./proofs/medians
import ./proofs/moves { is_split, is_split_by, marks_are_ahead, split_place }
import ./proofs/ranks { is_valid_order }
import ./proofs/sets { count_below, is_member, is_within, size_of }
import ./proofs/words { is_inside, is_set, ones_below }
import ./short { short_run }

// A run of up to this many has its comparisons' answers in one word.
pub const block_size = 64

// The sizes of a split's two sides, which are both shorter than its run. Any item that's left
// between them is the pivot, which is settled.
pub data Split { ahead: Int, behind: Int, has_moved: Bool }

// Whether both of a split's cuts have the lower ranks to their left.
pub spec fn is_true_split<T: Exact, P: Position>(
  items: [T],
  run: [P],
  split: Split,
  before: fn(T, T) -> Bool,
) -> Bool {
  is_true_cut(items, run, 0, split.ahead, run.size, before)
    and is_true_cut(items, run, 0, run.size - split.behind, run.size, before)
}

// A run this short isn't checked for balance, since even its worst pivots cost little.
pub inline fn split_block<T, P: Position, E>(
  items: [T],
  edit run: [P],
  before: fn(T, T) -> Bool fails E,
) -> Split fails E {
  require short_run < run.size <= block_size
  proved require is_splittable(run, items.size)
  claim if fails or not result.has_moved { identical(run, old run) }
  claim if succeeds {
    0 <= result.ahead < run.size and 0 <= result.behind < run.size
  }

  claim if succeeds {
    is_split(old run, run, result.ahead, run.size - result.behind)
  }

  claim if succeeds and is_valid_order(items, before) { is_true_split(items, run, result, before) }
  claim never panics
  claim terminates

  pivot_at = sampled_pivot(items, run, before)
  pivot = run[pivot_at]
  var marks = mark_ahead(items, run, pivot_at, items[pivot.index()], before)
  count = marks.count_ones()
  spec set: List<u64> = [marks]
  proof {
    sets.word_has_members(set, 0)
    sets.count_of_word(set, 0)
    moves.counts_grow(set, run.size)
    moves.places_differ(set, run.size, pivot_at)
  }

  prove if is_valid_order(items, before) { marks_are_ahead(items, run, set, pivot_at, before) } by {
    answers_are_ranks(items, run, set, pivot_at, before)
  }

  outcome = Split {
    ahead: count,
    behind: run.size - count - 1,
    has_moved: marks != bits.below(pivot_at),
  }

  proof if not outcome.has_moved {
    sets.count_fills(set, pivot_at)
    sets.count_stays(set, pivot_at, 64)
    moves.is_split_already(run, set)
  }

  var positions = [pivot; block_size]
  positions[..run.size].copy_from(run)
  var ahead = 0, behind = count + 1
  for step in 0..run.size - 1 {
    spec done = step + Int(step > pivot_at)

    invariant ahead == count_below(set, done) and behind == count + 1 + step - ahead
    invariant every i in 0..done {
      i == pivot_at or identical(run[split_place(set, pivot_at, i)], (old run)[i])
    }

    at = step + Int(step >= pivot_at)
    proof {
      sets.count_steps(set, pivot_at)
      sets.count_steps(set, at)
      words.bit_is_tested(marks, at)
    }

    is_ahead = Int((marks >> at) & 1)
    run[if is_ahead == 1 { ahead } else { behind }] = positions[at]
    ahead += is_ahead
    behind += 1 - is_ahead
  }

  run[count] = pivot
  proof moves.marks_make_split(old run, run, set, pivot_at)
  proof moves.split_is_true(items, old run, run, set, pivot_at, pivot_at, before)
  outcome
}

// Takes linear time, and leaves an eighth or more of the run on each side. `guess` is the index of
// the pivot to try first.
//
// A bad pivot is replaced at once, even if the caller only wants its short side. The long side
// would be left to the next request, and a series of those could take quadratic time.
pub simd fn split_long<T, P: Position, E>(
  items: [T],
  edit run: [P],
  guess: Int?,
  before: fn(T, T) -> Bool fails E,
) -> Split fails E {
  require run.size > block_size
  proved require if guess is some(pivot_at) { 0 <= pivot_at < run.size }
  proved require is_splittable(run, items.size)
  claim if fails or not result.has_moved { identical(run, old run) }
  claim if succeeds {
    0 <= result.ahead < run.size and 0 <= result.behind < run.size
  }

  claim if succeeds {
    is_split(old run, run, result.ahead, run.size - result.behind)
  }

  claim if succeeds and is_valid_order(items, before) { is_true_split(items, run, result, before) }
  claim if succeeds { result.ahead + result.behind == run.size }
  claim if succeeds { min(result.ahead, result.behind) >= run.size / 8 }
  claim never panics except ["deep recursion"]
  claim terminates

  var marks = List.filled(bits.words_for(run.size), u64(0)), count = 0, pivot_at = 0
  if guess is some(guessed) {
    pivot_at = guessed
    count = mark_run(items, run, pivot_at, edit marks, before)
  }

  if not is_balanced(count, run.size) {
    pivot_at = central_pivot(items, run, before)
    count = mark_run(items, run, pivot_at, edit marks, before)
    prove if is_valid_order(items, before) { is_balanced(count, run.size) } by {
      moves.marks_count_ranks(items, run, marks, pivot_at, before)
    }
  }

  // Only a `before` that contradicts itself gets here, as `<` does on floats with a NaN among them.
  // There's no right order to find then, and a cut in the middle still makes good progress.
  if not is_balanced(count, run.size) {
    proof listings.stays_as_it_was(run, 0, run.size)
    return Split { ahead: run.size / 2, behind: run.size - run.size / 2, has_moved: true }
  }

  prove is_member(marks, sets.members_of(marks)[0])
  has_moved = bits.first_from(marks, 0) > 0 or bits.last_up_to(marks, run.size - 1) >= count
  proof if not has_moved { moves.is_split_already(run, marks) }
  if has_moved { move_ahead(edit run, marks, count) }
  proof moves.marks_make_split(old run, run, marks, -1)
  proof moves.split_is_true(items, old run, run, marks, pivot_at, -1, before)
  Split { ahead: count, behind: run.size - count, has_moved }
}

// Returns the index of the run's median of medians.
fn central_pivot<T, P: Position, E>(items: [T], run: [P], before: fn(T, T) -> Bool fails E) -> Int
    fails E {
  require run.size > block_size
  proved require is_splittable(run, items.size)
  claim if succeeds { 0 <= result < run.size }
  claim if succeeds and is_valid_order(items, before) {
    medians.is_central(items, moves.indexes_of(run), run[result].index(), before)
  }

  claim never panics except ["deep recursion"]
  claim terminates

  positions = run.map(position => position.index())
  prove positions == moves.indexes_of(run)
  pivot = sure_pivot(items, positions, before)
  run.partition_point(position => position.index() < pivot)
}

// Marks the items that a stable sort puts ahead of the one at `pivot_at`, and returns their number.
simd fn mark_run<T, P: Position, E>(
  items: [T],
  run: [P],
  pivot_at: Int,
  edit marks: [u64],
  before: fn(T, T) -> Bool fails E,
) -> Int fails E {
  require 0 <= pivot_at < run.size, marks.size == bits.words_for(run.size)
  proved require is_splittable(run, items.size)
  claim if succeeds {
    is_within(marks, run.size) and result == size_of(marks) and not is_member(marks, pivot_at)
  }

  claim if succeeds and is_valid_order(items, before) {
    marks_are_ahead(items, run, marks, pivot_at, before)
  }

  claim never panics
  claim terminates

  pivot = items[run[pivot_at].index()]
  var count = 0
  for word in 0..marks.size {
    invariant count == count_below(marks, 64 * word)
    invariant every at in 0..64 * word {
      if is_member(marks, at) { at < run.size and at != pivot_at }
    }

    invariant every at in 0..64 * word {
      is_member(marks, at) == is_ahead_at(items, run, at, pivot_at, pivot, before)
    }

    block = run.chunk_up_to(word, block_size)
    marked = mark_ahead(items, block, pivot_at - block_size * word, pivot, before)
    spec was = marks
    marks[word] = marked
    proof {
      sets.word_is_replaced(was, marks, word)
      sets.count_of_word(marks, word)
    }

    count += marked.count_ones()
  }

  proof if is_valid_order(items, before) { answers_are_ranks(items, run, marks, pivot_at, before) }
  count
}

// Does the same for one block of a run. The pivot may be outside it, on either side.
inline fn mark_ahead<T, P: Position, E>(
  items: [T],
  block: [P],
  pivot_at: Int,
  pivot: T,
  before: fn(T, T) -> Bool fails E,
) -> u64 fails E {
  require 0 < block.size <= block_size
  proved require are_items(block, 0, block.size, items.size)
  claim if succeeds {
    is_inside(result, block.size) and not is_set(result, pivot_at)
  }

  claim if succeeds {
    every at in 0..64 {
      is_set(result, at) == is_ahead_at(items, block, at, pivot_at, pivot, before)
    }
  }

  // An earlier item is ahead even if it ties.
  var marks: u64 = 0
  for at, position in block[..pivot_at.clamp(0, block.size)] {
    invariant is_inside(marks, at)
    invariant are_shifted_in(items, block, marks, at, pivot_at, pivot, before)

    marks = shifted_in(marks, not before(pivot, items[position.index()]))
  }

  if pivot_at < block.size { marks = shifted_in(marks, false) }
  later = (pivot_at + 1).clamp(0, block.size)
  for at, position in block[later..] {
    invariant is_inside(marks, later + at) and not is_set(marks, later + at - 1 - pivot_at)
    invariant are_shifted_in(items, block, marks, later + at, pivot_at, pivot, before)

    marks = shifted_in(marks, before(items[position.index()], pivot))
  }

  // Shifting each answer in at the bottom is quickest, but leaves them backward.
  proof words.low_bits_reversed(marks, block.size)
  marks.reverse_bits() >> (block_size - block.size)
}

inline fn shifted_in(marks: u64, answer: Bool) -> u64 {
  claim every k in 0..64 {
    is_set(result, k) == if k == 0 { answer } else { is_set(marks, k - 1) }
  }

  marks *% 2 +% u64(Int(answer))
}

// What `before` says about whether `run[at]` is ahead of the pivot.
spec fn is_ahead_at<T: Exact, P: Position>(
  items: [T],
  run: [P],
  at: Int,
  pivot_at: Int,
  pivot: T,
  before: fn(T, T) -> Bool,
) -> Bool {
  if not (0 <= at < run.size and 0 <= run[at].index() < items.size) { return false }
  item = items[run[at].index()]
  if at < pivot_at { not before(pivot, item) } else { at > pivot_at and before(item, pivot) }
}

// Whether `marks` has the first `count` answers, backward.
spec fn are_shifted_in<T: Exact, P: Position>(
  items: [T],
  block: [P],
  marks: u64,
  count: Int,
  pivot_at: Int,
  pivot: T,
  before: fn(T, T) -> Bool,
) -> Bool {
  every k in 0..64 {
    is_set(marks, k) == is_ahead_at(items, block, count - 1 - k, pivot_at, pivot, before)
  }
}

// In an ascending run, breaking ties by index is breaking them by position.
proof fn answers_are_ranks<T: Exact, P: Position>(
  items: [T],
  run: [P],
  marks: [u64],
  pivot_at: Int,
  before: fn(T, T) -> Bool,
) {
  require is_valid_order(items, before), is_splittable(run, items.size), 0 <= pivot_at < run.size
  require every at in 0..run.size {
    is_member(marks, at)
      == is_ahead_at(items, run, at, pivot_at, items[run[pivot_at].index()], before)
  }

  claim marks_are_ahead(items, run, marks, pivot_at, before)

  pivot = run[pivot_at].index()
  prove every at in 0..run.size {
    is_member(marks, at)
      == (ranks.rank_of(items, run[at].index(), before) < ranks.rank_of(items, pivot, before))
  } by {
    ranks.ranks_compare(items, run[at].index(), pivot, before)
  }
}

// Moves the `count` marked positions to the front, keeping the order within each side.
simd fn move_ahead<P: Position>(edit run: [P], marks: [u64], count: Int) {
  require 0 <= count <= run.size
  proved require is_within(marks, run.size), count == size_of(marks)
  claim is_split_by(old run, run, marks, -1)
  claim never panics
  claim terminates

  proof moves.counts_grow(marks, run.size)

  // Each store is of a whole row, so there has to be room for one after the last position.
  var unmarked = List.filled(run.size - count + 8, P.from_index(0))
  var ahead = 0, behind = 0
  for group in 0..run.size / 8 {
    invariant ahead == count_below(marks, 8 * group) and behind == 8 * group - ahead
    invariant has_moved_up_to(old run, run, unmarked, marks, 8 * group)

    marked = u8.wrap(marks[group >> 3] >> (8 * (group & 7)))
    var row = [P.from_index(0); 8]
    for lane in 0..8 { row[lane] = run[8 * group + lane] }
    proof sets.byte_of_set(marks, group, marked)
    spec was = run
    spec was_unmarked = unmarked
    pack(row, marked, edit run[ahead..ahead + 8])
    pack(row, ~marked, edit unmarked[behind..behind + 8])
    prove every lane in 0..8 {
      if is_set(marked, lane) {
        run[ahead + ones_below(marked, lane)].index() == row[lane].index()
      } else {
        unmarked[behind + lane - ones_below(marked, lane)].index() == row[lane].index()
      }
    }

    ahead += marked.count_ones()
    behind += 8 - marked.count_ones()
  }

  for at in run.size / 8 * 8..run.size {
    invariant ahead == count_below(marks, at) and behind == at - ahead
    invariant has_moved_up_to(old run, run, unmarked, marks, at)

    proof sets.count_steps(marks, at)
    is_ahead = Int(bits.has(marks, at))
    unmarked[behind] = run[at]
    run[ahead] = run[at]
    ahead += is_ahead
    behind += 1 - is_ahead
  }

  run[count..].copy_from(unmarked[..behind])
}

// Whether the first `done` positions are in their places, in `run` or `unmarked`, and the others
// haven't been touched.
spec fn has_moved_up_to<P: Position>(
  was: [P],
  run: [P],
  unmarked: [P],
  marks: [u64],
  done: Int,
) -> Bool {
  0 <= done <= was.size == run.size
    and (every at in done..run.size { run[at].index() == was[at].index() })
    and every at in 0..done {
      if is_member(marks, at) {
        run[count_below(marks, at)].index() == was[at].index()
      } else {
        at - count_below(marks, at) < unmarked.size
          and unmarked[at - count_below(marks, at)].index() == was[at].index()
      }
    }
}

// For each byte, the numbers of its bits that are set.
const set_lanes: List<[u32; 8]> = List.filled_by(256, byte => {
  var lanes = [u32(0); 8], count = 0
  for lane in 0..8 {
    if ((byte >> lane) & 1) == 1 {
      lanes[count] = u32(lane)
      count += 1
    }
  }

  lanes
})

proof fn table_lists_lanes(byte: u8) {
  claim every lane in 0..8 {
    if is_set(byte, lane) {
      0 <= ones_below(byte, lane) < 8 and set_lanes[byte][ones_below(byte, lane)] == lane
    }
  } by {
    cases lane
  }
}

// Writes a row's marked lanes to the start of `out`, and junk after them, with one vector shuffle.
inline fn pack<P: Position>(row: [P; 8], marked: u8, edit out: [P]) {
  require out.size == 8
  claim every lane in 0..8 {
    if is_set(marked, lane) {
      0 <= ones_below(marked, lane) < 8
        and out[ones_below(marked, lane)].index() == row[lane].index()
    }
  }

  proof table_lists_lanes(marked)
  lanes = set_lanes[marked]
  var packed = row
  for lane in 0..8 { packed[lane] = row[Int(lanes[lane] & 7)] }
  for lane in 0..8 { out[lane] = packed[lane] }
}
