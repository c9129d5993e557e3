// Splits a listed run around a pivot.
//
// Every split is stable, so each run's positions are rising. That makes ties cheap to break, and
// reads the items in the order that they're stored. A split also makes all of its comparisons
// before it moves anything, so one that fails changes nothing.

import ./bits
import ./partition { is_balanced, sure_pivot }
import ./pivots { sampled_pivot }
import ./positions { Position }
import ./short { short_run }

// A run of up to this many has its comparisons' answers in one word.
pub const block_size = 64

// The sizes of a split's two sides, which are both shorter than its run. Any item that's left
// between them is the pivot, which is settled.
pub data Split { ahead: Int, behind: Int, has_moved: Bool }

// A run this short isn't checked for balance, since even its worst pivots cost little.
pub inline fn split_block<T, P: Position, E>(
  items: [T],
  edit run: [P],
  before: fn(T, T) -> Bool fails E,
) -> Split fails E {
  require short_run < run.size <= block_size

  pivot_at = sampled_pivot(items, run, before)
  pivot = run[pivot_at]
  var marks = mark_ahead(items, run, pivot_at, items[pivot.index()], before)
  count = marks.count_ones()
  outcome = Split {
    ahead: count,
    behind: run.size - count - 1,
    has_moved: marks != bits.below(pivot_at),
  }

  var positions = [pivot; block_size]
  positions[..run.size].copy_from(run)
  var ahead = 0, behind = count + 1
  for step in 0..run.size - 1 {
    at = step + Int(step >= pivot_at)
    is_ahead = Int((marks >> at) & 1)
    run[if is_ahead == 1 { ahead } else { behind }] = positions[at]
    ahead += is_ahead
    behind += 1 - is_ahead
  }

  run[count] = pivot
  outcome
}

// Takes linear time, and leaves an eighth or more of the run on each side. `guess` is the index of
// the pivot to try first.
//
// A bad pivot is replaced at once, even if the caller only wants its short side. The long side
// would be left to the next request, and a series of those could take quadratic time.
pub simd fn split_long<T, P: Position, E>(
  items: [T],
  edit run: [P],
  guess: Int?,
  before: fn(T, T) -> Bool fails E,
) -> Split fails E {
  var marks = List.filled(bits.words_for(run.size), u64(0)), count = 0
  if guess is some(pivot_at) { count = mark_run(items, run, pivot_at, edit marks, before) }
  if not is_balanced(count, run.size) {
    pivot = sure_pivot(items, run.map(position => position.index()), before)
    pivot_at = run.partition_point(position => position.index() < pivot)
    count = mark_run(items, run, pivot_at, edit marks, before)
  }

  // Only a `before` that contradicts itself gets here, as `<` does on floats with a NaN among them.
  // There's no right order to find then, and a cut in the middle still makes good progress.
  if not is_balanced(count, run.size) {
    return Split { ahead: run.size / 2, behind: run.size - run.size / 2, has_moved: true }
  }

  has_moved = bits.first_from(marks, 0) > 0 or bits.last_up_to(marks, run.size - 1) >= count
  if has_moved { move_ahead(edit run, marks, count) }
  Split { ahead: count, behind: run.size - count, has_moved }
}

// Marks the items that a stable sort puts ahead of the one at `pivot_at`, and returns their number.
simd fn mark_run<T, P: Position, E>(
  items: [T],
  run: [P],
  pivot_at: Int,
  edit marks: [u64],
  before: fn(T, T) -> Bool fails E,
) -> Int fails E {
  pivot = items[run[pivot_at].index()]
  var count = 0
  for word in 0..marks.size {
    block = run.chunk_up_to(word, block_size)
    marked = mark_ahead(items, block, pivot_at - block_size * word, pivot, before)
    marks[word] = marked
    count += marked.count_ones()
  }

  count
}

// Does the same for one block of a run. The pivot may be outside it, on either side.
inline fn mark_ahead<T, P: Position, E>(
  items: [T],
  block: [P],
  pivot_at: Int,
  pivot: T,
  before: fn(T, T) -> Bool fails E,
) -> u64 fails E {
  // An earlier item is ahead even if it ties.
  var marks: u64 = 0
  for position in block[..pivot_at.clamp(0, block.size)] {
    marks = marks *% 2 +% u64(Int(not before(pivot, items[position.index()])))
  }

  if pivot_at < block.size { marks *%= 2 }
  for position in block[(pivot_at + 1).clamp(0, block.size)..] {
    marks = marks *% 2 +% u64(Int(before(items[position.index()], pivot)))
  }

  // Shifting each answer in at the bottom is quickest, but leaves them backward.
  marks.reverse_bits() >> (block_size - block.size)
}

// Moves the `count` marked positions to the front, keeping the order within each side.
simd fn move_ahead<P: Position>(edit run: [P], marks: [u64], count: Int) {
  // Each store is of a whole row, so there has to be room for one after the last position.
  var unmarked = List.filled(run.size - count + 8, P.from_index(0))
  var ahead = 0, behind = 0
  for group in 0..run.size / 8 {
    marked = u8.wrap(marks[group >> 3] >> (8 * (group & 7)))
    var row = [P.from_index(0); 8]
    for lane in 0..8 { row[lane] = run[8 * group + lane] }
    pack(row, marked, edit run[ahead..ahead + 8])
    pack(row, ~marked, edit unmarked[behind..behind + 8])
    ahead += marked.count_ones()
    behind += 8 - marked.count_ones()
  }

  for at in run.size / 8 * 8..run.size {
    is_ahead = Int(bits.has(marks, at))
    unmarked[behind] = run[at]
    run[ahead] = run[at]
    ahead += is_ahead
    behind += 1 - is_ahead
  }

  run[count..].copy_from(unmarked[..behind])
}

// For each byte, the numbers of its bits that are set.
const set_lanes: List<[u32; 8]> = List.filled_by(256, byte => {
  var lanes = [u32(0); 8], count = 0
  for lane in 0..8 {
    if ((byte >> lane) & 1) == 1 {
      lanes[count] = u32(lane)
      count += 1
    }
  }

  lanes
})

// Writes a row's marked lanes to the start of `out`, and junk after them, with one vector shuffle.
inline fn pack<P: Position>(row: [P; 8], marked: u8, edit out: [P]) {
  require out.size == 8

  lanes = set_lanes[marked]
  var packed = row
  for lane in 0..8 { packed[lane] = row[Int(lanes[lane] & 7)] }
  for lane in 0..8 { out[lane] = packed[lane] }
}
