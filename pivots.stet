// Guesses a pivot for a listed run from a few samples. A bad guess only costs time.

import ./positions { Position }
import ./proofs/listings { are_items }

// Returns the index of an item that's usually near the middle of the run's order.
pub inline fn sampled_pivot<T, P: Position, E>(
  items: [T],
  run: [P],
  before: fn(T, T) -> Bool fails E,
) -> Int fails E {
  require run.size > 0
  proved require are_items(run, 0, run.size, items.size)
  claim never panics
  claim terminates
  claim if succeeds { 0 <= result < run.size }

  quarter = run.size / 4
  if run.size < 40 {
    return middle_of(items, run, quarter, 2 * quarter, 3 * quarter, before)
  }

  if run.size < 512 { return middle_of_nine(items, run, 0, run.size, before) }
  var picks = [0; 3]
  third = run.size / 3
  for i in 0..3 {
    picks[i] = middle_of_nine(items, run, i * third, third, before)
  }

  middle_of(items, run, picks[0], picks[1], picks[2], before)
}

// Returns an index from each ninth of `from..from + size`, each at a different offset. Evenly
// spaced ones would all hit the same part of a pattern that repeats, such as sorted batches of
// equal size.
pub inline fn nine_places(from: Size, size: Size) -> [Int; 9] {
  proved require size > 0
  claim every place in result { from <= place < from + size }

  ninth = size / 9
  var places = [0; 9]
  for i in 0..9 { places[i] = from + i * ninth + i * i * ninth / 81 }
  places
}

// Returns the index of the middle one of three middles, from nine samples in `from..from + size`.
fn middle_of_nine<T, P: Position, E>(
  items: [T],
  run: [P],
  from: Int,
  size: Int,
  before: fn(T, T) -> Bool fails E,
) -> Int fails E {
  require 0 <= from < from + size <= run.size
  proved require are_items(run, 0, run.size, items.size)
  claim never panics
  claim terminates
  claim if succeeds { 0 <= result < run.size }

  at = nine_places(from, size)
  left = middle_of(items, run, at[0], at[3], at[6], before)
  center = middle_of(items, run, at[1], at[4], at[7], before)
  right = middle_of(items, run, at[2], at[5], at[8], before)
  first = min(left, min(center, right))
  last = max(left, max(center, right))
  middle_of(items, run, first, left + center + right - first - last, last, before)
}

// Returns whichever of three rising indexes has the item that's between the other two.
inline fn middle_of<T, P: Position, E>(
  items: [T],
  run: [P],
  a: Int,
  b: Int,
  c: Int,
  before: fn(T, T) -> Bool fails E,
) -> Int fails E {
  require 0 <= a < run.size, 0 <= b < run.size, 0 <= c < run.size
  proved require are_items(run, 0, run.size, items.size)
  claim if succeeds { 0 <= result < run.size }

  middle_by(a, b, c, (i, j) => before(items[run[i].index()], items[run[j].index()]))
}

// Returns the middle one of three in a stable sort, without a branch.
pub inline fn middle_by<E>(a: Int, b: Int, c: Int, before: fn(Int, Int) -> Bool fails E) -> Int
    fails E {
  b_passes_a = before(b, a)
  c_passes_a = before(c, a)
  c_passes_b = before(c, b)
  b_or_c = if b_passes_a == c_passes_b { b } else { c }
  if b_passes_a == c_passes_a { b_or_c } else { a }
}
