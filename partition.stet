// The steps of a quickselect. The items never move. Each step rearranges a run of their positions.

// A run of up to this many is quicker to sort than to split.
pub const short_run = 8

// From this many on, a better pivot is worth sampling nine items instead of three.
const long_run = 64

// Whether the item at position a is ahead of the one at b in a stable sort. No two positions tie,
// so equal items need no special care anywhere else.
inline fn precedes<T, E>(items: [T], a: Int, b: Int, before: fn(T, T) -> Bool fails E) -> Bool
    fails E {
  // The earlier item stays ahead unless the later one comes before it, so one comparison is enough.
  before(items[max(a, b)], items[min(a, b)]) != (a < b)
}

// An insertion sort.
pub fn sort_short<T, E>(items: [T], edit run: [Int], before: fn(T, T) -> Bool fails E) fails E {
  for next in 1..run.size {
    var at = next
    while at > 0 and precedes(items, run[at], run[at - 1], before) {
      run.swap(at - 1, at)
      at -= 1
    }
  }
}

// Chooses a pivot and returns the index where it belongs, with all that precede it to its left and
// the rest to its right.
pub fn split<T, E>(items: [T], edit run: [Int], before: fn(T, T) -> Bool fails E) -> Int fails E {
  require run.size > short_run

  split_around(items, edit run, sampled_pivot(items, run, before), before)
}

// Splits a run as `split` does, around the item at the index `pivot_at`.
fn split_around<T, E>(
  items: [T],
  edit run: [Int],
  pivot_at: Int,
  before: fn(T, T) -> Bool fails E,
) -> Int fails E {
  require 0 <= pivot_at < run.size

  last = run.size - 1
  pivot = run[pivot_at]
  run.swap(pivot_at, last)
  var ahead = 0
  for at in 0..last {
    // Swapping every time avoids a branch that the processor would mispredict half of the time.
    is_ahead = precedes(items, run[at], pivot, before)
    run.swap(ahead, at)
    ahead += Int(is_ahead)
  }

  run.swap(ahead, last)
  ahead
}

// Returns the index of an item that's usually near the middle of the run's order.
fn sampled_pivot<T, E>(items: [T], run: [Int], before: fn(T, T) -> Bool fails E) -> Int fails E {
  require run.size > short_run

  if run.size < long_run {
    quarter = run.size / 4
    return middle_of(items, run, quarter, 2 * quarter, 3 * quarter, before)
  }

  step = run.size / 10
  left = middle_of(items, run, step, 4 * step, 7 * step, before)
  center = middle_of(items, run, 2 * step, 5 * step, 8 * step, before)
  right = middle_of(items, run, 3 * step, 6 * step, 9 * step, before)
  middle_of(items, run, left, center, right, before)
}

// Returns whichever of three indexes has the item that's between the other two.
fn middle_of<T, E>(
  items: [T],
  run: [Int],
  a: Int,
  b: Int,
  c: Int,
  before: fn(T, T) -> Bool fails E,
) -> Int fails E {
  a_precedes_b = precedes(items, run[a], run[b], before)
  if a_precedes_b != precedes(items, run[a], run[c], before) { return a }
  if a_precedes_b == precedes(items, run[b], run[c], before) { b } else { c }
}
