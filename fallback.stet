// The fallback for a bad pivot: the median of medians, and the plain quickselect that it needs. The
// items never move. Each step rearranges a run of their positions.
//
// It can't use the quickselect in listed.stet, nor that one's pivots or short sort. Those need each
// run's positions to be rising, so that an index breaks a tie. Here positions are swapped in place,
// so every comparison goes through `precedes`.

import ./balance { is_balanced }
import ./pivots { nine_places }
import ./proofs/cuts { are_positions, is_cut, is_in_place, is_rising }
import ./proofs/medians { is_central, starts_with_medians }
import ./proofs/ranks { is_valid_order, rank_of }
import ./stable { precedes }

// A run of up to this many gets an insertion sort, and isn't split.
const max_for_insertion = 8

// From this many on, a better pivot is worth sampling nine items instead of three.
const min_for_nine_samples = 64

// Returns one of these positions, whose item has about three tenths or more of the others on
// each side of it in a stable sort, whatever the input. It takes linear time.
pub fn sure_pivot<T, E>(
  items: [T],
  take positions: List<Int>,
  before: fn(T, T) -> Bool fails E,
) -> Int fails E {
  require positions.size > max_for_insertion
  proved require are_positions(positions, items.size)
  claim never panics except ["deep recursion"]
  claim terminates
  claim if succeeds { positions.has(result) }
  claim if succeeds and is_valid_order(items, before) {
    is_central(items, positions, result, before)
  }

  var run = positions
  pivot_at = median_of_medians(items, edit run, before)
  run[pivot_at]
}

fn insertion_sort<T, E>(items: [T], edit run: [Int], before: fn(T, T) -> Bool fails E) fails E {
  proved require are_positions(run, items.size)
  claim is_permutation(run, old run)
  claim if succeeds and is_valid_order(items, before) { is_rising(items, run, before) }

  for next in 1..run.size {
    // The part of the run ahead of `next` is in order.
    invariant if is_valid_order(items, before) {
      every j in 0..min(next, run.size) {
        every i in 0..j {
          rank_of(items, run[i], before) < rank_of(items, run[j], before)
        }
      }
    }

    var at = next
    while at > 0 and precedes(items, run[at], run[at - 1], before) {
      invariant are_positions(run, items.size)
      invariant if is_valid_order(items, before) {
        every j in 0..next + 1 {
          every i in 0..j {
            j == at or rank_of(items, run[i], before) < rank_of(items, run[j], before)
          }
        }
      }

      run.swap(at - 1, at)
      at -= 1
    }
  }
}

// Chooses a pivot and returns the index where it belongs, with all that precede it to its left and
// the rest to its right. It takes linear time, and leaves an eighth or more of the run on each
// side.
fn split<T, E>(items: [T], edit run: [Int], before: fn(T, T) -> Bool fails E) -> Int fails E {
  require run.size > max_for_insertion
  proved require are_positions(run, items.size)
  claim is_permutation(run, old run)
  claim if succeeds { 0 <= result < run.size }
  claim if succeeds { min(result, run.size - 1 - result) >= run.size / 8 }
  claim if succeeds and is_valid_order(items, before) { is_in_place(items, run, result, before) }
  decreases (run.size, 1)

  guess = split_around(items, edit run, guess_pivot(items, run, before), before)
  if is_balanced(guess, run.size) { return guess }

  // allow(deep-input): each level of this recursion has a fifth of the items of the last.
  pivot_at = median_of_medians(items, edit run, before)
  sure = split_around(items, edit run, pivot_at, before)

  // The median of medians never splits badly under a valid order.
  prove if is_valid_order(items, before) { is_balanced(sure, run.size) } by {
    medians.counts_around(items, run, sure, before)
  }

  if is_balanced(sure, run.size) { return sure }

  // Only a `before` that contradicts itself gets here, as `<` does on floats with a NaN among them.
  // There's no right order to find then, and a cut in the middle still makes good progress.
  run.size / 2
}

// Splits a run as `split` does, around the item at the index `pivot_at`.
fn split_around<T, E>(
  items: [T],
  edit run: [Int],
  pivot_at: Int,
  before: fn(T, T) -> Bool fails E,
) -> Int fails E {
  require 0 <= pivot_at < run.size
  proved require are_positions(run, items.size)
  claim is_permutation(run, old run)
  claim if succeeds {
    0 <= result < run.size and run[result] == (old run)[pivot_at]
  }

  claim if succeeds and is_valid_order(items, before) { is_in_place(items, run, result, before) }

  last = run.size - 1
  pivot = run[pivot_at]
  run.swap(pivot_at, last)
  var ahead = 0
  for at in 0..last {
    invariant are_positions(run, items.size) and run[last] == pivot and ahead <= at
    invariant if is_valid_order(items, before) {
      (every i in 0..ahead {
        rank_of(items, run[i], before) < rank_of(items, pivot, before)
      })
        and every i in ahead..at {
          rank_of(items, pivot, before) < rank_of(items, run[i], before)
        }
    }

    // Swapping every time avoids a branch that the processor would mispredict half of the time.
    is_ahead = precedes(items, run[at], pivot, before)
    run.swap(ahead, at)
    ahead += Int(is_ahead)
  }

  run.swap(ahead, last)
  ahead
}

// Returns the index of the pivot that `split` tries first, from three samples or nine.
fn guess_pivot<T, E>(items: [T], run: [Int], before: fn(T, T) -> Bool fails E) -> Int fails E {
  require run.size > max_for_insertion
  proved require are_positions(run, items.size)
  claim if succeeds { 0 <= result < run.size }

  if run.size < min_for_nine_samples {
    quarter = run.size / 4
    return median_of_three(items, run, quarter, 2 * quarter, 3 * quarter, before)
  }

  at = nine_places(0, run.size)
  left = median_of_three(items, run, at[0], at[3], at[6], before)
  center = median_of_three(items, run, at[1], at[4], at[7], before)
  right = median_of_three(items, run, at[2], at[5], at[8], before)
  median_of_three(items, run, left, center, right, before)
}

// Returns whichever of three indexes, in any order, has the item that's between the other two. It
// skips the third comparison if it can.
fn median_of_three<T, E>(
  items: [T],
  run: [Int],
  a: Int,
  b: Int,
  c: Int,
  before: fn(T, T) -> Bool fails E,
) -> Int fails E {
  require 0 <= a < run.size, 0 <= b < run.size, 0 <= c < run.size
  proved require are_positions(run, items.size)

  a_precedes_b = precedes(items, run[a], run[b], before)
  if a_precedes_b != precedes(items, run[a], run[c], before) { return a }
  if a_precedes_b == precedes(items, run[b], run[c], before) { b } else { c }
}

// Returns the index of an item that has about three tenths or more of the run on each side of it,
// whatever the input. It's the median of the medians of groups of five.
fn median_of_medians<T, E>(items: [T], edit run: [Int], before: fn(T, T) -> Bool fails E) -> Int
    fails E {
  require run.size > max_for_insertion
  proved require are_positions(run, items.size)
  claim is_permutation(run, old run)
  claim if succeeds { 0 <= result < run.size }
  claim if succeeds and is_valid_order(items, before) {
    is_central(items, run, run[result], before)
  }

  decreases (run.size, 0)

  groups = run.size / 5
  for group in 0..groups {
    invariant are_positions(run, items.size) and is_permutation(run, old run)
    invariant if is_valid_order(items, before) {
      every rank in 0..items.size { starts_with_medians(items, run, group, rank, before) }
    }

    start = 5 * group
    spec was = run
    insertion_sort(items, edit run[start..start + 5], before)
    proof cuts.reordering_keeps_positions(was, run, start, start + 5, items.size)
    prove if is_valid_order(items, before) {
      every rank in 0..items.size {
        starts_with_medians(items, run.swapped(group, start + 2), group + 1, rank, before)
      }
    } by {
      prove every rank in 0..items.size {
        starts_with_medians(items, run.swapped(group, start + 2), group + 1, rank, before)
      } by {
        medians.one_more_median(items, was, run, group, rank, before)
      }
    }

    run.swap(group, start + 2)
  }

  spec grouped = run
  select(items, edit run[..groups], groups / 2, before)
  proof if is_valid_order(items, before) {
    ranks.rank_in_range(items, run[groups / 2], before)
    medians.middle_median_is_central(items, grouped, run, before)
  }

  groups / 2
}

// Moves the item that belongs at this index to it. The splits aren't remembered, since they're
// only of a sample.
fn select<T, E>(items: [T], edit sample: [Int], wanted: Int, before: fn(T, T) -> Bool fails E)
    fails E {
  require 0 <= wanted < sample.size
  proved require are_positions(sample, items.size)
  claim is_permutation(sample, old sample)
  claim if succeeds and is_valid_order(items, before) { is_in_place(items, sample, wanted, before) }
  decreases (sample.size, 2)

  var from = 0, to = sample.size
  while to - from > max_for_insertion {
    invariant 0 <= from <= wanted < to <= sample.size
    invariant are_positions(sample, items.size) and is_permutation(sample, old sample)
    invariant if is_valid_order(items, before) {
      is_cut(items, sample, from, before) and is_cut(items, sample, to, before)
    }

    spec was = sample
    pivot = from + split(items, edit sample[from..to], before)
    proof cuts.cuts_combine(items, was, sample, from, to, before)
    if pivot == wanted { return }
    if pivot < wanted { from = pivot + 1 } else { to = pivot }
  }

  spec unsorted = sample
  insertion_sort(items, edit sample[from..to], before)
  proof cuts.sorted_run_is_all_cuts(items, sample[from..to], before)
  proof cuts.cuts_combine(items, unsorted, sample, from, to, before)
}
