// Tests neighboring items together, and returns the answers as the bits of a word. In a `simd fn`,
// a test of plain numbers becomes a few vector instructions.

import ./bits
import ./proofs/words { is_inside, is_part, is_set }

// Returns those of `members` whose items pass, where bit k stands for `items[64 * word + k]`. No
// other item is tested.
pub inline fn passing<T, E>(
  items: [T],
  word: Int,
  members: u64,
  passes: fn(T) -> Bool fails E,
) -> u64 fails E {
  proved require 0 <= 64 * word <= items.size, is_inside(members, items.size - 64 * word)
  claim never panics
  claim terminates
  claim if succeeds { is_part(result, members) }
  claim if succeeds {
    are_answers(result, items, 64 * word, members, 0, 64, passes)
  }

  block = items[64 * word..]
  if block.size < 64 { return passing_singly(block, members, passes) }

  // Callers go through the words in order. This covers items of any size well enough.
  for step in 0..8 { block.prefetch(256 + 8 * step) }

  // Where the test isn't vectorized, a constant saves looking at each bit.
  if members == u64.max_value() {
    passing_in_block(block, u64.max_value(), passes)
  } else {
    passing_in_block(block, members, passes)
  }
}

inline fn passing_in_block<T, E>(block: [T], members: u64, passes: fn(T) -> Bool fails E) -> u64
    fails E {
  require block.size >= 64
  claim if succeeds { is_part(result, members) }
  claim if succeeds { are_answers(result, block, 0, members, 0, 64, passes) }

  var found: u64 = 0
  for row in 0..64 / lanes {
    invariant is_part(found, members)
    invariant are_answers(found, block, 0, members, 0, lanes * row, passes)

    start = lanes * row
    found |= passing_in_row(block, start, members, passes)
  }

  found
}

// Wider rows take more instructions, to gather their answers into one word.
pub const lanes = 16

inline fn passing_in_row<T, E>(
  block: [T],
  start: Int,
  members: u64,
  passes: fn(T) -> Bool fails E,
) -> u64 fails E {
  proved require 0 <= start <= 64 - lanes, start + lanes <= block.size
  claim if succeeds { is_part(result, members) }
  claim if succeeds {
    are_answers(result, block, 0, members, start, start + lanes, passes)
  }

  row = block[start..start + lanes]
  wanted = members >> start
  proof words.shifted_down(members, start)
  var found: u64 = 0
  for lane in 0..lanes {
    invariant is_part(found, wanted)
    invariant are_answers(found, block, start, wanted, 0, lane, passes)

    proof words.bit_is_tested(wanted, lane)
    found |= if (wanted & bits.bit(lane)) != 0 and passes(row[lane]) { bits.bit(lane) } else { 0 }
  }

  proof words.shifted_up(found, start)
  found <<% start
}

// Does the same for a row that starts at `row[0]`, and is quicker if there are few members.
pub inline fn passing_singly<T, E>(row: [T], members: u64, passes: fn(T) -> Bool fails E) -> u64
    fails E {
  proved require is_inside(members, row.size)
  claim never panics
  claim terminates
  claim if succeeds { is_part(result, members) }
  claim if succeeds { are_answers(result, row, 0, members, 0, 64, passes) }

  var found: u64 = 0, left = members
  while left != 0 {
    invariant is_part(found, members) and is_part(left, members)
    invariant are_answers(found, row, 0, members & ~left, 0, 64, passes)

    decreases left

    proof words.lowest_bit(left)
    lane = left.trailing_zeros()
    does_pass = passes(row[lane])
    proof words.one_bit(does_pass, lane)
    found |= u64(Int(does_pass)) << lane
    left &= left -% 1
  }

  found
}

// Does the same as `passing`, for a short list, where a last word that isn't full matters. Its rows
// overlap, so that no loop's length depends on the list's.
pub inline fn passing_in_short<T, E>(
  items: [T],
  word: Int,
  members: u64,
  passes: fn(T) -> Bool fails E,
) -> u64 fails E {
  require items.size >= lanes
  proved require 0 <= 64 * word < items.size, is_inside(members, items.size - 64 * word)
  claim never panics
  claim terminates
  claim if succeeds { is_part(result, members) }
  claim if succeeds {
    are_answers(result, items, 64 * word, members, 0, 64, passes)
  }

  if items.size >= 64 {
    overlap = max(0, 64 * word + 64 - items.size) & 63
    passed = passing_in_block(items[64 * word - overlap..], members <<% overlap, passes)
    proof words.shifted_up(members, overlap)
    proof words.shifted_down(passed, overlap)
    return passed >> overlap
  }

  var found: u64 = 0
  for row in 0..64 / lanes {
    invariant is_part(found, members)
    invariant are_answers(found, items, 0, members, 0, lanes * row, passes)

    start = lanes * row
    found |= passing_in_row(
      items,
      min(start, items.size - lanes),
      members & ~bits.below(start),
      passes,
    )
  }

  found
}

// Whether `found` has just those of `members` in `from..to` whose items pass, where bit k stands
// for `items[first + k]`.
pub spec fn are_answers<T: Exact>(
  found: u64,
  items: [T],
  first: Int,
  members: u64,
  from: Int,
  to: Int,
  passes: fn(T) -> Bool,
) -> Bool {
  every k in 0..64 {
    is_set(found, k)
      == (from <= k < to
        and is_set(members, k)
        and 0 <= first + k < items.size
        and passes(items[first + k]))
  }
}
