// Tests neighboring items together, and returns the answers as the bits of a word. In a `simd fn`,
// a test of plain numbers becomes a few vector instructions.

import ./bits

// Returns those of `members` whose items pass, where bit k stands for `items[64 * word + k]`. No
// other item is tested.
pub inline fn passing<T, E>(
  items: [T],
  word: Int,
  members: u64,
  passes: fn(T) -> Bool fails E,
) -> u64 fails E {
  block = items[64 * word..]
  if block.size < 64 { return passing_singly(block, members, passes) }

  // Callers go through the words in order. This covers items of any size well enough.
  for step in 0..8 { block.prefetch(256 + 8 * step) }

  // Where the test isn't vectorized, a constant saves looking at each bit.
  if members == u64.max_value() {
    passing_in_row<T, E, 64>(block, u64.max_value(), passes)
  } else {
    passing_in_row<T, E, 64>(block, members, passes)
  }
}

inline fn passing_in_row<T, E, lanes>(row: [T], members: u64, passes: fn(T) -> Bool fails E) -> u64
    fails E {
  require row.size >= lanes

  var found: u64 = 0
  for lane in 0..lanes {
    found |= if (members & bits.bit(lane)) != 0 and passes(row[lane]) { bits.bit(lane) } else { 0 }
  }

  found
}

// Does the same for a row that starts at `row[0]`, and is quicker if there are few members.
pub inline fn passing_singly<T, E>(row: [T], members: u64, passes: fn(T) -> Bool fails E) -> u64
    fails E {
  var found: u64 = 0, left = members
  while left != 0 {
    lane = left.trailing_zeros()
    found |= u64(Int(passes(row[lane]))) << lane
    left &= left - 1
  }

  found
}
