// Tests neighboring items together, and returns the answers as the bits of a word. In a `simd fn`,
// a test of plain numbers becomes a few vector instructions.

import ./bits

// Returns those of `members` whose items pass, where bit k stands for `items[64 * word + k]`. No
// other item is tested.
pub inline fn passing<T, E>(
  items: [T],
  word: Int,
  members: u64,
  passes: fn(T) -> Bool fails E,
) -> u64 fails E {
  block = items[64 * word..]
  if block.size < 64 { return passing_singly(block, members, passes) }

  // Callers go through the words in order. This covers items of any size well enough.
  for step in 0..8 { block.prefetch(256 + 8 * step) }

  // Where the test isn't vectorized, a constant saves looking at each bit.
  if members == u64.max_value() {
    passing_in_block(block, u64.max_value(), passes)
  } else {
    passing_in_block(block, members, passes)
  }
}

inline fn passing_in_block<T, E>(block: [T], members: u64, passes: fn(T) -> Bool fails E) -> u64
    fails E {
  require block.size >= 64

  var found: u64 = 0
  for row in 0..64 / lanes {
    start = lanes * row
    found |= passing_in_row(block, start, members, passes)
  }

  found
}

// Wider rows take more instructions, to gather their answers into one word.
pub const lanes = 16

inline fn passing_in_row<T, E>(
  block: [T],
  start: Int,
  members: u64,
  passes: fn(T) -> Bool fails E,
) -> u64 fails E {
  row = block[start..start + lanes]
  wanted = members >> start
  var found: u64 = 0
  for lane in 0..lanes {
    found |= if (wanted & bits.bit(lane)) != 0 and passes(row[lane]) { bits.bit(lane) } else { 0 }
  }

  found <<% start
}

// Does the same for a row that starts at `row[0]`, and is quicker if there are few members.
pub inline fn passing_singly<T, E>(row: [T], members: u64, passes: fn(T) -> Bool fails E) -> u64
    fails E {
  var found: u64 = 0, left = members
  while left != 0 {
    lane = left.trailing_zeros()
    found |= u64(Int(passes(row[lane]))) << lane
    left &= left - 1
  }

  found
}

// Does the same as `passing`, for a short list, where a last word that isn't full matters. Its rows
// overlap, so that no loop's length depends on the list's.
pub inline fn passing_in_short<T, E>(
  items: [T],
  word: Int,
  members: u64,
  passes: fn(T) -> Bool fails E,
) -> u64 fails E {
  require items.size >= lanes

  if items.size >= 64 {
    overlap = max(0, 64 * word + 64 - items.size) & 63
    return passing_in_block(items[64 * word - overlap..], members <<% overlap, passes) >> overlap
  }

  var found: u64 = 0
  for row in 0..64 / lanes {
    start = lanes * row
    found |= passing_in_row(
      items,
      min(start, items.size - lanes),
      members & ~bits.below(start),
      passes,
    )
  }

  found
}
