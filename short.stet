// Sorts a run that's too short to be worth splitting.

import ./bits
import ./positions { Position }

// A run of up to this many is quicker to sort than to split.
pub const short_run = 12

// Compares every pair, to count the items that are ahead of each. That's more comparisons than an
// insertion sort makes, but no branch depends on them.
pub inline fn sort_short<T, P: Position, E>(
  items: [T],
  edit run: [P],
  before: fn(T, T) -> Bool fails E,
) fails E {
  require run.size <= short_run

  var positions = [P.from_index(0); short_run]
  var ranks: u64 = 0  // Four bits for each item.
  for later in 0..short_run {
    if later == run.size { break }
    positions[later] = run[later]
    item = items[run[later].index()]
    var passed: u64 = 0
    for earlier in reverse 0..later {
      passed = passed *% 16 +% u64(Int(before(item, items[positions[earlier].index()])))
    }

    ranks +%= passed +% (u64.wrap(later - passed.count_ones()) <<% (4 * later))
  }

  var used: u64 = 0
  for at in 0..run.size {
    rank = Int(ranks & 15)
    ranks >>= 4
    used |= bits.bit(rank)
    run[rank] = positions[at]
  }

  // Only a `before` that contradicts itself gives two items one rank. Any order will do then.
  if used != bits.below(run.size) { run.copy_from(positions[..run.size]) }
}
