// The rule for ties: of two items that tie, the one at the earlier position goes first.

import ./proofs/ranks { is_valid_order, rank_of }

// Whether the item at position a is ahead of the one at b in a stable sort. No two positions tie,
// so equal items need no special care anywhere else.
pub inline fn precedes<T, E>(items: [T], a: Int, b: Int, before: fn(T, T) -> Bool fails E) -> Bool
    fails E {
  proved require 0 <= a < items.size, 0 <= b < items.size
  claim if succeeds and is_valid_order(items, before) {
    result == (rank_of(items, a, before) < rank_of(items, b, before))
  }

  proof ranks.ranks_compare(items, a, b, before)

  // The earlier item stays ahead unless the later one comes before it, so one comparison is enough.
  before(items[max(a, b)], items[min(a, b)]) != (a < b)
}
