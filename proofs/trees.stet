// Why a search tree sends lower items to lower buckets, whichever dividers it has. None of this is
// compiled.
import ./parts { comes_before }
import ./ranks { is_valid_order, rank_of }

spec fn goes_left<T: Exact>(
  items: [T],
  tree: [Int],
  item: T,
  node: Int,
  before: fn(T, T) -> Bool,
) -> Bool {
  0 <= node < tree.size and 0 <= tree[node] < items.size and before(item, items[tree[node]])
}

// The node that an item has reached, this many levels below the root.
pub spec fn node_after<T: Exact>(
  items: [T],
  tree: [Int],
  item: T,
  levels: Int,
  before: fn(T, T) -> Bool,
) -> Int {
  opaque

  decreases levels

  claim if levels == 0 { result == 1 }
  claim if 0 <= levels <= 8 { 1 << levels <= result < 2 << levels }

  if levels <= 0 { return 1 }
  node = node_after(items, tree, item, levels - 1, before)
  2 * node + Int(not goes_left(items, tree, item, node, before))
}

pub proof fn one_level_down<T: Exact>(
  items: [T],
  tree: [Int],
  item: T,
  levels: Int,
  before: fn(T, T) -> Bool,
) {
  spec node = node_after(items, tree, item, levels, before)

  require 0 <= levels < 8

  claim 0 < node < 256
  claim node_after(items, tree, item, levels + 1, before)
    == 2 * node + Int(not goes_left(items, tree, item, node, before))
}

// Whether the first `count` members have their buckets' numbers.
pub spec fn are_buckets<T: Exact>(
  items: [T],
  tree: [Int],
  members: [Int],
  buckets: [u8],
  count: Int,
  levels: Int,
  before: fn(T, T) -> Bool,
) -> Bool {
  0 <= levels <= 8 and count <= min(members.size, buckets.size) and every at in 0..count {
    0 <= members[at] < items.size
      and buckets[at] + (1 << levels) == node_after(items, tree, items[members[at]], levels, before)
  }
}

// Where two items' paths part, one comes before the divider and the other doesn't.
proof fn left_comes_before<T: Exact>(
  items: [T],
  tree: [Int],
  a: Int,
  b: Int,
  levels: Int,
  before: fn(T, T) -> Bool,
) {
  require is_valid_order(items, before), 0 <= a < items.size, 0 <= b < items.size, 0 <= levels <= 8
  claim if node_after(items, tree, items[a], levels, before)
      < node_after(items, tree, items[b], levels, before) {
    comes_before(items, a, b, before)
  }

  decreases levels

  if levels > 0 {
    left_comes_before(items, tree, a, b, levels - 1, before)
    one_level_down(items, tree, items[a], levels - 1, before)
    one_level_down(items, tree, items[b], levels - 1, before)
    parts.no_gap(
      items,
      a,
      tree.get(node_after(items, tree, items[a], levels - 1, before)) else 0,
      before,
    )
  }
}

pub proof fn buckets_have_ranks<T: Exact>(
  items: [T],
  tree: [Int],
  members: [Int],
  buckets: [u8],
  levels: Int,
  before: fn(T, T) -> Bool,
) {
  require is_valid_order(items, before),
    are_buckets(items, tree, members, buckets, members.size, levels, before)
  claim every i in 0..members.size {
    every j in 0..members.size {
      if buckets[i] < buckets[j] {
        rank_of(items, members[i], before) < rank_of(items, members[j], before)
      }
    }
  } by {
    left_comes_before(items, tree, members[i], members[j], levels, before)
    ranks.ranks_compare(items, members[i], members[j], before)
  }
}
