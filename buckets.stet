// Divides a long run among many buckets in one pass, for a reader who is going on through it.
//
// Halving it again and again would make as many comparisons. But each halving would fetch the
// items from memory anew, while a bucket's items stay in the cache until they've been sorted.

import ./listed { Listing }
import ./positions { Position }
import ./marked

// With fewer than eight buckets, halving is as quick.
const min_levels = 3

// A bucket's number has to fit in a byte.
const max_levels = 8

// How many times a run is halved.
pub type Levels = Int where 1 <= it <= max_levels

// A bucket should have about 2 to this power of items.
const bucket_bits = 12

const samples_for_each_bucket = 8

// Returns how many halvings a run of this size should have at once, if that's worth doing.
pub fn levels_for(size: Size) -> Levels? {
  levels = min(size.bit_width() - bucket_bits, max_levels)
  if levels >= min_levels { levels } else { none }
}

// Lists a set's `size` members as 2^levels runs. Items that tie share a run, so some may be long
// and others empty, which does no harm beyond the cost of this call.
pub fn list<P: Position, T, E>(
  items: [T],
  members: [u64],
  size: Size,
  levels: Levels,
  before: fn(T, T) -> Bool fails E,
) -> Listing<P> fails E {
  sample = marked.sample_of(members, size, samples_for_each_bucket << levels)
  if sample.is_empty() { return Listing.of(members, size) }

  // A search tree of dividers. The root is at 1, and the children of n are at 2n and 2n + 1.
  var tree = [sample[0]; 1 << max_levels], sorted = Listing(sample)
  for node in 1..1 << levels {
    depth = node.bit_width() - 1
    at = ((2 * (node - (1 << depth)) + 1) * sorted.order.size) >> (depth + 1)
    sorted.settle(items, at, at + 1, before)
    tree[node] = sorted.position(at)
  }

  Listing.of_buckets(members, buckets_of(items, members, size, tree, levels, before))
}

// Eight would be packed into a vector, one by one, which is slower.
const lanes = 7

// Returns the number of each member's bucket.
simd fn buckets_of<T, E>(
  items: [T],
  members: [u64],
  size: Size,
  tree: [Int; 1 << max_levels],
  levels: Levels,
  before: fn(T, T) -> Bool fails E,
) -> List<u8> fails E {
  var dividers = List<read T>()
  for position in tree { dividers.push(items[position]) }
  nodes = dividers[..1 << max_levels]

  // Several members go down the tree together, so that none waits for its own last comparison. A
  // word's last group is filled up with repeats, whose answers are written over.
  var buckets = List.filled(size + lanes, u8(0)), found = 0
  for word in 0..members.size {
    block = items[64 * word..]
    var left = members[word], at = found
    found += left.count_ones()
    while left != 0 {
      last = 63 - left.leading_zeros()
      var group: [read T; lanes] = [block[last]; lanes], path = [1; lanes]
      for lane in 0..lanes {
        index = min(left.trailing_zeros(), last)
        left &= left -% 1
        group[lane] = block[index]
        block.prefetch(index + 128)
      }

      for _ in 0..levels {
        for lane in 0..lanes {
          path[lane] = path[lane] *% 2 +% Int(not before(group[lane], nodes[u8.wrap(path[lane])]))
        }
      }

      for lane in 0..lanes { buckets[at + lane] = u8.wrap(path[lane] -% (1 << levels)) }
      at += lanes
    }
  }

  buckets.truncate(size)
  buckets
}
