// Divides a long run among many buckets in one pass, for a reader who is going on through it.
//
// Halving it again and again would make as many comparisons. But each halving would fetch the
// items from memory anew, while a bucket's items stay in the cache until they've been sorted.

import ./listed { Listing }
import ./positions { Position }
import ./marked
import ./proofs/ranks { is_valid_order, rank_of }
import ./proofs/sets { count_below, is_left, is_member, is_within, members_of, size_of }
import ./proofs/tallies
import ./proofs/trees { node_after }
import ./proofs/words { is_part }

// With fewer than eight buckets, halving is as quick.
const min_levels = 3

// A bucket's number has to fit in a byte.
const max_levels = 8

// How many times a run is halved.
pub type Levels = Int where 1 <= it <= max_levels

// A bucket should have about 2 to this power of items.
const bucket_bits = 12

const samples_for_each_bucket = 8

// Returns how many halvings a run of this size should have at once, if that's worth doing.
pub fn levels_for(size: Size) -> Levels? {
  levels = min(size.bit_width() - bucket_bits, max_levels)
  if levels >= min_levels { levels } else { none }
}

// Lists a set's `size` members as 2^levels runs. Items that tie share a run, so some may be long
// and others empty, which does no harm beyond the cost of this call.
pub fn list<P: Position, T, E>(
  items: [T],
  members: [u64],
  size: Size,
  levels: Levels,
  before: fn(T, T) -> Bool fails E,
) -> Listing<P> fails E {
  proved require is_within(members, items.size), size == size_of(members)
  proved require 64 * members.size - 1 <= P.max_index()
  claim if succeeds {
    result.is_well_formed(items.size) and result.is_order_of(members)
  }

  claim if succeeds and is_valid_order(items, before) { result.agrees(items, before) }
  claim never panics except ["deep recursion"]
  claim terminates

  proof sets.members_rise(members)
  sample = marked.sample_of(members, size, samples_for_each_bucket << levels)
  if sample.is_empty() { return Listing.of(members, size) }

  // A search tree of dividers. The root is at 1, and the children of n are at 2n and 2n + 1.
  var tree = [sample[0]; 1 << max_levels], sorted = Listing(sample)
  for node in 1..1 << levels {
    invariant sorted.is_well_formed(items.size) and sorted.order.size > 0
    invariant every position in tree { 0 <= position < items.size }

    depth = node.bit_width() - 1
    at = ((2 * (node - (1 << depth)) + 1) * sorted.order.size) >> (depth + 1)
    sorted.settle(items, at, at + 1, before)
    tree[node] = sorted.position(at)
  }

  numbers = buckets_of(items, members, size, tree, levels, before)
  listing = Listing<P>.of_buckets(members, numbers)
  proof tallies.buckets_are_runs(listing.order, listing.cuts, members, numbers)
  proof if is_valid_order(items, before) {
    trees.buckets_have_ranks(items, tree, members_of(members), numbers, levels, before)
    tallies.bucket_cuts_are_true(
      items,
      listing.order,
      listing.cuts,
      members_of(members),
      numbers,
      before,
    )
  }

  listing
}

// Eight would be packed into a vector, one by one, which is slower.
const lanes = 7

// Returns the number of each member's bucket.
simd fn buckets_of<T, E>(
  items: [T],
  members: [u64],
  size: Size,
  tree: [Int; 1 << max_levels],
  levels: Levels,
  before: fn(T, T) -> Bool fails E,
) -> List<u8> fails E {
  proved require is_within(members, items.size), size == size_of(members)
  proved require every position in tree { 0 <= position < items.size }
  claim if succeeds { result.size == size }
  claim if succeeds {
    trees.are_buckets(items, tree, members_of(members), result, size, levels, before)
  }

  claim never panics
  claim terminates

  var dividers = List<read T>()
  for node, position in tree {
    invariant dividers.size == node
      and every n in 0..node { identical(dividers[n], items[tree[n]]) }

    dividers.push(items[position])
  }

  nodes = dividers[..1 << max_levels]

  // Several members go down the tree together, so that none waits for its own last comparison. A
  // word's last group is filled up with repeats, whose answers are written over.
  var buckets = List.filled(size + lanes, u8(0)), found = 0
  for word in 0..members.size {
    invariant found == count_below(members, 64 * word) and found <= size
    invariant trees.are_buckets(items, tree, members_of(members), buckets, found, levels, before)

    proof sets.word_starts(members, word)
    proof sets.word_is_inside(members, word, items.size)
    block = items[64 * word..]
    var left = members[word], at = found
    found += left.count_ones()
    while at < found {
      invariant at >= 0 and is_part(left, members[word])
      invariant if left == 0 { at >= found } else { is_left(members, word, left, at) }
      invariant trees.are_buckets(
        items,
        tree,
        members_of(members),
        buckets,
        min(at, found),
        levels,
        before,
      )
      decreases found - at

      proof words.highest_bit(left)
      spec whole = left
      last = 63 - left.leading_zeros()
      var group: [read T; lanes] = [block[last]; lanes], path = [1; lanes]
      for lane in 0..lanes {
        invariant is_part(left, whole)
        invariant if left == 0 {
          at + lane >= found
        } else {
          is_left(members, word, left, at + lane)
        }

        invariant every i in 0..min(lane, found - at) {
          0 <= members_of(members)[at + i] < items.size
            and identical(group[i], items[members_of(members)[at + i]])
        }

        proof if left != 0 {
          words.lowest_bit(left)
          sets.next_member(members, word, left, at + lane)
        }

        index = min(left.trailing_zeros(), last)
        left &= left -% 1
        group[lane] = block[index]
        block.prefetch(index + 128)
      }

      for level in 0..levels {
        invariant every i in 0..lanes {
          path[i] == node_after(items, tree, group[i], level, before)
        }

        for lane in 0..lanes {
          invariant every i in 0..lanes {
            path[i] == node_after(items, tree, group[i], level + Int(i < lane), before)
          }

          proof trees.one_level_down(items, tree, group[lane], level, before)
          path[lane] = path[lane] *% 2 +% Int(not before(group[lane], nodes[u8.wrap(path[lane])]))
        }
      }

      for lane in 0..lanes {
        invariant trees.are_buckets(
          items,
          tree,
          members_of(members),
          buckets,
          min(at + lane, found),
          levels,
          before,
        )

        buckets[at + lane] = u8.wrap(path[lane] -% (1 << levels))
      }

      at += lanes
    }
  }

  buckets.truncate(size)
  buckets
}
