// Splits a run that's still a large part of all the items. Such a run is a set with a bit for each
// position, so splitting it is one pass straight through the items, and moves nothing.

import ./bits
import ./blocks
import ./listed { Listing }

// With fewer samples than this, a pivot can't be aimed.
const min_samples = 16

// A piece that's cut off an end is about this fraction of its run, even if only one item is wanted.
// That adds little to the pass, and often saves the reader another.
const end_share = 64

// Returns the positions of one or two pivots, lower first, that probably leave this rank of the run
// in a small piece (Floyd and Rivest, 1975). It returns none of them if the run is too short.
pub fn pivots_around<T, E>(
  items: [T],
  members: [u64],
  size: Int,
  rank: Int,
  before: fn(T, T) -> Bool fails E,
) -> List<Int> fails E {
  // A sample of about size^0.6 balances its own cost against that of sorting the piece.
  sample = sample_of(members, size, 1 << ((3 * size.bit_width() + 2) / 5))
  if sample.size < min_samples { return [] }

  // The rank's place in the sample is seldom off by more than two standard deviations.
  expected = Int(i128(rank) * sample.size / size)
  margin = 2 + (4 * expected * (sample.size - expected) / sample.size).isqrt()
  low = min(expected, sample.size - sample.size / end_share) - margin
  high = max(expected, sample.size / end_share) + margin

  // A second pivot isn't worth its comparisons if the piece would still be large.
  is_narrow = high - low <= sample.size / 4
  places: List<Int> = if is_narrow { [low, high] } else { [(sample.size / 2).clamp(low, high)] }
  var sorted = Listing(sample), pivots = List<Int>()
  for at in places {
    if 0 < at < sorted.order.size {
      sorted.settle(items, at, at + 1, before)
      pivots.push(sorted.position(at))
    }
  }

  pivots
}

// Returns about `count` of a set's `size` members, rising. The gaps between them are uneven, so
// that they don't all hit the same part of a pattern that repeats.
pub fn sample_of(members: [u64], size: Int, count: Int) -> List<Int> {
  stride = max(1, size / count)
  var sample = List.filled(64 * members.size / stride + 1, 0), found = 0
  for step in 0..64 * members.size / stride {
    // Multiples of the golden ratio are spread evenly, and never repeat.
    position = step * stride + Int((u64(step) *% 0x9e37_79b9_7f4a_7c15).mul_high(u64(stride)))
    sample[found] = position
    found += Int(bits.has(members, position))
  }

  sample.truncate(found)
  sample
}

// For each pivot, returns the members that a stable sort puts ahead of it and of all later pivots.
pub simd fn pieces_ahead<T, E>(
  items: [T],
  members: [u64],
  pivots: [Int],
  before: fn(T, T) -> Bool fails E,
) -> List<List<u64>> fails E {
  var pieces = List.filled_by(pivots.size, _ => List.filled(members.size, u64(0)))
  for word in 0..members.size {
    var ahead = members[word]
    for at in reverse 0..pivots.size {
      ahead = ahead_in_word(items, word, ahead, pivots[at], before)
      pieces[at][word] = ahead
    }
  }

  pieces
}

inline fn ahead_in_word<T, E>(
  items: [T],
  word: Int,
  members: u64,
  pivot_at: Int,
  before: fn(T, T) -> Bool fails E,
) -> u64 fails E {
  pivot = items[pivot_at]
  earlier = members & bits.word_below(word, pivot_at)
  later = members & ~bits.word_below(word, pivot_at + 1)

  // An earlier item is ahead even if it ties.
  var ahead: u64 = 0
  if earlier != 0 {
    ahead = earlier ^ blocks.passing(items, word, earlier, item => before(pivot, item))
  }

  if later != 0 {
    ahead |= blocks.passing(items, word, later, item => before(item, pivot))
  }

  ahead
}

// Returns the members that tie for least. There has to be a member.
pub simd fn least_ties<T, E>(
  items: [T],
  members: [u64],
  size: Int,
  before: fn(T, T) -> Bool fails E,
) -> List<u64> fails E {
  // Starting from the least of a sample, even falling items seldom give a new least.
  var least = bits.first_from(members, 0)
  for position in sample_of(members, size, end_share) {
    if before(items[position], items[least]) { least = position }
  }

  var ties = List.filled(members.size, u64(0)), stale_words = 0
  for word in 0..members.size {
    bound = items[least]
    var close =
      members[word] ^ blocks.passing(items, word, members[word], item => before(bound, item))
    block = items[64 * word..]
    lesser = blocks.passing_singly(block, close, item => before(item, bound))
    if lesser != 0 {
      least = 64 * word + least_in(block, lesser, before)
      close = lesser ^ blocks.passing_singly(block, lesser, item => before(items[least], item))
      stale_words = word
    }

    ties[word] = close
  }

  ties[..stale_words].fill(0)

  // It's there already, unless `before` contradicts itself.
  bits.add(edit ties, least)
  ties
}

fn least_in<T, E>(block: [T], members: u64, before: fn(T, T) -> Bool fails E) -> Int fails E {
  var least = members.trailing_zeros(), left = members & (members - 1)
  while left != 0 {
    if before(block[left.trailing_zeros()], block[least]) { least = left.trailing_zeros() }
    left &= left - 1
  }

  least
}
