// Splits a run that's still a large part of all the items. Such a run is a set with a bit for each
// position, so splitting it is one pass straight through the items, and moves nothing.

import ./bits
import ./blocks
import ./ends { End }
import ./listed { Listing }
import ./proofs/parts { are_least_ties, are_nested, are_lower_parts }
import ./proofs/ranks { is_valid_order, rank_of }
import ./proofs/sets { is_member, is_subset, is_within, size_of }
import ./proofs/ties { are_ties }
import ./proofs/words { is_inside, is_part, is_set }

// With fewer samples than this, a pivot can't be aimed.
const min_samples = 16

// A piece that's cut off an end is about this fraction of its run, even if only one item is wanted.
// That adds little to the pass, and often saves the reader another.
const end_share = 64

// A search for ties starts from the least of about this many members.
const samples_for_ties = 64

// Returns the positions of one or two pivots, lower first, that probably leave this rank of the run
// in a small piece (Floyd and Rivest, 1975). It returns none of them if the run is too short.
pub fn pivots_around<T, E>(
  items: [T],
  members: [u64],
  size: Int,
  rank: Int,
  before: fn(T, T) -> Bool fails E,
) -> List<Int> fails E {
  require 0 <= rank < size
  proved require is_within(members, items.size), size <= items.size
  claim if succeeds {
    every pivot in result { 0 <= pivot < items.size }
  }

  claim never panics except ["deep recursion"]
  claim terminates

  // A sample of about size^0.6 balances its own cost against that of sorting the piece.
  sample = sample_of(members, size, 1 << ((3 * size.bit_width() + 2) / 5))
  if sample.size < min_samples { return [] }

  // The rank's place in the sample is seldom off by more than two standard deviations.
  expected = Int(i128(rank) * sample.size / size)
  margin = 2 + Int(4 * i128(expected) * (sample.size - expected) / sample.size).isqrt()
  low = min(expected, sample.size - sample.size / end_share) - margin
  high = max(expected, sample.size / end_share) + margin

  // A second pivot isn't worth its comparisons if the piece would still be large.
  is_narrow = high - low <= sample.size / 4
  places: List<Int> = if is_narrow { [low, high] } else { [(sample.size / 2).clamp(low, high)] }
  var sorted = Listing(sample), pivots = List<Int>()
  for at in places {
    invariant sorted.is_well_formed(items.size)
      and every pivot in pivots { 0 <= pivot < items.size }

    if 0 < at < sorted.order.size {
      sorted.settle(items, at, at + 1, before)
      pivots.push(sorted.position(at))
    }
  }

  pivots
}

// Returns about `count` of a set's `size` members, rising. The gaps between them are uneven, so
// that they don't all hit the same part of a pattern that repeats.
pub fn sample_of(members: [u64], size: Int, count: Int) -> List<Int> {
  require count > 0
  claim every j in 0..result.size {
    is_member(members, result[j]) and every i in 0..j { result[i] < result[j] }
  }

  claim never panics
  claim terminates

  stride = max(1, size / count)
  var sample = List.filled(64 * members.size / stride + 1, 0), found = 0
  for step in 0..64 * members.size / stride {
    invariant found <= step
    invariant every j in 0..found {
      is_member(members, sample[j])
        and sample[j] < step * stride
        and every i in 0..j { sample[i] < sample[j] }
    }

    // Multiples of the golden ratio are spread evenly, and never repeat.
    position = step * stride + Int((u64(step) *% 0x9e37_79b9_7f4a_7c15).mul_high(u64(stride)))
    sample[found] = position
    found += Int(bits.has(members, position))
  }

  sample.truncate(found)
  sample
}

// For each pivot, returns the members that a stable sort puts ahead of it and of all later pivots.
pub simd fn pieces_ahead<T, E>(
  items: [T],
  members: [u64],
  pivots: [Int],
  before: fn(T, T) -> Bool fails E,
) -> List<List<u64>> fails E {
  proved require is_within(members, items.size), every pivot in pivots { 0 <= pivot < items.size }
  claim if succeeds { are_nested(result, members) }
  claim if succeeds and is_valid_order(items, before) {
    are_lower_parts(items, result, members, before)
  }

  claim never panics
  claim terminates

  var pieces = List.filled_by(pivots.size, _ => List.filled(members.size, u64(0)))
  for word in 0..members.size {
    invariant pieces.size == pivots.size and every piece in pieces { piece.size == members.size }
    invariant every at in 0..pivots.size {
      every done in 0..word {
        is_part(pieces[at][done], parts.around(pieces, members, at)[done])
      }
    }

    invariant if is_valid_order(items, before) {
      every at in 0..pivots.size {
        every done in 0..word {
          parts.are_ahead(
            items,
            done,
            pieces[at][done],
            parts.around(pieces, members, at)[done],
            pivots[at],
            before,
          )
        }
      }
    }

    proof sets.word_is_inside(members, word, items.size)
    var ahead = members[word]
    for at in reverse 0..pivots.size {
      invariant pieces.size == pivots.size and every piece in pieces { piece.size == members.size }
      invariant ahead == parts.around(pieces, members, at - 1)[word]
        and is_part(ahead, members[word])
      invariant every each in 0..pivots.size {
        every done in 0..word + Int(each >= at) {
          is_part(pieces[each][done], parts.around(pieces, members, each)[done])
        }
      }

      invariant if is_valid_order(items, before) {
        every each in 0..pivots.size {
          every done in 0..word + Int(each >= at) {
            parts.are_ahead(
              items,
              done,
              pieces[each][done],
              parts.around(pieces, members, each)[done],
              pivots[each],
              before,
            )
          }
        }
      }

      ahead = ahead_in_word(items, word, ahead, pivots[at], before)
      pieces[at][word] = ahead
    }
  }

  prove every at in 0..pivots.size { is_subset(pieces[at], parts.around(pieces, members, at)) } by {
    sets.parts_make_subset(pieces[at], parts.around(pieces, members, at))
  }

  prove every at in 0..pivots.size {
    if is_valid_order(items, before) {
      parts.is_lower_part(items, pieces[at], parts.around(pieces, members, at), before)
    }
  } by {
    parts.words_make_lower_part(
      items,
      pieces[at],
      parts.around(pieces, members, at),
      pivots[at],
      before,
    )
  }

  pieces
}

inline fn ahead_in_word<T, E>(
  items: [T],
  word: Int,
  members: u64,
  pivot_at: Int,
  before: fn(T, T) -> Bool fails E,
) -> u64 fails E {
  proved require 0 <= pivot_at < items.size
  proved require 0 <= 64 * word <= items.size, is_inside(members, items.size - 64 * word)
  claim if succeeds { is_part(result, members) }
  claim if succeeds and is_valid_order(items, before) {
    parts.are_ahead(items, word, result, members, pivot_at, before)
  }

  pivot = items[pivot_at]
  earlier = members & bits.word_below(word, pivot_at)
  later = members & ~bits.word_below(word, pivot_at + 1)

  // An earlier item is ahead even if it ties.
  var after: u64 = 0, ahead: u64 = 0
  if earlier != 0 {
    after = blocks.passing(items, word, earlier, item => before(pivot, item))
  }

  if later != 0 {
    ahead = blocks.passing(items, word, later, item => before(item, pivot))
  }

  prove every k in 0..64 {
    is_set(after, k)
      == (is_set(earlier, k) and parts.comes_before(items, pivot_at, 64 * word + k, before))
  }

  prove every k in 0..64 {
    is_set(ahead, k)
      == (is_set(later, k) and parts.comes_before(items, 64 * word + k, pivot_at, before))
  }

  proof ranks.all_compare(items, pivot_at, before)
  ahead | (earlier ^ after)
}

// Returns the members that tie for an end. There has to be a member.
pub inline fn ties_for<T, E>(
  items: [T],
  end: End,
  members: [u64],
  size: Int,
  before: fn(T, T) -> Bool fails E,
) -> List<u64> fails E {
  proved require is_within(members, items.size), size == size_of(members), size > 0
  claim if succeeds { is_subset(result, members) and size_of(result) > 0 }
  claim if succeeds and is_valid_order(items, before) {
    are_ties(items, end, result, members, before)
  }

  match end {
    :least => least_ties(items, members, size, before)
    :greatest => least_ties(items, members, size, (a, b) => before(b, a))
  }
}

simd fn least_ties<T, E>(
  items: [T],
  members: [u64],
  size: Int,
  before: fn(T, T) -> Bool fails E,
) -> List<u64> fails E {
  proved require is_within(members, items.size), size == size_of(members), size > 0
  claim if succeeds { is_subset(result, members) and size_of(result) > 0 }
  claim if succeeds and is_valid_order(items, before) {
    are_least_ties(items, result, members, before)
  }

  claim never panics
  claim terminates

  // Starting from the least of a sample, even falling items seldom give a new least.
  prove is_member(members, sets.members_of(members)[0])
  var least = bits.first_from(members, 0)
  for position in sample_of(members, size, samples_for_ties) {
    invariant is_member(members, least)

    if before(items[position], items[least]) { least = position }
  }

  var ties = List.filled(members.size, u64(0)), stale_words = 0
  for word in 0..members.size {
    invariant is_member(members, least) and 0 <= stale_words <= word
    invariant every done in 0..word { is_part(ties[done], members[done]) }
    invariant if is_valid_order(items, before) {
      every done in 0..word {
        parts.tie_with(
          items,
          done,
          if done < stale_words { 0 } else { ties[done] },
          members[done],
          least,
          before,
        )
      }
    }

    proof sets.word_is_inside(members, word, items.size)
    proof sets.word_has_members(members, word)
    (lowest, close) = ties_in_word(items, word, members[word], least, before)
    if lowest is some(position) {
      prove every done in 0..word {
        if is_valid_order(items, before) {
          parts.tie_with(items, done, 0, members[done], position, before)
        }
      } by {
        sets.word_is_inside(members, done, items.size)
        parts.ties_go_stale(
          items,
          done,
          if done < stale_words { 0 } else { ties[done] },
          members[done],
          least,
          position,
          before,
        )
      }

      least = position
      stale_words = word
    }

    ties[word] = close
  }

  ties[..stale_words].fill(0)
  proof sets.parts_make_subset(ties, members)
  spec found = ties

  // It's there already, unless `before` contradicts itself.
  bits.add(edit ties, least)
  proof sets.member_is_listed(ties, least)
  proof if is_valid_order(items, before) {
    parts.words_make_ties(items, found, ties, members, least, before)
  }

  ties
}

// Returns the position of the least of a word's members, if it comes before the one at `least`, and
// the members that tie with the lesser of those two.
inline fn ties_in_word<T, E>(
  items: [T],
  word: Int,
  members: u64,
  least: Int,
  before: fn(T, T) -> Bool fails E,
) -> (Int?, u64) fails E {
  proved require 0 <= least < items.size
  proved require 0 <= 64 * word <= items.size, is_inside(members, items.size - 64 * word)
  claim if succeeds { is_part(result.1, members) }
  claim if succeeds and result.0 is some(position) { is_set(members, position - 64 * word) }
  claim if succeeds and is_valid_order(items, before) {
    parts.tie_with(items, word, result.1, members, result.0 else least, before)
      and (result.0 is none or parts.comes_before(items, result.0 else least, least, before))
  }

  bound = items[least]
  close = members ^ blocks.passing(items, word, members, item => before(bound, item))
  block = items[64 * word..]
  lesser = blocks.passing_singly(block, close, item => before(item, bound))
  proof parts.never_both_ways(items, least, before)
  if lesser == 0 { return (none, close) }

  lowest = least_in(items, word, lesser, before)
  proof parts.no_gap(items, lowest, least, before)
  proof parts.never_both_ways(items, lowest, before)
  new_bound = items[lowest]
  (lowest, lesser ^ blocks.passing_singly(block, lesser, item => before(new_bound, item)))
}

// Returns the position of the least of a word's members.
fn least_in<T, E>(items: [T], word: Int, members: u64, before: fn(T, T) -> Bool fails E) -> Int
    fails E {
  require members != 0
  proved require 0 <= 64 * word <= items.size, is_inside(members, items.size - 64 * word)
  claim if succeeds { is_set(members, result - 64 * word) }
  claim if succeeds and is_valid_order(items, before) {
    every k in 0..64 {
      not (is_set(members, k) and parts.comes_before(items, 64 * word + k, result, before))
    }
  }

  claim never panics
  claim terminates

  proof words.lowest_bit(members)
  var least = 64 * word + members.trailing_zeros(), left = members & (members -% 1)
  proof parts.never_both_ways(items, least, before)
  while left != 0 {
    invariant is_set(members, least - 64 * word) and is_part(left, members)
    invariant if is_valid_order(items, before) {
      every k in 0..64 {
        not (is_set(members & ~left, k) and parts.comes_before(items, 64 * word + k, least, before))
      }
    }

    decreases left

    position = 64 * word + left.trailing_zeros()
    proof words.lowest_bit(left)
    proof parts.no_gap(items, position, least, before)
    proof parts.never_both_ways(items, position, before)
    proof parts.never_both_ways(items, least, before)
    proof parts.gap_widens(items, position, least, before)
    if before(items[position], items[least]) { least = position }
    left &= left -% 1
  }

  least
}
