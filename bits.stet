// Sets of small numbers, with a bit for each. Bit k of word w stands for the number 64 * w + k.

import ./proofs/sets { count_below, is_member, is_rest, is_within, size_of }
import ./proofs/words { is_set }

pub inline fn words_for(size: Int) -> Int { (size + 63) >> 6 }

// The bit that stands for n in its word.
pub inline fn bit(n: Int) -> u64 {
  claim every k in 0..64 { is_set(result, k) == (k == (n & 63)) }

  u64(1) << (n & 63)
}

// The bits that stand for lower numbers than n in its word.
pub inline fn below(n: Int) -> u64 {
  claim every k in 0..64 { is_set(result, k) == (k < (n & 63)) }

  bit(n) - 1
}

pub inline fn has(set: [u64], n: Int) -> Bool {
  proved require 0 <= n < 64 * set.size
  claim result == is_member(set, n)

  (set[n >> 6] & bit(n)) != 0
}

pub inline fn add(edit set: [u64], n: Int) {
  proved require 0 <= n < 64 * set.size
  claim every k in 0..64 * set.size { is_member(set, k) == (is_member(old set, k) or k == n) }

  set[n >> 6] |= bit(n)
}

// Adds all of `from..to`.
pub inline fn add_range(edit set: [u64], from: Int, to: Int) {
  proved require 0 <= from <= to < 64 * set.size
  claim every k in 0..64 * set.size {
    is_member(set, k) == (is_member(old set, k) or from <= k < to)
  }

  var fresh = ~below(from)
  for word in from >> 6..to >> 6 {
    invariant every k in 0..64 { is_set(fresh, k) == (64 * word + k >= from) }
    invariant every k in 0..64 * set.size {
      is_member(set, k) == (is_member(old set, k) or from <= k < 64 * word)
    }

    set[word] |= fresh
    fresh = u64.max_value()
  }

  set[to >> 6] |= fresh & below(to)
}

// Returns the first member that's n or more. There has to be one.
pub inline fn first_from(set: [u64], n: Int) -> Int {
  proved require n >= 0, any k in n..64 * set.size { is_member(set, k) }
  claim never panics
  claim terminates
  claim n <= result and is_member(set, result) and every k in n..result { not is_member(set, k) }

  var word = n >> 6, members = set[word] & ~below(n)
  while members == 0 {
    invariant n >> 6 <= word < set.size and every k in n..64 * word { not is_member(set, k) }
    invariant every k in 0..64 {
      is_set(members, k) == (is_set(set[word], k) and 64 * word + k >= n)
    }

    decreases set.size - word

    proof sets.word_has_members(set, word)
    word += 1
    members = set[word]
  }

  proof sets.word_has_members(set, word)
  proof words.lowest_bit(members)
  64 * word + members.trailing_zeros()
}

// Returns the last member that's n or less. There has to be one.
pub inline fn last_up_to(set: [u64], n: Int) -> Int {
  proved require n < 64 * set.size, any k in 0..n + 1 { is_member(set, k) }
  claim never panics
  claim terminates
  claim result <= n and is_member(set, result)
  claim every k in result + 1..n + 1 { not is_member(set, k) }

  var word = n >> 6, members = set[word] & (below(n) | bit(n))
  while members == 0 {
    invariant 0 <= word <= n >> 6 and every k in 64 * word + 64..n + 1 { not is_member(set, k) }
    invariant every k in 0..64 {
      is_set(members, k) == (is_set(set[word], k) and 64 * word + k <= n)
    }

    decreases word

    proof sets.word_has_members(set, word)
    word -= 1
    members = set[word]
  }

  proof sets.word_has_members(set, word)
  proof words.highest_bit(members)
  64 * word + 63 - members.leading_zeros()
}

// Those bits of a word that stand for lower numbers than n.
pub inline fn word_below(word: Int, n: Int) -> u64 {
  claim every k in 0..64 { is_set(result, k) == (64 * word + k < n) }

  if word < n >> 6 { u64.max_value() } else if word == n >> 6 { below(n) } else { 0 }
}

// The set of all of `0..size`.
pub fn all_below(size: Size) -> List<u64> {
  claim is_within(result, size) and every n in 0..size { is_member(result, n) }

  var set = List.filled(words_for(size), u64.max_value())
  if size % 64 != 0 { set[size >> 6] = below(size) }
  set
}

pub simd fn count(set: [u64]) -> Size {
  claim result == size_of(set)

  var total = 0
  for word, members in set {
    invariant total == count_below(set, 64 * word)

    proof sets.count_of_word(set, word)
    total += members.count_ones()
  }

  total
}

pub simd fn remove_all(edit set: [u64], others: [u64]) {
  require others.size == set.size
  claim is_rest(set, old set, others)

  for word in 0..set.size { set[word] &= ~others[word] }
}

pub fn without(set: [u64], others: [u64]) -> List<u64> {
  require others.size == set.size
  claim is_rest(result, set, others)

  var rest = copy set
  remove_all(edit rest, others)
  rest
}
