// What a set of bits stands for, for the claims. None of this is compiled.
import ./words { is_set, lowest_bit, ones_below, ones_left, ones_step }

pub spec fn is_member(set: [u64], n: Int) -> Bool {
  opaque

  claim if result { 0 <= n < 64 * set.size }

  0 <= n < 64 * set.size and is_set(set[n / 64], n % 64)
}

// Whether the set has just enough words for `0..size`, and no member outside that.
pub spec fn is_within(set: [u64], size: Int) -> Bool {
  set.size == (size + 63) / 64 and is_below(set, size)
}

pub spec fn is_below(set: [u64], size: Int) -> Bool {
  every n in size..64 * set.size { not is_member(set, n) }
}

pub spec fn is_subset(part: [u64], set: [u64]) -> Bool {
  part.size == set.size and every n in 0..64 * part.size {
    if is_member(part, n) { is_member(set, n) }
  }
}

// Whether `rest` has the members of `set` that aren't in `part`, and no others.
pub spec fn is_rest(rest: [u64], set: [u64], part: [u64]) -> Bool {
  rest.size == set.size and every n in 0..64 * set.size {
    is_member(rest, n) == (is_member(set, n) and not is_member(part, n))
  }
}

pub spec fn difference(set: [u64], part: [u64]) -> [u64] {
  opaque

  require part.size == set.size

  claim is_rest(result, set, part)

  range_list(0, set.size).map(word => set[word] & ~part[word])
}

// How many members are less than n.
pub spec fn count_below(set: [u64], n: Int) -> Int {
  opaque

  decreases n

  claim 0 <= result <= max(n, 0)

  if n <= 0 { 0 } else { count_below(set, n - 1) + Int(is_member(set, n - 1)) }
}

pub spec fn size_of(set: [u64]) -> Int { count_below(set, 64 * set.size) }

spec fn members_below(set: [u64], n: Int) -> [Int] {
  decreases n

  claim result.size == count_below(set, n)
  claim every i in 0..result.size {
    result[i] < n and is_member(set, result[i]) and count_below(set, result[i]) == i
  }

  if n <= 0 { return [] }
  if is_member(set, n - 1) {
    members_below(set, n - 1) + [n - 1]
  } else {
    members_below(set, n - 1)
  }
}

// The members, rising.
pub spec fn members_of(set: [u64]) -> [Int] {
  opaque

  claim result.size == size_of(set)
  claim every i in 0..result.size {
    is_member(set, result[i]) and count_below(set, result[i]) == i
  }

  members_below(set, 64 * set.size)
}

pub proof fn count_steps(set: [u64], n: Int) {
  require n >= 0
  claim count_below(set, n + 1) == count_below(set, n) + Int(is_member(set, n))

  unfold count_below(set, n + 1)
}

pub proof fn count_grows(set: [u64], low: Int, high: Int) {
  require 0 <= low <= high
  claim 0 <= count_below(set, high) - count_below(set, low) <= high - low
  claim if low < high and is_member(set, low) { count_below(set, low) < count_below(set, high) }
  claim if low < high and not is_member(set, low) {
    count_below(set, high) - count_below(set, low) < high - low
  }

  decreases high - low

  if low < high {
    count_grows(set, low + 1, high)
    count_steps(set, low)
  }
}

pub proof fn count_stays(set: [u64], low: Int, high: Int) {
  require 0 <= low <= high, every n in low..high { not is_member(set, n) }
  claim count_below(set, high) == count_below(set, low)
  decreases high - low

  if low < high {
    count_stays(set, low + 1, high)
    count_steps(set, low)
  }
}

pub proof fn count_fills(set: [u64], high: Int) {
  require 0 <= high, every n in 0..high { is_member(set, n) }
  claim count_below(set, high) == high
  decreases high

  if high > 0 {
    count_fills(set, high - 1)
    count_steps(set, high - 1)
  }
}

pub proof fn member_is_listed(set: [u64], n: Int) {
  require is_member(set, n)
  claim count_below(set, n) < size_of(set) and members_of(set)[count_below(set, n)] == n

  count_grows(set, n, 64 * set.size)
  other = members_of(set)[count_below(set, n)]
  count_grows(set, min(n, other), max(n, other))
}

pub proof fn members_rise(set: [u64]) {
  spec members = members_of(set)
  claim every j in 0..members.size {
    every i in 0..j { members[i] < members[j] }
  } by {
    if members[j] <= members[i] { count_grows(set, members[j], members[i]) }
  }
}

pub proof fn size_is_within(set: [u64], size: Int) {
  require 0 <= size <= 64 * set.size, is_below(set, size)
  claim size_of(set) == count_below(set, size) <= size

  count_stays(set, size, 64 * set.size)
}

proof fn counts_add_up(rest: [u64], set: [u64], part: [u64], n: Int) {
  require is_subset(part, set), is_rest(rest, set, part)
  claim count_below(part, n) + count_below(rest, n) == count_below(set, n)
  decreases n

  if n > 0 {
    counts_add_up(rest, set, part, n - 1)
    count_steps(rest, n - 1)
    count_steps(set, n - 1)
    count_steps(part, n - 1)
  }
}

pub proof fn sizes_add_up(rest: [u64], set: [u64], part: [u64]) {
  require is_subset(part, set), is_rest(rest, set, part)
  claim size_of(part) + size_of(rest) == size_of(set)

  counts_add_up(rest, set, part, 64 * set.size)
}

// The rest of this file ties sets to their words.

pub proof fn word_has_members(set: [u64], word: Int) {
  require 0 <= word < set.size
  claim every k in 0..64 { is_set(set[word], k) == is_member(set, 64 * word + k) }
  claim every n in 64 * word..64 * word + 64 {
    is_member(set, n) == is_set(set[word], n - 64 * word)
  }
}

pub proof fn word_is_inside(set: [u64], word: Int, size: Int) {
  require 0 <= word < set.size, is_within(set, size)
  claim words.is_inside(set[word], size - 64 * word)

  word_has_members(set, word)
}

pub proof fn parts_make_subset(part: [u64], set: [u64]) {
  require part.size == set.size, every word in 0..set.size { words.is_part(part[word], set[word]) }
  claim is_subset(part, set)
}

pub proof fn word_is_replaced(was: [u64], now: [u64], word: Int) {
  require 0 <= word < was.size, now == was.with_item_at(word, now.get(word) else 0)
  claim every n in 0..64 * was.size {
    is_member(now, n)
      == if 64 * word <= n < 64 * word + 64 {
        is_set(now[word], n - 64 * word)
      } else {
        is_member(was, n)
      }
  }

  claim count_below(now, 64 * word) == count_below(was, 64 * word)

  prove every n in 0..64 * word { is_member(now, n) == is_member(was, n) }

  same_counts(was, now, 64 * word)
}

proof fn same_counts(a: [u64], b: [u64], end: Int) {
  require every n in 0..end { is_member(a, n) == is_member(b, n) }
  claim count_below(a, end) == count_below(b, end)
  decreases end

  if end > 0 {
    same_counts(a, b, end - 1)
    count_steps(a, end - 1)
    count_steps(b, end - 1)
  }
}

// What one byte of a set says about the eight numbers from `8 * at` on.
pub proof fn byte_of_set(set: [u64], at: Int, byte: u8) {
  spec first = 8 * at

  require 0 <= at < 8 * set.size, byte == u8.wrap(set[at >> 3] >> (8 * (at & 7)))

  claim count_below(set, first + 8) == count_below(set, first) + byte.count_ones()
  claim every n in first..first + 8 {
    is_member(set, n) == is_set(byte, n - first)
      and count_below(set, n) == count_below(set, first) + ones_below(byte, n - first)
  }

  claim every k in 0..8 {
    is_set(~byte, k) != is_set(byte, k) and ones_below(~byte, k) == k - ones_below(byte, k)
  }

  words.ones_of_byte(byte)
  words.byte_of_word(set[at >> 3], at & 7)
  word_has_members(set, at >> 3)
  prove every k in 0..8 { is_member(set, first + k) == is_set(byte, k) }
  prove every k in 0..9 {
    count_below(set, first + k) == count_below(set, first) + ones_below(byte, k)
  } by {
    if k > 0 {
      count_steps(set, first + k - 1)
      ones_step(byte, k - 1)
    }
  }
}

pub proof fn count_in_word(set: [u64], word: Int, k: Int) {
  require 0 <= word < set.size, 0 <= k <= 64
  claim count_below(set, 64 * word + k) == count_below(set, 64 * word) + ones_below(set[word], k)
  decreases k

  if k > 0 {
    count_in_word(set, word, k - 1)
    count_steps(set, 64 * word + k - 1)
    ones_step(set[word], k - 1)
    word_has_members(set, word)
  }
}

pub proof fn count_of_word(set: [u64], word: Int) {
  require 0 <= word < set.size
  claim count_below(set, 64 * word + 64) == count_below(set, 64 * word) + set[word].count_ones()
  claim count_below(set, 64 * word + 64) <= size_of(set)

  count_in_word(set, word, 64)
  count_grows(set, 64 * word + 64, 64 * set.size)
}

// Whether `left` is what remains of a word, in a loop that has been through the first `done` of the
// set's members, lowest first.
pub spec fn is_left(set: [u64], word: Int, left: u64, done: Int) -> Bool {
  opaque

  claim if result { done + left.count_ones() == count_below(set, 64 * word + 64) }

  0 <= word < set.size
    and done + left.count_ones() == count_below(set, 64 * word + 64)
    and every k in left.trailing_zeros()..64 { is_set(left, k) == is_set(set[word], k) }
}

pub proof fn word_starts(set: [u64], word: Int) {
  require 0 <= word < set.size
  claim is_left(set, word, set[word], count_below(set, 64 * word))
  claim count_below(set, 64 * word + 64) == count_below(set, 64 * word) + set[word].count_ones()
  claim count_below(set, 64 * word + 64) <= size_of(set)

  count_of_word(set, word)
}

pub proof fn next_member(set: [u64], word: Int, left: u64, done: Int) {
  require is_left(set, word, left, done), left != 0
  claim 0 <= done < size_of(set) and members_of(set)[done] == 64 * word + left.trailing_zeros()
  claim left.trailing_zeros() < 64 and is_left(set, word, left & (left -% 1), done + 1)

  lowest_bit(left)
  word_has_members(set, word)
  ones_left(set[word], left, 64)
  count_in_word(set, word, left.trailing_zeros())
  count_in_word(set, word, 64)
  member_is_listed(set, 64 * word + left.trailing_zeros())
  prove (left & (left -% 1)).trailing_zeros() > left.trailing_zeros()
}
