// Sets of small numbers, with a bit for each. Bit k of word w stands for the number 64 * w + k.

pub inline fn words_for(size: Int) -> Int { (size + 63) >> 6 }

// The bit that stands for n in its word.
pub inline fn bit(n: Int) -> u64 { u64(1) << (n & 63) }

// The bits that stand for lower numbers than n in its word.
pub inline fn below(n: Int) -> u64 { bit(n) - 1 }

pub inline fn has(set: [u64], n: Int) -> Bool { (set[n >> 6] & bit(n)) != 0 }

// The same for claims, where it has an answer for any n.
pub spec fn is_member(set: [u64], n: Int) -> Bool {
  0 <= n < 64 * set.size and (set[n / 64] & bit(n)) != 0
}

pub inline fn add(edit set: [u64], n: Int) { set[n >> 6] |= bit(n) }

// Adds all of `from..to`.
pub inline fn add_range(edit set: [u64], from: Int, to: Int) {
  var fresh = ~below(from)
  for word in from >> 6..to >> 6 {
    set[word] |= fresh
    fresh = u64.max_value()
  }

  set[to >> 6] |= fresh & below(to)
}

// Returns the first member that's n or more. There has to be one.
pub inline fn first_from(set: [u64], n: Int) -> Int {
  var word = n >> 6, members = set[word] & ~below(n)
  while members == 0 {
    word += 1
    members = set[word]
  }

  64 * word + members.trailing_zeros()
}

// Returns the last member that's n or less. There has to be one.
pub inline fn last_up_to(set: [u64], n: Int) -> Int {
  var word = n >> 6, members = set[word] & (below(n) | bit(n))
  while members == 0 {
    word -= 1
    members = set[word]
  }

  64 * word + 63 - members.leading_zeros()
}

// Those bits of a word that stand for lower numbers than n.
pub inline fn word_below(word: Int, n: Int) -> u64 {
  if word < n >> 6 { u64.max_value() } else if word == n >> 6 { below(n) } else { 0 }
}

// The set of all of `0..size`.
pub fn all_below(size: Size) -> List<u64> {
  var set = List.filled(words_for(size), u64.max_value())
  if size % 64 != 0 { set[size >> 6] = below(size) }
  set
}

pub simd fn count(set: [u64]) -> Int { set.sum(members => members.count_ones()) }

pub simd fn remove_all(edit set: [u64], others: [u64]) {
  require others.size == set.size

  for word in 0..set.size { set[word] &= ~others[word] }
}

pub fn without(set: [u64], others: [u64]) -> List<u64> {
  var rest = copy set
  remove_all(edit rest, others)
  rest
}
