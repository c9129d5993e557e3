// A set of up to 256 positions, which fits in four registers.

import ./bits
import ./blocks
import ./proofs/sets { count_below, is_left, is_member, members_of, size_of }
import ./proofs/words { is_inside, is_set }

pub const max_size = 256

// As an array, it would be kept in a vector, which is slower to take apart.
pub data Members { a: u64, b: u64, c: u64, d: u64 }

pub const all_below: List<Members> = List.filled_by(max_size + 1, size => Members {
  a: bits.word_below(0, size),
  b: bits.word_below(1, size),
  c: bits.word_below(2, size),
  d: bits.word_below(3, size),
})

pub inline fn Members.count(self) -> Int {
  claim result == size_of(@words())

  proof {
    sets.count_of_word(@words(), 0)
    sets.count_of_word(@words(), 1)
    sets.count_of_word(@words(), 2)
    sets.count_of_word(@words(), 3)
  }

  @a.count_ones() + @b.count_ones() + @c.count_ones() + @d.count_ones()
}

pub inline fn Members.first(self) -> Int {
  proved require any n in 0..max_size { @has(n) }
  claim @has(result) and every n in 0..result { not @has(n) }

  proof {
    if @a != 0 { words.lowest_bit(@a) }
    if @b != 0 { words.lowest_bit(@b) }
    if @c != 0 { words.lowest_bit(@c) }
    if @d != 0 { words.lowest_bit(@d) }
  }

  prove ((@a | @b) != 0) == (@a != 0 or @b != 0)
  low = if @a != 0 { @a.trailing_zeros() } else { 64 + @b.trailing_zeros() }
  high = if @c != 0 { 128 + @c.trailing_zeros() } else { 192 + @d.trailing_zeros() }
  if (@a | @b) != 0 { low } else { high }
}

pub inline fn Members.last(self) -> Int {
  proved require any n in 0..max_size { @has(n) }
  claim @has(result)

  proof {
    if @a != 0 { words.highest_bit(@a) }
    if @b != 0 { words.highest_bit(@b) }
    if @c != 0 { words.highest_bit(@c) }
    if @d != 0 { words.highest_bit(@d) }
  }

  prove ((@c | @d) != 0) == (@c != 0 or @d != 0)
  low = if @b != 0 { 127 - @b.leading_zeros() } else { 63 - @a.leading_zeros() }
  high = if @d != 0 { 255 - @d.leading_zeros() } else { 191 - @c.leading_zeros() }
  if (@c | @d) != 0 { high } else { low }
}

pub inline fn Members.toggled(self, other: Members) -> Members {
  claim every n in 0..max_size { result.has(n) == (@has(n) != other.has(n)) }

  Members { a: @a ^ other.a, b: @b ^ other.b, c: @c ^ other.c, d: @d ^ other.d }
}

pub inline fn Members.without(self, other: Members) -> Members {
  claim every n in 0..max_size { result.has(n) == (@has(n) and not other.has(n)) }

  Members { a: @a & ~other.a, b: @b & ~other.b, c: @c & ~other.c, d: @d & ~other.d }
}

pub inline fn Members.only_if(self, condition: Bool) -> Members {
  claim every n in 0..max_size { result.has(n) == (@has(n) and condition) }

  mask = 0 -% u64(Int(condition))
  Members { a: @a & mask, b: @b & mask, c: @c & mask, d: @d & mask }
}

pub inline fn Members.passing<T, E>(self, items: [T], passes: fn(T) -> Bool fails E) -> Members
    fails E {
  require items.size >= blocks.lanes
  proved require items.size <= max_size, sets.is_below(@words(), items.size)
  claim if succeeds {
    every n in 0..max_size {
      if result.has(n) { @has(n) }
    }
  }

  claim if succeeds { @are_passed(result, items, passes) }

  prove every n in items.size..max_size { not @has(n) }
  prove every word in 0..4 { is_inside(@words()[word], items.size - 64 * word) } by {
    sets.word_has_members(@words(), word)
  }

  Members {
    a: blocks.passing_in_short(items, 0, @a, passes),
    b: if items.size > 64 { blocks.passing_in_short(items, 1, @b, passes) } else { 0 },
    c: if items.size > 128 { blocks.passing_in_short(items, 2, @c, passes) } else { 0 },
    d: if items.size > 192 { blocks.passing_in_short(items, 3, @d, passes) } else { 0 },
  }
}

pub inline fn Members.list_into(self, edit positions: [u8]) {
  proved require positions.size == size_of(@words())
  claim every at in 0..positions.size { positions[at] == members_of(@words())[at] }
  claim never panics
  claim terminates

  var found = 0
  for word, members in [@a, @b, @c, @d] {
    invariant found == count_below(@words(), 64 * word) and found <= positions.size
    invariant every at in 0..found { positions[at] == members_of(@words())[at] }

    proof sets.word_starts(@words(), word)
    var left = members
    while left != 0 {
      invariant found >= 0 and is_left(@words(), word, left, found)
      invariant every at in 0..found { positions[at] == members_of(@words())[at] }
      decreases left

      proof sets.next_member(@words(), word, left, found)
      positions[found] = u8(64 * word + left.trailing_zeros())
      left &= left -% 1
      found += 1
    }
  }
}

// The claims above are written in terms of these definitions, which are never compiled.

pub spec fn Members.words(self) -> [u64] {
  opaque

  claim result.size == 4
    and result[0] == @a
    and result[1] == @b
    and result[2] == @c
    and result[3] == @d

  [@a, @b, @c, @d]
}

pub spec fn Members.has(self, n: Int) -> Bool { is_member(@words(), n) }

proof fn bit_is_member(set: Members, n: Int) {
  about is_member(set.words(), n)
  claim is_member(set.words(), n)
    == (is_set(set.a, n)
      or is_set(set.b, n - 64)
      or is_set(set.c, n - 128)
      or is_set(set.d, n - 192))
}

// Whether `passed` has just those members whose items pass.
pub spec fn Members.are_passed<T: Exact>(
  self,
  passed: Members,
  items: [T],
  passes: fn(T) -> Bool,
) -> Bool {
  every n in 0..items.size { passed.has(n) == (@has(n) and passes(items[n])) }
}

pub proof fn table_has_all_below(size: Int) {
  require 0 <= size <= max_size
  claim every n in 0..max_size { all_below[size].has(n) == (n < size) }

  prove all_below[size].a == bits.word_below(0, size)
  prove all_below[size].b == bits.word_below(1, size)
  prove all_below[size].c == bits.word_below(2, size)
  prove all_below[size].d == bits.word_below(3, size)
}
