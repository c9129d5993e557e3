// What the operations on a word do to each of its bits, for the claims. None of this is compiled.
//
// `is_set` is opaque, so that a proof about many bits uses these lemmas and not a search by bits.

pub spec fn is_set(bits: u64, k: Int) -> Bool {
  opaque

  claim if result { 0 <= k < 64 and bits != 0 }

  has_bit(bits, k)
}

// Whether all of a word's bits from this one up are clear.
pub spec fn is_inside(bits: u64, size: Int) -> Bool {
  every k in 0..64 { k < size or not is_set(bits, k) }
}

pub spec fn is_part(part: u64, bits: u64) -> Bool {
  every k in 0..64 { is_set(bits, k) or not is_set(part, k) }
}

proof fn bit_of_or(a: u64, b: u64, k: Int) {
  about is_set(a | b, k)
  claim is_set(a | b, k) == (is_set(a, k) or is_set(b, k))
}

proof fn bit_of_and(a: u64, b: u64, k: Int) {
  about is_set(a & b, k)
  claim is_set(a & b, k) == (is_set(a, k) and is_set(b, k))
}

proof fn bit_of_xor(a: u64, b: u64, k: Int) {
  about is_set(a ^ b, k)
  claim is_set(a ^ b, k) == (is_set(a, k) != is_set(b, k))
}

proof fn bit_of_not(a: u64, k: Int) {
  about is_set(~a, k)
  claim is_set(~a, k) == (0 <= k < 64 and not is_set(a, k))
}

pub proof fn shifted_up(bits: u64, count: Int) {
  require 0 <= count < 64
  claim every k in 0..64 { is_set(bits <<% count, k) == is_set(bits, k - count) }
}

pub proof fn shifted_down(bits: u64, count: Int) {
  require 0 <= count < 64
  claim every k in 0..64 { is_set(bits >> count, k) == is_set(bits, k + count) }
}

pub proof fn one_bit(is_on: Bool, at: Int) {
  require 0 <= at < 64
  claim every k in 0..64 { is_set(u64(Int(is_on)) << at, k) == (is_on and k == at) }
}

pub proof fn bit_is_tested(bits: u64, k: Int) {
  require 0 <= k < 64
  claim is_set(bits, k) == ((bits & (u64(1) << k)) != 0)
  claim Int(is_set(bits, k)) == (bits >> k) & 1
}

// How many of a word's bits below bit k are set.
pub spec fn ones_below(bits: u64, k: Int) -> Int {
  opaque
  if k <= 0 { 0 } else if k >= 64 { bits.count_ones() } else { (bits <<% (64 - k)).count_ones() }
}

pub proof fn ones_step(bits: u64, k: Int) {
  require 0 <= k < 64
  claim ones_below(bits, k + 1) == ones_below(bits, k) + Int(is_set(bits, k)) by { cases k }
}

pub proof fn lowest_bit(bits: u64) {
  require bits != 0
  claim bits.trailing_zeros() < 64 and is_set(bits, bits.trailing_zeros())
  claim every k in 0..bits.trailing_zeros() { not is_set(bits, k) }
  claim every k in 0..64 {
    is_set(bits & (bits -% 1), k) == (is_set(bits, k) and k != bits.trailing_zeros())
  }

  claim (bits & (bits -% 1)).count_ones() == bits.count_ones() - 1
}

pub proof fn highest_bit(bits: u64) {
  require bits != 0
  claim bits.leading_zeros() < 64 and is_set(bits, 63 - bits.leading_zeros())
  claim every k in 64 - bits.leading_zeros()..64 { not is_set(bits, k) }
}

pub proof fn ones_left(bits: u64, left: u64, k: Int) {
  require left.trailing_zeros() <= k <= 64
  require every j in left.trailing_zeros()..64 { is_set(left, j) == is_set(bits, j) }
  claim ones_below(bits, k) == ones_below(bits, left.trailing_zeros()) + ones_below(left, k)
  decreases k

  if k > left.trailing_zeros() {
    ones_left(bits, left, k - 1)
    ones_step(bits, k - 1)
    ones_step(left, k - 1)
  } else {
    prove ones_below(left, k) == 0
  }
}

pub proof fn low_bits_reversed(bits: u64, count: Int) {
  require 0 < count <= 64
  claim every k in 0..64 {
    is_set(bits.reverse_bits() >> (64 - count), k) == is_set(bits, count - 1 - k)
  }
}

pub proof fn ones_of_byte(byte: u8) {
  claim ones_below(byte, 8) == byte.count_ones() and ones_below(byte, 0) == 0
  claim every k in 0..8 {
    is_set(~byte, k) != is_set(byte, k) and ones_below(~byte, k) == k - ones_below(byte, k)
  }
}

pub proof fn byte_of_word(bits: u64, at: Int) {
  require 0 <= at < 8
  claim every k in 0..8 {
    is_set(u8.wrap(bits >> (8 * at)), k) == is_set(bits, 8 * at + k)
  }
}

pub proof fn same_bits(a: u64, b: u64) {
  require every k in 0..64 { is_set(a, k) == is_set(b, k) }
  claim a == b

  if a != b { lowest_bit(a ^ b) }
}
