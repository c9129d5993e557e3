// The README's table of comparisons for each item, for the tests and the programs in callers/.
//
// Only readings that are mostly zero need all of `ordinary`. Other input that isn't hostile is held
// to `plain`, which the README doesn't promise.
pub table Row        | plain: Int | ordinary: Int | hostile: Int {
  first_k            | 12         | 14            | 16  // Besides about k log₂ k in all.
  one_rank           | 10         | 10            | 15
  ties_of_short_list | 10         | 10            | 15
  ties_of_long_list  | 3          | 3             | 5
  scattered_ranks    | 13         | 15            | 17  // Plus log₂ m, for m ranks.
}

// It's rounded down.
pub fn log2(count: Size) -> Int { count.bit_width() - 1 }
