// The two ends of the sorted order, so that one piece of code can find the ties for either.

pub type End = least | greatest

// Which of `size` ranks is this many in from the end.
pub fn End.rank_at(self, depth: Size, size: Size) -> Int {
  match self {
    :least => depth
    :greatest => size - 1 - depth
  }
}

// Whether a is nearer to the end than b, and doesn't tie with it.
pub inline fn is_further_out<T, E>(a: T, b: T, end: End, before: fn(T, T) -> Bool fails E) -> Bool
    fails E {
  match end {
    :least => before(a, b)
    :greatest => before(b, a)
  }
}
