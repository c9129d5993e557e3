// The two ends of the sorted order, so that one piece of code can find the ties for either.

pub type End = least | greatest

// Which of `size` ranks is this many in from the end.
pub fn End.rank_at(self, depth: Size, size: Size) -> Int {
  match self {
    :least => depth
    :greatest => size - 1 - depth
  }
}

// Whether a is nearer to the end than b, and doesn't tie with it.
pub inline fn is_further_out<T, E>(a: T, b: T, end: End, before: fn(T, T) -> Bool fails E) -> Bool
    fails E {
  match end {
    :least => before(a, b)
    :greatest => before(b, a)
  }
}

// How many items tie for each end, where that's known.
pub data TieCounts { least: Size? = none, greatest: Size? = none }

pub inline fn TieCounts.at(self, end: End) -> Size? {
  match end {
    :least => @least
    :greatest => @greatest
  }
}

// If all of the items tie for one end, they tie for the other too.
pub inline fn TieCounts.remember(edit self, end: End, count: Size, item_count: Size) {
  if end is :least or count == item_count { @least = count }
  if end is :greatest or count == item_count { @greatest = count }
}
