// A split has to cut off an eighth of its run. The time bounds rest on this, since runs that shrink
// by a fixed share add up to linear work.

const min_share = 8

// The most that a good split leaves on either side.
pub inline fn max_side(size: Size) -> Int { size - size / min_share }

// Whether a split around this index is a good one. The eighth is rounded down.
pub inline fn is_balanced(pivot_at: Int, size: Size) -> Bool {
  size / min_share <= pivot_at < max_side(size)
}

// Whether the shorter side of a cut has less than an eighth. This doesn't round down, which makes
// it stricter than `is_balanced`: one item isn't enough to cut off a run of 15.
pub inline fn is_lopsided(ahead: Int, behind: Int) -> Bool {
  min_share * min(ahead, behind) < ahead + behind
}
