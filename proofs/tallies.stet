// Why a counting sort puts each bucket's members in a run of their own. None of this is compiled.
import ../positions { Position }
import ./listings { are_distinct, are_true_cuts, is_true_cut, runs_ascend }
import ./moves { source_of }
import ./ranks { rank_of }
import ./sets { is_member }

// How many of the first `done` members are in a lower bucket than this.
pub spec fn count_lower(buckets: [u8], bucket: Int, done: Int) -> Int {
  opaque

  decreases done

  claim 0 <= result <= max(done, 0)
  claim if bucket <= 0 { result == 0 }
  claim if bucket >= 256 and 0 <= done <= buckets.size { result == done }

  if not (0 < done <= buckets.size) { return 0 }
  count_lower(buckets, bucket, done - 1) + Int(buckets[done - 1] < bucket)
}

pub proof fn one_more(buckets: [u8], done: Int) {
  require 0 <= done < buckets.size
  claim every bucket in 0..257 {
    count_lower(buckets, bucket, done + 1)
      == count_lower(buckets, bucket, done) + Int(buckets[done] < bucket)
  } by {
    unfold count_lower(buckets, bucket, done + 1)
  }
}

proof fn counts_grow(buckets: [u8], low: Int, high: Int, early: Int, late: Int) {
  require 0 <= low <= high <= 256, 0 <= early <= late <= buckets.size
  claim count_lower(buckets, high, early) - count_lower(buckets, low, early)
    <= count_lower(buckets, high, late) - count_lower(buckets, low, late)
  decreases late

  if early < late {
    counts_grow(buckets, low, high, early, late - 1)
    one_more(buckets, late - 1)
  }
}

// Where the next member of this bucket goes, once `done` members have been placed.
spec fn next_place(buckets: [u8], bucket: Int, done: Int) -> Int {
  count_lower(buckets, bucket, buckets.size)
    + count_lower(buckets, bucket + 1, done)
    - count_lower(buckets, bucket, done)
}

pub spec fn are_next_places(next: [Int], buckets: [u8], done: Int) -> Bool {
  next.size == 256 and every bucket in 0..256 { next[bucket] == next_place(buckets, bucket, done) }
}

// Where a member goes.
pub spec fn bucket_place(buckets: [u8], at: Int) -> Int {
  opaque
  if 0 <= at < buckets.size { next_place(buckets, buckets[at], at) } else { 0 }
}

// A member goes ahead of a bucket's start just if its own bucket is lower.
proof fn place_is_in_bucket(buckets: [u8], at: Int, bucket: Int) {
  require 0 <= at < buckets.size, 0 <= bucket <= 256
  claim (bucket_place(buckets, at) < count_lower(buckets, bucket, buckets.size))
    == (buckets[at] < bucket)

  own = Int(buckets[at])
  one_more(buckets, at)
  counts_grow(buckets, own, own + 1, 0, at)
  counts_grow(buckets, own, own + 1, at + 1, buckets.size)
  if own < bucket {
    counts_grow(buckets, own + 1, bucket, 0, buckets.size)
  } else {
    counts_grow(buckets, bucket, own, 0, buckets.size)
  }
}

proof fn places_compare(buckets: [u8], i: Int, j: Int) {
  require 0 <= i < j < buckets.size
  claim bucket_place(buckets, i) != bucket_place(buckets, j)
  claim (bucket_place(buckets, i) < bucket_place(buckets, j)) == (buckets[i] <= buckets[j])

  higher = Int(max(buckets[i], buckets[j]))
  place_is_in_bucket(buckets, i, higher)
  place_is_in_bucket(buckets, j, higher)
  one_more(buckets, i)
  counts_grow(buckets, higher, higher + 1, i + 1, j)
}

pub proof fn places_differ(buckets: [u8]) {
  claim every at in 0..buckets.size { 0 <= bucket_place(buckets, at) < buckets.size } by {
    place_is_in_bucket(buckets, at, 0)
    place_is_in_bucket(buckets, at, 256)
  }

  claim every j in 0..buckets.size {
    every i in 0..j { bucket_place(buckets, i) != bucket_place(buckets, j) }
  } by {
    places_compare(buckets, i, j)
  }
}

pub spec fn are_placed<P: Position>(order: [P], members: [Int], buckets: [u8], done: Int) -> Bool {
  order.size == members.size == buckets.size and done <= order.size and every at in 0..done {
    0 <= bucket_place(buckets, at) < order.size
      and order[bucket_place(buckets, at)].index() == members[at]
  }
}

// Whether the cuts are at the ends, and at the starts of the first `count` buckets.
pub spec fn are_bucket_starts(cuts: [u64], buckets: [u8], count: Int) -> Bool {
  is_member(cuts, 0)
    and is_member(cuts, buckets.size)
    and (every bucket in 0..count { is_member(cuts, count_lower(buckets, bucket, buckets.size)) })
    and every at in 1..buckets.size {
      if is_member(cuts, at) {
        any bucket in 0..count { at == count_lower(buckets, bucket, buckets.size) }
      }
    }
}

pub spec fn is_bucketed<P: Position>(
  order: [P],
  cuts: [u64],
  members: [Int],
  buckets: [u8],
) -> Bool {
  are_placed(order, members, buckets, buckets.size) and are_bucket_starts(cuts, buckets, 256)
}

// The index of the member that goes to this place.
spec fn member_in(buckets: [u8], place: Int) -> Int {
  opaque
  source_of(range_list(0, buckets.size).map(at => bucket_place(buckets, at)), place)
}

proof fn each_place_has_a_member(buckets: [u8]) {
  claim every place in 0..buckets.size {
    0 <= member_in(buckets, place) < buckets.size
      and bucket_place(buckets, member_in(buckets, place)) == place
  }

  places_differ(buckets)
  moves.places_are_filled(range_list(0, buckets.size).map(at => bucket_place(buckets, at)))
}

pub proof fn buckets_are_runs<P: Position>(order: [P], cuts: [u64], set: [u64], buckets: [u8]) {
  spec members = sets.members_of(set)

  require is_bucketed(order, cuts, members, buckets)

  claim every at in 0..order.size { is_member(set, order[at].index()) }
  claim are_distinct(order, 0, order.size) and runs_ascend(order, cuts, 0, order.size)

  each_place_has_a_member(buckets)
  sets.members_rise(set)
  prove every at in 0..order.size {
    0 <= member_in(buckets, at) < order.size
      and order[at].index() == members[member_in(buckets, at)]
  }

  prove every at in 1..order.size {
    is_member(cuts, at) or order[at - 1].index() < order[at].index()
  } by {
    left = member_in(buckets, at - 1)
    right = member_in(buckets, at)
    places_compare(buckets, min(left, right), max(left, right))
    place_is_in_bucket(buckets, left, buckets[right])
    place_is_in_bucket(buckets, right, buckets[right])
  }
}

// If a lower bucket always means a lower rank, the cuts between buckets are true.
pub proof fn bucket_cuts_are_true<T: Exact, P: Position>(
  items: [T],
  order: [P],
  cuts: [u64],
  members: [Int],
  buckets: [u8],
  before: fn(T, T) -> Bool,
) {
  require is_bucketed(order, cuts, members, buckets)
  require every i in 0..members.size {
    every j in 0..members.size {
      if buckets[i] < buckets[j] {
        rank_of(items, members[i], before) < rank_of(items, members[j], before)
      }
    }
  }

  claim are_true_cuts(items, order, cuts, 0, order.size, before)

  each_place_has_a_member(buckets)
  prove every bucket in 0..256 {
    is_true_cut(items, order, 0, count_lower(buckets, bucket, buckets.size), order.size, before)
  } by {
    prove every at in 0..order.size {
      order[at].index() == members[member_in(buckets, at)]
        and (at < count_lower(buckets, bucket, buckets.size))
          == (buckets[member_in(buckets, at)] < bucket)
    } by {
      place_is_in_bucket(buckets, member_in(buckets, at), bucket)
    }
  }
}
