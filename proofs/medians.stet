// Why the median of medians is never near an end of its run. None of this is compiled.
import ./cuts { is_in_place, is_reordered, is_rising }
import ./ranks { rank_of }

// How many of the run's items have this rank or a lower one.
pub spec fn count_up_to<T: Exact>(
  items: [T],
  run: [Int],
  rank: Int,
  before: fn(T, T) -> Bool,
) -> Int {
  run.count(position => rank_of(items, position, before) <= rank)
}

// How many of the run's items have this rank or a higher one.
pub spec fn count_from<T: Exact>(
  items: [T],
  run: [Int],
  rank: Int,
  before: fn(T, T) -> Bool,
) -> Int {
  run.count(position => rank_of(items, position, before) >= rank)
}

// The run starts with the medians of its first few groups of five. So whichever side of a rank a
// median is on, two more of its group are on that side too.
pub spec fn starts_with_medians<T: Exact>(
  items: [T],
  run: [Int],
  groups: Int,
  rank: Int,
  before: fn(T, T) -> Bool,
) -> Bool {
  opaque
  0 <= 5 * groups <= run.size
    and count_up_to(items, run[..5 * groups], rank, before)
      >= 3 * count_up_to(items, run[..groups], rank, before)
    and count_from(items, run[..5 * groups], rank, before)
      >= 3 * count_from(items, run[..groups], rank, before)
}

proof fn count_of_five(group: [Int], passes: fn(Int) -> Bool) {
  require group.size == 5
  require (passes(group[0]) and passes(group[1]))
    or (passes(group[3]) and passes(group[4]))
    or not passes(group[2])
  claim group.count(passes) >= 3 * Int(passes(group[2]))

  prove group == [group[0], group[1], group[2], group[3], group[4]]
}

proof fn count_after_group(was: [Int], sorted: [Int], group: Int, passes: fn(Int) -> Bool) {
  require group >= 0, is_reordered(was, sorted, 5 * group, 5 * group + 5)
  require was[..5 * group].count(passes) >= 3 * was[..group].count(passes)
  require sorted[5 * group..5 * group + 5].count(passes) >= 3 * Int(passes(sorted[5 * group + 2]))

  spec now = sorted.swapped(group, 5 * group + 2)
  claim now[..5 * group + 5].count(passes) >= 3 * now[..group + 1].count(passes)

  start = 5 * group
  prove sorted[..start + 5] == was[..start] + sorted[start..start + 5]
  permutation_swapped(sorted[..start + 5], group, start + 2)
  prove now[..group + 1] == was[..group] + [sorted[start + 2]]
}

pub proof fn one_more_median<T: Exact>(
  items: [T],
  was: [Int],
  sorted: [Int],
  group: Int,
  rank: Int,
  before: fn(T, T) -> Bool,
) {
  require group >= 0, is_reordered(was, sorted, 5 * group, 5 * group + 5)
  require is_rising(items, sorted[5 * group..5 * group + 5], before)
  require starts_with_medians(items, was, group, rank, before)
  claim starts_with_medians(items, sorted.swapped(group, 5 * group + 2), group + 1, rank, before)

  count_of_five(
    sorted[5 * group..5 * group + 5],
    position => rank_of(items, position, before) <= rank,
  )
  count_of_five(
    sorted[5 * group..5 * group + 5],
    position => rank_of(items, position, before) >= rank,
  )
  count_after_group(was, sorted, group, position => rank_of(items, position, before) <= rank)
  count_after_group(was, sorted, group, position => rank_of(items, position, before) >= rank)
}

pub proof fn counts_around<T: Exact>(items: [T], run: [Int], at: Int, before: fn(T, T) -> Bool) {
  require 0 <= at < run.size, is_in_place(items, run, at, before)
  claim count_up_to(items, run, rank_of(items, run[at], before), before) == at + 1
  claim count_from(items, run, rank_of(items, run[at], before), before) == run.size - at
}

// Whether three tenths of the run, give or take a part of a group, are on each side of this item.
pub spec fn is_central<T: Exact>(
  items: [T],
  run: [Int],
  position: Int,
  before: fn(T, T) -> Bool,
) -> Bool {
  rank = rank_of(items, position, before)
  10 * count_up_to(items, run, rank, before) >= 3 * (run.size - 4)
    and 10 * count_from(items, run, rank, before) >= 3 * (run.size - 4)
}

pub proof fn middle_median_is_central<T: Exact>(
  items: [T],
  was: [Int],
  now: [Int],
  before: fn(T, T) -> Bool,
) {
  spec groups = was.size / 5

  require groups > 0,
    is_reordered(was, now, 0, groups),
    is_in_place(items, now[..groups], groups / 2, before)
  require starts_with_medians(items, was, groups, rank_of(items, now[groups / 2], before), before)

  claim is_central(items, now, now[groups / 2], before)

  counts_around(items, now[..groups], groups / 2, before)
  cuts.reordering_is_permutation(was, now, 0, groups)
}
