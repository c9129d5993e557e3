// Checks the README's bounds on comparisons and its quota, which are the same at every size. It
// tries each size up to the first argument, and then sizes that grow by a third up to the second.
// The cost for each item stops growing at 2^19 items, where the buckets reach their limit.
import lazysort { LazySort }
import random
import /tests/limits { log2 }
import ./checks { allowance, check_cost, sizes_from_arguments }
import ./inputs { Input, Judge, table_inputs }

type Reading =
  | first(Size)
  | last(Size)  // Downward from the end.
  | rank(Size)
  | scattered_ranks(Size)
  | median
  | least
  | greatest

fn readings_of(size: Size) -> List<Reading> {
  var readings: List<Reading> = [:median, :least, :greatest]

  // A reader who stops just past the first piece has paid for all of the buckets.
  for count in [1, min(size, 3), min(size, 7), 1 + size / 50, 1 + size / 8] {
    readings.extend([:first(count), :last(count), :scattered_ranks(count)])
  }

  if size < 100_000 {
    readings.extend([:first(size), :last(size), :scattered_ranks(size)])
  }

  for rank in [size / 50, size / 9, size / 4, size - 1 - size / 9] { readings.push(:rank(rank)) }
  readings
}

// The ranks are asked for one at a time, which is never cheaper than together.
fn Reading.cost(self, input: Input, size: Size) -> Int {
  var judge = Judge(input, size), sort = LazySort(List.filled_by(size, position => position))
  var rng = random.new(size), ranks = List<Int>()
  match self {
    :first(count) => ranks = List.filled_by(count, at => at)
    :last(count) => ranks = List.filled_by(count, at => size - 1 - at)
    :rank(rank) => ranks = [rank]
    :scattered_ranks(count) => ranks = List.filled_by(count, _ => rng.below(size))
    :median => _ = sort.median((a, b) => judge.before(a, b))
    :least => _ = sort.least((a, b) => judge.before(a, b))
    :greatest => _ = sort.greatest((a, b) => judge.before(a, b))
  }

  for rank in ranks { _ = sort.nth(rank, (a, b) => judge.before(a, b)) }
  judge.comparisons
}

fn Reading.bound(self, input: Input, size: Size) -> Int {
  match self {
    :first(count) | :last(count) => allowance(:first_k, input) * size + count * count.bit_width()
    :rank(_) | :median => allowance(:one_rank, input) * size
    :least | :greatest if size <= 256 => allowance(:ties_of_short_list, input) * size
    :least | :greatest => allowance(:ties_of_long_list, input) * size
    :scattered_ranks(count) => (allowance(:scattered_ranks, input) + log2(count)) * size
  }
}

type Call = look(Size) | take_page(Size) | positions(Size, Size) | median | least | greatest

// Short pages are as likely as long ones, and a range often starts near the end.
fn Call.at_random(edit rng: random.Rng, size: Size) -> Call {
  count = 1 + (rng.below(size / 8 + 1) >> rng.below(size.bit_width()))
  match rng.below(6) {
    0 => :look(count)
    1 => :take_page(count)
    2 => :positions(size - 1 - (rng.below(size) >> rng.below(8)), count)
    3 => :median
    4 => :least
    else => :greatest
  }
}

// Returns how many items the call gave.
fn Call.make<E>(self, edit sort: LazySort<Int>, before: fn(Int, Int) -> Bool fails E) -> Int
    fails E {
  match self {
    :look(count) => sort.peek_positions(count, before).size
    :take_page(count) => sort.next_positions(count, before).size
    :positions(from, count) => sort.positions(from, count, before).size
    :median => if sort.median(before) is none { 0 } else { 1 }
    :least => sort.least(before).size
    :greatest => sort.greatest(before).size
  }
}

data OverQuota {}

fn Call.make_within(self, quota: Int, edit sort: LazySort<Int>, edit judge: Judge) -> Int {
  judge.comparisons = 0
  @make(edit sort, (a, b) => {
    if judge.comparisons == quota { fail OverQuota {} }
    judge.before(a, b)
  })
}

// Each call fails twice, at any point, and a copy of the sort shows what each try would have needed
// to succeed. Some of the items may arrive after the second call.
fn check_quota(input: Input, size: Size, edit rng: random.Rng) {
  early = if rng.below(4) == 0 { rng.below(size) } else { size }
  var judge = Judge(input, size), sort = LazySort(List.filled_by(early, position => position))
  for turn in 0..4 {
    if turn == 2 {
      sort.add_items(List.filled_by(size - early, at => early + at))
    }

    call = Call.at_random(edit rng, size)
    for tried in 0..3 {
      var trial = copy sort, trial_judge = copy judge
      given = call.make_within(Int.max_value(), edit trial, edit trial_judge)
      cost = trial_judge.comparisons
      quota = 20 * sort.items.size + 2 * given * log2(given)
      check_cost("{input} {size} {call}", cost, quota)

      allowed = if tried < 2 { rng.below(max(1, cost)) } else { quota }
      _ = call.make_within(allowed, edit sort, edit judge) catch _ { 0 }
    }
  }
}

fn check(size: Size) {
  var rng = random.new(size)
  for input in table_inputs() {
    check_quota(input, size, edit rng)
    for reading in readings_of(size) {
      check_cost("{input} {size} {reading}", reading.cost(input, size), reading.bound(input, size))
    }
  }
}

fn main() {
  for size in sizes_from_arguments() { check(size) }
}
