// Checks that the README's quota is enough for any call, whatever failed before it. It takes the
// same arguments as costs.stet, and tries the same inputs and sizes.
import lazysort { LazySort }
import random
import /tests/limits { log2 }
import ./checks { check_cost, sizes_from_arguments }
import ./inputs { Input, Judge, table_inputs }

type Call = look(Size) | take_page(Size) | positions(Size, Size) | median | least | greatest

// Short pages are as likely as long ones, and a range often starts near the end.
fn Call.at_random(edit rng: random.Rng, size: Size) -> Call {
  count = 1 + (rng.below(size / 8 + 1) >> rng.below(size.bit_width()))
  match rng.below(6) {
    0 => :look(count)
    1 => :take_page(count)
    2 => :positions(size - 1 - (rng.below(size) >> rng.below(8)), count)
    3 => :median
    4 => :least
    else => :greatest
  }
}

// Returns how many items the call gave.
fn Call.make<E>(self, edit sort: LazySort<Int>, before: fn(Int, Int) -> Bool fails E) -> Int
    fails E {
  match self {
    :look(count) => sort.peek_positions(count, before).size
    :take_page(count) => sort.next_positions(count, before).size
    :positions(from, count) => sort.positions(from, count, before).size
    :median => if sort.median(before) is none { 0 } else { 1 }
    :least => sort.least(before).size
    :greatest => sort.greatest(before).size
  }
}

data OverQuota {}

fn Call.make_within(self, quota: Int, edit sort: LazySort<Int>, edit judge: Judge) -> Int {
  judge.comparisons = 0
  @make(edit sort, (a, b) => {
    if judge.comparisons == quota { fail OverQuota {} }
    judge.before(a, b)
  })
}

// Each call fails twice, at any point, and a copy of the sort shows what each try would have needed
// to succeed. Some of the items may arrive after the second call.
fn check_quota(input: Input, size: Size, edit rng: random.Rng) {
  early = if rng.below(4) == 0 { rng.below(size) } else { size }
  var judge = Judge(input, size), sort = LazySort(List.filled_by(early, position => position))
  for turn in 0..4 {
    if turn == 2 {
      sort.add_items(List.filled_by(size - early, at => early + at))
    }

    call = Call.at_random(edit rng, size)
    for tried in 0..3 {
      var trial = copy sort, trial_judge = copy judge
      given = call.make_within(Int.max_value(), edit trial, edit trial_judge)
      cost = trial_judge.comparisons
      quota = 20 * sort.items.size + 2 * given * log2(given)
      check_cost("{input} {size} {call}", cost, quota)

      allowed = if tried < 2 { rng.below(max(1, cost)) } else { quota }
      _ = call.make_within(allowed, edit sort, edit judge) catch _ { 0 }
    }
  }
}

fn main() {
  for size in sizes_from_arguments() {
    var rng = random.new(size)
    for input in table_inputs() { check_quota(input, size, edit rng) }
  }
}
