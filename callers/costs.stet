// Checks the README's table of comparisons, which is the same at every size. It tries each size up
// to the first argument, and then sizes that grow by a third up to the second. The cost for each
// item stops growing at 2^19 items, where the buckets reach their limit.
import lazysort { LazySort }
import random
import /tests/limits { log2 }
import ./checks { allowance, check_cost, sizes_from_arguments }
import ./inputs { Input, Judge, table_inputs }

type Reading =
  | first(Size)
  | last(Size)  // Downward from the end.
  | rank(Size)
  | scattered_ranks(Size)
  | median
  | least
  | greatest

fn readings_of(size: Size) -> List<Reading> {
  var readings: List<Reading> = [:median, :least, :greatest]

  // A reader who stops just past the first piece has paid for all of the buckets.
  for count in [1, min(size, 3), min(size, 7), 1 + size / 50, 1 + size / 8] {
    readings.extend([:first(count), :last(count), :scattered_ranks(count)])
  }

  if size < 100_000 {
    readings.extend([:first(size), :last(size), :scattered_ranks(size)])
  }

  for rank in [size / 50, size / 9, size / 4, size - 1 - size / 9] { readings.push(:rank(rank)) }
  readings
}

// The ranks are asked for one at a time, which is never cheaper than together.
fn Reading.cost(self, input: Input, size: Size) -> Int {
  var judge = Judge(input, size), sort = LazySort(List.filled_by(size, position => position))
  var rng = random.new(size), ranks = List<Int>()
  match self {
    :first(count) => ranks = List.filled_by(count, at => at)
    :last(count) => ranks = List.filled_by(count, at => size - 1 - at)
    :rank(rank) => ranks = [rank]
    :scattered_ranks(count) => ranks = List.filled_by(count, _ => rng.below(size))
    :median => _ = sort.median((a, b) => judge.before(a, b))
    :least => _ = sort.least((a, b) => judge.before(a, b))
    :greatest => _ = sort.greatest((a, b) => judge.before(a, b))
  }

  for rank in ranks { _ = sort.nth(rank, (a, b) => judge.before(a, b)) }
  judge.comparisons
}

fn Reading.bound(self, input: Input, size: Size) -> Int {
  match self {
    :first(count) | :last(count) => allowance(:first_k, input) * size + count * count.bit_width()
    :rank(_) | :median => allowance(:one_rank, input) * size
    :least | :greatest if size <= 256 => allowance(:ties_of_short_list, input) * size
    :least | :greatest => allowance(:ties_of_long_list, input) * size
    :scattered_ranks(count) => (allowance(:scattered_ranks, input) + log2(count)) * size
  }
}

fn main() {
  for size in sizes_from_arguments() {
    for input in table_inputs() {
      for reading in readings_of(size) {
        cost = reading.cost(input, size)
        check_cost("{input} {size} {reading}", cost, reading.bound(input, size))
      }
    }
  }
}
