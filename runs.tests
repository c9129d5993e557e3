import random
import ./tests/helpers { GaveUp, within_quota }
import ./tests/shapes { Card, Shape, is_lower }

// Asks for these ranks, and then for all of them.
fn check_ranks<P: Position>(cards: [Card], ranks: [u16]) {
  sorted = cards.sorted_indexes(is_lower)
  var runs = Runs<P>.new(cards.size)
  for number in ranks {
    rank = Int(number) % cards.size
    runs.settle(cards, rank, rank + 1, is_lower)
    expect runs.position(rank) == sorted[rank]
  }

  runs.settle(cards, 0, cards.size, is_lower)
  expect List.filled_by(cards.size, rank => runs.position(rank)) == sorted
}

test "any ranks agree with a full sort, for positions of either width" (
  shape: Shape,
  size: u8,
  seed: u8,
  ranks: List<u16>,
) {
  cards = shape.cards(1 + 7 * Int(size), seed)
  check_ranks<u32>(cards, ranks)
  check_ranks<Int>(cards, ranks)
}

test "one rank lists only a small part of a long list" {
  cards = each(Shape.all).cards(20_000)
  rank = each(0, 10_000, 19_999)
  var runs = Runs<u32>.new(cards.size)
  runs.settle(cards, rank, rank + 1, is_lower)
  expect runs.runs.sum(run => if run.form is :listed(_) { run.size } else { 0 }) < cards.size / 4
}

// However short it is, a run costs a bit for every item until it's listed, and then a pass over
// those bits. No count of comparisons shows that.
test "however many ranks are asked for, a long list has only a few runs" {
  set_time_limit(120s)
  cards = each(Shape.all).cards(each(5000, 40_000))
  var runs = Runs<u32>.new(cards.size), rng = random.new(1)
  for _ in 0..cards.size / 100 {
    rank = rng.below(cards.size)
    runs.settle(cards, rank, rank + 1, is_lower)
  }

  expect runs.runs.size <= 40
}

test "a list that's long enough for buckets is read to the end in order" {
  cards = each(Shape.all).cards(18_000)
  expect buckets.levels_for(cards.size - cards.size / 16) is not none
  check_ranks<u32>(cards, [])
}

// The tests of bad comparisons count on this.
test "a second page of 2,000 divides the rest of 20,000 among buckets" {
  cards = each(Shape.scattered, :few_values).cards(20_000)
  var runs = Runs<u32>.new(cards.size)
  runs.settle(cards, 0, 20, is_lower)
  last = runs.runs[runs.runs.size - 1]
  expect last.start < 2020 and buckets.levels_for(last.size) is not none
  expect last.form is :marked(_, aim_limit) and is_being_read_through(0, last.size, aim_limit)
}

test "a comparison that fails while the dividers or the buckets are worked out changes nothing" {
  set_time_limit(120s)
  cards = Shape.scattered.cards(20_000)
  var runs = Runs<u32>.new(cards.size)
  quota = each(0, 30, 1000, 50_000)
  runs.settle(cards, 0, 1, is_lower)
  rank = runs.runs[runs.runs.size - 1].start
  was = copy runs
  expect within_quota(
    quota,
    is_lower,
    before => runs.settle(cards, rank, rank + 1, before),
  ) fails GaveUp {}

  expect runs == was
}
