// A call whose comparison fails takes nothing, spoils no later answer, and keeps the steps that it
// finished. callers/quota.stet checks that the README's quota is enough on other input.
import lazysort { LazySort }
import ./adversary { Adversary, Direction }
import ./helpers {
  GaveUp, counted, fails_at_comparison, fully_sorted, give_up, is_less, numbers_below, shuffled,
  sort_with_latecomers, within_quota,
}
import ./model { Model, Request, check }
import ./shapes { Card, Shape, cards_of, is_lower }

test "a comparison's failure reaches the caller" {
  var sort = LazySort(cards_of([2, 1]))
  expect sort.next(give_up) fails GaveUp {}
  expect sort.remaining() == 2
}

test "a comparison that fails takes nothing, and loses no latecomer" {
  var sort = LazySort<Int>.new([8, 6, 4, 2])
  expect sort.next(is_less) == 2
  sort.add_items([5, 1, 7])
  expect sort.next_items(3, give_up) fails GaveUp {}
  expect sort.taken == 1 and sort.remaining() == 6
  expect sort.next_items(3, is_less) == [1, 4, 5]
}

test "a look fails if its comparison does, and can be tried again" {
  var sort = LazySort<Int>.new([8, 6, 4, 2])
  expect sort.next(is_less) == 2
  sort.add_items([5, 1, 7])
  expect sort.peek_items(3, give_up) fails GaveUp {}
  expect sort.taken == 1 and sort.remaining() == 6
  expect sort.peek_items(3, is_less) == [1, 4, 5]
  expect sort.next_items(3, give_up) == [1, 4, 5]
}

test "a request fails exactly when one of its comparisons does" (
  shape: Shape,
  size: u8,
  is_long: Bool,
  requests: List<(Request, u8)>,
) {
  set_time_limit(120s)
  cards = shape.cards(if is_long { 257 + 4 * Int(size) } else { size })
  var sort = LazySort(cards), taken = 0
  for (request, share) in requests.first_items(12) {
    failing = 1 + Int(share) * cards.size / 128
    _ = fails_at_comparison(
      failing,
      is_lower,
      before => check(edit sort, edit taken, request, before),
    )
  }
}

// Each request has an allowance of comparisons, and the one after those fails.
test "a comparison that fails takes nothing, and spoils no later answer" (
  shape: Shape,
  size: u8,
  requests: List<(Request, u8)>,
) {
  cards = shape.cards(size)
  var sort = LazySort(cards), taken = 0
  for (request, allowance) in requests {
    within_quota(
      allowance,
      is_lower,
      before => check(edit sort, edit taken, request, before),
    ) catch _ {}

    expect sort.taken == taken
  }

  expect sort.smallest(size, is_lower) == fully_sorted(cards)
}

// A long list is split in other ways.
test "a long list agrees with a full sort, whichever comparisons fail" (
  shape: Shape,
  extra: u8,
  seed: u8,
  requests: List<(Request, u8?)>,
) {
  set_time_limit(120s)
  cards = shape.cards(250 + 8 * Int(extra), seed)
  var sort = LazySort(cards), taken = 0
  for (request, allowance) in requests.first_items(12) {
    quota = allowance.map(share => Int(share) * cards.size / 128) else Int.max_value()
    within_quota(
      quota,
      is_lower,
      before => check(edit sort, edit taken, request, before),
    ) catch _ {}

    expect sort.taken == taken
  }

  check(edit sort, edit taken, :least, is_lower)
  check(edit sort, edit taken, :greatest, is_lower)
  expect sort.smallest(cards.size, is_lower) == fully_sorted(cards)
}

// The second page goes past the first piece. The failure comes while that's being finished, or the
// buckets are filled, or one of them is sorted.
test "a comparison that fails at any stage of the buckets spoils no later answer" {
  set_time_limit(120s)
  cards = each(Shape.scattered, :few_values).cards(20_000)
  sorted = fully_sorted(cards)
  var sort = LazySort(cards)
  expect sort.next_items(20, is_lower) == sorted[..20]

  var trial = copy sort
  cost = counted(is_lower, before => trial.next_items(2000, before)).cost
  quota = each(0..12) * cost / 12
  expect within_quota(quota, is_lower, before => sort.next_items(2000, before)) fails GaveUp {}

  expect sort.taken == 20
  expect sort.least(is_lower) == cards.filter(card => card.value == sorted[0].value)
  expect sort.next_items(cards.size, is_lower) == sorted[20..]
}

// Ordinary input seldom reaches the median of medians. Given the values that an adversary chose,
// the same request makes the same bad pivots again.
test "a comparison that fails among the fallbacks fails its call, and spoils no later answer" {
  set_time_limit(120s)
  positions = numbers_below(each(100, 300))
  rank = each(0, positions.size / 2)
  var adversary = Adversary(positions.size, each(Direction.all)), trial = LazySort(positions)
  _ = trial.nth(rank, (a, b) => adversary.before(a, b))
  sorted = positions.sorted_indexes((a, b) => adversary.is_lower(a, b))

  for failing in 1..=adversary.comparisons by 7 {
    var sort = LazySort(positions)
    expect fails_at_comparison(
      failing,
      (a: Int, b: Int) => adversary.is_lower(a, b),
      before => sort.nth(rank, before),
    )

    expect sort.smallest(positions.size, (a, b) => adversary.is_lower(a, b)) == sorted
  }
}

// What the first failure had drawn is passed by latecomers, and then partly drawn again.
test "pages that fail at any two points, with an addition between them, spoil no later page" {
  set_time_limit(120s)
  cards = each(Shape.scattered, :few_values).cards(8)
  var sort = LazySort(cards), model = Model { arrived: cards, waiting: cards }
  model.check(edit sort, :next, is_lower)
  for allowance in [each(0..24), each(0..24)] {
    sort.add_items(model.arrive([20, 1, 9, 0, 2, 1]))
    within_quota(
      allowance,
      is_lower,
      before => model.check(edit sort, :next_positions(10), before),
    ) catch _ {}
  }

  model.check(edit sort, :next_items(2), is_lower)
  expect sort.next_items(Int.max_value(), is_lower) == fully_sorted(model.waiting)
}

test "a look that fails twice under a small quota succeeds with the README's" {
  var sort = LazySort(cards_of(shuffled(100_000)))
  for _ in 0..2 {
    expect within_quota(50_000, is_lower, before => sort.peek_items(20, before)) fails GaveUp {}
  }

  expect sort.taken == 0

  // That's 20n + 2k log₂ k.
  page = within_quota(2_000_173, is_lower, before => sort.peek_items(20, before))
  expect page.map(card => card.value) == numbers_below(20)
}

test "a look that fails keeps the items that it had found" {
  set_time_limit(120s)
  size = each(200, 2000, 20_000)
  var sort = LazySort(each(Shape.scattered, :few_values, :organ_pipe).cards(size))
  var trial = copy sort
  page = counted(is_lower, before => trial.peek_items(size / 10, before))
  expect within_quota(page.cost, is_lower, before => sort.peek_items(size, before)) fails GaveUp {}
  expect sort.peek_items(page.answer.size, give_up) == page.answer
}

test "a look that fails keeps the passes that it finished, even if it had found no item" {
  var sort = LazySort(cards_of(shuffled(100_000))), trial = copy sort
  page = counted(is_lower, before => trial.peek_items(1, before))
  expect within_quota(page.cost - 1, is_lower, before => sort.peek_items(1, before)) fails GaveUp {}

  // Its last step was to sort a run of up to 12, by comparing every pair.
  expect within_quota(12 * 11 / 2, is_lower, before => sort.peek_items(1, before)) == page.answer
}

test "a look that fails keeps every match that the latecomers had played" {
  var sort = LazySort(cards_of([0]))
  _ = sort.next(is_lower)
  sort.add_items(cards_of(shuffled(1000)))
  for _ in 0..9 {
    expect within_quota(100, is_lower, before => sort.peek_items(1, before)) fails GaveUp {}
  }

  expect counted(is_lower, before => sort.peek_items(1, before)).cost == 99
}

test "a request that fails still begins the sorting, so what's added next arrives late" {
  var sort = LazySort<Int>.new([2, 1])
  expect sort.next(give_up) fails GaveUp {}
  sort.add_items(List.filled_by(1000, at => 3 + at))
  page = counted(is_less, before => sort.next_positions(1, before))
  expect page.answer == [1] and page.cost == 1001
}

test "what a page had found when it failed isn't sorted again, even after an addition" {
  cards = each(Shape.all).cards(9000)
  var sort = sort_with_latecomers(cards), trial = copy sort
  page = counted(is_lower, before => trial.next_items(2000, before))
  expect within_quota(page.cost, is_lower, before => sort.next_items(9000, before)) fails GaveUp {}

  // Each is compared with the first latecomer, in case that's a new one.
  sort.add(Card { value: 5, id: cards.size })
  expect counted(is_lower, before => sort.next_items(2000, before)).cost <= 2000 + 200
}

test "what a page had found when it failed is taken with no comparison, if nothing is added" {
  cards = each(Shape.all).cards(9000)
  var sort = sort_with_latecomers(cards), trial = copy sort
  page = counted(is_lower, before => trial.next_items(100, before))
  expect within_quota(page.cost, is_lower, before => sort.next_items(9000, before)) fails GaveUp {}
  expect sort.next_items(100, give_up) == page.answer
}
