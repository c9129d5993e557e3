// Mixes of requests, checked against the plain versions in model.tests.
import lazysort { LazySort }
import ./adversary { Adversary, Direction }
import ./helpers {
  Card, GaveUp, Shape, cards_of, counted, fails_at_comparison, fully_sorted, give_up, is_less,
  is_lower, numbers_below, within_quota,
}
import ./model { Model, Request, check }

test "each request carries on where the last one stopped" {
  var numbers = LazySort<Int>.new([40, 10, 50, 30, 20])
  expect numbers.next(is_less) == 10
  expect numbers.next_items(2, is_less) == [20, 30]
  expect numbers.taken == 3 and numbers.remaining() == 2
  expect numbers.next_items(Int.max_value(), is_less) == [40, 50]
  expect numbers.next(is_less) is none
  expect numbers.next_items(1, is_less).is_empty() and numbers.taken == 5
}

test "pages of positions and of copies share one place in the order" {
  var numbers = LazySort<Int>.new([40, 10, 50, 30, 20])
  expect numbers.next_positions(2, is_less) == [1, 4]
  expect numbers.next(is_less) == 30
  expect numbers.next_positions(0, is_less).is_empty() and numbers.taken == 3
  expect numbers.next_positions(Int.max_value(), is_less) == [0, 2]
  expect numbers.next_positions(1, is_less).is_empty() and numbers.taken == 5
}

test "pages of any size add up to a full sort" {
  set_time_limit(120s)
  cards = each(Shape.all).cards(300)
  page_size = each(1, 7, 8, 299, 300, 301)
  var sort = LazySort(cards), read_so_far = List<Card>()
  while sort.remaining() > 0 { read_so_far.append(sort.next_items(page_size, is_lower)) }
  expect read_so_far == fully_sorted(cards)
}

test "any mix of requests agrees with a full sort" (
  shape: Shape,
  size: u8,
  seed: u8,
  requests: List<Request>,
) {
  cards = shape.cards(size, seed)
  var sort = LazySort(cards), taken = 0
  for request in requests {
    check(edit sort, edit taken, request, is_lower)
    expect sort.taken == taken and sort.remaining() == size - taken and sort.items == cards
  }
}

// Each request has an allowance of comparisons, and the one after those fails.
test "a comparison that fails takes nothing, and spoils no later answer" (
  shape: Shape,
  size: u8,
  requests: List<(Request, u8)>,
) {
  cards = shape.cards(size)
  var sort = LazySort(cards), taken = 0
  for (request, allowance) in requests {
    within_quota(
      allowance,
      is_lower,
      before => check(edit sort, edit taken, request, before),
    ) catch _ {}

    expect sort.taken == taken
  }

  expect sort.smallest(size, is_lower) == fully_sorted(cards)
}

test "a comparison's failure reaches the caller" {
  var sort = LazySort(cards_of([2, 1]))
  expect sort.next(give_up) fails GaveUp {}
  expect sort.remaining() == 2
}

// A long list is split in other ways.
test "a long list agrees with a full sort too, whichever comparisons fail" (
  shape: Shape,
  extra: u8,
  seed: u8,
  requests: List<(Request, u8?)>,
) {
  set_time_limit(120s)
  cards = shape.cards(250 + 8 * Int(extra), seed)
  var sort = LazySort(cards), taken = 0
  for (request, allowance) in requests.first_items(12) {
    quota = allowance.map(share => Int(share) * cards.size / 128) else Int.max_value()
    within_quota(
      quota,
      is_lower,
      before => check(edit sort, edit taken, request, before),
    ) catch _ {}

    expect sort.taken == taken
  }

  check(edit sort, edit taken, :least, is_lower)
  check(edit sort, edit taken, :greatest, is_lower)
  expect sort.smallest(cards.size, is_lower) == fully_sorted(cards)
}

// The second page goes past the first piece. The failure comes while that's being finished, or the
// buckets are filled, or one of them is sorted.
test "a comparison that fails at any stage of the buckets spoils no later answer" {
  set_time_limit(120s)
  cards = each(Shape.scattered, :few_values).cards(20_000)
  sorted = fully_sorted(cards)
  var sort = LazySort(cards)
  expect sort.next_items(20, is_lower) == sorted[..20]

  var trial = copy sort
  cost = counted(is_lower, before => trial.next_items(2000, before)).cost
  quota = each(0..12) * cost / 12
  expect within_quota(quota, is_lower, before => sort.next_items(2000, before)) fails GaveUp {}

  expect sort.taken == 20
  expect sort.least(is_lower) == cards.filter(card => card.value == sorted[0].value)
  expect sort.next_items(cards.size, is_lower) == sorted[20..]
}

test "a request fails exactly when one of its comparisons does" (
  shape: Shape,
  size: u8,
  is_long: Bool,
  requests: List<(Request, u8)>,
) {
  set_time_limit(120s)
  cards = shape.cards(if is_long { 257 + 4 * Int(size) } else { size })
  var sort = LazySort(cards), taken = 0
  for (request, share) in requests.first_items(12) {
    failing = 1 + Int(share) * cards.size / 128
    _ = fails_at_comparison(
      failing,
      is_lower,
      before => check(edit sort, edit taken, request, before),
    )
  }
}

// Ordinary input seldom reaches the median of medians. Given the values that an adversary chose,
// the same request makes the same bad pivots again.
test "a comparison that fails among the fallbacks fails its call, and spoils no later answer" {
  set_time_limit(120s)
  positions = numbers_below(each(100, 300))
  rank = each(0, positions.size / 2)
  var adversary = Adversary(positions.size, each(Direction.all)), trial = LazySort(positions)
  _ = trial.nth(rank, (a, b) => adversary.before(a, b))
  sorted = positions.sorted_indexes((a, b) => adversary.is_lower(a, b))

  for failing in 1..=adversary.comparisons by 7 {
    var sort = LazySort(positions)
    expect fails_at_comparison(
      failing,
      (a: Int, b: Int) => adversary.is_lower(a, b),
      before => sort.nth(rank, before),
    )

    expect sort.smallest(positions.size, (a, b) => adversary.is_lower(a, b)) == sorted
  }
}

test "any request remembers its work, so the same answer again needs no comparison" (
  shape: Shape,
  size: u8,
  is_long: Bool,
  requests: List<Request>,
) {
  set_time_limit(120s)
  cards = shape.cards(if is_long { 257 + 4 * Int(size) } else { size })
  var sort = LazySort(cards), taken = 0
  for request in requests.first_items(12) {
    check(edit sort, edit taken, request, is_lower)
    match request {
      :next | :next_items(_) | :next_positions(_) => _ = sort.smallest(taken, give_up)
      else => check(edit sort, edit taken, request, give_up)
    }
  }
}

// A request may have one comparison that fails.
type Step = add(u8) | add_items(Shape, u8) | ask(Request) | ask_and_fail(Request, u8)

test "any mix of additions and requests agrees with the plain version, whichever comparisons fail" (
  shape: Shape,
  size: u8,
  is_long: Bool,
  steps: List<Step>,
) {
  set_time_limit(120s)
  cards = shape.cards(if is_long { 257 + Int(size) } else { size % 20 })
  var sort = LazySort(cards), model = Model { arrived: cards, waiting: cards }
  for step in steps.first_items(30) {
    match step {
      :add(value) => sort.add(model.arrive([Int(value) % 16 - 4])[0])
      :add_items(batch, count) => {
        sort.add_items(model.arrive(batch.cards(count % 80).map(card => card.value)))
      }
      :ask(request) => model.check(edit sort, request, is_lower)
      :ask_and_fail(request, share) => {
        failing = 1 + Int(share) * model.arrived.size / 128
        _ = fails_at_comparison(
          failing,
          is_lower,
          before => model.check(edit sort, request, before),
        )
      }
    }

    expect sort.items == model.arrived and sort.remaining() == model.waiting.size
    expect sort.taken == model.arrived.size - model.waiting.size
  }

  expect sort.next_items(Int.max_value(), is_lower) == fully_sorted(model.waiting)
  expect sort.into_items() == model.arrived
}

// What the first failure had drawn is passed by latecomers, and then partly drawn again.
test "pages that fail at any two points, with an addition between them, spoil no later page" {
  set_time_limit(120s)
  cards = each(Shape.scattered, :few_values).cards(8)
  var sort = LazySort(cards), model = Model { arrived: cards, waiting: cards }
  model.check(edit sort, :next, is_lower)
  for allowance in [each(0..24), each(0..24)] {
    sort.add_items(model.arrive([20, 1, 9, 0, 2, 1]))
    within_quota(
      allowance,
      is_lower,
      before => model.check(edit sort, :next_positions(10), before),
    ) catch _ {}
  }

  model.check(edit sort, :next_items(2), is_lower)
  expect sort.next_items(Int.max_value(), is_lower) == fully_sorted(model.waiting)
}

// The look comes on top of whatever the earlier requests left. Those that follow it may fail.
test "what was looked at is looked at again and taken with no comparison, whatever is asked next" (
  shape: Shape,
  size: u8,
  is_long: Bool,
  added: u8?,
  count: u8,
  earlier: List<Request>,
  later: List<(Request, u8)>,
) {
  set_time_limit(120s)
  cards = shape.cards(if is_long { 257 + Int(size) } else { size })
  var sort = LazySort(cards), model = Model { arrived: cards, waiting: cards }
  for request in earlier.first_items(2) { model.check(edit sort, request, is_lower) }
  sort.add_items(model.arrive(shape.cards(added else 0, 1).map(card => card.value)))
  model.check(edit sort, :peek_items(count), is_lower)
  seen_up_to = sort.taken + count

  for (request, allowance) in later.first_items(8) {
    within_quota(allowance, is_lower, before => model.check(edit sort, request, before)) catch _ {}

    if sort.taken >= seen_up_to { break }
    rest = u8(seen_up_to - sort.taken)
    for again in [Request.peek, :peek_positions(rest), :peek_items(rest / 2), :next] {
      model.check(edit sort, again, give_up)
    }
  }

  model.check(edit sort, :next_items(u8(max(0, seen_up_to - sort.taken))), give_up)
}
