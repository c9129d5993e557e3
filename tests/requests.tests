// Mixes of requests, checked against the plain versions in model.tests.
import lazysort { LazySort }
import ./helpers {
  Card, Shape, fails_at_comparison, fully_sorted, give_up, is_less, is_lower, within_quota,
}
import ./model { Model, Request, check }

test "each request carries on where the last one stopped" {
  var numbers = LazySort<Int>.new([40, 10, 50, 30, 20])
  expect numbers.next(is_less) == 10
  expect numbers.next_items(2, is_less) == [20, 30]
  expect numbers.taken == 3 and numbers.remaining() == 2
  expect numbers.next_items(Int.max_value(), is_less) == [40, 50]
  expect numbers.next(is_less) is none
  expect numbers.next_items(1, is_less).is_empty() and numbers.taken == 5
}

test "pages of positions and of copies share one place in the order" {
  var numbers = LazySort<Int>.new([40, 10, 50, 30, 20])
  expect numbers.next_positions(2, is_less) == [1, 4]
  expect numbers.next(is_less) == 30
  expect numbers.next_positions(0, is_less).is_empty() and numbers.taken == 3
  expect numbers.next_positions(Int.max_value(), is_less) == [0, 2]
  expect numbers.next_positions(1, is_less).is_empty() and numbers.taken == 5
}

test "pages of any size add up to a full sort" {
  set_time_limit(120s)
  cards = each(Shape.all).cards(300)
  page_size = each(1, 7, 8, 299, 300, 301)
  var sort = LazySort(cards), read_so_far = List<Card>()
  while sort.remaining() > 0 { read_so_far.append(sort.next_items(page_size, is_lower)) }
  expect read_so_far == fully_sorted(cards)
}

test "any mix of requests agrees with a full sort" (
  shape: Shape,
  size: u8,
  seed: u8,
  requests: List<Request>,
) {
  cards = shape.cards(size, seed)
  var sort = LazySort(cards), taken = 0
  for request in requests {
    check(edit sort, edit taken, request, is_lower)
    expect sort.taken == taken and sort.remaining() == size - taken and sort.items == cards
  }
}

test "any request remembers its work, so the same answer again needs no comparison" (
  shape: Shape,
  size: u8,
  is_long: Bool,
  requests: List<Request>,
) {
  set_time_limit(120s)
  cards = shape.cards(if is_long { 257 + 4 * Int(size) } else { size })
  var sort = LazySort(cards), taken = 0
  for request in requests.first_items(12) {
    check(edit sort, edit taken, request, is_lower)
    match request {
      :next | :next_items(_) | :next_positions(_) => _ = sort.smallest(taken, give_up)
      else => check(edit sort, edit taken, request, give_up)
    }
  }
}

// A request may have one comparison that fails.
type Step = add(u8) | add_items(Shape, u8) | ask(Request) | ask_and_fail(Request, u8)

test "any mix of additions and requests agrees with the plain version, whichever comparisons fail" (
  shape: Shape,
  size: u8,
  is_long: Bool,
  steps: List<Step>,
) {
  set_time_limit(120s)
  cards = shape.cards(if is_long { 257 + Int(size) } else { size % 20 })
  var sort = LazySort(cards), model = Model { arrived: cards, waiting: cards }
  for step in steps.first_items(30) {
    match step {
      :add(value) => sort.add(model.arrive([Int(value) % 16 - 4])[0])
      :add_items(batch, count) => {
        sort.add_items(model.arrive(batch.cards(count % 80).map(card => card.value)))
      }
      :ask(request) => model.check(edit sort, request, is_lower)
      :ask_and_fail(request, share) => {
        failing = 1 + Int(share) * model.arrived.size / 128
        _ = fails_at_comparison(
          failing,
          is_lower,
          before => model.check(edit sort, request, before),
        )
      }
    }

    expect sort.items == model.arrived and sort.remaining() == model.waiting.size
    expect sort.taken == model.arrived.size - model.waiting.size
  }

  expect sort.next_items(Int.max_value(), is_lower) == fully_sorted(model.waiting)
  expect sort.into_items() == model.arrived
}

// The look comes on top of whatever the earlier requests left. Those that follow it may fail.
test "what was looked at is looked at again and taken with no comparison, whatever is asked next" (
  shape: Shape,
  size: u8,
  is_long: Bool,
  added: u8?,
  count: u8,
  earlier: List<Request>,
  later: List<(Request, u8)>,
) {
  set_time_limit(120s)
  cards = shape.cards(if is_long { 257 + Int(size) } else { size })
  var sort = LazySort(cards), model = Model { arrived: cards, waiting: cards }
  for request in earlier.first_items(2) { model.check(edit sort, request, is_lower) }
  sort.add_items(model.arrive(shape.cards(added else 0, 1).map(card => card.value)))
  model.check(edit sort, :peek_items(count), is_lower)
  seen_up_to = sort.taken + count

  for (request, allowance) in later.first_items(8) {
    within_quota(allowance, is_lower, before => model.check(edit sort, request, before)) catch _ {}

    if sort.taken >= seen_up_to { break }
    rest = u8(seen_up_to - sort.taken)
    for again in [Request.peek, :peek_positions(rest), :peek_items(rest / 2), :next] {
      model.check(edit sort, again, give_up)
    }
  }

  model.check(edit sort, :next_items(u8(max(0, seen_up_to - sort.taken))), give_up)
}
