import lazysort { LazySort, Median }
import random
import ./helpers { GaveUp, give_up, is_less, numbers_below, within_quota }
import ./model { Model, Request }
import ./shapes { Shape, is_lower }

test "a look gives what's next, and takes nothing" {
  var sort = LazySort<Int>.new([50, 20, 40, 10, 30])
  expect sort.peek(is_less) == 10
  expect sort.peek_items(3, is_less) == [10, 20, 30]
  expect sort.taken == 0 and sort.remaining() == 5
  expect sort.next_items(2, is_less) == [10, 20]
  expect sort.peek_items(10, is_less) == [30, 40, 50]
}

test "a look sees the latecomers, and not what's been taken" {
  var sort = LazySort<Int>.new([50, 20, 40, 10, 30])
  expect sort.next_items(2, is_less) == [10, 20]
  sort.add_items([5, 35])
  expect sort.peek_items(3, is_less) == [5, 30, 35]
  expect sort.taken == 2 and sort.remaining() == 5
  expect sort.next(is_less) == 5
  expect sort.peek_items(3, is_less) == [30, 35, 40]
  expect sort.next_items(10, is_less) == [30, 35, 40, 50]
}

test "a look by position breaks ties as taking does, with a median in between" {
  var sort = LazySort<Int>.new([3, 4, 3, 4])
  expect sort.next(is_less) == 3
  sort.add_items([3, 4])
  expect sort.peek_positions(10, is_less) == [2, 4, 1, 3, 5]
  expect sort.median(is_less) == Median { lower: 3, upper: 4 }
  expect sort.next_positions(10, is_less) == [2, 4, 1, 3, 5]
  expect sort.peek(is_less) is none
}

test "a thousand that were looked at are looked at again, and taken in pages, with no comparison" {
  set_time_limit(120s)
  var rng = random.new(1), numbers = numbers_below(100_000)
  rng.shuffle(edit numbers)
  added = List.filled_by(each(100_000, 0), _ => rng.below(100_000))
  expected = copy (numbers.sorted()[20..] + added).sorted()[..1000]

  var sort = LazySort(numbers)
  _ = sort.next_items(20, is_less)
  sort.add_items(added)
  expect sort.peek_items(1000, is_less) == expected
  expect sort.peek_items(1000, give_up) == expected
  for page in expected.chunks(20) { expect sort.next_items(20, give_up) == page }
}

test "an item that's added after a look goes ahead of the larger ones that were seen" {
  var sort = LazySort<Int>.new([50, 20, 40])
  expect sort.peek_items(2, is_less) == [20, 40]
  sort.add(30)
  expect sort.peek_items(3, is_less) == [20, 30, 40]
  sort.add_items([30, 10])
  expect sort.peek(is_less) == 10
  expect sort.next_positions(10, is_less) == [5, 1, 3, 4, 2, 0]
}

test "a page that was looked at stays free after a shorter look, a failure or an empty addition" {
  var sort = LazySort<Int>.new([80, 60, 40, 20])
  expect sort.next(is_less) == 20
  sort.add_items([50, 10, 70, 90])
  expect sort.peek_items(3, is_less) == [10, 40, 50]
  expect sort.peek(give_up) == 10
  expect sort.peek_items(7, give_up) fails GaveUp {}
  expect sort.next_items(7, give_up) fails GaveUp {}
  sort.add_items([])
  expect sort.next_items(3, give_up) == [10, 40, 50]
}

// The look comes on top of whatever the earlier requests left. Those that follow it may fail.
test "what was looked at is looked at again and taken with no comparison, whatever is asked next" (
  shape: Shape,
  size: u8,
  is_long: Bool,
  added: u8?,
  count: u8,
  earlier: List<Request>,
  later: List<(Request, u8)>,
) {
  set_time_limit(120s)
  cards = shape.cards(if is_long { 257 + Int(size) } else { size })
  var sort = LazySort(cards), model = Model { arrived: cards, waiting: cards }
  for request in earlier.first_items(2) { model.check(edit sort, request, is_lower) }
  sort.add_items(model.arrive(shape.cards(added else 0, 1).map(card => card.value)))
  model.check(edit sort, :peek_items(count), is_lower)
  seen_up_to = sort.taken + count

  for (request, allowance) in later.first_items(8) {
    within_quota(allowance, is_lower, before => model.check(edit sort, request, before)) catch _ {}

    if sort.taken >= seen_up_to { break }
    rest = u8(seen_up_to - sort.taken)
    for again in [Request.peek, :peek_positions(rest), :peek_items(rest / 2), :next] {
      model.check(edit sort, again, give_up)
    }
  }

  model.check(edit sort, :next_items(u8(max(0, seen_up_to - sort.taken))), give_up)
}
