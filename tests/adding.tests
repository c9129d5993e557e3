import lazysort { LazySort, Median }
import ./helpers { fails_at_comparison, fully_sorted, give_up, is_less }
import ./model { Model, Request }
import ./shapes { Shape, is_lower }

test "a latecomer is handed out ahead of every larger item that's waiting" {
  var sort = LazySort<Int>.new([50, 20, 40, 10, 30])
  expect sort.next_items(2, is_less) == [10, 20]
  sort.add_items([5, 35])
  expect sort.taken == 2 and sort.remaining() == 5
  expect sort.next_items(3, is_less) == [5, 30, 35]
  expect sort.next_items(10, is_less) == [40, 50] and sort.remaining() == 0
}

test "ties go to the earlier position" {
  var sort = LazySort<Int>.new([3, 4, 3, 4])
  expect sort.next(is_less) == 3
  sort.add_items([3, 4])
  expect sort.next_positions(10, is_less) == [2, 4, 1, 3, 5]
}

test "the other requests are about all of the items, and take none" {
  var sort = LazySort<Int>.new([7, 3, 9])
  expect sort.next(is_less) == 3
  expect sort.median(is_less) == Median { lower: 7, upper: 7 }
  expect sort.least(is_less) == [3] and sort.greatest(is_less) == [9]
  sort.add_items([1, 9, 1])
  expect sort.smallest(3, is_less) == [1, 1, 3]
  expect sort.median(is_less) == Median { lower: 3, upper: 7 }
  expect sort.least(is_less) == [1, 1] and sort.greatest(is_less) == [9, 9]
  expect sort.nth(5, is_less) == 9
  expect sort.positions(0, 6, is_less) == [3, 5, 1, 0, 2, 4]
  expect sort.taken == 1
  expect sort.next_items(3, is_less) == [1, 1, 7]
}

test "items can be added to a sort that's empty or used up" {
  var sort = LazySort<Int>.new([])
  expect sort.next(is_less) is none
  sort.add_items([2, 1])
  expect sort.next_items(5, is_less) == [1, 2]
  expect sort.next(is_less) is none
  sort.add_items([])
  sort.add(0)
  expect sort.median(is_less) == Median { lower: 1, upper: 1 }
  expect sort.next(is_less) == 0
  expect sort.taken == 3 and sort.remaining() == 0
}

test "a copy of a sort with latecomers goes its own way" {
  var sort = LazySort<Int>.new([50, 20, 40])
  expect sort.next(is_less) == 20
  sort.add(30)
  expect sort.peek_items(2, is_less) == [30, 40]

  var other = copy sort
  other.add(10)
  expect other.next_items(10, is_less) == [10, 30, 40, 50]
  expect sort.taken == 1
  expect sort.next_items(10, is_less) == [30, 40, 50]
}

test "a copy of a sort's own items can be added to it" {
  var sort = LazySort<Int>.new([2, 1])
  expect sort.next(is_less) == 1
  sort.add_items(copy sort.items)
  expect sort.next_positions(10, is_less) == [3, 0, 2]
  expect sort.taken == 4 and sort.least(is_less) == [1, 1]
}

test "items that all tie are known to tie for both ends, until others are added" {
  var sort = LazySort<Int>.new([7, 7, 7])
  expect sort.least(is_less) == [7, 7, 7]
  expect sort.greatest(give_up) == [7, 7, 7]
  sort.add_items([9, 5])
  expect sort.least(is_less) == [5] and sort.greatest(is_less) == [9]
}

// A request may have one comparison that fails.
type Step = add(u8) | add_items(Shape, u8) | ask(Request) | ask_and_fail(Request, u8)

test "any mix of additions and requests agrees with the plain version, whichever comparisons fail" (
  shape: Shape,
  size: u8,
  is_long: Bool,
  steps: List<Step>,
) {
  set_time_limit(120s)
  cards = shape.cards(if is_long { 257 + Int(size) } else { size % 20 })
  var sort = LazySort(cards), model = Model { arrived: cards, waiting: cards }
  for step in steps.first_items(30) {
    match step {
      :add(value) => sort.add(model.arrive([Int(value) % 16 - 4])[0])
      :add_items(batch, count) => {
        sort.add_items(model.arrive(batch.cards(count % 80).map(card => card.value)))
      }
      :ask(request) => model.check(edit sort, request, is_lower)
      :ask_and_fail(request, share) => {
        failing = 1 + Int(share) * model.arrived.size / 128
        _ = fails_at_comparison(
          failing,
          is_lower,
          before => model.check(edit sort, request, before),
        )
      }
    }

    expect sort.items == model.arrived and sort.remaining() == model.waiting.size
    expect sort.taken == model.arrived.size - model.waiting.size
  }

  expect sort.next_items(Int.max_value(), is_lower) == fully_sorted(model.waiting)
  expect sort.into_items() == model.arrived
}
