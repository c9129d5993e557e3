import lazysort { LazySort, Median }
import random
import sim
import tasks
import ./helpers { GaveUp, Ticket, give_up, is_cheaper, is_less, numbers_below }

test "a look gives what's next, and takes nothing" {
  var sort = LazySort<Int>.new([50, 20, 40, 10, 30])
  expect sort.peek(is_less) == 10
  expect sort.peek_items(3, is_less) == [10, 20, 30]
  expect sort.taken == 0 and sort.remaining() == 5
  expect sort.next_items(2, is_less) == [10, 20]
  expect sort.peek_items(10, is_less) == [30, 40, 50]
}

test "a look sees the latecomers, and not what's been taken" {
  var sort = LazySort<Int>.new([50, 20, 40, 10, 30])
  expect sort.next_items(2, is_less) == [10, 20]
  sort.add_items([5, 35])
  expect sort.peek_items(3, is_less) == [5, 30, 35]
  expect sort.taken == 2 and sort.remaining() == 5
  expect sort.next(is_less) == 5
  expect sort.peek_items(3, is_less) == [30, 35, 40]
  expect sort.next_items(10, is_less) == [30, 35, 40, 50]
}

test "a look by position breaks ties as taking does, with a median in between" {
  var sort = LazySort<Int>.new([3, 4, 3, 4])
  expect sort.next(is_less) == 3
  sort.add_items([3, 4])
  expect sort.peek_positions(10, is_less) == [2, 4, 1, 3, 5]
  expect sort.median(is_less) == Median { lower: 3, upper: 4 }
  expect sort.next_positions(10, is_less) == [2, 4, 1, 3, 5]
  expect sort.peek(is_less) is none
}

test "a look may find nothing, and its count may be zero or too large" {
  var empty = LazySort<Int>.new([])
  expect empty.peek(is_less) is none
  expect empty.peek_items(5, is_less).is_empty() and empty.peek_positions(5, is_less).is_empty()

  var sort = LazySort<Int>.new([2, 1])
  expect sort.peek_items(0, is_less).is_empty()
  expect sort.peek_items(Int.max_value(), is_less) == [1, 2]
  expect sort.next(is_less) == 1
  expect sort.peek_items(Int.max_value(), is_less) == [2]
  expect sort.peek_positions(Int.max_value(), is_less) == [0]

  sort.add(0)
  expect sort.peek_items(0, is_less).is_empty()
  expect sort.peek_items(Int.max_value(), is_less) == [0, 2]
  expect sort.peek_positions(Int.max_value(), is_less) == [2, 0]
}

test "a negative count is a mistake, even if nothing is waiting" {
  sim.allow_panics(1)
  size = each(0, 3)
  is_by_position = each(true, false)
  expect tasks.isolated(() => {
    var sort = LazySort(List.filled(size, 7))
    if is_by_position {
      _ = sort.peek_positions(-1, is_less)
    } else {
      _ = sort.peek_items(-1, is_less)
    }
  }) fails tasks.StopReport { .. }
}

test "items that can't be copied are looked at by position" {
  var sort = LazySort([9, 4, 6].map(price => Ticket { price }))
  expect sort.peek_positions(2, is_cheaper) == [1, 2]
  expect sort.next_positions(1, is_cheaper) == [1]
  expect sort.into_items().map(ticket => ticket.price) == [9, 4, 6]
}

test "a thousand that were looked at are looked at again, and taken in pages, with no comparison" {
  set_time_limit(120s)
  var rng = random.new(1), numbers = numbers_below(100_000)
  rng.shuffle(edit numbers)
  added = List.filled_by(each(100_000, 0), _ => rng.below(100_000))
  expected = copy (numbers.sorted()[20..] + added).sorted()[..1000]

  var sort = LazySort(numbers)
  _ = sort.next_items(20, is_less)
  sort.add_items(added)
  expect sort.peek_items(1000, is_less) == expected
  expect sort.peek_items(1000, give_up) == expected
  for page in expected.chunks(20) { expect sort.next_items(20, give_up) == page }
}

test "an item that's added after a look goes ahead of the larger ones that were seen" {
  var sort = LazySort<Int>.new([50, 20, 40])
  expect sort.peek_items(2, is_less) == [20, 40]
  sort.add(30)
  expect sort.peek_items(3, is_less) == [20, 30, 40]
  sort.add_items([30, 10])
  expect sort.peek(is_less) == 10
  expect sort.next_positions(10, is_less) == [5, 1, 3, 4, 2, 0]
}

test "a page that was looked at stays free after a shorter look, a failure or an empty addition" {
  var sort = LazySort<Int>.new([80, 60, 40, 20])
  expect sort.next(is_less) == 20
  sort.add_items([50, 10, 70, 90])
  expect sort.peek_items(3, is_less) == [10, 40, 50]
  expect sort.peek(give_up) == 10
  expect sort.peek_items(7, give_up) fails GaveUp {}
  expect sort.next_items(7, give_up) fails GaveUp {}
  sort.add_items([])
  expect sort.next_items(3, give_up) == [10, 40, 50]
}
