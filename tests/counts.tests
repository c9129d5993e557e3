// Counts and ranks that are zero, too large or negative. Only a negative count is a mistake.
import lazysort { LazySort }
import sim
import tasks
import ./helpers { give_up, is_less }
import ./shapes { cards_of, is_lower }

test "a count may be zero or too large, and a rank that's out of range finds nothing" {
  cards = cards_of([2, 1])
  var sort = LazySort(cards)
  expect sort.smallest(0, is_lower).is_empty()
  expect sort.smallest(Int.max_value(), is_lower) == [cards[1], cards[0]]
  expect sort.nth(each(Int.min_value(), -1, 2, Int.max_value()), is_lower) is none
}

test "a page of positions is cut short at the end, however large its numbers are" {
  var sort = LazySort(cards_of([30, 10, 20]))
  expect sort.positions(1, Int.max_value(), is_lower) == [2, 0]
  expect sort.positions(each(3, 4, Int.max_value()), each(0, 1, Int.max_value()), is_lower)
    .is_empty()
}

test "after an addition, a count may still be zero or too large" {
  var sort = LazySort<Int>.new([2, 4])
  expect sort.next(is_less) == 2
  sort.add_items([5, 3])
  expect sort.next_positions(0, give_up).is_empty()
  expect sort.next_positions(Int.max_value(), is_less) == [3, 1, 2]
  expect sort.next_items(Int.max_value(), is_less).is_empty() and sort.taken == 4
}

test "a look may find nothing, and its count may be zero or too large" {
  var empty = LazySort<Int>.new([])
  expect empty.peek(is_less) is none
  expect empty.peek_items(5, is_less).is_empty() and empty.peek_positions(5, is_less).is_empty()

  var sort = LazySort<Int>.new([2, 1])
  expect sort.peek_items(0, is_less).is_empty()
  expect sort.peek_items(Int.max_value(), is_less) == [1, 2]
  expect sort.next(is_less) == 1
  expect sort.peek_items(Int.max_value(), is_less) == [2]
  expect sort.peek_positions(Int.max_value(), is_less) == [0]

  sort.add(0)
  expect sort.peek_items(0, is_less).is_empty()
  expect sort.peek_items(Int.max_value(), is_less) == [0, 2]
  expect sort.peek_positions(Int.max_value(), is_less) == [2, 0]
}

test "a negative count is a mistake, also in a sort of nothing" {
  sim.allow_panics(1)
  way = each(0..5)
  expect tasks.isolated(() => {
    var sort = LazySort<Int>.new([])
    _ = match way {
      0 => sort.next_items(-1, is_less)
      1 => sort.next_positions(-1, is_less)
      2 => sort.smallest(-1, is_less)
      3 => sort.positions(0, -1, is_less)
      else => sort.positions(-1, 0, is_less)
    }
  }) fails tasks.StopReport { .. }
}

test "a look with a negative count is a mistake, even if nothing is waiting" {
  sim.allow_panics(1)
  size = each(0, 3)
  is_by_position = each(true, false)
  expect tasks.isolated(() => {
    var sort = LazySort(List.filled(size, 7))
    if is_by_position {
      _ = sort.peek_positions(-1, is_less)
    } else {
      _ = sort.peek_items(-1, is_less)
    }
  }) fails tasks.StopReport { .. }
}

test "a negative count is still a mistake once there are latecomers" {
  sim.allow_panics(1)
  is_look = each(true, false)
  var sort = LazySort<Int>.new([2, 1])
  expect sort.next(is_less) == 1
  sort.add(3)
  expect tasks.isolated(() => {
    var own = copy sort
    _ = if is_look { own.peek_positions(-1, is_less) } else { own.next_positions(-1, is_less) }
  }) fails tasks.StopReport { .. }
}
