import lazysort { LazySort, Median }
import ./helpers { Ticket, give_up, is_cheaper, is_less }

test "a latecomer is handed out ahead of every larger item that's waiting" {
  var sort = LazySort<Int>.new([50, 20, 40, 10, 30])
  expect sort.next_items(2, is_less) == [10, 20]
  sort.add_items([5, 35])
  expect sort.taken == 2 and sort.remaining() == 5
  expect sort.next_items(3, is_less) == [5, 30, 35]
  expect sort.next_items(10, is_less) == [40, 50] and sort.remaining() == 0
}

test "ties go to the earlier position" {
  var sort = LazySort<Int>.new([3, 4, 3, 4])
  expect sort.next(is_less) == 3
  sort.add_items([3, 4])
  expect sort.next_positions(10, is_less) == [2, 4, 1, 3, 5]
}

test "the other requests are about all of the items, and take none" {
  var sort = LazySort<Int>.new([7, 3, 9])
  expect sort.next(is_less) == 3
  expect sort.median(is_less) == Median { lower: 7, upper: 7 }
  expect sort.least(is_less) == [3] and sort.greatest(is_less) == [9]
  sort.add_items([1, 9, 1])
  expect sort.smallest(3, is_less) == [1, 1, 3]
  expect sort.median(is_less) == Median { lower: 3, upper: 7 }
  expect sort.least(is_less) == [1, 1] and sort.greatest(is_less) == [9, 9]
  expect sort.nth(5, is_less) == 9
  expect sort.positions(0, 6, is_less) == [3, 5, 1, 0, 2, 4]
  expect sort.taken == 1
  expect sort.next_items(3, is_less) == [1, 1, 7]
}

test "items can be added to a sort that's empty or used up" {
  var sort = LazySort<Int>.new([])
  expect sort.next(is_less) is none
  sort.add_items([2, 1])
  expect sort.next_items(5, is_less) == [1, 2]
  expect sort.next(is_less) is none
  sort.add_items([])
  sort.add(0)
  expect sort.median(is_less) == Median { lower: 1, upper: 1 }
  expect sort.next(is_less) == 0
  expect sort.taken == 3 and sort.remaining() == 0
}

test "items that can't be copied are added, taken by position and given back" {
  var sort = LazySort([9, 4, 6].map(price => Ticket { price }))
  expect sort.next_positions(1, is_cheaper) == [1]
  sort.add(Ticket { price: 2 })
  sort.add_items([Ticket { price: 6 }])
  expect sort.next_positions(3, is_cheaper) == [3, 2, 4]
  expect sort.into_items().map(ticket => ticket.price) == [9, 4, 6, 2, 6]
}

test "after an addition, a count may still be zero or too large" {
  var sort = LazySort<Int>.new([2, 4])
  expect sort.next(is_less) == 2
  sort.add_items([5, 3])
  expect sort.next_positions(0, give_up).is_empty()
  expect sort.next_positions(Int.max_value(), is_less) == [3, 1, 2]
  expect sort.next_items(Int.max_value(), is_less).is_empty() and sort.taken == 4
}

test "borrowed items can be added too" {
  text: Text = "pear fig apple kiwi"
  var words = LazySort(text[..8].words().list())
  expect words.next((a, b) => a < b) == "fig"
  words.add(text[9..14])
  words.add_items(text[15..].words().list())
  expect words.next_items(5, (a, b) => a < b) == ["apple", "kiwi", "pear"]
}

test "a copy of a sort with latecomers goes its own way" {
  var sort = LazySort<Int>.new([50, 20, 40])
  expect sort.next(is_less) == 20
  sort.add(30)
  expect sort.peek_items(2, is_less) == [30, 40]

  var other = copy sort
  other.add(10)
  expect other.next_items(10, is_less) == [10, 30, 40, 50]
  expect sort.taken == 1
  expect sort.next_items(10, is_less) == [30, 40, 50]
}

test "a copy of a sort's own items can be added to it" {
  var sort = LazySort<Int>.new([2, 1])
  expect sort.next(is_less) == 1
  sort.add_items(copy sort.items)
  expect sort.next_positions(10, is_less) == [3, 0, 2]
  expect sort.taken == 4 and sort.least(is_less) == [1, 1]
}

test "items that all tie are known to tie for both ends, until others are added" {
  var sort = LazySort<Int>.new([7, 7, 7])
  expect sort.least(is_less) == [7, 7, 7]
  expect sort.greatest(give_up) == [7, 7, 7]
  sort.add_items([9, 5])
  expect sort.least(is_less) == [5] and sort.greatest(is_less) == [9]
}
