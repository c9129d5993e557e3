// A request has nothing to give if the sort is empty, its count is zero, or it starts past the end.
import lazysort { LazySort }
import ./helpers { counted, is_less, shuffled }

type Request =
  | next
  | next_items
  | next_positions
  | peek
  | peek_items
  | peek_positions
  | nth
  | smallest
  | positions
  | median
  | least
  | greatest

fn Request.gives_nothing(self, edit sort: LazySort<Int>) -> Bool {
  match self {
    :next => sort.next(is_less) is none
    :next_items => sort.next_items(20, is_less).is_empty()
    :next_positions => sort.next_positions(20, is_less).is_empty()
    :peek => sort.peek(is_less) is none
    :peek_items => sort.peek_items(20, is_less).is_empty()
    :peek_positions => sort.peek_positions(20, is_less).is_empty()
    :nth => sort.nth(0, is_less) is none
    :smallest => sort.smallest(20, is_less).is_empty()
    :positions => sort.positions(0, 20, is_less).is_empty()
    :median => sort.median(is_less) is none
    :least => sort.least(is_less).is_empty()
    :greatest => sort.greatest(is_less).is_empty()
  }
}

test "items that arrive after an empty sort was asked anything cost what they do in a new sort" {
  set_time_limit(120s)
  numbers = shuffled(200_000)
  var fresh = LazySort(numbers)
  first = counted(is_less, before => fresh.next_items(20, before))
  rest = counted(is_less, before => fresh.next_items(numbers.size, before))

  // Each request is tried alone, and then all of them in turn.
  for requests in Request.all.map(request => List.filled(1, request)) + [Request.all.list()] {
    var sort = LazySort<Int>.new([])
    for request in requests { expect request.gives_nothing(edit sort) }
    sort.add_items(numbers)
    expect counted(is_less, before => sort.next_items(20, before)) == first
    expect counted(is_less, before => sort.next_items(numbers.size, before)) == rest
  }
}

test "so do those that arrive after requests for no items, or for those past the end" {
  var sort = LazySort<Int>.new([1, 2, 3])
  expect sort.next_items(0, is_less).is_empty() and sort.peek_items(0, is_less).is_empty()
  expect sort.next_positions(0, is_less).is_empty() and sort.peek_positions(0, is_less).is_empty()
  expect sort.smallest(0, is_less).is_empty()
  expect sort.positions(1, 0, is_less).is_empty() and sort.positions(3, 5, is_less).is_empty()
  sort.add_items(shuffled(200_000))

  var fresh = LazySort(copy sort.items)
  expect counted(is_less, before => sort.next_items(20, before))
    == counted(is_less, before => fresh.next_items(20, before))
}

test "a sort that began with an empty page still takes latecomers in their turn" {
  var sort = LazySort<Int>.new([])
  expect sort.next_items(20, is_less).is_empty()
  sort.add_items([50, 20, 40, 10, 30])
  expect sort.next_items(2, is_less) == [10, 20]
  expect sort.peek_items(0, is_less).is_empty()
  sort.add_items([5, 35])
  expect sort.next_items(10, is_less) == [5, 30, 35, 40, 50] and sort.taken == 7
}

test "once the sorting has begun, an empty request on either side of an addition loses none of it" {
  var plain = LazySort(shuffled(5000))
  _ = plain.peek_items(20, is_less)
  var asked = copy plain
  expect asked.next_items(0, is_less).is_empty()
  asked.add(7)
  plain.add(7)
  expect asked.smallest(0, is_less).is_empty() and asked.peek_items(0, is_less).is_empty()

  page = counted(is_less, before => asked.next_items(20, before))
  expect page == counted(is_less, before => plain.next_items(20, before)) and page.cost <= 20
}
