// Several requests in a row, on a sort that has nothing added.
import lazysort { LazySort }
import ./helpers { fully_sorted, give_up, is_less }
import ./model { Request, check }
import ./shapes { Card, Shape, is_lower }

test "each request carries on where the last one stopped" {
  var numbers = LazySort<Int>.new([40, 10, 50, 30, 20])
  expect numbers.next(is_less) == 10
  expect numbers.next_items(2, is_less) == [20, 30]
  expect numbers.taken == 3 and numbers.remaining() == 2
  expect numbers.next_items(Int.max_value(), is_less) == [40, 50]
  expect numbers.next(is_less) is none
  expect numbers.next_items(1, is_less).is_empty() and numbers.taken == 5
}

test "pages of positions and of copies share one place in the order" {
  var numbers = LazySort<Int>.new([40, 10, 50, 30, 20])
  expect numbers.next_positions(2, is_less) == [1, 4]
  expect numbers.next(is_less) == 30
  expect numbers.next_positions(0, is_less).is_empty() and numbers.taken == 3
  expect numbers.next_positions(Int.max_value(), is_less) == [0, 2]
  expect numbers.next_positions(1, is_less).is_empty() and numbers.taken == 5
}

test "pages of any size add up to a full sort" {
  set_time_limit(120s)
  cards = each(Shape.all).cards(300)
  page_size = each(1, 7, 8, 299, 300, 301)
  var sort = LazySort(cards), read_so_far = List<Card>()
  while sort.remaining() > 0 { read_so_far.append(sort.next_items(page_size, is_lower)) }
  expect read_so_far == fully_sorted(cards)
}

test "any mix of requests agrees with a full sort" (
  shape: Shape,
  size: u8,
  seed: u8,
  requests: List<Request>,
) {
  cards = shape.cards(size, seed)
  var sort = LazySort(cards), taken = 0
  for request in requests {
    check(edit sort, edit taken, request, is_lower)
    expect sort.taken == taken and sort.remaining() == size - taken and sort.items == cards
  }
}

test "any request remembers its work, so the same answer again needs no comparison" (
  shape: Shape,
  size: u8,
  is_long: Bool,
  requests: List<Request>,
) {
  set_time_limit(120s)
  cards = shape.cards(if is_long { 257 + 4 * Int(size) } else { size })
  var sort = LazySort(cards), taken = 0
  for request in requests.first_items(12) {
    check(edit sort, edit taken, request, is_lower)
    match request {
      :next | :next_items(_) | :next_positions(_) => _ = sort.smallest(taken, give_up)
      else => check(edit sort, edit taken, request, give_up)
    }
  }
}
