// The laws are proved, for comparisons that have no effects. These run them on lists of every kind.
import ./tests/helpers { counted }
import ./tests/shapes { Shape }

fn is_lower_tenth(a: Int, b: Int) -> Bool { a / 10 < b / 10 }

fn is_no_order(a: Int, b: Int) -> Bool { (a % 3 + 2 * (b % 3)) % 3 == 0 }

// A list is listed from the start, kept in registers, or marked with bits.
type Length = tiny | short | long

fn some_items(shape: Shape, length: Length, size: u8) -> List<Int> {
  count = match length {
    :tiny => Int(size) % 20
    :short => Int(size)
    :long => 257 + 8 * Int(size)
  }

  shape.cards(count).map(card => 10 * card.value + card.id % 10)
}

fn steps_of(requests: [Request]) -> List<Step> { requests.map(request => Step.ask(request)) }

test "steps add up" (shape: Shape, length: Length, size: u8, requests: List<Request>) {
  set_time_limit(120s)
  expect steps_add_up(some_items(shape, length, size), requests, is_lower_tenth)
}

test "any requests hand out each item once, even if the comparison isn't an order" (
  shape: Shape,
  length: Length,
  size: u8,
  requests: List<Request>,
) {
  set_time_limit(120s)
  items = some_items(shape, length, size)
  expect take_all(items, steps_of(requests), is_no_order, is_no_order).sorted() == items.sorted()
}

test "so do additions among the requests" (
  shape: Shape,
  length: Length,
  size: u8,
  steps: List<Step>,
) {
  set_time_limit(120s)
  items = some_items(shape, length, size)
  arrived = sort_after(items, steps, is_lower_tenth).into_items()
  expect take_all(items, steps, is_no_order, is_no_order).sorted() == arrived.sorted()
}

test "a later page has nothing that belongs on an earlier one" (
  shape: Shape,
  length: Length,
  size: u8,
  a: u8,
) {
  var sort = LazySort(some_items(shape, length, size))
  (first, second) = two_pages(edit sort, a, 8, is_lower_tenth)
  expect first.all(shown => second.all(later => not is_lower_tenth(later, shown)))
}

test "a look shows what's then taken" (
  shape: Shape,
  length: Length,
  size: u8,
  steps: List<Step>,
  way: Way,
  requests: List<Request>,
) {
  set_time_limit(120s)
  var sort = sort_after(some_items(shape, length, size), steps.first_items(4), is_lower_tenth)
  expect look_is_take(sort, way, is_lower_tenth)

  (seen, found) = look_then_ask(edit sort, way, requests, is_lower_tenth, is_no_order)
  shown = if way is :positions(_) { seen.map(position => sort.items[position]) } else { seen }
  expect shown.first_items(found.size) == found.first_items(shown.size)
}

test "requests that had nothing to give don't change what any later one costs" (
  early: List<Int>,
  steps: List<Step>,
  shape: Shape,
  length: Length,
  size: u8,
  requests: List<Request>,
) {
  set_time_limit(120s)
  arrivals = steps + [Step.add_items(some_items(shape, length, size))]
  var sorts = idle_and_new(early, arrivals, is_lower_tenth)
  for request in requests {
    expect counted(is_lower_tenth, before => ask(edit sorts.0, request, before))
      == counted(is_lower_tenth, before => ask(edit sorts.1, request, before))
  }
}

// The second page goes past the first piece, which divides the rest among buckets.
const past_the_first_piece: List<Request> = [
  :next_items(20),
  :least,
  :next_items(2000),
  :median,
  :greatest,
  :next,
]

test "the laws hold of a list that's long enough for buckets" {
  set_time_limit(120s)
  items = each(Shape.all).cards(20_000).map(card => 10 * card.value + card.id % 10)
  expect steps_add_up(items, past_the_first_piece, is_lower_tenth)
  expect take_all(items, steps_of(past_the_first_piece), is_lower_tenth, is_no_order).sorted()
    == items.sorted()
}
