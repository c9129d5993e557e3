// These make the calls that the laws are tested on.
import ./tests/helpers { Shape }

fn is_lower_tenth(a: Int, b: Int) -> Bool { a / 10 < b / 10 }

fn some_items(shape: Shape, size: u8) -> List<Int> {
  shape.cards(size % 20).map(card => 10 * card.value + card.id % 10)
}

test "steps add up" (shape: Shape, size: u8, requests: List<Request>) {
  expect steps_add_up(some_items(shape, size), requests, is_lower_tenth)
}

test "any requests end without a panic, even if the comparison isn't an order" (
  shape: Shape,
  size: u8,
  requests: List<Request>,
) {
  _ = steps_add_up(some_items(shape, size), requests, (a, b) => (a + 2 * b) % 3 == 0)
}

test "a later page has nothing that belongs on an earlier one" (shape: Shape, size: u8, a: u8) {
  var sort = LazySort(some_items(shape, size))
  (first, second) = two_pages(edit sort, a % 8, 8, is_lower_tenth)
  expect first.all(shown => second.all(later => not is_lower_tenth(later, shown)))
}
