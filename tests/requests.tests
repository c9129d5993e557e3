import lazysort { LazySort, Median }
import ./helpers { Card, Shape, cards_of, fully_sorted, is_lower }

test "each request carries on where the last one stopped" {
  var numbers = LazySort<Int>.new([40, 10, 50, 30, 20])
  expect numbers.next((a, b) => a < b) == 10
  expect numbers.next_items(2, (a, b) => a < b) == [20, 30]
  expect numbers.taken == 3 and numbers.remaining() == 2
  expect numbers.next_items(Int.max_value(), (a, b) => a < b) == [40, 50]
  expect numbers.next((a, b) => a < b) is none
  expect numbers.next_items(1, (a, b) => a < b).is_empty() and numbers.taken == 5
}

test "pages of any size add up to a full sort" {
  cards = each(Shape.all).cards(300)
  page_size = each(1, 7, 8, 299, 300, 301)
  var sort = LazySort(cards), read_so_far = List<Card>()
  while sort.remaining() > 0 { read_so_far.append(sort.next_items(page_size, is_lower)) }
  expect read_so_far == fully_sorted(cards)
}

type Request =
  | next
  | next_items(u8)
  | nth(u8)
  | smallest(u8)
  | positions(u8, u8)
  | median
  | least
  | greatest

// Drops an item from each end until one or two are left.
fn plain_median(sorted: [Card]) -> Median<Card>? {
  var rest = sorted
  while rest.size > 2 { rest = rest[1..rest.size - 1] }
  Median { lower: try rest.first(), upper: try rest.last() }
}

// Makes a request, and checks its answer against the plain version: a sorted list and a count.
fn check<E>(
  edit sort: LazySort<Card>,
  edit taken: Int,
  request: Request,
  before: fn(Card, Card) -> Bool fails E,
) fails E {
  sorted = fully_sorted(sort.items)
  match request {
    :next => {
      found = sort.next(before)
      expect found == sorted.get(taken)
      if taken < sorted.size { taken += 1 }
    }
    :next_items(count) => {
      found = sort.next_items(count, before)
      expect found == sorted[taken..].first_items(count)
      taken += found.size
    }
    :nth(rank) => {
      found = sort.nth(rank, before)
      expect found == sorted.get(rank)
    }
    :smallest(count) => {
      found = sort.smallest(count, before)
      expect found == sorted.first_items(count)
    }
    :positions(from, count) => {
      found = sort.positions(from, count, before)
      expect found == sorted[min(from, sorted.size)..].first_items(count).map(card => card.id)
    }
    :median => {
      found = sort.median(before)
      expect found == plain_median(sorted)
    }
    :least => {
      found = sort.least(before)
      expect found == sort.items.filter(card => card.value == sorted[0].value)
    }
    :greatest => {
      found = sort.greatest(before)
      expect found == sort.items.filter(card => card.value == sorted[sorted.size - 1].value)
    }
  }
}

test "any mix of requests agrees with a full sort" (
  shape: Shape,
  size: u8,
  seed: u8,
  requests: List<Request>,
) {
  cards = shape.cards(size, seed)
  var sort = LazySort(cards), taken = 0
  for request in requests {
    check(edit sort, edit taken, request, is_lower)
    expect sort.taken == taken and sort.remaining() == size - taken and sort.items == cards
  }
}

type GaveUp {}

// Each request has an allowance of comparisons, and the one after those fails.
test "a comparison that fails takes nothing, and spoils no later answer" (
  shape: Shape,
  size: u8,
  requests: List<(Request, u8)>,
) {
  cards = shape.cards(size)
  var sort = LazySort(cards), taken = 0
  for (request, allowance) in requests {
    var left = Int(allowance)
    check(edit sort, edit taken, request, (a, b) => {
      if left == 0 { fail GaveUp {} }
      left -= 1
      is_lower(a, b)
    }) catch _ {}

    expect sort.taken == taken
  }

  expect sort.smallest(size, is_lower) == fully_sorted(cards)
}

test "a comparison's failure reaches the caller" {
  var sort = LazySort(cards_of([2, 1]))
  expect sort.next((_, _) => fail GaveUp {}) fails GaveUp {}
  expect sort.remaining() == 2
}
