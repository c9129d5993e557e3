// What a call keeps when its comparison runs out of a quota. callers/costs.stet checks that the
// README's quota is enough on other input, and requests.tests that later answers are right.
import lazysort { LazySort }
import ./helpers { Card, GaveUp, Shape, cards_of, give_up, is_lower, numbers_below, shuffled }

// Returns the page, and how many comparisons it took.
fn look_within(edit sort: LazySort<Card>, count: Int, quota: Int) -> (List<Card>, Int) {
  var made = 0
  page = sort.peek_items(count, (a, b) => {
    if made == quota { fail GaveUp {} }
    made += 1
    is_lower(a, b)
  })

  (page, made)
}

const no_quota = Int.max_value()

test "a look that fails twice under a small quota succeeds with the README's" {
  var sort = LazySort(cards_of(shuffled(100_000)))
  for _ in 0..2 { expect look_within(edit sort, 20, 50_000) fails GaveUp {} }
  expect sort.taken == 0

  // That's 20n + 2k log₂ k.
  (page, _) = look_within(edit sort, 20, 2_000_173)
  expect page.map(card => card.value) == numbers_below(20)
}

test "a look that fails keeps the items that it had found" {
  set_time_limit(120s)
  size = each(200, 2000, 20_000)
  var sort = LazySort(each(Shape.scattered, :few_values, :organ_pipe).cards(size))
  var trial = copy sort
  (page, cost) = look_within(edit trial, size / 10, no_quota)
  expect look_within(edit sort, size, cost) fails GaveUp {}
  expect look_within(edit sort, page.size, 0) == (page, 0)
}

test "a look that fails keeps the passes that it finished, even if it had found no item" {
  var sort = LazySort(cards_of(shuffled(100_000))), trial = copy sort
  (page, cost) = look_within(edit trial, 1, no_quota)
  expect look_within(edit sort, 1, cost - 1) fails GaveUp {}

  // Its last step was to sort a run of up to 12, by comparing every pair.
  expect look_within(edit sort, 1, 12 * 11 / 2).0 == page
}

test "a look that fails keeps every match that the latecomers had played" {
  var sort = LazySort(cards_of([0]))
  _ = sort.next(is_lower)
  sort.add_items(cards_of(shuffled(1000)))
  for _ in 0..9 { expect look_within(edit sort, 1, 100) fails GaveUp {} }
  expect look_within(edit sort, 1, 100).1 == 99
}

test "a request that fails still begins the sorting, so what's added next arrives late" {
  var sort = LazySort<Int>.new([2, 1]), made = 0
  expect sort.next(give_up) fails GaveUp {}
  sort.add_items(List.filled_by(1000, at => 3 + at))
  expect sort.next_positions(1, (a, b) => {
    made += 1
    a < b
  }) == [1]

  expect made == 1001
}
