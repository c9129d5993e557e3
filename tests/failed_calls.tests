// What a call keeps when its comparison runs out of a quota. callers/costs.stet checks that the
// README's quota is enough on other input, and requests.tests that later answers are right.
import lazysort { LazySort }
import ./helpers {
  GaveUp, Shape, cards_of, counted, give_up, is_less, is_lower, numbers_below, shuffled,
  within_quota,
}

test "a look that fails twice under a small quota succeeds with the README's" {
  var sort = LazySort(cards_of(shuffled(100_000)))
  for _ in 0..2 {
    expect within_quota(50_000, is_lower, before => sort.peek_items(20, before)) fails GaveUp {}
  }

  expect sort.taken == 0

  // That's 20n + 2k log₂ k.
  page = within_quota(2_000_173, is_lower, before => sort.peek_items(20, before))
  expect page.map(card => card.value) == numbers_below(20)
}

test "a look that fails keeps the items that it had found" {
  set_time_limit(120s)
  size = each(200, 2000, 20_000)
  var sort = LazySort(each(Shape.scattered, :few_values, :organ_pipe).cards(size))
  var trial = copy sort
  page = counted(is_lower, before => trial.peek_items(size / 10, before))
  expect within_quota(page.cost, is_lower, before => sort.peek_items(size, before)) fails GaveUp {}
  expect sort.peek_items(page.answer.size, give_up) == page.answer
}

test "a look that fails keeps the passes that it finished, even if it had found no item" {
  var sort = LazySort(cards_of(shuffled(100_000))), trial = copy sort
  page = counted(is_lower, before => trial.peek_items(1, before))
  expect within_quota(page.cost - 1, is_lower, before => sort.peek_items(1, before)) fails GaveUp {}

  // Its last step was to sort a run of up to 12, by comparing every pair.
  expect within_quota(12 * 11 / 2, is_lower, before => sort.peek_items(1, before)) == page.answer
}

test "a look that fails keeps every match that the latecomers had played" {
  var sort = LazySort(cards_of([0]))
  _ = sort.next(is_lower)
  sort.add_items(cards_of(shuffled(1000)))
  for _ in 0..9 {
    expect within_quota(100, is_lower, before => sort.peek_items(1, before)) fails GaveUp {}
  }

  expect counted(is_lower, before => sort.peek_items(1, before)).cost == 99
}

test "a request that fails still begins the sorting, so what's added next arrives late" {
  var sort = LazySort<Int>.new([2, 1])
  expect sort.next(give_up) fails GaveUp {}
  sort.add_items(List.filled_by(1000, at => 3 + at))
  page = counted(is_less, before => sort.next_positions(1, before))
  expect page.answer == [1] and page.cost == 1001
}
