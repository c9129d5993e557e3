// Each split does a fixed amount of other work for each comparison, so these tests count
// comparisons in place of time. Their bounds are tight for the sizes that they try, to catch a
// small loss. The README's looser ones are checked by limits.tests and callers/costs.stet.
import lazysort { LazySort }
import ./adversary { Adversary, Direction }
import ./helpers { counted, fully_sorted, give_up, numbers_below, sort_with_latecomers }
import ./shapes { Card, Shape, is_lower }

fn k_log_k(k: Int) -> Int { k * k.bit_width() }

// With no fallback for bad pivots, the adversary forces hundreds of comparisons an item at this
// size.
const hostile_size = 8000

test "hostile input: the first k of 8,000 take 7 comparisons an item plus k log k, even one at a time" {
  count = each(1, 100, hostile_size / 10, hostile_size)
  var adversary = Adversary(hostile_size, each(Direction.all))
  var sort = LazySort(numbers_below(hostile_size))
  found = List.filled_by(
    count,
    _ => sort.next((a, b) => adversary.before(a, b)) else panic("too few items"),
  )
  expect adversary.comparisons <= 7 * hostile_size + k_log_k(count)

  var sorted = numbers_below(hostile_size)
  sorted.sort_with((a, b) => adversary.is_lower(a, b))
  expect found == sorted[..count]
}

// A short list allows itself three bad splits, and a long one may waste a pass on buckets.
test "hostile input: 100, 256 or 20,000 items add at most four an item to that" {
  set_time_limit(120s)
  size = each(100, 256, 20_000)
  count = each(1, size / 10, size)
  var adversary = Adversary(size, each(Direction.all)), sort = LazySort(numbers_below(size))
  _ = sort.next_items(count, (a, b) => adversary.before(a, b))
  expect adversary.comparisons <= (7 + 4) * size + k_log_k(count)
}

test "hostile input: a median takes linear time" {
  size = each(hostile_size / 8, hostile_size)
  var adversary = Adversary(size, each(Direction.all)), sort = LazySort(numbers_below(size))
  median = try sort.median((a, b) => adversary.before(a, b))
  expect adversary.comparisons <= 7 * size

  var sorted = numbers_below(size)
  sorted.sort_with((a, b) => adversary.is_lower(a, b))
  expect median.lower == sorted[size / 2 - 1] and median.upper == sorted[size / 2]
}

test "ordinary input: the first k of 8,000 take three comparisons an item, plus k log k" {
  size = 8000
  count = each(1, 100, size)
  var sort = LazySort(each(Shape.all).cards(size))
  page = counted(is_lower, before => sort.next_items(count, before))
  expect page.cost <= 3 * size + k_log_k(count)
}

test "ordinary input: the median of 8,000 takes three comparisons an item" {
  size = 8000
  var sort = LazySort(each(Shape.all).cards(size))
  expect counted(is_lower, before => sort.median(before)).cost <= 3 * size
}

test "reading in pages makes no more comparisons than reading all at once" {
  cards = each(Shape.all).cards(2000)
  var paged = LazySort(cards), whole = LazySort(cards), in_pages = 0
  for _ in 0..50 {
    in_pages += counted(is_lower, before => paged.next_items(10, before)).cost
  }

  expect in_pages == counted(is_lower, before => whole.next_items(500, before)).cost
}

test "a rank that has been found is never worked out again" {
  var sort = LazySort(each(Shape.all).cards(2000))
  median = sort.median(is_lower)
  page = sort.next_items(30, is_lower)
  expect sort.smallest(30, give_up) == page
  expect sort.median(give_up) == median
}

test "a median leaves less than half of the items for the first page to look at" {
  cards = each(Shape.all).cards(2000)
  var sort = LazySort(cards), upper_half_compared = 0
  upper_half = Set.of(fully_sorted(cards)[999..].map(card => card.id))
  _ = sort.median(is_lower)
  _ = sort.next_items(10, (a, b) => {
    if upper_half.has(a.id) or upper_half.has(b.id) { upper_half_compared += 1 }
    is_lower(a, b)
  })

  expect upper_half_compared == 0
}

test "the least and the greatest each take about one pass, however many tie, and only once" {
  cards = each(Shape.all).cards(4000)
  var sort = LazySort(cards)
  least = counted(is_lower, before => sort.least(before))
  greatest = counted(is_lower, before => sort.greatest(before))
  tie_count = least.answer.size + greatest.answer.size
  expect least.cost + greatest.cost <= 2 * cards.size + cards.size / 4 + tie_count
  expect sort.least(give_up) == least.answer
  expect sort.greatest(give_up) == greatest.answer
}

// What a reader may have done to a list before asking for its ties.
type Earlier = first_page | last_page | median

test "the least and the greatest still take one pass after other requests" {
  set_time_limit(120s)
  cards = each(Shape.all_equal, :few_values, :scattered).cards(20_000)
  var sort = LazySort(cards)
  match each(Earlier.all) {
    :first_page => _ = sort.next_items(20, is_lower)
    :last_page => _ = sort.positions(cards.size - 20, 20, is_lower)
    :median => _ = sort.median(is_lower)
  }

  ties = match each(true, false) {
    true => counted(is_lower, before => sort.least(before))
    false => counted(is_lower, before => sort.greatest(before))
  }

  // A pass compares each tie twice.
  expect ties.cost <= cards.size + cards.size / 4 + ties.answer.size
}

test "ties that had to be read one by one aren't counted again either" {
  var sort = LazySort(each(Shape.all).cards(each(10, 200, 2000)))
  _ = sort.next_items(sort.remaining() / 2, is_lower)
  ties = (sort.least(is_lower), sort.greatest(is_lower))
  expect sort.least(give_up) == ties.0
  expect sort.greatest(give_up) == ties.1
}

test "a page after an addition pays once for each new item, and not again for the old ones" {
  set_time_limit(120s)
  cards = each(Shape.all).cards(each(8001, 16_000))
  var sort = sort_with_latecomers(cards)
  expect counted(is_lower, before => sort.next_items(20, before)).cost <= 8000 + 500

  // Nor do the other requests make it pay, on either side of the addition.
  is_asked = each(true, false)
  if is_asked { _ = sort.median(is_lower) }
  sort.add_items(List.filled_by(10, at => Card { value: -at, id: cards.size + at }))
  if is_asked { _ = sort.greatest(is_lower) }
  expect counted(is_lower, before => sort.next_items(20, before)).cost <= 500
}

test "what the other requests did before the first addition still serves the pages" {
  cards = each(Shape.all).cards(8000)
  var sort = LazySort(cards)
  _ = sort.smallest(20, is_lower)
  sort.add(Card { value: 5, id: cards.size })
  expect counted(is_lower, before => sort.next_items(20, before)).cost <= 20
}

test "after an addition the other requests cost what they would on a new sort, and only once" {
  cards = each(Shape.all).cards(10_000)
  var grown = sort_with_latecomers(cards), fresh = LazySort(cards)
  median = counted(is_lower, before => grown.median(before))
  least = counted(is_lower, before => grown.least(before))
  expect counted(is_lower, before => fresh.median(before)) == median
  expect counted(is_lower, before => fresh.least(before)) == least

  // Neither a page nor an empty list makes them forget.
  _ = grown.next_items(20, is_lower)
  grown.add_items([])
  expect grown.median(give_up) == median.answer
  expect grown.least(give_up) == least.answer
}

test "items that are added before any request, or an empty list, cost what they do in a new sort" {
  cards = each(Shape.all).cards(2000)
  var grown = LazySort(cards[..500].list()), fresh = LazySort(cards)
  grown.add_items(cards[500..].list())
  for _ in 0..3 {
    expect counted(is_lower, before => grown.next_items(20, before))
      == counted(is_lower, before => fresh.next_items(20, before))
    grown.add_items([])
  }
}

// A reader is 20 items in, and the last 8,000 of the cards may have arrived since.
fn partly_read(cards: [Card], has_grown: Bool) -> LazySort<Card> {
  if has_grown { return sort_with_latecomers(cards) }
  var sort = LazySort(cards.list())
  _ = sort.next_items(20, is_lower)
  sort
}

test "each kind of look makes as many comparisons as that way of taking" {
  set_time_limit(120s)
  var looker = partly_read(each(Shape.all).cards(10_000), each(true, false)), taker = copy looker
  match each(1, 100, 1500) {
    1 => expect counted(is_lower, before => looker.peek(before))
      == counted(is_lower, before => taker.next(before))
    100 => expect counted(is_lower, before => looker.peek_items(100, before))
      == counted(is_lower, before => taker.next_items(100, before))
    else => expect counted(is_lower, before => looker.peek_positions(1500, before))
      == counted(is_lower, before => taker.next_positions(1500, before))
  }
}

test "a reader who always looks a page ahead pays what one who only takes does" {
  set_time_limit(120s)
  var looker = partly_read(each(Shape.all).cards(10_000), each(true, false)), taker = copy looker
  var in_looks = 0
  for _ in 0..50 {
    in_looks += counted(is_lower, before => looker.peek_items(40, before)).cost
    _ = looker.next_items(20, give_up)
  }

  expect in_looks == counted(is_lower, before => taker.next_items(51 * 20, before)).cost
}

test "after an addition, what was looked at costs about one comparison for each that's asked for" {
  set_time_limit(120s)
  cards = each(Shape.all).cards(10_000)
  var sort = partly_read(cards, each(true, false))
  _ = sort.peek_items(2000, is_lower)
  sort.add(Card { value: each(-100_000, 100_000), id: cards.size })
  count = each(20, 2000)
  expect counted(is_lower, before => sort.next_items(count, before)).cost
    <= count + 2 * cards.size.bit_width()
}
