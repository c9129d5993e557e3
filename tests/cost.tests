// Each split does a fixed amount of other work for each comparison, so these tests count
// comparisons in place of time. Their bounds are tight for the sizes that they try, to catch a
// small loss. callers/costs.stet checks the README's, which hold at every size.
import lazysort { LazySort }
import ./adversary { Adversary, Direction }
import ./helpers { Card, GaveUp, Shape, fully_sorted, give_up, is_lower, numbers_below }

fn k_log_k(k: Int) -> Int { k * k.bit_width() }

// With no fallback for bad pivots, the adversary forces hundreds of comparisons an item at this
// size.
const hostile_size = 8000

test "hostile input: the first k of 8,000 take 7 comparisons an item plus k log k, even one at a time" {
  count = each(1, 100, hostile_size / 10, hostile_size)
  var adversary = Adversary(hostile_size, each(Direction.all))
  var sort = LazySort(numbers_below(hostile_size))
  found = List.filled_by(
    count,
    _ => sort.next((a, b) => adversary.before(a, b)) else panic("too few items"),
  )
  expect adversary.comparisons <= 7 * hostile_size + k_log_k(count)

  var sorted = numbers_below(hostile_size)
  sorted.sort_with((a, b) => adversary.is_lower(a, b))
  expect found == sorted[..count]
}

// A short list allows itself three bad splits, and a long one may waste a pass on buckets.
test "hostile input: 100, 256 or 20,000 items add at most four an item to that" {
  set_time_limit(120s)
  size = each(100, 256, 20_000)
  count = each(1, size / 10, size)
  var adversary = Adversary(size, each(Direction.all)), sort = LazySort(numbers_below(size))
  _ = sort.next_items(count, (a, b) => adversary.before(a, b))
  expect adversary.comparisons <= (7 + 4) * size + k_log_k(count)
}

test "hostile input: a median takes linear time" {
  size = each(hostile_size / 8, hostile_size)
  var adversary = Adversary(size, each(Direction.all)), sort = LazySort(numbers_below(size))
  median = try sort.median((a, b) => adversary.before(a, b))
  expect adversary.comparisons <= 7 * size

  var sorted = numbers_below(size)
  sorted.sort_with((a, b) => adversary.is_lower(a, b))
  expect median.lower == sorted[size / 2 - 1] and median.upper == sorted[size / 2]
}

fn counted(edit comparisons: Int, a: Card, b: Card) -> Bool {
  comparisons += 1
  is_lower(a, b)
}

test "ordinary input: the first k of 8,000 take three comparisons an item, plus k log k" {
  size = 8000
  count = each(1, 100, size)
  var sort = LazySort(each(Shape.all).cards(size)), comparisons = 0
  _ = sort.next_items(count, (a, b) => counted(edit comparisons, a, b))
  expect comparisons <= 3 * size + k_log_k(count)
}

test "ordinary input: the median of 8,000 takes three comparisons an item" {
  size = 8000
  var sort = LazySort(each(Shape.all).cards(size)), comparisons = 0
  _ = sort.median((a, b) => counted(edit comparisons, a, b))
  expect comparisons <= 3 * size
}

test "a million readings that are all zero but for the last two keep to the README's limit" {
  set_time_limit(120s)
  readings = List.filled(999_998, 0) + [2, 1]
  count = each(17_000, 20_000)
  var sort = LazySort(readings), comparisons = 0
  found = sort.next_positions(count, (a, b) => {
    comparisons += 1
    a < b
  })

  expect found == numbers_below(count)
  expect comparisons <= 14 * readings.size + count * (count.bit_width() - 1)
}

// The second rank is just past the piece that the first cut off, so it pays for the buckets.
test "so do four ranks of readings that are zero until a burst at the end" {
  set_time_limit(120s)
  readings = List.filled(756_182, 0) + List.filled_by(13_411, at => 13_411 - at)
  var sort = LazySort(readings), comparisons = 0
  for rank in [readings.size - 1, readings.size - 14_000, 0, readings.size / 2] {
    _ = sort.nth(rank, (a, b) => {
      comparisons += 1
      a < b
    })
  }

  expect comparisons <= (15 + 2) * readings.size
}

test "reading in pages makes no more comparisons than reading all at once" {
  cards = each(Shape.all).cards(2000)
  var paged = LazySort(cards), whole = LazySort(cards), in_pages = 0, at_once = 0
  for _ in 0..50 {
    _ = paged.next_items(10, (a, b) => counted(edit in_pages, a, b))
  }

  _ = whole.next_items(500, (a, b) => counted(edit at_once, a, b))
  expect in_pages == at_once
}

test "a rank that has been found is never worked out again" {
  var sort = LazySort(each(Shape.all).cards(2000)), comparisons = 0
  median = sort.median(is_lower)
  page = sort.next_items(30, is_lower)
  expect sort.smallest(30, (a, b) => counted(edit comparisons, a, b)) == page
  expect sort.median((a, b) => counted(edit comparisons, a, b)) == median
  expect comparisons == 0
}

test "a median leaves less than half of the items for the first page to look at" {
  cards = each(Shape.all).cards(2000)
  var sort = LazySort(cards), upper_half_compared = 0
  upper_half = Set.of(fully_sorted(cards)[999..].map(card => card.id))
  _ = sort.median(is_lower)
  _ = sort.next_items(10, (a, b) => {
    if upper_half.has(a.id) or upper_half.has(b.id) { upper_half_compared += 1 }
    is_lower(a, b)
  })

  expect upper_half_compared == 0
}

test "the least and the greatest each take about one pass, however many tie, and only once" {
  cards = each(Shape.all).cards(4000)
  var sort = LazySort(cards), first = 0, again = 0
  ties = (
    sort.least((a, b) => counted(edit first, a, b)),
    sort.greatest((a, b) => counted(edit first, a, b)),
  )
  expect first <= 2 * cards.size + cards.size / 4 + ties.0.size + ties.1.size
  expect sort.least((a, b) => counted(edit again, a, b)) == ties.0
  expect sort.greatest((a, b) => counted(edit again, a, b)) == ties.1
  expect again == 0
}

// What a reader may have done to a list before asking for its ties.
type Earlier = first_page | last_page | median

test "the least and the greatest still take one pass after other requests" {
  set_time_limit(120s)
  cards = each(Shape.all_equal, :few_values, :scattered).cards(20_000)
  var sort = LazySort(cards), comparisons = 0
  match each(Earlier.all) {
    :first_page => _ = sort.next_items(20, is_lower)
    :last_page => _ = sort.positions(cards.size - 20, 20, is_lower)
    :median => _ = sort.median(is_lower)
  }

  ties = match each(true, false) {
    true => sort.least((a, b) => counted(edit comparisons, a, b))
    false => sort.greatest((a, b) => counted(edit comparisons, a, b))
  }

  // A pass compares each tie twice.
  expect comparisons <= cards.size + cards.size / 4 + ties.size
}

test "ties that had to be read one by one aren't counted again either" {
  var sort = LazySort(each(Shape.all).cards(each(10, 200, 2000))), comparisons = 0
  _ = sort.next_items(sort.remaining() / 2, is_lower)
  ties = (sort.least(is_lower), sort.greatest(is_lower))
  expect sort.least((a, b) => counted(edit comparisons, a, b)) == ties.0
  expect sort.greatest((a, b) => counted(edit comparisons, a, b)) == ties.1
  expect comparisons == 0
}

// The items that arrive late are the last 8,000 of these. There have to be others ahead of them.
fn sort_with_latecomers(cards: [Card]) -> LazySort<Card> {
  var sort = LazySort(cards[..cards.size - 8000].list())
  _ = sort.next_items(20, is_lower)
  sort.add_items(cards[cards.size - 8000..].list())
  sort
}

test "a page after an addition pays once for each new item, and not again for the old ones" {
  set_time_limit(120s)
  cards = each(Shape.all).cards(each(8001, 16_000))
  var sort = sort_with_latecomers(cards), first = 0, again = 0
  _ = sort.next_items(20, (a, b) => counted(edit first, a, b))
  expect first <= 8000 + 500

  // Nor do the other requests make it pay, on either side of the addition.
  is_asked = each(true, false)
  if is_asked { _ = sort.median(is_lower) }
  sort.add_items(List.filled_by(10, at => Card { value: -at, id: cards.size + at }))
  if is_asked { _ = sort.greatest(is_lower) }
  _ = sort.next_items(20, (a, b) => counted(edit again, a, b))
  expect again <= 500
}

test "what the other requests did before the first addition still serves the pages" {
  cards = each(Shape.all).cards(8000)
  var sort = LazySort(cards), comparisons = 0
  _ = sort.smallest(20, is_lower)
  sort.add(Card { value: 5, id: cards.size })
  _ = sort.next_items(20, (a, b) => counted(edit comparisons, a, b))
  expect comparisons <= 20
}

test "after an addition the other requests cost what they would on a new sort, and only once" {
  cards = each(Shape.all).cards(10_000)
  var grown = sort_with_latecomers(cards), fresh = LazySort(cards), first = 0, anew = 0, again = 0
  median = grown.median((a, b) => counted(edit first, a, b))
  least = grown.least((a, b) => counted(edit first, a, b))
  expect fresh.median((a, b) => counted(edit anew, a, b)) == median
  expect fresh.least((a, b) => counted(edit anew, a, b)) == least
  expect first == anew

  // Neither a page nor an empty list makes them forget.
  _ = grown.next_items(20, is_lower)
  grown.add_items([])
  expect grown.median((a, b) => counted(edit again, a, b)) == median
  expect grown.least((a, b) => counted(edit again, a, b)) == least
  expect again == 0
}

test "items that are added before any request, or an empty list, cost what they do in a new sort" {
  cards = each(Shape.all).cards(2000)
  var grown = LazySort(cards[..500].list()), fresh = LazySort(cards), in_grown = 0, in_fresh = 0
  grown.add_items(cards[500..].list())
  for _ in 0..3 {
    expect grown.next_items(20, (a, b) => counted(edit in_grown, a, b))
      == fresh.next_items(20, (a, b) => counted(edit in_fresh, a, b))
    grown.add_items([])
  }

  expect in_grown == in_fresh
}

test "what a page had found when it failed isn't sorted again, even after an addition" {
  cards = each(Shape.all).cards(9000)
  var sort = sort_with_latecomers(cards), trial = copy sort, left = 0, comparisons = 0
  _ = trial.next_items(2000, (a, b) => counted(edit left, a, b))
  expect sort.next_items(9000, (a, b) => {
    if left == 0 { fail GaveUp {} }
    left -= 1
    is_lower(a, b)
  }) fails GaveUp {}

  // Each is compared with the first latecomer, in case that's a new one.
  sort.add(Card { value: 5, id: cards.size })
  _ = sort.next_items(2000, (a, b) => counted(edit comparisons, a, b))
  expect comparisons <= 2000 + 200
}

test "what a page had found when it failed is taken with no comparison, if nothing is added" {
  cards = each(Shape.all).cards(9000)
  var sort = sort_with_latecomers(cards), trial = copy sort, left = 0
  page = trial.next_items(100, (a, b) => counted(edit left, a, b))
  expect sort.next_items(9000, (a, b) => {
    if left == 0 { fail GaveUp {} }
    left -= 1
    is_lower(a, b)
  }) fails GaveUp {}

  expect sort.next_items(100, give_up) == page
}

// A reader is 20 items in, and the last 8,000 of the cards may have arrived since.
fn partly_read(cards: [Card], has_grown: Bool) -> LazySort<Card> {
  if has_grown { return sort_with_latecomers(cards) }
  var sort = LazySort(cards.list())
  _ = sort.next_items(20, is_lower)
  sort
}

test "each kind of look makes as many comparisons as that way of taking" {
  set_time_limit(120s)
  var looker = partly_read(each(Shape.all).cards(10_000), each(true, false)), taker = copy looker
  var in_look = 0, in_take = 0
  match each(1, 100, 1500) {
    1 => expect looker.peek((a, b) => counted(edit in_look, a, b))
      == taker.next((a, b) => counted(edit in_take, a, b))
    100 => expect looker.peek_items(100, (a, b) => counted(edit in_look, a, b))
      == taker.next_items(100, (a, b) => counted(edit in_take, a, b))
    else => expect looker.peek_positions(1500, (a, b) => counted(edit in_look, a, b))
      == taker.next_positions(1500, (a, b) => counted(edit in_take, a, b))
  }

  expect in_look == in_take
}

test "a reader who always looks a page ahead pays what one who only takes does" {
  set_time_limit(120s)
  var looker = partly_read(each(Shape.all).cards(10_000), each(true, false)), taker = copy looker
  var in_looks = 0, in_takes = 0
  for _ in 0..50 {
    _ = looker.peek_items(40, (a, b) => counted(edit in_looks, a, b))
    _ = looker.next_items(20, give_up)
  }

  _ = taker.next_items(51 * 20, (a, b) => counted(edit in_takes, a, b))
  expect in_looks == in_takes
}

test "after an addition, what was looked at costs about one comparison for each that's asked for" {
  set_time_limit(120s)
  cards = each(Shape.all).cards(10_000)
  var sort = partly_read(cards, each(true, false)), comparisons = 0
  _ = sort.peek_items(2000, is_lower)
  sort.add(Card { value: each(-100_000, 100_000), id: cards.size })
  count = each(20, 2000)
  _ = sort.next_items(count, (a, b) => counted(edit comparisons, a, b))
  expect comparisons <= count + 2 * cards.size.bit_width()
}
