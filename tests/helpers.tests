import lazysort { LazySort }
import random
import ./shapes { Card, is_lower }

pub fn is_less(a: Int, b: Int) -> Bool { a < b }

// An item that can't be copied.
pub unique type Ticket { pub holder: Text = "", pub price: Int }

pub fn is_cheaper(a: Ticket, b: Ticket) -> Bool { a.price < b.price }

// The numbers from 0 up to `size`, rising. As items, each is its own position.
pub fn numbers_below(size: Size) -> List<Int> { List.filled_by(size, number => number) }

// The same numbers, in no order.
pub fn shuffled(size: Size) -> List<Int> {
  var rng = random.new(1), numbers = numbers_below(size)
  rng.shuffle(edit numbers)
  numbers
}

// The plain version that every answer is checked against.
pub fn fully_sorted(cards: [Card]) -> List<Card> {
  var sorted = copy cards
  sorted.sort_with(is_lower)
  sorted
}

// The items that arrive late are the last 8,000 of these. There have to be others ahead of them.
pub fn sort_with_latecomers(cards: [Card]) -> LazySort<Card> {
  var sort = LazySort(cards[..cards.size - 8000].list())
  _ = sort.next_items(20, is_lower)
  sort.add_items(cards[cards.size - 8000..].list())
  sort
}

// How a comparison fails.
pub data GaveUp {}

// A comparison that always fails. A call that succeeds with it has compared nothing.
pub fn give_up<T>(_a: T, _b: T) -> Bool fails GaveUp { fail GaveUp {} }

// The helpers below make a call with a comparison that answers as `before` does, as in
// `counted(is_lower, before => sort.next(before))`.

// What a call returned, and how many comparisons it made.
pub data Counted<R> { answer: R, cost: Int }

pub fn counted<T, R>(before: fn(T, T) -> Bool, call: fn(fn(T, T) -> Bool) -> R) -> Counted<R> {
  var cost = 0
  answer = call((a, b) => {
    cost += 1
    before(a, b)
  })

  Counted { answer, cost }
}

// Every comparison after the first `quota` fails.
pub fn within_quota<T, R>(
  quota: Int,
  before: fn(T, T) -> Bool,
  call: fn(fn(T, T) -> Bool fails GaveUp) -> R fails GaveUp,
) -> R fails GaveUp {
  var made = 0
  call((a, b) => {
    if made == quota { fail GaveUp {} }
    made += 1
    before(a, b)
  })
}

// Only the nth comparison fails, counting from 1, so a failure that's dropped isn't hidden by the
// next. This expects the call to fail exactly if it gets that far, and returns whether it did.
pub fn fails_at_comparison<T, R>(
  nth: Int,
  before: fn(T, T) -> Bool,
  call: fn(fn(T, T) -> Bool fails GaveUp) -> R fails GaveUp,
) -> Bool {
  var made = 0, has_failed = false
  _ = call((a, b) => {
    made += 1
    if made == nth { fail GaveUp {} }
    before(a, b)
  }) catch _ {
    has_failed = true
  }

  expect has_failed == (made >= nth)
  has_failed
}
