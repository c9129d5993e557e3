// Checks two million items of several shapes against a full sort, and prints how long each request
// took. Give it a number to try another size.
import lazysort { LazySort, Median }
import /tests/shapes { Card, cards_of, is_lower }
import ./inputs { Pattern }

data WrongAnswer { request: Text }

// Makes a request of a new LazySort. `is_right` returns whether it gave the full sort's answer.
fn check(request: Str, cards: [Card], is_right: fn(edit LazySort<Card>) -> Bool) {
  items = copy cards
  start = Clock.monotonic()
  var sort = LazySort(items)
  if not is_right(edit sort) { fail WrongAnswer { request } }
  Console.print("  {request}: {(Clock.monotonic() - start).ms()} ms")
}

fn check_pattern(pattern: Pattern, size: Size) {
  cards = cards_of(pattern.values(size, seed: 1))
  var sorted = copy cards
  start = Clock.monotonic()
  sorted.sort_with(is_lower)
  Console.print("{pattern}, where a full sort takes {(Clock.monotonic() - start).ms()} ms")

  median = Median { lower: sorted[(size - 1) / 2], upper: sorted[size / 2] }
  least = cards.filter(card => card.value == sorted[0].value)
  greatest = cards.filter(card => card.value == sorted[size - 1].value)
  check("first 100", cards, (edit sort) => sort.smallest(100, is_lower) == sorted.first_items(100))
  check("median", cards, (edit sort) => sort.median(is_lower) == median)
  check("least", cards, (edit sort) => sort.least(is_lower) == least)
  check("greatest", cards, (edit sort) => sort.greatest(is_lower) == greatest)
  check(
    "all, one at a time",
    cards,
    (edit sort) => sorted.all(expected => sort.next(is_lower) == expected),
  )
}

data BadSize {}

fn main() {
  size = if Env.args().first() is some(arg) { arg.to_int() else fail BadSize {} } else { 2_000_000 }
  if size < 1 { fail BadSize {} }
  patterns: List<Pattern> = [
    :random_below(size),
    :random_below(5),
    :shaped(:rising),
    :shaped(:falling),
    :shaped(:organ_pipe),
  ]

  for pattern in patterns { check_pattern(pattern, size) }
}
