// Checks two million items of several shapes against a full sort, and prints how long each request
// took. Give it a number to try another size.
import lazysort { LazySort, Median }
import random

data Reading { value: Int, id: Int }

fn is_lower(a: Reading, b: Reading) -> Bool { a.value < b.value }

type Shape = scattered | few_values | rising | falling | organ_pipe

fn Shape.readings(self, size: Size) -> List<Reading> {
  var rng = random.new(1)
  List.filled_by(size, id => Reading {
    id,
    value: match self {
      :scattered => rng.below(size)
      :few_values => rng.below(5)
      :rising => id
      :falling => -id
      :organ_pipe => min(id, size - id)
    },
  })
}

data WrongAnswer { request: Text }

// Makes a request of a new LazySort. `is_right` returns whether it gave the full sort's answer.
fn check(request: Str, readings: [Reading], is_right: fn(edit LazySort<Reading>) -> Bool) {
  items = copy readings
  start = Clock.monotonic()
  var sort = LazySort(items)
  if not is_right(edit sort) { fail WrongAnswer { request } }
  Console.print("  {request}: {(Clock.monotonic() - start).ms()} ms")
}

fn check_shape(shape: Shape, size: Size) {
  readings = shape.readings(size)
  var sorted = copy readings
  start = Clock.monotonic()
  sorted.sort_with(is_lower)
  Console.print("{shape.name}, where a full sort takes {(Clock.monotonic() - start).ms()} ms")

  median = Median { lower: sorted[(size - 1) / 2], upper: sorted[size / 2] }
  least = readings.filter(reading => reading.value == sorted[0].value)
  greatest = readings.filter(reading => reading.value == sorted[size - 1].value)
  check(
    "first 100",
    readings,
    (edit sort) => sort.smallest(100, is_lower) == sorted.first_items(100),
  )
  check("median", readings, (edit sort) => sort.median(is_lower) == median)
  check("least", readings, (edit sort) => sort.least(is_lower) == least)
  check("greatest", readings, (edit sort) => sort.greatest(is_lower) == greatest)
  check(
    "all, one at a time",
    readings,
    (edit sort) => sorted.all(expected => sort.next(is_lower) == expected),
  )
}

data BadSize {}

fn main() {
  size = if Env.args().first() is some(arg) { arg.to_int() else fail BadSize {} } else { 2_000_000 }
  if size < 1 { fail BadSize {} }
  for shape in Shape.all { check_shape(shape, size) }
}
