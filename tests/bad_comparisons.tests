// With a comparison that isn't a valid order, the order of the results is unspecified. Each item
// still comes out once, and in good time.
import lazysort { LazySort }
import random
import ./helpers { GaveUp, counted, give_up, is_less, numbers_below }
import ./shapes { Card }

fn check_each_comes_out_once(size: Size, before: fn(Int, Int) -> Bool) {
  positions = numbers_below(size)
  var sort = LazySort(positions)
  _ = sort.median(before)
  _ = sort.greatest(before)
  _ = sort.least(before)
  expect sort.next_items(size, before).sorted() == positions
}

test "a comparison that answers at random loses nothing" (size: u8, seed: u8, eagerness: u8) {
  var rng = random.new(seed)
  check_each_comes_out_once(size, (_, _) => rng.below(255) < eagerness)
}

test "floats with NaNs among them are all handed out" {
  var rng = random.new(1)
  one_in = each(1, 2, 20)
  floats = List.filled_by(1000, _ => if rng.below(one_in) == 0 { F64.nan() } else { rng.float() })
  check_each_comes_out_once(floats.size, (a, b) => floats[a] < floats[b])
}

// A pivot is in one comparison after another, and this liar puts any such item first. No choice of
// pivot helps against that.
fn lie(edit previous: (Int, Int), a: Int, b: Int) -> Bool {
  is_repeated = a == previous.0 or a == previous.1
  previous = (a, b)
  is_repeated
}

test "a comparison that lies about every pivot still takes n log n time" {
  size = 4000
  var previous = (0, 0)
  reading = counted(
    (a: Int, b: Int) => lie(edit previous, a, b),
    before => check_each_comes_out_once(size, before),
  )
  expect reading.cost <= 8 * size * size.bit_width()
}

test "a comparison that answers at random loses nothing from a long list" (
  extra: u8,
  seed: u8,
  eagerness: u8,
) {
  set_time_limit(120s)
  var rng = random.new(seed)
  check_each_comes_out_once(256 + 8 * Int(extra), (_, _) => rng.below(255) < eagerness)
}

test "a comparison that always says yes, or always no, loses nothing" {
  answer = each(true, false)
  check_each_comes_out_once(each(1, 16, 100, 300), (_, _) => answer)
}

// The first page is sorted honestly, so that the second is sure to reach the buckets.
fn check_buckets_lose_nothing(before: fn(Int, Int) -> Bool) {
  positions = numbers_below(20_000)
  var sort = LazySort(positions)
  var found = sort.next_items(20, (a, b) => a * 7919 % 20_000 < b * 7919 % 20_000)
  found.append(sort.next_items(2000, before))
  _ = sort.greatest(before)
  _ = sort.median(before)
  found.append(sort.next_items(positions.size, before))
  expect found.sorted() == positions
}

test "a comparison that answers at random loses nothing from the buckets" {
  set_time_limit(120s)
  var rng = random.new(1)
  eagerness = each(0, 3, 50, 97, 100)
  check_buckets_lose_nothing((_, _) => rng.below(100) < eagerness)
}

test "nor do NaNs, or `<=`" {
  set_time_limit(120s)
  var rng = random.new(1)
  one_in = each(2, 20)
  floats = List.filled_by(20_000, _ => if rng.below(one_in) == 0 { F64.nan() } else { rng.float() })
  check_buckets_lose_nothing((a, b) => floats[a] < floats[b])
  check_buckets_lose_nothing((a, b) => a % one_in <= b % one_in)
}

test "a comparison that's bad from the start loses nothing from a list of that length" {
  set_time_limit(120s)
  var rng = random.new(1)
  eagerness = each(0, 3, 50, 100)
  check_each_comes_out_once(20_000, (_, _) => rng.below(100) < eagerness)
}

test "a comparison that fails on ties works on distinct items, if it says no to an item and itself" {
  size = each(1, 15, 16, 100, 256, 257, 1000)
  var sort = LazySort(List.filled_by(size, id => Card { value: id, id }))
  expect sort.least(refusing_ties).map(card => card.id) == [0]
  expect sort.next_positions(size, refusing_ties) == numbers_below(size)
}

fn refusing_ties(a: Card, b: Card) -> Bool fails GaveUp {
  if a.id != b.id and a.value == b.value { fail GaveUp {} }
  a.value < b.value
}

// Items that can't be copied are only read this way. A page that fails is asked for again.
test "pages of positions have each item once, even if the comparison is random and fails" {
  set_time_limit(120s)
  positions = numbers_below(each(10, 200, 1000, 20_000))
  eagerness = each(3, 50, 100)
  var sort = LazySort(positions), rng = random.new(1), found = List<Int>()
  while found.size < positions.size {
    count = 1 + rng.below(positions.size / 4)
    page = sort.positions(found.size, count, (_, _) => {
      if rng.below(4 * positions.size) == 0 { fail GaveUp {} }
      rng.below(100) < eagerness
    }) catch _ {
      sort.positions(found.size, count, (_, _) => rng.below(100) < eagerness)
    }

    found.append(page)
  }

  expect found.sorted() == positions
}

// Each item is its own position, so both kinds of page can go in one list.
fn add_and_ask<E>(
  edit sort: LazySort<Int>,
  edit found: List<Int>,
  round: Int,
  before: fn(Int, Int) -> Bool fails E,
) fails E {
  size = sort.items.size
  sort.add_items(List.filled_by(round * 37 % 50, at => size + at))
  if round % 16 == 15 { _ = sort.median(before) }
  found.append(sort.next_positions(round % 30, before))
  sort.add(sort.items.size)
  found.append(sort.next_items(round % 7, before))
  if sort.next(before) is some(item) { found.push(item) }
}

test "a sort that grows hands out each item once, even if the comparison is random and fails" {
  set_time_limit(120s)
  eagerness = each(0, 3, 50, 100)
  var sort = LazySort(numbers_below(each(0, 10, 200, 1000, 20_000)))
  var rng = random.new(1), found = List<Int>()
  for round in 0..100 {
    add_and_ask(edit sort, edit found, round, (_, _) => {
      if round % 2 == 1 and rng.below(100) == 0 { fail GaveUp {} }
      rng.below(100) < eagerness
    }) catch _ {}

    expect sort.taken == found.size
  }

  found.append(sort.next_positions(Int.max_value(), (_, _) => rng.below(100) < eagerness))
  expect found.sorted() == sort.items
}

// The same seed gives the same answers, and fails at the same point.
fn page_by_chance(edit sort: LazySort<Int>, count: Int, seed: Size, is_look: Bool) -> List<Int>? {
  var rng = random.new(seed)
  eagerness = rng.below(101)
  if is_look {
    sort.peek_positions(count, (_, _) => answer(edit rng, eagerness)) catch _ { return none }
  } else {
    sort.next_positions(count, (_, _) => answer(edit rng, eagerness)) catch _ { return none }
  }
}

fn answer(edit rng: random.Rng, eagerness: Int) -> Bool {
  if rng.below(1000) == 0 { fail GaveUp {} }
  rng.below(100) < eagerness
}

test "a look takes nothing and gives what taking would, even if the comparison is random and fails" {
  set_time_limit(120s)
  var sort = LazySort(numbers_below(each(0, 10, 200, 1000)))
  var found = List<Int>()
  is_growing = each(true, false)
  for round in 0..100 {
    size = sort.items.size
    if is_growing and round % 3 == 2 { sort.add_items(List.filled_by(round % 50, at => size + at)) }

    var taker = copy sort
    count = round * 7 % 30
    seen = page_by_chance(edit sort, count, round, is_look: true)
    expect seen == page_by_chance(edit taker, count, round, is_look: false)
    expect sort.taken == found.size

    // Only a part is taken, so that the next look or addition meets the rest.
    if seen is some(page) {
      part = page[..page.size / 2]
      expect sort.next_items(part.size, give_up) == part
      found.extend(part)
    }
  }

  found.append(sort.next_items(Int.max_value(), is_less))
  expect found.sorted() == sort.items
}
