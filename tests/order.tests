import lazysort { LazySort, Median }
import ./helpers { fully_sorted, is_less }
import ./shapes { Shape, cards_of, is_lower }

test "the smallest come first, and ties keep their original order" {
  var words = LazySort<Text>.new(["pear", "fig", "plum", "apple", "yam", "kiwi"])
  expect words.smallest(4, (a, b) => a.size < b.size) == ["fig", "yam", "pear", "plum"]
  expect words.nth(5, (a, b) => a.size < b.size) == "apple"
  expect words.items == ["pear", "fig", "plum", "apple", "yam", "kiwi"]
}

test "any list's smallest are the start of a full sort" (values: List<Int>, count: u8) {
  cards = cards_of(values)
  var sort = LazySort(cards)
  expect sort.smallest(count, is_lower) == fully_sorted(cards).first_items(count)
}

// The sizes are on both sides of each point where the algorithm changes its method.
test "each rank is right when it's the first to be asked for" {
  set_time_limit(120s)
  cards =
    each(Shape.all).cards(each(0, 1, 2, 8, 9, 10, 12, 13, 15, 16, 17, 63, 64, 65, 150, 256, 257))
  for rank, expected in fully_sorted(cards) {
    var sort = LazySort(cards)
    expect sort.nth(rank, is_lower) == expected
  }
}

test "reading everything gives a full sort" {
  cards = each(Shape.all).cards(5000)
  var sort = LazySort(cards)
  expect sort.smallest(cards.size, is_lower) == fully_sorted(cards)
}

test "the median is the middle item of an odd count, and both middle items of an even one" {
  var odd = LazySort<Int>.new([5, 1, 3]), even = LazySort<Int>.new([5, 1, 3, 8])
  expect odd.median(is_less) == Median { lower: 3, upper: 3 }
  expect even.median(is_less) == Median { lower: 3, upper: 5 }
}

test "ties at the median are settled by position" {
  cards = cards_of([1, 1, 1, 0, 1, 1])
  var sort = LazySort(cards)
  expect sort.median(is_lower) == Median { lower: cards[1], upper: cards[2] }
}

test "the least and the greatest have all of their ties, in their original order" {
  var words = LazySort<Text>.new(["yam", "lemon", "plum", "fig", "apple"])
  expect words.least((a, b) => a.size < b.size) == ["yam", "fig"]
  expect words.greatest((a, b) => a.size < b.size) == ["lemon", "apple"]
}

test "if all of the items tie, each is both least and greatest" {
  cards = Shape.all_equal.cards(each(0, 1, 100))
  var sort = LazySort(cards)
  expect sort.greatest(is_lower) == cards and sort.least(is_lower) == cards
}

test "an empty list has no median" {
  var sort = LazySort(cards_of([]))
  expect sort.median(is_lower) is none
}

test "a single request needs no variable" {
  numbers: List<Int> = [3, 1, 2]
  expect LazySort(numbers).smallest(2, is_less) == [1, 2]
}

test "a comparison by greater-than puts the largest first, and ties still keep their order" {
  var sort = LazySort<Int>.new([2, 9, 5, 9, 2])
  expect sort.next_positions(3, (a, b) => a > b) == [1, 3, 2]
  expect sort.least((a, b) => a > b) == [9, 9] and sort.greatest((a, b) => a > b) == [2, 2]
  expect sort.median((a, b) => a > b) == Median { lower: 5, upper: 5 }
}

test "the infinities go to the ends, and the two zeros tie" {
  minus_zero = F64.from_bits(1 << 63)
  var sort = LazySort<F64>.new([0.0, F64.infinity(), minus_zero, -F64.infinity(), 0.0])
  expect sort.positions(0, 5, (a, b) => a < b) == [3, 0, 2, 4, 1]
  median = try sort.median((a, b) => a < b)
  expect median.lower.bits() == minus_zero.bits() and median.upper.bits() == minus_zero.bits()
}
