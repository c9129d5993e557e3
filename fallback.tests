import ./tests/shapes { Card, Shape, cards_of, is_lower }

// `split` relies on this to tell a valid comparison from one that contradicts itself.
fn check_median_of_medians(cards: [Card]) {
  var run = List.filled_by(cards.size, position => position)
  pivot_at = median_of_medians(cards, edit run, is_lower)
  pivot = cards[run[pivot_at]]
  rank = cards.count(card => (card.value, card.id) < (pivot.value, pivot.id))
  expect 10 * (min(rank, cards.size - 1 - rank) + 3) >= 3 * cards.size
  expect is_balanced(rank, cards.size)
}

test "the median of medians has three tenths of the run on each side" {
  check_median_of_medians(each(Shape.all).cards(each(max_for_insertion + 1..120)))
}

test "so it does for any values" (start: [Int; 9], rest: List<Int>) {
  check_median_of_medians(cards_of(start.list() + rest))
}

test "selecting from a sample finds any rank" {
  cards = each(Shape.all).cards(each(1, 9, 70))
  for wanted, expected in cards.sorted_indexes(is_lower) {
    var sample = List.filled_by(cards.size, position => position)
    select(cards, edit sample, wanted, is_lower)
    expect sample[wanted] == expected
  }
}
