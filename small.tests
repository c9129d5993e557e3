import ./tests/shapes { Card, Shape, cards_of, is_lower }

// Asks for these ranks, and then for all of them.
fn check_ranks(cards: [Card], ranks: [Int]) {
  sorted = cards.sorted_indexes(is_lower)
  var small = Small(cards.size)
  for rank in ranks {
    small.settle(cards, rank, rank + 1, is_lower)
    expect small.position(rank) == sorted[rank]
  }

  small.settle(cards, 0, cards.size, is_lower)
  expect List.filled_by(cards.size, rank => small.position(rank)) == sorted
}

test "any ranks agree with a full sort" (shape: Shape, size: u8, seed: u8, ranks: List<u8>) {
  cards = shape.cards(1 + Int(size), seed)
  check_ranks(cards, ranks.map(rank => Int(rank) % cards.size))
}

test "every size has the right median, however its rows overlap" {
  for size in 1..=max_size { check_ranks(Shape.scattered.cards(size), [size / 2]) }
}

test "an item that a split leaves alone is still found" {
  values = List.filled_by(20, at => if at == 19 { -2 } else if at == 0 { -1 } else { at })
  check_ranks(cards_of(values), [10, 0])
}
