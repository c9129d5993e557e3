import ./tests/shapes { Card, Shape, is_lower }

fn check_any_rank_first<P: Position>(cards: [Card], first: Int) {
  sorted = cards.sorted_indexes(is_lower)
  var listing = Listing<P>.of(bits.all_below(cards.size), cards.size)
  listing.settle(cards, first, first + 1, is_lower)
  expect listing.position(first) == sorted[first]

  listing.settle(cards, 0, cards.size, is_lower)
  expect List.filled_by(cards.size, at => listing.position(at)) == sorted
}

test "positions of either width are sorted stably" (shape: Shape, size: u8, seed: u8, rank: u16) {
  cards = shape.cards(1 + 3 * Int(size), seed)
  check_any_rank_first<u32>(cards, Int(rank) % cards.size)
  check_any_rank_first<Int>(cards, Int(rank) % cards.size)
}
