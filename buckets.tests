import ./bits
import ./tests/shapes { Shape, is_lower }

type Spacing = Int where 1 <= it <= 5

test "any set's buckets are sorted into its part of a full sort" (
  shape: Shape,
  size: u8,
  seed: u8,
  levels: Levels,
  every_nth: Spacing,
) {
  cards = shape.cards(3 * Int(size), seed)
  sorted = cards.sorted_indexes(is_lower).filter(position => position % every_nth == 0)
  var members = List.filled(bits.words_for(cards.size), u64(0))
  for position in sorted { bits.add(edit members, position) }

  var listing: Listing<u32> = list(cards, members, sorted.size, levels, is_lower)
  listing.settle(cards, 0, sorted.size, is_lower)
  expect List.filled_by(sorted.size, rank => listing.position(rank)) == sorted
}
