import ./tests/shapes { Shape, is_lower }

test "a run of any length is marked as a stable sort would split it" {
  cards = Shape.few_values.cards(each(1, 63, 64, 65, 130))
  run = List.filled_by(cards.size, position => position)
  sorted = cards.sorted_indexes(is_lower)
  for rank, pivot_at in sorted {
    var marks = List.filled(bits.words_for(run.size), u64(0))
    expect mark_run(cards, run, pivot_at, edit marks, is_lower) == rank
    expect sorted[..rank].all(position => bits.has(marks, position))
  }
}
