import ./tests/helpers { counted }
import ./tests/shapes { Shape, is_lower }

type Step = enter(u8) | leave(u8) | come_back(u8) | play

test "the winner is always the first of the entrants that haven't left" (
  shape: Shape,
  start: u8,
  steps: List<Step>,
) {
  cards = shape.cards(1000)
  var tournament = Tournament(start), playing = List<Int>(), gone = List<Int>()
  for step in steps + [:play] {
    match step {
      :enter(count) => for position in tournament.end()..min(tournament.end() + count, cards.size) {
        tournament.enter(position)
        playing.push(position)
      }
      :leave(choice) => if not playing.is_empty() {
        position = playing.swap_remove(Int(choice) % playing.size)
        tournament.leave(position)
        gone.push(position)
      }
      :come_back(choice) => if not gone.is_empty() {
        position = gone.swap_remove(Int(choice) % gone.size)
        tournament.enter(position)
        playing.push(position)
      }
      :play => expect tournament.winner(cards, is_lower)
        == playing.min_by(position => (cards[position].value, position))
    }
  }
}

test "the first winner takes a comparison for each entrant, and the rest one for each round" {
  cards = each(Shape.all).cards(each(1, 2, 3, 255, 256, 257))
  var tournament = Tournament(0)
  for position in 0..cards.size { tournament.enter(position) }
  for rank, expected in cards.sorted_indexes(is_lower) {
    winner = counted(is_lower, before => tournament.winner(cards, before))
    expect winner.answer == expected
    expect winner.cost <= if rank == 0 { cards.size - 1 } else { cards.size.bit_width() }
    tournament.leave(expected)
  }

  expect tournament.winner(cards, is_lower) is none
}
