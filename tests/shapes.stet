// The inputs that the tests share with the programs in callers/, which can't import a .tests file.
import random

// Cards are compared by their value alone, so the id shows whether ties kept their order.
pub data Card { value: Int, id: Int }

pub fn is_lower(a: Card, b: Card) -> Bool { a.value < b.value }

pub fn cards_of(values: [Int]) -> List<Card> {
  List.filled_by(values.size, id => Card { value: values[id], id })
}

// Inputs that are common in practice, or known to trouble a quicksort.
pub type Shape = scattered | few_values | all_equal | rising | falling | organ_pipe | sawtooth

pub fn Shape.values(self, size: Size, seed: Size) -> List<Int> {
  var rng = random.new(seed)
  List.filled_by(size, at => match self {
    :scattered => rng.below(4 * size)
    :few_values => rng.below(3)
    :all_equal => 7
    :rising => at
    :falling => -at
    :organ_pipe => min(at, size - at)
    :sawtooth => at % (size / 10 + 2)
  })
}

pub fn Shape.cards(self, size: Size, seed: u8 = 0) -> List<Card> { cards_of(@values(size, seed)) }
