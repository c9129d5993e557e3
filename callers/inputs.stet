// What the programs here sort, and a comparison that counts its calls.
import random
import /tests/adversary { Adversary, Direction }
import /tests/shapes { Shape }

// What a sensor reads after a long time at zero. The buckets can't divide the zeros, and a check
// that they're in order only fails when it's nearly done.
pub type Burst = two | small | around_zero | fading

fn Burst.values(self, size: Size, seed: Size) -> List<Int> {
  var rng = random.new(seed)
  burst: List<Int> = match self {
    :two => [2, 1]
    :small => List.filled_by(100, _ => 1 + rng.below(9))
    :around_zero => List.filled_by(size / 70, _ => rng.below(19) - 9)
    :fading => List.filled_by(size / 50, at => size / 50 - at)
  }

  List.filled(max(0, size - burst.size), 0) + burst.last_items(size)
}

// The values of an input that isn't hostile.
pub type Pattern = shaped(Shape) | random_below(Int) | mostly_zero(Burst)

pub fn Pattern.values(self, size: Size, seed: Size) -> List<Int> {
  match self {
    :shaped(shape) => shape.values(size, seed)
    :mostly_zero(burst) => burst.values(size, seed)
    :random_below(end) => {
      var rng = random.new(seed)
      List.filled_by(size, _ => rng.below(end))
    }
  }
}

pub type Input = ordinary(Pattern) | hostile(Direction)

// The inputs on which the README's table and its quota are checked.
pub fn table_inputs() -> List<Input> {
  Shape.all.map(shape => Input.ordinary(:shaped(shape)))
    + Burst.all.map(burst => Input.ordinary(:mostly_zero(burst)))
    + Direction.all.map(direction => Input.hostile(direction))
}

type Answers = values(List<Int>) | adversary(Adversary)

// The items are positions, and this compares their values and counts how often.
pub type Judge { answers: Answers, pub comparisons: Int = 0 }

pub fn Judge.new(input: Input, size: Size) -> Judge {
  match input {
    :ordinary(pattern) => Judge.of(pattern.values(size, seed: size))
    :hostile(direction) => Judge { answers: :adversary(Adversary(size, direction)) }
  }
}

pub fn Judge.of(take values: List<Int>) -> Judge { Judge { answers: :values(values) } }

pub fn Judge.before(edit self, a: Int, b: Int) -> Bool {
  @comparisons += 1
  match edit @answers {
    :values(values) => values[a] < values[b]
    :adversary(adversary) => adversary.before(a, b)
  }
}

// The order of a stable sort. The adversary's last values agree with all of its answers.
pub fn Judge.is_ahead(self, a: Int, b: Int) -> Bool {
  match @answers {
    :values(values) => (values[a], a) < (values[b], b)
    :adversary(adversary) => adversary.is_lower(a, b) or (a < b and not adversary.is_lower(b, a))
  }
}
