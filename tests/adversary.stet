// McIlroy's adversary ("A Killer Adversary for Quicksort", 1999). It decides each item's value only
// when it has to, so as to make every pivot a bad one. Its answers are always those of a valid
// order.
pub type Adversary {
  values: List<Int>,
  decided: Int = 0,
  suspect: Int = 0,
  direction: Direction,
  pub readonly comparisons: Int = 0,
}

// Whether the adversary puts the pivots at the low end or the high end.
pub type Direction = low | high

const undecided = Int.max_value()

pub fn Adversary.new(size: Size, direction: Direction) -> Adversary {
  Adversary { values: List.filled(size, undecided), direction }
}

pub fn Adversary.before(edit self, a: Int, b: Int) -> Bool {
  @comparisons += 1
  if @values[a] == undecided and @values[b] == undecided {
    @values[if a == @suspect { a } else { b }] = @decided
    @decided += 1
  }

  if @values[a] == undecided { @suspect = a } else if @values[b] == undecided { @suspect = b }
  @is_lower(a, b)
}

pub fn Adversary.is_lower(self, a: Int, b: Int) -> Bool {
  match @direction {
    :low => @values[a] < @values[b]
    :high => @values[a] > @values[b]
  }
}
