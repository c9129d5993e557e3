// What the programs that check a cost have in common.
import /tests/limits { Row }
import ./inputs { Input }

// How many comparisons this row of the table allows for each item of this input.
pub fn allowance(row: Row, input: Input) -> Int {
  match input {
    :ordinary(:shaped(_) | :random_below(_)) => row.plain
    :ordinary(:mostly_zero(_)) => row.ordinary
    :hostile(_) => row.hostile
  }
}

pub data TooCostly { what: Text, cost: Int, bound: Int }

pub fn check_cost(what: Str, cost: Int, bound: Int) {
  if cost > bound { fail TooCostly { what, cost, bound } }
}

pub data Usage {}

pub fn size_from(argument: Str) -> Size {
  Size.of(argument.to_int() else fail Usage {}) else fail Usage {}
}

// Returns each size up to the program's first argument, and then sizes a third apart from there up
// to its second.
pub fn sizes_from_arguments() -> List<Size> {
  [first, second] = Env.args() else fail Usage {}
  each_up_to = size_from(first)
  var sizes = List<Size>(), size = size_from(second)
  for small in 1..=each_up_to { sizes.push(small) }
  while size > each_up_to {
    sizes.push(size)
    size = size * 3 / 4
  }

  sizes
}
