// Checks random requests against a full sort in an optimized build, since only that has the vector
// code for plain numbers. The sizes reach every method. Give it a number of seeds to try more.
import lazysort { LazySort }
import random { Rng }

data WrongAnswer { seed: Int, request: Text }

// Ties between numbers can't be seen in the items, so this reads positions wherever it can.
fn check<T: Copy + Equal>(seed: Int, items: [T], edit rng: Rng, before: fn(T, T) -> Bool) {
  order = items.sorted_indexes(before)
  sorted = order.map(position => items[position])
  var sort = LazySort(items.list())
  for _ in 0..rng.below(8) {
    rank = rng.below(items.size)
    count = rng.below(1 + (items.size >> rng.below(8)))
    rest = sorted[sort.taken..]
    (request, is_right) = match rng.below(5) {
      0 => ("page", sort.next_items(count, before) == rest.first_items(count))
      1 => ("positions", sort.positions(rank, count, before) == order[rank..].first_items(count))
      2 => ("median", sort.median(before)?.upper == sorted[items.size / 2])
      3 => ("least", sort.least(before) == items.filter(item => not before(sorted[0], item)))
      else => {
        last = sorted[items.size - 1]
        ("greatest", sort.greatest(before) == items.filter(item => not before(item, last)))
      }
    }

    if not is_right { fail WrongAnswer { seed, request } }
  }

  if sort.positions(0, items.size, before) != order { fail WrongAnswer { seed, request: "all" } }
}

// Random values, with any number of ties, on a level, rising or falling trend.
fn any_values(edit rng: Rng) -> List<Int> {
  size = 1 + rng.below(if rng.below(50) == 0 { 100_000 } else { 1 << rng.between(4, 12) })
  spread = 1 << rng.below(20)
  slope = rng.between(-1, 1)
  List.filled_by(size, at => slope * at + rng.below(spread))
}

data BadCount {}

fn main() {
  seeds = if Env.args().first() is some(arg) { arg.to_int() else fail BadCount {} } else { 5000 }
  for seed in 0..seeds {
    var rng = random.new(seed)
    values = any_values(edit rng)
    check(seed, values.map(value => F64(value)), edit rng, (a, b) => a < b)
    check(seed, values.map(value => u8.wrap(value)), edit rng, (a, b) => a > b)
    check(seed, values.map(value => "{value}"), edit rng, (a, b) => a < b)
  }
}
