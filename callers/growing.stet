// Checks the pages of large sorts that grow while they're read, and what those cost. It takes the
// largest number of items for which to check the README's bound on comparisons.
import lazysort { LazySort }
import random
import /tests/adversary { Direction }
import ./checks { Usage, allowance, check_cost, size_from }
import ./inputs { Input, Judge, Pattern }

// So many items arrive, then so many are taken, and then so many more are looked at.
data Round { arriving: Size, page_size: Size, look_size: Size = 0 }

data WrongPage { round: Int }

// Returns each round's page, followed by what was looked at.
fn read(edit sort: LazySort<Int>, edit judge: Judge, rounds: [Round]) -> List<List<Int>> {
  var pages = List<List<Int>>()
  for round in rounds {
    for _ in 0..round.arriving { sort.add(sort.items.size) }
    page = sort.next_items(round.page_size, (a, b) => judge.before(a, b))
    if round.look_size == 0 {
      pages.push(page)
    } else {
      pages.push(page + sort.peek_items(round.look_size, (a, b) => judge.before(a, b)))
    }
  }

  pages
}

fn check_pages(judge: Judge, rounds: [Round], pages: [List<Int>]) {
  var waiting = Heap<Int>(), arrived = 0
  for at, round in rounds {
    for position in arrived..arrived + round.arriving {
      waiting.push(position, (a, b) => judge.is_ahead(a, b))
    }

    arrived += round.arriving
    if pages[at].size != min(round.page_size + round.look_size, waiting.size) {
      fail WrongPage { round: at }
    }

    for position in pages[at] {
      if waiting.pop((a, b) => judge.is_ahead(a, b)) != position { fail WrongPage { round: at } }
    }

    for position in pages[at][min(round.page_size, pages[at].size)..] {
      waiting.push(position, (a, b) => judge.is_ahead(a, b))
    }
  }
}

// The bounds here mustn't even be reached.
fn check_cost_below(what: Str, cost: Int, bound: Int) { check_cost(what, cost, bound - 1) }

fn check_few_after_a_million() {
  var rng = random.new(1), values = List.filled_by(1_000_000, value => value)
  rng.shuffle(edit values)
  values.append(List.filled_by(2000, _ => rng.below(1_000_000)))
  rounds = [Round { arriving: 1_000_000, page_size: 20 }]
    + List.filled(200, Round { arriving: 10, page_size: 20 })

  var judge = Judge.of(values), sort = LazySort<Int>.new([])
  var pages = read(edit sort, edit judge, rounds[..1])
  judge.comparisons = 0
  pages.append(read(edit sort, edit judge, rounds[1..]))
  check_pages(judge, rounds, pages)
  Console.print("200 small batches after a million: {judge.comparisons} comparisons")
  check_cost_below("small batches", judge.comparisons, 1_000_000)
}

fn check_falling() {
  values = List.filled_by(100_000, at => 100_000 - at)
  var judge = Judge.of(values), sort = LazySort<Int>.new([])
  rounds =
    List.filled(100, Round { arriving: 1000, page_size: 1 }) + [Round { arriving: 0, page_size: 3 }]
  found = read(edit sort, edit judge, rounds).flat_map(page => page).map(at => values[at])
  if found != List.filled_by(100, at => 99_001 - 1000 * at) + [2, 3, 4] {
    fail WrongPage { round: 0 }
  }

  Console.print("100,000 that fall: {judge.comparisons} comparisons")
  check_cost_below("falling", judge.comparisons, 16 * 100_000)
}

fn inputs_of(size: Size) -> List<Input> {
  patterns: List<Pattern> = [
    :random_below(size),
    :shaped(:few_values),
    :shaped(:rising),
    :shaped(:falling),
  ]
  patterns.map(pattern => Input.ordinary(pattern))
    + Direction.all.map(direction => Input.hostile(direction))
}

// Reads a few of the early items, and then the late ones in rounds. An item that's looked at counts
// as one that's taken.
fn check_bound(input: Input, early: Size, late: Size, round: Round) {
  rounds = [Round { arriving: early, page_size: 3 }] + List.filled(late / round.arriving, round)
  var judge = Judge(input, early + late), sort = LazySort<Int>.new([])
  pages = read(edit sort, edit judge, rounds)
  check_pages(judge, rounds, pages)

  // An empty first page doesn't begin the sorting, so then the next round's items are early.
  early_count = if early == 0 { round.arriving } else { early }
  late_count = early + late - early_count
  for_each_early = allowance(:first_k, input)
  given = pages.sum(page => page.size)
  bound = for_each_early * early_count + 2 * late_count + 2 * given * (1 + given.bit_width())
  check_cost_below("{input} {early} {late} {round}", judge.comparisons, bound)
}

fn main() {
  [argument] = Env.args() else fail Usage {}
  var size = size_from(argument)
  check_few_after_a_million()
  check_falling()
  while size >= 2 {
    for input in inputs_of(size) {
      for early in [0, 1, size / 2] {
        late = size - early
        for arriving in [1, 2, late.isqrt(), late] {
          for page_size in [1, 20, late] {
            check_bound(input, early, late, Round { arriving, page_size })
          }

          // A job list looks without taking, and a search page looks one page ahead.
          check_bound(input, early, late, Round { arriving, page_size: 0, look_size: 1 })
          check_bound(input, early, late, Round { arriving, page_size: 20, look_size: 20 })
        }
      }
    }

    size /= 3
  }
}
