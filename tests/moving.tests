// A program that runs for long moves its waiting items to a new sort, as README.md shows.
import lazysort { LazySort, Median }
import ./helpers { GaveUp, Ticket, give_up, is_cheaper, is_less }
import ./shapes { Card, Shape, is_lower }

data Job { name: Text, priority: Int }

fn is_sooner(a: Job, b: Job) -> Bool { a.priority < b.priority }

fn jobs_of(pairs: [(Str, Int)]) -> List<Job> {
  pairs.map(((name, priority)) => Job { name, priority })
}

test "the new sort has just the waiting jobs, at new positions and in the same turns" {
  var jobs = LazySort(jobs_of([("a", 3), ("b", 4), ("c", 3), ("d", 4)]))
  expect jobs.next(is_sooner)?.name == "a"
  jobs.add_items(jobs_of([("e", 3), ("f", 4)]))
  expect jobs.median(is_sooner)?.lower.name == "e"

  jobs = LazySort(jobs.next_items(jobs.remaining(), is_sooner))
  expect jobs.items.size == 5 and jobs.taken == 0
  expect jobs.peek_positions(10, is_sooner) == [0, 1, 2, 3, 4]
  expect jobs.median(is_sooner)?.lower.name == "b"
  expect jobs.next_items(10, is_sooner).map(job => job.name) == ["c", "e", "b", "d", "f"]
}

type Step = add(u8) | take_page(u8) | move

test "moving never changes what's taken later, ties included" (shape: Shape, steps: List<Step>) {
  var moved = LazySort(shape.cards(40)), kept = copy moved
  for step in steps + [Step.take_page(255)] {
    match step {
      :add(value) => {
        card = Card { value: value % 4, id: kept.items.size }
        moved.add(card)
        kept.add(card)
      }
      :take_page(count) =>
        expect moved.next_items(count, is_lower) == kept.next_items(count, is_lower)
      :move => moved = LazySort(moved.next_items(moved.remaining(), is_lower))
    }
  }
}

test "items that can't be copied are moved by their positions" {
  var tickets = LazySort([("a", 4), ("b", 3), ("c", 4), ("d", 3)].map(((holder, price)) => {
    Ticket { holder, price }
  }))

  expect tickets.next_positions(1, is_cheaper) == [1]

  waiting = Set.of(tickets.next_positions(tickets.remaining(), is_cheaper))
  var moved = LazySort<Ticket>.new([])
  for position, ticket in take tickets.into_items() {
    if waiting.has(position) { moved.add(ticket) }
  }

  expect moved.next_positions(10, is_cheaper).map(at => moved.items[at].holder) == ["d", "a", "c"]
}

fn move_waiting<E>(edit sort: LazySort<Int>, before: fn(Int, Int) -> Bool fails E) fails E {
  sort = LazySort(sort.next_items(sort.remaining(), before))
}

test "a move that fails leaves the old sort as it was, and can be tried again" {
  var sort = LazySort<Int>.new([8, 6, 4, 2])
  expect sort.next(is_less) == 2
  sort.add_items([5, 1])
  expect move_waiting(edit sort, give_up) fails GaveUp {}
  expect sort.items == [8, 6, 4, 2, 5, 1] and sort.taken == 1

  move_waiting(edit sort, is_less)
  expect sort.items == [1, 4, 5, 6, 8] and sort.taken == 0
  expect sort.median(is_less) == Median { lower: 5, upper: 5 }
}
