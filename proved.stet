// Laws that span several calls. This file is only here for its claims, and users can't import it.
import ./lazysort { LazySort }
import ./proofs/cuts
import ./proofs/ranks { is_valid_order, position_of, rank_of, stable_sort }

// The stable sort that the claims speak of is the one that std makes.
pub proof fn agrees_with_std(items: [Int], before: fn(Int, Int) -> Bool) {
  require is_strict_weak_order(items, before)
  claim every rank, position in items.sorted_indexes(before) {
    stable_sort(items, before)[rank] == items[position]
      and position_of(items, rank, before) == position
  }

  order = items.sorted_indexes(before)
  prove every j in 0..order.size {
    every i in 0..j {
      rank_of(items, order[i], before) < rank_of(items, order[j], before)
    }
  } by {
    ranks.ranks_compare(items, order[i], order[j], before)
  }

  prove every rank in 0..order.size { order[rank] == position_of(items, rank, before) } by {
    cuts.in_place_is_final(items, order, rank, before)
  }
}

// Callers can pass any of these, such as `Int.max_value()` for all that there are.
pub type Count = Int where it >= 0

pub type Request =
  | next
  | next_items(Count)
  | next_positions(Count)
  | peek
  | peek_items(Count)
  | peek_positions(Count)
  | nth(Int)
  | smallest(Count)
  | positions(Count, Count)
  | median
  | least
  | greatest

// Whether a sort of this many items is empty, or the count is zero, or it starts outside them.
fn Request.has_nothing_to_give(self, item_count: Size) -> Bool {
  item_count == 0 or match self {
    :next_items(count) | :next_positions(count) | :smallest(count) => count == 0
    :peek_items(count) | :peek_positions(count) => count == 0
    :nth(rank) => rank < 0 or rank >= item_count
    :positions(from, count) => count == 0 or from >= item_count
    :next | :peek | :median | :least | :greatest => false
  }
}

// Makes any request, and returns the items that it took.
pub fn ask<E>(
  edit sort: LazySort<Int>,
  request: Request,
  before: fn(Int, Int) -> Bool fails E,
) -> List<Int> fails E {
  // These hold even if `before` fails, or isn't a valid order.
  claim never panics except ["deep recursion"]
  claim terminates
  claim sort.follows(old sort)
  claim sort.taken == (old sort).taken + if succeeds { result.size } else { 0 }
  claim if succeeds { sort.has_handed_out(old sort.taken, result) }
  claim if (old sort).is_unsorted() and request.has_nothing_to_give(sort.items.size) {
    sort.is_unsorted()
  }

  claim if (old sort).is_sorting_by(before) { sort.is_sorting_by(before) }
  claim if (old sort).is_sorting_by(before) { sort.has_taken_in_order(old sort.taken, before) }
  claim if succeeds and (old sort).is_sorting_by(before) and not sort.has_latecomers() {
    result == sort.sorted(before)[old sort.taken..sort.taken]
  }

  match request {
    :next => if sort.next(before) is some(item) { return [item] }
    :next_items(count) => return sort.next_items(count, before)
    :next_positions(count) => {
      return sort.next_positions(count, before).map(position => sort.items[position])
    }
    :peek => _ = sort.peek(before)
    :peek_items(count) => _ = sort.peek_items(count, before)
    :peek_positions(count) => _ = sort.peek_positions(count, before)
    :nth(rank) => _ = sort.nth(rank, before)
    :smallest(count) => _ = sort.smallest(count, before)
    :positions(from, count) => _ = sort.positions(from, count, before)
    :median => _ = sort.median(before)
    :least => _ = sort.least(before)
    :greatest => _ = sort.greatest(before)
  }

  []
}

// Taking some and then more, with any requests in between, gives the same as taking them at once.
pub fn steps_add_up(items: [Int], requests: [Request], before: fn(Int, Int) -> Bool) -> Bool {
  claim if is_strict_weak_order(items, before) { result }

  // This holds even if `before` isn't a valid order.
  claim never panics except ["deep recursion"]
  claim terminates

  var in_steps = LazySort(items.list()), at_once = LazySort(items.list()), found = List<Int>()
  proof lazysort.unsorted_is_sorting_by(in_steps, before)
  proof lazysort.unsorted_is_sorting_by(at_once, before)
  for request in requests {
    invariant in_steps.items == items and found.size == in_steps.taken
    invariant not in_steps.has_latecomers()
    invariant if is_valid_order(items, before) {
      in_steps.is_sorting_by(before) and found == stable_sort(items, before)[..in_steps.taken]
    }

    found.append(ask(edit in_steps, request, before))
  }

  found == at_once.next_items(found.size, before)
}

pub type Step = add(Int) | add_items(List<Int>) | ask(Request)

spec fn Step.added(self) -> [Int] {
  match self {
    :add(item) => [item]
    :add_items(items) => items
    :ask(_) => []
  }
}

// Adds some items or makes any request, and returns the items that it took.
pub fn carry_out<E>(
  edit sort: LazySort<Int>,
  step: Step,
  before: fn(Int, Int) -> Bool fails E,
) -> List<Int> fails E {
  claim never panics except ["deep recursion"]
  claim terminates
  claim sort.items == (old sort).items + step.added()
  claim (old sort).taken_positions().is_prefix_of(sort.taken_positions())
  claim sort.taken == (old sort).taken + if succeeds { result.size } else { 0 }
  claim if succeeds { sort.has_handed_out(old sort.taken, result) }

  claim if (old sort).is_sorting_by(before) and is_valid_order(sort.items, before) {
    sort.is_sorting_by(before) and sort.has_taken_in_order(old sort.taken, before)
  }

  match step {
    :add(item) => sort.add(item)
    :add_items(items) => sort.add_items(items)
    :ask(request) => return ask(edit sort, request, before)
  }

  proof lazysort.grown_is_sorting_by(old sort, sort, before)
  []
}

// However additions and requests are mixed, what each call claims of a valid order still applies.
pub fn sort_after(items: [Int], steps: [Step], before: fn(Int, Int) -> Bool) -> LazySort<Int> {
  claim result.items == items + steps.flat_map(step => step.added())
  claim if is_strict_weak_order(result.items, before) { result.is_sorting_by(before) }

  var sort = LazySort(items.list())
  for step in steps {
    // An order that's valid for all of the items was valid for those that had arrived at each step.
    invariant if is_valid_order(sort.items, before) { sort.is_sorting_by(before) }

    _ = carry_out(edit sort, step, before)
  }

  sort
}

// Takes these steps, except for any request that has something to give, and also makes a new sort
// of all the items. Nothing tells the two apart, so whatever is done next costs the same in each.
pub fn idle_and_new<E>(
  items: [Int],
  steps: [Step],
  before: fn(Int, Int) -> Bool fails E,
) -> (LazySort<Int>, LazySort<Int>) {
  claim identical(result.0, result.1)

  var idle = LazySort(items.list())
  for step in steps {
    invariant idle.is_unsorted()

    match step {
      :add(item) => idle.add(item)
      :add_items(added) => idle.add_items(added)
      :ask(request) => if request.has_nothing_to_give(idle.items.size) {
        _ = ask(edit idle, request, before) catch _ { [] }
      }
    }
  }

  fresh = LazySort(copy idle.items)
  proof lazysort.unsorted_are_alike(idle, fresh)
  (idle, fresh)
}

// No item is lost or repeated, even if the comparison fails, isn't a valid order, or is swapped for
// another before the rest are taken.
pub fn take_all<E>(
  items: [Int],
  steps: [Step],
  before: fn(Int, Int) -> Bool fails E,
  at_last: fn(Int, Int) -> Bool,
) -> List<Int> {
  claim is_permutation(result, items + steps.flat_map(step => step.added()))
  claim never panics except ["deep recursion"]
  claim terminates

  var sort = LazySort(items.list()), found = List<Int>()
  for at, step in steps {
    invariant sort.items == items + steps[..at].flat_map(each => each.added())
    invariant found.size == sort.taken and sort.has_handed_out(0, found)

    found.append(carry_out(edit sort, step, before) catch _ { [] })
  }

  found.append(sort.next_items(sort.remaining(), at_last))
  proof lazysort.all_are_handed_out_once(sort, found)
  found
}

// A reader who scrolls on never meets an item that should have been on an earlier page, unless it
// arrived after that page.
pub fn two_pages(
  edit sort: LazySort<Int>,
  a: Size,
  b: Size,
  before: fn(Int, Int) -> Bool,
) -> (List<Int>, List<Int>) {
  claim if (old sort).is_sorting_by(before) {
    every shown in result.0 {
      every later in result.1 { not before(later, shown) }
    }
  }

  first = sort.next_items(a, before)
  spec between = sort.taken_positions()
  second = sort.next_items(b, before)
  prove if (old sort).is_sorting_by(before) {
    every j in 0..second.size {
      every i in 0..first.size { not before(second[j], first[i]) }
    }
  } by {
    lazysort.none_is_taken_twice(sort)
    ranks.turns_stay_first(sort.items, between, sort.taken_positions(), before)
    prove every j in 0..second.size {
      every i in 0..first.size { not before(second[j], first[i]) }
    } by {
      ranks.turns_are_in_order(
        sort.items,
        sort.taken_positions(),
        (old sort).taken + i,
        between.size + j,
        before,
      )
    }
  }

  (first, second)
}

// The three ways to look at what's next, or to take it.
pub type Way = item | items(Count) | positions(Count)

spec fn Way.page_size(self, sort: LazySort<Int>) -> Int {
  match self {
    :item => min(1, sort.items.size - sort.taken)
    :items(count) | :positions(count) => min(count, sort.items.size - sort.taken)
  }
}

// Whether the page has what's due from this turn on, as items or as positions.
spec fn Way.is_due(self, sort: LazySort<Int>, from: Int, page: [Int]) -> Bool {
  every at in 0..page.size {
    sort.due(from + at) is some(position)
      and 0 <= position < sort.items.size
      and page[at] == if self is :positions(_) { position } else { sort.items[position] }
  }
}

fn Way.look(self, edit sort: LazySort<Int>, before: fn(Int, Int) -> Bool) -> List<Int> {
  claim sort.follows(old sort) and sort.taken == old sort.taken
  claim result.size == @page_size(old sort) and @is_due(sort, sort.taken, result)
  claim if (old sort).is_sorting_by(before) { sort.is_sorting_by(before) }

  match self {
    :item => if sort.peek(before) is some(item) { [item] } else { [] }
    :items(count) => sort.peek_items(count, before)
    :positions(count) => sort.peek_positions(count, before)
  }
}

fn Way.take_page(self, edit sort: LazySort<Int>, before: fn(Int, Int) -> Bool) -> List<Int> {
  claim sort.follows(old sort) and sort.taken == old sort.taken + result.size
  claim result.size == @page_size(old sort) and @is_due(sort, old sort.taken, result)
  claim if (old sort).is_sorting_by(before) { sort.has_taken_in_order(old sort.taken, before) }

  match self {
    :item => if sort.next(before) is some(item) { [item] } else { [] }
    :items(count) => sort.next_items(count, before)
    :positions(count) => sort.next_positions(count, before)
  }
}

// A look gives what taking would have given in its place, and leaves that as it was.
pub fn look_is_take(sort: LazySort<Int>, way: Way, before: fn(Int, Int) -> Bool) -> Bool {
  claim if sort.is_sorting_by(before) { result }

  var looker = copy sort, taker = copy sort
  seen = way.look(edit looker, before)
  afterward = way.take_page(edit looker, before)
  instead = way.take_page(edit taker, before)
  proof if sort.is_sorting_by(before) {
    lazysort.none_is_taken_twice(looker)
    lazysort.none_is_taken_twice(taker)
    ranks.turns_are_alike(
      sort.items,
      looker.taken_positions(),
      taker.taken_positions(),
      sort.taken,
      before,
    )
  }

  seen == instead and afterward == instead
}

// A reader never gets something other than what was shown, however the page is split up, whatever
// is asked in between, and even if the comparison isn't a valid order, is swapped or then fails.
pub fn look_then_ask<E>(
  edit sort: LazySort<Int>,
  way: Way,
  requests: [Request],
  before: fn(Int, Int) -> Bool,
  later: fn(Int, Int) -> Bool fails E,
) -> (List<Int>, List<Int>) {
  spec from = old sort.taken

  claim result.0.size == way.page_size(old sort) and result.1.size == sort.taken - from
  claim every at in 0..min(result.0.size, result.1.size) {
    result.0[at]
      == if way is :positions(_) { sort.taken_positions()[from + at] } else { result.1[at] }
  }

  seen = way.look(edit sort, before)
  var found = List<Int>()
  for request in requests {
    invariant sort.items == old sort.items and way.is_due(sort, from, seen)
    invariant found.size == sort.taken - from and sort.has_handed_out(from, found)

    found.append(ask(edit sort, request, later) catch _ { [] })
  }

  (seen, found)
}
