// Laws that span several calls. This file is only here for its claims, and users can't import it.
import ./lazysort { LazySort }
import ./proofs/cuts
import ./proofs/ranks { is_valid_order, position_of, rank_of, stable_sort }

// The stable sort that the claims speak of is the one that std makes.
pub proof fn agrees_with_std(items: [Int], before: fn(Int, Int) -> Bool) {
  require is_strict_weak_order(items, before)
  claim every rank, position in items.sorted_indexes(before) {
    stable_sort(items, before)[rank] == items[position]
      and position_of(items, rank, before) == position
  }

  order = items.sorted_indexes(before)
  prove every j in 0..order.size {
    every i in 0..j {
      rank_of(items, order[i], before) < rank_of(items, order[j], before)
    }
  } by {
    ranks.ranks_compare(items, order[i], order[j], before)
  }

  prove every rank in 0..order.size { order[rank] == position_of(items, rank, before) } by {
    cuts.in_place_is_final(items, order, rank, before)
  }
}

// Callers can pass any of these, such as `Int.max_value()` for all that there are.
pub type Count = Int where it >= 0

pub type Request =
  | next
  | next_items(Count)
  | nth(Int)
  | smallest(Count)
  | positions(Count, Count)
  | median
  | least
  | greatest

// Makes any request, and returns the items that it took.
pub fn ask<E>(
  edit sort: LazySort<Int>,
  request: Request,
  before: fn(Int, Int) -> Bool fails E,
) -> List<Int> fails E {
  // These hold even if `before` fails, or isn't a valid order.
  claim never panics except ["deep recursion"]
  claim terminates
  claim sort.follows(old sort)
  claim sort.taken == (old sort).taken + if succeeds { result.size } else { 0 }
  claim if succeeds { sort.has_settled(old sort.taken, result) }

  claim if (old sort).is_sorting_by(before) { sort.is_sorting_by(before) }
  claim if succeeds and (old sort).is_sorting_by(before) {
    result == sort.sorted(before)[old sort.taken..sort.taken]
  }

  match request {
    :next => if sort.next(before) is some(item) { return [item] }
    :next_items(count) => return sort.next_items(count, before)
    :nth(rank) => _ = sort.nth(rank, before)
    :smallest(count) => _ = sort.smallest(count, before)
    :positions(from, count) => _ = sort.positions(from, count, before)
    :median => _ = sort.median(before)
    :least => _ = sort.least(before)
    :greatest => _ = sort.greatest(before)
  }

  []
}

// Taking some and then more, with any requests in between, gives the same as taking them at once.
pub fn steps_add_up(items: [Int], requests: [Request], before: fn(Int, Int) -> Bool) -> Bool {
  claim if is_strict_weak_order(items, before) { result }

  // This holds even if `before` isn't a valid order.
  claim never panics except ["deep recursion"]
  claim terminates

  var in_steps = LazySort(items.list()), at_once = LazySort(items.list()), found = List<Int>()
  proof lazysort.unsorted_is_sorting_by(in_steps, before)
  proof lazysort.unsorted_is_sorting_by(at_once, before)
  for request in requests {
    invariant in_steps.items == items and found.size == in_steps.taken
    invariant if is_valid_order(items, before) {
      in_steps.is_sorting_by(before) and found == stable_sort(items, before)[..in_steps.taken]
    }

    found.append(ask(edit in_steps, request, before))
  }

  found == at_once.next_items(found.size, before)
}

// No item is lost or repeated, even if the comparison fails, isn't a valid order, or is swapped for
// another before the rest are taken.
pub fn take_all<E>(
  items: [Int],
  requests: [Request],
  before: fn(Int, Int) -> Bool fails E,
  at_last: fn(Int, Int) -> Bool,
) -> List<Int> {
  claim is_permutation(result, items)
  claim never panics except ["deep recursion"]
  claim terminates

  var sort = LazySort(items.list()), found = List<Int>()
  for request in requests {
    invariant sort.items == items and found.size == sort.taken and sort.has_settled(0, found)

    found.append(ask(edit sort, request, before) catch _ { [] })
  }

  found.append(sort.next_items(sort.remaining(), at_last))
  proof lazysort.all_are_settled_once(sort, found)
  found
}

// A reader who scrolls on never meets an item that should have been on an earlier page.
pub fn two_pages(
  edit sort: LazySort<Int>,
  a: Size,
  b: Size,
  before: fn(Int, Int) -> Bool,
) -> (List<Int>, List<Int>) {
  claim if (old sort).is_sorting_by(before) {
    every shown in result.0 {
      every later in result.1 { not before(later, shown) }
    }
  }

  first = sort.next_items(a, before)
  second = sort.next_items(b, before)
  prove every j in 0..sort.items.size {
    every i in 0..j {
      if is_valid_order(sort.items, before) {
        not before(sort.sorted(before)[j], sort.sorted(before)[i])
      }
    }
  } by {
    ranks.stable_sort_is_in_order(sort.items, i, j, before)
  }

  (first, second)
}
