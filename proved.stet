// Laws that span several calls. This file is only here for its claims, and users can't import it.
import ./lazysort { LazySort }
import ./proofs/cuts
import ./proofs/ranks { position_of, rank_of, stable_sort }

// The stable sort that the claims speak of is the one that std makes.
pub proof fn agrees_with_std(items: [Int], before: fn(Int, Int) -> Bool) {
  require is_strict_weak_order(items, before)
  claim every rank, position in items.sorted_indexes(before) {
    stable_sort(items, before)[rank] == items[position]
      and position_of(items, rank, before) == position
  }

  order = items.sorted_indexes(before)
  prove every j in 0..order.size {
    every i in 0..j {
      rank_of(items, order[i], before) < rank_of(items, order[j], before)
    }
  } by {
    ranks.ranks_compare(items, order[i], order[j], before)
  }

  prove every rank in 0..order.size { order[rank] == position_of(items, rank, before) } by {
    cuts.in_place_is_final(items, order, rank, before)
  }
}

pub type Request =
  | next
  | next_items(Size)
  | nth(Int)
  | smallest(Size)
  | positions(Size, Size)
  | median
  | least
  | greatest

// Makes any request, and returns the items that it took.
pub fn ask(edit sort: LazySort<Int>, request: Request, before: fn(Int, Int) -> Bool) -> List<Int> {
  // No item is lost or repeated, even if `before` isn't a valid order.
  tested claim if (old sort).is_intact() { sort.is_intact() }
  claim sort.items == old sort.items and old sort.taken <= sort.taken
  tested claim if (old sort).is_sorting_by(before) {
    sort.is_sorting_by(before) and result == sort.sorted(before)[old sort.taken..sort.taken]
  }

  match request {
    :next => if sort.next(before) is some(item) { return [item] }
    :next_items(count) => return sort.next_items(count, before)
    :nth(rank) => _ = sort.nth(rank, before)
    :smallest(count) => _ = sort.smallest(count, before)
    :positions(from, count) => _ = sort.positions(from, count, before)
    :median => _ = sort.median(before)
    :least => _ = sort.least(before)
    :greatest => _ = sort.greatest(before)
  }

  []
}

// Taking some and then more, with any requests in between, gives the same as taking them at once.
pub fn steps_add_up(items: [Int], requests: [Request], before: fn(Int, Int) -> Bool) -> Bool {
  tested claim if is_strict_weak_order(items, before) { result }

  // This holds even if `before` isn't a valid order.
  tested claim never panics except ["deep recursion"]

  var in_steps = LazySort(items.list()), at_once = LazySort(items.list()), found = List<Int>()
  for request in requests { found.append(ask(edit in_steps, request, before)) }

  found == at_once.next_items(found.size, before)
}

// A reader who scrolls on never meets an item that should have been on an earlier page.
pub fn two_pages(
  edit sort: LazySort<Int>,
  a: Size,
  b: Size,
  before: fn(Int, Int) -> Bool,
) -> (List<Int>, List<Int>) {
  tested claim if (old sort).is_sorting_by(before) {
    every shown in result.0 {
      every later in result.1 { not before(later, shown) }
    }
  }

  first = sort.next_items(a, before)
  second = sort.next_items(b, before)
  (first, second)
}
