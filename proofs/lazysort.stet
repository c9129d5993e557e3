// The lemmas that a LazySort's claims and the laws in proved.stet need. None of this is compiled.
part of lazysort

pub proof fn unsorted_is_sorting_by<T>(sort: LazySort<T>, before: fn(T, T) -> Bool) {
  require sort.is_unsorted()
  claim if is_strict_weak_order(sort.items, before) { sort.is_sorting_by(before) }

  if is_valid_order(sort.items, before) { orders.unsorted_agrees(sort.items, sort.order, before) }
}

// An unsorted sort has no trace of how it came by its items, so nothing can cost more for that.
internal proof fn unsorted_are_alike<T>(a: LazySort<T>, b: LazySort<T>) {
  require a.is_unsorted(), b.is_unsorted(), identical(a.items, b.items)
  claim identical(a, b)

  prove a.taken == 0 by { prove a.order.found(0) is none }
  prove b.taken == 0 by { prove b.order.found(0) is none }
}

proof fn ranks_are_in_order<T>(sort: LazySort<T>, before: fn(T, T) -> Bool) {
  require sort.is_sorting_by(before), not sort.has_latecomers()
  claim sort.has_taken_in_order(0, before)

  orders.found_is_right(sort.items, sort.order, before)
  ranks.ranks_are_first_left(sort.items, sort.taken_positions(), before)
}

pub proof fn grown_is_sorting_by<T>(was: LazySort<T>, now: LazySort<T>, before: fn(T, T) -> Bool) {
  require now.has_grown_from(was)
  claim if was.is_sorting_by(before) and is_strict_weak_order(now.items, before) {
    now.is_sorting_by(before)
  }

  if was.is_sorting_by(before) and is_valid_order(now.items, before) and not identical(now, was) {
    if now.queue is some(queue) { queues.still_agrees(was.items, now.items, queue, before) }
  }
}

// No item has been taken twice, whatever the comparisons did.
pub proof fn none_is_taken_twice<T>(sort: LazySort<T>) {
  spec positions = sort.taken_positions()

  claim positions.size == sort.taken and positions.all_distinct(position => position)
  claim every position in positions { 0 <= position < sort.items.size }

  if sort.queue is none {
    orders.first_found_once(sort.order, sort.taken, sort.items.size)
  }
}

// Once there have been as many turns as items, each item has had one of them.
internal proof fn all_are_handed_out_once<T>(sort: LazySort<T>, found: [T]) {
  require found.size == sort.items.size == sort.taken, sort.has_handed_out(0, found)
  claim is_permutation(found, sort.items)

  none_is_taken_twice(sort)
  moves.picks_are_permutation(sort.items, found, sort.taken_positions())
}
