// The terms in which a LazySort's claims are written. None of this is compiled.
part of lazysort

// The items as a stable full sort leaves them.
pub spec fn LazySort.sorted(self, before: fn(T, T) -> Bool) -> [T] { stable_sort(@items, before) }

// Whether `before` is a valid order, and all of the sorting so far agrees with it.
pub spec fn LazySort.is_sorting_by(self, before: fn(T, T) -> Bool) -> Bool {
  is_valid_order(@items, before)
    and @order.agrees(@items, before)
    and (if @queue is some(queue) { queue.agrees(@items, before) })
    and (if @tie_counts.least is some(count) { is_tie_count(@items, :least, count, before) })
    and if @tie_counts.greatest is some(count) { is_tie_count(@items, :greatest, count, before) }
}

// Whether it's just as a new sort of its items would be, so that `is_sorting_by` holds of any valid
// order.
pub spec fn LazySort.is_unsorted(self) -> Bool {
  @order is :blank and @queue is none and @tie_counts == TieCounts {}
}

// Whether items were added after the sorting began. If not, the nth item taken has the nth rank.
pub spec fn LazySort.has_latecomers(self) -> Bool { @queue is not none }

// The positions of the items that have been taken, in turn.
pub spec fn LazySort.taken_positions(self) -> [Int] {
  if @queue is some(queue) { queue.gone } else { @order.first_found(@taken) }
}

// Whether these are the items that it has handed out from this turn on, right or wrong.
pub spec fn LazySort.has_handed_out(self, from: Int, found: [T]) -> Bool {
  every at in 0..found.size {
    @taken_positions().get(from + at) is some(position)
      and 0 <= position < @items.size
      and identical(found[at], @items[position])
  }
}

// The position of the item that has this turn, if it's been taken or is known to be coming. Only an
// addition can change one that's coming.
pub spec fn LazySort.due(self, turn: Int) -> Int? {
  if @queue is some(queue) { queue.due(turn, @items.size) } else { @order.found(turn) }
}

// Whether these are the items that are due from this turn on, right or wrong.
pub spec fn LazySort.has_lined_up(self, from: Int, found: [T]) -> Bool {
  every at in 0..found.size {
    @due(from + at) is some(position)
      and 0 <= position < @items.size
      and identical(found[at], @items[position])
  }
}

// Whether all that was due is still due at the same turn.
pub spec fn LazySort.keeps_line_of(self, was: LazySort<T>) -> Bool {
  every turn in 0..@items.size { was.due(turn) is none or @due(turn) == was.due(turn) }
}

// Whether each item that was taken from this turn on was the first, in a stable sort, of those that
// were left.
pub spec fn LazySort.has_taken_in_order(self, from: Int, before: fn(T, T) -> Bool) -> Bool {
  every turn in from..@taken { is_first_left(@items, @taken_positions(), turn, before) }
}

// Whether it's what an addition makes of `was`, so that `is_sorting_by` still holds of any order
// that's valid for the new items too.
pub spec fn LazySort.has_grown_from(self, was: LazySort<T>) -> Bool {
  identical(self, was) or (was.items.is_prefix_of(@items) and @has_forgotten(was))
}

// Whether it knows no ranks, and nothing else that `was` didn't.
spec fn LazySort.has_forgotten(self, was: LazySort<T>) -> Bool {
  @order is :blank
    and @tie_counts == TieCounts {}
    and (identical(@queue, was.queue)
      or (@queue is some(queue) and queue.goes_on_from(was.order, was.items.size)))
}

// Whether all that `was` had settled or handed out is where it was.
internal spec fn LazySort.follows(self, was: LazySort<T>) -> Bool {
  identical(@items, was.items)
    and @order.follows(was.order, @items.size)
    and @has_latecomers() == was.has_latecomers()
    and was.taken_positions().is_prefix_of(@taken_positions())
    and @keeps_line_of(was)
}
