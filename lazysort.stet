// Sorts items of any type only as far as they're read, in agreement with a stable full sort.
//
// Each request takes `before(a, b)`, which returns true if a should come before b, as it does for
// `sort_with`. Pass the same one to every call on a LazySort. An item's position is its index in
// the order of arrival, and its rank is its index in the sorted order. Both count from 0.
//
// The terms that the claims use, such as `is_sorting_by`, are defined in proofs/terms.stet.

pub module

part proofs/terms, proofs/lazysort

import ./order as orders { Order }
import ./ends { End, TieCounts, is_further_out }
import ./page as pages { Page }
import ./proofs/moves
import ./proofs/parts
import ./proofs/ranks { is_first_left, is_valid_order, position_of, stable_sort }
import ./proofs/ties { are_apart, is_tie_count, position_in }
import ./queue as queues { Queue }
import ./runs { Ties }

pub type LazySort<T> {
  // The items, in the order that they arrived.
  pub readonly items: List<T>,
  // The items' positions, sorted as far as the requests since the last addition have needed.
  order: Order,
  // If items were added after the sorting began, they're taken from here and not by `order`.
  queue: Box<Queue>? = none,
  // How many items tie for each end, once a request has found out.
  tie_counts: TieCounts = TieCounts {},
  // How many items `next`, `next_items` and `next_positions` have handed out.
  pub readonly taken: Size,
} where taken <= items.size
  claim @order.is_well_formed(@items.size)
  claim if @queue is some(queue) {
    queue.is_well_formed(@items.size) and queue.gone.size == @taken
  } else {
    every rank in 0..@taken { @order.found(rank) is not none }
  }

  claim (@tie_counts.least else 0) <= @items.size and (@tie_counts.greatest else 0) <= @items.size

  // No request changes the items, or moves one that's settled, whatever the comparison does.
  claim every method except [add, add_items, prepare_to_add] {
    identical(@items, old @items)
      and @order.follows(old @order, @items.size)
      and @has_latecomers() == (old self).has_latecomers()
  }

  // Nor does one change which item has a turn, once that's known.
  claim every method except [add, add_items, prepare_to_add] { @keeps_line_of(old self) }

  // What's taken stays taken.
  claim every pub method {
    (old self).taken_positions().is_prefix_of(@taken_positions())
  }

// The two middle items of the sorted order. For an odd count they're the same item.
pub data Median<T> { lower: T, upper: T }

// Takes the items, and compares none of them yet.
pub fn LazySort.new(take items: List<T>) -> LazySort<T> {
  claim identical(result.items, items) and result.taken == 0 and result.is_unsorted()

  LazySort { items, order: :blank, taken: 0 }
}

// Adds an item at the next position. It compares nothing.
pub fn LazySort.add(edit self, take item: T) {
  claim identical(@items, old @items + [item])
    and @taken == old @taken
    and @has_grown_from(old self)
  claim if (old self).is_unsorted() { @is_unsorted() }

  @prepare_to_add()
  @items.push(item)
}

// Adds some items at the next positions, in the order given. It compares nothing.
pub fn LazySort.add_items(edit self, take items: List<T>) {
  claim identical(@items, old @items + items) and @taken == old @taken and @has_grown_from(old self)
  claim if items.is_empty() { identical(self, old self) }
  claim if (old self).is_unsorted() { @is_unsorted() }

  if items.is_empty() { return }
  @prepare_to_add()
  @items.append(items)
}

// Returns how many items haven't been taken yet.
pub fn LazySort.remaining(self) -> Size { @items.size - @taken }

// Hands out the smallest item that hasn't been taken yet, or none if all of them have.
pub fn LazySort.next<T: Copy, E>(edit self, before: fn(T, T) -> Bool fails E) -> T? fails E {
  claim @taken == if succeeds { min(old @taken + 1, @items.size) } else { old @taken }
  claim if (old self).is_sorting_by(before) { @is_sorting_by(before) }
  claim if (old self).is_unsorted() and @items.is_empty() { @is_unsorted() }
  claim if succeeds { (result is not none) == (old @taken < @items.size) }
  claim if succeeds and result is some(item) { @has_handed_out(old @taken, [item]) }
  claim if (old self).is_sorting_by(before) { @has_taken_in_order(old @taken, before) }
  claim if succeeds and (old self).is_sorting_by(before) and result is some(item) {
    @has_latecomers() or identical(item, @sorted(before)[old @taken])
  }

  if @taken == @items.size { return none }
  page = @next_page(1, :taking, before)
  @items[page.first(@order)]
}

// Hands out the next `count` items in order, or all that remain if there are fewer. If `before`
// fails, none of them is taken.
pub fn LazySort.next_items<T: Copy, E>(
  edit self,
  count: Int,
  before: fn(T, T) -> Bool fails E,
) -> List<T> fails E {
  require count >= 0
  claim @taken == if succeeds { min(old @taken + count, @items.size) } else { old @taken }
  claim if (old self).is_sorting_by(before) { @is_sorting_by(before) }
  claim if (old self).is_unsorted() and min(count, @items.size) == 0 { @is_unsorted() }
  claim if succeeds {
    result.size == @taken - old @taken and @has_handed_out(old @taken, result)
  }

  claim if (old self).is_sorting_by(before) { @has_taken_in_order(old @taken, before) }
  claim if succeeds and (old self).is_sorting_by(before) {
    @has_latecomers() or identical(result, @sorted(before)[old @taken..@taken])
  }

  page = @next_page(count, :taking, before)
  page.copies(@order, @items)
}

// Takes the next `count` items as `next_items` does, but returns their positions. It copies no
// item, so it also suits those that are large or can't be copied.
pub fn LazySort.next_positions<T, E>(
  edit self,
  count: Int,
  before: fn(T, T) -> Bool fails E,
) -> List<Int> fails E {
  require count >= 0
  claim @taken == if succeeds { min(old @taken + count, @items.size) } else { old @taken }
  claim if (old self).is_sorting_by(before) { @is_sorting_by(before) }
  claim if (old self).is_unsorted() and min(count, @items.size) == 0 { @is_unsorted() }
  claim if succeeds { result == @taken_positions()[old @taken..] }
  claim if succeeds {
    every position in result { 0 <= position < @items.size }
  }

  claim if (old self).is_sorting_by(before) { @has_taken_in_order(old @taken, before) }
  claim if succeeds and (old self).is_sorting_by(before) and not @has_latecomers() {
    every i, position in result { position == position_of(@items, old @taken + i, before) }
  }

  page = @next_page(count, :taking, before)
  page.into_positions(@order)
}

// A look gives what taking would, at the same cost, but takes nothing. Until something is added,
// looking at those items again or taking them makes no comparison.

// Returns the item that `next` would hand out.
pub fn LazySort.peek<T: Copy, E>(edit self, before: fn(T, T) -> Bool fails E) -> T? fails E {
  claim @taken == old @taken
  claim if (old self).is_sorting_by(before) { @is_sorting_by(before) }
  claim if (old self).is_unsorted() and @items.is_empty() { @is_unsorted() }
  claim if succeeds { (result is not none) == (@taken < @items.size) }
  claim if succeeds and result is some(item) { @has_lined_up(@taken, [item]) }

  if @taken == @items.size { return none }
  page = @next_page(1, :looking, before)
  @items[page.first(@order)]
}

// Returns the items that `next_items` would hand out.
pub fn LazySort.peek_items<T: Copy, E>(
  edit self,
  count: Int,
  before: fn(T, T) -> Bool fails E,
) -> List<T> fails E {
  require count >= 0
  claim @taken == old @taken
  claim if (old self).is_sorting_by(before) { @is_sorting_by(before) }
  claim if (old self).is_unsorted() and min(count, @items.size) == 0 { @is_unsorted() }
  claim if succeeds {
    result.size == min(count, @items.size - @taken) and @has_lined_up(@taken, result)
  }

  page = @next_page(count, :looking, before)
  page.copies(@order, @items)
}

// Returns the positions that `next_positions` would. It copies no item, so it also suits those that
// are large or can't be copied.
pub fn LazySort.peek_positions<T, E>(
  edit self,
  count: Int,
  before: fn(T, T) -> Bool fails E,
) -> List<Int> fails E {
  require count >= 0
  claim @taken == old @taken
  claim if (old self).is_sorting_by(before) { @is_sorting_by(before) }
  claim if (old self).is_unsorted() and min(count, @items.size) == 0 { @is_unsorted() }
  claim if succeeds {
    result.size == min(count, @items.size - @taken) and every at, position in result {
      0 <= position < @items.size and @due(@taken + at) == position
    }
  }

  page = @next_page(count, :looking, before)
  page.into_positions(@order)
}

// The requests below are about all of the items, taken or not, and take none of them.

// Returns the item that a stable sort would put at this index, or none if there's no such index.
pub fn LazySort.nth<T: Copy, E>(edit self, rank: Int, before: fn(T, T) -> Bool fails E) -> T?
    fails E {
  claim @taken == old @taken
  claim if (old self).is_sorting_by(before) { @is_sorting_by(before) }
  claim if (old self).is_unsorted() and not (0 <= rank < @items.size) { @is_unsorted() }
  claim if succeeds { (result is not none) == (0 <= rank < @items.size) }
  claim if succeeds and (old self).is_sorting_by(before) and result is some(item) {
    identical(item, @sorted(before)[rank])
  }

  if not (0 <= rank < @items.size) { return none }
  @items[@position_at(rank, before)]
}

// Returns the first `count` items of the sorted order, or all of them if there are fewer.
pub fn LazySort.smallest<T: Copy, E>(
  edit self,
  count: Int,
  before: fn(T, T) -> Bool fails E,
) -> List<T> fails E {
  require count >= 0
  claim @taken == old @taken
  claim if (old self).is_sorting_by(before) { @is_sorting_by(before) }
  claim if (old self).is_unsorted() and min(count, @items.size) == 0 { @is_unsorted() }
  claim if succeeds and (old self).is_sorting_by(before) {
    identical(result, @sorted(before)[..min(count, @items.size)])
  }

  @items_between(0, min(count, @items.size), before)
}

// Returns the middle of the sorted order, or none if there are no items.
pub fn LazySort.median<T: Copy, E>(edit self, before: fn(T, T) -> Bool fails E) -> Median<T>?
    fails E {
  claim @taken == old @taken
  claim if (old self).is_sorting_by(before) { @is_sorting_by(before) }
  claim if (old self).is_unsorted() and @items.is_empty() { @is_unsorted() }
  claim if succeeds { (result is none) == @items.is_empty() }
  claim if succeeds and (old self).is_sorting_by(before) and result is some(middle) {
    identical(middle.lower, @sorted(before)[(@items.size - 1) / 2])
      and identical(middle.upper, @sorted(before)[@items.size / 2])
  }

  if @items.is_empty() { return none }
  lower = @position_at((@items.size - 1) / 2, before)
  upper = @position_at(@items.size / 2, before)
  Median { lower: @items[lower], upper: @items[upper] }
}

// Returns every item that ties for least, in their original order.
pub fn LazySort.least<T: Copy, E>(edit self, before: fn(T, T) -> Bool fails E) -> List<T> fails E {
  claim @taken == old @taken
  claim if (old self).is_sorting_by(before) { @is_sorting_by(before) }
  claim if (old self).is_unsorted() and @items.is_empty() { @is_unsorted() }
  claim if succeeds and (old self).is_sorting_by(before) {
    result.size <= @items.size
      and identical(result, @sorted(before)[..result.size])
      and every rank, item in @sorted(before) {
        (rank < result.size) == not before(@sorted(before)[0], item)
      }
  }

  if @items.is_empty() { return [] }
  count = @count_ties(:least, before)
  proof if (old self).is_sorting_by(before) { ranks.ties_for_least(@items, count, before) }
  @items_between(0, count, before)
}

// Returns every item that ties for greatest, in their original order.
pub fn LazySort.greatest<T: Copy, E>(edit self, before: fn(T, T) -> Bool fails E) -> List<T>
    fails E {
  claim @taken == old @taken
  claim if (old self).is_sorting_by(before) { @is_sorting_by(before) }
  claim if (old self).is_unsorted() and @items.is_empty() { @is_unsorted() }
  claim if succeeds and (old self).is_sorting_by(before) {
    result.size <= @items.size
      and identical(result, @sorted(before)[@items.size - result.size..])
      and every rank, item in @sorted(before) {
        (rank >= @items.size - result.size) == not before(item, @sorted(before)[@items.size - 1])
      }
  }

  if @items.is_empty() { return [] }
  count = @count_ties(:greatest, before)
  proof if (old self).is_sorting_by(before) {
    ranks.ties_for_greatest(@items, @items.size - count, before)
  }

  @items_between(@items.size - count, @items.size, before)
}

// Returns the positions of `count` items in sorted order, starting at the rank `from`, or fewer if
// the items run out. It copies no item, so it also suits those that are large or can't be copied.
pub fn LazySort.positions<T, E>(
  edit self,
  from: Int,
  count: Int,
  before: fn(T, T) -> Bool fails E,
) -> List<Int> fails E {
  require from >= 0, count >= 0
  claim @taken == old @taken
  claim if (old self).is_sorting_by(before) { @is_sorting_by(before) }
  claim if (old self).is_unsorted() and (count == 0 or from >= @items.size) { @is_unsorted() }
  claim if succeeds { result.size == max(0, min(count, @items.size - from)) }
  claim if succeeds {
    every rank in from..from + result.size { @order.found(rank) == result[rank - from] }
  }

  claim if succeeds and (old self).is_sorting_by(before) {
    every i, position in result { position == position_of(@items, from + i, before) }
  }

  if from >= @items.size { return [] }
  size = min(count, @items.size - from)
  @order.settle(@items, from, from + size, before)
  proof if (old self).is_sorting_by(before) { orders.found_is_right(@items, @order, before) }
  List.filled_by(size, i => @order.position(from + i))
}

// Ends the sort, and gives back all of the items, taken or not, in the order that they arrived.
pub fn LazySort.into_items(take self) -> List<T> {
  claim identical(result, @items)

  take @items
}

// New items will change the ranks, so this forgets them. The queue keeps that work for the pages.
fn LazySort.prepare_to_add(edit self) {
  claim identical(@items, old @items) and @taken == old @taken and @has_forgotten(old self)
  claim @taken_positions() == (old self).taken_positions()
  claim if (old self).is_unsorted() { @is_unsorted() }

  @tie_counts = TieCounts {}
  if @order is :blank { return }
  order = replace(edit @order, :blank)
  if @queue is none { @queue = Box.of(Queue(order, @items.size, @taken)) }
}

type Purpose = taking | looking

// Finds the first `count` of the items that are waiting, or all of them if there are fewer. Every
// call that takes or looks comes through here.
inline fn LazySort.next_page<T, E>(
  edit self,
  count: Int,
  purpose: Purpose,
  before: fn(T, T) -> Bool fails E,
) -> Page fails E {
  spec from = old @taken

  proved require count >= 0
  claim @taken == if succeeds and purpose is :taking { from + result.size() } else { from }
  claim if (old self).is_sorting_by(before) {
    @is_sorting_by(before) and @has_taken_in_order(from, before)
  }

  claim if (old self).is_unsorted() and min(count, @items.size) == 0 { @is_unsorted() }
  claim if succeeds {
    result.size() == min(count, @items.size - from)
      and result.is_well_formed(@order, @items.size)
      and every at in 0..result.size() { @due(from + at) == result.position(@order, at) }
  }

  claim if succeeds and (old self).is_sorting_by(before) and not @has_latecomers() {
    every at in 0..result.size() {
      result.position(@order, at) == position_of(@items, from + at, before)
    }
  }

  size = min(count, @remaining())
  page: Page = if edit @queue is some(queue) {
    :drawn(match purpose {
      :taking => queue.next_positions(@items, size, before)
      :looking => queue.peek_positions(@items, size, before)
    })
  } else {
    @order.settle(@items, @taken, @taken + size, before)
    proof orders.first_found_once(@order, @taken + size, @items.size)
    proof if (old self).is_sorting_by(before) { orders.found_is_right(@items, @order, before) }
    :ranks(@taken, @taken + size)
  }

  if purpose is :taking { @taken += size }
  proof if (old self).is_sorting_by(before) and not @has_latecomers() {
    ranks_are_in_order(self, before)
  }

  page
}

// Goes in from an end until an item doesn't tie, a whole run at a time where that's possible.
fn LazySort.count_ties<T, E>(edit self, end: End, before: fn(T, T) -> Bool fails E) -> Size
    fails E {
  require not @items.is_empty()
  claim @taken == old @taken
  claim if (old self).is_sorting_by(before) { @is_sorting_by(before) }
  claim if succeeds { result <= @items.size }
  claim if succeeds and (old self).is_sorting_by(before) {
    is_tie_count(@items, end, result, before)
  }

  claim never panics except ["deep recursion"]
  claim terminates

  if @tie_counts.at(end) is some(known) { return known }

  size = @items.size
  var count: Size = 0, outermost = 0
  while count < size {
    invariant identical(@items, old @items)
      and @order.follows(old @order, size)
      and @taken == old @taken
    invariant count <= size and 0 <= outermost < size
    invariant if (old self).is_sorting_by(before) {
      @is_sorting_by(before)
        and (count == 0
          or (outermost == position_in(@items, end, 0, before)
            and not are_apart(@items, end, 0, count - 1, before)))
    }

    decreases size - count

    group = @order.settle_ties(@items, end, count, before) else Ties { count: 1, fills_run: true }
    position = @position_at(end.rank_at(count, size), before)
    proof if (old self).is_sorting_by(before) {
      ties.ties_chain(@items, end, count, count, count, before)
      parts.never_both_ways(@items, position, before)
      ties.ties_chain(@items, end, 0, count, count + group.count - 1, before)
      if not group.fills_run {
        ties.ties_chain(@items, end, 0, count, count + group.count, before)
      }
    }

    if count == 0 {
      outermost = position
    } else if is_further_out(@items[outermost], @items[position], end, before) {
      break
    }

    count += group.count
    if not group.fills_run { break }
  }

  @tie_counts.remember(end, count, size)
  count
}

fn LazySort.items_between<T: Copy, E>(
  edit self,
  from: Int,
  to: Int,
  before: fn(T, T) -> Bool fails E,
) -> List<T> fails E {
  require 0 <= from <= to <= @items.size
  claim @taken == old @taken
  claim if (old self).is_sorting_by(before) { @is_sorting_by(before) }
  claim if (old self).is_unsorted() and from == to { @is_unsorted() }
  claim if succeeds {
    result.size == to - from and @order.are_copied(@items, from, result)
  }

  claim if succeeds {
    every rank in from..to { @order.found(rank) is not none }
  }

  claim if succeeds and (old self).is_sorting_by(before) {
    identical(result, @sorted(before)[from..to])
  }

  // In a loop of their own, the copies wait for memory together and not one after another.
  @order.settle(@items, from, to, before)
  proof if (old self).is_sorting_by(before) { orders.found_is_right(@items, @order, before) }
  @order.items_between(@items, from, to)
}

fn LazySort.position_at<T, E>(edit self, rank: Int, before: fn(T, T) -> Bool fails E) -> Int
    fails E {
  require 0 <= rank < @items.size
  claim @taken == old @taken
  claim if (old self).is_sorting_by(before) { @is_sorting_by(before) }
  claim identical(@tie_counts, old @tie_counts)
  claim if succeeds { 0 <= result < @items.size and result == @order.found(rank) }
  claim if succeeds and (old self).is_sorting_by(before) {
    result == position_of(@items, rank, before)
  }

  @order.settle(@items, rank, rank + 1, before)
  proof orders.found_once(@order, rank, rank, @items.size)
  proof if (old self).is_sorting_by(before) { orders.found_is_right(@items, @order, before) }
  @order.position(rank)
}
