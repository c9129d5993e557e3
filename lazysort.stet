// Sorts items of any type only as far as they're read, in agreement with a stable full sort.
//
// Each request takes `before(a, b)`, which returns true if a should come before b, as it does for
// `sort_with`. Pass the same one to every call on a LazySort. An item's position is its index in
// the list that was given, and its rank is its index in the sorted order. Both count from 0.

pub module

import ./order { Order }
import ./ends { End, is_further_out }
import ./runs { Ties }
import ./proofs/cuts { is_cut }
import ./proofs/ranks { is_valid_order, position_of, stable_sort }

pub type LazySort<T> {
  // The items, in the order that they were given.
  pub readonly items: List<T>,
  // The items' positions, sorted as far as the requests so far have needed.
  order: Order,
  // How many items tie for each end, once a request has found out.
  tie_counts: [Size?; 2] = [none, none],
  // How many items `next` and `next_items` have handed out.
  pub readonly taken: Size,
}
  claim @taken <= @items.size

// The two middle items of the sorted order. For an odd count they're the same item.
pub data Median<T> { lower: T, upper: T }

// Takes the items, and compares none of them yet.
pub fn LazySort.new(take items: List<T>) -> LazySort<T> {
  claim identical(result.items, items) and result.taken == 0
  tested claim result.is_unsorted()

  order = Order(items.size)
  LazySort { items, order, taken: 0 }
}

// Returns how many items `next` and `next_items` have yet to hand out.
pub fn LazySort.remaining(self) -> Size { @items.size - @taken }

// Hands out the smallest item that hasn't been taken yet, or none if all of them have.
pub fn LazySort.next<T: Copy, E>(edit self, before: fn(T, T) -> Bool fails E) -> T? fails E {
  claim identical(@items, old @items)
  claim @taken == if succeeds { min(old @taken + 1, @items.size) } else { old @taken }
  tested claim if (old self).is_sorting_by(before) { @is_sorting_by(before) }
  claim if succeeds { (result is not none) == (old @taken < @items.size) }
  tested claim if succeeds and (old self).is_sorting_by(before) and result is some(item) {
    identical(item, @sorted(before)[old @taken])
  }

  item = try @nth(@taken, before)
  @taken += 1
  item
}

// Hands out the next `count` items in order, or all that remain if there are fewer. If `before`
// fails, none of them is taken.
pub fn LazySort.next_items<T: Copy, E>(
  edit self,
  count: Int,
  before: fn(T, T) -> Bool fails E,
) -> List<T> fails E {
  require count >= 0
  claim identical(@items, old @items)
  claim @taken == if succeeds { min(old @taken + count, @items.size) } else { old @taken }
  tested claim if (old self).is_sorting_by(before) { @is_sorting_by(before) }
  tested claim if succeeds and (old self).is_sorting_by(before) {
    identical(result, @sorted(before)[old @taken..@taken])
  }

  end = @taken + min(count, @remaining())
  found = @items_between(@taken, end, before)
  @taken = end
  found
}

// The requests below are about all of the items, taken or not, and take none of them.

// Returns the item that a stable sort would put at this index, or none if there's no such index.
pub fn LazySort.nth<T: Copy, E>(edit self, rank: Int, before: fn(T, T) -> Bool fails E) -> T?
    fails E {
  claim identical(@items, old @items) and @taken == old @taken
  tested claim if (old self).is_sorting_by(before) { @is_sorting_by(before) }
  claim if succeeds { (result is not none) == (0 <= rank < @items.size) }
  tested claim if succeeds and (old self).is_sorting_by(before) and result is some(item) {
    identical(item, @sorted(before)[rank])
  }

  if not (0 <= rank < @items.size) { return none }
  @items[@position_at(rank, before)]
}

// Returns the first `count` items of the sorted order, or all of them if there are fewer.
pub fn LazySort.smallest<T: Copy, E>(
  edit self,
  count: Int,
  before: fn(T, T) -> Bool fails E,
) -> List<T> fails E {
  require count >= 0
  claim identical(@items, old @items) and @taken == old @taken
  tested claim if (old self).is_sorting_by(before) { @is_sorting_by(before) }
  tested claim if succeeds and (old self).is_sorting_by(before) {
    identical(result, @sorted(before)[..min(count, @items.size)])
  }

  @items_between(0, min(count, @items.size), before)
}

// Returns the middle of the sorted order, or none if there are no items.
pub fn LazySort.median<T: Copy, E>(edit self, before: fn(T, T) -> Bool fails E) -> Median<T>?
    fails E {
  claim identical(@items, old @items) and @taken == old @taken
  tested claim if (old self).is_sorting_by(before) { @is_sorting_by(before) }
  claim if succeeds { (result is none) == @items.is_empty() }
  tested claim if succeeds and (old self).is_sorting_by(before) and result is some(middle) {
    identical(middle.lower, @sorted(before)[(@items.size - 1) / 2])
      and identical(middle.upper, @sorted(before)[@items.size / 2])
  }

  if @items.is_empty() { return none }
  lower = @position_at((@items.size - 1) / 2, before)
  upper = @position_at(@items.size / 2, before)
  Median { lower: @items[lower], upper: @items[upper] }
}

// Returns every item that ties for least, in their original order.
pub fn LazySort.least<T: Copy, E>(edit self, before: fn(T, T) -> Bool fails E) -> List<T> fails E {
  claim identical(@items, old @items) and @taken == old @taken
  tested claim if (old self).is_sorting_by(before) { @is_sorting_by(before) }
  tested claim if succeeds and (old self).is_sorting_by(before) {
    result.size <= @items.size
      and identical(result, @sorted(before)[..result.size])
      and every rank, item in @sorted(before) {
        (rank < result.size) == not before(@sorted(before)[0], item)
      }
  }

  if @items.is_empty() { return [] }
  count = @count_ties(:least, before)
  @items_between(0, count, before)
}

// Returns every item that ties for greatest, in their original order.
pub fn LazySort.greatest<T: Copy, E>(edit self, before: fn(T, T) -> Bool fails E) -> List<T>
    fails E {
  claim identical(@items, old @items) and @taken == old @taken
  tested claim if (old self).is_sorting_by(before) { @is_sorting_by(before) }
  tested claim if succeeds and (old self).is_sorting_by(before) {
    result.size <= @items.size
      and identical(result, @sorted(before)[@items.size - result.size..])
      and every rank, item in @sorted(before) {
        (rank >= @items.size - result.size) == not before(item, @sorted(before)[@items.size - 1])
      }
  }

  if @items.is_empty() { return [] }
  count = @count_ties(:greatest, before)
  @items_between(@items.size - count, @items.size, before)
}

// Returns the positions of `count` items in sorted order, starting at the rank `from`, or fewer if
// the items run out. It copies no item, so it also suits those that are large or can't be copied.
pub fn LazySort.positions<T, E>(
  edit self,
  from: Int,
  count: Int,
  before: fn(T, T) -> Bool fails E,
) -> List<Int> fails E {
  require from >= 0, count >= 0
  claim identical(@items, old @items) and @taken == old @taken
  tested claim if (old self).is_sorting_by(before) { @is_sorting_by(before) }
  claim if succeeds { result.size == max(0, min(count, @items.size - from)) }
  tested claim if succeeds and (old self).is_sorting_by(before) {
    every i, position in result { position == position_of(@items, from + i, before) }
  }

  if from >= @items.size { return [] }
  size = min(count, @items.size - from)
  @order.settle(@items, from, from + size, before)
  List.filled_by(size, i => @order.position(from + i))
}

// Goes in from an end until an item doesn't tie, a whole run at a time where that's possible.
fn LazySort.count_ties<T, E>(edit self, end: End, before: fn(T, T) -> Bool fails E) -> Size
    fails E {
  require not @items.is_empty()

  if @tie_counts[Int(end)] is some(known) { return known }
  size = @items.size
  var count: Size = 0, outermost = 0
  while count < size {
    rank = end.rank_at(count, size)
    ties = @order.settle_ties(@items, end, count, before) else Ties { count: 1, fills_run: true }
    position = @position_at(rank, before)
    if count == 0 {
      outermost = position
    } else if is_further_out(@items[outermost], @items[position], end, before) {
      break
    }

    count += ties.count
    if not ties.fills_run { break }
  }

  if count == size { @tie_counts = [count, count] } else { @tie_counts[Int(end)] = count }
  count
}

fn LazySort.items_between<T: Copy, E>(
  edit self,
  from: Int,
  to: Int,
  before: fn(T, T) -> Bool fails E,
) -> List<T> fails E {
  require 0 <= from <= to <= @items.size

  // In a loop of their own, the copies wait for memory together and not one after another.
  @order.settle(@items, from, to, before)
  @order.items_between(@items, from, to)
}

fn LazySort.position_at<T, E>(edit self, rank: Int, before: fn(T, T) -> Bool fails E) -> Int
    fails E {
  require 0 <= rank < @items.size

  @order.settle(@items, rank, rank + 1, before)
  @order.position(rank)
}

// The claims above are written in terms of these definitions, which are never compiled.

// The items as a stable full sort leaves them.
pub spec fn LazySort.sorted(self, before: fn(T, T) -> Bool) -> [T] { stable_sort(@items, before) }

// Whether the order is well formed, and has each item's position once.
internal spec fn LazySort.is_intact(self) -> Bool {
  @order.is_well_formed(@items.size)
    and is_permutation(@order.positions(), range_list(0, @items.size))
}

// Whether `before` is a valid order, and all of the sorting so far agrees with it.
pub spec fn LazySort.is_sorting_by(self, before: fn(T, T) -> Bool) -> Bool {
  is_valid_order(@items, before)
    and @is_intact()
    and (every rank in 1..@items.size {
      not @order.has_cut(rank) or is_cut(@items, @order.positions(), rank, before)
    })
    and (@tie_counts[0] is none
      or @tie_counts[0] == @items.count(item => not before(@sorted(before)[0], item)))
    and (@tie_counts[1] is none
      or @tie_counts[1] == @items.count(item => not before(item, @sorted(before)[@items.size - 1])))
}

// Whether nothing has been sorted yet, so that `is_sorting_by` holds of any valid order.
pub spec fn LazySort.is_unsorted(self) -> Bool {
  @is_intact()
    and (every rank in 1..@items.size { not @order.has_cut(rank) })
    and @tie_counts[0] is none
    and @tie_counts[1] is none
}
