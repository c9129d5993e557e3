// The order in which items are taken, once some have been added to a sort that had begun.
//
// The early items keep the Order that they had, with all of its work, and the latecomers play a
// tournament. Each turn goes to the first of the two.

import ./order { Order }
import ./partition { precedes }
import ./tournament { Tournament }

pub type Queue {
  // The order of the items before `late.start`, and how many of its ranks have been drawn.
  early: Order,
  early_drawn: Size,
  late: Tournament,
  // What was drawn for a page that failed, last first. These are all ahead of the early items that
  // are left, so they join the front of those, and needn't be sorted again.
  held: List<Size>,
}

// Goes on from an order of `count` items, whose first `taken` ranks are gone.
pub fn Queue.new(take early: Order, count: Size, taken: Size) -> Queue {
  Queue { early, early_drawn: taken, late: Tournament(count), held: [] }
}

// Takes the first `count` of the items that are waiting, and returns their positions. If `before`
// fails, none of them is taken.
pub fn Queue.next_positions<T, E>(
  edit self,
  items: [T],
  count: Size,
  before: fn(T, T) -> Bool fails E,
) -> List<Int> fails E {
  for position in @late.end()..items.size { @late.enter(position) }
  var page = List<Int>()
  page.reserve(count)
  for _ in 0..count {
    position = @draw(items, before) catch failure {
      while page.pop() is some(drawn) { @held.push(drawn) }
      fail failure
    }

    page.push(position)
  }

  page
}

// Removes the first item that's waiting, and returns its position. There has to be one.
fn Queue.draw<T, E>(edit self, items: [T], before: fn(T, T) -> Bool fails E) -> Size fails E {
  latecomer = @late.winner(items, before)
  if @first_in_line(items, before) is some(position)
      and (latecomer is not some(rival) or precedes(items, position, rival, before)) {
    if @held.pop() is none { @early_drawn += 1 }
    return position
  }

  position = latecomer else never
  @late.leave(position)
  position
}

// Returns the position of the first item that's waiting outside the tournament.
fn Queue.first_in_line<T, E>(edit self, items: [T], before: fn(T, T) -> Bool fails E) -> Size?
    fails E {
  if @held.last() is some(position) { return position }
  if @early_drawn == @late.start { return none }
  @early.settle(items[..@late.start], @early_drawn, @early_drawn + 1, before)
  @early.position(@early_drawn)
}
