// The order in which items are taken, once some have been added to a sort that had begun.
//
// The early items keep the Order that they had, with all of its work, and the latecomers play a
// tournament. Each turn goes to the first of the two.

part proofs/queue

import ./order as orders { Order }
import ./proofs/ranks { is_ahead, is_first_left, is_valid_order }
import ./stable { precedes }
import ./tournament { Tournament }

pub type Queue {
  // The order of the items before `late.start`, and how many of its ranks have been drawn.
  early: Order,
  early_drawn: Size,
  late: Tournament,
  // What was drawn for a look or for a page that failed, last first. These are all ahead of the
  // early items that are left, so they join the front of those, and needn't be sorted again.
  held: List<Int>,
  // How many of those were drawn since the last addition, and so are ahead of the tournament too.
  ready: Size,
  // The positions of all the items that have been taken, in turn.
  pub readonly gone: ProofOnly<List<Int>>,
}

// Goes on from an order of `count` items, whose first `taken` ranks are gone.
pub fn Queue.new(take early: Order, count: Size, taken: Size) -> Queue {
  proved require early.is_well_formed(count), taken <= count
  proved require every rank in 0..taken { early.found(rank) is not none }
  claim result.is_well_formed(count) and result.goes_on_from(early, count)
  claim result.gone == early.first_found(taken)

  proof orders.first_found_once(early, taken, count)
  spec gone = early.first_found(taken)
  Queue {
    early,
    early_drawn: taken,
    late: Tournament(count),
    held: [],
    ready: 0,
    gone: proof_only(gone),
  }
}

// Takes the first `count` of the items that are waiting, and returns their positions. If `before`
// fails, none of them is taken.
pub fn Queue.next_positions<T, E>(
  edit self,
  items: [T],
  count: Size,
  before: fn(T, T) -> Bool fails E,
) -> List<Int> fails E {
  proved require @is_well_formed(items.size), @gone.size + count <= items.size
  claim @is_well_formed(items.size) and @keeps_line_of(old self, items.size)
  claim if fails { @gone == old @gone }
  claim if succeeds { result.size == count and @gone == old @gone + result }
  claim @late.end() == items.size
  claim if is_valid_order(items, before) and (old self).agrees(items, before) {
    @agrees(items, before)
      and every turn in old @gone.size..@gone.size { is_first_left(items, @gone, turn, before) }
  }

  claim never panics except ["deep recursion"]
  claim terminates

  for position in @late.end()..items.size {
    invariant @is_well_formed(items.size) and @late.end() == position and @gone == old @gone
    invariant @keeps_line_of(old self, items.size)
    invariant if (old self).agrees(items, before) { @agrees(items, before) }

    spec was = self
    @ready = 0
    @late.enter(position)
    proof tournament.still_agrees(items, items, was.late, @late, before)
  }

  var page = List<Int>()
  page.reserve(count)
  for drawn in 0..count {
    invariant page.size == drawn and @gone == old @gone + page
    invariant @keeps_line_of(old self, items.size)
    invariant if is_valid_order(items, before) and (old self).agrees(items, before) {
      @agrees(items, before)
        and every turn in old @gone.size..@gone.size { is_first_left(items, @gone, turn, before) }
    }

    spec earlier = @gone
    position = @draw(items, before) catch failure {
      @hold(page, proof_only(items.size))
      fail failure
    }

    proof ranks.turns_stay_first(items, earlier, @gone, before)
    page.push(position)
  }

  page
}

// Returns what `next_positions` would, and leaves those items ready to be taken.
pub fn Queue.peek_positions<T, E>(
  edit self,
  items: [T],
  count: Size,
  before: fn(T, T) -> Bool fails E,
) -> List<Int> fails E {
  proved require @is_well_formed(items.size), @gone.size + count <= items.size
  claim @is_well_formed(items.size) and @keeps_line_of(old self, items.size) and @gone == old @gone
  claim if succeeds {
    result.size == count and every at, position in result {
      0 <= position < items.size and @due(@gone.size + at, items.size) == position
    }
  }

  claim if is_valid_order(items, before) and (old self).agrees(items, before) {
    @agrees(items, before)
  }

  claim never panics except ["deep recursion"]
  claim terminates

  page = @next_positions(items, count, before)
  spec drawn = self
  @hold(page, proof_only(items.size))
  proof if is_valid_order(items, before) and (old self).agrees(items, before) {
    held_page_agrees(items, drawn, self, before)
  }

  page
}

// Removes the first item that's waiting, and returns its position. There has to be one.
fn Queue.draw<T, E>(edit self, items: [T], before: fn(T, T) -> Bool fails E) -> Int fails E {
  proved require @is_well_formed(items.size), @gone.size < @late.end() == items.size
  claim @is_well_formed(items.size) and @late.end() == items.size
  claim @keeps_line_of(old self, items.size)
  claim @gone == if succeeds { old @gone + [result] } else { old @gone }
  claim if is_valid_order(items, before) and (old self).agrees(items, before) {
    @agrees(items, before)
  }

  claim if succeeds and is_valid_order(items, before) and (old self).agrees(items, before) {
    is_first_left(items, @gone, old @gone.size, before)
  }

  claim never panics except ["deep recursion"]
  claim terminates

  in_line = @first_in_line(items, before)
  latecomer = if @ready > 0 { none } else { @late.winner(items, before) }
  spec was = self
  proof if in_line is some(a) and latecomer is some(b) { ranks.ranks_compare(items, a, b, before) }

  if in_line is some(position)
      and (latecomer is not some(rival) or precedes(items, position, rival, before)) {
    if @held.pop() is none { @early_drawn += 1 }
    if @ready > 0 { @ready -= 1 }
    @gone = proof_only(@gone + [position])
    proof line_has_moved(was, self, items.size)
    proof if is_valid_order(items, before) and (old self).agrees(items, before) {
      first_of_both(items, was, position, latecomer else position, position, before)
    }

    return position
  }

  position = latecomer else never
  @late.leave(position)
  @gone = proof_only(@gone + [position])
  proof tournament.still_agrees(items, items, was.late, @late, before)
  proof if is_valid_order(items, before) and (old self).agrees(items, before) {
    first_of_both(items, was, in_line else position, position, position, before)
  }

  position
}

// Returns the position of the first item that's waiting outside the tournament.
fn Queue.first_in_line<T, E>(edit self, items: [T], before: fn(T, T) -> Bool fails E) -> Size?
    fails E {
  proved require @is_well_formed(items.size)
  claim @is_well_formed(items.size) and identical(self, Queue { ..old self, early: @early })
  claim if succeeds and result is some(position) { position < items.size and position == @front() }

  claim if succeeds and result is none { @held.is_empty() and @early_drawn == @late.start }
  claim if is_valid_order(items, before) and (old self).agrees(items, before) {
    @agrees(items, before)
  }

  claim never panics except ["deep recursion"]
  claim terminates

  if @held.last() is some(position) { return position }
  if @early_drawn == @late.start { return none }
  @early.settle(items[..@late.start], @early_drawn, @early_drawn + 1, before)
  proof orders.found_once(@early, @early_drawn, @early_drawn, @late.start)
  @early.position(@early_drawn)
}

// Takes back the page that was drawn last, or as much of it as was.
fn Queue.hold(edit self, page: [Int], item_count: ProofOnly<Int>) {
  spec kept = (old @gone).size - page.size

  proved require @is_well_formed(item_count), page.size <= @gone.size
  proved require @gone[@gone.size - page.size..] == page
  claim @is_well_formed(item_count) and @gone == (old @gone)[..kept] and @has_put_back(old self)
  claim if @late.end() == item_count { @keeps_line_of(old self, item_count) }

  for at, position in reverse page {
    invariant @is_well_formed(item_count) and @gone == (old @gone)[..kept + at]
    invariant @has_put_back(old self)

    @held.push(position)
    @ready += 1
    @gone = proof_only(@gone[..kept + at])
  }
}

// The claims above are written in terms of these definitions, which are never compiled.

// Whether each item is in just one place: gone, held, among the early ones that are left, in the
// tournament, or yet to enter it.
pub spec fn Queue.is_well_formed(self, item_count: Int) -> Bool {
  opaque
  @early.is_well_formed(@late.start)
    and @late.is_well_formed()
    and @early_drawn <= @late.start
    and @ready <= @held.size
    and @late.end() <= item_count
    and @gone.size + @held.size + @late.size() == @early_drawn + @late.end() - @late.start
    and @gone.all_distinct(position => position)
    and @held.all_distinct(position => position)
    and (every position in @gone { @is_drawn(position) and not @held.has(position) })
    and (every position in @held { @is_drawn(position) })
    and (every rank in 0..@early_drawn {
      @early.found(rank) is some(position) and @is_out(position)
    })
    and every position in @late.start..@late.end() { @late.has(position) or @is_out(position) }
}

// Whether all of the sorting so far is as a stable sort would have it.
pub spec fn Queue.agrees<T: Exact>(self, items: [T], before: fn(T, T) -> Bool) -> Bool {
  opaque
  @late.start <= items.size
    and @early.agrees(items[..@late.start], before)
    and @late.agrees(items, before)
    and (every j in 0..@held.size {
      every i in 0..j { is_ahead(items, @held[j], @held[i], before) }
    })
    and (every i in max(0, @held.size - @ready)..@held.size {
      every other in @late.start..@late.end() {
        not @late.has(other) or is_ahead(items, @held[i], other, before)
      }
    })
    and every position in @held {
      every other in 0..@late.start { @is_out(other) or is_ahead(items, position, other, before) }
    }
}

// The position that has this turn, if it's gone or ready.
pub spec fn Queue.due(self, turn: Int, item_count: Int) -> Int? {
  if 0 <= turn < @gone.size { return @gone[turn] }
  place = turn - @gone.size
  if @late.end() == item_count and 0 <= place < min(@ready, @held.size) {
    @held[@held.size - 1 - place]
  } else {
    none
  }
}

// Whether each turn that was known still goes to the same position.
pub spec fn Queue.keeps_line_of(self, was: Queue, item_count: Int) -> Bool {
  every turn in 0..item_count {
    was.due(turn, item_count) is none or @due(turn, item_count) == was.due(turn, item_count)
  }
}

// Whether it has done nothing since it was given this order of `count` items.
pub spec fn Queue.goes_on_from(self, early: Order, count: Int) -> Bool {
  identical(@early, early) and @late.start == count and @late.is_unplayed() and @held.is_empty()
}
