// Why each change to a queue keeps its items in one place each, and in order. None of this is
// compiled.
part of queue

// Whether a position has come out of the early order or the tournament.
spec fn Queue.is_drawn(self, position: Int) -> Bool {
  0 <= position < @late.end()
    and not @late.has(position)
    and if position < @late.start {
      any rank in 0..@early_drawn { @early.found(rank) == position }
    }
}

spec fn Queue.is_out(self, position: Int) -> Bool { @gone.has(position) or @held.has(position) }

// The position at the front of the line, if that's known.
spec fn Queue.front(self) -> Int? {
  if @held.size > 0 { return @held[@held.size - 1] }
  if @early_drawn < @late.start { @early.found(@early_drawn) } else { none }
}

// Whether all that has changed is that the last few that were gone are now held, and ready.
spec fn Queue.has_put_back(self, was: Queue) -> Bool {
  count = was.gone.size - @gone.size
  identical(@early, was.early)
    and identical(@late, was.late)
    and @early_drawn == was.early_drawn
    and @gone.is_prefix_of(was.gone)
    and @ready == was.ready + count
    and @held.size == was.held.size + count
    and was.held.is_prefix_of(@held)
    and every at in was.held.size..@held.size {
      @held[at] == was.gone[was.gone.size - 1 - (at - was.held.size)]
    }
}

proof fn line_has_moved(was: Queue, now: Queue, item_count: Int) {
  require was.is_well_formed(item_count),
    identical(now.early, was.early),
    identical(now.late, was.late)
  require was.front() is some(position) and now.gone == was.gone + [position]
  require now.held == was.held[..max(0, was.held.size - 1)]
  require now.early_drawn == was.early_drawn + Int(was.held.is_empty())
  require now.ready == max(0, was.ready - 1)
  claim now.is_well_formed(item_count)

  if was.held.is_empty() {
    orders.found_once(was.early, was.early_drawn, was.early_drawn, was.late.start)
    prove every rank in 0..was.early_drawn { was.early.found(rank) != was.front() } by {
      orders.found_once(was.early, was.early_drawn, rank, was.late.start)
    }
  }
}

// The front of the line is ahead of the rest of it.
proof fn front_is_first<T: Exact>(items: [T], all: Queue, other: Int, before: fn(T, T) -> Bool) {
  require is_valid_order(items, before), all.is_well_formed(items.size), all.agrees(items, before)
  require all.held.has(other) or (0 <= other < all.late.start and not all.is_out(other))
  claim all.held.size > 0 or all.early_drawn < all.late.start
  claim if all.front() is some(position) {
    position == other or is_ahead(items, position, other, before)
  }

  if all.held.is_empty() {
    early = items[..all.late.start]
    orders.found_is_right(early, all.early, before)
    ranks.rank_in_range(early, other, before)
    ranks.rank_has_one_position(early, other, before)
    if all.front() is some(position) {
      ranks.position_has_rank(early, all.early_drawn, before)
      ranks.ranks_compare(early, position, other, before)
    }
  }
}

// Whichever is ahead, of the front of the line and the tournament's winner, is ahead of all that
// are waiting.
proof fn first_of_both<T: Exact>(
  items: [T],
  all: Queue,
  front: Int,
  winner: Int,
  first: Int,
  before: fn(T, T) -> Bool,
) {
  require is_valid_order(items, before), all.is_well_formed(items.size), all.agrees(items, before)
  require all.late.end() == items.size
  require all.front() == front or (all.held.is_empty() and all.early_drawn == all.late.start)
  require every other in all.late.start..items.size {
    other == winner or not all.late.has(other) or is_ahead(items, winner, other, before)
  }

  require first == front or is_ahead(items, first, front, before)
  require first == winner or is_ahead(items, first, winner, before)
  claim every other in 0..items.size {
    other == first or all.gone.has(other) or is_ahead(items, first, other, before)
  } by {
    if not all.late.has(other) and not all.gone.has(other) {
      front_is_first(items, all, other, before)
    }
  }
}

// Each item of a page was ahead of all that were left, so it's ahead of them when it's put back.
proof fn held_page_agrees<T: Exact>(items: [T], was: Queue, now: Queue, before: fn(T, T) -> Bool) {
  require was.is_well_formed(items.size), now.is_well_formed(items.size)
  require was.agrees(items, before), now.has_put_back(was)
  require every turn in now.gone.size..was.gone.size {
    is_first_left(items, was.gone, turn, before)
  }

  claim now.agrees(items, before)

  // Naming each one's turn saves a long search.
  prove every at in was.held.size..now.held.size {
    every other in 0..items.size {
      was.gone.has(other) or is_ahead(items, now.held[at], other, before)
    }
  } by {
    prove is_first_left(items, was.gone, was.gone.size - 1 - (at - was.held.size), before)
  }

  prove every j in was.held.size..now.held.size {
    every i in was.held.size..j { is_ahead(items, now.held[j], now.held[i], before) }
  } by {
    prove is_first_left(items, was.gone, was.gone.size - 1 - (j - was.held.size), before)
  }
}

// Adding items leaves the sorting so far right.
pub proof fn still_agrees<T: Exact>(had: [T], items: [T], all: Queue, before: fn(T, T) -> Bool) {
  require had.is_prefix_of(items), all.agrees(had, before)
  claim all.agrees(items, before)

  tournament.still_agrees(had, items, all.late, all.late, before)
}
