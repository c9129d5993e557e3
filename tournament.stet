// Finds the first of some items that come and go, by a knockout tournament that's played lazily.
//
// The first winner takes one comparison for each entrant, whatever their order, and each later one
// takes at most one for each round. Entering and leaving compare nothing: they only cancel the
// results that depend on that entrant. A heap would take log n comparisons for each falling item.

import ./partition { precedes }

// Its entrants are the items from the position `start` on. The first round has a slot for each of
// them, and the slot at i of a later round is for the match between 2i and 2i + 1 of the one
// before.
pub type Tournament { pub readonly start: Size, rounds: List<List<Slot>> } where rounds.size > 0

// A winner is given by its position.
type Slot = unplayed | nobody | winner(Size)

pub fn Tournament.new(start: Size) -> Tournament { Tournament { start, rounds: [[]] } }

// The position after the last that has ever entered.
pub fn Tournament.end(self) -> Int { @start + @rounds[0].size }

// Enters the next position, or one that has left.
pub fn Tournament.enter(edit self, position: Size) { @set(0, position - @start, :winner(position)) }

pub fn Tournament.leave(edit self, position: Size) { @set(0, position - @start, :nobody) }

// Returns the position of the entrant that a stable sort would put first, or none if all have left.
pub fn Tournament.winner<T, E>(edit self, items: [T], before: fn(T, T) -> Bool fails E) -> Size?
    fails E {
  if @result_of(items, @rounds.size - 1, 0, before) is :winner(position) { position } else { none }
}

// Sets or adds a slot, and cancels the matches that it leads to. Those after an unplayed one are
// unplayed already, so a batch of entrants takes constant time for each, on average.
fn Tournament.set(edit self, round: Int, at: Int, slot: Slot) {
  claim terminates
  decreases @rounds.size - round

  if round == @rounds.size - 1 {
    if at > 0 { @rounds.push([:unplayed]) }
  } else if @slot(round + 1, at / 2) is not :unplayed {
    // allow(deep-input): there are log n rounds.
    @set(round + 1, at / 2, :unplayed)
  }

  if at == @rounds[round].size { @rounds[round].push(slot) } else { @rounds[round][at] = slot }
}

inline fn Tournament.slot(self, round: Int, at: Int) -> Slot {
  if at < @rounds[round].size { @rounds[round][at] } else { :nobody }
}

// Returns who's in a slot, and plays any matches that this needs.
inline fn Tournament.result_of<T, E>(
  edit self,
  items: [T],
  round: Int,
  at: Int,
  before: fn(T, T) -> Bool fails E,
) -> Slot fails E {
  if @slot(round, at) is :unplayed { @play(items, round, at, before) }
  @slot(round, at)
}

fn Tournament.play<T, E>(
  edit self,
  items: [T],
  round: Int,
  at: Int,
  before: fn(T, T) -> Bool fails E,
) fails E {
  left = @result_of(items, round - 1, 2 * at, before)
  right = @result_of(items, round - 1, 2 * at + 1, before)
  @rounds[round][at] = match (left, right) {
    (:winner(a), :winner(b)) => if precedes(items, a, b, before) { left } else { right }
    (:nobody, _) => right
    else => left
  }
}
