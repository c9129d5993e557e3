// Finds the first of some items that come and go, by a knockout tournament that's played lazily.
//
// The first winner takes one comparison for each entrant, whatever their order, and each later one
// takes at most one for each round. Entering and leaving compare nothing: they only cancel the
// results that depend on that entrant. A heap would take log n comparisons for each falling item.

part proofs/tournament

import ./proofs/ranks { is_ahead, is_valid_order }
import ./stable { precedes }

// Its entrants are the items from the position `start` on. The first round has a slot for each of
// them, and the slot at i of a later round is for the match between 2i and 2i + 1 of the one
// before.
pub type Tournament { pub readonly start: Size, rounds: List<List<Slot>> } where rounds.size > 0

// A winner is given by its position.
type Slot = unplayed | nobody | winner(Size)

pub fn Tournament.new(start: Size) -> Tournament {
  claim result.is_well_formed() and result.is_unplayed()
  claim result.start == result.end() == start and result.size() == 0

  Tournament { start, rounds: [[]] }
}

// The position after the last that has ever entered.
pub fn Tournament.end(self) -> Int { @start + @rounds[0].size }

// Enters the next position, or one that has left.
pub fn Tournament.enter(edit self, position: Size) {
  proved require @is_well_formed(), @start <= position <= @end(), not @has(position)
  claim @is_well_formed() and @follows(old self) and @end() == max(old @end(), position + 1)
  claim @size() == (old self).size() + 1
  claim every other: Int { @has(other) == ((old self).has(other) or other == position) }

  @set(0, position - @start, :winner(position))
}

pub fn Tournament.leave(edit self, position: Size) {
  proved require @is_well_formed(), @has(position)
  claim @is_well_formed() and @follows(old self) and @end() == old @end()
  claim @size() == (old self).size() - 1
  claim every other: Int { @has(other) == ((old self).has(other) and other != position) }

  @set(0, position - @start, :nobody)
}

// Returns the position of the entrant that a stable sort would put first, or none if all have left.
pub fn Tournament.winner<T, E>(edit self, items: [T], before: fn(T, T) -> Bool fails E) -> Size?
    fails E {
  proved require @is_well_formed(), @end() <= items.size
  claim @is_well_formed() and @has_entrants_of(old self)
  claim if is_valid_order(items, before) and (old self).agrees(items, before) {
    @agrees(items, before)
  }

  claim if succeeds and result is some(position) { @has(position) }
  claim if succeeds and result is none {
    @size() == 0 and every other in @start..@end() { not @has(other) }
  }

  claim if succeeds
      and is_valid_order(items, before)
      and (old self).agrees(items, before)
      and result is some(position) {
    every other in @start..@end() {
      other == position or not @has(other) or is_ahead(items, position, other, before)
    }
  }

  claim never panics except ["deep recursion"]
  claim terminates

  last = @result_of(items, @rounds.size - 1, 0, before)
  proof winner_has_entered(self, @rounds.size - 1, 0)
  prove every at in 0..@rounds[0].size { last is :winner(_) or @rounds[0][at] is :nobody } by {
    someone_wins(self, 0, at)
  }

  prove if is_valid_order(items, before) and @agrees(items, before) {
    every at in 0..@rounds[0].size { beats(items, last, @rounds[0][at], before) }
  } by {
    prove every at in 0..@rounds[0].size { beats(items, last, @rounds[0][at], before) } by {
      winner_beats_all(items, self, 0, at, before)
    }
  }

  if last is :winner(position) { position } else { none }
}

// Sets or adds a slot, and cancels the matches that it leads to. Those after an unplayed one are
// unplayed already, so a batch of entrants takes constant time for each, on average.
fn Tournament.set(edit self, round: Int, at: Int, slot: Slot) {
  proved require @is_well_formed(), 0 <= round < @rounds.size, 0 <= at <= @rounds[round].size
  proved require if round == 0 { is_entry(slot, @start + at) } else { slot is :unplayed }
  claim @is_well_formed() and @follows(old self) and @rounds.size >= old @rounds.size
  claim every earlier in 0..round { identical(@rounds[earlier], (old @rounds)[earlier]) }
  spec was = (old @rounds)[round]
  claim identical(
    @rounds[round],
    if at == was.size { was + [slot] } else { was.with_item_at(at, slot) },
  )
  claim never panics except ["deep recursion"]
  claim terminates
  decreases @rounds.size - round

  if round == @rounds.size - 1 {
    if at > 0 { @rounds.push([:unplayed]) }
  } else if @slot(round + 1, at / 2) is not :unplayed {
    // allow(deep-input): there are log n rounds.
    @set(round + 1, at / 2, :unplayed)
  }

  spec canceled = self
  if at == @rounds[round].size { @rounds[round].push(slot) } else { @rounds[round][at] = slot }
  proof slot_is_changed(canceled, self, round, at)
}

inline fn Tournament.slot(self, round: Int, at: Int) -> Slot {
  proved require 0 <= round < @rounds.size, at >= 0
  claim result == @slot_at(round, at)

  if at < @rounds[round].size { @rounds[round][at] } else { :nobody }
}

// Returns who's in a slot, and plays any matches that this needs.
inline fn Tournament.result_of<T, E>(
  edit self,
  items: [T],
  round: Int,
  at: Int,
  before: fn(T, T) -> Bool fails E,
) -> Slot fails E {
  proved require @is_well_formed(), @end() <= items.size, 0 <= round < @rounds.size, at >= 0
  claim @is_well_formed() and @has_played_on(old self, round)
  claim if succeeds { result == @slot_at(round, at) and result is not :unplayed }
  claim if is_valid_order(items, before) and (old self).agrees(items, before) {
    @agrees(items, before)
  }

  claim never panics except ["deep recursion"]
  claim terminates
  decreases (round, 1)

  // allow(deep-input): there are log n rounds.
  if @slot(round, at) is :unplayed { @play(items, round, at, before) }
  @slot(round, at)
}

fn Tournament.play<T, E>(
  edit self,
  items: [T],
  round: Int,
  at: Int,
  before: fn(T, T) -> Bool fails E,
) fails E {
  proved require @is_well_formed(), @end() <= items.size
  proved require 0 < round < @rounds.size, @slot_at(round, at) is :unplayed
  claim @is_well_formed() and @has_played_on(old self, round)
  claim if succeeds { @slot_at(round, at) is not :unplayed }
  claim if is_valid_order(items, before) and (old self).agrees(items, before) {
    @agrees(items, before)
  }

  claim never panics except ["deep recursion"]
  claim terminates
  decreases (round, 0)

  left = @result_of(items, round - 1, 2 * at, before)
  right = @result_of(items, round - 1, 2 * at + 1, before)
  proof winner_has_entered(self, round - 1, 2 * at)
  proof winner_has_entered(self, round - 1, 2 * at + 1)
  proof if left is :winner(a) and right is :winner(b) { ranks.ranks_compare(items, a, b, before) }

  spec was = self
  @rounds[round][at] = match (left, right) {
    (:winner(a), :winner(b)) => if precedes(items, a, b, before) { left } else { right }
    (:nobody, _) => right
    else => left
  }

  proof slot_is_changed(was, self, round, at)
}

// The claims above are written in terms of these definitions, which are never compiled.

// Whether this position has entered, and hasn't left.
pub spec fn Tournament.has(self, position: Int) -> Bool {
  @slot_at(0, position - @start) is :winner(_)
}

// How many of those there are.
pub spec fn Tournament.size(self) -> Int { @rounds[0].count(slot => slot is :winner(_)) }

pub spec fn Tournament.has_entrants_of(self, was: Tournament) -> Bool {
  @start == was.start and identical(@rounds[0], was.rounds[0])
}

// Whether every slot leads to the final, and each match that's been played went to one of its
// sides.
pub spec fn Tournament.is_well_formed(self) -> Bool {
  @rounds[@rounds.size - 1].size <= 1
    and (every round in 1..@rounds.size { @rounds[round - 1].size <= 2 * @rounds[round].size })
    and (every at in 0..@rounds[0].size { is_entry(@rounds[0][at], @start + at) })
    and every round in 1..@rounds.size {
      every at in 0..@rounds[round].size { @is_fair(round, at) }
    }
}

pub spec fn Tournament.is_unplayed(self) -> Bool { @rounds.size == 1 }

// Whether each match that's been played went to the side that a stable sort puts first.
pub spec fn Tournament.agrees<T: Exact>(self, items: [T], before: fn(T, T) -> Bool) -> Bool {
  every round in 1..@rounds.size {
    every at in 0..@rounds[round].size { @is_right(items, round, at, before) }
  }
}

// Whether each match that's been played is as it was.
pub spec fn Tournament.follows(self, was: Tournament) -> Bool {
  @start == was.start and every round in 1..@rounds.size {
    every at in 0..@rounds[round].size {
      @slot_at(round, at) is not :winner(_) or @has_match_of(was, round, at)
    }
  }
}
