// Why the winner of a tournament's final is the first of its entrants. None of this is compiled.
part of tournament

spec fn Tournament.slot_at(self, round: Int, at: Int) -> Slot {
  if 0 <= round < @rounds.size and 0 <= at < @rounds[round].size {
    @rounds[round][at]
  } else {
    :nobody
  }
}

spec fn is_entry(slot: Slot, position: Int) -> Bool {
  slot is :nobody or (slot is :winner(entrant) and entrant == position)
}

spec fn Tournament.is_fair(self, round: Int, at: Int) -> Bool {
  slot = @slot_at(round, at)
  left = @slot_at(round - 1, 2 * at)
  right = @slot_at(round - 1, 2 * at + 1)
  match slot {
    :unplayed => true
    :nobody => left is :nobody and right is :nobody
    :winner(_) =>
      left is not :unplayed and right is not :unplayed and (slot == left or slot == right)
  }
}

// Whether the second has nobody who's ahead of the first's winner.
spec fn beats<T: Exact>(items: [T], slot: Slot, other: Slot, before: fn(T, T) -> Bool) -> Bool {
  if slot is :winner(a) and other is :winner(b) { a == b or is_ahead(items, a, b, before) }
}

spec fn Tournament.is_right<T: Exact>(
  self,
  items: [T],
  round: Int,
  at: Int,
  before: fn(T, T) -> Bool,
) -> Bool {
  beats(items, @slot_at(round, at), @slot_at(round - 1, 2 * at), before)
    and beats(items, @slot_at(round, at), @slot_at(round - 1, 2 * at + 1), before)
}

spec fn Tournament.has_match_of(self, was: Tournament, round: Int, at: Int) -> Bool {
  @slot_at(round, at) == was.slot_at(round, at)
    and @slot_at(round - 1, 2 * at) == was.slot_at(round - 1, 2 * at)
    and @slot_at(round - 1, 2 * at + 1) == was.slot_at(round - 1, 2 * at + 1)
}

// Whether all that has changed is that some matches have been played, in rounds up to this one.
spec fn Tournament.has_played_on(self, was: Tournament, last: Int) -> Bool {
  @has_entrants_of(was) and @rounds.size == was.rounds.size and every round in 0..@rounds.size {
    @rounds[round].size == was.rounds[round].size and every at in 0..@rounds[round].size {
      @rounds[round][at] == was.rounds[round][at]
        or (round <= last and was.rounds[round][at] is :unplayed)
    }
  }
}

// A slot that leads to an unplayed match can change without spoiling any other.
proof fn slot_is_changed(was: Tournament, now: Tournament, round: Int, at: Int) {
  require 0 <= round < was.rounds.size == now.rounds.size, 0 <= at < now.rounds[round].size
  require every other in 0..was.rounds.size {
    other == round or identical(now.rounds[other], was.rounds[other])
  }

  require now.rounds[round].size == max(was.rounds[round].size, at + 1),
    at <= was.rounds[round].size
  require every i in 0..was.rounds[round].size {
    i == at or now.rounds[round][i] == was.rounds[round][i]
  }

  require round == was.rounds.size - 1 or was.slot_at(round + 1, at / 2) is :unplayed
  claim every r in 1..now.rounds.size {
    every i in 0..now.rounds[r].size {
      (r == round and i == at) or now.slot_at(r, i) is :unplayed or now.has_match_of(was, r, i)
    }
  }
}

proof fn winner_has_entered(all: Tournament, round: Int, at: Int) {
  require all.is_well_formed(), round >= 0
  claim if all.slot_at(round, at) is :winner(position) { all.has(position) }
  decreases round

  if round > 0 and all.slot_at(round, at) is :winner(_) {
    winner_has_entered(all, round - 1, 2 * at)
    winner_has_entered(all, round - 1, 2 * at + 1)
  }
}

// Once the final has been played, so has every match, and it has a winner if any of them does.
proof fn someone_wins(all: Tournament, round: Int, at: Int) {
  spec last = all.slot_at(all.rounds.size - 1, 0)

  require all.is_well_formed(), last is not :unplayed
  require 0 <= round < all.rounds.size, 0 <= at < all.rounds[round].size

  claim all.slot_at(round, at) is not :unplayed
  claim last is :winner(_) or all.slot_at(round, at) is :nobody

  decreases all.rounds.size - round

  if round < all.rounds.size - 1 { someone_wins(all, round + 1, at / 2) }
}

proof fn winner_beats_all<T: Exact>(
  items: [T],
  all: Tournament,
  round: Int,
  at: Int,
  before: fn(T, T) -> Bool,
) {
  spec last = all.slot_at(all.rounds.size - 1, 0)

  require all.is_well_formed(), last is not :unplayed
  require is_valid_order(items, before), all.agrees(items, before)
  require 0 <= round < all.rounds.size, 0 <= at < all.rounds[round].size

  claim beats(items, last, all.slot_at(round, at), before)

  decreases all.rounds.size - round

  if round < all.rounds.size - 1 {
    someone_wins(all, round + 1, at / 2)
    winner_beats_all(items, all, round + 1, at / 2, before)
  }
}

// Canceling matches, or adding items, leaves the other results right.
pub proof fn still_agrees<T: Exact>(
  had: [T],
  items: [T],
  was: Tournament,
  now: Tournament,
  before: fn(T, T) -> Bool,
) {
  require now.follows(was), had.is_prefix_of(items)
  claim if was.agrees(had, before) { now.agrees(items, before) }
}
