// Sorts a run that's too short to be worth splitting.

import ./bits
import ./positions { Position }
import ./proofs/listings { are_items, is_shuffled, is_sorted, is_splittable }
import ./proofs/moves
import ./proofs/nibbles { count_ahead, nibble }
import ./proofs/ranks { is_valid_order }
import ./proofs/words { is_set }

// A run of up to this many is quicker to sort than to split.
pub const short_run = 12

// Compares every pair, to count the items that are ahead of each. That's more comparisons than an
// insertion sort makes, but no branch depends on them.
pub inline fn sort_short<T, P: Position, E>(
  items: [T],
  edit run: [P],
  before: fn(T, T) -> Bool fails E,
) fails E {
  require run.size <= short_run
  proved require is_splittable(run, items.size)
  claim if fails { identical(run, old run) }
  claim is_shuffled(old run, run, 0, run.size)
  claim if succeeds and is_valid_order(items, before) { is_sorted(items, run, 0, run.size, before) }
  claim never panics
  claim terminates

  proof listings.stays_as_it_was(run, 0, run.size)
  var positions = [P.from_index(0); short_run]
  var tallies: u64 = 0  // Four bits for each item.
  for later in 0..short_run {
    invariant later <= run.size
      and every at in 0..later { positions[at].index() == run[at].index() }
    invariant every at in 0..16 {
      nibble(tallies, at) < if at < later { later } else { 1 }
    }

    invariant if is_valid_order(items, before) {
      every at in 0..later {
        nibble(tallies, at) == count_ahead(items, run, at, 0, later, before)
      }
    }

    if later == run.size { break }
    positions[later] = run[later]
    item = items[run[later].index()]
    var passed: u64 = 0
    for earlier in reverse 0..later {
      invariant passed.count_ones() <= later - earlier
      invariant every at in 0..16 { nibble(passed, at) <= Int(at < later - earlier) }
      invariant if is_valid_order(items, before) {
        later - earlier - passed.count_ones()
            == count_ahead(items, run, later, earlier, later, before)
          and every at in earlier..later {
            nibble(passed, at - earlier) == count_ahead(items, run, at, later, later + 1, before)
          }
      }

      passes = before(item, items[positions[earlier].index()])
      proof nibbles.shifted_in(passed, passes)
      proof if is_valid_order(items, before) {
        nibbles.pair_is_counted(items, run, earlier, later, before)
      }

      passed = passed *% 16 +% u64(Int(passes))
    }

    proof nibbles.added(tallies, passed, later - passed.count_ones(), later)
    proof nibbles.counts_join(items, run, later, before)
    tallies +%= passed +% (u64.wrap(later - passed.count_ones()) <<% (4 * later))
  }

  spec all = tallies
  spec places = range_list(0, run.size).map(at => nibble(all, at))
  var used: u64 = 0
  for at in 0..run.size {
    invariant every k in 0..16 { nibble(tallies, k) == nibble(all, at + k) }
    invariant every i in 0..at { is_set(used, places[i]) }
    invariant every k in 0..64 {
      if is_set(used, k) {
        k < run.size
          and any i in 0..at { places[i] == k and run[k].index() == (old run)[i].index() }
      }
    }

    proof nibbles.shifted_out(tallies)
    rank = Int(tallies & 15)
    tallies >>= 4
    used |= bits.bit(rank)
    run[rank] = positions[at]
  }

  proof if is_valid_order(items, before) {
    nibbles.counts_are_places(items, old run, places, before)
    words.same_bits(used, bits.below(run.size))
  }

  // Only a `before` that contradicts itself gives two items one rank. Any order will do then.
  if used != bits.below(run.size) { run.copy_from(positions[..run.size]) }
  proof if used == bits.below(run.size) { moves.places_make_shuffle(old run, run, places) }
}
