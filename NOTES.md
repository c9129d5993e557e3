# Notes

## Open questions
Should a comparison that isn't a valid order be refused? Today I get a wrong answer with no warning, as I do from `sort_with`. By `<`, the median of 5, 1, 4, 2, NaN and 3 has 4 as its lower item and 2 as its upper, and all six tie for least. By `<=`, `least` finds one of three ties. Catching `<=` would cost one comparison. A NaN looks like a tie, so catching that would take separate calls for floats.

Should a sort keep its comparison? SPEC.md has me pass it to each call, and nothing notices if I change it. After the smallest two of 3, 1, 2, 5 and 4 by `<`, I still get 1 and 2 by `>`. A stored comparison would rule that out, but it couldn't be a closure or have effects.

Should items that can't be copied be handed out one at a time too? Today I get their positions in order, and own them again once I end the sort. `next` could move each one out, but then the median and the other requests could no longer be about all of the items. Items that `must finish` are refused by the compiler, though I can sort their indexes.

SPEC.md leaves two choices to the builder:
- An even count's median is both middle items, since items of any type can't be averaged.
- A pivot that splits a long run badly is replaced by the median of medians.

## Rules that must always hold
1. The first k items that I get are exactly the first k of a stable full sort.
2. Taking some and then more gives me the same as taking them all at once, whatever else I ask in between.
3. The median is the middle of that same sort, and the least and the greatest are all of the items that tie for its ends.
4. I never lose an item or get one twice, even if my comparison fails or isn't a valid order.
5. The first k cost me linear time plus k log k, and a median linear time, even on input that was made to be slow.
6. I don't pay again for sorting that an earlier request has done.

## Other rules
- My comparison may be given the same item on both sides, as any valid order allows.
