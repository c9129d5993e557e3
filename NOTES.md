# Notes

## Open questions
None.

## Rules that must always hold
1. Each item that I take is the first, in a stable sort, of those that have arrived and haven't been taken. So if I add nothing, the first k items that I get are exactly the first k of a stable full sort.
2. Taking some and then more gives me the same as taking them all at once, by copy or by position, whatever else I ask in between, unless I add items there.
3. The median is the middle of a stable sort of all the items, taken or not and added ones too, and the least and the greatest are all of the items that tie for its ends.
4. However I mix adding, looking, taking and asking, I never lose an item or get one twice, even if my comparison fails or isn't a valid order.
5. Taking k of n items costs me linear time plus k log k, however additions and pages alternate, and a median linear time, even on input that was made to be slow. Adding makes no comparison, and on average costs time in proportion to what's added.
6. I don't pay again for sorting that an earlier request has done, except for what a failed call loses (rule 12), and that after an addition the requests about all of the items start afresh, apart from my pages and looks.
7. Adding items doesn't make my next page pay again for the items that were already there, and nor does any request in between.
8. A look gives me exactly what taking that many would give at that moment.
9. Looking never takes an item, even if my comparison fails or isn't a valid order.
10. A look costs me what taking those items would. Looking at them again, or taking them, whole or in parts, makes no comparison, whatever else I ask in between, unless I add items there.
11. A request has nothing to give if the sort is empty, its count is zero, or it starts past the end. While a sort has had only such requests, the items that I add cost exactly what they would in a new sort of all the items.
12. A call whose comparison fails keeps all earlier sorting, the items that it had found, and each split, short sort, search for ties or latecomers' match that it finished. It may lose the one that it was in, with its choice of pivots, and forget that a sample had misled it and how many ties it had counted. So a small quota of comparisons for each try may never succeed. One of 20n + 2k log₂ k is enough for a call that gives k of n items, though like the other numbers of comparisons that isn't a guarantee.

## Other rules
- A look reserves nothing, so a smaller item that I add afterward comes ahead of those that I looked at.
- Items that `must finish` are refused by the compiler, though I can sort their indexes.
