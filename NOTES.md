# Notes

## Open questions
None.

## Rules that must always hold
1. Each item that I take is the first, in a stable sort, of those that have arrived and haven't been taken. So if I add nothing, the first k items that I get are exactly the first k of a stable full sort.
2. Taking some and then more gives me the same as taking them all at once, by copy or by position, whatever else I ask in between, unless I add items there.
3. The median is the middle of a stable sort of all the items, taken or not and added ones too, and the least and the greatest are all of the items that tie for its ends.
4. However I mix adding, looking, taking and asking, I never lose an item or get one twice, even if my comparison fails or isn't a valid order.
5. A look gives me exactly what taking that many would give at that moment. It never takes an item, even if my comparison fails or isn't a valid order.
6. Taking k of n items costs me linear time plus k log k, however additions and pages alternate, and a median linear time, even on input that was made to be slow. A look costs what taking would. Adding makes no comparison, and on average costs time in proportion to what's added.
7. I don't pay twice for sorting, whatever I ask in between. Items that I've looked at are looked at again or taken, whole or in parts, with no comparison until I add more, and even then my next page doesn't pay again for the items that were already there. There are two exceptions: a failed call may lose its unfinished work, as README.md says, and after an addition the requests about all of the items start afresh, apart from my pages and looks.
8. While my sort has had only requests with nothing to give, the items that I add cost exactly what they would in a new sort of all the items.

## Other rules
- Items that `must finish` are refused by the compiler, though I can sort their indexes.
