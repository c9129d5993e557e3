# Reviews

## 2027-01-07, at 576ecf5
No bug found.

### What I tried
- **Answers.** 64,150 random histories of 40 steps, in an optimized build, against a full stable sort. They mixed additions with all twelve requests, on sizes drawn from none up to two million, with ties, trends, sizes at each change of method, the largest counts, and comparisons that fail partway. A look always cost what taking did on a copy. Looking again, taking what was seen and repeating any other request compared nothing.
- **Time.** Ten ways of reading, on nine shapes of 250,000 and 2,000,000 numbers. They included ranks backward and at random, and a job list that looks after every addition. None took 2 s, or grew quadratically.
- **Comparisons for each item.** Repeating and interleaved patterns of up to 121,393 Texts took at most 4.4 for a first page or a median, and 2.25 for `least` or `greatest`.
- **Bad comparisons.** With `<=`, `!=`, always true and a circular order, a million Texts, half of them latecomers, took about a second or less to drain, and the count was right.
- **Odd items and callers.** Optionals, Bools, lists, empty records, infinities, both zeros, a sort's own items added to it, a copied sort and a comparison that sleeps.
- **Importing.** A new project added the package, and released under `must only panic explicitly`. It looked, added and took, with a comparison that can fail and with items that can't be copied.

I didn't try over 2³² items, a JavaScript or Wasm build, or an adversary of my own.

### For the owner to decide
None of these breaks a stated rule, but each could hurt a user.

1. **A job list never gives memory back.** After 5,000,000 rounds of adding a Text of about 40 bytes, looking and taking it, nothing was waiting, but all of them were still held, in 443 MB. The median and the positions need them. A program that runs for long has to move to a new sort now and then, and README.md doesn't say so.
2. **Trying again may never succeed, if the comparison fails every so often.** I asked a new sort of 100,000 for a look at 20, with a comparison that fails after 50,000 calls in each try, as a quota would. It failed 1,000 tries in a row. With the same items added as latecomers, the third try succeeded. README.md says that "a page that failed keeps what it had sorted", under "After an addition", and not that an unfinished pass is lost.
3. **An invalid or changed comparison gives a wrong answer with no warning.** README.md warns of this, and NOTES.md no longer asks about it. It still happens:
   - By `<`, the median of 5, 1, 4, 2, NaN, 3 has 4 as `lower` and 2 as `upper`, and all six tie for least.
   - By `<=`, `least` of 1, 1, 1, 2 gives just one 1.
   - After a look at two of 3, 1, 2, 5, 4 by `<`, taking two by `>` gives 1, 2.

## 2027-01-07, at 5670836
No bug found. This review looked where the one above didn't.

### What I tried
- **JavaScript and Wasm.** In each, 6,000 random histories of additions, looks and requests on up to 100,000 floats or records agreed with a full stable sort. On a million items, nothing that I timed took over 5 s. A web page that added the package built, and its test paged, looked and added correctly on 100,000 results.
- **Over 2³² items.** Lists of 2³² − 1, 2³² and 4,300,000,001 bytes, with planted answers, gave the right look, middle position, greatest and pages, also after an addition. Each took under 30 s and 7.5 GB. I didn't read one to its end.
- **An adversary of my own,** which lets a chosen share of the items fall below each pivot, on 200 to 3,000,000 items. Its worst was 13.5 comparisons an item for the first k, 11.6 for a rank and 4.0 for `least` of a long list. Those are within README.md's table, and stopped growing at a million.
- **Ordinary shapes that the tests lack.** Twenty of them, such as mostly zeros, nearly sorted and waves, on every size from 2 to 699 and five up to two million. Two went just over the table (point 4).
- **Vector code.** 24,000 histories, with and without AVX-512, on i8, u16, u64, F32, i128, small records, ratios and indexes into a table. In 20,000 more with NaNs, each item was handed out once, and each look was what was then taken.
- **Memory.** On 20 million numbers, a first page or a median needed at most 0.5 bytes an item, reading all 5.3 to 6.2, and a latecomer 19. That's about what README.md says.
- **Callers.** Eight tasks that share one job list, a comparison that uses another sort, borrowed items that are kept across later calls, items of 1 MB, and a development build's times.

I didn't try a real browser or another processor than x86-64.

### For the owner to decide
Points 1 to 3 above still stand. None of these is a wrong answer, and each follows from something that README.md or NOTES.md allows.

4. **Ordinary input can go just over the table's limit of 12.** The first 20,000 of 999,998 zeros followed by 2, 1 took 12,581,560 comparisons, where the table allows about 12,290,000. Zeros followed by 100 small readings did the same. The cost is still linear. README.md says that the numbers aren't a guarantee, but blames only its adversary.
5. **A comparison that refuses ties can fail on items that are all different,** because it's given the same item on both sides. With one that fails on equal numbers, as a check for duplicate ids would, `next` and `median` of 0, 1, …, n − 1 failed for 241 of the sizes up to 1,000, and `least` for 985. None failed below 16 items, so a caller's small tests would pass. `sort_with` never did this on those numbers, shuffled. NOTES.md allows it, but README.md doesn't mention it, and says that `before` is "as for `sort_with`".
6. **Looking at an empty sort makes all of its later items slow.** A search page might ask for a page before its results arrive. After `peek_items(20)` on an empty sort, the first page of two million floats took 46 ms in place of 2 ms, and reading them all took 4.0 s in place of 0.16 s. README.md says that items added after the first request are slower, but a reader may not expect a request that found nothing to count.
7. **A running median takes quadratic time.** Adding a measurement and asking for the median each time took 0.08 s for 10,000, 5 s for 100,000 and 41 s for 300,000. README.md says that each such median takes linear time.

## What the owner decided
The ticket "An empty page slows all later results, and the README misses four limits" settled all seven points. Point 6 is fixed, the limit in point 4 is raised, and README.md now explains points 1, 2 and 5. Points 3 and 7 stay as they are.
