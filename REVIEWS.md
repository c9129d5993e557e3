# Reviews

## 2027-01-07, at 576ecf5
No bug found.

### What I tried
- **Answers.** 64,150 random histories of 40 steps, in an optimized build, against a full stable sort. They mixed additions with all twelve requests, on sizes drawn from none up to two million, with ties, trends, sizes at each change of method, the largest counts, and comparisons that fail partway. A look always cost what taking did on a copy. Looking again, taking what was seen and repeating any other request compared nothing.
- **Time.** Ten ways of reading, on nine shapes of 250,000 and 2,000,000 numbers. They included ranks backward and at random, and a job list that looks after every addition. None took 2 s, or grew quadratically.
- **Comparisons for each item.** Repeating and interleaved patterns of up to 121,393 Texts took at most 4.4 for a first page or a median, and 2.25 for `least` or `greatest`.
- **Bad comparisons.** With `<=`, `!=`, always true and a circular order, a million Texts, half of them latecomers, took about a second or less to drain, and the count was right.
- **Odd items and callers.** Optionals, Bools, lists, empty records, infinities, both zeros, a sort's own items added to it, a copied sort and a comparison that sleeps.
- **Importing.** A new project added the package, and released under `must only panic explicitly`. It looked, added and took, with a comparison that can fail and with items that can't be copied.

I didn't try over 2³² items, a JavaScript or Wasm build, or an adversary of my own.

### For the owner to decide
None of these breaks a stated rule, but each could hurt a user.

1. **A job list never gives memory back.** After 5,000,000 rounds of adding a Text of about 40 bytes, looking and taking it, nothing was waiting, but all of them were still held, in 443 MB. The median and the positions need them. A program that runs for long has to move to a new sort now and then, and README.md doesn't say so.
2. **Trying again may never succeed, if the comparison fails every so often.** I asked a new sort of 100,000 for a look at 20, with a comparison that fails after 50,000 calls in each try, as a quota would. It failed 1,000 tries in a row. With the same items added as latecomers, the third try succeeded. README.md says that "a page that failed keeps what it had sorted", under "After an addition", and not that an unfinished pass is lost.
3. **An invalid or changed comparison gives a wrong answer with no warning.** README.md warns of this, and NOTES.md no longer asks about it. It still happens:
   - By `<`, the median of 5, 1, 4, 2, NaN, 3 has 4 as `lower` and 2 as `upper`, and all six tie for least.
   - By `<=`, `least` of 1, 1, 1, 2 gives just one 1.
   - After a look at two of 3, 1, 2, 5, 4 by `<`, taking two by `>` gives 1, 2.
