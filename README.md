# lazysort
This package sorts items of any type only as far as you read them. Use it when you want the first few in order and can't tell in advance how many, or when you want a median or everything that ties for least or greatest. You can add items while you read. Every answer agrees with a stable full sort, so items that tie stay in the order that they arrived.

## Getting started
Add the package to your project with `stet add PATH/TO/lazysort local/lazysort`, which takes a few minutes. Then save this program as words.stet, and run it with `stet run words.stet`. The comments show what it prints.

```stet
import local/lazysort { LazySort }

fn is_shorter(a: Text, b: Text) -> Bool { a.size < b.size }

fn main() {
  var words = LazySort<Text>.new(["pear", "fig", "plum", "apple", "yam", "kiwi"])
  Console.print(words.next_items(3, is_shorter).join(" "))  // fig yam pear
  Console.print(words.next_items(2, is_shorter).join(" "))  // plum kiwi
  Console.print(words.least(is_shorter).join(" "))  // fig yam
  if words.median(is_shorter) is some(middle) {
    Console.print("{middle.lower} {middle.upper}")  // pear plum
  }
}
```

There's a longer example in demo/main.stet.

## The calls
An item's *position* is its index in the order of arrival, and its *rank* is its index in the sorted order. Both count from 0.

| Call | What it gives |
|-|-|
| `LazySort(items)` | A sort that hasn't compared anything yet |
| `next(before)` | The smallest item that hasn't been taken, or none |
| `next_items(count, before)`, `next_positions(count, before)` | The next `count` of those, or their positions |
| `peek`, `peek_items`, `peek_positions` | A *look* at what the same `next` call would give now |
| `smallest(count, before)` | The first `count` items of the sorted order |
| `nth(rank, before)` | The item of that rank, or none |
| `positions(from, count, before)` | The positions of `count` ranks, starting at `from` |
| `median(before)` | The `lower` and `upper` middle items, which are the same for an odd count, or none |
| `least(before)`, `greatest(before)` | All the items that tie for that end |
| `add(item)`, `add_items(list)` | Nothing. They add items at the next positions |
| `items`, `taken`, `remaining()` | The items in order of arrival, and how many have and haven't been taken |
| `into_items()` | All of the items back, which ends the sort |

Only the three `next` calls take items. The calls from `smallest` to `greatest` are about all of the items, taken or not. A count that's too large gives what there is, but a negative `count` or `from` panics. Results are copies, so ask for positions if your items are large or can't be copied.

## Writing the comparison
`before(a, b)` returns true if `a` should come before `b`. Pass the same one to every call on a sort, since nothing checks that.

It has to be a *valid order*, which means that you could give each item a score so that it's true exactly when `a` has the lower score. `<=` isn't one, and nor is `<` on floats that include a NaN, so filter those out first. With an invalid order each item is still handed out once, but any answer may be wrong, with no warning.

Unlike with `sort_with`, `before` may be given the same item on both sides, and then it has to return false. So a comparison that fails on equal items, to catch duplicates, can fail when there are none, and can miss real ones. Look for duplicates separately.

## Adding items as you read
You can add at any time, and adding an empty list changes nothing. Old positions stay good, and what's taken stays taken. You always take the smallest items that are waiting now, and a look reserves nothing, so a smaller item that you add comes ahead of those that you looked at. Ranks shift when items arrive, so don't page by `positions` or `nth`.

The sorting begins with the first request that has something to give, even if it fails. A request has nothing to give if the sort is empty, its count is zero, or it starts past the end. An item that's added after the sorting has begun is a *latecomer*. Latecomers are much slower, so add what you can first: a first page of two million took 50 ms, and reading them all took over 3 s.

### A program that runs for long
Taken items stay in memory until the sort ends. A list that has had five million short jobs holds over 400 MB, even if none is waiting. To free them, move the waiting items to a new sort now and then:

```stet
import local/lazysort { LazySort }

data Job { name: Text, priority: Int }

fn is_sooner(a: Job, b: Job) -> Bool { a.priority < b.priority }

fn main() {
  var jobs = LazySort<Job>.new([Job { name: "tidy up", priority: 9 }])
  for round in 0..100_000 {
    jobs.add(Job { name: "job {round}", priority: round % 5 })
    _ = jobs.next(is_sooner)

    // A move sorts all that are waiting, so it's put off until as many have been taken.
    if jobs.taken >= max(1000, jobs.remaining()) {
      jobs = LazySort(jobs.next_items(jobs.remaining(), is_sooner))
    }
  }

  Console.print("{jobs.items.size} held, {jobs.remaining()} waiting")  // 1 held, 1 waiting
}
```

You then take the same items in the same order as if you hadn't moved, ties included. But `taken` and the positions start again from 0, so any position that you kept is no longer good. The median and the other calls about all of the items forget the taken ones. If `before` fails, nothing has moved. If your items can't be copied, get the waiting positions from `next_positions`, then go through `into_items()` and add the items at those positions to a new sort.

## Cost
The first k of n items take O(n + k log k) time, however you divide them among calls and additions, even on hostile input. A median or any one rank takes O(n). Later requests reuse earlier work. A look costs what taking would, and looking at those items again or taking them is free of comparisons until you add more.

On two million shuffled records, a first page took 1 ms and a median 10 ms, where `sort_with` took 80 ms. Reading them all took 130 ms, so use `sort_with` if you'll need everything. A costly comparison, as of Texts, can take twice as long as a plain quickselect on 20 to 10,000 items, and so can reading just past the first 1/64 of a long list.

This table limits the comparisons for each item. **It isn't a guarantee,** even for ordinary input: it holds for the inputs that were tried, of up to a million items, and yours may cost more.

| A new sort is asked for | Ordinary input | An adversary that tries to slow it |
|-|-|-|
| The first k, or the last k from the end, besides about k log₂ k in all | 14 | 16 |
| The median, or any one rank | 10 | 15 |
| `least` or `greatest`, of up to 256 items | 10 | 15 |
| `least` or `greatest`, of more | 3 | 5 |
| m scattered ranks | 15 + log₂ m | 17 + log₂ m |

Adding makes no comparison, and the next page doesn't pay again for the items that were there. With latecomers, the tested limit for pages is the first row for each early item, 2 for each latecomer, and about 2k log₂ k in all, where k counts each item that's taken or looked at. The calls about all of the items start afresh after each addition, so a median after every one takes quadratic time in all. After other requests, `least` and `greatest` can cost as much as reading all of their ties.

Besides the items, a sort needs up to 800 bytes, and usually under a byte an item for a first page or a median. Reading everything needs about 5 bytes an item (9 beyond 2³² items), and unlucky or hostile input needs about 12 for a while. A latecomer needs about 18, and once there are any, each item that you've looked at and not taken needs 8 more.

### When a call fails
If `before` fails, so does the call. It takes nothing, and you can try it again. It keeps all earlier sorting, the items that it had found, and each step that it finished. It loses the whole step that it was in, which can be 8 or more comparisons for each item. The next try may also repeat a pass that didn't help, or count ties again.

So if `before` fails after so many calls in each try, a small quota may never succeed. A look at 20 of 100,000 shuffled numbers needs about 105,000 comparisons, and with 50,000 a try it fails forever. A quota of 20n + 2k log₂ k is enough for any call, whatever came before it, where n is `items.size` and k is how many items the call gives, which for `least` and `greatest` can be n. That isn't a guarantee either, so to be sure, double the quota after each failure.

### Building with it
Each place where you call a request gets its own copy of the code, so the first example builds to 1.2 MB. A first optimized build can take a minute, and a first release about three.

`stet add` warns of 118 unproved guards, because its check doesn't use a generic package's claims. As far as the proofs below reach, only a negative `count` or `from` can make one fail. A program that says `must not panic` can't call the package, but one that says `must only panic explicitly` can.

## What's proved
The proofs cover lists of every length, for items of Int with any comparison that has no effects, and for the calls that the demo makes on its records.

If every call is given the same valid order, and it can't fail:
- Each item that you take is the first, in a stable sort, of those that have arrived and haven't been taken.
- A look gives exactly what taking would have given.
- Each other request returns exactly its part of a stable full sort, whichever calls came before it. `least` and `greatest` have every tie, and nothing else.
- If nothing is added, taking some and then more gives the same as taking them all at once.

Even if the comparison fails or isn't a valid order:
- Taking all of the items hands out each exactly once, and no request changes them.
- A look or a failed call takes nothing. What a look gave is what you take next, if you add nothing in between.
- A sort that has had only additions and requests with nothing to give is identical to a new sort of its items.
- Every call ends, and none panics unless it's given a negative `count` or `from`. That leaves out a `before` that panics or never returns, and running out of memory or stack.

## What's only tested
- No limit on cost is proved. Tests check the table, the quota, the reuse of earlier work and what a failed call keeps, by counting comparisons. The times and the memory were only measured.
- It's tested that a call fails if its comparison does, and that later answers are still right.
- With a comparison that fails or isn't valid, it's tested that a look gives what taking would have, and that pages of `positions` have each item once.
- Other types of item, comparisons that have effects, and optimized builds are tested, the last on up to two million items.
- The move to a new sort is tested, and so are the examples on this page.

AGENTS.md says how the package works inside.
