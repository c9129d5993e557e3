# lazysort
Sorts items of any type only as far as you read them. Use it when you want the first few in order and can't tell in advance how many, or when you want a median or everything that ties for least or greatest. You can add more items while you read, and look at what's next without taking it. Every answer agrees with a stable full sort.

Add it to your project with `stet add PATH/TO/lazysort local/lazysort`, and then:

```stet
import local/lazysort { LazySort }

fn is_shorter(a: Text, b: Text) -> Bool { a.size < b.size }

fn main() {
  var words = LazySort<Text>.new(["pear", "fig", "plum", "apple", "yam", "kiwi"])
  Console.print(words.next_items(3, is_shorter).join(" "))  // fig yam pear
  Console.print(words.next_items(2, is_shorter).join(" "))  // plum kiwi
  Console.print(words.least(is_shorter).join(" "))  // fig yam
  if words.median(is_shorter) is some(middle) {
    Console.print("{middle.lower} {middle.upper}")  // pear plum
  }
}
```

demo/main.stet pages through search results, some of which arrive late, and sums up a lab's measurements.

| Call | What it gives |
|-|-|
| `LazySort(items)` | A sort that hasn't compared anything yet |
| `add(item)`, `add_items(list)` | Nothing. They add items at the next positions, and compare none |
| `next(before)` | The smallest item that hasn't been taken, or none |
| `next_items(count, before)` | The next `count` of those |
| `next_positions(count, before)` | The same, as indexes into `items` |
| `peek(before)`, `peek_items(count, before)`, `peek_positions(count, before)` | What `next`, `next_items` and `next_positions` would give now, but they take nothing |
| `smallest(count, before)` | The first `count` items of the sorted order |
| `nth(rank, before)` | The item at that index of the sorted order, or none |
| `median(before)` | The `lower` and `upper` middle items, or none if there are no items |
| `least(before)`, `greatest(before)` | All the items that tie for that end, in their original order |
| `positions(from, count, before)` | Indexes into `items` for that part of the sorted order |
| `items`, `taken`, `remaining()` | The items in order of arrival, and how many have and haven't been taken |
| `into_items()` | All of the items back, in order of arrival. It ends the sort |

- **Only `next`, `next_items` and `next_positions` take items,** and you can mix them. The three `peek` calls look at what they would take. The other requests are about all of the items, taken or not, and answer as a new sort of them would.
- **The page that you've looked at is the page that you get,** whole or in parts, unless you add items first. A look reserves nothing, so a smaller latecomer still comes ahead of it.
- **You can add at any time,** also to a sort that's empty or used up. Old positions stay good, and what's taken stays taken. Adding an empty list changes nothing.
- **You always take the smallest items that are waiting now,** and ties go to the earlier position. So a latecomer that's smaller than what you've taken comes ahead of every larger item that's left. Ranks shift when items arrive, so page by `next_positions` and look ahead by `peek`, and not by `positions` or `nth`.
- **A count that's too large gives what there is.** A negative `count` or `from` is a mistake, and panics.
- **An odd count's median** has the same item as `lower` and `upper`. For the usual median of numbers, take their mean.
- **Results are copies.** For items that are large or can't be copied, use `next_positions`, `peek_positions` or `positions`, and then `into_items` if you need to own them.
- **`before(a, b)`** returns true if `a` should come before `b`, as for `sort_with`. Write it with `<` or `>`, and not `<=`. Pass the same one to every call on a sort, since nothing checks that.
- **`before` may be given the same item on both sides,** unlike with `sort_with`, and then it has to return false. So one that fails on equal items, to catch duplicates, can fail when there are none. It wouldn't catch them all anyway, since a lazy sort may never compare the two. Look for duplicates separately.
- **If `before` fails,** so does the call. It takes nothing, what you added is still there, and you can try it again. It may have to repeat some work, as "When a call fails" says below.
- **If `before` isn't a valid order,** the order is unspecified, but each item is still handed out once. `<` isn't valid on floats that include a NaN, so filter those out first: a single one can spoil the median, with no warning.

## A program that runs for long
**Taken items stay in memory** until the sort ends, since the median and the positions need them. So a job list grows with every job that it has ever had: five million short jobs hold over 400 MB, even if none is waiting. To free them, move the waiting items to a new sort now and then:

```stet
import local/lazysort { LazySort }

data Job { name: Text, priority: Int }

fn is_sooner(a: Job, b: Job) -> Bool { a.priority < b.priority }

fn main() {
  var jobs = LazySort<Job>.new([Job { name: "tidy up", priority: 9 }])
  for round in 0..100_000 {
    jobs.add(Job { name: "job {round}", priority: round % 5 })
    _ = jobs.next(is_sooner)

    // A move sorts all that are waiting, so it's put off until as many have been taken.
    if jobs.taken >= max(1000, jobs.remaining()) {
      jobs = LazySort(jobs.next_items(jobs.remaining(), is_sooner))
    }
  }

  Console.print("{jobs.items.size} held, {jobs.remaining()} waiting")  // 1 held, 1 waiting
}
```

- **Positions start again from 0,** with the moved items in sorted order, and `taken` is 0. Any position that you kept from the old sort is no longer good.
- **Ties keep their order,** and the moved items stay ahead of any that you add later and that tie with them. So you take the same items in the same order as if you hadn't moved.
- **The median forgets the taken items.** It covers only those that moved and those that you add later, so it can change. So can `nth`, `smallest`, `least`, `greatest` and `positions`.
- **If `before` fails,** nothing has moved, and the old sort still has every item.
- **For items that can't be copied,** get the waiting positions from `next_positions`. Then go through `into_items()`, and add the items at those positions to a new sort. They keep their order of arrival, so ties do too.

## Cost
The first k of n items take O(n + k log k) time, however you divide them among calls. A median or any other single rank takes O(n). `least` and `greatest` take one pass over the part of a long list that's still a set of bits (see below), and elsewhere cost as much as reading their ties and one more item. Asking for them again compares nothing.

These limits on the comparisons for each item are tested at every size up to 1,000, and at others up to a million. The cost for each item stops growing at about half a million. **Neither column is a guarantee,** not even the one for ordinary input: each is a limit on the inputs that were tried, and yours may cost more. The costliest ordinary input that we know is a long run of one value with a few others at its end, as a sensor gives.

| A new sort is asked for | Ordinary input | An adversary that tries to spoil each pivot |
|-|-|-|
| The first k, or the last k from the end, besides about k log₂ k in all | 14 | 16 |
| The median, or any one rank | 10 | 15 |
| `least` or `greatest`, of up to 256 items | 10 | 15 |
| `least` or `greatest`, of more | 3 | 5 |
| m scattered ranks | 15 + log₂ m | 17 + log₂ m |

Besides the items, a first page or a median of a long list usually needs under a byte for each, and reading them all needs about 5 (9 if there are over 2³² items). A request whose sample misleads it needs about 12 for a while. Hostile input can force that, and it happens by chance to one or two in a hundred requests for a rank such as the 95th percentile. Any sort takes 400 to 800 bytes to begin with.

It's an incremental quickselect. Each finished split is remembered, so a request only works on the unsorted run that holds its answer.
- **A long list** starts as a bit for each item. Pivots from a sample cut out a small piece around the wanted rank, in one pass that uses vector instructions for plain numbers. A reader who goes past that piece has the rest divided among up to 256 buckets.
- **A list of up to 256** is narrowed down in the same way, with its bits in registers.
- **What's left** is split as a list of positions. In a run of over 64, a pivot that leaves less than an eighth on one side is replaced by the median of medians, which keeps the bounds on hostile input.

On a long list, a first page takes about one comparison for each item, and a median about 1.6. On two million shuffled records, those took 1 ms and 10 ms where `sort_with` took 80 ms. Reading all of them took 130 ms, or 50 ms if they were in order already, where `sort_with` took 3 ms. So use `sort_with` if you know that you'll need everything. `callers/run.sh bench` times a larger mix.

Three things are traded for that speed:
- A costly comparison, such as that of Texts, gains little on lists of 20 to 10,000 items, and can take twice as long as a plain quickselect would.
- A reader who stops soon after the first 1/64 of a long list has paid for all of the buckets, which can also take twice as long.
- Each place where you call a request gets its own copy of the code. The first example above builds to 1.2 MB, and its first optimized build can take a minute.

### After an addition
- **Adding** takes time in proportion to what's added, on average.
- **Taking k of n items in all** still takes O(n + k log k) time, however additions and pages alternate, and on hostile input too.
- **The next page doesn't pay again** for the items that were there. They keep their splits, and the latecomers play a knockout tournament beside them. The tested limit is the table's first row for each early item, 2 comparisons for each latecomer, and about 2k log₂ k in all. After a page from a million items, 200 rounds of adding 10 and taking 20 make 60,000 comparisons.
- **The other requests** cost what they would on a new sort of all the items, and remember their work until the next addition. So a median after every addition takes linear time each time. That work is kept apart from the pages', which it neither helps nor undoes.

Items that are added before the sorting begins cost just what they would in a new sort. It begins with the first request that has something to give, even if that fails. A request has nothing to give if the sort is empty, its count is zero, or it starts past the end, so you can ask for a page before your results arrive. Later items are slower, since the tournament uses no vector instructions or buckets. A first page from two million such records took 50 ms, and reading all of them took over 3 s. From the next page on, each latecomer needs about 18 bytes, and the other requests' memory comes on top of the pages'.

A program that never adds pays little for this: up to a tenth more time to add the package and build it, and about 5 ns for each sort.

### Looking
- **A look makes the comparisons that taking those items would,** and you only pay once. Looking at them again, or taking them, makes none, even with other requests or failed calls in between. A longer look only pays for the extra items.
- **An addition ends that,** since the new items may belong among those that you saw. They aren't sorted again, but each costs about one more comparison when you next look at it or take it.
- **In the limits above, count each item that a look gives as one taken.** So a job list that looks after every addition makes up to about log₂ n comparisons each time, as it would if it took a job.

Once there are latecomers, each item that you've looked at and not taken needs 8 bytes more. A program that never looks is as fast as it was without these calls.

### When a call fails
A call works in steps. A step is one match between two latecomers, or it splits one unsorted run, sorts a short one or finds a run's ties.
- **A failed call keeps every step that it finished,** and all that earlier calls had sorted. Trying a page again compares none of the items that it had found, or each about once if you've added more since.
- **It loses all of the step that it was in,** from choosing the pivots on, including any pass whose pivot it had rejected. A new sort's first step compares every item, and a later one can take 8 or more comparisons for each.
- **It also forgets** that a sample had misled it, and how many ties `least` or `greatest` had counted. So the next try may repeat a pass that didn't help, or compare each tie once more.
- **A small quota may never succeed.** If `before` fails after so many calls in each try, and a step needs more, every try loses that same step. A look at 20 of 100,000 shuffled numbers needs about 105,000 comparisons, and with 50,000 a try it fails forever.
- **A quota of 20n + 2k log₂ k is enough** for any call to succeed in one try, whatever was asked or failed before. Here n is `items.size`, and k is how many items the call gives, which for `least` and `greatest` can be n. For that look it's 2,000,173. Like the table, this is tested, also against the adversary, and isn't a guarantee. If you have to be sure, double the quota after each failure.

## What's proved
The proofs cover lists of every length. They're checked for items of Int, with any comparison that has no effects, and for the calls that the demo makes on its records. They're about the source, so it's only tested that an optimized build's vector instructions give the same answers.

A comparison is a *valid order* if you could give each item a score, so that `before(a, b)` is true exactly when a has the lower score.

If every call is given the same comparison, which is a valid order on the items and can't fail:
- **Each item that you take is the first, in a stable sort, of those that have arrived and haven't been taken,** however you mix additions and requests. If nothing is added, the first k taken are the first k of a stable full sort.
- **A look gives exactly what taking that many would have given at that moment,** in each of the three ways.
- **Each other request returns exactly its part of a stable full sort of all the items,** whichever calls came before it. That order is the one that std's `sorted_indexes` gives.
- **Taking some and then more gives the same as taking them all at once,** with any other requests in between, in a sort that has nothing added.
- **`least` and `greatest` have every item that ties for their end,** and no other.

Even if the comparison fails or isn't a valid order:
- **Taking all of the items hands out each exactly once,** by copy or by position, whatever is added or asked along the way.
- **A look takes nothing, and what it gave is what you take next,** whole or in parts, whatever you ask in between, if you add nothing there.
- **Requests that have nothing to give leave no trace on a sort that has had no others.** After any mix of them and additions, it's identical to a new sort of all its items, so later calls do the same work in both.
- **Every request and addition ends, and none panics** unless it's given a negative `count` or `from`. That leaves out a `before` that panics or never returns, and running out of memory or stack. The recursion should be only about log₂ n deep, but that isn't proved.
- No request changes the items, an addition puts its own after them, and `into_items` gives them all back. Only the three calls that take items change `taken`, by the right amount, and not at all if `before` fails.
- `next`, `peek`, `nth` and `median` return none exactly when there's no such item, and `positions`, `next_positions`, `peek_items` and `peek_positions` return the right number of them.

**None of the limits on cost is proved.** Just two facts behind them are, and neither covers the first passes over a list, while it's still a set of bits:
- Splitting a list of over 64 positions leaves at most seven eighths of it on either side (rounded up), whatever the comparison answers.
- For a valid order, the median of medians has at least about three tenths of its list on each side.

## What's only tested
- **The time bounds.** Tests count comparisons, and the runs that a long list is cut into, but not the other work. callers/costs.stet checks the table above, and callers/growing.stet the limit after additions, on up to 200,000 items. Their ordinary inputs are only some of those that occur, and their adversary isn't the worst possible, so none of those numbers is a guarantee.
- **That later requests reuse earlier work, and that an addition doesn't make a page pay again,** also by counting comparisons.
- **That a look costs what taking would, and that looking again or taking then compares nothing,** in the same way, on up to 200,000 items.
- **That looking and taking would have given the same page,** if the comparison fails or isn't a valid order. That you then take what you saw is proved.
- **That a call fails if its comparison does, and that later answers are still right,** on lists of up to 20,000, which is enough for buckets.
- **What a failed call keeps, and that the quota above is enough,** by counting comparisons. callers/quota.stet checks the quota after failures at random points, on the table's inputs and sizes.
- **That pages of `positions` have each item once** if the comparison fails or isn't a valid order.
- **Comparisons that have effects,** such as one that answers at random, on lists of up to 20,000.
- **That moving the waiting items to a new sort keeps their turns.** test/readme.sh also runs the examples on this page.
- **Other types of item.** Generated requests on records are compared with std's sorts. callers/mixed.stet does that for numbers and Texts in an optimized build, and callers/large.stet for two million records.

## What's checked at run time
`stet add` says that the package has 121 unproved guards, and that its claims may rule those out. They do, as far as the proofs above reach. Most are indexes, such as that a stored position is an item's. An importer's check doesn't use a generic package's claims, so the guards stay in the build. Only a negative `count` or `from` can make one fail. There's no call of `panic`, and no loop that isn't known to end.

Adding the package takes about three minutes, and so can your first release, which proves some of its claims again for your types. A program that says `must not panic` can't call it, because of those guards and the recursion. One that says `must only panic explicitly` can.
