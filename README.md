# lazysort
Sorts items of any type only as far as you read them. Use it when you want the first few in order and can't tell in advance how many, or when you want a median or everything that ties for least or greatest. Every answer agrees with a stable full sort.

Add it to your project with `stet add PATH/TO/lazysort local/lazysort`, and then:

```stet
import local/lazysort { LazySort }

fn is_shorter(a: Text, b: Text) -> Bool { a.size < b.size }

fn main() {
  var words = LazySort<Text>.new(["pear", "fig", "plum", "apple", "yam", "kiwi"])
  Console.print(words.next_items(3, is_shorter).join(" "))  // fig yam pear
  Console.print(words.next_items(2, is_shorter).join(" "))  // plum kiwi
  Console.print(words.least(is_shorter).join(" "))  // fig yam
  if words.median(is_shorter) is some(middle) {
    Console.print("{middle.lower} {middle.upper}")  // pear plum
  }
}
```

demo/main.stet pages through search results, and sums up a lab's measurements.

| Call | What it gives |
|-|-|
| `LazySort(items)` | A sort that hasn't compared anything yet |
| `next(before)` | The smallest item that hasn't been taken, or none |
| `next_items(count, before)` | The next `count` of those |
| `smallest(count, before)` | The first `count` items of the sorted order |
| `nth(rank, before)` | The item at that index of the sorted order, or none |
| `median(before)` | The `lower` and `upper` middle items, or none if there are no items |
| `least(before)`, `greatest(before)` | All the items that tie for that end, in their original order |
| `positions(from, count, before)` | Indexes into `items` for that part of the sorted order |
| `items`, `taken`, `remaining()` | The items as they were given, and how many have and haven't been taken |

- **Only `next` and `next_items` take items.** The other calls are about all of the items, taken or not.
- **A count that's too large gives what there is.** A negative `count` or `from` is a mistake, and panics.
- **An odd count's median** has the same item as `lower` and `upper`. For the usual median of numbers, take their mean.
- **Results are copies.** For items that are large or can't be copied, use `positions`.
- **`before(a, b)`** returns true if `a` should come before `b`, as for `sort_with`. Write it with `<` or `>`, and not `<=`. Pass the same one to every call on a sort, since nothing checks that.
- **If `before` fails,** so does the call. It takes nothing, and you can try it again.
- **If `before` isn't a valid order,** the order is unspecified, but each item is still handed out once. `<` isn't valid on floats that include a NaN, so filter those out first.

## Cost
The first k of n items take O(n + k log k) time, however you divide them among calls. A median or any other single rank takes O(n). `least` and `greatest` take one pass over a long list, and otherwise cost as much as reading their ties and one more item.

Besides the items, a first page or a median of a long list needs under a byte for each, and reading them all needs about 5 (9 if there are over 2³² items). Any sort takes about 400 bytes to begin with.

It's an incremental quickselect. Each split is remembered, so a request only works on the unsorted run that holds its answer.
- **A long list** starts as a bit for each item. Pivots from a sample cut out a small piece around the wanted rank, in one pass that uses vector instructions for plain numbers. A reader who goes past that piece has the rest divided among up to 256 buckets.
- **A list of up to 256** is narrowed down in the same way, with its bits in registers.
- **What's left** is split as a list of positions. In a run of over 64, a pivot that leaves less than an eighth on one side is replaced by the median of medians, which keeps the bounds on hostile input.

On a long list, a first page takes about one comparison for each item, and a median about 1.6. On two million shuffled records, those took 1 ms and 10 ms where `sort_with` took 80 ms. Reading all of them took 130 ms, or 50 ms if they were in order already, where `sort_with` took 3 ms. So use `sort_with` if you know that you'll need everything. `callers/run.sh bench` times a larger mix.

Three things are traded for that speed:
- A costly comparison, such as that of Texts, gains little on lists of 20 to 10,000 items, and can take twice as long as a plain quickselect would.
- A reader who stops soon after the first 1/64 of a long list has paid for all of the buckets, which can also take twice as long.
- Each place where you call a request gets its own copy of the code. The example above builds to 1.3 MB, and its first optimized build takes about 25 s.

## What's proved
- No request changes the items.
- Only `next` and `next_items` change `taken`, by the right amount, and not at all if `before` fails.
- `next`, `nth` and `median` return none exactly when there's no such item, and `positions` returns the right number of them.
- The median of medians has about three tenths of its run on each side, for a valid order. Passing it the right run, and splitting around it, are only tested.
- The stable sort that the tested claims speak of is the one that std's `sorted_indexes` gives.

The proofs are checked for items of Int, with any comparison that has no effects, and cover the calls that return.

## What's only tested
- **That every answer is its part of a stable full sort,** whichever calls came before it, and that taking some and then more gives the same as taking them all at once. Generated requests are compared with std's sorts. callers/mixed.stet does that for numbers and Texts in an optimized build, and callers/large.stet for two million records.
- **That no item is lost or repeated, and that every request ends without a panic,** even if the comparison isn't a valid order.
- **That answers are still right after a comparison has failed.**
- **The time bounds.** Tests count comparisons on ordinary input, and against an adversary that tries to spoil each pivot.
- **That later requests reuse earlier work,** also by counting comparisons.
- **The code for over 2³² items,** which tests only run on short lists.
