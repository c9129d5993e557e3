# lazysort
Sorts items of any type only as far as you read them. Use it when you want the first few in order and can't tell in advance how many, or when you want a median or everything that ties for least or greatest. Every answer agrees with a stable full sort.

Add it to your project with `stet add PATH/TO/lazysort local/lazysort`, and then:

```stet
import local/lazysort { LazySort }

fn is_shorter(a: Text, b: Text) -> Bool { a.size < b.size }

fn main() {
  var words = LazySort<Text>.new(["pear", "fig", "plum", "apple", "yam", "kiwi"])
  Console.print(words.next_items(3, is_shorter).join(" "))  // fig yam pear
  Console.print(words.next_items(2, is_shorter).join(" "))  // plum kiwi
  Console.print(words.least(is_shorter).join(" "))  // fig yam
  if words.median(is_shorter) is some(middle) {
    Console.print("{middle.lower} {middle.upper}")  // pear plum
  }
}
```

demo/main.stet pages through search results, and sums up a lab's measurements.

| Call | What it gives |
|-|-|
| `LazySort(items)` | A sort that hasn't compared anything yet |
| `next(before)` | The smallest item that hasn't been taken, or none |
| `next_items(count, before)` | The next `count` of those |
| `smallest(count, before)` | The first `count` items of the sorted order |
| `nth(rank, before)` | The item at that index of the sorted order, or none |
| `median(before)` | The `lower` and `upper` middle items, or none if there are no items |
| `least(before)`, `greatest(before)` | All the items that tie for that end, in their original order |
| `positions(from, count, before)` | Indexes into `items` for that part of the sorted order |
| `items`, `taken`, `remaining()` | The items as they were given, and how many have and haven't been taken |

- **Only `next` and `next_items` take items.** The other calls are about all of the items, taken or not.
- **A count that's too large gives what there is.** A negative `count` or `from` is a mistake, and panics.
- **An odd count's median** has the same item as `lower` and `upper`. For the usual median of numbers, take their mean.
- **Results are copies.** For items that are large or can't be copied, use `positions`.
- **`before(a, b)`** returns true if `a` should come before `b`, as for `sort_with`. Write it with `<` or `>`, and not `<=`. Pass the same one to every call on a sort, since nothing checks that.
- **If `before` fails,** so does the call. It takes nothing, and you can try it again.
- **If `before` isn't a valid order,** the order is unspecified, but each item is still handed out once. `<` isn't valid on floats that include a NaN, so filter those out first.

## Cost
The first k of n items take O(n + k log k) time, however you divide them among calls. A median or any other single rank takes O(n). `least` and `greatest` cost as much as reading their ties and one more item. The sort needs 9 bytes for each item, besides the items.

It's an incremental quickselect. Each pivot's place is remembered, so a request only works on the unsorted run that holds its answer. A pivot that leaves less than an eighth of its run on one side is replaced by the median of medians, which keeps those bounds on hostile input.

A first page or a median usually takes two or three comparisons for each item. On two million shuffled records, that was 40 to 80 ms where `sort_with` took 140 ms. Reading all of them took 350 to 640 ms. So use `sort_with` if you know that you'll need everything, or if the items are usually in order already, where it's faster even than a first page.

## What's proved
For a comparison that's a valid order on the items:
- Each call that compares returns exactly its part of a stable full sort, whichever calls came before it. That order is the one that std's `sorted_indexes` gives.
- Taking some and then more gives the same as taking them all at once, with any other requests in between.
- `least` and `greatest` have every item that ties for their end, and no other.
- Every split puts its pivot in its final place, and leaves an eighth of its run on each side (rounded down).

For any comparison, valid or not:
- The sort's own order always has each item exactly once, and the items never change.
- Every request ends, and none panics unless it's given a negative `count` or `from`. That leaves out a panic in `before`, and running out of stack, where the recursion is about log₅ n deep.

The proofs are checked for items of Int, with any comparison that has no effects. The claims about answers also assume that it can't fail.

## What's only tested
- **The time bounds.** Tests count comparisons on ordinary input, and against an adversary that tries to spoil each pivot.
- **That later requests reuse earlier work,** also by counting comparisons.
- **That answers are still right after a comparison has failed,** and that an invalid one hands out each item once.
- **Other types of item,** against `sort_with`, up to two million of them (test/large.stet).
