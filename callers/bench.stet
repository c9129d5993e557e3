// Times a mix of searches, measurements and names, as a caller would write it. Making and freeing
// the long lists isn't timed. The checksums go to standard output and the times to standard error,
// so `stet profile OLD NEW` can compare two builds' answers.
//
// It takes a number of rounds, and then the names of the parts to run, or else runs the whole mix.
import lazysort { LazySort }
import random { Rng }

// What a part has found so far, and how long that took.
type Tally { checksum: u64 = 0, time: Duration = 0ms }

fn Tally.add(edit self, n: u64) { @checksum = @checksum *% 1_000_003 +% n }

fn Tally.add_time_since(edit self, start: MonotonicTime) { @time += Clock.monotonic() - start }

// A sort is freed after its last use, so this keeps that out of the time.
fn Tally.add_leftovers<T>(edit self, take sort: LazySort<T>) { @add(u64(sort.remaining())) }

data Hit { title: Text, score: Int }

fn is_better(a: Hit, b: Hit) -> Bool { a.score > b.score }

fn scattered_hits(edit rng: Rng, size: Size) -> List<Hit> {
  List.filled_by(size, n => Hit { title: "Article {n}", score: rng.below(100_000) })
}

// The scores fall steadily, except that one in a hundred could be anything.
fn nearly_ordered_hits(edit rng: Rng, size: Size) -> List<Hit> {
  List.filled_by(size, n => Hit {
    title: "Article {n}",
    score: if rng.below(100) == 0 { rng.below(100_000) } else { 99_999 - n * 100_000 / size },
  })
}

fn read_pages(edit tally: Tally, take hits: List<Hit>, pages: Int) {
  start = Clock.monotonic()
  var results = LazySort(hits)
  for _ in 0..pages {
    for hit in results.next_items(20, is_better) {
      tally.add(u64(hit.score) * 256 + hit.title[hit.title.size - 1])
    }
  }

  tally.add_time_since(start)
  tally.add_leftovers(results)
}

const hit_count = 1_000_000

// Makes some searches, of which every fifth is nearly in order.
fn search(edit tally: Tally, edit rng: Rng, readers: Int, pages: fn(Int) -> Int) {
  for reader in 1..=readers {
    hits = if reader % 5 == 2 {
      nearly_ordered_hits(edit rng, hit_count)
    } else {
      scattered_hits(edit rng, hit_count)
    }

    read_pages(edit tally, hits, pages(reader))
  }
}

fn summarize(edit tally: Tally, take measurements: List<F64>) {
  start = Clock.monotonic()
  var sort = LazySort(measurements)
  if sort.median((a, b) => a < b) is some(middle) {
    tally.add((middle.lower + middle.upper).bits())
  }

  for ties in [sort.least((a, b) => a < b), sort.greatest((a, b) => a < b)] {
    tally.add(ties[0].bits() +% u64(ties.size))
  }

  tally.add_time_since(start)
  tally.add_leftovers(sort)
}

// The batches are made a thousand at a time, since one is too quick to time.
fn batch_medians(edit tally: Tally, edit rng: Rng) {
  for _ in 0..200 {
    batches = List.filled_by(1000, _ => List.filled_by(rng.between(5, 200), _ => rng.float()))
    start = Clock.monotonic()
    for batch in take batches {
      var sort = LazySort(batch)
      if sort.median((a, b) => a < b) is some(middle) {
        tally.add((middle.lower + middle.upper).bits())
      }
    }

    tally.add_time_since(start)
  }
}

fn any_word(edit rng: Rng) -> Text {
  var word = "{Char(u8('A' + rng.below(26)))}"
  for _ in 0..rng.between(3, 9) { word.push_char(Char(u8('a' + rng.below(26)))) }
  word
}

fn first_names(edit tally: Tally, edit rng: Rng) {
  words = List.filled_by(5000, _ => any_word(edit rng))
  names = List.filled_by(500_000, _ => "{words[rng.below(5000)]} {words[rng.below(5000)]}")
  start = Clock.monotonic()
  var sort = LazySort(names)
  for name in sort.smallest(100, (a, b) => a < b) { tally.add(u64(name.size)) }
  tally.add_time_since(start)
  tally.add_leftovers(sort)
}

type Part = few_pages | many_pages | all_pages | distinct | rounded | batches | names

fn Part.run(self, edit tally: Tally, edit rng: Rng) {
  match self {
    :few_pages => search(edit tally, edit rng, 14, reader => 1 + reader % 5)
    :many_pages => search(edit tally, edit rng, 5, _ => 500)
    :all_pages => search(edit tally, edit rng, 1, _ => hit_count / 20)
    :distinct => for _ in 0..5 {
      summarize(edit tally, List.filled_by(2_000_000, _ => rng.float()))
    }
    :rounded => for _ in 0..5 {
      summarize(edit tally, List.filled_by(2_000_000, _ => (rng.float() * 49.0).round()))
    }
    :batches => batch_medians(edit tally, edit rng)
    :names => for _ in 0..10 { first_names(edit tally, edit rng) }
  }
}

data Usage {}

fn main() {
  args = Env.args()
  rounds = if args.first() is some(arg) { arg.to_int() else fail Usage {} } else { 10 }
  if rounds < 1 { fail Usage {} }
  parts = if args.size > 1 {
    args[1..].map(name => Part.from_name(name) else fail Usage {})
  } else {
    Part.all.list()
  }

  var total = 0ms
  for part in parts {
    var tally = Tally {}, rng = random.new(Int(part))
    for _ in 0..rounds { part.run(edit tally, edit rng) }
    Console.print("{part.name}: {tally.checksum}")
    Log.line("{part}: {(tally.time / rounds).micros()} us a round")
    total += tally.time / rounds
  }

  Log.line("total: {total.micros()} us a round")
}
