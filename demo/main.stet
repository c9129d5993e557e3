// Ranks search results a page at a time as more arrive, and then sums up a lab's measurements.
import lazysort { LazySort }

data Hit { title: Text, score: Int }

fn is_better(a: Hit, b: Hit) -> Bool { a.score > b.score }

fn show_search() {
  // These stand in for what a search would find.
  hits = List.filled_by(100_000, n => Hit { title: "Article {n}", score: n * 7919 % 50_000 })
  var results = LazySort(hits)

  // The reader scrolls twice and leaves, so the rest are never sorted.
  for page in 1..=3 {
    // A slow source answers late. Its best hit leads the next page, and nothing is shown again.
    if page == 3 {
      results.add_items([
        Hit { title: "Late article A", score: 49_997 },
        Hit { title: "Late article B", score: 60_000 },
      ])
      Console.print("2 late results")
    }

    Console.print("Page {page}")
    for hit in results.next_items(3, is_better) { Console.print("  {hit.score}  {hit.title}") }
  }

  Console.print("{results.remaining().with_commas()} more results")
}

data Sample { label: Text, grams: F64 }

fn is_lighter(a: Sample, b: Sample) -> Bool { a.grams < b.grams }

fn labels(samples: [Sample]) -> Text { samples.map(sample => sample.label).join(", ") }

fn show_measurements() {
  var samples = LazySort<Sample>.new([
    Sample { label: "A", grams: 4.5 },
    Sample { label: "B", grams: 3.25 },
    Sample { label: "C", grams: 5.75 },
    Sample { label: "D", grams: 3.25 },
    Sample { label: "E", grams: 4.0 },
    Sample { label: "F", grams: 5.0 },
  ])

  // An even count has two middle items, and for numbers it's usual to take their mean.
  if samples.median(is_lighter) is some(middle) {
    Console.print("Median: {(middle.lower.grams + middle.upper.grams) / 2.0} g")
  }

  Console.print("Lightest: {labels(samples.least(is_lighter))}")
  Console.print("Heaviest: {labels(samples.greatest(is_lighter))}")
}

fn main() {
  show_search()
  show_measurements()
}
