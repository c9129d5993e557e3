import system { FakeStdout }

test "the demo prints two pages and a summary" {
  var stdout = FakeStdout.new()
  with Console = edit stdout { main() }
  expect stdout.out.utf8_lossy().lines() == [
    "Page 1",
    "  49999  Article 32321",
    "  49999  Article 82321",
    "  49998  Article 14642",
    "Page 2",
    "  49998  Article 64642",
    "  49997  Article 46963",
    "  49997  Article 96963",
    "99,994 more results",
    "Median: 4.25 g",
    "Lightest: B, D",
    "Heaviest: C",
  ]
}
