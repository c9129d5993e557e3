import system { FakeStdout }

test "the demo prints three pages, the last with a late result, and a summary" {
  var stdout = FakeStdout.new()
  with Console = edit stdout { main() }
  expect stdout.out.utf8_lossy().lines() == [
    "Page 1",
    "  49999  Article 32321",
    "  49999  Article 82321",
    "  49998  Article 14642",
    "Page 2",
    "  49998  Article 64642",
    "  49997  Article 46963",
    "  49997  Article 96963",
    "2 late results",
    "Page 3",
    "  60000  Late article B",
    "  49997  Late article A",
    "  49996  Article 29284",
    "99,993 more results",
    "Median: 4.25 g",
    "Lightest: B, D",
    "Heaviest: C",
  ]
}
