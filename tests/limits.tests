// The costliest ordinary inputs that we know, which set the README's limits. callers/costs.stet
// checks the whole table, at many sizes.
import lazysort { LazySort }
import ./helpers { counted, is_less, numbers_below }

test "a million readings that are all zero but for the last two keep to the README's limit" {
  set_time_limit(120s)
  readings = List.filled(999_998, 0) + [2, 1]
  count = each(17_000, 20_000)
  var sort = LazySort(readings)
  page = counted(is_less, before => sort.next_positions(count, before))
  expect page.answer == numbers_below(count)
  expect page.cost <= Row.first_k.ordinary * readings.size + count * log2(count)
}

// The second rank is just past the piece that the first cut off, so it pays for the buckets.
test "so do four ranks of readings that are zero until a burst at the end" {
  set_time_limit(120s)
  readings = List.filled(756_182, 0) + List.filled_by(13_411, at => 13_411 - at)
  var sort = LazySort(readings), comparisons = 0
  for rank in [readings.size - 1, readings.size - 14_000, 0, readings.size / 2] {
    comparisons += counted(is_less, before => sort.nth(rank, before)).cost
  }

  expect comparisons <= (Row.scattered_ranks.ordinary + log2(4)) * readings.size
}
