test "the budget that a refusal asks for is accepted, and a byte less isn't" (limit: Limit) {
  needed_bytes = min_bytes(limit)
  expect Budget.new(limit, needed_bytes - 1) fails TooSmall { needed_bytes }
  expect Budget.new(limit, needed_bytes).plan(sieve.max_prime_count(limit)).bytes() == needed_bytes
}

test "the largest budget keeps levels for the largest limit" {
  limit = (1 << 56) - 1
  expect Budget.new(limit, Int.max_value()).plan(limit / 38).factors.count > 0
}

test "a larger budget keeps more levels, until all of the useful ones are kept" {
  var counts = List<Size>()
  for megabytes in 7..60 {
    counts.push(Budget.new(1_000_000, megabytes << 20).plan(78_498).factors.count)
  }

  expect counts.is_sorted()
  counts.dedup()
  expect counts == [0, 1, 2, 3, 4, 5, 6, 7, 8, 9, 10, 11]
}
