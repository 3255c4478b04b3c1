import ./sieve { Sieve }
import ./slow

test "the bound holds from any prime to any other, where they're densest" {
  primes = slow.primes_up_to(3000)
  for last, limit in primes {
    for first, from in primes[..=last] {
      expect last - first < Range { from, limit }.max_prime_count()
    }
  }
}

test "the bound on the primes holds for wide ranges" (from: u16, width: u16) {
  range = Range { from, limit: Int(from) + width }
  expect Sieve.new(range.limit).count(range.span()) + Int(range.has(2)) <= range.max_prime_count()
}

test "a whole search goes by the bound for its limit" (limit: Limit) {
  expect Range.up_to(limit).max_prime_count() == sieve.max_prime_count(limit)
}
