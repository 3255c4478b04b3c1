fn is_prime(n: Int) -> Bool {
  for divisor in 2..n {
    if n % divisor == 0 { return false }
  }

  n >= 2
}

test "each small limit gives the primes that trial division does" {
  var expected = List<Prime>()
  for limit in 0..=1000 {
    if is_prime(limit) { expected.push(limit) }
    expect primes_up_to(limit) == expected
  }
}

test "there are 78,498 primes up to a million, and the bound holds all the way there" {
  primes = primes_up_to(1_000_000)
  expect primes.size == 78_498
  expect primes.last() == 999_983
  for index, prime in primes { expect index < max_prime_count(prime) }

  // The bound drops at each power of two.
  for power in 1..20 {
    expect primes.count(prime => prime <= 1 << power) <= max_prime_count(1 << power)
  }
}
