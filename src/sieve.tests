import sim
import ./slow

fn primes_up_to(limit: Limit) -> List<Prime> {
  var primes: List<Prime> = if limit >= 2 { [2] } else { [] }
  table = Sieve.new(limit)
  primes.extend(table.primes(table.span).list())
  primes
}

test "each small limit gives the primes that trial division does" {
  var expected = List<Prime>()
  for limit in 0..=1000 {
    if slow.is_prime(limit) { expected.push(limit) }
    expect primes_up_to(limit) == expected
  }
}

test "there are 78,498 primes up to a million, and the bound holds all the way there" {
  primes = primes_up_to(1_000_000)
  expect primes.size == 78_498
  expect primes.last() == 999_983
  for index, prime in primes { expect index < max_prime_count(prime) }

  // The bound drops at each power of two.
  for power in 1..20 {
    expect primes.count(prime => prime <= 1 << power) <= max_prime_count(1 << power)
  }
}

type Position = Int where 0 <= it <= 300

test "any span has the primes that trial division finds" (start: Position, end: Position) {
  table = Sieve.new(600)
  var expected = List<Prime>()
  for position in start..end {
    if slow.is_prime(2 * position + 1) { expected.push(2 * position + 1) }
  }

  span = between(2 * start, 2 * end)
  expect table.primes(span).list() == expected
  expect table.count(span) == expected.size
  for count, prime in expected { expect table.skip(span, count) == prime / 2 }
  expect table.skip(span, expected.size) == end
  expect table.skip(Span { start, end: 300 }, 108) == 300
}

expect between(7, 11) == Span { start: 4, end: 6 } and between(8, 12) == between(7, 11)

test "the bound holds for the published counts of primes, up to 10^16" {
  counts = [
    664_579, 5_761_455, 50_847_534, 455_052_511, 4_118_054_813, 37_607_912_018, 346_065_536_839,
    3_204_941_750_802, 29_844_570_422_669, 279_238_341_033_925,
  ]

  for i, count in counts { expect count <= max_prime_count(Int(10).pow(7 + i)) }
}

// A list has room for at least four words, which rounds up to three of the nested sieves: 6,561
// needs those for 81, 9 and 3. The plan's bookkeeping covers that.
test "a sieve allocates no more than it says, apart from what the allocator rounds up" {
  limit = each(0, 8, 9, 81, 6561, 16_383, 16_384, 1_000_000, 10_000_000)
  expect sim.bytes_allocated(() => { _ = Sieve.new(limit) }) <= table_bytes(limit) + 3 * 24
}
