import big { Integer }

type Factor = Int where 0 <= it <= 400

fn factorial(n: Int) -> Integer {
  var product = Integer.from_int(1)
  for factor in 1..=n { product = product.mul_int(factor) }
  product
}

fn times_small_powers(take product: Integer, table: Sieve, bound: Size, n: Size) -> Integer {
  var powers = blank_powers(bound)
  powers.truncate(list_small_powers(edit powers, table, bound, n))
  expect powers.map(power => -power.exponent).is_sorted()
  for power in powers {
    product = product.mul(Integer.from_int(power.prime).pow(power.exponent))
  }

  product
}

test "the parts make up a factorial, and a span's large primes lead to a later one" (
  start: Factor,
  length: Factor,
  extra: u8,
) {
  end = start + length
  bound = max(2, end.isqrt()) + extra % 32
  table = Sieve.new(2 * end)
  var large = Integer.from_int(1)
  for bit in reverse 0..exponent_bits(bound, start) {
    large = large.mul(large)
    each_prime_with_bit(table, bound, start, bit, prime => { large = large.mul_int(prime) })
  }

  expect times_small_powers(large, table, bound, start) == factorial(start)

  each_large_prime(table, bound, Span { start, end }, prime => { large = large.mul_int(prime) })
  expect times_small_powers(large, table, bound, end) == factorial(end)
}

test "no factor has two large primes" (end: Size) { expect (small_bound(end) + 1).pow(2) > end }
