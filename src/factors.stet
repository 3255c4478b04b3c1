// The factors of a factorial, in two parts.
//
// The small primes make up more than half of its bits, but there are few of them, so it's quicker
// to raise each to its power modulo p² at the very end. Only the large primes go through the trees.
// "Large" is above a bound that's at least the square root of every factor, so no factor has two.
import ./integers/product { Term }
import ./sieve { Prime, Sieve, Span }

pub data Power { prime: Prime, exponent: Size }

// Returns the largest number that counts as small, for factors up to `end`.
pub fn small_bound(end: Size) -> Size { max(2, 2 * end.isqrt()) }

// Calls `use` with the large prime, if there is one, of each factor that's above the span's start
// and no higher than its end. Those take one factorial to the other.
pub inline fn each_large_prime(table: Sieve, bound: Size, span: Span, use: fn(Term)) {
  for multiple in 1..=span.end / (bound + 1) {
    cofactors = sieve.between(max(span.start / multiple, bound), span.end / multiple)
    for prime in table.primes(cofactors) { use(prime) }
  }
}

// Returns how many bits there are in the highest power of a large prime in n!.
pub fn exponent_bits(bound: Size, n: Size) -> Size { u64(n / (bound + 1)).bit_width() }

// Calls `use` with each large prime whose exponent in n! has this bit set.
pub inline fn each_prime_with_bit(table: Sieve, bound: Size, n: Size, bit: Size, use: fn(Term)) {
  for exponent in 1..=n / (bound + 1) {
    if (exponent >> bit) & 1 == 0 { continue }
    span = sieve.between(max(n / (exponent + 1), bound), n / exponent)
    for prime in table.primes(span) { use(prime) }
  }
}

// Lists the small primes' powers in n!, from 2 up, so the exponents never rise. Returns how many
// there are.
pub fn list_small_powers(edit powers: [Power], table: Sieve, bound: Size, n: Size) -> Size {
  powers[0] = power_in_factorial(2, n)
  var count = 1
  for prime in table.primes(sieve.between(0, min(bound, n))) {
    powers[count] = power_in_factorial(prime, n)
    count += 1
  }

  count
}

pub fn blank_powers(count: Size) -> List<Power> {
  List.filled(count, Power { prime: 2, exponent: 0 })
}

// This is Legendre's formula.
fn power_in_factorial(prime: Prime, n: Size) -> Power {
  var exponent = 0, multiples = n
  while multiples >= prime {
    multiples /= prime
    exponent += multiples
  }

  Power { prime, exponent }
}
