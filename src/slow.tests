// The spec's own words, with nothing of the program's.
import ./sieve { Prime }

// Multiplies out (p - 1)! one factor at a time, modulo p².
pub fn residue(prime: Int) -> i128 {
  var product: i128 = 1
  for factor in 1..prime { product = product * factor % (i128(prime) * prime) }
  product
}

// Returns each prime from `from` to `limit` with its residue.
pub fn residues(from: Int, limit: Int) -> List<(Prime, i128)> {
  primes_up_to(limit).filter(prime => prime >= from).map(prime => (prime, residue(prime)))
}

// Lists the primes by trial division.
pub fn primes_up_to(limit: Int) -> List<Prime> {
  var primes = List<Prime>()
  for number in 2..=limit {
    if is_prime(number) { primes.push(number) }
  }

  primes
}

pub fn is_prime(number: Int) -> Bool {
  if number < 2 { return false }
  for divisor in 2..=number.isqrt() {
    if number % divisor == 0 { return false }
  }

  true
}
