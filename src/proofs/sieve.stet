// Facts about lists of primes, and why crossing out leaves just the primes.
part of sieve

pub proof fn primes_join(start: Int, middle: Int, end: Int) {
  require start <= middle <= end
  claim primes_at(start, end) == primes_at(start, middle) + primes_at(middle, end)
  decreases end - middle

  if middle < end { primes_join(start, middle, end - 1) }
}

proof fn no_primes(start: Int, end: Int) {
  require every at in start..end { not is_prime(2 * at + 1) }
  claim primes_at(start, end).is_empty()
  decreases end - start

  if start < end { no_primes(start, end - 1) }
}

pub proof fn place_of_prime(start: Int, end: Int, index: Int) {
  require 0 <= start, 0 <= index < primes_at(start, end).size

  spec prime = primes_at(start, end)[index]
  claim is_prime(prime) and prime % 2 == 1 and start <= prime / 2 < end
  claim primes_at(start, prime / 2).size == index

  decreases end - start

  if index < primes_at(start, end - 1).size { place_of_prime(start, end - 1, index) }
}

// True if the prime's run of odd multiples, which starts at its square, lands on this position.
spec fn crosses(prime: Int, position: Int) -> Bool {
  opaque
  prime > 0 and position >= prime * prime / 2 and (position - prime * prime / 2) % prime == 0
}

spec fn is_crossed(position: Int, primes: [Int]) -> Bool {
  first = primes.first() else return false
  crosses(first, position) or is_crossed(position, primes[1..])
}

spec fn is_sieved(word: u64, before: u64, start: Int, primes: [Int]) -> Bool {
  every k in 0..64 {
    has_bit(word, k) == (has_bit(before, k) and not is_crossed(start + k, primes))
  }
}

proof fn next_crossing(prime: Int, position: Int) {
  require crosses(prime, position)
  claim crosses(prime, position + prime)
  claim every at in position + 1..position + prime { not crosses(prime, at) }
}

proof fn crossing_is_dividing(prime: Int, position: Int) {
  require prime > 0, prime % 2 == 1, position >= 0

  spec number = 2 * position + 1
  claim crosses(prime, position) == (prime * prime <= number and number % prime == 0)

  half = prime / 2
  distance = position - prime * prime / 2
  if distance >= 0 and distance % prime == 0 {
    division_is_unique(number, prime, prime + 2 * (distance / prime), 0)
  }

  if distance >= 0 and number % prime == 0 {
    other = number / prime
    prove distance == (other / 2 - half) * prime
  }
}

// Returns the least divisor of the number from this one on.
spec fn least_divisor(number: Int, from: Int) -> Int {
  require 2 <= from <= number
  claim from <= result <= number and number % result == 0
  claim every divisor in from..result { number % divisor != 0 }
  decreases number - from

  if from == number or number % from == 0 { from } else { least_divisor(number, from + 1) }
}

proof fn composite_has_a_small_prime(number: Int) {
  require number >= 3, number % 2 == 1, not is_prime(number)

  spec least = least_divisor(number, 2)
  claim is_prime(least) and least % 2 == 1 and least * least <= number

  // The other factor divides the number too, so it's no smaller.
  other = number / least
  division_is_unique(number, other, least, 0)
}

proof fn crossed_by_any(position: Int, primes: [Int]) {
  claim is_crossed(position, primes) == any prime in primes { crosses(prime, position) }

  if primes.size > 0 { crossed_by_any(position, primes[1..]) }
}

// The list has just the odd primes between those positions.
pub proof fn members_are_the_primes(start: Int, end: Int, number: Int) {
  require start >= 0
  claim primes_at(start, end).has(number)
    == (is_prime(number) and number % 2 == 1 and start <= number / 2 < end)
  decreases end - start

  if start < end { members_are_the_primes(start, end - 1, number) }
}

proof fn composites_are_crossed(position: Int, root: Int) {
  spec number = 2 * position + 1
  spec small = primes_at(0, (root + 1) / 2)

  require position >= 0, root >= 0, number < (root + 1) * (root + 1)

  claim is_prime(number) == (position > 0 and not is_crossed(position, small))

  crossed_by_any(position, small)
  if is_prime(number) {
    prove every prime in small { not crosses(prime, position) } by {
      members_are_the_primes(0, (root + 1) / 2, prime)
      crossing_is_dividing(prime, position)
    }
  }

  if position > 0 and not is_prime(number) {
    composite_has_a_small_prime(number)
    least = least_divisor(number, 2)
    prove least <= root
    members_are_the_primes(0, (root + 1) / 2, least)
  }
}

// This checks the definition itself.
pub proof fn first_primes() {
  claim every number in 0..10 { is_prime(number) == (number is 2 | 3 | 5 | 7) }
}

// No prime is in the list twice.
pub proof fn primes_rise(start: Int, end: Int) {
  spec primes = primes_at(start, end)
  claim every prime in primes { 2 * start < prime < 2 * end }
  claim every i in 1..primes.size { primes[i - 1] < primes[i] }

  decreases end - start

  if start < end { primes_rise(start, end - 1) }
}
