// Why the powers can share their squarings.
part of recipe

// Returns the product of the powers, without their exponents' lowest bits.
spec fn high_powers(powers: [Power], dropped: Size) -> Int {
  last = powers.last() else return 1
  high_powers(powers[..powers.size - 1], dropped)
    * last.prime.power(last.exponent >> min(dropped, 63))
}

// Returns the product of the primes whose exponents have this bit set.
spec fn primes_with_bit(powers: [Power], bit: Size) -> Int {
  last = powers.last() else return 1
  factor = if (last.exponent >> min(bit, 63)) % 2 == 1 { last.prime } else { 1 }
  primes_with_bit(powers[..powers.size - 1], bit) * factor
}

spec fn is_shared(steps: [Step]) -> Bool {
  every i in 0..max_primes { outcome(steps, i) == outcome(steps, 0) }
}

spec fn is_falling(powers: [Power]) -> Bool {
  every j in 0..powers.size {
    every i in 0..j { powers[j].exponent <= powers[i].exponent }
  }
}

proof fn no_bits_are_left(powers: [Power], bit: Size) {
  require is_falling(powers), bit < 64, powers.is_empty() or powers[0].exponent >> bit == 0
  claim high_powers(powers, bit) == 1

  if powers.last() is some(last) { no_bits_are_left(powers[..powers.size - 1], bit) }
}

proof fn the_rest_lack_the_bit(powers: [Power], at: Size, bit: Size) {
  require is_falling(powers), at < powers.size, bit < 64, powers[at].exponent >> bit == 0
  claim primes_with_bit(powers[..at], bit) == primes_with_bit(powers, bit)

  if at < powers.size - 1 { the_rest_lack_the_bit(powers[..powers.size - 1], at, bit) }
}

proof fn square_and_multiply(powers: [Power], bit: Size) {
  require bit < 63
  claim high_powers(powers, bit)
    == high_powers(powers, bit + 1) * high_powers(powers, bit + 1) * primes_with_bit(powers, bit)

  if powers.last() is some(last) {
    square_and_multiply(powers[..powers.size - 1], bit)
    (whole, half) = (last.exponent >> bit, last.exponent >> (bit + 1))
    power_of_sum(last.prime, half, half)
    prove last.prime.power(whole)
      == last.prime.power(half) * last.prime.power(half)
        * if whole % 2 == 1 { last.prime } else { 1 }
  }
}

proof fn all_bits_are_done(powers: [Power]) { claim high_powers(powers, 0) == product_of(powers) }
