import big { Integer }
import ./integers/samples { Pattern, number, value_of }
import ./narrow_residues
import ./sieve { Sieve }
import ./slow
import ./wide_residues

// Follows the recipe in integers, and in floats too if they can hold the squares.
fn residues_of(steps: Recipe) -> List<i128> {
  var wide = List<i128>.filled(steps.primes.size, -1), narrow = copy wide
  wide_residues.find(edit wide, steps)
  if steps.primes.all(prime => prime <= narrow_residues.max_prime) {
    narrow_residues.find(edit narrow, steps)
    expect narrow == wide
  }

  wide
}

test "starting from nothing gives the slow factorials' residues" {
  primes = slow.primes_up_to(each(3, 23, 29, 8167))[1..]
  steps = Recipe { primes, start: 0, large: [1.0], powers: [Power { prime: 2, exponent: 0 }] }
  expect residues_of(steps) == primes.map(prime => slow.residue(prime))
}

test "starting from a factorial's powers gives the slow factorials' residues" {
  var powers = factors.blank_powers(500)
  powers.truncate(factors.list_small_powers(edit powers, Sieve.new(500), 500, 500))
  powers[0].exponent += 2 * 500
  primes = slow.primes_up_to(1500).filter(prime => prime > 1000)
  expect residues_of(Recipe { primes, start: 500, large: [1.0], powers })
    == primes.map(prime => slow.residue(prime))
}

fn modulo(x: Integer, modulus: Integer) -> Integer {
  (x.div_rem_floor(modulus) else panic("the modulus is zero")).remainder
}

// A recipe works just as well on any odd numbers, from any start, so this reaches every width.
test "squares and factors of every size, on both sides of what floats can hold" {
  last = each(101, (1 << 24) + 51, (1 << 25) - 1, (1 << 25) + 51, (1 << 32) + 51, (1 << 56) - 1)
  numbers: List<Prime> = List.filled_by(10, i => last - 10 * (9 - i))
  start = numbers[0] / 2 - 3
  large = number(each(1, 6, 41), each(Pattern.all))
  powers = [Power { prime: 2, exponent: 1001 }, Power { prime: 536_870_909, exponent: 77 }]
  for i, residue in residues_of(Recipe { primes: numbers, start, large, powers }) {
    var value = value_of(large).shl(1001).mul(Integer.from_int(powers[1].prime).pow(77))
    for factor in start + 1..=numbers[i] / 2 { value = value.mul_int(4 * factor) }
    signed = value.mul(value).mul_int(if numbers[i] / 2 % 2 == 0 { 1 } else { -1 })
    expect Integer.from_i128(residue) == modulo(signed, Integer.from_int(numbers[i]).pow(2))
  }
}
