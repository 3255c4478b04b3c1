// Follows a recipe in integers, for primes of any size.
import ./recipe { Recipe, max_primes }

// A number modulo p², as two digits in base p.
data Residue { prime: Int, low: Int, high: Int }

// Sets each residue to (p - 1)! modulo p², for the recipe's prime at the same index.
pub fn find(edit residues: [i128], steps: Recipe) {
  require residues.size == steps.primes.size

  var table = [Residue { prime: 1, low: 0, high: 0 }; 2 * max_primes]
  for i, prime in steps.primes {
    table[i] = Residue { prime, low: 1, high: 0 }
    table[max_primes + i] = Residue { prime, low: 0, high: 0 }
  }

  follow(edit table[..max_primes][..residues.size], steps)
  reduce_large(edit table[max_primes..][..residues.size], steps)
  for i, prime in steps.primes {
    value = table[i].times(table[max_primes + i])
    square = value.times(value)
    residues[i] = recipe.residue(prime, i128(square.high) * prime + square.low)
  }
}

fn follow(edit values: [Residue], steps: Recipe) {
  steps.each_step(step => match step {
    :square => for edit value in values { value = value.times(value) }
    :scale(first, word) => for edit value in values[first..] { value = value.scaled(word, 0) }
  })
}

fn reduce_large(edit sums: [Residue], steps: Recipe) {
  steps.each_digit(digit => {
    addend = digit.to_int() else panic("a limb isn't a number")
    for edit sum in sums { sum = sum.scaled(recipe.digit_base, addend) }
  })
}

// Multiplies by a word, and adds a number that's no larger in size. Adding p² first keeps each
// dividend from being negative.
inline fn Residue.scaled(self, word: Int, addend: Int) -> Residue {
  (carry, low) = divide(i128(@low + @prime) * word + addend, @prime)
  (_, high) = divide(i128(@high + @prime - 1) * word + carry, @prime)
  Residue { prime: @prime, low, high }
}

fn Residue.times(self, other: Residue) -> Residue {
  partial = @scaled(other.low, 0)
  (_, high) = divide(i128(@low) * other.high + partial.high, @prime)
  Residue { ..partial, high }
}

inline fn divide(dividend: i128, divisor: Int) -> (Int, Int) {
  (quotient, remainder) = u64(dividend >> 64).div_wide(u64.wrap(dividend), u64(divisor))
  (Int(quotient), Int(remainder))
}
