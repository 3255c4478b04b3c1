// Follows a recipe in integers, for primes of any size.
//
// Wilson's theorem only checks a residue's low digit, and it's the high one that decides a verdict.
// So both are proved here.
import ./congruence { differ_by_a_multiple, is_congruent, substitute }
import ./recipe { History, Recipe, Step, max_primes, outcome }
import ./sieve { Prime }

spec data Whole { value: Int }

// A number modulo p², as two digits in base p. Proofs also keep the whole of it.
type Residue { prime: Prime, low: Int, high: Int, whole: ProofOnly<Whole> }
  claim 0 <= @low < @prime and 0 <= @high < @prime
  claim is_congruent(@high * @prime + @low, @whole.value, @prime * @prime)

spec fn Residue.stands_for(self, number: Int, prime: Int) -> Bool {
  @whole.value == number and @prime == prime
}

// Sets each residue to (p - 1)! modulo p², for the recipe's prime at the same index.
pub fn find(edit residues: [i128], steps: Recipe) {
  require residues.size == steps.primes.size
  claim every i, prime in steps.primes { recipe.is_residue(residues[i], prime, steps.root(prime)) }

  var values = [Residue.new(2, 0); max_primes], sums = [Residue.new(2, 0); max_primes]
  follow(edit values[..residues.size], steps)
  reduce_large(edit sums[..residues.size], steps)
  for i in 0..residues.size { residues[i] = values[i].times(sums[i]).finish() }
}

fn follow(edit values: [Residue], steps: Recipe) {
  require values.size == steps.primes.size
  claim every i, prime in steps.primes { values[i].stands_for(steps.small_part(prime), prime) }

  for i, prime in steps.primes { values[i] = Residue.new(prime, 1) }
  var taken: History = proof_only([])
  steps.each_step(edit taken, step => {
    invariant every i, prime in steps.primes { values[i].stands_for(outcome(taken, i), prime) }

    take_step(edit values, step)
  })
}

fn take_step(edit values: [Residue], step: Step) {
  claim every i, before in old values {
    values[i].stands_for(step.applied(before.whole.value, i), before.prime)
  }

  match step {
    :square => for edit value in values { value = value.times(value) }
    :scale(first, word) => for i in first..values.size { values[i] = values[i].scaled(word, 0) }
  }
}

fn reduce_large(edit sums: [Residue], steps: Recipe) {
  require sums.size == steps.primes.size
  claim every i, prime in steps.primes { sums[i].stands_for(steps.large_part(0), prime) }

  for i, prime in steps.primes { sums[i] = Residue.new(prime, 0) }
  for place in reverse 0..steps.digit_count() {
    invariant every i, prime in steps.primes { sums[i].stands_for(steps.large_part(place), prime) }

    append_digit(edit sums, steps.digit(place))
  }
}

fn append_digit(edit sums: [Residue], digit: Int) {
  claim every i, before in old sums {
    sums[i].stands_for(before.whole.value * recipe.digit_base + digit, before.prime)
  }

  for edit sum in sums { sum = sum.scaled(recipe.digit_base, digit) }
}

fn Residue.new(prime: Prime, low: Int) -> Residue {
  require 0 <= low < prime
  claim result.stands_for(low, prime)

  Residue { prime, low, high: 0, whole: proof_only(Whole { value: low }) }
}

// Multiplies by a word, and adds a number that's no larger in size. Adding p² first keeps each
// dividend from being negative.
inline fn Residue.scaled(self, word: Int, addend: Int) -> Residue {
  claim result.stands_for(@whole.value * word + addend, @prime)

  (carry, low) = divide(i128(@low + @prime) * word + addend, @prime)
  (_, high) = divide(i128(@high + @prime - 1) * word + carry, @prime)
  spec whole = Whole { value: @whole.value * word + addend }
  Residue { prime: @prime, low, high, whole: proof_only(whole) }
}

fn Residue.times(self, other: Residue) -> Residue {
  proved require other.prime == @prime
  claim result.stands_for(@whole.value * other.whole.value, @prime)

  (carry, low) = divide(i128(@low) * other.low, @prime)
  (_, high) = divide(i128(@low) * other.high + i128(@high) * other.low + carry, @prime)
  proof {
    (a, b) = (@high * @prime + @low, other.high * @prime + other.low)
    (product, square) = (high * @prime + low, @prime * @prime)
    substitute(product, a, b, @whole.value, other.whole.value, square)
  }

  spec whole = Whole { value: @whole.value * other.whole.value }
  Residue { prime: @prime, low, high, whole: proof_only(whole) }
}

// Returns (p - 1)! modulo p², if this is 4^n n!.
fn Residue.finish(self) -> i128 {
  claim recipe.is_residue(result, @prime, @whole.value)

  square = @times(self)
  value = i128(square.high) * @prime + square.low
  residue = recipe.residue(@prime, value)
  proof {
    (sign, modulus) = (recipe.sign(@prime), @prime * @prime)
    differ_by_a_multiple(residue, value * sign, modulus, Int(residue != value * sign))
  }

  residue
}

inline fn divide(dividend: i128, divisor: Int) -> (Int, Int) {
  claim result.0 * divisor + result.1 == dividend and 0 <= result.1 < divisor

  (quotient, remainder) = u64(dividend >> 64).div_wide(u64.wrap(dividend), u64(divisor))
  (Int(quotient), Int(remainder))
}
