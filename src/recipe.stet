// The last stretch of the search, where each prime is worked on by itself, modulo its own square.
//
// With n = (p - 1) / 2, Morley's congruence says that (p - 1)! is (-1)^n (4^n n!)² modulo p². So
// the search only needs n!, which has half as many factors.
part proofs/recipe

import ./congruence { is_congruent }
import ./factors { Power }
import ./integers/lanes
import ./integers/limbs { Limb }
import ./sieve { Prime }

pub const max_primes = 1024

// Small factors are packed into words of up to this many bits, for the `scale` steps.
pub const scale_bits = 50

// A digit is two limbs.
pub const digit_base = 1 << (2 * lanes.limb_bits)
pub const max_digit = lanes.max_whole_limb * ((1 << lanes.limb_bits) + 1)

// For some neighboring odd primes, whose positions are from `start` on. 4^start start! is `large`
// times the powers, modulo each of their squares. The primes rise, and the exponents fall.
pub data Recipe { primes: [Prime], start: Size, large: [Limb], powers: [Power] }
  where primes.size <= max_primes,
    every i in 0..primes.size {
      (if i == 0 { start } else { primes[i - 1] / 2 }) <= primes[i] / 2
    },
    every i in 1..powers.size { powers[i].exponent <= powers[i - 1].exponent }

// `scale` multiplies by a word, for each prime from this index on.
pub type Step = square | scale(first: Size, word: Int)

// The steps so far, which only proofs see.
pub type History = ProofOnly<List<Step>>

// Calls `take_step` with the steps that take 1 to 4^n n! for each prime, apart from `large`.
pub inline fn Recipe.each_step(self, edit taken: History, take_step: fn(Step)) {
  proved require taken.is_empty()
  claim every i, prime in @primes { outcome(taken, i) == @small_part(prime) }

  each_step_of_powers(@powers, edit taken, take_step)
  var done = @start
  for index, prime in @primes {
    invariant @start <= done and done == if index == 0 { @start } else { @primes[index - 1] / 2 }
    invariant every i in 0..index { outcome(taken, i) == @small_part(@primes[i]) }
    invariant every i in index..@primes.size {
      outcome(taken, i) == product_of(@powers) * quadrupled(@start, done)
    }

    var word = 1
    for factor in done + 1..prime / 2 + 1 {
      invariant every i in 0..index { outcome(taken, i) == @small_part(@primes[i]) }
      invariant every i in index..@primes.size {
        outcome(taken, i) * word == product_of(@powers) * quadrupled(@start, factor - 1)
      }

      if pack(edit word, 4 * factor) is some(full) {
        give(:scale(index, full), edit taken, take_step)
      }
    }

    give(:scale(index, word), edit taken, take_step)
    done = prime / 2
  }
}

// The powers share their squarings. The first has the highest exponent, and they fall from there.
inline fn each_step_of_powers(powers: [Power], edit taken: History, take_step: fn(Step)) {
  proved require taken.is_empty(), is_falling(powers)
  claim every i in 0..max_primes { outcome(taken, i) == product_of(powers) }

  bit_count = u64(powers[0].exponent).bit_width()
  proof no_bits_are_left(powers, bit_count)
  for bit in reverse 0..bit_count {
    invariant is_shared(taken) and outcome(taken, 0) == high_powers(powers, bit)

    give(:square, edit taken, take_step)
    spec squared = outcome(taken, 0)
    var word = 1
    for at, power in powers {
      invariant is_shared(taken) and word >= 1
      invariant outcome(taken, 0) * word == squared * primes_with_bit(powers[..at], bit)

      if power.exponent >> bit == 0 {
        proof the_rest_lack_the_bit(powers, at, bit)
        break
      }

      factor = 1 + (power.prime - 1) * ((power.exponent >> bit) & 1)
      prove factor == if (power.exponent >> bit) % 2 == 1 { power.prime } else { 1 }
      prove primes_with_bit(powers[..at + 1], bit) == primes_with_bit(powers[..at], bit) * factor
      spec before = outcome(taken, 0) * word
      if pack(edit word, factor) is some(full) { give(:scale(0, full), edit taken, take_step) }
      prove word >= 1
      prove outcome(taken, 0) * word == before * factor
    }

    proof square_and_multiply(powers, bit)
    if word > 1 { give(:scale(0, word), edit taken, take_step) }
  }

  proof all_bits_are_done(powers)
}

inline fn give(step: Step, edit taken: History, take_step: fn(Step)) {
  take_step(step)
  taken = proof_only(taken + [step])
}

pub inline fn Recipe.digit_count(self) -> Size { @large.size.ceil_div(2) }

// Returns a digit of `large`, for Horner's rule.
pub inline fn Recipe.digit(self, place: Size) -> Int {
  claim @large_part(place) == @large_part(place + 1) * digit_base + result
  claim result.abs() <= max_digit

  high = if 2 * place + 1 < @large.size { carried(@large[2 * place + 1]) } else { 0 }
  high * (1 << lanes.limb_bits) + carried(@large[2 * place])
}

inline fn carried(limb: Limb) -> Int {
  whole = F64(limb).to_int() else panic("a limb isn't a number")
  if whole.abs() > lanes.max_whole_limb { panic("a limb isn't carried") }
  whole
}

// Multiplies the word by the factor, or else starts a new one and returns the full one.
inline fn pack(edit word: Int, factor: Int) -> Int? {
  if u64(word).bit_width() + u64(factor).bit_width() > scale_bits {
    return replace(edit word, factor)
  }

  word *= factor
  none
}

// Returns (p - 1)! modulo p², from (4^n n!)², which may be negative but is within p² of zero.
pub inline fn residue(prime: Prime, square: i128) -> i128 {
  signed = if prime % 4 == 1 { square } else { -square }
  if signed < 0 { signed + i128(prime) * prime } else { signed }
}

// The rest says what a recipe and its steps stand for.

// Returns 4^n n! for one of the primes, modulo its square.
pub spec fn Recipe.root(self, prime: Int) -> Int { @small_part(prime) * @large_part(0) }

// This is Morley's congruence, where the root is 4^n n!.
pub spec fn is_residue(residue: Int, prime: Int, root: Int) -> Bool {
  0 <= residue < prime * prime and is_congruent(residue, root * root * sign(prime), prime * prime)
}

// Returns (-1)^n.
pub spec fn sign(prime: Int) -> Int {
  if prime % 4 == 1 { 1 } else { -1 }
}

// Returns the value of `large`, without this many of its lowest digits.
pub spec fn Recipe.large_part(self, place: Size) -> Int { value_from(@large, 2 * place) }

spec fn value_from(number: [Limb], at: Int) -> Int {
  require at >= 0
  decreases number.size - at

  if at >= number.size { return 0 }
  (F64(number[at]).to_int() else 0) + (1 << lanes.limb_bits) * value_from(number, at + 1)
}

// Returns the product of the powers, and of 4 times each factor from `start` on to the prime's own.
pub spec fn Recipe.small_part(self, prime: Int) -> Int {
  product_of(@powers) * quadrupled(@start, prime / 2)
}

spec fn product_of(powers: [Power]) -> Int {
  last = powers.last() else return 1
  product_of(powers[..powers.size - 1]) * last.prime.power(last.exponent)
}

// Returns 4^end end! divided by 4^start start!.
spec fn quadrupled(start: Int, end: Int) -> Int {
  decreases end - start

  if end <= start { 1 } else { quadrupled(start, end - 1) * (4 * end) }
}

// Returns what these steps make of 1, for the prime at this index.
pub spec fn outcome(steps: [Step], index: Int) -> Int {
  last = steps.last() else return 1
  last.applied(outcome(steps[..steps.size - 1], index), index)
}

pub spec fn Step.applied(self, before: Int, index: Int) -> Int {
  match self {
    :square => before * before
    :scale(first, word) => if index >= first { before * word } else { before }
  }
}
