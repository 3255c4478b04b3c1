// The last stretch of the search, where each prime is worked on by itself, modulo its own square.
//
// With n = (p - 1) / 2, Morley's congruence says that (p - 1)! is (-1)^n (4^n n!)² modulo p². So
// the search only needs n!, which has half as many factors.
import ./factors { Power }
import ./integers/lanes
import ./integers/limbs { Limb }
import ./sieve { Prime }

pub const max_primes = 1024

// Small factors are packed into words of up to this many bits.
pub const word_bits = 50

// A digit is two limbs.
pub const digit_base = 1 << (2 * lanes.limb_bits)

// For some neighboring odd primes, whose positions are from `start` on. 4^start start! is `large`
// times the powers, modulo each of their squares.
pub data Recipe { primes: [Prime], start: Size, large: [Limb], powers: [Power] }
  where primes.size <= max_primes

// `scale` multiplies by a word, for each prime from this index on.
pub type Step = square | scale(first: Size, word: Int)

// Calls `take_step` with the steps that take 1 to 4^n n! for each prime, apart from `large`.
pub inline fn Recipe.each_step(self, take_step: fn(Step)) {
  // The powers share their squarings. The first has the highest exponent, and they fall from there.
  for bit in reverse 0..u64(@powers[0].exponent).bit_width() {
    take_step(:square)
    var word = 1
    for power in @powers {
      if power.exponent >> bit == 0 { break }
      factor = 1 + (power.prime - 1) * ((power.exponent >> bit) & 1)
      pack(edit word, factor, full => take_step(:scale(0, full)))
    }

    if word > 1 { take_step(:scale(0, word)) }
  }

  var done = @start
  for index, prime in @primes {
    var word = 1
    for factor in done + 1..=prime / 2 {
      pack(edit word, 4 * factor, full => take_step(:scale(index, full)))
    }

    take_step(:scale(index, word))
    done = prime / 2
  }
}

// Calls `use` with the digits of `large` from the top down, for Horner's rule.
pub inline fn Recipe.each_digit(self, use: fn(F64)) {
  if @large.size % 2 == 1 { use(F64(@large[@large.size - 1])) }
  for at in reverse 0..@large.size / 2 {
    use(F64(@large[2 * at + 1]) * lanes.base + F64(@large[2 * at]))
  }
}

inline fn pack(edit word: Int, factor: Int, use: fn(Int)) {
  if u64(word).bit_width() + u64(factor).bit_width() <= word_bits {
    word *= factor
  } else {
    use(word)
    word = factor
  }
}

// Returns (p - 1)! modulo p², from (4^n n!)², which may be negative but is within p² of zero.
pub inline fn residue(prime: Prime, square: i128) -> i128 {
  signed = if prime % 4 == 1 { square } else { -square }
  if signed < 0 { signed + i128(prime) * prime } else { signed }
}
