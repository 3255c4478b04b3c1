// A leaf of the remainder tree has a few hundred primes. Below that size, it's quicker to work
// modulo each square by itself than to go on halving.
import ./factors { Power }
import ./findings { Findings }
import ./integers/limbs { Limb, trimmed }
import ./integers/processor { Fusing }
import ./narrow_residues
import ./recipe { Recipe, max_primes }
import ./sieve { Prime, Sieve, Span }
import ./wide_residues

// The number that this stands for is the value times 2 to the power of `shift`.
pub data Remainder { value: [Limb], shift: Size }

// Adds each prime in the span to the findings, with its residue. `large` is the product of the
// primes above `bound` in the factorial of `start`, modulo the squares. That's the span's start, or
// an earlier position.
pub fn finish(
  table: Sieve,
  bound: Size,
  span: Span,
  start: Size,
  large: Remainder,
  fusing: Fusing,
  edit powers: [Power],
  edit found: Findings,
) {
  proved require found.span.end == span.start
  claim found.extends(old found, span)

  var primes: [Prime; max_primes] = [2; max_primes], count = 0
  for prime in table.primes(span) {
    invariant primes[..count].map(each => Int(each)) + _rest.remaining() == span.primes()

    primes[count] = prime
    count += 1
  }

  // The shift and the recipe's 4^start are both powers of 2.
  power_count = factors.list_small_powers(edit powers, table, bound, start)
  powers[0].exponent += large.shift + 2 * start

  steps = Recipe {
    primes: primes[..count],
    start,
    large: trimmed(large.value),
    powers: powers[..power_count],
  }

  var residues = [i128(0); max_primes]
  if fusing is :fused and 2 * span.end <= narrow_residues.max_prime {
    proof sieve.primes_rise(span.start, span.end)
    narrow_residues.find(edit residues[..count], steps)
  } else {
    wide_residues.find(edit residues[..count], steps)
  }

  found.add(span, primes[..count], residues[..count])
}
