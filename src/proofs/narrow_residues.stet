// Why a product modulo p² stays exact. As in integers/rounding, this redoes the steps in integers.
part of narrow_residues

// `high` is a times b, rounded to a float. The remainder is then exact, and within the square. It
// also leaves room to add a digit of Horner's rule, and still be a factor.
pub proof fn times_stays_exact(
  square: Int,
  a: Int,
  b: Int,
  high: Int,
  quotient: Int,
  inverse: Int,
  scale: Int,
) {
  spec remainder = a * b - quotient * square

  require 0 < square <= max_prime * max_prime, a.abs() <= square, b.abs() <= max_factor
  require (high - a * b).abs() * lanes.max_exact <= (a * b).abs()
  require rounding.is_estimate(quotient, high, square, inverse, scale, :fused)

  claim (high - quotient * square).abs() <= lanes.max_exact and remainder.abs() <= square
  claim remainder.abs() + recipe.max_digit <= max_factor

  rounding.product_is_within(a, b, square)
  rounding.estimate_is_close(quotient, high, square, inverse, scale, :fused)
}
