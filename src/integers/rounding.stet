// Why the floats stay exact.
//
// A sum or a product of whole floats is exact if it's within 2^53 of zero. The prover doesn't know
// that, so these lemmas aren't about the code. They redo its steps in integers, with its constants,
// and allow each rounding its worst error. Tests check that the floats do take those steps.
import ./lane_schoolbook
import ./lane_toom
import ./lanes { limb_bits, max_exact, max_divisor, max_whole_limb }
import ./processor { Fusing }
import ./schoolbook

const base = 1 << limb_bits

// A carried limb is exact in the shorter float, and a column of their products in the longer.
claim max_whole_limb <= 1 << 24
claim schoolbook.max_size * max_whole_limb * max_whole_limb <= max_exact
claim lane_schoolbook.max_size * max_whole_limb * max_whole_limb <= max_exact

// True if `rounded` is a whole number that's nearest to the fraction.
pub spec fn is_nearest(rounded: Int, top: Int, bottom: Int) -> Bool {
  2 * (rounded * bottom - top).abs() <= bottom
}

// `carry_from` adds the limb below over the base, which is off by at most 1, and then rounds.
spec fn is_carry(carry: Int, loose: Int, below: Int) -> Bool {
  2 * (carry * base * base - (loose * base + below)).abs() <= base * base + 2 * base
}

// `after_carries` leaves a carried limb, however loose that one and the two below it were.
pub proof fn one_round_of_carries_is_enough(loose: [Int; 3], going: Int, coming: Int) {
  require every limb in loose { limb.abs() <= max_exact }
  require is_carry(going, loose[2], loose[1]), is_carry(coming, loose[1], loose[0])
  claim (loose[2] - going * base).abs() <= max_exact
  claim (loose[2] - going * base + coming).abs() <= max_whole_limb
}

// Returns how many parts in 2^53 an estimate can be off by. 1.0 / divisor is rounded, and so is its
// product with the dividend if that isn't fused.
pub spec fn roundings(fusing: Fusing) -> Int {
  if fusing is :fused { 1 } else { 2 }
}

// True if `quotient` is what `rounded_product` makes of the dividend and 1.0 / divisor. With the
// errors of those roundings, that's the fraction inverse / scale.
pub spec fn is_estimate(
  quotient: Int,
  dividend: Int,
  divisor: Int,
  inverse: Int,
  scale: Int,
  fusing: Fusing,
) -> Bool {
  scale > 0
    and (inverse * divisor - scale).abs() * max_exact <= roundings(fusing) * scale
    and is_nearest(quotient, dividend * inverse, scale)
}

// Such a quotient leaves at most half the divisor, plus that many parts in 2^53 of the dividend.
pub proof fn estimate_is_close(
  quotient: Int,
  dividend: Int,
  divisor: Int,
  inverse: Int,
  scale: Int,
  fusing: Fusing,
) {
  require divisor != 0, is_estimate(quotient, dividend, divisor, inverse, scale, fusing)
  claim 2 * max_exact * (dividend - quotient * divisor).abs()
    <= max_exact * divisor.abs() + 2 * roundings(fusing) * dividend.abs()

  // What's left, times the scale, is -(slip * divisor) - error * dividend.
  (slip, error) = (quotient * scale - dividend * inverse, inverse * divisor - scale)
  product_is_within(2 * slip, divisor, scale)
  product_is_within(max_exact * error, dividend, roundings(fusing) * scale)
}

pub proof fn product_is_within(a: Int, b: Int, bound: Int) {
  require a.abs() <= bound
  claim (a * b).abs() <= bound * b.abs()
}

// `divide_on` keeps its remainder small enough for the next dividend to be exact. The limbs that it
// divides are sums of two from a product, or quotients of those.
pub proof fn short_division_stays_exact(
  remainder: Int,
  loose: Int,
  divisor: Int,
  quotient: Int,
  inverse: Int,
  scale: Int,
  fusing: Fusing,
) {
  spec dividend = remainder * base + loose

  require 0 < divisor.abs() <= max_divisor, loose.abs() <= 2 * lane_toom.max_loose_limb
  require 2 * remainder.abs() <= max_divisor + 2 * roundings(fusing)
  require is_estimate(quotient, dividend, divisor, inverse, scale, fusing)

  claim dividend.abs() <= max_exact and (quotient * divisor).abs() <= max_exact
  claim 2 * (dividend - quotient * divisor).abs() <= divisor.abs() + 2 * roundings(fusing)

  estimate_is_close(quotient, dividend, divisor, inverse, scale, fusing)
}
