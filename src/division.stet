// Remainders by Barrett's method, which turns a division into multiplications by the divisor and by
// its reciprocal. So it gains from whichever multiplication suits the size. Short divisors get no
// reciprocal, and are left to long division.
//
// With B for the limbs' base, the reciprocal of precision k of a divisor of n limbs is just under
// B^(n + k) / divisor, by at most 5. It has k + 1 limbs.
import ./limbs { Limb, max_limb }
import ./long_division
import ./multiplication { multiply }

const min_barrett_size = 32
const min_newton_precision = 12

// A reciprocal of half the divisor's size takes twice as many steps to use as a whole one, but the
// steps are shorter, and it's much cheaper to find.
pub fn reciprocal_size(divisor_size: Size) -> Size {
  if divisor_size < min_barrett_size { 0 } else { divisor_size / 2 + 4 }
}

// Returns how many limbs of workspace `find_reciprocal` and `reduce` need. A step of `reduce` holds
// products of about 1 and 1.5 times the divisor's size, and needs the workspace of the second.
pub fn work_needed(divisor_size: Int) -> Int { 7 * divisor_size + 32 }

pub fn find_reciprocal(edit reciprocal: [Limb], divisor: [Limb], edit work: [Limb]) {
  require reciprocal.size == reciprocal_size(divisor.size), work.size >= work_needed(divisor.size)

  if not reciprocal.is_empty() { invert(edit reciprocal, divisor, edit work) }
}

// Replaces x by its remainder. The divisor's top limb can't be zero.
pub fn reduce(edit x: [Limb], divisor: [Limb], reciprocal: [Limb], edit work: [Limb]) {
  require reciprocal.size == reciprocal_size(divisor.size), work.size >= work_needed(divisor.size)

  var size = limbs.trimmed(x).size
  while not reciprocal.is_empty() and size > divisor.size {
    excess = min(size - divisor.size, reciprocal.size - 2)
    estimate_size = 2 * excess + 3
    barrett_step(
      edit x[size - divisor.size - excess..size],
      divisor,
      reciprocal[reciprocal.size - excess - 2..],
      edit work[..estimate_size],
      edit work[estimate_size..],
    )

    size -= excess
  }

  long_division.reduce(edit x[..size], divisor)
}

// Replaces x by its remainder. Everything is rounded down, so the quotient is never too high, and
// it's at most 3 too low.
fn barrett_step(
  edit x: [Limb],
  divisor: [Limb],
  reciprocal: [Limb],
  edit estimate: [Limb],
  edit work: [Limb],
) {
  multiply(edit estimate, x[divisor.size - 1..], reciprocal, edit work)
  quotient = estimate[reciprocal.size..]
  size = quotient.size + divisor.size
  multiply(edit work[..size], quotient, divisor, edit work[size..])
  limbs.subtract(edit x, limbs.trimmed(work[..size]))
  _ = long_division.subtract_while_possible(edit x, divisor)
}

// Finds the reciprocal of whatever precision there's room for.
fn invert(edit reciprocal: [Limb], divisor: [Limb], edit work: [Limb]) {
  require reciprocal.size < divisor.size

  precision = reciprocal.size - 1
  top = divisor[divisor.size - precision - 2..]
  if precision < min_newton_precision {
    edit dividend = work[..top.size + precision]
    dividend.fill(max_limb)
    long_division.divide(edit dividend, top, (at, limb) => { reciprocal[at] = limb })
  } else {
    // Newton's method doubles the precision, and one spare limb absorbs the error.
    rough_size = precision / 2 + 2
    added = reciprocal.size - rough_size
    reciprocal[..added].fill(0)
    invert(edit reciprocal[added..], top, edit work)
    size = top.size + rough_size
    newton_step(edit reciprocal, added, top, edit work[..size], edit work[size..])
  }

  // Leaving out the divisor's low limbs can only have made this too high by less than 1.
  limbs.propagate(edit reciprocal, -1)
}

// Takes a rough reciprocal r, in all but the lowest `added` limbs, to r + r * (1 - r * divisor).
fn newton_step(
  edit reciprocal: [Limb],
  added: Size,
  divisor: [Limb],
  edit product: [Limb],
  edit work: [Limb],
) {
  rough_size = reciprocal.size - added
  multiply(edit product, reciprocal[added..], divisor, edit work)

  // The product is just under a power of the base, so flipping its low limbs gives the shortfall.
  // The lowest of those are too small to matter.
  edit shortfall = product[rough_size..divisor.size + 1]
  for edit limb in shortfall { limb = max_limb - limb }
  size = rough_size + shortfall.size
  multiply(edit work[..size], reciprocal[added..], shortfall, edit work[size..])
  limbs.add(edit reciprocal, work[rough_size..size])
}
