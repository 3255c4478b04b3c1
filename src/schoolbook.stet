// Schoolbook multiplication, a column of the product at a time.
import ./limbs { Limb, limb_bits, low_limb, max_limb }

// The longest operand. A column's sums in `multiply_in_vectors` only fit in 64 bits up to 126.
pub const max_size = 120

// With an operand that's shorter than this, setting up the vectors costs more than they save.
const min_vector_size = 8

const lanes = 16
const half_bits = limb_bits / 2
const max_half = (1 << half_bits) - 1

pub fn multiply(edit product: [Limb], long: [Limb], short: [Limb]) {
  require 1 <= short.size <= long.size <= max_size, product.size == long.size + short.size

  if short.size < min_vector_size {
    multiply_in_scalars(edit product, long, short)
  } else {
    multiply_in_vectors(edit product, long, short)
  }
}

fn multiply_in_scalars(edit product: [Limb], a: [Limb], b: [Limb]) {
  require product.size == a.size + b.size

  var sum: i128 = 0
  for column in 0..product.size {
    for j in max(0, column + 1 - a.size)..min(b.size, column + 1) {
      sum += i128(a[column - j]) * b[j]
    }

    product[column] = low_limb(sum)
    sum = sum >> limb_bits
  }
}

// Vector units only multiply 32 bits by 32, so each limb is cut into halves. Three products are
// enough for a pair of limbs: of the low halves, of the high halves, and of the halves' sums.
//
// The wrapping operators keep overflow tests out of the vector loops. Only `boths` really wraps,
// and that cancels out in `cross`.
simd fn multiply_in_vectors(edit product: [Limb], a: [Limb], b: [Limb]) {
  require a.size <= max_size, b.size <= max_size, product.size == a.size + b.size

  // These have zeros on either side of a's limbs, for the lanes that hang over its ends.
  var a_low = [u32(0); max_size + 2 * lanes], a_high = copy a_low, a_both = copy a_low
  for i in 0..a.size {
    (a_low[lanes + i], a_high[lanes + i], a_both[lanes + i]) = halves(a[i])
  }

  var carry: u64 = 0
  for first in 0..product.size by lanes {
    var lows = [u64(0); lanes], highs = [u64(0); lanes], boths = [u64(0); lanes]
    for j in max(0, first + 1 - a.size)..min(b.size, first + lanes) {
      (low, high, both) = halves(b[j])
      at = lanes + first - j
      for k in 0..lanes {
        lows[k] = lows[k] +% u64(a_low[at + k]) * u64(low)
        highs[k] = highs[k] +% u64(a_high[at + k]) * u64(high)
        boths[k] = boths[k] +% u64(a_both[at + k]) * u64(both)
      }
    }

    // The cross terms straddle a column and the next one.
    var here = [u64(0); lanes], next = [u64(0); lanes]
    for k in 0..lanes {
      cross = boths[k] -% lows[k] -% highs[k]
      here[k] = lows[k] +% ((cross & max_half) << half_bits)
      next[k] = highs[k] +% (cross >> half_bits)
    }

    for k in 0..min(lanes, product.size - first) {
      sum = here[k] + carry
      product[first + k] = Int(sum & max_limb)
      carry = (sum >> limb_bits) + next[k]
    }
  }
}

// Returns a limb's low half, its high half and their sum.
inline fn halves(limb: Limb) -> (u32, u32, u32) {
  low = u32(limb & max_half)
  high = u32(limb >> half_bits)
  (low, high, low + high)
}
