// Remainders by Montgomery's method, which divides from the bottom up. It subtracts the multiple of
// the divisor that clears a number's low limbs, and drops them. That's just two multiplications, so
// it gains from whichever method suits the size.
//
// Each limb that's dropped divides the remainder by the base. So the functions return how many they
// dropped, which is called the shift, and it's for the caller to multiply those back in at the end.
import ./lanes { Row, after_carries, base, rounded_product }
import ./limbs { Limb, trimmed }
import ./multiplication { multiply }
import ./workspace { Workspace }

const block_size = 128

// The value is odd, and has no zeros at its top. Its inverse is modulo a power of the base.
pub data Divisor { value: [Limb], inverse: [Limb] } where inverse.size == inverse_size(value.size)

// A remainder isn't always the least one, and may be negative.
pub fn remainder_size(divisor_size: Size) -> Size { divisor_size + 1 }

// This is enough to reduce a product of two remainders in one step.
pub fn inverse_size(divisor_size: Size) -> Size { divisor_size + 2 }

// Sets `remainder` to x modulo the divisor, and returns the shift. The workspace has to suit the
// inverse, and x may be twice as long as what it suits.
pub fn Divisor.reduce(self, edit remainder: [Limb], x: [Limb], edit work: Workspace) -> Size {
  size = trimmed(x).size
  work.result[..size].copy_from(x[..size])
  @reduce_dividend(edit remainder, size, edit work)
}

// Multiplies `remainder` by another, and returns the shift.
pub fn Divisor.multiply(
  self,
  edit remainder: [Limb],
  factor: [Limb],
  edit work: Workspace,
) -> Size {
  size = work.multiply(remainder, factor)
  @reduce_dividend(edit remainder, size, edit work)
}

pub fn Divisor.square(self, edit remainder: [Limb], edit work: Workspace) -> Size {
  size = work.multiply(remainder, remainder)
  @reduce_dividend(edit remainder, size, edit work)
}

fn Divisor.reduce_dividend(
  self,
  edit remainder: [Limb],
  dividend_size: Size,
  edit work: Workspace,
) -> Size {
  var size = dividend_size, shift = 0
  while size > remainder_size(@value.size) {
    dropped = min(size - @value.size, @inverse.size)
    low_product(
      edit work.quotient[..dropped],
      work.result,
      @inverse,
      edit work.spare,
      edit work.rows,
    )
    edit multiple = work.spare[..dropped + @value.size]
    multiply(edit multiple, work.quotient[..dropped], @value, edit work.rows)
    subtract_and_drop(edit work.result[..size], multiple, dropped)
    size = trimmed(work.result[..size - dropped + 1]).size
    shift += dropped
  }

  limbs.assign(edit remainder, work.result[..size])
  shift
}

// Subtracts y from x, which clears the lowest limbs, and moves the rest down over those. The result
// has one limb more than was left, for the carry.
simd fn subtract_and_drop(edit x: [Limb], y: [Limb], dropped: Size) {
  require 2 <= dropped <= y.size <= x.size

  size = x.size - dropped + 1
  var left = [0.0; block_size + 1], right = [0.0; block_size + 1], carried = [Limb(0); block_size]
  for first in 0..size by block_size {
    limbs.widen(edit left, x, dropped + first - 1)
    limbs.widen(edit right, y, dropped + first - 1)
    for i in 0..block_size {
      (below, loose) = (left[i] - right[i], left[i + 1] - right[i + 1])
      (coming, going) = (rounded_product(below, 1.0 / base), rounded_product(loose, 1.0 / base))
      carried[i] = Limb(after_carries(loose, going, coming))
    }

    count = min(block_size, size - first)
    x[first..first + count].copy_from(carried[..count])
  }
}

// Finds the inverse of an odd number, to as many limbs as there's room for, by Newton's method.
pub fn invert(edit inverse: [Limb], value: [Limb], edit work: Workspace) {
  require inverse.size > 0

  if inverse.size == 1 {
    inverse[0] = invert_limb(value[0])
    return
  }

  // The value times a rough inverse is 1 in its low limbs, so the rest is the error.
  half = inverse.size.ceil_div(2)
  invert(edit inverse[..half], value, edit work)
  edit error = work.quotient[..inverse.size]
  low_product(edit error, value, inverse[..half], edit work.spare, edit work.rows)
  for edit limb in error { limb = -limb }
  low_product(edit inverse[half..], inverse[..half], error[half..], edit work.spare, edit work.rows)
}

// Finds the inverse of one factor from that of a product, which is quicker than Newton's method.
pub fn invert_factor(edit inverse: [Limb], product: Divisor, other: [Limb], edit work: Workspace) {
  require inverse.size <= product.inverse.size

  low_product(edit inverse, product.inverse, other, edit work.spare, edit work.rows)
}

// Sets `out` to the low limbs of a times b.
fn low_product(edit out: [Limb], a: [Limb], b: [Limb], edit room: [Limb], edit rows: [Row]) {
  multiply(edit room[..2 * out.size], a.first_items(out.size), b.first_items(out.size), edit rows)
  out.copy_from(room[..out.size])
}

// Each step doubles the number of bits that are right, and an odd number starts with three.
fn invert_limb(limb: Limb) -> Limb {
  odd = F64(limb).to_int() else panic("a limb isn't a number")
  var inverse = odd
  for _ in 0..3 { inverse = inverse *% (2 -% odd *% inverse) }
  unused_bits = 64 - lanes.limb_bits
  Limb((inverse <<% unused_bits) >> unused_bits)
}
