// Remainders by Montgomery's method, which divides from the bottom up. It subtracts the multiple of
// the divisor that clears a number's low limbs, and drops them. That's just two multiplications, so
// it gains from whichever method suits the size.
//
// Each limb that's dropped divides the remainder by the base. So the functions return how many they
// dropped, which is called the shift, and it's for the caller to multiply those back in at the end.
import ./lanes { Row, after_carries, base, rounded_product }
import ./limbs { Limb, trimmed }
import ./multiplication { multiply }

const block_size = 128

// The value is odd, and has no zeros at its top. Its inverse is modulo a power of the base.
pub data Divisor { value: [Limb], inverse: [Limb] } where inverse.size == inverse_size(value.size)

// A remainder isn't always the least one, and may be negative.
pub fn remainder_size(divisor_size: Size) -> Size { divisor_size + 1 }

// This is enough to reduce a product of two remainders in one step.
pub fn inverse_size(divisor_size: Size) -> Size { divisor_size + 2 }

// The workspace for divisors of up to some size.
pub type Scratch {
  pub rows: List<Row>,
  dividend: List<Limb>,
  quotient: List<Limb>,
  product: List<Limb>,
}

pub fn Scratch.new(divisor_size: Size, row_count: Size) -> Scratch {
  require row_count >= rows_needed(divisor_size)

  size = inverse_size(divisor_size)
  Scratch {
    rows: List.filled(row_count, lanes.zeros),
    dividend: List.filled(2 * size, 0.0),
    quotient: List.filled(size, 0.0),
    product: List.filled(2 * size, 0.0),
  }
}

// Returns how many limbs a Scratch has, besides its rows.
pub fn limbs_needed(divisor_size: Size) -> Int { 5 * inverse_size(divisor_size) }

pub fn rows_needed(divisor_size: Size) -> Int {
  multiplication.work_needed(inverse_size(divisor_size))
}

// Sets `remainder` to x modulo the divisor, and returns the shift. x may be twice as long as the
// longest divisor that the scratch is for.
pub fn Divisor.reduce(self, edit remainder: [Limb], x: [Limb], edit scratch: Scratch) -> Size {
  size = trimmed(x).size
  scratch.dividend[..size].copy_from(x[..size])
  @reduce_dividend(edit remainder, size, edit scratch)
}

// Multiplies `remainder` by another, and returns the shift.
pub fn Divisor.multiply(
  self,
  edit remainder: [Limb],
  factor: [Limb],
  edit scratch: Scratch,
) -> Size {
  size = trimmed(remainder).size + trimmed(factor).size
  multiply(edit scratch.dividend[..size], remainder, factor, edit scratch.rows)
  @reduce_dividend(edit remainder, size, edit scratch)
}

pub fn Divisor.square(self, edit remainder: [Limb], edit scratch: Scratch) -> Size {
  size = 2 * trimmed(remainder).size
  multiply(edit scratch.dividend[..size], remainder, remainder, edit scratch.rows)
  @reduce_dividend(edit remainder, size, edit scratch)
}

fn Divisor.reduce_dividend(
  self,
  edit remainder: [Limb],
  dividend_size: Size,
  edit scratch: Scratch,
) -> Size {
  var size = trimmed(scratch.dividend[..dividend_size]).size, shift = 0
  while size > remainder_size(@value.size) {
    dropped = min(size - @value.size, @inverse.size)
    low_product(
      edit scratch.quotient[..dropped],
      scratch.dividend,
      @inverse,
      edit scratch.product,
      edit scratch.rows,
    )
    edit multiple = scratch.product[..dropped + @value.size]
    multiply(edit multiple, scratch.quotient[..dropped], @value, edit scratch.rows)
    subtract_and_drop(edit scratch.dividend[..size], multiple, dropped)
    size = trimmed(scratch.dividend[..size - dropped + 1]).size
    shift += dropped
  }

  limbs.assign(edit remainder, scratch.dividend[..size])
  shift
}

// Subtracts y from x, which clears the lowest limbs, and moves the rest down over those. The result
// has one limb more than was left, for the carry.
simd fn subtract_and_drop(edit x: [Limb], y: [Limb], dropped: Size) {
  require 2 <= dropped <= y.size <= x.size

  size = x.size - dropped + 1
  var left = [0.0; block_size + 1], right = [0.0; block_size + 1], carried = [Limb(0); block_size]
  for first in 0..size by block_size {
    limbs.widen(edit left, x, dropped + first - 1)
    limbs.widen(edit right, y, dropped + first - 1)
    for i in 0..block_size {
      (below, loose) = (left[i] - right[i], left[i + 1] - right[i + 1])
      (coming, going) = (rounded_product(below, 1.0 / base), rounded_product(loose, 1.0 / base))
      carried[i] = Limb(after_carries(loose, going, coming))
    }

    count = min(block_size, size - first)
    x[first..first + count].copy_from(carried[..count])
  }
}

// Finds the inverse of an odd number, to as many limbs as there's room for, by Newton's method.
pub fn invert(edit inverse: [Limb], value: [Limb], edit scratch: Scratch) {
  require inverse.size > 0

  if inverse.size == 1 {
    inverse[0] = invert_limb(value[0])
    return
  }

  // The value times a rough inverse is 1 in its low limbs, so the rest is the error.
  half = inverse.size.ceil_div(2)
  invert(edit inverse[..half], value, edit scratch)
  edit error = scratch.quotient[..inverse.size]
  low_product(edit error, value, inverse[..half], edit scratch.product, edit scratch.rows)
  for edit limb in error { limb = -limb }
  low_product(
    edit inverse[half..],
    inverse[..half],
    error[half..],
    edit scratch.product,
    edit scratch.rows,
  )
}

// Finds the inverse of one factor from that of a product, which is quicker than Newton's method.
pub fn invert_factor(edit inverse: [Limb], product: Divisor, other: [Limb], edit scratch: Scratch) {
  require inverse.size <= product.inverse.size

  low_product(edit inverse, product.inverse, other, edit scratch.product, edit scratch.rows)
}

// Sets `out` to the low limbs of a times b.
fn low_product(edit out: [Limb], a: [Limb], b: [Limb], edit room: [Limb], edit rows: [Row]) {
  multiply(edit room[..2 * out.size], a.first_items(out.size), b.first_items(out.size), edit rows)
  out.copy_from(room[..out.size])
}

// Each step doubles the number of bits that are right, and an odd number starts with three.
fn invert_limb(limb: Limb) -> Limb {
  odd = F64(limb).to_int() else panic("a limb isn't a number")
  var inverse = odd
  for _ in 0..3 { inverse = inverse *% (2 -% odd *% inverse) }
  unused_bits = 64 - lanes.limb_bits
  Limb((inverse <<% unused_bits) >> unused_bits)
}
