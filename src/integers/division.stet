// Remainders by Montgomery's method, which divides from the bottom up. It subtracts the multiple of
// the divisor that clears a number's low limbs, and drops them. That's just two multiplications, so
// it gains from whichever method suits the size.
//
// That divides the remainder by a power of 2. So the functions return its exponent, which is called
// the shift, and it's for the caller to multiply that back in at the end.
import ./lanes { Row, base, rounded_product }
import ./limbs { Limb, scaled, trimmed }
import ./multiplication { multiply }
import ./processor { Fusing }
import ./workspace { Workspace }
import ./wrapping

// The value is odd, and has no zeros at its top. Its inverse is modulo a power of the base.
pub data Divisor { value: [Limb], inverse: [Limb] } where inverse.size == inverse_size(value.size)

// A remainder isn't always the least one, and may be negative.
pub fn remainder_size(divisor_size: Size) -> Size { divisor_size + 1 }

// This is enough to reduce a product of two remainders in one step.
pub fn inverse_size(divisor_size: Size) -> Size { divisor_size + 2 }

// Sets `remainder` to x modulo the divisor, and returns the shift. The workspace has to suit the
// inverse, and x may be twice as long as what it suits.
pub fn Divisor.reduce(self, edit remainder: [Limb], x: [Limb], edit work: Workspace) -> Size {
  size = trimmed(x).size
  work.result[..size].copy_from(x[..size])
  @reduce_result(edit remainder, size, edit work)
}

// Multiplies `remainder` by another, and returns the shift.
pub fn Divisor.multiply(
  self,
  edit remainder: [Limb],
  factor: [Limb],
  edit work: Workspace,
) -> Size {
  size = work.multiply(remainder, factor)
  @reduce_result(edit remainder, size, edit work)
}

pub fn Divisor.square(self, edit remainder: [Limb], edit work: Workspace) -> Size {
  size = work.multiply(remainder, remainder)
  @reduce_result(edit remainder, size, edit work)
}

// Reduces the number at the start of the workspace's result.
fn Divisor.reduce_result(
  self,
  edit remainder: [Limb],
  result_size: Size,
  edit work: Workspace,
) -> Size {
  require work.suits(@inverse.size), result_size <= work.result.size
  require remainder.size >= remainder_size(@value.size)
  claim never panics except ["deep recursion"]

  var size = result_size, shift = 0
  while size > remainder_size(@value.size) {
    invariant 0 <= size <= result_size and 0 <= shift <= 2 * lanes.limb_bits * (result_size - size)

    dropped = @droppable(size)
    proof multiplication.rows_grow(dropped, work.quotient.size)
    edit quotient = work.quotient[..dropped]
    low_product(edit quotient, work.result, @inverse, edit work.spare, edit work.rows, work.fusing)

    halvings = @halvings_for(dropped)
    if halvings == 0 {
      @subtract_whole(size, dropped, edit work)
    } else {
      @subtract_wrapped(size, dropped, halvings, edit work)
    }

    size = trimmed(work.spare[..size_left(size, dropped)]).size
    work.result[..size].copy_from(work.spare[..size])
    shift += dropped * lanes.limb_bits - halvings
  }

  limbs.assign(edit remainder, work.result[..size])
  shift
}

// One step can clear as many limbs as the inverse has, but it leaves at least the divisor's size.
inline fn Divisor.droppable(self, size: Size) -> Int { min(size - @value.size, @inverse.size) }

// What's left of a number gets one more limb, for the carry.
inline fn size_left(size: Size, dropped: Size) -> Int { size - dropped + 1 }

// Returns 0 if the multiple is better worked out whole. A wrapped one is as long as the divisor,
// however short the quotient is, so it only pays for a long quotient.
fn Divisor.halvings_for(self, quotient_size: Size) -> Size {
  if 2 * quotient_size < @value.size { 0 } else { wrapping.halvings_for(@inverse.size) }
}

// Takes the workspace's quotient times the divisor from its result, which has `size` limbs. That
// clears `dropped` of them, and the others are left at the start of `spare`.
fn Divisor.subtract_whole(self, size: Size, dropped: Size, edit work: Workspace) {
  proved require work.suits(@inverse.size), size <= work.result.size
  proved require 0 < dropped and dropped == @droppable(size)
  claim never panics except ["deep recursion"]

  left = size_left(size, dropped)
  edit room = work.spare[..left + dropped + @value.size]
  proof multiplication.rows_grow(max(dropped, @value.size), work.quotient.size)
  multiply(edit room[left..], work.quotient[..dropped], @value, edit work.rows, work.fusing)
  subtract_high_limbs(edit room[..left], work.result[..size], room[left..], dropped)
}

// Sets `out` to x minus the multiple, without the low limbs that that clears.
fn subtract_high_limbs(edit out: [Limb], x: [Limb], multiple: [Limb], dropped: Size) {
  carry = rounded_product(F64(x[dropped - 1]) - F64(multiple[dropped - 1]), 1.0 / base, :unfused)
  _ = limbs.add(edit out, scaled(x[dropped..], 1.0), scaled(multiple[dropped..], -1.0), carry)
}

// Does what `subtract_whole` does, but leaves the difference doubled for each halving. Wrapping is
// much less work, and loses nothing, since the multiple's low limbs are known to be the result's.
fn Divisor.subtract_wrapped(self, size: Size, dropped: Size, halvings: Size, edit work: Workspace) {
  proved require work.suits(@inverse.size), size <= work.result.size
  proved require 0 < dropped and dropped == @droppable(size)
  proved require 0 < halvings and halvings == @halvings_for(dropped)
  claim never panics except ["deep recursion"]

  // Each halving needs an even size. A divisor that wraps is so long, and its quotient too, that
  // the rounded size is still within the result's.
  wrap_size = @inverse.size.round_up(1 << halvings)
  prove @inverse.size <= wrap_size < @inverse.size + (1 << wrapping.max_halvings)
      and wrap_size % (1 << halvings) == 0 by {
    cases halvings
  }

  prove @inverse.size >= wrapping.min_size
  proof multiplication.rows_grow(wrap_size / 2, work.quotient.size)
  start = max(size_left(size, dropped), wrap_size)
  wrapping.multiply(
    edit work.spare[..start][..wrap_size],
    work.quotient[..dropped],
    @value,
    halvings,
    edit work.spare[start..],
    edit work.rows,
    work.fusing,
  )
  unwrap_and_subtract(
    edit work.spare[..start],
    edit work.spare[start..][..wrap_size],
    work.result[..size],
    dropped,
    halvings,
  )
}

// Does what `subtract_high_limbs` does, for a multiple that starts in `out`, wrapped around at the
// size of `high`.
fn unwrap_and_subtract(
  edit out: [Limb],
  edit high: [Limb],
  x: [Limb],
  dropped: Size,
  halvings: Size,
) {
  factor = F64(1 << halvings)
  wrapping.add(edit high, scaled(out[..high.size], 1.0), scaled(x[..dropped], -factor))

  // That leaves the multiple's high limbs, which start at `dropped` and go on from the bottom.
  split = high.size - dropped
  carry = limbs.add(edit out[..split], scaled(x[dropped..], factor), scaled(high[dropped..], -1.0))
  _ = limbs.add(
    edit out[split..],
    scaled(x[high.size..], factor),
    scaled(high[..dropped], -1.0),
    carry,
  )
}

// Finds the inverse of an odd number, to as many limbs as there's room for, by Newton's method.
pub fn invert(edit inverse: [Limb], value: [Limb], edit work: Workspace) {
  require inverse.size > 0, value.size > 0, work.suits(inverse.size)
  claim never panics except [invert_limb, "deep recursion"]

  if inverse.size == 1 {
    inverse[0] = invert_limb(value[0])
    return
  }

  // The value times a rough inverse is 1 in its low limbs, so the rest is the error.
  half = inverse.size.ceil_div(2)
  invert(edit inverse[..half], value, edit work)
  proof multiplication.rows_grow(inverse.size, work.quotient.size)
  proof multiplication.rows_grow(inverse.size - half, work.quotient.size)
  edit error = work.quotient[..inverse.size]
  low_product(edit error, value, inverse[..half], edit work.spare, edit work.rows, work.fusing)
  for edit limb in error { limb = -limb }
  low_product(
    edit inverse[half..],
    inverse[..half],
    error[half..],
    edit work.spare,
    edit work.rows,
    work.fusing,
  )
}

// Finds the inverse of one factor from that of a product, which is quicker than Newton's method.
pub fn invert_factor(edit inverse: [Limb], product: Divisor, other: [Limb], edit work: Workspace) {
  require inverse.size <= product.inverse.size, work.suits(inverse.size)
  claim never panics except ["deep recursion"]

  proof multiplication.rows_grow(inverse.size, work.quotient.size)
  low_product(edit inverse, product.inverse, other, edit work.spare, edit work.rows, work.fusing)
}

// Sets `out` to the low limbs of a times b.
fn low_product(
  edit out: [Limb],
  a: [Limb],
  b: [Limb],
  edit room: [Limb],
  edit rows: [Row],
  fusing: Fusing,
) {
  proved require room.size >= 2 * out.size, rows.size >= multiplication.rows_for(out.size)
  claim never panics except ["deep recursion"]

  proof multiplication.rows_grow(max(min(a.size, out.size), min(b.size, out.size)), out.size)
  multiply(
    edit room[..2 * out.size],
    a.first_items(out.size),
    b.first_items(out.size),
    edit rows,
    fusing,
  )
  out.copy_from(room[..out.size])
}

// Each step doubles the number of bits that are right, and an odd number starts with three.
fn invert_limb(limb: Limb) -> Limb {
  odd = F64(limb).to_int() else panic("a limb isn't a number")
  var inverse = odd
  for _ in 0..3 { inverse = inverse *% (2 -% odd *% inverse) }
  unused_bits = 64 - lanes.limb_bits
  Limb((inverse <<% unused_bits) >> unused_bits)
}
