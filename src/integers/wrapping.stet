// Products that wrap around, so that a carry out of the top limb comes back in at the bottom. With
// B for the base, that's arithmetic modulo B^n - 1.
//
// B^2h - 1 is (B^h + 1)(B^h - 1). So such a product can be found from an ordinary one of half the
// size, and one that wraps at half the size. That's about 0.6 of an ordinary product's work.
import ./lanes { Row }
import ./limbs { Limb, Scaled, scaled }
import ./multiplication
import ./processor { Fusing }

pub const max_halvings = 4

// A shorter product than this isn't worth halving.
pub const min_size = 400

pub fn halvings_for(size: Size) -> Size { min(max_halvings, u64(size / min_size).bit_width()) }

// Sets `out` to a + b, wrapped around at its size.
pub fn add(edit out: [Limb], a: Scaled, b: Scaled) {
  carry = limbs.add(edit out, a, b)
  out[0] += Limb(carry)
}

// Sets `out` to a times b, wrapped around at its size, and doubled for each halving. Neither
// operand can be longer than `out`, and `room` has to be twice as long.
pub fn multiply(
  edit out: [Limb],
  a: [Limb],
  b: [Limb],
  halvings: Size,
  edit room: [Limb],
  edit rows: [Row],
  fusing: Fusing,
) {
  require halvings <= max_halvings, out.size % (1 << halvings) == 0, room.size >= 2 * out.size
  proved require out.size > 0, a.size <= out.size, b.size <= out.size
  proved require rows.size >= multiplication.rows_for(out.size >> min(halvings, 1))
  claim never panics except ["deep recursion"]

  size = out.size
  if halvings == 0 {
    proof multiplication.rows_grow(max(a.size, b.size), size)
    multiplication.multiply(edit room[..2 * size], a, b, edit rows, fusing)
    return fold(edit out, room[..2 * size], 1.0)
  }

  // The bottom half of `out` gets the product modulo B^h + 1, and the top half modulo B^h - 1.
  half = size / 2
  proof multiplication.rows_grow(half / 2, half)
  fold(edit out[..half], a, -1.0)
  fold(edit out[half..], b, -1.0)
  multiplication.multiply(edit room[..size], out[..half], out[half..], edit rows, fusing)
  fold(edit out[..half], room[..size], -1.0)
  fold(edit room[..half], a, 1.0)
  fold(edit room[half..size], b, 1.0)
  multiply(
    edit out[half..],
    room[..size][..half],
    room[..size][half..],
    halvings - 1,
    edit room[size..],
    edit rows,
    fusing,
  )

  // Their sum and their difference are the two halves of twice the whole product.
  (negative, positive) = (scaled(out[..half], F64(1 << (halvings - 1))), scaled(out[half..], 1.0))
  middle = limbs.add(edit room[..half], positive, negative)
  top = limbs.add(
    edit room[half..size],
    positive,
    Scaled { ..negative, factor: -negative.factor },
    middle,
  )
  room[0] += Limb(top)
  out.copy_from(room[..size])
}

// Reduces x, which is up to twice as long as `out`, modulo B^h - sign.
fn fold(edit out: [Limb], x: [Limb], sign: F64) {
  split = min(out.size, x.size)
  carry = limbs.add(edit out, scaled(x[..split], 1.0), scaled(x[split..], sign))
  out[0] += Limb(sign * carry)
}
