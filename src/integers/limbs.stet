// One big integer is a slice of carried limbs, lowest first. It may have zeros at the top, and an
// empty slice is zero. The arithmetic never allocates: callers pass in the room for each result,
// which is how the search can keep to a budget.
import ./lanes { after_carries, base, lane_count, limb_bits, rounded_product }

// A carried limb is exact in the shorter float, which halves what a stored number takes.
pub type Limb = F32

// Returns enough limbs for a number that's within 2^bits of zero.
pub fn room_for(bits: Size) -> Size { (bits + 2) / limb_bits + 1 }

// Returns x without the zeros at its top.
pub simd fn trimmed(x: [Limb]) -> [Limb] {
  var size = x.size
  while size >= 32 and is_zero(x[size - 32..size]) { size -= 32 }
  while size > 0 and x[size - 1] == 0.0 { size -= 1 }
  x[..size]
}

// This looks at every limb, so that it can be vectorized.
inline fn is_zero(x: [Limb]) -> Bool {
  var count = u32(0)
  for limb in x {
    count = count +% (if limb != 0.0 { 1 } else { 0 })
  }

  count == 0
}

// Sets x to `value`, with zeros above it.
pub fn assign(edit x: [Limb], value: [Limb]) {
  require value.size <= x.size

  x[..value.size].copy_from(value)
  x[value.size..].fill(0.0)
}

// Sets `wide` to the limbs from `start` on, with zeros wherever that's outside the number.
pub inline fn widen(edit wide: [F64], x: [Limb], start: Int) {
  first = (-start).clamp(0, wide.size)
  end = (x.size - start).clamp(first, wide.size)
  for i in 0..first { wide[i] = 0.0 }
  for i in first..end { wide[i] = F64(x[start + i]) }
  for i in end..wide.size { wide[i] = 0.0 }
}

// One side of a sum. Its limbs count as zeros past their end.
pub data Scaled { limbs: [Limb], factor: F64 }

pub fn scaled(limbs: [Limb], factor: F64) -> Scaled { Scaled { limbs, factor } }

// Sets `out` to the low limbs of a + b, plus a carry into the first, and returns the carry out of
// the last. The factors' sizes can add up to 64 at most, so that one round of carrying is enough.
pub fn add(edit out: [Limb], a: Scaled, b: Scaled, coming: F64 = 0.0) -> F64 {
  claim never panics

  (long, short) = if a.limbs.size >= b.limbs.size { (a, b) } else { (b, a) }
  (both, end) = (min(short.limbs.size, out.size), min(long.limbs.size, out.size))
  var carry = add_evenly(
    edit out[..both],
    long.limbs[..both],
    long.factor,
    short.limbs[..both],
    short.factor,
    coming,
  )
  rest = long.limbs[both..end]
  carry = add_evenly(edit out[both..end], rest, long.factor, rest, 0.0, carry)
  if end == out.size { return carry }

  assign(edit out[end..], [Limb(carry)])
  0.0
}

// This is too little of the work to gain from fusing.
simd fn add_evenly(
  edit out: [Limb],
  a: [Limb],
  a_factor: F64,
  b: [Limb],
  b_factor: F64,
  coming: F64,
) -> F64 {
  require a.size == out.size, b.size == out.size
  claim never panics

  // This has the carries out of the last row of limbs, and then out of this one.
  var carries = [0.0; 2 * lane_count], at = 0
  carries[lane_count - 1] = coming
  while at + lane_count <= out.size {
    var loose = lanes.zeros
    for k in 0..lane_count {
      loose[k] = F64(a[at + k]) * a_factor + F64(b[at + k]) * b_factor
      carries[lane_count + k] = rounded_product(loose[k], 1.0 / base, :unfused)
    }

    for k in 0..lane_count {
      out[at + k] = Limb(
        after_carries(loose[k], carries[lane_count + k], carries[lane_count - 1 + k], :unfused)
      )
    }

    for k in 0..lane_count { carries[k] = carries[lane_count + k] }
    at += lane_count
  }

  var carry = carries[lane_count - 1]
  for i in at..out.size {
    loose = F64(a[i]) * a_factor + F64(b[i]) * b_factor
    going = rounded_product(loose, 1.0 / base, :unfused)
    (out[i], carry) = (Limb(after_carries(loose, going, carry, :unfused)), going)
  }

  carry
}
