// Schoolbook division, a limb of the quotient at a time. It works in place, and leaves the
// remainder in the dividend.
import ./limbs { Limb, limb_bits, low_limb }

// Each limb of the quotient is estimated from this many of the divisor's top bits. That's 6 more
// than a limb has, so an estimate is seldom low, and never by more than 1.
const estimate_bits = 62

pub fn reduce(edit x: [Limb], divisor: [Limb]) {
  divide(edit x, divisor, (_, _) => {})
}

// Calls `record` with the position and the value of each of the quotient's limbs.
pub inline fn divide(edit x: [Limb], divisor: [Limb], record: fn(Int, Limb)) {
  require divisor.size > 0, divisor[divisor.size - 1] != 0

  bit_count = (divisor.size - 1) * limb_bits + u64(divisor[divisor.size - 1]).bit_width()
  dropped_bits = max(0, bit_count - estimate_bits)

  // Rounding the divisor up keeps every estimate from being too high.
  divisor_top = u64(top_bits(divisor, dropped_bits)) + if dropped_bits > 0 { 1 } else { 0 }
  for at in reverse 0..x.size + 1 - divisor.size {
    edit window = x[at..min(at + divisor.size + 1, x.size)]
    top = top_bits(window, dropped_bits)
    (estimate, _) = u64(top >> 64).div_wide(u64.wrap(top), divisor_top)
    subtract_multiple(edit window, divisor, Int(estimate))
    record(at, Int(estimate) + subtract_while_possible(edit window, divisor))
  }
}

// Finishes a division whose estimate was a little low, and returns how low that was.
pub fn subtract_while_possible(edit x: [Limb], divisor: [Limb]) -> Int {
  var count = 0
  while not limbs.is_less(x, divisor) {
    limbs.subtract(edit x, divisor)
    count += 1
  }

  count
}

// Returns what's left of x without its lowest bits, which has to fit in an i128.
fn top_bits(x: [Limb], dropped_bits: Size) -> i128 {
  lowest = dropped_bits / limb_bits
  shift = dropped_bits % limb_bits
  var top: i128 = 0
  for i in reverse lowest + 1..x.size { top = (top << limb_bits) + x[i] }
  top * (1 << (limb_bits - shift)) + (x[lowest] >> shift)
}

fn subtract_multiple(edit x: [Limb], y: [Limb], factor: Limb) {
  require y.size <= x.size

  var carry = 0
  for i in 0..y.size {
    sum = i128(x[i]) - i128(y[i]) * factor + carry
    x[i] = low_limb(sum)
    carry = Int(sum >> limb_bits)
  }

  limbs.propagate(edit x[y.size..], carry)
}
