// One big integer is a slice of carried limbs, lowest first. It may have zeros at the top, and an
// empty slice is zero. The arithmetic never allocates: callers pass in the room for each result,
// which is how the search can keep to a budget.
import ./lanes { limb_bits }

// A carried limb is exact in the shorter float, which halves what a stored number takes.
pub type Limb = F32

// Returns enough limbs for a number that's within 2^bits of zero.
pub fn room_for(bits: Size) -> Size { (bits + 2) / limb_bits + 1 }

// Returns x without the zeros at its top.
pub fn trimmed(x: [Limb]) -> [Limb] {
  var size = x.size
  while size > 0 and x[size - 1] == 0.0 { size -= 1 }
  x[..size]
}

// Sets x to `value`, with zeros above it.
pub fn assign(edit x: [Limb], value: [Limb]) {
  require value.size <= x.size

  x[..value.size].copy_from(value)
  x[value.size..].fill(0.0)
}

// Sets `wide` to the limbs from `start` on, with zeros wherever that's outside the number.
pub inline fn widen(edit wide: [F64], x: [Limb], start: Int) {
  first = (-start).clamp(0, wide.size)
  end = (x.size - start).clamp(first, wide.size)
  for i in 0..first { wide[i] = 0.0 }
  for i in first..end { wide[i] = F64(x[start + i]) }
  for i in end..wide.size { wide[i] = 0.0 }
}
