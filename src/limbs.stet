// A big integer is a slice of limbs, lowest first. It may have zeros at the top, and an empty slice
// is zero. The arithmetic never allocates: callers pass in the room for each result, which is how
// the search can keep to a budget.

// 56 bits leave room to add up many limbs, or many products of half limbs, before carrying.
pub const limb_bits = 56
pub const max_limb = (1 << limb_bits) - 1

pub type Limb = Int where 0 <= it <= max_limb

// Returns n modulo the limbs' base. What's left to carry is `n >> limb_bits`, even if n is
// negative.
pub inline fn low_limb(n: i128) -> Limb { Int.wrap(n) & max_limb }

// Returns x without the zeros at its top.
pub fn trimmed(x: [Limb]) -> [Limb] {
  var size = x.size
  while size > 0 and x[size - 1] == 0 { size -= 1 }
  x[..size]
}

pub fn is_less(a: [Limb], b: [Limb]) -> Bool {
  left = trimmed(a)
  right = trimmed(b)
  if left.size != right.size { return left.size < right.size }
  for i in reverse 0..left.size {
    if left[i] != right[i] { return left[i] < right[i] }
  }

  false
}

// Sets x to `value`, with zeros above it.
pub fn assign(edit x: [Limb], value: [Limb]) {
  require value.size <= x.size

  x[..value.size].copy_from(value)
  x[value.size..].fill(0)
}

// Adds y to x, which must have room for the sum.
pub fn add(edit x: [Limb], y: [Limb]) {
  require y.size <= x.size

  var carry = 0
  for i in 0..y.size {
    sum = x[i] + y[i] + carry
    x[i] = sum & max_limb
    carry = sum >> limb_bits
  }

  propagate(edit x[y.size..], carry)
}

// Subtracts y from x, which must be at least as large.
pub fn subtract(edit x: [Limb], y: [Limb]) {
  require y.size <= x.size

  var carry = 0
  for i in 0..y.size {
    sum = x[i] - y[i] + carry
    x[i] = sum & max_limb
    carry = sum >> limb_bits
  }

  propagate(edit x[y.size..], carry)
}

// Adds a small number of either sign to x. The result must fit in x, and not be negative.
pub fn propagate(edit x: [Limb], amount: Int) {
  var carry = amount, at = 0
  while carry != 0 {
    if at == x.size { panic("a big integer overflowed or went below zero") }
    sum = x[at] + carry
    x[at] = sum & max_limb
    carry = sum >> limb_bits
    at += 1
  }
}

// Multiplies x by one limb, and returns the limb that belongs above x.
pub fn scale(edit x: [Limb], factor: Limb) -> Limb {
  var carry: Limb = 0
  for edit limb in x {
    product = i128(limb) * factor + carry
    limb = low_limb(product)
    carry = Int(product >> limb_bits)
  }

  carry
}
