// Multiplies big integers of any size, by the method that suits their sizes.
import ./limbs { Limb }
import ./schoolbook
import ./toom

// Toom-Cook with 16 pieces takes over from Karatsuba's method at a product of this many limbs.
const min_toom_size = 1600

// Returns how many limbs of workspace `multiply` needs, for a product of this many limbs. Each
// method's comment says why that's enough for it.
pub fn work_needed(product_size: Int) -> Int { 3 * product_size }

pub fn multiply(edit product: [Limb], a: [Limb], b: [Limb], edit work: [Limb]) {
  require product.size == a.size + b.size, work.size >= work_needed(product.size)

  if a.size < b.size {
    multiply(edit product, b, a, edit work)
  } else if b.is_empty() {
    product.fill(0)
  } else if a.size <= schoolbook.max_size {
    schoolbook.multiply(edit product, a, b)
  } else if b.size <= max(schoolbook.max_size, a.size.ceil_div(2)) {
    multiply_in_strips(edit product, a, b, edit work)
  } else if product.size >= min_toom_size {
    toom.multiply(edit product, a, b, edit work)
  } else {
    middle_size = 2 * a.size.ceil_div(2) + 1
    karatsuba(edit product, a, b, edit work[..middle_size], edit work[middle_size..])
  }
}

// Sets `out` to a times b, where any of the three may have zeros at the top.
pub fn multiply_into(edit out: [Limb], a: [Limb], b: [Limb], edit work: [Limb]) {
  left = limbs.trimmed(a)
  right = limbs.trimmed(b)
  multiply(edit out[..left.size + right.size], left, right, edit work)
  out[left.size + right.size..].fill(0)
}

// Cuts the long operand into strips that are about as long as the short one, or as long as the
// schoolbook method takes. Each strip's product lands on the top of the last, which is set aside
// and added back. That takes short.size limbs of workspace, which the shorter strip makes up for.
fn multiply_in_strips(edit product: [Limb], long: [Limb], short: [Limb], edit work: [Limb]) {
  strip_count = long.size.ceil_div(max(short.size, schoolbook.max_size))
  strip_size = long.size.ceil_div(strip_count)
  product[..short.size].fill(0)
  for at in 0..long.size by strip_size {
    strip = long[at..min(at + strip_size, long.size)]
    edit target = product[at..at + strip.size + short.size]
    work[..short.size].copy_from(target[..short.size])
    multiply(edit target, strip, short, edit work[short.size..])
    limbs.add(edit target, work[..short.size])
  }
}

// Toom-Cook with two pieces. The middle coefficient is a0·b0 + a1·b1 - (a0 - a1)(b0 - b1), so three
// products do the work of four. With `middle`, they take 8 * half + 1 limbs of workspace, and the
// product has at least 3 * half limbs.
fn karatsuba(edit product: [Limb], a: [Limb], b: [Limb], edit middle: [Limb], edit work: [Limb]) {
  half = middle.size / 2

  // The product's room is still free, so it holds the differences.
  a_is_negative = difference(edit product[..half], a[..half], a[half..])
  b_is_negative = difference(edit product[half..2 * half], b[..half], b[half..])
  multiply(edit middle[..2 * half], product[..half], product[half..2 * half], edit work)
  multiply(edit product[..2 * half], a[..half], b[..half], edit work)
  multiply(edit product[2 * half..], a[half..], b[half..], edit work)

  is_negative = a_is_negative != b_is_negative
  finish_middle(edit middle, is_negative, product[..2 * half], product[2 * half..])
  limbs.add(edit product[half..], limbs.trimmed(middle))
}

// Sets `out` to the size of x - y, and returns whether that's negative.
fn difference(edit out: [Limb], x: [Limb], y: [Limb]) -> Bool {
  is_negative = limbs.is_less(x, y)
  limbs.assign(edit out, if is_negative { y } else { x })
  limbs.subtract(edit out, if is_negative { x } else { y })
  is_negative
}

// Turns the size of the differences' product into the middle coefficient, in one pass.
fn finish_middle(edit middle: [Limb], is_negative: Bool, low: [Limb], high: [Limb]) {
  require middle.size == low.size + 1, high.size <= low.size

  var carry = 0
  for i in 0..low.size {
    outer = low[i] + if i < high.size { high[i] } else { 0 }
    sum = outer + (if is_negative { middle[i] } else { -middle[i] }) + carry
    middle[i] = sum & limbs.max_limb
    carry = sum >> limbs.limb_bits
  }

  middle[low.size] = carry
}
