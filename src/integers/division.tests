import big { Integer }
import ./lanes { limb_bits }
import ./samples { Pattern, junk, number, value_of }

fn odd_number(size: Size, pattern: Pattern, seed: Int = 3) -> List<Limb> {
  var odd = number(size, pattern, seed)
  if value_of(odd[..1]).magnitude.is_odd() { return odd }
  odd[0] += if odd[0] > 0.0 { -1.0 } else { 1.0 }
  odd
}

fn work_for(divisor_size: Size, fusing: Fusing = :fused) -> Workspace {
  Workspace.new(inverse_size(divisor_size), fusing)
}

fn inverse_of(value: [Limb]) -> List<Limb> {
  var inverse = junk(inverse_size(value.size)), work = work_for(value.size)
  invert(edit inverse, value, edit work)
  inverse
}

fn is_congruent(a: Integer, b: Integer, modulus: Integer) -> Bool {
  (a.sub(b).div_rem_floor(modulus) else panic("the modulus is zero")).remainder.is_zero()
}

fn check_inverse(inverse: [Limb], value: [Limb]) {
  one = Integer.from_int(1)
  expect is_congruent(
    value_of(inverse).mul(value_of(value)),
    one,
    one.shl(inverse.size * limb_bits),
  )
}

fn check_remainders(x: [Limb], value: [Limb]) {
  fusing = each(Fusing.all)
  inverse = inverse_of(value)
  divisor = Divisor { value, inverse }
  var remainder = junk(remainder_size(value.size))
  var work = work_for(max(value.size, x.size / 2), fusing)
  shift = divisor.reduce(edit remainder, x, edit work)
  before = value_of(remainder)
  expect is_congruent(before.shl(shift), value_of(x), value_of(value))

  var product = copy remainder
  factor = x.first_items(remainder.size)
  work = work_for(value.size, fusing)
  product_shift = divisor.multiply(edit product, factor, edit work)
  expected = before.mul(value_of(factor))
  expect is_congruent(value_of(product).shl(product_shift), expected, value_of(value))

  square_shift = divisor.square(edit remainder, edit work)
  square = value_of(remainder).shl(square_shift)
  expect is_congruent(square, before.mul(before), value_of(value))
}

test "a number times its inverse is 1" {
  value = odd_number(each(1, 2, 33, 301), each(Pattern.all))
  check_inverse(inverse_of(value), value)
}

test "a factor's inverse follows from the product's" {
  (a, b) = (odd_number(each(1, 130), each(Pattern.all)), odd_number(each(2, 140), :random))
  var product = junk(a.size + b.size), work = work_for(a.size + b.size)
  multiply(edit product, a, b, edit work.rows, work.fusing)
  value = trimmed(product)
  product_inverse = inverse_of(value)
  var inverse = junk(inverse_size(a.size))
  invert_factor(edit inverse, Divisor { value, inverse: product_inverse }, b, edit work)
  check_inverse(inverse, a)
}

test "every pair of patterns, in no steps, one step and several" {
  size = each(1, 2, 9)
  x = number(each(0, size + 1, size + 2, 2 * size + 2, 5 * size + 3), each(Pattern.all))
  check_remainders(x, odd_number(size, each(Pattern.all)))
}

test "a multiple of the divisor" {
  (value, factor) = (odd_number(40, each(Pattern.all)), number(50, each(Pattern.all)))
  var multiple = junk(90), work = work_for(90)
  multiply(edit multiple, value, factor, edit work.rows, work.fusing)
  check_remainders(multiple, value)
}

test "a divisor that's long enough for Toom-Cook, and for each number of halvings" {
  // The inverse has two more limbs, so 398 is the shortest divisor that wraps.
  size = each(127, 128, 397, 398, 799, 1601, 3300)
  x = number(each(size + size / 2, 3 * size), each(Pattern.random, :largest))
  check_remainders(x, odd_number(size, each(Pattern.random, :runs)))
}

type Length = Int where 1 <= it <= 300

test "any two numbers" (a: Length, b: Length, a_pattern: Pattern, b_pattern: Pattern, seed: u32) {
  check_remainders(number(a + b, a_pattern, seed), odd_number(b, b_pattern, Int(seed) + 1))
}

test "every odd limb's inverse is right, and is carried" {
  for odd in -lanes.max_whole_limb + 1..lanes.max_whole_limb by 2 {
    inverse = F64(invert_limb(Limb(odd))).to_int() else panic("a limb isn't a number")
    expect (odd * inverse - 1) % (1 << limb_bits) == 0 and inverse.abs() <= lanes.max_whole_limb
  }
}
