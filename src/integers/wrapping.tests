import big { Integer }
import ./samples { Pattern, junk, junk_rows, number, value_of }

type Length = Int where 1 <= it <= 20
type Halvings = Int where 0 <= it <= max_halvings

fn check_product(size: Size, a: [Limb], b: [Limb], halvings: Size) {
  for fusing in Fusing.all {
    var out = junk(size), room = junk(2 * size), rows = junk_rows(multiplication.work_needed(size))
    multiply(edit out, a, b, halvings, edit room, edit rows, fusing)
    error = value_of(a).mul(value_of(b)).shl(halvings).sub(value_of(out))
    modulus = Integer.from_int(1).shl(size * lanes.limb_bits).sub_int(1)
    expect (error.div_rem_floor(modulus) else panic("the modulus is zero")).remainder.is_zero()
  }
}

test "every pair of patterns, with each number of halvings" {
  (a, b) = (number(each(5, 48), each(Pattern.all)), number(48, each(Pattern.all), seed: 2))
  for halvings in 0..=max_halvings { check_product(48, a, b, halvings) }
}

test "any two numbers" (length: Length, halvings: Halvings, pattern: Pattern, seed: u32) {
  size = length << halvings
  a = number(seed % (size + 1), pattern, seed)
  check_product(size, a, number(size, pattern, Int(seed) + 1), halvings)
}
