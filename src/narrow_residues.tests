import random
import ./integers/samples { within }

test "a product is exact, and its remainder within 3/4 of the square, up to every bound" (
  seed: u32,
) {
  var rng = random.new(seed)
  for _ in 0..200 {
    square = max(3, within(max_prime, edit rng).abs() >> max(0, rng.below(48) - 24)).pow(2)
    (a, b) = (within(square, edit rng), within(max_factor, edit rng))
    row = Residues {
      values: zeros,
      squares: repeated(F64(square)),
      inverses: repeated(1.0 / F64(square)),
    }

    product = row.times(repeated(F64(a)), repeated(F64(b)))[0]
    whole = product.to_int() else panic("the product isn't a number")
    expect F64(whole) == product and 4 * whole.abs() <= 3 * square + 4
    expect (i128(a) * b - whole) % square == 0
  }
}
