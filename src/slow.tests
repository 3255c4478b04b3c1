// The spec's own words, with nothing of the program's.

// Multiplies out (p - 1)! one factor at a time, modulo p².
pub fn residue(prime: Int) -> i128 {
  var product: i128 = 1
  for factor in 1..prime { product = product * factor % (i128(prime) * prime) }
  product
}
