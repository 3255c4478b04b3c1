// Congruences, for claims and their proofs.

pub spec fn is_congruent(a: Int, b: Int, modulus: Int) -> Bool {
  opaque
  modulus > 0 and (a - b) % modulus == 0
}

pub proof fn differ_by_a_multiple(a: Int, b: Int, modulus: Int, multiple: Int) {
  require modulus > 0, a - b == multiple * modulus
  claim is_congruent(a, b, modulus) by { unfold is_congruent(a, b, modulus) }

  division_is_unique((a - b).abs(), modulus, multiple.abs(), 0)
}

proof fn difference_is_a_multiple(a: Int, b: Int, modulus: Int) {
  require is_congruent(a, b, modulus)
  claim modulus > 0 and a == b + (a - b) / modulus * modulus
}

// If x is congruent to a times b plus c, then a and b can be replaced by what they're congruent to.
pub proof fn substitute(x: Int, a: Int, b: Int, c: Int, new_a: Int, new_b: Int, modulus: Int) {
  require is_congruent(x, a * b + c, modulus)
  require is_congruent(a, new_a, modulus), is_congruent(b, new_b, modulus)
  claim is_congruent(x, new_a * new_b + c, modulus)

  difference_is_a_multiple(x, a * b + c, modulus)
  difference_is_a_multiple(a, new_a, modulus)
  difference_is_a_multiple(b, new_b, modulus)
  (i, j, k) = ((x - (a * b + c)) / modulus, (a - new_a) / modulus, (b - new_b) / modulus)
  differ_by_a_multiple(x, new_a * new_b + c, modulus, i + j * b + k * new_a)
}
