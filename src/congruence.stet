// Congruences, for claims and their proofs.

pub spec fn is_congruent(a: Int, b: Int, modulus: Int) -> Bool {
  opaque
  modulus > 0 and (a - b) % modulus == 0
}

pub proof fn differ_by_a_multiple(a: Int, b: Int, modulus: Int, multiple: Int) {
  require modulus > 0, a - b == multiple * modulus
  claim is_congruent(a, b, modulus)
}

// If x is congruent to a times b, then a and b can be replaced by what they're congruent to.
pub proof fn substitute(x: Int, a: Int, b: Int, new_a: Int, new_b: Int, modulus: Int) {
  require is_congruent(x, a * b, modulus)
  require is_congruent(a, new_a, modulus), is_congruent(b, new_b, modulus)
  claim is_congruent(x, new_a * new_b, modulus)
}
