// Follows a recipe in floats, with a prime in each lane, for squares of up to 50 bits. Their
// products are only exact with a fused multiply-add.
part proofs/narrow_residues

import ./integers/lanes { Row, lane_count, repeated, rounded_product, zeros }
import ./integers/processor { Fusing }
import ./integers/rounding
import ./recipe { History, Recipe }

pub const max_prime = 1 << (recipe.scale_bits / 2)

// The most that a residue can be multiplied by.
const max_factor = 1 << recipe.scale_bits

const max_rows = recipe.max_primes / lane_count
const lane_numbers: Row = [0.0, 1.0, 2.0, 3.0, 4.0, 5.0, 6.0, 7.0]

// Each value is less than its square in size, and may be negative.
data Residues { values: Row, squares: Row, inverses: Row }

// Sets each residue to (p - 1)! modulo p², for the recipe's prime at the same index.
pub simd fn find(edit residues: [i128], steps: Recipe) {
  require residues.size == steps.primes.size
  proved require every prime in steps.primes { prime <= max_prime }

  // Spare lanes work modulo 9.
  blank = Residues { values: repeated(1.0), squares: repeated(9.0), inverses: zeros }
  var table = [blank; max_rows]
  edit rows = table[..residues.size.ceil_div(lane_count)]
  for index, prime in steps.primes {
    rows[index / lane_count].squares[index % lane_count] = F64(prime * prime)
  }

  for edit row in rows {
    for k in 0..lane_count { row.inverses[k] = 1.0 / row.squares[k] }
  }

  var taken: History = proof_only([])
  steps.each_step(edit taken, step => match step {
    :square => for edit row in rows { row.values = row.times(row.values, row.values) }
    :scale(first, word) => scale(edit rows[first / lane_count..], first % lane_count, word)
  })

  multiply_by_large(edit rows, steps)
  for edit row in rows { row.values = row.times(row.values, row.values) }
  for index, prime in steps.primes {
    square = rows[index / lane_count].values[index % lane_count].to_int()
      else panic("a residue overflowed")
    residues[index] = recipe.residue(prime, square)
  }
}

// Multiplies all but the first row's first few lanes by a word.
inline fn scale(edit rows: [Residues], skipped: Size, word: Int) {
  require 0 < word <= max_factor

  var words = zeros
  for k in 0..lane_count {
    words[k] = if lane_numbers[k] < F64(skipped) { 1.0 } else { F64(word) }
  }

  for edit row in rows {
    row.values = row.times(row.values, words)
    words = repeated(F64(word))
  }
}

// Reduces the recipe's big integer by Horner's rule, and multiplies the values by that.
inline fn multiply_by_large(edit rows: [Residues], steps: Recipe) {
  var sums = [zeros; max_rows], bases = [zeros; max_rows]
  for i, row in rows {
    bases[i] = row.times(repeated(1.0), repeated(F64(recipe.digit_base)))
  }

  for place in reverse 0..steps.digit_count() {
    digit = F64(steps.digit(place))
    for i, row in rows {
      shifted = row.times(bases[i], sums[i])
      for k in 0..lane_count { sums[i][k] = shifted[k] + digit }
    }
  }

  for i in 0..rows.size { rows[i].values = rows[i].times(rows[i].values, sums[i]) }
}

// Multiplies modulo each square, where `a` is less than the square in size, and `b` than 2^50. The
// product is exact as two floats, and the quotient is off by at most 3/4.
inline fn Residues.times(self, a: Row, b: Row) -> Row {
  var product = zeros
  for k in 0..lane_count {
    high = a[k] * b[k]
    low = Fusing.fused.mul_add(a[k], b[k], -high)
    quotient = rounded_product(high, @inverses[k], :fused)
    product[k] = Fusing.fused.mul_add(-quotient, @squares[k], high) + low
  }

  product
}
