// Toom-Cook multiplication, with 16 pieces between the two operands.
//
// The pieces are the coefficients of two polynomials, whose product has 15 coefficients. So it's
// enough to multiply their values at the 15 points from -7 to 7, and interpolate. Each point has a
// row of the workspace, which holds the operands' two values there, then the product of those, and
// at last one coefficient of the answer.
import ./limbs { Limb, limb_bits, low_limb, max_limb }
import ./multiplication
import ./workspace

const max_point = 7
const row_count = 2 * max_point + 1
const total_pieces = row_count + 1

// The longer operand gets up to this many of the pieces, which suits one that's twice as long.
const max_pieces = 11

// Interpolation divides by 14!, which is 2^denominator_twos * denominator_odd.
const denominator = factorial(2 * max_point)
const denominator_twos = denominator.trailing_zeros()
const denominator_odd = denominator >> denominator_twos
const denominator_inverse = inverse_modulo_base(denominator_odd)

const powers = power_table()
const weights = weight_table()

// A row is under 2/15 of the product, plus 4 limbs. So the rows, one more for a product and that
// product's own workspace come to about 2.6 times the product's size.
pub fn multiply(edit product: [Limb], long: [Limb], short: [Limb], edit work: [Limb]) {
  require short.size <= long.size <= 2 * short.size, product.size == long.size + short.size

  rows_size = row_count * 2 * (piece_size_for(long.size, short.size) + 1)
  multiply_in_rows(edit product, long, short, edit work[..rows_size], edit work[rows_size..])
}

// Returns the smallest size that cuts the two operands into `total_pieces` pieces or fewer.
fn piece_size_for(long_size: Size, short_size: Size) -> Int {
  var best = long_size
  for count in total_pieces / 2..=max_pieces {
    best = min(best, max(long_size.ceil_div(count), short_size.ceil_div(total_pieces - count)))
  }

  best
}

fn multiply_in_rows(
  edit product: [Limb],
  a: [Limb],
  b: [Limb],
  edit rows: [Limb],
  edit work: [Limb],
) {
  row_size = rows.size / row_count
  piece_size = row_size / 2 - 1
  a_signs = evaluate(edit rows, 0, a)
  b_signs = evaluate(edit rows, row_size / 2, b)
  multiply_rows(edit rows, row_size, edit work)

  var signs = [1; row_count]
  for row in 0..row_count { signs[row] = a_signs[row] * b_signs[row] }
  interpolate(edit rows, signs)

  product.fill(0)
  for power in 0..row_count {
    coefficient = limbs.trimmed(rows[power * row_size..(power + 1) * row_size])
    if not coefficient.is_empty() { limbs.add(edit product[power * piece_size..], coefficient) }
  }
}

// Writes the size of the number's value at each point into half of that point's row, starting at
// `offset`, and returns the values' signs. The row of point x is max_point + x.
fn evaluate(edit rows: [Limb], offset: Size, number: [Limb]) -> [Int; row_count] {
  row_size = rows.size / row_count
  piece_size = row_size / 2 - 1
  var carries = [0; row_count]
  for at in 0..piece_size {
    var column = [0; max_pieces]
    for piece in 0..max_pieces {
      index = piece * piece_size + at
      if index < number.size { column[piece] = number[index] }
    }

    rows[max_point * row_size + offset + at] = column[0]
    for x in 1..=max_point {
      var even: i128 = 0, odd: i128 = 0
      for piece in 0..max_pieces by 2 { even += i128(column[piece]) * powers[x][piece] }
      for piece in 1..max_pieces by 2 { odd += i128(column[piece]) * powers[x][piece] }
      for (row, value) in [(max_point + x, even + odd), (max_point - x, even - odd)] {
        sum = value + carries[row]
        rows[row * row_size + offset + at] = low_limb(sum)
        carries[row] = Int(sum >> limb_bits)
      }
    }
  }

  var signs = [1; row_count]
  for row in 0..row_count {
    edit value = rows[row * row_size + offset..][..piece_size + 1]
    value[piece_size] = carries[row] & max_limb
    if carries[row] < 0 {
      signs[row] = -1
      negate(edit value)
    }
  }

  signs
}

// Turns a negative number in two's complement into its size.
fn negate(edit x: [Limb]) {
  for edit limb in x { limb = max_limb - limb }
  limbs.propagate(edit x, 1)
}

// Replaces each row by the product of its halves.
fn multiply_rows(edit rows: [Limb], row_size: Size, edit work: [Limb]) {
  if rows.size == row_size {
    half = row_size / 2
    multiplication.multiply(
      edit work[..row_size],
      rows[..half],
      rows[half..],
      edit work[row_size..],
    )
    rows.copy_from(work[..row_size])
    return
  }

  split = rows.size / row_size / 2 * row_size
  needed = row_size + multiplication.work_needed(row_size)
  workspace.on_both_sides(edit rows, split, edit work, needed, (_, edit part, edit share) => {
    multiply_rows(edit part, row_size, edit share)
  })
}

// Replaces the values in the rows by the coefficients of the polynomial that has them, in one pass
// from the lowest limb up. The division is exact, so it can also go that way, by multiplying by an
// inverse.
fn interpolate(edit rows: [Limb], signs: [Int; row_count]) {
  row_size = rows.size / row_count
  var carries = [0; row_count]
  for at in 0..row_size {
    // Even powers only depend on the sums at x and -x, and odd ones on the differences.
    var folded = [[0; max_point + 1]; 2]
    folded[0][0] = rows[max_point * row_size + at]
    for x in 1..=max_point {
      above = rows[(max_point + x) * row_size + at]
      below = rows[(max_point - x) * row_size + at] * signs[max_point - x]
      folded[0][x] = above + below
      folded[1][x] = above - below
    }

    for power in 0..row_count {
      var sum = i128(carries[power])
      for x in 0..=max_point { sum += i128(folded[power % 2][x]) * weights[power][x] }
      limb = (Int.wrap(sum) *% denominator_inverse) & max_limb
      rows[power * row_size + at] = limb
      carries[power] = Int((sum - i128(limb) * denominator_odd) >> limb_bits)
    }
  }

  // Each row's lowest bits are zeros, so the rows can be shifted as one number.
  shift_out_twos(edit rows)
}

simd fn shift_out_twos(edit x: [Limb]) {
  require x.size > 0

  for i in 0..x.size - 1 {
    x[i] = ((x[i] >> denominator_twos) | (x[i + 1] <<% (limb_bits - denominator_twos))) & max_limb
  }

  x[x.size - 1] >>= denominator_twos
}

// The rest only runs as the program is built.

fn factorial(n: Int) -> Int {
  if n == 0 { 1 } else { n * factorial(n - 1) }
}

// Each step of Newton's method doubles the number of bits that are right.
fn inverse_modulo_base(odd: Int) -> Int {
  var inverse = 1
  for _ in 0..6 { inverse = inverse *% (2 -% odd *% inverse) }
  inverse & max_limb
}

fn power_table() -> [[Int; max_pieces]; max_point + 1] {
  var table = [[0; max_pieces]; max_point + 1]
  for x in 0..=max_point {
    for power in 0..max_pieces { table[x][power] = x.pow(power) }
  }

  table
}

// Entry [power][x] is `denominator` times a coefficient of Lagrange's polynomial for x, which is 1
// at x and 0 at the other points.
fn weight_table() -> [[Int; max_point + 1]; row_count] {
  var table = [[0; max_point + 1]; row_count]
  for x in 0..=max_point {
    var polynomial = [0; row_count], value_at_x = 1
    polynomial[0] = 1
    for root in -max_point..=max_point {
      if root == x { continue }
      for power in reverse 1..row_count {
        polynomial[power] = polynomial[power - 1] - root * polynomial[power]
      }

      polynomial[0] *= -root
      value_at_x *= x - root
    }

    for power in 0..row_count {
      table[power][x] = polynomial[power] * (denominator / value_at_x)
    }
  }

  table
}
