// The constants of Toom-Cook multiplication, which are worked out as the program is built.
//
// The pieces of each operand are the coefficients of a polynomial. With n pieces each, the product
// has 2n - 1 coefficients, so it's enough to multiply the values at zero and at n - 1 pairs of
// points, x and -x. A pair's sum depends only on the even coefficients, and its difference on the
// odd ones. So each half is interpolated by itself, by Lagrange's formula: divide each sum or
// difference by its divisor, and add up the quotients with weights.
import ./lanes { Row, lane_count, zeros }

// Each pair's point is a fraction, which keeps the values small. Zero counts as the first pair.
const points = [(0, 1), (1, 1), (2, 1), (1, 2), (3, 1), (1, 3), (4, 1), (1, 4)]

// How to find the even coefficients, or the odd ones. Each row has a lane for each pair.
pub data Interpolation {
  // A divisor that's too large for one short division takes two. Otherwise the second is 1.
  first_divisors: Row,
  second_divisors: Row,
  weights: [Row; lane_count],  // There's a row for each coefficient.
}

// Returns what a piece is multiplied by, at each pair's positive point. Each value is scaled up so
// that it has no fraction.
pub fn powers(piece: Size, piece_count: Size) -> Row {
  var row = zeros
  for pair, (top, bottom) in points {
    row[pair] = F64(top.pow(piece) * bottom.pow(piece_count - 1 - piece))
  }

  row
}

// Returns the interpolation of the even coefficients, and that of the odd ones.
pub fn halves(pair_count: Size) -> [Interpolation; 2] {
  // The difference at zero says nothing, and the others have an extra factor of their point.
  var odd = lagrange(1, pair_count)
  for pair in 1..pair_count { odd.divide_by(pair, points[pair].0 * points[pair].1) }
  [lagrange(0, pair_count), odd]
}

// Interpolates a polynomial in x² from twice its values at these pairs. Each pair's weights are the
// coefficients of a polynomial that's zero at the others.
fn lagrange(first: Size, end: Size) -> Interpolation {
  var half = Interpolation {
    first_divisors: lanes.repeated(2.0),
    second_divisors: lanes.repeated(1.0),
    weights: [zeros; lane_count],
  }

  for pair in first..end {
    (top, bottom) = points[pair]
    half.weights[0][pair] = 1.0
    for other in first..end {
      if other == pair { continue }
      (offset, slope) = (points[other].0.pow(2), points[other].1.pow(2))
      half.divide_by(pair, slope * top * top - offset * bottom * bottom)
      for i in reverse 0..lane_count {
        lower = if i > 0 { half.weights[i - 1][pair] } else { 0.0 }
        half.weights[i][pair] = F64(slope) * lower - F64(offset) * half.weights[i][pair]
      }
    }
  }

  half
}

fn Interpolation.divide_by(edit self, pair: Size, factor: Int) {
  if (@first_divisors[pair] * F64(factor)).abs() <= F64(lanes.max_divisor) {
    @first_divisors[pair] *= F64(factor)
  } else {
    @second_divisors[pair] *= F64(factor)
  }
}
