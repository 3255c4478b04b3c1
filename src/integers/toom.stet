// Toom-Cook multiplication of one pair of numbers, with 16 pieces between them.
//
// That takes 15 products, which are all the same size, so they're done in lanes: one multiplication
// for the positive points, and one for the negative. Zero is in both.
import ./lane_toom { spare_rows }
import ./lanes {
  Row, add_product, after_carries, base, carry_from, carry_on, divide_on, lane_count, repeated,
  zeros,
}
import ./limbs { Limb }
import ./processor { Fusing }
import ./scheme { Interpolation }

const total_pieces = 2 * lane_count

// The longer operand gets up to this many pieces, which suits one that's three times as long.
const max_pieces = 12

// The values are worked out this many rows at a time.
const block_size = 32

// Interpolation weights a row this many steps after it's divided.
const lag = 4

// The product's limbs are turned from rows into a slice this many rows at a time.
const tile_size = 8

const powers = power_table()
const halves = scheme.halves(lane_count)

// Each lane of these is for a coefficient, and each row for a pair of points.
const even_weights = by_pair(halves[0], shift: 0)
const odd_weights = by_pair(halves[1], shift: 0)
const raised_odd_weights = by_pair(halves[1], shift: 1)

// Returns how many rows of workspace `multiply` needs, if neither operand is longer than this.
pub fn work_needed(size: Size) -> Int {
  value_size = size.ceil_div(lane_count) + 1
  2 * (2 * value_size + spare_rows) + lane_toom.work_needed(value_size)
}

pub fn multiply(
  edit product: [Limb],
  long: [Limb],
  short: [Limb],
  edit work: [Row],
  fusing: Fusing,
) {
  require 1 <= short.size <= long.size, product.size == long.size + short.size
  require work.size >= work_needed(long.size)
  claim never panics except ["deep recursion"]

  (piece_count, piece_size) = pieces_for(long.size, short.size)
  size = piece_size + 1
  slot_size = 2 * size + spare_rows
  proof lane_toom.rows_grow(size, long.size.ceil_div(lane_count) + 1)
  multiply_values(
    edit work[..2 * slot_size],
    long,
    short,
    piece_count,
    edit work[2 * slot_size..],
    fusing,
  )
  interpolate(edit work[..slot_size], edit work[slot_size..], 2 * piece_size, fusing)
  add_up(edit product, work[..2 * piece_size], work[slot_size..][..2 * piece_size], fusing)
}

// Returns how many pieces the longer operand should have, and how long that makes them all.
fn pieces_for(long_size: Size, short_size: Size) -> (Size, Size) {
  proved require 1 <= short_size <= long_size <= 1 << 48
  claim lane_count <= result.0 <= max_pieces and 1 <= result.1 <= long_size.ceil_div(lane_count)
  claim result.0 * result.1 >= long_size and (total_pieces - result.0) * result.1 >= short_size
  claim never panics

  var best = (lane_count, long_size)
  for count in lane_count..=max_pieces {
    size = max(long_size.ceil_div(count), short_size.ceil_div(total_pieces - count))
    if size < best.1 { best = (count, size) }
  }

  best
}

fn multiply_values(
  edit slots: [Row],
  a: [Limb],
  b: [Limb],
  a_pieces: Size,
  edit work: [Row],
  fusing: Fusing,
) {
  spec value_rows = (old slots.size / 2 - spare_rows) / 2
  proved require slots.size == 2 * (2 * value_rows + spare_rows), value_rows > 0
  proved require lane_count <= a_pieces <= max_pieces, work.size >= lane_toom.rows_for(value_rows)
  claim never panics except ["deep recursion"]

  half = slots.size / 2
  size = (half - spare_rows) / 2
  evaluate(edit slots[..half][..size], edit slots[half..][..size], a, a_pieces, fusing)
  b_pieces = total_pieces - a_pieces
  evaluate(
    edit slots[..half][size..2 * size],
    edit slots[half..][size..2 * size],
    b,
    b_pieces,
    fusing,
  )
  lane_toom.multiply(edit slots[..half], size, edit work, fusing)
  lane_toom.multiply(edit slots[half..], size, edit work, fusing)
}

// Writes the number's values at the positive and the negative points, a row longer than a piece.
simd fn evaluate(
  edit plus: [Row],
  edit minus: [Row],
  number: [Limb],
  piece_count: Size,
  fusing: Fusing,
) {
  proved require plus.size == minus.size > 0, piece_count <= max_pieces
  claim never panics

  fusing.run(way => {
    if piece_count <= lane_count {
      evaluate_up_to<lane_count>(edit plus, edit minus, number, piece_count, way)
    } else {
      evaluate_up_to<max_pieces>(edit plus, edit minus, number, piece_count, way)
    }
  })
}

// Any pieces beyond `piece_count` are zeros, which is quicker than leaving them out.
inline fn evaluate_up_to<most>(
  edit plus: [Row],
  edit minus: [Row],
  number: [Limb],
  piece_count: Size,
  fusing: Fusing,
) {
  require plus.size == minus.size > 0, piece_count <= most

  piece_size = plus.size - 1
  var block = [[0.0; block_size]; most], plus_carries = zeros, minus_carries = zeros
  var weights = [zeros; most]
  for piece in 0..most { weights[piece] = powers[piece_count][piece] }
  for first in 0..piece_size by block_size {
    end = min(first + block_size, piece_size)
    for piece in 0..piece_count {
      start = piece * piece_size + first
      if start + block_size <= number.size {
        for i in 0..block_size { block[piece][i] = F64(number[start + i]) }
      } else {
        limbs.widen(edit block[piece], number, start)
      }
    }

    for at in first..end {
      var sums = [zeros; 2]
      for piece in 0..most {
        limb = repeated(block[piece][at - first])
        sums[piece % 2] = add_product(limb, weights[piece], sums[piece % 2], fusing)
      }

      for k in 0..lane_count {
        plus[at][k] = carry_on(sums[0][k] + sums[1][k], edit plus_carries[k], fusing)
        minus[at][k] = carry_on(sums[0][k] - sums[1][k], edit minus_carries[k], fusing)
      }
    }
  }

  (plus[piece_size], minus[piece_size]) = (plus_carries, minus_carries)
}

// Replaces the values by `size` loose limbs of each coefficient, with the even ones in `plus` and
// the odd ones in `minus`. The top half of each odd one is moved up a lane, to where it's added.
simd fn interpolate(edit plus: [Row], edit minus: [Row], size: Size, fusing: Fusing) {
  require plus.size >= size + 2, minus.size >= size + 2
  claim never panics

  fusing.run(way => {
    top_plus = add_product(plus[size + 1], repeated(base), plus[size], way)
    top_minus = add_product(minus[size + 1], repeated(base), minus[size], way)
    var firsts = folded(top_plus, top_minus, way), seconds = [zeros; 2]

    // Each step of a division waits for the last, so earlier quotients are weighted meanwhile.
    for at in reverse 0..size {
      var rows = folded(plus[at], minus[at], way)
      for parity in 0..2 {
        divide_row(edit rows[parity], halves[parity].first_divisors, edit firsts[parity], way)
        divide_row(edit rows[parity], halves[parity].second_divisors, edit seconds[parity], way)
      }

      (plus[at], minus[at]) = (rows[0], rows[1])
      if at + lag < size {
        weigh(edit plus, edit minus, at + lag, way, 2 * (at + lag) >= size)
      }
    }

    for at in 0..min(lag, size) { weigh(edit plus, edit minus, at, way, 2 * at >= size) }

    // The divisions leave fractions, which add up to a whole number for each coefficient.
    var fractions = [zeros; 2]
    for parity in 0..2 {
      for k in 0..lane_count {
        first = firsts[parity][k] / halves[parity].first_divisors[k]
        fractions[parity][k] = (first + seconds[parity][k]) / halves[parity].second_divisors[k]
      }
    }

    (plus[size], minus[size]) = (fractions[0], fractions[1])
    weigh(edit plus, edit minus, size, way, is_top_half: false)
    for k in 0..lane_count {
      plus[0][k] += lanes.rounded_product(plus[size][k], 1.0, way)
      minus[0][k] += lanes.rounded_product(minus[size][k], 1.0, way)
    }
  })
}

// Turns a row of quotients, with a lane for each pair, into one with a lane for each coefficient.
inline fn weigh(edit plus: [Row], edit minus: [Row], at: Size, fusing: Fusing, is_top_half: Bool) {
  plus[at] = weighted(plus, at, even_weights, fusing)
  if is_top_half {
    minus[at] = weighted(minus, at, raised_odd_weights, fusing)
  } else {
    minus[at] = weighted(minus, at, odd_weights, fusing)
  }
}

inline fn weighted(quotients: [Row], at: Size, weights: [Row; lane_count], fusing: Fusing) -> Row {
  var sum = zeros
  for pair in 0..lane_count {
    sum = add_product(repeated(quotients[at][pair]), weights[pair], sum, fusing)
  }

  sum
}

inline fn folded(plus: Row, minus: Row, fusing: Fusing) -> [Row; 2] {
  [
    add_product(minus, repeated(1.0), plus, fusing),
    add_product(minus, repeated(-1.0), plus, fusing),
  ]
}

inline fn divide_row(edit row: Row, divisors: Row, edit remainders: Row, fusing: Fusing) {
  for k in 0..lane_count {
    row[k] = divide_on(row[k], divisors[k], 1.0 / divisors[k], edit remainders[k], fusing)
  }
}

// Adds up the coefficients and carries. Each lane has an eighth of the product, two pieces long.
simd fn add_up(edit product: [Limb], even: [Row], odd: [Row], fusing: Fusing) {
  require even.size == odd.size >= 2
  claim never panics

  fusing.run(way => {
    size = even.size

    // A lane's first limb takes a carry from the last limbs of the lane before.
    (last, before_last) = (loose_row(even, odd, size - 1, way), loose_row(even, odd, size - 2, way))
    var below = zeros, coming = zeros
    for k in 1..lane_count {
      (below[k], coming[k]) = (last[k - 1], carry_from(last[k - 1], before_last[k - 1], way))
    }

    for first in 0..size by tile_size {
      var tile = [[Limb(0); lane_count]; tile_size]
      for i in 0..tile_size {
        loose = loose_row(even, odd, min(first + i, size - 1), way)
        for k in 0..lane_count {
          going = carry_from(loose[k], below[k], way)
          tile[i][k] = Limb(after_carries(loose[k], going, coming[k], way))
          (below[k], coming[k]) = (loose[k], going)
        }
      }

      var turned = [[Limb(0); tile_size]; lane_count]
      for k in 0..lane_count {
        for i in 0..tile_size { turned[k][i] = tile[i][k] }
      }

      for k in 0..lane_count {
        (start, end) = (k * size + first, min((k + 1) * size, product.size))
        if start + tile_size <= end {
          for i in 0..tile_size { product[start + i] = turned[k][i] }
        } else if start < end {
          part = turned[k]
          product[start..end].copy_from(part[..end - start])
        }
      }
    }
  })
}

inline fn loose_row(even: [Row], odd: [Row], at: Size, fusing: Fusing) -> Row {
  half = even.size / 2
  add_product(odd[if at < half { at + half } else { at - half }], repeated(1.0), even[at], fusing)
}

// The rest only runs as the program is built.

// Entry [count][piece] is for an operand that has `count` pieces.
fn power_table() -> [[Row; max_pieces]; max_pieces + 1] {
  var table = [[zeros; max_pieces]; max_pieces + 1]
  for count in 1..=max_pieces {
    for piece in 0..count { table[count][piece] = scheme.powers(piece, count) }
  }

  table
}

fn by_pair(half: Interpolation, shift: Size) -> [Row; lane_count] {
  var rows = [zeros; lane_count]
  for pair in 0..lane_count {
    for k in shift..lane_count { rows[pair][k] = half.weights[k - shift][pair] }
  }

  rows
}
