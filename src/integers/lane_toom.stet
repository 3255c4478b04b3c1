// Toom-Cook multiplication, of eight pairs of numbers at once.
//
// Each point has a slot in the workspace, which holds the operands' two values there, and then
// their product. Zero's slot is first, and then come x and -x for each pair.
part proofs/lane_toom

import ./lane_schoolbook
import ./lanes { Row, add_product, base, carry_on, divide_on, lane_count, repeated, zeros }
import ./processor { Fusing }
import ./scheme { Interpolation }

// Six pieces are quickest just above the schoolbook method, and eight above that.
const max_size_in_six = 6 * (lane_schoolbook.max_size - 1)

// A product is worked out as if all the pieces were whole, which takes up to this much more room.
pub const spare_rows = 14

// No limb of a product is further than this from zero.
pub const max_loose_limb = 1 << 37

data Tables { powers: [Row; lane_count], halves: [Interpolation; 2] }

const six = tables_for(6)
const eight = tables_for(8)

// Returns how many rows of workspace `multiply` needs, for operands of up to this size.
pub fn work_needed(size: Size) -> Int {
  claim result == rows_for(size) and result <= 16 * size
  claim never panics except ["deep recursion"]
  decreases size

  if size <= lane_schoolbook.max_size { return 2 * size }

  sixth = min(size, max_size_in_six).ceil_div(6) + 1
  in_six = slots_needed(6, sixth) + work_needed(sixth)
  if size <= max_size_in_six { return in_six }

  eighth = size.ceil_div(8) + 1
  max(in_six, slots_needed(8, eighth) + work_needed(eighth))
}

inline fn slots_needed(piece_count: Size, value_size: Size) -> Int {
  (2 * piece_count - 1) * (2 * value_size + spare_rows)
}

// Replaces the two carried numbers of this size at the start of `x` by their loose product.
pub fn multiply(edit x: [Row], size: Size, edit work: [Row], fusing: Fusing) {
  require size > 0, x.size >= 2 * size + spare_rows, work.size >= work_needed(size)
  claim never panics except ["deep recursion"]

  if size <= lane_schoolbook.max_size {
    lane_schoolbook.multiply(edit x[..2 * size], edit work[..2 * size], fusing)
  } else if size <= max_size_in_six {
    multiply_in_pieces<6>(edit x, size, edit work, fusing)
  } else {
    // Interpolation makes loose limbs up to 2^7 times larger with six pieces, and 2^12 with eight.
    multiply_in_pieces<8>(edit x, size, edit work, fusing)
    lanes.carry(edit x[..2 * size], fusing)
  }
}

fn multiply_in_pieces<count>(edit x: [Row], size: Size, edit work: [Row], fusing: Fusing) {
  spec value_rows = (size + count - 1) / count + 1
  proved require size > lane_schoolbook.max_size, x.size >= 2 * size + spare_rows
  proved require work.size >= (2 * count - 1) * (2 * value_rows + spare_rows) + rows_for(value_rows)
  claim never panics except ["deep recursion"]

  piece_size = size.ceil_div(count)
  value_size = piece_size + 1
  slot_size = 2 * value_size + spare_rows
  end = (2 * count - 1) * slot_size
  evaluate<count>(edit work[..end], slot_size, x[..size], fusing)
  evaluate<count>(edit work[value_size..end], slot_size, x[size..2 * size], fusing)
  for slot in 0..2 * count - 1 {
    at = slot * slot_size
    multiply(edit work[..end][at..at + slot_size], value_size, edit work[end..], fusing)
  }

  interpolate<count>(edit x[..2 * count * piece_size], 2 * size, work[..end], slot_size, fusing)
}

// Writes the number's value at each point to the start of that point's slot.
simd fn evaluate<count>(edit slots: [Row], slot_size: Size, number: [Row], fusing: Fusing) {
  proved require number.size > lane_schoolbook.max_size
  proved require slots.size > (2 * count - 2) * slot_size + number.size.ceil_div(count)
  claim never panics

  fusing.run(way => {
    piece_size = number.size.ceil_div(count)
    var plus_carries = [zeros; count], minus_carries = [zeros; count]
    for at in 0..piece_size {
      var column = [zeros; count]
      for piece in 0..count - 1 { column[piece] = number[piece * piece_size + at] }
      last = (count - 1) * piece_size + at
      if last < number.size { column[count - 1] = number[last] }

      slots[at] = column[0]
      for pair in 1..count {
        var sums = [zeros; 2], plus = zeros, minus = zeros
        for piece in 0..count {
          power = tables<count>().powers[piece][pair]
          for k in 0..lane_count {
            limb = column[piece][k]
            sums[piece % 2][k] = if piece < 2 {
              limb * power
            } else {
              way.mul_add(limb, power, sums[piece % 2][k])
            }
          }
        }

        for k in 0..lane_count {
          plus[k] = carry_on(sums[0][k] + sums[1][k], edit plus_carries[pair][k], way)
          minus[k] = carry_on(sums[0][k] - sums[1][k], edit minus_carries[pair][k], way)
        }

        slots[(2 * pair - 1) * slot_size + at] = plus
        slots[2 * pair * slot_size + at] = minus
      }
    }

    slots[piece_size] = zeros
    for pair in 1..count {
      slots[(2 * pair - 1) * slot_size + piece_size] = plus_carries[pair]
      slots[2 * pair * slot_size + piece_size] = minus_carries[pair]
    }
  })
}

// Works out a product of `size` limbs from its values in the slots.
simd fn interpolate<count>(
  edit product: [Row],
  size: Size,
  slots: [Row],
  slot_size: Size,
  fusing: Fusing,
) {
  proved require 0 < size <= product.size, product.size % (2 * count) == 0
  proved require slot_size >= product.size / count + 2, slots.size == (2 * count - 1) * slot_size
  claim never panics

  fusing.run(way => {
    interpolate_half<count>(edit product, slots, slot_size, 0, way)
    interpolate_half<count>(edit product, slots, slot_size, 1, way)
    product[size - 1] = lanes.collapse(product[size - 1..], way)
  })
}

// Each coefficient is two pieces long. So the even ones are stored end to end, and then the odd
// ones are added to them.
inline fn interpolate_half<count>(
  edit product: [Row],
  slots: [Row],
  slot_size: Size,
  parity: Size,
  fusing: Fusing,
) {
  half = tables<count>().halves[parity]
  piece_size = product.size / (2 * count)
  size = 2 * piece_size
  var firsts = [zeros; count], seconds = [zeros; count], quotients = [zeros; count]
  for pair in parity..count {
    top = folded(slots, slot_size, pair, size + 1, parity)
    firsts[pair] =
      add_product(top, repeated(base), folded(slots, slot_size, pair, size, parity), fusing)
  }

  for at in reverse 0..size {
    for pair in parity..count {
      quotients[pair] = folded(slots, slot_size, pair, at, parity)
      divide_row(edit quotients[pair], half.first_divisors[pair], edit firsts[pair], fusing)
      divide_row(edit quotients[pair], half.second_divisors[pair], edit seconds[pair], fusing)
    }

    for i in 0..count - parity {
      place = i * size + parity * piece_size + at
      start = if parity == 0 { zeros } else { product[place] }
      product[place] = add_weighted(start, quotients, half.weights[i], fusing)
    }
  }

  // The divisions leave fractions, which add up to a whole number for each coefficient.
  for pair in parity..count {
    (first, second) = (half.first_divisors[pair], half.second_divisors[pair])
    for k in 0..lane_count {
      quotients[pair][k] =
        fusing.mul_add(firsts[pair][k], 1.0 / first, seconds[pair][k]) * (1.0 / second)
    }
  }

  for i in 0..count - parity {
    sum = add_weighted(zeros, quotients, half.weights[i], fusing)
    edit lowest = product[i * size + parity * piece_size]
    for k in 0..lane_count { lowest[k] += lanes.rounded_product(sum[k], 1.0, fusing) }
  }
}

// Returns a row of a pair's sum, or of its difference.
inline fn folded(slots: [Row], slot_size: Size, pair: Size, at: Size, parity: Size) -> Row {
  plus = slots[max(2 * pair - 1, 0) * slot_size + at]
  minus = slots[2 * pair * slot_size + at]
  var row = zeros
  for k in 0..lane_count {
    row[k] = if parity == 0 { plus[k] + minus[k] } else { plus[k] - minus[k] }
  }

  row
}

inline fn divide_row(edit row: Row, divisor: F64, edit remainders: Row, fusing: Fusing) {
  if divisor == 1.0 { return }

  for k in 0..lane_count {
    row[k] = divide_on(row[k], divisor, 1.0 / divisor, edit remainders[k], fusing)
  }
}

inline fn add_weighted<count>(
  start: Row,
  quotients: [Row; count],
  weights: Row,
  fusing: Fusing,
) -> Row {
  var sum = start
  for pair in 0..count {
    if weights[pair] != 0.0 {
      sum = add_product(quotients[pair], repeated(weights[pair]), sum, fusing)
    }
  }

  sum
}

inline fn tables<count>() -> Tables {
  if count == 6 { six } else { eight }
}

fn tables_for(piece_count: Size) -> Tables {
  var powers = [zeros; lane_count]
  for piece in 0..piece_count { powers[piece] = scheme.powers(piece, piece_count) }
  Tables { powers, halves: scheme.halves(piece_count) }
}
