import ./samples { Pattern, junk, junk_rows, number, value_of }

// The method works at any size, so these go far below its crossover.
fn check_product(a: [Limb], b: [Limb]) {
  for fusing in Fusing.all {
    var product = junk(a.size + b.size), work = junk_rows(work_needed(a.size))
    multiply(edit product, a, b, edit work, fusing)
    expect value_of(product) == value_of(a).mul(value_of(b))
  }
}

test "every way to share out the pieces, with whole, short and missing last pieces" {
  short = each(1, 5, 8, 17, 24)
  pattern = each(Pattern.all)
  for long in short..=4 * short {
    check_product(number(long, pattern), number(short, pattern, seed: 2))
  }
}

test "values at negative points that are as large as they can be" {
  limb = Limb(lanes.max_limb)
  (long, short) = each((32, 32), (48, 16))
  signs: List<Limb> = List.filled_by(long, i => if i / 4 % 2 == 1 { limb } else { -limb })
  check_product(signs, signs[..short])
  check_product(signs, number(short, each(Pattern.all)))
}

test "the pieces cover both operands" (short: u16, extra: u16) {
  (long_size, short_size) = (Int(short) + 1 + extra, Int(short) + 1)
  (count, size) = pieces_for(long_size, short_size)
  expect count * size >= long_size and (total_pieces - count) * size >= short_size
  expect size <= long_size.ceil_div(lane_count)
}

// Returns a bound on what an operand's value carries out of its last row, at a pair of points.
fn worst_top(piece_count: Size, pair: Size) -> F64 {
  var sum = 0.0
  for piece in 0..piece_count { sum += powers[piece_count][piece][pair] }
  expect sum * lanes.max_limb < F64(lanes.max_exact / 2)
  sum * lanes.max_limb / (base - 1.0) + 1.0
}

// Samples don't come near these bounds, so they're worked out from the constants. The lanes' own
// Toom-Cook shares its pieces evenly, and has no more of them, so this covers that too.
test "no operands can make a value or a first dividend too large for a float" {
  (count, pair) = (each(lane_count..=max_pieces), each(0..lane_count))
  (long, short) = (worst_top(count, pair), worst_top(total_pieces - count, pair))
  expect max(long, short) <= lanes.max_limb

  // A division starts from the sum of two products' top rows, which their loose limbs can add to.
  top = 2.0 * (long * short + F64(lane_toom.max_loose_limb) / (base - 1.0))
  expect top <= F64(lanes.max_divisor / 2)
  for half in halves {
    // `rounded_product` only rounds a quotient that's within 2^51.
    dividend = top * base + 2.0 * F64(lane_toom.max_loose_limb)
    quotient = dividend / half.first_divisors[pair].abs()
    expect quotient < F64(1 << 51)

    // Without fusing, each weighted quotient has to be a float too, and not just their sum.
    for weights in half.weights { expect quotient * weights[pair].abs() < F64(lanes.max_exact) }
  }
}
