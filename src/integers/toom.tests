import ./samples { Pattern, junk, junk_rows, number, value_of }

// The method works at any size, so these go far below its crossover.
fn check_product(a: [Limb], b: [Limb]) {
  var product = junk(a.size + b.size), work = junk_rows(work_needed(a.size))
  multiply(edit product, a, b, edit work)
  expect value_of(product) == value_of(a).mul(value_of(b))
}

test "every way to share out the pieces, with whole, short and missing last pieces" {
  short = each(1, 5, 8, 17, 24)
  pattern = each(Pattern.all)
  for long in short..=4 * short {
    check_product(number(long, pattern), number(short, pattern, seed: 2))
  }
}

test "values at negative points that are as large as they can be" {
  limb = Limb(lanes.max_limb)
  (long, short) = each((32, 32), (48, 16))
  signs: List<Limb> = List.filled_by(long, i => if i / 4 % 2 == 1 { limb } else { -limb })
  check_product(signs, signs[..short])
  check_product(signs, number(short, each(Pattern.all)))
}

test "the pieces cover both operands" (short: u16, extra: u16) {
  (long_size, short_size) = (Int(short) + 1 + extra, Int(short) + 1)
  (count, size) = pieces_for(long_size, short_size)
  expect count * size >= long_size and (total_pieces - count) * size >= short_size
  expect size <= long_size.ceil_div(lane_count)
}
