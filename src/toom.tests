import ./samples { Pattern, room, sample, value }

// The method works at any size, so these go far below its crossover, with workspace to spare.
fn check_product(a: [Limb], b: [Limb]) {
  var product = room(a.size + b.size), work = room(3 * (a.size + b.size) + 100)
  multiply(edit product, a, b, edit work)
  expect value(product) == value(a).mul(value(b))
}

expect low_limb(i128(denominator_inverse) * denominator_odd) == 1

test "every way to share out the pieces, with whole, short and missing last pieces" {
  short = each(1, 5, 8, 17, 24)
  pattern = each(Pattern.all)
  for long in short..=2 * short {
    check_product(sample(long, pattern), sample(short, pattern, seed: 2))
  }
}

test "values at negative points that are as low as they can be" {
  odd_pieces: List<Limb> = List.filled_by(32, i => if i / 4 % 2 == 1 { max_limb } else { 0 })
  check_product(odd_pieces, odd_pieces)
  check_product(odd_pieces, sample(32, each(Pattern.all)))
}

test "rows are multiplied side by side when there's workspace to spare" {
  a = sample(2100, :random)
  b = sample(2000, :runs)
  var product = room(4100), work = room(each(14_000, 50_000))
  multiply(edit product, a, b, edit work)
  expect value(product) == value(a).mul(value(b))
}

test "the pieces cover both operands" (short: u16, extra: u16) {
  long = Int(short) + 1 + extra % (Int(short) + 2)
  size = piece_size_for(long, Int(short) + 1)
  expect long.ceil_div(size) <= max_pieces
  expect long.ceil_div(size) + (Int(short) + 1).ceil_div(size) <= total_pieces
  expect size <= (long + short + 1) / 15 + 1
}
