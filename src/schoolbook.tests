import ./samples { Pattern, room, sample, value }

fn check_product(a: [Limb], b: [Limb]) {
  var product = room(a.size + b.size)
  multiply(edit product, a, b)
  expect value(product) == value(a).mul(value(b))
}

test "short operands, on both sides of each vector's edge" {
  long = each(1, 2, 7, 8, 15, 16, 17, 33)
  pattern = each(Pattern.all)
  for short in 1..=long {
    check_product(sample(long, pattern), sample(short, pattern, seed: 2))
  }
}

test "the longest operands don't overflow a column" {
  check_product(sample(max_size, each(Pattern.all)), sample(max_size, each(Pattern.all), seed: 2))
}
