import ./samples { Pattern, room, sample, value }

expect trimmed([0, 5, 0, 0]) == [0, 5]
expect trimmed([0, 0]).is_empty()
expect not is_less([7, 0], [7]) and not is_less([7], [7, 0])

test "numbers compare as their values do" (a: List<Limb>, b: List<Limb>) {
  expect is_less(a, b) == (value(a).compare(value(b)) < 0)
}

test "adding gives the sum, and subtracting undoes it" {
  a = sample(each(0, 1, 2, 9), each(Pattern.all))
  b = sample(each(0, 1, 2, 9), each(Pattern.all), seed: 2)
  var x = room(10)
  assign(edit x, a)
  add(edit x, b)
  expect value(x) == value(a).add(value(b))

  subtract(edit x, b)
  expect trimmed(x) == a
}

test "scaling gives the product" (a: List<Limb>, factor: Limb) {
  var x = copy a
  top = scale(edit x, factor)
  x.push(top)
  expect value(x) == value(a).mul(value([factor]))
}
