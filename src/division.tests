import ./samples { Pattern, room, sample, value }

fn reciprocal_of(divisor: [Limb]) -> List<Limb> {
  var reciprocal = room(reciprocal_size(divisor.size)), work = room(work_needed(divisor.size))
  find_reciprocal(edit reciprocal, divisor, edit work)
  reciprocal
}

fn check_remainder(dividend: [Limb], divisor: [Limb]) {
  var x = copy dividend, work = room(work_needed(divisor.size))
  reduce(edit x, divisor, reciprocal_of(divisor), edit work)
  expected = value(dividend).div_rem(value(divisor)) else panic("the divisor is zero")
  expect value(x) == expected.remainder
}

test "a reciprocal is never too high, and at most 5 too low" {
  var divisor = sample(each(32, 33, 47, 100, 301), each(Pattern.all))
  if each(false, true) { divisor[divisor.size - 1] = 1 }
  reciprocal = reciprocal_of(divisor)
  one = value(sample(divisor.size + reciprocal.size, :power_of_base))
  expect value(reciprocal).mul(value(divisor)).compare(one) < 0
  expect value(reciprocal).add(value([5])).mul(value(divisor)).compare(one) >= 0
}

test "every pair of patterns, on both sides of the crossover" {
  size = each(min_barrett_size - 1, min_barrett_size, 45)
  dividend = sample(each(0, size, size + 1, 3 * size), each(Pattern.all))
  check_remainder(dividend, sample(size, each(Pattern.all), seed: 2))
}

test "a multiple of the divisor, and the number before it" {
  divisor = sample(40, each(Pattern.all))
  factor = sample(50, each(Pattern.all), seed: 2)
  var multiple = room(90), work = room(270)
  multiply(edit multiple, divisor, factor, edit work)
  check_remainder(multiple, divisor)

  limbs.propagate(edit multiple, -1)
  check_remainder(multiple, divisor)
}

test "a divisor that's long enough for Toom-Cook" {
  check_remainder(sample(4000, :random), sample(1700, each(Pattern.random, :runs), seed: 2))
}

type Length = Int where 1 <= it <= 200

test "any two numbers" (a: Length, b: Length, a_pattern: Pattern, b_pattern: Pattern, seed: u32) {
  check_remainder(sample(a + b, a_pattern, seed), sample(b, b_pattern, Int(seed) + 1))
}
