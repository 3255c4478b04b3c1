import ./samples { Pattern, sample, value }

fn check_division(dividend: [Limb], divisor: [Limb]) {
  var x = copy dividend, quotient = List<Limb>.filled(dividend.size, 0)
  divide(edit x, divisor, (at, limb) => { quotient[at] = limb })
  expected = value(dividend).div_rem(value(divisor)) else panic("the divisor is zero")
  expect value(x) == expected.remainder
  expect value(quotient) == expected.quotient
}

test "every pair of patterns" {
  dividend = sample(each(0, 1, 3, 9), each(Pattern.all))
  check_division(dividend, sample(each(1, 2, 3, 5), each(Pattern.all), seed: 2))
}

test "a divisor whose top limb has each number of bits" {
  var divisor = sample(each(1, 2, 4), each(Pattern.random, :all_ones, :power_of_base))
  for bits in 0..limb_bits {
    divisor[divisor.size - 1] = 1 << bits
    check_division(sample(7, :all_ones), divisor)
    check_division(divisor, divisor)
  }
}

test "any two numbers" (dividend: List<Limb>, low: List<Limb>, top: Limb) {
  check_division(dividend, low + [max(top, 1)])
}
