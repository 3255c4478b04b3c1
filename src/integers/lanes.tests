import random
import ./samples { junk_rows, lane_values, largest_limb, sample_rows, within }

test "carrying keeps each value, however loose its limbs are" (seed: u32) {
  fusing = each(Fusing.all)
  var x = sample_rows(9, seed)
  for edit row in x { row = add_product(row, repeated(F64(1 << 29)), row, fusing) }
  x.extend([zeros, zeros])
  before = lane_values(x)
  carry(edit x, fusing)
  expect lane_values(x) == before
  expect largest_limb(x) <= max_limb
}

test "a short division leaves a small remainder, and loses nothing" (seed: u32) {
  fusing = each(Fusing.all)
  divisor = each(3.0, -1152.0, F64(max_divisor - 1))
  x = sample_rows(5, seed)
  var quotient = junk_rows(5), remainders = zeros
  for i in reverse 0..5 {
    for k in 0..lane_count {
      quotient[i][k] = divide_on(x[i][k], divisor, 1.0 / divisor, edit remainders[k], fusing)
    }
  }

  expect largest_limb([remainders]) <= divisor.abs() / 2.0 + 1.0
  for k, value in lane_values(quotient) {
    restored = value.mul(samples.value([divisor])).add(samples.value([remainders[k]]))
    expect restored == lane_values(x)[k]
  }
}

expect collapse([repeated(5.0), repeated(-base), repeated(1.0)], each(Fusing.all)) == repeated(5.0)

fn whole(x: F64) -> i128 {
  number = x.to_int() else panic("a limb isn't a number")
  expect F64(number) == x
  number
}

// The rest check the floats against the integers that rounding.stet reasons about.

test "a carry is the nearest one, and leaves an exact limb, right up to 2^53" (seed: u32) {
  fusing = each(Fusing.all)
  var rng = random.new(seed)
  radix = whole(base)
  for _ in 0..200 {
    loose = List.filled_by(3, _ => F64(within(max_exact, edit rng)))
    (going, coming) =
      (carry_from(loose[2], loose[1], fusing), carry_from(loose[1], loose[0], fusing))
    error = (whole(going) * radix - whole(loose[2])) * radix - whole(loose[1])
    expect 2 * error.abs() <= radix * radix + 2 * radix

    limb = after_carries(loose[2], going, coming, fusing)
    expect whole(limb) == whole(loose[2]) - whole(going) * radix + whole(coming)
    expect limb.abs() <= max_limb and F64(F32(limb)) == limb
  }
}

test "carrying in order is exact too" (seed: u32) {
  fusing = each(Fusing.all)
  var rng = random.new(seed), carried = 0.0
  for _ in 0..200 {
    loose = within(max_exact - (1 << 30), edit rng)
    sum = loose + whole(carried)
    limb = carry_on(F64(loose), edit carried, fusing)
    expect whole(limb) + whole(carried) * whole(base) == sum and limb.abs() <= base / 2.0
  }
}

test "a step of division is exact, for the largest divisors, remainders and limbs" (seed: u32) {
  fusing = each(Fusing.all)
  roundings = if fusing is :fused { 1 } else { 2 }
  var rng = random.new(seed)
  for _ in 0..200 {
    divisor = within(max_divisor, edit rng) >> max(0, rng.below(56) - 28)
    if divisor == 0 { continue }

    var remainder = F64(within(divisor.abs() / 2 + roundings, edit rng))
    loose = within(1 << 38, edit rng)
    dividend = whole(remainder) * whole(base) + loose
    quotient = divide_on(F64(loose), F64(divisor), 1.0 / F64(divisor), edit remainder, fusing)
    expect whole(quotient) * divisor + whole(remainder) == dividend
    expect 2 * whole(remainder).abs() <= divisor.abs() + 2 * roundings
  }
}
