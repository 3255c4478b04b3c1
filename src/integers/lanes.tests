import ./samples { junk_rows, lane_values, largest_limb, sample_rows }

test "carrying keeps each value, however loose its limbs are" (seed: u32) {
  var x = sample_rows(9, seed)
  for edit row in x { row = add_product(row, repeated(F64(1 << 29)), row) }
  x.extend([zeros, zeros])
  before = lane_values(x)
  carry(edit x)
  expect lane_values(x) == before
  expect largest_limb(x) <= max_limb
}

test "a short division leaves a small remainder, and loses nothing" (seed: u32) {
  divisor = each(3.0, -1152.0, max_divisor - 1.0)
  x = sample_rows(5, seed)
  var quotient = junk_rows(5), remainders = zeros
  for i in reverse 0..5 {
    for k in 0..lane_count {
      quotient[i][k] = divide_on(x[i][k], divisor, 1.0 / divisor, edit remainders[k])
    }
  }

  expect largest_limb([remainders]) <= divisor.abs() / 2.0 + 1.0
  for k, value in lane_values(quotient) {
    restored = value.mul(samples.value([divisor])).add(samples.value([remainders[k]]))
    expect restored == lane_values(x)[k]
  }
}

expect collapse([repeated(5.0), repeated(-base), repeated(1.0)]) == repeated(5.0)
