import ./lanes { max_limb }
import ./samples { junk_rows, lane_values, largest_limb, sample_rows }

// This gives `multiply` just the workspace that it asks for.
fn check_products(size: Size, seed: Int) {
  for fusing in Fusing.all {
    (a, b) = (sample_rows(size, seed), sample_rows(size, seed + 1))
    var x = a + b + junk_rows(spare_rows), work = junk_rows(work_needed(size))
    multiply(edit x, size, edit work, fusing)
    (left, right) = (lane_values(a), lane_values(b))
    expect lane_values(x[..2 * size]) == List.filled_by(lane_count, k => left[k].mul(right[k]))
    expect largest_limb(x[..2 * size]) <= F64(max_loose_limb)
  }
}

test "every width of schoolbook strip, and the longest columns" { check_products(each(1..30), 1) }

test "sizes on both sides of each crossover, with whole and short last pieces" {
  check_products(each(116, 117, 120, 121, max_size_in_six, max_size_in_six + 1, 696, 697), 1)
}

test "Toom-Cook inside Toom-Cook" { check_products(1001, 1) }

type Length = Int where 1 <= it <= 160

test "any two numbers" (size: Length, seed: u32) { check_products(size, seed) }

test "longer operands never need less workspace" {
  for size in 1..10_000 { expect work_needed(size) <= work_needed(size + 1) }
}

// Returns a bound on the limbs that interpolation makes from products with limbs of this size.
fn worst_limb(halves: [Interpolation; 2], loose: F64) -> F64 {
  var total = 0.0
  for half in halves {
    var worst = 0.0
    for weights in half.weights {
      var sum = 0.0
      for pair in 0..lane_count {
        var quotient = 2.0 * loose / half.first_divisors[pair].abs() + max_limb
        second = half.second_divisors[pair].abs()
        if second != 1.0 { quotient = quotient / second + max_limb }
        sum += (quotient + 1.0) * weights[pair].abs()
      }

      worst = max(worst, sum)
    }

    total += worst
  }

  total
}

// Samples don't come near these bounds, so they're worked out from the constants.
test "no operands can make a limb too large for a float" {
  column = F64(lane_schoolbook.max_size) * max_limb * max_limb
  expect column < F64(1 << 53)
  expect worst_limb(six.halves, column / base + max_limb) <= F64(max_loose_limb)
  expect worst_limb(eight.halves, F64(max_loose_limb)) < F64(1 << 53)
  for half in eight.halves {
    expect largest_limb([half.second_divisors]) <= F64(lanes.max_divisor)
  }
}
