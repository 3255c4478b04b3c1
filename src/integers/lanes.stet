// Eight big integers side by side, one in each lane of a vector. They're a slice of rows, lowest
// first, and each row has one limb of each.
//
// A limb is a whole number in a float, since floats are the quickest way that a processor has to
// multiply and add up. That's exact, fused or not, as long as each product and sum is within 2^53
// of zero. Limbs have either sign, which halves their size and lets a number be negative.
// rounding.stet has the argument that the bounds here are enough.
import ./processor { Fusing }

pub const lane_count = 8
pub const limb_bits = 24
pub const base = F64(1 << limb_bits)

// Every whole number within this of zero is a float.
pub const max_exact = 1 << 53

// Once a number is carried, each of its limbs is within this of zero. Until then it's loose.
pub const max_whole_limb = (1 << (limb_bits - 1)) + 64
pub const max_limb = F64(max_whole_limb)

// A remainder is up to half of this, and that times the base has to leave room for a loose limb.
pub const max_divisor = 15 << 26

// Floats of this size have no fraction, so adding it rounds a number that's within 2^51 of zero.
const rounder = F64(3 << 51)

pub type Row = [F64; lane_count]

pub const zeros: Row = [0.0; lane_count]

pub inline fn rounded_product(x: F64, factor: F64, fusing: Fusing) -> F64 {
  fusing.mul_add(x, factor, rounder) - rounder
}

// Returns what a loose limb carries to the next. Looking at the limb below, and not at what that
// one carries, keeps each limb from waiting for the last.
pub inline fn carry_from(loose: F64, below: F64, fusing: Fusing) -> F64 {
  rounded_product(fusing.mul_add(below, 1.0 / base, loose), 1.0 / base, fusing)
}

// Returns what's left of a loose limb, once one carry has gone out and another has come in.
pub inline fn after_carries(loose: F64, going: F64, coming: F64, fusing: Fusing) -> F64 {
  fusing.mul_add(going, -base, loose) + coming
}

// Carries numbers that are known to fit.
pub simd fn carry(edit x: [Row], fusing: Fusing) {
  fusing.run(way => {
    var below = zeros, coming = zeros
    for edit row in x {
      for k in 0..lane_count {
        loose = row[k]
        going = carry_from(loose, below[k], way)
        row[k] = after_carries(loose, going, coming[k], way)
        (below[k], coming[k]) = (loose, going)
      }
    }
  })
}

// Takes one step of carrying in order, which is cheaper if there's other work to do meanwhile.
pub inline fn carry_on(loose: F64, edit carried: F64, fusing: Fusing) -> F64 {
  sum = loose + carried
  carried = rounded_product(sum, 1.0 / base, fusing)
  fusing.mul_add(carried, -base, sum)
}

// Takes one step of a short division, from the top down, and returns a loose limb of the quotient.
pub inline fn divide_on(
  loose: F64,
  divisor: F64,
  inverse: F64,
  edit remainder: F64,
  fusing: Fusing,
) -> F64 {
  dividend = fusing.mul_add(remainder, base, loose)
  quotient = rounded_product(dividend, inverse, fusing)
  remainder = fusing.mul_add(quotient, -divisor, dividend)
  quotient
}

// Returns loose limbs as a single one, for numbers that are known to be small.
pub inline fn collapse(x: [Row], fusing: Fusing) -> Row {
  var total = zeros
  for row in reverse x {
    for k in 0..lane_count { total[k] = fusing.mul_add(total[k], base, row[k]) }
  }

  total
}

// Returns a times b, plus c.
pub inline fn add_product(a: Row, b: Row, c: Row, fusing: Fusing) -> Row {
  var sum = zeros
  for k in 0..lane_count { sum[k] = fusing.mul_add(a[k], b[k], c[k]) }
  sum
}

pub inline fn repeated(x: F64) -> Row { [x; lane_count] }
