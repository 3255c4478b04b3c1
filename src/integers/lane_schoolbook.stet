// Schoolbook multiplication, of eight pairs of numbers at once.
import ./lanes { Row, add_product, after_carries, base, lane_count, rounded_product, zeros }
import ./processor { Fusing }

// The longest operand. A column of 128 products might not fit in a float.
pub const max_size = 116

// A strip of this many limbs and its running sums fill AVX-512's registers.
const max_width = 14

// Replaces the numbers in the two halves of `x` by their products, with limbs within 2^29 of zero.
pub simd fn multiply(edit x: [Row], edit columns: [Row], fusing: Fusing) {
  require 2 <= x.size <= 2 * max_size, x.size % 2 == 0, columns.size == x.size
  claim never panics

  fusing.run(way => {
    match way {
      :fused => sum_in_strips(edit columns, x)
      :unfused => sum_in_columns(edit columns, x)
    }

    var coming = zeros
    for i in 0..x.size {
      column = columns[i]
      for k in 0..lane_count {
        going = rounded_product(column[k], 1.0 / base, way)
        x[i][k] = after_carries(column[k], going, coming[k], way)
        coming[k] = going
      }
    }
  })
}

// A processor that doesn't fuse has registers for only four rows, which is too few for a strip.
inline fn sum_in_columns(edit columns: [Row], x: [Row]) {
  size = x.size / 2
  for at in 0..x.size {
    var sum = zeros
    for i in max(0, at + 1 - size)..min(size, at + 1) {
      sum = add_product(x[i], x[size + at - i], sum, :unfused)
    }

    columns[at] = sum
  }
}

inline fn sum_in_strips(edit columns: [Row], x: [Row]) {
  size = x.size / 2
  var at = 0
  for strips_left in reverse 1..=size.ceil_div(max_width) {
    invariant 0 <= at and strips_left <= size - at <= max_width * strips_left

    end = at + (size - at) / strips_left
    add_any_strip(edit columns[at..end + size], x[at..end], x[size..], is_first: at == 0)
    at = end
  }
}

// Each width has its own loop, so that the strip can stay in registers.
inline fn add_any_strip(edit columns: [Row], strip: [Row], other: [Row], is_first: Bool) {
  proved require 1 <= strip.size <= max_width, columns.size == other.size + strip.size
  claim never panics

  match strip.size {
    1 => add_strip<1>(edit columns, strip, other, is_first)
    2 => add_strip<2>(edit columns, strip, other, is_first)
    3 => add_strip<3>(edit columns, strip, other, is_first)
    4 => add_strip<4>(edit columns, strip, other, is_first)
    5 => add_strip<5>(edit columns, strip, other, is_first)
    6 => add_strip<6>(edit columns, strip, other, is_first)
    7 => add_strip<7>(edit columns, strip, other, is_first)
    8 => add_strip<8>(edit columns, strip, other, is_first)
    9 => add_strip<9>(edit columns, strip, other, is_first)
    10 => add_strip<10>(edit columns, strip, other, is_first)
    11 => add_strip<11>(edit columns, strip, other, is_first)
    12 => add_strip<12>(edit columns, strip, other, is_first)
    13 => add_strip<13>(edit columns, strip, other, is_first)
    else => add_strip<max_width>(edit columns, strip, other, is_first)
  }
}

// Adds a strip of one operand times all of the other to the columns that earlier strips have left.
inline fn add_strip<width>(edit columns: [Row], strip: [Row], other: [Row], is_first: Bool) {
  require strip.size == width, columns.size == other.size + width

  var limbs = [zeros; width], sums = [zeros; width]
  for i in 0..width { limbs[i] = strip[i] }
  if not is_first {
    columns[other.size..].fill(zeros)
    for i in 0..width { sums[i] = columns[i] }
  }

  // The sums move down a register at each step, which is only paid for once in each pass.
  var at = 0
  while at + 4 <= other.size {
    for i in 0..4 {
      next = if is_first { zeros } else { columns[at + i + width] }
      columns[at + i] = step(edit sums, limbs, other[at + i], next)
    }

    at += 4
  }

  for last in at..other.size {
    next = if is_first { zeros } else { columns[last + width] }
    columns[last] = step(edit sums, limbs, other[last], next)
  }

  for i in 0..width { columns[other.size + i] = sums[i] }
}

// Adds the strip times one limb to the sums, returns the lowest of them, and takes in the next.
inline fn step<width>(edit sums: [Row; width], limbs: [Row; width], factor: Row, next: Row) -> Row {
  finished = add_product(limbs[0], factor, sums[0], :fused)
  for i in 1..width { sums[i - 1] = add_product(limbs[i], factor, sums[i], :fused) }
  sums[width - 1] = next
  finished
}
