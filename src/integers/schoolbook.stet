// Schoolbook multiplication of one pair of numbers, a block of the product's columns at a time.
import ./lanes { Row, after_carries, carry_from, lane_count, zeros }
import ./limbs { Limb }
import ./processor { Fusing }

// The longest that the shorter operand can be. A column of 128 products might not fit in a float.
pub const max_size = 120

const block_rows = 4
const block_size = block_rows * lane_count

pub simd fn multiply(edit product: [Limb], long: [Limb], short: [Limb], fusing: Fusing) {
  require 1 <= short.size <= max_size, product.size == long.size + short.size
  claim never panics

  fusing.run(way => {
    var factors = [0.0; max_size], window = [0.0; max_size + block_size]
    limbs.widen(edit factors[..short.size], short, 0)

    // This starts with the last two columns of the block before, which carry into this one.
    var columns = [0.0; 2 + block_size], carried = [Limb(0); block_size]
    for first in 0..product.size by block_size {
      start = max(0, first + 1 - long.size)
      end = min(short.size, first + block_size)
      limbs.widen(edit window[..max(0, end - start) + block_size], long, first + 1 - end)

      var sums: [Row; block_rows] = [zeros; block_rows]
      for j in start..end {
        shifted = window[end - 1 - j..][..block_size]
        for i in 0..block_rows {
          for k in 0..lane_count {
            sums[i][k] = way.mul_add(shifted[i * lane_count + k], factors[j], sums[i][k])
          }
        }
      }

      (columns[0], columns[1]) = (columns[block_size], columns[block_size + 1])
      for i in 0..block_rows {
        for k in 0..lane_count { columns[2 + i * lane_count + k] = sums[i][k] }
      }

      for i in 0..block_size {
        coming = carry_from(columns[i + 1], columns[i], way)
        going = carry_from(columns[i + 2], columns[i + 1], way)
        carried[i] = Limb(after_carries(columns[i + 2], going, coming, way))
      }

      size = min(block_size, product.size - first)
      product[first..first + size].copy_from(carried[..size])
    }
  })
}
