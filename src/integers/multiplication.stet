// Multiplies big integers of any size, by the method that suits their sizes.
import ./lane_toom
import ./lanes { Row }
import ./limbs { Limb }
import ./processor { Fusing }
import ./schoolbook
import ./toom

// Returns how many rows of workspace `multiply` needs, if neither operand is longer than this.
pub fn work_needed(size: Size) -> Int {
  claim result == rows_for(size)

  if size <= schoolbook.max_size { 0 } else { toom.work_needed(size) }
}

// Sets `product` to a times b, where any of the three may have zeros at the top.
pub fn multiply(edit product: [Limb], a: [Limb], b: [Limb], edit work: [Row], fusing: Fusing) {
  require product.size >= a.size + b.size, work.size >= work_needed(max(a.size, b.size))
  claim never panics except ["deep recursion"]

  (left, right) = (limbs.trimmed(a), limbs.trimmed(b))
  (long, short) = if left.size >= right.size { (left, right) } else { (right, left) }
  size = if short.is_empty() { 0 } else { long.size + short.size }
  if short.size > schoolbook.max_size {
    proof rows_grow(long.size, max(a.size, b.size))
    toom.multiply(edit product[..size], long, short, edit work, fusing)
  } else if size > 0 {
    schoolbook.multiply(edit product[..size], long, short, fusing)
  }

  product[size..].fill(0.0)
}

pub spec fn rows_for(size: Int) -> Int {
  if size <= schoolbook.max_size { return 0 }

  value_size = (size + 7) / 8 + 1
  2 * (2 * value_size + lane_toom.spare_rows) + lane_toom.rows_for(value_size)
}

// Longer operands never need less.
pub proof fn rows_grow(size: Size, larger: Size) {
  require size <= larger
  claim rows_for(size) <= rows_for(larger)

  lane_toom.rows_grow((size + 7) / 8 + 1, (larger + 7) / 8 + 1)
}
