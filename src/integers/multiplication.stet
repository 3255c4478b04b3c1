// Multiplies big integers of any size, by the method that suits their sizes.
import ./lanes { Row }
import ./limbs { Limb }
import ./schoolbook
import ./toom

// Returns how many rows of workspace `multiply` needs, if neither operand is longer than this.
pub fn work_needed(size: Size) -> Int {
  if size <= schoolbook.max_size { 0 } else { toom.work_needed(size) }
}

// Sets `product` to a times b, where any of the three may have zeros at the top.
pub fn multiply(edit product: [Limb], a: [Limb], b: [Limb], edit work: [Row]) {
  (left, right) = (limbs.trimmed(a), limbs.trimmed(b))
  (long, short) = if left.size >= right.size { (left, right) } else { (right, left) }
  size = if short.is_empty() { 0 } else { long.size + short.size }
  if short.size > schoolbook.max_size {
    toom.multiply(edit product[..size], long, short, edit work)
  } else if size > 0 {
    schoolbook.multiply(edit product[..size], long, short)
  }

  product[size..].fill(0.0)
}
