// The workspace that Toom-Cook needs, for proofs of any size.
part of lane_toom

pub spec fn rows_for(size: Int) -> Int {
  claim size < 0 or result >= 0
  decreases size

  if size <= lane_schoolbook.max_size { return 2 * size }

  (sixth, eighth) = ((min(size, max_size_in_six) + 5) / 6 + 1, (size + 7) / 8 + 1)
  in_six = 11 * (2 * sixth + spare_rows) + rows_for(sixth)
  if size <= max_size_in_six { return in_six }
  max(in_six, 15 * (2 * eighth + spare_rows) + rows_for(eighth))
}

// Longer operands never need less.
pub proof fn rows_grow(size: Size, larger: Size) {
  require size <= larger
  claim rows_for(size) <= rows_for(larger)
  decreases larger
}
