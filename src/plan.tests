test "the budget that a refusal asks for is accepted, and a byte less isn't" (
  part: Range,
  is_saved: Bool,
) {
  range = each(part, Range.up_to(part.limit))
  needed_bytes = min_bytes(range, is_saved)
  expect Budget.new(range, needed_bytes - 1, is_saved) fails TooSmall { needed_bytes }
  expect Budget.new(range, needed_bytes, is_saved).plan(4, :fused).bytes() == needed_bytes
}

test "the largest budget keeps levels for the largest limit" {
  largest = Budget.new(Range.up_to((1 << 56) - 1), Int.max_value())
  expect largest.plan(each(4, 256), :fused).shape.levels > 0
}

test "a larger budget uses more cores, and then keeps more levels until all are kept" {
  var workers = List<Int>(), levels = List<Size>()
  for bytes in min_bytes(Range.up_to(10_000_000))..64 << 20 by 10_000 {
    chosen = Budget.new(Range.up_to(10_000_000), bytes).plan(4, :fused)
    workers.push(chosen.workers)
    if chosen.workers == 4 { levels.push(chosen.shape.levels) }
  }

  expect workers.is_sorted() and levels.is_sorted()
  workers.dedup()
  levels.dedup()
  expect workers == [1, 2, 3, 4]
  expect levels == [0, 1, 2, 3, 4, 5, 6]
}

test "a ninth large core has to leave room for huge pages" {
  range = Range.up_to(16_000_000)
  nine_shares = min_bytes(range) + 8 * worker_bytes(Shape.new(range))
  expect Budget.new(range, nine_shares + (8 << 20) - 1).plan(16, :fused).workers == 8
  expect Budget.new(range, nine_shares + (8 << 20)).plan(16, :fused).workers == 9
}
