test "the blocks cover every odd prime, and there are no more of them than was planned" {
  limit = each(0, 2, 3, 6709, 6710, 160_000, 1_000_000)
  (table, shape) = (Sieve.new(limit), Shape.new(Range.up_to(limit)))
  prime_count = table.count(table.span)
  spans = shape.blocks(table, table.span, prime_count)
  expect spans.size <= shape.max_block_count(prime_count)
  expect spans.sum(span => table.count(span)) == prime_count
  for least in [1, 100, 400, 1000, 3000, 100_000] {
    expect spans.count(span => table.count(span) >= least)
      <= shape.max_large_block_count(prime_count, least)
  }

  var start = 0
  for span in spans {
    expect span.start == start and 0 < table.count(span) <= shape.block_primes()
    start = span.end
  }
}

test "a leaf fits in a recipe, and kept factors fit in the workspace" (limit: sieve.Limit) {
  shape = Shape.new(Range.up_to(limit))
  expect shape.leaf_primes <= recipe.max_primes
  if shape.height > 0 {
    expect shape.leaf_factor_room() << (shape.height - 1) <= 2 * shape.operand_size()
  }
}
