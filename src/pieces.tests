import ./plan { Budget }
import ./range { Range }

// Returns the size of each piece, if the primes at these places in the range are all that's left.
fn sizes_for(range: Range, core_count: Int, gaps: [(Size, Size)]) -> List<Int> {
  chosen = Budget.new(range, 1 << 30, is_saved: true).plan(core_count)
  layout = Layout.new(chosen)
  primes = layout.table.primes(range.span()).list()
  var covered = Coverage.new(range, primes.size), from = range.from
  for (first, end) in gaps {
    covered.add(layout.table, Range { from, limit: primes[first] - 1 }, [])
    from = primes[end - 1] + 1
  }

  covered.add(layout.table, Range { ..range, from }, [])
  var cutter = Cutter.new(chosen, layout, covered), sizes = List<Int>()
  while cutter.next(layout, covered) is some(piece) { sizes.push(layout.table.count(piece)) }
  sizes
}

// Its first block has 13,568 primes.
const wide = Range { from: 4_000_000, limit: 7_000_000 }

test "gaps are joined only where that's quicker" {
  expect sizes_for(wide, 1, [(100, 150), (400, 450)]) == [350]
  expect sizes_for(wide, 1, [(100, 150), (8000, 8050)]) == [50, 50]
  expect sizes_for(wide, 1, [(100, 150), (400, 450), (8000, 8050)]) == [350, 50]
}

test "a lone prime takes in its neighbors, even at the end of a block" {
  at = each(0, 5000, Budget.new(wide, 1 << 30).plan(1).shape.block_primes() - 1)
  expect sizes_for(wide, 4, [(at, at + 1)]) == [min_primes]
}

test "a long gap is shared among the cores, but not if each has a block anyway" {
  expect sizes_for(wide, 4, [(0, 8000)]) == [2000, 2000, 2000, 2000]

  narrow = Range { from: 200_000, limit: 230_000 }
  expect sizes_for(narrow, 4, [(0, 3 * 208)]) == [208, 208, 208]
}
