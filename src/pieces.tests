import random
import ./plan { Budget }
import ./range { Range }

fn pieces_for(chosen: Plan, layout: Layout, covered: Coverage) -> List<Span> {
  var cutter = Cutter.new(chosen, layout, covered), pieces = List<Span>()
  while cutter.next(layout, covered) is some(piece) { pieces.push(piece) }
  pieces
}

// Returns the size of each piece, if the primes at these places in the range are all that's left.
fn sizes_for(range: Range, core_count: Int, gaps: [(Size, Size)]) -> List<Int> {
  chosen = Budget.new(range, 1 << 30, is_saved: true).plan(core_count, :fused)
  layout = Layout.new(chosen)
  primes = layout.table.primes(range.span()).list()
  var covered = Coverage.new(range, primes.size), from = range.from
  for (first, end) in gaps {
    covered.add(layout.table, Range { from, limit: primes[first] - 1 }, [])
    from = primes[end - 1] + 1
  }

  covered.add(layout.table, Range { ..range, from }, [])
  pieces_for(chosen, layout, covered).map(piece => Int(layout.table.count(piece)))
}

// Its first block has 13,568 primes.
const wide = Range { from: 4_000_000, limit: 7_000_000 }

test "gaps are joined only where that's quicker" {
  expect sizes_for(wide, 1, [(100, 150), (400, 450)]) == [350]
  expect sizes_for(wide, 1, [(100, 150), (8000, 8050)]) == [50, 50]
  expect sizes_for(wide, 1, [(100, 150), (400, 450), (8000, 8050)]) == [350, 50]
}

test "a lone prime takes in its neighbors, even at the end of a block" {
  at = each(0, 5000, Budget.new(wide, 1 << 30).plan(1, :fused).shape.block_primes() - 1)
  expect sizes_for(wide, 4, [(at, at + 1)]) == [min_primes]
}

test "a long gap is shared among the cores, but not if each has a block anyway" {
  expect sizes_for(wide, 4, [(0, 8000)]) == [2000, 2000, 2000, 2000]

  narrow = Range { from: 200_000, limit: 230_000 }
  expect sizes_for(narrow, 4, [(0, 3 * 208)]) == [208, 208, 208]
}

test "a short extension is shared among the cores" {
  // There are 78,497 odd primes up to 1,000,000, and 152 more in this range.
  expect sizes_for(Range.up_to(1_002_000), 4, [(78_497, 78_497 + 152)]) == [38, 38, 38, 38]
}

type Cores = Int where 1 <= it <= 16
type Bits = Int where 0 <= it <= 11

// This range's blocks are so small that a piece takes about as long whatever its size, unless it
// has under 16 primes, which takes longer. So a search's time goes by its rounds of pieces.
test "whatever the gaps, the pieces fill them in no more rounds than a fresh search takes" (
  core_count: Cores,
  saved_bits: Bits,
  gap_bits: Bits,
  seed: u32,
) {
  range = Range { from: 200_000, limit: 230_000 }
  chosen = Budget.new(range, 1 << 30, is_saved: true).plan(core_count, :fused)
  layout = Layout.new(chosen)
  primes = layout.table.primes(range.span()).list()
  var covered = Coverage.new(range, primes.size), rng = random.new(seed), at = 0
  while at < primes.size {
    last = min(at + rng.below(1 << saved_bits), primes.size - 1)
    covered.add(layout.table, Range { from: primes[at], limit: primes[last] }, [])
    at = last + 2 + rng.below(1 << gap_bits)
  }

  var pieces = pieces_for(chosen, layout, covered)
  expect pieces.size.ceil_div(chosen.workers) <= layout.blocks.size.ceil_div(chosen.workers)

  // Each fits a core's room, and has work of its own, in whichever order they finish.
  rng.shuffle(edit pieces)
  for piece in pieces {
    block = layout.blocks.first_where(
      block => block.start <= piece.start and piece.end <= block.end
    ) else panic("a piece isn't inside a block")
    expect layout.table.count(piece) >= min(16, layout.table.count(block))

    before = covered.count
    covered.add(layout.table, Range { from: 2 * piece.start + 1, limit: 2 * piece.end - 1 }, [])
    expect covered.count > before
  }

  expect covered.count == primes.size
}
